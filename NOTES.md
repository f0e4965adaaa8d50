# Notes

## Open questions
None.

## Rules that must always hold

### Being told
1. A neighbor's promise, a voicemail or a look at my own card never counts as my household being told.
2. Once the warning rises, or an officer asks for everyone to be told again, nothing from an earlier bulletin confirms us. Being told of a lower warning never counts as being told of a higher one.
3. If we have no phone, nobody can record that they rang us and spoke to us.

### The board and the queue
4. Every affected household is in exactly one list: confirmed, in progress, waiting or visit.
5. Nobody is forgotten. Claims and promises run out, and we're chased until we're confirmed, unless a duty officer knowingly stops it, or we do.
6. Told or not, no edit of our household or revision of the warning takes us off the board, unless whoever sent it said that they meant to. While we're untold, nor does a deletion, unless they said so or we closed our account.
7. Those with the least time, and those who can tell an unreachable neighbor, are called first.
8. Two volunteers never hold the same household at once.
9. A warning's level is never lowered by an officer who hasn't named its latest bulletin.

### Runs
10. Once I've set out on a visit, I'm shown as out until I or an officer say that I'm back, and as overdue whenever my check-in is late.
11. The service never picks a home that's cut off for me to drive to.
12. Nobody else's claim, release or report on a home stops my run from showing as at risk.
13. A run that's overdue or ended never keeps our home off the visit list.

### Who sees what
14. Only I, the volunteers and the duty officers see my household's details.
15. The level, the arrival and the list that I'm shown for my home are the ones that the volunteers are shown at that moment.

## Other rules

### Accounts
- An empty `JOIN_CODE` counts as not set. The code is matched exactly, before the body is read, and wrong codes aren't limited. Setting or changing it doesn't affect those who have already joined.
- Even the last admin may leave. To get another, restart with an `ADMIN_NAME` that hasn't been used.
- A volunteer who loses the role keeps their claims until those run out or an officer releases them. An officer's check-in still renews them.

### Households
- A resident may have 20 households and a river 5,000. A household may have 5 phones and 10 helpers.
- A household that signs up or corrects its km during a warning joins the lists at once. One that's removed, or moved off the stretch, leaves them, and isn't in the ending's `left_untold`.
- Removing a household deletes its calls and history. A resident who leaves takes their households with them, even untold ones, but those that an officer signed up stay.
- Volunteers see a household only while an open warning affects it, apart from a helper's name and phones. Officers can read its history afterward.
- A resident's own card has the bare ids of the volunteer who has claimed the home and of the neighbor who has promised to tell it, even if that's someone else's household.

### Warnings
- A river has one open warning at a time, and a new warning starts with nobody told. A forecast may have 100 points.
- An empty `?revises=` gets 400, and doesn't count as leaving it out.

### Claims and reports
- Claiming again renews a claim, and a claim can run past the water's arrival. A volunteer can still report after theirs has run out, until someone else takes the household.
- `POST W/next` returns the household that the volunteer is already ringing, if there is one, and renews the claim if its km has been corrected.
- A report of an out-of-date bulletin is saved, and the household stays untold. A late report never replaces a newer one.
- Confirming a household ends anyone's claim on it. Any report that it was told, even of an old bulletin, ends the reporter's own. Reporting a promise, or that one failed, ends the reporter's phone claim but not their visit.
- A conversation or a kept promise clears the household's misses, so after a rise it's rung again before a visit is called for.

### Promises
- Any household on the river can make a promise, even one that isn't listed as a helper or isn't affected, and that makes it a helper. An affected one has to be confirmed first.
- A promise may name 20 households, and is saved for all or none.
- A household has one promise at a time. A new one replaces one that's overdue or out of date, and the earlier neighbor can then no longer report on it.
- A promise can run past the water's arrival, if it's made in the last 10 minutes or the water then comes sooner.
- An overdue promise is chased in its turn, even if the home has 3 misses, once 10 minutes have passed since the last one.
- A neighbor's report back confirms a household, and is shown as `"how": "neighbor"`. It counts for the lower level and the later arrival of the bulletin that it names and the one that they were given. So if the household's km is corrected in between, and the water is due over an hour sooner there, it stays untold.

### Helpers
- A home with no phone is in the queue only if it has a helper to ring who isn't still untold themselves. The last one whose promise to it failed doesn't count for 10 minutes.
- The last neighbor who kept a promise stays a helper even if they passed on an old bulletin, or a later promise of theirs fails. Only another neighbor's kept promise replaces them.
- A helper who answers but won't go is reported as `no_answer`, with a note.
- A helper with no phone isn't listed among a card's `helpers`, but has its own `can_tell` and moves up the queue like any other.

### Runs
- A run keeps its volunteer's name and phone, even if they close their account, and is deleted when they're back.
- Setting out can pick a home that the volunteer is ringing themselves. Their phone claim becomes a visit claim.
- The hour after `nobody_home` isn't cut short by a later miss or a rise. Any report that the home was told ends it, even of an old bulletin.
- A visit claim that would be refused anyway gets that refusal, and not `run_full`.
- A stop is `visited` after any attempt of the volunteer's own, even `rang_in`. It's `dropped` if they release it, claim it to ring it, or report a promise kept. Claiming it for a visit again makes it `to_do`.
- A stop that was told or unaffected for a while is `to_do` again if the volunteer still has its claim, even as an eleventh. That claim isn't renewed in the meantime, so it can run out before the run is due.
- If someone else ends the claim on a stop to do, the driver is still bound for it, even if it wasn't to do at the last check-in. So another volunteer's request may add to a run's `bound_for`, though it may change nothing else in the run.
- A driver ends a claim themselves by releasing it, claiming the home to ring it (even through `next`), or making a report that ends it. Nothing that they do about a home after someone else has ended the claim clears the risk, short of a check-in.

### Data from older releases
- It still opens, and what an older release didn't record isn't made up. A promise that was kept before there was `tell_again` makes no helper, and a miss from then counts as made before the warning's first rise. A visit that was claimed before there were runs is on no run until it's claimed again, and lasts its 2 hours unless the volunteer reports back from a run first. In a run from before `bound_for`, a stop that was already dropped is no risk, and nor is one that a bulletin confirms before the next check-in.
