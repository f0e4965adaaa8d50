# Notes

## Open questions
None.

## Rules that must always hold

### Being told
1. A neighbor's promise, a voicemail or a look at my own card never counts as my household being told.
2. Once the warning rises, or an officer asks for everyone to be told again, nothing from an earlier bulletin confirms us. Being told of a lower warning never counts as being told of a higher one.
3. If we have no phone, nobody can record that they rang us and spoke to us.

### The board and the queue
4. Every affected household is in exactly one list: confirmed, in progress, waiting or visit.
5. Nobody is forgotten. Claims and promises run out, and we're chased until we're confirmed, unless a duty officer knowingly stops it, or we do.
6. Told or not, no edit of our household or revision of the warning takes us off the board, unless whoever sent it said that they meant to. While we're untold, nor does a deletion, unless they said so or we closed our account.
7. Those with the least time, and those who can tell an unreachable neighbor, are called first.
8. Two volunteers never hold the same household at once.
9. A warning's level is never lowered by an officer who hasn't named its latest bulletin.

### Runs
10. Once I've set out on a visit, I'm shown as out until I or an officer say that I'm back, and as overdue whenever my check-in is late.
11. The service never picks a home that's cut off for me to drive to.
12. Nobody else's claim, release or report on a home stops my run from showing as at risk.
13. A run that's overdue or ended never keeps our home off the visit list.

### Who sees what
14. Only I, the volunteers and the duty officers see my household's details.
15. The level, the arrival and the list that I'm shown for my home are the ones that the volunteers are shown at that moment.

## Other rules
W is `/warnings/:id`. A refusal whose code is given here is a 409, unless it says otherwise.

### Accounts
- An officer can give any role up to their own, to someone whose role is below it.
- Closing an account needs its `password`, unless the member logged in within the last 10 minutes.
- An empty `JOIN_CODE` counts as not set. The code is matched exactly, before the body is read. A wrong one gets 403 `wrong_join_code`, and tries aren't limited. Setting or changing it doesn't affect those who have already joined.
- Even the last admin may leave. To get another, restart with an `ADMIN_NAME` that hasn't been used.
- A volunteer who loses the role keeps their claims until those run out or an officer releases them. An officer's check-in still renews them.

### Households
- A resident may have 20 households and a river 5,000. A household may have 5 phones and 10 helpers.
- A household that signs up or corrects its km during a warning joins the lists at once. One that's removed, or moved off the stretch, leaves them, and isn't in the ending's `left_untold`.
- Removing a household deletes its calls and history. A resident who leaves takes their households with them, even untold ones, but those that an officer signed up stay.
- Volunteers see a household only while an open warning affects it, apart from a helper's name and phones. Officers can read its history afterward.
- A resident's own card has the bare ids of the volunteer who has claimed the home and of the neighbor who has promised to tell it, even if that's someone else's household.

### Warnings
- A river has one open warning at a time, and a new warning starts with nobody told. A forecast may have 100 points.
- A revision whose `revises` is wrong, or is needed and left out, gets `stale_revision` with the latest bulletin's number and level. That comes before any refusal for dropping homes. An empty `?revises=` gets 400.
- An unknown name in a revision's query gets 400, which says which it was. Other routes ignore names that they don't know.
- A change that would drop an untold home without its flag gets `households_untold`, and one that would drop only confirmed homes gets `households_dropped`. Each says how many.
- Ending a warning while any run is open gets `volunteers_out`, whatever its flag.

### The board and the queue
- A home's `visit_reason` is `water_close`, `promise_overdue`, `neighbor_failed`, `bad_number`, `nobody_home`, `no_phone` or `unanswered`.
- Every line and card shows `cut_off`, which changes neither the home's list nor its turn. The board also counts `volunteers_out` and `volunteers_overdue`.
- After a rise, a home with 3 misses goes by its `call_by` again until its next miss.

### Claims and reports
- Claiming again renews a claim, and a claim can run past the water's arrival. A volunteer can still report after theirs has run out, until someone else takes the household.
- `POST W/next` returns the household that the volunteer is already ringing, if there is one, and renews the claim if its km has been corrected.
- Under a phone claim, `spoke` gets `no_phone` while the home has no phone, and `nobody_home` gets `not_a_visit`. Both leave the claim as it was.
- If the km has been corrected since the volunteer claimed the home, their conversation or promise gets `km_corrected` until they claim it again. A check-in doesn't lift that, and `no_phone` comes first.
- A report of an out-of-date bulletin is saved, and the household stays untold.
- Confirming a household ends anyone's claim on it. Any report that it was told, even of an old bulletin, ends the reporter's own. Reporting a promise, or that one failed, ends the reporter's phone claim but not their visit.
- A conversation or a kept promise clears the household's misses, so after a rise it's rung again before a visit is called for.

### Promises
- Any household on the river can make a promise, even one that isn't listed as a helper or isn't affected. An affected one has to be confirmed first. A promise may name 20 households.
- A household has one promise at a time. A new one replaces one that's overdue or out of date, and the earlier neighbor can then no longer report on it.
- A promise is timed for each home by the latest bulletin, and a later one doesn't move it. So it can run past the water's arrival, if it's made in the last 10 minutes or the water then comes sooner.
- An overdue promise is chased in its turn, even if the home has 3 misses, once 10 minutes have passed since the last one.
- A neighbor's report back confirms a household, and is shown as `"how": "neighbor"`. It counts for the lower level and the later arrival of the bulletin that it names and the one that they were given. So if the household's km is corrected in between, and the water is due over an hour sooner there, it stays untold.

### Helpers
- A home's helpers are those that an officer has listed, one with a promise open, and the last that kept a promise to it in this warning. They're needed while it's untold and has no phone, a miss or a lapsed promise, and nobody is on their way there. It's then in their card's `can_tell`.
- A home with no phone is in the queue only if it has a helper to ring who isn't still untold themselves. The last one whose promise to it failed doesn't count for 10 minutes.
- The last neighbor who kept a promise stays a helper even if they passed on an old bulletin, or a later promise of theirs fails. Only another neighbor's kept promise replaces them.
- A helper who answers but won't go is reported as `no_answer`, with a note.
- A helper with no phone isn't listed among a card's `helpers`, but has its own `can_tell` and moves up the queue like any other.

### Runs
- A volunteer has one open run in a warning, and setting out again gets `already_out`. A run that starts with a claim by hand is of 120 minutes, and has no `phone`.
- A run keeps its volunteer's name and phone, even if they close their account, and is deleted when they're back.
- A run's `stops` are the cards of those of its homes that the warning still affects, with the least time first. A check-in renews the claims on those to do, and each home's history has that as `renewed`.
- Setting out can pick a home that the volunteer is ringing themselves. Their phone claim becomes a visit claim.
- The hour after `nobody_home` isn't cut short by a later miss or a rise. Any report that the home was told ends it, even of an old bulletin.
- A claim by hand that would be an eleventh stop to do gets `run_full`. One that would be refused anyway gets that refusal instead.
- A stop is `visited` after any attempt of the volunteer's own, even `rang_in`. It's `dropped` if they release it, claim it to ring it, or report a promise kept. Claiming it for a visit again makes it `to_do`.
- A stop that was told or unaffected for a while is `to_do` again if the volunteer still has its claim, even as an eleventh. That claim isn't renewed in the meantime, so it can run out before the run is due.
- A driver may be heading for any stop that was to do at the last check-in, or when someone else ended its claim since, unless they ended that claim themselves. Setting out counts as a check-in. The run saves these as `bound_for`, so another volunteer's request may add to that, though it may change nothing else in the run.
- A driver ends a claim themselves by releasing it, claiming the home to ring it (even through `next`), or making a report that ends it. Nothing that they do about a home after someone else has ended the claim clears the risk, short of a check-in.

### Data from older releases
- It still opens, and what an older release didn't record isn't made up. A promise that was kept before there was `tell_again` makes no helper, and a miss from then counts as made before the warning's first rise. A visit that was claimed before there were runs is on no run until it's claimed again, and lasts its 2 hours unless the volunteer reports back from a run first. In a run from before `bound_for`, a stop that was already dropped is no risk, and nor is one that a bulletin confirms before the next check-in.
