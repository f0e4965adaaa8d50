# Reviews
Gaps 1, 2, 7, 12 and 18 have since been closed, and README.md has the rules for them. The owner has left the others as they are.

## 2027-01-09, of c09ca42
**No bug found.** There are some gaps below for the owner to decide. W is `/warnings/:id`.

### What was tried
All of it was on the built server.
- README.md's example, odd kms, names, phones, dates, ids and flags, and paging through histories, households and warnings.
- Promises and reports across rises, falls, corrected kms and deleted neighbors. Claims, promises and a run left to run out in real time, across a restart.
- A stranger, another resident, a demoted volunteer, wrong join codes and repeated writes.
- Six volunteers at once, for 68,000 random requests and eight kills. Each of the 3,365 acknowledged attempts was in the history just once. No home was listed twice, held twice, confirmed for a lower level, or shown on another resident's card.
- A second server on the same data and a journal cut short (both refused), data behind a link, and data from two earlier releases.
- A full river with the longest text. The board, the queue, a card and `next` each took under 0.2 s.

### For the owner to decide
Each was seen, and those that could hurt most come first. Most are as a ticket or NOTES.md asks.

**The board can say that everyone is told when they aren't**
1. Ann is confirmed for moderate. Her km is mistyped as 110 for 10, which gets 200, and the warning then rises to major. She's on no list, and `everyone_told` is true. A rise that also mistypes the stretch does the same. Should dropping a confirmed home need a flag too?
2. `PUT W?tell-again=true` and `?tellagain=true` get 200 and reopen nothing, and the reply doesn't say whether calls were reopened. Should an unknown flag be refused?
3. Vic claims Ann at km 90, and her km is corrected to 10, where the water is 8 hours sooner. His `rang_in` gets `km_corrected`. Once an officer releases his claim, the same report confirms her.
4. Vic is ringing the helper of Ann, who has no phone, and his `spoke` gets `no_phone`. He sets out, Ann is picked, and the same `spoke` confirms her at once.
5. A confirmed household is edited to another name and address, 50 km downstream. It stays confirmed.
6. Ann is confirmed, and a shorter stretch then drops her, so her own card gets 204. The next bulletin takes her in again at the same level. She's still confirmed, and nobody rings to say that the warning is back.

**A driver in danger may not stand out**

7. Vic is overdue on his way to Al, who is cut off, so his run is `at_risk`. Wes asks for `next` and is given Al. The run is then no longer at risk, though nobody has heard from Vic. Al's ringing in clears it too. Should it last until Vic checks in?
8. A run that starts with a claim by hand has no `phone`, even when that claim is for a home that's cut off.
9. A visit that was claimed before the upgrade to runs isn't counted as out, and the warning can be ended during it. This only matters if the service is upgraded during a flood.
10. `GET W/runs` can outgrow its limits, since every stop has a whole card. Take 5,000 homes, of which 4,990 have no phone and list the other ten as helpers, and runs that have each had those ten as stops. With short names, 20 runs took 13 s and 228 MB. With the longest names and addresses, 6 runs got 507 `over_memory`. That list is the only place to find the id of a run that started by hand, and `POST W/end` is refused until the run is back. It isn't counted as a bug, since no real river would be set up so.

**A home may wait longer than it should**

11. Al's water is 39 minutes away, and Wes is ringing him, so a driver who sets out gets 204. Al will be cut off before that claim runs out.
12. `nobody_home` is accepted under a phone claim, and keeps drivers away for an hour as if someone had been there. With the water 84 minutes away, the home is cut off before that hour is up.
13. Cy has three `bad_number`s, and her number is then corrected. With 3 hours left, she's still behind a home that has 13.
14. With no `JOIN_CODE`, strangers filled a river in 2 seconds, and a real resident's sign-up then got 409.

**Who sees what**

15. A volunteer who has a household's id can get its name and phones by recording a promise from it, even if it's 490 km off the warning's stretch.
16. An officer who signs up their own home doesn't own it. It isn't in their `GET /households`, and once they're no longer an officer its card gets 404.

## 2027-01-09, of 2fb7f14
**No bug found.** The code is the same as in the last review, so this one looked elsewhere. The gaps above still stand, and the numbers go on from them.

### What was tried
On the built server:
- Idempotency keys: with another flag, from another member, 30 at once, and after a rise, a deletion or a demotion.
- Ids from another river, ids of 30,000 characters, forged and swapped cursors, paging through 424 members, years 0 and 9999, odd JSON, and 13 ways to write `tell_again`.
- Races for a river's name, for its one open warning, and for a resident's twentieth home. No limit was passed.
- A hundred volunteers at once for a minute, on a full river with 50,000 lines of history. All 3,193 requests succeeded, and the slowest took 4.4 s.
- A kill just after a resident left, whose homes had 40,000 lines of history. The homes were gone after the restart.

In scenes that aren't committed:
- A full disk and failing syncs, each followed by a power failure. Writes were refused, none of them was saved, and the service recovered by itself.
- A clock that jumps, and a warning that stays open for months.

### For the owner to decide
Each was seen, and those that could hurt most come first. None breaks a rule as README.md or NOTES.md words it.

**The board can say that everyone is told when they aren't**

17. A typo can confirm an untold home. Ann, at km 10, is reopened because her water is now 90 minutes away, and not 4 hours. Her km is then mistyped as 100, and she's `confirmed` with no call, and can be deleted with no flag. A bulletin with next year's date confirms her too. Should a reopened home stay so until someone speaks to it?
18. One officer raises the warning to major. Another, who hasn't seen that, sends new advice with the old level, and gets 200. Ann is then told "moderate", and `everyone_told` is true. Should `PUT W` name the bulletin that it revises?
19. "Darling River" can be added again with two spaces, or with a no-break space. A home on the twin is on no board when the first is warned, and its own card gets 204. A river can't be renamed, removed or made longer.
20. Vic is ringing the helper of Al, who has no phone. A phone is added to Al's details during the call, and Vic's `spoke` then confirms Al. This is like 4.

**Someone in danger may not stand out**

21. Al's water came an hour ago, so no driver is sent. But his helper Ned moves to the top of the queue to be asked, and Ned's promise gets 201. Al's line does say `cut_off`. Should a neighbor be asked to go where a volunteer isn't sent?
22. Vic has a visit claim on Al, who is cut off. He rings ahead and reports `no_answer`. The stop is then `visited`, and the run is no longer `at_risk`, though he may still be driving there.

**A home may wait longer than it should**

23. Ann has three misses, and a major warning's water then comes 10 hours sooner. With under 90 minutes left, she's queued behind Bob, who has over 11 hours. Only a rise or `tell_again` gives her back her turn. Should sooner water do so too?
24. A bulletin with last year's date gets 200. Every home is then cut off, so a driver who sets out gets 204.
25. The machine's clock is 10 hours fast, and is then corrected. Four hours later, a home that had a voicemail is still out of the queue, a 10-minute claim is still running, and a 2-hour run isn't overdue.
26. Ned promises to tell Ann within 2 hours, and his household is then deleted. She stays `in_progress`, and her card has no helper to ring.

**Smaller things**

27. A `PUT W` that raises the level and leaves out `advice` erases "Leave now" from every card.
28. Two homes with no phone have the same helper. `next` gives one to Vic and one to Wes, so both ring that helper at once. Two people who share a login are given the same home.
29. `GET /healthz` gets 200 while the disk is full and every report gets 507.
30. A `JOIN_CODE` that ends in a space or a newline is accepted at startup, and then nobody can join.
31. A session ends 30 days after its login, even during a run, whose check-in then gets 401 until the driver logs in again. No route changes or resets a password.
