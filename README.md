# Has Everyone Been Told

A flood warning call queue for remote river properties, as an HTTP service that stores its data. Residents sign up for a personal call, a duty officer enters a warning, and volunteers ring, visit or ask a neighbor until every affected household is confirmed. The service keeps the lists, and people make the calls.

## Run it

    stet build
    ADMIN_NAME=admin ADMIN_PASSWORD='a long password' tmp/main

It listens on 127.0.0.1:8080 (`HOST`, `PORT`) and keeps its data in data/ (`DATA`). Once it's deployed, set `HOSTS` to its names.

**Set `JOIN_CODE` before going public,** and give it to the people on the river. Without one, anyone can join and fill a river with false homes. It needs at least 12 characters, and should be hard to guess.

Here's a small flood, in another shell. The admin may do every job, so it plays all the parts.

```sh
api() { curl -s "127.0.0.1:8080$1" -H "Authorization: Bearer $TOKEN" ${2:+--json "$2"}; echo; }
field() { python3 -c "import json, sys; print(json.load(sys.stdin)['$1'])"; }
in_hours() { date -u -d "$1 hours" +%FT%TZ; }

TOKEN=$(curl -s 127.0.0.1:8080/login --json '{"name":"admin","password":"a long password"}' | field token)
RIVER=$(api /rivers '{"name":"Paroo","length_km":600}' | field id)
NED=$(api /rivers/$RIVER/households '{"name":"Ned","km":40,"address":"Eulo Rd","phones":["0491 570 156"]}' | field id)
ANN=$(api /rivers/$RIVER/households '{"name":"Ann","km":42.5,"address":"Past the grid","phones":[]}' | field id)
W=/warnings/$(api /rivers/$RIVER/warnings '{"level":"moderate","arrivals":[
  {"km":0,"at":"'$(in_hours 3)'"},{"km":100,"at":"'$(in_hours 13)'"}]}' | field id)

api $W/next '{}'  # claims Ned
api $W/households/$NED/attempts '{"outcome":"spoke","bulletin":1}'
api $W/promises '{"neighbor":"'$NED'","households":["'$ANN'"],"bulletin":1,"minutes":45}'
api $W/board      # Ned is confirmed, and Ann is only in progress
api $W/households/$ANN/promise/kept '{"neighbor":"'$NED'","bulletin":1}'
api $W/board | field everyone_told  # True
```

## How it works

**Warnings.** A warning has a level (`minor`, `moderate` or `major`), and the water's arrival at points along the river, in km downstream. It affects every household from the first point to the last, with times in between worked out at a steady speed. Each revision is a numbered *bulletin*, and a report of a conversation says which one was read out. Every rise reopens all the calls. A household is also reopened if the water is due more than an hour sooner than it was told. New advice reopens nothing, unless the officer adds `?tell_again=true`. That bulletin then counts as a *rise* in every way, whatever its level.

An officer names the bulletin that they worked from with `?revises=N`. The revision gets 409 `stale_revision`, with the latest bulletin's number and level, if N isn't the latest, or if it lowers the level and has no `revises`. That comes before any refusal for dropping homes. A revision without `revises` can put back older times or advice.

A report names its bulletin, but not the arrival that was read out. One that's made without a claim, as `rang_in` and a promise can be, counts for the household's stored km. So if the km is corrected between reading the card and sending the report, it counts for an arrival that wasn't passed on. Claim the household first to have that caught.

**The lists.** A household is in the first row that fits.

| List | When |
|-|-|
| `confirmed` | It has been told, and the warning hasn't got worse since |
| `in_progress` | A volunteer is on their way there. That claim lasts until their run is due |
| `visit` | The water is an hour away or less (`water_close`) |
| `in_progress` | A neighbor has promised to pass on an up-to-date bulletin, and their time isn't up |
| `visit` | `promise_overdue`, `neighbor_failed`, `bad_number`, `nobody_home`, `no_phone`, or 3 misses in a row (`unanswered`) |
| `in_progress` | A volunteer is ringing it. That claim lasts 10 minutes |
| `waiting` | Otherwise |

A home is *cut off* once its water is due in 30 minutes or less, or has come. Every line and card shows that as `cut_off`, which changes neither its list nor its turn.

**Leaving the board.** A revision, an edit or a deletion that would take an untold home off an open warning's board gets 409 `households_untold`, unless it has `?abandon_untold=true`. A revision or an edit that would take only confirmed homes off gets 409 `households_dropped`, unless it has that flag or `?drop_told=true`. Each refusal says how many. A mistyped km or date that leaves a home on the stretch isn't caught.

**A promise** falls due, for each home, after its `minutes`, or 30 minutes before that home's arrival in the latest bulletin if that's sooner. It's never cut to under 10 minutes, and the time is fixed when it's recorded.

**The queue** has the unclaimed homes on the waiting and visit lists, if there's someone to ring, from 10 minutes after their last miss. For a home with no phone, that someone is a helper, and nobody is rung while a promise is running. It's in order of `call_by`, which is when the water arrives. A *helper* is a household that can take the word to another: one that an officer has listed, one with a promise open, or the last that kept a promise to it in this warning. While that other has no phone, has missed a call or has a lapsed promise, the helper's `call_by` is 30 minutes before the earlier of their two arrivals. Homes with 3 misses go last, and take turns. After a rise, each goes by its `call_by` again until its next miss.

**A run** is a volunteer's trip to visit homes, and each has one open run in a warning. Setting out picks from the visit list, least time first and then lowest km, and claims those homes for a visit. It skips a home that's cut off, that another volunteer has a running claim on, or that was reported `nobody_home` under an hour ago and hasn't been told since.

The run is due `minutes` after setting out or the last check-in, and is `overdue` from then, when its claims run out too. It's `at_risk` while a stop that the volunteer is bound for is cut off. That's a stop to do, or a `dropped` one that was to do at the last check-in or when someone else ended its claim since, unless the volunteer ended that claim themselves. Setting out counts as a check-in. Only reporting back ends a run: not its last stop, a rise, a restart, or the volunteer's losing their role or closing their account. Its `stops` are cards, least time first, of those of its homes that the warning still affects.

| `stop` | When |
|-|-|
| `to_do` | It's untold and the volunteer has its visit claim, even one that has run out |
| `visited` | Their own attempt ended that claim |
| `dropped` | Otherwise |

A visit can still be claimed by hand, even to a home that's cut off. That makes it a stop, and counts as a check-in. If the volunteer has no run, it starts one of 120 minutes, with no `phone`.

## API

Bodies are JSON, and callers send `Authorization: Bearer TOKEN`. A write that repeats an `Idempotency-Key` header is done once. An error is `{"error": CODE, "message": …}`. If a list has a `next`, pass it as `?after=` for more. The roles are `resident`, `volunteer`, `officer` and `admin`, and each may do all that the earlier ones may. Below, W is `/warnings/:id`, H is `W/households/:home`, R is `W/runs/:run`, and `?` marks an optional field.

| Who | Route | Body, or what it's for |
|-|-|-|
| Anyone | `POST /join`, `POST /login` | `name`, `password`. A new member is a resident. If `JOIN_CODE` is set, joining needs it in a `Join-Code` header, or gets 403 `wrong_join_code` |
| | `GET /healthz` | |
| Resident | `POST /logout`, `DELETE /me` | Leaving needs `password`, unless they've just logged in |
| | `GET /rivers`, `GET /warnings`, `GET W` | The list has the open warnings |
| | `POST /rivers/:id/households` | `name`, `km`, `address`, `phones`, `notes?` |
| | `GET /households` | Their own |
| | `GET`, `PUT`, `DELETE /households/:id` | Their own, or any for an officer. Taking a home off an open warning's board may need a flag, as under Leaving the board |
| | `GET /households/:id/warning` | Their own, or any for an officer. The home's card as in `GET H`, with `warning`, the id of the open warning that affects it. 204 if there's none. A resident's `helpers` and `can_tell` have only their own homes. Looking changes nothing, so they still ring in to be marked as told |
| Volunteer | `GET W/board`, `GET W/queue` | The four lists, with the counts `volunteers_out` and `volunteers_overdue`, and the order of calls |
| | `POST W/next` | Claims the first in the queue and returns its card. 204 if there's none |
| | `GET H`, `GET H/history` | The card has what to say, its `helpers`, and who it `can_tell` |
| | `POST H/claim`, `DELETE H/claim` | `purpose`: `phone` or `visit`. An eleventh stop to do gets `run_full`. An officer can release anyone's |
| | `POST H/attempts` | `outcome`, `note?`. `spoke` and `rang_in` confirm, and need `bulletin`. The misses are `no_answer`, `voicemail`, `bad_number` and `nobody_home`. All but `rang_in` need the claim, and end it. While a home has no phone, `spoke` under a `phone` claim gets `no_phone`, and the claim is kept. `nobody_home` under any `phone` claim gets `not_a_visit`, and keeps it too, so report `no_answer`. If the km has been corrected since you claimed, a conversation or a promise gets `km_corrected`: claim again, and pass on the new arrival |
| | `POST W/promises` | `neighbor`, `households`, `bulletin`, `minutes?` (30, up to 120), `note?` |
| | `POST H/promise/kept` | `neighbor`, `bulletin`, `note?`: the neighbor says that they did tell them |
| | `POST H/promise/failed` | `neighbor`, `note?` |
| | `POST W/runs` | `phone`, `minutes?` (60, from 10 to 120), `max_stops?` (3, up to 10), `from_km?`, `to_km?`. 201 with the run, 204 if there's nothing to pick, or `already_out` |
| | `GET W/runs` | The open `runs`, earliest `due` first. Each has `id`, `volunteer`, `name`, `phone`, `due`, `overdue`, `at_risk` and `stops` |
| | `POST R/check-in` | Their own, or any for an officer. Moves `due`, renews the claims on the stops to do, and returns the run. Each home's history has that as `renewed`. It doesn't lift `km_corrected` |
| | `POST R/back` | Their own, or any for an officer. Ends the run, and releases the volunteer's visit claims |
| Officer | `GET /members`, `PUT /members/:id/role` | `role`, up to their own, for someone below them |
| | `POST /rivers` | `name`, `length_km` |
| | `GET /rivers/:id/households`, `GET /rivers/:id/warnings` | Ended warnings show who was `left_untold` |
| | `PUT /households/:id/helpers` | `helpers`: the ids of neighbors who can tell this one |
| | `POST /rivers/:id/warnings`, `PUT W` | `level`, `arrivals` as `[{km, at}]`, `advice?`. `PUT W?tell_again=true` reopens every call, and lowering the level needs `?revises=N`. A stretch that drops a home needs a flag, as under Leaving the board. `PUT W` gets 400 for any name in its query but `tell_again`, `revises`, `abandon_untold` and `drop_told`, and says which. Other routes ignore names that they don't know |
| | `POST W/end` | Gets `volunteers_out` while any run is open. Otherwise it needs `?abandon_untold=true` if anyone is untold |

## What's proved, and what's tested

### Proved
**Being told**
- No route changes what a household has been told without adding a conversation, or a neighbor's report back, to that household's history. A promise or a missed call, such as a voicemail, never changes it.
- A conversation counts for just what the named bulletin says at the household's stored km. It's refused, and so is a promise, while the volunteer has a claim that was made at another km. Once that claim has ended or been taken over, the km isn't checked. A report of an older bulletin never replaces a newer one.
- A report back needs that neighbor's promise. It counts for no newer a bulletin, no higher a level and no sooner an arrival than they were given.
- A household is confirmed just when there's been no rise since the bulletin that it was told, it was told of the present level or a higher one, and the water isn't due over an hour sooner. Every rise is counted, including a `tell_again`, and leaves no household confirmed.
- Whoever has a household's claim, made at its present km, can confirm it by reporting that they read out the latest bulletin. If it has no phone, that takes a visit claim or `rang_in`.
- No route records `spoke` for a home with no phone, unless it was claimed for a visit. Nor does any record `nobody_home` without a visit claim.

**The lists**
- A warning affects just the river's households from its first point to its last. Each one's arrival is worked out at a steady speed from the points on either side.
- The board has every affected household exactly once, and no other. Each is in the list that the table above gives for its stored details, its stored call and the latest bulletin, and each list has the least time first. `everyone_told` is true just when all are confirmed.
- Each line of the board and the queue, and each card, has that household's own name, km, address and phones, and says truly whether it's cut off. A card also has its notes, and the latest bulletin's level and advice. The fields `claimed`, `promise`, `last_told`, `last_miss` and `helpers` are only tested.
- A household is in progress only while a claim or a promise is running. Neither is given over two hours at a time, and a phone claim is given 10 minutes. No route passes a running claim straight to another volunteer.
- A new promise falls due as described above, which is at least 30 minutes before the water, or else within 10 minutes.
- Unless the officer adds `abandon_untold`, an ending is refused if anyone is untold, and so is a revision that drops someone untold. With neither that nor `drop_told`, a revision leaves everyone on the board. An ending's `left_untold` is worked out as exactly those who are untold.
- The check on moving or deleting a household refuses just when that would take it off an open warning's board without the flag that it needs. It's only tested that `PUT` and `DELETE /households/:id` make the check, and which of the two refusals is given.

**The queue**
- It has just the households that are described above. So an untold household with a phone is in it, unless it has a running claim or promise or was tried in the last ten minutes.
- `call_by` is the household's own arrival, unless a neighbor needs it, and then it's 30 minutes before the earliest of its own and theirs. Those neighbors are just the ones in its card's `can_tell`.
- A household with tries left, or with no miss since the last rise, is never behind one whose `call_by` is later. `POST W/next` claims the first in the queue, unless the volunteer is already ringing someone.

**Runs**
- Setting out never puts a home that's cut off on a run.
- Leaving aside homes that were just found empty, it picks from the visit list, on the volunteer's stretch, up to `max_stops` that no other volunteer has. It takes those with the least time, and then the lowest km.
- No route makes or renews a visit claim unless the home is on that volunteer's open run, and the claim is set to end when the run is due.
- No route ends a run and leaves that volunteer a visit claim in the warning, or ends a warning while it has an open run.
- The list of runs has every open run and no other, and each is overdue just when its `due` has come.
- A run's stops are just those of its homes that the warning affects, and are `to_do` as the table above says.
- A run is at risk if any of its stops is cut off, and is to do or is saved as one that the volunteer is bound for. Otherwise it isn't.
- Recording someone else's claim, release or report on a home never takes a run out of risk.
- A check-in moves `due` to `minutes` from now. The claims that it renews then last as long, and keep their volunteer and the km that they were made at.

These parts of a run are only tested:
- Finding which homes were just found empty.
- That a new run is saved with every home that was picked, the volunteer's name, and the `phone` and `minutes` that they sent.
- That the run that's sent back shows all of its stops.
- Which stops are saved as those that the volunteer is bound for, on setting out and at a check-in, and that one is removed when they end its claim.
- That a visit claim is never left running once its run is overdue.

**A resident's own card**
- It's refused just when the household doesn't exist, or the caller is neither its resident nor an officer. Otherwise there's a card just when an open warning affects the household.
- It's the card that volunteers get for that warning at that moment, so it has the same level, arrival and list. Only a resident's `helpers` and `can_tell` differ, and those have no household but their own. That they have all of their own that belong there is only tested.
- Looking saves nothing, so it never tells a household. The compiler checks that.

**Records and privacy**
- A revision never lowers the level unless it names the latest bulletin. It's refused just when it's stale, or drops a home without the flag for that, provided that its points are on the river.
- No route changes an issued bulletin or an ended warning. Each change to a call adds to its history, which isn't edited, and is only deleted with the household.
- For a resident or a volunteer, neither the reply to `GET /households/:id` nor its refusal depends on the details of someone else's household. `GET /households` lists only their own.
- `POST /join` signs nobody up until the request has passed the check of its join code. Which codes pass is only tested.

### Where the proofs stop
- They take the store's word for its tables, and say nothing of a request that panics.
- What's said of "no route", of the history and of counting rises is proved for every change to the store, and checked again at each write. The rest is about the functions that the handlers call. It's only tested that a handler passes those the right caller, time, ids and flags, such as `tell_again`, and that it saves and sends their answer.
- Two rules suppose that nothing stored is ahead of its warning's latest bulletin (`State.is_valid`): that a rise leaves nobody confirmed, and that the latest bulletin can always confirm. That's proved of a new store and after every change, but isn't checked of the rows that the server starts with.
- If the clock is set back, a claim can outlast its run's `due`, since a check-in doesn't touch the claim on a stop that isn't to do.
- Nothing can show that a volunteer's report is true. What they read out is worked out from the bulletin that they name and the stored km, and the only card that's checked against it is the one that came with their claim.

### Only checked at each write
Only officers change rivers and warnings, only its resident or an officer changes a household, only volunteers change calls, and only its volunteer or an officer changes a run, except that another volunteer can add to the stops that it's bound for. A resident has at most 20 households, and a river 5,000.

### Only tested
- Which reason is shown for a visit, when misses and dead ends are cleared, which reports end a claim or a promise, and the order of homes that are out of tries.
- That a home with no phone doesn't hold up the queue after a miss, a promise or a failed promise.
- That a neighbor is confirmed before they promise, and that a promise for several homes is saved for all or none.
- That only reporting back ends a run, which stops are `visited` or `dropped`, the order of runs and of stops, `already_out`, `run_full`, and the run that a claim by hand starts.
- Who may call each route, and the rest of who may see what. Scenes are played twice with different secrets, and other residents and volunteers have to be sent the same replies. That doesn't cover timing.
- That the join code is never logged, saved or sent back, and that a short one stops the service from starting.
- Reading requests, which includes refusing a revision's unknown names, and writing JSON, races, and crashes.

Generated floods are compared with a plain model (src/scenes/model.tests) after every step: each reply's status, the four lists, the queue, the cards, a resident's own cards and the runs. test/full_river.py runs the built server with 5,000 households and 20 volunteers, and slow/longest_run.sh does that with every home on one run.
