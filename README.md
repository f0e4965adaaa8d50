# Has Everyone Been Told

Some Australian river properties miss automatic flood alerts, so their residents sign up for a personal call. This HTTP service keeps track of who has been told. People make the calls, and the service says who to ring next, who needs a visit, and which drivers aren't back yet.

## Run it

    stet build
    ADMIN_NAME=admin ADMIN_PASSWORD='a long password' tmp/main

The service listens on 127.0.0.1:8080 and keeps its data in data/. You can change those with `HOST`, `PORT` and `DATA`. Once it's deployed, set `HOSTS` to its names.

**Set `JOIN_CODE` before going public,** and give it to the people on the river. Without one, anyone can join and fill a river with false homes. It needs at least 12 characters, and should be hard to guess.

Here's a small flood to run in another shell. Ned has a phone, and his neighbor Ann has none. The admin may do every job, so it plays all the parts.

```sh
api() { curl -s "127.0.0.1:8080$1" -H "Authorization: Bearer $TOKEN" ${2:+--json "$2"}; echo; }
field() { python3 -c "import json, sys; print(json.load(sys.stdin)['$1'])"; }
in_hours() { date -u -d "$1 hours" +%FT%TZ; }

TOKEN=$(curl -s 127.0.0.1:8080/login --json '{"name":"admin","password":"a long password"}' | field token)
RIVER=$(api /rivers '{"name":"Paroo","length_km":600}' | field id)
NED=$(api /rivers/$RIVER/households '{"name":"Ned","km":40,"address":"Eulo Rd","phones":["0491 570 156"]}' | field id)
ANN=$(api /rivers/$RIVER/households '{"name":"Ann","km":42.5,"address":"Past the grid","phones":[]}' | field id)

# The water reaches km 0 in 3 hours, and km 100 in 13.
W=/warnings/$(api /rivers/$RIVER/warnings '{"level":"moderate","arrivals":[
  {"km":0,"at":"'$(in_hours 3)'"},{"km":100,"at":"'$(in_hours 13)'"}]}' | field id)

# Ask who to ring, and report that you spoke to him.
api $W/next '{}' | field name                                                       # Ned
api $W/households/$NED/attempts '{"outcome":"spoke","bulletin":1}' | field status   # confirmed

# Ned promises to tell Ann, which doesn't count until he says that he has.
api $W/promises '{"neighbor":"'$NED'","households":["'$ANN'"],"bulletin":1}' > /dev/null
api $W/board | field everyone_told                                                  # False
api $W/households/$ANN/promise/kept '{"neighbor":"'$NED'","bulletin":1}' > /dev/null
api $W/board | field everyone_told                                                  # True
```

## The story of one flood

Before any flood, residents sign up their *households*, or homes. Each has a place on a river, in km downstream.

When the river rises, a duty officer issues a *warning*. It has a level (`minor`, `moderate` or `major`), and says when the water will reach points along the river. It *affects* every home from the first point to the last, and the times in between are worked out at a steady speed. Each edition of the warning is a numbered *bulletin*.

Every affected home now has one *line* on the *board*, which has four lists: confirmed, in progress, waiting and visit. The homes that are ready to be rung also stand in the *queue*, with the most urgent first.

A volunteer asks for the next home in the queue. That gives them a *claim* on it, which keeps other volunteers away for ten minutes. It also gives them its *card*, which has the phone numbers and what to say. They ring, and report how it went. If they spoke to someone, they say which bulletin they read out, and the home is *confirmed*. A voicemail or a call that rings out is a *miss*, and the home comes round again ten minutes later. Every claim and report goes in the home's *history*.

Some homes can't be reached by phone. A neighbor who can take the word to one is its *helper*, and is rung early. The neighbor can make a *promise* to go over, but the home is only confirmed once they report back that they did. If they don't do so in time, the home is chased again.

When ringing isn't enough, the home goes on the visit list. A volunteer then sets out on a *run*, and is given a few of those homes as its *stops*. They *check in* along the way, and are shown as out until they're reported back. The service never picks a home that's *cut off*, which means that its water is due in 30 minutes or less, or has come.

If the officer raises the level, that's a *rise*, and everyone has to be told again. When the danger has passed and every driver is back, the officer ends the warning.

## The rules in more detail

NOTES.md has the finer points, and the codes of the refusals.

### The lists
A home is in the first row that fits.

| List | When |
|-|-|
| `confirmed` | It was told of this level or a higher one, there has been no rise since that bulletin, and the water isn't due over an hour sooner than it heard. |
| `in_progress` | A volunteer has claimed it for a visit, and that claim hasn't run out. |
| `visit` | The water is an hour away or less. |
| `in_progress` | A neighbor has promised to pass on an up-to-date bulletin, and their time isn't up. |
| `visit` | It has no phone, a bad number or three misses in a row, a visitor found nobody home, or a promise has failed or is overdue. |
| `in_progress` | A volunteer is ringing it. |
| `waiting` | None of the above applies. |

### The queue and promises
The queue has the unclaimed homes on the waiting and visit lists, from ten minutes after their last miss. A home with no phone is only there while it has a helper to ring and no promise running.

Each home has a `call_by` time, which is when its water arrives, and the earliest goes first. A helper who's needed gets a head start: their `call_by` is 30 minutes before their own water or their neighbor's, whichever is sooner. Homes with three misses go last, and take turns.

A promise falls due after its `minutes`, or 30 minutes before the home's water if that's sooner. It's never cut to under ten minutes.

### Runs
Setting out picks from the visit list, by least time and then by lowest km. It skips a home that's cut off, that another volunteer has claimed, or where nobody was home within the last hour. A volunteer can also claim a visit by hand, even to a home that's cut off. That adds a stop to their run, or starts one, and counts as a check-in.

A run is due `minutes` after setting out or the last check-in. From then it's `overdue`, and its claims run out. A stop is `to_do` while the home is untold and the driver has its visit claim, even one that has run out. It's `visited` if their own attempt ended that claim, and is otherwise `dropped`.

A run is `at_risk` while a stop that the driver may be heading for is cut off. That includes a stop that was dropped by anything but their own doing, until they next check in.

### Changing a warning or a home
An officer revises a warning by sending the whole forecast again. Four flags in the query guard against slips, and a revision refuses any other name there.

- `tell_again=true` makes the new bulletin count as a rise. Without it, new advice reopens no calls.
- `revises=N` names the bulletin that the officer worked from. The revision is refused if that isn't the latest, and it can't lower the level without one.
- `abandon_untold=true` is needed to take an untold home off the board, whether by a revision, an edit, a deletion or ending the warning.
- `drop_told=true` is needed for a revision or an edit to take a confirmed home off the board, though `abandon_untold` allows that too.

## Limits that an officer should know

- A mistyped km or date isn't caught if it leaves the home within the warning's stretch.
- A revision without `revises` can put back older times or advice.
- A revision that leaves out `advice` erases the earlier advice from every card, even if it raises the level.
- A river can't be renamed, removed or made longer, and its name can be added again with different spacing, which leaves a home on that twin off the board when the first is warned.
- A home with three misses stays at the back of the queue even if its water then comes much sooner, until a rise or `tell_again` gives it back its turn.
- If a driver rings ahead to a stop that's cut off and reports `no_answer`, the stop counts as visited and no longer puts the run at risk, though they may still be driving there.
- A report names its bulletin, but not the arrival time that was read out. If a home's km is corrected during a call, that's only caught if the volunteer had claimed the home.
- If the machine's clock is set back, a claim can outlast its run's `due`.

## API

Bodies are JSON, and callers send `Authorization: Bearer TOKEN`. A write that repeats an `Idempotency-Key` header is done once. An error is `{"error": CODE, "message": …}`. If a list has a `next`, pass it as `?after=` for more.

The roles are `resident`, `volunteer`, `officer` and `admin`, and each may do all that the earlier ones may. A resident acts on their own homes and a volunteer on their own claims and run, while an officer may act on anyone's. Below, W is `/warnings/:id`, H is `W/households/:home`, R is `W/runs/:run`, and `?` marks an optional field.

| Who | Route | What it does | Body |
|-|-|-|-|
| Anyone | `POST /join` | Joins as a resident. Send any join code in a `Join-Code` header. | `name`, `password` |
| | `POST /login` | Returns a `token`. | `name`, `password` |
| | `GET /healthz` | Says that the service is up. | |
| Resident | `POST /logout` | Ends the session. | |
| | `DELETE /me` | Closes the account. | `password?` |
| | `GET /rivers` | Lists the rivers. | |
| | `GET /warnings`, `GET W` | Lists the open warnings, or shows one. | |
| | `POST /rivers/:id/households` | Signs up a home. | `name`, `km`, `address`, `phones`, `notes?` |
| | `GET /households` | Lists the caller's homes. | |
| | `GET`, `PUT`, `DELETE /households/:id` | Shows, edits or deletes a home. | as for signing up |
| | `GET /households/:id/warning` | Shows the home's card, or gives 204 if no warning affects it. | |
| Volunteer | `GET W/board`, `GET W/queue` | Shows the four lists, or the order of calls. | |
| | `POST W/next` | Claims the first home in the queue and returns its card, or gives 204. | |
| | `GET H`, `GET H/history` | Shows a home's card, or its history. | |
| | `POST H/claim` | Claims a home, for a `phone` call or a `visit`. | `purpose` |
| | `DELETE H/claim` | Releases the claim. | |
| | `POST H/attempts` | Reports a call or a visit. | `outcome`, `bulletin?`, `note?` |
| | `POST W/promises` | Records a neighbor's promise. | `neighbor`, `households`, `bulletin`, `minutes?`, `note?` |
| | `POST H/promise/kept` | Reports that the neighbor did tell them. | `neighbor`, `bulletin`, `note?` |
| | `POST H/promise/failed` | Reports that the neighbor couldn't. | `neighbor`, `note?` |
| | `POST W/runs` | Sets out on a run, or gives 204 if there's nothing to pick. | `phone`, `minutes?`, `max_stops?`, `from_km?`, `to_km?` |
| | `GET W/runs` | Lists the open runs, with the earliest `due` first. | |
| | `POST R/check-in` | Moves the run's `due`, and renews its claims. | |
| | `POST R/back` | Ends the run, and releases its claims. | |
| Officer | `GET /members` | Lists the members. | |
| | `PUT /members/:id/role` | Gives a member a role. | `role` |
| | `POST /rivers` | Adds a river. | `name`, `length_km` |
| | `GET /rivers/:id/households` | Lists a river's homes. | |
| | `PUT /households/:id/helpers` | Sets the ids of a home's helpers. | `helpers` |
| | `POST /rivers/:id/warnings`, `PUT W` | Issues or revises a warning. | `level`, `arrivals` as `[{km, at}]`, `advice?` |
| | `POST W/end` | Ends the warning. | |
| | `GET /rivers/:id/warnings` | Lists a river's warnings, and who each ended one `left_untold`. | |

An attempt's `outcome` is `spoke` or `rang_in` for a conversation, and both need the `bulletin`. The misses are `no_answer`, `voicemail`, `bad_number` and `nobody_home`. All but `rang_in` need the volunteer's claim, and end it.

A promise's `minutes` is 30 unless it's given, and may be up to 120. A run's is 60, and may be from 10 to 120. A run is given up to three stops, or up to ten with `max_stops`.

## What's proved

`stet prove` proves these for every input.

**Being told**
- No route changes what a home has been told without adding a conversation, or a neighbor's report back, to its history. A promise, a miss or a look at a card never changes it.
- A conversation counts for just what the named bulletin says at the home's stored km, and is refused while the volunteer has a claim that was made at another km. A report back needs that neighbor's promise, and counts for no more than they were given.
- Every rise is counted, and leaves no home confirmed. A report of an older bulletin never replaces a newer one.
- Whoever has a home's claim, made at its present km, can confirm it by reading out the latest bulletin. If it has no phone, that takes a visit or `rang_in`.
- Without a visit claim, no route records `nobody_home`, or `spoke` for a home with no phone.

**The board and the queue**
- The board has every affected home exactly once, in the list that the table gives, and has no other. `everyone_told` is true just when all are confirmed.
- Each line and card has that home's own name, km, address and phones, and says truly whether it's cut off. A card has the latest level and advice.
- No claim or promise is given over two hours at a time, and a new promise falls due as described above. No route passes a running claim to another volunteer.
- An untold home with a phone is in the queue, unless it has a running claim or promise or was tried in the last ten minutes. One with under three misses is never behind a home whose `call_by` is later. `POST W/next` claims the first, unless the volunteer is already ringing someone.

**Changing a warning or a home**
- A revision never lowers the level unless it names the latest bulletin.
- The checks on a revision, an edit, a deletion and an ending let no home off the board without the flag that it needs.
- No route changes an issued bulletin or an ended warning. Each change to a call adds to its history, which is only deleted with the home.

**Runs**
- Setting out picks as described above, leaving aside the homes that were just found empty. It never picks one that's cut off.
- No route makes or renews a visit claim unless the home is on that volunteer's run, and the claim is set to end when the run is due. No route ends a run and leaves its volunteer a visit claim, or ends a warning while a run is open.
- The list of runs has every open run, and each is overdue just when its `due` has come. A check-in moves that to `minutes` from now.
- A run is at risk just when a stop is cut off, and is either to do or saved as one that the driver may be heading for. Recording someone else's claim, release or report never takes a run out of risk.

**Privacy**
- Only its resident or an officer can look up a home's own card. It's the card that the volunteers get, except that it lists no neighbor to a resident but their own homes.
- What a resident or a volunteer gets from `GET /households/:id` never depends on the details of someone else's home, and `GET /households` lists only their own.
- Nobody joins until the request has passed the check of its join code.

What's said of "no route", of the history and of counting rises is proved for every change to the stored data. The rest is proved of the functions that the routes call. The proofs take the store's word for its tables, say nothing of a request that panics, and can't show that a volunteer's report is true.

Two proofs suppose that nothing stored is ahead of its warning's latest bulletin: that a rise leaves nobody confirmed, and that the latest bulletin can confirm. That's proved of a new store and after every change, but isn't checked of the data that the server starts with.

Who may change each table, and how many homes a resident or a river may have, are checked at every write, but aren't proved.

## What's only tested

`stet test --scripts` tests the rest. The main things that have no proof are these:

- Each route reads its request, admits the right callers and gives the right refusal. It calls the proved functions with the right caller, time, ids and flags, and saves and sends their answer.
- A card shows the right claim, promise, last report, helpers and reason for a visit. The right reports clear misses, and end claims and promises.
- Homes with three misses take turns, and a home with no phone doesn't hold up the queue.
- A neighbor is confirmed before they promise, and a promise for several homes is saved for all or none.
- The homes that were just found empty are skipped. A run is saved and shown with all of its stops, and the right ones are `visited`, `dropped` or saved as ones that the driver may be heading for.
- Claims by hand follow their rules, only reporting back ends a run, and an overdue run leaves no claim running.
- No other reply gives away a home's details, though timing isn't compared. Only the right join code passes, and it's never logged or saved.
- The rules hold through races and crashes, and data from before there were runs still opens.

The tests also compare generated floods with a plain model after every step. test/full_river.py runs the built server with 5,000 homes and 20 volunteers, and slow/longest_run.sh does that with every home on one run.

## Finding your way in the code

| Where | What's there |
|-|-|
| src/routes/ | The HTTP handlers, in a file for each subject. |
| src/forecast.stet, household.stet, call.stet, run.stet | Each kind of thing, and the rules for how it changes. |
| src/board.stet, queue.stet, leaving.stet, views.stet | Who's on the board, who's rung next, who may leave, and what's shown. |
| src/recording.stet, dispatch.stet | The code that saves changes to calls and to runs. |
| src/state.stet, access.stet | The tables with their rules, and who may do what. |
| src/scenes/ | The tests of the whole server, in a file for each subject. They share common.tests, and floods.tests uses trial.tests and model.tests. |
