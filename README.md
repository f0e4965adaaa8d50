# Has Everyone Been Told

A flood warning call queue for remote river properties, as an HTTP service that stores its data. Residents sign up for a personal call, a duty officer enters a warning, and volunteers ring, visit or ask a neighbor until every affected household is confirmed. The service keeps the lists, and people make the calls.

## Run it

    stet build
    ADMIN_NAME=admin ADMIN_PASSWORD='a long password' tmp/main

It listens on 127.0.0.1:8080 (`HOST`, `PORT`) and keeps its data in data/ (`DATA`). Once it's deployed, set `HOSTS` to its names. Here's a small flood, in another shell. The admin may do every job, so it plays all the parts.

```sh
api() { curl -s "127.0.0.1:8080$1" -H "Authorization: Bearer $TOKEN" ${2:+--json "$2"}; echo; }
field() { python3 -c "import json, sys; print(json.load(sys.stdin)['$1'])"; }
in_hours() { date -u -d "$1 hours" +%FT%TZ; }

TOKEN=$(curl -s 127.0.0.1:8080/login --json '{"name":"admin","password":"a long password"}' | field token)
RIVER=$(api /rivers '{"name":"Paroo","length_km":600}' | field id)
NED=$(api /rivers/$RIVER/households '{"name":"Ned","km":40,"address":"Eulo Rd","phones":["0491 570 156"]}' | field id)
ANN=$(api /rivers/$RIVER/households '{"name":"Ann","km":42.5,"address":"Past the grid","phones":[]}' | field id)
W=/warnings/$(api /rivers/$RIVER/warnings '{"level":"moderate","arrivals":[
  {"km":0,"at":"'$(in_hours 3)'"},{"km":100,"at":"'$(in_hours 13)'"}]}' | field id)

api $W/next '{}'  # claims Ned
api $W/households/$NED/attempts '{"outcome":"spoke","bulletin":1}'
api $W/promises '{"neighbor":"'$NED'","households":["'$ANN'"],"bulletin":1,"minutes":45}'
api $W/board      # Ned is confirmed, and Ann is only in progress
api $W/households/$ANN/promise/kept '{"neighbor":"'$NED'","bulletin":1}'
api $W/board | field everyone_told  # True
```

## How it works

**Warnings.** A warning has a level (`minor`, `moderate` or `major`), and the water's arrival at points along the river, in km downstream. It affects every household from the first point to the last, with times in between worked out at a steady speed. Each revision is a numbered *bulletin*, and a report of a conversation says which one was read out. Every rise reopens all the calls. A household is also reopened if the water is due more than an hour sooner than it was told.

**The lists.** A household is in the first row that fits.

| List | When |
|-|-|
| `confirmed` | It has been told, and the warning hasn't got worse since |
| `in_progress` | A volunteer is on their way there. That claim lasts 2 hours |
| `visit` | The water is an hour away or less (`water_close`) |
| `in_progress` | A neighbor has promised to pass on an up-to-date bulletin, and their time isn't up |
| `visit` | `promise_overdue`, `neighbor_failed`, `bad_number`, `nobody_home`, `no_phone`, or 3 misses in a row (`unanswered`) |
| `in_progress` | A volunteer is ringing it. That claim lasts 10 minutes |
| `waiting` | Otherwise |

**The queue** has the unclaimed homes on the waiting and visit lists, if there's someone to ring, from 10 minutes after their last miss. It's in order of `call_by`, which is when the water arrives. A *helper* is a household that can take the word to another. While that other has no phone, has missed a call or has a lapsed promise, the helper's `call_by` is 30 minutes before the earlier of their two arrivals. Homes with 3 misses go last, and take turns.

## API

Bodies are JSON, and callers send `Authorization: Bearer TOKEN`. A write that repeats an `Idempotency-Key` header is done once. An error is `{"error": CODE, "message": …}`. If a list has a `next`, pass it as `?after=` for more. The roles are `resident`, `volunteer`, `officer` and `admin`, and each may do all that the earlier ones may. Below, W is `/warnings/:id`, H is `W/households/:home`, and `?` marks an optional field.

| Who | Route | Body, or what it's for |
|-|-|-|
| Anyone | `POST /join`, `POST /login` | `name`, `password`. A new member is a resident |
| | `GET /healthz` | |
| Resident | `POST /logout`, `DELETE /me` | Leaving needs `password`, unless they've just logged in |
| | `GET /rivers`, `GET /warnings`, `GET W` | The list has the open warnings |
| | `POST /rivers/:id/households` | `name`, `km`, `address`, `phones`, `notes?` |
| | `GET /households` | Their own |
| | `GET`, `PUT`, `DELETE /households/:id` | Their own, or any for an officer |
| Volunteer | `GET W/board`, `GET W/queue` | The four lists, and the order of calls |
| | `POST W/next` | Claims the first in the queue and returns its card. 204 if there's none |
| | `GET H`, `GET H/history` | The card has what to say, its `helpers`, and who it `can_tell` |
| | `POST H/claim`, `DELETE H/claim` | `purpose`: `phone` or `visit`. An officer can release anyone's |
| | `POST H/attempts` | `outcome`, `note?`. `spoke` and `rang_in` confirm, and need `bulletin`. The misses are `no_answer`, `voicemail`, `bad_number` and `nobody_home`. All but `rang_in` need the claim, and end it |
| | `POST W/promises` | `neighbor`, `households`, `bulletin`, `minutes?` (30, up to 120), `note?` |
| | `POST H/promise/kept` | `neighbor`, `bulletin`, `note?`: the neighbor says that they did tell them |
| | `POST H/promise/failed` | `neighbor`, `note?` |
| Officer | `GET /members`, `PUT /members/:id/role` | `role`, up to their own, for someone below them |
| | `POST /rivers` | `name`, `length_km` |
| | `GET /rivers/:id/households`, `GET /rivers/:id/warnings` | Ended warnings show who was `left_untold` |
| | `PUT /households/:id/helpers` | `helpers`: the ids of neighbors who can tell this one |
| | `POST /rivers/:id/warnings`, `PUT W` | `level`, `arrivals` as `[{km, at}]`, `advice?` |
| | `POST W/end` | Needs `?abandon_untold=true` if anyone is untold, as does a `PUT W` whose stretch drops them |

## What's proved, and what's tested

**Proved**
- The board has every affected household exactly once, in the list for its status, and no other household.
- A promise or a missed call, such as a voicemail, never changes what a household has been told. Only a conversation does, or a report back from the neighbor who promised, of no newer a bulletin than they were given.
- A household is confirmed only if it has been told of the present level or a higher one, and it is confirmed if it was told the present message.
- A household is in progress only while a claim or a promise is running, and neither is given more than two hours at a time. A running claim never passes straight to another volunteer.
- In the last hour, an untold home is on the visit list unless someone is on their way there.
- An untold household with a phone is in the queue, unless it has a running claim or promise or was tried in the last ten minutes. The queue has no household that's confirmed or claimed.
- A household with tries left is never behind one whose `call_by` is later. That's its own arrival, unless a neighbor needs it, and then it's also at least 30 minutes before the neighbor's. Deciding who needs which neighbor is only tested.

The proofs take the store's word for its tables.

**Checked at every write:** only officers change rivers and warnings, only its resident or an officer changes a household, only volunteers change calls, and each change to a call adds to a history that can't be edited.

**Only tested:** arrival times, reopening for an earlier arrival or a rise back to a level that was heard, the other reasons for a visit, ending a warning, turning requests into reports and lists into JSON, who may see what, races, and crashes. Generated floods are compared with a plain model, and test/full_river.py runs the built server with 5,000 households and 20 volunteers.
