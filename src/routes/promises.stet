// Recording a neighbor's promise to tell other households, and what came of it.
import error
import json { Json }
import server/http { Request, Response }
import server/saved_state { Tx }
import server/verbs { Verbs }
import ../access { Volunteer }
import ../board { Flood }
import ../call { Event, Minutes, falls_due }
import ../forecast
import ../household { Note }
import ../recording { record }
import ../state { database, State }
import ../views { Line }
import ./calls { message_in, show_result }

pub fn add_routes(edit router: http.Router<Text>) {
  router.write("POST /warnings/:id/promises", promise)
  router.write("POST /warnings/:id/households/:home/promise/kept", report_kept)
  router.write("POST /warnings/:id/households/:home/promise/failed", report_failed)
}

type Homes = List<Text> where 1 <= it.size <= 20, "needs 1 to 20 households"

data NewPromise is Json {
  neighbor: Text,
  households: Homes,
  bulletin: Int,
  minutes: Minutes = 30,
  note: Note = "",
}

data Promised is Json { households: List<Line> }

fn promise(by: Volunteer, request: Request, id: Str, new: NewPromise) -> Response {
  database.write(request, by.caller, (state, tx) => {
    flood = board.find_flood(state, id, tx.now)
    save_promise(edit state, edit tx, flood, new)
    lines = new.households.map(home => {
      views.line(flood.entry(state, home) else panic("it has just been recorded"))
    })

    http.json_of(201, Promised { households: lines })
  })
}

fn save_promise(edit state: State, edit tx: Tx, flood: Flood, new: NewPromise) {
  // A promise tells nobody.
  claim every home: Text, warning: Text {
    state.told(home, warning) == (old state).told(home, warning)
  }

  // Each household's promise holds what that bulletin says to it, and is timed from now and by
  // its own arrival in the latest one.
  claim if succeeds {
    every home in new.households { has_promise(state, flood, home, new) }
  }

  claim state.has_history_since(old state) and state.has_runs_of(old state)

  check_neighbor(state, flood, new.neighbor)
  for done, home in new.households {
    invariant state.has_history_since(old state) and state.has_runs_of(old state)
    invariant every earlier in new.households[..done] { has_promise(state, flood, earlier, new) }

    message = message_in(state, flood, home, new.bulletin)
    event = Event.promised(new.neighbor, message, new.minutes)
    record(edit state, edit tx, flood, home, event, new.note)
    prove has_promise(state, flood, home, new)
  }
}

spec fn has_promise(state: State, flood: Flood, home: Str, new: NewPromise) -> Bool {
  state.call_of(home, flood.id).promise is some(made)
    and made.neighbor == new.neighbor
    and state.has_said(flood.id, new.bulletin, home, made.message)
    and state.households.row(home) is some(stored)
    and flood.warning.latest.forecast.arrival_at(stored.details.km) is some(arrival)
    and made.due == falls_due(new.minutes, arrival, flood.now)
}

// A neighbor who's affected has to be confirmed first, so two untold homes can't stand in for each
// other, and nobody can promise to tell themselves.
fn check_neighbor(state: State, flood: Flood, neighbor: Str) {
  is_on_river = state.households.get(neighbor)?.river == flood.warning.river
  error.check(is_on_river, "neighbor isn't a household on this river", code: "unknown_neighbor")
  if flood.entry(state, neighbor) is some(entry) and entry.status() is not :confirmed {
    fail error.conflict("Report the call to the neighbor first.", code: "neighbor_not_told")
  }
}

// These name the neighbor, since another may have promised in the meantime.
data Kept is Json { neighbor: Text, bulletin: Int, note: Note = "" }
data Failed is Json { neighbor: Text, note: Note = "" }

fn report_kept(by: Volunteer, request: Request, id: Str, home: Str, kept: Kept) -> Response {
  database.write(request, by.caller, (state, tx) => {
    flood = board.find_flood(state, id, tx.now)
    save_kept(edit state, edit tx, flood, home, kept)
    show_result(state, flood, home)
  })
}

fn save_kept(edit state: State, edit tx: Tx, flood: Flood, home: Str, kept: Kept) {
  // It needs that neighbor's promise, and counts for no more than they were told.
  claim state.calls.differs_only_at(old state.calls, (home, flood.id))
  claim state.told(home, flood.id) == (old state).told(home, flood.id)
    or (state.told(home, flood.id) is some(told)
      and (old state).call_of(home, flood.id).promise is some(made)
      and made.neighbor == kept.neighbor
      and forecast.says_no_more(told.message, made.message)
      and message_in(old state, flood, home, kept.bulletin) returns named
      and forecast.says_no_more(told.message, named))

  said = message_in(state, flood, home, kept.bulletin)
  record(edit state, edit tx, flood, home, :promise_kept(kept.neighbor, said), kept.note)
}

fn report_failed(by: Volunteer, request: Request, id: Str, home: Str, failed: Failed) -> Response {
  database.write(request, by.caller, (state, tx) => {
    flood = board.find_flood(state, id, tx.now)
    record(edit state, edit tx, flood, home, :promise_failed(failed.neighbor), failed.note)
    show_result(state, flood, home)
  })
}
