// The routes for the board and the queue, and for claiming a household and reporting on it.
import error
import json { Json }
import server/http { Request, Response }
import server/saved_state { Tx }
import server/verbs { Verbs }
import ../access { Volunteer }
import ../board { Flood }
import ../call { NewEvent, Purpose }
import ../dispatch
import ../forecast { Message }
import ../household { Note }
import ../paging { Cursor }
import ../queue
import ../recording { record }
import ../state { database, State }
import ../views { BoardView, Card, QueueView, ReportView }

pub fn add_routes(edit router: http.Router<Text>) {
  router.read("GET /warnings/:id/board", show_board)
  router.read("GET /warnings/:id/queue", show_queue)
  router.write("POST /warnings/:id/next", claim_next)
  router.read("GET /warnings/:id/households/:home", show_card)
  router.read("GET /warnings/:id/households/:home/history", show_history)
  router.write("POST /warnings/:id/households/:home/claim", claim_household)
  router.write("DELETE /warnings/:id/households/:home/claim", release)
  router.write("POST /warnings/:id/households/:home/attempts", report_attempt)
}

// The lists aren't sent in pages, since a household could move between lists from one to the next.
fn show_board(_: Volunteer, request: Request, id: Str) -> BoardView {
  now = Clock.now()
  database.read(request, state => {
    flood = board.find_flood(state, id, now)
    views.board_view(flood, flood.board(state), state.runs.all().under(id).values())
  })
}

fn show_queue(_: Volunteer, request: Request, id: Str) -> QueueView {
  now = Clock.now()
  database.read(request, state => {
    views.queue_view(queue.turns(board.find_flood(state, id, now).entries(state)))
  })
}

fn show_card(_: Volunteer, request: Request, id: Str, home: Str) -> Card {
  now = Clock.now()
  database.read(request, state => {
    flood = board.find_flood(state, id, now)
    views.card(state, flood, error.found(flood.entry(state, home)))
  })
}

data History is Json { history: List<ReportView>, next: Text? }

fn show_history(by: Volunteer, request: Request, id: Str, home: Str, cursor: Cursor) -> History {
  now = Clock.now()
  database.read(request, state => {
    access.check_history(state, by, id, home, now)
    reports = state.history.all().under((home, id))
    page = reports.page(cursor.after, 200, (_, report) => views.report_view(report))
    History { history: page.items, next: page.next }
  })
}

// ## Claims and attempts

fn claim_next(by: Volunteer, request: Request, id: Str) -> Response {
  database.write(request, by.caller, (state, tx) => {
    flood = board.find_flood(state, id, tx.now)
    home = hand_out_next(edit state, edit tx, flood) else return http.empty(204)
    show_result(state, flood, home)
  })
}

// Returns the household to ring. A volunteer who's already ringing someone gets them again, so a
// lost reply doesn't skip anyone. If the km has been corrected, they're claimed afresh.
fn hand_out_next(edit state: State, edit tx: Tx, flood: Flood) -> Text? {
  claim succeeds
  claim if succeeds
      and not flood.entries(old state).any(entry => entry.is_being_rung_by(old tx.user_id)) {
    result == queue.turns(flood.entries(old state)).first()?.entry.id
  }

  claim if succeeds and result is some(home) {
    state.call_of(home, flood.id).hold is some(hold)
      and hold.volunteer == old tx.user_id
      and hold.purpose is :phone
      and (flood.now < hold.until or hold.until == flood.now + 10m)
  }

  entries = flood.entries(state)
  if entries.first_where(entry => entry.is_being_rung_by(tx.user_id)) is some(held) {
    if held.call.has_moved_since_claim(tx.user_id, held.situation) {
      record(edit state, edit tx, flood, held.id, :claimed(:phone))
    }

    return held.id
  }

  turns = queue.turns(entries)
  first = try turns.first()
  record(edit state, edit tx, flood, first.entry.id, :claimed(:phone))
  first.entry.id
}

data NewClaim is Json { purpose: Purpose }

fn claim_household(by: Volunteer, request: Request, id: Str, home: Str, new: NewClaim) -> Response {
  database.write(request, by.caller, (state, tx) => {
    flood = board.find_flood(state, id, tx.now)
    match new.purpose {
      :phone => record(edit state, edit tx, flood, home, :claimed(:phone))
      :visit => dispatch.claim_by_hand(edit state, edit tx, flood, home)
    }

    show_result(state, flood, home)
  })
}

fn release(by: Volunteer, request: Request, id: Str, home: Str) -> Response {
  database.write(request, by.caller, (state, tx) => {
    flood = board.find_flood(state, id, tx.now)
    event = access.release_by(tx)
    record(edit state, edit tx, flood, home, event)
    show_result(state, flood, home)
  })
}

type Outcome = spoke | rang_in | no_answer | voicemail | bad_number | nobody_home

// `bulletin` is the one that was read out. It has no default, since the latest one may have been
// issued during the call.
data Attempt is Json { outcome: Outcome, bulletin: Int?, note: Note = "" }

fn report_attempt(
  by: Volunteer,
  request: Request,
  id: Str,
  home: Str,
  attempt: Attempt,
) -> Response {
  database.write(request, by.caller, (state, tx) => {
    flood = board.find_flood(state, id, tx.now)
    save_attempt(edit state, edit tx, flood, home, attempt)
    show_result(state, flood, home)
  })
}

fn save_attempt(edit state: State, edit tx: Tx, flood: Flood, home: Str, attempt: Attempt) {
  // Only a conversation tells anyone, and it counts for the bulletin that was read out.
  claim state.calls.differs_only_at(old state.calls, (home, flood.id))
  claim state.told(home, flood.id) == (old state).told(home, flood.id)
    or (attempt.outcome is :spoke | :rang_in
      and state.told(home, flood.id) is some(told)
      and attempt.bulletin is some(number)
      and state.has_said(flood.id, number, home, told.message))

  // It never counts for another km than the one on the card that came with the volunteer's claim.
  claim state.told(home, flood.id) == (old state).told(home, flood.id)
    or (state.households.row(home) is some(stored)
      and (old state).call_of(home, flood.id).has_right_card(old tx.user_id, stored.details.km))

  // Whoever has the claim can otherwise confirm the household, by reading out the latest bulletin.
  // If it has no phone, that takes a visit, or a call from them.
  claim if (old state).is_valid()
      and (old state).warnings.row(flood.id) == flood.warning
      and flood.entry(old state, home) is some(was)
      and was.call.hold?.volunteer == old tx.user_id
      and was.call.has_right_card(old tx.user_id, was.home.details.km)
      and attempt.outcome is :spoke | :rang_in
      and (attempt.outcome is :rang_in or was.home.has_phone() or was.call.hold?.purpose == :visit)
      and attempt.bulletin == flood.warning.latest.number {
    succeeds and state.call_of(home, flood.id).status(was.situation) is :confirmed
  }

  event: NewEvent = match attempt.outcome {
    :spoke => :spoke(message_in(state, flood, home, attempt.bulletin))
    :rang_in => :rang_in(message_in(state, flood, home, attempt.bulletin))
    :no_answer => :missed(:no_answer)
    :voicemail => :missed(:voicemail)
    :bad_number => :missed(:bad_number)
    :nobody_home => :missed(:nobody_home)
  }

  record(edit state, edit tx, flood, home, event, attempt.note)
}

// Returns what the bulletin with this number said to the household.
pub fn message_in(state: State, flood: Flood, home: Str, number: Int?) -> Message {
  claim if succeeds {
    number is some(given) and state.has_said(flood.id, given, home, result)
  }

  claim succeeds
    == (board.is_affected(state, flood.warning, home)
      and number is some(given)
      and state.bulletins.row((flood.id, given)) is some(bulletin)
      and state.households.row(home) is some(stored)
      and bulletin.forecast.arrival_at(stored.details.km) is not none)

  entry = error.found(flood.entry(state, home))
  given = error.check_field("bulletin", number, "is needed, to say what they were told")
  bulletin =
    error.check_field("bulletin", state.bulletins.get((flood.id, given)), "hasn't been issued")
  error.check_field(
    "bulletin",
    bulletin.message_at(entry.home.details.km),
    "didn't cover this household",
  )
}

pub fn show_result(state: State, flood: Flood, home: Str) -> Response {
  entry = flood.entry(state, home) else panic("a report doesn't change who's affected")
  http.json_of(200, views.card(state, flood, entry))
}
