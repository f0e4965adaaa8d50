// The routes that volunteers use during a warning.
import error
import json { Json }
import server/http { Request, Response }
import server/saved_state { Tx }
import server/verbs { Verbs }
import ./access { Volunteer }
import ./board { Entry, Flood }
import ./call { Call, Hold, NewEvent, Purpose, Refusal }
import ./forecast { Message }
import ./household { Note }
import ./paging { Cursor }
import ./queue
import ./run { Run }
import ./runs
import ./state { database, Report, State }
import ./views { BoardView, Card, QueueView, ReportView }

pub fn add_routes(edit router: http.Router<Text>) {
  router.read("GET /warnings/:id/board", show_board)
  router.read("GET /warnings/:id/queue", show_queue)
  router.write("POST /warnings/:id/next", claim_next)
  router.read("GET /warnings/:id/households/:home", show_card)
  router.read("GET /warnings/:id/households/:home/history", show_history)
  router.write("POST /warnings/:id/households/:home/claim", claim_household)
  router.write("DELETE /warnings/:id/households/:home/claim", release)
  router.write("POST /warnings/:id/households/:home/attempts", report_attempt)
}

// The lists aren't sent in pages, since a household could move between lists from one to the next.
fn show_board(_: Volunteer, request: Request, id: Str) -> BoardView {
  now = Clock.now()
  database.read(request, state => {
    flood = board.find_flood(state, id, now)
    views.board_view(flood, flood.board(state), state.runs.all().under(id).values())
  })
}

fn show_queue(_: Volunteer, request: Request, id: Str) -> QueueView {
  now = Clock.now()
  database.read(request, state => {
    views.queue_view(queue.turns(board.find_flood(state, id, now).entries(state)))
  })
}

fn show_card(_: Volunteer, request: Request, id: Str, home: Str) -> Card {
  now = Clock.now()
  database.read(request, state => {
    flood = board.find_flood(state, id, now)
    views.card(state, flood, error.found(flood.entry(state, home)))
  })
}

data History is Json { history: List<ReportView>, next: Text? }

fn show_history(by: Volunteer, request: Request, id: Str, home: Str, cursor: Cursor) -> History {
  now = Clock.now()
  database.read(request, state => {
    access.check_history(state, by, id, home, now)
    reports = state.history.all().under((home, id))
    page = reports.page(cursor.after, 200, (_, report) => views.report_view(report))
    History { history: page.items, next: page.next }
  })
}

// ## Claims and attempts

fn claim_next(by: Volunteer, request: Request, id: Str) -> Response {
  database.write(request, by.caller, (state, tx) => {
    flood = board.find_flood(state, id, tx.now)
    home = hand_out_next(edit state, edit tx, flood) else return http.empty(204)
    show_result(state, flood, home)
  })
}

// Returns the household to ring. A volunteer who's already ringing someone gets them again, so a
// lost reply doesn't skip anyone. If the km has been corrected, they're claimed afresh.
fn hand_out_next(edit state: State, edit tx: Tx, flood: Flood) -> Text? {
  claim succeeds
  claim if succeeds
      and not flood.entries(old state).any(entry => entry.is_being_rung_by(old tx.user_id)) {
    result == queue.turns(flood.entries(old state)).first()?.entry.id
  }

  claim if succeeds and result is some(home) {
    state.call_of(home, flood.id).hold is some(hold)
      and hold.volunteer == old tx.user_id
      and hold.purpose is :phone
      and (flood.now < hold.until or hold.until == flood.now + 10m)
  }

  entries = flood.entries(state)
  if entries.first_where(entry => entry.is_being_rung_by(tx.user_id)) is some(held) {
    if held.call.has_moved_since_claim(tx.user_id, held.situation) {
      record(edit state, edit tx, flood, held.id, :claimed(:phone))
    }

    return held.id
  }

  turns = queue.turns(entries)
  first = try turns.first()
  record(edit state, edit tx, flood, first.entry.id, :claimed(:phone))
  first.entry.id
}

data NewClaim is Json { purpose: Purpose }

fn claim_household(by: Volunteer, request: Request, id: Str, home: Str, new: NewClaim) -> Response {
  database.write(request, by.caller, (state, tx) => {
    flood = board.find_flood(state, id, tx.now)
    match new.purpose {
      :phone => record(edit state, edit tx, flood, home, :claimed(:phone))
      :visit => runs.claim_by_hand(edit state, edit tx, flood, home)
    }

    show_result(state, flood, home)
  })
}

fn release(by: Volunteer, request: Request, id: Str, home: Str) -> Response {
  database.write(request, by.caller, (state, tx) => {
    flood = board.find_flood(state, id, tx.now)
    event = access.release_by(tx)
    record(edit state, edit tx, flood, home, event)
    show_result(state, flood, home)
  })
}

type Outcome = spoke | rang_in | no_answer | voicemail | bad_number | nobody_home

// `bulletin` is the one that was read out. It has no default, since the latest one may have been
// issued during the call.
data Attempt is Json { outcome: Outcome, bulletin: Int?, note: Note = "" }

fn report_attempt(
  by: Volunteer,
  request: Request,
  id: Str,
  home: Str,
  attempt: Attempt,
) -> Response {
  database.write(request, by.caller, (state, tx) => {
    flood = board.find_flood(state, id, tx.now)
    is_visit = state.calls.get((home, id))?.has_visit_claim(tx.user_id) == true
    save_attempt(edit state, edit tx, flood, home, attempt)
    if is_visit { runs.mark_visited(edit state, flood, tx.user_id, home) }
    show_result(state, flood, home)
  })
}

fn save_attempt(edit state: State, edit tx: Tx, flood: Flood, home: Str, attempt: Attempt) {
  // Only a conversation tells anyone, and it counts for the bulletin that was read out.
  claim state.calls.differs_only_at(old state.calls, (home, flood.id))
  claim state.told(home, flood.id) == (old state).told(home, flood.id)
    or (attempt.outcome is :spoke | :rang_in
      and state.told(home, flood.id) is some(told)
      and attempt.bulletin is some(number)
      and state.has_said(flood.id, number, home, told.message))

  // It never counts for another km than the one on the card that came with the volunteer's claim.
  claim state.told(home, flood.id) == (old state).told(home, flood.id)
    or (state.households.row(home) is some(stored)
      and (old state).call_of(home, flood.id).has_right_card(old tx.user_id, stored.details.km))

  // Whoever has the claim can otherwise confirm the household, by reading out the latest bulletin.
  // If it has no phone, that takes a visit, or a call from them.
  claim if (old state).is_valid()
      and (old state).warnings.row(flood.id) == flood.warning
      and flood.entry(old state, home) is some(was)
      and was.call.hold?.volunteer == old tx.user_id
      and was.call.has_right_card(old tx.user_id, was.home.details.km)
      and attempt.outcome is :spoke | :rang_in
      and (attempt.outcome is :rang_in or was.home.has_phone() or was.call.hold?.purpose == :visit)
      and attempt.bulletin == flood.warning.latest.number {
    succeeds and state.call_of(home, flood.id).status(was.situation) is :confirmed
  }

  event: NewEvent = match attempt.outcome {
    :spoke => :spoke(message_in(state, flood, home, attempt.bulletin))
    :rang_in => :rang_in(message_in(state, flood, home, attempt.bulletin))
    :no_answer => :missed(:no_answer)
    :voicemail => :missed(:voicemail)
    :bad_number => :missed(:bad_number)
    :nobody_home => :missed(:nobody_home)
  }

  record(edit state, edit tx, flood, home, event, attempt.note)
}

// Returns what the bulletin with this number said to the household.
pub fn message_in(state: State, flood: Flood, home: Str, number: Int?) -> Message {
  claim if succeeds {
    number is some(given) and state.has_said(flood.id, given, home, result)
  }

  claim succeeds
    == (board.is_affected(state, flood.warning, home)
      and number is some(given)
      and state.bulletins.row((flood.id, given)) is some(bulletin)
      and state.households.row(home) is some(stored)
      and bulletin.forecast.arrival_at(stored.details.km) is not none)

  entry = error.found(flood.entry(state, home))
  given = error.check_field("bulletin", number, "is needed, to say what they were told")
  bulletin =
    error.check_field("bulletin", state.bulletins.get((flood.id, given)), "hasn't been issued")
  error.check_field(
    "bulletin",
    bulletin.message_at(entry.home.details.km),
    "didn't cover this household",
  )
}

// Every change to a call goes through here, apart from `release_visits`.
pub fn record(
  edit state: State,
  edit tx: Tx,
  flood: Flood,
  home: Str,
  event: NewEvent,
  note: Note = "",
) {
  // It's judged by the stored call as it stands, and saves what `Call.apply` makes of that.
  claim succeeds
    == (flood.entry(old state, home) is some(was)
      and was.call.accepts(event, old tx.user_id, was.situation))
  claim if succeeds and flood.entry(old state, home) is some(was) {
    state.calls.row((home, flood.id)) == was.call.after(event, old tx.user_id, was.situation)
  }

  // Nobody takes another volunteer's run out of risk.
  claim every driver: Text, id: Text {
    if driver != old tx.user_id
        and (old state).runs.row((flood.id, driver)) is some(was)
        and was.is_endangered_by(old state, flood, driver, id) {
      state.runs.row((flood.id, driver)) is some(run)
        and run.is_endangered_by(state, flood, driver, id)
    }
  }

  // Nothing else changes, apart from the history, and where a driver who loses the claim is bound.
  claim state.calls.differs_only_at(old state.calls, (home, flood.id))
  claim identical(state, State {
    ..old state,
    calls: state.calls,
    history: state.history,
    runs: state.runs,
  })

  claim every key: (Text, Text) {
    identical(state.runs.row(key), (old state).runs.row(key))
      or (key.0 == flood.id
        and (old state).call_of(home, flood.id).has_visit_claim(key.1)
        and not state.call_of(home, flood.id).has_visit_claim(key.1)
        and (old state).runs.row(key) is some(was)
        and state.runs.row(key) is some(run)
        and identical(run, Run { ..was, bound_for: run.bound_for }))
  }

  claim if fails { identical(state, old state) }
  claim state.has_history_since(old state) and state.has_only_logged(event, old state)

  var entry = error.found(flood.entry(state, home))
  (held, was_untold) = (entry.call.hold, entry.status() is not :confirmed)
  entry.call.apply(event, tx.user_id, entry.situation) catch refusal { fail refused(refusal) }
  save(edit state, edit tx, (home, flood.id), entry.call, event, note)

  if held is some(Hold { volunteer, purpose: :visit, .. })
      and not entry.call.has_visit_claim(volunteer) {
    by_driver = volunteer == tx.user_id
    _ = state.runs.update((flood.id, volunteer), run => run.lose_claim(home, by_driver, was_untold))
  }
}

// This takes in homes that the warning no longer affects, since it may affect them again.
pub fn release_visits(edit state: State, edit tx: Tx, warning: Str, volunteer: Str) {
  claim every home: Text { not state.call_of(home, warning).has_visit_claim(volunteer) }
  claim state.has_history_since(old state)

  event = access.release_by(tx)
  keys = state.calls.all_with_key(it => it.visitor, (warning, volunteer)).keys()
  prove every home: Text {
    if state.call_of(home, warning).has_visit_claim(volunteer) { keys.has((home, warning)) }
  }

  for done, key in keys {
    invariant state.has_history_since(old state)
    invariant every other: (Text, Text) {
      state.calls.row(other)
        == if keys[..done].has(other) {
          (old state).call_of(other.0, other.1).unclaimed()
        } else {
          (old state).calls.row(other)
        }
    }

    call = state.calls.get(key) else panic("the index has just found it")
    save(edit state, edit tx, key, call.unclaimed(), event, "")
  }

  proof none_are_indexed(state, warning, volunteer)
}

// The store's rule goes by the index, and its first row would have to be a visit claim.
proof fn none_are_indexed(state: State, warning: Str, volunteer: Str) {
  require every home: Text { not state.call_of(home, warning).has_visit_claim(volunteer) }
  claim state.calls.count_by(it => it.visitor, (warning, volunteer)) == 0

  left = state.calls.rows_with(it => it.visitor, (warning, volunteer))
  prove if left.size() > 0 {
    state.call_of(left.keys()[0].0, warning).has_visit_claim(volunteer)
  }
}

fn save(
  edit state: State,
  edit tx: Tx,
  key: (Text, Text),
  call: Call,
  event: NewEvent,
  note: Note,
) {
  state.calls.put(key, call)
  report = Report { by: tx.user_id, at: tx.now, event, note }
  state.history.insert((key.0, key.1, tx.new_id()), report)
}

fn refused(refusal: Refusal) -> error.Error {
  match refusal {
    :already_confirmed => error.conflict("They've already been told.", code: "already_confirmed")
    :already_claimed => error.conflict("Another volunteer has them.", code: "already_claimed")
    :not_your_claim => error.conflict("You don't have a claim on them.", code: "not_your_claim")
    :already_promised =>
      error.conflict("A neighbor has already promised.", code: "already_promised")
    :outdated_bulletin =>
      error.conflict("Give the neighbor the latest bulletin.", code: "outdated_bulletin")
    :km_corrected => error.conflict(
      "Their km has been corrected. Claim them again, and pass on the new arrival.",
      code: "km_corrected",
    )
    :no_phone => error.conflict(
      "They have no phone. Record their helper's promise, or claim them for a visit.",
      code: "no_phone",
    )
    :not_a_visit => error.conflict(
      "Only a visit can find nobody home. If you rang them, report no_answer.",
      code: "not_a_visit",
    )
    :no_such_promise =>
      error.conflict("That neighbor has no such promise open.", code: "no_such_promise")
  }
}

pub fn show_result(state: State, flood: Flood, home: Str) -> Response {
  entry = flood.entry(state, home) else panic("a report doesn't change who's affected")
  http.json_of(200, views.card(state, flood, entry))
}
