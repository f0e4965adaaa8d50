// Saving a change to a call, along with its line of history.
import error
import server/saved_state { Tx }
import ./access
import ./board { Flood }
import ./call { Call, Hold, NewEvent, Refusal }
import ./household { Note }
import ./run { ClaimEnd, Run }
import ./state { Report, State }

// Every change to a call goes through here, apart from `release_visits`.
pub fn record(
  edit state: State,
  edit tx: Tx,
  flood: Flood,
  home: Str,
  event: NewEvent,
  note: Note = "",
) {
  // It's judged by the stored call as it stands, and saves what `Call.apply` makes of that.
  claim succeeds
    == (flood.entry(old state, home) is some(was)
      and was.call.accepts(event, old tx.user_id, was.situation))
  claim if succeeds and flood.entry(old state, home) is some(was) {
    state.calls.row((home, flood.id)) == was.call.after(event, old tx.user_id, was.situation)
  }

  // Nobody takes another volunteer's run out of risk.
  claim every driver: Text, id: Text {
    if driver != old tx.user_id
        and (old state).runs.row((flood.id, driver)) is some(was)
        and was.is_endangered_by(old state, flood, driver, id) {
      state.runs.row((flood.id, driver)) is some(run)
        and run.is_endangered_by(state, flood, driver, id)
    }
  }

  // Nothing else changes, apart from the history, and the run of a driver whose claim has ended.
  claim state.calls.differs_only_at(old state.calls, (home, flood.id))
  claim identical(state, State {
    ..old state,
    calls: state.calls,
    history: state.history,
    runs: state.runs,
  })

  claim every key: (Text, Text) {
    identical(state.runs.row(key), (old state).runs.row(key))
      or (key.0 == flood.id
        and (old state).call_of(home, flood.id).has_visit_claim(key.1)
        and not state.call_of(home, flood.id).has_visit_claim(key.1)
        and (old state).runs.row(key) is some(was)
        and state.runs.row(key) is some(run)
        and identical(run, Run { ..was, bound_for: run.bound_for, visited: run.visited })
        and (identical(run.visited, was.visited)
          or (key.1 == old tx.user_id and event is :spoke(_) | :rang_in(_) | :missed(_))))
  }

  claim if fails { identical(state, old state) }
  claim state.has_history_since(old state) and state.has_only_logged(event, old state)

  entry = error.found(flood.entry(state, home))
  var call = copy entry.call
  call.apply(event, tx.user_id, entry.situation) catch refusal { fail refused(refusal) }
  save(edit state, edit tx, (home, flood.id), call, event, note)

  if entry.call.hold is some(Hold { volunteer, purpose: :visit, .. })
      and not call.has_visit_claim(volunteer) {
    how = ClaimEnd.of(event, by: tx.user_id, driver: volunteer, was: entry)
    _ = state.runs.update((flood.id, volunteer), run => run.end_claim(home, how))
  }
}

// This takes in homes that the warning no longer affects, since it may affect them again.
pub fn release_visits(edit state: State, edit tx: Tx, warning: Str, volunteer: Str) {
  claim every home: Text { not state.call_of(home, warning).has_visit_claim(volunteer) }
  claim state.has_history_since(old state)

  event = access.release_by(tx)
  keys = state.calls.all_with_key(it => it.visitor, (warning, volunteer)).keys()
  prove every home: Text {
    if state.call_of(home, warning).has_visit_claim(volunteer) { keys.has((home, warning)) }
  }

  for done, key in keys {
    invariant state.has_history_since(old state)
    invariant every other: (Text, Text) {
      state.calls.row(other)
        == if keys[..done].has(other) {
          (old state).call_of(other.0, other.1).unclaimed()
        } else {
          (old state).calls.row(other)
        }
    }

    call = state.calls.get(key) else panic("the index has just found it")
    save(edit state, edit tx, key, call.unclaimed(), event, "")
  }

  proof none_are_indexed(state, warning, volunteer)
}

// The store's rule goes by the index, and its first row would have to be a visit claim.
proof fn none_are_indexed(state: State, warning: Str, volunteer: Str) {
  require every home: Text { not state.call_of(home, warning).has_visit_claim(volunteer) }
  claim state.calls.count_by(it => it.visitor, (warning, volunteer)) == 0

  left = state.calls.rows_with(it => it.visitor, (warning, volunteer))
  prove if left.size() > 0 {
    state.call_of(left.keys()[0].0, warning).has_visit_claim(volunteer)
  }
}

fn save(
  edit state: State,
  edit tx: Tx,
  key: (Text, Text),
  call: Call,
  event: NewEvent,
  note: Note,
) {
  state.calls.put(key, call)
  report = Report { by: tx.user_id, at: tx.now, event, note }
  state.history.insert((key.0, key.1, tx.new_id()), report)
}

fn refused(refusal: Refusal) -> error.Error {
  match refusal {
    :already_confirmed => error.conflict("They've already been told.", code: "already_confirmed")
    :already_claimed => error.conflict("Another volunteer has them.", code: "already_claimed")
    :not_your_claim => error.conflict("You don't have a claim on them.", code: "not_your_claim")
    :already_promised =>
      error.conflict("A neighbor has already promised.", code: "already_promised")
    :outdated_bulletin =>
      error.conflict("Give the neighbor the latest bulletin.", code: "outdated_bulletin")
    :km_corrected => error.conflict(
      "Their km has been corrected. Claim them again, and pass on the new arrival.",
      code: "km_corrected",
    )
    :no_phone => error.conflict(
      "They have no phone. Record their helper's promise, or claim them for a visit.",
      code: "no_phone",
    )
    :not_a_visit => error.conflict(
      "Only a visit can find nobody home. If you rang them, report no_answer.",
      code: "not_a_visit",
    )
    :no_such_promise =>
      error.conflict("That neighbor has no such promise open.", code: "no_such_promise")
  }
}
