// Starting a run, checking in and coming back: each saves the run along with its visit claims.
// run.stet says what each change does to the run itself.
import error
import server/saved_state { Tx }
import ./board { Flood }
import ./call { Hold }
import ./household { Phone }
import ./recording { record }
import ./run { Interval, Offer, Run, max_to_do, pick }
import ./state { State }

// How long to wait before sending anyone back to a home where nobody was in.
const revisit_wait = 1h

// The minutes between check-ins on a run that starts with a claim by hand.
const hand_minutes = 120

// ## Setting out

// Returns none if there's nothing to pick.
pub fn start_run(edit state: State, edit tx: Tx, flood: Flood, offer: Offer) -> Run? {
  // Nobody is sent to a home that the water reaches within half an hour.
  claim if succeeds and result is some(run) {
    every home in run.homes {
      (old state).households.row(home) is some(stored)
        and flood.warning.latest.forecast.arrival_at(stored.details.km) is some(arrival)
        and arrival - flood.now > 30m
    }
  }

  if state.runs.has((flood.id, tx.user_id)) {
    fail error.conflict("You're already out on a run.", code: "already_out")
  }

  entries = flood.entries(state).filter(entry => not was_just_found_empty(state, flood, entry.id))
  homes = pick(entries, tx.user_id, offer).map(entry => entry.id)
  if homes.is_empty() { return none }

  run = Run {
    ..new_run(edit tx, flood, offer.phone, offer.minutes),
    homes: Set.of(homes),
    bound_for: Set.of(homes),
  }

  state.runs.put((flood.id, tx.user_id), run)
  spec started = state
  for home in homes {
    invariant state.has_history_since(old state) and state.has_runs_of(old state)
    invariant state.has_only_logged(:set_out(run.minutes), old state)
    invariant only_gives_visits(started, state, flood, tx.user_id, run)
    invariant identical(state.runs.row((flood.id, tx.user_id)), some(run))

    record(edit state, edit tx, flood, home, :set_out(run.minutes))
  }

  run
}

// Returns whether the only change to any call is a visit claim for one of this run's homes, until
// it's due, that wasn't taken from another volunteer.
spec fn only_gives_visits(before: State, after: State, flood: Flood, by: Str, run: Run) -> Bool {
  every home: Text, warning: Text {
    was = before.call_of(home, warning)
    after.calls.row((home, warning)) == before.calls.row((home, warning))
      or (warning == flood.id
        and run.homes.has(home)
        and after.calls.row((home, warning)) is some(call)
        and call.told == was.told
        and call.hold is some(hold)
        and hold.volunteer == by
        and hold.purpose is :visit
        and hold.until == run.due
        and (was.hold is not some(last) or last.volunteer == by or last.until <= flood.now))
  }
}

// Adds the home to the volunteer's run, or starts one. It counts as a check-in.
pub fn claim_by_hand(edit state: State, edit tx: Tx, flood: Flood, home: Str) {
  volunteer = copy tx.user_id
  key = (flood.id, volunteer)
  found = state.runs.get(key) else new_run(edit tx, flood, none, hand_minutes)
  to_do = found.to_do(state, flood, volunteer)

  // The claim comes first, so that one that would be refused anyway gets that refusal and not
  // `run_full`. Failing afterward undoes it, along with the rest of the change.
  record(edit state, edit tx, flood, home, :set_out(found.minutes))
  if to_do.size >= max_to_do and not to_do.has(home) {
    fail error.conflict("Your run already has ten stops to do.", code: "run_full")
  }

  // This home's claim is new, so only the others need renewing.
  _ = check_in(edit state, edit tx, flood, volunteer, found, to_do.filter(other => other != home))
  _ = state.runs.update(key, run => run.add_stop(home))
}

fn new_run(edit tx: Tx, flood: Flood, phone: Phone?, minutes: Interval) -> Run {
  member = tx.members.get(tx.user_id) else panic("a change's caller is a member")
  Run { id: tx.new_id(), name: member.name, phone, minutes, due: flood.now + 1m * minutes }
}

// This goes by the history, since a call only keeps its last miss, and the home may have been rung
// since the visit.
fn was_just_found_empty(state: State, flood: Flood, home: Str) -> Bool {
  for row in state.history.all().under((home, flood.id)).reversed() {
    report = row.value()
    if flood.now - report.at >= revisit_wait { return false }
    if report.event is :spoke(_) | :rang_in(_) | :promise_kept(_, _) { return false }
    if report.event is :missed(:nobody_home) { return true }
  }

  false
}

// ## On the road

// Saves the run as checked in with these stops to do, and has their claims last until it's next
// due.
pub fn check_in(
  edit state: State,
  edit tx: Tx,
  flood: Flood,
  volunteer: Str,
  take run: Run,
  to_do: [Text],
) -> Run {
  proved require every home in to_do {
    run.homes.has(home) and state.call_of(home, flood.id).has_visit_claim(volunteer)
  }

  claim if succeeds {
    result == Run { ..old run, due: flood.now + 1m * (old run).minutes, bound_for: Set.of(to_do) }
      and state.runs.row((flood.id, volunteer)) == result
      and only_gives_visits(old state, state, flood, volunteer, result)
  }

  // Each is still the claim that it was, so a corrected km is still caught.
  claim if succeeds {
    every home in to_do { is_extended(old state, state, flood, home, result.due) }
  }

  claim state.has_history_since(old state) and state.has_runs_of(old state)

  run.check_in(to_do, flood.now)
  state.runs.put((flood.id, volunteer), run)
  spec started = state
  for done, home in to_do {
    invariant state.has_history_since(old state) and state.has_runs_of(old state)
    invariant state.has_only_logged(:renewed(run.minutes), old state)
    invariant every other: Text {
      if to_do[..done].has(other) {
        is_extended(started, state, flood, other, run.due)
      } else {
        state.call_of(other, flood.id) == started.call_of(other, flood.id)
      }
    }

    invariant only_gives_visits(started, state, flood, volunteer, run)

    record(edit state, edit tx, flood, home, :renewed(run.minutes))
  }

  run
}

spec fn is_extended(before: State, after: State, flood: Flood, home: Str, until: Moment) -> Bool {
  before.call_of(home, flood.id).hold is some(was)
    and after.call_of(home, flood.id).hold == Hold { ..was, until }
}

// ## Coming back

pub fn end_run(edit state: State, edit tx: Tx, flood: Flood, volunteer: Str) {
  recording.release_visits(edit state, edit tx, flood.id, volunteer)
  state.runs.remove((flood.id, volunteer))
}
