// These tests break each rule in `State.rules` on purpose. The routes never do, so nothing else
// would notice if a rule were weakened or removed.
import ./access { Role }
import ./call { Minutes, Purpose, Situation }
import ./forecast { Forecast, Point }
import ./household { Details }
import ./recording

const now = Moment.epoch()
const report = Report { by: "vic", at: now, event: :taken_back, note: "" }

fn home_of(resident: Text?) -> Household {
  details = Details { name: "Wombula", km: 1, address: "Wombula Road", phones: [] }
  Household { river: "paroo", resident, details }
}

fn bulletin(level: forecast.Level = :minor) -> Bulletin {
  arrivals = [Point { km: 0, at: now }, Point { km: 9, at: now }]
  Bulletin.first(Forecast { level, arrivals }, now)
}

fn situation() -> Situation {
  message = bulletin().message_at(1) else panic("it's covered")
  Situation { message, km: 1, has_phone: true, now }
}

fn claimed_call(purpose: Purpose = :phone) -> Call {
  Call().after(if purpose is :phone { :claimed(:phone) } else { :set_out(120) }, "vic", situation())
}

fn a_run() -> Run {
  Run { id: "r", name: "vic", phone: none, minutes: 60, due: now + 1h }
}

// Ann has a household, with a call under the open warning "w". The warning "over" has ended.
fn sample() -> State {
  var state = State {}
  state.households.put("h", home_of("ann"))
  state.publish("w", Warning { river: "paroo", latest: bulletin() })
  ending = Ending { by: "olive", at: now, untold: [] }
  state.publish("over", Warning { river: "paroo", latest: bulletin(), ending })
  state.calls.put(("h", "w"), Call())
  state.history.put(("h", "w", "1"), report)
  state
}

// Returns whether the rules let this member edit `before`, once `elapsed` has passed.
fn is_allowed(
  user_id: Str,
  role: Role,
  before: State = sample(),
  elapsed: Duration = 0s,
  make_edit: fn(edit State),
) -> Bool {
  var after = copy before, tx = saved_state.fake_tx(user_id, now + elapsed, role: role.rank)
  make_edit(edit after)
  saved_state.run_rules(before, after, edit tx)
  tx.broken_rule is none
}

test "only a duty officer changes a river or a warning" {
  role = each(Role.all)
  expected = role is :officer | :admin
  expect is_allowed("x", role, state => state.rivers.put("r", River { name: "R", length_km: 1 }))
    == expected
  expect is_allowed("x", role, state => state.warnings.remove("w")) == expected
  expect is_allowed("x", role, state => state.bulletins.put(("w", 2), bulletin())) == expected
}

test "an issued bulletin and an ended warning never change" {
  expect not is_allowed("x", :admin, state => state.bulletins.put(("w", 1), bulletin(:major)))
  expect not is_allowed("x", :admin, state => state.warnings.remove("over"))
}

test "only its resident or an officer changes a household" {
  expect is_allowed("ann", :resident, state => state.remove_household("h"))
  expect is_allowed("olive", :officer, state => state.remove_household("h"))
  expect not is_allowed("vic", :volunteer, state => state.remove_household("h"))
  expect not is_allowed("bo", :resident, state => state.households.put("h", home_of("bo")))
  expect not is_allowed("bo", :resident, state => state.households.put("new", home_of("ann")))
}

fn change_call(edit state: State, is_recorded: Bool) {
  state.calls.put(("h", "w"), claimed_call())
  if is_recorded { state.history.put(("h", "w", "2"), report) }
}

test "a call is changed only by a volunteer, and only along with its history" {
  expect is_allowed("vic", :volunteer, state => change_call(edit state, is_recorded: true))
  expect not is_allowed("vic", :volunteer, state => change_call(edit state, is_recorded: false))
  expect not is_allowed("ann", :resident, state => change_call(edit state, is_recorded: true))
  expect not is_allowed("x", :admin, state => state.calls.remove(("h", "w")))
  expect not is_allowed("x", :admin, state => state.history.remove(("h", "w", "1")))
}

test "a river has at most 5,000 households" {
  added = each(4_999, 5_000)
  expect (added == 4_999) == is_allowed("olive", :officer, state => {
    for i in 0..added { state.households.put("{i}", home_of(none)) }
  })
}

test "a member who leaves takes their households' calls and history, and nobody else's" {
  var state = sample(), tx = saved_state.fake_tx("ann", now)
  state.households.put("other", home_of("bo"))
  state.calls.put(("other", "w"), Call())
  state.remove_member(edit tx, "ann")
  expect state.households.all().keys() == ["other"]
  expect state.calls.size() == 1 and state.history.size() == 0
}

test "only a conversation with that household changes what it has been told" {
  message = situation().message
  (key, event, expected) = each(
    (("h", "w"), Event.rang_in(message), true),
    (("h", "w"), Event.missed(:voicemail), false),
    (("h", "w"), Event.promised("ned", message, 30), false),
    (("h", "over"), Event.rang_in(message), false),
    (("other", "w"), Event.rang_in(message), false),
  )

  expect expected == is_allowed("vic", :volunteer, state => {
    state.calls.put(("h", "w"), Call().after(:rang_in(message), "vic", situation()))
    state.history.put(("h", "w", "2"), report)
    state.history.put((key.0, key.1, "3"), Report { ..report, event })
  })
}

// Returns whether Vic may add this to the home's history, given what he has claimed it for.
fn may_report(event: Event, purpose: Purpose?, has_phone: Bool = false) -> Bool {
  var before = sample(), home = home_of("ann")
  if has_phone { home.details.phones = ["0491 570 156"] }
  before.households.put("h", home)
  if purpose is some(given) { before.calls.put(("h", "w"), claimed_call(given)) }

  is_allowed("vic", :volunteer, before, state => {
    state.history.put(("h", "w", "2"), Report { ..report, event })
  })
}

test "a volunteer only speaks to a home with no phone on a visit" {
  has_phone = each(true, false)
  purpose: Purpose? = each(none, some(Purpose.phone), some(Purpose.visit))
  expect may_report(:spoke(situation().message), purpose, has_phone)
    == (has_phone or purpose == :visit)
}

test "a home is only found empty on a visit" {
  purpose: Purpose? = each(none, some(Purpose.phone), some(Purpose.visit))
  expect may_report(:missed(:nobody_home), purpose) == (purpose == :visit)
}

test "a claim passes to another volunteer only once it has run out" {
  elapsed = each(10m - 1ms, 10m)
  var before = sample()
  before.calls.put(("h", "w"), claimed_call())
  expect (elapsed == 10m) == is_allowed("val", :volunteer, before, elapsed, state => {
    state.calls.put(("h", "w"), Call().after(:set_out(60), "val", situation()))
    state.runs.put(("w", "val"), Run { ..a_run(), homes: Set.of(["h"]) })
    state.history.put(("h", "w", "2"), report)
  })
}

test "a warning's next bulletin is kept, has the next number, and counts a rise" {
  (level, tell_again) =
    each<(forecast.Level, Bool)>((:major, false), (:major, true), (:minor, true))
  latest = bulletin().next(bulletin(level).forecast, tell_again, now)
  risen = Warning { river: "paroo", latest }
  expect is_allowed("x", :officer, state => state.publish("w", risen))
  expect not is_allowed("x", :officer, state => state.warnings.put("w", risen))
  for wrong in [
    Warning { ..risen, river: "bulloo" },
    Warning { ..risen, latest: Bulletin { ..latest, rises: 0 } },
    Warning { ..risen, latest: Bulletin { ..latest, number: 3 } },
  ] {
    expect not is_allowed("x", :officer, state => state.publish("w", wrong))
  }
}

test "only its volunteer or an officer changes a run" {
  (member, role) = (each("vic", "val"), each(Role.all))
  expect is_allowed(member, role, state => state.runs.put(("w", "vic"), a_run()))
    == (role is :officer | :admin or (role is :volunteer and member == "vic"))
}

test "another volunteer can add to where a run is bound, and do nothing else to it" {
  was = Run { ..a_run(), homes: Set.of(["g", "h"]), bound_for: Set.of(["g"]) }
  added = Run { ..was, bound_for: Set.of(["g", "h"]) }
  role = each(Role.resident, Role.volunteer)
  run: Run? = each(
    some(added),
    some(Run { ..was, bound_for: Set.of(["h"]) }),
    some(Run { ..added, homes: Set.of(["h"]) }),
    some(Run { ..added, due: now + 2h }),
    none,
  )

  var before = sample()
  before.runs.put(("w", "vic"), was)
  expect (role is :volunteer and run == added) == is_allowed("val", role, before, state => {
    if run is some(next) {
      state.runs.put(("w", "vic"), next)
    } else {
      state.runs.remove(("w", "vic"))
    }
  })
}

test "a visit is claimed only as a stop on that volunteer's run, until the run is due" {
  (driver, home, minutes) = (each("vic", "val"), each("h", "other"), each(59, 60, 61))
  expect (driver == "vic" and home == "h" and minutes == 60)
    == is_allowed("olive", :officer, state => {
      state.runs.put(("w", driver), Run { ..a_run(), homes: Set.of([home]) })
      state.calls.put(("h", "w"), Call().after(:set_out(Minutes(minutes)), "vic", situation()))
      state.history.put(("h", "w", "2"), report)
    })
}

test "a run ends only with its visit claims, and a warning only after its runs" {
  (is_released, is_back, is_ended) = (each(false, true), each(false, true), each(false, true))
  var before = sample(), tx = saved_state.fake_tx("olive", now, role: Role.officer.rank)
  before.runs.put(("w", "vic"), a_run())

  // Like a claim from before there were runs, this isn't one of the stops.
  before.calls.put(("h", "w"), claimed_call(:visit))

  expected = if is_back { is_released } else { not is_ended }
  expect expected == is_allowed("olive", :officer, before, state => {
    if is_released { recording.release_visits(edit state, edit tx, "w", "vic") }
    if is_back { state.runs.remove(("w", "vic")) }
    if is_ended {
      ending = Ending { by: "olive", at: now, untold: [] }
      state.warnings.put("w", Warning { river: "paroo", latest: bulletin(), ending })
    }
  })
}
