// The stored data, and the rules that every change to it follows.
import server/saved_state { Tx }
import server/store
import ./access
import ./call { Call, Event, Told }
import ./forecast { Bulletin, Km, Message }
import ./household { Household, Name, Note }
import ./run { Run }

pub data River { name: Name, length_km: Km }

pub data HouseholdIndexes {
  river: store.Index<Text>,
  resident: store.Index<Text>,
  helper: store.Index<Text>,
}

pub HouseholdIndexes is store.Indexes<Text, Household> {
  fn add_keys(edit self, _id: Text, home: Household) {
    claim every key: Text {
      @river.has(key) == ((old @river).has(key) or key == home.river)
        and @helper.has(key) == ((old @helper).has(key) or home.helpers.has(key))
        and @resident.has(key) == ((old @resident).has(key) or home.resident == key)
    }

    @river.add(home.river)
    if home.resident is some(resident) { @resident.add(resident) }
    for helper in home.helpers { @helper.add(helper) }
  }
}

// `untold` has the households that still hadn't been confirmed.
pub data Ending { by: Text, at: Moment, untold: List<Text> }

pub data Warning { river: Text, latest: Bulletin, ending: Ending? = none }

// `open_on` finds a river's open warning. It has only one, so no household is on two boards.
pub data WarningIndexes { river: store.Index<Text>, open_on: store.Index<Text> }

pub WarningIndexes is store.Indexes<Text, Warning> {
  fn add_keys(edit self, _id: Text, warning: Warning) {
    @river.add(warning.river)
    if warning.ending is none { @open_on.add_unique(warning.river) }
  }
}

// `promiser` finds the calls on which a neighbor has a promise, or was the last to keep one, by
// neighbor and warning. `visitor` finds a volunteer's visit claims, by warning and volunteer.
pub data CallIndexes { promiser: store.Index<(Text, Text)>, visitor: store.Index<(Text, Text)> }

pub CallIndexes is store.Indexes<(Text, Text), Call> {
  fn add_keys(edit self, key: (Text, Text), call: Call) {
    if call.promise is some(promise) { @promiser.add((promise.neighbor, key.1)) }
    if call.last_keeper is some(neighbor) { @promiser.add((neighbor, key.1)) }
    if call.hold is some(hold) and hold.purpose is :visit { @visitor.add((key.1, hold.volunteer)) }
  }
}

// Finds a run by its warning and its id.
pub data RunIndexes { id: store.Index<(Text, Text)> }

pub RunIndexes is store.Indexes<(Text, Text), Run> {
  fn add_keys(edit self, key: (Text, Text), run: Run) { @id.add_unique((key.0, run.id)) }
}

// A line in a household's history. `by` is the member who reported it.
pub data Report { by: Text, at: Moment, event: Event, note: Note }

pub type State {
  pub rivers: store.Table<Text, River> = store.Table(),
  pub households: store.Table<Text, Household, store.InMemory, HouseholdIndexes> = store.Table(),
  pub warnings: store.Table<Text, Warning, store.InMemory, WarningIndexes> = store.Table(),

  // By warning and number. Old ones are kept, since a volunteer may still be reading one out.
  pub bulletins: store.Table<(Text, Int), Bulletin> = store.Table(),

  // By household and warning. There's no row until something has been tried.
  pub calls: store.Table<(Text, Text), Call, store.InMemory, CallIndexes> = store.Table(),

  // By household, warning and an id that sorts by time.
  pub history: store.Table<(Text, Text, Text), Report> = store.Table(),

  // The open runs, by warning and volunteer.
  pub runs: store.Table<(Text, Text), Run, store.InMemory, RunIndexes> = store.Table(),
}

pub State is store.Tables

pub const database = saved_state.Database<State>.new()

pub spec fn State.call_of(self, home: Str, warning: Str) -> Call {
  @calls.row((home, warning)) else Call()
}

pub spec fn State.told(self, home: Str, warning: Str) -> Told? { @call_of(home, warning).told }

// Returns whether `message` is what that bulletin of the warning says to the household.
pub spec fn State.has_said(self, warning: Str, number: Int, home: Str, message: Message) -> Bool {
  @bulletins.row((warning, number)) is some(bulletin)
    and @households.row(home) is some(stored)
    and bulletin.says(stored.details.km, message)
}

// Returns whether every call that has changed has more history, and none has less.
pub spec fn State.has_history_since(self, before: State) -> Bool {
  every home: Text, warning: Text {
    was = before.history.count_in(:under((home, warning)))
    now = @history.count_in(:under((home, warning)))
    now > was or (now == was and @calls.row((home, warning)) == before.calls.row((home, warning)))
  }
}

// Returns whether the only change to the history is that reports of this event were added.
pub spec fn State.has_only_logged(self, event: Event, before: State) -> Bool {
  every key: (Text, Text, Text) {
    @history.row(key) == before.history.row(key)
      or (before.history.row(key) is none and @history.row(key)?.event == event)
  }
}

// Returns whether every run that was open still is.
pub spec fn State.has_runs_of(self, before: State) -> Bool {
  every key: (Text, Text) { before.runs.row(key) is none or @runs.row(key) is not none }
}

// Nothing that's stored is ahead of its warning's latest bulletin. If it were, a household could
// stay confirmed through a rise, or be impossible to confirm.
pub spec fn State.is_valid(self) -> Bool {
  (every id: Text {
    if @warnings.row(id) is some(warning) {
      @bulletins.row((id, warning.latest.number)) == warning.latest
    }
  })
    and (every id: Text, number: Int {
      if @bulletins.row((id, number)) is some(bulletin) {
        @has_reached(id, bulletin.number, bulletin.rises)
      }
    })
    and (every home: Text, id: Text {
      if @told(home, id) is some(told) {
        @has_reached(id, told.message.bulletin, told.message.rises)
      }
    })
}

pub spec fn State.has_reached(self, warning: Str, number: Int, rises: Int) -> Bool {
  @warnings.row(warning)?.latest is some(latest)
    and number <= latest.number
    and rises <= latest.rises
}

pub proof fn a_new_state_is_valid() { claim State {}.is_valid() }

// Saves a warning that has a new bulletin.
pub fn State.publish(edit self, id: Str, warning: Warning) {
  @bulletins.insert((id, warning.latest.number), warning.latest)
  @warnings.put(id, warning)
}

pub fn State.remove_household(edit self, id: Str) {
  @households.remove(id)
  _ = @calls.remove_range(:under(id))
  _ = @history.remove_range(:under(id))
}

// Deletes the households of a member who has left. The library calls it as that member.
pub fn State.remove_member(edit self, edit tx: Tx, _member_id: Str) {
  claim every key: (Text, Text) {
    @calls.row(key) is none or @calls.row(key) == (old @calls).row(key)
  }

  for id in @households.all_with_key(it => it.resident, tx.user_id).keys() { @remove_household(id) }
}

// ## The rules
// Each table's rules are under its own heading below. A `guard_` function says who may change the
// table, and is checked at each write. A `keep_` function's rules are also proved of every route.

pub State is saved_state.Stored {
  keeps_members = true

  // This runs after every change, whichever route made it. If a rule is broken, nothing is saved.
  fn rules(before: State, after: State, edit tx: Tx) {
    // A new table won't compile until it's listed here.
    State { rivers: _, households: _, warnings: _, bulletins: _, calls: _, history: _, runs: _ } =
      after

    guard_rivers(before, after, edit tx)
    guard_households(before, after, edit tx)
    guard_warnings(before, after, edit tx)
    guard_calls(before, after, edit tx)
    guard_runs(before, after, edit tx)

    keep_warnings(before, after, edit tx)
    keep_calls(before, after, edit tx)
    keep_history(before, after, edit tx)
    keep_runs(before, after, edit tx)

    limit_households(before, after, edit tx)

    if not tx.skips_proof {
      proved require if before.is_valid() { after.is_valid() }
    }
  }
}

// ### Rivers

inline fn guard_rivers(before: State, after: State, edit tx: Tx) {
  is_officer = access.is_officer(tx.role)
  rivers_by_officers = after.rivers.all_changes(before.rivers, (_, _, _) => is_officer)
  tx.guard_rule("only a duty officer changes a river", rivers_by_officers)
}

// ### Households

inline fn guard_households(before: State, after: State, edit tx: Tx) {
  own_households = after.households.all_changes(before.households, (_, old_home, new_home) => {
    (old_home is not some(was) or access.may_manage(tx.user_id, tx.role, was))
      and (new_home is not some(home) or access.may_manage(tx.user_id, tx.role, home))
  })

  tx.guard_rule("only its resident or an officer changes a household", own_households)
}

// These are checked at each write too. An honest request can reach them, so they have messages.
inline fn limit_households(before: State, after: State, edit tx: Tx) {
  households = after.households
  resident_has_room = households.all_new_values(
    before.households,
    home => home.resident,
    resident => resident is not some(id) or households.count_by(it => it.resident, id) <= 20,
  )
  tx.guard_rule(
    "a resident has at most 20 households",
    resident_has_room,
    message: "You've signed up 20 households. Ask a duty officer to add more.",
  )

  river_has_room = households.all_new_values(
    before.households,
    home => home.river,
    river => households.count_by(it => it.river, river) <= 5_000,
  )
  tx.guard_rule(
    "a river has at most 5,000 households",
    river_has_room,
    message: "This river has 5,000 households. Please contact a duty officer.",
  )
}

// ### Warnings and their bulletins

inline fn guard_warnings(before: State, after: State, edit tx: Tx) {
  is_officer = access.is_officer(tx.role)
  warnings_by_officers = after.warnings.all_changes(before.warnings, (_, _, _) => is_officer)
    and after.bulletins.all_changes(before.bulletins, (_, _, _) => is_officer)
  tx.guard_rule("only a duty officer changes a warning", warnings_by_officers)
}

inline fn keep_warnings(before: State, after: State, edit tx: Tx) {
  State { warnings, bulletins, runs, .. } = after

  endings_are_final = warnings.all_old_rows(before.warnings, warning => warning.ending is none)
  kept_endings_are_final =
    tx.keeps_rule("a warning never changes once it has ended", endings_are_final)
  proved require kept_endings_are_final

  bulletins_are_fixed = bulletins.all_old_rows(before.bulletins, _ => false)
  kept_bulletins_are_fixed =
    tx.keeps_rule("a bulletin never changes once it's issued", bulletins_are_fixed)
  proved require kept_bulletins_are_fixed

  bulletins_follow = warnings.all_changes(before.warnings, (id, old_warning, new_warning) => {
    warning = new_warning else return true
    is_kept = old_warning?.latest == warning.latest
      or bulletins.get((id, warning.latest.number)) == warning.latest
    is_kept and (old_warning is not some(was) or may_follow(was, warning))
  })

  kept_bulletins_follow =
    tx.keeps_rule("a warning keeps each bulletin, and counts each rise", bulletins_follow)
  proved require kept_bulletins_follow

  nobody_is_left_out = warnings.all_changes(before.warnings, (id, _, warning) => {
    warning?.ending is none or runs.count_under(id) == 0
  })

  kept_nobody_is_left_out =
    tx.keeps_rule("a warning doesn't end while a run is open", nobody_is_left_out)
  proved require kept_nobody_is_left_out
}

fn may_follow(was: Warning, warning: Warning) -> Bool {
  (last, next) = (was.latest, warning.latest)
  is_rise = next.tell_again or next.forecast.level.rank > last.forecast.level.rank
  warning.river == was.river
    and (next == last
      or (next.number == last.number + 1
        and next.rises == last.rises + if is_rise { 1 } else { 0 }))
}

// ### Calls

inline fn guard_calls(before: State, after: State, edit tx: Tx) {
  calls_by_volunteers = after.calls.all_changes(before.calls, ((home, _), _, call) => {
    if call is none { not after.households.has(home) } else { access.is_volunteer(tx.role) }
  })

  tx.guard_rule(
    "only a volunteer changes a call, which lasts as long as its household",
    calls_by_volunteers,
  )
}

inline fn keep_calls(before: State, after: State, edit tx: Tx) {
  State { calls, history, runs, .. } = after

  claims_are_kept = calls.all_changes(before.calls, (_, old_call, new_call) => {
    old_call?.hold is not some(was)
      or was.until <= tx.now
      or new_call?.hold is not some(hold)
      or hold.volunteer == was.volunteer
  })

  kept_claims_are_kept =
    tx.keeps_rule("a running claim never passes to another volunteer", claims_are_kept)
  proved require kept_claims_are_kept

  told_by_conversation = calls.all_changes(before.calls, ((home, warning), old_call, new_call) => {
    new_call is none
      or new_call?.told == old_call?.told
      or has_new_conversation(before, after, home, warning)
  })

  kept_told_by_conversation =
    tx.keeps_rule("only a conversation tells a household", told_by_conversation)
  proved require kept_told_by_conversation

  is_recorded = calls.all_changes(before.calls, (key, _, call) => {
    call is none or history.count_under(key) > before.history.count_under(key)
  })

  kept_is_recorded = tx.keeps_rule("each change to a call is in its history", is_recorded)
  proved require kept_is_recorded

  visits_are_on_runs = calls.all_changes(before.calls, ((home, warning), old_call, new_call) => {
    hold = new_call?.hold else return true
    hold.purpose is :phone
      or old_call?.hold == hold
      or (runs.get((warning, hold.volunteer)) is some(run)
        and run.homes.has(home)
        and run.due == hold.until)
  })

  kept_visits_are_on_runs =
    tx.keeps_rule("a visit is claimed on a run, until that run is due", visits_are_on_runs)
  proved require kept_visits_are_on_runs
}

fn has_new_conversation(before: State, after: State, home: Str, warning: Str) -> Bool {
  not after.history.all_changes(before.history, (key, _, report) => {
    key.0 != home
      or key.1 != warning
      or report?.event is not some(:spoke(_) | :rang_in(_) | :promise_kept(_, _))
  })
}

// ### History

inline fn keep_history(before: State, after: State, edit tx: Tx) {
  history_is_fixed = after.history.all_changes(before.history, ((home, _, _), old_report, _) => {
    old_report is none or not after.households.has(home)
  })

  kept_history_is_fixed = tx.keeps_rule("a household's history is only added to", history_is_fixed)
  proved require kept_history_is_fixed

  spoken_in_reach = is_only_on_visits(before, after, (home, event) => {
    event is :spoke(_) and before.households.get(home)?.has_phone() != true
  })

  kept_spoken_in_reach =
    tx.keeps_rule("a volunteer only speaks to a home with no phone on a visit", spoken_in_reach)
  proved require kept_spoken_in_reach

  empty_on_visits = is_only_on_visits(before, after, (_, event) => event is :missed(:nobody_home))
  kept_empty_on_visits = tx.keeps_rule("a home is only found empty on a visit", empty_on_visits)
  proved require kept_empty_on_visits
}

// Returns whether each new report that `needs_visit` is on a home that was claimed for a visit.
inline fn is_only_on_visits(
  before: State,
  after: State,
  needs_visit: fn(Str, Event) -> Bool,
) -> Bool {
  after.history.all_changes(before.history, ((home, warning, _), _, new_report) => {
    report = new_report else return true
    not needs_visit(home, report.event)
      or before.calls.get((home, warning))?.hold?.purpose == :visit
  })
}

// ### Runs

inline fn guard_runs(before: State, after: State, edit tx: Tx) {
  own_runs = after.runs.all_changes(before.runs, ((_, volunteer), old_run, new_run) => {
    access.may_speak_for(tx.user_id, tx.role, volunteer)
      or (access.is_volunteer(tx.role)
        and old_run is some(was)
        and new_run is some(run)
        and run.only_adds_risk_to(was))
  })

  tx.guard_rule("only its volunteer or an officer changes a run, but to add risk", own_runs)
}

inline fn keep_runs(before: State, after: State, edit tx: Tx) {
  ended_runs_let_go = after.runs.all_changes(before.runs, (key, _, run) => {
    run is not none or after.calls.count_by(it => it.visitor, key) == 0
  })

  kept_ended_runs_let_go =
    tx.keeps_rule("a run that ends leaves no visit claimed", ended_runs_let_go)
  proved require kept_ended_runs_let_go
}
