// What volunteers are shown of a warning's households.
import format { Flat }
import json { Json }
import ./board { Board, Entry, Flood }
import ./call { How, Miss, Purpose, Status, VisitReason }
import ./forecast { Km, Level }
import ./household { Phone }
import ./queue { Turn }
import ./run { Progress, Run }
import ./state { Report, State }

data ClaimView is Json { volunteer: Text, purpose: Purpose, until: Moment }
data PromiseView is Json { neighbor: Text, bulletin: Int, due: Moment, overdue: Bool }
data ToldView is Json { bulletin: Int, level: Level, how: How, at: Moment }
data MissView is Json { outcome: Miss, at: Moment, in_a_row: Int }

// A line of the board. `last_told` stays after a rise, to show what they've heard so far.
pub data Line is Json {
  id: Text,
  name: Text,
  km: Km,
  address: Text,
  phones: List<Text>,
  arrival: Moment,
  cut_off: Bool,
  status: Status,
  visit_reason: VisitReason?,
  claimed: ClaimView?,
  promise: PromiseView?,
  last_told: ToldView?,
  last_miss: MissView?,
}

spec fn Line.shows(self, entry: Entry) -> Bool {
  details = entry.home.details
  @id == entry.id
    and @status == entry.status()
    and @arrival == entry.arrival()
    and @cut_off == (@arrival - entry.situation.now <= 30m)
    and @name == details.name
    and @km == details.km
    and @address == details.address
    and @phones.size == details.phones.size
    and every i in 0..@phones.size { @phones[i] == details.phones[i] }
}

spec fn shows_each(lines: [Line], entries: [Entry]) -> Bool {
  lines.size == entries.size and every i in 0..lines.size { lines[i].shows(entries[i]) }
}

pub fn line(entry: Entry) -> Line {
  claim result.shows(entry)

  Entry { id, home, call, situation, helpers_to_ring: _ } = entry
  status = entry.status()
  Line {
    id,
    name: home.details.name,
    km: home.details.km,
    address: home.details.address,
    phones: home.phones(),
    arrival: entry.arrival(),
    cut_off: entry.is_cut_off(),
    status,
    visit_reason: if status is :visit { call.visit_reason(situation) } else { none },
    claimed: call.live_hold(situation.now).map(hold => {
      ClaimView { volunteer: hold.volunteer, purpose: hold.purpose, until: hold.until }
    }),
    promise: call.promise.map(promise => PromiseView {
      neighbor: promise.neighbor,
      bulletin: promise.message.bulletin,
      due: promise.due,
      overdue: call.has_overdue_promise(situation.now),
    }),
    last_told: call.told.map(told => {
      ToldView {
        bulletin: told.message.bulletin,
        level: told.message.level,
        how: told.how,
        at: told.at,
      }
    }),
    last_miss: call.last_miss.map(((outcome, at)) => MissView {
      outcome,
      at,
      in_a_row: call.misses,
    }),
  }
}

pub data BoardView is Json {
  bulletin: Int,
  level: Level,
  as_of: Moment,
  affected: Int,
  everyone_told: Bool,
  volunteers_out: Int,
  volunteers_overdue: Int,
  confirmed: List<Line>,
  in_progress: List<Line>,
  waiting: List<Line>,
  visit: List<Line>,
}

pub fn board_view(flood: Flood, lists: Board, runs: [Run]) -> BoardView {
  claim shows_each(result.confirmed, lists.confirmed)
    and shows_each(result.in_progress, lists.in_progress)
    and shows_each(result.waiting, lists.waiting)
    and shows_each(result.visit, lists.visit)
  claim result.everyone_told
    == (lists.in_progress.is_empty() and lists.waiting.is_empty() and lists.visit.is_empty())
  claim result.volunteers_out == runs.size
    and result.volunteers_overdue == runs.count(run => run.due <= flood.now)

  untold = lists.in_progress.size + lists.waiting.size + lists.visit.size
  BoardView {
    bulletin: flood.warning.latest.number,
    level: flood.warning.latest.forecast.level,
    as_of: flood.now,
    affected: lists.confirmed.size + untold,
    everyone_told: untold == 0,
    volunteers_out: runs.size,
    volunteers_overdue: runs.count(run => run.is_overdue(flood.now)),
    confirmed: lists.confirmed.map(line),
    in_progress: lists.in_progress.map(line),
    waiting: lists.waiting.map(line),
    visit: lists.visit.map(line),
  }
}

// A helper's `status` is none if the warning doesn't affect them.
pub data HelperView is Json { id: Text, name: Text, phones: List<Text>, status: Status? }

// All that a volunteer needs to make a call. `can_tell` has the neighbors to ask this household
// about, and `helpers` those to try if it can't be reached.
pub data Card is Json {
  line: Flat<Line>,
  notes: Text,
  bulletin: Int,
  level: Level,
  advice: Text,
  can_tell: List<Line>,
  helpers: List<HelperView>,
}

pub fn card(state: State, flood: Flood, entry: Entry) -> Card {
  claim result.line.value.shows(entry)
    and shows_each(result.can_tell, flood.relying_on(state, entry.id))

  // The bulletin's number is the one for the level and the arrival that are read out.
  claim result.bulletin == entry.situation.message.bulletin
    and result.level == entry.situation.message.level
  claim result.advice == flood.warning.latest.forecast.advice
    and result.notes == entry.home.details.notes

  Card {
    line: Flat(line(entry)),
    notes: entry.home.details.notes,
    bulletin: entry.situation.message.bulletin,
    level: entry.situation.message.level,
    advice: flood.warning.latest.forecast.advice,
    can_tell: flood.relying_on(state, entry.id).map(line),
    helpers: entry.helpers_to_ring.map(id => {
      home = state.households.get(id) else panic("an entry only lists helpers that exist")
      status = flood.entry(state, id).map(helper => helper.status())
      HelperView { id, name: home.details.name, phones: home.phones(), status }
    }),
  }
}

pub data ReportView is Json {
  by: Text,
  at: Moment,
  event: Text,
  note: Text,
  bulletin: Int? = none,
  neighbor: Text? = none,
}

pub fn report_view(report: Report) -> ReportView {
  plain = ReportView { by: report.by, at: report.at, event: "", note: report.note }
  match report.event {
    :claimed(purpose) => ReportView { ..plain, event: "claimed_to_{purpose.name}" }
    :set_out(_) => ReportView { ..plain, event: "claimed_to_visit" }
    :renewed(_) => ReportView { ..plain, event: "renewed" }
    :released | :taken_back => ReportView { ..plain, event: "released" }
    :spoke(said) => ReportView { ..plain, event: "spoke", bulletin: said.bulletin }
    :rang_in(said) => ReportView { ..plain, event: "rang_in", bulletin: said.bulletin }
    :missed(miss) => ReportView { ..plain, event: miss.name }
    :promised(neighbor, said, _) => ReportView {
      ..plain,
      event: "promised",
      neighbor,
      bulletin: said.bulletin,
    }
    :promise_kept(neighbor, said) => ReportView {
      ..plain,
      event: "promise_kept",
      neighbor,
      bulletin: said.bulletin,
    }
    :promise_failed(neighbor) => ReportView { ..plain, event: "promise_failed", neighbor }
  }
}

data TurnView is Json { line: Flat<Line>, call_by: Moment }
pub data QueueView is Json { queue: List<TurnView> }

pub fn queue_view(turns: [Turn]) -> QueueView {
  claim result.queue.size == turns.size
  claim every i, turn in turns {
    result.queue[i].line.value.shows(turn.entry) and result.queue[i].call_by == turn.call_by
  }

  QueueView {
    queue: turns.map(turn => TurnView { line: Flat(line(turn.entry)), call_by: turn.call_by }),
  }
}

data StopView is Json { card: Flat<Card>, stop: Progress }

pub data RunView is Json {
  id: Text,
  volunteer: Text,
  name: Text,
  phone: Phone?,
  due: Moment,
  overdue: Bool,
  at_risk: Bool,
  stops: List<StopView>,
}

spec fn RunView.shows(self, volunteer: Str, run: Run, now: Moment) -> Bool {
  @id == run.id
    and @volunteer == volunteer
    and @name == run.name
    and @phone == run.phone
    and @due == run.due
    and @overdue == (run.due <= now)
}

pub fn run_view(state: State, flood: Flood, volunteer: Str, run: Run) -> RunView {
  claim result.shows(volunteer, run, flood.now)
  claim result.at_risk == result.stops.any(shown => {
    stop = shown.card.value.line.value
    stop.cut_off and (shown.stop is :to_do or run.bound_for.has(stop.id))
  })

  claim every id: Text {
    if run.is_endangered_by(state, flood, volunteer, id) { result.at_risk }
  }

  stops = run.stops(state, flood, volunteer)
  RunView {
    id: run.id,
    volunteer,
    name: run.name,
    phone: run.phone,
    due: run.due,
    overdue: run.is_overdue(flood.now),
    at_risk: run.is_at_risk(stops),
    stops: stops.map(stop => {
      StopView { card: Flat(card(state, flood, stop.entry)), stop: stop.progress }
    }),
  }
}

// Returns the warning's open runs, with the earliest `due` first.
pub fn run_views(state: State, flood: Flood) -> List<RunView> {
  // Nobody who's out is left off, and nobody is shown as on time when they're late.
  claim every volunteer: Text {
    if state.runs.row((flood.id, volunteer)) is some(run) {
      result.any(view => view.shows(volunteer, run, flood.now))
    }
  }

  claim every view in result {
    state.runs.row((flood.id, view.volunteer)) is some(run)
      and view.shows(view.volunteer, run, flood.now)
  }

  rows = state.runs.all().under(flood.id).to_list()
  var shown = rows.map(((key, run)) => run_view(state, flood, key.1, run))
  shown.sort_by(view => view.due)
  shown
}
