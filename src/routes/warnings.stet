// Issuing a warning for a river, and revising it as the flood develops, and ending it.
import error
import format { Flat }
import json { Json }
import url
import server/http { Created, Reply, Request, Response, SignedIn }
import server/verbs { Verbs }
import ../access { Officer }
import ../board { Flood }
import ../forecast { Bulletin, Forecast, is_lower }
import ../leaving { AbandonUntold, DropTold, MayDrop }
import ../paging { Cursor }
import ../state { database, Ending, State, Warning }

pub fn add_routes(edit router: http.Router<Text>) {
  router.write("POST /rivers/:id/warnings", issue)
  router.read("GET /warnings", list_open)
  router.read("GET /warnings/:id", show)
  router.write("PUT /warnings/:id", revise)
  router.write("POST /warnings/:id/end", end)
  router.read("GET /rivers/:id/warnings", list_on_river)
}

data WarningView is Json {
  id: Text,
  river: Text,
  bulletin: Int,
  issued_at: Moment,
  ended_at: Moment?,
  forecast: Flat<Forecast>,
}

data Warnings is Json { warnings: List<WarningView> }

fn view(id: Str, warning: Warning) -> WarningView {
  WarningView {
    id,
    river: warning.river,
    bulletin: warning.latest.number,
    issued_at: warning.latest.issued_at,
    ended_at: warning.ending?.at,
    forecast: Flat(warning.latest.forecast),
  }
}

fn check_stretch(state: State, river_id: Str, forecast: Forecast) {
  river = error.found(state.rivers.get(river_id))
  is_on_river = forecast.arrivals.all(point => point.km <= river.length_km)
  error.check(is_on_river, "a point is beyond the end of the river", code: "off_river")
}

fn issue(officer: Officer, request: Request, id: Str, forecast: Forecast) -> Response {
  database.write(request, officer, (state, tx) => {
    check_stretch(state, id, forecast)
    if state.warnings.count_by(it => it.open_on, id) > 0 {
      fail error.conflict(
        "This river already has a warning. Revise that one.",
        code: "already_warned",
      )
    }

    warning = Warning { river: id, latest: Bulletin.first(forecast, tx.now) }
    warning_id = tx.new_id()
    if state.warnings.has(warning_id) { panic("a new id is never in use") }
    state.publish(warning_id, warning)
    Created(view(warning_id, warning)).respond()
  })
}

// `tell_again` makes the new bulletin count as a rise, whatever its level. `revises` is the
// bulletin that the officer worked from.
data Revision { tell_again: Bool = false, revises: Int? = none }
Revision is http.Query { null_is_none = false }

// Every name that `revise` reads from its query.
const query_names = format.names_of<AbandonUntold, http.InQuery>()
  + format.names_of<DropTold, http.InQuery>()
  + format.names_of<Revision, http.InQuery>()

// A refusal's message has to be a literal, so this can't be built from the names.
const unknown_name: Literal = "isn't one of tell_again, abandon_untold, drop_told and revises"
expect query_names.all(name => "{unknown_name}".contains(name)) and query_names.size == 4

// The library skips a name that it doesn't know, so a misspelled `tell_again` would ring nobody.
fn check_query_names(request: Request) {
  (_, query) = request.target().cut('?')
  for param in url.parse_query(query else "") {
    if not query_names.has(param.name) {
      fail error.with_field(error.bad_request("{unknown_name}"), param.name)
    }
  }
}

fn revise(
  officer: Officer,
  request: Request,
  id: Str,
  forecast: Forecast,
  abandon: AbandonUntold,
  drop: DropTold,
  revision: Revision,
) -> Response {
  check_query_names(request)
  database.write(request, officer, (state, tx) => {
    flood = board.find_flood(state, id, tx.now)
    check_stretch(state, flood.warning.river, forecast)
    warning = revised(state, flood, forecast, revision, MayDrop.for_edit(abandon, drop))
    state.publish(id, warning)
    http.json_of(200, view(id, warning))
  })
}

fn revised(
  state: State,
  flood: Flood,
  forecast: Forecast,
  revision: Revision,
  may_drop: MayDrop,
) -> Warning {
  claim if succeeds {
    result == Warning {
      ..flood.warning,
      latest: flood.warning.latest.next(forecast, revision.tell_again, flood.now),
    }
  }

  // It's refused just when it's stale, or would drop a household without the officer's say.
  claim succeeds
    == (not is_stale(flood.warning.latest, forecast, revision)
      and every entry in flood.entries(state) {
        forecast.arrival_at(entry.home.details.km) is not none or may_drop.covers(entry)
      })

  // The level never falls unless the officer has named the latest bulletin.
  claim if succeeds
      and is_lower(result.latest.forecast.level, flood.warning.latest.forecast.level) {
    revision.revises == flood.warning.latest.number
  }

  // With neither flag, everyone who's on the board stays on it.
  claim if succeeds and may_drop is :nobody {
    every id: Text {
      if flood.entry(state, id) is not none { board.is_affected(state, result, id) }
    }
  }

  claim if succeeds and may_drop is not :anyone {
    every id: Text {
      if is_untold(state, flood, id) { board.is_affected(state, result, id) }
    }
  }

  check_not_stale(flood.warning.latest, forecast, revision)
  latest = flood.warning.latest.next(forecast, revision.tell_again, flood.now)
  dropped = flood.entries(state).filter(entry => latest.message_at(entry.home.details.km) is none)
  leaving.check_dropping(dropped, may_drop)
  Warning { ..flood.warning, latest }
}

fn check_not_stale(latest: Bulletin, forecast: Forecast, revision: Revision) {
  (number, level) = (latest.number, latest.forecast.level)
  if revision.revises == number { return }
  if revision.revises is not none or forecast.level.rank < level.rank {
    fail error.conflict(
      "The latest bulletin is {number}, which is {level}. Read it, and send ?revises={number}.",
      code: "stale_revision",
    )
  }
}

spec fn is_stale(latest: Bulletin, forecast: Forecast, revision: Revision) -> Bool {
  match revision.revises {
    some(number) => number != latest.number
    none => is_lower(forecast.level, latest.forecast.level)
  }
}

// Whatever has happened so far, a rise or a `tell_again` leaves no household confirmed.
pub proof fn a_rise_reopens_every_call(
  state: State,
  flood: Flood,
  forecast: Forecast,
  tell_again: Bool,
  home: Text,
) {
  require state.is_valid() and state.warnings.row(flood.id) == flood.warning
  require tell_again or is_lower(flood.warning.latest.forecast.level, forecast.level)
  claim if Flood {
    ..flood,
    warning: Warning {
      ..flood.warning,
      latest: flood.warning.latest.next(forecast, tell_again, flood.now),
    },
  }.entry(state, home) is some(entry) {
    entry.status() is not :confirmed
  }
}

spec fn is_untold(state: State, flood: Flood, id: Str) -> Bool {
  flood.entry(state, id) is some(entry) and entry.status() is not :confirmed
}

fn end(officer: Officer, request: Request, id: Str, abandon: AbandonUntold) -> Response {
  database.write(request, officer, (state, tx) => {
    flood = board.find_flood(state, id, tx.now)
    if state.runs.count_under(id) > 0 {
      fail error.conflict("Not every volunteer is back from their run.", code: "volunteers_out")
    }

    untold = left_untold(state, flood, MayDrop.for_removal(abandon))
    ending = Ending { by: tx.user_id, at: tx.now, untold }
    warning = Warning { ..flood.warning, ending }
    state.warnings.put(id, warning)
    http.json_of(200, officer_view(id, warning))
  })
}

// Returns who would be left untold by ending the warning now, and fails unless that's allowed.
fn left_untold(state: State, flood: Flood, may_drop: MayDrop) -> List<Text> {
  claim succeeds
    == (may_drop is :anyone or every entry in flood.entries(state) { entry.status() is :confirmed })
  claim if succeeds {
    every id: Text { result.has(id) == is_untold(state, flood, id) }
  }

  untold = flood.entries(state).filter(entry => entry.status() is not :confirmed)
  leaving.check_dropping(untold, may_drop)
  untold.map(entry => entry.id)
}

// Officers also see who was left untold at the end.
data OfficerView is Json { warning: Flat<WarningView>, ended_by: Text?, left_untold: List<Text>? }
data WarningPage is Json { warnings: List<OfficerView>, next: Text? }

fn officer_view(id: Str, warning: Warning) -> OfficerView {
  OfficerView {
    warning: Flat(view(id, warning)),
    ended_by: warning.ending?.by,
    left_untold: warning.ending?.untold,
  }
}

fn list_on_river(_: Officer, request: Request, id: Str, cursor: Cursor) -> WarningPage {
  database.read(request, state => {
    _ = error.found(state.rivers.get(id))
    newest_first = state.warnings.all_with_key(it => it.river, id).reversed()
    page = newest_first.page(cursor.after, 20, officer_view)
    WarningPage { warnings: page.items, next: page.next }
  })
}

fn list_open(_: SignedIn<Text>, request: Request) -> Warnings {
  database.read(request, state => {
    rows = state.warnings.all_by(it => it.open_on).to_list()
    Warnings { warnings: rows.map(((id, warning)) => view(id, warning)) }
  })
}

fn show(_: SignedIn<Text>, request: Request, id: Str) -> WarningView {
  database.read(request, state => view(id, error.found(state.warnings.get(id))))
}
