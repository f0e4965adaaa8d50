// Issuing a warning for a river, and revising it as the flood develops.
import error
import format { Flat }
import json { Json }
import server/http { Created, Reply, Request, Response, SignedIn }
import server/verbs { Verbs }
import ./access { Officer }
import ./forecast { Bulletin, Forecast }
import ./state { database, State, Warning }

pub fn add_routes(edit router: http.Router<Text>) {
  router.write("POST /rivers/:id/warnings", issue)
  router.read("GET /warnings", list_open)
  router.read("GET /warnings/:id", show)
  router.write("PUT /warnings/:id", revise)
}

data WarningView is Json {
  id: Text,
  river: Text,
  bulletin: Int,
  issued_at: Moment,
  forecast: Flat<Forecast>,
}

data Warnings is Json { warnings: List<WarningView> }

fn view(id: Str, warning: Warning) -> WarningView {
  WarningView {
    id,
    river: warning.river,
    bulletin: warning.latest.number,
    issued_at: warning.latest.issued_at,
    forecast: Flat(warning.latest.forecast),
  }
}

fn check_stretch(state: State, river_id: Str, forecast: Forecast) {
  river = error.found(state.rivers.get(river_id))
  is_on_river = forecast.arrivals.all(point => point.km <= river.length_km)
  error.check(is_on_river, "a point is beyond the end of the river", code: "off_river")
}

fn issue(officer: Officer, request: Request, id: Str, forecast: Forecast) -> Response {
  database.write(request, officer, (state, tx) => {
    check_stretch(state, id, forecast)
    if state.warnings.count_by(it => it.open_on, id) > 0 {
      fail error.conflict(
        "This river already has a warning. Revise that one.",
        code: "already_warned",
      )
    }

    warning = Warning { river: id, latest: Bulletin.first(forecast, tx.now) }
    warning_id = tx.new_id()
    state.publish(warning_id, warning)
    Created(view(warning_id, warning)).respond()
  })
}

fn revise(officer: Officer, request: Request, id: Str, forecast: Forecast) -> Response {
  database.write(request, officer, (state, tx) => {
    var warning = error.found(state.warnings.get(id))
    check_stretch(state, warning.river, forecast)
    warning.latest = warning.latest.next(forecast, tx.now)
    state.publish(id, warning)
    http.json_of(200, view(id, warning))
  })
}

fn list_open(_: SignedIn<Text>, request: Request) -> Warnings {
  database.read(request, state => {
    rows = state.warnings.all_by(it => it.open_on).to_list()
    Warnings { warnings: rows.map(((id, warning)) => view(id, warning)) }
  })
}

fn show(_: SignedIn<Text>, request: Request, id: Str) -> WarningView {
  database.read(request, state => view(id, error.found(state.warnings.get(id))))
}
