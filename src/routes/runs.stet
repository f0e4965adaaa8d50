// The routes for setting out on a run, checking in and coming back, and the list of who is out.
import error
import json { Json }
import server/http { Request, Response }
import server/verbs { Verbs }
import ../access { Volunteer }
import ../board
import ../dispatch
import ../run { Offer }
import ../state { database }
import ../views { RunView }

pub fn add_routes(edit router: http.Router<Text>) {
  router.write("POST /warnings/:id/runs/:run/back", come_back)

  // These send a card for each stop, and on a full river one helper's card can take megabytes.
  router.with(http.Options { memory: 1 << 30, cpu: 5s }, group => {
    group.read("GET /warnings/:id/runs", list)
    group.write("POST /warnings/:id/runs", set_out)
    group.write("POST /warnings/:id/runs/:run/check-in", check_in)
  })
}

data Runs is Json { runs: List<RunView> }

fn list(_: Volunteer, request: Request, id: Str) -> Runs {
  now = Clock.now()
  database.read(request, state => {
    Runs { runs: views.run_views(state, board.find_flood(state, id, now)) }
  })
}

fn set_out(by: Volunteer, request: Request, id: Str, offer: Offer) -> Response {
  error.check(offer.from_km <= offer.to_km, "from_km is beyond to_km")
  database.write(request, by.caller, (state, tx) => {
    flood = board.find_flood(state, id, tx.now)
    run = dispatch.start_run(edit state, edit tx, flood, offer) else return http.empty(204)
    http.json_of(201, views.run_view(state, flood, tx.user_id, run))
  })
}

fn check_in(by: Volunteer, request: Request, id: Str, run: Str) -> Response {
  database.write(request, by.caller, (state, tx) => {
    flood = board.find_flood(state, id, tx.now)
    (volunteer, found) = access.own_run(state, tx, id, run)
    to_do = found.to_do(state, flood, volunteer)
    checked_in = dispatch.check_in(edit state, edit tx, flood, volunteer, found, to_do)
    http.json_of(200, views.run_view(state, flood, volunteer, checked_in))
  })
}

fn come_back(by: Volunteer, request: Request, id: Str, run: Str) -> Response {
  database.write(request, by.caller, (state, tx) => {
    flood = board.find_flood(state, id, tx.now)
    (volunteer, _) = access.own_run(state, tx, flood.id, run)
    dispatch.end_run(edit state, edit tx, flood, volunteer)
    http.empty(204)
  })
}
