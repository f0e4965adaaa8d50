// The helpers that the scenes in this folder share. A scene runs the real server on a simulated
// network, disk and clock.
import json
import server/scenarios { Reply, TestClient, anonymous, as_user }
import ../main

// ## The server and its members

pub fn with_server(scenario: fn()) {
  scenarios.run(
    main.main,
    settings: ["ADMIN_NAME=admin", "ADMIN_PASSWORD=admin password"],
    scenario,
  )
}

// Returns the new member's client and id.
pub fn join(name: Str) -> (TestClient, Text) {
  reply = anonymous().post("/join", "name={name}&password={name}+password", :form)
  (as_user(name).with_login(reply), reply.text_at("id"))
}

pub fn sign_up(name: Str) -> TestClient { join(name).0 }

pub fn log_in(name: Str) -> TestClient {
  as_user(name)
    .with_login(anonymous().post("/login", "name={name}&password={name}+password", :form))
}

pub fn set_role(by: TestClient, id: Str, role: Str) -> Int {
  by.put("/members/{id}/role", json.object().put("role", role).finish()).status()
}

pub fn appoint(name: Str, role: Str) -> TestClient {
  (client, id) = join(name)
  expect set_role(log_in("admin"), id, role) == 204
  client
}

// ## Reading replies

// Returns that field of each item in the list, as in "A B C".
pub fn fields_in(reply: Reply, list: Str, field: Str) -> Text {
  List
    .filled_by(Size(reply.int_at("{list}.size")), i => reply.text_at("{list}.{i}.{field}"))
    .join(" ")
}

pub fn names_in(reply: Reply, list: Str) -> Text { fields_in(reply, list, "name") }

// Returns a run's stops, as in "Bea visited, Cy to_do". `at` is where the run is in the reply.
pub fn stops_in(reply: Reply, at: Str = "") -> Text {
  List
    .filled_by(Size(reply.int_at("{at}stops.size")), i => {
      "{reply.text_at("{at}stops.{i}.name")} {reply.text_at("{at}stops.{i}.stop")}"
    })
    .join(", ")
}

pub fn refusal_in(reply: Reply) -> Text { "{reply.status()} {reply.text_at("error")}" }

pub fn moment_in(reply: Reply, path: Str) -> Moment { json.decode<Moment>(reply.json_at(path)) }

// ## A river under a warning

pub fn add_river(officer: TestClient, name: Str = "Paroo") -> Text {
  officer.post("/rivers", json.object().put("name", name).put("length_km", 600).finish())
    .text_at("id")
}

// Returns a forecast's body. Each point is a km, and when the water is there.
pub fn forecast_through(level: Str, points: [(Int, Moment)], advice: Str? = none) -> Text {
  arrivals = points.map(((km, at)) => json.object().put("km", km).put("at", at).finish()).join(",")
  more = advice.map(words => ",\"advice\":{json.quote(words)}") else ""
  "\{\"level\":\"{level}\",\"arrivals\":[{arrivals}]{more}}"
}

// The water is at km 0 at `water`, and then moves at 10 km an hour.
pub fn forecast(
  level: Str,
  water: Moment,
  to_km: Int = 100,
  from_km: Int = 0,
  advice: Str? = none,
) -> Text {
  forecast_through(level, [from_km, to_km].map(km => (km, water + 6m * km)), advice)
}

pub const level_names = ["minor", "moderate", "major"]

// A river under a warning, with an officer and two volunteers.
pub data Scene {
  olive: TestClient,
  vic: TestClient,
  val: TestClient,
  river: Text,
  warning: Text,  // its path
  water: Moment,  // when the first bulletin has it at km 0
}

// The water is at km 0 in `lead`. `suffix` goes on each name, so that scenes can share a server.
pub fn Scene.new(
  level: Str = "minor",
  lead: Duration = 2h,
  advice: Str? = none,
  suffix: Str = "",
) -> Scene {
  olive = appoint("olive{suffix}", "officer")
  (vic, val) = (appoint("vic{suffix}", "volunteer"), appoint("val{suffix}", "volunteer"))
  river = add_river(olive, "Paroo{suffix}")
  Scene { olive, vic, val, river, warning: "", water: Clock.now() + lead }.warned(level, advice)
}

// Issues a new warning for the river, and returns the scene under that one.
pub fn Scene.warned(self, level: Str = "minor", advice: Str? = none) -> Scene {
  issued = @olive.post("/rivers/{@river}/warnings", forecast(level, @water, advice: advice))
  Scene { ..self, warning: "/warnings/{issued.text_at("id")}" }
}

// Adds a river that has no warning, and returns the same people on that one.
pub fn Scene.on_another_river(self) -> Scene {
  Scene { ..self, river: add_river(@olive, "Bulloo"), warning: "" }
}

// Returns when the first bulletin has the water at `km`.
pub fn Scene.water_at(self, km: Int) -> Moment { Moment.from_seconds(@water.seconds()) + 6m * km }

// Returns the whole minutes from when the first bulletin has the water at km 0.
pub fn Scene.minute(self, moment: Moment) -> Int { (moment - @water_at(0)).seconds().floor_div(60) }

pub fn Scene.member_id(self, name: Str) -> Text {
  members = json.parse(@olive.get("/members").body)
  for member in members.at("members").items() {
    if member.at("name").text() == name { return member.at("id").text() }
  }

  panic("there's no such member")
}

// Returns the latest bulletin's number and level.
pub fn Scene.latest(self) -> (Int, Text) {
  reply = @olive.get(@warning)
  (reply.int_at("bulletin"), reply.text_at("level"))
}

// Returns a query that names the latest bulletin, so that a revision may lower the level.
pub fn Scene.revises_latest(self) -> Text { "?revises={@latest().0}" }

// `sooner` is counted from the first bulletin. Olive sends it, unless `by` says otherwise.
pub fn Scene.revise(
  self,
  level: Str,
  sooner: Duration = 0s,
  to_km: Int = 100,
  from_km: Int = 0,
  advice: Str? = none,
  query: Str = "",
  by: TestClient? = none,
) -> Reply {
  body = forecast(level, @water - sooner, to_km, from_km, advice)
  (by else @olive).put("{@warning}{query}", body)
}

pub fn Scene.end(self, query: Str = "") -> Reply { @olive.post("{@warning}/end{query}", "") }

// ## Households

pub fn details(name: Str, km: Int, has_phone: Bool = true) -> Text {
  phones: List<Text> = if has_phone { ["0491 570 156"] } else { [] }
  json.object()
    .put("name", name)
    .put("km", km)
    .put("address", "{name} Road")
    .put("phones", phones)
    .finish()
}

// Returns the household's id. Olive signs it up, unless `by` says otherwise.
pub fn Scene.add_home(
  self,
  name: Str,
  km: Int,
  has_phone: Bool = true,
  by: TestClient? = none,
) -> Text {
  (by else @olive).post("/rivers/{@river}/households", details(name, km, has_phone)).text_at("id")
}

// A member, and a home that they signed up themselves.
pub data Resident { client: TestClient, home: Text }

pub fn Scene.add_resident(self, name: Str, km: Int, has_phone: Bool = true) -> Resident {
  client = sign_up(name.lower_ascii())
  Resident { client, home: @add_home(name, km, has_phone, by: client) }
}

pub fn look_up(by: TestClient, home: Str) -> Reply { by.get("/households/{home}/warning") }

pub fn Resident.look(self) -> Reply { look_up(@client, @home) }

pub fn set_helpers(by: TestClient, home: Str, helpers: List<Text>) -> Int {
  by.put("/households/{home}/helpers", json.object().put("helpers", helpers).finish()).status()
}

// ## What volunteers are shown

pub fn Scene.path(self, home: Str) -> Text { "{@warning}/households/{home}" }
pub fn Scene.card(self, home: Str) -> Reply { @vic.get(@path(home)) }
pub fn Scene.history(self, home: Str) -> Reply { @vic.get("{@path(home)}/history") }
pub fn Scene.board(self) -> Reply { @vic.get("{@warning}/board") }

// Returns the lists that aren't empty, as in "waiting: A B; visit: C".
pub fn Scene.lists(self) -> Text {
  reply = @board()
  var lists = List<Text>()
  for list in ["confirmed", "in_progress", "waiting", "visit"] {
    names = names_in(reply, list)
    if not names.is_empty() { lists.push("{list}: {names}") }
  }

  lists.join("; ")
}

// Returns how many volunteers the board has as out, and as overdue.
pub fn Scene.counts(self) -> (Int, Int) {
  reply = @olive.get("{@warning}/board")
  (reply.int_at("volunteers_out"), reply.int_at("volunteers_overdue"))
}

pub fn Scene.queue(self) -> Text { names_in(@vic.get("{@warning}/queue"), "queue") }

pub fn Scene.last_event(self, home: Str) -> (Text, Text) {
  reply = @olive.get("{@path(home)}/history")
  last = "history.{reply.int_at("history.size") - 1}"
  (reply.text_at("{last}.event"), reply.text_at("{last}.by"))
}

// ## Claims and reports

pub fn Scene.take_on(self, by: TestClient, home: Str, purpose: Str = "phone") -> Reply {
  by.post("{@path(home)}/claim", json.object().put("purpose", purpose).finish())
}

pub fn Scene.release(self, by: TestClient, home: Str) -> Reply { by.delete("{@path(home)}/claim") }
pub fn Scene.next(self, by: TestClient) -> Reply { by.post("{@warning}/next", "") }

pub fn Scene.report(self, by: TestClient, home: Str, outcome: Str, bulletin: Int = 1) -> Reply {
  body = json.object().put("outcome", outcome).put("bulletin", bulletin).finish()
  by.post("{@path(home)}/attempts", body)
}

// Vic claims the household and reports on it. Returns its status afterward.
pub fn Scene.ring(self, home: Str, outcome: Str, bulletin: Int = 1) -> Text {
  expect @take_on(@vic, home).status() == 200
  @report(@vic, home, outcome, bulletin).text_at("status")
}

pub fn Scene.promise(
  self,
  by: TestClient,
  neighbor: Str,
  homes: List<Text>,
  bulletin: Int = 1,
  minutes: Int? = none,
  note: Str? = none,
) -> Reply {
  var body =
    json.object().put("neighbor", neighbor).put("households", homes).put("bulletin", bulletin)
  if minutes is some(given) { body = body.put("minutes", given) }
  if note is some(given) { body = body.put("note", given) }
  by.post("{@warning}/promises", body.finish())
}

pub fn Scene.kept(self, by: TestClient, neighbor: Str, home: Str, bulletin: Int = 1) -> Reply {
  body = json.object().put("neighbor", neighbor).put("bulletin", bulletin).finish()
  by.post("{@path(home)}/promise/kept", body)
}

pub fn Scene.failed(self, by: TestClient, neighbor: Str, home: Str, note: Str? = none) -> Reply {
  var body = json.object().put("neighbor", neighbor)
  if note is some(given) { body = body.put("note", given) }
  by.post("{@path(home)}/promise/failed", body.finish())
}

// ## Runs

// `more` has any other fields, each after a comma.
pub fn Scene.set_out(self, by: TestClient, more: Str = "") -> Reply {
  by.post("{@warning}/runs", "\{\"phone\":\"0491 570 110\"{more}}")
}

pub fn Scene.check_in(self, by: TestClient, run: Str) -> Reply {
  by.post("{@warning}/runs/{run}/check-in", "")
}

pub fn Scene.back(self, by: TestClient, run: Str) -> Reply {
  by.post("{@warning}/runs/{run}/back", "")
}

pub fn Scene.runs(self) -> Reply { @olive.get("{@warning}/runs") }

// Returns the stops of the only run, and whether it's at risk.
pub fn Scene.risk(self) -> (Text, Bool) {
  runs = @runs()
  (stops_in(runs, "runs.0."), runs.json_at("runs.0.at_risk") == "true")
}
