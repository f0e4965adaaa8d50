// These tests run the real server on a simulated network, disk and clock.
import json
import tasks
import server/access_test { Customer }
import server/request_search
import server/scenarios { Reply, TestClient, anonymous, as_user, kill, start, wait }

fn with_server(scenario: fn()) {
  scenarios.run(main, settings: ["ADMIN_NAME=admin", "ADMIN_PASSWORD=admin password"], scenario)
}

// Returns the new member's client and id.
fn join(name: Str) -> (TestClient, Text) {
  reply = anonymous().post("/join", "name={name}&password={name}+password", :form)
  (as_user(name).with_login(reply), reply.text_at("id"))
}

fn sign_up(name: Str) -> TestClient { join(name).0 }

fn log_in(name: Str) -> TestClient {
  as_user(name)
    .with_login(anonymous().post("/login", "name={name}&password={name}+password", :form))
}

test "only an officer adds a river, and it survives a crash" with scenarios {
  with_server(() => {
    (admin, ann) = (log_in("admin"), sign_up("ann"))
    expect ann.post("/rivers", `{"name":"Paroo","length_km":600}`).status() == 403
    expect admin.post("/rivers", `{"name":"Paroo","length_km":600}`).status() == 201
    expect admin.post("/rivers", `{"name":"PAROO","length_km":600}`).status() == 409
    expect admin.post("/rivers", `{"name":"Bulloo","length_km":-1}`).status() == 400

    kill()
    start([])
    expect ann.get("/rivers").int_at("rivers.size") == 1
    expect ann.get("/rivers").text_at("rivers.0.name") == "Paroo"
  })
}

fn set_role(by: TestClient, id: Str, role: Str) -> Int {
  by.put("/members/{id}/role", json.object().put("role", role).finish()).status()
}

test "an officer gives out roles up to their own, and only an admin takes an officer's away"
    with scenarios {
  with_server(() => {
    admin = log_in("admin")
    ((olive, olive_id), (vic, vic_id)) = (join("olive"), join("vic"))
    expect set_role(vic, vic_id, "officer") == 403
    expect set_role(admin, olive_id, "officer") == 204
    expect set_role(olive, vic_id, "admin") == 403
    expect set_role(olive, "nobody", "volunteer") == 404
    expect set_role(olive, vic_id, "volunteer") == 204
    expect vic.get("/members").status() == 403
    expect set_role(vic, join("ann").1, "volunteer") == 403
    expect olive.get("/members").text_at("members.2.role") == "volunteer"

    expect set_role(olive, vic_id, "officer") == 204
    expect set_role(vic, olive_id, "resident") == 403
    expect set_role(admin, olive_id, "resident") == 204
    expect olive.get("/members").status() == 403
  })
}

// ## Households

fn appoint(name: Str, role: Str) -> TestClient {
  (client, id) = join(name)
  expect set_role(log_in("admin"), id, role) == 204
  client
}

fn add_river(officer: TestClient, name: Str = "Paroo") -> Text {
  officer.post("/rivers", json.object().put("name", name).put("length_km", 600).finish())
    .text_at("id")
}

fn details(name: Str, km: Int, has_phone: Bool = true) -> Text {
  phones: List<Text> = if has_phone { ["0491 570 156"] } else { [] }
  json.object()
    .put("name", name)
    .put("km", km)
    .put("address", "{name} Road")
    .put("phones", phones)
    .finish()
}

test "a household is for its resident and the officers" with scenarios {
  with_server(() => {
    (olive, vic) = (appoint("olive", "officer"), appoint("vic", "volunteer"))
    (ann, bo) = (sign_up("ann"), sign_up("bo"))
    river = add_river(olive)
    id = ann.post("/rivers/{river}/households", details("Wombula", 20)).text_at("id")
    for other in [bo, vic] {
      expect other.get("/households/{id}").status() == 404
      expect other.put("/households/{id}", details("Mine", 1)).status() == 404
      expect other.delete("/households/{id}").status() == 404
      expect other.get("/households").int_at("households.size") == 0
      expect other.get("/rivers/{river}/households").status() == 403
    }

    expect olive.put("/households/{id}", details("Wombula Downs", 21)).status() == 200
    expect ann.get("/households").text_at("households.0.name") == "Wombula Downs"
    expect ann.delete("/households/{id}").status() == 204
    expect olive.get("/rivers/{river}/households").int_at("households.size") == 0
  })
}

test "a household has to be on a river, and a resident has up to 20" with scenarios {
  with_server(() => {
    ann = sign_up("ann")
    path = "/rivers/{add_river(log_in("admin"))}/households"
    expect ann.post("/rivers/nowhere/households", details("A", 1)).status() == 404
    expect ann.post(path, details("A", 601)).status() == 400
    expect ann.post(path, details("A", 1).replace("0491 570 156", "soon")).status() == 400
    id = ann.post(path, details("A", 600)).text_at("id")
    expect ann.put("/households/{id}", details("A", 601)).status() == 400
    for km in 1..20 { expect ann.post(path, details("A", km)).status() == 201 }
    expect ann.post(path, details("A", 20)).status() == 409
  })
}

test "a resident's households leave with them, but those that an officer signed up stay"
    with scenarios {
  with_server(() => {
    (olive, ann) = (appoint("olive", "officer"), sign_up("ann"))
    path = "/rivers/{add_river(olive)}/households"
    for (member, name) in [(ann, "Ann's"), (olive, "By phone")] {
      expect member.post(path, details(name, 1)).status() == 201
      expect member.delete("/me").status() == 204
    }

    wait(1m)
    left = log_in("admin").get(path)
    expect left.int_at("households.size") == 1 and left.text_at("households.0.name") == "By phone"
  })
}

// ## Warnings

// The water is at km 0 in two hours, and then moves at 10 km an hour.
fn forecast(level: Str, start: Moment, to_km: Int = 100) -> Text {
  arrivals = [0, to_km].map(km => "\{\"km\":{km},\"at\":\"{start + 2h + 6m * km}\"}").join(",")
  "\{\"level\":\"{level}\",\"arrivals\":[{arrivals}]}"
}

test "an officer issues one warning for a river, and revises it" with scenarios {
  with_server(() => {
    (olive, vic) = (appoint("olive", "officer"), appoint("vic", "volunteer"))
    path = "/rivers/{add_river(olive)}/warnings"
    minor = forecast("minor", Clock.now())
    expect vic.post(path, minor).status() == 403
    id = olive.post(path, minor).text_at("id")
    expect olive.post(path, minor).text_at("error") == "already_warned"

    major = forecast("major", Clock.now())
    expect vic.put("/warnings/{id}", major).status() == 403
    expect olive.put("/warnings/{id}", major).int_at("bulletin") == 2
    expect vic.get("/warnings/{id}").text_at("level") == "major"
    expect vic.get("/warnings").int_at("warnings.size") == 1
  })
}

test "a forecast needs a known level, and points that run down the river" with scenarios {
  with_server(() => {
    admin = log_in("admin")
    (path, now) = ("/rivers/{add_river(admin)}/warnings", Clock.now())
    expect admin.post(path, forecast("biblical", now)).status() == 400
    expect admin.post(path, forecast("minor", now, to_km: 0)).status() == 400
    expect admin.post(path, forecast("minor", now, to_km: 601)).status() == 400
    expect admin.post(path, `{"level":"minor","arrivals":[]}`).status() == 400
    expect admin.post("/rivers/nowhere/warnings", forecast("minor", now)).status() == 404
  })
}

// ## The board

// A river under a minor warning, with an officer and two volunteers.
type Scene {
  olive: TestClient,
  vic: TestClient,
  val: TestClient,
  river: Text,
  warning: Text,  // its path
  start: Moment,
}

fn Scene.new() -> Scene {
  olive = appoint("olive", "officer")
  (vic, val) = (appoint("vic", "volunteer"), appoint("val", "volunteer"))
  (river, now) = (add_river(olive), Clock.now())
  id = olive.post("/rivers/{river}/warnings", forecast("minor", now)).text_at("id")
  Scene { olive, vic, val, river, warning: "/warnings/{id}", start: now }
}

fn Scene.add_home(self, name: Str, km: Int, has_phone: Bool = true) -> Text {
  @olive.post("/rivers/{@river}/households", details(name, km, has_phone)).text_at("id")
}

fn Scene.revise(self, level: Str, sooner: Duration = 0s, to_km: Int = 100) -> Reply {
  @olive.put(@warning, forecast(level, @start - sooner, to_km))
}

fn Scene.path(self, home: Str) -> Text { "{@warning}/households/{home}" }

fn names_in(reply: Reply, list: Str) -> Text {
  List.filled_by(Size(reply.int_at("{list}.size")), i => reply.text_at("{list}.{i}.name")).join(" ")
}

// Returns the lists that aren't empty, as in "waiting: A B; visit: C".
fn Scene.lists(self) -> Text {
  reply = @vic.get("{@warning}/board")
  var lists = List<Text>()
  for list in ["confirmed", "in_progress", "waiting", "visit"] {
    names = names_in(reply, list)
    if not names.is_empty() { lists.push("{list}: {names}") }
  }

  lists.join("; ")
}

test "the board has the households on the warning's stretch, with the least time first"
    with scenarios {
  with_server(() => {
    scene = Scene()
    for (name, km) in [("C", 100), ("A", 0), ("B", 50)] { _ = scene.add_home(name, km) }
    (far, silent) = (scene.add_home("Far", 101), scene.add_home("Silent", 70, has_phone: false))
    other_river = add_river(scene.olive, "Bulloo")
    elsewhere = scene.olive.post("/rivers/{other_river}/households", details("X", 5)).text_at("id")
    expect scene.lists() == "waiting: A B C; visit: Silent"
    expect scene.vic.get(scene.path(silent)).text_at("visit_reason") == "no_phone"
    for home in [far, elsewhere] { expect scene.vic.get(scene.path(home)).status() == 404 }
    expect sign_up("ann").get("{scene.warning}/board").status() == 403

    expect scene.revise("minor", to_km: 200).status() == 200
    wait(1h)
    expect scene.lists() == "waiting: B C Far; visit: A Silent"
  })
}

// ## Claims and attempts

fn Scene.take_on(self, by: TestClient, home: Str, purpose: Str = "phone") -> Reply {
  by.post("{@path(home)}/claim", json.object().put("purpose", purpose).finish())
}

fn Scene.report(self, by: TestClient, home: Str, outcome: Str, bulletin: Int = 1) -> Reply {
  body = json.object().put("outcome", outcome).put("bulletin", bulletin).finish()
  by.post("{@path(home)}/attempts", body)
}

// Vic claims the household and reports on it. Returns its status afterward.
fn Scene.ring(self, home: Str, outcome: Str, bulletin: Int = 1) -> Text {
  expect @take_on(@vic, home).status() == 200
  @report(@vic, home, outcome, bulletin).text_at("status")
}

test "only a conversation confirms a household, and each attempt is in its history" with scenarios {
  with_server(() => {
    scene = Scene()
    home = scene.add_home("A", 50)
    expect scene.ring(home, "voicemail") == "waiting"
    expect scene.ring(home, "no_answer") == "waiting"
    expect scene.ring(home, "voicemail") == "visit"
    expect scene.take_on(scene.val, home, "visit").text_at("status") == "in_progress"
    expect scene.report(scene.val, home, "nobody_home").text_at("visit_reason") == "nobody_home"
    expect scene.ring(home, "bad_number") == "visit"
    expect scene.report(scene.val, home, "rang_in").text_at("last_told.how") == "rang_in"
    expect scene.vic.get("{scene.warning}/board").json_at("everyone_told") == "true"

    history = scene.olive.get("{scene.path(home)}/history")
    events = [1, 3, 6, 7, 9, 10].map(i => history.text_at("history.{i}.event")).join(" ")
    expect events == "voicemail no_answer claimed_to_visit nobody_home bad_number rang_in"
  })
}

test "a rise reopens every call, and a report of the old bulletin doesn't close one"
    with scenarios {
  with_server(() => {
    scene = Scene()
    (a, b) = (scene.add_home("A", 50), scene.add_home("B", 60))
    expect scene.ring(a, "spoke") == "confirmed"
    expect scene.take_on(scene.val, b).text_at("level") == "minor"
    expect scene.revise("major").status() == 200
    expect scene.lists() == "in_progress: B; waiting: A"
    expect scene.report(scene.val, b, "spoke", bulletin: 1).text_at("status") == "waiting"

    expect scene.ring(a, "spoke", bulletin: 2) == "confirmed"
    expect scene.revise("moderate", sooner: 1h).status() == 200
    expect scene.lists() == "confirmed: A; waiting: B"
    expect scene.revise("moderate", sooner: 61m).status() == 200
    expect scene.lists() == "waiting: A B"
  })
}

test "a conversation has to name a bulletin that covered the household" with scenarios {
  with_server(() => {
    scene = Scene()
    home = scene.add_home("A", 150)
    expect scene.revise("minor", to_km: 200).status() == 200
    expect scene.take_on(scene.vic, home).status() == 200
    expect scene.vic.post("{scene.path(home)}/attempts", `{"outcome":"spoke"}`).status() == 400
    for number in [0, 1, 3] {
      expect scene.report(scene.vic, home, "spoke", number).status() == 400
    }

    expect scene.lists() == "in_progress: A"
  })
}

test "a claim ends when it's released, taken back or runs out, but not at a restart"
    with scenarios {
  with_server(() => {
    scene = Scene()
    home = scene.add_home("A", 50)
    expect scene.take_on(scene.vic, home).status() == 200
    expect scene.report(scene.val, home, "spoke").text_at("error") == "not_your_claim"
    expect scene.val.delete("{scene.path(home)}/claim").text_at("error") == "not_your_claim"
    for member in [scene.vic, scene.olive] {
      expect member.delete("{scene.path(home)}/claim").text_at("status") == "waiting"
      expect scene.take_on(scene.vic, home).status() == 200
    }

    kill()
    start([])
    expect scene.take_on(scene.val, home).text_at("error") == "already_claimed"
    wait(10m)
    expect scene.lists() == "waiting: A"
  })
}

test "when two volunteers claim a household at once, one gets it" with scenarios {
  with_server(() => {
    scene = Scene()
    (home, volunteers) = (scene.add_home("A", 50), [scene.vic, scene.val])
    statuses = simulate(only: [], () => {
      tasks.map_index(2, i => scene.take_on(volunteers[i], home).status())
    })

    expect statuses.sorted() == [200, 409]
  })
}

// ## The queue

fn Scene.queue(self) -> Text { names_in(@vic.get("{@warning}/queue"), "queue") }
fn Scene.next(self, by: TestClient) -> Reply { by.post("{@warning}/next", "") }

test "each volunteer is given the household with the least time that's free" with scenarios {
  with_server(() => {
    scene = Scene()
    (c, a, b) = (scene.add_home("C", 30), scene.add_home("A", 10), scene.add_home("B", 20))
    expect scene.queue() == "A B C"
    for _ in 0..2 { expect scene.next(scene.vic).text_at("id") == a }
    expect scene.next(scene.val).text_at("id") == b
    expect scene.report(scene.vic, a, "voicemail").status() == 200
    expect scene.next(scene.vic).text_at("id") == c
    expect scene.report(scene.vic, c, "spoke").status() == 200
    expect scene.next(scene.vic).status() == 204

    // A's wait is over, and Val's claim has run out.
    wait(10m)
    expect scene.queue() == "A B"
  })
}

test "those who never answer are still rung in turn, but after everyone else" with scenarios {
  with_server(() => {
    scene = Scene()
    (a, b) = (scene.add_home("A", 10), scene.add_home("B", 20))
    _ = scene.add_home("C", 90)
    for home in [a, a, a, b, b, b, a] {
      _ = scene.ring(home, "no_answer")
      wait(1s)
    }

    expect scene.queue() == "C"
    wait(10m)
    expect scene.queue() == "C B A" and scene.lists() == "waiting: C; visit: A B"
  })
}

test "volunteers who ask for the next call at once get different households" with scenarios {
  with_server(() => {
    scene = Scene()
    for name in ["A", "B", "C"] { _ = scene.add_home(name, 10) }
    volunteers = [scene.vic, scene.val, scene.olive]
    names = simulate(only: [], () => {
      tasks.map_index(3, i => scene.next(volunteers[i]).text_at("name"))
    })

    expect names.sorted().join(" ") == "A B C"
  })
}

// ## Promises

fn Scene.promise(self, neighbor: Str, homes: List<Text>, bulletin: Int = 1) -> Reply {
  body = json.object().put("neighbor", neighbor).put("households", homes).put("bulletin", bulletin)
  @vic.post("{@warning}/promises", body.finish())
}

fn Scene.kept(self, neighbor: Str, home: Str, bulletin: Int = 1) -> Reply {
  body = json.object().put("neighbor", neighbor).put("bulletin", bulletin).finish()
  @vic.post("{@path(home)}/promise/kept", body)
}

fn Scene.failed(self, neighbor: Str, home: Str) -> Reply {
  @vic.post("{@path(home)}/promise/failed", json.object().put("neighbor", neighbor).finish())
}

test "a neighbor promises to tell two homes, and is chased when the time is up" with scenarios {
  with_server(() => {
    scene = Scene()
    (ned, a) = (scene.add_home("Ned", 40), scene.add_home("A", 41, has_phone: false))
    b = scene.add_home("B", 42)
    _ = scene.add_home("Later", 90)
    for _ in 0..3 { _ = scene.ring(b, "no_answer") }
    expect scene.promise(ned, [a, b]).text_at("error") == "neighbor_not_told"
    expect scene.ring(ned, "spoke") == "confirmed"

    // It's all or nothing.
    expect scene.promise(ned, [a, ned]).text_at("error") == "already_confirmed"
    expect scene.promise("nobody", [a]).status() == 400
    expect scene.promise(ned, [a, b]).status() == 201
    wait(29m)
    expect scene.lists() == "confirmed: Ned; in_progress: A B; waiting: Later"
    expect scene.queue() == "Later"

    kill()
    wait(1m)
    start([])
    expect scene.lists() == "confirmed: Ned; waiting: Later; visit: A B"
    expect scene.queue() == "A B Later"
    expect scene.next(scene.vic).json_at("promise.overdue") == "true"
    expect scene.failed(ned, a).text_at("visit_reason") == "neighbor_failed"
    expect scene.kept(ned, b).text_at("last_told.how") == "neighbor"
    expect scene.lists() == "confirmed: Ned B; waiting: Later; visit: A"
  })
}

test "a promise made before a rise doesn't satisfy it" with scenarios {
  with_server(() => {
    scene = Scene()
    (outside, home) = (scene.add_home("Outside", 101), scene.add_home("A", 99))
    expect scene.promise(outside, [home]).status() == 201
    expect scene.revise("major").status() == 200
    expect scene.lists() == "waiting: A"
    expect scene.kept(outside, home, bulletin: 2).status() == 409
    expect scene.kept(outside, home, bulletin: 1).text_at("status") == "waiting"
  })
}

test "a report back doesn't count for a sooner arrival than the neighbor was given" with scenarios {
  with_server(() => {
    scene = Scene()
    (ned, a, b) = (scene.add_home("Ned", 101), scene.add_home("A", 90), scene.add_home("B", 95))

    // A turns out to be 80 km upstream, where the water comes eight hours sooner than Ned was told.
    expect scene.promise(ned, [a]).status() == 201
    expect scene.olive.put("/households/{a}", details("A", 10)).status() == 200
    expect scene.kept(ned, a).text_at("status") == "waiting"

    // Ned is only given bulletin 2, which has the water three hours later than 1 and 3 do.
    expect scene.revise("minor", sooner: -3h).status() == 200
    expect scene.promise(ned, [b], bulletin: 2).status() == 201
    expect scene.revise("minor").status() == 200
    expect scene.kept(ned, b, bulletin: 1).text_at("status") == "waiting"
  })
}

test "a report back doesn't count for a higher level than the neighbor was given" with scenarios {
  with_server(() => {
    scene = Scene()
    (ned, home) = (scene.add_home("Ned", 101), scene.add_home("A", 90))
    for level in ["major", "moderate"] { expect scene.revise(level).status() == 200 }
    expect scene.promise(ned, [home], bulletin: 3).status() == 201
    reply = scene.kept(ned, home, bulletin: 2)
    expect reply.text_at("last_told.level") == "moderate" and reply.text_at("status") == "confirmed"
  })
}

// ## Helpers

fn set_helpers(by: TestClient, home: Str, helpers: List<Text>) -> Int {
  by.put("/households/{home}/helpers", json.object().put("helpers", helpers).finish()).status()
}

test "a household moves up the queue while it can tell an unreachable neighbor" with scenarios {
  with_server(() => {
    scene = Scene()
    for (name, km) in [("First", 10), ("Second", 18)] { _ = scene.add_home(name, km) }
    (a, ned) = (scene.add_home("A", 20), scene.add_home("Ned", 50))
    expect set_helpers(scene.olive, a, [ned]) == 200
    expect scene.queue() == "First Second A Ned"

    // Ned is now half an hour more urgent than A, which isn't enough to pass First.
    _ = scene.ring(a, "voicemail")
    expect scene.queue() == "First Ned Second"
    expect names_in(scene.vic.get(scene.path(ned)), "can_tell") == "A"
    expect scene.vic.get(scene.path(a)).text_at("helpers.0.status") == "waiting"

    expect scene.take_on(scene.val, a, "visit").status() == 200
    expect scene.queue() == "First Second Ned"
    expect names_in(scene.vic.get(scene.path(ned)), "can_tell") == ""
  })
}

test "a home with no phone is chased through a helper, for as long as it has one" with scenarios {
  with_server(() => {
    scene = Scene()
    (a, ned) = (scene.add_home("A", 20, has_phone: false), scene.add_home("Ned", 50))
    expect set_helpers(scene.olive, a, [ned]) == 200
    expect scene.queue() == "Ned"
    _ = scene.ring(ned, "spoke")
    expect scene.queue() == "A"
    expect scene.vic.get(scene.path(a)).text_at("helpers.0.phones.0") == "0491 570 156"

    expect scene.olive.delete("/households/{ned}").status() == 204
    expect scene.queue() == "" and scene.lists() == "visit: A"
    expect scene.olive.get("/households/{a}").int_at("helpers.size") == 0
  })
}

test "a helper with no phone moves up the queue for those on its card" with scenarios {
  with_server(() => {
    scene = Scene()
    (a, b) = (scene.add_home("A", 20, has_phone: false), scene.add_home("B", 50, has_phone: false))
    outside = scene.add_home("Outside", 101)
    _ = scene.add_home("Other", 30)

    // Outside can be rung and asked to tell B, who can then tell A.
    expect set_helpers(scene.olive, b, [outside]) == 200
    expect scene.queue() == "Other B"
    expect set_helpers(scene.olive, a, [b]) == 200
    expect names_in(scene.vic.get(scene.path(b)), "can_tell") == "A"
    expect scene.queue() == "B Other"
  })
}

test "after a rise, a neighbor who had promised is rung early and asked again" with scenarios {
  with_server(() => {
    scene = Scene()
    (a, ned) = (scene.add_home("A", 20), scene.add_home("Ned", 50))
    _ = scene.ring(ned, "spoke")
    expect scene.promise(ned, [a]).status() == 201
    expect scene.revise("major").status() == 200
    expect scene.queue() == "Ned A"
    expect names_in(scene.next(scene.vic), "can_tell") == "A"
  })
}

test "only an officer lists helpers, who are other households on the river" with scenarios {
  with_server(() => {
    scene = Scene()
    (a, ned) = (scene.add_home("A", 20), scene.add_home("Ned", 50))
    other_river = add_river(scene.olive, "Bulloo")
    far = scene.olive.post("/rivers/{other_river}/households", details("X", 5)).text_at("id")
    expect set_helpers(scene.vic, a, [ned]) == 403
    for helper in [a, ned, far, "nobody"] {
      expect set_helpers(scene.olive, a, [ned, helper]) == 400
    }

    expect scene.promise(far, [a]).status() == 400
  })
}

// ## Stopping

test "a shorter stretch can't drop an untold household by accident" with scenarios {
  with_server(() => {
    scene = Scene()
    _ = scene.add_home("A", 20)
    _ = scene.ring(scene.add_home("B", 90), "spoke")
    expect scene.revise("minor", to_km: 10).text_at("error") == "households_untold"
    expect scene.revise("minor", to_km: 50).status() == 200
    expect scene.lists() == "waiting: A"

    shorter = forecast("minor", scene.start, to_km: 10)
    expect scene.olive.put("{scene.warning}?abandon_untold=true", shorter).status() == 200
    expect scene.lists() == ""
    expect scene.olive.post("{scene.warning}/end", "").int_at("left_untold.size") == 0
  })
}

test "ending a warning records who was left untold, and the next one starts afresh" with scenarios {
  with_server(() => {
    scene = Scene()
    (a, b) = (scene.add_home("A", 20), scene.add_home("B", 30))
    _ = scene.ring(a, "spoke")
    expect scene.vic.post("{scene.warning}/end?abandon_untold=true", "").status() == 403
    expect scene.olive.post("{scene.warning}/end", "").text_at("error") == "households_untold"
    expect scene.olive.post("{scene.warning}/end?abandon_untold=true", "").status() == 200

    for reply in [
      scene.take_on(scene.vic, b),
      scene.revise("major"),
      scene.vic.get("{scene.path(a)}/history"),
    ] {
      expect reply.text_at("error") == "ended"
    }

    expect scene.olive.get("{scene.path(a)}/history").int_at("history.size") == 2
    expect scene.vic.get("/warnings").int_at("warnings.size") == 0

    path = "/rivers/{scene.river}/warnings"
    id = scene.olive.post(path, forecast("minor", scene.start)).text_at("id")
    expect Scene { ..scene, warning: "/warnings/{id}" }.lists() == "waiting: A B"
    expect scene.olive.get(path).json_at("warnings.1.left_untold") == "[\"{b}\"]"
  })
}

// ## Failures

// This runs many times, each with a different fault: a crash, a power loss, a full disk or a failed
// sync, at each write in turn.
test "whatever fails, an acknowledged report is kept, and a retry doesn't count it twice"
    with scenarios {
  with_server(() => {
    scene = Scene()
    (homes, outcomes) = ([scene.add_home("A", 20), scene.add_home("B", 30)], ["spoke", "voicemail"])
    for home in homes { expect scene.take_on(scene.vic, home).status() == 200 }
    senders = homes.map(home => scene.vic.with_header("idempotency-key", home))
    replies =
      simulate(() => tasks.map_index(2, i => scene.report(senders[i], homes[i], outcomes[i])))
    if replies[0].end is :status(200) { expect scene.lists().starts_with("confirmed: A;") }
    if replies[1].end is :status(200) {
      expect scene.vic.get(scene.path(homes[1])).contains("voicemail")
    }

    for i in 0..2 {
      expect scene.report(senders[i], homes[i], outcomes[i]).status() == 200
    }

    expect scene.lists() == "confirmed: A; waiting: B"
    expect scene.vic.get(scene.path(homes[1])).int_at("last_miss.in_a_row") == 1
  })
}

test "a report that races with a rise never confirms the higher warning" with scenarios {
  with_server(() => {
    scene = Scene()
    home = scene.add_home("A", 20)
    expect scene.take_on(scene.vic, home).status() == 200
    statuses = simulate(only: [], () => tasks.map_index(2, i => {
      if i == 0 {
        scene.report(scene.vic, home, "spoke").status()
      } else {
        scene.revise("major").status()
      }
    }))

    expect statuses == [200, 200] and scene.lists() == "waiting: A"
  })
}

// ## Every route

// A customer is one resident. The set-up takes their home through a warning, so that the next two
// tests have a working request for each route.
fn set_up_customer(name: Str) -> Customer {
  (resident, spare) = (sign_up(name), log_in(name))

  // Anything with the customer's whole name in it counts as theirs, and these are shared.
  initial = name.first_bytes(1)
  (olive, vic) = (appoint("olive-{initial}", "officer"), appoint("vic-{initial}", "volunteer"))
  (river, now) = (add_river(olive, "River {initial}"), Clock.now())
  homes = [20, 30, 40, 50].map(km => {
    resident.post("/rivers/{river}/households", details("{name} {km}", km)).text_at("id")
  })

  expect set_helpers(olive, homes[1], [homes[0]]) == 200
  id = olive.post("/rivers/{river}/warnings", forecast("minor", now)).text_at("id")
  scene = Scene { olive, vic, val: vic, river, warning: "/warnings/{id}", start: now }
  expect scene.next(vic).status() == 200
  expect scene.ring(homes[0], "spoke") == "confirmed"
  expect scene.promise(homes[0], [homes[1], homes[3]]).status() == 201
  expect scene.promise(homes[0], [homes[2]]).status() == 201
  expect scene.kept(homes[0], homes[1]).status() == 200
  expect scene.failed(homes[0], homes[2]).status() == 200
  expect scene.revise("minor").status() == 200
  Customer {
    people: [resident],
    staff: [olive, vic],
    staff_only: [
      "/members/*",
      "POST /rivers",
      "GET /rivers/:id/households",
      "/rivers/:id/warnings",
      "/households/:id/helpers",
      "PUT /warnings/:id",
      "/warnings/:id/* except /warnings/:id",
    ],
    refused: [
      (vic, "/members/*"),
      (vic, "POST /rivers"),
      (vic, "/rivers/:id/warnings"),
      (vic, "/warnings/:id/end"),
    ],
    leavers: [(spare, spare.new_request("POST", "/logout", ""))],
  }
}

test "no route shows or changes another resident's household" with scenarios {
  set_time_limit(5m)
  access_test.run(with_server, set_up_customer, [
    // Every resident may see the rivers and their warnings, and sign up on any river.
    :shared_reply("GET /rivers"),
    :shared_reply("GET /warnings"),
    :shared_input("GET /warnings/:id", "id"),
    :shared_input("POST /rivers/:id/households", "id"),
  ])
}

test "no sequence of requests breaks a rule or gets a 500" (seed: request_search.Seed)
    with scenarios {
  set_time_limit(5m)
  request_search.run(with_server, seed, set_up_customer)
}

// ## A model of who has been told
// It's written from the spec's words and README.md, and calls nothing of the server's.

type Home = Int where 0 <= it <= 2
type Height = Int where 0 <= it <= 2

// `is_late` means that the report is of the bulletin before the latest.
type Step =
  | set_level(Height)
  | speak(Home, is_late: Bool)
  | leave_voicemail(Home)
  | get_promise(Home)
  | hear_back(Home, is_late: Bool)
  | set_out(Home)
  | let_time_pass

type Steps = List<Step> where it.size <= 25

const level_names = ["minor", "moderate", "major"]

// `heights` has each bulletin's level, and `heard` the bulletins that each home has really heard.
fn has_been_told(heights: [Int], heard: [Int]) -> Bool {
  heard.any(number => every i in number..heights.size { heights[i] <= heights[i - 1] })
}

test "whatever happens, each home is in one list, and is confirmed just when it has been told" (
  steps: Steps,
) with scenarios {
  set_time_limit(5m)
  with_server(() => {
    scene = Scene()
    homes = [0, 1, 2].map(i => scene.add_home("H{i}", 10 * i, has_phone: i > 0))
    ned = scene.add_home("Ned", 500)
    var heights: List<Int> = [0], heard = List.filled(3, List<Int>()), given = [0; 3]
    for step in steps {
      (latest, previous) = (heights.size, max(heights.size - 1, 1))
      match step {
        :set_level(height) => {
          expect scene.revise(level_names[height]).status() == 200
          heights.push(height)
        }
        :speak(i, is_late) => {
          number = if is_late { previous } else { latest }
          if scene.take_on(scene.vic, homes[i]).status() == 200 {
            expect scene.report(scene.vic, homes[i], "spoke", number).status() == 200
            heard[i].push(number)
          }
        }
        :leave_voicemail(i) => if scene.take_on(scene.vic, homes[i]).status() == 200 {
          expect scene.report(scene.vic, homes[i], "voicemail", latest).status() == 200
        }
        :get_promise(i) => if scene.promise(ned, [homes[i]], latest).status() == 201 {
          given[i] = latest
        }
        :hear_back(i, is_late) => {
          number = if is_late { previous } else { latest }
          if scene.kept(ned, homes[i], number).status() == 200 {
            expect number <= given[i]
            heard[i].push(number)
          }
        }
        :set_out(i) => _ = scene.take_on(scene.val, homes[i], "visit")
        :let_time_pass => wait(40m)
      }

      reply = scene.vic.get("{scene.warning}/board")
      lists = ["confirmed", "in_progress", "waiting", "visit"].map(list => names_in(reply, list))
      for i in 0..3 {
        expect lists.sum(names => names.count("H{i}")) == 1
        expect lists[0].contains("H{i}") == has_been_told(heights, heard[i])
      }
    }
  })
}
