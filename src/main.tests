// These tests run the real server on a simulated network, disk and clock.
import json { Json }
import random
import tasks
import server/access_test { Customer }
import server/request_search
import server/scenarios { Reply, TestClient, anonymous, as_user, checkpoint, kill, start, wait }
import server/two_worlds
import ./model { Edition, Flags, Model, Outcome }
import ./scenes/common {
  Resident, Scene, add_river, appoint, details, forecast, join, level_names, log_in, look_up,
  names_in, refusal_in, set_helpers, set_role, sign_up, stops_in, with_server,
}

test "only an officer adds a river, and it survives a crash" with scenarios {
  with_server(() => {
    (admin, ann) = (log_in("admin"), sign_up("ann"))
    expect ann.post("/rivers", `{"name":"Paroo","length_km":600}`).status() == 403
    expect admin.post("/rivers", `{"name":"Paroo","length_km":600}`).status() == 201
    expect admin.post("/rivers", `{"name":"PAROO","length_km":600}`).status() == 409
    expect admin.post("/rivers", `{"name":"Bulloo","length_km":-1}`).status() == 400

    kill()
    start([])
    expect ann.get("/rivers").int_at("rivers.size") == 1
    expect ann.get("/rivers").text_at("rivers.0.name") == "Paroo"
  })
}

test "an officer gives out roles up to their own, and only an admin takes an officer's away"
    with scenarios {
  with_server(() => {
    admin = log_in("admin")
    ((olive, olive_id), (vic, vic_id)) = (join("olive"), join("vic"))
    expect set_role(vic, vic_id, "officer") == 403
    expect set_role(admin, olive_id, "officer") == 204
    expect set_role(olive, vic_id, "admin") == 403
    expect set_role(olive, "nobody", "volunteer") == 404
    expect set_role(olive, vic_id, "volunteer") == 204
    expect vic.get("/members").status() == 403
    expect set_role(vic, join("ann").1, "volunteer") == 403
    expect olive.get("/members").text_at("members.2.role") == "volunteer"

    expect set_role(olive, vic_id, "officer") == 204
    expect set_role(vic, olive_id, "resident") == 403
    expect set_role(admin, olive_id, "resident") == 204
    expect olive.get("/members").status() == 403
  })
}

// ## The join code

const join_code = "paroo-river-2027"

fn join_with(code: Str?, name: Str) -> Reply {
  client = if code is some(sent) { anonymous().with_header("Join-Code", sent) } else { anonymous() }
  client.post("/join", "name={name}&password={name}+password", :form)
}

fn can_log_in(name: Str) -> Bool {
  anonymous().post("/login", "name={name}&password={name}+password", :form).status() == 200
}

test "once there's a join code, only those who send it can join" with scenarios {
  with_server(() => {
    start(["JOIN_CODE={join_code}"])
    for code in [none, some("paroo-river-2026")] {
      refusal = join_with(code, "ann")
      expect refusal.status() == 403 and refusal.text_at("error") == "wrong_join_code"
      expect not can_log_in("ann")
    }

    expect join_with(join_code, "ann").status() == 200 and can_log_in("ann")
    expect log_in("admin").get("/members").text_at("members.1.role") == "resident"
  })
}

test "nothing but the whole join code makes a member, and it's never logged, saved or sent back"
    with scenarios {
  with_server(() => {
    since = checkpoint()
    start(["JOIN_CODE={join_code}"])
    keyed = anonymous().with_header("idempotency-key", "once")
    body = "name=ann&password=ann+password"
    joined = keyed.with_header("Join-Code", join_code).post("/join", body, :form)
    expect joined.status() == 200 and not joined.contains(join_code)

    var codes: List<Text> = ["{join_code}7", "x{join_code}", join_code.upper_ascii(), "é"]
    for size in 0..join_code.size { codes.push(join_code[..size]) }
    var clients = codes.map(code => anonymous().with_header("Join-Code", code))
    clients.append([
      anonymous(),
      keyed,
      log_in("admin"),
      anonymous().with_header("Code", join_code),
    ])

    // A stranger isn't even told that a name is taken, or that a body is wrong.
    for client in clients {
      for sent in ["name=bo&password=bo+password&join_code={join_code}", body, ""] {
        refusal = client.post("/join", sent, :form)
        expect refusal.status() == 403 and refusal.text_at("error") == "wrong_join_code"
        expect not refusal.contains(join_code)
      }
    }

    // A TestClient can't send these: a code that isn't UTF-8, and two wrong codes.
    for header in [concat(["Join-Code: ", [u8(255)]]), concat(["Join-Code: a\r\nJoin-Code: b"])] {
      request = concat(["POST /join HTTP/1.1\r\nHost: 127.0.0.1\r\n", header, "\r\n\r\n"])
      expect scenarios.write_bytes("raw", request, 2s).body.contains("wrong_join_code")
    }

    expect log_in("admin").get("/members").int_at("members.size") == 2
    wait(1m)
    expect since.was_logged("/join") and since.places_reached(join_code).is_empty()
    expect scenarios.count_writes_containing(join_code) == 0
  })
}

test "the service doesn't start with a join code of under 12 characters" with scenarios {
  code = each("paroo", "paroo-river", "ñ".repeat(11))
  scenarios.run(main, autostart: false, () => {
    server = scenarios.start_command("JOIN_CODE={code}")
    expect server.wait_for_exit(5s) == 2
    expect server.stderr().contains("JOIN_CODE") and server.stderr().contains("12 characters")
    expect not server.stderr().contains(code)
  })
}

test "a join code may have just 12 characters, and without one anyone joins" with scenarios {
  with_server(() => {
    expect join_with(none, "ann").status() == 200 and join_with("any", "bo").status() == 200
    code = each("paroo-river-", "ñ".repeat(12))
    start(["JOIN_CODE={code}"])
    expect join_with(none, "cy").status() == 403 and join_with(code, "cy").status() == 200
    expect can_log_in("ann")
  })
}

// ## Households

test "a household is for its resident and the officers" with scenarios {
  with_server(() => {
    (olive, vic) = (appoint("olive", "officer"), appoint("vic", "volunteer"))
    (ann, bo) = (sign_up("ann"), sign_up("bo"))
    river = add_river(olive)
    id = ann.post("/rivers/{river}/households", details("Wombula", 20)).text_at("id")
    for other in [bo, vic] {
      expect other.get("/households/{id}").status() == 404
      expect other.put("/households/{id}", details("Mine", 1)).status() == 404
      expect other.delete("/households/{id}").status() == 404
      expect other.get("/households").int_at("households.size") == 0
      expect other.get("/rivers/{river}/households").status() == 403
    }

    expect olive.put("/households/{id}", details("Wombula Downs", 21)).status() == 200
    expect ann.get("/households").text_at("households.0.name") == "Wombula Downs"
    expect ann.delete("/households/{id}").status() == 204
    expect olive.get("/rivers/{river}/households").int_at("households.size") == 0
  })
}

test "a household has to be on a river, and a resident has up to 20" with scenarios {
  with_server(() => {
    ann = sign_up("ann")
    path = "/rivers/{add_river(log_in("admin"))}/households"
    expect ann.post("/rivers/nowhere/households", details("A", 1)).status() == 404
    expect ann.post(path, details("A", 601)).status() == 400
    expect ann.post(path, details("A", 1).replace("0491 570 156", "soon")).status() == 400
    id = ann.post(path, details("A", 600)).text_at("id")
    expect ann.put("/households/{id}", details("A", 601)).status() == 400
    for km in 1..20 { expect ann.post(path, details("A", km)).status() == 201 }
    expect ann.post(path, details("A", 20)).status() == 409
  })
}

test "a resident's households leave with them, but those that an officer signed up stay"
    with scenarios {
  with_server(() => {
    (olive, ann) = (appoint("olive", "officer"), sign_up("ann"))
    path = "/rivers/{add_river(olive)}/households"
    for (member, name) in [(ann, "Ann's"), (olive, "By phone")] {
      expect member.post(path, details(name, 1)).status() == 201
      expect member.delete("/me").status() == 204
    }

    wait(1m)
    left = log_in("admin").get(path)
    expect left.int_at("households.size") == 1 and left.text_at("households.0.name") == "By phone"
  })
}

// ## Warnings

test "an officer issues one warning for a river, and revises it" with scenarios {
  with_server(() => {
    (olive, vic) = (appoint("olive", "officer"), appoint("vic", "volunteer"))
    path = "/rivers/{add_river(olive)}/warnings"
    minor = forecast("minor", Clock.now())
    expect vic.post(path, minor).status() == 403
    id = olive.post(path, minor).text_at("id")
    expect olive.post(path, minor).text_at("error") == "already_warned"

    major = forecast("major", Clock.now())
    expect vic.put("/warnings/{id}", major).status() == 403
    expect olive.put("/warnings/{id}", major).int_at("bulletin") == 2
    expect vic.get("/warnings/{id}").text_at("level") == "major"
    expect vic.get("/warnings").int_at("warnings.size") == 1
  })
}

test "a forecast needs a known level, and points that run down the river" with scenarios {
  with_server(() => {
    admin = log_in("admin")
    (path, now) = ("/rivers/{add_river(admin)}/warnings", Clock.now())
    expect admin.post(path, forecast("biblical", now)).status() == 400
    expect admin.post(path, forecast("minor", now, to_km: 0)).status() == 400
    expect admin.post(path, forecast("minor", now, to_km: 601)).status() == 400
    expect admin.post(path, `{"level":"minor","arrivals":[]}`).status() == 400
    expect admin.post("/rivers/nowhere/warnings", forecast("minor", now)).status() == 404
  })
}

// ## The board

test "the board has the households on the warning's stretch, with the least time first"
    with scenarios {
  with_server(() => {
    scene = Scene()
    for (name, km) in [("C", 100), ("A", 0), ("B", 50)] { _ = scene.add_home(name, km) }
    (far, silent) = (scene.add_home("Far", 101), scene.add_home("Silent", 70, has_phone: false))
    other_river = add_river(scene.olive, "Bulloo")
    elsewhere = scene.olive.post("/rivers/{other_river}/households", details("X", 5)).text_at("id")
    expect scene.lists() == "waiting: A B C; visit: Silent"
    expect scene.vic.get(scene.path(silent)).text_at("visit_reason") == "no_phone"
    for home in [far, elsewhere] { expect scene.vic.get(scene.path(home)).status() == 404 }
    expect sign_up("ann").get("{scene.warning}/board").status() == 403

    expect scene.revise("minor", to_km: 200).status() == 200
    wait(1h)
    expect scene.lists() == "waiting: B C Far; visit: A Silent"
  })
}

test "a home is cut off from half an hour before its water, and keeps its list and its turn"
    with scenarios {
  with_server(() => {
    scene = Scene(lead: 40m)
    (a, _) = (scene.add_home("A", 0), scene.add_home("B", 50))
    for (pause, cut_off) in [(9m, "false"), (1m, "true"), (2h, "true")] {
      wait(pause)
      expect scene.vic.get(scene.path(a)).json_at("cut_off") == cut_off
      expect scene.vic.get("{scene.warning}/queue").json_at("queue.0.cut_off") == cut_off
      expect scene.lists() == "waiting: B; visit: A" and scene.queue() == "A B"
    }
  })
}

// ## Claims and attempts

test "only a conversation confirms a household, and each attempt is in its history" with scenarios {
  with_server(() => {
    scene = Scene()
    home = scene.add_home("A", 50)
    expect scene.ring(home, "voicemail") == "waiting"
    expect scene.ring(home, "no_answer") == "waiting"
    expect scene.ring(home, "voicemail") == "visit"
    expect scene.take_on(scene.val, home, "visit").text_at("status") == "in_progress"
    expect scene.report(scene.val, home, "nobody_home").text_at("visit_reason") == "nobody_home"
    expect scene.ring(home, "bad_number") == "visit"
    expect scene.report(scene.val, home, "rang_in").text_at("last_told.how") == "rang_in"
    expect scene.vic.get("{scene.warning}/board").json_at("everyone_told") == "true"

    history = scene.olive.get("{scene.path(home)}/history")
    events = [1, 3, 6, 7, 9, 10].map(i => history.text_at("history.{i}.event")).join(" ")
    expect events == "voicemail no_answer claimed_to_visit nobody_home bad_number rang_in"
  })
}

test "a rise reopens every call, and a report of the old bulletin doesn't close one"
    with scenarios {
  with_server(() => {
    scene = Scene()
    (a, b) = (scene.add_home("A", 50), scene.add_home("B", 60))
    expect scene.ring(a, "spoke") == "confirmed"
    expect scene.take_on(scene.val, b).text_at("level") == "minor"
    expect scene.revise("major").status() == 200
    expect scene.lists() == "in_progress: B; waiting: A"
    expect scene.report(scene.val, b, "spoke", bulletin: 1).text_at("status") == "waiting"

    expect scene.ring(a, "spoke", bulletin: 2) == "confirmed"
    expect scene.revise_latest("moderate", sooner: 1h).status() == 200
    expect scene.lists() == "confirmed: A; waiting: B"
    expect scene.revise("moderate", sooner: 61m).status() == 200
    expect scene.lists() == "waiting: A B"
  })
}

test "a conversation has to name a bulletin that covered the household" with scenarios {
  with_server(() => {
    scene = Scene()
    home = scene.add_home("A", 150)
    expect scene.revise("minor", to_km: 200).status() == 200
    expect scene.take_on(scene.vic, home).status() == 200
    expect scene.vic.post("{scene.path(home)}/attempts", `{"outcome":"spoke"}`).status() == 400
    for number in [0, 1, 3] {
      expect scene.report(scene.vic, home, "spoke", number).status() == 400
    }

    expect scene.lists() == "in_progress: A"
  })
}

test "a conversation doesn't confirm a household whose km was corrected after it was claimed"
    with scenarios {
  with_server(() => {
    scene = Scene()
    home = scene.add_home("A", 90)
    expect scene.take_on(scene.vic, home).status() == 200

    // A turns out to be 80 km upstream, where the water comes eight hours sooner than Vic read out.
    expect scene.olive.put("/households/{home}", details("A", 10)).status() == 200
    expect scene.report(scene.vic, home, "spoke").text_at("error") == "km_corrected"
    expect scene.vic.get("{scene.warning}/board").int_at("confirmed.size") == 0

    // Vic gets the new card, in either way, and reads that out.
    _ = if each(true, false) { scene.take_on(scene.vic, home) } else { scene.next(scene.vic) }
    expect scene.report(scene.vic, home, "spoke").text_at("status") == "confirmed"
  })
}

test "a claim ends when it's released, taken back or runs out, but not at a restart"
    with scenarios {
  with_server(() => {
    scene = Scene()
    home = scene.add_home("A", 50)
    expect scene.take_on(scene.vic, home).status() == 200
    expect scene.report(scene.val, home, "spoke").text_at("error") == "not_your_claim"
    expect scene.val.delete("{scene.path(home)}/claim").text_at("error") == "not_your_claim"
    for member in [scene.vic, scene.olive] {
      expect member.delete("{scene.path(home)}/claim").text_at("status") == "waiting"
      expect scene.take_on(scene.vic, home).status() == 200
    }

    kill()
    start([])
    expect scene.take_on(scene.val, home).text_at("error") == "already_claimed"
    wait(10m)
    expect scene.lists() == "waiting: A"
  })
}

test "when two volunteers claim a household at once, one gets it" with scenarios {
  with_server(() => {
    scene = Scene()
    (home, volunteers) = (scene.add_home("A", 50), [scene.vic, scene.val])
    statuses = simulate(only: [], () => {
      tasks.map_index(2, i => scene.take_on(volunteers[i], home).status())
    })

    expect statuses.sorted() == [200, 409]
  })
}

// ## The queue

test "each volunteer is given the household with the least time that's free" with scenarios {
  with_server(() => {
    scene = Scene()
    (c, a, b) = (scene.add_home("C", 30), scene.add_home("A", 10), scene.add_home("B", 20))
    expect scene.queue() == "A B C"
    for _ in 0..2 { expect scene.next(scene.vic).text_at("id") == a }
    expect scene.next(scene.val).text_at("id") == b
    expect scene.report(scene.vic, a, "voicemail").status() == 200
    expect scene.next(scene.vic).text_at("id") == c
    expect scene.report(scene.vic, c, "spoke").status() == 200
    expect scene.next(scene.vic).status() == 204

    // A's wait is over, and Val's claim has run out.
    wait(10m)
    expect scene.queue() == "A B"
  })
}

test "those who never answer are still rung in turn, but after everyone else" with scenarios {
  with_server(() => {
    scene = Scene()
    (a, b) = (scene.add_home("A", 10), scene.add_home("B", 20))
    _ = scene.add_home("C", 90)
    for home in [a, a, a, b, b, b, a] {
      _ = scene.ring(home, "no_answer")
      wait(1s)
    }

    expect scene.queue() == "C"
    wait(10m)
    expect scene.queue() == "C B A" and scene.lists() == "waiting: C; visit: A B"
  })
}

test "after a rise, a home that's out of tries takes its turn until its next miss" with scenarios {
  with_server(() => {
    scene = Scene("moderate", lead: 3h)
    (ann, bob) = (scene.add_home("Ann", 1), scene.add_home("Bob", 90))
    for _ in 0..3 { _ = scene.ring(ann, "no_answer") }
    expect scene.ring(bob, "spoke") == "confirmed"
    wait(10m)
    expect scene.revise("major").status() == 200
    expect scene.queue() == "Ann Bob" and scene.lists() == "waiting: Bob; visit: Ann"
    expect scene.vic.get(scene.path(ann)).text_at("visit_reason") == "unanswered"

    expect scene.ring(ann, "no_answer") == "visit"
    wait(10m)
    expect scene.queue() == "Bob Ann"
  })
}

type Revision = higher | tell_again | down_and_up | same | lower | sooner

test "a home that hasn't been tried since a rise is never behind one with more time"
    with scenarios {
  set_time_limit(5m)
  (revision, misses, miss) = (each(Revision.all), each(2, 3, 4), each("voicemail", "bad_number"))
  with_server(() => {
    scene = Scene("moderate", lead: 5h)
    (ann, _, _) = (scene.add_home("Ann", 20), scene.add_home("First", 1), scene.add_home("Bob", 90))
    for _ in 0..misses { _ = scene.ring(ann, miss) }
    reply = match revision {
      :higher => scene.revise("major")
      :tell_again => {
        scene.olive.put("{scene.warning}?tell_again=true", forecast("moderate", scene.start))
      }
      :down_and_up => {
        expect scene.revise_latest("minor").status() == 200
        scene.revise("moderate")
      }
      :same => scene.revise("moderate")
      :lower => scene.revise_latest("minor")
      :sooner => scene.revise("moderate", sooner: 2h)
    }

    expect reply.status() == 200
    wait(9m)
    expect scene.queue() == "First Bob"
    wait(1m)
    is_in_turn = misses < 3 or revision is :higher | :tell_again | :down_and_up
    expect scene.queue() == if is_in_turn { "First Ann Bob" } else { "First Bob Ann" }

    _ = scene.ring(ann, miss)
    wait(10m)
    expect scene.queue() == "First Bob Ann"
  })
}

test "volunteers who ask for the next call at once get different households" with scenarios {
  with_server(() => {
    scene = Scene()
    for name in ["A", "B", "C"] { _ = scene.add_home(name, 10) }
    volunteers = [scene.vic, scene.val, scene.olive]
    names = simulate(only: [], () => {
      tasks.map_index(3, i => scene.next(volunteers[i]).text_at("name"))
    })

    expect names.sorted().join(" ") == "A B C"
  })
}

// ## Promises

test "a neighbor promises to tell two homes, and is chased when the time is up" with scenarios {
  with_server(() => {
    scene = Scene()
    (ned, a) = (scene.add_home("Ned", 40), scene.add_home("A", 41, has_phone: false))
    b = scene.add_home("B", 42)
    _ = scene.add_home("Later", 90)
    for _ in 0..3 { _ = scene.ring(b, "no_answer") }
    expect scene.promise(ned, [a, b]).text_at("error") == "neighbor_not_told"
    expect scene.ring(ned, "spoke") == "confirmed"

    // It's all or nothing.
    expect scene.promise(ned, [a, ned]).text_at("error") == "already_confirmed"
    expect scene.promise("nobody", [a]).status() == 400
    expect scene.promise(ned, [a, b]).status() == 201
    wait(29m)
    expect scene.lists() == "confirmed: Ned; in_progress: A B; waiting: Later"
    expect scene.queue() == "Later"

    kill()
    wait(1m)
    start([])
    expect scene.lists() == "confirmed: Ned; waiting: Later; visit: A B"
    expect scene.queue() == "A B Later"
    expect scene.next(scene.vic).json_at("promise.overdue") == "true"
    expect scene.failed(ned, a).text_at("visit_reason") == "neighbor_failed"
    expect scene.kept(ned, b).text_at("last_told.how") == "neighbor"
    expect scene.lists() == "confirmed: Ned B; waiting: Later; visit: A"
  })
}

fn due_on(reply: Reply, line: Str) -> Moment {
  json.decode<Moment>(reply.json_at("{line}promise.due"))
}

test "each home's promise falls due half an hour before its water, but has ten minutes"
    with scenarios {
  (minutes, expected) = each((120, [10m, 50m, 120m]), (5, [5m, 5m, 5m]))
  with_server(() => {
    scene = Scene("moderate", lead: 20m)
    ned = scene.add_home("Ned", 90)
    homes = [0, 10, 50].map(km => scene.add_home("H{km}", km))
    expect scene.ring(ned, "spoke") == "confirmed"
    reply = scene.promise(ned, homes, minutes: minutes)

    // The requests so far have taken under a second.
    issued = scene.water_at(0) - 20m
    for i in 0..3 {
      expect 0s <= due_on(reply, "households.{i}.") - (issued + expected[i]) < 1s
    }
  })
}

test "a promise is timed by the latest bulletin, and a later one doesn't move it" with scenarios {
  with_server(() => {
    scene = Scene()
    (ned, home) = (scene.add_home("Ned", 101), scene.add_home("A", 0))
    expect scene.revise("minor", sooner: 20m).status() == 200
    due = due_on(scene.promise(ned, [home], bulletin: 1, minutes: 120), "households.0.")
    expect due == scene.water_at(0) - 50m

    expect scene.revise("minor", sooner: each(50m, -3h)).status() == 200
    expect due_on(scene.vic.get(scene.path(home)), "") == due
  })
}

test "a promise made before a rise doesn't satisfy it" with scenarios {
  with_server(() => {
    scene = Scene()
    (outside, home) = (scene.add_home("Outside", 101), scene.add_home("A", 99))
    expect scene.promise(outside, [home]).status() == 201
    expect scene.revise("major").status() == 200
    expect scene.lists() == "waiting: A"
    expect scene.kept(outside, home, bulletin: 2).status() == 409
    expect scene.kept(outside, home, bulletin: 1).text_at("status") == "waiting"
  })
}

test "new advice reopens every call if the officer asks, and otherwise none" with scenarios {
  with_server(() => {
    scene = Scene("major", lead: 3h)
    (ann, cy) = (scene.add_home("Ann", 10), scene.add_home("Cy", 50))
    expect scene.ring(ann, "spoke") == "confirmed"
    expect scene.promise(ann, [cy]).status() == 201

    leave_now = forecast("major", scene.start).replace(`"level"`, `"advice":"Leave now","level"`)
    expect scene.olive.put(scene.warning, leave_now).int_at("bulletin") == 2
    expect scene.lists() == "confirmed: Ann; in_progress: Cy"

    third = scene.olive.put("{scene.warning}?tell_again=true", leave_now)
    expect third.int_at("bulletin") == 3 and third.text_at("level") == "major"
    expect scene.lists() == "waiting: Ann Cy"

    kill()
    start([])
    late = scene.report(scene.vic, ann, "rang_in", bulletin: 2)
    expect late.int_at("last_told.bulletin") == 2 and late.text_at("status") == "waiting"
    expect scene.kept(ann, cy).text_at("status") == "waiting"
    expect scene.report(scene.vic, ann, "rang_in", bulletin: 3).text_at("status") == "confirmed"
  })
}

test "a report back doesn't count for a sooner arrival than the neighbor was given" with scenarios {
  with_server(() => {
    scene = Scene()
    (ned, a, b) = (scene.add_home("Ned", 101), scene.add_home("A", 90), scene.add_home("B", 95))

    // A turns out to be 80 km upstream, where the water comes eight hours sooner than Ned was told.
    expect scene.promise(ned, [a]).status() == 201
    expect scene.olive.put("/households/{a}", details("A", 10)).status() == 200
    expect scene.kept(ned, a).text_at("status") == "waiting"

    // Ned is only given bulletin 2, which has the water three hours later than 1 and 3 do.
    expect scene.revise("minor", sooner: -3h).status() == 200
    expect scene.promise(ned, [b], bulletin: 2).status() == 201
    expect scene.revise("minor").status() == 200
    expect scene.kept(ned, b, bulletin: 1).text_at("status") == "waiting"
  })
}

test "a report back doesn't count for a higher level than the neighbor was given" with scenarios {
  with_server(() => {
    scene = Scene()
    (ned, home) = (scene.add_home("Ned", 101), scene.add_home("A", 90))
    for level in ["major", "moderate"] { expect scene.revise_latest(level).status() == 200 }
    expect scene.promise(ned, [home], bulletin: 3).status() == 201
    reply = scene.kept(ned, home, bulletin: 2)
    expect reply.text_at("last_told.level") == "moderate" and reply.text_at("status") == "confirmed"
  })
}

// ## Helpers

test "a household moves up the queue while it can tell an unreachable neighbor" with scenarios {
  with_server(() => {
    scene = Scene()
    for (name, km) in [("First", 10), ("Second", 18)] { _ = scene.add_home(name, km) }
    (a, ned) = (scene.add_home("A", 20), scene.add_home("Ned", 50))
    expect set_helpers(scene.olive, a, [ned]) == 200
    expect scene.queue() == "First Second A Ned"

    // Ned is now half an hour more urgent than A, which isn't enough to pass First.
    _ = scene.ring(a, "voicemail")
    expect scene.queue() == "First Ned Second"
    expect names_in(scene.vic.get(scene.path(ned)), "can_tell") == "A"
    expect scene.vic.get(scene.path(a)).text_at("helpers.0.status") == "waiting"

    expect scene.take_on(scene.val, a, "visit").status() == 200
    expect scene.queue() == "First Second Ned"
    expect names_in(scene.vic.get(scene.path(ned)), "can_tell") == ""
  })
}

test "a home with no phone is chased through a helper, for as long as it has one" with scenarios {
  with_server(() => {
    scene = Scene()
    (a, ned) = (scene.add_home("A", 20, has_phone: false), scene.add_home("Ned", 50))
    expect set_helpers(scene.olive, a, [ned]) == 200
    expect scene.queue() == "Ned"
    _ = scene.ring(ned, "spoke")
    expect scene.queue() == "A"
    expect scene.vic.get(scene.path(a)).text_at("helpers.0.phones.0") == "0491 570 156"

    expect scene.olive.delete("/households/{ned}").status() == 204
    expect scene.queue() == "" and scene.lists() == "visit: A"
    expect scene.olive.get("/households/{a}").int_at("helpers.size") == 0
  })
}

test "a call to its helper doesn't confirm a home with no phone, but a visit does" with scenarios {
  with_server(() => {
    scene = Scene("moderate", lead: 3h)
    (ned, ann) = (scene.add_home("Ned", 40), scene.add_home("Ann", 42, has_phone: false))
    expect set_helpers(scene.olive, ann, [ned]) == 200
    expect scene.ring(ned, "spoke") == "confirmed"
    expect scene.next(scene.vic).text_at("name") == "Ann"

    refusal = scene.report(scene.vic, ann, "spoke")
    expect refusal.status() == 409 and refusal.text_at("error") == "no_phone"
    expect scene.lists() == "confirmed: Ned; visit: Ann"
    expect scene.vic.get(scene.path(ann)).text_at("claimed.purpose") == "phone"
    history = scene.vic.get("{scene.path(ann)}/history")
    expect history.int_at("history.size") == 1
    expect history.text_at("history.0.event") == "claimed_to_phone"

    expect scene.take_on(scene.vic, ann, "visit").status() == 200
    expect scene.report(scene.vic, ann, "spoke").text_at("status") == "confirmed"
  })
}

test "in the last hour, a promise to tell a home with no phone lets the volunteer move on"
    with scenarios {
  with_server(() => {
    scene = Scene()
    (a, ned) = (scene.add_home("A", 0, has_phone: false), scene.add_home("Ned", 101))
    _ = scene.add_home("B", 1)
    expect set_helpers(scene.olive, a, [ned]) == 200
    wait(70m)
    expect scene.next(scene.vic).text_at("name") == "A"
    expect scene.promise(ned, [a]).status() == 201
    expect scene.next(scene.vic).text_at("name") == "B"
    expect scene.lists() == "visit: A B"
  })
}

test "a helper who has just failed isn't asked again at once, but another is" with scenarios {
  with_server(() => {
    scene = Scene()
    (a, ned) = (scene.add_home("A", 0, has_phone: false), scene.add_home("Ned", 101))
    _ = scene.add_home("B", 1)
    expect set_helpers(scene.olive, a, [ned]) == 200
    expect scene.promise(ned, [a]).status() == 201
    expect scene.failed(ned, a).status() == 200
    expect scene.queue() == "B"

    expect set_helpers(scene.olive, a, [ned, scene.add_home("Nan", 102)]) == 200
    expect scene.queue() == "A B"
  })
}

type HelperSays = will_go | told_them | cannot_go | nothing

test "whatever comes of chasing a home, the volunteer moves on, and it's chased again if it's untold"
    with scenarios {
  set_time_limit(5m)
  (has_phone, is_listed, is_last_hour) = (each(true, false), each(true, false), each(true, false))
  answer = each(HelperSays.all)
  with_server(() => {
    scene = Scene()
    (a, ned) = (scene.add_home("A", 0, has_phone), scene.add_home("Ned", 101))
    b = scene.add_home("B", 50)
    if is_listed { expect set_helpers(scene.olive, a, [ned]) == 200 }
    expect scene.promise(ned, [a], minutes: 5).status() == 201
    wait(if is_last_hour { 70m } else { 5m })

    // Vic rings the home if it has a phone, and then Ned.
    expect scene.next(scene.vic).text_at("name") == "A"
    if has_phone or answer is :nothing {
      expect scene.report(scene.vic, a, "no_answer").status() == 200
    }

    match answer {
      :will_go => expect scene.promise(ned, [a], minutes: 10).status() == 201
      :told_them => expect scene.kept(ned, a).status() == 200
      :cannot_go => expect scene.failed(ned, a).status() == 200
      :nothing => {}
    }

    expect scene.next(scene.vic).text_at("name") == "B"
    expect scene.report(scene.vic, b, "spoke").status() == 200
    wait(9m)
    expect scene.queue() == ""

    wait(1m)
    has_nobody_to_ring = not has_phone and not is_listed and answer is :cannot_go
    expect scene.queue() == if answer is :told_them or has_nobody_to_ring { "" } else { "A" }
  })
}

test "a helper with no phone moves up the queue for those on its card" with scenarios {
  with_server(() => {
    scene = Scene()
    (a, b) = (scene.add_home("A", 20, has_phone: false), scene.add_home("B", 50, has_phone: false))
    outside = scene.add_home("Outside", 101)
    _ = scene.add_home("Other", 30)

    // Outside can be rung and asked to tell B, who can then tell A.
    expect set_helpers(scene.olive, b, [outside]) == 200
    expect scene.queue() == "Other B"
    expect set_helpers(scene.olive, a, [b]) == 200
    expect names_in(scene.vic.get(scene.path(b)), "can_tell") == "A"
    expect scene.queue() == "B Other"
  })
}

test "after a rise, a neighbor who had promised is rung early and asked again" with scenarios {
  with_server(() => {
    scene = Scene()
    (a, ned) = (scene.add_home("A", 20), scene.add_home("Ned", 50))
    _ = scene.ring(ned, "spoke")
    expect scene.promise(ned, [a]).status() == 201
    expect scene.revise("major").status() == 200
    expect scene.queue() == "Ned A"
    expect names_in(scene.next(scene.vic), "can_tell") == "A"
  })
}

test "after a rise, a neighbor who kept a promise is asked again" with scenarios {
  with_server(() => {
    scene = Scene("moderate", lead: 3h)
    ann = scene.add_home("Ann", 10, has_phone: false)
    (bob, ned) = (scene.add_home("Bob", 50), scene.add_home("Ned", 80))
    for home in [bob, ned] { expect scene.ring(home, "spoke") == "confirmed" }
    expect scene.promise(ned, [ann]).status() == 201
    expect scene.kept(ned, ann).text_at("status") == "confirmed"

    expect scene.revise("major").status() == 200
    expect scene.queue() == "Ned Bob"
    call_by = scene.vic.get("{scene.warning}/queue").json_at("queue.0.call_by")
    expect json.decode<Moment>(call_by) == scene.water_at(0) + 30m
    expect names_in(scene.vic.get(scene.path(ned)), "can_tell") == "Ann"

    expect scene.ring(ned, "spoke", bulletin: 2) == "confirmed"
    expect scene.queue() == "Ann Bob"
    expect names_in(scene.vic.get(scene.path(ann)), "helpers") == "Ned"
    expect scene.olive.get("/households/{ann}").int_at("helpers.size") == 0
  })
}

type Sequel =
  | nothing
  | rang_in
  | own_promise_failed
  | other_promise_failed
  | other_promise_overdue
  | other_promise_kept
  | removed
  | new_warning

test "the last neighbor who kept a promise is a helper until the warning ends" with scenarios {
  set_time_limit(5m)
  (sequel, has_phone) = (each(Sequel.all), each(false, true))
  with_server(() => {
    var scene = Scene("minor", lead: 5h)
    ann = scene.add_home("Ann", 10, has_phone)
    (ned, nan) = (scene.add_home("Ned", 80), scene.add_home("Nan", 90))
    for home in [ned, nan] { expect scene.ring(home, "spoke") == "confirmed" }
    expect scene.promise(ned, [ann]).status() == 201 and scene.kept(ned, ann).status() == 200
    expect scene.revise("moderate").status() == 200
    for home in [ned, nan] { expect scene.ring(home, "spoke", bulletin: 2) == "confirmed" }

    match sequel {
      :nothing => {}
      :rang_in => expect scene.report(scene.vic, ann, "rang_in", 2).status() == 200
      :own_promise_failed | :other_promise_failed => {
        by = if sequel is :own_promise_failed { ned } else { nan }
        expect scene.promise(by, [ann], 2).status() == 201 and scene.failed(by, ann).status() == 200
      }
      :other_promise_overdue => expect scene.promise(nan, [ann], 2, minutes: 5).status() == 201
      :other_promise_kept => {
        expect scene.promise(nan, [ann], 2).status() == 201
        expect scene.kept(nan, ann, 2).status() == 200
      }
      :removed => expect scene.olive.delete("/households/{ned}").status() == 204
      :new_warning => {
        expect scene.olive.post("{scene.warning}/end?abandon_untold=true", "").status() == 200
        issued = scene.olive.post("/rivers/{scene.river}/warnings", forecast("minor", scene.start))
        scene.warning = "/warnings/{issued.text_at("id")}"
      }
    }

    expect scene.revise("major").status() == 200
    if has_phone { expect scene.ring(ann, "no_answer") != "confirmed" }
    kill()
    start([])
    wait(10m)

    helpers = match sequel {
      :other_promise_overdue => "Ned Nan"
      :other_promise_kept => "Nan"
      :removed | :new_warning => ""
      else => "Ned"
    }

    expect names_in(scene.vic.get(scene.path(ann)), "helpers") == helpers
    for _ in helpers.words() {
      card = scene.next(scene.vic)
      expect helpers.contains(card.text_at("name")) and names_in(card, "can_tell") == "Ann"
      expect scene.report(scene.vic, card.text_at("id"), "spoke", 3).status() == 200
    }

    expect scene.queue().starts_with("Ann") == (has_phone or helpers != "")
  })
}

test "only an officer lists helpers, who are other households on the river" with scenarios {
  with_server(() => {
    scene = Scene()
    (a, ned) = (scene.add_home("A", 20), scene.add_home("Ned", 50))
    other_river = add_river(scene.olive, "Bulloo")
    far = scene.olive.post("/rivers/{other_river}/households", details("X", 5)).text_at("id")
    expect set_helpers(scene.vic, a, [ned]) == 403
    for helper in [a, ned, far, "nobody"] {
      expect set_helpers(scene.olive, a, [ned, helper]) == 400
    }

    expect scene.promise(far, [a]).status() == 400
  })
}

// ## Stopping

test "a shorter stretch can't drop an untold household by accident" with scenarios {
  with_server(() => {
    scene = Scene()
    _ = scene.add_home("A", 20)
    _ = scene.ring(scene.add_home("B", 90), "spoke")
    expect scene.revise("minor", to_km: 10).text_at("error") == "households_untold"
    without_b = forecast("minor", scene.start, to_km: 50)
    expect scene.olive.put("{scene.warning}?drop_told=true", without_b).status() == 200
    expect scene.lists() == "waiting: A"

    shorter = forecast("minor", scene.start, to_km: 10)
    expect scene.olive.put("{scene.warning}?abandon_untold=true", shorter).status() == 200
    expect scene.lists() == ""
    expect scene.olive.post("{scene.warning}/end", "").int_at("left_untold.size") == 0
  })
}

test "an edit or a deletion can't drop an untold household by accident" with scenarios {
  with_server(() => {
    (scene, ann, bo) = (Scene("moderate", lead: 3h), sign_up("ann"), sign_up("bo"))
    id = ann.post("/rivers/{scene.river}/households", details("Ann", 10)).text_at("id")
    path = "/households/{id}"
    for (sender, status, code) in [
      (ann, 409, "households_untold"),
      (scene.olive, 409, "households_untold"),
      (bo, 404, "not_found"),
    ] {
      for reply in [sender.put(path, details("Ann", 110)), sender.delete(path)] {
        expect reply.status() == status and reply.text_at("error") == code
      }
    }

    expect scene.lists() == "waiting: Ann" and ann.get(path).json_at("km") == "10.0"
    expect ann.put(path, details("Ann", 20)).status() == 200

    (sender, on_purpose) = (each(ann, scene.olive), "{path}?abandon_untold=true")
    if each("move", "delete") == "move" {
      expect sender.put(on_purpose, details("Ann", 110)).status() == 200
    } else {
      expect sender.delete(on_purpose).status() == 204
    }

    expect scene.lists() == ""
  })
}

test "a household can be deleted freely if it's told, unaffected or closing its account"
    with scenarios {
  with_server(() => {
    (scene, ann) = (Scene("moderate", lead: 3h), sign_up("ann"))
    (bob, cy) = (scene.add_home("Bob", 30), scene.add_home("Cy", 50))
    (di, eve) = (scene.add_home("Di", 150), scene.add_home("Eve", 60))
    expect ann.post("/rivers/{scene.river}/households", details("Ann", 10)).status() == 201
    for home in [bob, cy] { expect scene.ring(home, "spoke") == "confirmed" }
    for home in [bob, cy, di] {
      expect scene.olive.delete("/households/{home}").status() == 204
    }

    expect ann.delete("/me").status() == 204
    wait(1m)
    expect scene.lists() == "waiting: Eve"

    expect scene.olive.post("{scene.warning}/end?abandon_untold=true", "").status() == 200
    expect scene.olive.delete("/households/{eve}").status() == 204
  })
}

test "a mistyped km can't drop a confirmed household by accident" with scenarios {
  with_server(() => {
    scene = Scene("moderate", lead: 3h)
    ann = scene.add_resident("Ann", 10)
    (bob, cy, di) = (scene.add_home("Bob", 30), scene.add_home("Cy", 50), scene.add_home("Di", 60))
    for home in [ann.home, bob, cy] { expect scene.ring(home, "spoke") == "confirmed" }

    path = "/households/{ann.home}"
    for sender in [ann.client, scene.olive] {
      refusal = sender.put(path, details("Ann", 110))
      expect refusal_in(refusal) == "409 households_dropped"
      expect refusal.text_at("message").contains(" 1 ")
    }

    expect sign_up("bo").put(path, details("Ann", 110)).status() == 404
    expect ann.look().text_at("status") == "confirmed" and ann.look().json_at("km") == "10.0"

    expect ann.client.put(path, details("Ann", 20)).status() == 200
    expect ann.client.put("{path}?drop_told=true", details("Ann", 110)).status() == 200
    expect scene.lists() == "confirmed: Bob Cy; waiting: Di"
    expect ann.client.put(path, details("Ann", 120)).status() == 200

    moved = scene.olive.put("/households/{bob}?abandon_untold=true", details("Bob", 110))
    expect moved.status() == 200 and scene.olive.delete("/households/{cy}").status() == 204
    expect refusal_in(scene.olive.put("/households/{di}?drop_told=true", details("Di", 110)))
      == "409 households_untold"
    expect scene.lists() == "waiting: Di"
  })
}

test "a mistyped stretch can't drop a confirmed household by accident" with scenarios {
  with_server(() => {
    scene = Scene("moderate", lead: 3h)
    expect scene.ring(scene.add_home("Ann", 10), "spoke") == "confirmed"
    major = forecast("major", scene.start, from_km: 20)
    for body in [major, forecast("moderate", scene.start, from_km: 20)] {
      expect refusal_in(scene.olive.put(scene.warning, body)) == "409 households_dropped"
    }

    expect scene.olive.get(scene.warning).int_at("bulletin") == 1

    (bob, on_purpose) = (scene.add_home("Bob", 15), "{scene.warning}?drop_told=true")
    for path in [scene.warning, on_purpose] {
      expect refusal_in(scene.olive.put(path, major)) == "409 households_untold"
    }

    for home in [bob, scene.add_home("Cy", 20)] { expect scene.ring(home, "spoke") == "confirmed" }
    expect scene.olive.put(scene.warning, major).text_at("message").contains(" 2 ")
    expect scene.olive.put(on_purpose, major).int_at("bulletin") == 2
    expect scene.lists() == "waiting: Cy"
  })
}

type Untold = untried | being_rung | being_visited | promised | bad_number | no_phone | reopened

// This goes by the board alone, and not by the rule for what's refused.
test "however a home is untold, no edit or deletion takes it off the board unasked" with scenarios {
  how = each(Untold.all)
  with_server(() => {
    (scene, ann) = (Scene(), sign_up("ann"))
    has_phone = how is not :no_phone
    id = ann.post("/rivers/{scene.river}/households", details("Ann", 10, has_phone)).text_at("id")
    match how {
      :untried | :no_phone => {}
      :being_rung => expect scene.take_on(scene.vic, id).status() == 200
      :being_visited => expect scene.take_on(scene.vic, id, "visit").status() == 200
      :promised => expect scene.promise(scene.add_home("Ned", 500), [id]).status() == 201
      :bad_number => expect scene.ring(id, "bad_number") == "visit"
      :reopened => {
        expect scene.ring(id, "spoke") == "confirmed"
        expect scene.revise("major").status() == 200
      }
    }

    lists = scene.lists()
    expect lists.ends_with(": Ann") and not lists.contains("confirmed")
    for sender in [ann, scene.olive] {
      for query in ["", "?abandon_untold=false", "?abandon_untold="] {
        for km in [0, 100, 101, 600, 601] {
          _ = sender.put("/households/{id}{query}", details("Ann", km, has_phone))
          expect scene.lists() == lists
        }

        _ = sender.delete("/households/{id}{query}")
        expect scene.lists() == lists
      }
    }
  })
}

type Standing = untold | told | told_by_neighbor | told_before_a_fall | told_before_a_rise

// This goes by the board alone, too.
test "told or not, no edit or revision takes a home off the board unasked" with scenarios {
  (standing, km) = (each(Standing.all), each(0, 50, 100))
  with_server(() => {
    scene = Scene("moderate")
    (ann, ned) = (scene.add_resident("Ann", km), scene.add_home("Ned", 500))
    if standing is :told_by_neighbor {
      expect scene.promise(ned, [ann.home]).status() == 201
      expect scene.kept(ned, ann.home).status() == 200
    } else if standing is not :untold {
      expect scene.ring(ann.home, "spoke") == "confirmed"
    }

    if standing is :told_before_a_fall { expect scene.revise_latest("minor").status() == 200 }
    if standing is :told_before_a_rise { expect scene.revise("major").status() == 200 }

    for query in ["", "?drop_told=false&abandon_untold=false", "?drop_told=", "?tell_again=true"] {
      for sender in [ann.client, scene.olive] {
        for typed in [101, 600, km] {
          _ = sender.put("/households/{ann.home}{query}", details("Ann", typed))
          expect scene.lists().ends_with(": Ann")
        }
      }

      for (from_km, to_km) in [(1, 100), (0, 99), (51, 100), (0, 49), (200, 300), (0, 100)] {
        _ = scene.olive.put(
          "{scene.warning}{query}",
          forecast("major", scene.start, to_km, from_km),
        )
        expect scene.lists().ends_with(": Ann")
      }
    }
  })
}

test "ending a warning records who was left untold, and the next one starts afresh" with scenarios {
  with_server(() => {
    scene = Scene()
    (a, b) = (scene.add_home("A", 20), scene.add_home("B", 30))
    _ = scene.ring(a, "spoke")
    expect scene.vic.post("{scene.warning}/end?abandon_untold=true", "").status() == 403
    expect scene.olive.post("{scene.warning}/end", "").text_at("error") == "households_untold"
    expect scene.olive.post("{scene.warning}/end?abandon_untold=true", "").status() == 200

    for reply in [
      scene.take_on(scene.vic, b),
      scene.revise("major"),
      scene.vic.get("{scene.path(a)}/history"),
    ] {
      expect reply.text_at("error") == "ended"
    }

    expect scene.olive.get("{scene.path(a)}/history").int_at("history.size") == 2
    expect scene.vic.get("/warnings").int_at("warnings.size") == 0

    path = "/rivers/{scene.river}/warnings"
    id = scene.olive.post(path, forecast("minor", scene.start)).text_at("id")
    expect Scene { ..scene, warning: "/warnings/{id}" }.lists() == "waiting: A B"
    expect scene.olive.get(path).json_at("warnings.1.left_untold") == "[\"{b}\"]"
  })
}

// ## Slips in a revision

test "an officer who works from an old bulletin can't undo a rise" with scenarios {
  with_server(() => {
    scene = Scene("moderate", lead: 3h)
    expect scene.revise("major").int_at("bulletin") == 2
    for (query, level) in [
      ("", "moderate"),
      ("revises=1", "moderate"),
      ("revises=1", "major"),
      ("revises=3", "major"),
    ] {
      refusal = scene.revise_with(query, level)
      expect refusal_in(refusal) == "409 stale_revision"
      expect refusal.text_at("message").contains("2") and refusal.contains("major")
    }

    for query in ["revises=two", "revises="] {
      expect scene.revise_with(query, "major").status() == 400
    }

    expect scene.latest() == (2, "major")
    expect scene.revise("major").int_at("bulletin") == 3
    expect scene.revise_with("revises=3", "moderate").int_at("bulletin") == 4

    officers = [scene, Scene { ..scene, olive: log_in("admin") }]
    replies = simulate(only: [], () => {
      tasks.map_index(2, i => officers[i].revise_with("revises=4", "moderate"))
    })

    expect replies.count(reply => reply.status() == 200) == 1
    expect replies.any(reply => reply.status() == 409 and reply.contains("stale_revision"))
    expect scene.latest() == (5, "moderate")
  })
}

// This goes by the warning alone, and not by the rule for what's refused.
test "whatever else is sent, a level only falls if the officer names the latest bulletin"
    with scenarios {
  flags = each("", "&tell_again=true", "&abandon_untold=true&drop_told=true")
  with_server(() => {
    scene = Scene()
    for height, was in level_names {
      for level in level_names[..height] {
        latest = scene.revise(was).int_at("bulletin")
        for number in [Int.min_value(), -1, 0, 1, latest - 1, latest + 1, Int.max_value()] {
          for query in ["", "revises={number}", "revises={latest}&revises={number}"] {
            _ = scene.revise_with("{query}{flags}", level)
            expect scene.latest() == (latest, was)
          }
        }

        expect scene.revise_with("revises={latest}{flags}", level).status() == 200
        expect scene.latest() == (latest + 1, level)
      }
    }
  })
}

test "a stale revision is refused as stale, even if it also drops homes" with scenarios {
  is_told = each(false, true)
  with_server(() => {
    scene = Scene("moderate")
    home = scene.add_home("Ann", 90)
    if is_told { expect scene.ring(home, "spoke") == "confirmed" }
    for (query, level) in [("", "minor"), ("?revises=2", "major")] {
      reply = scene.olive.put("{scene.warning}{query}", forecast(level, scene.start, to_km: 50))
      expect refusal_in(reply) == "409 stale_revision"
    }
  })
}

test "a misspelled flag on a revision is refused, and other routes ignore one" with scenarios {
  with_server(() => {
    scene = Scene("moderate", lead: 3h)
    ann = scene.add_home("Ann", 10)
    expect scene.ring(ann, "spoke") == "confirmed"
    for (query, name) in [
      ("tell-again=true", "tell-again"),
      ("tellagain=true", "tellagain"),
      ("Tell_Again=true", "Tell_Again"),
      ("tell_again=true&abandon=true", "abandon"),
    ] {
      refusal = scene.revise_with(query, "moderate")
      expect refusal.status() == 400 and refusal.text_at("message").starts_with("{name}:")
    }

    expect scene.latest() == (1, "moderate") and scene.lists() == "confirmed: Ann"
    all_four = "tell_again=true&revises=1&drop_told=true&abandon_untold=true"
    expect scene.revise_with(all_four, "moderate").status() == 200
    expect scene.lists() == "waiting: Ann"

    expect scene.vic.get("{scene.warning}/board?x=1").status() == 200
    expect scene.olive.put("/households/{ann}?revises=x", details("Ann", 11)).status() == 200
    others = "?abandon_untold=true&drop_told=x&x=1"
    expect scene.olive.delete("/households/{ann}{others}").status() == 204
    expect scene.olive.post("{scene.warning}/end{others}", "").status() == 200
  })
}

// Returns `text` with each byte in turn left out, doubled, capitalized, escaped or replaced.
fn typos_of(text: Str) -> List<Text> {
  var typos = List<Text>()
  for i in 0..text.size {
    byte = text[i..i + 1]
    escaped = "%{Int(text[i]).hex(2)}"
    for typed in ["", "{byte}{byte}", byte.upper_ascii(), escaped, "-", "+", "&", ";", "?", "%ff"] {
      typos.push("{text[..i]}{typed}{text[i + 1..]}")
    }
  }

  typos
}

// This goes by what happens to the home, and not by the list of names.
test "however tell_again is mistyped, a revision either reopens the calls or is refused"
    with scenarios {
  set_time_limit(5m)
  others = each("", "drop_told=true&", "abandon_untold=true;", "&")
  with_server(() => {
    scene = Scene()
    ann = scene.add_home("Ann", 10)
    for typo in typos_of("tell_again=true") + ["=true", "true", "tell_again", "tell_again[]=true"] {
      before = scene.latest()
      expect scene.report(scene.vic, ann, "rang_in", before.0).text_at("status") == "confirmed"
      status = scene.revise_with("{others}{typo}", "minor").status()
      outcome = "{status} {scene.latest().0 - before.0} {scene.lists()}"
      expect (typo, outcome) is (_, "200 1 waiting: Ann" | "400 0 confirmed: Ann")
    }
  })
}

// ## Runs

// A moderate warning, with the water at km 0 now, and three volunteers. Only Flo has a phone.
type Valley { scene: Scene, wes: TestClient, xan: TestClient, homes: Map<Text, Text> }

fn Valley.new() -> Valley {
  (wes, xan) = (appoint("wes", "volunteer"), appoint("xan", "volunteer"))
  scene = Scene("moderate", lead: 0s)
  places: List<(Text, Int)> = [
    ("Al", 5),
    ("Bea", 20),
    ("Cy", 30),
    ("Di", 40),
    ("Ed", 50),
    ("Flo", 25),
  ]
  homes = Map.of(places, ((name, km)) => (name, scene.add_home(name, km, name == "Flo")))
  Valley { scene, wes, xan, homes }
}

test "a volunteer who sets out is given the visits with the least time that aren't cut off"
    with scenarios {
  with_server(() => {
    Valley { scene, wes, xan, homes } = Valley()
    run = scene.set_out(scene.vic)
    expect run.status() == 201 and stops_in(run) == "Bea to_do, Cy to_do, Di to_do"
    expect run.text_at("name") == "vic" and run.text_at("phone") == "0491 570 110"
    expect scene.minute(run, "due") == 60
    expect run.json_at("overdue") == "false" and run.json_at("at_risk") == "false"
    for name in ["Bea", "Cy", "Di"] {
      card = scene.vic.get(scene.path(homes[name]))
      expect card.text_at("claimed.purpose") == "visit"
      expect card.json_at("claimed.until") == run.json_at("due")
      expect scene.last_event(homes[name]) == ("claimed_to_visit", run.text_at("volunteer"))
    }

    expect scene.lists() == "in_progress: Bea Cy Di; waiting: Flo; visit: Al Ed"
    expect scene.vic.get(scene.path(homes["Al"])).json_at("cut_off") == "true"

    again = scene.set_out(scene.vic)
    expect again.status() == 409 and again.text_at("error") == "already_out"
    expect stops_in(scene.set_out(wes)) == "Ed to_do"
    expect scene.set_out(xan).status() == 204
    expect scene.runs().int_at("runs.size") == 2 and scene.counts() == (2, 0)
  })
}

test "a run keeps to the volunteer's stretch and skips others' claims, and a bad request starts none"
    with scenarios {
  with_server(() => {
    Valley { scene, wes, xan, homes } = Valley()
    expect scene.take_on(wes, homes["Cy"]).status() == 200
    stretch = `,"from_km":30,"to_km":40,"max_stops":2`
    expect stops_in(scene.set_out(scene.vic, stretch)) == "Di to_do"

    path = "{scene.warning}/runs"
    for body in [`{}`, `{"phone":"ask Bob"}`] { expect xan.post(path, body).status() == 400 }
    for more in [
      `,"minutes":9`,
      `,"minutes":121`,
      `,"max_stops":0`,
      `,"max_stops":11`,
      `,"from_km":50,"to_km":40`,
    ] {
      expect scene.set_out(xan, more).status() == 400
    }

    ann = sign_up("ann")
    expect scene.set_out(ann).status() == 403 and ann.get(path).status() == 403
    expect xan.get(path).int_at("runs.size") == 1

    // Wes's own call is no reason to skip Cy.
    own = scene.set_out(wes, `,"from_km":30,"to_km":30,"minutes":10`)
    expect stops_in(own) == "Cy to_do" and scene.minute(own, "stops.0.claimed.until") == 10
  })
}

test "a run goes by time and then by km, whichever way the water moves" with scenarios {
  with_server(() => {
    scene = Scene()
    for km in [90, 70, 10, 80, 20] { _ = scene.add_home("H{km}", km, has_phone: false) }
    points = [(0, 9h), (60, 3h), (100, 3h)].map(((km, lead)) => {
      json.object().put("km", km).put("at", scene.start + lead).finish()
    })

    body = "\{\"level\":\"minor\",\"arrivals\":[{points.join(",")}]}"
    expect scene.olive.put(scene.warning, body).status() == 200
    expect names_in(scene.set_out(scene.vic, `,"max_stops":4`), "stops") == "H70 H80 H90 H20"
  })
}

test "a call that rings out can't be reported as nobody home, and keeps no driver away"
    with scenarios {
  with_server(() => {
    scene = Scene("moderate", lead: 0s)
    (wes, al) = (scene.val, scene.add_home("Al", 14))
    expect scene.take_on(wes, al).status() == 200
    refusal = scene.report(wes, al, "nobody_home")
    expect refusal_in(refusal) == "409 not_a_visit"
    expect refusal.text_at("message").contains("no_answer")
    expect wes.get(scene.path(al)).text_at("claimed.volunteer") == scene.member_id("val")
    expect wes.get("{scene.path(al)}/history").int_at("history.size") == 1
    expect refusal_in(scene.report(scene.vic, al, "nobody_home")) == "409 not_your_claim"

    wait(each(0m, 11m))
    expect refusal_in(scene.report(wes, al, "nobody_home")) == "409 not_a_visit"
    expect scene.report(wes, al, "no_answer").status() == 200

    wait(scene.water_at(0) + 25m - Clock.now())
    expect stops_in(scene.set_out(scene.vic)) == "Al to_do"
    expect scene.report(scene.vic, al, "nobody_home").status() == 200
    expect stops_in(scene.runs(), "runs.0.") == "Al visited"
    expect scene.set_out(wes).status() == 204
  })
}

type Meanwhile = nothing | missed_call | bad_number | rise | rang_in | told_by_neighbor

test "nobody is sent back for an hour to a home that was empty, unless it has been told since"
    with scenarios {
  meanwhile = each(Meanwhile.all)
  with_server(() => {
    scene = Scene()
    (home, ned) = (scene.add_home("A", 50, has_phone: false), scene.add_home("Ned", 500))
    expect scene.take_on(scene.vic, home, "visit").status() == 200
    expect scene.report(scene.vic, home, "nobody_home").text_at("status") == "visit"
    match meanwhile {
      :nothing | :rise => {}
      :missed_call => _ = scene.ring(home, "no_answer")
      :bad_number => _ = scene.ring(home, "bad_number")
      :rang_in => expect scene.report(scene.vic, home, "rang_in").status() == 200
      :told_by_neighbor =>
        expect scene.promise(ned, [home]).status() == 201 and scene.kept(ned, home).status() == 200
    }

    is_told = meanwhile is :rang_in | :told_by_neighbor
    if is_told or meanwhile is :rise { expect scene.revise("major").status() == 200 }
    if not is_told {
      wait(59m)
      expect scene.set_out(scene.val).status() == 204
      wait(1m)
    }

    expect stops_in(scene.set_out(scene.val)) == "A to_do"
  })
}

test "a stop is visited after the volunteer's own attempt, and the run outlasts its stops"
    with scenarios {
  with_server(() => {
    Valley { scene, wes, xan, homes } = Valley()
    expect scene.set_out(scene.vic).status() == 201
    wait(20m)
    expect scene.report(scene.vic, homes["Bea"], "spoke").status() == 200
    expect scene.report(wes, homes["Di"], "rang_in").status() == 200
    expect stops_in(scene.runs(), "runs.0.") == "Bea visited, Cy to_do, Di dropped"

    wait(20m)
    expect scene.report(scene.vic, homes["Cy"], "nobody_home").status() == 200
    expect stops_in(scene.runs(), "runs.0.") == "Bea visited, Cy visited, Di dropped"
    expect scene.minute(scene.runs(), "runs.0.due") == 60

    wait(10m)
    expect stops_in(scene.set_out(wes)) == "Ed to_do"
    wait(50m)
    expect stops_in(scene.set_out(xan)) == "Flo to_do, Cy to_do"
    expect stops_in(scene.runs(), "runs.0.") == "Bea visited, Cy visited, Di dropped"
  })
}

type ClaimEnd = own_rang_in | late_attempt | released | taken_back | rung | promise_kept

test "a stop whose claim ends in any other way is dropped, and a rise changes neither"
    with scenarios {
  ending = each(ClaimEnd.all)
  with_server(() => {
    scene = Scene()
    (home, ned) = (scene.add_home("A", 50, has_phone: false), scene.add_home("Ned", 500))
    expect scene.set_out(scene.vic).status() == 201
    reply = match ending {
      :own_rang_in => scene.report(scene.vic, home, "rang_in")
      :late_attempt => {
        wait(61m)
        scene.report(scene.vic, home, "spoke")
      }
      :released => scene.vic.delete("{scene.path(home)}/claim")
      :taken_back => scene.olive.delete("{scene.path(home)}/claim")
      :rung => {
        expect scene.take_on(scene.vic, home, "phone").status() == 200
        scene.report(scene.vic, home, "no_answer")
      }
      :promise_kept => {
        expect scene.promise(ned, [home]).status() == 201
        scene.kept(ned, home)
      }
    }

    expect reply.status() == 200
    stops = if ending is :own_rang_in | :late_attempt { "A visited" } else { "A dropped" }
    expect stops_in(scene.runs(), "runs.0.") == stops
    expect scene.revise("major").status() == 200
    expect stops_in(scene.runs(), "runs.0.") == stops
  })
}

test "an overdue run lets its homes go, and a check-in takes back those that nobody else has"
    with scenarios {
  with_server(() => {
    Valley { scene, wes, xan: _, homes } = Valley()
    id = scene.set_out(scene.vic).text_at("id")
    wait(59m)
    expect scene.counts() == (1, 0) and scene.lists().starts_with("in_progress: Bea Cy Di;")
    wait(1m)
    expect scene.runs().json_at("runs.0.overdue") == "true" and scene.counts() == (1, 1)
    expect scene.lists() == "waiting: Flo; visit: Al Bea Cy Di Ed"
    expect stops_in(scene.set_out(wes, `,"max_stops":1`)) == "Bea to_do"
    expect scene.check_in(wes, id).status() == 403
    expect names_in(scene.runs(), "runs") == "vic wes"

    wait(10m)
    run = scene.check_in(scene.olive, id)
    expect run.status() == 200 and stops_in(run) == "Bea dropped, Cy to_do, Di to_do"
    expect scene.minute(run, "due") == 130 and run.json_at("overdue") == "false"
    expect run.text_at("stops.0.claimed.volunteer") == scene.member_id("wes")
    expect scene.minute(run, "stops.0.claimed.until") == 120
    for i in 1..3 {
      expect run.text_at("stops.{i}.claimed.volunteer") == scene.member_id("vic")
      expect run.json_at("stops.{i}.claimed.until") == run.json_at("due")
    }

    expect scene.last_event(homes["Cy"]) == ("renewed", scene.member_id("olive"))
    expect names_in(scene.runs(), "runs") == "wes vic" and scene.counts() == (2, 0)
  })
}

test "a sooner arrival puts a run at risk, and coming back frees its homes" with scenarios {
  with_server(() => {
    Valley { scene, wes: _, xan: _, homes } = Valley()
    id = scene.set_out(scene.vic).text_at("id")
    wait(10m)
    expect scene.revise("moderate", sooner: 90m).int_at("bulletin") == 2
    runs = scene.runs()
    expect stops_in(runs, "runs.0.") == "Bea to_do, Cy to_do, Di to_do"
    expect runs.json_at("runs.0.stops.0.cut_off") == "true"
    expect runs.json_at("runs.0.at_risk") == "true" and scene.minute(runs, "runs.0.due") == 60

    expect scene.back(scene.vic, id).status() == 204
    expect scene.lists() == "visit: Al Bea Flo Cy Di Ed"
    expect not scene.vic.get("{scene.warning}/board").contains("claimed")
    expect scene.last_event(homes["Di"]) == ("released", scene.member_id("vic"))
    expect scene.runs().int_at("runs.size") == 0 and scene.counts() == (0, 0)
    expect scene.check_in(scene.vic, id).status() == 404
    expect scene.back(scene.vic, id).status() == 404

    // The old id doesn't stand for his next run either.
    expect scene.set_out(scene.vic).status() == 201 and scene.back(scene.vic, id).status() == 404
  })
}

type Absence = moved_away | stretch_cut | told_for_now

test "a home that's off a run for a while is to do again, or is free if the run has ended"
    with scenarios {
  (absence, is_back) = (each(Absence.all), each(false, true))
  with_server(() => {
    scene = Scene(lead: 5h)
    home = scene.add_home("A", 50, has_phone: false)
    expect scene.report(scene.vic, home, "rang_in").text_at("status") == "confirmed"
    expect scene.revise("minor", sooner: 2h).status() == 200
    id = scene.set_out(scene.vic).text_at("id")

    (path, on_purpose) = ("/households/{home}", "?abandon_untold=true")
    away = match absence {
      :moved_away => scene.olive.put("{path}{on_purpose}", details("A", 200, false))
      :stretch_cut =>
        scene.olive.put("{scene.warning}{on_purpose}", forecast("minor", scene.start, 9))
      :told_for_now => scene.revise("minor")
    }

    expect away.status() == 200
    expect stops_in(scene.check_in(scene.vic, id))
      == if absence is :told_for_now { "A dropped" } else { "" }
    if is_back {
      expect scene.back(scene.olive, id).status() == 204
      expect scene.last_event(home) == ("released", scene.member_id("olive"))
    }

    expect scene.olive.put(path, details("A", 50, false)).status() == 200
    expect scene.revise("minor", sooner: 2h).status() == 200
    if not is_back {
      expect stops_in(scene.runs(), "runs.0.") == "A to_do" and scene.lists() == "in_progress: A"
      wait(60m)
    }

    expect scene.lists() == "visit: A"
  })
}

test "coming back leaves phone claims, others' claims and other warnings alone" with scenarios {
  with_server(() => {
    Valley { scene, wes, xan: _, homes } = Valley()
    river = add_river(scene.olive, "Bulloo")
    issued = scene.olive.post("/rivers/{river}/warnings", forecast("minor", scene.start))
    other = Scene { ..scene, river, warning: "/warnings/{issued.text_at("id")}" }
    _ = other.add_home("X", 50, has_phone: false)
    id = scene.set_out(scene.vic).text_at("id")
    expect other.set_out(scene.vic).status() == 201 and scene.set_out(wes).status() == 201
    expect scene.take_on(scene.vic, homes["Flo"]).status() == 200

    expect other.back(scene.vic, id).status() == 404 and scene.back(scene.vic, id).status() == 204
    expect scene.lists() == "in_progress: Flo Ed; visit: Al Bea Cy Di"
    expect other.lists() == "in_progress: X" and other.counts() == (1, 0)
  })
}

test "a run outlasts a rise and its volunteer's role, and holds the warning open" with scenarios {
  with_server(() => {
    (scene, ann) = (Scene(), sign_up("ann"))
    home = scene.add_home("A", 50, has_phone: false)
    id = scene.set_out(scene.vic).text_at("id")
    expect scene.revise("major").status() == 200
    expect scene.report(scene.vic, home, "spoke", 2).text_at("status") == "confirmed"
    expect set_role(scene.olive, scene.member_id("vic"), "resident") == 204
    for sender in [scene.vic, scene.val, ann] {
      expect scene.check_in(sender, id).status() == 403 and scene.back(sender, id).status() == 403
    }

    expect scene.olive.post("{scene.warning}/end", "").text_at("error") == "volunteers_out"
    expect scene.counts() == (1, 0) and scene.back(scene.olive, id).status() == 204
    expect scene.olive.post("{scene.warning}/end", "").status() == 200
  })
}

test "a warning that ends as a volunteer sets out never leaves them on the road" with scenarios {
  with_server(() => {
    scene = Scene()
    _ = scene.add_home("A", 50, has_phone: false)
    statuses = simulate(only: [], () => tasks.map_index(2, i => {
      if i == 0 {
        scene.set_out(scene.vic).status()
      } else {
        scene.olive.post("{scene.warning}/end?abandon_untold=true", "").status()
      }
    }))

    expect statuses == [201, 409] or statuses == [409, 200]
  })
}

test "a visit claimed by hand starts a run, which outlasts the home's call and the driver's account"
    with scenarios {
  with_server(() => {
    Valley { scene, wes, xan: _, homes } = Valley()
    expect scene.take_on(scene.vic, homes["Al"], "visit").status() == 200
    runs = scene.runs()
    expect stops_in(runs, "runs.0.") == "Al to_do" and not runs.contains(`"phone":`)
    expect runs.json_at("runs.0.at_risk") == "true" and scene.minute(runs, "runs.0.due") == 120

    expect scene.report(wes, homes["Al"], "rang_in").status() == 200
    expect scene.risk() == ("Al dropped", true)

    expect scene.vic.delete("/me").status() == 204
    kill()
    start([])
    wait(120m)
    expect names_in(scene.runs(), "runs") == "vic"
    expect scene.runs().json_at("runs.0.overdue") == "true"
    for query in ["", "?abandon_untold=true"] {
      refusal = scene.olive.post("{scene.warning}/end{query}", "")
      expect refusal.status() == 409 and refusal.text_at("error") == "volunteers_out"
    }

    expect scene.back(scene.olive, runs.text_at("runs.0.id")).status() == 204
    expect scene.olive.post("{scene.warning}/end?abandon_untold=true", "").status() == 200
  })
}

test "a claim by hand counts as a check-in, and only a claim gets past a corrected km"
    with scenarios {
  with_server(() => {
    Valley { scene, wes: _, xan: _, homes } = Valley()
    (id, cy) = (scene.set_out(scene.vic).text_at("id"), homes["Cy"])
    wait(10m)
    expect scene.take_on(scene.vic, homes["Ed"], "visit").status() == 200
    runs = scene.runs()
    expect scene.minute(runs, "runs.0.due") == 70
    for i in 0..4 {
      expect runs.json_at("runs.0.stops.{i}.claimed.until") == runs.json_at("runs.0.due")
    }

    expect scene.last_event(cy).0 == "renewed"
    expect scene.vic.get("{scene.path(homes["Ed"])}/history").int_at("history.size") == 1

    expect scene.olive.put("/households/{cy}", details("Cy", 31, false)).status() == 200
    expect scene.check_in(scene.vic, id).status() == 200
    expect scene.take_on(scene.vic, homes["Ed"], "visit").status() == 200
    refusal = scene.report(scene.vic, cy, "spoke")
    expect refusal.status() == 409 and refusal.text_at("error") == "km_corrected"
    expect scene.take_on(scene.vic, cy, "visit").status() == 200
    expect scene.report(scene.vic, cy, "spoke").text_at("status") == "confirmed"

    expect scene.olive.delete("/households/{homes["Di"]}?abandon_untold=true").status() == 204
    expect stops_in(scene.runs(), "runs.0.") == "Bea to_do, Cy visited, Ed to_do"
  })
}

test "an overdue driver is at risk until they check in, though someone else takes their stop"
    with scenarios {
  with_server(() => {
    scene = Scene("moderate", lead: 0s)
    body = details("Al", 6).replace(`"km":6`, `"km":6.5`)
    al = scene.olive.post("/rivers/{scene.river}/households", body).text_at("id")
    id = scene.set_out(scene.vic, `,"minutes":10`).text_at("id")
    wait(10m)
    expect scene.counts() == (1, 1) and scene.risk() == ("Al to_do", true)

    expect scene.next(scene.val).text_at("id") == al and scene.risk() == ("Al dropped", true)
    expect scene.report(scene.val, al, "spoke").status() == 200
    expect scene.risk() == ("Al dropped", true) and scene.lists() == "confirmed: Al"
    kill()
    start([])
    expect scene.risk() == ("Al dropped", true)

    expect scene.check_in(scene.olive, id).json_at("at_risk") == "false"
    expect scene.counts() == (1, 0) and scene.risk() == ("Al dropped", false)
  })
}

test "a home that rings in puts its driver at risk once it's cut off, unless they've checked in"
    with scenarios {
  checks_in = each(false, true)
  with_server(() => {
    scene = Scene("moderate", lead: 0s)
    al = scene.add_home("Al", 10)
    id = scene.set_out(scene.vic).text_at("id")
    wait(5m)
    expect scene.report(scene.val, al, "rang_in").status() == 200
    expect scene.risk() == ("Al dropped", false)
    wait(5m)
    if checks_in { expect scene.check_in(scene.vic, id).status() == 200 }
    wait(21m)
    expect scene.risk() == ("Al dropped", not checks_in)
  })
}

test "a driver who's bound for a cut-off home is at risk, unless they end the claim themselves"
    with scenarios {
  ending = each("taken back", "rang_in", "released", "nobody_home")
  with_server(() => {
    scene = Scene("moderate", lead: 0s)
    al = scene.add_home("Al", 2)
    expect scene.take_on(scene.vic, al, "visit").status() == 200
    expect scene.risk() == ("Al to_do", true)
    (reply, stop, at_risk) = match ending {
      "taken back" => (scene.olive.delete("{scene.path(al)}/claim"), "dropped", true)
      "rang_in" => (scene.report(scene.val, al, "rang_in"), "dropped", true)
      "released" => (scene.vic.delete("{scene.path(al)}/claim"), "dropped", false)
      else => (scene.report(scene.vic, al, "nobody_home"), "visited", false)
    }

    expect reply.status() == 200 and scene.risk() == ("Al {stop}", at_risk)
  })
}

type Departure = set_out | by_hand | checked_in | told_at_check_in | unaffected_at_check_in
type Interruption = next | ring | visit | release | rang_in | promise_kept

// Leaves the driver overdue, and on the way to a home that's untold and cut off. Returns that home.
fn Scene.strand(self, driver: TestClient, departure: Departure) -> Text {
  al = @add_home("Al", 0)
  bulletin = @revise("minor").int_at("bulletin")
  expect @report(@val, al, "rang_in", bulletin).text_at("status") == "confirmed"
  sooner = @water_at(0) - Clock.now() - 45m
  expect @revise("minor", sooner).status() == 200
  left = if departure is :by_hand { @take_on(driver, al, "visit") } else { @set_out(driver) }
  expect left.status() is 200 | 201

  if departure is :told_at_check_in { expect @revise("minor").status() == 200 }
  if departure is :unaffected_at_check_in {
    expect @olive.put("/households/{al}?abandon_untold=true", details("Al", 200)).status() == 200
  }

  if departure is not :set_out | :by_hand {
    expect @check_in(driver, @runs().text_at("runs.0.id")).status() == 200
  }

  expect @olive.put("/households/{al}", details("Al", 0)).status() == 200
  expect @revise("minor", sooner).status() == 200
  wait(2h)
  al
}

fn Scene.interrupt(self, by: TestClient, home: Str, neighbor: Str, how: Interruption) -> Reply {
  (theirs, bulletin) = (Scene { ..self, vic: by }, by.get(@warning).int_at("bulletin"))
  match how {
    :next => @next(by)
    :ring => @take_on(by, home)
    :visit => @take_on(by, home, "visit")
    :release => by.delete("{@path(home)}/claim")
    :rang_in => @report(by, home, "rang_in", bulletin)
    :promise_kept => {
      expect theirs.promise(neighbor, [home], bulletin).status() == 201
      theirs.kept(neighbor, home, bulletin)
    }
  }
}

// The driver is an officer, as is Olive, so that either can release the claim.
test "however a stop is dropped, its run stays at risk unless the driver did it" with scenarios {
  set_time_limit(5m)
  (departure, how) = (each(Departure.all), each(Interruption.all))
  is_own = how is not :visit and each(false, true)
  with_server(() => {
    (scene, dee) = (Scene(lead: 5h), appoint("dee", "officer"))
    (ned, al) = (scene.add_home("Ned", 500), scene.strand(dee, departure))
    expect scene.risk() == ("Al to_do", true)

    expect scene.interrupt(if is_own { dee } else { scene.olive }, al, ned, how).status() == 200
    stop = if is_own and how is :rang_in { "Al visited" } else { "Al dropped" }
    expect scene.risk() == (stop, not is_own)

    // Once the claim has gone, what anyone does about the home changes nothing.
    for by in [scene.olive, dee] {
      for later in [Interruption.release, :ring, :rang_in] {
        _ = scene.interrupt(by, al, ned, later)
      }

      expect scene.risk() == (stop, not is_own)
    }

    expect scene.check_in(dee, scene.runs().text_at("runs.0.id")).json_at("at_risk") == "false"
  })
}

test "a stop that a bulletin confirms keeps its run at risk, until the driver checks in"
    with scenarios {
  with_server(() => {
    scene = Scene(lead: 5h)
    al = scene.strand(scene.vic, :set_out)
    expect scene.revise("minor").status() == 200
    wait(150m)
    expect scene.risk() == ("Al dropped", true)

    // He has now seen that Al is told, though he still has the claim.
    expect scene.check_in(scene.vic, scene.runs().text_at("runs.0.id")).status() == 200
    expect scene.risk() == ("Al dropped", false)
    expect scene.olive.delete("{scene.path(al)}/claim").status() == 200
    expect scene.risk() == ("Al dropped", false)
  })
}

test "a run has room for ten stops to do" with scenarios {
  with_server(() => {
    Valley { scene, wes: _, xan: _, homes } = Valley()
    last = List.filled_by(7, i => scene.add_home("{60 + i}", 60 + i, has_phone: false))[6]
    expect names_in(scene.set_out(scene.vic, `,"max_stops":10`), "stops")
      == "Bea Cy Di Ed 60 61 62 63 64 65"

    wait(10m)
    refusal = scene.take_on(scene.vic, last, "visit")
    expect refusal.status() == 409 and refusal.text_at("error") == "run_full"
    expect scene.lists().ends_with("visit: Al 66")
    expect scene.minute(scene.runs(), "runs.0.due") == 60

    expect scene.take_on(scene.vic, homes["Bea"], "visit").status() == 200
    expect scene.report(scene.vic, homes["Bea"], "spoke").status() == 200
    expect scene.take_on(scene.vic, last, "visit").status() == 200
    expect scene.take_on(scene.vic, homes["Bea"], "visit").text_at("error") == "already_confirmed"
  })
}

test "a check-in that races with another volunteer's setting out leaves each home with one of them"
    with scenarios {
  with_server(() => {
    Valley { scene, wes, xan: _, homes: _ } = Valley()
    id = scene.set_out(scene.vic).text_at("id")
    wait(60m)
    replies = simulate(only: [], () => tasks.map_index(2, i => {
      if i == 0 { scene.check_in(scene.vic, id) } else { scene.set_out(wes, `,"max_stops":1`) }
    }))

    stops = "{stops_in(replies[0])}; {stops_in(replies[1])}"
    expect stops == "Bea to_do, Cy to_do, Di to_do; Ed to_do"
      or stops == "Bea dropped, Cy to_do, Di to_do; Bea to_do"
  })
}

test "volunteers who set out at once get different homes, and one run each" with scenarios {
  with_server(() => {
    Valley { scene, wes, xan: _, homes: _ } = Valley()
    senders = [scene.vic, wes, scene.vic]
    statuses = simulate(only: [], () => {
      tasks.map_index(3, i => scene.set_out(senders[i], `,"max_stops":2`).status())
    })

    expect statuses.sorted() == [201, 201, 409]
    expect [0, 1].map(i => stops_in(scene.runs(), "runs.{i}.")).sorted().join(", ")
      == "Bea to_do, Cy to_do, Di to_do, Ed to_do"
  })
}

// ## A resident's own card

// Returns Vic's card for the home, with the warning's id added.
fn Scene.card_with_warning(self, home: Str) -> Text {
  card = @vic.get(@path(home)).body
  "{card.trim_suffix("}")},\"warning\":\"{@warning.trim_prefix("/warnings/")}\"}"
}

// A moderate warning, with the water at km 0 now. Bea has no phone, and Gus is off the stretch.
type Street { scene: Scene, bea: Resident, flo: Resident, gus: Resident }

fn Street.new() -> Street {
  (olive, vic) = (appoint("olive", "officer"), appoint("vic", "volunteer"))
  (river, start_at) = (add_river(olive), Clock.now() - 2h)
  body = forecast("moderate", start_at).replace("]}", `],"advice":"Move stock now"}`)
  id = olive.post("/rivers/{river}/warnings", body).text_at("id")
  scene = Scene { olive, vic, val: vic, river, warning: "/warnings/{id}", start: start_at }
  Street {
    bea: scene.add_resident("Bea", 20, has_phone: false),
    flo: scene.add_resident("Flo", 25),
    gus: scene.add_resident("Gus", 150),
    scene,
  }
}

test "a resident gets the volunteers' card for their home, with the warning's id" with scenarios {
  with_server(() => {
    Street { scene, flo, .. } = Street()
    card = flo.look()
    expect card.status() == 200 and "/warnings/{card.text_at("warning")}" == scene.warning
    expect card.int_at("bulletin") == 1 and card.text_at("level") == "moderate"
    expect card.text_at("advice") == "Move stock now" and scene.minute(card, "arrival") == 150
    expect card.json_at("cut_off") == "false" and card.text_at("status") == "waiting"
    expect card.body == scene.card_with_warning(flo.home)
  })
}

test "looking at a card doesn't tell the household, or change its turn" with scenarios {
  with_server(() => {
    Street { scene, flo, .. } = Street()
    for _ in 0..3 { expect flo.look().status() == 200 }
    expect scene.lists() == "waiting: Flo; visit: Bea"
    expect scene.vic.get("{scene.path(flo.home)}/history").int_at("history.size") == 0
    expect scene.next(scene.vic).text_at("id") == flo.home
  })
}

test "a resident's card follows their call, and a rise" with scenarios {
  with_server(() => {
    Street { scene, flo, .. } = Street()
    expect scene.take_on(scene.vic, flo.home).status() == 200
    expect flo.look().text_at("status") == "in_progress"
    expect scene.report(scene.vic, flo.home, "voicemail").status() == 200
    missed = flo.look()
    expect missed.text_at("status") == "waiting"
    expect missed.text_at("last_miss.outcome") == "voicemail"
    _ = scene.ring(flo.home, "spoke")
    expect flo.look().text_at("status") == "confirmed"

    expect scene.revise("major").status() == 200
    risen = flo.look()
    expect risen.int_at("bulletin") == 2 and risen.text_at("level") == "major"
    expect risen.text_at("status") == "waiting"
    expect risen.int_at("last_told.bulletin") == 1
    expect risen.text_at("last_told.level") == "moderate"
  })
}

test "a resident's card shows a visitor on the way, until the run is overdue" with scenarios {
  with_server(() => {
    Street { scene, bea, .. } = Street()
    expect bea.look().text_at("status") == "visit"
    expect bea.look().text_at("visit_reason") == "no_phone"
    expect scene.set_out(scene.vic).status() == 201
    awaited = bea.look()
    expect awaited.text_at("status") == "in_progress"
    expect awaited.text_at("claimed.purpose") == "visit"
    expect scene.minute(awaited, "claimed.until") == 60

    wait(scene.water_at(0) + 90m - Clock.now() + 1ms)  // A wait is rounded down to the ms.
    late = bea.look()
    expect late.text_at("status") == "visit" and late.text_at("visit_reason") == "water_close"
    expect late.json_at("cut_off") == "true" and not late.contains("claimed")
  })
}

test "a resident has a card just while an open warning affects their home" with scenarios {
  with_server(() => {
    Street { scene, flo, gus, .. } = Street()
    expect gus.look().status() == 204
    expect gus.client.put("/households/{gus.home}", details("Gus", 50)).status() == 200
    expect gus.look().status() == 200 and scene.minute(gus.look(), "arrival") == 300

    // This home's river has never had a warning.
    bulloo = Scene { ..scene, river: add_river(scene.olive, "Bulloo") }
    expect bulloo.add_resident("Hal", 50).look().status() == 204

    expect scene.olive.post("{scene.warning}/end?abandon_untold=true", "").status() == 200
    expect flo.look().status() == 204 and gus.look().status() == 204

    issued = scene.olive.post("/rivers/{scene.river}/warnings", forecast("minor", scene.start))
    card = flo.look()
    expect card.status() == 200 and card.text_at("warning") == issued.text_at("id")
    expect card.int_at("bulletin") == 1 and card.text_at("level") == "minor"
  })
}

test "only its resident or an officer looks up a home's card" with scenarios {
  with_server(() => {
    Street { scene, bea, flo, gus } = Street()
    unknown = bea.client.get("/households/nobody")
    for other in [bea.client, scene.vic] {
      for home in [flo.home, gus.home, "nobody"] {
        refusal = look_up(other, home)
        expect refusal.status() == 404 and refusal.body == unknown.body
      }
    }

    expect look_up(anonymous(), flo.home).status() == 401
    expect look_up(scene.olive, flo.home).status() == 200
    expect look_up(scene.olive, gus.home).status() == 204
    expect flo.client.get(scene.path(flo.home)).status() == 403
  })
}

test "a resident's card has no neighbor but their own homes, unless they're a volunteer"
    with scenarios {
  with_server(() => {
    Street { scene, bea, flo, gus } = Street()
    path = "/rivers/{scene.river}/households"
    hut = flo.client.post(path, details("Hut", 30, has_phone: false)).text_at("id")
    shed = flo.client.post(path, details("Shed", 35)).text_at("id")
    for home in [bea.home, hut, scene.add_home("Ivy", 40, has_phone: false)] {
      expect set_helpers(scene.olive, home, [flo.home]) == 200
    }

    expect set_helpers(scene.olive, flo.home, [gus.home, shed]) == 200
    expect scene.promise(gus.home, [flo.home]).status() == 201
    own = flo.look()
    expect names_in(own, "can_tell") == "Hut" and names_in(own, "helpers") == "Shed"
    expect own.text_at("status") == "in_progress" and own.text_at("promise.neighbor") == gus.home
    expect names_in(bea.look(), "helpers") == ""

    whole = look_up(scene.olive, flo.home)
    expect whole.int_at("can_tell.size") == 3 and names_in(whole, "helpers") == "Gus Shed"
    expect whole.body == scene.card_with_warning(flo.home)
    expect set_role(scene.olive, scene.member_id("flo"), "volunteer") == 204
    expect flo.look().body == whole.body
    expect set_role(scene.olive, scene.member_id("flo"), "resident") == 204
    expect flo.look().body == own.body
  })
}

// ## Failures

// This runs many times, each with a different fault: a crash, a power loss, a full disk or a failed
// sync, at each write in turn.
test "whatever fails, an acknowledged report is kept, and a retry doesn't count it twice"
    with scenarios {
  with_server(() => {
    scene = Scene()
    (homes, outcomes) = ([scene.add_home("A", 20), scene.add_home("B", 30)], ["spoke", "voicemail"])
    for home in homes { expect scene.take_on(scene.vic, home).status() == 200 }
    senders = homes.map(home => scene.vic.with_header("idempotency-key", home))
    replies =
      simulate(() => tasks.map_index(2, i => scene.report(senders[i], homes[i], outcomes[i])))
    if replies[0].end is :status(200) { expect scene.lists().starts_with("confirmed: A;") }
    if replies[1].end is :status(200) {
      expect scene.vic.get(scene.path(homes[1])).contains("voicemail")
    }

    for i in 0..2 {
      expect scene.report(senders[i], homes[i], outcomes[i]).status() == 200
    }

    expect scene.lists() == "confirmed: A; waiting: B"
    expect scene.vic.get(scene.path(homes[1])).int_at("last_miss.in_a_row") == 1
  })
}

test "whatever fails, a run and its claims are saved together, and a retry gets the same run"
    with scenarios {
  with_server(() => {
    scene = Scene()
    for km in [20, 30] { _ = scene.add_home("H{km}", km, has_phone: false) }
    sender = scene.vic.with_header("idempotency-key", "out")
    reply = simulate(() => scene.set_out(sender))
    is_out = scene.counts() == (1, 0)
    if reply.end is :status(201) { expect is_out }
    expect scene.lists() == if is_out { "in_progress: H20 H30" } else { "visit: H20 H30" }

    expect stops_in(scene.set_out(sender)) == "H20 to_do, H30 to_do" and scene.counts() == (1, 0)
  })
}

test "a volunteer who sets out as they close their account is either refused or shown as out"
    with scenarios {
  with_server(() => {
    scene = Scene()
    _ = scene.add_home("A", 20, has_phone: false)
    statuses = simulate(only: [], () => tasks.map_index(2, i => {
      if i == 0 { scene.vic.delete("/me").status() } else { scene.set_out(scene.vic).status() }
    }))

    expect statuses == [204, 201] or statuses == [204, 401]
    expect names_in(scene.runs(), "runs") == if statuses[1] == 201 { "vic" } else { "" }
  })
}

test "a report that races with a rise never confirms the higher warning" with scenarios {
  with_server(() => {
    scene = Scene()
    home = scene.add_home("A", 20)
    expect scene.take_on(scene.vic, home).status() == 200
    statuses = simulate(only: [], () => tasks.map_index(2, i => {
      if i == 0 {
        scene.report(scene.vic, home, "spoke").status()
      } else {
        scene.revise("major").status()
      }
    }))

    expect statuses == [200, 200] and scene.lists() == "waiting: A"
  })
}

test "a deletion that races with a rise is refused, unless it comes first" with scenarios {
  with_server(() => {
    scene = Scene()
    home = scene.add_home("A", 20)
    expect scene.ring(home, "spoke") == "confirmed"
    statuses = simulate(only: [], () => tasks.map_index(2, i => {
      if i == 0 {
        scene.olive.delete("/households/{home}").status()
      } else {
        scene.revise("major").status()
      }
    }))

    expect (statuses == [204, 200] and scene.lists() == "")
      or (statuses == [409, 200] and scene.lists() == "waiting: A")
  })
}

// ## Every route

// A customer is one resident. The set-up takes their home through a warning, so that the next two
// tests have a working request for each route.
fn set_up_customer(name: Str) -> Customer {
  (resident, spare) = (sign_up(name), log_in(name))

  // Anything with the customer's whole name in it counts as theirs, and these are shared.
  initial = name.first_bytes(1)
  (olive, vic) = (appoint("olive-{initial}", "officer"), appoint("vic-{initial}", "volunteer"))
  (river, now) = (add_river(olive, "River {initial}"), Clock.now())
  homes = [20, 30, 40, 50].map(km => {
    resident.post("/rivers/{river}/households", details("{name} {km}", km)).text_at("id")
  })

  expect set_helpers(olive, homes[1], [homes[0]]) == 200
  id = olive.post("/rivers/{river}/warnings", forecast("minor", now)).text_at("id")
  scene = Scene { olive, vic, val: vic, river, warning: "/warnings/{id}", start: now }
  expect scene.next(vic).status() == 200
  expect scene.ring(homes[0], "spoke") == "confirmed"
  expect scene.take_on(vic, homes[1], "visit").status() == 200
  expect scene.report(vic, homes[1], "nobody_home").status() == 200
  expect scene.back(vic, scene.runs().text_at("runs.0.id")).status() == 204
  expect scene.promise(homes[0], [homes[1], homes[3]]).status() == 201
  expect scene.promise(homes[0], [homes[2]]).status() == 201
  expect scene.kept(homes[0], homes[1]).status() == 200
  expect scene.failed(homes[0], homes[2]).status() == 200
  expect scene.revise("minor").status() == 200
  run = scene.set_out(vic, `,"minutes":30,"max_stops":2,"from_km":1,"to_km":90`).text_at("id")
  expect scene.check_in(vic, run).status() == 200
  expect scene.back(vic, run).status() == 204
  Customer {
    people: [resident],
    staff: [olive, vic],
    staff_only: [
      "/members/*",
      "POST /rivers",
      "GET /rivers/:id/households",
      "/rivers/:id/warnings",
      "/households/:id/helpers",
      "PUT /warnings/:id",
      "/warnings/:id/* except /warnings/:id",
    ],
    refused: [
      (vic, "/members/*"),
      (vic, "POST /rivers"),
      (vic, "/rivers/:id/warnings"),
      (vic, "/warnings/:id/end"),
    ],
    leavers: [(spare, spare.new_request("POST", "/logout", ""))],
  }
}

test "no route shows or changes another resident's household" with scenarios {
  set_time_limit(5m)
  access_test.run(with_server, set_up_customer, [
    // Every resident may see the rivers and their warnings, and sign up on any river.
    :shared_reply("GET /rivers"),
    :shared_reply("GET /warnings"),
    :shared_input("GET /warnings/:id", "id"),
    :shared_input("POST /rivers/:id/households", "id"),
  ])
}

test "no sequence of requests breaks a rule or gets a 500" (seed: request_search.Seed)
    with scenarios {
  set_time_limit(5m)
  request_search.run(with_server, seed, set_up_customer)
}

// ## Privacy
// Each scene is played twice, and those outside the secret have to be sent the same in both.

fn private_details(name: Str, km: Int, phone: Str, more: Str) -> Text {
  phones: List<Text> = [phone]
  json.object()
    .put("name", name)
    .put("km", km)
    .put("address", "{more} Road")
    .put("phones", phones)
    .put("notes", more)
    .finish()
}

// Sends the writes that two_worlds can't make up for itself. Only the replies' sameness matters.
fn Scene.pry(self, by: TestClient, home: Str, other: Str, run: Str) {
  prying = Scene { ..self, vic: by }
  _ = by.put("/households/{home}", details("Mine", 1))
  for query in ["", "?abandon_untold=true"] { _ = by.delete("/households/{home}{query}") }
  _ = by.put(@warning, forecast("major", @start))
  _ = by.delete("{@path(home)}/claim")
  for (neighbor, target) in [(home, other), (other, home)] {
    _ = prying.promise(neighbor, [target])
    _ = prying.failed(neighbor, target)
    _ = prying.kept(neighbor, target)
  }

  _ = @next(by)
  _ = @set_out(by)
  _ = @check_in(by, run)
  _ = @back(by, run)
}

test "another resident can't tell my household's details, or how its call went" with scenarios {
  set_time_limit(5m)
  secret = each("details", "call")
  two_worlds.run(with_server, worlds => {
    (scene, ann, bo) = (Scene(), sign_up("ann"), sign_up("bo"))
    path = "/rivers/{scene.river}/households"
    anns = ann.post(path, details("Wombula", 20)).text_at("id")
    bos = bo.post(path, details("Bo's", 21)).text_at("id")
    expect set_helpers(scene.olive, bos, [anns]) == 200
    expect scene.ring(anns, "bad_number") == "visit"
    run = scene.set_out(scene.vic).text_at("id")
    expect scene.take_on(scene.vic, anns).status() == 200
    if secret == "details" {
      _ = worlds.secretly_either(
        owner: ann,
        outsiders: [bo, anonymous()],
        () => ann.put("/households/{anns}", private_details("Alroy", 21, "0491 570 157", "Dogs")),
        () => ann.put(
          "/households/{anns}?abandon_untold=true",
          private_details("Boorara", 300, "0491 570 158", "Deaf"),
        ),
      )
    } else {
      _ = worlds.secretly_either(
        owner: scene.olive,
        outsiders: [bo, anonymous()],
        () => scene.report(scene.vic, anns, "spoke"),
        () => scene.report(scene.vic, anns, "voicemail"),
      )
      expect scene.back(scene.vic, run).status() == 204
      expect scene.olive.post("{scene.warning}/end?abandon_untold=true", "").status() == 200
    }

    for outsider in [bo, anonymous()] { scene.pry(outsider, anns, bos, run) }
  })
}

test "my own card gives away nothing of a neighbor who can tell me, or whom I can tell"
    with scenarios {
  set_time_limit(5m)
  secret = each("details", "call")
  two_worlds.run(with_server, worlds => {
    scene = Scene()
    (ann, bo) = (scene.add_resident("Ann", 20), scene.add_resident("Bo", 21))
    expect set_helpers(scene.olive, bo.home, [ann.home]) == 200
    expect set_helpers(scene.olive, ann.home, [bo.home]) == 200
    expect scene.ring(ann.home, "bad_number") == "visit"
    run = scene.set_out(scene.vic).text_at("id")
    expect scene.take_on(scene.vic, ann.home).status() == 200
    card = scene.vic.get(scene.path(bo.home))
    expect names_in(card, "can_tell") == "Ann" and names_in(card, "helpers") == "Ann"

    // Either secret decides whether Ann is in one of those lists at all.
    if secret == "details" {
      _ = worlds.secretly_either(
        owner: ann.client,
        outsiders: [bo.client],
        () => ann.client.put("/households/{ann.home}", details("Alroy", 22)),
        () => ann.client.put("/households/{ann.home}", details("Boorara", 23, has_phone: false)),
      )
    } else {
      _ = worlds.secretly_either(
        owner: scene.olive,
        outsiders: [bo.client],
        () => scene.report(scene.vic, ann.home, "spoke"),
        () => scene.report(scene.vic, ann.home, "voicemail"),
      )
    }

    expect bo.look().status() == 200
    scene.pry(bo.client, ann.home, bo.home, run)
    expect bo.client.post("{scene.warning}/end", "").status() == 403
  })
}

test "a volunteer learns nothing of a home that no open warning affects, but a helper's name and phones"
    with scenarios {
  set_time_limit(5m)
  place = each("off the stretch", "helper", "after the end")
  two_worlds.run(with_server, worlds => {
    (scene, ann) = (Scene(), sign_up("ann"))
    km = if place == "after the end" { 20 } else { 200 }
    anns = ann.post("/rivers/{scene.river}/households", details("Wombula", km)).text_at("id")
    affected = scene.add_home("A", 90)
    expect scene.ring(affected, "voicemail") == "waiting"

    // The home was once a stop on Vic's run.
    expect scene.olive.put("/households/{anns}", details("Wombula", 20, false)).status() == 200
    run = scene.set_out(scene.vic).text_at("id")
    moved = scene.olive.put("/households/{anns}?abandon_untold=true", details("Wombula", km))
    expect moved.status() == 200
    if place == "helper" { expect set_helpers(scene.olive, affected, [anns]) == 200 }
    if place == "after the end" {
      expect scene.ring(anns, "spoke") == "confirmed" and scene.back(scene.vic, run).status() == 204
      expect scene.olive.post("{scene.warning}/end?abandon_untold=true", "").status() == 200
    }

    (name, phone) = if place == "helper" {
      ("Alroy", "0491 570 157")
    } else {
      ("Boorara", "0491 570 158")
    }

    _ = worlds.secretly_either(
      owner: ann,
      outsiders: [scene.vic],
      () => ann.put("/households/{anns}", private_details("Alroy", km, "0491 570 157", "Dogs")),
      () => ann.put("/households/{anns}", private_details(name, km + 5, phone, "Deaf")),
    )
    scene.pry(scene.vic, anns, affected, run)
    worlds.also_get([scene.path(anns), "{scene.path(anns)}/history", scene.path(affected)])
  })
}

// ## A model of who has been told
// It's written from the spec's words and README.md, and calls nothing of the server's.

type Home = Int where 0 <= it <= 2
type Height = Int where 0 <= it <= 2

// `is_late` means that the report is of the bulletin before the latest.
type Step =
  | set_level(Height)
  | speak(Home, is_late: Bool, is_visit: Bool)
  | leave_voicemail(Home)
  | get_promise(Home)
  | hear_back(Home, is_late: Bool)
  | set_out(Home)
  | let_time_pass

type Steps = List<Step> where it.size <= 25

// `heights` has each bulletin's level, and `heard` the bulletins that each home has really heard.
fn has_been_told(heights: [Int], heard: [Int]) -> Bool {
  heard.any(number => every i in number..heights.size { heights[i] <= heights[i - 1] })
}

test "whatever happens, each home is in one list, and is confirmed just when it has been told" (
  steps: Steps,
) with scenarios {
  set_time_limit(5m)
  with_server(() => {
    scene = Scene()
    homes = [0, 1, 2].map(i => scene.add_home("H{i}", 10 * i, has_phone: i > 0))
    ned = scene.add_home("Ned", 500)
    var heights: List<Int> = [0], heard = List.filled(3, List<Int>()), given = [0; 3]
    for step in steps {
      (latest, previous) = (heights.size, max(heights.size - 1, 1))
      match step {
        :set_level(height) => {
          expect scene.revise_latest(level_names[height]).status() == 200
          heights.push(height)
        }
        :speak(i, is_late, is_visit) => {
          number = if is_late { previous } else { latest }
          purpose = if is_visit { "visit" } else { "phone" }
          if scene.take_on(scene.vic, homes[i], purpose).status() == 200 {
            reply = scene.report(scene.vic, homes[i], "spoke", number)
            if i > 0 or is_visit {
              expect reply.status() == 200
              heard[i].push(number)
            } else {
              expect reply.text_at("error") == "no_phone"
            }
          }
        }
        :leave_voicemail(i) => if scene.take_on(scene.vic, homes[i]).status() == 200 {
          expect scene.report(scene.vic, homes[i], "voicemail", latest).status() == 200
        }
        :get_promise(i) => if scene.promise(ned, [homes[i]], latest).status() == 201 {
          given[i] = latest
        }
        :hear_back(i, is_late) => {
          number = if is_late { previous } else { latest }
          if scene.kept(ned, homes[i], number).status() == 200 {
            expect number <= given[i]
            heard[i].push(number)
          }
        }
        :set_out(i) => _ = scene.take_on(scene.val, homes[i], "visit")
        :let_time_pass => wait(40m)
      }

      reply = scene.vic.get("{scene.warning}/board")
      lists = ["confirmed", "in_progress", "waiting", "visit"].map(list => names_in(reply, list))
      for i in 0..3 {
        expect lists.sum(names => names.count("H{i}")) == 1
        expect lists[0].contains("H{i}") == has_been_told(heights, heard[i])
      }
    }
  })
}

// ## What a household really heard
// This goes by the card that the volunteer was sent, and not by the server's record of the call.

type Telling = spoke | rang_in | through_neighbor
type Surprise = km_corrected(Int) | water_sooner(Duration) | long_call

// The household starts at km 50, and ten km is an hour.
const surprises: List<Surprise> = [
  :km_corrected(10),
  :km_corrected(44),
  :km_corrected(50),
  :km_corrected(90),
  :water_sooner(40m),
  :water_sooner(5h),
  :water_sooner(-2h),
  :long_call,
]

fn Scene.spring(self, surprise: Surprise, home: Str) {
  match surprise {
    :km_corrected(km) => expect @olive.put("/households/{home}", details("A", km)).status() == 200
    :water_sooner(sooner) => expect @revise("minor", sooner).status() == 200
    :long_call => wait(15m)
  }
}

fn arrival_on(card: Reply) -> Moment { json.decode<Moment>(card.json_at("arrival")) }

test "whatever changes during a call, nobody is confirmed for water over an hour sooner than they heard"
    with scenarios {
  set_time_limit(5m)
  (telling, purpose) = (each(Telling.all), each("phone", "visit"))
  with_server(() => {
    scene = Scene()
    ned = scene.add_home("Ned", 500)
    for first in surprises {
      for second in surprises {
        expect scene.revise("minor").status() == 200
        home = scene.add_home("A", 50)
        heard = scene.take_on(scene.vic, home, purpose)
        for surprise in [first, second] { scene.spring(surprise, home) }

        bulletin = heard.int_at("bulletin")
        if telling is :through_neighbor {
          _ = scene.promise(ned, [home], bulletin)
          _ = scene.kept(ned, home, bulletin)
        } else {
          _ = scene.report(scene.vic, home, telling.name, bulletin)
        }

        card = scene.vic.get(scene.path(home))
        is_confirmed = card.text_at("status") == "confirmed"
        has_heard_enough = arrival_on(heard) - arrival_on(card) <= 1h
        if is_confirmed { expect has_heard_enough }
        if card.json_at("km") == heard.json_at("km") { expect is_confirmed == has_heard_enough }

        // Refused reports would otherwise fill Vic's run.
        expect scene.olive.delete("{scene.path(home)}/claim").status() == 200
      }
    }
  })
}

test "once everyone is to be told again, nothing from an earlier bulletin confirms anyone"
    with scenarios {
  set_time_limit(5m)
  (telling, is_reported_late) = (each(Telling.all), each(false, true))
  with_server(() => {
    scene = Scene()
    ned = scene.add_home("Ned", 500)
    for was in level_names {
      for level in level_names {
        heard = scene.revise_latest(was).int_at("bulletin")
        home = scene.add_home("A", 50)
        expect scene.take_on(scene.vic, home).status() == 200
        if telling is :through_neighbor { expect scene.promise(ned, [home], heard).status() == 201 }
        if not is_reported_late { expect scene.tell(telling, ned, home, heard) == "confirmed" }

        expect scene.revise_latest(level, more: "&tell_again=true").status() == 200
        if is_reported_late { _ = scene.tell(telling, ned, home, heard) }
        expect scene.vic.get("{scene.warning}/board").int_at("confirmed.size") == 0

        // A later, ordinary bulletin doesn't undo it.
        expect scene.revise_latest("minor").status() == 200
        expect scene.vic.get("{scene.warning}/board").int_at("confirmed.size") == 0

        expect scene.ring(home, "spoke", heard + 1) == "confirmed"
      }
    }
  })
}

// Reports that the household was told, and returns its status afterward.
fn Scene.tell(self, telling: Telling, neighbor: Str, home: Str, bulletin: Int) -> Text {
  reply = if telling is :through_neighbor {
    @kept(neighbor, home, bulletin)
  } else {
    @report(@vic, home, telling.name, bulletin)
  }

  reply.text_at("status")
}

// ## A model of the lists, the queue, the cards and the runs
// Each action is taken on the server and in src/model.tests, and then the two are compared.

type Plot = Int where 0 <= it <= 4  // a household, or a ten-km reach of the river
type Pause = Int where 1 <= it <= 60

// How many bulletins old a report is. One that's -1 hasn't been issued.
type Age = Int where -1 <= it <= 2

// Vic and Val are volunteers, and Olive is an officer.
type Person = vic | val | olive

type Action =
  | change_level(Height, tell_again: Bool, revises: Age?)
  | bring_forward(Pause, Pause)
  | put_back(Pause, Pause)
  | change_stretch(cut_above: Height, cut_below: Height, Flags)
  | move(Plot, reach: Plot, Flags)
  | toggle_phone(Plot)
  | toggle_helper(Plot, helper: Plot)
  | sign_up_again(Plot, may_abandon: Bool)
  | take_on(Person, Plot, is_visit: Bool)
  | release(Person, Plot)
  | take_next(Person)
  | report(Person, Plot, Outcome, Age)
  | ring(Person, Plot, Outcome, Age)   // claims it first
  | visit(Person, Plot, Outcome, Age)  // and so does this
  | promise(Plot, neighbor: Plot, Age, Pause)
  | kept(Plot, Age, other_neighbor: Plot?)
  | failed(Plot, other_neighbor: Plot?)
  | set_out(Person, Pause, max_stops: Height, from: Plot, to: Plot)
  | check_in(Person, driver: Person)
  | back(Person, driver: Person)
  | pause(Pause)

type Actions = List<Action> where it.size <= 20

// `seen` has the kinds of thing that have come up, so that a test can tell that it isn't idle.
// `run_ids` has each person's last run, even if it has ended.
type Trial {
  scene: Scene,
  resident: TestClient,
  model: Model,
  ids: List<Text>,
  run_ids: List<Text> = ["none", "none", "none"],
  seen: Set<Text> = Set(),
}

fn Trial.new() -> Trial {
  homes = List.filled_by(5, i => model.Home { km: 11 * i, has_phone: i != 1 })
  var trial = Trial {
    scene: Scene(),
    resident: sign_up("ann"),
    model: Model { homes, editions: [Edition { level: 0, start: 120, from_km: 0, to_km: 100 }] },
    ids: [],
  }

  trial.ids = List.filled_by(5, i => trial.add_home(Plot(i)))

  // The scene's own bulletin has another speed. It's never named, since a report is at most two
  // old.
  for _ in 0..3 {
    trial.revise(
      Edition { level: 0, start: 180, from_km: 0, to_km: 39 },
      Flags { abandon_untold: true },
    )
  }

  trial
}

// One resident signs up the first three homes, and an officer the others.
fn is_residents(i: Int) -> Bool { i <= 2 }

fn Trial.add_home(self, i: Plot) -> Text {
  (home, by) = (@model.homes[i], if is_residents(i) { @resident } else { @scene.olive })
  by.post("/rivers/{@scene.river}/households", details("{i}", home.km, home.has_phone))
    .text_at("id")
}

fn Trial.moment(self, minute: Int) -> Moment {
  Moment.from_seconds(@scene.start.seconds()) + 1m * minute
}

fn Trial.minute(self, moment: Moment) -> Int { (moment - @moment(0)).seconds().floor_div(60) }

fn Trial.client(self, person: Person) -> TestClient {
  match person {
    :vic => @scene.vic
    :val => @scene.val
    :olive => @scene.olive
  }
}

fn Trial.agree(edit self, what: Str, reply: Reply, expected: Int) {
  expect (what, reply.status()) == (what, expected)
  @seen.add("{what} {expected}")
  if expected == 409 { @seen.add("{what} {reply.text_at("error")}") }
}

fn query_of(flags: Flags) -> Text {
  "abandon_untold={flags.abandon_untold}&drop_told={flags.drop_told}"
}

fn Trial.revise(edit self, edition: Edition, flags: Flags = Flags {}, revises: Int? = none) {
  points = [edition.from_km, edition.to_km].map(km => {
    json.object().put("km", km).put("at", @moment(edition.arrival(km))).finish()
  })

  body = "\{\"level\":\"{level_names[edition.level]}\",\"arrivals\":[{points.join(",")}]}"
  var query = "{query_of(flags)}&tell_again={edition.tell_again}"
  if revises is some(number) { query.add("&revises={number}") }
  reply = @scene.olive.put("{@scene.warning}?{query}", body)
  expected = @model.revise(edition, flags, revises)
  @agree("revise", reply, expected)
}

fn Trial.save_home(self, i: Plot) {
  home = @model.homes[i]
  body = details("{i}", home.km, home.has_phone)
  expect @scene.olive.put("/households/{@ids[i]}", body).status() == 200
  expect set_helpers(@scene.olive, @ids[i], home.helpers.map(helper => @ids[helper])) == 200
}

fn Trial.act(edit self, action: Action) {
  (scene, ids, bulletin) = (@scene, @ids, @model.editions.size)
  last = Edition { ..@model.latest(), tell_again: false }
  match action {
    :change_level(level, tell_again, revises) =>
      @revise(Edition { ..last, level, tell_again }, revises: revises.map(age => bulletin - age))
    :bring_forward(a, b) => @revise(Edition { ..last, start: last.start - a - b })
    :put_back(a, b) => @revise(Edition { ..last, start: last.start + 2 * (a + b) })
    :change_stretch(above, below, flags) =>
      @revise(Edition { ..last, from_km: 10 * above, to_km: 49 - 10 * below }, flags)
    :move(i, reach, flags) => {
      km = 10 * reach + i  // so that no two have the same arrival
      body = details("{i}", km, @model.homes[i].has_phone)
      reply = scene.olive.put("/households/{ids[i]}?{query_of(flags)}", body)
      expected = @model.move(i, km, flags)
      @agree("move", reply, expected)
    }
    :toggle_phone(i) => {
      @model.homes[i].has_phone = not @model.homes[i].has_phone
      @save_home(i)
    }
    :toggle_helper(i, helper) => {
      edit helpers = @model.homes[i].helpers
      if helpers.has(helper) {
        helpers.retain(other => other != helper)
      } else if helper != i {
        helpers.push(helper)
      }

      @save_home(i)
    }
    :sign_up_again(i, may_abandon) => {
      reply = scene.olive.delete("/households/{ids[i]}?abandon_untold={may_abandon}")
      if reply.status() == 204 { @ids[i] = @add_home(i) }
      expected = @model.sign_up_again(i, may_abandon)
      @agree("delete", reply, expected)
    }
    :take_on(by, i, is_visit) => {
      expected = @model.take_on(Int(by), i, is_visit)
      @agree(
        "claim",
        scene.take_on(@client(by), ids[i], if is_visit { "visit" } else { "phone" }),
        expected,
      )
    }
    :release(by, i) => {
      expected = @model.release(Int(by), i, is_officer: by is :olive)
      @agree("release", @client(by).delete("{scene.path(ids[i])}/claim"), expected)
    }
    :take_next(by) => @take_next(by)
    :report(by, i, outcome, age) => {
      expected = @model.report(Int(by), i, outcome, bulletin - age)
      @agree("report", scene.report(@client(by), ids[i], outcome.name, bulletin - age), expected)
    }
    :ring(by, i, outcome, age) | :visit(by, i, outcome, age) => {
      @act(:take_on(by, i, action is :visit(_, _, _, _)))
      @act(:report(by, i, outcome, age))
    }
    :promise(i, neighbor, age, minutes) => {
      expected = @model.promise(Int(Person.vic), neighbor, i, bulletin - age, minutes)
      @agree("promise", scene.promise(ids[neighbor], [ids[i]], bulletin - age, minutes), expected)
    }
    :kept(i, age, other) => {
      neighbor = other else @model.promiser(i) else 0
      expected = @model.kept(Int(Person.vic), neighbor, i, bulletin - age)
      @agree("kept", scene.kept(ids[neighbor], ids[i], bulletin - age), expected)
    }
    :failed(i, other) => {
      neighbor = other else @model.promiser(i) else 0
      expected = @model.failed(Int(Person.vic), neighbor, i)
      @agree("failed", scene.failed(ids[neighbor], ids[i]), expected)
    }
    :set_out(by, pause, most, from, to) => {
      (minutes, max_stops, from_km, to_km) = (10 + pause, 1 + most, 10 * from, 10 * to + 4)
      more = ",\"minutes\":{minutes},\"max_stops\":{max_stops}"
        + ",\"from_km\":{from_km},\"to_km\":{to_km}"
      expected = @model.set_out(Int(by), minutes, max_stops, from_km, to_km)
      @agree("set out", scene.set_out(@client(by), more), expected)
    }
    :check_in(by, driver) => {
      expected = @model.check_in(Int(driver), by == driver or by is :olive)
      @agree("check in", scene.check_in(@client(by), @run_ids[Int(driver)]), expected)
    }
    :back(by, driver) => {
      expected = @model.back(Int(driver), by == driver or by is :olive)
      @agree("back", scene.back(@client(by), @run_ids[Int(driver)]), expected)
    }
    :pause(minutes) => {
      wait(1m * minutes)
      @model.now += minutes
    }
  }
}

fn Trial.take_next(edit self, by: Person) {
  (reply, held, queued) = (@scene.next(@client(by)), @model.rung_by(Int(by)), @model.queued())
  @agree("next", reply, if held.is_empty() and queued.is_empty() { 204 } else { 200 })
  if reply.status() == 204 { return }
  i = json.decode<ShownHome>(reply.body).number()
  if held.has(i) {
    if not @model.has_old_card(Int(by), i) { return }
  } else {
    expect held.is_empty() and queued.has(i)
    expect queued.all(other => @model.place(i) <= @model.place(other))
  }

  expect @model.take_on(Int(by), i, is_visit: false) == 200
}

data ShownHome is Json {
  name: Text,
  status: Text?,
  arrival: Moment?,
  cut_off: Bool?,
  visit_reason: Text?,
  call_by: Moment?,
  promise: ShownPromise?,
  claimed: ShownClaim?,
  stop: Text?,
}

data ShownClaim is Json { volunteer: Text, purpose: Text, until: Moment }

data ShownPromise is Json { due: Moment }
data ShownCard is Json { can_tell: List<ShownHome>, helpers: List<ShownHome> }

data ShownRun is Json {
  id: Text,
  volunteer: Text,
  name: Text,
  due: Moment,
  overdue: Bool,
  at_risk: Bool,
  stops: List<ShownHome>,
}

fn ShownHome.number(self) -> Int { @name.to_int() else panic("a home is named by its number") }
fn numbers(homes: [ShownHome]) -> List<Int> { homes.map(home => home.number()) }

fn homes_at(reply: Reply, list: Str) -> List<ShownHome> {
  json.decode<List<ShownHome>>(reply.json_at(list))
}

fn Trial.compare_board(edit self) {
  reply = @scene.vic.get("{@scene.warning}/board")
  affected = @model.affected().sorted_by(i => @model.arrival(i))
  for list in ["confirmed", "in_progress", "waiting", "visit"] {
    shown = homes_at(reply, list)
    expect (list, numbers(shown))
      == (list, affected.filter(i => @model.standing(i).starts_with(list)))
    for home in shown {
      standing = "{home.status else ""} {home.visit_reason else ""}".trim()
      expect standing == @model.standing(home.number())
      expect home.arrival == @moment(@model.arrival(home.number()))
      expect home.cut_off == @model.is_cut_off(home.number())
      expect home.promise.map(promise => @minute(promise.due))
        == @model.homes[home.number()].promise?.due
      expect home.claimed.map(held => @minute(held.until))
        == @model.running_claim(home.number())?.until
      @seen.add(standing)
    }
  }

  expect reply.int_at("volunteers_out") == @model.trips.size
  expect reply.int_at("volunteers_overdue") == @model.trips.count((by, _) => @model.is_overdue(by))
  expect reply.json_at("everyone_told") == "{affected.all(i => @model.standing(i) == "confirmed")}"
}

fn Trial.compare_queue(edit self) {
  shown = homes_at(@scene.vic.get("{@scene.warning}/queue"), "queue")
  expect numbers(shown).sorted() == @model.queued()
  expect numbers(shown).map(i => @model.place(i)).is_sorted()
  for home in shown {
    i = home.number()
    expect home.call_by == @moment(@model.call_by(i))
    if @model.place(i).0 { @seen.add("out of tries") }
    if @model.homes[i].misses.size >= 3 and not @model.place(i).0 { @seen.add("another try") }
    if home.call_by != home.arrival {
      @seen.add(if @model.homes[i].has_phone { "helper" } else { "helper with no phone" })
    }
  }
}

fn Trial.compare_cards(self) {
  for i in @model.affected() {
    card = json.decode<ShownCard>(@scene.vic.get(@scene.path(@ids[i])).body)
    expect numbers(card.can_tell).sorted() == @model.can_tell(i)
    expect numbers(card.helpers).sorted() == @model.helpers_to_ring(i)
  }
}

// The resident looks at each of their homes. The model isn't told, since that changes nothing.
fn Trial.compare_own_cards(edit self) {
  for i in [0, 1, 2, 3, 4].filter(is_residents) {
    reply = look_up(@resident, @ids[i])
    expected = if @model.is_affected(i) { 200 } else { 204 }
    @agree("look", reply, expected)
    if expected == 204 { continue }
    home = json.decode<ShownHome>(reply.body)
    expect "{home.status else ""} {home.visit_reason else ""}".trim() == @model.standing(i)
    expect home.arrival == @moment(@model.arrival(i))
    expect reply.text_at("level") == level_names[@model.latest().level]

    card = json.decode<ShownCard>(reply.body)
    for (shown, all) in [
      (card.can_tell, @model.can_tell(i)),
      (card.helpers, @model.helpers_to_ring(i)),
    ] {
      expect numbers(shown).sorted() == all.filter(is_residents)
      for other in all {
        @seen.add(if is_residents(other) { "own neighbor" } else { "hidden neighbor" })
      }
    }
  }
}

fn Trial.compare_runs(edit self) {
  shown = json.decode<List<ShownRun>>(@scene.runs().json_at("runs"))
  expect shown.size == @model.trips.size and shown.map(run => run.due).is_sorted()
  for run in shown {
    by = Int(Person.from_name(run.name) else panic("a member is named for their Person"))
    @run_ids[by] = run.id
    stops = @model.stops(by)
    expect run.stops.map(home => (home.number(), "{home.stop else ""}")) == stops
    expect @minute(run.due) == @model.trips[by].due
    expect run.overdue == @model.is_overdue(by)
    expect run.at_risk == @model.is_at_risk(by)

    for (_, stop) in stops { @seen.add(stop) }
    if run.overdue { @seen.add("overdue") }
    if run.at_risk { @seen.add("at risk") }
    if stops.all(((i, stop)) => stop != "to_do" or not @model.is_cut_off(i))
        and stops.any(((i, stop)) => stop == "dropped" and @model.is_cut_off(i)) {
      @seen.add(if run.at_risk { "dropped and at risk" } else { "dropped and safe" })
    }
  }

  // Whatever the model says, a home only waits for a driver who's shown as out, and isn't late.
  for home in homes_at(@scene.vic.get("{@scene.warning}/board"), "in_progress") {
    if home.claimed is some(held) and held.purpose == "visit" {
      run = shown.first_where(it => it.volunteer == held.volunteer) else panic("nobody is out")
      expect not run.overdue and held.until <= run.due and numbers(run.stops).has(home.number())
    }
  }
}

fn Trial.take_step(edit self, action: Action) {
  // Requests take time, so the server's clock runs ahead of the model's. It mustn't by a minute.
  wait(1ms)
  expect Clock.now() < @moment(@model.now) + 55s
  @model.step += 1
  @act(action)
  @compare_own_cards()
  @compare_board()
  @compare_queue()
  @compare_cards()
  @compare_runs()
}

test "the lists, the queue, the cards and the runs agree with the model" (actions: Actions)
    with scenarios {
  set_time_limit(5m)
  with_server(() => {
    var trial = Trial()
    for action in actions { trial.take_step(action) }
  })
}

// Mostly picks a household that `suits`, if there is one.
fn pick(edit rng: random.Rng, suits: fn(Int) -> Bool) -> Plot {
  suitable = [0, 1, 2, 3, 4].filter(i => suits(i))
  Plot(
    if suitable.is_empty() or rng.below(5) == 0 {
      rng.below(5)
    } else {
      suitable[rng.below(suitable.size)]
    }
  )
}

// Confirmed homes may always be dropped. `likely_slip` tries it without the flag.
fn likely_flags(edit rng: random.Rng) -> Flags {
  Flags { abandon_untold: rng.below(2) == 0, drop_told: true }
}

// Actions that are drawn blindly seldom get as far as a kept promise. Most of these are accepted,
// few confirm anyone, and the water stays within a few hours.
fn likely_action(edit rng: random.Rng, now: Model) -> Action {
  (i, other) = (Plot(rng.below(5)), Plot(rng.below(5)))
  untold = pick(edit rng, home => now.is_untold(home))
  neighbor = pick(edit rng, home => not now.is_untold(home))
  promised = pick(edit rng, home => now.promiser(home) is not none)
  (a, b) = (Pause(5 * (1 + rng.below(12))), Pause(5 * (1 + rng.below(12))))
  age = Age([0, 0, 0, 0, 0, 1, 1, 2, -1][rng.below(9)])
  by = [Person.vic, :vic, :val, :olive][rng.below(4)]
  stranger: Plot? = if rng.below(6) == 0 { other } else { none }
  driver = if rng.below(3) == 0 { Person.all[rng.below(3)] } else { by }
  match rng.below(59) {
    0..=3 => :change_level(Height(rng.below(3)), rng.below(4) == 0, some(0))
    4..=8 => if now.latest().start - now.now > rng.below(240) {
      :bring_forward(a, b)
    } else {
      :put_back(a, b)
    }
    9 | 50 =>
      :change_stretch(Height(rng.below(4) / 3), Height(rng.below(5) / 2), likely_flags(edit rng))
    10..=12 => :move(promised, other, likely_flags(edit rng))
    13 => :toggle_phone(i)
    14..=16 => :toggle_helper(i, other)
    17 => :sign_up_again(i, rng.below(2) == 0)
    18..=19 => :take_on(by, untold, rng.below(2) == 0)
    20..=21 => :release(by, i)
    22..=23 => :take_next(by)
    24..=25 => :report(by, i, Outcome.all[rng.below(6)], age)
    26..=28 => match Outcome.all[rng.below(6)] {
      :nobody_home => :visit(by, untold, :nobody_home, age)
      outcome => :ring(by, untold, outcome, age)
    }
    29..=35 => :ring(by, untold, [Outcome.no_answer, :voicemail][rng.below(2)], age)
    36..=40 => :promise(untold, neighbor, age, a)
    41..=42 => :kept(promised, age, stranger)
    43 => :failed(promised, stranger)
    51..=52 => :set_out(by, a, Height(rng.below(3)), 0, 4)
    53 => :set_out(by, a, Height(rng.below(3)), i, other)
    54..=55 => :check_in(by, driver)
    56..=58 => :back(by, driver)
    else => :pause(Pause(5 * (1 + rng.below(4))))
  }
}

test "a long flood agrees with the model, and reaches every list, reason and refusal"
    with scenarios {
  set_time_limit(5m)
  seed = each(1, 2, 3)
  with_server(() => {
    var trial = Trial(), rng = random.new(seed)
    for _ in 0..1_000 { trial.take_step(likely_action(edit rng, trial.model)) }

    wanted = "confirmed, in_progress, waiting, visit water_close, visit promise_overdue, "
      + "visit neighbor_failed, visit bad_number, visit nobody_home, visit no_phone, "
      + "visit unanswered, out of tries, helper, helper with no phone, next 200, next 204, "
      + "revise 409, claim 409, release 200, release 409, report 400, report 404, report 409, "
      + "promise 201, promise 409, kept 200, kept 409, failed 200, failed 409, "
      + "move 200, move 409, delete 204, delete 409, another try, "
      + "set out 201, set out 204, set out 409, check in 200, check in 403, check in 404, "
      + "back 204, back 403, back 404, to_do, visited, dropped, overdue, at risk, "
      + "look 200, look 204, own neighbor, hidden neighbor"
    for kind in wanted.split_text(", ") { expect trial.seen.has(kind) }
  })
}

// Most of these are slips that should be refused, or lead up to one.
fn likely_slip(edit rng: random.Rng, now: Model) -> Action {
  (i, other, by) = (Plot(rng.below(5)), Plot(rng.below(5)), Person.all[rng.below(3)])
  flags = Flags { abandon_untold: rng.below(4) == 0, drop_told: rng.below(3) == 0 }
  untold = pick(edit rng, home => now.is_untold(home))
  claimed = pick(edit rng, home => now.homes[home].held is not none)
  revises = if rng.below(2) == 0 { some(Age([0, 0, 1, -1][rng.below(4)])) } else { none }
  match rng.below(24) {
    0..=2 => :report(by, untold, :rang_in, 0)
    3..=5 => :move(i, other, flags)
    6..=8 => :change_stretch(Height(rng.below(3)), Height(rng.below(3)), flags)
    9..=10 => :change_level(Height(rng.below(3)), rng.below(2) == 0, revises)
    11..=12 => if now.arrival(2) > now.now { :bring_forward(40, 40) } else { :put_back(20, 20) }
    13..=15 => :take_on(by, untold, rng.below(3) > 0)
    16 => :release(by, claimed)
    17 => :report(by, claimed, Outcome.all[rng.below(6)], 0)
    18 => :check_in(by, by)
    19 => :pause(60)
    20 => :ring(by, untold, :nobody_home, 0)
    else => likely_action(edit rng, now)
  }
}

test "a flood full of slips agrees with the model, and reaches each one" with scenarios {
  set_time_limit(5m)
  seed = each(1, 2, 3)
  with_server(() => {
    var trial = Trial(), rng = random.new(seed)
    for _ in 0..600 { trial.take_step(likely_slip(edit rng, trial.model)) }

    wanted = "revise households_untold, revise households_dropped, move households_untold, "
      + "move households_dropped, dropped and at risk, dropped and safe, revise stale_revision, "
      + "report not_a_visit"
    for kind in wanted.split_text(", ") { expect trial.seen.has(kind) }
  })
}
