// Setting out on a run, its stops, checking in and coming back. run_risk.tests covers `at_risk`.
import json
import tasks
import server/scenarios { TestClient, kill, start, wait }
import ./common {
  Scene, appoint, details, forecast_through, moment_in, names_in, refusal_in, set_role, sign_up,
  stops_in, with_server,
}

// A moderate warning, with the water at km 0 now, and three volunteers. Only Flo has a phone.
type Valley { scene: Scene, wes: TestClient, xan: TestClient, homes: Map<Text, Text> }

fn Valley.new() -> Valley {
  (wes, xan) = (appoint("wes", "volunteer"), appoint("xan", "volunteer"))
  scene = Scene("moderate", lead: 0s)
  places: List<(Text, Int)> = [
    ("Al", 5),
    ("Bea", 20),
    ("Cy", 30),
    ("Di", 40),
    ("Ed", 50),
    ("Flo", 25),
  ]
  homes = Map.of(places, ((name, km)) => (name, scene.add_home(name, km, name == "Flo")))
  Valley { scene, wes, xan, homes }
}

test "a volunteer who sets out is given the visits with the least time that aren't cut off"
    with scenarios {
  with_server(() => {
    Valley { scene, wes, xan, homes } = Valley()
    run = scene.set_out(scene.vic)
    expect run.status() == 201 and stops_in(run) == "Bea to_do, Cy to_do, Di to_do"
    expect run.text_at("name") == "vic" and run.text_at("phone") == "0491 570 110"
    expect scene.minute(moment_in(run, "due")) == 60
    expect run.json_at("overdue") == "false" and run.json_at("at_risk") == "false"
    for name in ["Bea", "Cy", "Di"] {
      card = scene.card(homes[name])
      expect card.text_at("claimed.purpose") == "visit"
      expect card.json_at("claimed.until") == run.json_at("due")
      expect scene.last_event(homes[name]) == ("claimed_to_visit", run.text_at("volunteer"))
    }

    expect scene.lists() == "in_progress: Bea Cy Di; waiting: Flo; visit: Al Ed"
    expect scene.card(homes["Al"]).json_at("cut_off") == "true"

    again = scene.set_out(scene.vic)
    expect again.status() == 409 and again.text_at("error") == "already_out"
    expect stops_in(scene.set_out(wes)) == "Ed to_do"
    expect scene.set_out(xan).status() == 204
    expect scene.runs().int_at("runs.size") == 2 and scene.counts() == (2, 0)
  })
}

test "a run keeps to the volunteer's stretch and skips others' claims, and a bad request starts none"
    with scenarios {
  with_server(() => {
    Valley { scene, wes, xan, homes } = Valley()
    expect scene.take_on(wes, homes["Cy"]).status() == 200
    stretch = `,"from_km":30,"to_km":40,"max_stops":2`
    expect stops_in(scene.set_out(scene.vic, stretch)) == "Di to_do"

    path = "{scene.warning}/runs"
    for body in [`{}`, `{"phone":"ask Bob"}`] { expect xan.post(path, body).status() == 400 }
    for more in [
      `,"minutes":9`,
      `,"minutes":121`,
      `,"max_stops":0`,
      `,"max_stops":11`,
      `,"from_km":50,"to_km":40`,
    ] {
      expect scene.set_out(xan, more).status() == 400
    }

    ann = sign_up("ann")
    expect scene.set_out(ann).status() == 403 and ann.get(path).status() == 403
    expect xan.get(path).int_at("runs.size") == 1

    // Wes's own call is no reason to skip Cy.
    own = scene.set_out(wes, `,"from_km":30,"to_km":30,"minutes":10`)
    expect stops_in(own) == "Cy to_do"
      and scene.minute(moment_in(own, "stops.0.claimed.until")) == 10
  })
}

test "a run goes by time and then by km, whichever way the water moves" with scenarios {
  with_server(() => {
    scene = Scene()
    for km in [90, 70, 10, 80, 20] { _ = scene.add_home("H{km}", km, has_phone: false) }
    points = [(0, scene.water + 7h), (60, scene.water + 1h), (100, scene.water + 1h)]
    expect scene.olive.put(scene.warning, forecast_through("minor", points)).status() == 200
    expect names_in(scene.set_out(scene.vic, `,"max_stops":4`), "stops") == "H70 H80 H90 H20"
  })
}

test "a call that rings out can't be reported as nobody home, and keeps no driver away"
    with scenarios {
  with_server(() => {
    scene = Scene("moderate", lead: 0s)
    (wes, al) = (scene.val, scene.add_home("Al", 14))
    expect scene.take_on(wes, al).status() == 200
    refusal = scene.report(wes, al, "nobody_home")
    expect refusal_in(refusal) == "409 not_a_visit"
    expect refusal.text_at("message").contains("no_answer")
    expect wes.get(scene.path(al)).text_at("claimed.volunteer") == scene.member_id("val")
    expect wes.get("{scene.path(al)}/history").int_at("history.size") == 1
    expect refusal_in(scene.report(scene.vic, al, "nobody_home")) == "409 not_your_claim"

    wait(each(0m, 11m))
    expect refusal_in(scene.report(wes, al, "nobody_home")) == "409 not_a_visit"
    expect scene.report(wes, al, "no_answer").status() == 200

    wait(scene.water_at(0) + 25m - Clock.now())
    expect stops_in(scene.set_out(scene.vic)) == "Al to_do"
    expect scene.report(scene.vic, al, "nobody_home").status() == 200
    expect stops_in(scene.runs(), "runs.0.") == "Al visited"
    expect scene.set_out(wes).status() == 204
  })
}

type Meanwhile = nothing | missed_call | bad_number | rise | rang_in | told_by_neighbor

test "nobody is sent back for an hour to a home that was empty, unless it has been told since"
    with scenarios {
  meanwhile = each(Meanwhile.all)
  with_server(() => {
    scene = Scene()
    (home, ned) = (scene.add_home("A", 50, has_phone: false), scene.add_home("Ned", 500))
    expect scene.take_on(scene.vic, home, "visit").status() == 200
    expect scene.report(scene.vic, home, "nobody_home").text_at("status") == "visit"
    match meanwhile {
      :nothing | :rise => {}
      :missed_call => _ = scene.ring(home, "no_answer")
      :bad_number => _ = scene.ring(home, "bad_number")
      :rang_in => expect scene.report(scene.vic, home, "rang_in").status() == 200
      :told_by_neighbor => expect scene.promise(scene.vic, ned, [home]).status() == 201
        and scene.kept(scene.vic, ned, home).status() == 200
    }

    is_told = meanwhile is :rang_in | :told_by_neighbor
    if is_told or meanwhile is :rise { expect scene.revise("major").status() == 200 }
    if not is_told {
      wait(59m)
      expect scene.set_out(scene.val).status() == 204
      wait(1m)
    }

    expect stops_in(scene.set_out(scene.val)) == "A to_do"
  })
}

test "a stop is visited after the volunteer's own attempt, and the run outlasts its stops"
    with scenarios {
  with_server(() => {
    Valley { scene, wes, xan, homes } = Valley()
    expect scene.set_out(scene.vic).status() == 201
    wait(20m)
    expect scene.report(scene.vic, homes["Bea"], "spoke").status() == 200
    expect scene.report(wes, homes["Di"], "rang_in").status() == 200
    expect stops_in(scene.runs(), "runs.0.") == "Bea visited, Cy to_do, Di dropped"

    wait(20m)
    expect scene.report(scene.vic, homes["Cy"], "nobody_home").status() == 200
    expect stops_in(scene.runs(), "runs.0.") == "Bea visited, Cy visited, Di dropped"
    expect scene.minute(moment_in(scene.runs(), "runs.0.due")) == 60

    wait(10m)
    expect stops_in(scene.set_out(wes)) == "Ed to_do"
    wait(50m)
    expect stops_in(scene.set_out(xan)) == "Flo to_do, Cy to_do"
    expect stops_in(scene.runs(), "runs.0.") == "Bea visited, Cy visited, Di dropped"
  })
}

type ClaimEnd = own_rang_in | late_attempt | released | taken_back | rung | promise_kept

test "a stop whose claim ends in any other way is dropped, and a rise changes neither"
    with scenarios {
  ending = each(ClaimEnd.all)
  with_server(() => {
    scene = Scene()
    (home, ned) = (scene.add_home("A", 50, has_phone: false), scene.add_home("Ned", 500))
    expect scene.set_out(scene.vic).status() == 201
    reply = match ending {
      :own_rang_in => scene.report(scene.vic, home, "rang_in")
      :late_attempt => {
        wait(61m)
        scene.report(scene.vic, home, "spoke")
      }
      :released => scene.release(scene.vic, home)
      :taken_back => scene.release(scene.olive, home)
      :rung => {
        expect scene.take_on(scene.vic, home, "phone").status() == 200
        scene.report(scene.vic, home, "no_answer")
      }
      :promise_kept => {
        expect scene.promise(scene.vic, ned, [home]).status() == 201
        scene.kept(scene.vic, ned, home)
      }
    }

    expect reply.status() == 200
    stops = if ending is :own_rang_in | :late_attempt { "A visited" } else { "A dropped" }
    expect stops_in(scene.runs(), "runs.0.") == stops
    expect scene.revise("major").status() == 200
    expect stops_in(scene.runs(), "runs.0.") == stops
  })
}

test "an overdue run lets its homes go, and a check-in takes back those that nobody else has"
    with scenarios {
  with_server(() => {
    Valley { scene, wes, xan: _, homes } = Valley()
    id = scene.set_out(scene.vic).text_at("id")
    wait(59m)
    expect scene.counts() == (1, 0) and scene.lists().starts_with("in_progress: Bea Cy Di;")
    wait(1m)
    expect scene.runs().json_at("runs.0.overdue") == "true" and scene.counts() == (1, 1)
    expect scene.lists() == "waiting: Flo; visit: Al Bea Cy Di Ed"
    expect stops_in(scene.set_out(wes, `,"max_stops":1`)) == "Bea to_do"
    expect scene.check_in(wes, id).status() == 403
    expect names_in(scene.runs(), "runs") == "vic wes"

    wait(10m)
    run = scene.check_in(scene.olive, id)
    expect run.status() == 200 and stops_in(run) == "Bea dropped, Cy to_do, Di to_do"
    expect scene.minute(moment_in(run, "due")) == 130 and run.json_at("overdue") == "false"
    expect run.text_at("stops.0.claimed.volunteer") == scene.member_id("wes")
    expect scene.minute(moment_in(run, "stops.0.claimed.until")) == 120
    for i in 1..3 {
      expect run.text_at("stops.{i}.claimed.volunteer") == scene.member_id("vic")
      expect run.json_at("stops.{i}.claimed.until") == run.json_at("due")
    }

    expect scene.last_event(homes["Cy"]) == ("renewed", scene.member_id("olive"))
    expect names_in(scene.runs(), "runs") == "wes vic" and scene.counts() == (2, 0)
  })
}

test "a sooner arrival puts a run at risk, and coming back frees its homes" with scenarios {
  with_server(() => {
    Valley { scene, wes: _, xan: _, homes } = Valley()
    id = scene.set_out(scene.vic).text_at("id")
    wait(10m)
    expect scene.revise("moderate", sooner: 90m).int_at("bulletin") == 2
    runs = scene.runs()
    expect stops_in(runs, "runs.0.") == "Bea to_do, Cy to_do, Di to_do"
    expect runs.json_at("runs.0.stops.0.cut_off") == "true"
    expect runs.json_at("runs.0.at_risk") == "true"
      and scene.minute(moment_in(runs, "runs.0.due")) == 60

    expect scene.back(scene.vic, id).status() == 204
    expect scene.lists() == "visit: Al Bea Flo Cy Di Ed"
    expect not scene.board().contains("claimed")
    expect scene.last_event(homes["Di"]) == ("released", scene.member_id("vic"))
    expect scene.runs().int_at("runs.size") == 0 and scene.counts() == (0, 0)
    expect scene.check_in(scene.vic, id).status() == 404
    expect scene.back(scene.vic, id).status() == 404

    // The old id doesn't stand for his next run either.
    expect scene.set_out(scene.vic).status() == 201 and scene.back(scene.vic, id).status() == 404
  })
}

type Absence = moved_away | stretch_cut | told_for_now

test "a home that's off a run for a while is to do again, or is free if the run has ended"
    with scenarios {
  (absence, is_back) = (each(Absence.all), each(false, true))
  with_server(() => {
    scene = Scene(lead: 5h)
    home = scene.add_home("A", 50, has_phone: false)
    expect scene.report(scene.vic, home, "rang_in").text_at("status") == "confirmed"
    expect scene.revise("minor", sooner: 2h).status() == 200
    id = scene.set_out(scene.vic).text_at("id")

    (path, on_purpose) = ("/households/{home}", "?abandon_untold=true")
    away = match absence {
      :moved_away => scene.olive.put("{path}{on_purpose}", details("A", 200, false))
      :stretch_cut => scene.revise("minor", to_km: 9, query: on_purpose)
      :told_for_now => scene.revise("minor")
    }

    expect away.status() == 200
    expect stops_in(scene.check_in(scene.vic, id))
      == if absence is :told_for_now { "A dropped" } else { "" }
    if is_back {
      expect scene.back(scene.olive, id).status() == 204
      expect scene.last_event(home) == ("released", scene.member_id("olive"))
    }

    expect scene.olive.put(path, details("A", 50, false)).status() == 200
    expect scene.revise("minor", sooner: 2h).status() == 200
    if not is_back {
      expect stops_in(scene.runs(), "runs.0.") == "A to_do" and scene.lists() == "in_progress: A"
      wait(60m)
    }

    expect scene.lists() == "visit: A"
  })
}

test "coming back leaves phone claims, others' claims and other warnings alone" with scenarios {
  with_server(() => {
    Valley { scene, wes, xan: _, homes } = Valley()
    other = scene.on_another_river().warned()
    _ = other.add_home("X", 50, has_phone: false)
    id = scene.set_out(scene.vic).text_at("id")
    expect other.set_out(scene.vic).status() == 201 and scene.set_out(wes).status() == 201
    expect scene.take_on(scene.vic, homes["Flo"]).status() == 200

    expect other.back(scene.vic, id).status() == 404 and scene.back(scene.vic, id).status() == 204
    expect scene.lists() == "in_progress: Flo Ed; visit: Al Bea Cy Di"
    expect other.lists() == "in_progress: X" and other.counts() == (1, 0)
  })
}

test "a run outlasts a rise and its volunteer's role, and holds the warning open" with scenarios {
  with_server(() => {
    (scene, ann) = (Scene(), sign_up("ann"))
    home = scene.add_home("A", 50, has_phone: false)
    id = scene.set_out(scene.vic).text_at("id")
    expect scene.revise("major").status() == 200
    expect scene.report(scene.vic, home, "spoke", 2).text_at("status") == "confirmed"
    expect set_role(scene.olive, scene.member_id("vic"), "resident") == 204
    for sender in [scene.vic, scene.val, ann] {
      expect scene.check_in(sender, id).status() == 403 and scene.back(sender, id).status() == 403
    }

    expect scene.end().text_at("error") == "volunteers_out"
    expect scene.counts() == (1, 0) and scene.back(scene.olive, id).status() == 204
    expect scene.end().status() == 200
  })
}

test "a warning that ends as a volunteer sets out never leaves them on the road" with scenarios {
  with_server(() => {
    scene = Scene()
    _ = scene.add_home("A", 50, has_phone: false)
    statuses = simulate(only: [], () => tasks.map_index(2, i => {
      if i == 0 {
        scene.set_out(scene.vic).status()
      } else {
        scene.end("?abandon_untold=true").status()
      }
    }))

    expect statuses == [201, 409] or statuses == [409, 200]
  })
}

test "a visit claimed by hand starts a run, which outlasts the home's call and the driver's account"
    with scenarios {
  with_server(() => {
    Valley { scene, wes, xan: _, homes } = Valley()
    expect scene.take_on(scene.vic, homes["Al"], "visit").status() == 200
    runs = scene.runs()
    expect stops_in(runs, "runs.0.") == "Al to_do" and not runs.contains(`"phone":`)
    expect runs.json_at("runs.0.at_risk") == "true"
      and scene.minute(moment_in(runs, "runs.0.due")) == 120

    expect scene.report(wes, homes["Al"], "rang_in").status() == 200
    expect scene.risk() == ("Al dropped", true)

    expect scene.vic.delete("/me").status() == 204
    kill()
    start([])
    wait(120m)
    expect names_in(scene.runs(), "runs") == "vic"
    expect scene.runs().json_at("runs.0.overdue") == "true"
    for query in ["", "?abandon_untold=true"] {
      refusal = scene.end(query)
      expect refusal.status() == 409 and refusal.text_at("error") == "volunteers_out"
    }

    expect scene.back(scene.olive, runs.text_at("runs.0.id")).status() == 204
    expect scene.end("?abandon_untold=true").status() == 200
  })
}

test "a claim by hand counts as a check-in, and only a claim gets past a corrected km"
    with scenarios {
  with_server(() => {
    Valley { scene, wes: _, xan: _, homes } = Valley()
    (id, cy) = (scene.set_out(scene.vic).text_at("id"), homes["Cy"])
    wait(10m)
    expect scene.take_on(scene.vic, homes["Ed"], "visit").status() == 200
    runs = scene.runs()
    expect scene.minute(moment_in(runs, "runs.0.due")) == 70
    for i in 0..4 {
      expect runs.json_at("runs.0.stops.{i}.claimed.until") == runs.json_at("runs.0.due")
    }

    expect scene.last_event(cy).0 == "renewed"
    expect scene.history(homes["Ed"]).int_at("history.size") == 1

    expect scene.olive.put("/households/{cy}", details("Cy", 31, false)).status() == 200
    expect scene.check_in(scene.vic, id).status() == 200
    expect scene.take_on(scene.vic, homes["Ed"], "visit").status() == 200
    refusal = scene.report(scene.vic, cy, "spoke")
    expect refusal.status() == 409 and refusal.text_at("error") == "km_corrected"
    expect scene.take_on(scene.vic, cy, "visit").status() == 200
    expect scene.report(scene.vic, cy, "spoke").text_at("status") == "confirmed"

    expect scene.olive.delete("/households/{homes["Di"]}?abandon_untold=true").status() == 204
    expect stops_in(scene.runs(), "runs.0.") == "Bea to_do, Cy visited, Ed to_do"
  })
}

test "a run has room for ten stops to do" with scenarios {
  with_server(() => {
    Valley { scene, wes: _, xan: _, homes } = Valley()
    last = List.filled_by(7, i => scene.add_home("{60 + i}", 60 + i, has_phone: false))[6]
    expect names_in(scene.set_out(scene.vic, `,"max_stops":10`), "stops")
      == "Bea Cy Di Ed 60 61 62 63 64 65"

    wait(10m)
    refusal = scene.take_on(scene.vic, last, "visit")
    expect refusal.status() == 409 and refusal.text_at("error") == "run_full"
    expect scene.lists().ends_with("visit: Al 66")
    expect scene.minute(moment_in(scene.runs(), "runs.0.due")) == 60

    expect scene.take_on(scene.vic, homes["Bea"], "visit").status() == 200
    expect scene.report(scene.vic, homes["Bea"], "spoke").status() == 200
    expect scene.take_on(scene.vic, last, "visit").status() == 200
    expect scene.take_on(scene.vic, homes["Bea"], "visit").text_at("error") == "already_confirmed"
  })
}

test "a home that returns to the stretch can be an eleventh stop to do, and be claimed again"
    with scenarios {
  with_server(() => {
    scene = Scene("moderate", lead: 3h)
    homes = List.filled_by(12, i => scene.add_home("{10 + i}", 10 + i, has_phone: false))
    expect names_in(scene.set_out(scene.vic, `,"max_stops":10`), "stops")
      == "10 11 12 13 14 15 16 17 18 19"

    path = "/households/{homes[0]}"
    expect scene.olive.put("{path}?abandon_untold=true", details("10", 150, false)).status() == 200
    expect scene.take_on(scene.vic, homes[10], "visit").status() == 200
    expect scene.olive.put(path, details("10", 10, false)).status() == 200
    expect stops_in(scene.runs(), "runs.0.") == List.filled_by(11, i => "{10 + i} to_do").join(", ")

    expect refusal_in(scene.take_on(scene.vic, homes[11], "visit")) == "409 run_full"
    expect scene.take_on(scene.vic, homes[0], "visit").status() == 200
  })
}

test "a check-in that races with another volunteer's setting out leaves each home with one of them"
    with scenarios {
  with_server(() => {
    Valley { scene, wes, xan: _, homes: _ } = Valley()
    id = scene.set_out(scene.vic).text_at("id")
    wait(60m)
    replies = simulate(only: [], () => tasks.map_index(2, i => {
      if i == 0 { scene.check_in(scene.vic, id) } else { scene.set_out(wes, `,"max_stops":1`) }
    }))

    stops = "{stops_in(replies[0])}; {stops_in(replies[1])}"
    expect stops == "Bea to_do, Cy to_do, Di to_do; Ed to_do"
      or stops == "Bea dropped, Cy to_do, Di to_do; Bea to_do"
  })
}

test "volunteers who set out at once get different homes, and one run each" with scenarios {
  with_server(() => {
    Valley { scene, wes, xan: _, homes: _ } = Valley()
    senders = [scene.vic, wes, scene.vic]
    statuses = simulate(only: [], () => {
      tasks.map_index(3, i => scene.set_out(senders[i], `,"max_stops":2`).status())
    })

    expect statuses.sorted() == [201, 201, 409]
    expect [0, 1].map(i => stops_in(scene.runs(), "runs.{i}.")).sorted().join(", ")
      == "Bea to_do, Cy to_do, Di to_do, Ed to_do"
  })
}
