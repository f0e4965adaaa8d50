// A neighbor's promise, and their report back.
import json
import json { Json }
import server/scenarios { Reply, kill, start, wait }
import ./common { Scene, details, moment_in, refusal_in, with_server }

test "a neighbor promises to tell two homes, and is chased when the time is up" with scenarios {
  with_server(() => {
    scene = Scene()
    (ned, a) = (scene.add_home("Ned", 40), scene.add_home("A", 41, has_phone: false))
    b = scene.add_home("B", 42)
    _ = scene.add_home("Later", 90)
    for _ in 0..3 { _ = scene.ring(b, "no_answer") }
    expect scene.promise(scene.vic, ned, [a, b]).text_at("error") == "neighbor_not_told"
    expect scene.ring(ned, "spoke") == "confirmed"

    // It's all or nothing.
    expect scene.promise(scene.vic, ned, [a, ned]).text_at("error") == "already_confirmed"
    expect scene.promise(scene.vic, "nobody", [a]).status() == 400
    expect scene.promise(scene.vic, ned, [a, b]).status() == 201
    wait(29m)
    expect scene.lists() == "confirmed: Ned; in_progress: A B; waiting: Later"
    expect scene.queue() == "Later"

    kill()
    wait(1m)
    start([])
    expect scene.lists() == "confirmed: Ned; waiting: Later; visit: A B"
    expect scene.queue() == "A B Later"
    expect scene.next(scene.vic).json_at("promise.overdue") == "true"
    expect scene.failed(scene.vic, ned, a).text_at("visit_reason") == "neighbor_failed"
    expect scene.kept(scene.vic, ned, b).text_at("last_told.how") == "neighbor"
    expect scene.lists() == "confirmed: Ned B; waiting: Later; visit: A"
  })
}

test "each home's promise falls due half an hour before its water, but has ten minutes"
    with scenarios {
  (minutes, expected) = each((120, [10m, 50m, 120m]), (5, [5m, 5m, 5m]))
  with_server(() => {
    scene = Scene("moderate", lead: 20m)
    ned = scene.add_home("Ned", 90)
    homes = [0, 10, 50].map(km => scene.add_home("H{km}", km))
    expect scene.ring(ned, "spoke") == "confirmed"
    reply = scene.promise(scene.vic, ned, homes, minutes: minutes)

    // The requests so far have taken under a second.
    issued = scene.water_at(0) - 20m
    for i in 0..3 {
      expect 0s <= moment_in(reply, "households.{i}.promise.due") - (issued + expected[i]) < 1s
    }
  })
}

test "a promise is timed by the latest bulletin, and a later one doesn't move it" with scenarios {
  with_server(() => {
    scene = Scene()
    (ned, home) = (scene.add_home("Ned", 101), scene.add_home("A", 0))
    expect scene.revise("minor", sooner: 20m).status() == 200
    reply = scene.promise(scene.vic, ned, [home], bulletin: 1, minutes: 120)
    due = moment_in(reply, "households.0.promise.due")
    expect due == scene.water_at(0) - 50m

    expect scene.revise("minor", sooner: each(50m, -3h)).status() == 200
    expect moment_in(scene.card(home), "promise.due") == due
  })
}

test "a promise made before a rise doesn't satisfy it" with scenarios {
  with_server(() => {
    scene = Scene()
    (outside, home) = (scene.add_home("Outside", 101), scene.add_home("A", 99))
    expect scene.promise(scene.vic, outside, [home]).status() == 201
    expect scene.revise("major").status() == 200
    expect scene.lists() == "waiting: A"
    expect scene.kept(scene.vic, outside, home, bulletin: 2).status() == 409
    expect scene.kept(scene.vic, outside, home, bulletin: 1).text_at("status") == "waiting"
  })
}

test "a report back doesn't count for a sooner arrival than the neighbor was given" with scenarios {
  with_server(() => {
    scene = Scene()
    (ned, a, b) = (scene.add_home("Ned", 101), scene.add_home("A", 90), scene.add_home("B", 95))

    // A turns out to be 80 km upstream, where the water comes eight hours sooner than Ned was told.
    expect scene.promise(scene.vic, ned, [a]).status() == 201
    expect scene.olive.put("/households/{a}", details("A", 10)).status() == 200
    expect scene.kept(scene.vic, ned, a).text_at("status") == "waiting"

    // Ned is only given bulletin 2, which has the water three hours later than 1 and 3 do.
    expect scene.revise("minor", sooner: -3h).status() == 200
    expect scene.promise(scene.vic, ned, [b], bulletin: 2).status() == 201
    expect scene.revise("minor").status() == 200
    expect scene.kept(scene.vic, ned, b, bulletin: 1).text_at("status") == "waiting"
  })
}

test "a report back doesn't count for a higher level than the neighbor was given" with scenarios {
  with_server(() => {
    scene = Scene()
    (ned, home) = (scene.add_home("Ned", 101), scene.add_home("A", 90))
    for level in ["major", "moderate"] {
      expect scene.revise(level, query: scene.revises_latest()).status() == 200
    }

    expect scene.promise(scene.vic, ned, [home], bulletin: 3).status() == 201
    reply = scene.kept(scene.vic, ned, home, bulletin: 2)
    expect reply.text_at("last_told.level") == "moderate" and reply.text_at("status") == "confirmed"
  })
}

data HistoryLine is Json { event: Text, note: Text, by: Text, neighbor: Text, bulletin: Int? }

test "a home's history has each promise and what came of it, with who reported it" with scenarios {
  with_server(() => {
    scene = Scene("moderate", lead: 3h)
    (ann, ned) = (scene.add_home("Ann", 10), scene.add_home("Ned", 150))
    expect scene.promise(scene.vic, ned, [ann], note: "by quad").status() == 201
    expect scene.failed(scene.vic, ned, ann, note: "bogged").status() == 200
    expect scene.promise(scene.vic, ned, [ann]).status() == 201
    expect scene.kept(scene.vic, ned, ann).status() == 200

    line = HistoryLine {
      event: "",
      note: "",
      by: scene.member_id("vic"),
      neighbor: ned,
      bulletin: 1,
    }

    expect json.decode<List<HistoryLine>>(scene.history(ann).json_at("history")) == [
      HistoryLine { ..line, event: "promised", note: "by quad" },
      HistoryLine { ..line, event: "promise_failed", note: "bogged", bulletin: none },
      HistoryLine { ..line, event: "promised" },
      HistoryLine { ..line, event: "promise_kept" },
    ]
  })
}

test "a promise is for 1 to 20 different homes" with scenarios {
  with_server(() => {
    scene = Scene("moderate", lead: 3h)
    (ned, homes) = (scene.add_home("Ned", 150), List.filled_by(21, i => scene.add_home("{i}", 10)))
    expect scene.promise(scene.vic, ned, []).status() == 400
    expect scene.promise(scene.vic, ned, homes).status() == 400
    expect refusal_in(scene.promise(scene.vic, ned, [homes[0], homes[0]])) == "409 already_promised"
    expect scene.board().int_at("waiting.size") == 21
    expect scene.history(homes[0]).int_at("history.size") == 0

    expect scene.promise(scene.vic, ned, homes[..20]).status() == 201
    board = scene.board()
    expect board.int_at("in_progress.size") == 20 and board.int_at("waiting.size") == 1
    expect board.int_at("affected") == 21
  })
}
