// Crashes, disk faults, and requests of different kinds that race.
import tasks
import server/scenarios
import ./common { Scene, names_in, stops_in, with_server }

// This runs many times, each with a different fault: a crash, a power loss, a full disk or a failed
// sync, at each write in turn.
test "whatever fails, an acknowledged report is kept, and a retry doesn't count it twice"
    with scenarios {
  with_server(() => {
    scene = Scene()
    (homes, outcomes) = ([scene.add_home("A", 20), scene.add_home("B", 30)], ["spoke", "voicemail"])
    for home in homes { expect scene.take_on(scene.vic, home).status() == 200 }
    senders = homes.map(home => scene.vic.with_header("idempotency-key", home))
    replies =
      simulate(() => tasks.map_index(2, i => scene.report(senders[i], homes[i], outcomes[i])))
    if replies[0].end is :status(200) { expect scene.lists().starts_with("confirmed: A;") }
    if replies[1].end is :status(200) { expect scene.card(homes[1]).contains("voicemail") }

    for i in 0..2 {
      expect scene.report(senders[i], homes[i], outcomes[i]).status() == 200
    }

    expect scene.lists() == "confirmed: A; waiting: B"
    expect scene.card(homes[1]).int_at("last_miss.in_a_row") == 1
  })
}

test "whatever fails, a run and its claims are saved together, and a retry gets the same run"
    with scenarios {
  with_server(() => {
    scene = Scene()
    for km in [20, 30] { _ = scene.add_home("H{km}", km, has_phone: false) }
    sender = scene.vic.with_header("idempotency-key", "out")
    reply = simulate(() => scene.set_out(sender))
    is_out = scene.counts() == (1, 0)
    if reply.end is :status(201) { expect is_out }
    expect scene.lists() == if is_out { "in_progress: H20 H30" } else { "visit: H20 H30" }

    expect stops_in(scene.set_out(sender)) == "H20 to_do, H30 to_do" and scene.counts() == (1, 0)
  })
}

test "a volunteer who sets out as they close their account is either refused or shown as out"
    with scenarios {
  with_server(() => {
    scene = Scene()
    _ = scene.add_home("A", 20, has_phone: false)
    statuses = simulate(only: [], () => tasks.map_index(2, i => {
      if i == 0 { scene.vic.delete("/me").status() } else { scene.set_out(scene.vic).status() }
    }))

    expect statuses == [204, 201] or statuses == [204, 401]
    expect names_in(scene.runs(), "runs") == if statuses[1] == 201 { "vic" } else { "" }
  })
}

test "a report that races with a rise never confirms the higher warning" with scenarios {
  with_server(() => {
    scene = Scene()
    home = scene.add_home("A", 20)
    expect scene.take_on(scene.vic, home).status() == 200
    statuses = simulate(only: [], () => tasks.map_index(2, i => {
      if i == 0 {
        scene.report(scene.vic, home, "spoke").status()
      } else {
        scene.revise("major").status()
      }
    }))

    expect statuses == [200, 200] and scene.lists() == "waiting: A"
  })
}

test "a deletion that races with a rise is refused, unless it comes first" with scenarios {
  with_server(() => {
    scene = Scene()
    home = scene.add_home("A", 20)
    expect scene.ring(home, "spoke") == "confirmed"
    statuses = simulate(only: [], () => tasks.map_index(2, i => {
      if i == 0 {
        scene.olive.delete("/households/{home}").status()
      } else {
        scene.revise("major").status()
      }
    }))

    expect (statuses == [204, 200] and scene.lists() == "")
      or (statuses == [409, 200] and scene.lists() == "waiting: A")
  })
}
