// When a run is at risk, and what clears that.
import server/scenarios { Reply, TestClient, kill, start, wait }
import ./common { Scene, appoint, details, with_server }

test "an overdue driver is at risk until they check in, though someone else takes their stop"
    with scenarios {
  with_server(() => {
    scene = Scene("moderate", lead: 0s)
    body = details("Al", 6).replace(`"km":6`, `"km":6.5`)
    al = scene.olive.post("/rivers/{scene.river}/households", body).text_at("id")
    id = scene.set_out(scene.vic, `,"minutes":10`).text_at("id")
    wait(10m)
    expect scene.counts() == (1, 1) and scene.risk() == ("Al to_do", true)

    expect scene.next(scene.val).text_at("id") == al and scene.risk() == ("Al dropped", true)
    expect scene.report(scene.val, al, "spoke").status() == 200
    expect scene.risk() == ("Al dropped", true) and scene.lists() == "confirmed: Al"
    kill()
    start([])
    expect scene.risk() == ("Al dropped", true)

    expect scene.check_in(scene.olive, id).json_at("at_risk") == "false"
    expect scene.counts() == (1, 0) and scene.risk() == ("Al dropped", false)
  })
}

test "a home that rings in puts its driver at risk once it's cut off, unless they've checked in"
    with scenarios {
  checks_in = each(false, true)
  with_server(() => {
    scene = Scene("moderate", lead: 0s)
    al = scene.add_home("Al", 10)
    id = scene.set_out(scene.vic).text_at("id")
    wait(5m)
    expect scene.report(scene.val, al, "rang_in").status() == 200
    expect scene.risk() == ("Al dropped", false)
    wait(5m)
    if checks_in { expect scene.check_in(scene.vic, id).status() == 200 }
    wait(21m)
    expect scene.risk() == ("Al dropped", not checks_in)
  })
}

test "a driver who's bound for a cut-off home is at risk, unless they end the claim themselves"
    with scenarios {
  ending = each("taken back", "rang_in", "released", "nobody_home")
  with_server(() => {
    scene = Scene("moderate", lead: 0s)
    al = scene.add_home("Al", 2)
    expect scene.take_on(scene.vic, al, "visit").status() == 200
    expect scene.risk() == ("Al to_do", true)
    (reply, stop, at_risk) = match ending {
      "taken back" => (scene.release(scene.olive, al), "dropped", true)
      "rang_in" => (scene.report(scene.val, al, "rang_in"), "dropped", true)
      "released" => (scene.release(scene.vic, al), "dropped", false)
      else => (scene.report(scene.vic, al, "nobody_home"), "visited", false)
    }

    expect reply.status() == 200 and scene.risk() == ("Al {stop}", at_risk)
  })
}

type Departure = set_out | by_hand | checked_in | told_at_check_in | unaffected_at_check_in

type Interruption = next | ring | visit | release | rang_in | promise_kept

// Leaves the driver overdue, and on the way to a home that's untold and cut off. Returns that home.
fn Scene.strand(self, driver: TestClient, departure: Departure) -> Text {
  al = @add_home("Al", 0)
  bulletin = @revise("minor").int_at("bulletin")
  expect @report(@val, al, "rang_in", bulletin).text_at("status") == "confirmed"
  sooner = @water_at(0) - Clock.now() - 45m
  expect @revise("minor", sooner).status() == 200
  left = if departure is :by_hand { @take_on(driver, al, "visit") } else { @set_out(driver) }
  expect left.status() is 200 | 201

  if departure is :told_at_check_in { expect @revise("minor").status() == 200 }
  if departure is :unaffected_at_check_in {
    expect @olive.put("/households/{al}?abandon_untold=true", details("Al", 200)).status() == 200
  }

  if departure is not :set_out | :by_hand {
    expect @check_in(driver, @runs().text_at("runs.0.id")).status() == 200
  }

  expect @olive.put("/households/{al}", details("Al", 0)).status() == 200
  expect @revise("minor", sooner).status() == 200
  wait(2h)
  al
}

fn Scene.interrupt(self, by: TestClient, home: Str, neighbor: Str, how: Interruption) -> Reply {
  bulletin = by.get(@warning).int_at("bulletin")
  match how {
    :next => @next(by)
    :ring => @take_on(by, home)
    :visit => @take_on(by, home, "visit")
    :release => @release(by, home)
    :rang_in => @report(by, home, "rang_in", bulletin)
    :promise_kept => {
      expect @promise(by, neighbor, [home], bulletin).status() == 201
      @kept(by, neighbor, home, bulletin)
    }
  }
}

// The driver is an officer, as is Olive, so that either can release the claim.
test "however a stop is dropped, its run stays at risk unless the driver did it" with scenarios {
  set_time_limit(5m)
  (departure, how) = (each(Departure.all), each(Interruption.all))
  is_own = how is not :visit and each(false, true)
  with_server(() => {
    (scene, dee) = (Scene(lead: 5h), appoint("dee", "officer"))
    (ned, al) = (scene.add_home("Ned", 500), scene.strand(dee, departure))
    expect scene.risk() == ("Al to_do", true)

    expect scene.interrupt(if is_own { dee } else { scene.olive }, al, ned, how).status() == 200
    stop = if is_own and how is :rang_in { "Al visited" } else { "Al dropped" }
    expect scene.risk() == (stop, not is_own)

    // Once the claim has gone, what anyone does about the home changes nothing.
    for by in [scene.olive, dee] {
      for later in [Interruption.release, :ring, :rang_in] {
        _ = scene.interrupt(by, al, ned, later)
      }

      expect scene.risk() == (stop, not is_own)
    }

    expect scene.check_in(dee, scene.runs().text_at("runs.0.id")).json_at("at_risk") == "false"
  })
}

test "a stop that a bulletin confirms keeps its run at risk, until the driver checks in"
    with scenarios {
  with_server(() => {
    scene = Scene(lead: 5h)
    al = scene.strand(scene.vic, :set_out)
    expect scene.revise("minor").status() == 200
    wait(150m)
    expect scene.risk() == ("Al dropped", true)

    // He has now seen that Al is told, though he still has the claim.
    expect scene.check_in(scene.vic, scene.runs().text_at("runs.0.id")).status() == 200
    expect scene.risk() == ("Al dropped", false)
    expect scene.release(scene.olive, al).status() == 200
    expect scene.risk() == ("Al dropped", false)
  })
}
