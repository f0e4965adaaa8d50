// The four lists.
import server/scenarios { wait }
import ./common { Scene, sign_up, with_server }

test "the board has the households on the warning's stretch, with the least time first"
    with scenarios {
  with_server(() => {
    scene = Scene()
    for (name, km) in [("C", 100), ("A", 0), ("B", 50)] { _ = scene.add_home(name, km) }
    (far, silent) = (scene.add_home("Far", 101), scene.add_home("Silent", 70, has_phone: false))
    elsewhere = scene.on_another_river().add_home("X", 5)
    expect scene.lists() == "waiting: A B C; visit: Silent"
    expect scene.card(silent).text_at("visit_reason") == "no_phone"
    for home in [far, elsewhere] { expect scene.card(home).status() == 404 }
    expect sign_up("ann").get("{scene.warning}/board").status() == 403

    expect scene.revise("minor", to_km: 200).status() == 200
    wait(1h)
    expect scene.lists() == "waiting: B C Far; visit: A Silent"
  })
}

test "a home is cut off from half an hour before its water, and keeps its list and its turn"
    with scenarios {
  with_server(() => {
    scene = Scene(lead: 40m)
    (a, _) = (scene.add_home("A", 0), scene.add_home("B", 50))
    for (pause, cut_off) in [(9m, "false"), (1m, "true"), (2h, "true")] {
      wait(pause)
      expect scene.card(a).json_at("cut_off") == cut_off
      expect scene.vic.get("{scene.warning}/queue").json_at("queue.0.cut_off") == cut_off
      expect scene.lists() == "waiting: B; visit: A" and scene.queue() == "A B"
    }
  })
}
