// Each scene is played twice, and those outside the secret have to be sent the same in both.
import json
import server/scenarios { TestClient, anonymous }
import server/two_worlds
import ./common { Resident, Scene, details, names_in, set_helpers, sign_up, with_server }

fn private_details(name: Str, km: Int, phone: Str, more: Str) -> Text {
  phones: List<Text> = [phone]
  json.object()
    .put("name", name)
    .put("km", km)
    .put("address", "{more} Road")
    .put("phones", phones)
    .put("notes", more)
    .finish()
}

// Sends the writes that two_worlds can't make up for itself. Only the replies' sameness matters.
fn Scene.pry(self, by: TestClient, home: Str, other: Str, run: Str) {
  _ = by.put("/households/{home}", details("Mine", 1))
  for query in ["", "?abandon_untold=true"] { _ = by.delete("/households/{home}{query}") }
  _ = @revise("major", by: by)
  _ = @release(by, home)
  for (neighbor, target) in [(home, other), (other, home)] {
    _ = @promise(by, neighbor, [target])
    _ = @failed(by, neighbor, target)
    _ = @kept(by, neighbor, target)
  }

  _ = @next(by)
  _ = @set_out(by)
  _ = @check_in(by, run)
  _ = @back(by, run)
}

test "another resident can't tell my household's details, or how its call went" with scenarios {
  set_time_limit(5m)
  secret = each("details", "call")
  two_worlds.run(with_server, worlds => {
    scene = Scene()
    Resident { client: ann, home: anns } = scene.add_resident("Ann", 20)
    Resident { client: bo, home: bos } = scene.add_resident("Bo", 21)
    expect set_helpers(scene.olive, bos, [anns]) == 200
    expect scene.ring(anns, "bad_number") == "visit"
    run = scene.set_out(scene.vic).text_at("id")
    expect scene.take_on(scene.vic, anns).status() == 200
    if secret == "details" {
      _ = worlds.secretly_either(
        owner: ann,
        outsiders: [bo, anonymous()],
        () => ann.put("/households/{anns}", private_details("Alroy", 21, "0491 570 157", "Dogs")),
        () => ann.put(
          "/households/{anns}?abandon_untold=true",
          private_details("Boorara", 300, "0491 570 158", "Deaf"),
        ),
      )
    } else {
      _ = worlds.secretly_either(
        owner: scene.olive,
        outsiders: [bo, anonymous()],
        () => scene.report(scene.vic, anns, "spoke"),
        () => scene.report(scene.vic, anns, "voicemail"),
      )
      expect scene.back(scene.vic, run).status() == 204
      expect scene.end("?abandon_untold=true").status() == 200
    }

    for outsider in [bo, anonymous()] { scene.pry(outsider, anns, bos, run) }
  })
}

test "my own card gives away nothing of a neighbor who can tell me, or whom I can tell"
    with scenarios {
  set_time_limit(5m)
  secret = each("details", "call")
  two_worlds.run(with_server, worlds => {
    scene = Scene()
    (ann, bo) = (scene.add_resident("Ann", 20), scene.add_resident("Bo", 21))
    expect set_helpers(scene.olive, bo.home, [ann.home]) == 200
    expect set_helpers(scene.olive, ann.home, [bo.home]) == 200
    expect scene.ring(ann.home, "bad_number") == "visit"
    run = scene.set_out(scene.vic).text_at("id")
    expect scene.take_on(scene.vic, ann.home).status() == 200
    card = scene.card(bo.home)
    expect names_in(card, "can_tell") == "Ann" and names_in(card, "helpers") == "Ann"

    // Either secret decides whether Ann is in one of those lists at all.
    if secret == "details" {
      _ = worlds.secretly_either(
        owner: ann.client,
        outsiders: [bo.client],
        () => ann.client.put("/households/{ann.home}", details("Alroy", 22)),
        () => ann.client.put("/households/{ann.home}", details("Boorara", 23, has_phone: false)),
      )
    } else {
      _ = worlds.secretly_either(
        owner: scene.olive,
        outsiders: [bo.client],
        () => scene.report(scene.vic, ann.home, "spoke"),
        () => scene.report(scene.vic, ann.home, "voicemail"),
      )
    }

    expect bo.look().status() == 200
    scene.pry(bo.client, ann.home, bo.home, run)
    expect bo.client.post("{scene.warning}/end", "").status() == 403
  })
}

test "a volunteer learns nothing of a home that no open warning affects, but a helper's name and phones"
    with scenarios {
  set_time_limit(5m)
  place = each("off the stretch", "helper", "after the end")
  two_worlds.run(with_server, worlds => {
    (scene, ann) = (Scene(), sign_up("ann"))
    km = if place == "after the end" { 20 } else { 200 }
    anns = scene.add_home("Wombula", km, by: ann)
    affected = scene.add_home("A", 90)
    expect scene.ring(affected, "voicemail") == "waiting"

    // The home was once a stop on Vic's run.
    expect scene.olive.put("/households/{anns}", details("Wombula", 20, false)).status() == 200
    run = scene.set_out(scene.vic).text_at("id")
    moved = scene.olive.put("/households/{anns}?abandon_untold=true", details("Wombula", km))
    expect moved.status() == 200
    if place == "helper" { expect set_helpers(scene.olive, affected, [anns]) == 200 }
    if place == "after the end" {
      expect scene.ring(anns, "spoke") == "confirmed" and scene.back(scene.vic, run).status() == 204
      expect scene.end("?abandon_untold=true").status() == 200
    }

    (name, phone) = if place == "helper" {
      ("Alroy", "0491 570 157")
    } else {
      ("Boorara", "0491 570 158")
    }

    _ = worlds.secretly_either(
      owner: ann,
      outsiders: [scene.vic],
      () => ann.put("/households/{anns}", private_details("Alroy", km, "0491 570 157", "Dogs")),
      () => ann.put("/households/{anns}", private_details(name, km + 5, phone, "Deaf")),
    )
    scene.pry(scene.vic, anns, affected, run)
    worlds.also_get([scene.path(anns), "{scene.path(anns)}/history", scene.path(affected)])
  })
}
