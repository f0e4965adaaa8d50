// A resident's view of their own home's card.
import server/scenarios { anonymous, wait }
import ./common {
  Resident, Scene, details, look_up, moment_in, names_in, set_helpers, set_role, with_server,
}

// Returns Vic's card for the home, with the warning's id added.
fn Scene.card_with_warning(self, home: Str) -> Text {
  card = @card(home).body
  "{card.trim_suffix("}")},\"warning\":\"{@warning.trim_prefix("/warnings/")}\"}"
}

// A moderate warning, with the water at km 0 now. Bea has no phone, and Gus is off the stretch.
type Street { scene: Scene, bea: Resident, flo: Resident, gus: Resident }

fn Street.new() -> Street {
  scene = Scene("moderate", lead: 0s, advice: "Move stock now")
  Street {
    bea: scene.add_resident("Bea", 20, has_phone: false),
    flo: scene.add_resident("Flo", 25),
    gus: scene.add_resident("Gus", 150),
    scene,
  }
}

test "a resident gets the volunteers' card for their home, with the warning's id" with scenarios {
  with_server(() => {
    Street { scene, flo, .. } = Street()
    card = flo.look()
    expect card.status() == 200 and "/warnings/{card.text_at("warning")}" == scene.warning
    expect card.int_at("bulletin") == 1 and card.text_at("level") == "moderate"
    expect card.text_at("advice") == "Move stock now"
      and scene.minute(moment_in(card, "arrival")) == 150
    expect card.json_at("cut_off") == "false" and card.text_at("status") == "waiting"
    expect card.body == scene.card_with_warning(flo.home)
  })
}

test "looking at a card doesn't tell the household, or change its turn" with scenarios {
  with_server(() => {
    Street { scene, flo, .. } = Street()
    for _ in 0..3 { expect flo.look().status() == 200 }
    expect scene.lists() == "waiting: Flo; visit: Bea"
    expect scene.history(flo.home).int_at("history.size") == 0
    expect scene.next(scene.vic).text_at("id") == flo.home
  })
}

test "a resident's card follows their call, and a rise" with scenarios {
  with_server(() => {
    Street { scene, flo, .. } = Street()
    expect scene.take_on(scene.vic, flo.home).status() == 200
    expect flo.look().text_at("status") == "in_progress"
    expect scene.report(scene.vic, flo.home, "voicemail").status() == 200
    missed = flo.look()
    expect missed.text_at("status") == "waiting"
    expect missed.text_at("last_miss.outcome") == "voicemail"
    _ = scene.ring(flo.home, "spoke")
    expect flo.look().text_at("status") == "confirmed"

    expect scene.revise("major").status() == 200
    risen = flo.look()
    expect risen.int_at("bulletin") == 2 and risen.text_at("level") == "major"
    expect risen.text_at("status") == "waiting"
    expect risen.int_at("last_told.bulletin") == 1
    expect risen.text_at("last_told.level") == "moderate"
  })
}

test "a resident's card shows a visitor on the way, until the run is overdue" with scenarios {
  with_server(() => {
    Street { scene, bea, .. } = Street()
    expect bea.look().text_at("status") == "visit"
    expect bea.look().text_at("visit_reason") == "no_phone"
    expect scene.set_out(scene.vic).status() == 201
    awaited = bea.look()
    expect awaited.text_at("status") == "in_progress"
    expect awaited.text_at("claimed.purpose") == "visit"
    expect scene.minute(moment_in(awaited, "claimed.until")) == 60

    wait(scene.water_at(0) + 90m - Clock.now() + 1ms)  // A wait is rounded down to the ms.
    late = bea.look()
    expect late.text_at("status") == "visit" and late.text_at("visit_reason") == "water_close"
    expect late.json_at("cut_off") == "true" and not late.contains("claimed")
  })
}

test "a resident has a card just while an open warning affects their home" with scenarios {
  with_server(() => {
    Street { scene, flo, gus, .. } = Street()
    expect gus.look().status() == 204
    expect gus.client.put("/households/{gus.home}", details("Gus", 50)).status() == 200
    expect gus.look().status() == 200 and scene.minute(moment_in(gus.look(), "arrival")) == 300

    // This home's river has never had a warning.
    expect scene.on_another_river().add_resident("Hal", 50).look().status() == 204

    expect scene.end("?abandon_untold=true").status() == 200
    expect flo.look().status() == 204 and gus.look().status() == 204

    next = scene.warned()
    card = flo.look()
    expect card.status() == 200 and "/warnings/{card.text_at("warning")}" == next.warning
    expect card.int_at("bulletin") == 1 and card.text_at("level") == "minor"
  })
}

test "only its resident or an officer looks up a home's card" with scenarios {
  with_server(() => {
    Street { scene, bea, flo, gus } = Street()
    unknown = bea.client.get("/households/nobody")
    for other in [bea.client, scene.vic] {
      for home in [flo.home, gus.home, "nobody"] {
        refusal = look_up(other, home)
        expect refusal.status() == 404 and refusal.body == unknown.body
      }
    }

    expect look_up(anonymous(), flo.home).status() == 401
    expect look_up(scene.olive, flo.home).status() == 200
    expect look_up(scene.olive, gus.home).status() == 204
    expect flo.client.get(scene.path(flo.home)).status() == 403
  })
}

test "a resident's card has no neighbor but their own homes, unless they're a volunteer"
    with scenarios {
  with_server(() => {
    Street { scene, bea, flo, gus } = Street()
    hut = scene.add_home("Hut", 30, has_phone: false, by: flo.client)
    shed = scene.add_home("Shed", 35, by: flo.client)
    for home in [bea.home, hut, scene.add_home("Ivy", 40, has_phone: false)] {
      expect set_helpers(scene.olive, home, [flo.home]) == 200
    }

    expect set_helpers(scene.olive, flo.home, [gus.home, shed]) == 200
    expect scene.promise(scene.vic, gus.home, [flo.home]).status() == 201
    own = flo.look()
    expect names_in(own, "can_tell") == "Hut" and names_in(own, "helpers") == "Shed"
    expect own.text_at("status") == "in_progress" and own.text_at("promise.neighbor") == gus.home
    expect names_in(bea.look(), "helpers") == ""

    whole = look_up(scene.olive, flo.home)
    expect whole.int_at("can_tell.size") == 3 and names_in(whole, "helpers") == "Gus Shed"
    expect whole.body == scene.card_with_warning(flo.home)
    expect set_role(scene.olive, scene.member_id("flo"), "volunteer") == 204
    expect flo.look().body == whole.body
    expect set_role(scene.olive, scene.member_id("flo"), "resident") == 204
    expect flo.look().body == own.body
  })
}
