// Signing a household up, and who may change it.
import server/scenarios { wait }
import ./common { Scene, add_river, appoint, details, fields_in, log_in, sign_up, with_server }

test "a household is for its resident and the officers" with scenarios {
  with_server(() => {
    (olive, vic) = (appoint("olive", "officer"), appoint("vic", "volunteer"))
    (ann, bo) = (sign_up("ann"), sign_up("bo"))
    river = add_river(olive)
    id = ann.post("/rivers/{river}/households", details("Wombula", 20)).text_at("id")
    for other in [bo, vic] {
      expect other.get("/households/{id}").status() == 404
      expect other.put("/households/{id}", details("Mine", 1)).status() == 404
      expect other.delete("/households/{id}").status() == 404
      expect other.get("/households").int_at("households.size") == 0
      expect other.get("/rivers/{river}/households").status() == 403
    }

    expect olive.put("/households/{id}", details("Wombula Downs", 21)).status() == 200
    expect ann.get("/households").text_at("households.0.name") == "Wombula Downs"
    expect ann.delete("/households/{id}").status() == 204
    expect olive.get("/rivers/{river}/households").int_at("households.size") == 0
  })
}

test "a household has to be on a river, and a resident has up to 20" with scenarios {
  with_server(() => {
    ann = sign_up("ann")
    path = "/rivers/{add_river(log_in("admin"))}/households"
    expect ann.post("/rivers/nowhere/households", details("A", 1)).status() == 404
    expect ann.post(path, details("A", 601)).status() == 400
    expect ann.post(path, details("A", 1).replace("0491 570 156", "soon")).status() == 400
    id = ann.post(path, details("A", 600)).text_at("id")
    expect ann.put("/households/{id}", details("A", 601)).status() == 400
    for km in 1..20 { expect ann.post(path, details("A", km)).status() == 201 }
    expect ann.post(path, details("A", 20)).status() == 409
  })
}

test "a resident's households leave with them, but those that an officer signed up stay"
    with scenarios {
  with_server(() => {
    (olive, ann) = (appoint("olive", "officer"), sign_up("ann"))
    path = "/rivers/{add_river(olive)}/households"
    for (member, name) in [(ann, "Ann's"), (olive, "By phone")] {
      expect member.post(path, details(name, 1)).status() == 201
      expect member.delete("/me").status() == 204
    }

    wait(1m)
    left = log_in("admin").get(path)
    expect left.int_at("households.size") == 1 and left.text_at("households.0.name") == "By phone"
  })
}

test "a river's households come in pages of 200" with scenarios {
  with_server(() => {
    scene = Scene("moderate", lead: 3h)
    homes = List.filled_by(201, i => scene.add_home("{i}", 10))
    path = "/rivers/{scene.river}/households"
    first = scene.olive.get(path)
    second = scene.olive.get("{path}?after={first.text_at("next")}")
    expect first.int_at("households.size") == 200 and not second.contains(`"next"`)
    listed = [first, second].map(page => fields_in(page, "households", "id")).join(" ")
    expect listed.words().list().sorted().join(" ") == homes.sorted().join(" ")
  })
}
