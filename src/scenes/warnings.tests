// Issuing, revising and ending a warning, and the slips that a revision refuses.
import tasks
import server/scenarios { kill, start }
import ./common {
  Scene, add_river, appoint, details, forecast, level_names, log_in, refusal_in, with_server,
}

test "an officer issues one warning for a river, and revises it" with scenarios {
  with_server(() => {
    (olive, vic) = (appoint("olive", "officer"), appoint("vic", "volunteer"))
    path = "/rivers/{add_river(olive)}/warnings"
    minor = forecast("minor", Clock.now() + 2h)
    expect vic.post(path, minor).status() == 403
    id = olive.post(path, minor).text_at("id")
    expect olive.post(path, minor).text_at("error") == "already_warned"

    major = forecast("major", Clock.now() + 2h)
    expect vic.put("/warnings/{id}", major).status() == 403
    expect olive.put("/warnings/{id}", major).int_at("bulletin") == 2
    expect vic.get("/warnings/{id}").text_at("level") == "major"
    expect vic.get("/warnings").int_at("warnings.size") == 1
  })
}

test "a forecast needs a known level, and points that run down the river" with scenarios {
  with_server(() => {
    admin = log_in("admin")
    (path, water) = ("/rivers/{add_river(admin)}/warnings", Clock.now() + 2h)
    expect admin.post(path, forecast("biblical", water)).status() == 400
    expect admin.post(path, forecast("minor", water, to_km: 0)).status() == 400
    expect admin.post(path, forecast("minor", water, to_km: 601)).status() == 400
    expect admin.post(path, `{"level":"minor","arrivals":[]}`).status() == 400
    expect admin.post("/rivers/nowhere/warnings", forecast("minor", water)).status() == 404
  })
}

test "new advice reopens every call if the officer asks, and otherwise none" with scenarios {
  with_server(() => {
    scene = Scene("major", lead: 3h)
    (ann, cy) = (scene.add_home("Ann", 10), scene.add_home("Cy", 50))
    expect scene.ring(ann, "spoke") == "confirmed"
    expect scene.promise(scene.vic, ann, [cy]).status() == 201

    expect scene.revise("major", advice: "Leave now").int_at("bulletin") == 2
    expect scene.lists() == "confirmed: Ann; in_progress: Cy"

    third = scene.revise("major", advice: "Leave now", query: "?tell_again=true")
    expect third.int_at("bulletin") == 3 and third.text_at("level") == "major"
    expect scene.lists() == "waiting: Ann Cy"

    kill()
    start([])
    late = scene.report(scene.vic, ann, "rang_in", bulletin: 2)
    expect late.int_at("last_told.bulletin") == 2 and late.text_at("status") == "waiting"
    expect scene.kept(scene.vic, ann, cy).text_at("status") == "waiting"
    expect scene.report(scene.vic, ann, "rang_in", bulletin: 3).text_at("status") == "confirmed"
  })
}

test "ending a warning records who was left untold, and the next one starts afresh" with scenarios {
  with_server(() => {
    scene = Scene()
    (a, b) = (scene.add_home("A", 20), scene.add_home("B", 30))
    _ = scene.ring(a, "spoke")
    expect scene.vic.post("{scene.warning}/end?abandon_untold=true", "").status() == 403
    expect scene.end().text_at("error") == "households_untold"
    expect scene.end("?abandon_untold=true").status() == 200

    for reply in [scene.take_on(scene.vic, b), scene.revise("major"), scene.history(a)] {
      expect reply.text_at("error") == "ended"
    }

    expect scene.olive.get("{scene.path(a)}/history").int_at("history.size") == 2
    expect scene.vic.get("/warnings").int_at("warnings.size") == 0

    expect scene.warned().lists() == "waiting: A B"
    past = scene.olive.get("/rivers/{scene.river}/warnings")
    expect past.json_at("warnings.1.left_untold") == "[\"{b}\"]"
  })
}

// ## Slips in a revision

test "an officer who works from an old bulletin can't undo a rise" with scenarios {
  with_server(() => {
    scene = Scene("moderate", lead: 3h)
    expect scene.revise("major").int_at("bulletin") == 2
    for (query, level) in [
      ("", "moderate"),
      ("revises=1", "moderate"),
      ("revises=1", "major"),
      ("revises=3", "major"),
    ] {
      refusal = scene.revise(level, query: "?{query}")
      expect refusal_in(refusal) == "409 stale_revision"
      expect refusal.text_at("message").contains("2") and refusal.contains("major")
    }

    for query in ["revises=two", "revises="] {
      expect scene.revise("major", query: "?{query}").status() == 400
    }

    expect scene.latest() == (2, "major")
    expect scene.revise("major").int_at("bulletin") == 3
    expect scene.revise("moderate", query: "?revises=3").int_at("bulletin") == 4

    officers = [scene.olive, log_in("admin")]
    replies = simulate(only: [], () => {
      tasks.map_index(2, i => scene.revise("moderate", query: "?revises=4", by: officers[i]))
    })

    expect replies.count(reply => reply.status() == 200) == 1
    expect replies.any(reply => reply.status() == 409 and reply.contains("stale_revision"))
    expect scene.latest() == (5, "moderate")
  })
}

// This goes by the warning alone, and not by the rule for what's refused.
test "whatever else is sent, a level only falls if the officer names the latest bulletin"
    with scenarios {
  flags = each("", "&tell_again=true", "&abandon_untold=true&drop_told=true")
  with_server(() => {
    scene = Scene()
    for height, was in level_names {
      for level in level_names[..height] {
        latest = scene.revise(was).int_at("bulletin")
        for number in [Int.min_value(), -1, 0, 1, latest - 1, latest + 1, Int.max_value()] {
          for query in ["", "revises={number}", "revises={latest}&revises={number}"] {
            _ = scene.revise(level, query: "?{query}{flags}")
            expect scene.latest() == (latest, was)
          }
        }

        expect scene.revise(level, query: "?revises={latest}{flags}").status() == 200
        expect scene.latest() == (latest + 1, level)
      }
    }
  })
}

test "a stale revision is refused as stale, even if it also drops homes" with scenarios {
  is_told = each(false, true)
  with_server(() => {
    scene = Scene("moderate")
    home = scene.add_home("Ann", 90)
    if is_told { expect scene.ring(home, "spoke") == "confirmed" }
    for (query, level) in [("", "minor"), ("?revises=2", "major")] {
      reply = scene.revise(level, to_km: 50, query: query)
      expect refusal_in(reply) == "409 stale_revision"
    }
  })
}

test "a misspelled flag on a revision is refused, and other routes ignore one" with scenarios {
  with_server(() => {
    scene = Scene("moderate", lead: 3h)
    ann = scene.add_home("Ann", 10)
    expect scene.ring(ann, "spoke") == "confirmed"
    for (query, name) in [
      ("tell-again=true", "tell-again"),
      ("tellagain=true", "tellagain"),
      ("Tell_Again=true", "Tell_Again"),
      ("tell_again=true&abandon=true", "abandon"),
    ] {
      refusal = scene.revise("moderate", query: "?{query}")
      expect refusal.status() == 400 and refusal.text_at("message").starts_with("{name}:")
    }

    expect scene.latest() == (1, "moderate") and scene.lists() == "confirmed: Ann"
    all_four = "tell_again=true&revises=1&drop_told=true&abandon_untold=true"
    expect scene.revise("moderate", query: "?{all_four}").status() == 200
    expect scene.lists() == "waiting: Ann"

    expect scene.vic.get("{scene.warning}/board?x=1").status() == 200
    expect scene.olive.put("/households/{ann}?revises=x", details("Ann", 11)).status() == 200
    others = "?abandon_untold=true&drop_told=x&x=1"
    expect scene.olive.delete("/households/{ann}{others}").status() == 204
    expect scene.end(others).status() == 200
  })
}

// Returns `text` with each byte in turn left out, doubled, capitalized, escaped or replaced.
fn typos_of(text: Str) -> List<Text> {
  var typos = List<Text>()
  for i in 0..text.size {
    byte = text[i..i + 1]
    escaped = "%{Int(text[i]).hex(2)}"
    for typed in ["", "{byte}{byte}", byte.upper_ascii(), escaped, "-", "+", "&", ";", "?", "%ff"] {
      typos.push("{text[..i]}{typed}{text[i + 1..]}")
    }
  }

  typos
}

// This goes by what happens to the home, and not by the list of names.
test "however tell_again is mistyped, a revision either reopens the calls or is refused"
    with scenarios {
  set_time_limit(5m)
  others = each("", "drop_told=true&", "abandon_untold=true;", "&")
  with_server(() => {
    scene = Scene()
    ann = scene.add_home("Ann", 10)
    for typo in typos_of("tell_again=true") + ["=true", "true", "tell_again", "tell_again[]=true"] {
      before = scene.latest()
      expect scene.report(scene.vic, ann, "rang_in", before.0).text_at("status") == "confirmed"
      status = scene.revise("minor", query: "?{others}{typo}").status()
      outcome = "{status} {scene.latest().0 - before.0} {scene.lists()}"
      expect (typo, outcome) is (_, "200 1 waiting: Ann" | "400 0 confirmed: Ann")
    }
  })
}
