// Taking a household off the board, by a revision, an edit or a deletion.
import server/scenarios { wait }
import ./common { Resident, Scene, details, refusal_in, sign_up, with_server }

test "a shorter stretch can't drop an untold household by accident" with scenarios {
  with_server(() => {
    scene = Scene()
    _ = scene.add_home("A", 20)
    _ = scene.ring(scene.add_home("B", 90), "spoke")
    expect scene.revise("minor", to_km: 10).text_at("error") == "households_untold"
    expect scene.revise("minor", to_km: 50, query: "?drop_told=true").status() == 200
    expect scene.lists() == "waiting: A"

    expect scene.revise("minor", to_km: 10, query: "?abandon_untold=true").status() == 200
    expect scene.lists() == ""
    expect scene.end().int_at("left_untold.size") == 0
  })
}

test "an edit or a deletion can't drop an untold household by accident" with scenarios {
  with_server(() => {
    (scene, bo) = (Scene("moderate", lead: 3h), sign_up("bo"))
    Resident { client: ann, home: id } = scene.add_resident("Ann", 10)
    path = "/households/{id}"
    for (sender, status, code) in [
      (ann, 409, "households_untold"),
      (scene.olive, 409, "households_untold"),
      (bo, 404, "not_found"),
    ] {
      for reply in [sender.put(path, details("Ann", 110)), sender.delete(path)] {
        expect reply.status() == status and reply.text_at("error") == code
      }
    }

    expect scene.lists() == "waiting: Ann" and ann.get(path).json_at("km") == "10.0"
    expect ann.put(path, details("Ann", 20)).status() == 200

    (sender, on_purpose) = (each(ann, scene.olive), "{path}?abandon_untold=true")
    if each("move", "delete") == "move" {
      expect sender.put(on_purpose, details("Ann", 110)).status() == 200
    } else {
      expect sender.delete(on_purpose).status() == 204
    }

    expect scene.lists() == ""
  })
}

test "a household can be deleted freely if it's told, unaffected or closing its account"
    with scenarios {
  with_server(() => {
    scene = Scene("moderate", lead: 3h)
    (bob, cy) = (scene.add_home("Bob", 30), scene.add_home("Cy", 50))
    (di, eve) = (scene.add_home("Di", 150), scene.add_home("Eve", 60))
    ann = scene.add_resident("Ann", 10)
    for home in [bob, cy] { expect scene.ring(home, "spoke") == "confirmed" }
    for home in [bob, cy, di] {
      expect scene.olive.delete("/households/{home}").status() == 204
    }

    expect ann.client.delete("/me").status() == 204
    wait(1m)
    expect scene.lists() == "waiting: Eve"

    expect scene.end("?abandon_untold=true").status() == 200
    expect scene.olive.delete("/households/{eve}").status() == 204
  })
}

test "a mistyped km can't drop a confirmed household by accident" with scenarios {
  with_server(() => {
    scene = Scene("moderate", lead: 3h)
    ann = scene.add_resident("Ann", 10)
    (bob, cy, di) = (scene.add_home("Bob", 30), scene.add_home("Cy", 50), scene.add_home("Di", 60))
    for home in [ann.home, bob, cy] { expect scene.ring(home, "spoke") == "confirmed" }

    path = "/households/{ann.home}"
    for sender in [ann.client, scene.olive] {
      refusal = sender.put(path, details("Ann", 110))
      expect refusal_in(refusal) == "409 households_dropped"
      expect refusal.text_at("message").contains(" 1 ")
    }

    expect sign_up("bo").put(path, details("Ann", 110)).status() == 404
    expect ann.look().text_at("status") == "confirmed" and ann.look().json_at("km") == "10.0"

    expect ann.client.put(path, details("Ann", 20)).status() == 200
    expect ann.client.put("{path}?drop_told=true", details("Ann", 110)).status() == 200
    expect scene.lists() == "confirmed: Bob Cy; waiting: Di"
    expect ann.client.put(path, details("Ann", 120)).status() == 200

    moved = scene.olive.put("/households/{bob}?abandon_untold=true", details("Bob", 110))
    expect moved.status() == 200 and scene.olive.delete("/households/{cy}").status() == 204
    expect refusal_in(scene.olive.put("/households/{di}?drop_told=true", details("Di", 110)))
      == "409 households_untold"
    expect scene.lists() == "waiting: Di"
  })
}

test "a mistyped stretch can't drop a confirmed household by accident" with scenarios {
  with_server(() => {
    scene = Scene("moderate", lead: 3h)
    expect scene.ring(scene.add_home("Ann", 10), "spoke") == "confirmed"
    for level in ["major", "moderate"] {
      expect refusal_in(scene.revise(level, from_km: 20)) == "409 households_dropped"
    }

    expect scene.latest().0 == 1

    (bob, on_purpose) = (scene.add_home("Bob", 15), "?drop_told=true")
    for query in ["", on_purpose] {
      expect refusal_in(scene.revise("major", from_km: 20, query: query)) == "409 households_untold"
    }

    for home in [bob, scene.add_home("Cy", 20)] { expect scene.ring(home, "spoke") == "confirmed" }
    expect scene.revise("major", from_km: 20).text_at("message").contains(" 2 ")
    expect scene.revise("major", from_km: 20, query: on_purpose).int_at("bulletin") == 2
    expect scene.lists() == "waiting: Cy"
  })
}

test "drop_told doesn't let a deletion or an ending abandon an untold household" with scenarios {
  with_server(() => {
    scene = Scene("moderate", lead: 3h)
    ann = scene.add_home("Ann", 10)
    for reply in [
      scene.olive.delete("/households/{ann}?drop_told=true"),
      scene.end("?drop_told=true"),
    ] {
      expect refusal_in(reply) == "409 households_untold"
    }

    ended = scene.end("?abandon_untold=true")
    expect ended.status() == 200 and ended.text_at("ended_by") == scene.member_id("olive")
    expect ended.json_at("left_untold") == "[\"{ann}\"]"
  })
}

type Untold = untried | being_rung | being_visited | promised | bad_number | no_phone | reopened

// This goes by the board alone, and not by the rule for what's refused.
test "however a home is untold, no edit or deletion takes it off the board unasked" with scenarios {
  how = each(Untold.all)
  with_server(() => {
    (scene, has_phone) = (Scene(), how is not :no_phone)
    Resident { client: ann, home: id } = scene.add_resident("Ann", 10, has_phone)
    match how {
      :untried | :no_phone => {}
      :being_rung => expect scene.take_on(scene.vic, id).status() == 200
      :being_visited => expect scene.take_on(scene.vic, id, "visit").status() == 200
      :promised => expect scene.promise(scene.vic, scene.add_home("Ned", 500), [id]).status() == 201
      :bad_number => expect scene.ring(id, "bad_number") == "visit"
      :reopened => {
        expect scene.ring(id, "spoke") == "confirmed"
        expect scene.revise("major").status() == 200
      }
    }

    lists = scene.lists()
    expect lists.ends_with(": Ann") and not lists.contains("confirmed")
    for sender in [ann, scene.olive] {
      for query in ["", "?abandon_untold=false", "?abandon_untold="] {
        for km in [0, 100, 101, 600, 601] {
          _ = sender.put("/households/{id}{query}", details("Ann", km, has_phone))
          expect scene.lists() == lists
        }

        _ = sender.delete("/households/{id}{query}")
        expect scene.lists() == lists
      }
    }
  })
}

type Standing = untold | told | told_by_neighbor | told_before_a_fall | told_before_a_rise

// This goes by the board alone, too.
test "told or not, no edit or revision takes a home off the board unasked" with scenarios {
  (standing, km) = (each(Standing.all), each(0, 50, 100))
  with_server(() => {
    scene = Scene("moderate")
    (ann, ned) = (scene.add_resident("Ann", km), scene.add_home("Ned", 500))
    if standing is :told_by_neighbor {
      expect scene.promise(scene.vic, ned, [ann.home]).status() == 201
      expect scene.kept(scene.vic, ned, ann.home).status() == 200
    } else if standing is not :untold {
      expect scene.ring(ann.home, "spoke") == "confirmed"
    }

    if standing is :told_before_a_fall {
      expect scene.revise("minor", query: scene.revises_latest()).status() == 200
    }

    if standing is :told_before_a_rise { expect scene.revise("major").status() == 200 }

    for query in ["", "?drop_told=false&abandon_untold=false", "?drop_told=", "?tell_again=true"] {
      for sender in [ann.client, scene.olive] {
        for typed in [101, 600, km] {
          _ = sender.put("/households/{ann.home}{query}", details("Ann", typed))
          expect scene.lists().ends_with(": Ann")
        }
      }

      for (from_km, to_km) in [(1, 100), (0, 99), (51, 100), (0, 49), (200, 300), (0, 100)] {
        _ = scene.revise("major", to_km: to_km, from_km: from_km, query: query)
        expect scene.lists().ends_with(": Ann")
      }
    }
  })
}
