// Claiming a household, and reporting each attempt.
import tasks
import server/scenarios { kill, start, wait }
import ./common { Scene, details, fields_in, refusal_in, with_server }

test "only a conversation confirms a household, and each attempt is in its history" with scenarios {
  with_server(() => {
    scene = Scene()
    home = scene.add_home("A", 50)
    expect scene.ring(home, "voicemail") == "waiting"
    expect scene.ring(home, "no_answer") == "waiting"
    expect scene.ring(home, "voicemail") == "visit"
    expect scene.take_on(scene.val, home, "visit").text_at("status") == "in_progress"
    expect scene.report(scene.val, home, "nobody_home").text_at("visit_reason") == "nobody_home"
    expect scene.ring(home, "bad_number") == "visit"
    expect scene.report(scene.val, home, "rang_in").text_at("last_told.how") == "rang_in"
    expect scene.board().json_at("everyone_told") == "true"

    history = scene.olive.get("{scene.path(home)}/history")
    events = [1, 3, 6, 7, 9, 10].map(i => history.text_at("history.{i}.event")).join(" ")
    expect events == "voicemail no_answer claimed_to_visit nobody_home bad_number rang_in"
  })
}

test "a rise reopens every call, and a report of the old bulletin doesn't close one"
    with scenarios {
  with_server(() => {
    scene = Scene()
    (a, b) = (scene.add_home("A", 50), scene.add_home("B", 60))
    expect scene.ring(a, "spoke") == "confirmed"
    expect scene.take_on(scene.val, b).text_at("level") == "minor"
    expect scene.revise("major").status() == 200
    expect scene.lists() == "in_progress: B; waiting: A"
    expect scene.report(scene.val, b, "spoke", bulletin: 1).text_at("status") == "waiting"

    expect scene.ring(a, "spoke", bulletin: 2) == "confirmed"
    expect scene.revise("moderate", sooner: 1h, query: scene.revises_latest()).status() == 200
    expect scene.lists() == "confirmed: A; waiting: B"
    expect scene.revise("moderate", sooner: 61m).status() == 200
    expect scene.lists() == "waiting: A B"
  })
}

test "a conversation has to name a bulletin that covered the household" with scenarios {
  with_server(() => {
    scene = Scene()
    home = scene.add_home("A", 150)
    expect scene.revise("minor", to_km: 200).status() == 200
    expect scene.take_on(scene.vic, home).status() == 200
    expect scene.vic.post("{scene.path(home)}/attempts", `{"outcome":"spoke"}`).status() == 400
    for number in [0, 1, 3] {
      expect scene.report(scene.vic, home, "spoke", number).status() == 400
    }

    expect scene.lists() == "in_progress: A"
  })
}

test "a conversation doesn't confirm a household whose km was corrected after it was claimed"
    with scenarios {
  with_server(() => {
    scene = Scene()
    home = scene.add_home("A", 90)
    expect scene.take_on(scene.vic, home).status() == 200

    // A turns out to be 80 km upstream, where the water comes eight hours sooner than Vic read out.
    expect scene.olive.put("/households/{home}", details("A", 10)).status() == 200
    expect scene.report(scene.vic, home, "spoke").text_at("error") == "km_corrected"
    expect scene.board().int_at("confirmed.size") == 0

    // Vic gets the new card, in either way, and reads that out.
    _ = if each(true, false) { scene.take_on(scene.vic, home) } else { scene.next(scene.vic) }
    expect scene.report(scene.vic, home, "spoke").text_at("status") == "confirmed"
  })
}

test "a claim ends when it's released, taken back or runs out, but not at a restart"
    with scenarios {
  with_server(() => {
    scene = Scene()
    home = scene.add_home("A", 50)
    expect scene.take_on(scene.vic, home).status() == 200
    expect scene.report(scene.val, home, "spoke").text_at("error") == "not_your_claim"
    expect scene.release(scene.val, home).text_at("error") == "not_your_claim"
    for member in [scene.vic, scene.olive] {
      expect scene.release(member, home).text_at("status") == "waiting"
      expect scene.take_on(scene.vic, home).status() == 200
    }

    kill()
    start([])
    expect scene.take_on(scene.val, home).text_at("error") == "already_claimed"
    wait(10m)
    expect scene.lists() == "waiting: A"
  })
}

test "only an officer releases a household that nobody has claimed" with scenarios {
  with_server(() => {
    scene = Scene("moderate", lead: 3h)
    ann = scene.add_home("Ann", 10)
    expect refusal_in(scene.release(scene.vic, ann)) == "409 not_your_claim"
    expect scene.history(ann).int_at("history.size") == 0

    expect scene.release(scene.olive, ann).status() == 200
    expect scene.history(ann).int_at("history.size") == 1
    expect scene.last_event(ann) == ("released", scene.member_id("olive"))
  })
}

test "a report that's wrong in several ways gets the refusals in a fixed order" with scenarios {
  with_server(() => {
    scene = Scene("moderate", lead: 3h)
    ann = scene.add_home("Ann", 10, has_phone: false)
    expect scene.take_on(scene.vic, ann).status() == 200
    expect scene.olive.put("/households/{ann}", details("Ann", 20, false)).status() == 200

    expect scene.report(scene.vic, ann, "spoke", bulletin: 2).status() == 400
    expect refusal_in(scene.report(scene.vic, ann, "spoke")) == "409 no_phone"
    expect refusal_in(scene.report(scene.vic, ann, "rang_in")) == "409 km_corrected"
    expect refusal_in(scene.report(scene.vic, ann, "nobody_home")) == "409 not_a_visit"
    expect scene.report(scene.vic, ann, "no_answer").status() == 200
  })
}

test "a household's history comes in pages of 200" with scenarios {
  with_server(() => {
    scene = Scene("moderate", lead: 3h)
    ann = scene.add_home("Ann", 10)
    for _ in 0..200 { expect scene.take_on(scene.vic, ann).status() == 200 }
    expect scene.release(scene.vic, ann).status() == 200

    first = scene.history(ann)
    expect fields_in(first, "history", "event") == "claimed_to_phone ".repeat(200).trim()
    second = scene.vic.get("{scene.path(ann)}/history?after={first.text_at("next")}")
    expect fields_in(second, "history", "event") == "released" and not second.contains(`"next"`)
  })
}

test "when two volunteers claim a household at once, one gets it" with scenarios {
  with_server(() => {
    scene = Scene()
    (home, volunteers) = (scene.add_home("A", 50), [scene.vic, scene.val])
    statuses = simulate(only: [], () => {
      tasks.map_index(2, i => scene.take_on(volunteers[i], home).status())
    })

    expect statuses.sorted() == [200, 409]
  })
}
