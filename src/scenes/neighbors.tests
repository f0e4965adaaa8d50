// Helpers: the neighbors who can take the word to a home that can't be reached.
import json
import server/scenarios { kill, start, wait }
import ./common { Scene, moment_in, names_in, set_helpers, with_server }

test "a household moves up the queue while it can tell an unreachable neighbor" with scenarios {
  with_server(() => {
    scene = Scene()
    for (name, km) in [("First", 10), ("Second", 18)] { _ = scene.add_home(name, km) }
    (a, ned) = (scene.add_home("A", 20), scene.add_home("Ned", 50))
    expect set_helpers(scene.olive, a, [ned]) == 200
    expect scene.queue() == "First Second A Ned"

    // Ned is now half an hour more urgent than A, which isn't enough to pass First.
    _ = scene.ring(a, "voicemail")
    expect scene.queue() == "First Ned Second"
    expect names_in(scene.card(ned), "can_tell") == "A"
    expect scene.card(a).text_at("helpers.0.status") == "waiting"

    expect scene.take_on(scene.val, a, "visit").status() == 200
    expect scene.queue() == "First Second Ned"
    expect names_in(scene.card(ned), "can_tell") == ""
  })
}

test "a home with no phone is chased through a helper, for as long as it has one" with scenarios {
  with_server(() => {
    scene = Scene()
    (a, ned) = (scene.add_home("A", 20, has_phone: false), scene.add_home("Ned", 50))
    expect set_helpers(scene.olive, a, [ned]) == 200
    expect scene.queue() == "Ned"
    _ = scene.ring(ned, "spoke")
    expect scene.queue() == "A"
    expect scene.card(a).text_at("helpers.0.phones.0") == "0491 570 156"

    expect scene.olive.delete("/households/{ned}").status() == 204
    expect scene.queue() == "" and scene.lists() == "visit: A"
    expect scene.olive.get("/households/{a}").int_at("helpers.size") == 0
  })
}

test "a call to its helper doesn't confirm a home with no phone, but a visit does" with scenarios {
  with_server(() => {
    scene = Scene("moderate", lead: 3h)
    (ned, ann) = (scene.add_home("Ned", 40), scene.add_home("Ann", 42, has_phone: false))
    expect set_helpers(scene.olive, ann, [ned]) == 200
    expect scene.ring(ned, "spoke") == "confirmed"
    expect scene.next(scene.vic).text_at("name") == "Ann"

    refusal = scene.report(scene.vic, ann, "spoke")
    expect refusal.status() == 409 and refusal.text_at("error") == "no_phone"
    expect scene.lists() == "confirmed: Ned; visit: Ann"
    expect scene.card(ann).text_at("claimed.purpose") == "phone"
    history = scene.history(ann)
    expect history.int_at("history.size") == 1
    expect history.text_at("history.0.event") == "claimed_to_phone"

    expect scene.take_on(scene.vic, ann, "visit").status() == 200
    expect scene.report(scene.vic, ann, "spoke").text_at("status") == "confirmed"
  })
}

test "in the last hour, a promise to tell a home with no phone lets the volunteer move on"
    with scenarios {
  with_server(() => {
    scene = Scene()
    (a, ned) = (scene.add_home("A", 0, has_phone: false), scene.add_home("Ned", 101))
    _ = scene.add_home("B", 1)
    expect set_helpers(scene.olive, a, [ned]) == 200
    wait(70m)
    expect scene.next(scene.vic).text_at("name") == "A"
    expect scene.promise(scene.vic, ned, [a]).status() == 201
    expect scene.next(scene.vic).text_at("name") == "B"
    expect scene.lists() == "visit: A B"
  })
}

test "a helper who has just failed isn't asked again at once, but another is" with scenarios {
  with_server(() => {
    scene = Scene()
    (a, ned) = (scene.add_home("A", 0, has_phone: false), scene.add_home("Ned", 101))
    _ = scene.add_home("B", 1)
    expect set_helpers(scene.olive, a, [ned]) == 200
    expect scene.promise(scene.vic, ned, [a]).status() == 201
    expect scene.failed(scene.vic, ned, a).status() == 200
    expect scene.queue() == "B"

    expect set_helpers(scene.olive, a, [ned, scene.add_home("Nan", 102)]) == 200
    expect scene.queue() == "A B"
  })
}

type HelperSays = will_go | told_them | cannot_go | nothing

test "whatever comes of chasing a home, the volunteer moves on, and it's chased again if it's untold"
    with scenarios {
  set_time_limit(5m)
  (has_phone, is_listed, is_last_hour) = (each(true, false), each(true, false), each(true, false))
  answer = each(HelperSays.all)
  with_server(() => {
    scene = Scene()
    (a, ned) = (scene.add_home("A", 0, has_phone), scene.add_home("Ned", 101))
    b = scene.add_home("B", 50)
    if is_listed { expect set_helpers(scene.olive, a, [ned]) == 200 }
    expect scene.promise(scene.vic, ned, [a], minutes: 5).status() == 201
    wait(if is_last_hour { 70m } else { 5m })

    // Vic rings the home if it has a phone, and then Ned.
    expect scene.next(scene.vic).text_at("name") == "A"
    if has_phone or answer is :nothing {
      expect scene.report(scene.vic, a, "no_answer").status() == 200
    }

    match answer {
      :will_go => expect scene.promise(scene.vic, ned, [a], minutes: 10).status() == 201
      :told_them => expect scene.kept(scene.vic, ned, a).status() == 200
      :cannot_go => expect scene.failed(scene.vic, ned, a).status() == 200
      :nothing => {}
    }

    expect scene.next(scene.vic).text_at("name") == "B"
    expect scene.report(scene.vic, b, "spoke").status() == 200
    wait(9m)
    expect scene.queue() == ""

    wait(1m)
    has_nobody_to_ring = not has_phone and not is_listed and answer is :cannot_go
    expect scene.queue() == if answer is :told_them or has_nobody_to_ring { "" } else { "A" }
  })
}

test "a helper with no phone moves up the queue for those on its card" with scenarios {
  with_server(() => {
    scene = Scene()
    (a, b) = (scene.add_home("A", 20, has_phone: false), scene.add_home("B", 50, has_phone: false))
    outside = scene.add_home("Outside", 101)
    _ = scene.add_home("Other", 30)

    // Outside can be rung and asked to tell B, who can then tell A.
    expect set_helpers(scene.olive, b, [outside]) == 200
    expect scene.queue() == "Other B"
    expect set_helpers(scene.olive, a, [b]) == 200
    expect names_in(scene.card(b), "can_tell") == "A"
    expect scene.queue() == "B Other"
  })
}

test "after a rise, a neighbor who had promised is rung early and asked again" with scenarios {
  with_server(() => {
    scene = Scene()
    (a, ned) = (scene.add_home("A", 20), scene.add_home("Ned", 50))
    _ = scene.ring(ned, "spoke")
    expect scene.promise(scene.vic, ned, [a]).status() == 201
    expect scene.revise("major").status() == 200
    expect scene.queue() == "Ned A"
    expect names_in(scene.next(scene.vic), "can_tell") == "A"
  })
}

test "after a rise, a neighbor who kept a promise is asked again" with scenarios {
  with_server(() => {
    scene = Scene("moderate", lead: 3h)
    ann = scene.add_home("Ann", 10, has_phone: false)
    (bob, ned) = (scene.add_home("Bob", 50), scene.add_home("Ned", 80))
    for home in [bob, ned] { expect scene.ring(home, "spoke") == "confirmed" }
    expect scene.promise(scene.vic, ned, [ann]).status() == 201
    expect scene.kept(scene.vic, ned, ann).text_at("status") == "confirmed"

    expect scene.revise("major").status() == 200
    expect scene.queue() == "Ned Bob"
    queue = scene.vic.get("{scene.warning}/queue")
    expect moment_in(queue, "queue.0.call_by") == scene.water_at(0) + 30m
    expect names_in(scene.card(ned), "can_tell") == "Ann"

    expect scene.ring(ned, "spoke", bulletin: 2) == "confirmed"
    expect scene.queue() == "Ann Bob"
    expect names_in(scene.card(ann), "helpers") == "Ned"
    expect scene.olive.get("/households/{ann}").int_at("helpers.size") == 0
  })
}

type Sequel =
  | nothing
  | rang_in
  | own_promise_failed
  | other_promise_failed
  | other_promise_overdue
  | other_promise_kept
  | removed
  | new_warning

test "the last neighbor who kept a promise is a helper until the warning ends" with scenarios {
  set_time_limit(5m)
  (sequel, has_phone) = (each(Sequel.all), each(false, true))
  with_server(() => {
    var scene = Scene("minor", lead: 5h)
    ann = scene.add_home("Ann", 10, has_phone)
    (ned, nan) = (scene.add_home("Ned", 80), scene.add_home("Nan", 90))
    for home in [ned, nan] { expect scene.ring(home, "spoke") == "confirmed" }
    expect scene.promise(scene.vic, ned, [ann]).status() == 201
      and scene.kept(scene.vic, ned, ann).status() == 200
    expect scene.revise("moderate").status() == 200
    for home in [ned, nan] { expect scene.ring(home, "spoke", bulletin: 2) == "confirmed" }

    match sequel {
      :nothing => {}
      :rang_in => expect scene.report(scene.vic, ann, "rang_in", 2).status() == 200
      :own_promise_failed | :other_promise_failed => {
        neighbor = if sequel is :own_promise_failed { ned } else { nan }
        expect scene.promise(scene.vic, neighbor, [ann], 2).status() == 201
          and scene.failed(scene.vic, neighbor, ann).status() == 200
      }
      :other_promise_overdue =>
        expect scene.promise(scene.vic, nan, [ann], 2, minutes: 5).status() == 201
      :other_promise_kept => {
        expect scene.promise(scene.vic, nan, [ann], 2).status() == 201
        expect scene.kept(scene.vic, nan, ann, 2).status() == 200
      }
      :removed => expect scene.olive.delete("/households/{ned}").status() == 204
      :new_warning => {
        expect scene.end("?abandon_untold=true").status() == 200
        scene = scene.warned()
      }
    }

    expect scene.revise("major").status() == 200
    if has_phone { expect scene.ring(ann, "no_answer") != "confirmed" }
    kill()
    start([])
    wait(10m)

    helpers = match sequel {
      :other_promise_overdue => "Ned Nan"
      :other_promise_kept => "Nan"
      :removed | :new_warning => ""
      else => "Ned"
    }

    expect names_in(scene.card(ann), "helpers") == helpers
    for _ in helpers.words() {
      card = scene.next(scene.vic)
      expect helpers.contains(card.text_at("name")) and names_in(card, "can_tell") == "Ann"
      expect scene.report(scene.vic, card.text_at("id"), "spoke", 3).status() == 200
    }

    expect scene.queue().starts_with("Ann") == (has_phone or helpers != "")
  })
}

test "only an officer lists helpers, who are other households on the river" with scenarios {
  with_server(() => {
    scene = Scene()
    (a, ned) = (scene.add_home("A", 20), scene.add_home("Ned", 50))
    far = scene.on_another_river().add_home("X", 5)
    expect set_helpers(scene.vic, a, [ned]) == 403
    for helper in [a, ned, far, "nobody"] {
      expect set_helpers(scene.olive, a, [ned, helper]) == 400
    }

    expect scene.promise(scene.vic, far, [a]).status() == 400
  })
}
