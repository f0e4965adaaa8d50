// The order of calls, and handing out the next one.
import tasks
import server/scenarios { wait }
import ./common { Scene, with_server }

test "each volunteer is given the household with the least time that's free" with scenarios {
  with_server(() => {
    scene = Scene()
    (c, a, b) = (scene.add_home("C", 30), scene.add_home("A", 10), scene.add_home("B", 20))
    expect scene.queue() == "A B C"
    for _ in 0..2 { expect scene.next(scene.vic).text_at("id") == a }
    expect scene.next(scene.val).text_at("id") == b
    expect scene.report(scene.vic, a, "voicemail").status() == 200
    expect scene.next(scene.vic).text_at("id") == c
    expect scene.report(scene.vic, c, "spoke").status() == 200
    expect scene.next(scene.vic).status() == 204

    // A's wait is over, and Val's claim has run out.
    wait(10m)
    expect scene.queue() == "A B"
  })
}

test "those who never answer are still rung in turn, but after everyone else" with scenarios {
  with_server(() => {
    scene = Scene()
    (a, b) = (scene.add_home("A", 10), scene.add_home("B", 20))
    _ = scene.add_home("C", 90)
    for home in [a, a, a, b, b, b, a] {
      _ = scene.ring(home, "no_answer")
      wait(1s)
    }

    expect scene.queue() == "C"
    wait(10m)
    expect scene.queue() == "C B A" and scene.lists() == "waiting: C; visit: A B"
  })
}

test "after a rise, a home that's out of tries takes its turn until its next miss" with scenarios {
  with_server(() => {
    scene = Scene("moderate", lead: 3h)
    (ann, bob) = (scene.add_home("Ann", 1), scene.add_home("Bob", 90))
    for _ in 0..3 { _ = scene.ring(ann, "no_answer") }
    expect scene.ring(bob, "spoke") == "confirmed"
    wait(10m)
    expect scene.revise("major").status() == 200
    expect scene.queue() == "Ann Bob" and scene.lists() == "waiting: Bob; visit: Ann"
    expect scene.card(ann).text_at("visit_reason") == "unanswered"

    expect scene.ring(ann, "no_answer") == "visit"
    wait(10m)
    expect scene.queue() == "Bob Ann"
  })
}

type Revision = higher | tell_again | down_and_up | same | lower | sooner

test "a home that hasn't been tried since a rise is never behind one with more time"
    with scenarios {
  set_time_limit(5m)
  (revision, misses, miss) = (each(Revision.all), each(2, 3, 4), each("voicemail", "bad_number"))
  with_server(() => {
    scene = Scene("moderate", lead: 5h)
    (ann, _, _) = (scene.add_home("Ann", 20), scene.add_home("First", 1), scene.add_home("Bob", 90))
    for _ in 0..misses { _ = scene.ring(ann, miss) }
    reply = match revision {
      :higher => scene.revise("major")
      :tell_again => scene.revise("moderate", query: "?tell_again=true")
      :down_and_up => {
        expect scene.revise("minor", query: scene.revises_latest()).status() == 200
        scene.revise("moderate")
      }
      :same => scene.revise("moderate")
      :lower => scene.revise("minor", query: scene.revises_latest())
      :sooner => scene.revise("moderate", sooner: 2h)
    }

    expect reply.status() == 200
    wait(9m)
    expect scene.queue() == "First Bob"
    wait(1m)
    is_in_turn = misses < 3 or revision is :higher | :tell_again | :down_and_up
    expect scene.queue() == if is_in_turn { "First Ann Bob" } else { "First Bob Ann" }

    _ = scene.ring(ann, miss)
    wait(10m)
    expect scene.queue() == "First Bob Ann"
  })
}

test "volunteers who ask for the next call at once get different households" with scenarios {
  with_server(() => {
    scene = Scene()
    for name in ["A", "B", "C"] { _ = scene.add_home(name, 10) }
    volunteers = [scene.vic, scene.val, scene.olive]
    names = simulate(only: [], () => {
      tasks.map_index(3, i => scene.next(volunteers[i]).text_at("name"))
    })

    expect names.sorted().join(" ") == "A B C"
  })
}
