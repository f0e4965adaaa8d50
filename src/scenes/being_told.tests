// Nobody is confirmed who hasn't really been told. These scenes keep their own record of what was
// heard, and don't go by the server's.
import json
import server/scenarios { Reply, wait }
import ./common { Scene, details, level_names, moment_in, names_in, with_server }

// ## A model of who has been told
// It's written from the spec's words and README.md, and calls nothing of the server's.

type Home = Int where 0 <= it <= 2

type Height = Int where 0 <= it <= 2

// `is_late` means that the report is of the bulletin before the latest.
type Step =
  | set_level(Height)
  | speak(Home, is_late: Bool, is_visit: Bool)
  | leave_voicemail(Home)
  | get_promise(Home)
  | hear_back(Home, is_late: Bool)
  | set_out(Home)
  | let_time_pass

type Steps = List<Step> where it.size <= 25

// `heights` has each bulletin's level, and `heard` the bulletins that each home has really heard.
fn has_been_told(heights: [Int], heard: [Int]) -> Bool {
  heard.any(number => every i in number..heights.size { heights[i] <= heights[i - 1] })
}

test "whatever happens, each home is in one list, and is confirmed just when it has been told" (
  steps: Steps,
) with scenarios {
  set_time_limit(5m)
  with_server(() => {
    scene = Scene()
    homes = [0, 1, 2].map(i => scene.add_home("H{i}", 10 * i, has_phone: i > 0))
    ned = scene.add_home("Ned", 500)
    var heights: List<Int> = [0], heard = List.filled(3, List<Int>()), given = [0; 3]
    for step in steps {
      (latest, previous) = (heights.size, max(heights.size - 1, 1))
      match step {
        :set_level(height) => {
          expect scene.revise(level_names[height], query: scene.revises_latest()).status() == 200
          heights.push(height)
        }
        :speak(i, is_late, is_visit) => {
          number = if is_late { previous } else { latest }
          purpose = if is_visit { "visit" } else { "phone" }
          if scene.take_on(scene.vic, homes[i], purpose).status() == 200 {
            reply = scene.report(scene.vic, homes[i], "spoke", number)
            if i > 0 or is_visit {
              expect reply.status() == 200
              heard[i].push(number)
            } else {
              expect reply.text_at("error") == "no_phone"
            }
          }
        }
        :leave_voicemail(i) => if scene.take_on(scene.vic, homes[i]).status() == 200 {
          expect scene.report(scene.vic, homes[i], "voicemail", latest).status() == 200
        }
        :get_promise(i) => if scene.promise(scene.vic, ned, [homes[i]], latest).status() == 201 {
          given[i] = latest
        }
        :hear_back(i, is_late) => {
          number = if is_late { previous } else { latest }
          if scene.kept(scene.vic, ned, homes[i], number).status() == 200 {
            expect number <= given[i]
            heard[i].push(number)
          }
        }
        :set_out(i) => _ = scene.take_on(scene.val, homes[i], "visit")
        :let_time_pass => wait(40m)
      }

      reply = scene.board()
      lists = ["confirmed", "in_progress", "waiting", "visit"].map(list => names_in(reply, list))
      for i in 0..3 {
        expect lists.sum(names => names.count("H{i}")) == 1
        expect lists[0].contains("H{i}") == has_been_told(heights, heard[i])
      }
    }
  })
}

// ## What a household really heard
// This goes by the card that the volunteer was sent, and not by the server's record of the call.

type Telling = spoke | rang_in | through_neighbor

type Surprise = km_corrected(Int) | water_sooner(Duration) | long_call

// The household starts at km 50, and ten km is an hour.
const surprises: List<Surprise> = [
  :km_corrected(10),
  :km_corrected(44),
  :km_corrected(50),
  :km_corrected(90),
  :water_sooner(40m),
  :water_sooner(5h),
  :water_sooner(-2h),
  :long_call,
]

fn Scene.spring(self, surprise: Surprise, home: Str) {
  match surprise {
    :km_corrected(km) => expect @olive.put("/households/{home}", details("A", km)).status() == 200
    :water_sooner(sooner) => expect @revise("minor", sooner).status() == 200
    :long_call => wait(15m)
  }
}

test "whatever changes during a call, nobody is confirmed for water over an hour sooner than they heard"
    with scenarios {
  set_time_limit(5m)
  (telling, purpose) = (each(Telling.all), each("phone", "visit"))
  with_server(() => {
    scene = Scene()
    ned = scene.add_home("Ned", 500)
    for first in surprises {
      for second in surprises {
        expect scene.revise("minor").status() == 200
        home = scene.add_home("A", 50)
        heard = scene.take_on(scene.vic, home, purpose)
        for surprise in [first, second] { scene.spring(surprise, home) }

        bulletin = heard.int_at("bulletin")
        if telling is :through_neighbor {
          _ = scene.promise(scene.vic, ned, [home], bulletin)
          _ = scene.kept(scene.vic, ned, home, bulletin)
        } else {
          _ = scene.report(scene.vic, home, telling.name, bulletin)
        }

        card = scene.card(home)
        is_confirmed = card.text_at("status") == "confirmed"
        has_heard_enough = moment_in(heard, "arrival") - moment_in(card, "arrival") <= 1h
        if is_confirmed { expect has_heard_enough }
        if card.json_at("km") == heard.json_at("km") { expect is_confirmed == has_heard_enough }

        // Refused reports would otherwise fill Vic's run.
        expect scene.release(scene.olive, home).status() == 200
      }
    }
  })
}

test "once everyone is to be told again, nothing from an earlier bulletin confirms anyone"
    with scenarios {
  set_time_limit(5m)
  (telling, is_reported_late) = (each(Telling.all), each(false, true))
  with_server(() => {
    scene = Scene()
    ned = scene.add_home("Ned", 500)
    for was in level_names {
      for level in level_names {
        heard = scene.revise(was, query: scene.revises_latest()).int_at("bulletin")
        home = scene.add_home("A", 50)
        expect scene.take_on(scene.vic, home).status() == 200
        if telling is :through_neighbor {
          expect scene.promise(scene.vic, ned, [home], heard).status() == 201
        }

        if not is_reported_late { expect scene.tell(telling, ned, home, heard) == "confirmed" }

        expect scene.revise(level, query: "{scene.revises_latest()}&tell_again=true").status()
          == 200
        if is_reported_late { _ = scene.tell(telling, ned, home, heard) }
        expect scene.board().int_at("confirmed.size") == 0

        // A later, ordinary bulletin doesn't undo it.
        expect scene.revise("minor", query: scene.revises_latest()).status() == 200
        expect scene.board().int_at("confirmed.size") == 0

        expect scene.ring(home, "spoke", heard + 1) == "confirmed"
      }
    }
  })
}

// Reports that the household was told, and returns its status afterward.
fn Scene.tell(self, telling: Telling, neighbor: Str, home: Str, bulletin: Int) -> Text {
  reply = if telling is :through_neighbor {
    @kept(@vic, neighbor, home, bulletin)
  } else {
    @report(@vic, home, telling.name, bulletin)
  }

  reply.text_at("status")
}
