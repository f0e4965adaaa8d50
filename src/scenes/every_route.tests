// Every route, called by every kind of caller and in any order.
import server/access_test { Customer }
import server/request_search
import server/scenarios
import ./common { Scene, log_in, set_helpers, sign_up, with_server }

// A customer is one resident. The set-up takes their home through a warning, so that the next two
// tests have a working request for each route.
fn set_up_customer(name: Str) -> Customer {
  (resident, spare) = (sign_up(name), log_in(name))

  // Anything with the customer's whole name in it counts as theirs, and these are shared.
  scene = Scene(suffix: "-{name.first_bytes(1)}")
  (olive, vic) = (scene.olive, scene.vic)
  homes = [20, 30, 40, 50].map(km => scene.add_home("{name} {km}", km, by: resident))
  expect set_helpers(olive, homes[1], [homes[0]]) == 200
  expect scene.next(vic).status() == 200
  expect scene.ring(homes[0], "spoke") == "confirmed"
  expect scene.take_on(vic, homes[1], "visit").status() == 200
  expect scene.report(vic, homes[1], "nobody_home").status() == 200
  expect scene.back(vic, scene.runs().text_at("runs.0.id")).status() == 204
  expect scene.promise(scene.vic, homes[0], [homes[1], homes[3]]).status() == 201
  expect scene.promise(scene.vic, homes[0], [homes[2]]).status() == 201
  expect scene.kept(scene.vic, homes[0], homes[1]).status() == 200
  expect scene.failed(scene.vic, homes[0], homes[2]).status() == 200
  expect scene.revise("minor").status() == 200
  run = scene.set_out(vic, `,"minutes":30,"max_stops":2,"from_km":1,"to_km":90`).text_at("id")
  expect scene.check_in(vic, run).status() == 200
  expect scene.back(vic, run).status() == 204
  Customer {
    people: [resident],
    staff: [olive, vic],
    staff_only: [
      "/members/*",
      "POST /rivers",
      "GET /rivers/:id/households",
      "/rivers/:id/warnings",
      "/households/:id/helpers",
      "PUT /warnings/:id",
      "/warnings/:id/* except /warnings/:id",
    ],
    refused: [
      (vic, "/members/*"),
      (vic, "POST /rivers"),
      (vic, "/rivers/:id/warnings"),
      (vic, "/warnings/:id/end"),
    ],
    leavers: [(spare, spare.new_request("POST", "/logout", ""))],
  }
}

test "no route shows or changes another resident's household" with scenarios {
  set_time_limit(5m)
  access_test.run(with_server, set_up_customer, [
    // Every resident may see the rivers and their warnings, and sign up on any river.
    :shared_reply("GET /rivers"),
    :shared_reply("GET /warnings"),
    :shared_input("GET /warnings/:id", "id"),
    :shared_input("POST /rivers/:id/households", "id"),
  ])
}

test "no sequence of requests breaks a rule or gets a 500" (seed: request_search.Seed)
    with scenarios {
  set_time_limit(5m)
  request_search.run(with_server, seed, set_up_customer)
}
