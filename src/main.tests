// These tests run the real server on a simulated network, disk and clock.
import json
import server/scenarios { TestClient, anonymous, as_user, kill, start }

fn with_server(scenario: fn()) {
  scenarios.run(main, settings: ["ADMIN_NAME=admin", "ADMIN_PASSWORD=admin password"], scenario)
}

// Returns the new member's client and id.
fn join(name: Str) -> (TestClient, Text) {
  reply = anonymous().post("/join", "name={name}&password={name}+password", :form)
  (as_user(name).with_login(reply), reply.text_at("id"))
}

fn sign_up(name: Str) -> TestClient { join(name).0 }

fn log_in(name: Str) -> TestClient {
  as_user(name)
    .with_login(anonymous().post("/login", "name={name}&password={name}+password", :form))
}

test "only an officer adds a river, and it survives a crash" with scenarios {
  with_server(() => {
    (admin, ann) = (log_in("admin"), sign_up("ann"))
    expect ann.post("/rivers", `{"name":"Paroo","length_km":600}`).status() == 403
    expect admin.post("/rivers", `{"name":"Paroo","length_km":600}`).status() == 201
    expect admin.post("/rivers", `{"name":"PAROO","length_km":600}`).status() == 409
    expect admin.post("/rivers", `{"name":"Bulloo","length_km":-1}`).status() == 400

    kill()
    start([])
    expect ann.get("/rivers").int_at("rivers.size") == 1
    expect ann.get("/rivers").text_at("rivers.0.name") == "Paroo"
  })
}

fn set_role(by: TestClient, id: Str, role: Str) -> Int {
  by.put("/members/{id}/role", json.object().put("role", role).finish()).status()
}

test "an officer gives out roles up to their own, and only an admin takes an officer's away"
    with scenarios {
  with_server(() => {
    admin = log_in("admin")
    ((olive, olive_id), (vic, vic_id)) = (join("olive"), join("vic"))
    expect set_role(vic, vic_id, "officer") == 403
    expect set_role(admin, olive_id, "officer") == 204
    expect set_role(olive, vic_id, "admin") == 403
    expect set_role(olive, "nobody", "volunteer") == 404
    expect set_role(olive, vic_id, "volunteer") == 204
    expect vic.get("/members").status() == 403
    expect olive.get("/members").text_at("members.2.role") == "volunteer"

    expect set_role(olive, vic_id, "officer") == 204
    expect set_role(vic, olive_id, "resident") == 403
    expect set_role(admin, olive_id, "resident") == 204
    expect olive.get("/members").status() == 403
  })
}
