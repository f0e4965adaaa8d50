// These tests run the real server on a simulated network, disk and clock.
import server/scenarios { TestClient, anonymous, as_user, kill, start }

fn with_server(scenario: fn()) {
  scenarios.run(main, settings: ["ADMIN_NAME=admin", "ADMIN_PASSWORD=admin password"], scenario)
}

fn sign_up(name: Str) -> TestClient {
  as_user(name).with_login(anonymous().post("/join", "name={name}&password={name}+password", :form))
}

fn log_in(name: Str) -> TestClient {
  as_user(name)
    .with_login(anonymous().post("/login", "name={name}&password={name}+password", :form))
}

test "only an officer adds a river, and it survives a crash" with scenarios {
  with_server(() => {
    (admin, ann) = (log_in("admin"), sign_up("ann"))
    expect ann.post("/rivers", `{"name":"Paroo","length_km":600}`).status() == 403
    expect admin.post("/rivers", `{"name":"Paroo","length_km":600}`).status() == 201
    expect admin.post("/rivers", `{"name":"PAROO","length_km":600}`).status() == 409
    expect admin.post("/rivers", `{"name":"Bulloo","length_km":-1}`).status() == 400

    kill()
    start([])
    expect ann.get("/rivers").int_at("rivers.size") == 1
    expect ann.get("/rivers").text_at("rivers.0.name") == "Paroo"
  })
}
