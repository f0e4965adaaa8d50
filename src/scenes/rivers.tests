// Adding a river.
import server/scenarios { kill, start }
import ./common { log_in, sign_up, with_server }

test "only an officer adds a river, and it survives a crash" with scenarios {
  with_server(() => {
    (admin, ann) = (log_in("admin"), sign_up("ann"))
    expect ann.post("/rivers", `{"name":"Paroo","length_km":600}`).status() == 403
    expect admin.post("/rivers", `{"name":"Paroo","length_km":600}`).status() == 201
    expect admin.post("/rivers", `{"name":"PAROO","length_km":600}`).status() == 409
    expect admin.post("/rivers", `{"name":"Bulloo","length_km":-1}`).status() == 400

    kill()
    start([])
    expect ann.get("/rivers").int_at("rivers.size") == 1
    expect ann.get("/rivers").text_at("rivers.0.name") == "Paroo"
  })
}
