// Roles and the join code.
import server/scenarios { Reply, anonymous, checkpoint, start, wait }
import ../main
import ./common { join, log_in, set_role, with_server }

test "an officer gives out roles up to their own, and only an admin takes an officer's away"
    with scenarios {
  with_server(() => {
    admin = log_in("admin")
    ((olive, olive_id), (vic, vic_id)) = (join("olive"), join("vic"))
    expect set_role(vic, vic_id, "officer") == 403
    expect set_role(admin, olive_id, "officer") == 204
    expect set_role(olive, vic_id, "admin") == 403
    expect set_role(olive, "nobody", "volunteer") == 404
    expect set_role(olive, vic_id, "volunteer") == 204
    expect vic.get("/members").status() == 403
    expect set_role(vic, join("ann").1, "volunteer") == 403
    expect olive.get("/members").text_at("members.2.role") == "volunteer"

    expect set_role(olive, vic_id, "officer") == 204
    expect set_role(vic, olive_id, "resident") == 403
    expect set_role(admin, olive_id, "resident") == 204
    expect olive.get("/members").status() == 403
  })
}

// ## The join code

const join_code = "paroo-river-2027"

fn join_with(code: Str?, name: Str) -> Reply {
  client = if code is some(sent) { anonymous().with_header("Join-Code", sent) } else { anonymous() }
  client.post("/join", "name={name}&password={name}+password", :form)
}

fn can_log_in(name: Str) -> Bool {
  anonymous().post("/login", "name={name}&password={name}+password", :form).status() == 200
}

test "once there's a join code, only those who send it can join" with scenarios {
  with_server(() => {
    start(["JOIN_CODE={join_code}"])
    for code in [none, some("paroo-river-2026")] {
      refusal = join_with(code, "ann")
      expect refusal.status() == 403 and refusal.text_at("error") == "wrong_join_code"
      expect not can_log_in("ann")
    }

    expect join_with(join_code, "ann").status() == 200 and can_log_in("ann")
    expect log_in("admin").get("/members").text_at("members.1.role") == "resident"
  })
}

test "nothing but the whole join code makes a member, and it's never logged, saved or sent back"
    with scenarios {
  with_server(() => {
    since = checkpoint()
    start(["JOIN_CODE={join_code}"])
    keyed = anonymous().with_header("idempotency-key", "once")
    body = "name=ann&password=ann+password"
    joined = keyed.with_header("Join-Code", join_code).post("/join", body, :form)
    expect joined.status() == 200 and not joined.contains(join_code)

    var codes: List<Text> = ["{join_code}7", "x{join_code}", join_code.upper_ascii(), "é"]
    for size in 0..join_code.size { codes.push(join_code[..size]) }
    var clients = codes.map(code => anonymous().with_header("Join-Code", code))
    clients.append([
      anonymous(),
      keyed,
      log_in("admin"),
      anonymous().with_header("Code", join_code),
    ])

    // A stranger isn't even told that a name is taken, or that a body is wrong.
    for client in clients {
      for sent in ["name=bo&password=bo+password&join_code={join_code}", body, ""] {
        refusal = client.post("/join", sent, :form)
        expect refusal.status() == 403 and refusal.text_at("error") == "wrong_join_code"
        expect not refusal.contains(join_code)
      }
    }

    // A TestClient can't send these: a code that isn't UTF-8, and two wrong codes.
    for header in [concat(["Join-Code: ", [u8(255)]]), concat(["Join-Code: a\r\nJoin-Code: b"])] {
      request = concat(["POST /join HTTP/1.1\r\nHost: 127.0.0.1\r\n", header, "\r\n\r\n"])
      expect scenarios.write_bytes("raw", request, 2s).body.contains("wrong_join_code")
    }

    expect log_in("admin").get("/members").int_at("members.size") == 2
    wait(1m)
    expect since.was_logged("/join") and since.places_reached(join_code).is_empty()
    expect scenarios.count_writes_containing(join_code) == 0
  })
}

test "the service doesn't start with a join code of under 12 characters" with scenarios {
  code = each("paroo", "paroo-river", "ñ".repeat(11))
  scenarios.run(main.main, autostart: false, () => {
    server = scenarios.start_command("JOIN_CODE={code}")
    expect server.wait_for_exit(5s) == 2
    expect server.stderr().contains("JOIN_CODE") and server.stderr().contains("12 characters")
    expect not server.stderr().contains(code)
  })
}

test "a join code may have just 12 characters, and without one anyone joins" with scenarios {
  with_server(() => {
    expect join_with(none, "ann").status() == 200 and join_with("any", "bo").status() == 200
    code = each("paroo-river-", "ñ".repeat(12))
    start(["JOIN_CODE={code}"])
    expect join_with(none, "cy").status() == 403 and join_with(code, "cy").status() == 200
    expect can_log_in("ann")
  })
}
