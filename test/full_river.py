#!/usr/bin/env python3
"""Runs the built server on the largest river that it allows, with twenty volunteers at once."""
import http.client, json, os, subprocess, threading, time
from concurrent.futures import ThreadPoolExecutor
from datetime import datetime, timedelta, timezone

HOMES, VOLUNTEERS, CALLS_EACH = 5000, 20, 5
LISTS = ["confirmed", "in_progress", "waiting", "visit"]
local = threading.local()


def start():
    env = dict(os.environ, ADMIN_NAME="admin", ADMIN_PASSWORD="a long password")
    server = subprocess.Popen([os.environ["PROGRAM"]], env=env, stdout=subprocess.PIPE)
    assert server.stdout.readline(), "the server didn't start"
    threading.Thread(target=server.stdout.read, daemon=True).start()
    return server


def call(token, method, path, body=None, status=200):
    if getattr(local, "server", None) is not server:
        local.link = http.client.HTTPConnection("127.0.0.1", int(os.environ["PORT"]), timeout=60)
        local.server = server
    headers = {"content-type": "application/json"}
    if token:
        headers["authorization"] = f"Bearer {token}"
    sent = None if body is None else json.dumps(body).encode()
    local.link.request(method, path, sent, headers)
    reply = local.link.getresponse()
    text = reply.read()
    assert reply.status == status, (method, path, reply.status, text[:300])
    return json.loads(text) if text else None


def timed(name, work):
    began = time.monotonic()
    result = work()
    print(f"{name}: {time.monotonic() - began:.2f} s")
    return result


def in_parallel(work, items):
    with ThreadPoolExecutor(VOLUNTEERS) as pool:
        return list(pool.map(work, items))


def forecast(level):
    first = datetime.now(timezone.utc) + timedelta(hours=3)
    points = [{"km": i * 101, "at": (first + timedelta(hours=i)).isoformat()} for i in range(100)]
    return {"level": level, "arrivals": points, "advice": "🌊" * 1000}


def add_home(i, status=201):
    # Every field is as long as it can be. Every other home has no phone, so it needs its helpers.
    phones = [] if i % 2 else ["0" * 30] * 5
    home = {"name": "🏠" * 100, "km": i * 1.5, "address": "🛣" * 300, "phones": phones, "notes": "🐕" * 1000}
    return call(admin, "POST", f"/rivers/{river}/households", home, status).get("id")


def add_volunteer(i):
    member = call(None, "POST", "/join", {"name": f"v{i}", "password": "a long password"})
    call(admin, "PUT", f"/members/{member['id']}/role", {"role": "volunteer"}, 204)
    return member["token"]


def make_calls(token):
    told = []
    for _ in range(CALLS_EACH):
        card = call(token, "POST", f"{warning}/next")
        attempt = {"outcome": "spoke", "bulletin": card["bulletin"], "note": "📝" * 1000}
        call(token, "POST", f"{warning}/households/{card['id']}/attempts", attempt)
        told.append(card["id"])
    return told


def confirmed():
    board = timed("board", lambda: call(admin, "GET", f"{warning}/board"))
    assert sorted(line["id"] for name in LISTS for line in board[name]) == sorted(homes)
    return sorted(line["id"] for line in board["confirmed"])


server = start()
try:
    admin = call(None, "POST", "/login", {"name": "admin", "password": "a long password"})["token"]
    river = call(admin, "POST", "/rivers", {"name": "Darling", "length_km": 10000}, 201)["id"]
    volunteers = [add_volunteer(i) for i in range(VOLUNTEERS)]
    homes = timed("sign-ups", lambda: in_parallel(add_home, range(HOMES)))
    add_home(0, status=409)

    # The same ten homes help all the others, which makes their cards as long as a card can be.
    helpers = {"helpers": homes[:20:2]}
    in_parallel(lambda home: call(admin, "PUT", f"/households/{home}/helpers", helpers), homes[20:])

    warning = "/warnings/" + call(admin, "POST", f"/rivers/{river}/warnings", forecast("minor"), 201)["id"]
    timed("queue", lambda: call(admin, "GET", f"{warning}/queue"))
    told = sorted(sum(timed("100 calls", lambda: in_parallel(make_calls, volunteers)), []))
    assert len(set(told)) == VOLUNTEERS * CALLS_EACH, "a household was handed out twice"

    server.kill()
    server.wait()
    server = timed("restart", start)
    assert confirmed() == told
    timed("rise", lambda: call(admin, "PUT", warning, forecast("major")))
    assert confirmed() == []
    ended = timed("end", lambda: call(admin, "POST", f"{warning}/end?abandon_untold=true"))
    assert len(ended["left_untold"]) == HOMES

    server.terminate()
    assert server.wait(30) == 0
finally:
    server.kill()
