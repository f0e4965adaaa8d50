#!/usr/bin/env python3
"""Runs the built server on the largest river that it allows, with twenty volunteers at once."""
import http.client, json, os, subprocess, threading, time
from concurrent.futures import ThreadPoolExecutor
from datetime import datetime, timedelta, timezone

HOMES, VOLUNTEERS, CALLS_EACH = 5000, 20, 5
LONG_RUN = int(os.environ.get("LONG_RUN", 300))  # slow/longest_run.sh has it take in every home
LISTS = ["confirmed", "in_progress", "waiting", "visit"]
JOIN_CODE = "darling-river-2027"
local = threading.local()


def start():
    env = dict(os.environ, ADMIN_NAME="admin", ADMIN_PASSWORD="a long password", JOIN_CODE=JOIN_CODE)
    server = subprocess.Popen([os.environ["PROGRAM"]], env=env, stdout=subprocess.PIPE)
    assert server.stdout.readline(), "the server didn't start"
    threading.Thread(target=server.stdout.read, daemon=True).start()
    return server


def call(token, method, path, body=None, status=200, join_code=None):
    if getattr(local, "server", None) is not server:
        local.link = http.client.HTTPConnection("127.0.0.1", int(os.environ["PORT"]), timeout=60)
        local.server = server
    headers = {"content-type": "application/json"}
    if token:
        headers["authorization"] = f"Bearer {token}"
    if join_code:
        headers["join-code"] = join_code
    sent = None if body is None else json.dumps(body).encode()
    local.link.request(method, path, sent, headers)
    reply = local.link.getresponse()
    text = reply.read()
    assert reply.status == status, (method, path, reply.status, text[:300])
    return json.loads(text) if text else None


def timed(name, work):
    began = time.monotonic()
    result = work()
    print(f"{name}: {time.monotonic() - began:.2f} s")
    return result


def in_parallel(work, items):
    with ThreadPoolExecutor(VOLUNTEERS) as pool:
        return list(pool.map(work, items))


def forecast(level, hours=3):
    first = datetime.now(timezone.utc) + timedelta(hours=hours)
    points = [{"km": i * 101, "at": (first + timedelta(hours=i)).isoformat()} for i in range(100)]
    return {"level": level, "arrivals": points, "advice": "🌊" * 1000}


def details(i):
    # Every field is as long as it can be. Every other home has no phone, so it needs its helpers.
    phones = [] if i % 2 else ["0" * 30] * 5
    return {"name": "🏠" * 100, "km": i * 1.5, "address": "🛣" * 300, "phones": phones, "notes": "🐕" * 1000}


def add_home(i, status=201):
    owner = resident if i == HOMES - 2 else admin  # That one is Ned's.
    return call(owner, "POST", f"/rivers/{river}/households", details(i), status).get("id")


def add_volunteer(i):
    login = {"name": f"v{i}", "password": "a long password"}
    call(None, "POST", "/join", login, 403, join_code="x" * 30000)
    member = call(None, "POST", "/join", login, join_code=JOIN_CODE)
    call(admin, "PUT", f"/members/{member['id']}/role", {"role": "volunteer"}, 204)
    return member["token"]


def make_calls(token):
    told = []
    for _ in range(CALLS_EACH):
        card = call(token, "POST", f"{warning}/next")
        if not card["phones"]:
            call(token, "POST", f"{warning}/households/{card['id']}/claim", {"purpose": "visit"})
        attempt = {"outcome": "spoke", "bulletin": card["bulletin"], "note": "📝" * 1000}
        call(token, "POST", f"{warning}/households/{card['id']}/attempts", attempt)
        told.append(card["id"])
    return told


def pass_on(neighbor, others, bulletin):
    said = {"neighbor": neighbor, "bulletin": bulletin, "note": "📝" * 1000}
    call(admin, "POST", f"{warning}/promises", {**said, "households": others, "minutes": 120}, 201)
    for home in others:
        call(admin, "POST", f"{warning}/households/{home}/promise/kept", said)


def set_out(token):
    return call(token, "POST", f"{warning}/runs", {"phone": "0" * 30, "max_stops": 10, "minutes": 120}, 201)


def check_in(run):
    return call(admin, "POST", f"{warning}/runs/{run['id']}/check-in")


def open_runs():
    return timed("runs", lambda: call(admin, "GET", f"{warning}/runs"))["runs"]


def come_back(runs):
    in_parallel(lambda run: call(admin, "POST", f"{warning}/runs/{run['id']}/back", status=204), runs)


def visit(home):
    call(admin, "POST", f"{warning}/households/{home}/claim", {"purpose": "visit"})


def visit_and_miss(home):
    visit(home)
    call(admin, "POST", f"{warning}/households/{home}/attempts", {"outcome": "nobody_home"})


def move_away(home):
    return call(admin, "PUT", f"/households/{home}", {**details(0), "km": 10000}, 409)["error"]


def try_to_drop(home):
    assert move_away(home) == "households_untold"
    call(admin, "DELETE", f"/households/{home}", status=409)


def confirmed():
    board = timed("board", lambda: call(admin, "GET", f"{warning}/board"))
    assert sorted(line["id"] for name in LISTS for line in board[name]) == sorted(homes)
    return sorted(line["id"] for line in board["confirmed"])


server = start()
try:
    admin = call(None, "POST", "/login", {"name": "admin", "password": "a long password"})["token"]
    river = call(admin, "POST", "/rivers", {"name": "Darling", "length_km": 10000}, 201)["id"]
    volunteers = [add_volunteer(i) for i in range(VOLUNTEERS)]
    resident = call(None, "POST", "/join", {"name": "ned", "password": "a long password"}, join_code=JOIN_CODE)["token"]
    homes = timed("sign-ups", lambda: in_parallel(add_home, range(HOMES)))
    add_home(0, status=409)

    # The same ten homes help all the others, which makes their cards as long as a card can be.
    helpers = {"helpers": homes[:20:2]}
    in_parallel(lambda home: call(admin, "PUT", f"/households/{home}/helpers", helpers), homes[20:])

    warning = "/warnings/" + call(admin, "POST", f"/rivers/{river}/warnings", forecast("minor"), 201)["id"]
    timed("queue", lambda: call(admin, "GET", f"{warning}/queue"))

    # Everyone sets out at once, and one more run has the ten longest cards.
    runs = timed("setting out", lambda: in_parallel(set_out, volunteers))
    assert len({stop["id"] for run in runs for stop in run["stops"]}) == VOLUNTEERS * 10
    timed("check-ins", lambda: in_parallel(check_in, runs))
    for home in helpers["helpers"]:
        visit(home)
    runs = open_runs()
    longest = timed("longest check-in", lambda: check_in(runs[-1]))
    assert sum(len(stop["can_tell"]) for stop in longest["stops"]) > 20000
    call(admin, "POST", f"{warning}/end?abandon_untold=true", status=409)
    timed("coming back", lambda: come_back(runs))

    told = sorted(sum(timed("100 calls", lambda: in_parallel(make_calls, volunteers)), []))
    assert len(set(told)) == VOLUNTEERS * CALLS_EACH, "a household was handed out twice"

    server.kill()
    server.wait()
    server = timed("restart", start)
    assert confirmed() == told
    timed("rise", lambda: call(admin, "PUT", warning, forecast("major")))
    assert confirmed() == []

    # One unlisted neighbor tells everyone else, and is asked again about each who has no phone.
    ned, others = homes[-2], homes[:-2] + homes[-1:]
    call(admin, "POST", f"{warning}/households/{ned}/attempts", {"outcome": "rang_in", "bulletin": 2})
    twenties = [others[i:i + 20] for i in range(0, len(others), 20)]
    timed("promises", lambda: in_parallel(lambda some: pass_on(ned, some, 2), twenties))
    assert confirmed() == sorted(homes)

    # Now that everyone is confirmed, no slip drops any of them, lowers the level or is ignored.
    short = forecast("major")
    short["arrivals"] = short["arrivals"][-2:]
    refusal = timed("dropping everyone", lambda: call(admin, "PUT", warning, short, 409))
    assert refusal["error"] == "households_dropped" and f" {HOMES} " in refusal["message"]
    assert set(timed("refused moves", lambda: in_parallel(move_away, homes))) == {"households_dropped"}
    assert call(admin, "PUT", f"{warning}?revises=1", forecast("minor"), 409)["error"] == "stale_revision"
    query = "revises=2&" + "a&" * 4000
    assert timed("a long query", lambda: call(admin, "PUT", f"{warning}?{query}", short, 400))["field"] == "a"

    timed("tell again", lambda: call(admin, "PUT", f"{warning}?tell_again=true", forecast("major")))
    assert confirmed() == []
    card = timed("card", lambda: call(admin, "GET", f"{warning}/households/{ned}"))
    assert len(card["can_tell"]) == HOMES // 2
    whole = timed("officer's look", lambda: call(admin, "GET", f"/households/{ned}/warning"))
    assert whole == {**card, "warning": warning.split("/")[-1]}
    own = timed("resident's look", lambda: call(resident, "GET", f"/households/{ned}/warning"))
    assert len(card["helpers"]) == 10 and own == {**whole, "can_tell": [], "helpers": []}
    timed("next", lambda: call(admin, "POST", f"{warning}/next"))

    # Ten stops to do is the only limit, so a run can take in any number of homes in turn.
    come_back(open_runs())
    timed("a long run", lambda: [visit_and_miss(home) for home in homes[:LONG_RUN]])
    [run] = open_runs()
    assert len(timed("its check-in", lambda: check_in(run))["stops"]) == LONG_RUN

    # The water comes, and the run's one stop to do rings in to someone else.
    visit(homes[0])
    call(admin, "PUT", f"{warning}?revises=3", forecast("major", hours=0))
    rang_in = {"outcome": "rang_in", "bulletin": 4}
    timed("a dropped stop", lambda: call(volunteers[0], "POST", f"{warning}/households/{homes[0]}/attempts", rang_in))
    assert open_runs()[0]["at_risk"] and not check_in(run)["at_risk"]
    come_back([run])
    call(admin, "PUT", f"{warning}?tell_again=true", forecast("major"))

    timed("refused edits", lambda: in_parallel(try_to_drop, homes))
    ended = timed("end", lambda: call(admin, "POST", f"{warning}/end?abandon_untold=true"))
    assert len(ended["left_untold"]) == HOMES

    server.terminate()
    assert server.wait(30) == 0
finally:
    server.kill()
