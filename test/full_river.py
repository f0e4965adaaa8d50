#!/usr/bin/env python3
"""Runs the built server on the largest river that it allows, with twenty volunteers at once.

Each scene gets a warning of its own and leaves the river as it found it, so they can be played in
any order. To play just some, give their names as arguments.
"""
import http.client, json, os, subprocess, sys, threading, time
from concurrent.futures import ThreadPoolExecutor
from datetime import datetime, timedelta, timezone

HOMES, VOLUNTEERS, CALLS_EACH = 5000, 20, 5
LONG_RUN = int(os.environ.get("LONG_RUN", 300))  # slow/longest_run.sh has it take in every home
LISTS = ["confirmed", "in_progress", "waiting", "visit"]
JOIN_CODE = "darling-river-2027"
PASSWORD = "a long password"
NOTE = "📝" * 1000


def timed(name, work):
    began = time.monotonic()
    result = work()
    print(f"  {name}: {time.monotonic() - began:.2f} s")
    return result


def in_parallel(work, items):
    with ThreadPoolExecutor(VOLUNTEERS) as pool:
        return list(pool.map(work, items))


def forecast(level, hours=3):
    first = datetime.now(timezone.utc) + timedelta(hours=hours)
    points = [{"km": i * 101, "at": (first + timedelta(hours=i)).isoformat()} for i in range(100)]
    return {"level": level, "arrivals": points, "advice": "🌊" * 1000}


def details(i):
    # Every field is as long as it can be. Every other home has no phone, so it needs its helpers.
    phones = [] if i % 2 else ["0" * 30] * 5
    return {"name": "🏠" * 100, "km": i * 1.5, "address": "🛣" * 300, "phones": phones, "notes": "🐕" * 1000}


class Server:
    def start(self):
        env = dict(os.environ, ADMIN_NAME="admin", ADMIN_PASSWORD=PASSWORD, JOIN_CODE=JOIN_CODE)
        self.process = subprocess.Popen([os.environ["PROGRAM"]], env=env, stdout=subprocess.PIPE)
        self.local = threading.local()  # Each thread has its own connection to this process.
        assert self.process.stdout.readline(), "the server didn't start"
        threading.Thread(target=self.process.stdout.read, daemon=True).start()

    def kill(self):
        self.process.kill()
        self.process.wait()

    def stop(self):
        self.process.terminate()
        assert self.process.wait(30) == 0

    def call(self, token, method, path, body=None, status=200, join_code=None):
        if not hasattr(self.local, "link"):
            self.local.link = http.client.HTTPConnection("127.0.0.1", int(os.environ["PORT"]), timeout=60)
        headers = {"content-type": "application/json"}
        if token:
            headers["authorization"] = f"Bearer {token}"
        if join_code:
            headers["join-code"] = join_code
        sent = None if body is None else json.dumps(body).encode()
        self.local.link.request(method, path, sent, headers)
        reply = self.local.link.getresponse()
        text = reply.read()
        assert reply.status == status, (method, path, reply.status, text[:300])
        return json.loads(text) if text else None


class River:
    """A full river and its people. `ned` is the one home that `resident` signed up."""

    def __init__(self, server):
        self.server = server
        self.admin = server.call(None, "POST", "/login", {"name": "admin", "password": PASSWORD})["token"]
        self.path = "/rivers/" + self.call("POST", "/rivers", {"name": "Darling", "length_km": 10000}, 201)["id"]
        self.volunteers = [self.add_volunteer(i) for i in range(VOLUNTEERS)]
        self.resident = self.join("ned")["token"]
        self.homes = timed("sign-ups", lambda: in_parallel(self.add_home, range(HOMES)))
        self.ned = self.homes[-2]
        self.add_home(0, status=409)

        # The same ten homes help all the others, which makes their cards as long as a card can be.
        self.helpers = self.homes[:20:2]
        listed = {"helpers": self.helpers}
        in_parallel(lambda home: self.call("PUT", f"/households/{home}/helpers", listed), self.homes[20:])

    def call(self, method, path, body=None, status=200, by=None):
        """Sends a request as the admin, unless `by` is someone else's token."""
        return self.server.call(by or self.admin, method, path, body, status)

    def join(self, name, code=JOIN_CODE, status=200):
        return self.server.call(None, "POST", "/join", {"name": name, "password": PASSWORD}, status, code)

    def add_volunteer(self, i):
        self.join(f"v{i}", code="x" * 30000, status=403)
        member = self.join(f"v{i}")
        self.call("PUT", f"/members/{member['id']}/role", {"role": "volunteer"}, 204)
        return member["token"]

    def add_home(self, i, status=201):
        owner = self.resident if i == HOMES - 2 else self.admin
        return self.call("POST", f"{self.path}/households", details(i), status, by=owner).get("id")

    def refused_move(self, home):
        """Tries to move the home off the stretch, and returns the error."""
        return self.call("PUT", f"/households/{home}", {**details(0), "km": 10000}, 409)["error"]


class Flood:
    """A new warning on the river. `bulletin` is the number of its latest."""

    def __init__(self, river, level):
        self.river = river
        issued = river.call("POST", f"{river.path}/warnings", forecast(level), 201)
        self.id, self.bulletin = issued["id"], issued["bulletin"]

    def call(self, method, path, body=None, status=200, by=None):
        return self.river.call(method, f"/warnings/{self.id}{path}", body, status, by)

    def revise(self, level, query="", hours=3):
        self.bulletin = self.call("PUT", query, forecast(level, hours))["bulletin"]

    def end(self, status=200):
        return self.call("POST", "/end?abandon_untold=true", status=status)

    def confirmed(self):
        board = timed("board", lambda: self.call("GET", "/board"))
        assert sorted(line["id"] for name in LISTS for line in board[name]) == sorted(self.river.homes)
        return sorted(line["id"] for line in board["confirmed"])

    def visit(self, home, by=None):
        self.call("POST", f"/households/{home}/claim", {"purpose": "visit"}, by=by)

    def report(self, home, outcome, by=None):
        attempt = {"outcome": outcome, "bulletin": self.bulletin, "note": NOTE}
        self.call("POST", f"/households/{home}/attempts", attempt, by=by)

    def tell_everyone(self):
        """Ned, whom no officer has listed as a helper, rings in and then tells all the others."""
        ned = self.river.ned
        others = [home for home in self.river.homes if home != ned]
        said = {"neighbor": ned, "bulletin": self.bulletin, "note": NOTE}

        def pass_on(homes):
            self.call("POST", "/promises", {**said, "households": homes, "minutes": 120}, 201)
            for home in homes:
                self.call("POST", f"/households/{home}/promise/kept", said)

        self.report(ned, "rang_in")
        timed("promises", lambda: in_parallel(pass_on, [others[i:i + 20] for i in range(0, len(others), 20)]))
        assert self.confirmed() == sorted(self.river.homes)

    def open_runs(self):
        return timed("runs", lambda: self.call("GET", "/runs"))["runs"]

    def check_in(self, run):
        return self.call("POST", f"/runs/{run['id']}/check-in")

    def come_back(self, runs):
        in_parallel(lambda run: self.call("POST", f"/runs/{run['id']}/back", status=204), runs)


def everyone_sets_out(river):
    flood = Flood(river, "minor")
    timed("queue", lambda: flood.call("GET", "/queue"))

    def set_out(token):
        return flood.call("POST", "/runs", {"phone": "0" * 30, "max_stops": 10, "minutes": 120}, 201, by=token)

    runs = timed("setting out", lambda: in_parallel(set_out, river.volunteers))
    assert len({stop["id"] for run in runs for stop in run["stops"]}) == VOLUNTEERS * 10
    timed("check-ins", lambda: in_parallel(flood.check_in, runs))

    # One more run has the ten longest cards.
    for home in river.helpers:
        flood.visit(home)
    runs = flood.open_runs()
    longest = timed("longest check-in", lambda: flood.check_in(runs[-1]))
    assert sum(len(stop["can_tell"]) for stop in longest["stops"]) > 20000

    flood.end(status=409)
    timed("coming back", lambda: flood.come_back(runs))
    flood.end()


def calls_outlast_a_kill(river):
    flood = Flood(river, "minor")

    def make_calls(token):
        told = []
        for _ in range(CALLS_EACH):
            card = flood.call("POST", "/next", by=token)
            if not card["phones"]:
                flood.visit(card["id"], by=token)
            flood.report(card["id"], "spoke", by=token)
            told.append(card["id"])
        return told

    told = sorted(sum(timed("100 calls", lambda: in_parallel(make_calls, river.volunteers)), []))
    assert len(set(told)) == VOLUNTEERS * CALLS_EACH, "a household was handed out twice"

    river.server.kill()
    timed("restart", river.server.start)
    assert flood.confirmed() == told
    timed("rise", lambda: flood.revise("major"))
    assert flood.confirmed() == []

    flood.come_back(flood.open_runs())
    flood.end()


def slips_are_refused_once_everyone_is_told(river):
    flood = Flood(river, "minor")
    stale = flood.bulletin
    flood.revise("major")
    flood.tell_everyone()

    short = forecast("major")
    short["arrivals"] = short["arrivals"][-2:]
    refusal = timed("dropping everyone", lambda: flood.call("PUT", "", short, 409))
    assert refusal["error"] == "households_dropped" and f" {HOMES} " in refusal["message"]
    assert set(timed("refused moves", lambda: in_parallel(river.refused_move, river.homes))) == {"households_dropped"}
    assert flood.call("PUT", f"?revises={stale}", forecast("minor"), 409)["error"] == "stale_revision"
    query = f"?revises={flood.bulletin}&" + "a&" * 4000
    assert timed("a long query", lambda: flood.call("PUT", query, short, 400))["field"] == "a"
    flood.end()


def a_neighbor_is_asked_again(river):
    flood = Flood(river, "major")
    flood.tell_everyone()
    timed("tell again", lambda: flood.revise("major", "?tell_again=true"))
    assert flood.confirmed() == []

    # Ned is asked about each home that has no phone.
    card = timed("card", lambda: flood.call("GET", f"/households/{river.ned}"))
    assert len(card["can_tell"]) == HOMES // 2
    path = f"/households/{river.ned}/warning"
    whole = timed("officer's look", lambda: river.call("GET", path))
    assert whole == {**card, "warning": flood.id}
    own = timed("resident's look", lambda: river.call("GET", path, by=river.resident))
    assert len(card["helpers"]) == 10 and own == {**whole, "can_tell": [], "helpers": []}
    timed("next", lambda: flood.call("POST", "/next"))
    flood.end()


def a_long_run(river):
    # Every home has a history, and Ned as one more helper on its card.
    flood = Flood(river, "major")
    flood.tell_everyone()
    flood.revise("major", "?tell_again=true")

    def visit_and_miss(home):
        flood.visit(home)
        flood.report(home, "nobody_home")

    # Ten stops to do is the only limit, so a run can take in any number of homes in turn.
    timed("a long run", lambda: [visit_and_miss(home) for home in river.homes[:LONG_RUN]])
    [run] = flood.open_runs()
    assert len(timed("its check-in", lambda: flood.check_in(run))["stops"]) == LONG_RUN

    # The water comes, and the run's one stop to do rings in to someone else.
    flood.visit(river.homes[0])
    flood.revise("major", f"?revises={flood.bulletin}", hours=0)
    timed("a dropped stop", lambda: flood.report(river.homes[0], "rang_in", by=river.volunteers[0]))
    assert flood.open_runs()[0]["at_risk"] and not flood.check_in(run)["at_risk"]
    flood.come_back([run])

    flood.revise("major", "?tell_again=true")
    assert len(flood.end()["left_untold"]) == HOMES


def nobody_untold_is_dropped(river):
    flood = Flood(river, "major")

    def try_to_drop(home):
        assert river.refused_move(home) == "households_untold"
        river.call("DELETE", f"/households/{home}", status=409)

    timed("refused edits", lambda: in_parallel(try_to_drop, river.homes))
    assert len(timed("end", flood.end)["left_untold"]) == HOMES


SCENES = [
    everyone_sets_out,
    calls_outlast_a_kill,
    slips_are_refused_once_everyone_is_told,
    a_neighbor_is_asked_again,
    a_long_run,
    nobody_untold_is_dropped,
]


def main(names):
    by_name = {scene.__name__: scene for scene in SCENES}
    scenes = [by_name[name] for name in names] or SCENES
    server = Server()
    server.start()
    try:
        river = River(server)
        for scene in scenes:
            print(scene.__name__)
            scene(river)
        server.stop()
    finally:
        server.kill()


if __name__ == "__main__":
    main(sys.argv[1:])
