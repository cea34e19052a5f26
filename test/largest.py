#!/usr/bin/env python3
"""Runs the built server at its limits: 35 days of reports by the minute, and 200 open transfers
that compete for the line. An argument says how many closed transfers to store as well. After it,
`own-speeds` has each open one name a different speed, and `late` has half of them due so late that
they may wait for free hours."""
import http.client, json, os, random, secrets, subprocess, sys, time
from datetime import datetime, timezone

PORT = int(os.environ["PORT"])
TOKEN = secrets.token_hex(16)
DAY, GB, SPEED = 86400, 10**9, 12_500_000
CONNECTION = {
    "cap_bytes": 3000 * GB, "line_bytes_per_second": SPEED, "time_zone": "America/Chicago",
    "free_hours": {"from": "23:30", "to": "06:00"}, "household_daily_bytes": 20 * GB,
}
slowest = {}


def call(method, path, body=None, status=200):
    link = http.client.HTTPConnection("127.0.0.1", PORT, timeout=60)
    began = time.monotonic()
    headers = {"authorization": f"Bearer {TOKEN}", "content-type": "application/json"}
    if (method, path) == ("POST", "/transfers"):
        headers["idempotency-key"] = secrets.token_hex(16)
    link.request(method, path, body and json.dumps(body), headers)
    reply = link.getresponse()
    text = reply.read()
    link.close()
    route = f"{method} /{path.split('?')[0].split('/')[1]}"
    if path.endswith("/progress"):
        route += "/:id/progress"
    slowest[route] = max(slowest.get(route, 0), time.monotonic() - began)
    assert reply.status == status, (method, path, reply.status, text[:300])
    return json.loads(text)


def stamp(second):
    return datetime.fromtimestamp(second, timezone.utc).strftime("%Y-%m-%dT%H:%M:%SZ")


def seconds_of(slot):
    start, end = (datetime.strptime(slot[key], "%Y-%m-%dT%H:%M:%SZ") for key in ["from", "to"])
    return int((end - start).total_seconds())


def declare(size, days, priority, can_pause, status=201, reports_progress=False, speed=None):
    order = {"name": "n" * 200, "bytes": size, "deadline": stamp(time.time() + days * DAY),
             "priority": priority, "can_pause": can_pause, "reports_progress": reports_progress}
    if speed:
        order["bytes_per_second"] = speed
    return call("POST", "/transfers", order, status)


def wait_until_up():
    for _ in range(300):
        try:
            return call("PUT", "/connection", CONNECTION)
        except ConnectionRefusedError:
            time.sleep(0.1)
    sys.exit("the server didn't start")


def check_plan():
    slots = call("GET", "/plan")["slots"]
    assert all(one["to"] <= other["from"] for one, other in zip(slots, slots[1:]))
    budget = call("GET", "/budget")
    assert budget["next_month"]["left_bytes"] >= 0
    transfers = call("GET", "/transfers?limit=200")["transfers"]
    accepted = [each for each in transfers if each["status"] == "accepted"]
    assert accepted
    for each in accepted:
        assert sum(slot["bytes"] for slot in each["slots"]) == each["bytes"]
        assert each["slots"][-1]["to"] <= each["deadline"]
        assert each["can_pause"] or len(each["slots"]) == 1
        speed = each.get("bytes_per_second", SPEED)
        for slot in each["slots"]:
            assert slot["bytes_per_second"] == speed
            assert seconds_of(slot) == (slot["bytes"] + speed - 1) // speed


def count_progress():
    """Has each script get halfway, start over and then finish."""
    transfers = call("GET", "/transfers?limit=200")["transfers"]
    tracked = [each for each in transfers if "sent_bytes" in each and each["status"] != "canceled"]
    assert tracked
    for halves in [1, 0, 2]:
        for each in tracked:
            sent = each["bytes"] * halves // 2
            counted = call("POST", f"/transfers/{each['id']}/progress", {"sent_bytes": sent})
            assert counted["sent_bytes"] == sent and (counted["status"] == "done") == (halves == 2)

            # The clock is real, so one transfer may have a fixed slot, and not be replanned.
            slots = counted["slots"]
            if counted["status"] == "accepted" and slots[0]["from"] >= stamp(time.time() + 120):
                left = each["bytes"] - sent if each["can_pause"] else each["bytes"]
                assert sum(slot["bytes"] for slot in slots) == left


def run(closed, names_speeds, latest_day):
    wait_until_up()
    for _ in range(closed):
        call("POST", f"/transfers/{declare(GB, 1, 5, True)['id']}/cancel")

    # Rising priorities make each newcomer displace others.
    rng = random.Random(1)
    ids = []
    for index in range(200):
        speed = rng.randint(1, SPEED) if names_speeds else None
        size = rng.randint(20, 400) * GB * (speed or SPEED) // SPEED
        ids.append(declare(size, rng.uniform(2, latest_day), index // 20, index % 2 == 0,
                           reports_progress=index % 3 > 0, speed=speed)["id"])
    assert declare(GB, 1, 5, True, status=409)["error"] == "too_many_open"
    check_plan()

    # The second between reports leaves as many gaps as there can be.
    now = int(time.time())
    reports = [{"from": stamp(start), "to": stamp(start + 60), "bytes": 15_000_000}
               for start in range(now - 35 * DAY, now - 60, 61)]
    for at in range(0, len(reports), 10_000):
        call("POST", "/usage", {"reports": reports[at:at + 10_000]})

    changes = [{"time_zone": "Asia/Tokyo"}, {"cap_bytes": 100_000 * GB}, {"free_hours": None}, {}]
    for change in changes:
        call("PUT", "/connection", CONNECTION | change)
    for id in ids[-5:]:
        call("POST", f"/transfers/{id}/cancel")
    assert declare(10**15, 10_000, 9, True)["status"] == "waiting"
    call("POST", "/clock/confirm")
    check_plan()
    count_progress()
    if closed + len(ids) + 1 == 10_000:
        assert declare(GB, 1, 5, True, status=409)["error"] == "too_many_stored"


tokens = {"OWNER_TOKEN": TOKEN, "ROUTER_TOKEN": TOKEN + "r", "SCRIPT_TOKEN": TOKEN + "s"}
with open("server.log", "w") as log:
    server = subprocess.Popen([os.environ["PROGRAM"]], env=os.environ | tokens, stderr=log)
    try:
        closed, *options = sys.argv[1:] or ["0"]
        run(int(closed), "own-speeds" in options, 124 if "late" in options else 62)
    finally:
        server.terminate()
        server.wait()
        for route, seconds in slowest.items():
            print(f"{route}: at most {seconds * 1000:.0f} ms")
