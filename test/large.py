#!/usr/bin/env python3
"""Runs a large region through the built server, with each request as big as the limits allow."""
import datetime, http.client, json, os, subprocess, threading, time
from concurrent.futures import ThreadPoolExecutor

INTERVIEWERS = int(os.environ.get("INTERVIEWERS", 10))
HOUSEHOLDS = int(os.environ.get("HOUSEHOLDS", 4000))
REGIONS = int(os.environ.get("REGIONS", 20))
PASSWORDS = int(os.environ.get("PASSWORDS", 200))
MOVES = int(os.environ.get("MOVES", 500))
AWAY = int(os.environ.get("AWAY", 1000))
SEASONS, SLOTS_EACH, DAYS_AHEAD = 200, 3000, 729
WEEKDAYS = "monday tuesday wednesday thursday friday saturday sunday".split()

today = datetime.datetime.now(datetime.timezone.utc).date()
local, slowest, token = threading.local(), {}, ""


def date(days):
    return str(today + datetime.timedelta(days))


def call(label, method, path, body=None):
    if not hasattr(local, "connection"):
        local.connection = http.client.HTTPConnection("127.0.0.1", int(os.environ["PORT"]))
    headers = {"content-type": "application/json"}
    if token:
        headers["authorization"] = "Bearer " + token
    began = time.monotonic()
    sent = None if body is None else json.dumps(body, ensure_ascii=False).encode()
    local.connection.request(method, path, sent, headers)
    reply = local.connection.getresponse()
    text = reply.read()
    slowest[label] = max(slowest.get(label, 0), time.monotonic() - began)
    assert reply.status < 300, (label, reply.status, text)
    return json.loads(text) if text else None


def in_parallel(work, items):
    with ThreadPoolExecutor(16) as pool:
        return list(pool.map(work, items))


def add_interviewer(name, region, days, length=29, every=30):
    account = {"name": name, "password": "a long password", "region": region}
    id = call("add an interviewer", "POST", "/interviewers", account)["id"]
    slots = [
        {"date": date(days[n % len(days)]), "starts": minute(n // len(days) * every),
         "ends": minute(n // len(days) * every + length)}
        for n in range(SLOTS_EACH)
    ]
    for at in range(0, SLOTS_EACH, 1000):
        call("offer slots", "POST", f"/interviewers/{id}/slots", {"slots": slots[at:at + 1000]})
    return id


def minute(n):
    return f"{n // 60:02}:{n % 60:02}"


def enroll(id, region):
    household = {"id": id, "region": region, "address": "é" * 500, "members": ["é" * 100] * 50}
    call("enroll", "POST", "/households", household)


def assign_all(region):
    assigned = []
    while batch := call("assign " + region, "POST", f"/regions/{region}/assignments")["assigned"]:
        assigned += batch
    return assigned


def all_pages(label, path, field):
    items, page = [], {"next": ""}
    while "next" in page:
        page = call(label, "GET", f"{path}limit=500&from={page['next']}")
        items += page[field]
    return items


def rearrange(region):
    """Moves and reports interviews in a region whose calendars are full of the shortest slots."""
    call("region", "PUT", f"/regions/{region}", {"time_zone": "Etc/GMT+12"})
    for n in range(INTERVIEWERS):
        add_interviewer(f"dense-{n}", region, range(32), length=15, every=15)
    in_parallel(lambda n: enroll(f"dense-{n}", region), range(28))
    booked = sorted(assign_all(region), key=lambda household: household["diary"]["date"])

    def options(household):
        path = f"/households/{household['id']}/interviews/introduction/options?"
        return all_pages("options", path, "slots")

    def report(label, household, action, **fields):
        body = {"date": household["diary"]["date"], "note": "é" * 500, **fields}
        return call(label, "POST", f"/households/{household['id']}/{action}", body)

    def move(household, slot):
        chosen = {key: slot[key] for key in ["interviewer", "date", "starts"]}
        assert report("move", household, "interviews/introduction/move", slot=chosen)["introduction"] == slot

    slots = options(booked[-1])
    order = [(slot["date"], slot["starts"], slot["interviewer"]) for slot in slots]
    assert order == sorted(set(order)) and len(slots) > 640 * INTERVIEWERS
    for n in range(MOVES):
        move(booked[-1], slots[n % 2])
    assert len(call("long history", "GET", f"/households/{booked[-1]['id']}")["history"]) == MOVES

    # Putting the clocks forward by 26 hours starts tomorrow's first interviews.
    held, missed = booked[:2]
    for household in [held, missed]:
        move(household, options(household)[0])
    call("region", "PUT", f"/regions/{region}", {"time_zone": "Etc/GMT-14"})
    assert report("held", held, "introduction")["introduction"]["held"]
    assert report("miss", missed, "interviews/introduction/miss")["status"] == "booked"
    assert call("loss", "POST", f"/households/{missed['id']}/loss", {"note": "é" * 500})["status"] == "lost"


def send_away(region):
    """Leaves a region with no slots, and its households postponed until dates all over a season."""
    leaver = add_interviewer("early", region, range(1, 33), length=15, every=15)
    in_parallel(lambda n: enroll(f"away-{n}", region), range(AWAY))
    booked = assign_all(region)
    assert len(booked) == AWAY

    def postpone(n):
        path = f"/households/{booked[n]['id']}"
        body = {"date": booked[n]["diary"]["date"], "back_on": date(34 + n % 58), "note": "é" * 500}
        diary = call("postpone until back", "POST", path + "/postponement", body)
        assert (diary["status"], diary["back_on"]) == ("postponed", body["back_on"])
        body = {"back_on": date(33 + n % 58), "note": "é" * 500}
        diary = call("correct back_on", "PUT", path + "/back-on", body)
        assert (diary["status"], diary["back_on"]) == ("postponed", body["back_on"])

    in_parallel(postpone, range(AWAY))
    call("dismiss", "DELETE", f"/staff/{leaver}")


def share_visits(region):
    """Dismisses an interviewer whose diaries each need the slot of a later one's introduction."""
    days = range(2, DAYS_AHEAD, 3)
    leaver = add_interviewer("collector", region, days)
    in_parallel(lambda n: enroll(f"shared-{n}", region), range(SLOTS_EACH // 2))
    booked = assign_all(region)
    calendar = f"/interviewers/{leaver}/slots"
    for slot in all_pages("calendar", calendar + "?", "slots"):
        if "household" not in slot:
            call("withdraw", "DELETE", f"{calendar}/{slot['date']}/{slot['starts']}")

    # A colleague takes the introductions, and has no other slots.
    visits = [household["diary"]["introduction"] for household in booked]
    account = {"name": "introducer", "password": "a long password", "region": region}
    colleague = call("add an interviewer", "POST", "/interviewers", account)["id"]
    slots = [{key: visit[key] for key in ["date", "starts", "ends"]} for visit in visits]
    for at in range(0, len(slots), 500):
        call("offer slots", "POST", f"/interviewers/{colleague}/slots", {"slots": slots[at:at + 500]})
    for slot in sorted(slots, key=lambda slot: slot["date"]):
        call("withdraw", "DELETE", f"{calendar}/{slot['date']}/{slot['starts']}")

    handover = call("dismiss from shared diaries", "DELETE", f"/staff/{leaver}")
    assert len(handover["moved"]) + len(handover["postponed"]) == len(booked) > 1400
    assert len(handover["moved"]) > len(booked) * 0.4
    history = call("show", "GET", f"/households/{handover['moved'][0]}")["history"]
    assert [entry["outcome"] for entry in history] == ["moved_introduction", "moved_collection"]


def run():
    global token
    token = call("log in", "POST", "/login", {"name": "admin", "password": "a long password"})["token"]
    regions, seasons = [f"r{n}" for n in range(REGIONS)], [f"s{n}" for n in range(SEASONS)]
    in_parallel(lambda name: call("region", "PUT", f"/regions/{name}", {"time_zone": "UTC"}), regions)
    for n, name in enumerate(seasons):
        season = {"name": name, "first": date(n * 91), "last": date(n * 91 + 90)}
        call("season", "POST", "/seasons", season)
    targets = dict.fromkeys(WEEKDAYS, 1_000_000)
    paths = [f"/regions/{region}/targets/{season}" for region in regions for season in seasons]
    in_parallel(lambda path: call("targets", "PUT", path, targets), paths)

    # The first interviewer is fully booked before the others come, and then leaves.
    every_day = range(1, DAYS_AHEAD + 1)
    leaver = add_interviewer("leaver", "r0", every_day)
    in_parallel(lambda n: enroll(f"h{n}", "r0"), range(HOUSEHOLDS))
    first = assign_all("r0")
    for n in range(INTERVIEWERS):
        add_interviewer(f"colleague-{n}", "r0", every_day)
    assert len(first) + len(assign_all("r0")) == HOUSEHOLDS
    handover = call("dismiss", "DELETE", f"/staff/{leaver}")
    assert len(handover["moved"]) + len(handover["postponed"]) == len(first) > 1400
    assign_all("r0")

    booked = call("list", "GET", "/regions/r0/households?status=booked&limit=500")["households"][0]
    call("postpone", "POST", f"/households/{booked['id']}/postponement", {"date": booked["diary"]["date"]})
    assert len(call("show", "GET", f"/households/{booked['id']}")["members"]) == 50
    days = call("coverage", "GET", "/regions/r0/coverage")["days"]
    assert sum(day["booked"] + day["postponed"] for day in days) == HOUSEHOLDS
    assert len(call("shortfalls", "GET", "/shortfalls?limit=500")["days"]) == 500

    # Nothing is overdue, so each of these goes through all of the region's households.
    for which in ["introduction", "collection"]:
        assert all_pages("overdue", f"/regions/r0/households?overdue={which}&", "households") == []
    rearrange("r2")
    share_visits("r3")

    # The longest search: every slot is free, and no two are close enough for one diary.
    send_away("r1")
    for n in range(INTERVIEWERS):
        add_interviewer(f"sparse-{n}", "r1", range(1 + n % 11, DAYS_AHEAD + 1, 11))
    enroll("unlucky", "r1")
    assert assign_all("r1") == []
    add_interviewer("late", "r1", range(32, 96))
    returned = [household["diary"] for household in assign_all("r1") if household["id"] != "unlucky"]
    assert len(returned) > AWAY * 0.8
    assert all(diary["introduction"]["date"] >= diary["back_on"] for diary in returned)

    # A supervisor leaves who has set many passwords.
    admin, sue = token, {"name": "sue", "password": "a long password"}
    leaver = call("add a supervisor", "POST", "/supervisors", sue)["id"]
    token = call("log in", "POST", "/login", sue)["token"]
    accounts = [{**sue, "name": f"recruit-{n}", "region": "r0"} for n in range(PASSWORDS)]
    added = in_parallel(lambda new: call("add an interviewer", "POST", "/interviewers", new)["id"], accounts)
    token = admin
    assert call("dismiss a supervisor", "DELETE", f"/staff/{leaver}")["needs_password"] == sorted(added)


settings = {**os.environ, "ADMIN_NAME": "admin", "ADMIN_PASSWORD": "a long password"}
with open("server.log", "w") as log:
    server = subprocess.Popen([os.environ["PROGRAM"]], env=settings, stdout=subprocess.PIPE, stderr=log)
try:
    server.stdout.readline()
    run()
finally:
    server.terminate()
    server.wait()
    for label, seconds in slowest.items():
        print(f"{label}: at most {seconds * 1000:.0f} ms")
