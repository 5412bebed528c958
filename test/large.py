#!/usr/bin/env python3
"""Runs a large region through the built server, with each request as big as the limits allow."""
import datetime, os, time
from concurrent.futures import ThreadPoolExecutor
from harness import call, running_server

INTERVIEWERS = int(os.environ.get("INTERVIEWERS", 10))
HOUSEHOLDS = int(os.environ.get("HOUSEHOLDS", 4000))
REGIONS = int(os.environ.get("REGIONS", 20))
PASSWORDS = int(os.environ.get("PASSWORDS", 200))
MOVES = int(os.environ.get("MOVES", 500))
AWAY = int(os.environ.get("AWAY", 1000))
SEASONS, SLOTS_EACH, DAYS_AHEAD = 200, 3000, 729
PASSWORD = "a long password"
WEEKDAYS = "monday tuesday wednesday thursday friday saturday sunday".split()

today = datetime.datetime.now(datetime.timezone.utc).date()
slowest, token = {}, ""


def date(days):
    return str(today + datetime.timedelta(days))


def timed(label, method, path, body=None):
    """Sends a request that has to succeed, as whoever last signed in, and notes how long it took."""
    began = time.monotonic()
    reply = call(method, path, token, body, statuses=range(200, 300))
    slowest[label] = max(slowest.get(label, 0), time.monotonic() - began)
    return reply


def sign_in(name):
    global token
    token = timed("log in", "POST", "/login", {"name": name, "password": PASSWORD})["token"]


def in_parallel(work, items):
    with ThreadPoolExecutor(16) as pool:
        return list(pool.map(work, items))


def add_interviewer(name, region, days, length=29, every=30):
    account = {"name": name, "password": PASSWORD, "region": region}
    id = timed("add an interviewer", "POST", "/interviewers", account)["id"]
    slots = [
        {"date": date(days[n % len(days)]), "starts": minute(n // len(days) * every),
         "ends": minute(n // len(days) * every + length)}
        for n in range(SLOTS_EACH)
    ]
    for at in range(0, SLOTS_EACH, 1000):
        timed("offer slots", "POST", f"/interviewers/{id}/slots", {"slots": slots[at:at + 1000]})
    return id


def minute(n):
    return f"{n // 60:02}:{n % 60:02}"


def enroll(id, region):
    household = {"id": id, "region": region, "address": "é" * 500, "members": ["é" * 100] * 50}
    timed("enroll", "POST", "/households", household)


def assign_all(region):
    assigned = []
    while batch := timed("assign " + region, "POST", f"/regions/{region}/assignments")["assigned"]:
        assigned += batch
    return assigned


def all_pages(label, path, field):
    items, page = [], {"next": ""}
    while "next" in page:
        page = timed(label, "GET", f"{path}limit=500&from={page['next']}")
        items += page[field]
    return items


def rearrange(region):
    """Moves and reports interviews in a region whose calendars are full of the shortest slots."""
    timed("region", "PUT", f"/regions/{region}", {"time_zone": "Etc/GMT+12"})
    for n in range(INTERVIEWERS):
        add_interviewer(f"dense-{n}", region, range(32), length=15, every=15)
    in_parallel(lambda n: enroll(f"dense-{n}", region), range(28))
    booked = sorted(assign_all(region), key=lambda household: household["diary"]["date"])

    def options(household):
        path = f"/households/{household['id']}/interviews/introduction/options?"
        return all_pages("options", path, "slots")

    def report(label, household, action, **fields):
        body = {"date": household["diary"]["date"], "note": "é" * 500, **fields}
        return timed(label, "POST", f"/households/{household['id']}/{action}", body)

    def move(household, slot):
        chosen = {key: slot[key] for key in ["interviewer", "date", "starts"]}
        assert report("move", household, "interviews/introduction/move", slot=chosen)["introduction"] == slot

    slots = options(booked[-1])
    order = [(slot["date"], slot["starts"], slot["interviewer"]) for slot in slots]
    assert order == sorted(set(order)) and len(slots) > 640 * INTERVIEWERS
    for n in range(MOVES):
        move(booked[-1], slots[n % 2])
    assert len(timed("long history", "GET", f"/households/{booked[-1]['id']}")["history"]) == MOVES

    # Putting the clocks forward by 26 hours starts tomorrow's first interviews.
    held, missed = booked[:2]
    for household in [held, missed]:
        move(household, options(household)[0])
    timed("region", "PUT", f"/regions/{region}", {"time_zone": "Etc/GMT-14"})
    assert report("held", held, "introduction")["introduction"]["held"]
    assert report("miss", missed, "interviews/introduction/miss")["status"] == "booked"
    assert timed("loss", "POST", f"/households/{missed['id']}/loss", {"note": "é" * 500})["status"] == "lost"


def send_away(region):
    """Leaves a region with no slots, and its households postponed until dates all over a season."""
    leaver = add_interviewer("early", region, range(1, 33), length=15, every=15)
    in_parallel(lambda n: enroll(f"away-{n}", region), range(AWAY))
    booked = assign_all(region)
    assert len(booked) == AWAY

    def postpone(n):
        path = f"/households/{booked[n]['id']}"
        body = {"date": booked[n]["diary"]["date"], "back_on": date(34 + n % 58), "note": "é" * 500}
        diary = timed("postpone until back", "POST", path + "/postponement", body)
        assert (diary["status"], diary["back_on"]) == ("postponed", body["back_on"])
        body = {"back_on": date(33 + n % 58), "note": "é" * 500}
        diary = timed("correct back_on", "PUT", path + "/back-on", body)
        assert (diary["status"], diary["back_on"]) == ("postponed", body["back_on"])

    in_parallel(postpone, range(AWAY))
    timed("dismiss", "DELETE", f"/staff/{leaver}")


def share_visits(region):
    """Dismisses an interviewer whose diaries each need the slot of a later one's introduction."""
    days = range(2, DAYS_AHEAD, 3)
    leaver = add_interviewer("collector", region, days)
    in_parallel(lambda n: enroll(f"shared-{n}", region), range(SLOTS_EACH // 2))
    booked = assign_all(region)
    calendar = f"/interviewers/{leaver}/slots"
    for slot in all_pages("calendar", calendar + "?", "slots"):
        if "household" not in slot:
            timed("withdraw", "DELETE", f"{calendar}/{slot['date']}/{slot['starts']}")

    # A colleague takes the introductions, and has no other slots.
    visits = [household["diary"]["introduction"] for household in booked]
    account = {"name": "introducer", "password": PASSWORD, "region": region}
    colleague = timed("add an interviewer", "POST", "/interviewers", account)["id"]
    slots = [{key: visit[key] for key in ["date", "starts", "ends"]} for visit in visits]
    for at in range(0, len(slots), 500):
        timed("offer slots", "POST", f"/interviewers/{colleague}/slots", {"slots": slots[at:at + 500]})
    for slot in sorted(slots, key=lambda slot: slot["date"]):
        timed("withdraw", "DELETE", f"{calendar}/{slot['date']}/{slot['starts']}")

    handover = timed("dismiss from shared diaries", "DELETE", f"/staff/{leaver}")
    assert len(handover["moved"]) + len(handover["postponed"]) == len(booked) > 1400
    assert len(handover["moved"]) > len(booked) * 0.4
    history = timed("show", "GET", f"/households/{handover['moved'][0]}")["history"]
    assert [entry["outcome"] for entry in history] == ["moved_introduction", "moved_collection"]


def design_survey():
    """Adds the regions and as many seasons as there can be, each with the largest targets."""
    regions, seasons = [f"r{n}" for n in range(REGIONS)], [f"s{n}" for n in range(SEASONS)]
    in_parallel(lambda name: timed("region", "PUT", f"/regions/{name}", {"time_zone": "UTC"}), regions)
    for n, name in enumerate(seasons):
        season = {"name": name, "first": date(n * 91), "last": date(n * 91 + 90)}
        timed("season", "POST", "/seasons", season)
    targets = dict.fromkeys(WEEKDAYS, 1_000_000)
    paths = [f"/regions/{region}/targets/{season}" for region in regions for season in seasons]
    in_parallel(lambda path: timed("targets", "PUT", path, targets), paths)


def hand_over_full_calendar(region):
    """Books all of a region's households, and dismisses an interviewer who's fully booked."""
    every_day = range(1, DAYS_AHEAD + 1)
    leaver = add_interviewer("leaver", region, every_day)
    in_parallel(lambda n: enroll(f"h{n}", region), range(HOUSEHOLDS))
    first = assign_all(region)
    for n in range(INTERVIEWERS):
        add_interviewer(f"colleague-{n}", region, every_day)
    assert len(first) + len(assign_all(region)) == HOUSEHOLDS
    handover = timed("dismiss", "DELETE", f"/staff/{leaver}")
    assert len(handover["moved"]) + len(handover["postponed"]) == len(first) > 1400
    assign_all(region)


def read_reports(region):
    """Postpones a diary in a region that has all HOUSEHOLDS, and reads each list and report."""
    booked = timed("list", "GET", f"/regions/{region}/households?status=booked&limit=500")["households"][0]
    timed("postpone", "POST", f"/households/{booked['id']}/postponement", {"date": booked["diary"]["date"]})
    assert len(timed("show", "GET", f"/households/{booked['id']}")["members"]) == 50
    days = timed("coverage", "GET", f"/regions/{region}/coverage")["days"]
    assert sum(day["booked"] + day["postponed"] for day in days) == HOUSEHOLDS
    assert len(timed("shortfalls", "GET", "/shortfalls?limit=500")["days"]) == 500

    # Nothing is overdue, so each of these goes through all of the region's households.
    for which in ["introduction", "collection"]:
        assert all_pages("overdue", f"/regions/{region}/households?overdue={which}&", "households") == []


def search_in_vain(region):
    """Runs the longest search: every slot is free, and no two are close enough for one diary."""
    for n in range(INTERVIEWERS):
        add_interviewer(f"sparse-{n}", region, range(1 + n % 11, DAYS_AHEAD + 1, 11))
    enroll("unlucky", region)
    assert assign_all(region) == []


def bring_back(region):
    """Books the households that `send_away` postponed, each after it's back."""
    add_interviewer("late", region, range(32, 96))
    returned = [household["diary"] for household in assign_all(region) if household["id"] != "unlucky"]
    assert len(returned) > AWAY * 0.8
    assert all(diary["introduction"]["date"] >= diary["back_on"] for diary in returned)


def dismiss_supervisor(region):
    """Dismisses a supervisor who has set many passwords."""
    leaver = timed("add a supervisor", "POST", "/supervisors", {"name": "sue", "password": PASSWORD})["id"]
    sign_in("sue")
    accounts = [{"name": f"recruit-{n}", "password": PASSWORD, "region": region} for n in range(PASSWORDS)]
    added = in_parallel(lambda new: timed("add an interviewer", "POST", "/interviewers", new)["id"], accounts)
    sign_in("admin")
    assert timed("dismiss a supervisor", "DELETE", f"/staff/{leaver}")["needs_password"] == sorted(added)


def run():
    """In each group, a step needs what the one before it has left."""
    sign_in("admin")
    design_survey()

    hand_over_full_calendar("r0")
    read_reports("r0")

    rearrange("r2")

    share_visits("r3")

    send_away("r1")
    search_in_vain("r1")
    bring_back("r1")

    dismiss_supervisor("r0")


try:
    with running_server(ADMIN_NAME="admin", ADMIN_PASSWORD=PASSWORD):
        run()
finally:
    for label, seconds in slowest.items():
        print(f"{label}: at most {seconds * 1000:.0f} ms")
