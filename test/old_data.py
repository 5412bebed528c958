#!/usr/bin/env python3
"""Opens data that earlier builds saved.

data/short-slot.tar.gz is from before slots had a shortest length, or passwords a known setter. The
supervisor Sue has added Ian, who is booked with the household h1.

data/postponed.tar.gz is from before a postponement had `back_on`. Its households h1 to h4 are
postponed, refused, lost and booked.

data/two-admins.tar.gz is from before one admin could outrank another. It has the admins Ann and Abe,
and the supervisor Sue, who has the password that Ann gave her.
"""
import pathlib, tarfile
from harness import call, log_in, running_server


def check_short_slot():
    admin, sue = log_in("admin", "a long password"), log_in("sue", "her first password")
    ian = log_in("ian", "his first password")
    assert call("GET", "/households/h1", admin["token"])["diary"] == {
        "status": "booked", "date": "2027-03-09", "season": "spring", "weekday": "tuesday",
        "introduction":
            {"interviewer": ian["id"], "date": "2027-03-08", "starts": "17:00:00", "ends": "17:01:00"},
        "collection":
            {"interviewer": ian["id"], "date": "2027-03-10", "starts": "17:00:00", "ends": "18:00:00"},
    }

    # Nothing says that Sue set Ian's password, so it counts as his own.
    assert call("DELETE", f"/staff/{sue['id']}", admin["token"])["needs_password"] == []
    assert call("GET", "/households/h1", ian["token"])["address"] == "1 Mill Lane"


def check_postponed():
    admin, ian = log_in("admin", "a long password"), log_in("ian", "his first password")
    kind = {"season": "spring", "weekday": "wednesday"}
    visit = {"interviewer": ian["id"], "starts": "17:00:00", "ends": "18:00:00"}
    listed = call("GET", "/regions/north/households", admin["token"])["households"]
    assert [household["diary"] for household in listed] == [
        {"status": "postponed", **kind},
        {"status": "refused", **kind},
        {"status": "lost", **kind},
        {"status": "booked", "date": "2027-03-10", **kind,
         "introduction": {"date": "2027-03-09", **visit}, "collection": {"date": "2027-03-11", **visit}},
    ]
    wednesday = call("GET", "/regions/north/coverage", admin["token"])["days"][2]
    assert [wednesday[status] for status in ["postponed", "refused", "lost", "booked"]] == [1] * 4


def check_two_admins():
    ann, abe, bea, sue = [log_in(name, "a long password") for name in ["ann", "abe", "bea", "sue"]]
    staff = call("GET", "/staff", bea["token"])["staff"]
    assert [account["name"] for account in staff if account["role"] == "admin"] == ["ann", "abe", "bea"]
    new = {"password": "another password"}
    for caller, other in [(ann, abe), (abe, ann), (ann, bea), (bea, bea)]:
        path = f"/staff/{other['id']}"
        assert call("DELETE", path, caller["token"], statuses=[403])["error"] == "outranked"
        assert call("PUT", path + "/password", caller["token"], new, statuses=[403])["error"] == "outranked"

    call("PUT", f"/staff/{ann['id']}/password", bea["token"], new, statuses=[204])
    ann = log_in("ann", new["password"])
    assert call("DELETE", f"/staff/{ann['id']}", bea["token"])["needs_password"] == [sue["id"]]
    assert call("DELETE", f"/staff/{abe['id']}", bea["token"])["needs_password"] == []
    for leaver in [ann, abe, sue]:
        call("GET", "/staff", leaver["token"], statuses=[401])


def open_saved(name, *checks, **variables):
    """Unpacks an archive, and starts the server on it for each check."""
    with tarfile.open(pathlib.Path(__file__).parent / "data" / f"{name}.tar.gz") as archive:
        archive.extractall(name)
    for check in checks:
        with running_server(DATA=f"{name}/data", **variables):
            check()


open_saved("short-slot", check_short_slot)
open_saved("postponed", check_postponed, check_postponed)  # The first start upgrades it.
open_saved("two-admins", check_two_admins, ADMIN_NAME="bea", ADMIN_PASSWORD="a long password")
