#!/usr/bin/env python3
"""Opens data that was saved before slots had a shortest length, or passwords a known setter.

In data/short-slot.tar.gz the supervisor Sue has added Ian, who is booked with the household h1.
"""
import http.client, json, os, pathlib, subprocess, tarfile


def call(method, path, token=None, body=None):
    connection = http.client.HTTPConnection("127.0.0.1", int(os.environ["PORT"]))
    headers = {"content-type": "application/json"}
    if token:
        headers["authorization"] = "Bearer " + token
    connection.request(method, path, body and json.dumps(body), headers)
    reply = connection.getresponse()
    text = reply.read()
    assert reply.status == 200, (path, reply.status, text)
    return json.loads(text)


def log_in(name, password):
    return call("POST", "/login", body={"name": name, "password": password})


def run():
    admin, sue = log_in("admin", "a long password"), log_in("sue", "her first password")
    ian = log_in("ian", "his first password")
    assert call("GET", "/households/h1", admin["token"])["diary"] == {
        "status": "booked", "date": "2027-03-09", "season": "spring", "weekday": "tuesday",
        "introduction":
            {"interviewer": ian["id"], "date": "2027-03-08", "starts": "17:00:00", "ends": "17:01:00"},
        "collection":
            {"interviewer": ian["id"], "date": "2027-03-10", "starts": "17:00:00", "ends": "18:00:00"},
    }

    # Nothing says that Sue set Ian's password, so it counts as his own.
    assert call("DELETE", f"/staff/{sue['id']}", admin["token"])["needs_password"] == []
    assert call("GET", "/households/h1", ian["token"])["address"] == "1 Mill Lane"


with tarfile.open(pathlib.Path(__file__).parent / "data" / "short-slot.tar.gz") as archive:
    archive.extractall()
with open("server.log", "w") as log:
    settings = {**os.environ, "DATA": "data"}
    server = subprocess.Popen([os.environ["PROGRAM"]], env=settings, stdout=subprocess.PIPE, stderr=log)
try:
    server.stdout.readline()
    run()
finally:
    server.terminate()
    server.wait()
