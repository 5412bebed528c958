"""Starts the built server and calls it, for the scripts beside this file."""
import contextlib, http.client, json, os, subprocess, threading

local = threading.local()


@contextlib.contextmanager
def running_server(**settings):
    """Runs the server with these environment variables, from when it's ready to the block's end."""
    with open("server.log", "a") as log:
        server = subprocess.Popen(
            [os.environ["PROGRAM"]], env={**os.environ, **settings}, stdout=subprocess.PIPE, stderr=log)
    try:
        server.stdout.readline()
        local.__dict__.clear()  # Any connection that's left was to an earlier server.
        yield
    finally:
        server.terminate()
        server.wait()


def call(method, path, token=None, body=None, statuses=(200,)):
    """Sends a request, checks that its reply has one of these statuses, and returns its JSON."""
    if not hasattr(local, "connection"):
        local.connection = http.client.HTTPConnection("127.0.0.1", int(os.environ["PORT"]))
    headers = {"content-type": "application/json"}
    if token:
        headers["authorization"] = "Bearer " + token
    sent = None if body is None else json.dumps(body, ensure_ascii=False).encode()
    local.connection.request(method, path, sent, headers)
    reply = local.connection.getresponse()
    text = reply.read()
    assert reply.status in statuses, (method, path, reply.status, text)
    return json.loads(text) if text else None


def log_in(name, password):
    return call("POST", "/login", body={"name": name, "password": password})
