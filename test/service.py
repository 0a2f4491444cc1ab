"""Starts the built server and calls it, for the scripts in this folder. It has no #!, so it isn't run as one."""
import contextlib
import json
import os
import subprocess
import time
import urllib.error
import urllib.request

PASSWORD = "a long password"


@contextlib.contextmanager
def serving(**settings):
    """Runs the server until the block ends, and then kills it."""
    inherited = {name: value for name, value in os.environ.items() if not name.startswith("OFFICER_")}
    server = subprocess.Popen([os.environ["PROGRAM"]], env=inherited | settings, stdout=subprocess.PIPE)
    try:
        assert server.stdout.readline(), "the server didn't start"
        yield server
    finally:
        server.kill()
        server.wait()


def send(token, method, path, body=None):
    """Returns the reply's status and its bytes."""
    headers = {"content-type": "application/json"}
    if token:
        headers["authorization"] = f"Bearer {token}"
    data = None if body is None else json.dumps(body, ensure_ascii=False).encode()
    try:
        reply = urllib.request.urlopen(urllib.request.Request(os.environ["URL"] + path, data, headers, method=method))
    except urllib.error.HTTPError as refusal:
        reply = refusal
    return reply.status, reply.read()


def call(token, method, path, body=None, expect=200):
    """Checks the reply's status, and returns its JSON."""
    status, reply = send(token, method, path, body)
    assert status == expect, (method, path, status, reply)
    return json.loads(reply or "null")


def sign_up(name):
    return call(None, "POST", "/join", {"name": name, "password": PASSWORD})["token"]


def log_in(name):
    return call(None, "POST", "/login", {"name": name, "password": PASSWORD})["token"]


def result_once_counted(token, path, seconds=60):
    for _ in range(seconds * 10):
        status, body = send(token, "GET", path + "/result")
        reply = json.loads(body)
        if status == 200:
            return reply
        assert reply["error"] == "counting", reply
        time.sleep(0.1)
    raise AssertionError("the count didn't finish")
