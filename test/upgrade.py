#!/usr/bin/env python3
"""Opens data that was saved before loads were withheld, or officers replaced.

earlier_data.tar.xz came from the build of commit 6caa8df. It has the officers "officer" and "deputy", and two
elections in which Chebet's one supporter also approved Amina. One was counted, and result.json is what that build
replied. The other is still open.
"""
import contextlib
import json
import os
import pathlib
import subprocess
import tarfile
import time
import urllib.error
import urllib.request

PASSWORD = "a long password"


@contextlib.contextmanager
def serving(**settings):
    inherited = {name: value for name, value in os.environ.items() if not name.startswith("OFFICER_")}
    server = subprocess.Popen([os.environ["PROGRAM"]], env=inherited | settings, stdout=subprocess.PIPE)
    try:
        assert server.stdout.readline(), "the server didn't start"
        yield
    finally:
        server.kill()
        server.wait()


def send(token, method, path, body=None):
    headers = {"content-type": "application/json"}
    if token:
        headers["authorization"] = f"Bearer {token}"
    data = None if body is None else json.dumps(body).encode()
    try:
        reply = urllib.request.urlopen(urllib.request.Request(os.environ["URL"] + path, data, headers, method=method))
    except urllib.error.HTTPError as refusal:
        reply = refusal
    return reply.status, reply.read()


def log_in(name):
    return json.loads(send(None, "POST", "/login", {"name": name, "password": PASSWORD})[1])["token"]


with tarfile.open(pathlib.Path(__file__).with_name("earlier_data.tar.xz")) as archive:
    os.mkdir("data", 0o700)
    for entry in archive:
        pathlib.Path(entry.name).write_bytes(archive.extractfile(entry).read())

with serving():
    officer, deputy = log_in("officer"), log_in("deputy")
    elections = json.loads(send(officer, "GET", "/elections")[1])["elections"]
    paths = {election["stage"]: "/elections/" + election["id"] for election in elections}
    assert [send(token, "GET", paths["open"] + "/roll")[0] for token in (officer, deputy)] == [200, 200]

with serving(OFFICER_NAME="deputy"):
    assert send(deputy, "GET", paths["closed"] + "/result") == (200, pathlib.Path("result.json").read_bytes())
    assert [send(token, "POST", paths["open"] + "/close")[0] for token in (officer, deputy)] == [403, 202]
    for _ in range(600):
        status, result = send(deputy, "GET", paths["open"] + "/result")
        if status == 200:
            break
        time.sleep(0.1)
    assert [seat["winner"].get("load") for seat in json.loads(result)["seats"]] == ["1/12", "1/8", None]

    # The earlier data has no table of invitations.
    draft = json.loads(send(deputy, "POST", "/elections", {"title": "Chair", "seats": 1})[1])["id"]
    issued = json.loads(send(deputy, "POST", f"/elections/{draft}/invitations", {"membership_numbers": ["K1"]})[1])
    assert send(officer, "POST", "/claim", {"code": issued["invitations"][0]["code"]})[0] == 200
    assert send(officer, "DELETE", f"/elections/{draft}/claim")[0] == 204
