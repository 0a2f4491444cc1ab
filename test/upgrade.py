#!/usr/bin/env python3
"""Opens data that earlier builds saved."""
import json
import os
import pathlib
import shutil
import tarfile

from service import call, log_in, result_once_counted, send, serving


def close_and_count(token, path):
    call(token, "POST", path + "/close", expect=202)
    return result_once_counted(token, path)


def unpack(name):
    shutil.rmtree("data", ignore_errors=True)
    os.mkdir("data", 0o700)
    with tarfile.open(pathlib.Path(__file__).with_name(name)) as archive:
        for entry in archive:
            pathlib.Path(entry.name).write_bytes(archive.extractfile(entry).read())


# This came from the build of commit 6caa8df, before loads were withheld, or officers replaced. It has the officers
# "officer" and "deputy", and two elections in which Chebet's one supporter also approved Amina. One was counted, and
# result.json is what that build replied. The other is still open.
unpack("earlier_data.tar.xz")

with serving():
    officer, deputy = log_in("officer"), log_in("deputy")
    elections = json.loads(send(officer, "GET", "/elections")[1])["elections"]
    paths = {election["stage"]: "/elections/" + election["id"] for election in elections}
    assert [send(token, "GET", paths["open"] + "/roll")[0] for token in (officer, deputy)] == [200, 200]

with serving(OFFICER_NAME="deputy"):
    assert send(deputy, "GET", paths["closed"] + "/result") == (200, pathlib.Path("result.json").read_bytes())
    assert [send(token, "POST", paths["open"] + "/close")[0] for token in (officer, deputy)] == [403, 202]
    result = result_once_counted(deputy, paths["open"])
    assert [seat["winner"].get("load") for seat in result["seats"]] == ["1/12", "1/8", None]

    # The earlier data has no table of invitations.
    draft = json.loads(send(deputy, "POST", "/elections", {"title": "Chair", "seats": 1})[1])["id"]
    issued = json.loads(send(deputy, "POST", f"/elections/{draft}/invitations", {"membership_numbers": ["K1"]})[1])
    assert send(officer, "POST", "/claim", {"code": issued["invitations"][0]["code"]})[0] == 200
    assert send(officer, "DELETE", f"/elections/{draft}/claim")[0] == 204


def send_number(path, route, number, expect=200):
    return call(officer, "POST", f"{path}/invitations/{route}", {"membership_numbers": [number]}, expect)


def numbers_on_roll(path):
    return [place["membership_number"] for place in call(officer, "GET", path + "/roll")["members"]]


def a_draft_keeps_its_pairs(path, codes):
    assert numbers_on_roll(path) == ["K-001", "K-002", "K\u2011001"]
    names = [candidate["name"] for candidate in call(officer, "GET", path)["candidates"]]
    assert names == ["Amina", "Baraka", "Ng'ang'a", "Ng\u2019ang\u2019a"]
    assert "spell it as the roll does" in send_number(path, "cancel", "K\u2013001", 404)["message"]
    send_number(path, "cancel", "K\u2011001", 204)
    assert numbers_on_roll(path) == ["K-001", "K-002"]
    assert call(ann, "POST", "/claim", {"code": codes[0]})["membership_number"] == "K-001"
    call(officer, "POST", path + "/open")
    assert close_and_count(officer, path)["members"] == 2


def neither_of_a_pair_is_taken_for_the_other(path, codes):
    """K-002 with a hyphen was enrolled by name, and the other three were invited."""
    assert call(ann, "POST", "/claim", {"code": codes[0]})["membership_number"] == "K-001"
    for number in ["K-002", "K-001"]:
        assert send_number(path, "renew", number, 409)["error"] == "already_claimed"
        twin = number.replace("-", "\u2011")
        [renewed] = send_number(path, "renew", twin.lower())["invitations"]
        assert renewed["membership_number"] == twin
    call(hal, "POST", "/claim", {"code": renewed["code"]})
    for name, token in [("ann", ann), ("hal", hal)]:
        call(token, "PUT", f"{path}/ballots/{name}", {"approved": [1]}, 204)
    result = close_and_count(officer, path)
    assert (result["members"], result["ballots"]) == (4, 2)


def an_amendment_keeps_a_pair_but_adds_none(path, **_):
    amended = call(officer, "GET", path)["constitution"] | {"seats": 2}
    regions = amended["regions"]
    third = {"name": "Murang\u02bca", "places": 0}
    for change in [{"regions": [third] + regions}, {"groups": regions}]:
        call(officer, "PUT", path + "/constitution", amended | change, 400)
    call(officer, "PUT", path + "/constitution", amended)
    call(officer, "POST", path + "/open")
    assert len(close_and_count(officer, path)["seats"]) == 2


# This came from the build of commit 12774cc, which told dashes apart, and apostrophes too. elections.json has each
# election's path and codes, and for some the result that that build gave.
unpack("paired_data.tar.xz")
saved = json.loads(pathlib.Path("elections.json").read_text())

with serving():
    officer, ann, hal = log_in("officer"), log_in("ann"), log_in("hal")
    a_draft_keeps_its_pairs(**saved["draft pairs"])
    neither_of_a_pair_is_taken_for_the_other(**saved["open pairs"])
    an_amendment_keeps_a_pair_but_adds_none(**saved["paired regions"])

    # This one is open, and is too tangled unless its candidates are sorted by their regions of 0 places.
    untangled = saved["untangled by regions"]
    assert close_and_count(officer, untangled["path"])["seats"] == untangled["result"]["seats"]

    # This result was already out, so it still blames the lots alone.
    assert call(officer, "GET", saved["tie"]["path"] + "/result") == saved["tie"]["result"]
