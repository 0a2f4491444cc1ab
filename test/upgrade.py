#!/usr/bin/env python3
"""Opens data that earlier builds saved."""
import json
import os
import pathlib
import shutil
import tarfile

from service import call, log_in, result_once_counted, send, serving


def close_and_count(token, path):
    call(token, "POST", path + "/close", expect=202)
    return result_once_counted(token, path)


def unpack(name):
    shutil.rmtree("data", ignore_errors=True)
    os.mkdir("data", 0o700)
    with tarfile.open(pathlib.Path(__file__).with_name(name)) as archive:
        for entry in archive:
            pathlib.Path(entry.name).write_bytes(archive.extractfile(entry).read())


def both_officers_stay_until_one_is_named(path):
    for token in (officer, deputy):
        call(token, "GET", path + "/roll")


def a_result_that_was_out_keeps_its_loads(path):
    assert send(deputy, "GET", path + "/result") == (200, pathlib.Path("result.json").read_bytes())


def a_replaced_officer_cannot_close(path):
    call(officer, "POST", path + "/close", expect=403)


def a_new_result_withholds_a_load(path):
    seats = close_and_count(deputy, path)["seats"]
    assert [seat["winner"].get("load") for seat in seats] == ["1/12", "1/8", None]


def codes_work_on_data_that_had_no_table_of_them():
    path = "/elections/" + call(deputy, "POST", "/elections", {"title": "Chair", "seats": 1}, 201)["id"]
    [issued] = call(deputy, "POST", path + "/invitations", {"membership_numbers": ["K1"]})["invitations"]
    call(officer, "POST", "/claim", {"code": issued["code"]})
    call(officer, "DELETE", path + "/claim", expect=204)


# This came from the build of commit 6caa8df, before loads were withheld, or officers replaced. It has the officers
# "officer" and "deputy", and two elections in which Chebet's one supporter also approved Amina. One was counted, and
# result.json is what that build replied. The other is still open.
unpack("earlier_data.tar.xz")

with serving():
    officer, deputy = log_in("officer"), log_in("deputy")
    elections = call(officer, "GET", "/elections")["elections"]
    paths = {election["stage"]: "/elections/" + election["id"] for election in elections}
    both_officers_stay_until_one_is_named(paths["open"])

with serving(OFFICER_NAME="deputy"):
    a_result_that_was_out_keeps_its_loads(paths["closed"])
    a_replaced_officer_cannot_close(paths["open"])
    a_new_result_withholds_a_load(paths["open"])
    codes_work_on_data_that_had_no_table_of_them()


def send_number(path, route, number, expect=200):
    return call(officer, "POST", f"{path}/invitations/{route}", {"membership_numbers": [number]}, expect)


def numbers_on_roll(path):
    return [place["membership_number"] for place in call(officer, "GET", path + "/roll")["members"]]


def a_draft_keeps_its_pairs(path, codes):
    assert numbers_on_roll(path) == ["K-001", "K-002", "K\u2011001"]
    names = [candidate["name"] for candidate in call(officer, "GET", path)["candidates"]]
    assert names == ["Amina", "Baraka", "Ng'ang'a", "Ng\u2019ang\u2019a"]
    assert "spell it as the roll does" in send_number(path, "cancel", "K\u2013001", 404)["message"]
    send_number(path, "cancel", "K\u2011001", 204)
    assert numbers_on_roll(path) == ["K-001", "K-002"]
    assert call(ann, "POST", "/claim", {"code": codes[0]})["membership_number"] == "K-001"
    call(officer, "POST", path + "/open")
    assert close_and_count(officer, path)["members"] == 2


def neither_of_a_pair_is_taken_for_the_other(path, codes):
    """K-002 with a hyphen was enrolled by name, and the other three were invited."""
    assert call(ann, "POST", "/claim", {"code": codes[0]})["membership_number"] == "K-001"
    for number in ["K-002", "K-001"]:
        assert send_number(path, "renew", number, 409)["error"] == "already_claimed"
        twin = number.replace("-", "\u2011")
        [renewed] = send_number(path, "renew", twin.lower())["invitations"]
        assert renewed["membership_number"] == twin
    call(hal, "POST", "/claim", {"code": renewed["code"]})
    for name, token in [("ann", ann), ("hal", hal)]:
        call(token, "PUT", f"{path}/ballots/{name}", {"approved": [1]}, 204)
    result = close_and_count(officer, path)
    assert (result["members"], result["ballots"]) == (4, 2)


def an_amendment_keeps_a_pair_but_adds_none(path, **_):
    amended = call(officer, "GET", path)["constitution"] | {"seats": 2}
    regions = amended["regions"]
    third = {"name": "Murang\u02bca", "places": 0}
    for change in [{"regions": [third] + regions}, {"groups": regions}]:
        call(officer, "PUT", path + "/constitution", amended | change, 400)
    call(officer, "PUT", path + "/constitution", amended)
    call(officer, "POST", path + "/open")
    assert len(close_and_count(officer, path)["seats"]) == 2


def an_open_election_is_still_counted(election):
    """It's too tangled unless its candidates are sorted by their regions of 0 places."""
    assert close_and_count(officer, election["path"])["seats"] == election["result"]["seats"]


def a_result_that_was_out_still_blames_the_lots_alone(election):
    assert call(officer, "GET", election["path"] + "/result") == election["result"]


# This came from the build of commit 12774cc, which told dashes apart, and apostrophes too. elections.json has each
# election's path and codes, and for some the result that that build gave.
unpack("paired_data.tar.xz")
saved = json.loads(pathlib.Path("elections.json").read_text())

with serving():
    officer, ann, hal = log_in("officer"), log_in("ann"), log_in("hal")
    a_draft_keeps_its_pairs(**saved["draft pairs"])
    neither_of_a_pair_is_taken_for_the_other(**saved["open pairs"])
    an_amendment_keeps_a_pair_but_adds_none(**saved["paired regions"])
    an_open_election_is_still_counted(saved["untangled by regions"])
    a_result_that_was_out_still_blames_the_lots_alone(saved["tie"])
