#!/usr/bin/env python3
"""Runs the largest elections that the limits allow through the built server."""
import random
from fractions import Fraction

from service import PASSWORD, call, log_in, result_once_counted, serving, sign_up

SETTINGS = {"OFFICER_NAME": "officer", "OFFICER_PASSWORD": PASSWORD}


def longest(name):
    return name.ljust(100, "\U0001F30D")


def draft(seats, regions, groups, candidates):
    constitution = {"title": longest("Council"), "seats": seats, "regions": regions, "groups": groups}
    path = "/elections/" + call(officer, "POST", "/elections", constitution, 201)["id"]
    for candidate in candidates:
        call(officer, "POST", path + "/candidates", candidate, 201)
    roll = [{"name": name, "membership_number": longest(name)} for name in voters]
    call(officer, "POST", path + "/roll", {"members": roll}, 204)
    return path


def vote_and_close(path, ballots):
    for (name, token), approved in zip(voters.items(), ballots):
        call(token, "PUT", f"{path}/ballots/{name}", {"approved": approved}, 204)
    call(officer, "POST", path + "/close", expect=202)


def phragmen(ballots, lots):
    """Every candidate in the order of their election, with their supporters' load."""
    loads, waiting = [Fraction(0)] * len(ballots), list(lots)
    supporters = {c: [v for v, ballot in enumerate(ballots) if c in ballot] for c in lots}
    while waiting:
        bids = {c: (1 + sum(loads[v] for v in supporters[c])) / len(supporters[c]) for c in waiting}
        winner = min(waiting, key=bids.get)
        for voter in supporters[winner]:
            loads[voter] = bids[winner]
        waiting.remove(winner)
        yield winner, bids[winner]


def most_of_everything():
    """Loads outgrow 64 bits here, and have to match Python's fractions exactly."""
    regions = [{"name": longest(f"Region {i}"), "places": 2} for i in range(50)]
    groups = [{"name": longest(f"Group {i}"), "places": 100} for i in range(50)]
    names = [group["name"] for group in groups]
    candidates = [
        {"name": longest(f"Candidate {i}"), "region": regions[i % 50]["name"], "groups": names} for i in range(100)
    ]
    path = draft(100, regions, groups, candidates)
    assert call(officer, "POST", path + "/candidates", {"name": "One more"}, 409)["error"] == "field_full"
    lots = call(officer, "POST", path + "/open")["lots"]
    assert lots != sorted(lots)
    ballots = [rng.sample(lots, rng.randint(1, 100)) for _ in voters]
    vote_and_close(path, ballots)
    winners = [seat["winner"] for seat in result_once_counted(officer, path)["seats"]]
    assert [(w["candidate"]["number"], Fraction(w["load"])) for w in winners] == list(phragmen(ballots, lots))


def tangled_draft(group_count, size, region_places=1):
    """Every way of filling some of the groups' single places is a state of the search."""
    regions = [{"name": f"Region {i}", "places": region_places if i * group_count < size else 0} for i in range(50)]
    groups = [{"name": f"Group {i}", "places": int(i < group_count)} for i in range(50)]
    candidates = [
        {"name": f"Candidate {i}", "region": f"Region {i // group_count}", "groups": [f"Group {i % group_count}"]}
        for i in range(size)
    ]
    return draft(group_count + 2, regions, groups, candidates)


def most_tangled_twenty():
    """Each choice among the first 19 is a state of its own, since the last can fill whatever is left."""
    names = [f"Group {i}" for i in range(19)]
    candidates = [{"name": name, "groups": [name]} for name in names]
    candidates.append({"name": "Last", "region": "Coast", "groups": names})
    groups = [{"name": name, "places": 1} for name in names]
    call(officer, "POST", draft(1, [{"name": "Coast", "places": 1}], groups, candidates) + "/open")


def past_the_limit_of_the_search():
    assert call(officer, "POST", tangled_draft(50, 100) + "/open", expect=409)["problems"][0]["code"] == "too_tangled"
    call(officer, "POST", tangled_draft(50, 100, region_places=0) + "/open")


def start_a_count_at_the_limit_of_the_search():
    """Returns the election's path. Its count is long enough to be killed partway."""
    path = tangled_draft(14, 66)
    lots = call(officer, "POST", path + "/open")["lots"]
    vote_and_close(path, [rng.sample(lots, 20) for _ in voters])
    return path


def a_killed_count_finishes(path):
    result = result_once_counted(officer, path, seconds=300)
    assert result["ballots"] == len(voters) and len(result["seats"]) == 16
    assert len({seat["winner"]["candidate"]["groups"][0] for seat in result["seats"]}) == 14


def numbers_on_roll(path, query):
    numbers, cursor = [], ""
    while cursor is not None:
        page = call(officer, "GET", f"{path}/roll?from={cursor}{query}")
        numbers += [place["membership_number"] for place in page["members"]]
        cursor = page["next"]
    assert page["total"] == len(numbers)
    return sorted(numbers)


def issue(route, numbers):
    issued = call(officer, "POST", route, {"membership_numbers": numbers})["invitations"]
    assert [entry["membership_number"] for entry in issued] == numbers
    return [entry["code"] for entry in issued]


def a_large_register():
    """Each batch has the most numbers that it may, of the greatest length."""
    path = "/elections/" + call(officer, "POST", "/elections", {"title": "Chair", "seats": 1}, 201)["id"]
    for name in ["Amina", "Baraka"]:
        call(officer, "POST", path + "/candidates", {"name": name}, 201)
    numbers = [longest(f"K-{i}") for i in range(21_000)]
    for route in ["/invitations", "/invitations/renew", "/invitations/cancel"]:
        call(officer, "POST", path + route, {"membership_numbers": numbers[:1001]}, 400)
    codes = [code for at in range(0, 21_000, 1000) for code in issue(path + "/invitations", numbers[at : at + 1000])]
    call(officer, "POST", path + "/invitations/cancel", {"membership_numbers": numbers[20_000:]}, 204)
    call(officer, "POST", path + "/open")

    renewed = issue(path + "/invitations/renew", numbers[2:1002])
    assert len(set(codes + renewed)) == 22_000
    for token, code, number in zip(voters.values(), [codes[0], codes[1], renewed[0]], numbers):
        assert call(token, "POST", "/claim", {"code": code})["membership_number"] == number

    mistaken = voters["member3"]
    call(mistaken, "POST", "/claim", {"code": codes[19_999]})
    call(mistaken, "PUT", path + "/ballots/member3", {"approved": [2]}, 204)
    assert call(mistaken, "DELETE", path + "/claim", expect=409)["error"] == "has_ballot"
    call(mistaken, "DELETE", path + "/ballots/member3", expect=204)
    call(mistaken, "DELETE", path + "/claim", expect=204)

    assert numbers_on_roll(path, "") == sorted(numbers[:20_000])
    assert numbers_on_roll(path, "&unclaimed=true&limit=1000") == sorted(numbers[3:20_000])
    vote_and_close(path, [[1], [1], [2]])
    assert [result_once_counted(officer, path)[figure] for figure in ["members", "ballots"]] == [20_000, 3]


rng = random.Random(1)
with serving(**SETTINGS):
    officer = log_in("officer")
    voters = {f"member{i}": sign_up(f"member{i}") for i in range(40)}
    most_of_everything()
    a_large_register()
    most_tangled_twenty()
    past_the_limit_of_the_search()
    being_counted = start_a_count_at_the_limit_of_the_search()

with serving(**SETTINGS) as server:
    a_killed_count_finishes(being_counted)
    server.terminate()
    assert server.wait(30) == 0, "the server didn't stop cleanly"
