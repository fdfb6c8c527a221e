#!/usr/bin/env python3
"""Runs the built server at its limits: the longest train and the most meshes in each frame, the
largest wheel, a full town and a yard of gifts.
"""
import os
import re
import time
from concurrent.futures import ThreadPoolExecutor
from fractions import Fraction

from server import call, running_server, sign_up

MAX_WHEELS = 40
MAX_TOWERS = 6
RACK = int(os.environ.get("RACK", 10))  # Full racks take a minute to draft, so slow/ does those.


def fine(teeth, x, y, layer):
    return {"teeth": teeth, "pitch": "fine", "x": x, "y": y, "layer": layer}


def move(token, path, body, method="POST"):
    """A day lasts a second here, so a move may be told to wait for dawn."""
    for _ in range(100):
        reply = call(token, method, path, body)
        if reply.get("error") != "dawn":
            break
        time.sleep(0.1)
    return reply


def trial_rates(token, path, mounts):
    assert len(mounts) == MAX_WHEELS
    outcome = call(token, "POST", path, {"mounts": mounts})
    assert "mounts" in outcome, outcome
    return [Fraction(mount["turns_per_day"]) for mount in outcome["mounts"]]


def longest_train(token, path, x, y, turns):
    """Twenty stages of 9 teeth to 8, which run down from the drive and then right."""
    shafts = [(x + 34 * max(i - 6, 0), y + 34 * min(i, 6)) for i in range(21)]
    mounts = []
    for i in range(20):
        mounts += [fine(9, *shafts[i], 1 + i % 3), fine(8, *shafts[i + 1], 1 + i % 3)]
    assert trial_rates(token, path, mounts)[-1] == turns * Fraction(-9, 8) ** 20
    assert call(token, "POST", path, {"mounts": mounts + mounts[:1]})["field"] == "mounts"


def most_meshes(token, path, x, y, turns):
    """A grid in which each wheel meshes with its four neighbors, listed from the far corner."""
    cells = [(column, row) for column in range(8) for row in range(5)][::-1]
    mounts = [fine(8, x - 32 * column, y + 32 * row, 1) for column, row in cells]
    expected = [turns * (-1) ** (column + row) for column, row in cells]
    assert trial_rates(token, path, mounts) == expected


def largest_wheel(token):
    """The cutter's limit is where a trial on each fixed shaft stops being accepted."""

    def order(teeth):
        return move(token, "/tower/wheels", {"teeth": teeth, "pitch": "coarse"})

    def fits(teeth, at):
        mount = {"teeth": teeth, "pitch": "coarse", "layer": 1, **at}
        return "mounts" in call(token, "POST", "/tower/trial", {"mounts": [mount]})

    tower = call(token, "GET", "/tower")
    shafts = [part["at"] for part in [tower["drive"], *tower["dials"]]]
    most = int(re.search(r"(\d+) teeth", order(120)["message"])[1])
    assert any(fits(most, at) for at in shafts) and not any(fits(most + 1, at) for at in shafts)
    assert all(order(teeth)["error"] == "no_place" for teeth in range(most + 1, 121))
    assert call(token, "GET", "/tower")["coins"] == 100
    assert order(most)["teeth"] == most


def full_town(tokens, town, count):
    """Everyone wishes for the whole yard at once, until each has this many wheels."""

    def wish(token):
        yard = [salvage["wheel"] for salvage in call(token, "GET", town)["yard"]]
        reply = call(token, "PUT", "/tower/wishes", {"wheels": yard})
        # A dawn may come between the two calls.
        assert reply.get("error") in (None, "dawn", "not_in_yard"), reply
        return [wheel["wheel"] for wheel in call(token, "GET", "/tower")["wheels"]]

    deadline = time.monotonic() + 60 + 2 * count
    with ThreadPoolExecutor(len(tokens)) as pool:
        while True:
            racks = list(pool.map(wish, tokens))
            owned = [wheel for rack in racks for wheel in rack]
            assert len(owned) == len(set(owned)), racks
            if all(len(rack) >= count for rack in racks):
                return
            assert time.monotonic() < deadline, racks
            time.sleep(0.1)


def full_yard(tokens, town):
    """Everyone gives their whole rack away at once, but for the one wheel that they had cut."""

    def give_all(token):
        before = move(token, "/tower/wishes", {"wheels": []}, "PUT")
        rack = [wheel["wheel"] for wheel in before["wheels"]]
        replies = [move(token, f"/tower/wheels/{number}/give", None) for number in rack]
        assert [reply["error"] for reply in replies if "error" in reply] == ["not_salvaged"]
        tower = call(token, "GET", "/tower")
        assert len(tower["wheels"]) == 1 and tower["coins"] == before["coins"] + 2 * (len(rack) - 1)
        return [reply for reply in replies if "error" not in reply]

    full_town(tokens, town, RACK)
    with ThreadPoolExecutor(len(tokens)) as pool:
        gifts = [gift for given in pool.map(give_all, tokens) for gift in given]
    assert len({gift["wheel"] for gift in gifts}) == len(gifts) >= MAX_TOWERS * (RACK - 1)

    # Each stays through its last day, and no longer.
    last_day = max(gift["last_day"] for gift in gifts)
    deadline = time.monotonic() + 60
    while True:
        seen = call(tokens[0], "GET", town)
        assert all((gift in seen["yard"]) == (seen["day"] <= gift["last_day"]) for gift in gifts)
        if seen["day"] > last_day:
            return
        assert time.monotonic() < deadline, seen
        time.sleep(0.1)


def play():
    tokens = [sign_up(f"restorer{i}") for i in range(MAX_TOWERS)]
    tower = call(tokens[0], "POST", "/towns", {"town": "𠮷" * 40, "tower": "Old Tom"})
    town = f"/towns/{tower['town']}"
    for i, token in enumerate(tokens[1:]):
        borrowed = "OLDTOM" + "\u200b" * 34
        assert move(token, f"{town}/towers", {"tower": borrowed})["error"] == "name_taken"
        assert move(token, f"{town}/towers", {"tower": "ᾏ" * 39 + str(i)})["coins"] == 100

    spots = call(tokens[0], "GET", "/spots?x1=500&y1=400&r1=500&x2=500&y2=400&r2=500")["spots"]
    ring = sum(499**2 < x * x + y * y < 501**2 for x in range(-500, 501) for y in range(-400, 401))
    assert len(spots) == ring
    full_town(tokens, town, 3)
    for token in tokens:
        largest_wheel(token)

    # The drafts took some days, so the town has a commission by now.
    commission = call(tokens[0], "GET", town)["commission"]
    frames = {"/tower/trial": tower["drive"], "/tower/entry/trial": commission["drive"]}
    for path, drive in frames.items():
        for check in (longest_train, most_meshes):
            check(tokens[0], path, drive["at"]["x"], drive["at"]["y"], drive["turns_per_day"])

    full_yard(tokens, town)


with running_server(DAY_SECONDS="1"):
    play()
