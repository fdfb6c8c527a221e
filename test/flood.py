#!/usr/bin/env python3
"""Floods the built server with idempotency keys from 200 accounts, in 160 MB of memory. Another
player's order and a sign-up still have to work, and again after a restart.
"""
from collections import Counter
from concurrent.futures import ThreadPoolExecutor
from subprocess import DEVNULL

from server import call, connect, running_server, send, sign_up

ACCOUNTS = 200
WRITES = 550
QUOTA = 200


def settle(name):
    """Signs up and founds a town. Returns the token."""
    token = sign_up(name)
    call(token, "POST", "/towns", {"town": name, "tower": name}, status=201)
    return token


def flood(token):
    with connect(timeout=60) as connection:
        return Counter(
            send(connection, token, "PUT", "/tower/wishes", {"wheels": [1]}, f"key-{i}")[0]
            for i in range(WRITES)
        )


def check_others(token, when):
    call(token, "POST", "/tower/wheels", {"teeth": 8, "pitch": "fine"}, key=when, status=201)
    settle(when)


with running_server(log=DEVNULL, STET_MEMORY="160M"):
    ann = settle("ann")
    tokens = [settle(f"flooder{i}") for i in range(ACCOUNTS)]
    with ThreadPoolExecutor(16) as pool:
        statuses = sum(pool.map(flood, tokens), Counter())
    check_others(ann, "flooded")
    assert statuses == {200: ACCOUNTS * QUOTA, 429: ACCOUNTS * (WRITES - QUOTA)}, statuses

with running_server(log=DEVNULL, STET_MEMORY="160M"):
    check_others(ann, "restarted")
