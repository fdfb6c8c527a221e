#!/usr/bin/env python3
"""Floods the built server with idempotency keys from 200 accounts, in 160 MB of memory. Another
player's order and a sign-up still have to work, and again after a restart.
"""
import http.client
import json
import os
import subprocess
from collections import Counter
from concurrent.futures import ThreadPoolExecutor
from contextlib import closing, contextmanager

ACCOUNTS = 200
WRITES = 550
QUOTA = 200


@contextmanager
def running_server():
    server = subprocess.Popen(
        [os.environ["PROGRAM"]],
        env={**os.environ, "STET_MEMORY": "160M"},
        stdout=subprocess.PIPE,
        stderr=subprocess.DEVNULL,
    )
    try:
        assert server.stdout.readline(), "the server didn't start"
        yield
    finally:
        server.terminate()
        server.wait()


def connect():
    return closing(http.client.HTTPConnection("127.0.0.1", int(os.environ["PORT"]), timeout=60))


def call(connection, method, path, body, token=None, key=None):
    headers = {"content-type": "application/json"}
    if token:
        headers["authorization"] = f"Bearer {token}"
    if key:
        headers["idempotency-key"] = key
    connection.request(method, path, json.dumps(body).encode(), headers)
    reply = connection.getresponse()
    return reply.status, json.load(reply)


def settle(name):
    """Signs up and founds a town. Returns the token."""
    with connect() as connection:
        login = {"name": name, "password": "a long password"}
        status, member = call(connection, "POST", "/join", login)
        assert status == 200, member
        names = {"town": name, "tower": name}
        assert call(connection, "POST", "/towns", names, member["token"])[0] == 201
        return member["token"]


def flood(token):
    with connect() as connection:
        return Counter(
            call(connection, "PUT", "/tower/wishes", {"wheels": [1]}, token, f"key-{i}")[0]
            for i in range(WRITES)
        )


def check_others(token, when):
    with connect() as connection:
        order = {"teeth": 8, "pitch": "fine"}
        status, reply = call(connection, "POST", "/tower/wheels", order, token, when)
        assert status == 201, reply
    settle(when)


with running_server():
    ann = settle("ann")
    tokens = [settle(f"flooder{i}") for i in range(ACCOUNTS)]
    with ThreadPoolExecutor(16) as pool:
        statuses = sum(pool.map(flood, tokens), Counter())
    check_others(ann, "flooded")
    assert statuses == {200: ACCOUNTS * QUOTA, 429: ACCOUNTS * (WRITES - QUOTA)}, statuses

with running_server():
    check_others(ann, "restarted")
