"""Starts the built server and calls it, for the scripts in this folder."""
import http.client
import json
import os
import subprocess
from contextlib import closing, contextmanager


@contextmanager
def running_server(log=None, **settings):
    """The server's log goes to `log`, or else to this script's standard error."""
    server = subprocess.Popen(
        [os.environ["PROGRAM"]], env={**os.environ, **settings}, stdout=subprocess.PIPE, stderr=log
    )
    try:
        assert server.stdout.readline(), "the server didn't start"
        yield
    finally:
        server.terminate()
        server.wait()


def connect(timeout=30):
    port = int(os.environ["PORT"])
    return closing(http.client.HTTPConnection("127.0.0.1", port, timeout=timeout))


def send(connection, token, method, path, body=None, key=None):
    """Returns the reply's status and its JSON."""
    headers = {"content-type": "application/json"}
    if token:
        headers["authorization"] = f"Bearer {token}"
    if key:
        headers["idempotency-key"] = key
    connection.request(method, path, None if body is None else json.dumps(body).encode(), headers)
    reply = connection.getresponse()
    return reply.status, json.load(reply)


def call(token, method, path, body=None, key=None, status=None):
    """Sends one request on a new connection, checks any `status`, and returns the reply's JSON."""
    with connect() as connection:
        answered, reply = send(connection, token, method, path, body, key)
    assert status in (None, answered), reply
    return reply


def sign_up(name):
    """Returns the token."""
    login = {"name": name, "password": "a long password"}
    return call(None, "POST", "/join", login, status=200)["token"]
