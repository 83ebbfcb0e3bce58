"""What the scripts share for starting the built server, and calling it."""
import json
import os
import subprocess
import time
import urllib.request
from contextlib import contextmanager
from decimal import Decimal

ADMIN = "a-token-for-this-script-only"


def start_server():
    server = subprocess.Popen(
        [os.environ["PROGRAM"]],
        env={**os.environ, "ADMIN_TOKENS": f"root:{ADMIN}"},
        stdout=subprocess.PIPE,
    )
    assert server.stdout.readline(), "the server didn't start"
    return server


@contextmanager
def running():
    server = start_server()
    try:
        yield
        server.terminate()
        assert server.wait(30) == 0, "the server didn't stop cleanly"
    finally:
        server.kill()


def fetch(method, path, body=None, token=ADMIN):
    request = urllib.request.Request(
        os.environ["URL"] + path,
        method=method,
        data=None if body is None else json.dumps(body).encode(),
        headers={"authorization": f"Bearer {token}", "content-type": "application/json"},
    )
    with urllib.request.urlopen(request, timeout=60) as reply:
        return reply.read()


def call(method, path, body=None, token=ADMIN):
    return json.loads(fetch(method, path, body, token), parse_float=Decimal)


def stamp(seconds):
    return time.strftime("%Y-%m-%dT%H:%M:%S.000Z", time.gmtime(seconds))
