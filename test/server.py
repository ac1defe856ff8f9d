"""Runs the built program for the scripts beside this file, and calls it as the admin."""
import contextlib
import json
import os
import secrets
import subprocess
import time
import urllib.error
import urllib.request

TOKEN = secrets.token_hex(16)
FIRST_PORT = int(os.environ["PORT"])


@contextlib.contextmanager
def running(copies=1):
    """Runs copies of the server, on one database. They're numbered from 0."""
    processes = [
        subprocess.Popen(
            [os.environ["PROGRAM"]],
            env={**os.environ, "PORT": str(FIRST_PORT + copy), "ADMIN_TOKEN": TOKEN},
        )
        for copy in range(copies)
    ]
    try:
        for copy in range(copies):
            wait_until_up(copy)
        yield
    finally:
        for process in processes:
            process.terminate()
            process.wait()


def wait_until_up(copy):
    for _ in range(600):
        with contextlib.suppress(OSError):
            if call_for_bytes("GET", "/healthz", copy=copy)[0] == 200:
                return
        time.sleep(0.1)
    raise AssertionError("the server didn't start")


def call_for_bytes(method, path, body=None, copy=0):
    """Returns the reply's status and its body, even if it's a refusal."""
    request = urllib.request.Request(
        f"http://127.0.0.1:{FIRST_PORT + copy}{path}",
        method=method,
        data=None if body is None else json.dumps(body).encode(),
        headers={"authorization": f"Bearer {TOKEN}", "content-type": "application/json"},
    )
    try:
        with urllib.request.urlopen(request, timeout=60) as reply:
            return reply.status, reply.read()
    except urllib.error.HTTPError as refusal:
        return refusal.code, refusal.read()


def call(method, path, body=None, copy=0):
    """Returns the reply's status and its JSON, if it has any."""
    status, reply = call_for_bytes(method, path, body, copy)
    return status, json.loads(reply) if reply else None


def ok(method, path, body=None):
    """Returns the JSON of a reply that has to be a success."""
    status, reply = call(method, path, body)
    assert status in (200, 201), (method, path, status, reply)
    return reply
