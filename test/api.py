"""Starts the built server, and calls it as the admin, for the scripts in this folder."""
import json
import os
import subprocess
import time
import urllib.error
import urllib.request
from contextlib import contextmanager

TOKEN = "the-admin-token-for-this-script"


def call(method, path, body=None):
    data = None if body is None else json.dumps(body).encode()
    headers = {"authorization": f"Bearer {TOKEN}", "content-type": "application/json"}
    request = urllib.request.Request(os.environ["URL"] + path, data, headers, method=method)
    try:
        with urllib.request.urlopen(request, timeout=60) as reply:
            return reply.status, json.load(reply)
    except urllib.error.HTTPError as refusal:
        return refusal.code, json.load(refusal)


def get(path):
    started = time.monotonic()
    status, body = call("GET", path)
    assert status == 200, (path, status, body)
    print(f"{path} took {time.monotonic() - started:.2f} s")
    return body


def add(path, **fields):
    status, body = call("POST", path, fields)
    assert status == 201, (path, status, body)
    return body["id"]


def undo(merge_id, reason="Not the same"):
    """Returns the status and the body, as `call` does."""
    return call("POST", f"/merges/{merge_id}/undo", {"reason": reason})


def wait_until_ready(server):
    for _ in range(600):
        assert server.poll() is None, "the server stopped"
        try:
            urllib.request.urlopen(os.environ["URL"] + "/healthz", timeout=5).close()
            return
        except OSError:
            time.sleep(0.1)
    raise AssertionError("the server didn't start")


@contextmanager
def running_server():
    env = {**os.environ, "ADMIN_TOKEN": TOKEN}
    with subprocess.Popen([os.environ["PROGRAM"]], env=env) as server:
        try:
            wait_until_ready(server)
            yield
        finally:
            server.terminate()
