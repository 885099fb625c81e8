"""Starts the built server and calls it, for the scripts beside this file. It isn't one itself."""
import http.client
import json
import os
import subprocess
import time
from urllib.parse import urlencode

ADMIN = "the admin's token for this script"


def call(token, method, path, body=None, status=200, within=None):
    """Returns the reply's JSON. It has to have that status, and come `within` that many seconds."""
    began = time.monotonic()
    connection = http.client.HTTPConnection("127.0.0.1", int(os.environ["PORT"]), timeout=60)
    headers = {"authorization": f"Bearer {token}", "content-type": "application/json"}
    connection.request(method, path, None if body is None else json.dumps(body), headers)
    reply = connection.getresponse()
    text = reply.read()
    connection.close()
    took = time.monotonic() - began
    assert reply.status == status, (method, path, reply.status, text[:200])
    assert within is None or took < within, (method, path, took)
    return json.loads(text) if text else None


def post(token, path, body, status=201):
    return call(token, "POST", path, body, status)


def read_all(token, path, query=None, within=None):
    """Returns the items of every page of a list. `within` is the time that each page may take."""
    items, query = [], dict(query or {})
    while True:
        page = call(token, "GET", f"{path}?{urlencode(query)}" if query else path, within=within)
        items += page["items"]
        if not page.get("next"):
            return items
        query["after"] = page["next"]


def add_members(count):
    """Returns their tokens."""
    return [
        post(ADMIN, "/members", {"name": f"member {i}", "role": "member"})["token"]
        for i in range(count)
    ]


def start_server(log=None):
    settings = {**os.environ, "ADMIN_TOKEN": ADMIN}
    return subprocess.Popen([os.environ["PROGRAM"]], env=settings, stdout=log, stderr=log)


def wait_until_up():
    for _ in range(600):
        try:
            return call(ADMIN, "GET", "/members")
        except ConnectionError:
            time.sleep(0.1)
    raise AssertionError("the server didn't start")


def run(*checks):
    """Starts the server, calls each check in turn, and stops it."""
    with open("server.log", "w") as log:
        server = start_server(log)
        try:
            wait_until_up()
            for check in checks:
                check()
        finally:
            server.terminate()
            server.wait()
