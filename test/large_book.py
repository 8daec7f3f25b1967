#!/usr/bin/env python3
"""Fills the built server with years' worth of corrections, and checks and times its answers."""
import http.client
import json
import os
import subprocess
import time
import uuid
from concurrent.futures import ThreadPoolExecutor

CLIENTS, PAIRS_PER_CLIENT, CIRCLE_SIZE = 20, 475, 500
TANGLE_SIZE = 1500
LOGIN = {"email": "lead@example.com", "password": "a-long-test-password"}
headers = {"content-type": "application/json", "origin": os.environ["URL"].rstrip("/")}


def call(route, **arguments):
    connection = http.client.HTTPConnection("127.0.0.1", int(os.environ["PORT"]), timeout=60)
    once = {"idempotency-key": str(uuid.uuid4())}
    connection.request("POST", f"/_calls/{route}", json.dumps(arguments), headers | once)
    reply = connection.getresponse()
    body = reply.read()
    connection.close()
    assert reply.status == 200, (route, reply.status, body)
    if cookies := reply.headers.get_all("set-cookie"):
        headers["cookie"] = "; ".join(cookie.split(";")[0] for cookie in cookies)
    return json.loads(body)


def timed(route, **arguments):
    start = time.monotonic()
    result = call(route, **arguments)
    print(f"{route}: {(time.monotonic() - start) * 1000:.0f} ms")
    return result


def sign_in_once_started():
    for _ in range(300):
        try:
            return call("account/sign_in", **LOGIN)
        except ConnectionRefusedError:
            time.sleep(0.1)
    raise TimeoutError("the server didn't start")


def log_all(steps):
    def log(step):
        call("corrections/log", scope=step[0], proposal={"replaced": step[1], "replacement": step[2]})

    with ThreadPoolExecutor(8) as reviewers:
        list(reviewers.map(log, steps))


def fill():
    """Returns the scope that has the one long circle."""
    language = call("labels/add", kind="language", name="German")
    clients = [call("labels/add", kind="client", name=f"Client {n}") for n in range(CLIENTS)]
    scopes = [{"client_id": client, "language_id": language} for client in clients]
    steps = [(scope, f"früher {n}", f"später {n}") for scope in scopes for n in range(PAIRS_PER_CLIENT)]
    steps += [(scopes[0], f"Kreis {n}", f"Kreis {(n + 1) % CIRCLE_SIZE}") for n in range(CIRCLE_SIZE)]
    log_all(steps)
    return scopes[0]


def check(scope):
    counts = timed("book/search", wanted={})["counts"]
    assert [it["count"] for it in counts] == [1, 0, 0, CLIENTS * PAIRS_PER_CLIENT], counts
    found = timed("book/search", wanted={"words": "FRUHER 321"})["entries"]
    assert [it["recommended"] for it in found] == ["später 321"] * CLIENTS

    assert timed("disputes/waiting_count") == 1
    circle = timed("entries/one", scope=scope, wording="Kreis 7")
    assert len(circle["choices"]) == CIRCLE_SIZE and circle["summary"].get("recommended") is None
    assert len(timed("book/terms", scope=scope)) == 2 * PAIRS_PER_CLIENT + CIRCLE_SIZE


def check_tangle():
    """A wording that was replaced in many ways is in as many entries, and so is each correction."""
    scope = {kind + "_id": call("labels/add", kind=kind, name="Tangle") for kind in ("client", "language")}
    log_all([(scope, "hub", f"spoke {n}") for n in range(TANGLE_SIZE)])
    assert timed("disputes/waiting_count") == 1
    assert len(timed("entries/one", scope=scope, wording="hub")["corrections"]) == TANGLE_SIZE


settings = {"ADMIN_EMAIL": LOGIN["email"], "ADMIN_PASSWORD": LOGIN["password"]}
with open("server.log", "w") as output:
    server = subprocess.Popen([os.environ["PROGRAM"]], env=os.environ | settings, stdout=output, stderr=output)
    try:
        sign_in_once_started()
        check(fill())
        check_tangle()
    finally:
        server.terminate()
        server.wait()
