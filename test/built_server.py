"""Starts the built server for a script, and calls it as its first lead."""
import contextlib
import http.client
import json
import os
import subprocess
import time
import uuid

LOGIN = {"email": "lead@example.com", "password": "a-long-test-password"}
headers = {"content-type": "application/json", "origin": os.environ["URL"].rstrip("/")}


def call(route, **arguments):
    connection = http.client.HTTPConnection("127.0.0.1", int(os.environ["PORT"]), timeout=60)
    once = {"idempotency-key": str(uuid.uuid4())}
    body = json.dumps(arguments, ensure_ascii=False).encode()
    connection.request("POST", f"/_calls/{route}", body, headers | once)
    reply = connection.getresponse()
    body = reply.read()
    connection.close()
    assert reply.status == 200, (route, reply.status, body)
    if cookies := reply.headers.get_all("set-cookie"):
        headers["cookie"] = "; ".join(cookie.split(";")[0] for cookie in cookies)
    return json.loads(body)


def sign_in_once_started():
    for _ in range(300):
        try:
            return call("account/sign_in", **LOGIN)
        except ConnectionRefusedError:
            time.sleep(0.1)
    raise TimeoutError("the server didn't start")


@contextlib.contextmanager
def running():
    settings = {"ADMIN_EMAIL": LOGIN["email"], "ADMIN_PASSWORD": LOGIN["password"]}
    with open("server.log", "w") as output:
        server = subprocess.Popen([os.environ["PROGRAM"]], env=os.environ | settings, stdout=output, stderr=output)
        try:
            sign_in_once_started()
            yield
        finally:
            server.terminate()
            server.wait()
