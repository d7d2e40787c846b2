"""Starts the built program and calls it, for the scripts in this folder."""
import contextlib
import http.client
import json
import os
import subprocess
import time

ADMIN = "the-admin-token-for-this-script"
FIRST_PORT = int(os.environ["PORT"])


def call(method, path, body=None, token=ADMIN, copy=0):
    """Returns the reply's JSON. The request has to succeed."""
    connection = http.client.HTTPConnection("127.0.0.1", FIRST_PORT + copy, timeout=60)
    headers = {"authorization": f"Bearer {token}", "content-type": "application/json"}
    connection.request(method, path, None if body is None else json.dumps(body, default=str), headers)
    reply = connection.getresponse()
    text = reply.read()
    connection.close()
    assert reply.status < 300, (method, path, body, reply.status, text)
    return json.loads(text)


def hire_teacher():
    """Returns the new teacher's token."""
    account = call("POST", "/accounts", {"name": "A teacher", "role": "teacher"})
    return call("POST", f"/accounts/{account['id']}/token")["token"]


def wait_until_ready(copy):
    for _ in range(600):
        try:
            return call("GET", "/buildings", copy=copy)
        except ConnectionError:
            time.sleep(0.1)
    raise TimeoutError("the server didn't start")


@contextlib.contextmanager
def running(copies=1):
    """Runs that many copies of the server on one database, each on a port of its own."""
    settings = [{**os.environ, "PORT": str(FIRST_PORT + copy), "ADMIN_TOKEN": ADMIN} for copy in range(copies)]
    servers = [subprocess.Popen([os.environ["PROGRAM"]], env=env) for env in settings]
    try:
        for copy in range(copies):
            wait_until_ready(copy)
        yield
    finally:
        for server in servers:
            server.terminate()
            server.wait()
