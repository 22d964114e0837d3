"""Starts the built server and calls it, for the scripts in this folder. It isn't one itself."""
import contextlib
import http.client
import json
import os
import subprocess
import time
from decimal import Decimal

TOKEN = "the-admin-token-of-this-script"
PORT = int(os.environ["PORT"])


@contextlib.contextmanager
def running(database_url=os.environ["DATABASE_URL"]):
    settings = {"ADMIN_TOKEN": TOKEN, "DATABASE_URL": database_url}
    server = subprocess.Popen([os.environ["PROGRAM"]], env={**os.environ, **settings})
    try:
        wait_for_server()
        yield
    finally:
        server.terminate()
        server.wait()


def wait_for_server():
    for _ in range(300):
        try:
            return call("GET", "/workshops")
        except ConnectionError:
            time.sleep(0.1)
    raise TimeoutError("the server didn't start")


def call(method, path, body=None, status=200, key=None):
    """Sends a request as the admin, and returns its reply, which has to have `status`."""
    connection = http.client.HTTPConnection("127.0.0.1", PORT, timeout=60)
    headers = {"authorization": f"Bearer {TOKEN}", "content-type": "application/json"}
    if key:
        headers["idempotency-key"] = key
    started = time.monotonic()
    connection.request(method, path, None if body is None else json.dumps(body), headers)
    response = connection.getresponse()
    text = response.read()
    connection.close()
    if time.monotonic() - started > 0.1:
        print(f"{method} {path}: {time.monotonic() - started:.2f} s, {len(text)} bytes")
    assert response.status == status, (method, path, response.status, text[:200])
    return json.loads(text, parse_float=Decimal)
