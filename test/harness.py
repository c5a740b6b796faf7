"""Starts the built server for a script, and calls it."""
import http.client
import json
import os
import subprocess
import time
from contextlib import contextmanager

ORGANIZER = "the-organizers-token-for-this-script"


def call(token, method, path, body=None, status=None):
    connection = http.client.HTTPConnection("127.0.0.1", int(os.environ["PORT"]), timeout=60)
    headers = {"Authorization": f"Bearer {token}", "Content-Type": "application/json"}
    connection.request(method, path, None if body is None else json.dumps(body), headers)
    reply = connection.getresponse()
    text = reply.read()
    connection.close()
    assert (reply.status == status if status else reply.status < 300), (path, reply.status, text)
    return json.loads(text) if text else None


def timed(token, method, path, body=None, status=None):
    began = time.monotonic()
    result = call(token, method, path, body, status)
    print(f"{method} {path[:40]}: {time.monotonic() - began:.2f} s")
    return result


def wait_for(server):
    for _ in range(600):
        assert server.poll() is None, "the server has stopped"
        try:
            return call(ORGANIZER, "GET", "/cousins")
        except ConnectionError:
            time.sleep(0.1)
    raise AssertionError("the server didn't start")


def run_sql(statements):
    """Adds rows that would take minutes through the API."""
    subprocess.run(["psql", os.environ["DATABASE_URL"], "-q", "-v", "ON_ERROR_STOP=1", "-c", statements], check=True)


@contextmanager
def running_server():
    server = subprocess.Popen([os.environ["PROGRAM"]], env={**os.environ, "ORGANIZER_TOKEN": ORGANIZER})
    try:
        wait_for(server)
        yield
    finally:
        server.terminate()
        server.wait()
