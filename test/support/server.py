# Runs the built server, and sends it requests. A script is given the program's path in PROGRAM, a
# free port in PORT and an empty database in DATABASE_URL.
import http.client
import json
import os
import socket
import subprocess
import time
from contextlib import contextmanager
from decimal import Decimal

PORT = int(os.environ["PORT"])
ADMIN = "the-admin-token-for-tests"


def send(token, method, path, body=None, key=None, port=PORT):
    connection = http.client.HTTPConnection("127.0.0.1", port, timeout=120)
    headers = {"Content-Type": "application/json", "Authorization": f"Bearer {token}"}
    if key:
        headers["Idempotency-Key"] = key
    connection.request(method, path, body and json.dumps(body), headers)
    response = connection.getresponse()
    text = response.read()
    connection.close()
    return response.status, json.loads(text, parse_float=Decimal)


def call(token, method, path, body=None, key=None):
    status, reply = send(token, method, path, body, key)
    assert status in (200, 201), (method, path, status, reply)
    return reply


def wait_until_listening(server, port):
    while server.poll() is None:
        try:
            return socket.create_connection(("127.0.0.1", port)).close()
        except ConnectionRefusedError:
            time.sleep(0.05)
    raise AssertionError("the server didn't start")


@contextmanager
def running_server(port=PORT):
    settings = {**os.environ, "ADMIN_TOKEN": ADMIN, "PORT": str(port)}
    server = subprocess.Popen([os.environ["PROGRAM"]], env=settings)
    try:
        wait_until_listening(server, port)
        yield
    finally:
        server.terminate()
        server.wait()
