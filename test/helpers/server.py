"""Runs the built server for a script, which is given its path."""
import json
import re
import socket
import subprocess
import sys
import tempfile
import time
import urllib.request
from pathlib import Path

PASSWORD = "a-long-test-password"


def eventually(attempt):
    for _ in range(300):
        try:
            return attempt()
        except (OSError, IndexError):
            time.sleep(0.1)
    return attempt()


def client(port):
    opener = urllib.request.build_opener(
        urllib.request.ProxyHandler({}), urllib.request.HTTPCookieProcessor()
    )
    origin = f"http://127.0.0.1:{port}"

    def call(route, **arguments):
        headers = {"content-type": "application/json", "origin": origin}
        body = json.dumps(arguments).encode()
        request = urllib.request.Request(f"{origin}/_calls/{route}", body, headers)
        return json.loads(opener.open(request, timeout=30).read() or "null")

    return call


def sign_in(port, log):
    manager, developer = client(port), client(port)
    eventually(lambda: socket.create_connection(("127.0.0.1", port)).close())
    manager("account/sign_in", email="admin@example.com", password=PASSWORD)
    manager("people/invite", name="Thandi", email="thandi@example.com", role="developer")
    code = eventually(lambda: re.findall(r"/reset#([\w.-]+)", log.read_text())[0])
    developer("reset/set_password", code=code, password=PASSWORD)
    developer("account/sign_in", email="thandi@example.com", password=PASSWORD)
    return manager, developer


def timed(call, route, **arguments):
    began = time.monotonic()
    result = call(route, **arguments)
    print(f"{route}: {(time.monotonic() - began) * 1000:.0f} ms")
    return result


def run(check):
    """Starts the server, and calls `check` with a client for a manager and one for a developer."""
    with socket.create_server(("127.0.0.1", 0)) as spare:
        port = spare.getsockname()[1]
    with tempfile.TemporaryDirectory() as folder:
        log = Path(folder, "log")
        settings = dict(
            PORT=str(port),
            DATA=f"{folder}/data",
            SMTP="log",
            ADMIN_EMAIL="admin@example.com",
            ADMIN_PASSWORD=PASSWORD,
        )
        server = subprocess.Popen(
            [sys.argv[1]], env=settings, stdout=log.open("w"), stderr=subprocess.STDOUT
        )
        try:
            check(*sign_in(port, log))
        finally:
            server.terminate()
            server.wait()
