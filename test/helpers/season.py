"""Twelve lines pack two shifts a day for a year, and are only still from 04:00 to 06:00."""
import datetime
import json
import re
import socket
import subprocess
import sys
import tempfile
import time
import urllib.request
from pathlib import Path

PASSWORD = "a-long-test-password"


def eventually(attempt):
    for _ in range(300):
        try:
            return attempt()
        except (OSError, IndexError):
            time.sleep(0.1)
    return attempt()


def client(port):
    opener = urllib.request.build_opener(
        urllib.request.ProxyHandler({}), urllib.request.HTTPCookieProcessor()
    )
    origin = f"http://127.0.0.1:{port}"

    def call(route, **arguments):
        headers = {"content-type": "application/json", "origin": origin}
        body = json.dumps(arguments).encode()
        request = urllib.request.Request(f"{origin}/_calls/{route}", body, headers)
        return json.load(opener.open(request, timeout=30))

    return call


def sign_in(port, log):
    manager, developer = client(port), client(port)
    eventually(lambda: socket.create_connection(("127.0.0.1", port)).close())
    manager("account/sign_in", email="admin@example.com", password=PASSWORD)
    manager("people/invite", name="Thandi", email="thandi@example.com", role="developer")
    code = eventually(lambda: re.findall(r"/reset#([\w.-]+)", log.read_text())[0])
    developer("reset/set_password", code=code, password=PASSWORD)
    developer("account/sign_in", email="thandi@example.com", password=PASSWORD)
    return manager, developer


def pack_all_year(manager, line_id):
    for day in range(2, 352, 14):
        date = str(datetime.date.today() + datetime.timedelta(day))
        for starts, ends in [("06:00", "17:00"), ("17:30", "04:00")]:
            run = dict(line_id=line_id, fruit="Lemons", date=date, starts=starts, ends=ends)
            manager("runs/add", details=run, days=14)


def timed(call, route, **arguments):
    began = time.monotonic()
    result = call(route, **arguments)
    print(f"{route}: {(time.monotonic() - began) * 1000:.0f} ms")
    return result


def check(manager, developer):
    lines = [developer("lines/add", name=f"Line {number}") for number in range(12)]
    labels = developer("systems/add", details=dict(name="Labels", purpose="", line_ids=lines))
    for line_id in lines:
        pack_all_year(manager, line_id)

    plan = dict(title="Upgrade", system_ids=[labels], install_minutes=25, undo_minutes=20)
    gaps = timed(developer, "bookings/gaps", id=developer("changes/add", plan=plan))
    lengths = [gap["span"]["to"] - gap["span"]["from"] for gap in gaps]

    # The first gap is before the season, and the last may be cut short by the two weeks' end.
    assert len(lengths) >= 11 and set(lengths[1:-1]) == {120}, lengths
    assert len(timed(developer, "runs/list")) == 12 * 350 * 2
    assert len(timed(developer, "calendar/week", first_day=None, system_id="")["lanes"]) == 12


def main():
    with socket.create_server(("127.0.0.1", 0)) as spare:
        port = spare.getsockname()[1]
    with tempfile.TemporaryDirectory() as folder:
        log = Path(folder, "log")
        settings = dict(
            PORT=str(port),
            DATA=f"{folder}/data",
            SMTP="log",
            ADMIN_EMAIL="admin@example.com",
            ADMIN_PASSWORD=PASSWORD,
        )
        server = subprocess.Popen(
            [sys.argv[1]], env=settings, stdout=log.open("w"), stderr=subprocess.STDOUT
        )
        try:
            check(*sign_in(port, log))
        finally:
            server.terminate()
            server.wait()


main()
