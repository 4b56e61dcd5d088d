"""One developer lists as many lines for a system, and systems for a change, as they're allowed.

The server stops a request that takes too long, so a call that grows too fast fails.
"""
import datetime

from server import run, timed


def check(manager, developer):
    lines = [developer("lines/add", name=f"Line {number}") for number in range(400)]
    systems = [
        developer("systems/add", details=dict(name=f"{number}", purpose="", line_ids=lines[:100]))
        for number in range(100)
    ]
    plan = dict(title="Upgrade", system_ids=systems, install_minutes=1, undo_minutes=1)
    ids = [developer("changes/add", plan=plan) for _ in range(600)]
    date = datetime.date.today() + datetime.timedelta(3)
    midnight = (date - datetime.date(1970, 1, 1)).days * 1440 - 120
    for number, id in enumerate(ids[:300]):
        developer("bookings/book", seen=dict(id=id, revision=1), start=midnight + 2 * number)
    for id in ids[400:]:
        developer("bookings/cancel", seen=dict(id=id, revision=1))

    # Runs are still saved, on lines that the changes don't need and then on one that they do.
    hours = dict(date=str(date), starts="00:00", ends="10:00")
    for line_id in lines[100:112]:
        manager("runs/add", details=dict(line_id=line_id, fruit="Lemons", **hours), days=1)
    assert len(timed(manager, "flags/landings", line_id=lines[99], days=1, **hours)) == 300
    timed(manager, "runs/add", details=dict(line_id=lines[99], fruit="Lemons", **hours), days=1)

    # Each query that reads the changes still answers. Every screen waits for the first.
    listed = timed(manager, "changes/open")
    assert [len(change["clashes"]) for change in listed] == [1] * 300 + [0] * 100
    assert all(change["lines"] == [f"Line {number}" for number in range(100)] for change in listed)
    assert len(timed(manager, "changes/ended")) == 200
    assert len(timed(manager, "changes/one", id=ids[0])["systems"]) == 100
    assert len(timed(manager, "calendar/week", first_day=None, system_id="")["changes"]) == 300
    assert len(timed(developer, "bookings/gaps", id=ids[0])) == 2
    assert "has landed" in timed(developer, "work/outlook", id=ids[0])["start_obstacle"]

    # So do the edits that have to look for flags and busy lines.
    was = dict(name="0", purpose="", line_ids=lines[:100])
    details = dict(was=was, now=dict(was, line_ids=lines[99:100]))
    timed(developer, "systems/update", id=systems[0], details=details)
    timed(developer, "lines/rename", id=lines[0], name=dict(was="Line 0", now="Spare"))
    edited = dict(plan, system_ids=systems[1:], undo_minutes=2)
    timed(developer, "changes/update", id=ids[300], plan=dict(was=plan, now=edited))


run(check)
