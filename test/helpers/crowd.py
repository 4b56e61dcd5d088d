"""One developer lists as many lines for a system, and systems for a change, as they're allowed.

The server stops a request that takes too long, so a call that grows too fast fails.
"""
from server import run, timed


def check(manager, developer):
    lines = [developer("lines/add", name=f"Line {number}") for number in range(400)]
    systems = [
        developer("systems/add", details=dict(name=f"{number}", purpose="", line_ids=lines[:100]))
        for number in range(100)
    ]
    plan = dict(title="Upgrade", system_ids=systems, install_minutes=1, undo_minutes=1)
    for _ in range(600):
        developer("changes/add", plan=plan)

    # Every screen waits for this one.
    assert [len(change["lines"]) for change in timed(manager, "changes/open")] == [100] * 600


run(check)
