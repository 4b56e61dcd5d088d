"""Twelve lines pack two runs a day for a year, and are only still from 04:00 to 06:00."""
import datetime

from server import run, timed


def pack_all_year(manager, line_id):
    for day in range(2, 352, 14):
        date = str(datetime.date.today() + datetime.timedelta(day))
        for starts, ends in [("06:00", "17:00"), ("17:30", "04:00")]:
            details = dict(line_id=line_id, fruit="Lemons", date=date, starts=starts, ends=ends)
            manager("runs/add", details=details, days=14)


def check(manager, developer):
    lines = [developer("lines/add", name=f"Line {number}") for number in range(12)]
    labels = developer("systems/add", details=dict(name="Labels", purpose="", line_ids=lines))
    for line_id in lines:
        pack_all_year(manager, line_id)

    plan = dict(title="Upgrade", system_ids=[labels], install_minutes=25, undo_minutes=20)
    gaps = timed(developer, "bookings/gaps", id=developer("changes/add", plan=plan))
    lengths = [gap["span"]["to"] - gap["span"]["from"] for gap in gaps]

    # The first gap is before the season, and the last may be cut short by the two weeks' end.
    assert len(lengths) >= 11 and set(lengths[1:-1]) == {120}, lengths
    assert len(timed(developer, "runs/list")) == 12 * 350 * 2
    assert len(timed(developer, "calendar/week", first_day=None, system_id="")["lanes"]) == 12


run(check)
