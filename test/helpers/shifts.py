"""Twenty lines pack every day for a year, on four of the largest shifts, and over 300 bookings."""
import datetime

from server import run, timed

WEEKDAYS = ["monday", "tuesday", "wednesday", "thursday", "friday", "saturday", "sunday"]

# The shifts are from tomorrow in the packhouse, so that no run begins meanwhile.
TODAY = datetime.datetime.now(datetime.timezone(datetime.timedelta(hours=2))).date()
DAYS = 365


def date(days_off):
    return str(TODAY + datetime.timedelta(days_off))


def pattern(line_ids, starts, ends):
    dates = dict(weekdays=WEEKDAYS, first=date(1), last=date(DAYS))
    return dict(line_ids=line_ids, fruit="🍊" * 60, starts=starts, ends=ends, **dates)


def take_step(manager, revision=None, **step):
    """Returns how many runs are added, altered and removed, and how many changes they land on."""
    shown = timed(manager, "steps/preview", step=step, revision=revision)
    stakes = shown["stakes"]
    timed(manager, "steps/save", step=step, seen=stakes)
    return shown["added"], len(stakes["altered"]), len(stakes["removed"]), len(shown["landings"])


def check(manager, developer):
    lines = [developer("lines/add", name=f"Line {number}") for number in range(30)]
    systems = [
        developer("systems/add", details=dict(name=f"{number}", purpose="", line_ids=lines[9:10]))
        for number in range(100)
    ]
    plan = dict(title="Upgrade", system_ids=systems, install_minutes=1, undo_minutes=1)
    six = ((TODAY - datetime.date(1970, 1, 1)).days + 3) * 1440 + 4 * 60
    for number in range(300):
        seen = dict(id=developer("changes/add", plan=plan), revision=1)
        developer("bookings/book", seen=seen, start=six + 2 * number)

    year = 10 * DAYS
    assert take_step(manager, enter=pattern(lines[:10], "06:00", "17:00")) == (year, 0, 0, 300)
    assert take_step(manager, enter=pattern(lines[:10], "18:00", "04:00")) == (year, 0, 0, 0)
    for starts, ends in [("06:00", "17:00"), ("18:00", "04:00")]:
        take_step(manager, enter=pattern(lines[10:20], starts, ends))

    days, nights = [shift["id"] for shift in timed(manager, "shifts/list")[:2]]
    later = [days, pattern(lines[:10], "06:00", "17:30")]
    assert take_step(manager, revision=1, update=later) == (0, year, 0, 300)
    elsewhere = [nights, pattern(lines[20:], "18:00", "04:00")]
    assert take_step(manager, revision=1, update=elsewhere) == (year, 0, year, 0)
    fortnight = dict(line_ids=lines, first=date(1), days=14)
    assert take_step(manager, call_off=fortnight) == (0, 0, 40 * 14, 0)
    assert len(timed(manager, "runs/list")) == 40 * (DAYS - 14)
    assert take_step(manager, put_back=fortnight) == (40 * 14, 0, 0, 300)
    assert len(timed(manager, "runs/list")) == 40 * DAYS
    assert take_step(manager, call_off=fortnight) == (0, 0, 40 * 14, 0)
    assert take_step(manager, stop=[days, date(1)]) == (0, 0, year - 140, 0)


run(check)
