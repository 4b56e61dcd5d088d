import calls { Edit, Seen }
import test_tabs { css }
import time { Date }
import server/scenarios { TestClient, wait }
import ../share/clock { Weekday, march_date, o_clock }
import ./helpers {
  Packhouse, book_at, counts, days, days_on, deeds, describe, enter_days, friday_nights, manager,
  move_run, pack, packhouse, planned, refusal, remove_run, run_on, take_step, until, viewer, worded,
}
import ./main { play }
import ./runs
import ./state { Pattern }
import ./bookings
import ./lines

// ## Entering a shift

test "a shift makes a run for each line and day, with one entry, and the gaps go round them"
    with scenarios {
  play(() => {
    house = packhouse()
    Packhouse { thandi, pieter, labels, .. } = house
    earlier = deeds(pieter)
    expect take_step(pieter, :enter(days(house))).added == 20
    all_runs = pieter.send(Server.runs.list())
    expect all_runs.size == 20 and all_runs.count(run => run.span.has(clock.march(1, "11:00"))) == 2
    expect deeds(pieter)[1..] == earlier
    expect deeds(pieter)[0]
      == "entered a shift of Navels on Cartons, Bagging (06:00–17:00, Mon–Fri, Mon 1 Mar to Fri 12 Mar), adding 20 runs"

    gaps = thandi.send(Server.bookings.gaps(describe(thandi, [labels])))
    expect clock.span_text(gaps[0].span) == "Mon 1 Mar, 17:00 to Tue 2 Mar, 06:00"
    expect clock.span_text(gaps[4].span) == "Fri 5 Mar, 17:00 to Mon 8 Mar, 06:00"
  })
}

test "a shift leaves out the runs that would already be over" with scenarios {
  (later, made) = each((5h + 59m, 20), (6h, 18))
  play(() => {
    house = packhouse()
    wait(later)
    expect take_step(manager(), :enter(days(house))).added == made
    expect planned(house.pieter).size == made
  })
}

test "a night shift's runs end on the next day, and it's listed until the last one does"
    with scenarios {
  play(() => {
    house = packhouse()
    _ = take_step(house.pieter, :enter(Pattern { ..friday_nights(house), last: march_date(12) }))
    expect planned(house.pieter) == [
      "Cartons Fri 5 Mar, 18:00 to Sat 6 Mar, 04:00",
      "Cartons Fri 12 Mar, 18:00 to Sat 13 Mar, 04:00",
    ]
    wait(11 * 24h + 16h + 59m, jumps: 1)
    expect manager().send(Server.shifts.list()).size == 1
    wait(1m)
    expect manager().send(Server.shifts.list()).is_empty()
  })
}

test "a shift's dates are from today to 365 days ahead, and it has to make a run" with scenarios {
  play(() => {
    house = packhouse()
    (pieter, nights) = (house.pieter, friday_nights(house))
    for (pattern, reason) in [
      (Pattern { ..nights, first: march_date(15) }, "can't be before Mon 15 Mar"),
      (Pattern { ..nights, first: Date.of(2027, 2, 28) else never }, "has passed"),
      (Pattern { ..nights, last: Date.of(2028, 3, 1) else never }, "over 365 days away"),
      (Pattern { ..nights, last: Date.of(9999, 12, 31) else never }, "over 365 days away"),
      (Pattern { ..nights, weekdays: [:sunday], last: march_date(6) }, "would make no runs"),
      (Pattern { ..nights, line_ids: ["gone"] }, "has been removed"),
    ] {
      expect refusal(pieter, :enter(pattern)).contains(reason)
    }

    longest = Pattern { ..nights, last: Date.of(2028, 2, 29) else never }
    expect take_step(pieter, :enter(longest)).added == 52
  })
}

test "a shift has 1 to 10 different lines, and a weekday" {
  ids = List<Text>.filled_by(11, i => "{i}")
  expect [0, 1, 10, 11].filter(count => state.ShiftLines.of(ids[..count].list()) is not none)
    == [1, 10]
  expect state.ShiftLines.of(["1", "1"]) is none and state.Weekdays.of([]) is none
}

test "a shift that would overlap a run is refused whole, and names the earliest" with scenarios {
  play(() => {
    house = packhouse()
    Packhouse { pieter, cartons, bagging, .. } = house
    pack(pieter, cartons, 11, "05:00", "06:01")
    pack(pieter, bagging, 10, "16:00", "20:00")
    expect refusal(pieter, :enter(days(house)))
      == "Bagging already has a run on Wed 10 Mar, 16:00–20:00."

    [on_bagging, on_cartons] = pieter.send(Server.runs.list()) else never
    move_run(pieter, on_bagging, 10, "17:00", "20:00")
    expect refusal(pieter, :enter(days(house)))
      == "Cartons already has a run on Thu 11 Mar, 05:00–06:01."
    remove_run(pieter, on_cartons)
    id = enter_days(house)
    expect planned(pieter).size == 21
    expect refusal(pieter, :update(id, until(house, "17:30")))
      == "Bagging already has a run on Wed 10 Mar, 17:00–20:00."
  })
}

test "a line can't be removed while a shift names it, even if it has no runs" with scenarios {
  play(() => {
    Packhouse { thandi, pieter, .. } = packhouse()
    spare = thandi.send(Server.lines.add("Spare"))
    _ = take_step(pieter, :enter(Pattern { ..days_on([spare]), last: march_date(1) }))
    remove_run(pieter, pieter.send(Server.runs.list())[0])
    removal = Server.lines.remove(Seen.of(thandi.send(Server.lines.list())[2]))
    wait(12h + 59m)
    expect thandi.send(removal) fails e
      and e.message == "Spare is in a shift that hasn't ended, so it can't be removed."
    wait(1m)
    thandi.send(removal)
  })
}

// ## Editing and stopping a shift

fn dates_of(person: TestClient, line: Str) -> List<Int> {
  person.send(Server.runs.list())
    .filter(run => run.line == line)
    .map(run => Int(run.details.date.day))
}

fn listed_dates(person: TestClient) -> List<Text> {
  patterns = person.send(Server.shifts.list()).flat_map(shift => shift.patterns)
  patterns.map(it => "{it.lines.join("+")} {it.pattern.first.day}-{it.pattern.last.day}")
}

test "a day that's settled stays as it is, even if its weekday is dropped and added again"
    with scenarios {
  play(() => {
    house = packhouse()
    (pieter, id) = (house.pieter, enter_days(house))
    move_run(pieter, run_on(pieter, "Cartons", 3), 3, "06:00", "20:00")
    remove_run(pieter, run_on(pieter, "Bagging", 4))
    kept: List<Text> = [
      "Cartons Mon 1 Mar, 06:00–17:00",
      "Bagging Mon 1 Mar, 06:00–17:00",
      "Cartons Wed 3 Mar, 06:00–20:00",
    ]

    later = Pattern { ..until(house, "18:00"), starts: o_clock("07:00") }
    shown = take_step(pieter, :update(id, later))
    expect counts(shown) == (0, 16, 0) and worded(shown.left) == kept
    expect planned(pieter).filter(run => not run.ends_with("07:00–18:00")) == kept

    no_thursdays = Pattern { ..later, weekdays: [:monday, :tuesday, :wednesday, :friday] }
    expect counts(take_step(pieter, :update(id, no_thursdays))) == (0, 0, 3)
    expect counts(take_step(pieter, :update(id, later))) == (3, 0, 0)
    expect dates_of(pieter, "Cartons") == [1, 2, 3, 4, 5, 8, 9, 10, 11, 12]
    expect dates_of(pieter, "Bagging") == [1, 2, 3, 5, 8, 9, 10, 11, 12]

    expect worded(take_step(pieter, :stop(id, march_date(1))).left) == kept
    expect planned(pieter) == kept and listed_dates(pieter).is_empty()
    expect deeds(pieter)[0]
      == "stopped a shift of Navels on Cartons, Bagging (07:00–18:00, Mon–Fri, Mon 1 Mar to Fri 12 Mar) from Mon 1 Mar, removing 16 runs"
    expect refusal(pieter, :update(id, later)) == "That shift has ended."
  })
}

test "a shift's run that's saved as it was still follows its shift" with scenarios {
  play(() => {
    house = packhouse()
    (pieter, id) = (house.pieter, enter_days(house))
    run = run_on(pieter, "Cartons", 3)
    _ = pieter.send(Server.runs.update(run.id, Edit.of(run.details, run.details)))
    expect counts(take_step(pieter, :update(id, until(house, "18:00")))) == (0, 18, 0)
  })
}

test "from an edit's date, the runs follow its form, whatever earlier edits said" with scenarios {
  play(() => {
    house = packhouse()
    (pieter, id) = (house.pieter, enter_days(house))
    at_first = planned(pieter)
    cartons_alone = Pattern {
      ..days_on([house.cartons]),
      weekdays: Weekday.all[..6].list(),
      first: march_date(8),
      last: march_date(20),
    }

    expect counts(take_step(pieter, :update(id, cartons_alone))) == (7, 0, 5)
    expect planned(pieter)[..10] == at_first[..10]
    expect dates_of(pieter, "Cartons").size == 5 + 12 and dates_of(pieter, "Bagging").size == 5
    expect listed_dates(pieter) == ["Cartons+Bagging 1-7", "Cartons 8-20"]
    expect deeds(pieter)[0]
      == "edited a shift from Mon 8 Mar, changing Navels on Cartons, Bagging (06:00–17:00, Mon–Fri, Mon 1 Mar to Fri 12 Mar) to Navels on Cartons (06:00–17:00, Mon–Sat, Mon 8 Mar to Sat 20 Mar), adding 7 runs and removing 5 runs"

    _ = take_step(pieter, :update(id, Pattern { ..days(house), first: march_date(4) }))
    expect planned(pieter) == at_first
    expect listed_dates(pieter) == ["Cartons+Bagging 1-3", "Cartons+Bagging 4-12"]
  })
}

test "an edit that reaches no run is saved, and the history says so" with scenarios {
  play(() => {
    house = packhouse()
    (pieter, id) = (house.pieter, enter_days(house))
    earlier = deeds(pieter)
    to_sunday = Pattern { ..days(house), last: march_date(14) }
    expect counts(take_step(pieter, :update(id, to_sunday))) == (0, 0, 0)
    expect listed_dates(pieter) == ["Cartons+Bagging 1-14"]
    expect deeds(pieter)[1..] == earlier and deeds(pieter)[0].ends_with("altering no runs")
  })
}

test "an edit is from today or later, and can't give a shift an earlier first date" with scenarios {
  play(() => {
    house = packhouse()
    pieter = house.pieter
    _ = take_step(pieter, :enter(Pattern { ..days(house), first: march_date(8) }))
    id = pieter.send(Server.shifts.list())[0].id
    yesterday = Date.of(2027, 2, 28) else never
    expect refusal(pieter, :stop(id, yesterday)).contains("has passed")
    for (pattern, reason) in [
      (Pattern { ..days(house), first: yesterday }, "has passed"),
      (Pattern { ..days(house), last: march_date(5) }, "can't be before Mon 8 Mar"),
      (Pattern { ..days(house), first: march_date(13) }, "can't be before Sat 13 Mar"),
      (Pattern { ..days(house), last: Date.of(2028, 3, 1) else never }, "over 365 days away"),
    ] {
      expect refusal(pieter, :update(id, pattern)).contains(reason)
    }

    expect counts(take_step(pieter, :update(id, until(house, "18:00")))) == (0, 10, 0)
    expect listed_dates(pieter) == ["Cartons+Bagging 8-12"]
  })
}

test "a shift can't be stopped from after its last date" with scenarios {
  play(() => {
    house = packhouse()
    (pieter, id) = (house.pieter, enter_days(house))
    for day in [13, 20] {
      expect refusal(pieter, :stop(id, march_date(day)))
        == "That shift's last date is Fri 12 Mar, so it can't be stopped from a later one."
    }

    expect counts(take_step(pieter, :stop(id, march_date(12)))) == (0, 0, 2)
    expect refusal(pieter, :stop(id, march_date(12))).contains("last date is Thu 11 Mar")

    // Dates that an edit has skipped aren't the shift's.
    later = Pattern { ..days(house), first: march_date(22), last: march_date(26) }
    _ = take_step(pieter, :update(id, later))
    expect counts(take_step(pieter, :stop(id, march_date(20)))) == (0, 0, 10)
    expect refusal(pieter, :stop(id, march_date(15))).contains("last date is Thu 11 Mar")
  })
}

test "an edit is refused if it would overlap the shift's own run from the night before"
    with scenarios {
  play(() => {
    house = packhouse()
    (pieter, id) = (house.pieter, enter_days(house))
    _ = take_step(pieter, :update(id, Pattern {
      ..until(house, "07:00"),
      starts: o_clock("19:00"),
    }))

    expect refusal(pieter, :update(id, Pattern { ..days(house), first: march_date(4) }))
      == "Cartons already has a run on Wed 3 Mar, 19:00 to Thu 4 Mar, 07:00."
  })
}

// ## The page

test "a supervisor previews a shift and saves it, and a viewer sees it and its runs"
    with scenarios, test_tabs {
  play(() => {
    house = packhouse()
    book_at(house.thandi, describe(house.thandi, [house.grading]), clock.march(2, "09:00"))
    tab = house.pieter.open_tab("/runs")
    tab.click("Add shift")
    tab.click("Cartons")
    tab.click("Bagging")
    tab.type("Fruit or order", "Navels")
    tab.type("Last date", "2027-03-12")
    tab.click("Preview")
    expect tab.texts(css(".counts b")) == ["20", "0", "0"]
    expect tab.texts(css(".landing"))[0]
      .starts_with("This lands on “Upgrade” (Tue 2 Mar, 09:00–10:00).")
    expect planned(house.pieter).is_empty()

    tab.click("Back")
    tab.click("Wed")
    tab.click("Preview")
    tab.click("Save shift")
    expect planned(house.pieter).size == 16

    seen = viewer().open_tab("/runs")
    expect seen.texts(css(".pattern p"))
      == ["06:00–17:00, Mon, Tue, Thu, Fri", "Mon 1 Mar to Fri 12 Mar"]
    expect seen.texts(css(".pattern .badge")) == ["Cartons", "Bagging"]
    expect seen.count(css(".source")) == 16 and seen.count(css(".shift button")) == 0
    expect not seen.is_visible("Add shift") and not seen.is_visible("Call off packing")
  })
}

test "a shift's form says why it's refused" with scenarios, test_tabs {
  play(() => {
    house = packhouse()
    names = List<Text>.filled_by(9, i => "Line {i}")
    for name in names { _ = house.thandi.send(Server.lines.add(name)) }
    pack(house.pieter, house.bagging, 10, "16:00", "20:00")
    tab = house.pieter.open_tab("/runs")
    tab.click("Add shift")
    for name in names + ["Cartons", "Bagging", "Mon", "Tue", "Wed", "Thu", "Fri"] {
      tab.click(name)
    }

    tab.type("Fruit or order", "Navels")
    tab.type("Last date", "2027-03-12")
    tab.click("Preview")
    expect tab.texts(css(".field-error"))
      == ["Choose from 1 to 10 lines.", "Choose at least one weekday."]

    tab.click("Cartons")
    tab.click("Wed")
    tab.click("Preview")
    expect tab.texts(css(".form-error"))
      == ["Bagging already has a run on Wed 10 Mar, 16:00–20:00."]
  })
}

test "a supervisor edits a shift from a date, and then stops it" with scenarios, test_tabs {
  play(() => {
    house = packhouse()
    _ = enter_days(house)
    move_run(house.pieter, run_on(house.pieter, "Cartons", 10), 10, "06:00", "20:00")
    tab = house.pieter.open_tab("/runs")
    expect tab.texts(css(".source")).count(it => it == "Shift, edited alone") == 1
    tab.click("Edit Navels, Mon 1 Mar to Fri 12 Mar")
    tab.type("Applies from", "2027-03-08")
    tab.type("Ends", "18:00")
    tab.click("Preview")
    expect tab.texts(css(".counts b")) == ["0", "9", "0"]
    expect tab.texts(css(".preview h3, .preview li"))
      == ["Left as they are: edited alone", "Cartons Wed 10 Mar, 06:00–20:00 Lemons"]
    tab.click("Save shift")
    expect tab.texts(css(".pattern p")) == [
      "06:00–17:00, Mon–Fri",
      "Mon 1 Mar to Sun 7 Mar",
      "06:00–18:00, Mon–Fri",
      "Mon 8 Mar to Fri 12 Mar",
    ]

    tab.click("Stop Navels")
    tab.click("Preview")
    expect tab.texts(css(".counts b")) == ["0", "0", "17"]
    expect tab.texts(css(".preview h3"))
      == ["Left as they are: packing now", "Left as they are: edited alone"]
    tab.click("Stop shift")
    expect tab.count(css(".shift")) == 0 and tab.count(css(".when")) == 3
  })
}
