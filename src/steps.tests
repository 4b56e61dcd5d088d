import calls { Edit, Seen }
import tasks
import test_tabs { BrowserTab, css }
import time { Date }
import server/scenarios { TestClient, checkpoint, kill, start, wait }
import ../share/clock { Weekday, march_date, o_clock }
import ./helpers {
  Packhouse, begin, book_at, booked_for_noon, call_off, days, days_on, deeds, describe, enter_days,
  friday_nights, look_up, mailed, manager, move_run, pack, packhouse, planned, put_back, refusal,
  remove_run, run_on, supervisor, take_step, until, viewer, worded,
}
import ./main { play }
import ./runs
import ./state { LinesAndDates, Pattern }
import ./bookings
import ./lines

// ## Entering a shift

test "a shift makes a run for each line and day, with one entry, and the gaps go round them"
    with scenarios {
  play(() => {
    house = packhouse()
    Packhouse { thandi, pieter, labels, .. } = house
    earlier = deeds(pieter)
    expect take_step(pieter, :enter(days(house))).added == 20
    all_runs = pieter.send(Server.runs.list())
    expect all_runs.size == 20 and all_runs.count(run => run.span.has(clock.march(1, "11:00"))) == 2
    expect deeds(pieter)[1..] == earlier
    expect deeds(pieter)[0]
      == "entered a shift of Navels on Cartons, Bagging (06:00–17:00, Mon–Fri, Mon 1 Mar to Fri 12 Mar), adding 20 runs"

    gaps = thandi.send(Server.bookings.gaps(describe(thandi, [labels])))
    expect clock.span_text(gaps[0].span) == "Mon 1 Mar, 17:00 to Tue 2 Mar, 06:00"
    expect clock.span_text(gaps[4].span) == "Fri 5 Mar, 17:00 to Mon 8 Mar, 06:00"
  })
}

test "a shift leaves out the runs that would already be over" with scenarios {
  (later, made) = each((5h + 59m, 20), (6h, 18))
  play(() => {
    house = packhouse()
    wait(later)
    expect take_step(manager(), :enter(days(house))).added == made
    expect planned(house.pieter).size == made
  })
}

test "a developer and a viewer see a shift, but can't take any step" with scenarios {
  play(() => {
    house = packhouse()
    id = enter_days(house)
    steps: List<Step> = [
      :enter(friday_nights(house)),
      :update(id, until(house, "18:00")),
      :stop(id, march_date(2)),
      call_off([house.cartons], 2),
    ]
    for person in [house.thandi, viewer()] {
      expect person.send(Server.shifts.list()).map(shift => shift.patterns.map(it => it.pattern))
        == [[days(house)]]
      for step in steps {
        expect refusal(person, step).starts_with("Only a supervisor or a manager")
      }
    }
  })
}

test "a night shift's runs end on the next day, and it's listed until the last one does"
    with scenarios {
  play(() => {
    house = packhouse()
    _ = take_step(house.pieter, :enter(Pattern { ..friday_nights(house), last: march_date(12) }))
    expect planned(house.pieter) == [
      "Cartons Fri 5 Mar, 18:00 to Sat 6 Mar, 04:00",
      "Cartons Fri 12 Mar, 18:00 to Sat 13 Mar, 04:00",
    ]
    wait(11 * 24h + 16h + 59m, jumps: 1)
    expect manager().send(Server.shifts.list()).size == 1
    wait(1m)
    expect manager().send(Server.shifts.list()).is_empty()
  })
}

test "a shift's dates are from today to 365 days ahead, and it has to make a run" with scenarios {
  play(() => {
    house = packhouse()
    (pieter, nights) = (house.pieter, friday_nights(house))
    for (pattern, reason) in [
      (Pattern { ..nights, first: march_date(15) }, "can't be before Mon 15 Mar"),
      (Pattern { ..nights, first: Date.of(2027, 2, 28) else never }, "has passed"),
      (Pattern { ..nights, last: Date.of(2028, 3, 1) else never }, "over 365 days away"),
      (Pattern { ..nights, last: Date.of(9999, 12, 31) else never }, "over 365 days away"),
      (Pattern { ..nights, weekdays: [:sunday], last: march_date(6) }, "would make no runs"),
      (Pattern { ..nights, line_ids: ["gone"] }, "has been removed"),
    ] {
      expect refusal(pieter, :enter(pattern)).contains(reason)
    }

    longest = Pattern { ..nights, last: Date.of(2028, 2, 29) else never }
    expect take_step(pieter, :enter(longest)).added == 52
  })
}

test "a shift has 1 to 10 different lines, and a weekday" {
  ids = List<Text>.filled_by(11, i => "{i}")
  expect [0, 1, 10, 11].filter(count => state.ShiftLines.of(ids[..count].list()) is not none)
    == [1, 10]
  expect state.ShiftLines.of(["1", "1"]) is none and state.Weekdays.of([]) is none
}

test "a shift that would overlap a run is refused whole, and names the earliest" with scenarios {
  play(() => {
    house = packhouse()
    Packhouse { pieter, cartons, bagging, .. } = house
    pack(pieter, cartons, 11, "05:00", "06:01")
    pack(pieter, bagging, 10, "16:00", "20:00")
    expect refusal(pieter, :enter(days(house)))
      == "Bagging already has a run on Wed 10 Mar, 16:00–20:00."

    [on_bagging, on_cartons] = pieter.send(Server.runs.list()) else never
    move_run(pieter, on_bagging, 10, "17:00", "20:00")
    expect refusal(pieter, :enter(days(house)))
      == "Cartons already has a run on Thu 11 Mar, 05:00–06:01."
    remove_run(pieter, on_cartons)
    id = enter_days(house)
    expect planned(pieter).size == 21
    expect refusal(pieter, :update(id, until(house, "17:30")))
      == "Bagging already has a run on Wed 10 Mar, 17:00–20:00."
  })
}

test "a line can't be removed while a shift names it, even if it has no runs" with scenarios {
  play(() => {
    Packhouse { thandi, pieter, .. } = packhouse()
    spare = thandi.send(Server.lines.add("Spare"))
    _ = take_step(pieter, :enter(Pattern { ..days_on([spare]), last: march_date(1) }))
    remove_run(pieter, pieter.send(Server.runs.list())[0])
    removal = Server.lines.remove(Seen.of(thandi.send(Server.lines.list())[2]))
    wait(12h + 59m)
    expect thandi.send(removal) fails e
      and e.message == "Spare is in a shift that hasn't ended, so it can't be removed."
    wait(1m)
    thandi.send(removal)
  })
}

// ## Editing and stopping a shift

// Gives how many runs are added, altered and removed.
fn Preview.counts(self) -> (Int, Int, Int) { (@added, @stakes.altered.size, @stakes.removed.size) }

fn dates_of(person: TestClient, line: Str) -> List<Int> {
  person.send(Server.runs.list())
    .filter(run => run.line == line)
    .map(run => Int(run.details.date.day))
}

fn listed_dates(person: TestClient) -> List<Text> {
  patterns = person.send(Server.shifts.list()).flat_map(shift => shift.patterns)
  patterns.map(it => "{it.lines.join("+")} {it.pattern.first.day}-{it.pattern.last.day}")
}

test "a day that's settled stays as it is, even if its weekday is dropped and added again"
    with scenarios {
  play(() => {
    house = packhouse()
    (pieter, id) = (house.pieter, enter_days(house))
    move_run(pieter, run_on(pieter, "Cartons", 3), 3, "06:00", "20:00")
    remove_run(pieter, run_on(pieter, "Bagging", 4))
    kept: List<Text> = [
      "Cartons Mon 1 Mar, 06:00–17:00",
      "Bagging Mon 1 Mar, 06:00–17:00",
      "Cartons Wed 3 Mar, 06:00–20:00",
    ]

    later = Pattern { ..until(house, "18:00"), starts: o_clock("07:00") }
    shown = take_step(pieter, :update(id, later))
    expect shown.counts() == (0, 16, 0) and worded(shown.left) == kept
    expect planned(pieter).filter(run => not run.ends_with("07:00–18:00")) == kept

    no_thursdays = Pattern { ..later, weekdays: [:monday, :tuesday, :wednesday, :friday] }
    expect take_step(pieter, :update(id, no_thursdays)).counts() == (0, 0, 3)
    expect take_step(pieter, :update(id, later)).counts() == (3, 0, 0)
    expect dates_of(pieter, "Cartons") == [1, 2, 3, 4, 5, 8, 9, 10, 11, 12]
    expect dates_of(pieter, "Bagging") == [1, 2, 3, 5, 8, 9, 10, 11, 12]

    expect worded(take_step(pieter, :stop(id, march_date(1))).left) == kept
    expect planned(pieter) == kept and listed_dates(pieter).is_empty()
    expect deeds(pieter)[0]
      == "stopped a shift of Navels on Cartons, Bagging (07:00–18:00, Mon–Fri, Mon 1 Mar to Fri 12 Mar) from Mon 1 Mar, removing 16 runs"
    expect refusal(pieter, :update(id, later)) == "That shift has ended."
  })
}

test "a shift's run that's saved as it was still follows its shift" with scenarios {
  play(() => {
    house = packhouse()
    (pieter, id) = (house.pieter, enter_days(house))
    run = run_on(pieter, "Cartons", 3)
    _ = pieter.send(Server.runs.update(run.id, Edit.of(run.details, run.details)))
    expect take_step(pieter, :update(id, until(house, "18:00"))).counts() == (0, 18, 0)
  })
}

test "from an edit's date, the runs follow its form, whatever earlier edits said" with scenarios {
  play(() => {
    house = packhouse()
    (pieter, id) = (house.pieter, enter_days(house))
    at_first = planned(pieter)
    cartons_alone = Pattern {
      ..days_on([house.cartons]),
      weekdays: Weekday.all[..6].list(),
      first: march_date(8),
      last: march_date(20),
    }

    expect take_step(pieter, :update(id, cartons_alone)).counts() == (7, 0, 5)
    expect planned(pieter)[..10] == at_first[..10]
    expect dates_of(pieter, "Cartons").size == 5 + 12 and dates_of(pieter, "Bagging").size == 5
    expect listed_dates(pieter) == ["Cartons+Bagging 1-7", "Cartons 8-20"]
    expect deeds(pieter)[0]
      == "edited a shift from Mon 8 Mar, changing Navels on Cartons, Bagging (06:00–17:00, Mon–Fri, Mon 1 Mar to Fri 12 Mar) to Navels on Cartons (06:00–17:00, Mon–Sat, Mon 8 Mar to Sat 20 Mar), adding 7 runs and removing 5 runs"

    _ = take_step(pieter, :update(id, Pattern { ..days(house), first: march_date(4) }))
    expect planned(pieter) == at_first
    expect listed_dates(pieter) == ["Cartons+Bagging 1-3", "Cartons+Bagging 4-12"]
  })
}

test "an edit is from today or later, and can't give a shift an earlier first date" with scenarios {
  play(() => {
    house = packhouse()
    pieter = house.pieter
    _ = take_step(pieter, :enter(Pattern { ..days(house), first: march_date(8) }))
    id = pieter.send(Server.shifts.list())[0].id
    yesterday = Date.of(2027, 2, 28) else never
    expect refusal(pieter, :stop(id, yesterday)).contains("has passed")
    for (pattern, reason) in [
      (Pattern { ..days(house), first: yesterday }, "has passed"),
      (Pattern { ..days(house), last: march_date(5) }, "can't be before Mon 8 Mar"),
      (Pattern { ..days(house), first: march_date(13) }, "can't be before Sat 13 Mar"),
      (Pattern { ..days(house), last: Date.of(2028, 3, 1) else never }, "over 365 days away"),
    ] {
      expect refusal(pieter, :update(id, pattern)).contains(reason)
    }

    expect take_step(pieter, :update(id, until(house, "18:00"))).counts() == (0, 10, 0)
    expect listed_dates(pieter) == ["Cartons+Bagging 8-12"]
  })
}

test "a shift can't be stopped from after its last date" with scenarios {
  play(() => {
    house = packhouse()
    (pieter, id) = (house.pieter, enter_days(house))
    for day in [13, 20] {
      expect refusal(pieter, :stop(id, march_date(day)))
        == "That shift's last date is Fri 12 Mar, so it can't be stopped from a later one."
    }

    expect take_step(pieter, :stop(id, march_date(12))).counts() == (0, 0, 2)
    expect refusal(pieter, :stop(id, march_date(12))).contains("last date is Thu 11 Mar")

    // Dates that an edit has skipped aren't the shift's.
    later = Pattern { ..days(house), first: march_date(22), last: march_date(26) }
    _ = take_step(pieter, :update(id, later))
    expect take_step(pieter, :stop(id, march_date(20))).counts() == (0, 0, 10)
    expect refusal(pieter, :stop(id, march_date(15))).contains("last date is Thu 11 Mar")
  })
}

test "an edit is refused if it would overlap the shift's own run from the night before"
    with scenarios {
  play(() => {
    house = packhouse()
    (pieter, id) = (house.pieter, enter_days(house))
    _ = take_step(pieter, :update(id, Pattern {
      ..until(house, "07:00"),
      starts: o_clock("19:00"),
    }))

    expect refusal(pieter, :update(id, Pattern { ..days(house), first: march_date(4) }))
      == "Cartons already has a run on Wed 3 Mar, 19:00 to Thu 4 Mar, 07:00."
  })
}

test "a step saves nothing if its runs or its shift aren't as previewed" with scenarios {
  meanwhile = each("edit", "removal", "begins", "step")
  play(() => {
    house = packhouse()
    (pieter, id) = (house.pieter, enter_days(house))
    step = Step.update(id, Pattern { ..until(house, "18:00"), first: march_date(2) })
    shown = pieter.send(Server.steps.preview(step))
    match meanwhile {
      "edit" => move_run(manager(), run_on(pieter, "Cartons", 3), 3, "06:00", "20:00")
      "removal" => remove_run(manager(), run_on(pieter, "Bagging", 4))
      "begins" => wait(19h, jumps: 1)
      else => _ = take_step(manager(), :update(id, Pattern { ..days(house), last: march_date(14) }))
    }

    saved = (planned(pieter), deeds(pieter))
    expect pieter.send(Server.steps.save(step, Seen.of(shown.stakes))) fails e
      and e.code == "changed_elsewhere"
    expect (planned(pieter), deeds(pieter)) == saved
  })
}

test "an edit flags a booking and mails its developer once, and a call-off clears that"
    with scenarios {
  play(() => {
    house = packhouse()
    (thandi, pieter, id) = (house.thandi, house.pieter, enter_days(house))
    upgrade = describe(thandi, [house.grading])
    book_at(thandi, upgrade, clock.march(2, "17:00"))
    since = checkpoint()
    expect take_step(pieter, :update(id, until(house, "17:30"))).landings.map(it => it.id)
      == [upgrade]
    expect deeds(pieter)[0].starts_with("flagged")
      and deeds(pieter)[1].ends_with("altering 18 runs")
    _ = take_step(pieter, :update(id, until(house, "18:00")))
    expect look_up(thandi, upgrade).status is :flagged
    wait(1m)
    expect mailed(since) == ["Thandi"]

    _ = take_step(pieter, call_off([house.bagging], 2))
    expect look_up(thandi, upgrade).status is :flagged
    _ = take_step(pieter, call_off([house.cartons], 2))
    expect look_up(thandi, upgrade).status is :booked
  })
}

test "no step is refused over a change that's under way, and its developer is told" with scenarios {
  play(() => {
    (house, upgrade) = booked_for_noon()
    wait(1h)
    begin(house.thandi, upgrade)
    since = checkpoint()
    afternoons = Pattern { ..days(house), starts: o_clock("12:30") }
    expect take_step(house.pieter, :enter(afternoons)).landings.map(it => it.is_under_way) == [true]
    wait(1m)
    id = house.pieter.send(Server.shifts.list())[0].id
    _ = take_step(house.pieter, :update(id, Pattern { ..afternoons, starts: o_clock("12:15") }))
    wait(1m)
    expect mailed(since) == ["Thandi", "Thandi"]
    _ = take_step(house.pieter, call_off([house.cartons], 1))
    expect look_up(house.thandi, upgrade).clashes.is_empty()
    today = LinesAndDates { line_ids: [house.cartons], first: march_date(1), days: 1 }
    expect take_step(house.pieter, :put_back(today)).landings.map(it => it.is_under_way) == [true]
    wait(1m)
    expect mailed(since) == ["Thandi", "Thandi", "Thandi"]
  })
}

// ## Calling off packing

test "a night run is called off whole, by the date that it begins on" with scenarios {
  play(() => {
    house = packhouse()
    (pieter, cartons) = (house.pieter, house.cartons)
    expect take_step(pieter, :enter(friday_nights(house))).added == 2
    expect refusal(pieter, call_off([cartons], 6)).starts_with("There's nothing to call off.")
    expect worded(take_step(pieter, call_off([cartons], 5)).called_off)
      == ["Cartons Fri 5 Mar, 18:00 to Sat 6 Mar, 04:00"]
    expect planned(pieter) == ["Cartons Fri 12 Mar, 18:00 to Sat 13 Mar, 04:00"]
  })
}

test "a call-off finds nothing in a run that has begun, or on dates that are far off"
    with scenarios {
  play(() => {
    Packhouse { pieter, cartons, .. } = packhouse()
    pack(pieter, cartons, 1, "11:00", "17:00")
    for first in [march_date(1), Date.of(1, 1, 1) else never, Date.of(9999, 12, 31) else never] {
      expect refusal(pieter, :call_off(LinesAndDates { line_ids: [cartons], first, days: 14 }))
        .starts_with("There's nothing to call off.")
    }
  })
}

test "a call-off removes only what was previewed, and those days stay settled after a restart"
    with scenarios {
  play(() => {
    house = packhouse()
    Packhouse { pieter, cartons, bagging, .. } = house
    id = enter_days(house)
    pack(pieter, cartons, 2, "18:00", "22:00")
    step = call_off([cartons, bagging], 1, days: 2)
    shown = pieter.send(Server.steps.preview(step))
    expect worded(shown.called_off) == [
      "Cartons Tue 2 Mar, 06:00–17:00",
      "Bagging Tue 2 Mar, 06:00–17:00",
      "Cartons Tue 2 Mar, 18:00–22:00",
    ]
    expect worded(shown.left) == planned(pieter)[..2]

    pack(supervisor("Anna"), bagging, 2, "18:00", "20:00")
    earlier = deeds(pieter)
    expect pieter.send(Server.steps.save(step, Seen.of(shown.stakes))) fails e
      and e.code == "changed_elsewhere"
    expect planned(pieter).size == 22
    expect take_step(pieter, step).called_off.size == 4 and planned(pieter).size == 18
    expect deeds(pieter)[1..] == earlier
    expect deeds(pieter)[0]
      == "called off Cartons, Bagging for Mon 1 Mar to Tue 2 Mar, removing 4 runs"

    kill()
    start([])
    expect take_step(pieter, :update(id, until(house, "18:00"))).counts() == (0, 16, 0)
    expect not planned(pieter).any(run => run.contains("Tue 2 Mar"))
  })
}

// ## Whole or not at all

test "of several steps on the same runs at once, one is saved" with scenarios {
  play(() => {
    house = packhouse()
    id = enter_days(house)
    people = ["Ann", "Bo", "Cy"].map(name => supervisor(name))
    steps: List<Step> = [
      :update(id, until(house, "18:00")),
      :stop(id, march_date(8)),
      call_off([house.cartons], 9, days: 2),
    ]
    saves = steps.map(
      step => Server.steps.save(step, Seen.of(house.pieter.send(Server.steps.preview(step)).stakes))
    )
    earlier = deeds(house.pieter)
    replies = simulate(only: [], () => tasks.map_index(3, i => people[i].post_call(saves[i])))

    expect replies.count(reply => reply.status() == 200) == 1
    expect deeds(house.pieter)[1..] == earlier
    after = planned(house.pieter)
    outcomes = [(20, 18), (10, 0), (18, 0)]
    expect (after.size, after.count(run => run.ends_with("18:00")))
      == outcomes[replies.find_where(reply => reply.status() == 200) else never]
  })
}

test "whatever fails, a call-off is saved whole or not at all" with scenarios {
  play(() => {
    house = packhouse()
    (pieter, id) = (house.pieter, enter_days(house))
    step = call_off([house.cartons, house.bagging], 2, days: 2)
    save = Server.steps.save(step, Seen.of(pieter.send(Server.steps.preview(step)).stakes))
    reply = simulate(() => pieter.post_call(save))

    is_saved = deeds(pieter)[0].starts_with("called off")
    expect is_saved or reply.end is not :status(200)
    expect planned(pieter).size == if is_saved { 16 } else { 20 }

    // So the days were settled with it.
    expect pieter.send(Server.steps.preview(:update(id, days(house)))).added == 0
  })
}

// ## The page

test "a supervisor previews a shift and saves it, and a viewer sees it and its runs"
    with scenarios, test_tabs {
  play(() => {
    house = packhouse()
    book_at(house.thandi, describe(house.thandi, [house.grading]), clock.march(2, "09:00"))
    tab = house.pieter.open_tab("/runs")
    tab.click("Add shift")
    tab.click("Cartons")
    tab.click("Bagging")
    tab.type("Fruit or order", "Navels")
    tab.type("Last date", "2027-03-12")
    tab.click("Preview")
    expect tab.texts(css(".counts b")) == ["20", "0", "0"]
    expect tab.texts(css(".landing"))[0]
      .starts_with("This lands on “Upgrade” (Tue 2 Mar, 09:00–10:00).")
    expect planned(house.pieter).is_empty()

    tab.click("Back")
    tab.click("Wed")
    tab.click("Preview")
    tab.click("Save shift")
    expect planned(house.pieter).size == 16

    seen = viewer().open_tab("/runs")
    expect seen.texts(css(".pattern p"))
      == ["06:00–17:00, Mon, Tue, Thu, Fri", "Mon 1 Mar to Fri 12 Mar"]
    expect seen.texts(css(".pattern .badge")) == ["Cartons", "Bagging"]
    expect seen.count(css(".source")) == 16 and seen.count(css(".shift button")) == 0
    expect not seen.is_visible("Add shift") and not seen.is_visible("Call off packing")
  })
}

test "a shift's form says why it's refused" with scenarios, test_tabs {
  play(() => {
    house = packhouse()
    names = List<Text>.filled_by(9, i => "Line {i}")
    for name in names { _ = house.thandi.send(Server.lines.add(name)) }
    pack(house.pieter, house.bagging, 10, "16:00", "20:00")
    tab = house.pieter.open_tab("/runs")
    tab.click("Add shift")
    for name in names + ["Cartons", "Bagging", "Mon", "Tue", "Wed", "Thu", "Fri"] {
      tab.click(name)
    }

    tab.type("Fruit or order", "Navels")
    tab.type("Last date", "2027-03-12")
    tab.click("Preview")
    expect tab.texts(css(".field-error"))
      == ["Choose from 1 to 10 lines.", "Choose at least one weekday."]

    tab.click("Cartons")
    tab.click("Wed")
    tab.click("Preview")
    expect tab.texts(css(".form-error"))
      == ["Bagging already has a run on Wed 10 Mar, 16:00–20:00."]
  })
}

test "a supervisor edits a shift from a date, and then stops it" with scenarios, test_tabs {
  play(() => {
    house = packhouse()
    _ = enter_days(house)
    move_run(house.pieter, run_on(house.pieter, "Cartons", 10), 10, "06:00", "20:00")
    tab = house.pieter.open_tab("/runs")
    expect tab.texts(css(".source")).count(it => it == "Shift, edited alone") == 1
    tab.click("Edit Navels, Mon 1 Mar to Fri 12 Mar")
    tab.type("Applies from", "2027-03-08")
    tab.type("Ends", "18:00")
    tab.click("Preview")
    expect tab.texts(css(".counts b")) == ["0", "9", "0"]
    expect tab.texts(css(".preview h3, .preview li"))
      == ["Left as they are: edited alone", "Cartons Wed 10 Mar, 06:00–20:00 Lemons"]
    tab.click("Save shift")
    expect tab.texts(css(".pattern p")) == [
      "06:00–17:00, Mon–Fri",
      "Mon 1 Mar to Sun 7 Mar",
      "06:00–18:00, Mon–Fri",
      "Mon 8 Mar to Fri 12 Mar",
    ]

    tab.click("Stop Navels")
    tab.click("Preview")
    expect tab.texts(css(".counts b")) == ["0", "0", "17"]
    expect tab.texts(css(".preview h3"))
      == ["Left as they are: packing now", "Left as they are: edited alone"]
    tab.click("Stop shift")
    expect tab.count(css(".shift")) == 0 and tab.count(css(".when")) == 3
  })
}

test "a call-off is previewed afresh if a run is entered before it's saved"
    with scenarios, test_tabs {
  play(() => {
    house = packhouse()
    _ = enter_days(house)
    pack(house.pieter, house.cartons, 2, "18:00", "22:00")
    tab = house.pieter.open_tab("/runs")
    tab.click("Call off packing")
    tab.click("Cartons")
    tab.click("Bagging")
    tab.click("Preview")
    expect tab.texts(css(".form-error"))[0].starts_with("There's nothing to call off.")
    tab.type("Days in a row", "2")
    tab.click("Preview")
    expect tab.texts(css(".counts b")) == ["0", "0", "3"] and tab.count(css(".preview li")) == 3 + 2

    pack(supervisor("Anna"), house.bagging, 2, "18:00", "20:00")
    wait(1m)
    tab.click("Call off runs")
    expect tab.texts(css(".afresh"))[0].contains("nothing was saved")
      and planned(house.pieter).size == 22
    expect tab.texts(css(".counts b")) == ["0", "0", "4"]
    expect tab.texts(css(".preview li")).has("Bagging Tue 2 Mar, 18:00–20:00 Lemons")
    tab.click("Call off runs")
    expect tab.count(css(".preview")) == 0 and planned(house.pieter).size == 18
  })
}

// ## An editor that's left open

// Returns the tab in which Pieter has changed the fruit of Days, and hasn't previewed it.
fn valencias_form(house: Packhouse) -> BrowserTab {
  tab = house.pieter.open_tab("/runs")
  tab.click("Edit Navels, Mon 1 Mar to Fri 12 Mar")
  tab.type("Fruit or order", "Valencias")
  tab
}

// Counts the runs that pack this fruit until this time.
fn count_until(person: TestClient, fruit: Str, ends: Str) -> Int {
  person.send(Server.runs.list())
    .count(run => run.details.fruit == fruit and run.details.ends == o_clock(ends))
}

const shift_changed = "This shift has changed since your form was filled in, so nothing was saved."

test "an edit doesn't undo a colleague's, and can be made again from the shift as it is"
    with scenarios, test_tabs {
  (ends, last_day, count) = each(("21:00", 12, 18), ("17:00", 26, 40))
  play(() => {
    house = packhouse()
    (pieter, id) = (house.pieter, enter_days(house))
    tab = valencias_form(house)
    theirs = Pattern { ..until(house, ends), last: march_date(last_day) }
    _ = take_step(supervisor("Anna"), :update(id, theirs))
    wait(1m)
    tab.click("Preview")
    expect tab.texts(css(".form-error")) == [shift_changed] and not tab.is_visible("Save shift")
    expect count_until(pieter, "Navels", ends) == count

    tab.click("Start again")
    expect ["Fruit or order", "Ends", "Last date"].map(field => tab.value(field))
      == ["Navels", ends, "2027-03-{last_day}"]
    expect tab.count(css(".form-error")) == 0 and not tab.is_visible("Start again")
    tab.type("Fruit or order", "Valencias")
    tab.click("Preview")
    tab.click("Save shift")
    expect count_until(pieter, "Valencias", ends) == planned(pieter).size - 2
    expect planned(pieter).size == max(count, 20)
  })
}

test "an edit goes ahead if a colleague has only called off packing" with scenarios, test_tabs {
  play(() => {
    house = packhouse()
    _ = enter_days(house)
    tab = valencias_form(house)
    _ = take_step(supervisor("Anna"), call_off([house.cartons], 4))
    wait(1m)
    tab.click("Preview")
    expect tab.texts(css(".counts b")) == ["0", "17", "0"]

    // Nor is his own save taken for a colleague's.
    always(() => not tab.is_visible("Start again"), () => tab.click("Save shift"))
    expect count_until(house.pieter, "Valencias", "17:00") == 17
  })
}

table Meanwhile   | alters_shift: Bool {
  edit_later      | true
  edit_and_revert | true
  stop_later      | true
  stop_today      | true
  call_off        | false
  put_back        | false
  edit_a_run      | false
  remove_a_run    | false
  enter_another   | false
}

fn Meanwhile.happen(self, house: Packhouse, id: Str) {
  anna = supervisor("Anna")
  steps: List<Step> = match self {
    :edit_later => [:update(id, Pattern { ..until(house, "21:00"), first: march_date(8) })]
    :edit_and_revert => [:update(id, until(house, "21:00")), :update(id, days(house))]
    :stop_later => [:stop(id, march_date(8))]
    :stop_today => [:stop(id, march_date(1))]
    :call_off => [call_off([house.cartons], 4)]
    :put_back => [call_off([house.cartons], 4), put_back([house.cartons], 4)]
    :enter_another => [:enter(friday_nights(house))]
    :edit_a_run => return move_run(anna, run_on(anna, "Cartons", 3), 3, "06:00", "20:00")
    :remove_a_run => return remove_run(anna, run_on(anna, "Cartons", 3))
  }

  for step in steps { _ = take_step(anna, step) }
}

// Pieter presses on through every preview, on a page that may not have heard what Anna did.
test "an edit is saved only if its shift is as it was when the form was filled in"
    with scenarios, test_tabs {
  meanwhile = Meanwhile.all[each(0..Meanwhile.all.size)]
  (has_previewed, is_behind) = (each(false, true), each(false, true))
  play(() => {
    house = packhouse()
    (pieter, id) = (house.pieter, enter_days(house))
    tab = valencias_form(house)
    if has_previewed { tab.click("Preview") }
    wait(1s)
    meanwhile.happen(house, id)
    theirs = (pieter.send(Server.runs.list()), deeds(pieter))
    if not is_behind { wait(3s) }
    for button in ["Preview", "Save shift", "Save shift"] {
      if tab.is_visible(button) { tab.click(button) }
      wait(1s)
    }

    if meanwhile.alters_shift {
      expect (pieter.send(Server.runs.list()), deeds(pieter)) == theirs
      expect tab.texts(css(".form-error")) == [shift_changed]
      expect tab.is_visible("Start again") == (meanwhile is not :stop_today)
    } else {
      expect count_until(pieter, "Valencias", "17:00") >= 17 and tab.count(css("dialog")) == 0
    }
  })
}
