import calls { Seen }
import tasks
import test_tabs { css }
import server/scenarios { checkpoint, kill, start, wait }
import ../share/clock { march_date }
import ./helpers {
  Packhouse, book_at, call_off, counts, days, deeds, describe, enter_days, friday_nights, look_up,
  mailed, manager, move_run, pack, packhouse, planned, put_back, refusal, remove_run, run_on,
  supervisor, take_step, until, viewer, worded,
}
import ./main { play }
import ./runs { ListedRun }
import ./state
import ./steps
import ./lines

// ## Calling off packing

test "a night run is called off whole, by the date that it begins on" with scenarios {
  play(() => {
    house = packhouse()
    (pieter, cartons) = (house.pieter, house.cartons)
    expect take_step(pieter, :enter(friday_nights(house))).added == 2
    expect refusal(pieter, call_off([cartons], 6)).starts_with("There's nothing to call off.")
    expect worded(take_step(pieter, call_off([cartons], 5)).called_off)
      == ["Cartons Fri 5 Mar, 18:00 to Sat 6 Mar, 04:00"]
    expect planned(pieter) == ["Cartons Fri 12 Mar, 18:00 to Sat 13 Mar, 04:00"]
  })
}

test "a call-off finds nothing in a run that has begun, or on dates that are far off"
    with scenarios {
  play(() => {
    Packhouse { pieter, cartons, .. } = packhouse()
    pack(pieter, cartons, 1, "11:00", "17:00")
    for first in [march_date(1), Date.of(1, 1, 1) else never, Date.of(9999, 12, 31) else never] {
      expect refusal(pieter, :call_off(LinesAndDates { line_ids: [cartons], first, days: 14 }))
        .starts_with("There's nothing to call off.")
    }
  })
}

test "a call-off removes only what was previewed, and those days stay settled after a restart"
    with scenarios {
  play(() => {
    house = packhouse()
    Packhouse { pieter, cartons, bagging, .. } = house
    id = enter_days(house)
    pack(pieter, cartons, 2, "18:00", "22:00")
    step = call_off([cartons, bagging], 1, days: 2)
    shown = pieter.send(Server.steps.preview(step))
    expect worded(shown.called_off) == [
      "Cartons Tue 2 Mar, 06:00–17:00",
      "Bagging Tue 2 Mar, 06:00–17:00",
      "Cartons Tue 2 Mar, 18:00–22:00",
    ]
    expect worded(shown.left) == planned(pieter)[..2]

    pack(supervisor("Anna"), bagging, 2, "18:00", "20:00")
    earlier = deeds(pieter)
    expect pieter.send(Server.steps.save(step, Seen.of(shown.stakes))) fails e
      and e.code == "changed_elsewhere"
    expect planned(pieter).size == 22
    expect take_step(pieter, step).called_off.size == 4 and planned(pieter).size == 18
    expect deeds(pieter)[1..] == earlier
    expect deeds(pieter)[0]
      == "called off Cartons, Bagging for Mon 1 Mar to Tue 2 Mar, removing 4 runs"

    kill()
    start([])
    expect counts(take_step(pieter, :update(id, until(house, "18:00")))) == (0, 16, 0)
    expect not planned(pieter).any(run => run.contains("Tue 2 Mar"))
  })
}

test "whatever fails, a call-off is saved whole or not at all" with scenarios {
  play(() => {
    house = packhouse()
    (pieter, id) = (house.pieter, enter_days(house))
    step = call_off([house.cartons, house.bagging], 2, days: 2)
    save = Server.steps.save(step, Seen.of(pieter.send(Server.steps.preview(step)).stakes))
    reply = simulate(() => pieter.post_call(save))

    is_saved = deeds(pieter)[0].starts_with("called off")
    expect is_saved or reply.end is not :status(200)
    expect planned(pieter).size == if is_saved { 16 } else { 20 }

    // So the days were settled with it.
    expect pieter.send(Server.steps.preview(:update(id, days(house)))).added == 0
  })
}

// ## Putting it back

const nothing_to_put_back = "There's nothing to put back."

// `at_first` has the 21 runs from before the call-off.
data RainedOff { house: Packhouse, both: List<Text>, shift_id: Text, at_first: List<ListedRun> }

// Days and one run of Lemons are entered, and both lines are called off for 2 and 3 March.
fn rained_off() -> RainedOff {
  house = packhouse()
  both: List<Text> = [house.cartons, house.bagging]
  shift_id = enter_days(house)
  pack(house.pieter, house.cartons, 2, "18:00", "22:00")
  at_first = house.pieter.send(Server.runs.list())
  expect at_first.size == 21
    and take_step(house.pieter, call_off(both, 2, days: 2)).called_off.size == 5
  RainedOff { house, both, shift_id, at_first }
}

test "called-off runs come back once, just as they were, with one entry" with scenarios {
  play(() => {
    RainedOff { house, both, shift_id, at_first } = rained_off()
    (pieter, step) = (house.pieter, put_back(both, 2, days: 2))
    for person in [house.thandi, viewer()] {
      expect refusal(person, step).starts_with("Only a supervisor or a manager")
    }

    earlier = deeds(pieter)
    shown = take_step(pieter, step)
    expect shown.added == 5 and shown.stakes.altered.is_empty() and shown.stakes.removed.is_empty()
    expect worded(shown.put_back) == [
      "Cartons Tue 2 Mar, 06:00–17:00",
      "Bagging Tue 2 Mar, 06:00–17:00",
      "Cartons Tue 2 Mar, 18:00–22:00",
      "Cartons Wed 3 Mar, 06:00–17:00",
      "Bagging Wed 3 Mar, 06:00–17:00",
    ]
    all_runs = pieter.send(Server.runs.list())
    expect all_runs == at_first
    expect all_runs.filter(run => run.source != :shift(shift_id)).map(run => run.details.fruit)
      == ["Lemons"]
    expect deeds(pieter)[1..] == earlier
    expect deeds(pieter)[0] == "put back Cartons, Bagging for Tue 2 Mar to Wed 3 Mar, adding 5 runs"
    expect refusal(pieter, step).starts_with(nothing_to_put_back)

    // Nor does one come back a second time once it has been removed.
    remove_run(pieter, run_on(pieter, "Bagging", 2))
    expect refusal(pieter, step).starts_with(nothing_to_put_back)
  })
}

test "part of a call-off is put back, the rest after a restart, and a run can go and come again"
    with scenarios {
  play(() => {
    RainedOff { house, both, at_first, .. } = rained_off()
    Packhouse { pieter, cartons, bagging, .. } = house
    expect worded(take_step(pieter, put_back([cartons], 3)).put_back)
      == ["Cartons Wed 3 Mar, 06:00–17:00"]
    expect planned(pieter).size == 17
    kill()
    start([])
    expect take_step(manager(), put_back(both, 1, days: 14)).added == 4
    _ = take_step(pieter, call_off([bagging], 3))
    expect take_step(pieter, put_back([bagging], 3)).added == 1
    expect pieter.send(Server.runs.list()) == at_first
  })
}

test "several call-offs are put back at once, and a run that was edited alone comes back so"
    with scenarios {
  play(() => {
    RainedOff { house, both, shift_id, .. } = rained_off()
    pieter = house.pieter
    move_run(pieter, run_on(pieter, "Cartons", 5), 6, "07:00", "12:00")
    moved = run_on(pieter, "Cartons", 6)
    _ = take_step(pieter, call_off([house.cartons], 6))
    expect take_step(pieter, put_back(both, 3, days: 4)).added == 3
    expect run_on(pieter, "Cartons", 6) == moved and moved.source == :edited(shift_id)
  })
}

test "a run that would have begun comes back whole, and one that would be over doesn't"
    with scenarios {
  (hour, count) = each((12, 3), (17, 1), (22, 0))
  play(() => {
    RainedOff { house, both, .. } = rained_off()
    wait(13h + 1h * hour, jumps: 1)
    if count == 0 {
      expect refusal(house.pieter, put_back(both, 2)).starts_with(nothing_to_put_back)
      return
    }

    on_the_day: List<Text> = [
      "Cartons Tue 2 Mar, 06:00–17:00",
      "Bagging Tue 2 Mar, 06:00–17:00",
      "Cartons Tue 2 Mar, 18:00–22:00",
    ]
    expect worded(take_step(house.pieter, put_back(both, 2)).put_back) == on_the_day[3 - count..]
    expect planned(house.pieter).filter(run => run.contains("Tue 2 Mar")) == on_the_day[3 - count..]
  })
}

test "a night run is put back by the date that it begins on, even if that was yesterday"
    with scenarios {
  play(() => {
    house = packhouse()
    (pieter, cartons) = (house.pieter, house.cartons)
    _ = take_step(pieter, :enter(friday_nights(house)))
    _ = take_step(pieter, call_off([cartons], 5))
    wait(4 * 24h + 16h + 59m, jumps: 1)
    expect refusal(pieter, put_back([cartons], 6)).starts_with(nothing_to_put_back)
    expect worded(take_step(pieter, put_back([cartons], 5)).put_back)
      == ["Cartons Fri 5 Mar, 18:00 to Sat 6 Mar, 04:00"]
  })
}

test "runs that were removed in any other way don't come back" with scenarios {
  play(() => {
    RainedOff { house, both, shift_id, .. } = rained_off()
    pieter = house.pieter
    remove_run(pieter, run_on(pieter, "Bagging", 4))
    _ = take_step(pieter, :stop(shift_id, march_date(8)))
    for first in [march_date(4), Date.of(1, 1, 1) else never, Date.of(9999, 12, 31) else never] {
      expect refusal(pieter, :put_back(LinesAndDates { line_ids: both, first, days: 9 }))
        .starts_with(nothing_to_put_back)
    }
  })
}

test "a day that's put back stays settled, and an edit or a stop lists its run as left"
    with scenarios, test_tabs {
  play(() => {
    RainedOff { house, shift_id, .. } = rained_off()
    pieter = house.pieter
    _ = take_step(pieter, put_back([house.cartons], 2))
    shown = take_step(pieter, :update(shift_id, until(house, "18:00")))
    expect shown.added == 0 and shown.stakes.altered.size == 14
    expect worded(shown.left) == planned(pieter)[..2]
    expect worded(shown.left_put_back) == ["Cartons Tue 2 Mar, 06:00–17:00"]

    tab = pieter.open_tab("/runs")
    tab.click("Stop Navels")
    tab.type("Stop from", "2027-03-02")
    tab.click("Preview")
    expect tab.texts(css(".preview h3, .preview li"))
      == ["Left as they are: called off and put back", "Cartons Tue 2 Mar, 06:00–17:00 Navels"]
    tab.click("Stop shift")

    // The shift's edit and stop don't reach a run that's still called off, either.
    _ = take_step(pieter, put_back([house.bagging], 3))
    expect planned(pieter)[2..] == [
      "Cartons Tue 2 Mar, 06:00–17:00",
      "Cartons Tue 2 Mar, 18:00–22:00",
      "Bagging Wed 3 Mar, 06:00–17:00",
    ]
    expect run_on(pieter, "Bagging", 3).source == :shift(shift_id)
  })
}

test "nothing is put back on a line that has been removed" with scenarios {
  play(() => {
    Packhouse { thandi, pieter, .. } = packhouse()
    spare = thandi.send(Server.lines.add("Spare"))
    pack(pieter, spare, 2, "06:00", "17:00")
    _ = take_step(pieter, call_off([spare], 2))
    thandi.send(Server.lines.remove(Seen.of(thandi.send(Server.lines.list())[2])))
    expect refusal(pieter, put_back([spare], 2)) == "One of those lines has been removed."
  })
}

test "a run that's put back on a booking flags it, and mails its developer once" with scenarios {
  play(() => {
    Packhouse { thandi, pieter, cartons, bagging, grading, .. } = rained_off().house
    upgrade = describe(thandi, [grading])
    book_at(thandi, upgrade, clock.march(3, "09:00"))
    since = checkpoint()
    expect take_step(pieter, put_back([bagging], 3)).landings.is_empty()
    expect look_up(thandi, upgrade).status is :booked

    earlier = deeds(pieter)
    expect take_step(pieter, put_back([cartons], 3)).landings.map(it => it.title) == ["Upgrade"]
    expect look_up(thandi, upgrade).status is :flagged
    expect deeds(pieter)[2..] == earlier
    expect deeds(pieter)[..2] == [
      "flagged “Upgrade”, which a run now overlaps",
      "put back Cartons for Wed 3 Mar, adding 1 run",
    ]
    wait(1m)
    expect mailed(since) == ["Thandi"]
  })
}

test "nothing is put back if the runs aren't as previewed" with scenarios {
  (meanwhile, afresh, in_the_end) =
    each(("put back", 3, 21), ("called off", 6, 21), ("edited", 5, 21), ("over", 3, 17))
  play(() => {
    RainedOff { house, both, .. } = rained_off()
    Packhouse { pieter, cartons, bagging, .. } = house
    (anna, step) = (supervisor("Anna"), put_back(both, 2, days: 3))
    shown = pieter.send(Server.steps.preview(step))
    match meanwhile {
      "put back" => expect take_step(anna, put_back([cartons], 2)).added == 2
      "called off" => _ = take_step(anna, call_off([bagging], 4))
      "edited" => {
        _ = take_step(anna, put_back([bagging], 3))
        move_run(anna, run_on(anna, "Bagging", 3), 3, "06:00", "20:00")
        _ = take_step(anna, call_off([bagging], 3))
      }
      else => wait(30h, jumps: 1)
    }

    saved = (planned(pieter), deeds(pieter))
    expect pieter.send(Server.steps.save(step, Seen.of(shown.stakes))) fails e
      and e.code == "changed_elsewhere"
    expect (planned(pieter), deeds(pieter)) == saved
    expect take_step(pieter, step).added == afresh and planned(pieter).size == in_the_end
  })
}

test "nothing is put back over a run that was entered since, until that's moved" with scenarios {
  play(() => {
    RainedOff { house, both, .. } = rained_off()
    (pieter, step) = (house.pieter, put_back(both, 2, days: 2))
    pack(pieter, house.bagging, 3, "16:59", "20:00")
    expect refusal(pieter, step) == "Bagging already has a run on Wed 3 Mar, 16:59–20:00."
    move_run(pieter, run_on(pieter, "Bagging", 3), 3, "17:00", "20:00")
    expect take_step(pieter, step).added == 5 and planned(pieter).size == 22
  })
}

test "two called-off runs that overlap each other aren't put back, but two that only meet are"
    with scenarios {
  starts = each("16:59", "17:00")
  play(() => {
    RainedOff { house, both, .. } = rained_off()
    Packhouse { pieter, cartons, bagging, .. } = house
    pack(pieter, bagging, 3, starts, "20:00")
    _ = take_step(pieter, call_off([bagging], 3))
    if starts == "17:00" {
      expect take_step(pieter, put_back(both, 2, days: 2)).added == 6
      return
    }

    expect refusal(pieter, put_back(both, 2, days: 2)).starts_with(
      "Two called-off runs on Bagging overlap: Navels (Wed 3 Mar, 06:00–17:00) and Lemons (Wed 3 Mar, 16:59–20:00)."
    )
    expect take_step(pieter, put_back(both, 2)).added == 3
    expect take_step(pieter, put_back([cartons], 3)).added == 1
  })
}

test "a run that's entered again just as it was, and called off too, doesn't come back twice"
    with scenarios {
  play(() => {
    Packhouse { pieter, cartons, .. } = rained_off().house
    pack(pieter, cartons, 2, "18:00", "22:00")
    _ = take_step(pieter, call_off([cartons], 2))
    expect refusal(pieter, put_back([cartons], 2))
      .starts_with("Two called-off runs on Cartons overlap")
  })
}

test "of several people who put back the same run at once, one does" with scenarios {
  play(() => {
    RainedOff { house, both, .. } = rained_off()
    people = ["Ann", "Bo", "Cy"].map(name => supervisor(name))
    saves = [put_back(both, 2, days: 2), put_back(both, 2), put_back([house.cartons], 2)].map(
      step => Server.steps.save(step, Seen.of(house.pieter.send(Server.steps.preview(step)).stakes))
    )
    earlier = deeds(house.pieter)
    replies = simulate(only: [], () => tasks.map_index(3, i => people[i].post_call(saves[i])))

    expect replies.count(reply => reply.status() == 200) == 1
    expect deeds(house.pieter)[1..] == earlier
    expect planned(house.pieter).size
      == [21, 19, 18][replies.find_where(reply => reply.status() == 200) else never]
  })
}

test "whatever fails, putting back is saved whole or not at all" with scenarios {
  play(() => {
    RainedOff { house, both, at_first, .. } = rained_off()
    (pieter, step) = (house.pieter, put_back(both, 2, days: 2))
    save = Server.steps.save(step, Seen.of(pieter.send(Server.steps.preview(step)).stakes))
    reply = simulate(() => pieter.post_call(save))

    if deeds(pieter)[0].starts_with("put back") {
      expect refusal(pieter, step).starts_with(nothing_to_put_back)
    } else {
      expect reply.end is not :status(200)
      expect planned(pieter).size == 16 and take_step(pieter, step).added == 5
    }

    expect pieter.send(Server.runs.list()) == at_first
  })
}

// ## The page

test "a call-off is previewed afresh if a run is entered before it's saved"
    with scenarios, test_tabs {
  play(() => {
    house = packhouse()
    _ = enter_days(house)
    pack(house.pieter, house.cartons, 2, "18:00", "22:00")
    tab = house.pieter.open_tab("/runs")
    tab.click("Call off packing")
    tab.click("Cartons")
    tab.click("Bagging")
    tab.click("Preview")
    expect tab.texts(css(".form-error"))[0].starts_with("There's nothing to call off.")
    tab.type("Days in a row", "2")
    tab.click("Preview")
    expect tab.texts(css(".counts b")) == ["0", "0", "3"] and tab.count(css(".preview li")) == 3 + 2

    pack(supervisor("Anna"), house.bagging, 2, "18:00", "20:00")
    wait(1m)
    tab.click("Call off runs")
    expect tab.texts(css(".afresh"))[0].contains("nothing was saved")
      and planned(house.pieter).size == 22
    expect tab.texts(css(".counts b")) == ["0", "0", "4"]
    expect tab.texts(css(".preview li")).has("Bagging Tue 2 Mar, 18:00–20:00 Lemons")
    tab.click("Call off runs")
    expect tab.count(css(".preview")) == 0 and planned(house.pieter).size == 18
  })
}

test "a supervisor puts back packing, and it's previewed afresh if another got there first"
    with scenarios, test_tabs {
  play(() => {
    house = rained_off().house
    book_at(house.thandi, describe(house.thandi, [house.grading]), clock.march(3, "09:00"))
    for person in [house.thandi, viewer()] {
      expect not person.open_tab("/runs").is_visible("Put back packing")
    }

    tab = house.pieter.open_tab("/runs")
    tab.click("Put back packing")
    tab.click("Cartons")
    tab.click("Bagging")
    tab.click("Preview")
    expect tab.texts(css(".form-error"))[0].starts_with(nothing_to_put_back)
    tab.type("First date", "2027-03-02")
    tab.type("Days in a row", "2")
    tab.click("Preview")
    expect tab.texts(css(".counts b")) == ["5", "0", "0"] and tab.count(css(".preview li")) == 5
    expect tab.texts(css(".landing"))[0]
      .starts_with("This lands on “Upgrade” (Wed 3 Mar, 09:00–10:00).")

    _ = take_step(supervisor("Anna"), put_back([house.cartons], 2))
    wait(1m)
    tab.click("Put back runs")
    expect tab.texts(css(".afresh"))[0].contains("nothing was saved")
      and planned(house.pieter).size == 18
    expect tab.texts(css(".preview h3, .preview li")) == [
      "To be put back",
      "Bagging Tue 2 Mar, 06:00–17:00 Navels",
      "Cartons Wed 3 Mar, 06:00–17:00 Navels",
      "Bagging Wed 3 Mar, 06:00–17:00 Navels",
    ]
    tab.click("Put back runs")
    expect tab.count(css(".preview")) == 0 and tab.count(css(".when")) == 21
    expect tab.count(css(".source", text: "Shift")) == 20
  })
}

test "the page says so if all of the previewed runs have been put back meanwhile"
    with scenarios, test_tabs {
  play(() => {
    house = rained_off().house
    tab = house.pieter.open_tab("/runs")
    tab.click("Put back packing")
    tab.click("Cartons")
    tab.type("First date", "2027-03-02")
    tab.click("Preview")
    _ = take_step(manager(), put_back([house.cartons], 2))
    tab.click("Put back runs")
    expect tab.texts(css(".form-error"))[0].starts_with(nothing_to_put_back)
    expect planned(house.pieter).size == 18
  })
}
