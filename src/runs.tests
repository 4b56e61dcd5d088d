import test_tabs { css }
import server/scenarios { kill, start, wait }
import ../share/clock { march_date, o_clock }
import ./helpers { Packhouse, lemons, move_run, pack, packhouse, remove_run }
import ./main { play }
import ./lines
import ./calendar

test "a supervisor enters two night runs, edits one and removes the other"
    with scenarios, test_tabs {
  play(() => {
    tab = packhouse().pieter.open_tab("/runs")
    tab.click("Add run")
    tab.type("Packing line", "Bagging")
    tab.type("Fruit or order", "Navels")
    tab.type("Starts", "18:00")
    tab.type("Ends", "02:30")
    tab.type("Days in a row", "2")
    tab.click("Save run")
    expect tab.texts(css(".when"))
      == ["Tue 2 Mar, 18:00 to Wed 3 Mar, 02:30", "Wed 3 Mar, 18:00 to Thu 4 Mar, 02:30"]
    expect tab.texts(css(".length")) == ["8 h 30 min", "8 h 30 min"]

    tab.click("Edit Bagging on Tue 2 Mar, 18:00")
    tab.type("Ends", "20:00")
    tab.click("Save run")
    tab.click("Remove Bagging on Wed 3 Mar, 18:00")
    tab.click("Remove")
    expect tab.texts(css(".when")) == ["Tue 2 Mar, 18:00–20:00"]
  })
}

test "a developer can't add, edit or remove a run, or remove its line" with scenarios, test_tabs {
  play(() => {
    Packhouse { thandi, pieter, .. } = packhouse()
    spare = thandi.send(Server.lines.add("Spare"))
    pack(pieter, spare, 2, "06:00", "17:00")
    run = copy thandi.send(Server.runs.list())[0]
    shorter = Edit.of(run.details, lemons(spare, 2, "06:00", "07:00"))
    expect pack(thandi, spare, 3, "06:00", "17:00") fails e and e.kind is :forbidden
    expect thandi.send(Server.runs.update(run.id, shorter)) fails e and e.kind is :forbidden
    expect remove_run(thandi, run) fails e and e.kind is :forbidden
    line = Seen.of(thandi.send(Server.lines.list())[2])
    expect thandi.send(Server.lines.remove(line)) fails e and e.message.contains("has runs")

    tab = thandi.open_tab("/runs")
    expect tab.texts(css(".when")) == ["Tue 2 Mar, 06:00–17:00"]
    expect not tab.is_visible("Add run") and tab.count(css(".tools")) == 0
  })
}

test "a run that's over, far off or entered twice is refused, with all of its days" with scenarios {
  play(() => {
    Packhouse { pieter, cartons, .. } = packhouse()
    expect pack(pieter, cartons, 1, "06:00", "11:00") fails e and e.message.contains("be over")
    expect pack(pieter, "gone", 2, "06:00", "11:00") fails e and e.message.contains("removed")
    far_off = RunDetails {
      ..lemons(cartons, 1, "18:00", "02:00"),
      date: Date.of(9999, 12, 31) else never,
    }

    expect pieter.send(Server.runs.add(far_off, 14)) fails e and e.message.contains("a year away")

    pack(pieter, cartons, 4, "16:00", "20:00")
    expect pieter.send(Server.runs.add(lemons(cartons, 2, "06:00", "17:00"), 5)) fails e
      and e.message == "Cartons already has a run on Thu 4 Mar, 16:00–20:00."
    expect pieter.send(Server.runs.list()).size == 1
  })
}

test "a run that would overlap two is refused over the earlier, whichever was entered first"
    with scenarios {
  play(() => {
    Packhouse { pieter, cartons, .. } = packhouse()
    pack(pieter, cartons, 2, "14:00", "17:00")
    pack(pieter, cartons, 2, "08:00", "10:00")
    expect pack(pieter, cartons, 2, "09:00", "15:00") fails e
      and e.message == "Cartons already has a run on Tue 2 Mar, 08:00–10:00."
  })
}

test "a run can be entered or moved up to 366 days ahead, and not a minute more" with scenarios {
  play(() => {
    Packhouse { pieter, cartons, .. } = packhouse()
    last = RunDetails {
      ..lemons(cartons, 1, "11:00", "17:00"),
      date: Date.of(2028, 3, 1) else never,
    }

    too_far = RunDetails { ..last, starts: o_clock("11:01") }
    expect pieter.send(Server.runs.add(too_far, 1)) fails e and e.message.contains("a year away")
    expect pieter.send(Server.runs.add(last, 2)) fails e and e.message.contains("a year away")

    pieter.send(Server.runs.add(last, 1))
    [run] = pieter.send(Server.runs.list()) else never
    expect pieter.send(Server.runs.update(run.id, Edit.of(last, too_far))) fails e
      and e.message.contains("a year away")
  })
}

test "a run can only be given an end that has passed if it has begun, and can't be moved to before today"
    with scenarios {
  play(() => {
    Packhouse { pieter, cartons, bagging, .. } = packhouse()
    pack(pieter, cartons, 2, "11:00", "17:00")
    pack(pieter, bagging, 2, "11:01", "17:00")
    wait(24h)
    [begun, coming] = pieter.send(Server.runs.list()) else never
    expect move_run(pieter, coming, 2, "06:00", "11:00") fails e and e.message.contains("be over")
    expect move_run(pieter, begun, 1, "18:00", "00:00") fails e and e.message.contains("be over")
    move_run(pieter, coming, 2, "06:00", "11:01")
    move_run(pieter, begun, 1, "18:00", "00:01")
  })
}

test "entering, editing and removing a run leave the one that it meets as it was" with scenarios {
  play(() => {
    Packhouse { pieter, cartons, .. } = packhouse()
    pack(pieter, cartons, 1, "12:00", "13:00")
    pack(pieter, cartons, 1, "14:00", "17:00")
    [first, second] = pieter.send(Server.runs.list()) else never
    move_run(pieter, first, 1, "12:00", "14:00")
    expect pieter.send(Server.runs.list())[1..] == [second]
    remove_run(pieter, pieter.send(Server.runs.list())[0])
    expect pieter.send(Server.runs.list()) == [second]
    pack(pieter, cartons, 1, "12:00", "14:00")
    expect pieter.send(Server.runs.list())[1..] == [second]
  })
}

test "a run is entered for 1 to 14 days in a row" {
  expect [0, 1, 14, 15].filter_map(days => Days.of(days)) == [1, 14]
}

test "a run that's over is listed until midnight, so that it can be extended" with scenarios {
  play(() => {
    Packhouse { pieter, cartons, .. } = packhouse()
    pack(pieter, cartons, 1, "06:00", "12:00")
    wait(12h + 59m)
    expect pieter.send(Server.runs.list()).size == 1
    wait(1m)
    expect pieter.send(Server.runs.list()).is_empty()
  })
}

test "a run that has begun can be ended early, but not from a screen that's behind" with scenarios {
  play(() => {
    Packhouse { pieter, cartons, .. } = packhouse()
    pack(pieter, cartons, 1, "06:00", "17:00")
    run = copy pieter.send(Server.runs.list())[0]
    _ = pieter.send(
      Server.runs.update(run.id, Edit.of(run.details, lemons(cartons, 1, "06:00", "10:30")))
    )
    longer = Edit.of(run.details, lemons(cartons, 1, "06:00", "18:00"))
    expect pieter.send(Server.runs.update(run.id, longer)) fails e and e.code == "changed_elsewhere"
    expect remove_run(pieter, run) fails e and e.code == "changed_elsewhere"
    expect pieter.send(Server.runs.list())[0].span.minutes() == 270
  })
}

test "a run is saved once on a bad network, and lasts through a restart" with scenarios, test_tabs {
  play(() => {
    pieter = packhouse().pieter
    tab = pieter.open_tab("/runs")
    tab.click("Add run")
    tab.type("Packing line", "Cartons")
    tab.type("Fruit or order", "Navels")
    tab.set_network(each(:lost_request(1), :lost_reply(1)))
    tab.click("Save run")
    wait(45s)
    expect not tab.is_visible("Save run")
    kill()
    start([])
    expect pieter.send(Server.runs.list()).size == 1
  })
}

test "the list says which runs are packing now, and which are over" with scenarios, test_tabs {
  play(() => {
    Packhouse { pieter, cartons, .. } = packhouse()
    for (starts, ends) in [("06:00", "12:00"), ("12:00", "17:00"), ("18:00", "20:00")] {
      pack(pieter, cartons, 1, starts, ends)
    }

    wait(1h)
    expect pieter.open_tab("/runs").texts(css("main .badge")) == ["Over", "Packing now"]
  })
}

test "after midnight, a night run can be given an end before midnight" with scenarios, test_tabs {
  play(() => {
    Packhouse { pieter, cartons, bagging, .. } = packhouse()
    pack(pieter, cartons, 1, "18:00", "04:00")
    wait(13h + 10m, jumps: 1)
    tab = pieter.open_tab("/runs")
    tab.click("Edit Cartons on Mon 1 Mar, 18:00")
    tab.type("Ends", "23:50")
    tab.click("Save run")
    expect tab.texts(css(".form-error, #notices")) == [] and tab.count(css("dialog")) == 0
    week = pieter.send(Server.calendar.week(march_date(1), ""))
    expect week.lanes[0].runs.map(run => clock.span_text(run.span)) == ["Mon 1 Mar, 18:00–23:50"]
    expect pack(pieter, bagging, 1, "18:00", "23:50") fails e
      and e.message == "That run would already be over. Check its date."
  })
}

type HalfHours = Int where 0 <= it <= 47

// Half hours often meet each other, and midnight.
test "a run that has begun takes any earlier end for just as long as it's listed" (
  starts: HalfHours,
  kept: HalfHours,
  cut: HalfHours,
  later: HalfHours,
  is_next_day: Bool,
) with scenarios {
  play(() => {
    Packhouse { pieter, cartons, .. } = packhouse()
    from = clock.march(2, "00:00") + 30 * starts
    ends = from + 30 * (1 + kept % 47)
    planned = min(ends + 30 * (1 + cut), from + clock.minutes_a_day)
    pack(pieter, cartons, 2, clock.time_text(from), clock.time_text(planned))
    [run] = pieter.send(Server.runs.list()) else never
    now = from + 30 * later + if is_next_day { clock.minutes_a_day } else { 0 }
    wait(1m * (now - clock.march(1, "11:00")), jumps: 1)

    is_listed = pieter.send(Server.runs.list()) == [run]
    early = Edit.of(run.details, RunDetails { ..run.details, ends: clock.time_of(ends) })
    expect (pieter.post_call(Server.runs.update(run.id, early)).status() == 200) == is_listed
    saved = pieter.send(Server.calendar.week(march_date(1), "")).lanes[0].runs[0].span
    expect saved == Span { from, to: if is_listed { ends } else { planned } }
  })
}
