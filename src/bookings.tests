import calls { Edit }
import tasks
import test_tabs { css }
import server/scenarios { TestClient, wait }
import ../share/clock { Weekday, march, march_date, o_clock }
import ./changes
import ./helpers {
  Packhouse, book_at, days_on, describe, developer, look_up, pack, packhouse, seen_now, take_step,
}
import ./main { play }
import ./state { Pattern }

fn offered(person: TestClient, id: Str) -> List<Text> {
  person.send(Server.bookings.gaps(id)).map(gap => clock.span_text(gap.span))
}

test "a gap fits installing and undoing, between the runs of the lines that matter" with scenarios {
  play(() => {
    Packhouse { thandi, pieter, cartons, bagging, labels, grading } = packhouse()
    pack(pieter, cartons, 1, "06:00", "12:00")
    pack(pieter, cartons, 1, "13:00", "17:00")  // The hour before this fits exactly.

    // There's time to install before this, but not to undo.
    pack(pieter, cartons, 1, "17:59", "02:00")
    pack(pieter, bagging, 1, "12:30", "04:00")

    to_grading = describe(thandi, [copy grading])
    expect offered(thandi, to_grading)
      == ["Mon 1 Mar, 12:00–13:00", "Tue 2 Mar, 02:00 to Mon 15 Mar, 11:05"]
    expect thandi.send(Server.bookings.gaps(to_grading)).map(gap => gap.is_unplanned)
      == [false, true]
    expect offered(thandi, describe(thandi, [grading, labels]))
      == ["Tue 2 Mar, 04:00 to Mon 15 Mar, 11:05"]
  })
}

test "a booking is refused if even its last minute of undoing meets a run" with scenarios {
  play(() => {
    Packhouse { thandi, pieter, cartons, grading, .. } = packhouse()
    id = describe(thandi, [grading])
    pack(pieter, cartons, 2, "06:00", "17:00")
    for start in [march(2, "05:01"), march(2, "16:59")] {
      expect book_at(thandi, id, start) fails e
        and e.message == "Cartons is packing on Tue 2 Mar, 06:00–17:00. Choose another time."
    }

    expect book_at(thandi, id, march(1, "10:59")) fails e and e.message.contains("has passed")
    expect book_at(thandi, id, march(16, "10:00")) fails e and e.message.contains("14 days away")
    expect book_at(pieter, id, march(2, "05:00")) fails e and e.kind is :forbidden
    book_at(thandi, id, march(2, "05:00"))
    book_at(thandi, id, march(2, "17:00"))
  })
}

test "a booking holds its own systems until it's given up or cancelled" with scenarios {
  play(() => {
    Packhouse { thandi, labels, grading, .. } = packhouse()
    (first, second) = (describe(thandi, [copy grading]), describe(thandi, [grading, copy labels]))
    book_at(thandi, first, march(1, "11:05"))
    all_free: [Text] = ["Mon 1 Mar, 11:05 to Mon 15 Mar, 11:05"]
    expect offered(thandi, second) == ["Mon 1 Mar, 12:05 to Mon 15 Mar, 11:05"]
    expect offered(thandi, first) == all_free
      and offered(thandi, describe(thandi, [labels])) == all_free

    seen = seen_now(thandi, first)
    thandi.send(
      if each(true, false) { Server.bookings.give_up(seen) } else { Server.bookings.cancel(seen) }
    )
    expect offered(thandi, second) == all_free
    expect thandi.send(Server.bookings.book(seen, march(2, "09:00"))) fails e
      and e.code == "changed_elsewhere"
  })
}

test "of three developers who book one system at once, one gets it" with scenarios {
  play(() => {
    grading = packhouse().grading
    people = ["Ann", "Bo", "Cy"].map(name => developer(name))
    seen = people.map(person => seen_now(person, describe(person, [copy grading])))
    simulate(only: [], () => {
      replies = tasks.map_index(
        3,
        i => people[i].post_call(Server.bookings.book(seen[i], march(2, "09:00") + i)),
      )
      expect replies.count(reply => reply.status() == 200) == 1
      expect replies.count(reply => reply.contains("same systems")) == 2
    })
  })
}

test "a booked change can only be edited in ways that still fit" with scenarios {
  play(() => {
    Packhouse { thandi, pieter, cartons, bagging, labels, grading } = packhouse()
    pack(pieter, cartons, 2, "06:00", "17:00")
    pack(pieter, bagging, 2, "04:00", "17:00")
    id = describe(thandi, [grading])
    book_at(thandi, id, march(2, "05:00"))
    plan = look_up(thandi, id).plan
    for edited in [
      Plan { ..plan, undo_minutes: 21 },
      Plan { ..plan, install_minutes: 41 },
      Plan { ..plan, system_ids: [labels] },
    ] {
      expect thandi.send(Server.changes.update(id, Edit.of(plan, edited))) fails e
        and e.message.contains("wouldn't fit its booking")
    }

    _ = thandi.send(Server.changes.update(id, Edit.of(plan, Plan { ..plan, undo_minutes: 10 })))
    expect look_up(thandi, id).stage == :booked(march(2, "05:00"))
  })
}

// ## Through the page

test "a developer describes a change, books a time in a gap, and edits it"
    with scenarios, test_tabs {
  play(() => {
    Packhouse { thandi, pieter, cartons, .. } = packhouse()
    pack(pieter, cartons, 1, "06:00", "17:00")
    pack(pieter, cartons, 1, "19:30", "23:00")
    tab = thandi.open_tab("/changes")
    tab.click("Plan a change")
    tab.type("What's changing", "New cameras")
    tab.type("Minutes to install", "45")
    tab.type("Minutes to undo", "30")
    expect tab.is_visible("It needs a gap of 1 h 15 min.")
    tab.click("Find gaps")
    expect tab.is_visible("Choose from 1 to 100 systems.")
    tab.type("Systems it touches", "grad")
    tab.click("Grading")
    tab.click("Find gaps")
    expect tab.texts(css(".facts dd"))
      == ["45 min to install, 30 min to undo", "Grading", "Cartons"]
    expect tab.texts(css(".gaps strong"))
      == ["Mon 1 Mar, 17:00–19:30", "Mon 1 Mar, 23:00 to Mon 15 Mar, 11:05"]
    expect tab.texts(css(".gaps small"))
      == ["1 h 15 min to spare", "322 h 50 min to spare · Not every line is planned this far"]

    tab.click("Book Mon 1 Mar, 17:00")
    tab.type("Start at", "18:16")
    expect tab.is_disabled("Book it") and tab.has_text(css("dialog"), "and Mon 1 Mar, 18:15.")
    tab.type("Start at", "18:00")
    expect tab.texts(css("dialog li"))
      == ["Installed by 18:45", "Undone by 19:15 if need be", "15 min to spare"]
    tab.click("Book it")
    tab.click("Edit")
    tab.type("Minutes to undo", "35")
    tab.click("Save")
    tab.click("Changes")
    expect tab.texts(css(".when")) == ["Mon 1 Mar, 18:00–19:20"]
    expect tab.texts(css(".change-status")) == ["Booked"]
  })
}

test "a gap that a run takes while it's being chosen isn't booked" with scenarios, test_tabs {
  play(() => {
    Packhouse { thandi, pieter, cartons, grading, .. } = packhouse()
    tab = thandi.open_tab("/changes/{describe(thandi, [grading])}")
    tab.click("Book Mon 1 Mar, 11:05")
    pack(pieter, cartons, 1, "12:00", "17:00")
    wait(3s)
    tab.click("Book it")
    expect tab.is_visible("Cartons is packing on Mon 1 Mar, 12:00–17:00. Choose another time.")

    tab.click("Cancel")
    tab.click("Cancel change")
    tab.click("Cancel it")
    tab.click("Changes")
    expect tab.is_visible("No changes are planned.")
    tab.click("Recently ended")
    expect tab.texts(css(".change-status")) == ["Cancelled"]
  })
}

test "each gap is drawn to scale, with a warning once one line's plan runs out"
    with scenarios, test_tabs {
  play(() => {
    Packhouse { thandi, pieter, cartons, bagging, labels, .. } = packhouse()
    for day in 1..=7 { pack(pieter, cartons, day, "06:00", "04:20") }
    pack(pieter, bagging, 6, "06:00", "17:00")
    tab = thandi.open_tab("/changes/{describe(thandi, [labels])}")
    expect tab.count(css(".gaps li")) == 5 and tab.count(css(".gaps .warning")) == 0
    expect tab.attribute(css(".gaps li:first-child .undo"), "style") == "width: 20%;"
    expect tab.attribute(css(".gaps li:first-child .install"), "style")
      == "margin-inline-start: 0%; width: 40%;"
    tab.click("Show all 7 gaps")
    expect tab.count(css(".gaps li")) == 7 and tab.count(css(".gaps .warning")) == 2
  })
}

test "a change that's a minute too long is offered no gap, until it's cut to fit"
    with scenarios, test_tabs {
  play(() => {
    Packhouse { thandi, pieter, cartons, grading, .. } = packhouse()
    all_hours = Pattern {
      ..days_on([cartons]),
      ends: o_clock("05:01"),
      weekdays: Weekday.all.list(),
      last: march_date(31),
    }

    _ = take_step(pieter, :enter(all_hours))
    id = describe(thandi, [grading])
    tab = thandi.open_tab("/changes/{id}")
    expect offered(thandi, id).is_empty()
    expect tab.texts(css(".change-main .empty"))[0].starts_with("No gap is long enough.")

    tab.click("Edit")
    tab.type("Minutes to undo", "19")
    tab.click("Save")
    tab.click("Show all 14 gaps")
    expect tab.count(css(".gaps li")) == 14
    expect tab.texts(css(".gaps strong"))[0] == "Tue 2 Mar, 05:01–06:00"
    expect tab.texts(css(".gaps small"))[0] == "No time to spare"
  })
}
