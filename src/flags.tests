import calls { Edit }
import test_tabs { css }
import server/scenarios
import ../share/clock { march }
import ./helpers {
  Packhouse, book_at, describe, lemons, look_up, pack, packhouse, remove_run,
  undoing_until_half_past,
}
import ./main { play }
import ./runs
import ./systems { SystemDetails }

test "a run is accepted over a booking, which is flagged until the run goes" with scenarios {
  play(() => {
    Packhouse { thandi, pieter, cartons, bagging, grading, .. } = packhouse()
    id = describe(thandi, [grading])
    book_at(thandi, id, march(2, "05:00"))
    pack(pieter, cartons, 2, "06:00", "17:00")
    pack(pieter, bagging, 2, "04:00", "17:00")
    expect look_up(thandi, id).status is :booked

    run = copy pieter.send(Server.runs.list())[1]
    _ = pieter.send(
      Server.runs.update(run.id, Edit.of(run.details, lemons(cartons, 2, "05:59", "17:00")))
    )
    flagged = look_up(thandi, id)
    expect flagged.status is :flagged and flagged.clashes.map(it => it.line) == ["Cartons"]

    remove_run(pieter, pieter.send(Server.runs.list())[1])
    expect look_up(thandi, id).status is :booked
  })
}

test "adding a line to a system flags its changes, and taking it off can't clear that"
    with scenarios {
  play(() => {
    Packhouse { thandi, pieter, cartons, bagging, grading, .. } = packhouse()
    pack(pieter, bagging, 2, "04:00", "17:00")
    id = describe(thandi, [copy grading])
    book_at(thandi, id, march(2, "05:00"))

    one_line = copy thandi.send(Server.systems.list())[1].details
    both_lines = SystemDetails { ..one_line, line_ids: [cartons, bagging] }
    _ = thandi.send(Server.systems.update(grading, Edit.of(one_line, both_lines)))
    expect look_up(thandi, id).status is :flagged
    expect thandi.send(Server.systems.update(grading, Edit.of(both_lines, one_line))) fails e
      and e.message.contains("A run on Bagging overlaps “Upgrade”")

    // Cartons has no run then, so that can come off.
    other_line = SystemDetails { ..one_line, line_ids: [bagging] }
    _ = thandi.send(Server.systems.update(grading, Edit.of(both_lines, other_line)))
    expect look_up(thandi, id).status is :flagged
  })
}

test "a supervisor is warned of a change on a later day of a repeated run"
    with scenarios, test_tabs {
  play(() => {
    Packhouse { thandi, pieter, grading, .. } = packhouse()
    book_at(thandi, describe(thandi, [grading]), march(4, "09:00"))
    tab = pieter.open_tab("/")
    tab.click("Add run")
    tab.type("Packing line", "Cartons")
    tab.type("Days in a row", "2")
    expect tab.count(css(".landing")) == 0
    tab.type("Days in a row", "3")
    expect tab.has_text(css(".landing"), "Thu 4 Mar, 09:00–10:00")
  })
}

test "a supervisor is told whom to call about a change that's being undone"
    with scenarios, test_tabs {
  play(() => {
    tab = undoing_until_half_past().0.pieter.open_tab("/runs")
    tab.click("Add run")
    tab.type("Packing line", "Cartons")
    tab.type("Date", "2027-03-01")
    tab.type("Starts", "12:29")
    expect tab.has_text(css(".landing"), "until 12:30. Your run comes first, but call Thandi now.")
  })
}
