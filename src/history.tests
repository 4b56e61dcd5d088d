import calls { Edit, Seen }
import test_tabs { css }
import server/scenarios { wait }
import ../share/plans { Plan }
import ./changes
import ./helpers {
  Command, Packhouse, booked_for_noon, deeds, edit_plan, lemons, look_up, look_up_system, manager,
  move_run, pack, packhouse, remove_run, run_on, seen_now,
}
import ./main { play }
import ./lines
import ./runs
import ./systems { SystemDetails }
import ./sample

test "the history says who did what, and a change shows its own part" with scenarios, test_tabs {
  play(() => {
    (Packhouse { thandi, pieter, cartons, grading, .. }, id) = booked_for_noon()
    pack(pieter, cartons, 2, "06:00", "17:00")
    remove_run(pieter, pieter.send(Server.runs.list())[0])
    details = copy thandi.send(Server.systems.list())[1].details
    _ = thandi.send(Server.systems.update(grading, Edit.of(details, SystemDetails {
      ..details,
      line_ids: [],
    })))

    tab = pieter.open_tab("/history")
    expect tab.texts(css(".history p"))[..3] == [
      "Thandi changed Grading (for Cartons) to Grading (for no line)",
      "Pieter removed Lemons on Cartons (Tue 2 Mar, 06:00–17:00)",
      "Pieter added Lemons on Cartons (Tue 2 Mar, 06:00–17:00)",
    ]
    tab.visit("/changes/{id}")
    expect tab.texts(css(".history p"))
      == ["Thandi booked “Upgrade” for Mon 1 Mar, 12:00–13:00", "Thandi described “Upgrade”"]
  })
}

test "the history words each edit of a line, a system and a run" with scenarios {
  play(() => {
    Packhouse { thandi, pieter, cartons, grading, .. } = packhouse()
    spare = thandi.send(Server.lines.add("Spare"))
    _ = thandi.send(Server.lines.rename(spare, Edit.of("Spare", "Nets")))
    thandi.send(Server.lines.remove(Seen.of(thandi.send(Server.lines.list())[2])))
    details = look_up_system(thandi, grading).details
    reworded = SystemDetails { ..details, purpose: "Sorts fruit by size." }
    _ = thandi.send(Server.systems.update(grading, Edit.of(details, reworded)))
    pack(pieter, cartons, 2, "06:00", "17:00")
    move_run(pieter, run_on(pieter, "Cartons", 2), 2, "06:00", "18:00")

    expect deeds(pieter)[..6].reversed() == [
      "added the line Spare",
      "changed the line Spare to the line Nets",
      "removed the line Nets",
      "edited Grading (for Cartons)",
      "added Lemons on Cartons (Tue 2 Mar, 06:00–17:00)",
      "changed Lemons on Cartons (Tue 2 Mar, 06:00–17:00) to Lemons on Cartons (Tue 2 Mar, 06:00–18:00)",
    ]
  })
}

const endings: List<(List<Command>, List<Text>)> = [
  ([:start, :finish], ["started", "installed"]),
  ([:start, :begin_undoing, :finish], ["started", "began undoing", "undid"]),
  ([:give_up, :cancel], ["gave up the booking for", "cancelled"]),
]

test "the history has each stage of a change, however it ends" with scenarios {
  (commands, words) = endings[each(0..endings.size)]
  play(() => {
    (Packhouse { thandi, .. }, id) = booked_for_noon()
    plan = look_up(thandi, id).plan
    _ = thandi.send(Server.changes.update(id, Edit.of(plan, Plan { ..plan, undo_minutes: 5 })))
    wait(1h)
    for command in commands { thandi.send(command.call(seen_now(thandi, id))) }

    deeds = thandi.send(Server.history.of_change(id)).map(entry => entry.did).reversed()
    expect deeds[2] == "edited “Upgrade”, changing its time to undo from 20 to 5 minutes"
    expect deeds[3..] == words.map(word => "{word} “Upgrade”")
  })
}

test "an edit's entry has the old and the new of whichever systems and minutes it alters"
    with scenarios {
  (has_labels, install, undo) = (each(false, true), each(40, 90), each(20, 1))
  play(() => {
    (Packhouse { thandi, labels, .. }, id) = booked_for_noon()
    edit_plan(thandi, id, plan => {
      if has_labels { plan.system_ids.push(labels) }
      plan = Plan { ..plan, title: "Cameras", install_minutes: install, undo_minutes: undo }
    })

    did = copy thandi.send(Server.history.of_change(id))[0].did
    expect did.starts_with("edited “Cameras”")
    expect did.contains("systems from Grading to Grading, Labels") == has_labels
    expect did.contains("to install from 40 to {install} minutes") == (install != 40)
    expect did.contains("to undo from 20 to {undo} minute") == (undo != 20)
  })
}

test "loading the sample is one entry" with scenarios {
  play(() => {
    admin = manager()
    _ = admin.send(Server.sample.load())
    expect admin.send(Server.history.list(none)).entries.map(entry => entry.did)
      == ["loaded the sample"]
  })
}

test "older entries are on a second page" with scenarios, test_tabs {
  play(() => {
    Packhouse { pieter, cartons, bagging, .. } = packhouse()
    for line in [cartons, bagging] {
      for day in [2, 16] {
        pieter.send(Server.runs.add(lemons(line, day, "06:00", "17:00"), 12))
      }
    }

    tab = pieter.open_tab("/history")
    tab.click("Older")
    expect tab.texts(css(".history p"))
      == ["Thandi added the line Bagging", "Thandi added the line Cartons"]
  })
}
