import test_tabs { css }
import server/scenarios { TestClient, wait }
import ./helpers {
  Packhouse, add_system, developer, look_up_system, manager, pack, packhouse, set_lines,
}
import ./main { play }
import ./history
import ./lines

test "a developer lists a system, edits its lines, and removes it" with scenarios, test_tabs {
  play(() => {
    tab = packhouse().thandi.open_tab("/systems")
    tab.click("Add system")
    tab.type("Name", "Scales")
    tab.click("Bagging")
    tab.click("Save")
    expect tab.texts(css(".lines small")) == ["Labels, Grading", "Labels, Scales"]

    tab.click("Edit Scales")
    tab.click("Bagging")
    tab.click("Cartons")
    tab.click("Save")
    expect tab.texts(css(".lines small")) == ["Labels, Grading, Scales", "Labels"]
    expect tab.texts(css(".card .badge")) == ["Cartons", "Bagging", "Cartons", "Cartons"]

    tab.click("Remove Scales")
    tab.click("Remove")
    expect tab.texts(css("h3")) == ["Labels", "Grading"]
  })
}

test "a line that's sent twice is kept once" with scenarios {
  play(() => {
    Packhouse { thandi, cartons, bagging, .. } = packhouse()
    _ = add_system(thandi, "Scales", [cartons, bagging, cartons])
    expect thandi.send(Server.history.list(none)).entries[0].did
      == "added Scales (for Cartons, Bagging)"
  })
}

test "a supervisor sees the systems, with nothing to edit them by" with scenarios, test_tabs {
  play(() => {
    tab = packhouse().pieter.open_tab("/systems")
    expect tab.texts(css("h3")) == ["Labels", "Grading"] and tab.count(css("main button")) == 0
  })
}

test "a system has a name of its own, and only lines that exist" with scenarios {
  play(() => {
    Packhouse { thandi, .. } = packhouse()
    expect add_system(thandi, "LABELS", []) fails e and e.message.contains("already a system")
    expect add_system(thandi, "Scales", ["gone"]) fails e and e.message.contains("been removed")
    cartons = Seen.of(thandi.send(Server.lines.list())[0])
    expect thandi.send(Server.lines.remove(cartons)) fails e
      and e.message.contains("still relies on Labels")
  })
}

test "a name that differs only in what the page doesn't show is taken" with scenarios {
  play(() => {
    thandi = developer()
    _ = thandi.send(Server.lines.add("Line 1"))
    _ = add_system(thandi, "Line 1", [])
    for twin in ["Line  1", "Line\t1", "Line\u{a0}1", "Li\u{ad}ne 1", "\u{200b} Line 1"] {
      expect thandi.send(Server.lines.add(twin)) fails e and e.message.contains("already a line")
      expect add_system(thandi, twin, []) fails e and e.message.contains("already a system")
    }

    for other in ["Line1", "Line 11", "Líne 1"] { _ = thandi.send(Server.lines.add(other)) }
  })
}

test "a system can't take another's name, or be removed from a screen that's behind"
    with scenarios {
  play(() => {
    thandi = packhouse().thandi
    grading = copy thandi.send(Server.systems.list())[1]
    expect rename(thandi, grading, "labels") fails e and e.message.contains("already a system")
    rename(thandi, grading, "Sizing")
    expect thandi.send(Server.systems.remove(Seen.of(grading))) fails e
      and e.code == "changed_elsewhere"
  })
}

fn rename(person: TestClient, system: ListedSystem, name: Str) {
  renamed = SystemDetails { ..system.details, name }
  _ = person.send(Server.systems.update(system.id, Edit.of(system.details, renamed)))
}

// ## Busy lines

type WayRound = take_off | rename_line | rename_system | remove_system

// Each of these would let a change to Grading go ahead while Cartons is packing.
fn WayRound.try_as(self, person: TestClient, house: Packhouse) {
  match self {
    :take_off => set_lines(person, house.grading, [])
    :rename_line => _ = person.send(Server.lines.rename(house.cartons, Edit.of("Cartons", "Spare")))
    :rename_system => rename(person, look_up_system(person, house.grading), "Sizing")
    :remove_system =>
      person.send(Server.systems.remove(Seen.of(look_up_system(person, house.grading))))
  }
}

fn all_saved(person: TestClient) -> (List<ListedSystem>, List<lines.ListedLine>, Int) {
  entries = person.send(Server.history.list(none)).entries
  (person.send(Server.systems.list()), person.send(Server.lines.list()), entries.size)
}

test "only a manager can take a busy line off a system, rename it, or rename or remove its system"
    with scenarios {
  play(() => {
    (house, way) =
      (packhouse(), each(WayRound.take_off, :rename_line, :rename_system, :remove_system))
    pack(house.pieter, house.cartons, 1, "10:30", "16:00")
    saved = all_saved(house.thandi)
    expect way.try_as(house.thandi, house) fails e
      and e.kind is :forbidden
      and e.message.starts_with("Cartons has a run that hasn't ended, so only a manager can")
    expect all_saved(house.thandi) == saved
    way.try_as(manager(), house)
    expect all_saved(house.thandi) != saved
  })
}

test "a developer can still edit what leaves a busy line protected" with scenarios {
  play(() => {
    Packhouse { thandi, pieter, cartons, bagging, labels, grading } = packhouse()
    reports = add_system(thandi, "Reports", [])
    pack(pieter, cartons, 1, "10:30", "16:00")
    expect set_lines(thandi, labels, []) fails e and e.message.starts_with("Cartons has a run")
    expect look_up_system(thandi, labels).details.line_ids == [cartons, bagging]

    set_lines(thandi, labels, [copy cartons])
    _ = thandi.send(Server.lines.rename(bagging, Edit.of("Bagging", "Nets")))
    _ = thandi.send(Server.lines.rename(cartons, Edit.of("Cartons", "Cartons")))
    set_lines(thandi, reports, [cartons])
    details = look_up_system(thandi, grading).details
    reworded = SystemDetails { ..details, purpose: "Sorts fruit by size." }
    expect thandi.send(Server.systems.update(grading, Edit.of(details, reworded))) == reworded
    weighers = add_system(thandi, "Weighers", [bagging])
    rename(thandi, look_up_system(thandi, weighers), "Scales")
    thandi.send(Server.systems.remove(Seen.of(look_up_system(thandi, weighers))))
  })
}

test "a line is busy until the minute that its last run ends" with scenarios {
  play(() => {
    Packhouse { thandi, pieter, cartons, grading, .. } = packhouse()
    pack(pieter, cartons, 1, "10:30", "16:00")
    has_later_run = each(false, true)
    if has_later_run { pack(pieter, cartons, 31, "10:30", "16:00") }
    wait(4h + 59m)
    expect set_lines(thandi, grading, []) fails e and e.kind is :forbidden
    wait(1m)
    expect (set_lines(thandi, grading, []) fails e and e.kind is :forbidden) == has_later_run
    expect look_up_system(thandi, grading).details.line_ids.is_empty() != has_later_run
  })
}

test "the page tells a developer that it takes a manager" with scenarios, test_tabs {
  play(() => {
    Packhouse { thandi, pieter, cartons, .. } = packhouse()
    pack(pieter, cartons, 1, "10:30", "16:00")
    tab = thandi.open_tab("/systems")
    refusal = "Cartons has a run that hasn't ended, so only a manager can"
    tab.click("Edit Grading")
    tab.click("Cartons")
    tab.click("Save")
    expect tab.is_visible("{refusal} take it off Grading.")
    tab.click("Cartons")
    tab.type("Name", "Sizing")
    tab.click("Save")
    expect tab.is_visible("{refusal} rename Grading.")
    tab.click("Cancel")
    tab.click("Rename Cartons")
    tab.type("Name", "Spare")
    tab.click("Save")
    expect tab.is_visible("{refusal} rename it.")
    tab.click("Cancel")
    tab.click("Remove Grading")
    tab.click("Remove")
    expect tab.screen().contains("{refusal} remove Grading.")
    expect tab.texts(css(".lines small")) == ["Labels, Grading", "Labels"]
  })
}
