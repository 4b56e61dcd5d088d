import test_tabs { css }
import server/scenarios { TestClient }
import ./main { play }
import ./people { developer, supervisor }
import ./lines

// Two people, and the ids of two lines and two systems.
pub data Packhouse {
  thandi: TestClient,
  pieter: TestClient,
  cartons: Text,
  bagging: Text,
  labels: Text,
  grading: Text,
}

// Thandi is a developer and Pieter a supervisor. Both lines rely on Labels, but only Cartons relies
// on Grading.
pub fn packhouse() -> Packhouse {
  thandi = developer()
  cartons = thandi.send(Server.lines.add("Cartons"))
  bagging = thandi.send(Server.lines.add("Bagging"))
  labels = add_system(thandi, "Labels", [copy cartons, copy bagging])
  grading = add_system(thandi, "Grading", [copy cartons])
  Packhouse { thandi, pieter: supervisor(), cartons, bagging, labels, grading }
}

pub fn add_system(person: TestClient, name: Str, line_ids: List<Text>) -> Text {
  person.send(Server.systems.add(SystemDetails { name, purpose: "", line_ids }))
}

test "a developer lists a system, edits its lines, and removes it" with scenarios, test_tabs {
  play(() => {
    tab = packhouse().thandi.open_tab("/systems")
    tab.click("Add system")
    tab.type("Name", "Scales")
    tab.click("Bagging")
    tab.click("Save")
    expect tab.texts(css(".lines small")) == ["Labels, Grading", "Labels, Scales"]

    tab.click("Edit Scales")
    tab.click("Bagging")
    tab.click("Cartons")
    tab.click("Save")
    expect tab.texts(css(".lines small")) == ["Labels, Grading, Scales", "Labels"]
    expect tab.texts(css(".card .badge")) == ["Cartons", "Bagging", "Cartons", "Cartons"]

    tab.click("Remove Scales")
    tab.click("Remove")
    expect tab.texts(css("h3")) == ["Labels", "Grading"]
  })
}

test "a supervisor sees the systems, with nothing to edit them by" with scenarios, test_tabs {
  play(() => {
    tab = packhouse().pieter.open_tab("/systems")
    expect tab.texts(css("h3")) == ["Labels", "Grading"] and tab.count(css("main button")) == 0
  })
}

test "a system has a name of its own, and only lines that exist" with scenarios {
  play(() => {
    Packhouse { thandi, .. } = packhouse()
    expect add_system(thandi, "LABELS", []) fails e and e.message.contains("already a system")
    expect add_system(thandi, "Scales", ["gone"]) fails e and e.message.contains("been removed")
    cartons = Seen.of(thandi.send(Server.lines.list())[0])
    expect thandi.send(Server.lines.remove(cartons)) fails e
      and e.message.contains("still relies on Labels")
  })
}

test "a name that differs only in what the page doesn't show is taken" with scenarios {
  play(() => {
    thandi = developer()
    _ = thandi.send(Server.lines.add("Line 1"))
    _ = add_system(thandi, "Line 1", [])
    for twin in ["Line  1", "Line\t1", "Line\u{a0}1", "Li\u{ad}ne 1", "\u{200b} Line 1"] {
      expect thandi.send(Server.lines.add(twin)) fails e and e.message.contains("already a line")
      expect add_system(thandi, twin, []) fails e and e.message.contains("already a system")
    }

    for other in ["Line1", "Line 11", "Líne 1"] { _ = thandi.send(Server.lines.add(other)) }
  })
}

test "a system can't take another's name, or be removed from a screen that's behind"
    with scenarios {
  play(() => {
    thandi = packhouse().thandi
    grading = copy thandi.send(Server.systems.list())[1]
    expect rename(thandi, grading, "labels") fails e and e.message.contains("already a system")
    rename(thandi, grading, "Sizing")
    expect thandi.send(Server.systems.remove(Seen.of(grading))) fails e
      and e.code == "changed_elsewhere"
  })
}

fn rename(person: TestClient, system: ListedSystem, name: Str) {
  renamed = SystemDetails { ..system.details, name }
  _ = person.send(Server.systems.update(system.id, Edit.of(system.details, renamed)))
}
