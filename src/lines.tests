import test_tabs { css }
import server/scenarios
import ./helpers { developer, supervisor, viewer }
import ./main { play }

test "a developer adds lines, each with a name of its own" with scenarios, test_tabs {
  play(() => {
    tab = developer().open_tab("/systems")
    for name in ["Line 1", "Bagging", "line 1"] {
      tab.type("New line", name)
      tab.click("Add line")
    }

    expect tab.is_visible("There's already a line with that name.")
    expect tab.texts(css(".lines strong")) == ["Line 1", "Bagging"]
  })
}

test "supervisors and viewers can't add a line" with scenarios {
  play(() => {
    for person in [supervisor(), viewer()] {
      expect person.send(Server.lines.add("Line 9")) fails e and e.kind is :forbidden
    }
  })
}

test "a line can't take another's name, or be removed from a screen that's behind" with scenarios {
  play(() => {
    thandi = developer()
    for name in ["Line 1", "Spare"] { _ = thandi.send(Server.lines.add(name)) }
    spare = copy thandi.send(Server.lines.list())[1]
    expect thandi.send(Server.lines.rename(spare.id, Edit.of(spare.name, "LINE 1"))) fails e
      and e.message.contains("already a line")
    _ = thandi.send(Server.lines.rename(spare.id, Edit.of(spare.name, "SPARE")))
    expect thandi.send(Server.lines.remove(Seen.of(spare))) fails e
      and e.code == "changed_elsewhere"
  })
}

test "a line can be renamed and removed" with scenarios, test_tabs {
  play(() => {
    thandi = developer()
    _ = thandi.send(Server.lines.add("Lnie 1"))
    tab = thandi.open_tab("/systems")
    tab.click("Rename Lnie 1")
    tab.type("Name", "Line 1")
    tab.click("Save")
    tab.click("Remove Line 1")
    tab.click("Remove")
    expect tab.count(css(".lines li")) == 0
  })
}
