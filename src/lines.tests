import test_tabs { css }
import server/scenarios
import ./main { play }
import ./people { developer, supervisor, viewer }

test "a developer adds lines, each with a name of its own" with scenarios, test_tabs {
  play(() => {
    tab = developer().open_tab("/")
    for name in ["Line 1", "Bagging", "line 1"] {
      tab.type("New line", name)
      tab.click("Add line")
    }

    expect tab.is_visible("There's already a line with that name.")
    expect tab.texts(css(".lines strong")) == ["Line 1", "Bagging"]
  })
}

test "supervisors and viewers can't add a line" with scenarios {
  play(() => {
    for person in [supervisor(), viewer()] {
      expect person.send(Server.lines.add("Line 9")) fails e and e.kind is :forbidden
    }
  })
}
