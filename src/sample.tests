import test_tabs { css }
import server/scenarios { wait }
import ./helpers { developer, manager }
import ./main { play }
import ./lines

test "the manager loads the sample at any hour, and one of its changes is flagged"
    with scenarios, test_tabs {
  play(() => {
    wait(each(0h, 12h + 58m, 13h))
    tab = manager().open_tab("/")
    tab.click("Load a sample packhouse")
    expect tab.texts(css(".attention strong")) == ["New EU carton label layout"]
    tab.visit("/changes")
    expect tab.texts(css(".change-status")) == ["Flagged", "Booked", "Booked", "Needs a gap"]
    tab.visit("/runs")
    expect tab.texts(css(".pattern h3")) == ["Valencias for Rotterdam"]
    expect manager().send(Server.runs.list()).count(run => run.source is :shift(_)) == 10
  })
}

test "nobody else can load the sample, and it never mixes with real data"
    with scenarios, test_tabs {
  play(() => {
    thandi = developer()
    expect not thandi.open_tab("/").is_visible("Load a sample packhouse")
    expect thandi.send(Server.sample.load()) fails e and e.kind is :forbidden
    _ = thandi.send(Server.lines.add("Line 1"))
    expect manager().send(Server.sample.load()) fails e and e.message.contains("empty packhouse")
  })
}
