import test_tabs { css }
import server/scenarios { checkpoint, wait }
import ../share/clock { march }
import ./helpers { developer, mailed, manager }
import ./main { play }
import ./lines

test "the manager loads the sample at any hour, and one of its changes is flagged"
    with scenarios, test_tabs {
  play(() => {
    wait(each(0h, 12h + 58m, 13h))
    tab = manager().open_tab("/")
    tab.click("Load a sample packhouse")
    expect tab.texts(css(".attention strong")) == ["New EU carton label layout"]
    tab.visit("/changes")
    expect tab.texts(css(".change-status")) == ["Flagged", "Booked", "Booked", "Needs a gap"]
    tab.visit("/runs")
    expect tab.texts(css(".pattern h3")) == ["Valencias for Rotterdam"]
    expect manager().send(Server.runs.list()).count(run => run.source is :shift(_)) == 10
  })
}

test "nobody else can load the sample, and it never mixes with real data"
    with scenarios, test_tabs {
  play(() => {
    thandi = developer()
    expect not thandi.open_tab("/").is_visible("Load a sample packhouse")
    expect thandi.send(Server.sample.load()) fails e and e.kind is :forbidden
    _ = thandi.send(Server.lines.add("Line 1"))
    expect manager().send(Server.sample.load()) fails e and e.message.contains("empty packhouse")
  })
}

test "README.md's example books a gap, and a run flags that booking" with scenarios, test_tabs {
  play(() => {
    wait(each(0h, 12h + 58m))
    office = manager().open_tab("/")
    office.click("Load a sample packhouse")
    desk = developer().open_tab("/changes")
    desk.click("Move the pallet database to the new server")
    desk.click(css(".gaps li:nth-child(2) button"))
    (date, starts) = (desk.value("Date"), desk.value("Start at"))
    desk.click("Book it")
    expect desk.texts(css(".change-status")) == ["Booked"]

    since = checkpoint()
    office.click("Runs")
    office.click("Add run")
    office.type("Packing line", "Bagging")
    office.type("Fruit or order", "Navels")
    office.type("Date", date)
    office.type("Starts", starts)
    office.type("Ends", clock.time_text(march(1, starts) + 60))
    expect office.has_text(css(".landing"), "This lands on “Move the pallet database")
    office.click("Save run")
    wait(1m)
    expect desk.texts(css(".change-status")) == ["Flagged"] and desk.count(css(".clash")) == 1
    expect desk.is_visible("Move it to another time") and mailed(since) == ["Thandi"]
  })
}
