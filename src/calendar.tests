import test_tabs { BrowserTab, css, role }
import server/scenarios { wait }
import ../share/clock { march }
import ./helpers {
  Packhouse, begin, book_at, booked_for_noon, describe, pack, packhouse, seen_now,
  undoing_until_half_past,
}
import ./main { play }
import ./work

test "the calendar draws runs and quiet hours, for all systems or for one"
    with scenarios, test_tabs {
  play(() => {
    Packhouse { thandi, pieter, cartons, bagging, labels, .. } = packhouse()
    pack(pieter, cartons, 1, "06:00", "15:00")
    pack(pieter, bagging, 1, "18:00", "03:00")
    book_at(thandi, describe(thandi, [labels]), march(1, "15:00"))

    tab = pieter.open_tab("/")
    expect tab.texts(css(".bar.packing"))
      == ["Lemons 06:00–15:00", "Lemons 18:00–03:00", "Lemons 18:00–03:00"]
    expect tab.texts(css(".bar.quiet")) == ["3 h"] + List<Text>.filled(6, "Open-ended")
    expect tab.texts(css(".caption")) == ["Upgrade 15:00–16:00"]
    expect drawn_hours(tab, "[aria-label='Tue 2 Mar'] .packing") == "00:00–03:00"
    expect drawn_hours(tab, ".today .quiet") == "15:00–18:00"
    expect drawn_hours(tab, ".bar.install") == "15:00–15:40"
    expect drawn_hours(tab, ".bar.undo") == "15:00–16:00"

    tab.type("Quiet hours for", "Grading")
    expect tab.texts(css(".lane-name")) == ["Cartons"]
      and tab.texts(css(".today .quiet")) == ["Open-ended"]
    tab.click("Earlier week")
    expect tab.is_visible("Mon 22 Feb – Sun 28 Feb") and tab.count(css(".bar")) == 0
    tab.click("Today")
    tab.click("Later week")
    expect tab.is_visible("Mon 8 Mar – Sun 14 Mar")
  })
}

test "a quiet night has its whole length on both days, even at the week's edge"
    with scenarios, test_tabs {
  play(() => {
    Packhouse { pieter, cartons, bagging, .. } = packhouse()
    for day in [1, 2, 7, 8] { pack(pieter, cartons, day, "06:00", "17:00") }
    pack(pieter, bagging, 8, "05:00", "18:00")  // This starts first, though it ends later.

    tab = pieter.open_tab("/")
    expect tab.texts(css(".bar.quiet"))
      == ["13 h", "13 h"] + List<Text>.filled(6, "109 h") + ["12 h"]
    tab.click("Later week")
    expect tab.texts(css("[aria-label='Mon 8 Mar'] .quiet")) == ["12 h", "Open-ended"]
    tab.type("Quiet hours for", "Grading")
    expect tab.texts(css("[aria-label='Mon 8 Mar'] .quiet")) == ["13 h", "Open-ended"]
  })
}

test "a keyboard or a finger reveals any block's full times" with scenarios, test_tabs {
  play(() => {
    Packhouse { thandi, pieter, cartons, bagging, grading, .. } = packhouse()
    for day in [1, 2] { pack(pieter, cartons, day, "06:00", "17:00") }
    pack(pieter, bagging, 2, "23:30", "04:00")
    book_at(thandi, describe(thandi, [grading]), march(1, "23:30"))
    quiet = "Quiet for 13 h: Mon 1 Mar, 17:00 to Tue 2 Mar, 06:00"
    change = "Upgrade: Mon 1 Mar, 23:30 to Tue 2 Mar, 00:30"

    tab = pieter.open_tab("/")
    tab.focus("Quiet hours for")
    for times in [quiet, "Lemons on Cartons: Mon 1 Mar, 06:00–17:00", change] {
      tab.press("tab")
      wait(1s)
      expect tab.texts(css("[role=tooltip]")) == [times]
    }

    tab.resize(390, 800)
    tab.tap(css(".today .quiet button"))
    expect tab.texts(css(".times")) == [quiet]
    tab.tap(css("[aria-label='Wed 3 Mar'] .packing button"))
    expect tab.texts(css(".times")) == ["Lemons on Bagging: Tue 2 Mar, 23:30 to Wed 3 Mar, 04:00"]
    tab.tap(css(".today .change"))
    expect tab.is_visible("Mon 1 Mar, 23:30 to Tue 2 Mar, 00:30")
  })
}

test "a change that's undone early is drawn only in the time that it holds"
    with scenarios, test_tabs {
  play(() => {
    tab = undoing_until_half_past().0.pieter.open_tab("/")
    expect drawn_hours(tab, ".bar.undo") == "12:00–12:30"
    expect drawn_hours(tab, ".bar.install") == "12:00–12:10"
  })
}

// Works out the hours that a bar stands for, from its position and width.
fn drawn_hours(tab: BrowserTab, selector: Str) -> Text {
  style = tab.attribute(css(selector), "style") else panic("a bar has a style")
  percents = style.split(';')
    .list()
    .filter_map(part => (try part.cut(':').1).replace("%", "").trim().to_float())
  [left, width] = percents.map(percent => (percent * 14.4).round().to_int() else never) else never
  from = march(1, "00:00") + left
  clock.hours_text(Span { from, to: from + width })
}

test "a change comes to the top while it's under way or flagged, and not once it has ended"
    with scenarios, test_tabs {
  play(() => {
    (Packhouse { thandi, pieter, cartons, .. }, id) = booked_for_noon()
    wait(1h)
    tab = pieter.open_tab("/")
    expect tab.count(css(".attention a")) == 0
    begin(thandi, id)
    wait(3s)
    expect tab.texts(css(".attention .muted")) == ["Thandi is working on Grading."]
    pack(pieter, cartons, 1, "12:30", "17:00")
    wait(3m)
    expect tab.texts(css(".attention .badge")) == ["Installing, flagged"]
    expect tab.texts(css(".attention .muted")) == ["Cartons is packing on Mon 1 Mar, 12:30–17:00."]
    thandi.send(Server.work.finish(seen_now(thandi, id)))
    wait(3s)
    expect tab.count(css(".attention a")) == 0
      and tab.texts(css(".caption")) == ["Upgrade 12:00–12:03"]
  })
}
