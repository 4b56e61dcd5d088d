// What holds of every kind of step. Each kind has its own tests in shifts.tests or call_offs.tests.
import calls { Edit, Seen }
import tasks
import test_tabs { BrowserTab, css }
import server/scenarios { TestClient, checkpoint, wait }
import ../share/clock { march_date, o_clock }
import ./helpers {
  Packhouse, begin, book_at, booked_for_noon, call_off, days, deeds, describe, enter_days,
  friday_nights, look_up, mailed, manager, move_run, packhouse, planned, put_back, refusal,
  remove_run, run_on, supervisor, take_step, until, viewer,
}
import ./main { play }
import ./runs
import ./state { LinesAndDates, Pattern }

test "a developer and a viewer see a shift, but can't take any step" with scenarios {
  play(() => {
    house = packhouse()
    id = enter_days(house)
    steps: List<Step> = [
      :enter(friday_nights(house)),
      :update(id, until(house, "18:00")),
      :stop(id, march_date(2)),
      call_off([house.cartons], 2),
    ]
    for person in [house.thandi, viewer()] {
      expect person.send(Server.shifts.list()).map(shift => shift.patterns.map(it => it.pattern))
        == [[days(house)]]
      for step in steps {
        expect refusal(person, step).starts_with("Only a supervisor or a manager")
      }
    }
  })
}

test "a step saves nothing if its runs or its shift aren't as previewed" with scenarios {
  meanwhile = each("edit", "removal", "begins", "step")
  play(() => {
    house = packhouse()
    (pieter, id) = (house.pieter, enter_days(house))
    step = Step.update(id, Pattern { ..until(house, "18:00"), first: march_date(2) })
    shown = pieter.send(Server.steps.preview(step))
    match meanwhile {
      "edit" => move_run(manager(), run_on(pieter, "Cartons", 3), 3, "06:00", "20:00")
      "removal" => remove_run(manager(), run_on(pieter, "Bagging", 4))
      "begins" => wait(19h, jumps: 1)
      else => _ = take_step(manager(), :update(id, Pattern { ..days(house), last: march_date(14) }))
    }

    saved = (planned(pieter), deeds(pieter))
    expect pieter.send(Server.steps.save(step, Seen.of(shown.stakes))) fails e
      and e.code == "changed_elsewhere"
    expect (planned(pieter), deeds(pieter)) == saved
  })
}

test "an edit flags a booking and mails its developer once, and a call-off clears that"
    with scenarios {
  play(() => {
    house = packhouse()
    (thandi, pieter, id) = (house.thandi, house.pieter, enter_days(house))
    upgrade = describe(thandi, [house.grading])
    book_at(thandi, upgrade, clock.march(2, "17:00"))
    since = checkpoint()
    expect take_step(pieter, :update(id, until(house, "17:30"))).landings.map(it => it.id)
      == [upgrade]
    expect deeds(pieter)[0].starts_with("flagged")
      and deeds(pieter)[1].ends_with("altering 18 runs")
    _ = take_step(pieter, :update(id, until(house, "18:00")))
    expect look_up(thandi, upgrade).status is :flagged
    wait(1m)
    expect mailed(since) == ["Thandi"]

    _ = take_step(pieter, call_off([house.bagging], 2))
    expect look_up(thandi, upgrade).status is :flagged
    _ = take_step(pieter, call_off([house.cartons], 2))
    expect look_up(thandi, upgrade).status is :booked
  })
}

test "no step is refused over a change that's under way, and its developer is told" with scenarios {
  play(() => {
    (house, upgrade) = booked_for_noon()
    wait(1h)
    begin(house.thandi, upgrade)
    since = checkpoint()
    afternoons = Pattern { ..days(house), starts: o_clock("12:30") }
    expect take_step(house.pieter, :enter(afternoons)).landings.map(it => it.is_under_way) == [true]
    wait(1m)
    id = house.pieter.send(Server.shifts.list())[0].id
    _ = take_step(house.pieter, :update(id, Pattern { ..afternoons, starts: o_clock("12:15") }))
    wait(1m)
    expect mailed(since) == ["Thandi", "Thandi"]
    _ = take_step(house.pieter, call_off([house.cartons], 1))
    expect look_up(house.thandi, upgrade).clashes.is_empty()
    today = LinesAndDates { line_ids: [house.cartons], first: march_date(1), days: 1 }
    expect take_step(house.pieter, :put_back(today)).landings.map(it => it.is_under_way) == [true]
    wait(1m)
    expect mailed(since) == ["Thandi", "Thandi", "Thandi"]
  })
}

test "of several steps on the same runs at once, one is saved" with scenarios {
  play(() => {
    house = packhouse()
    id = enter_days(house)
    people = ["Ann", "Bo", "Cy"].map(name => supervisor(name))
    steps: List<Step> = [
      :update(id, until(house, "18:00")),
      :stop(id, march_date(8)),
      call_off([house.cartons], 9, days: 2),
    ]
    saves = steps.map(
      step => Server.steps.save(step, Seen.of(house.pieter.send(Server.steps.preview(step)).stakes))
    )
    earlier = deeds(house.pieter)
    replies = simulate(only: [], () => tasks.map_index(3, i => people[i].post_call(saves[i])))

    expect replies.count(reply => reply.status() == 200) == 1
    expect deeds(house.pieter)[1..] == earlier
    after = planned(house.pieter)
    outcomes = [(20, 18), (10, 0), (18, 0)]
    expect (after.size, after.count(run => run.ends_with("18:00")))
      == outcomes[replies.find_where(reply => reply.status() == 200) else never]
  })
}

// ## A preview on the page

test "a preview lists each run that it leaves under the reason for that" with scenarios, test_tabs {
  play(() => {
    house = packhouse()
    Packhouse { pieter, cartons, bagging, .. } = house
    _ = enter_days(house)
    move_run(pieter, run_on(pieter, "Cartons", 1), 1, "06:00", "18:00")
    move_run(pieter, run_on(pieter, "Cartons", 3), 3, "06:00", "20:00")
    _ = take_step(pieter, call_off([cartons, bagging], 3))
    _ = take_step(pieter, put_back([cartons, bagging], 3))

    tab = pieter.open_tab("/runs")
    tab.click("Stop Navels")
    tab.click("Preview")
    expect tab.texts(css(".counts b")) == ["0", "0", "16"]
    expect tab.texts(css(".preview h3, .preview li")) == [
      "Left as they are: packing now",
      "Cartons Mon 1 Mar, 06:00–18:00 Lemons",
      "Bagging Mon 1 Mar, 06:00–17:00 Navels",
      "Left as they are: edited alone",
      "Cartons Wed 3 Mar, 06:00–20:00 Lemons",
      "Left as they are: called off and put back",
      "Bagging Wed 3 Mar, 06:00–17:00 Navels",
    ]
  })
}

test "a stop keeps its date through Back, and is previewed afresh if its shift is extended"
    with scenarios, test_tabs {
  play(() => {
    house = packhouse()
    (pieter, id) = (house.pieter, enter_days(house))
    tab = pieter.open_tab("/runs")
    tab.click("Stop Navels")
    tab.type("Stop from", "2027-03-08")
    tab.click("Preview")
    expect tab.texts(css(".counts b")) == ["0", "0", "10"] and not tab.is_visible("Stop from")
    tab.click("Back")
    expect tab.value("Stop from") == "2027-03-08"
    tab.click("Preview")

    _ = take_step(supervisor("Anna"), :update(id, Pattern { ..days(house), last: march_date(19) }))
    tab.click("Stop shift")
    expect tab.texts(css(".afresh"))[0].contains("nothing was saved")
    expect tab.texts(css(".counts b")) == ["0", "0", "20"] and planned(pieter).size == 30
    tab.click("Stop shift")
    expect planned(pieter).size == 10
  })
}

// ## An editor that's left open

// Returns the tab in which Pieter has changed the fruit of Days, and hasn't previewed it.
fn valencias_form(house: Packhouse) -> BrowserTab {
  tab = house.pieter.open_tab("/runs")
  tab.click("Edit Navels, Mon 1 Mar to Fri 12 Mar")
  tab.type("Fruit or order", "Valencias")
  tab
}

// Counts the runs that pack this fruit until this time.
fn count_until(person: TestClient, fruit: Str, ends: Str) -> Int {
  person.send(Server.runs.list())
    .count(run => run.details.fruit == fruit and run.details.ends == o_clock(ends))
}

const shift_changed = "This shift has changed since your form was filled in, so nothing was saved."

test "an edit doesn't undo a colleague's, and can be made again from the shift as it is"
    with scenarios, test_tabs {
  (ends, last_day, count) = each(("21:00", 12, 18), ("17:00", 26, 40))
  play(() => {
    house = packhouse()
    (pieter, id) = (house.pieter, enter_days(house))
    tab = valencias_form(house)
    theirs = Pattern { ..until(house, ends), last: march_date(last_day) }
    _ = take_step(supervisor("Anna"), :update(id, theirs))
    wait(1m)
    tab.click("Preview")
    expect tab.texts(css(".form-error")) == [shift_changed] and not tab.is_visible("Save shift")
    expect count_until(pieter, "Navels", ends) == count

    tab.click("Start again")
    expect ["Fruit or order", "Ends", "Last date"].map(field => tab.value(field))
      == ["Navels", ends, "2027-03-{last_day}"]
    expect tab.count(css(".form-error")) == 0 and not tab.is_visible("Start again")
    tab.type("Fruit or order", "Valencias")
    tab.click("Preview")
    tab.click("Save shift")
    expect count_until(pieter, "Valencias", ends) == planned(pieter).size - 2
    expect planned(pieter).size == max(count, 20)
  })
}

test "an edit goes ahead if a colleague has only called off packing" with scenarios, test_tabs {
  play(() => {
    house = packhouse()
    _ = enter_days(house)
    tab = valencias_form(house)
    _ = take_step(supervisor("Anna"), call_off([house.cartons], 4))
    wait(1m)
    tab.click("Preview")
    expect tab.texts(css(".counts b")) == ["0", "17", "0"]

    // Nor is his own save taken for a colleague's.
    always(() => not tab.is_visible("Start again"), () => tab.click("Save shift"))
    expect count_until(house.pieter, "Valencias", "17:00") == 17
  })
}

table Meanwhile   | alters_shift: Bool {
  edit_later      | true
  edit_and_revert | true
  stop_later      | true
  stop_today      | true
  call_off        | false
  put_back        | false
  edit_a_run      | false
  remove_a_run    | false
  enter_another   | false
}

fn Meanwhile.happen(self, house: Packhouse, id: Str) {
  anna = supervisor("Anna")
  steps: List<Step> = match self {
    :edit_later => [:update(id, Pattern { ..until(house, "21:00"), first: march_date(8) })]
    :edit_and_revert => [:update(id, until(house, "21:00")), :update(id, days(house))]
    :stop_later => [:stop(id, march_date(8))]
    :stop_today => [:stop(id, march_date(1))]
    :call_off => [call_off([house.cartons], 4)]
    :put_back => [call_off([house.cartons], 4), put_back([house.cartons], 4)]
    :enter_another => [:enter(friday_nights(house))]
    :edit_a_run => return move_run(anna, run_on(anna, "Cartons", 3), 3, "06:00", "20:00")
    :remove_a_run => return remove_run(anna, run_on(anna, "Cartons", 3))
  }

  for step in steps { _ = take_step(anna, step) }
}

// Pieter presses on through every preview, on a page that may not have heard what Anna did.
test "an edit is saved only if its shift is as it was when the form was filled in"
    with scenarios, test_tabs {
  meanwhile = Meanwhile.all[each(0..Meanwhile.all.size)]
  (has_previewed, is_behind) = (each(false, true), each(false, true))
  play(() => {
    house = packhouse()
    (pieter, id) = (house.pieter, enter_days(house))
    tab = valencias_form(house)
    if has_previewed { tab.click("Preview") }
    wait(1s)
    meanwhile.happen(house, id)
    theirs = (pieter.send(Server.runs.list()), deeds(pieter))
    if not is_behind { wait(3s) }
    for button in ["Preview", "Save shift", "Save shift"] {
      if tab.is_visible(button) { tab.click(button) }
      wait(1s)
    }

    if meanwhile.alters_shift {
      expect (pieter.send(Server.runs.list()), deeds(pieter)) == theirs
      expect tab.texts(css(".form-error")) == [shift_changed]
      expect tab.is_visible("Start again") == (meanwhile is not :stop_today)
    } else {
      expect count_until(pieter, "Valencias", "17:00") >= 17 and tab.count(css("dialog")) == 0
    }
  })
}
