import calls { Seen }
import test_tabs { BrowserTab, css, role }
import server/saved_state
import server/scenarios { TestClient, wait }
import ./helpers {
  Command, Packhouse, add_system, booked_for_noon, describe, developer, edit_plan, look_up, manager,
  pack, packhouse, seen_now, set_lines,
}
import ./main { play }
import ./systems
import ./work
import ./history

test "a change names the lines that rely on its systems, and keeps those from being removed"
    with scenarios {
  play(() => {
    Packhouse { thandi, pieter, labels, grading, .. } = packhouse()
    expect look_up(pieter, describe(thandi, [copy grading])).lines == ["Cartons"]
    expect look_up(pieter, describe(thandi, [grading, labels])).lines == ["Cartons", "Bagging"]
    system = Seen.of(thandi.send(Server.systems.list())[0])
    expect thandi.send(Server.systems.remove(system)) fails e
      and e.message.contains("“Upgrade” touches")
  })
}

test "only a developer describes a change, and only to systems that exist" with scenarios {
  play(() => {
    Packhouse { thandi, pieter, labels, .. } = packhouse()
    expect describe(pieter, [labels]) fails e and e.kind is :forbidden
    expect describe(thandi, ["gone"]) fails e and e.message.contains("has been removed")
  })
}

test "a change can't name a system twice, when it's described or edited" with scenarios {
  play(() => {
    Packhouse { thandi, labels, grading, .. } = packhouse()
    id = describe(thandi, [copy grading])
    earlier = thandi.send(Server.history.list(none))
    expect describe(thandi, [grading, grading]) fails e
      and e.message == "Choose each system only once."
    expect edit_plan(thandi, id, plan => plan.system_ids = [grading, labels, grading]) fails e
      and e.message == "Choose each system only once."
    expect saved_systems(thandi) == [["Grading"]]
    expect thandi.send(Server.history.list(none)) == earlier
  })
}

// Makes one of Thandi's calls at minute 0, and has `State.rules` judge it.
fn save_directly<E>(edit db: State, call: fn(User, edit State, edit Tx, Seen<SeenChange>) fails E) {
  before = copy db
  var tx = saved_state.fake_tx("thandi", Moment.epoch(), roles.Role.developer.rank())
  seen = Seen.of(SeenChange { id: "old", revision: db.change("old").revision })
  call(backend.fake_user("thandi"), edit db, edit tx, seen)
  saved_state.run_rules(before, db, edit tx)
  expect tx.broken_rule is none
}

test "a change that was saved with a system twice can be reworded, booked and carried out" {
  plan = Plan { title: "Old", system_ids: ["g", "g"], install_minutes: 40, undo_minutes: 20 }
  var db = State {}
  db.systems.insert("g", state.System { name: "Grading", purpose: "", line_ids: [] })
  db.changes.insert("old", Change { plan, owner_id: "thandi" })
  save_directly(
    edit db,
    (user, edit it, edit tx, seen) => bookings.book(user, edit it, edit tx, seen, 5),
  )
  save_directly(edit db, (user, edit it, edit tx, _) => {
    _ = update(user, edit it, edit tx, "old", Edit.of(plan, Plan { ..plan, title: "Upgrade" }))
  })

  save_directly(edit db, work.start)
  save_directly(edit db, work.finish)
  change = listed(db, "old", db.change("old"), 0)
  expect change.plan.title == "Upgrade" and change.status is :installed
}

test "a flagged change can be reworded, which keeps its owner and outdates other screens"
    with scenarios {
  play(() => {
    (Packhouse { thandi, pieter, cartons, .. }, id) = booked_for_noon()
    pack(pieter, cartons, 1, "12:30", "17:00")
    (seen, plan) = (seen_now(thandi, id), look_up(thandi, id).plan)
    reworded = Plan { ..plan, title: "New cameras", undo_steps: "Refit the old ones." }
    _ = developer("Riaan").send(Server.changes.update(id, Edit.of(plan, reworded)))

    change = look_up(thandi, id)
    expect change.plan == reworded and change.owner == "Thandi" and change.status is :flagged
    for command in Command.all {
      expect thandi.send(command.call(seen)) fails e and e.code == "changed_elsewhere"
    }
  })
}

test "a flagged change keeps its systems and minutes until its booking is given up" with scenarios {
  play(() => {
    (Packhouse { thandi, pieter, cartons, grading, .. }, id) = booked_for_noon()
    reports = add_system(thandi, "Reports", [])
    pack(pieter, cartons, 1, "12:45", "17:00")
    advice = "Move it or give up its booking first."
    expect edit_plan(thandi, id, plan => plan.undo_minutes = 5) fails e
      and e.message.contains(advice)
    expect edit_plan(thandi, id, plan => plan.install_minutes = 5) fails e
      and e.message.contains(advice)
    expect edit_plan(thandi, id, plan => plan.system_ids = [copy reports]) fails e
      and e.message.contains(advice)
    edit_plan(thandi, id, plan => plan.title = "Cameras")
    expect set_lines(manager(), grading, []) fails e and e.message.contains("overlaps “Cameras”")
    expect look_up(thandi, id).status is :flagged

    thandi.send(Server.bookings.give_up(seen_now(thandi, id)))
    edit_plan(thandi, id, plan => plan.undo_minutes = 5)
    edit_plan(thandi, id, plan => plan.system_ids = [copy reports])
    expect thandi.send(Server.history.of_change(id)).map(entry => entry.did)[..4] == [
      "edited “Cameras”, changing its systems from Grading to Reports",
      "edited “Cameras”, changing its time to undo from 20 to 5 minutes",
      "gave up the booking for “Cameras”",
      "edited “Cameras”",
    ]
  })
}

test "the page says why a flagged change can't be cut, and shows the cut once it has moved"
    with scenarios, test_tabs {
  play(() => {
    (Packhouse { thandi, pieter, cartons, .. }, id) = booked_for_noon()
    pack(pieter, cartons, 1, "12:45", "17:00")
    tab = thandi.open_tab("/changes/{id}/edit")
    tab.type("Minutes to undo", "5")
    tab.click("Save")
    expect tab.is_visible(
      "This change is flagged, so its systems and minutes can't be edited. Move it or give up its booking first."
    )

    thandi.send(Command.book.call(seen_now(thandi, id)))
    tab.click("Save")
    expect tab.texts(css(".history p"))[0]
      == "Thandi edited “Upgrade”, changing its time to undo from 20 to 5 minutes"
  })
}

test "the list of ended changes has the latest 200" with scenarios {
  play(() => {
    Packhouse { thandi, grading, .. } = packhouse()
    for number in 1..=201 {
      if number is 2 | 201 { wait(1m) }
      id = describe(thandi, [copy grading], title: "{number}")
      thandi.send(Server.bookings.cancel(seen_now(thandi, id)))
    }

    titles = thandi.send(Server.changes.ended()).map(change => change.plan.title)
    expect titles.size == 200 and titles[0] == "201" and not titles.has("1")
  })
}

test "installing and undoing each take from 1 to 1,440 minutes" {
  expect [0, 1, 1_440, 1_441].filter_map(minutes => plans.Minutes.of(minutes)) == [1, 1_440]
}

// ## Choosing systems

const systems_field = "Systems it touches"

// Opens Plan a change, filled in for Upgrade, or Edit a change for it. Either has just Grading.
fn upgrade_form(house: Packhouse, is_new: Bool) -> BrowserTab {
  if not is_new {
    return house.thandi.open_tab("/changes/{describe(house.thandi, [copy house.grading])}/edit")
  }

  tab = house.thandi.open_tab("/changes/new")
  tab.type("What's changing", "Upgrade")
  tab.type("Minutes to install", "40")
  tab.type("Minutes to undo", "20")
  pick(tab, "Grading")
  tab
}

fn pick(tab: BrowserTab, name: Str) {
  tab.type(role(:field, systems_field), name)
  tab.click(role(:option, name))
}

fn send_form(tab: BrowserTab) { tab.click(css(".plan-form button.primary")) }

fn saved_systems(person: TestClient) -> List<List<Text>> {
  person.send(Server.changes.open()).map(change => change.systems)
}

test "a system that's typed but not picked stops the form, which keeps what was entered"
    with scenarios, test_tabs {
  (is_new, typed) = (each(true, false), each("Labels", "xyz"))
  play(() => {
    house = packhouse()
    pack(house.pieter, house.bagging, 1, "06:00", "17:00")
    tab = upgrade_form(house, is_new)
    earlier = saved_systems(house.thandi)
    tab.type(role(:field, systems_field), typed)
    tab.press("tab")
    send_form(tab)
    expect tab.texts(css(".field-error"))
      == ["What's typed here hasn't been picked. Pick a system from the list, or clear it."]
    expect saved_systems(house.thandi) == earlier
    fields: List<Text> = [
      "What's changing",
      role(:field, systems_field),
      "Minutes to install",
      "Minutes to undo",
    ]
    expect fields.map(field => tab.value(field)) == ["Upgrade", typed, "40", "20"]

    pick(tab, "Labels")
    send_form(tab)
    expect saved_systems(house.thandi) == [["Grading", "Labels"]]
    expect tab.texts(css(".gaps strong"))[0].starts_with("Mon 1 Mar, 17:00")
  })
}

type Typing = a_name | part_of_one | no_such_name | spaces | nothing
type Gesture = toggle(is_labels: Bool) | write(Typing) | backspace | tab | escape | send
type Gestures = List<Gesture> where 4 <= it.size <= 12

table text_of(typing: Typing) -> Str {
  :a_name       => "Labels"
  :part_of_one  => " gra"
  :no_such_name => "xyz"
  :spaces       => "  "
  :nothing      => ""
}

fn chips(tab: BrowserTab) -> List<Text> {
  tab.texts(css(".systems-field .chip")).map(chip => chip.replace(" ×", ""))
}

// This goes by what's on the screen when the form is sent, however it came to be there.
test "a change is saved with exactly the systems that its form showed, or isn't saved" (
  is_new: Bool,
  gestures: Gestures,
) with scenarios, test_tabs {
  set_time_limit(120s)
  play(() => {
    house = packhouse()
    (tab, field) = (upgrade_form(house, is_new), role(:field, systems_field))
    earlier = saved_systems(house.thandi)
    for gesture in gestures + [Gesture.send] {
      match gesture {
        :toggle(is_labels) => {
          name = if is_labels { "Labels" } else { "Grading" }
          if chips(tab).has(name) { tab.click("Remove: {name}") } else { pick(tab, name) }
        }
        :write(typing) => tab.type(field, text_of(typing))
        :backspace => tab.press_in(field, "backspace")
        :tab => tab.press_in(field, "tab")
        :escape => tab.press_in(field, "escape")
        :send => {
          shown = chips(tab)
          is_ready = not shown.is_empty() and tab.value(field).is_blank()
          send_form(tab)
          expect saved_systems(house.thandi) == if is_ready { [shown] } else { earlier }
          expect tab.count(css(".field-error")) == if is_ready { 0 } else { 1 }
          if is_ready { return }
        }
      }
    }
  })
}

test "a change's only system can be removed, and another has to be picked"
    with scenarios, test_tabs {
  (is_new, by_key) = (each(true, false), each(true, false))
  play(() => {
    house = packhouse()
    tab = upgrade_form(house, is_new)
    earlier = saved_systems(house.thandi)
    if by_key {
      tab.press_in(role(:field, systems_field), "backspace")
    } else {
      tab.click("Remove: Grading")
    }

    expect chips(tab).is_empty() and tab.count(css(".field-error")) == 0
    send_form(tab)
    expect tab.texts(css(".field-error")) == ["Choose from 1 to 100 systems."]
    expect saved_systems(house.thandi) == earlier

    pick(tab, "Labels")
    send_form(tab)
    expect saved_systems(house.thandi) == [["Labels"]]
  })
}

test "a 101st system is shown, and is refused when the form is sent" with scenarios, test_tabs {
  play(() => {
    thandi = packhouse().thandi
    id = describe(thandi, List.filled_by(100, i => add_system(thandi, "Scale {i}", [])))
    tab = thandi.open_tab("/changes/{id}/edit")
    pick(tab, "Labels")
    send_form(tab)
    expect chips(tab).size == 101
    expect tab.texts(css(".field-error")) == ["Choose from 1 to 100 systems."]

    tab.click("Remove: Scale 0")
    send_form(tab)
    expect look_up(thandi, id).systems[98..] == ["Scale 99", "Labels"]
  })
}
