import calls { Seen }
import server/scenarios { TestClient, wait }
import ./main { play }
import ./people { developer }
import ./runs { pack }
import ./systems { Packhouse, packhouse }
import ./work { Step, booked_for_noon }

// Describes a change that takes an hour: 40 minutes to install, and 20 to undo.
pub fn describe(person: TestClient, system_ids: List<Text>, title: Str = "Upgrade") -> Text {
  person.send(Server.changes.add(Plan { title, system_ids, install_minutes: 40, undo_minutes: 20 }))
}

pub fn look_up(person: TestClient, id: Str) -> ListedChange { person.send(Server.changes.one(id)) }

pub fn seen_now(person: TestClient, id: Str) -> Seen<SeenChange> {
  Seen.of(SeenChange { id, revision: look_up(person, id).revision })
}

test "a change names the lines that rely on its systems, and keeps those from being removed"
    with scenarios {
  play(() => {
    Packhouse { thandi, pieter, labels, grading, .. } = packhouse()
    expect look_up(pieter, describe(thandi, [copy grading])).lines == ["Cartons"]
    expect look_up(pieter, describe(thandi, [grading, labels])).lines == ["Cartons", "Bagging"]
    system = Seen.of(thandi.send(Server.systems.list())[0])
    expect thandi.send(Server.systems.remove(system)) fails e
      and e.message.contains("“Upgrade” touches")
  })
}

test "only a developer describes a change, and only to systems that exist" with scenarios {
  play(() => {
    Packhouse { thandi, pieter, labels, .. } = packhouse()
    expect describe(pieter, [labels]) fails e and e.kind is :forbidden
    expect describe(thandi, ["gone"]) fails e and e.message.contains("has been removed")
  })
}

test "a flagged change can be reworded, which keeps its owner and outdates other screens"
    with scenarios {
  play(() => {
    (Packhouse { thandi, pieter, cartons, .. }, id) = booked_for_noon()
    pack(pieter, cartons, 1, "12:30", "17:00")
    (seen, plan) = (seen_now(thandi, id), look_up(thandi, id).plan)
    reworded = Plan { ..plan, title: "New cameras", undo_steps: "Refit the old ones." }
    _ = developer("Riaan").send(Server.changes.update(id, Edit.of(plan, reworded)))

    change = look_up(thandi, id)
    expect change.plan == reworded and change.owner == "Thandi" and change.status is :flagged
    for step in Step.all {
      expect thandi.send(step.call(seen)) fails e and e.code == "changed_elsewhere"
    }
  })
}

test "the list of ended changes has the latest 200" with scenarios {
  play(() => {
    Packhouse { thandi, grading, .. } = packhouse()
    for number in 1..=201 {
      if number is 2 | 201 { wait(1m) }
      id = describe(thandi, [copy grading], title: "{number}")
      thandi.send(Server.bookings.cancel(seen_now(thandi, id)))
    }

    titles = thandi.send(Server.changes.ended()).map(change => change.plan.title)
    expect titles.size == 200 and titles[0] == "201" and not titles.has("1")
  })
}

test "installing and undoing each take from 1 to 1,440 minutes" {
  expect [0, 1, 1_440, 1_441].filter_map(minutes => plans.Minutes.of(minutes)) == [1, 1_440]
}
