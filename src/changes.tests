import calls { Seen }
import server/scenarios { TestClient }
import ./main { play }
import ./systems { Packhouse, packhouse }

// Describes a change that takes an hour: 40 minutes to install, and 20 to undo.
pub fn describe(person: TestClient, system_ids: List<Text>, title: Str = "Upgrade") -> Text {
  person.send(Server.changes.add(Plan { title, system_ids, install_minutes: 40, undo_minutes: 20 }))
}

pub fn look_up(person: TestClient, id: Str) -> ListedChange { person.send(Server.changes.one(id)) }

pub fn seen_now(person: TestClient, id: Str) -> Seen<SeenChange> {
  Seen.of(SeenChange { id, revision: look_up(person, id).revision })
}

test "a change names the lines that rely on its systems, and keeps those from being removed"
    with scenarios {
  play(() => {
    Packhouse { thandi, pieter, labels, grading, .. } = packhouse()
    expect look_up(pieter, describe(thandi, [copy grading])).lines == ["Cartons"]
    expect look_up(pieter, describe(thandi, [grading, labels])).lines == ["Cartons", "Bagging"]
    system = Seen.of(thandi.send(Server.systems.list())[0])
    expect thandi.send(Server.systems.remove(system)) fails e
      and e.message.contains("“Upgrade” touches")
  })
}

test "only a developer describes a change, and only to systems that exist" with scenarios {
  play(() => {
    Packhouse { thandi, pieter, labels, .. } = packhouse()
    expect describe(pieter, [labels]) fails e and e.kind is :forbidden
    expect describe(thandi, ["gone"]) fails e and e.message.contains("has been removed")
  })
}
