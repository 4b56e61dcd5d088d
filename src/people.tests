import test_tabs { open_tab }
import server/scenarios { TestClient, anonymous, checkpoint }
import ./account { mailed_code, signed_in }
import ./main { play }
import ./people
import ./reset
import ./roles { Role }

// Returns someone whom the manager has invited, and their account's id.
pub fn invited(name: Str, role: Role = :viewer) -> (TestClient, Text) {
  (admin, since) = (signed_in("admin"), checkpoint())
  admin.send(Server.people.invite(name, "{name}@example.com", role))
  anonymous().send(Server.reset.set_password(mailed_code(name, since), "a-password"))
  (signed_in(name), id_of(admin, name))
}

pub fn manager() -> TestClient { signed_in("admin") }
pub fn developer(name: Str = "Thandi") -> TestClient { invited(name, :developer).0 }
pub fn supervisor(name: Str = "Pieter") -> TestClient { invited(name, :supervisor).0 }
pub fn viewer() -> TestClient { invited("Vusi").0 }

pub fn disable(name: Str) {
  admin = manager()
  admin.send(Server.people.set_disabled(id_of(admin, name), true))
}

pub fn give_role(name: Str, role: Role) {
  admin = manager()
  admin.send(Server.people.set_role(id_of(admin, name), role))
}

// They get their invitation, but don't accept it.
pub fn invite_only(name: Str, role: Role) {
  since = checkpoint()
  manager().send(Server.people.invite(name, "{name}@example.com", role))
  _ = mailed_code(name, since)
}

fn id_of(staff: TestClient, name: Str) -> Text {
  everyone = staff.send(Server.people.list())
  copy (everyone.first_where(it => it.email == "{name}@example.com") else panic("not listed")).id
}

test "a manager invites a developer, makes them a supervisor, and disables them"
    with scenarios, test_tabs {
  play(() => {
    (office, since) = (manager().open_tab("/people"), checkpoint())
    office.type("Their name", "ann")
    office.type("Their email", "ann@example.com")
    office.type("Their role", "Developer")
    office.click("Invite")
    anonymous().send(Server.reset.set_password(mailed_code("ann", since), "a-password"))

    ann = signed_in("ann")
    expect ann.send(Server.account.me()).duties == [:list_systems, :make_changes]
    office.click("Manage ann@example.com")
    office.click("Make supervisor")
    expect ann.send(Server.account.me()).duties == [:plan_runs]
    office.click("Manage ann@example.com")
    office.click("Disable")
    expect ann.send(Server.account.me()) fails e and e.kind is :signed_out
  })
}

test "a developer can't get a supervisor's role or account" with scenarios {
  play(() => {
    (ann, ann_id) = invited("ann", :developer)
    inviting = Server.people.invite("cy", "cy@example.com", :supervisor)
    expect ann.send(inviting) fails e and e.kind is :forbidden
    expect ann.send(Server.people.set_role(ann_id, :supervisor)) fails e and e.kind is :forbidden
  })
}

test "a manager can disable another, even the first, but not themselves" with scenarios {
  play(() => {
    ((ann, ann_id), first) = (invited("ann", :manager), signed_in("admin"))
    ann.send(Server.people.set_disabled(id_of(ann, "admin"), true))
    expect first.send(Server.people.list()) fails e and e.kind is :signed_out
    expect ann.send(Server.people.set_disabled(ann_id, true)) fails e and e.kind is :forbidden
  })
}
