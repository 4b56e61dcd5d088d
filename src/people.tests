import test_tabs
import server/scenarios { anonymous, checkpoint }
import ./account
import ./helpers { id_of, invited, mailed_code, manager, signed_in }
import ./main { play }
import ./reset

test "a manager invites a developer, makes them a supervisor, and disables them"
    with scenarios, test_tabs {
  play(() => {
    (office, since) = (manager().open_tab("/people"), checkpoint())
    office.type("Their name", "ann")
    office.type("Their email", "ann@example.com")
    office.type("Their role", "Developer")
    office.click("Invite")
    anonymous().send(Server.reset.set_password(mailed_code("ann", since), "a-password"))

    ann = signed_in("ann")
    expect ann.send(Server.account.me()).duties == [:list_systems, :make_changes]
    office.click("Manage ann@example.com")
    office.click("Make supervisor")
    expect ann.send(Server.account.me()).duties == [:plan_runs]
    office.click("Manage ann@example.com")
    office.click("Disable")
    expect ann.send(Server.account.me()) fails e and e.kind is :signed_out
  })
}

test "a developer can't get a supervisor's role or account" with scenarios {
  play(() => {
    (ann, ann_id) = invited("ann", :developer)
    inviting = Server.people.invite("cy", "cy@example.com", :supervisor)
    expect ann.send(inviting) fails e and e.kind is :forbidden
    expect ann.send(Server.people.set_role(ann_id, :supervisor)) fails e and e.kind is :forbidden
  })
}

test "a manager can disable another, even the first, but not themselves" with scenarios {
  play(() => {
    ((ann, ann_id), first) = (invited("ann", :manager), signed_in("admin"))
    ann.send(Server.people.set_disabled(id_of(ann, "admin"), true))
    expect first.send(Server.people.list()) fails e and e.kind is :signed_out
    expect ann.send(Server.people.set_disabled(ann_id, true)) fails e and e.kind is :forbidden
  })
}
