import tasks
import test_tabs { css }
import server/scenarios { Checkpoint, checkpoint, kill, last_as_reply, set_peer, start, wait }
import ./helpers {
  Packhouse, begin, booked_for_noon, developer, disable, give_role, installing_before_a_run,
  invite_only, late_entries, lemons, look_up, mailed, move_run, pack, seen_now, supervisor, viewer,
}
import ./main { play }
import ./runs
import ./work
import ./history

// Undoing Upgrade would reach the run from 12:41. Sipho is the second supervisor.
fn installing_with_two_supervisors() -> (Packhouse, Text) {
  _ = supervisor("Sipho")
  installing_before_a_run()
}

const everyone_concerned: List<Text> = ["Pieter", "Sipho", "Thandi"]

// Nothing has been mailed yet, and within a minute they've each had one mail.
fn expect_mail_in_a_minute(since: Checkpoint) {
  expect mailed(since).is_empty()
  wait(1m)
  expect mailed(since) == everyone_concerned
}

test "a change that runs late into packing is mailed once, to its developer and the supervisors"
    with scenarios {
  play(() => {
    (house, id) = installing_with_two_supervisors()
    _ = (developer("Riaan"), viewer())
    since = checkpoint()
    wait(40m)
    expect_mail_in_a_minute(since)
    for mail in since.outgoing_calls("MAIL") {
      expect mail.contains("“Upgrade” is running late, and Thandi is working on it.")
      expect mail.contains("Cartons is packing on Mon 1 Mar, 13:00–17:00.")
      expect mail.contains("https://app.example/changes/{id}")
    }

    expect late_entries(house, id) == 1
    wait(9m)
    kill()
    start([])
    wait(40m)
    expect mailed(since) == everyone_concerned
    expect house.pieter.send(Server.history.of_change(id)).size == 4
  })
}

test "a change that runs into a run again, after that was moved, is mailed again" with scenarios {
  play(() => {
    (house, id) = installing_with_two_supervisors()
    wait(45m)
    since = checkpoint()
    move_run(house.pieter, house.pieter.send(Server.runs.list())[0], 1, "15:00", "17:00")
    expect look_up(house.pieter, id).clashes.is_empty()
    wait(1h + 55m)
    expect late_entries(house, id) == 1
    expect_mail_in_a_minute(since)
    expect late_entries(house, id) == 2
  })
}

test "a change that's installed at its last safe minute isn't mailed" with scenarios {
  play(() => {
    (house, id) = installing_with_two_supervisors()
    since = checkpoint()
    wait(40m)
    house.thandi.send(Server.work.finish(seen_now(house.thandi, id)))
    wait(1h)
    expect mailed(since).is_empty() and late_entries(house, id) == 0
  })
}

test "a change that's still being undone when the run begins is mailed then" with scenarios {
  play(() => {
    (house, id) = installing_with_two_supervisors()
    since = checkpoint()
    wait(40m)
    house.thandi.send(Server.work.begin_undoing(seen_now(house.thandi, id)))
    wait(19m)
    expect_mail_in_a_minute(since)
    expect late_entries(house, id) == 1
  })
}

test "a change that ran late while the server was down is mailed when it starts" with scenarios {
  play(() => {
    (house, id) = installing_with_two_supervisors()
    since = checkpoint()
    wait(30m)
    kill()
    wait(20m)
    start([])
    wait(5s)
    expect mailed(since) == everyone_concerned
    wait(40m)
    expect mailed(since) == everyone_concerned and late_entries(house, id) == 1
  })
}

test "a late change's mail goes to those who stand in, and not to anyone who can't sign in"
    with scenarios {
  has_colleague = each(true, false)
  play(() => {
    _ = installing_with_two_supervisors()
    if has_colleague { _ = developer("Riaan") }
    invite_only("Ivy", :supervisor)
    for name in ["Thandi", "Sipho"] { disable(name) }
    since = checkpoint()
    wait(41m)
    expect mailed(since) == ["Pieter", if has_colleague { "Riaan" } else { "admin" }]
    expect last_as_reply(since.outgoing_calls("MAIL"))
      .contains("Thandi can no longer look after it")
  })
}

test "a late change's mail that's held up is passed on if its developer becomes a supervisor"
    with scenarios {
  play(() => {
    _ = (installing_with_two_supervisors(), developer("Riaan"))
    wait(40m)
    set_peer("smtp", :down)
    wait(1m)
    give_role("Thandi", :supervisor)
    since = checkpoint()
    set_peer("smtp", :ok)
    wait(5m)
    expect mailed(since) == ["Pieter", "Riaan", "Sipho", "Thandi"]
  })
}

test "the history shows that the clock flagged a late change" with scenarios, test_tabs {
  play(() => {
    (house, id) = installing_with_two_supervisors()
    wait(40m)
    tab = house.pieter.open_tab("/changes/{id}")
    wait(1m)
    expect tab.texts(css(".history p"))[0]
      == "The clock flagged “Upgrade”, which is running late into packing"
    expect tab.texts(css(".history small"))[0] == "Mon 1 Mar, 12:41"
  })
}

test "a change is reported once if other saves come at the moment that it runs late"
    with scenarios {
  play(() => {
    (house, id) = installing_with_two_supervisors()
    undoing = Server.work.begin_undoing(seen_now(house.thandi, id))
    adding = Server.runs.add(lemons(house.bagging, 1, "13:00", "17:00"), 1)
    since = checkpoint()
    wait(40m)
    scenarios.move_clock(1m)  // It's 12:41, and the server's timer hasn't noticed.
    simulate(only: [], () => {
      tasks.map_index(2, i => if i == 0 {
        house.thandi.send(undoing)
      } else {
        house.pieter.send(adding)
      })
    })

    wait(2m)
    expect mailed(since) == everyone_concerned
    entries = house.pieter.send(Server.history.of_change(id))
    expect entries.map(entry => entry.who)[..3] == ["Thandi", "The clock", "Thandi"]
  })
}

test "a change that a run has flagged isn't reported again as it runs late" with scenarios {
  play(() => {
    (house, id) = installing_with_two_supervisors()
    since = checkpoint()
    pack(house.pieter, house.cartons, 1, "12:50", "13:00")
    wait(90m)
    expect mailed(since) == ["Thandi"] and late_entries(house, id) == 0
  })
}

test "a late change is still reported on time after the clock has been set back" with scenarios {
  play(() => {
    (house, id) = booked_for_noon()
    _ = supervisor("Sipho")
    wait(5h)
    scenarios.move_clock(-4h)
    pack(house.pieter, house.cartons, 1, "13:00", "17:00")
    begin(house.thandi, id)
    since = checkpoint()
    wait(40m)
    expect_mail_in_a_minute(since)
  })
}
