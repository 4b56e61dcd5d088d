import calls { Edit }
import server/scenarios { checkpoint, kill, last_as_reply, set_peer, start, wait }
import ../share/clock { march }
import ../share/spans { Span }
import ./helpers {
  Packhouse, begin, book_at, booked_for_noon, describe, developer, disable, give_role, invite_only,
  invited, lemons, mailed, manager, pack, packhouse, remove_run, viewer,
}
import ./main { play }
import ./roles { Role }
import ./runs
import ./history
import ./sample

test "a developer gets one mail when their change is flagged, and none for other runs"
    with scenarios {
  play(() => {
    (Packhouse { thandi, pieter, cartons, bagging, .. }, id) = booked_for_noon()
    since = checkpoint()
    pack(pieter, bagging, 1, "12:00", "17:00")
    pack(pieter, cartons, 1, "12:30", "17:00")
    pack(pieter, cartons, 1, "12:00", "12:30")  // It's flagged already.
    pack(pieter, cartons, 2, "12:30", "17:00")
    wait(1m)

    mails = since.outgoing_calls("MAIL Thandi@example.com")
    expect mails.size == 1
    expect last_as_reply(mails)
      .contains("“Upgrade” is flagged. Cartons is packing on Mon 1 Mar, 12:30–17:00.")
    expect last_as_reply(mails).contains("It can't be started until you move it.")
    expect last_as_reply(mails).contains("https://app.example/changes/{id}")
    expect thandi.send(Server.history.of_change(id)).map(entry => entry.who)
      == ["Pieter", "Thandi", "Thandi"]
  })
}

test "the mail about a change that's under way goes only to whoever started it" with scenarios {
  play(() => {
    (Packhouse { pieter, cartons, .. }, id) = booked_for_noon()
    wait(1h)
    begin(developer("Riaan"), id)
    since = checkpoint()
    pack(pieter, cartons, 1, "12:30", "17:00")
    wait(1m)

    mails = since.outgoing_calls("MAIL Riaan@example.com")
    expect mails.size == 1 and since.outgoing_calls("MAIL").size == 1
    expect last_as_reply(mails).contains("Finish it or undo it before then.")
  })
}

test "the mail gives the run that starts first, even if another ends sooner" with scenarios {
  play(() => {
    Packhouse { thandi, pieter, cartons, bagging, labels, .. } = packhouse()
    id = describe(thandi, [labels])
    book_at(thandi, id, march(1, "11:00"))
    begin(thandi, id)
    set_peer("smtp", :down)
    pack(pieter, cartons, 1, "11:10", "17:00")
    pack(pieter, bagging, 1, "11:50", "13:00")
    since = checkpoint()
    set_peer("smtp", :ok)
    wait(5m)
    expect last_as_reply(since.outgoing_calls("MAIL"))
      .contains("“Upgrade” is flagged. Cartons is packing on Mon 1 Mar, 11:10–17:00.")
  })
}

test "a run that lands on a change that's running late is mailed, though it's flagged already"
    with scenarios {
  play(() => {
    (Packhouse { thandi, pieter, cartons, .. }, id) = booked_for_noon()
    pack(pieter, cartons, 1, "13:30", "17:00")
    wait(1h)
    begin(thandi, id)
    wait(71m)  // Undoing it would reach that run now.
    since = checkpoint()
    pack(pieter, cartons, 1, "13:15", "13:30")
    wait(1m)

    mails = since.outgoing_calls("MAIL")
    expect mails.size == 1
    expect last_as_reply(mails).contains("Cartons is packing on Mon 1 Mar, 13:15–13:30.")
  })
}

type Tens = Int where 0 <= it <= 6

// After some tens of minutes, a supervisor enters a run, or moves their last one.
data Extra { after: Tens, is_bagging: Bool, is_moved: Bool, from_now: Tens, length: Tens }
type Extras = List<Extra> where 2 <= it.size <= 6

test "a developer who's at work is mailed about all the packing that lands on them" (extras: Extras)
    with scenarios {
  set_time_limit(2m)
  play(() => {
    Packhouse { thandi, pieter, cartons, bagging, labels, .. } = packhouse()
    (id, started) = (describe(thandi, [labels]), march(1, "11:00"))
    book_at(thandi, id, started)
    begin(thandi, id)

    var now = started
    for extra in extras {
      wait(10m * extra.after, jumps: 1)
      now += 10 * extra.after
      from = now + 10 * extra.from_now
      span = Span { from, to: from + 10 * (extra.length + 1) }
      line_id = if extra.is_bagging { bagging } else { cartons }
      details = lemons(line_id, 1, clock.time_text(span.from), clock.time_text(span.to))
      (earlier, since) = (pieter.send(Server.runs.list()), checkpoint())
      reply = if extra.is_moved and earlier.last() is some(run) {
        pieter.post_call(Server.runs.update(run.id, Edit.of(run.details, details)))
      } else {
        pieter.post_call(Server.runs.add(details, 1))
      }

      wait(2s)
      mails = since.outgoing_calls("MAIL")
      was_known = earlier.any(run => run.details.line_id == line_id and run.span.covers(span))
      lands = reply.status() == 200 and from < max(started + 60, now + 20) and not was_known
      expect mails.size == if lands { 1 } else { 0 }
      if lands {
        expect last_as_reply(mails).contains("is packing on {clock.span_text(span)}.")
      }
    }
  })
}

test "a developer who has been disabled gets no mail" with scenarios {
  play(() => {
    (Packhouse { pieter, cartons, .. }, _) = booked_for_noon()
    disable("Thandi")
    since = checkpoint()
    pack(pieter, cartons, 1, "12:30", "17:00")
    wait(1m)
    expect mailed(since) == ["admin"]
  })
}

test "if a change's developer can't act, the other developers are mailed, or else the manager"
    with scenarios {
  (is_disabled, has_colleagues) = (each(true, false), each(true, false))
  play(() => {
    (Packhouse { pieter, cartons, .. }, _) = booked_for_noon()
    _ = (viewer(), developer("Dumi"))
    disable("Dumi")
    invite_only("Ivy", :developer)
    if has_colleagues { _ = (developer("Ann"), developer("Bo")) }
    if is_disabled { disable("Thandi") } else { give_role("Thandi", :viewer) }

    since = checkpoint()
    pack(pieter, cartons, 1, "12:30", "17:00")
    wait(1m)
    expected: List<Text> = if has_colleagues { ["Ann", "Bo"] } else { ["admin"] }
    expect mailed(since) == expected
    for mail in since.outgoing_calls("MAIL") {
      expect mail.contains("“Upgrade” is flagged. Cartons is packing on Mon 1 Mar, 12:30–17:00.")
      expect mail.contains("Thandi can no longer look after it")
    }
  })
}

type Standing = active | disabled | invited
data Colleague { role: Role, standing: Standing }
type Colleagues = List<Colleague> where it.size <= 4

fn Colleague.join(self, name: Str) {
  if @standing is :invited { invite_only(name, @role) } else { _ = invited(name, @role) }
  if @standing is :disabled { disable(name) }
}

// The change's developer is given a role and may be disabled, before the flag or while the relay is
// down after it.
data Fate { role: Role, is_disabled: Bool, is_after_flag: Bool }

fn Fate.befall(self, name: Str) {
  give_role(name, @role)
  if @is_disabled { disable(name) }
}

test "whoever is in the team, a flag is mailed once to just those who should hear of it" (
  colleagues: Colleagues,
  fate: Fate,
) with scenarios {
  set_time_limit(2m)
  play(() => {
    (Packhouse { pieter, cartons, .. }, _) = booked_for_noon()
    var active: List<(Text, Role)> = [("admin", :manager), ("Pieter", :supervisor)]
    for i, colleague in colleagues {
      colleague.join("C{i}")
      if colleague.standing is :active { active.push(("C{i}", colleague.role)) }
    }

    if not fate.is_disabled { active.push(("Thandi", fate.role)) }
    if not fate.is_after_flag { fate.befall("Thandi") }
    set_peer("smtp", :down)
    pack(pieter, cartons, 1, "12:30", "17:00")
    wait(2s)
    if fate.is_after_flag { fate.befall("Thandi") }
    since = checkpoint()
    set_peer("smtp", :ok)
    wait(1m)

    developers = active.filter(it => it.1 is :developer).map(it => it.0)
    expected: List<Text> = if developers.has("Thandi") {
      ["Thandi"]
    } else if developers.is_empty() {
      active.filter(it => it.1 is :manager).map(it => it.0)
    } else {
      developers
    }

    expect mailed(since) == expected.sorted()
    for mail in since.outgoing_calls("MAIL") {
      expect mail.contains("until you move it") == developers.has("Thandi")
    }
  })
}

type Meanwhile = server_restarts | developer_leaves | developer_is_promoted | run_is_removed

test "a mail that's held up is sent later, to whoever can act by then, unless its flag has gone"
    with scenarios {
  play(() => {
    (Packhouse { pieter, cartons, .. }, _) = booked_for_noon()
    set_peer("smtp", :down)
    pack(pieter, cartons, 1, "12:30", "17:00")
    wait(10s)
    meanwhile =
      each(Meanwhile.server_restarts, :developer_leaves, :developer_is_promoted, :run_is_removed)
    match meanwhile {
      :server_restarts => {
        kill()
        start([])
      }
      :developer_leaves => disable("Thandi")
      :developer_is_promoted => give_role("Thandi", :manager)
      :run_is_removed => remove_run(pieter, pieter.send(Server.runs.list())[0])
    }

    since = checkpoint()
    set_peer("smtp", :ok)
    wait(5m)
    expected: List<Text> = match meanwhile {
      :server_restarts => ["Thandi"]
      :developer_leaves => ["admin"]
      :developer_is_promoted => ["Thandi", "admin"]
      :run_is_removed => []
    }

    expect mailed(since) == expected
  })
}

test "a mail that's held up goes back to its developer if they return" with scenarios {
  play(() => {
    (Packhouse { pieter, cartons, .. }, _) = booked_for_noon()
    set_peer("smtp", :down)
    pack(pieter, cartons, 1, "12:30", "17:00")
    for role in [Role.viewer, :developer] {
      give_role("Thandi", role)
      wait(1m)
    }

    since = checkpoint()
    set_peer("smtp", :ok)
    wait(10m)
    expect mailed(since) == ["Thandi"]
  })
}

test "the sample's developers have no accounts, so others get their mail" with scenarios {
  play(() => {
    (admin, _) = (manager(), developer())
    since = checkpoint()
    admin.send(Server.runs.add(admin.send(Server.sample.load()), 1))
    wait(1m)
    expect mailed(since) == ["Thandi"]
  })
}
