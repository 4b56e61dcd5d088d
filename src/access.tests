import calls { Edit, Seen }
import test_tabs
import server/access_test { Customer }
import server/scenarios { Reply, TestClient, anonymous, as_user, checkpoint, wait }
import server/two_worlds { Worlds }
import ../share/clock { Weekday, march, march_date }
import ./account
import ./changes
import ./helpers {
  Command, Packhouse, add_system, book_at, booked_for_noon, days_on, describe, developer, disable,
  invited, lemons, mailed_code, manager, pack, packhouse, remove_run, seen_now, supervisor,
  take_step,
}
import ./main { play }
import ./people
import ./runs { ListedRun }
import ./state { LinesAndDates, Pattern }
import ./steps { Stakes }
import ./flags
import ./lines
import ./reset
import ./sample
import ./history
import ./shifts

// Everyone works on the same calendar, so every route is shared. This finds each export by itself,
// and fails if a role can use one that isn't listed for it below.
test "each role can use only its own routes" with scenarios {
  set_time_limit(5m)
  access_test.run(play, set_up_users, [:shared("/*")])
}

test "someone who is disabled can't read or touch even their own change" with scenarios, test_tabs {
  play(() => {
    (Packhouse { thandi, pieter, cartons, .. }, id) = booked_for_noon()
    (seen, tab) = (seen_now(thandi, id), thandi.open_tab("/changes/{id}"))
    disable("Thandi")
    for command in Command.all {
      expect thandi.send(command.call(seen)) fails e and e.kind is :signed_out
    }

    expect thandi.send(Server.changes.one(id)) fails e and e.kind is :signed_out
    expect thandi.send(Server.history.of_change(id)) fails e and e.kind is :signed_out
    expect anonymous().send(Server.account.sign_in("Thandi@example.com", "a-password")) fails _

    // A page that she left open doesn't go on following it.
    pack(pieter, cartons, 1, "12:30", "17:00")
    wait(90s)
    expect not tab.screen().contains("Lemons")
  })
}

// The first test lets a `:shared` route send anything. This one plays a scene twice, changing only
// a secret, and fails if any route then sends an outsider something different.
test "only a manager can tell what a member's email address is" with scenarios {
  set_time_limit(5m)
  two_worlds.run(play, worlds => {
    (admin, (bo, _)) = (manager(), invited("bo"))
    outsiders = [bo, anonymous()]
    _ = worlds.secretly_either(
      owner: admin,
      outsiders: outsiders,
      () => admin.post_call(Server.people.invite("Ann", "ann@example.com", :viewer)),
      () => admin.post_call(Server.people.invite("Ann", "amy@example.com", :viewer)),
    )

    try_other_routes(outsiders, admin, admin.send(Server.lines.add("Cartons")))
  })
}

test "nor does an email address show to those who work with its owner" with scenarios {
  set_time_limit(20m)

  // The outsiders are given every word in the scene, so they'd sign in with Ann's own password. The
  // scene tries that route with a wrong one instead.
  two_worlds.run(play, worlds => work_with_ann(edit worlds), except: [
    "POST /_calls/account/sign_in",
  ])
}

fn work_with_ann(edit worlds: Worlds) {
  Packhouse { thandi, pieter, cartons, grading, .. } = packhouse()
  (admin, outsiders) = (manager(), [pieter, thandi])
  signing_in = worlds.secretly_either(
    owner: admin,
    outsiders: outsiders,
    () => join_as_ann(admin, "ann"),
    () => join_as_ann(admin, "amy"),
  )

  // With changes of her own, Ann is named in each reply that names anyone.
  ann = as_user("ann").with_login(signing_in)
  (due, flagged) = (describe(ann, [copy grading]), describe(ann, [grading]))
  book_at(ann, due, march(1, "11:05"))
  book_at(ann, flagged, march(2, "09:00"))
  try_other_routes(outsiders, admin, cartons)
  for person in outsiders {
    _ = person.post_call(Server.account.sign_in("ann@example.com", "a-wrong-one"))
    for id in [due, flagged] {
      for command in Command.all { _ = person.post_call(command.call(seen_now(ann, id))) }
    }
  }
}

// Ann joins as a developer, with an address that begins with `mailbox`, and signs in.
fn join_as_ann(admin: TestClient, mailbox: Str) -> Reply {
  (since, password) = (checkpoint(), "only-ann-knows")
  admin.send(Server.people.invite("Ann", "{mailbox}@example.com", :developer))
  anonymous().send(Server.reset.set_password(mailed_code(mailbox, since), password))
  anonymous().post_call(Server.account.sign_in("{mailbox}@example.com", password))
}

// two_worlds can't make up calls for these routes, but it compares the replies to those in a scene.
// Each run is in the hour from 09:00 on 2 March, and one is left there.
fn try_other_routes(outsiders: [TestClient], admin: TestClient, line_id: Str) {
  (extra, longer) = (lemons(line_id, 2, "09:30", "09:40"), lemons(line_id, 2, "09:30", "09:50"))
  pack(admin, line_id, 2, "09:00", "09:10")
  for person in outsiders {
    _ = person.post_call(Server.flags.landings(line_id, extra.date, extra.starts, extra.ends, 1))
    _ = person.post_call(Server.runs.add(extra, 1))
    run = last_run(admin)
    _ = person.post_call(Server.runs.update(run.id, Edit.of(run.details, longer)))
    _ = person.post_call(Server.runs.remove(Seen.of(last_run(admin))))
    _ = person.post_call(Server.sample.load())
    _ = person.post_call(Server.steps.preview(:enter(one_day(line_id, 4))))
    _ = person.post_call(Server.steps.save(:enter(one_day(line_id, 4)), Seen.of(Stakes {})))
  }
}

fn one_day(line_id: Str, day: Int) -> Pattern {
  Pattern { ..days_on([line_id]), first: march_date(day), last: march_date(day) }
}

fn last_run(person: TestClient) -> ListedRun {
  copy person.send(Server.runs.list()).last() else never
}

// Each role is refused all but what's listed for it, so a route that's added later is tested too.
const for_visitors = "/_calls/account/sign_in /_calls/reset/* /_calls/session /_calls/sign_out"

const for_everyone = """
  /_calls/account/* /_calls/reset/* /_calls/session /_calls/sign_out /_calls/lines/list
  /_calls/systems/list /_calls/runs/list /_calls/shifts/list /_calls/calendar/*
  /_calls/changes/open /_calls/changes/ended /_calls/changes/one
  /_calls/bookings/gaps /_calls/flags/landings /_calls/work/outlook /_calls/history/*
  """

const for_developers =
  "/_calls/lines/* /_calls/systems/* /_calls/changes/* /_calls/bookings/* /_calls/work/*"

const for_supervisors = "/_calls/runs/* /_calls/steps/*"

// This is called for each of two sets of users, on one server.
fn set_up_users(name: Str) -> Customer {
  (boss, coder, packer) = (manager(), developer(name), supervisor("line-{name}"))
  ((onlooker, _), (signed_out, _)) = (invited("view-{name}"), invited("old-{name}"))
  expect signed_out.post("/_calls/sign_out", "").status() == 204
  (leaver, leaver_id) = invited("left-{name}", :developer)
  change_id = describe(leaver, [add_system(leaver, "Scales {name}", [])])
  expect leaver.send(Server.history.of_change(change_id)).size == 1
  boss.send(Server.people.set_disabled(leaver_id, true))
  use_run_routes(packer, coder.send(Server.lines.add(name)))
  use_step_routes(packer, ["A", "B"].map(it => coder.send(Server.lines.add("{name} {it}"))))
  Customer {
    people: [copy coder, copy packer],
    staff: [copy boss],
    staff_only: ["/_calls/people/*"],
    refused: [
      (signed_out, "/_calls/* except {for_visitors}"),
      // One of `leavers` could still use the shared routes, which is all of them.
      (leaver, "/_calls/* except {for_visitors}"),
      (onlooker, "/_calls/* except {for_everyone}"),
      (coder, "/_calls/* except {for_everyone} {for_developers}"),
      (packer, "/_calls/* except {for_everyone} {for_supervisors}"),
    ],
  }
}

// The test can't make up a time of day, so this shows it a call that works for each of these
// routes.
fn use_run_routes(packer: TestClient, line_id: Str) {
  for day in 2..=3 { pack(packer, line_id, day, "06:00", "17:00") }
  [first, second] =
    packer.send(Server.runs.list()).filter(run => run.details.line_id == line_id) else never
  _ = packer.send(
    Server.runs.update(first.id, Edit.of(first.details, lemons(line_id, 2, "07:00", "17:00")))
  )
  remove_run(packer, second)
}

fn use_step_routes(packer: TestClient, line_ids: List<Text>) {
  pattern = Pattern {
    ..days_on(line_ids),
    weekdays: Weekday.all.list(),
    first: march_date(4),
    last: march_date(6),
  }

  _ = take_step(packer, :enter(pattern))
  id = packer.send(Server.shifts.list()).last()?.id else never
  _ = take_step(packer, :update(id, Pattern { ..pattern, fruit: "Lemons" }))
  _ = take_step(packer, :stop(id, march_date(6)))
  _ = packer.send(Server.steps.preview(:update(id, pattern), 3))

  // This leaves one day to call off and one to put back, so that both calls still work.
  both_days = LinesAndDates { line_ids, first: march_date(4), days: 2 }
  _ = take_step(packer, :call_off(both_days))
  _ = take_step(packer, :put_back(both_days))
  _ = take_step(packer, :call_off(LinesAndDates { ..both_days, days: 1 }))
}
