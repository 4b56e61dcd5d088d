import calls { Edit, Seen }
import server/access_test { Customer }
import server/scenarios { TestClient, anonymous }
import server/two_worlds
import ./main { play }
import ./people { developer, invited, manager, supervisor }
import ./runs { lemons, pack }
import ./lines

// Everyone works on the same calendar, so every route is shared. This finds each export by itself,
// and fails if a role can use one that isn't listed for it below.
test "each role can use only its own routes" with scenarios {
  set_time_limit(5m)
  access_test.run(play, set_up_users, [:shared("/*")])
}

// The test above lets a `:shared` route send anything. This one plays a scene twice, changing only
// a secret, and fails if any route then sends an outsider something different.
test "only a manager can tell what a member's email address is" with scenarios {
  set_time_limit(5m)
  two_worlds.run(play, worlds => {
    (admin, (bo, _)) = (manager(), invited("bo"))
    _ = worlds.secretly_either(
      owner: admin,
      outsiders: [bo, anonymous()],
      () => admin.post_call(Server.people.invite("Ann", "ann@example.com", :viewer)),
      () => admin.post_call(Server.people.invite("Ann", "amy@example.com", :viewer)),
    )
  })
}

// Each role is refused all but what's listed for it, so a route that's added later is tested too.
const for_everyone = """
  /_calls/account/* /_calls/reset/* /_calls/session /_calls/sign_out /_calls/lines/list
  /_calls/systems/list /_calls/runs/list /_calls/calendar/*
  /_calls/changes/open /_calls/changes/ended /_calls/changes/one
  /_calls/bookings/gaps /_calls/flags/landings /_calls/work/outlook /_calls/history/*
  """

const for_developers =
  "/_calls/lines/* /_calls/systems/* /_calls/changes/* /_calls/bookings/* /_calls/work/*"

const for_supervisors = "/_calls/runs/*"

// This is called for each of two sets of users, on one server.
fn set_up_users(name: Str) -> Customer {
  (boss, coder, packer) = (manager(), developer(name), supervisor("line-{name}"))
  ((onlooker, _), (signed_out, _)) = (invited("view-{name}"), invited("old-{name}"))
  expect signed_out.post("/_calls/sign_out", "").status() == 204
  (leaver, leaver_id) = invited("left-{name}", :developer)
  use_run_routes(packer, coder.send(Server.lines.add(name)))
  Customer {
    people: [copy coder, copy packer],
    staff: [copy boss],
    staff_only: ["/_calls/people/*"],
    refused: [
      (
        signed_out,
        "/_calls/* except /_calls/account/sign_in /_calls/reset/* /_calls/session /_calls/sign_out",
      ),
      (onlooker, "/_calls/* except {for_everyone}"),
      (coder, "/_calls/* except {for_everyone} {for_developers}"),
      (packer, "/_calls/* except {for_everyone} {for_supervisors}"),
    ],
    leavers: [(leaver, boss.new_call(Server.people.set_disabled(leaver_id, true)))],
  }
}

// The test can't make up a time of day, so this shows it a call that works for each of these
// routes.
fn use_run_routes(packer: TestClient, line_id: Str) {
  for day in 2..=3 { pack(packer, line_id, day, "06:00", "17:00") }
  [first, second] =
    packer.send(Server.runs.list()).filter(run => run.details.line_id == line_id) else never
  _ = packer.send(
    Server.runs.update(first.id, Edit.of(first.details, lemons(line_id, 2, "07:00", "17:00")))
  )
  packer.send(Server.runs.remove(Seen.of(second)))
}
