import tasks
import server/scenarios { TestClient, kill, wait }
import ../share/clock { march }
import ./bookings { book_at }
import ./changes { describe, look_up, seen_now }
import ./main { play }
import ./runs { lemons, pack }
import ./systems { Packhouse, packhouse }

pub fn begin(person: TestClient, id: Str) { person.send(Server.work.start(seen_now(person, id))) }

// Returns the packhouse, and the id of a change to Grading that's booked for 12:00 to 13:00 today.
pub fn booked_for_noon() -> (Packhouse, Text) {
  house = packhouse()
  id = describe(house.thandi, [copy house.grading])
  book_at(house.thandi, id, march(1, "12:00"))
  (house, id)
}

test "a change can't be started once a run overlaps it, even after a restart" with scenarios {
  play(() => {
    (Packhouse { thandi, pieter, cartons, .. }, id) = booked_for_noon()
    pack(pieter, cartons, 1, "12:59", "17:00")
    kill()
    scenarios.start([])
    wait(45m)  // Starting now would end before the run, but the booking is still overlapped.
    expect begin(thandi, id) fails e and e.message.contains("A run has landed on this change")
  })
}

test "a late start is refused once there's no time left to undo" with scenarios {
  play(() => {
    (Packhouse { thandi, pieter, cartons, .. }, id) = booked_for_noon()
    pack(pieter, cartons, 1, "13:10", "17:00")
    minutes_late = each(10, 11)
    wait(1h + 1m * minutes_late)
    expect (begin(thandi, id) fails e and e.message.contains("wouldn't leave a clear gap"))
      == (minutes_late == 11)
  })
}

test "a change can't be started long before its booking, or after it" with scenarios {
  play(() => {
    (Packhouse { thandi, .. }, id) = booked_for_noon()
    expect begin(thandi, id) fails e and e.message == "It can be started from Mon 1 Mar, 11:45."
    wait(2h)
    expect look_up(thandi, id).status is :missed
    expect begin(thandi, id) fails e and e.message.contains("has passed")
  })
}

test "a run that's entered as a change is started is always saved, and flags it" with scenarios {
  play(() => {
    (Packhouse { thandi, pieter, cartons, .. }, id) = booked_for_noon()
    wait(1h)
    starting = Server.work.start(seen_now(thandi, id))
    adding = Server.runs.add(lemons(cartons, 1, "12:30", "17:00"), 1)
    replies = simulate(only: [], () => {
      tasks.map_index(2, i => if i == 0 {
        thandi.post_call(starting)
      } else {
        pieter.post_call(adding)
      })
    })

    change = look_up(thandi, id)
    expect replies[1].status() == 200 and change.clashes.size == 1
    expect change.status == if replies[0].status() == 200 { :installing } else { :flagged }
  })
}

test "a change that runs late keeps its system until it has been undone" with scenarios {
  play(() => {
    (Packhouse { thandi, grading, .. }, first) = booked_for_noon()
    second = describe(thandi, [grading])
    book_at(thandi, second, march(1, "13:00"))
    wait(1h)
    begin(thandi, first)
    wait(70m)
    expect begin(thandi, second) fails e and e.message.contains("on the same system")
    thandi.send(Server.work.begin_undoing(seen_now(thandi, first)))
    wait(25m)
    expect begin(thandi, second) fails e and e.message.contains("on the same system")
    thandi.send(Server.work.finish(seen_now(thandi, first)))
    begin(thandi, second)

    expect look_up(thandi, first).stage
      == :undone(Span { from: march(1, "12:00"), to: march(1, "13:35") })
    for id in [first, second] {
      seen = seen_now(thandi, id)
      for call in [
        Server.work.start(seen),
        Server.bookings.cancel(seen),
        Server.bookings.give_up(seen),
        Server.bookings.book(seen, march(2, "09:00")),
      ] {
        expect thandi.send(call) fails e and e.kind is :invalid
      }
    }
  })
}
