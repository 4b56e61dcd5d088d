import calls { Edit }
import tasks
import test_tabs { BrowserTab, css }
import server/scenarios { kill, wait }
import ../share/clock { march }
import ../share/plans { Plan }
import ./bookings
import ./changes
import ./helpers {
  Command, Packhouse, begin, book_at, booked_for_noon, describe, developer, installing_before_a_run,
  lemons, look_up, manager, pack, packhouse, seen_now, undoing_until_half_past, viewer,
}
import ./main { play }
import ./runs
import ./calendar

test "a change can't be started once a run overlaps it, even after a restart" with scenarios {
  play(() => {
    (Packhouse { thandi, pieter, cartons, .. }, id) = booked_for_noon()
    pack(pieter, cartons, 1, "12:59", "17:00")
    kill()
    scenarios.start([])
    wait(45m)  // Starting now would end before the run, but the booking is still overlapped.
    expect begin(thandi, id) fails e and e.message.contains("A run has landed on this change")
  })
}

test "a late start is refused once there's no time left to undo" with scenarios {
  play(() => {
    (Packhouse { thandi, pieter, cartons, .. }, id) = booked_for_noon()
    pack(pieter, cartons, 1, "13:10", "17:00")
    minutes_late = each(10, 11)
    wait(1h + 1m * minutes_late)
    expect (begin(thandi, id) fails e and e.message.contains("wouldn't leave a clear gap"))
      == (minutes_late == 11)
  })
}

test "a change can't be started long before its booking, or after it" with scenarios {
  play(() => {
    (Packhouse { thandi, .. }, id) = booked_for_noon()
    expect begin(thandi, id) fails e and e.message == "It can be started from Mon 1 Mar, 11:45."
    wait(1h + 59m)
    expect look_up(thandi, id).status is :booked
    wait(1m)
    expect look_up(thandi, id).status is :missed
    expect begin(thandi, id) fails e and e.message.contains("has passed")
  })
}

test "a run that's entered as a change is started is always saved, and flags it" with scenarios {
  play(() => {
    (Packhouse { thandi, pieter, cartons, .. }, id) = booked_for_noon()
    wait(1h)
    starting = Server.work.start(seen_now(thandi, id))
    adding = Server.runs.add(lemons(cartons, 1, "12:30", "17:00"), 1)
    replies = simulate(only: [], () => {
      tasks.map_index(2, i => if i == 0 {
        thandi.post_call(starting)
      } else {
        pieter.post_call(adding)
      })
    })

    change = look_up(thandi, id)
    expect replies[1].status() == 200 and change.clashes.size == 1
    expect change.status == if replies[0].status() == 200 { :installing } else { :flagged }
  })
}

test "a change that runs late keeps its system until it has been undone" with scenarios {
  play(() => {
    (Packhouse { thandi, grading, .. }, first) = booked_for_noon()
    second = describe(thandi, [grading])
    book_at(thandi, second, march(1, "13:00"))
    wait(1h)
    begin(thandi, first)
    wait(70m)
    expect look_up(thandi, second).status is :booked
    expect begin(thandi, second) fails e and e.message.contains("on the same system")
    thandi.send(Server.work.begin_undoing(seen_now(thandi, first)))
    wait(25m)
    expect begin(thandi, second) fails e and e.message.contains("on the same system")
    thandi.send(Server.work.finish(seen_now(thandi, first)))
    begin(thandi, second)

    expect look_up(thandi, first).stage
      == :undone(Span { from: march(1, "12:00"), to: march(1, "13:35") })
    for id in [first, second] {
      seen = seen_now(thandi, id)
      for call in [
        Server.work.start(seen),
        Server.bookings.cancel(seen),
        Server.bookings.give_up(seen),
        Server.bookings.book(seen, march(2, "09:00")),
      ] {
        expect thandi.send(call) fails e and e.kind is :invalid
      }
    }
  })
}

test "nobody but a developer can do anything to a change" with scenarios {
  play(() => {
    (Packhouse { pieter, .. }, id) = booked_for_noon()
    wait(1h)
    (seen, plan) = (seen_now(pieter, id), look_up(pieter, id).plan)
    for person in [pieter, manager(), viewer()] {
      for command in Command.all {
        expect person.send(command.call(seen)) fails e and e.kind is :forbidden
      }

      expect person.send(Server.changes.update(id, Edit.of(plan, plan))) fails e
        and e.kind is :forbidden
    }
  })
}

test "a slow installation is flagged once undoing it would reach the next run" with scenarios {
  play(() => {
    (Packhouse { thandi, pieter, cartons, .. }, id) = booked_for_noon()
    pack(pieter, cartons, 1, "13:30", "17:00")
    wait(1h)
    begin(developer("Riaan"), id)
    wait(70m)
    expect look_up(thandi, id).clashes.is_empty() and look_up(thandi, id).owner == "Riaan"
    wait(1m)
    expect look_up(thandi, id).clashes.size == 1
  })
}

test "a change that's being undone is flagged by a run in its last minute, and not by one after"
    with scenarios {
  play(() => {
    (Packhouse { thandi, pieter, cartons, .. }, id) = undoing_until_half_past()
    pack(pieter, cartons, 1, "12:30", "17:00")
    expect look_up(thandi, id).clashes.is_empty()
    pack(pieter, cartons, 1, "12:29", "12:30")
    expect look_up(thandi, id).clashes.map(run => clock.hours_text(run.span)) == ["12:29–12:30"]
    wait(20m)  // It's running late now, so it has reached the other run too.
    expect look_up(thandi, id).clashes.size == 2
  })
}

test "a change that's being undone holds its system for all of its minutes for undoing"
    with scenarios {
  play(() => {
    (Packhouse { thandi, grading, .. }, _) = undoing_until_half_past()
    next = describe(thandi, [grading])
    expect thandi.send(Server.bookings.gaps(next))[0].span.from == march(1, "12:30")
    expect book_at(thandi, next, march(1, "12:29")) fails e and e.message.contains("same systems")
    book_at(thandi, next, march(1, "12:30"))
  })
}

test "a change that's under way keeps its system if the clock is set back to before it began"
    with scenarios {
  play(() => {
    (Packhouse { thandi, pieter, cartons, grading, .. }, first) = booked_for_noon()
    second = describe(thandi, [grading])
    book_at(thandi, second, march(1, "11:00"))
    wait(90m)
    begin(thandi, first)
    scenarios.move_clock(-90m)
    expect begin(thandi, second) fails e and e.message.contains("on the same system")
    pack(pieter, cartons, 1, "11:00", "11:30")
    expect look_up(thandi, first).clashes.size == 1
  })
}

// ## Through the page

test "a supervisor is warned of a change, and their run flags it on its developer's screen"
    with scenarios, test_tabs {
  play(() => {
    (Packhouse { thandi, pieter, .. }, id) = booked_for_noon()
    wait(1h)
    (desk, floor) = (thandi.open_tab("/changes/{id}"), pieter.open_tab("/runs"))
    expect desk.is_enabled("Mark started") and desk.count(css(".flag-count")) == 0

    floor.click("Add run")
    floor.type("Packing line", "Bagging")
    floor.type("Fruit or order", "Navels")
    floor.type("Date", "2027-03-01")
    floor.type("Starts", "12:50")
    expect floor.count(css(".landing")) == 0
    floor.type("Packing line", "Cartons")
    expect floor.has_text(
      css(".landing"),
      "“Upgrade” (Mon 1 Mar, 12:00–13:00). Your run comes first",
    )
    floor.click("Save run")

    wait(3s)
    expect desk.texts(css(".clash")) == ["Cartons is packing on Mon 1 Mar, 12:50–17:00 (Navels)."]
    expect desk.is_disabled("Mark started") and desk.texts(css(".flag-count")) == ["1 flagged"]
    desk.click("Book Mon 1 Mar, 17:00")
    desk.click("Book it")
    expect desk.texts(css(".change-status")) == ["Booked"] and desk.count(css(".clash")) == 0
    desk.click("Give up booking")
    expect desk.is_visible("Choose a gap")
  })
}

test "a booking that's missed comes to the top of the calendar, and is offered another gap"
    with scenarios, test_tabs {
  play(() => {
    (house, _) = booked_for_noon()
    wait(2h)
    tab = house.thandi.open_tab("/")
    expect tab.texts(css(".attention .badge, .attention strong, .attention .muted"))
      == ["Missed", "Upgrade", "It wasn't started, and needs another gap."]

    tab.click(css(".attention a"))
    expect tab.is_visible("Its booking has passed. Choose another gap.")
    expect tab.is_disabled("Mark started")
    expect tab.texts(css(".gaps strong")) == ["Mon 1 Mar, 13:05 to Mon 15 Mar, 13:05"]
  })
}

test "a change that's under way shows its deadlines, and is installed or undone"
    with scenarios, test_tabs {
  set_time_limit(120s)
  play(() => {
    (Packhouse { thandi, pieter, cartons, bagging, .. }, id) = booked_for_noon()
    pack(pieter, bagging, 1, "12:00", "17:00")
    pack(pieter, cartons, 1, "19:00", "23:00")
    pack(pieter, cartons, 1, "13:30", "17:00")
    wait(1h)
    tab = thandi.open_tab("/changes/{id}")
    tab.set_network(:lost_reply(1))
    tab.click("Mark started")
    wait(45m + 5s)
    expect tab.texts(css(".stats dd"))
      == ["12:40", "5 min ago", "13:10", "In 25 min", "13:30", "In 45 min"]
    expect pieter.open_tab("/changes/{id}").count(css("main button")) == 0

    if each(true, false) {
      tab.click("Mark installed")
      tab.click("It's working")
      expect tab.is_visible("It took 45 min to install.")
    } else {
      tab.click("Begin undoing")
      expect tab.is_visible("It should be undone by 13:05.")
      tab.click("Mark undone")
      expect tab.is_visible("It took 45 min to try it and undo it.")
    }
  })
}

test "the last moment to begin undoing is shown in time, even if undoing takes a day"
    with scenarios, test_tabs {
  play(() => {
    Packhouse { thandi, pieter, cartons, grading, .. } = packhouse()
    plan = Plan { title: "Move", system_ids: [grading], install_minutes: 30, undo_minutes: 1_440 }
    id = thandi.send(Server.changes.add(plan))
    pack(pieter, cartons, 2, "11:40", "17:00")
    book_at(thandi, id, march(1, "11:00"))
    begin(thandi, id)
    expect thandi.open_tab("/changes/{id}").texts(css(".stats dd"))
      == ["11:30", "In 30 min", "11:40", "In 40 min", "11:40", "In 24 h 40 min"]
  })
}

// ## Counting down without the server

const out_of_touch = "This page has lost touch with the server, so the runs may have changed."

test "the countdowns keep going when the network drops, with a warning until it's back"
    with scenarios, test_tabs {
  set_time_limit(120s)
  play(() => {
    (house, id) = installing_before_a_run()
    tab = house.thandi.open_tab("/changes/{id}")
    wait(5m + 5s)
    expect not tab.is_visible(out_of_touch)
    tab.set_network(:offline)
    wait(25m)
    expect tab.texts(css(".stats dd"))
      == ["12:40", "In 10 min", "12:40", "In 10 min", "13:00", "In 30 min"]
    expect tab.is_visible(out_of_touch) and tab.count(css(".out-of-touch button")) == 0

    tab.click("Dismiss")
    wait(20m)
    expect tab.texts(css(".stats dd"))
      == ["12:40", "10 min ago", "12:40", "10 min ago", "13:00", "In 10 min"]
    expect tab.is_visible(out_of_touch)

    pack(house.pieter, house.cartons, 1, "12:55", "13:00")
    tab.set_network(:ok)
    wait(5s)
    expect not tab.is_visible(out_of_touch)
    expect tab.texts(css(".stats dd"))[2..] == ["12:35", "15 min ago", "12:55", "In 5 min"]
  })
}

// Reads each countdown back as the minute that it takes the time to be. None is over an hour.
fn minutes_shown(tab: BrowserTab) -> List<Minute> {
  tab.texts(css(".stats dd")).chunks(2).map(pair => {
    words = pair[1].words().list()
    count = words.filter_map(word => word.to_int()).first() else 0
    minutes = if words.has("h") { 60 * count } else { count }
    march(1, pair[0]) + if pair[1].ends_with("ago") { minutes } else { -minutes }
  })
}

fn is_right_to_a_minute(tab: BrowserTab, house: Packhouse) -> Bool {
  now = house.pieter.send(Server.calendar.this_minute())
  minutes_shown(tab).map(minute => (minute - now).abs() <= 1) == [true, true, true]
}

// A tab goes by this until the scene next waits, which puts its clock right.
type WrongClock { fast: Duration }

WrongClock is Clock {
  fn now(self) -> Moment { Clock.now() + @fast }
  fn monotonic(self) -> MonotonicTime { Clock.monotonic() }
  fn monotonic_micros(self) -> Int { Clock.monotonic_micros() }
}

type MinutesFast = Int where -600 <= it <= 600
type Seconds = Int where 5 <= it <= 130
type Mishap = drops | returns | is_hidden | goes_away_and_back
type Mishaps = List<(Mishap, Seconds)> where 3 <= it.size <= 5

fn Mishap.befall(self, tab: BrowserTab, time: Duration) {
  match self {
    :drops => tab.set_network(:offline)
    :returns => tab.set_network(:ok)
    :is_hidden => tab.hide()
    :goes_away_and_back => tab.back()
  }

  wait(time)
  if self is :is_hidden { tab.show() }
  if self is :goes_away_and_back { tab.forward() }
  wait(1s)
}

test "every countdown is right to within a minute, and says when the page is out of touch" (
  minutes_fast: MinutesFast,
  opened_after: Seconds,
  mishaps: Mishaps,
) with scenarios, test_tabs {
  set_time_limit(120s)
  play(() => {
    (house, _) = installing_before_a_run()
    wait(1s * opened_after)
    tab = with Clock = WrongClock { fast: 1m * minutes_fast } {
      opened = house.thandi.open_tab("/changes")
      opened.click("Upgrade")
      expect is_right_to_a_minute(opened, house)
      opened
    }

    var offline_for: Int? = none
    for (mishap, seconds) in mishaps {
      mishap.befall(tab, 1s * seconds)
      if mishap is :drops { offline_for = offline_for else 0 }
      offline_for = if mishap is :returns { none } else { offline_for.map(it => it + seconds + 1) }

      // Back and Forward may need the server, and then there's no countdown to be wrong.
      if tab.count(css(".stats")) == 0 and offline_for is not none { return }
      expect is_right_to_a_minute(tab, house)
      if offline_for is none { expect tab.count(css(".standing > [role=alert]")) == 0 }
      if (offline_for else 0) >= 120 { expect tab.is_visible(out_of_touch) }
    }
  })
}

// Moving a scene's clock fires no timer, so to the page it's sleep or a clock that's been set.
test "offline, a countdown allows for sleep while it's hidden, and doesn't follow the clock"
    with scenarios, test_tabs {
  in_doubt =
    "This device's clock has jumped by 30 min. If it was asleep, you have that much less time."
  (is_hidden, jump, shown) = each((true, 30, "12:30"), (false, 30, "12:00"), (false, -10, "12:00"))
  play(() => {
    (house, id) = installing_before_a_run()
    tab = house.thandi.open_tab("/changes/{id}")
    tab.set_network(:offline)
    if is_hidden { tab.hide() }
    scenarios.move_clock(1m * jump)
    wait(2s)
    if is_hidden { tab.show() }
    expect minutes_shown(tab) == [march(1, shown); 3]
    expect tab.is_visible(out_of_touch) == (jump > 0)
    expect tab.is_visible(in_doubt) == (jump > 0 and not is_hidden)

    tab.set_network(:ok)
    wait(5s)
    expect tab.texts(css(".stats dd"))[1] == "In {40 - jump} min"
    expect tab.count(css(".standing > [role=alert]")) == 0
  })
}

test "the warnings go as soon as the network is back, even within the same minute"
    with scenarios, test_tabs {
  play(() => {
    (house, id) = installing_before_a_run()
    tab = with Clock = WrongClock { fast: -1h } { house.thandi.open_tab("/changes/{id}") }
    tab.set_network(:offline)
    wait(5s)
    expect tab.count(css(".standing > [role=alert]")) == 2
    tab.set_network(:ok)
    wait(5s)
    expect tab.count(css(".standing > [role=alert]")) == 0 and is_right_to_a_minute(tab, house)
  })
}
