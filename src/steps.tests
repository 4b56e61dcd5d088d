import calls { Seen }
import time { Date }
import server/scenarios { TestClient, wait }
import ../share/clock { Weekday, march_date, o_clock }
import ./changes { describe }
import ./main { play }
import ./people { manager, viewer }
import ./runs { move_run, pack }
import ./state { Pattern }
import ./systems { Packhouse, packhouse }
import ./bookings
import ./history
import ./lines

pub const monday_to_friday: List<Weekday> = [:monday, :tuesday, :wednesday, :thursday, :friday]

// Navels from 06:00 to 17:00, Monday to Friday, from 1 to 12 March.
pub fn days_on(line_ids: List<Text>) -> Pattern {
  Pattern {
    line_ids,
    fruit: "Navels",
    starts: o_clock("06:00"),
    ends: o_clock("17:00"),
    weekdays: monday_to_friday,
    first: march_date(1),
    last: march_date(12),
  }
}

pub fn days(house: Packhouse) -> Pattern { days_on([house.cartons, house.bagging]) }

fn friday_nights(house: Packhouse) -> Pattern {
  Pattern {
    ..days_on([house.cartons]),
    starts: o_clock("18:00"),
    ends: o_clock("04:00"),
    weekdays: [:friday],
    last: march_date(14),
  }
}

// Previews a step and saves it.
pub fn take_step(person: TestClient, step: Step) -> Preview {
  shown = person.send(Server.steps.preview(step))
  person.send(Server.steps.save(step))
  shown
}

// Returns the message that a step is refused with, by its preview and by a save that skips that.
fn refusal(person: TestClient, step: Step) -> Text {
  saved = (planned(person), deeds(person))
  message = {
    _ = person.send(Server.steps.preview(step))
    Text("")
  } catch e {
    e.message
  }

  expect person.send(Server.steps.save(step)) fails e and e.message == message
  expect (planned(person), deeds(person)) == saved
  message
}

pub fn planned(person: TestClient) -> List<Text> {
  person.send(Server.runs.list()).map(run => "{run.line} {clock.span_text(run.span)}")
}

// Returns the history, newest first.
pub fn deeds(person: TestClient) -> List<Text> {
  person.send(Server.history.list(none)).entries.map(entry => entry.did)
}

// ## Entering a shift

test "a shift makes a run for each line and day, with one entry, and the gaps go round them"
    with scenarios {
  play(() => {
    house = packhouse()
    Packhouse { thandi, pieter, labels, .. } = house
    earlier = deeds(pieter)
    expect take_step(pieter, :enter(days(house))).added == 20
    all_runs = pieter.send(Server.runs.list())
    expect all_runs.size == 20 and all_runs.count(run => run.span.has(clock.march(1, "11:00"))) == 2
    expect deeds(pieter)[1..] == earlier
    expect deeds(pieter)[0]
      == "entered a shift of Navels on Cartons, Bagging (06:00–17:00, Mon–Fri, Mon 1 Mar to Fri 12 Mar), adding 20 runs"

    gaps = thandi.send(Server.bookings.gaps(describe(thandi, [labels])))
    expect clock.span_text(gaps[0].span) == "Mon 1 Mar, 17:00 to Tue 2 Mar, 06:00"
    expect clock.span_text(gaps[4].span) == "Fri 5 Mar, 17:00 to Mon 8 Mar, 06:00"
  })
}

test "a shift leaves out the runs that would already be over" with scenarios {
  (later, made) = each((5h + 59m, 20), (6h, 18))
  play(() => {
    house = packhouse()
    wait(later)
    expect take_step(manager(), :enter(days(house))).added == made
    expect planned(house.pieter).size == made
  })
}

test "a developer and a viewer see a shift, but can't enter one" with scenarios {
  play(() => {
    house = packhouse()
    _ = take_step(house.pieter, :enter(days(house)))
    for person in [house.thandi, viewer()] {
      expect person.send(Server.shifts.list()).map(shift => shift.patterns.map(it => it.pattern))
        == [[days(house)]]
      expect refusal(person, :enter(friday_nights(house)))
        .starts_with("Only a supervisor or a manager")
    }
  })
}

test "a night shift's runs end on the next day, and it's listed until the last one does"
    with scenarios {
  play(() => {
    house = packhouse()
    _ = take_step(house.pieter, :enter(Pattern { ..friday_nights(house), last: march_date(12) }))
    expect planned(house.pieter) == [
      "Cartons Fri 5 Mar, 18:00 to Sat 6 Mar, 04:00",
      "Cartons Fri 12 Mar, 18:00 to Sat 13 Mar, 04:00",
    ]
    wait(11 * 24h + 16h + 59m, jumps: 1)
    expect manager().send(Server.shifts.list()).size == 1
    wait(1m)
    expect manager().send(Server.shifts.list()).is_empty()
  })
}

test "a shift's dates are from today to 365 days ahead, and it has to make a run" with scenarios {
  play(() => {
    house = packhouse()
    (pieter, nights) = (house.pieter, friday_nights(house))
    for (pattern, reason) in [
      (Pattern { ..nights, first: march_date(15) }, "can't be before Mon 15 Mar"),
      (Pattern { ..nights, first: Date.of(2027, 2, 28) else never }, "has passed"),
      (Pattern { ..nights, last: Date.of(2028, 3, 1) else never }, "over 365 days away"),
      (Pattern { ..nights, last: Date.of(9999, 12, 31) else never }, "over 365 days away"),
      (Pattern { ..nights, weekdays: [:sunday], last: march_date(6) }, "would make no runs"),
      (Pattern { ..nights, line_ids: ["gone"] }, "has been removed"),
    ] {
      expect refusal(pieter, :enter(pattern)).contains(reason)
    }

    longest = Pattern { ..nights, last: Date.of(2028, 2, 29) else never }
    expect take_step(pieter, :enter(longest)).added == 52
  })
}

test "a shift has 1 to 10 different lines, and a weekday" {
  ids = List<Text>.filled_by(11, i => "{i}")
  expect [0, 1, 10, 11].filter(count => state.ShiftLines.of(ids[..count].list()) is not none)
    == [1, 10]
  expect state.ShiftLines.of(["1", "1"]) is none and state.Weekdays.of([]) is none
}

test "a shift that would overlap a run is refused whole, and names the earliest" with scenarios {
  play(() => {
    house = packhouse()
    Packhouse { pieter, cartons, bagging, .. } = house
    pack(pieter, cartons, 11, "05:00", "06:01")
    pack(pieter, bagging, 10, "16:00", "20:00")
    expect refusal(pieter, :enter(days(house)))
      == "Bagging already has a run on Wed 10 Mar, 16:00–20:00."

    [on_bagging, on_cartons] = pieter.send(Server.runs.list()) else never
    move_run(pieter, on_bagging, 10, "17:00", "20:00")
    expect refusal(pieter, :enter(days(house)))
      == "Cartons already has a run on Thu 11 Mar, 05:00–06:01."
    pieter.send(Server.runs.remove(Seen.of(on_cartons)))
    _ = take_step(pieter, :enter(days(house)))
    expect planned(pieter).size == 21
  })
}

test "a line can't be removed while a shift names it, even if it has no runs" with scenarios {
  play(() => {
    Packhouse { thandi, pieter, .. } = packhouse()
    spare = thandi.send(Server.lines.add("Spare"))
    _ = take_step(pieter, :enter(Pattern { ..days_on([spare]), last: march_date(1) }))
    pieter.send(Server.runs.remove(Seen.of(pieter.send(Server.runs.list())[0])))
    removal = Server.lines.remove(Seen.of(thandi.send(Server.lines.list())[2]))
    wait(12h + 59m)
    expect thandi.send(removal) fails e
      and e.message == "Spare is in a shift that hasn't ended, so it can't be removed."
    wait(1m)
    thandi.send(removal)
  })
}
