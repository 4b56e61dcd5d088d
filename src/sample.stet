// A sample packhouse in mid-season, for trying the app out.
import calls
import server/backend { Tx, User }
import ../share/clock { Weekday }
import ../share/plans { Plan, Stage }
import ../share/spans { Minute, Span }
import ./access
import ./bookings
import ./runs { RunDetails }
import ./shift_runs
import ./state { Change, Line, Pattern, Run, Shift, State, System }

// Each of these sorts before any id that's made later.
const oranges = "0-1"
const lemons = "0-2"
const soft = "0-3"
const bagging = "0-4"

const labels = "0-5"
const grading = "0-6"
const pallets = "0-7"
const weighers = "0-8"

const orange_shift = "0-9"

// Returns a rush order that lands on one of the changes, for the page to enter next. It can't be
// saved here, since even the sample can't book a change over a run.
export mutation load(_: User, edit db: State, edit tx: Tx) -> RunDetails {
  access.permit(tx, :manage)
  if not db.is_empty() {
    fail calls.invalid("The sample can only be loaded into an empty packhouse.")
  }

  today = clock.start_of_day(clock.minute_of(tx.now))
  for (id, name) in developers { db.names.put(id, name) }
  for (id, name) in lines { db.lines.put(id, Line { name }) }
  for (id, system) in systems { db.systems.put(id, system) }
  pattern = valencias(today)
  db.shifts.insert(orange_shift, Shift { first: pattern.first, patterns: [pattern] })
  for run in shift_runs.given_by(orange_shift, pattern) + single_runs(today) {
    invariant every id: Text {
      if (old db.runs).row(id) is some(other) { db.runs.row(id) == other }
    }

    db.runs.insert(tx.new_id(), run)
  }

  add_changes(edit db, edit tx, today)
  RunDetails(Run {
    line_id: lemons,
    fruit: "Rush order for Jebel Ali",
    span: hours(today, 1, 16, 22),
  })
}

const developers: [(Str, Str)] = [("naledi", "Naledi Mokoena"), ("riaan", "Riaan Botha")]

const lines: [(Str, Str)] = [
  (oranges, "Orange line"),
  (lemons, "Lemon line"),
  (soft, "Soft citrus"),
  (bagging, "Bagging"),
]

const systems: List<(Text, System)> = [
  (
    labels,
    System {
      name: "Label printing",
      purpose: "Prints carton, bag and pallet labels with each grower's code.",
      line_ids: [oranges, lemons, soft, bagging],
    },
  ),
  (
    grading,
    System {
      name: "Fruit grading",
      purpose: "Sorts fruit by size, colour and blemishes on the camera sizers.",
      line_ids: [oranges, lemons, soft],
    },
  ),
  (
    pallets,
    System {
      name: "Pallet tracking",
      purpose: "Scans export pallets through inspection and into the cold rooms.",
      line_ids: [oranges, lemons],
    },
  ),
  (
    weighers,
    System {
      name: "Bag weighers",
      purpose: "Fills net bags to weight for local supermarkets.",
      line_ids: [bagging],
    },
  ),
]

fn at(today: Minute, day: Int, hour: Int) -> Minute {
  today + day * clock.minutes_a_day + hour * 60
}

fn hours(today: Minute, day: Int, from: Int, to: Int) -> Span {
  Span { from: at(today, day, from), to: at(today, day, to) }
}

fn valencias(today: Minute) -> Pattern {
  Pattern {
    line_ids: [oranges],
    fruit: "Valencias for Rotterdam",
    starts: clock.time_of(at(today, 0, 6)),
    ends: clock.time_of(at(today, 0, 17)),
    weekdays: Weekday.all.list(),
    first: clock.date_of(today),
    last: clock.date_of(at(today, 9, 0)),
  }
}

fn single_runs(today: Minute) -> List<Run> {
  var plan = List<Run>()
  for day in 0..10 {
    plan.push(Run { line_id: lemons, fruit: "Eureka lemons", span: hours(today, day, 7, 15) })
    if day % 2 == 0 {
      plan.push(Run {
        line_id: soft,
        fruit: "Nadorcott mandarins",
        span: hours(today, day, 19, 27),
      })
    }

    if day % 3 != 2 {
      plan.push(Run { line_id: bagging, fruit: "2 kg navels", span: hours(today, day, 8, 13) })
    }
  }

  plan
}

const label_layout = Plan {
  title: "New EU carton label layout",
  system_ids: [labels],
  install_minutes: 45,
  undo_minutes: 30,
  undo_steps: "1. Restore last week's templates.\n2. Restart the print spooler.\n3. Print a test label on each line.",
}

const blemish_model = Plan {
  title: "Retrain the black spot detector",
  system_ids: [grading],
  install_minutes: 120,
  undo_minutes: 60,
  undo_steps: "Switch back to the previous model, and run the calibration fruit through each sizer.",
}

const weigher_firmware = Plan {
  title: "Weigher firmware 4.2",
  system_ids: [weighers],
  install_minutes: 40,
  undo_minutes: 40,
}

const database_move = Plan {
  title: "Move the pallet database to the new server",
  system_ids: [pallets, labels],
  install_minutes: 75,
  undo_minutes: 30,
  undo_steps: "Point the scanners and printers back at the old server.",
}

fn add_changes(edit db: State, edit tx: Tx, today: Minute) {
  add_change(edit db, edit tx, "naledi", label_layout, :booked(at(today, 1, 18)))
  add_change(edit db, edit tx, "riaan", weigher_firmware, :booked(at(today, 2, 10)))
  add_change(edit db, edit tx, "riaan", blemish_model, :booked(at(today, 3, 18)))
  add_change(edit db, edit tx, "naledi", database_move, :unbooked)
}

fn add_change(edit db: State, edit tx: Tx, owner_id: Str, plan: Plan, stage: Stage) {
  id = tx.new_id()
  if stage is :booked(start)
      and bookings.obstacle(db, id, plan, start, clock.minute_of(tx.now)) is not none {
    panic("the sample's changes fit between its runs")
  }

  db.changes.insert(id, Change { plan, owner_id, stage })
}
