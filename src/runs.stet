// Packing runs, which supervisors enter.
import calls { Edit, Seen }
import time { Date, TimeOfDay }
import server/backend { Now, Tx, User }
import ../share/clock
import ../share/spans { Minute, Span }
import ./access
import ./schedule
import ./state { Run, State }

pub type Days = Int where 1 <= it <= 14, "Choose from 1 to 14 days."

pub data RunDetails {
  line_id: Text,
  fruit: state.Fruit,
  date: Date,
  starts: TimeOfDay,
  ends: TimeOfDay,
}

pub data ListedRun { key id: Text, line: Text, span: Span, details: RunDetails }

// A run as it's shown beside a change, or on the calendar.
pub data Packing { line: Text, fruit: Text, span: Span }

pub fn packing(db: State, run: Run) -> Packing {
  Packing { line: db.line_name(run.line_id), fruit: run.fruit, span: run.span }
}

pub fn RunDetails.new(run: Run) -> RunDetails {
  RunDetails {
    line_id: run.line_id,
    fruit: run.fruit,
    date: clock.date_of(run.span.from),
    starts: clock.time_of(run.span.from),
    ends: clock.time_of(run.span.to),
  }
}

fn RunDetails.run(self, days_later: Int = 0) -> Run {
  Run {
    line_id: @line_id,
    fruit: @fruit,
    span: clock.days_later(clock.shift(@date, @starts, @ends), days_later),
  }
}

fn listed(db: State, id: Str, run: Run) -> ListedRun {
  ListedRun { id, line: db.line_name(run.line_id), span: run.span, details: RunDetails(run) }
}

// Gives the runs from today on, soonest first. One that ended earlier today may need extending.
export query list(_: User, now: Now, db: State) -> List<ListedRun> {
  today = clock.start_of_day(clock.minute_of(now))
  found = db.runs.all_by(it => it.ends).from(today).map(row => listed(db, row.key(), row.value()))
  found.sorted_by(run => run.span.from)
}

// Adds the same run on each of `days` days in a row.
export mutation add(_: User, edit db: State, edit tx: Tx, details: RunDetails, days: Days) {
  access.permit(tx, :plan_runs)
  now = clock.minute_of(tx.now)
  for day in 0..days {
    run = details.run(days_later: day)
    check_run(db, run, ends_after: now, replaces: none)
    db.runs.insert(tx.new_id(), run)
  }
}

export mutation update(
  _: User,
  edit db: State,
  edit tx: Tx,
  id: Text,
  details: Edit<RunDetails>,
) -> RunDetails {
  saved = access.run(db, tx, id)
  run = details.over(RunDetails(saved)).run()

  // A run that has begun may have finished early, so it can be given any end today.
  now = clock.minute_of(tx.now)
  ends_after = if saved.span.from <= now { clock.start_of_day(now) } else { now }
  check_run(db, run, ends_after, replaces: saved)
  db.runs.put(id, run)
  RunDetails(run)
}

export mutation remove(_: User, edit db: State, edit tx: Tx, seen: Seen<ListedRun>) {
  id = seen.value.id
  saved = access.run(db, tx, id)
  seen.check_unchanged(listed(db, id, saved))
  db.runs.remove(id)
}

// This catches slips of the hand. It never looks at changes, since packing comes first.
fn check_run(db: State, run: Run, ends_after: Minute, replaces: Run?) {
  line = db.lines.get(run.line_id) else fail calls.invalid("That line has been removed.")
  if run.span.to <= ends_after {
    fail calls.invalid("That run would already be over. Check its date.")
  }

  if run.span.from > ends_after + 366 * clock.minutes_a_day {
    fail calls.invalid("That run is over a year away. Check its date.")
  }

  for other in schedule.runs_during(db.runs, run.span) {
    if other.line_id == run.line_id and some(other) != replaces {
      fail calls.invalid("{line.name} already has a run on {clock.span_text(other.span)}.")
    }
  }
}
