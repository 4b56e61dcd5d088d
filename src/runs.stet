// Packing runs, which supervisors enter.
import calls { Edit, Seen }
import time { Date, TimeOfDay }
import server/backend { Now, Tx, User }
import server/store
import ../share/clock
import ../share/spans { Minute, Span }
import ./access
import ./overlaps
import ./roles
import ./settled_days
import ./state { Changes, Line, Run, Runs, Source, State }

pub type Days = Int where 1 <= it <= 14, "Choose from 1 to 14 days."

pub data RunDetails {
  line_id: Text,
  fruit: state.Fruit,
  date: Date,
  starts: TimeOfDay,
  ends: TimeOfDay,
}

pub data ListedRun {
  key id: Text,
  line: Text,
  span: Span,
  details: RunDetails,
  source: Source = :single,
}

// A run as it's shown beside a change, or on the calendar.
pub data Packing { line: Text, fruit: Text, span: Span }

pub fn packing(db: State, run: Run) -> Packing {
  Packing { line: db.line_name(run.line_id), fruit: run.fruit, span: run.span }
}

pub fn RunDetails.new(run: Run) -> RunDetails {
  RunDetails {
    line_id: run.line_id,
    fruit: run.fruit,
    date: clock.date_of(run.span.from),
    starts: clock.time_of(run.span.from),
    ends: clock.time_of(run.span.to),
  }
}

fn RunDetails.run(self, days_later: Int = 0) -> Run {
  Run {
    line_id: @line_id,
    fruit: @fruit,
    span: clock.days_later(clock.run_span(@date, @starts, @ends), days_later),
  }
}

fn listed(db: State, id: Str, run: Run) -> ListedRun {
  ListedRun {
    id,
    line: db.line_name(run.line_id),
    span: run.span,
    details: RunDetails(run),
    source: run.source,
  }
}

// Gives the runs from today on, soonest first. One that ended earlier today may need extending.
export query list(_: User, now: Now, db: State) -> List<ListedRun> {
  today = clock.start_of_day(clock.minute_of(now))
  found = db.runs.all_by(it => it.ends).from(today).map(row => listed(db, row.key(), row.value()))
  found.sorted_by(run => run.span.from)
}

// A run is accepted if it's on a listed line, isn't over, is at most 366 days away, and overlaps no
// other on its line. This isn't given the changes, so the claims that use it show that no change
// can have a run refused.
spec fn is_acceptable(
  lines: store.Table<Text, Line>,
  runs: Runs,
  run: Run,
  ends_after: Minute,
  replaces: Run?,
) -> Bool {
  lines.row(run.line_id) is not none
    and ends_after < run.span.to
    and run.span.from <= ends_after + 366 * 24 * 60
    and every id: Text {
      if runs.row(id) is some(other) and other.line_id == run.line_id and some(other) != replaces {
        other.span.to <= run.span.from or run.span.to <= other.span.from
      }
    }
}

spec fn is_planner(tx: Tx) -> Bool { roles.with_rank(tx.role) is :supervisor | :manager }

spec fn leaves_others_alone(before: Runs, after: Runs, id: Str) -> Bool {
  every other_id: Text {
    other_id == id or after.row(other_id) == before.row(other_id)
  }
}

// `run` is `saved` with an earlier end, and `saved` has begun and is still listed. It must also be
// on a listed line and overlap no other, as each run did when it was saved.
spec fn ends_early(db: State, saved: Run, run: Run, now: Minute) -> Bool {
  saved.span.from <= now
    and clock.start_of_day(now) <= saved.span.to
    and is_acceptable(db.lines, db.runs, saved, saved.span.from, saved)
    and run.line_id == saved.line_id
    and run.span.from == saved.span.from
    and run.span.to < saved.span.to
}

// Adds the same run on each of `days` days in a row.
export mutation add(_: User, edit db: State, edit tx: Tx, details: RunDetails, days: Days) {
  spec minute = clock.minute_of(old tx.now)
  claim succeeds
    == (is_planner(old tx) and every day in 0..days {
      is_acceptable(old db.lines, old db.runs, details.run(days_later: day), minute, none)
    })

  claim if succeeds {
    every day in 0..days {
      any id: Text { db.runs.row(id) == details.run(days_later: day) }
    }
  }

  claim every id: Text {
    if (old db.runs).row(id) is some(other) { db.runs.row(id) == other }
  }

  access.permit(tx, :plan_runs)
  now = clock.minute_of(tx.now)
  for day in 0..days {
    // The runs that have been added so far all end before this day's begins.
    invariant every id: Text {
      db.runs.row(id) == (old db.runs).row(id)
        or ((old db.runs).row(id) is none
          and db.runs.row(id) is some(added)
          and added.span.to <= details.run().span.from + day * clock.minutes_a_day)
    }

    // So each day that was accepted would have been without them.
    invariant every earlier in 0..day {
      is_acceptable(old db.lines, old db.runs, details.run(days_later: earlier), now, none)
    }

    run = details.run(days_later: day)
    check_run(db, run, ends_after: now, replaces: none)
    db.runs.insert(tx.new_id(), run)
  }
}

export mutation update(
  _: User,
  edit db: State,
  edit tx: Tx,
  id: Text,
  details: Edit<RunDetails>,
) -> RunDetails {
  claim if succeeds {
    old db.runs.row(id) is some(was)
      and db.runs.row(id) is some(run)
      and run == Run { ..(details.over(RunDetails(was)).run() catch _ { was }), source: run.source }
  }

  claim if succeeds and old db.runs.row(id) is some(was) and db.runs.row(id) is some(run) {
    if was.source is :shift(shift_id) {
      run == was or run.source == :edited(shift_id)
    } else {
      run.source == was.source
    }
  }

  // A supervisor can always record that a listed run finished early.
  claim if is_planner(old tx) and old db.runs.row(id) is some(was) {
    run = details.over(RunDetails(was)).run() catch _ { was }
    if ends_early(old db, was, run, clock.minute_of(old tx.now)) { succeeds }
  }

  claim leaves_others_alone(old db.runs, db.runs, id)

  saved = access.run(db, tx, id)
  var run = Run { ..details.over(RunDetails(saved)).run(), source: saved.source }
  ends_after = bound_on_end(saved.span, run.span.to, clock.minute_of(tx.now))
  check_run(db, run, ends_after, replaces: saved)
  if run != saved and saved.source is :shift(shift_id) {
    run.source = :edited(shift_id)
    settled_days.settle(edit db.settled, saved)
  }

  db.runs.put(id, run)
  RunDetails(run)
}

// Gives the minute that an edit's `end` has to be after. A run that has begun may have finished
// early, so it can be given any end today, or while it's listed, any earlier one since it began.
fn bound_on_end(saved: Span, end: Minute, now: Minute) -> Minute {
  if now < saved.from { return now }
  today = clock.start_of_day(now)
  if today <= saved.to and end < saved.to { min(today, saved.from) } else { today }
}

export mutation remove(_: User, edit db: State, edit tx: Tx, seen: Seen<ListedRun>) {
  claim if succeeds { db.runs.row(seen.value.id) is none }
  claim leaves_others_alone(old db.runs, db.runs, seen.value.id)

  id = seen.value.id
  saved = access.run(db, tx, id)
  seen.check_unchanged(listed(db, id, saved))
  settled_days.settle(edit db.settled, saved)
  db.runs.remove(id)
}

// This catches slips of the hand. It never looks at changes, since packing comes first.
fn check_run(db: State, run: Run, ends_after: Minute, replaces: Run?) {
  claim succeeds == is_acceptable(db.lines, db.runs, run, ends_after, replaces)

  if not db.lines.has(run.line_id) { fail calls.invalid("That line has been removed.") }
  if run.span.to <= ends_after {
    fail calls.invalid("That run would already be over. Check its date.")
  }

  if run.span.from > ends_after + 366 * clock.minutes_a_day {
    fail calls.invalid("That run is over a year away. Check its date.")
  }

  overlaps.check_run(db, run, replaces)
}

// ## Packing comes first

pub type RunEdit = update(id: Text, details: Edit<RunDetails>) | remove(Seen<ListedRun>)

// Nothing calls this, but it's proved for all of its arguments: whether a run can be edited or
// removed is the same whatever changes there are. `add` has a claim of its own.
pub fn edits_ignore_changes(
  user: User,
  db: State,
  tx: Tx,
  call: RunEdit,
  other_changes: Changes,
) -> Bool fails nothing {
  claim result

  var other = copy db
  other.changes = copy other_changes
  is_accepted(user, copy db, copy tx, call) == is_accepted(user, other, copy tx, call)
}

fn is_accepted(user: User, take db: State, take tx: Tx, call: RunEdit) -> Bool {
  // allow(lost-edit): This is a dry run.
  make_edit(user, edit db, edit tx, call) catch _ { return false }
  true
}

fn make_edit(user: User, edit db: State, edit tx: Tx, call: RunEdit) {
  match call {
    :update(id, details) => _ = update(user, edit db, edit tx, id, details)
    :remove(seen) => remove(user, edit db, edit tx, seen)
  }
}
