// Weekly shifts, and the runs that they make.
import calls
import time { Date }
import server/backend { Now, User }
import ../share/clock
import ../share/spans { Minute }
import ./schedule
import ./state { Pattern, Run, Runs, Shift, Shifts, State }
import ./steps { Effect }

const days_ahead = 365

pub data ListedPattern { lines: List<Text>, pattern: Pattern }
pub data ListedShift { key id: Text, patterns: List<ListedPattern> }

// Gives the shifts that haven't ended, in the order that they were entered.
export query list(_: User, now: Now, db: State) -> List<ListedShift> {
  current(db.shifts, clock.minute_of(now)).map(((id, shift)) => ListedShift {
    id,
    patterns: shift.patterns.map(pattern => ListedPattern {
      lines: db.line_names(pattern.line_ids),
      pattern,
    }),
  })
}

fn current(shifts: Shifts, now: Minute) -> List<(Text, Shift)> {
  shifts.all().to_list().filter(((_, shift)) => not has_ended(shift, now))
}

// A shift lasts to the end of its last date, or of that date's night run.
fn has_ended(shift: Shift, now: Minute) -> Bool {
  Pattern { last, starts, ends, weekdays, .. } = shift.patterns.last() else return true
  is_packing =
    weekdays.has(clock.weekday(last.day_number())) and now < clock.shift(last, starts, ends).to
  last.day_number() < clock.day_of(now) and not is_packing
}

pub fn is_in_a_shift(shifts: Shifts, line_id: Str, now: Minute) -> Bool {
  current(shifts, now).any(((_, shift)) => shift.patterns.any(it => it.line_ids.has(line_id)))
}

// Returns what entering a shift with this id would do.
pub fn entering(db: State, id: Str, pattern: Pattern, now: Minute) -> Effect {
  check_date(pattern.first, now)
  check_pattern(db, pattern, now)
  added = runs_of(id, pattern).filter(run => now < run.span.to)
  if added.is_empty() {
    fail calls.invalid("That shift would make no runs. Check its dates and weekdays.")
  }

  check_overlaps(db, added, _ => false)
  Effect { added }
}

pub fn updating(db: State, id: Str, form: Pattern, now: Minute) -> Effect {
  check_date(form.first, now)
  pattern = applied(unended(db, id, now), form)
  check_pattern(db, pattern, now)
  from = form.first.day_number()
  effect = replacing(db, id, from, runs_of(id, pattern), now)
  check_overlaps(db, effect.packing(), run => follows(run, id, from, now))
  effect
}

pub fn stopping(db: State, id: Str, from: Date, now: Minute) -> Effect {
  check_date(from, now)
  _ = unended(db, id, now)
  replacing(db, id, from.day_number(), [], now)
}

// Returns what it takes for the shift's runs from this day to be `wanted`, but for settled days.
fn replacing(db: State, id: Str, from: Int, wanted: [Run], now: Minute) -> Effect {
  own = db.runs.all_with_key(it => it.shift, id).to_list().filter(((_, run)) => from <= run.day())
  begun = own.filter(((_, run)) => run.source is :shift(_) and run.span.from <= now)
  due = wanted.filter(run => {
    now < run.span.to
      and not db.settled.has((id, run.line_id, run.day()))
      and not begun.any(((_, other)) => place(other) == place(run))
  })

  due_at = Map.of(due, run => (place(run), run))
  var effect = Effect {}, filled = Set<(Text, Int)>()
  for (run_id, run) in own {
    if not follows(run, id, from, now) {
      if now < run.span.to { effect.left.push(run) }
      continue
    }

    filled.add(place(run))
    match due_at.get(place(run)) {
      some(becomes) => if becomes != run { effect.altered.push((run_id, run, becomes)) }
      none => effect.removed.push((run_id, run))
    }
  }

  effect.added = due.filter(run => not filled.has(place(run)))
  effect
}

fn place(run: Run) -> (Text, Int) { (run.line_id, run.day()) }

// Says whether an edit of the shift from this day decides what becomes of the run.
fn follows(run: Run, id: Str, from: Int, now: Minute) -> Bool {
  run.source == :shift(id) and from <= run.day() and now < run.span.from
}

pub fn unended(db: State, id: Str, now: Minute) -> Shift {
  shift = db.shifts.get(id) else fail calls.not_found("There's no such shift.")
  if has_ended(shift, now) { fail calls.invalid("That shift has ended.") }
  shift
}

// An edit can't give a shift an earlier first date.
pub fn applied(shift: Shift, form: Pattern) -> Pattern {
  Pattern { ..form, first: if form.first < shift.first { shift.first } else { form.first } }
}

pub fn updated(shift: Shift, form: Pattern) -> Shift {
  var result = stopped(shift, form.first)
  result.patterns.push(applied(shift, form))
  result
}

pub fn stopped(shift: Shift, from: Date) -> Shift {
  eve = from.plus_days(-1) else panic("the date is today or later")
  earlier = shift.patterns.filter(pattern => pattern.first < from)
  Shift {
    first: shift.first,
    patterns: earlier.map(it => if it.last < from { it } else { Pattern { ..it, last: eve } }),
    revision: shift.revision + 1,
  }
}

fn check_date(date: Date, now: Minute) {
  if date.day_number() < clock.day_of(now) {
    fail calls.invalid("That date has passed. Choose today or later.")
  }
}

fn check_pattern(db: State, pattern: Pattern, now: Minute) {
  db.check_lines(pattern.line_ids)
  if pattern.last < pattern.first {
    fail calls.invalid("The last date can't be before {clock.date_text(pattern.first)}.")
  }

  if pattern.last.day_number() > clock.day_of(now) + days_ahead {
    fail calls.invalid("The last date is over {days_ahead} days away.")
  }
}

pub fn runs_of(id: Str, pattern: Pattern) -> List<Run> {
  Pattern { line_ids, fruit, starts, ends, weekdays, first, last } = pattern
  hours = clock.shift(first, starts, ends)
  var found = List<Run>()
  for day in first.day_number()..=last.day_number() {
    if not weekdays.has(clock.weekday(day)) { continue }
    span = clock.days_later(hours, day - first.day_number())
    found.append(line_ids.map(line_id => Run { line_id, fruit, span, source: :shift(id) }))
  }

  found
}

// This never looks at changes, since packing comes first.
fn check_overlaps(db: State, planned: [Run], makes_way: fn(Run) -> Bool) {
  met = planned.flat_map(run => {
    schedule.runs_during(db.runs, run.span)
      .filter(other => other.line_id == run.line_id and not makes_way(other))
  })

  if met.min_by(other => other.span.from) is some(other) {
    fail calls.invalid(
      "{db.line_name(other.line_id)} already has a run on {clock.span_text(other.span)}."
    )
  }
}
