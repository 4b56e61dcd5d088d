// Weekly shifts, and the runs that they make.
import calls
import server/backend { Now, User }
import ../share/clock
import ../share/spans { Minute }
import ./schedule
import ./state { Pattern, Run, Runs, Shift, Shifts, State }

const days_ahead = 365

pub data ListedPattern { lines: List<Text>, pattern: Pattern }
pub data ListedShift { key id: Text, patterns: List<ListedPattern> }

// Gives the shifts that haven't ended, in the order that they were entered.
export query list(_: User, now: Now, db: State) -> List<ListedShift> {
  current(db.shifts, clock.minute_of(now)).map(((id, shift)) => ListedShift {
    id,
    patterns: shift.patterns.map(pattern => ListedPattern { lines: db.line_names(pattern.line_ids), pattern }),
  })
}

fn current(shifts: Shifts, now: Minute) -> List<(Text, Shift)> {
  shifts.all().to_list().filter(((_, shift)) => not has_ended(shift, now))
}

// A shift lasts to the end of its last date, or of that date's night run.
fn has_ended(shift: Shift, now: Minute) -> Bool {
  Pattern { last, starts, ends, weekdays, .. } = shift.patterns.last() else return true
  is_packing = weekdays.has(clock.weekday(last.day_number())) and now < clock.shift(last, starts, ends).to
  last.day_number() < clock.day_of(now) and not is_packing
}

pub fn is_in_a_shift(shifts: Shifts, line_id: Str, now: Minute) -> Bool {
  current(shifts, now).any(((_, shift)) => shift.patterns.any(it => it.line_ids.has(line_id)))
}

// Returns the runs of a shift that's being entered with this id.
pub fn first_runs(db: State, id: Str, pattern: Pattern, now: Minute) -> List<Run> {
  check_pattern(db, pattern, now)
  added = runs_of(id, pattern).filter(run => now < run.span.to)
  if added.is_empty() { fail calls.invalid("That shift would make no runs. Check its dates and weekdays.") }
  check_overlaps(db, added)
  added
}

fn check_pattern(db: State, pattern: Pattern, now: Minute) {
  db.check_lines(pattern.line_ids)
  if pattern.first.day_number() < clock.day_of(now) {
    fail calls.invalid("That date has passed. Choose today or later.")
  }

  if pattern.last < pattern.first {
    fail calls.invalid("The last date can't be before {clock.date_text(pattern.first)}.")
  }

  if pattern.last.day_number() > clock.day_of(now) + days_ahead {
    fail calls.invalid("The last date is over {days_ahead} days away.")
  }
}

fn runs_of(id: Str, pattern: Pattern) -> List<Run> {
  Pattern { line_ids, fruit, starts, ends, weekdays, first, last } = pattern
  hours = clock.shift(first, starts, ends)
  var found = List<Run>()
  for day in first.day_number()..=last.day_number() {
    if not weekdays.has(clock.weekday(day)) { continue }
    span = clock.days_later(hours, day - first.day_number())
    found.append(line_ids.map(line_id => Run { line_id, fruit, span, source: :shift(id) }))
  }

  found
}

// This never looks at changes, since packing comes first.
fn check_overlaps(db: State, planned: [Run]) {
  met = planned.flat_map(run => {
    schedule.runs_during(db.runs, run.span).filter(other => other.line_id == run.line_id)
  })

  if met.min_by(other => other.span.from) is some(other) {
    fail calls.invalid("{db.line_name(other.line_id)} already has a run on {clock.span_text(other.span)}.")
  }
}
