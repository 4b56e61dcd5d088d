// Weekly shifts, and the dates that each one has.
import calls
import time { Date }
import server/backend { Now, User }
import ../share/clock
import ../share/patterns { last_pattern }
import ../share/spans { Minute }
import ./state { Pattern, Shift, Shifts, State }

pub data ListedPattern { lines: List<Text>, pattern: Pattern }
pub data ListedShift { key id: Text, revision: Int, patterns: List<ListedPattern> }

// Gives the shifts that haven't ended, in the order that they were entered.
export query list(_: User, now: Now, db: State) -> List<ListedShift> {
  current(db.shifts, clock.minute_of(now)).map(((id, shift)) => ListedShift {
    id,
    revision: shift.revision,
    patterns: shift.patterns.map(pattern => ListedPattern {
      lines: db.line_names(pattern.line_ids),
      pattern,
    }),
  })
}

fn current(shifts: Shifts, now: Minute) -> List<(Text, Shift)> {
  shifts.all().to_list().filter(((_, shift)) => not has_ended(shift, now))
}

// A shift lasts to the end of its last date, or of that date's night run.
fn has_ended(shift: Shift, now: Minute) -> Bool {
  if shift.patterns.is_empty() { return true }  // It was stopped from its first date, or sooner.
  Pattern { last, starts, ends, weekdays, .. } = last_pattern(shift.patterns)
  is_packing =
    weekdays.has(clock.weekday(last.day_number())) and now < clock.run_span(last, starts, ends).to
  last.day_number() < clock.day_of(now) and not is_packing
}

pub fn is_in_a_shift(shifts: Shifts, line_id: Str, now: Minute) -> Bool {
  current(shifts, now).any(((_, shift)) => shift.patterns.any(it => it.line_ids.has(line_id)))
}

pub fn unended(db: State, id: Str, now: Minute) -> Shift {
  shift = db.shifts.get(id) else fail calls.not_found("There's no such shift.")
  if has_ended(shift, now) { fail calls.invalid("That shift has ended.") }
  shift
}

// An edit can't give a shift an earlier first date.
pub fn applied(shift: Shift, form: Pattern) -> Pattern {
  Pattern { ..form, first: if form.first < shift.first { shift.first } else { form.first } }
}

pub fn updated(shift: Shift, form: Pattern) -> Shift {
  var result = stopped(shift, form.first)
  result.patterns.push(applied(shift, form))
  result
}

pub fn stopped(shift: Shift, from: Date) -> Shift {
  eve = from.plus_days(-1) else panic("the date is today or later")
  earlier = shift.patterns.filter(pattern => pattern.first < from)
  Shift {
    first: shift.first,
    patterns: earlier.map(it => if it.last < from { it } else { Pattern { ..it, last: eve } }),
    revision: shift.revision + 1,
  }
}
