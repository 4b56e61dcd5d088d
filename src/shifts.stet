// Weekly shifts, and the runs that they make.
import calls
import time { Date }
import server/backend { Now, User }
import ../share/clock
import ../share/spans { Minute }
import ./effects { Effect }
import ./overlaps
import ./promises { is_loose }
import ./state { Pattern, Run, Runs, SettledDays, Shift, Shifts, State }

const days_ahead = 365

pub data ListedPattern { lines: List<Text>, pattern: Pattern }
pub data ListedShift { key id: Text, revision: Int, patterns: List<ListedPattern> }

// Gives the shifts that haven't ended, in the order that they were entered.
export query list(_: User, now: Now, db: State) -> List<ListedShift> {
  current(db.shifts, clock.minute_of(now)).map(((id, shift)) => ListedShift {
    id,
    revision: shift.revision,
    patterns: shift.patterns.map(pattern => ListedPattern {
      lines: db.line_names(pattern.line_ids),
      pattern,
    }),
  })
}

fn current(shifts: Shifts, now: Minute) -> List<(Text, Shift)> {
  shifts.all().to_list().filter(((_, shift)) => not has_ended(shift, now))
}

// A shift lasts to the end of its last date, or of that date's night run.
fn has_ended(shift: Shift, now: Minute) -> Bool {
  Pattern { last, starts, ends, weekdays, .. } = shift.patterns.last() else return true
  is_packing =
    weekdays.has(clock.weekday(last.day_number())) and now < clock.run_span(last, starts, ends).to
  last.day_number() < clock.day_of(now) and not is_packing
}

pub fn is_in_a_shift(shifts: Shifts, line_id: Str, now: Minute) -> Bool {
  current(shifts, now).any(((_, shift)) => shift.patterns.any(it => it.line_ids.has(line_id)))
}

// Returns what entering a shift with this id would do.
pub fn entering(db: State, id: Str, pattern: Pattern, now: Minute) -> Effect {
  claim if succeeds { result.carries_out(db, :enter(pattern), id, now) }

  check_date(pattern.first, now)
  check_pattern(db, pattern, now)
  added = runs_of(id, pattern).filter(run => now < run.span.to)
  if added.is_empty() {
    fail calls.invalid("That shift would make no runs. Check its dates and weekdays.")
  }

  effect = Effect { added }
  overlaps.check_effect(db, effect)
  effect
}

pub fn updating(db: State, id: Str, form: Pattern, now: Minute) -> Effect {
  claim if succeeds { result.carries_out(db, :update(id, form), "", now) }

  check_date(form.first, now)
  pattern = applied(unended(db, id, now), form)
  check_pattern(db, pattern, now)
  effect = replacing(db, id, form.first, runs_of(id, pattern), now)
  overlaps.check_effect(db, effect)
  effect
}

pub fn stopping(db: State, id: Str, from: Date, now: Minute) -> Effect {
  claim if succeeds { result.carries_out(db, :stop(id, from), "", now) }

  check_date(from, now)
  last = unended(db, id, now).patterns.last()?.last else panic("a shift with no dates has ended")
  if last < from {
    fail calls.invalid(
      "That shift's last date is {clock.date_text(last)}, so it can't be stopped from a later one."
    )
  }

  replacing(db, id, from, [], now)
}

// Returns what it takes for the shift's runs from this day to be `wanted`, but for settled days.
fn replacing(db: State, id: Str, from: Date, wanted: [Run], now: Minute) -> Effect {
  proved require every run in wanted { run.source == :shift(id) and from.day_number() <= run.day() }
  claim every run in result.added { wanted.has(run) and is_loose(db, id, from, run, now) }
  claim every it in result.altered {
    db.runs.row(it.0) == it.1
      and is_loose(db, id, from, it.1, now)
      and wanted.has(it.2)
      and is_loose(db, id, from, it.2, now)
  }

  claim every it in result.removed {
    db.runs.row(it.0) == it.1 and is_loose(db, id, from, it.1, now)
  }

  claim result.is_consistent() and result.put_back.is_empty()
  claim every run in wanted {
    if now < run.span.to and is_loose(db, id, from, run, now) { result.leads_to(db.runs, run) }
  }

  claim every run_id: Text {
    if db.runs.row(run_id) is some(run) and is_loose(db, id, from, run, now) {
      result.reaches(run_id) or (wanted.has(run) and now < run.span.to)
    }
  }

  own = runs_from(db.runs, id, from)
  begun = begun_runs(db.runs, id, from, now)
  loose = own.filter(((_, run)) => run.source is :shift(_) and not is_settled(db, id, begun, run))
  due = wanted.filter(run => now < run.span.to and not is_settled(db, id, begun, run))
  left = own
    .map(((_, run)) => run)
    .filter(
      run => now < run.span.to and (run.source is :edited(_) or is_settled(db, id, begun, run))
    )
  Effect { ..difference(loose, due), left }
}

// Returns a shift's runs from a date on, with their ids.
fn runs_from(runs: Runs, id: Str, from: Date) -> List<(Text, Run)> {
  claim every it in result {
    runs.row(it.0) == it.1
      and (it.1.source == :shift(id) or it.1.source == :edited(id))
      and from.day_number() <= it.1.day()
  }

  claim every run_id: Text {
    if runs.row(run_id) is some(run)
        and run.source == :shift(id)
        and from.day_number() <= run.day() {
      result.has((run_id, run))
    }
  }

  runs
    .all_with_key(it => it.shift, id)
    .to_list()
    .filter(((_, run)) => from.day_number() <= run.day())
}

fn place(run: Run) -> (Text, Int) { (run.line_id, run.day()) }

fn begun_runs(runs: Runs, id: Str, from: Date, now: Minute) -> List<Run> {
  claim are_those_begun(result, runs, id, from, now)

  runs_from(runs, id, from)
    .map(((_, run)) => run)
    .filter(run => run.source is :shift(_) and run.span.from <= now)
}

spec fn are_those_begun(found: [Run], runs: Runs, id: Str, from: Date, now: Minute) -> Bool {
  has_each = every run_id: Text {
    if runs.row(run_id) is some(run)
        and run.source == :shift(id)
        and from.day_number() <= run.day()
        and run.span.from <= now {
      found.has(run)
    }
  }

  has_each and every run in found {
    run.source == :shift(id)
      and run.span.from <= now
      and any run_id: Text { runs.row(run_id) == run }
  }
}

// If this is a shift's run, that shift leaves its line's day alone from now on.
pub fn settle(edit settled: SettledDays, run: Run) {
  if run.source is :shift(id) { settled.put((id, run.line_id, run.day()), ()) }
}

// Says whether the run's line and day are settled.
fn is_settled(db: State, id: Str, begun: [Run], run: Run) -> Bool {
  claim every from: Date {
    every now: Minute {
      if are_those_begun(begun, db.runs, id, from, now) and from.day_number() <= run.day() {
        result == promises.is_settled(db, id, run.line_id, run.day(), now)
      }
    }
  }

  db.settled.has((id, run.line_id, run.day())) or begun.any(other => place(other) == place(run))
}

// Returns what turns the `saved` runs into those that are `due`. One that stays on its line and day
// keeps its id.
fn difference(saved: [(Text, Run)], due: [Run]) -> Effect {
  claim every run in result.added { due.has(run) }
  claim every it in result.altered { saved.has((it.0, it.1)) and due.has(it.2) }
  claim every it in result.removed { saved.has(it) }
  claim result.is_consistent() and result.put_back.is_empty()
  claim every it in saved { due.has(it.1) or result.reaches(it.0) }
  claim every run in due {
    result.makes(run) or (not result.displaces(run) and any it in saved { it.1 == run })
  }

  due_at = Map.of(due, run => (place(run), run))
  var effect = Effect {}, reached = Set<Run>()
  for done, (id, run) in saved {
    invariant every it in saved[..done] { due.has(it.1) or effect.reaches(it.0) }
    invariant every it in effect.altered {
      saved.has((it.0, it.1)) and due_at.get(place(it.1)) == it.2 and it.1 != it.2
    }

    invariant every it in effect.removed { saved.has(it) and due_at.get(place(it.1)) is none }
    invariant every one in reached {
      (any it in effect.altered { it.2 == one })
        or (due_at.get(place(one)) == one and any it in saved { it.1 == one })
    }

    if due_at.get(place(run)) is some(becomes) {
      reached.add(becomes)
      if becomes != run { effect.altered.push((id, run, becomes)) }
    } else {
      effect.removed.push((id, run))
    }
  }

  effect.added = due.filter(run => not reached.has(run))
  effect
}

pub fn unended(db: State, id: Str, now: Minute) -> Shift {
  shift = db.shifts.get(id) else fail calls.not_found("There's no such shift.")
  if has_ended(shift, now) { fail calls.invalid("That shift has ended.") }
  shift
}

// An edit can't give a shift an earlier first date.
pub fn applied(shift: Shift, form: Pattern) -> Pattern {
  Pattern { ..form, first: if form.first < shift.first { shift.first } else { form.first } }
}

pub fn updated(shift: Shift, form: Pattern) -> Shift {
  var result = stopped(shift, form.first)
  result.patterns.push(applied(shift, form))
  result
}

pub fn stopped(shift: Shift, from: Date) -> Shift {
  eve = from.plus_days(-1) else panic("the date is today or later")
  earlier = shift.patterns.filter(pattern => pattern.first < from)
  Shift {
    first: shift.first,
    patterns: earlier.map(it => if it.last < from { it } else { Pattern { ..it, last: eve } }),
    revision: shift.revision + 1,
  }
}

fn check_date(date: Date, now: Minute) {
  if date.day_number() < clock.day_of(now) {
    fail calls.invalid("That date has passed. Choose today or later.")
  }
}

fn check_pattern(db: State, pattern: Pattern, now: Minute) {
  db.check_lines(pattern.line_ids)
  if pattern.last < pattern.first {
    fail calls.invalid("The last date can't be before {clock.date_text(pattern.first)}.")
  }

  if pattern.last.day_number() > clock.day_of(now) + days_ahead {
    fail calls.invalid("The last date is over {days_ahead} days away.")
  }
}

// The pattern gives this run to the shift with this id.
pub spec fn gives(id: Str, pattern: Pattern, run: Run) -> Bool {
  Pattern { line_ids, fruit, starts, ends, weekdays, first, last } = pattern
  (from, to) = (60 * starts.hour + starts.minute, 60 * ends.hour + ends.minute)
  midnight = 24 * 60 * run.day() - 2 * 60
  run.source == :shift(id)
    and run.fruit == fruit
    and line_ids.has(run.line_id)
    and first.day_number() <= run.day() <= last.day_number()
    and weekdays.has(clock.weekday(run.day()))
    and run.span.from == midnight + from
    and run.span.to == midnight + to + (if from < to { 0 } else { 24 * 60 })
}

pub fn runs_of(id: Str, pattern: Pattern) -> List<Run> {
  claim every run in result { gives(id, pattern, run) }
  claim every run: Run {
    if gives(id, pattern, run) { result.has(run) }
  }

  Pattern { line_ids, fruit, starts, ends, weekdays, first, last } = pattern
  hours = clock.run_span(first, starts, ends)
  var found = List<Run>()
  for day in first.day_number()..=last.day_number() {
    invariant every run: Run {
      if gives(id, pattern, run) and run.day() < day { found.has(run) }
    }

    if not weekdays.has(clock.weekday(day)) { continue }
    span = clock.days_later(hours, day - first.day_number())
    for done, line_id in line_ids {
      invariant every run: Run {
        if gives(id, pattern, run)
            and (run.day() < day or (run.day() == day and line_ids[..done].has(run.line_id))) {
          found.has(run)
        }
      }

      found.push(Run { line_id, fruit, span, source: :shift(id) })
    }
  }

  found
}
