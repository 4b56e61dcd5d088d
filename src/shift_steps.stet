// What entering a shift, editing it or stopping it would do to the runs.
import calls
import time { Date }
import ../share/clock
import ../share/patterns { last_pattern }
import ../share/spans { Minute }
import ./effects { Effect, WhyLeft }
import ./overlaps
import ./promises { is_loose }
import ./settled_days { is_settled }
import ./shift_runs
import ./shifts
import ./state { Pattern, Run, State }

const days_ahead = 365

// Returns what entering a shift with this id would do.
pub fn entering(db: State, id: Str, pattern: Pattern, now: Minute) -> Effect {
  claim if succeeds { result.carries_out(db, :enter(pattern), id, now) }

  check_date(pattern.first, now)
  check_pattern(db, pattern, now)
  added = shift_runs.given_by(id, pattern).filter(run => now < run.span.to)
  if added.is_empty() {
    fail calls.invalid("That shift would make no runs. Check its dates and weekdays.")
  }

  effect = Effect { added }
  overlaps.check_effect(db, effect)
  effect
}

pub fn updating(db: State, id: Str, form: Pattern, now: Minute) -> Effect {
  claim if succeeds {
    every step_id: Text { result.carries_out(db, :update(id, form), step_id, now) }
  }

  check_date(form.first, now)
  pattern = shifts.applied(shifts.unended(db, id, now), form)
  check_pattern(db, pattern, now)
  effect = replacing(db, id, form.first, shift_runs.given_by(id, pattern), now)
  overlaps.check_effect(db, effect)
  effect
}

pub fn stopping(db: State, id: Str, from: Date, now: Minute) -> Effect {
  claim if succeeds {
    every step_id: Text { result.carries_out(db, :stop(id, from), step_id, now) }
  }

  check_date(from, now)
  shift = shifts.unended(db, id, now)
  last = last_pattern(shift.patterns).last
  if last < from {
    fail calls.invalid(
      "That shift's last date is {clock.date_text(last)}, so it can't be stopped from a later one."
    )
  }

  replacing(db, id, from, [], now)
}

// Returns what it takes for the shift's runs from this day to be `wanted`, but for settled days.
fn replacing(db: State, id: Str, from: Date, wanted: [Run], now: Minute) -> Effect {
  proved require every run in wanted { run.source == :shift(id) and from.day_number() <= run.day() }
  claim every run in result.added { wanted.has(run) and is_loose(db, id, from, run, now) }
  claim every it in result.altered {
    db.runs.row(it.0) == it.1
      and is_loose(db, id, from, it.1, now)
      and wanted.has(it.2)
      and is_loose(db, id, from, it.2, now)
  }

  claim every it in result.removed {
    db.runs.row(it.0) == it.1 and is_loose(db, id, from, it.1, now)
  }

  claim result.is_consistent() and result.put_back.is_empty()
  claim every run in wanted {
    if now < run.span.to and is_loose(db, id, from, run, now) { result.leads_to(db.runs, run) }
  }

  claim every run_id: Text {
    if db.runs.row(run_id) is some(run) and is_loose(db, id, from, run, now) {
      result.reaches(run_id) or (wanted.has(run) and now < run.span.to)
    }
  }

  own = shift_runs.saved_from(db.runs, id, from)
  begun = settled_days.begun_runs(db.runs, id, from, now)
  loose = own.filter(((_, run)) => run.source is :shift(_) and not is_settled(db, id, begun, run))
  due = wanted.filter(run => now < run.span.to and not is_settled(db, id, begun, run))
  left = own.filter_map(((_, run)) => (try why_left(db, id, begun, run, now), run))
  Effect { ..effects.difference(loose, due), left }
}

// Gives none for a run that's over, or that still follows its shift.
fn why_left(db: State, id: Str, begun: [Run], run: Run, now: Minute) -> WhyLeft? {
  if run.span.to <= now { return none }
  if run.span.has(now) { return :packing_now }
  if run.source is :edited(_) { return :edited_alone }

  // Its day was settled when it was called off.
  if is_settled(db, id, begun, run) { :was_put_back } else { none }
}

fn check_date(date: Date, now: Minute) {
  if date.day_number() < clock.day_of(now) {
    fail calls.invalid("That date has passed. Choose today or later.")
  }
}

fn check_pattern(db: State, pattern: Pattern, now: Minute) {
  db.check_lines(pattern.line_ids)
  if pattern.last < pattern.first {
    fail calls.invalid("The last date can't be before {clock.date_text(pattern.first)}.")
  }

  if pattern.last.day_number() > clock.day_of(now) + days_ahead {
    fail calls.invalid("The last date is over {days_ahead} days away.")
  }
}
