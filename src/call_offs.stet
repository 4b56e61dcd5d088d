// Calling off packing, as for a day of rain, and putting it back if the rain stays away.
import calls
import time { Date }
import ../share/clock
import ../share/spans { Minute }
import ./effects { Effect, WhyLeft }
import ./overlaps
import ./promises
import ./runs { Days }
import ./state { LinesAndDates, Run, Runs, State }

pub fn calling_off(db: State, chosen: LinesAndDates, now: Minute) -> Effect {
  claim if succeeds {
    every step_id: Text { result.carries_out(db, :call_off(chosen), step_id, now) }
  }

  LinesAndDates { line_ids, first, days } = chosen
  db.check_lines(line_ids)
  found = runs_on(db.runs, line_ids, first, days)
  removed = found.filter(((_, run)) => now < run.span.from)
  if removed.is_empty() {
    fail calls.invalid(
      "There's nothing to call off. Those lines have no run still to begin on those dates."
    )
  }

  packing = found.filter(((_, run)) => run.span.has(now))
  Effect { removed, left: packing.map(((_, run)) => (WhyLeft.packing_now, run)) }
}

pub fn putting_back(db: State, chosen: LinesAndDates, now: Minute) -> Effect {
  claim if succeeds {
    every step_id: Text { result.carries_out(db, :put_back(chosen), step_id, now) }
  }

  claim if succeeds { only_puts_back(result, db) }

  LinesAndDates { line_ids, first, days } = chosen
  db.check_lines(line_ids)
  put_back = runs_on(db.called_off, line_ids, first, days).filter(((_, run)) => now < run.span.to)
  if put_back.is_empty() {
    fail calls.invalid(
      "There's nothing to put back. Those lines have no called-off run still to end on those dates."
    )
  }

  check_apart(db, put_back)
  effect = Effect { put_back }
  overlaps.check_effect(db, effect)
  effect
}

// It only puts back runs as they're kept, and none of those overlaps another on its line.
pub spec fn only_puts_back(effect: Effect, db: State) -> Bool {
  effect.added.is_empty() and are_apart(effect.put_back) and every it in effect.put_back {
    db.called_off.row(it.0) == it.1 and every id: Text {
      if db.runs.row(id) is some(other) { not promises.collide(it.1, other) }
    }
  }
}

spec fn are_apart(found: [(Text, Run)]) -> Bool {
  every it in found {
    every other in found { it == other or not promises.collide(it.1, other.1) }
  }
}

// A run can be entered in the time of one that was called off, and then be called off too.
fn check_apart(db: State, put_back: [(Text, Run)]) {
  claim if succeeds { are_apart(put_back) }

  // This has the latest run so far on each line.
  var latest = Map<Text, Run>()
  in_order = put_back.sorted_by(it => it.1.span.from)
  for done, (_, run) in in_order {
    invariant are_apart(in_order[..done])
    invariant every it in in_order[..done] {
      latest.get(it.1.line_id) is some(last) and it.1.span.to <= last.span.to
    }

    if latest.get(run.line_id) is some(earlier) and run.span.from < earlier.span.to {
      fail calls.invalid(
        "Two called-off runs on {db.line_name(run.line_id)} overlap: {run_text(earlier)} and {run_text(run)}. Enter the one that you need by hand, and put back the other lines and dates."
      )
    }

    latest[run.line_id] = run
  }
}

fn run_text(run: Run) -> Text { "{run.fruit} ({clock.span_text(run.span)})" }

// Returns the runs of these lines and dates, with their ids.
fn runs_on(runs: Runs, line_ids: [Text], first: Date, days: Days) -> List<(Text, Run)> {
  spec day = first.day_number()
  claim every it in result {
    runs.row(it.0) == it.1 and line_ids.has(it.1.line_id) and day <= it.1.day() < day + days
  }

  claim every id: Text {
    if runs.row(id) is some(run) and line_ids.has(run.line_id) and day <= run.day() < day + days {
      result.has((id, run))
    }
  }

  dates = clock.days_from(clock.midnight(first), days)

  // No run lasts over a day, so one that ends later than this begins after those dates.
  nearby = runs.all_by(it => it.ends).after(dates.from).before(dates.to + clock.minutes_a_day)
  nearby.to_list().filter(((_, run)) => dates.has(run.span.from) and line_ids.has(run.line_id))
}
