// The days on a line that a shift leaves alone. Most are saved as settled, but one whose run has
// begun is found from that run, since nothing is saved at that minute.
import time { Date }
import ../share/spans { Minute }
import ./promises { has_day_of }
import ./shift_runs
import ./state { Run, Runs, SettledDays, State }

// If this is a shift's run, that shift leaves its line's day alone from now on.
pub fn settle(edit settled: SettledDays, run: Run) {
  if run.source is :shift(id) { settled.put((id, run.line_id, run.day()), ()) }
}

pub fn settle_each(edit settled: SettledDays, called_off: [(Text, Run)]) {
  claim every it in called_off { has_day_of(settled, it.1) }
  claim promises.has_all_of(settled, old settled)

  for done, (_, run) in called_off {
    invariant every it in called_off[..done] { has_day_of(settled, it.1) }

    settle(edit settled, run)
  }
}

// Says whether the run's line and day are settled. `begun` is from `begun_runs`.
pub fn is_settled(db: State, id: Str, begun: [Run], run: Run) -> Bool {
  claim every from: Date {
    every now: Minute {
      if are_those_begun(begun, db.runs, id, from, now) and from.day_number() <= run.day() {
        result == promises.is_settled(db, id, run.line_id, run.day(), now)
      }
    }
  }

  db.settled.has((id, run.line_id, run.day())) or begun.any(other => other.place() == run.place())
}

pub fn begun_runs(runs: Runs, id: Str, from: Date, now: Minute) -> List<Run> {
  claim are_those_begun(result, runs, id, from, now)

  shift_runs.saved_from(runs, id, from)
    .map(((_, run)) => run)
    .filter(run => run.source is :shift(_) and run.span.from <= now)
}

spec fn are_those_begun(found: [Run], runs: Runs, id: Str, from: Date, now: Minute) -> Bool {
  has_each = every run_id: Text {
    if runs.row(run_id) is some(run)
        and run.source == :shift(id)
        and from.day_number() <= run.day()
        and run.span.from <= now {
      found.has(run)
    }
  }

  has_each and every run in found {
    run.source == :shift(id)
      and run.span.from <= now
      and any run_id: Text { runs.row(run_id) == run }
  }
}
