// Two runs on one line may not overlap. This never looks at changes, since packing comes first.
import calls
import ../share/clock
import ./effects { Effect }
import ./schedule
import ./state { Run, Runs, State }

// Refuses a step if a run that it makes would overlap one that stays.
pub fn check_effect(db: State, effect: Effect) {
  claim if succeeds {
    every run: Run {
      every id: Text {
        if effect.makes(run)
            and db.runs.row(id) is some(other)
            and other.line_id == run.line_id
            and not effect.displaces(other) {
          other.span.to <= run.span.from or run.span.to <= other.span.from
        }
      }
    }
  }

  leaving = Set.of(effect.leaving())
  refuse_over(db, effect.packing().flat_map(run => in_the_way(db.runs, run, leaving)))
}

// Refuses a single run if it would overlap any but the one that it replaces.
pub fn check_run(db: State, run: Run, replaces: Run?) {
  var leaving = Set<Run>()
  if replaces is some(saved) { leaving.add(saved) }
  refuse_over(db, in_the_way(db.runs, run, leaving))
}

fn in_the_way(runs: Runs, run: Run, leaving: Set<Run>) -> List<Run> {
  claim result.is_empty() == every id: Text {
    if runs.row(id) is some(other) and other.line_id == run.line_id and not leaving.has(other) {
      not other.span.overlaps(run.span)
    }
  }

  schedule.runs_during(runs, run.span)
    .filter(other => other.line_id == run.line_id and not leaving.has(other))
}

// Names the earliest of these runs, if there are any.
fn refuse_over(db: State, met: [Run]) {
  if met.min_by(other => other.span.from) is some(other) {
    fail calls.invalid(
      "{db.line_name(other.line_id)} already has a run on {clock.span_text(other.span)}."
    )
  }
}
