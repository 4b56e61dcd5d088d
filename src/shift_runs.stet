// A shift's runs: those that a pattern gives it, and those that are saved.
import time { Date }
import ../share/clock
import ./state { Pattern, Run, Runs }

// The pattern gives this run to the shift with this id.
pub spec fn gives(id: Str, pattern: Pattern, run: Run) -> Bool {
  Pattern { line_ids, fruit, starts, ends, weekdays, first, last } = pattern
  (from, to) = (60 * starts.hour + starts.minute, 60 * ends.hour + ends.minute)
  midnight = 24 * 60 * run.day() - 2 * 60
  run.source == :shift(id)
    and run.fruit == fruit
    and line_ids.has(run.line_id)
    and first.day_number() <= run.day() <= last.day_number()
    and weekdays.has(clock.weekday(run.day()))
    and run.span.from == midnight + from
    and run.span.to == midnight + to + (if from < to { 0 } else { 24 * 60 })
}

pub fn given_by(id: Str, pattern: Pattern) -> List<Run> {
  claim every run in result { gives(id, pattern, run) }
  claim every run: Run {
    if gives(id, pattern, run) { result.has(run) }
  }

  Pattern { line_ids, fruit, starts, ends, weekdays, first, last } = pattern
  hours = clock.run_span(first, starts, ends)
  var found = List<Run>()
  for day in first.day_number()..=last.day_number() {
    invariant every run: Run {
      if gives(id, pattern, run) and run.day() < day { found.has(run) }
    }

    if not weekdays.has(clock.weekday(day)) { continue }
    span = clock.days_later(hours, day - first.day_number())
    for done, line_id in line_ids {
      invariant every run: Run {
        if gives(id, pattern, run)
            and (run.day() < day or (run.day() == day and line_ids[..done].has(run.line_id))) {
          found.has(run)
        }
      }

      found.push(Run { line_id, fruit, span, source: :shift(id) })
    }
  }

  found
}

// Returns a shift's saved runs from a date on, with their ids.
pub fn saved_from(runs: Runs, id: Str, from: Date) -> List<(Text, Run)> {
  claim every it in result {
    runs.row(it.0) == it.1
      and (it.1.source == :shift(id) or it.1.source == :edited(id))
      and from.day_number() <= it.1.day()
  }

  claim every run_id: Text {
    if runs.row(run_id) is some(run)
        and run.source == :shift(id)
        and from.day_number() <= run.day() {
      result.has((run_id, run))
    }
  }

  runs
    .all_with_key(it => it.shift, id)
    .to_list()
    .filter(((_, run)) => from.day_number() <= run.day())
}
