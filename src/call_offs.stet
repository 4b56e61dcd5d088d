// Calling off packing, as for a day of rain.
import calls
import ../share/clock
import ../share/spans { Minute }
import ./state { CallOff, State }
import ./steps { Effect }

pub fn calling_off(db: State, call_off: CallOff, now: Minute) -> Effect {
  CallOff { line_ids, first, days } = call_off
  db.check_lines(line_ids)
  dates = clock.days_from(clock.midnight(first), days)

  // No run lasts over a day, so one that ends later than this begins after those dates.
  nearby = db.runs.all_by(it => it.ends).after(dates.from).before(dates.to + clock.minutes_a_day)
  found = nearby.to_list().filter(((_, run)) => dates.has(run.span.from) and line_ids.has(run.line_id))
  removed = found.filter(((_, run)) => now < run.span.from)
  if removed.is_empty() {
    fail calls.invalid("There's nothing to call off. Those lines have no run still to begin on those dates.")
  }

  Effect { removed, left: found.map(((_, run)) => run).filter(run => run.span.has(now)) }
}
