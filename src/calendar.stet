// What's happening when.
import time { Date }
import server/backend { Now, User }
import ../share/clock
import ../share/spans { Minute, Span }
import ./changes { ListedChange }
import ./runs { Packing }
import ./schedule
import ./state { Run, Runs, State }

// The page goes by the server's clock, since that's the one that decides.
export query this_minute(_: User, now: Now) -> Minute { clock.minute_of(now) }

// A countdown needs the seconds too, to carry on from them without the server.
export query this_moment(_: User, now: Now) -> Moment { now }

pub data Lane { line: Text, runs: List<Packing> }

// A stretch that's still to come, when none of the lanes has a run. It's given whole, even if it
// runs on outside the week. If no run follows it, it has no end, and `span` stops with the week.
pub data Quiet { span: Span, has_end: Bool }

pub data Week { span: Span, lanes: List<Lane>, quiet: List<Quiet>, changes: List<ListedChange> }

// Gives the seven days from `first_day`, or from today. Given a system's id, it has only that
// system's lines and changes.
export query week(_: User, now: Now, db: State, first_day: Date?, system_id: Text) -> Week {
  minute = clock.minute_of(now)
  span = clock.days_from(clock.midnight(first_day else clock.date_of(minute)), 7)
  system = db.systems.get(system_id)
  line_ids = db.lines.all().keys().filter(id => system?.line_ids.has(id) else true)
  shown_runs = schedule.runs_during(db.runs, span).filter(run => line_ids.has(run.line_id))
  Week {
    span,
    lanes: line_ids.map(id => lane(db, id, shown_runs)),
    quiet: quiet_times(db.runs, line_ids, span, minute),
    changes: changes_during(db, span, minute)
      .filter(change => system is none or change.plan.system_ids.has(system_id)),
  }
}

fn lane(db: State, line_id: Str, all_runs: [Run]) -> Lane {
  own_runs = all_runs.filter(run => run.line_id == line_id)
  Lane { line: db.line_name(line_id), runs: own_runs.map(run => runs.packing(db, run)) }
}

fn quiet_times(all_runs: Runs, line_ids: [Text], week: Span, now: Minute) -> List<Quiet> {
  if week.to <= now { return [] }

  // The window reaches to a run on each side of the week, so that no stretch is cut short.
  var from = now, next_end: Minute? = none
  for row in all_runs.all_by(it => it.ends).after(now).through(week.from).reversed() {
    if not line_ids.has(row.value().line_id) { continue }
    from = row.value().span.to
    break
  }

  for row in all_runs.all_by(it => it.ends).after(week.to) {
    if not line_ids.has(row.value().line_id) { continue }
    next_end = row.value().span.to
    break
  }

  window = Span { from, to: next_end else week.to }
  busy = schedule.runs_during(all_runs, window).filter(run => line_ids.has(run.line_id))
  found = spans.gaps(window, busy.map(run => run.span), 1).filter(gap => gap.overlaps(week))
  found.map(span => Quiet { span, has_end: span.to < window.to })
}

fn changes_during(db: State, span: Span, now: Minute) -> List<ListedChange> {
  ended = db.changes.all_by(it => it.ended).after(span.from).to_list()
  found = (ended + schedule.open_changes(db.changes)).map(
    ((id, change)) => changes.listed(db, id, change, now)
  )
  found
    .filter(change => change.span is some(held) and held.overlaps(span))
    .sorted_by(change => change.span?.from else 0)
}
