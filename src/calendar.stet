// What's happening when.
import time { Date }
import server/backend { Now, User }
import ../share/clock
import ../share/spans { Minute, Span }
import ./changes { ListedChange }
import ./runs { Packing }
import ./schedule
import ./state { Run, State }

// The page goes by the server's clock, since that's the one that decides.
export query this_minute(_: User, now: Now) -> Minute { clock.minute_of(now) }

pub data Lane { line: Text, runs: List<Packing> }

// `quiet` has the times still to come when none of the lanes has a run.
pub data Week { span: Span, lanes: List<Lane>, quiet: List<Span>, changes: List<ListedChange> }

// Gives the seven days from `first_day`, or from today. Given a system's id, it has only that
// system's lines and changes.
export query week(_: User, now: Now, db: State, first_day: Date?, system_id: Text) -> Week {
  minute = clock.minute_of(now)
  span = clock.days_from(clock.midnight(first_day else clock.date_of(minute)), 7)
  system = db.systems.get(system_id)
  line_ids = db.lines.all().keys().filter(id => system?.line_ids.has(id) else true)
  shown_runs = schedule.runs_during(db.runs, span).filter(run => line_ids.has(run.line_id))
  Week {
    span,
    lanes: line_ids.map(id => lane(db, id, shown_runs)),
    quiet: quiet_times(span, shown_runs, minute),
    changes: changes_during(db, span, minute)
      .filter(change => system is none or change.plan.system_ids.has(system_id)),
  }
}

fn lane(db: State, line_id: Str, all_runs: [Run]) -> Lane {
  own_runs = all_runs.filter(run => run.line_id == line_id)
  Lane { line: db.line_name(line_id), runs: own_runs.map(run => runs.packing(db, run)) }
}

fn quiet_times(span: Span, busy: [Run], now: Minute) -> List<Span> {
  if span.to <= now { return [] }
  spans.gaps(Span { from: max(span.from, now), to: span.to }, busy.map(run => run.span), 1)
}

fn changes_during(db: State, span: Span, now: Minute) -> List<ListedChange> {
  ended = db.changes.all_by(it => it.ended).after(span.from).to_list()
  found = (ended + schedule.open_changes(db.changes)).map(
    ((id, change)) => changes.listed(db, id, change, now)
  )
  found
    .filter(change => change.span is some(held) and held.overlaps(span))
    .sorted_by(change => change.span?.from else 0)
}
