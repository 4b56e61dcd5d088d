// Finding a time for a change, and holding it.
import server/backend { Now, User }
import ../share/clock
import ../share/plans { Plan }
import ../share/spans { Minute, Span }
import ./schedule
import ./state { State }

const days_ahead = 14

// `is_unplanned` warns that a line has no runs entered after the gap begins, so the gap may only be
// there because its supervisor hasn't planned that far.
pub data Gap { span: Span, is_unplanned: Bool }

// Gives the gaps that this change fits in, soonest first.
export query gaps(_: User, now: Now, db: State, id: Text) -> List<Gap> {
  change = db.change(id)
  if not change.stage.is_waiting() { return [] }
  offered = schedule.gaps_for(db, change.plan, window(clock.minute_of(now)))
  planned_until = end_of_packing_plan(db, change.plan, clock.minute_of(now))
  offered.map(span => Gap { span, is_unplanned: planned_until is some(end) and span.from >= end })
}

// This begins at the next five-minute mark, so that the first gap doesn't slip while it's chosen.
fn window(now: Minute) -> Span { clock.days_from(now + 5 - now.floor_mod(5), days_ahead) }

// Returns when the first of the reliant lines has no more runs, or none if no line is reliant.
fn end_of_packing_plan(db: State, plan: Plan, now: Minute) -> Minute? {
  coming = db.runs.all_by(it => it.ends).after(now).values()
  line_ids = schedule.reliant_lines(db, plan)
  line_ids.map(id => coming.last_where(run => run.line_id == id)?.span.to else now).min()
}
