// Finding a time for a change, and holding it.
import calls { Seen }
import server/backend { Now, Tx, User }
import ../share/clock
import ../share/plans { Plan }
import ../share/spans { Minute, Span }
import ./changes { SeenChange }
import ./schedule
import ./state { Run, State }

const days_ahead = 14

// `is_unplanned` warns that a line has no runs entered after the gap begins, so the gap may only be
// there because its supervisor hasn't planned that far.
pub data Gap { span: Span, is_unplanned: Bool }

// Gives the gaps that this change fits in, soonest first.
export query gaps(_: User, now: Now, db: State, id: Text) -> List<Gap> {
  change = db.change(id)
  if not change.stage.is_waiting() { return [] }
  minute = clock.minute_of(now)
  offered = schedule.gaps_for(db, id, change.plan, window(minute), minute)
  planned_until = end_of_packing_plan(db, change.plan, minute)
  offered.map(span => Gap { span, is_unplanned: planned_until is some(end) and span.from >= end })
}

// This begins at the next five-minute mark, so that the first gap doesn't slip while it's chosen.
fn window(now: Minute) -> Span { clock.days_from(now + 5 - now.floor_mod(5), days_ahead) }

// Returns when the first of the reliant lines has no more runs, or none if no line is reliant.
fn end_of_packing_plan(db: State, plan: Plan, now: Minute) -> Minute? {
  coming = db.runs.all_by(it => it.ends).after(now).values()
  line_ids = schedule.reliant_lines(db, plan)
  line_ids.map(id => coming.last_where(run => run.line_id == id)?.span.to else now).min()
}

// Books a change, or moves its booking.
export mutation book(_: User, edit db: State, edit tx: Tx, seen: Seen<SeenChange>, start: Minute) {
  (id, change) = (seen.value.id, changes.as_seen(db, tx, seen))
  if not change.stage.is_waiting() {
    fail calls.invalid("A change can't be booked once it has started or ended.")
  }

  if obstacle(db, id, change.plan, start, clock.minute_of(tx.now)) is some(reason) {
    fail calls.invalid("{reason} Choose another time.")
  }

  db.changes.put(id, change.moved_to(:booked(start)))
}

// Returns why the change with this id can't be booked from `start`, or none if it can.
pub fn obstacle(db: State, id: Str, plan: Plan, start: Minute, now: Minute) -> Text? {
  if start < now { return "That time has passed." }
  if start >= window(now).to { return "That's over {days_ahead} days away." }

  slot = plan.slot(start)
  if schedule.runs_in_the_way(db.runs, db.systems, plan, slot).first() is some(run) {
    return packing_text(db, run)
  }

  rivals = schedule.changes_in_the_way(db.changes, id, plan, slot, now)
  rivals.first().map(rival => "“{rival.plan.title}” has one of the same systems then.")
}

pub fn packing_text(db: State, run: Run) -> Text {
  "{db.line_name(run.line_id)} is packing on {clock.span_text(run.span)}."
}

export mutation give_up(_: User, edit db: State, edit tx: Tx, seen: Seen<SeenChange>) {
  change = changes.as_seen(db, tx, seen)
  if change.stage is not :booked(_) { fail calls.invalid("That change isn't booked.") }
  db.changes.put(seen.value.id, change.moved_to(:unbooked))
}

export mutation cancel(_: User, edit db: State, edit tx: Tx, seen: Seen<SeenChange>) {
  change = changes.as_seen(db, tx, seen)
  if not change.stage.is_waiting() {
    fail calls.invalid("A change can't be cancelled once it has started or ended.")
  }

  db.changes.put(seen.value.id, change.moved_to(:cancelled(clock.minute_of(tx.now))))
}
