// Finding a time for a change, and holding it.
import calls { Seen }
import server/backend { Now, Tx, User }
import ../share/clock
import ../share/plans { Plan }
import ../share/spans { Minute, Span }
import ./changes { SeenChange }
import ./schedule
import ./state { Run, State }

const days_ahead = 14

// `is_unplanned` warns that a line has no runs entered after the gap begins, so the gap may only be
// there because its supervisor hasn't planned that far.
pub data Gap { span: Span, is_unplanned: Bool }

// A change can be booked into any clear time, from now until 14 days after the next five-minute
// mark.
spec fn is_bookable(db: State, id: Str, plan: Plan, start: Minute, now: Minute) -> Bool {
  now <= start < next_mark(now) + 14 * 24 * 60
    and schedule.is_clear(db, id, plan, plan.slot(start), now)
}

spec fn next_mark(now: Minute) -> Int { (now.floor_div(5) + 1) * 5 }

// Gives the gaps that this change fits in, soonest first.
export query gaps(_: User, now: Now, db: State, id: Text) -> List<Gap> {
  claim succeeds == (db.changes.row(id) is not none)
  claim if succeeds and db.changes.row(id) is some(saved) {
    every gap in result {
      saved.stage is :unbooked | :booked(_)
        and is_fair_offer(db, id, saved.plan, gap.span, clock.minute_of(now))
    }
  }

  claim if succeeds
      and db.changes.row(id) is some(saved)
      and saved.stage is :unbooked | :booked(_) {
    has_all_clear_time(result, db, id, saved.plan, clock.minute_of(now))
  }

  change = db.change(id)
  if not change.stage.is_waiting() { return [] }
  minute = clock.minute_of(now)
  offered = schedule.gaps_for(db, id, change.plan, window(minute), minute)
  planned_until = end_of_packing_plan(db, change.plan, minute)
  offered.map(span => Gap { span, is_unplanned: planned_until is some(end) and span.from >= end })
}

// The gap fits installing and undoing, meets no run that matters, and can be booked at any minute
// that leaves time for both.
spec fn is_fair_offer(db: State, id: Str, plan: Plan, gap: Span, now: Minute) -> Bool {
  last_start = gap.to - plan.install_minutes - plan.undo_minutes
  gap.from <= last_start
    and schedule.is_quiet(db.runs, db.systems, plan, gap)
    and every start: Minute {
      if gap.from <= start <= last_start { is_bookable(db, id, plan, start, now) }
    }
}

spec fn has_all_clear_time(offered: [Gap], db: State, id: Str, plan: Plan, now: Minute) -> Bool {
  every slot: Span {
    if next_mark(now) <= slot.from
        and slot.to <= next_mark(now) + 14 * 24 * 60
        and slot.to == slot.from + plan.install_minutes + plan.undo_minutes
        and schedule.is_clear(db, id, plan, slot, now) {
      any gap in offered { gap.span.from <= slot.from and slot.to <= gap.span.to }
    }
  }
}

// This begins at the next five-minute mark, so that the first gap doesn't slip while it's chosen.
fn window(now: Minute) -> Span { clock.days_from(now + 5 - now.floor_mod(5), days_ahead) }

// Returns when the first of the reliant lines has no more runs, or none if no line is reliant.
fn end_of_packing_plan(db: State, plan: Plan, now: Minute) -> Minute? {
  coming = db.runs.all_by(it => it.ends).after(now).values()
  line_ids = schedule.reliant_lines(db, plan)
  line_ids.map(id => coming.last_where(run => run.line_id == id)?.span.to else now).min()
}

// Books a change, or moves its booking.
export mutation book(_: User, edit db: State, edit tx: Tx, seen: Seen<SeenChange>, start: Minute) {
  // The rules would hold if every booking were refused, so this says exactly when one is accepted.
  claim succeeds
    == (changes.to_act_on(old db, old tx, seen) is some(saved)
      and saved.stage is :unbooked | :booked(_)
      and is_bookable(old db, seen.value.id, saved.plan, start, clock.minute_of(old tx.now)))
  claim if succeeds { db.changes.row(seen.value.id)?.stage == :booked(start) }

  (id, change) = (seen.value.id, changes.as_seen(db, tx, seen))
  if not change.stage.is_waiting() {
    fail calls.invalid("A change can't be booked once it has started or ended.")
  }

  if obstacle(db, id, change.plan, start, clock.minute_of(tx.now)) is some(reason) {
    fail calls.invalid("{reason} Choose another time.")
  }

  db.changes.put(id, change.moved_to(:booked(start)))
}

// Returns why the change with this id can't be booked from `start`, or none if it can.
pub fn obstacle(db: State, id: Str, plan: Plan, start: Minute, now: Minute) -> Text? {
  claim (result is none) == is_bookable(db, id, plan, start, now)

  if start < now { return "That time has passed." }
  if start >= window(now).to { return "That's over {days_ahead} days away." }

  slot = plan.slot(start)
  if schedule.runs_in_the_way(db.runs, db.systems, plan, slot).first() is some(run) {
    return packing_text(db, run)
  }

  rivals = schedule.changes_in_the_way(db.changes, id, plan, slot, now)
  rivals.first().map(rival => "“{rival.plan.title}” has one of the same systems then.")
}

pub fn packing_text(db: State, run: Run) -> Text {
  "{db.line_name(run.line_id)} is packing on {clock.span_text(run.span)}."
}

export mutation give_up(_: User, edit db: State, edit tx: Tx, seen: Seen<SeenChange>) {
  change = changes.as_seen(db, tx, seen)
  if change.stage is not :booked(_) { fail calls.invalid("That change isn't booked.") }
  db.changes.put(seen.value.id, change.moved_to(:unbooked))
}

export mutation cancel(_: User, edit db: State, edit tx: Tx, seen: Seen<SeenChange>) {
  change = changes.as_seen(db, tx, seen)
  if not change.stage.is_waiting() {
    fail calls.invalid("A change can't be cancelled once it has started or ended.")
  }

  db.changes.put(seen.value.id, change.moved_to(:cancelled(clock.minute_of(tx.now))))
}
