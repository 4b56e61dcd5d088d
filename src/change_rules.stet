// The part of `State.rules` that's about changes. In each test, `was` is none for a change that's
// being added, and `change` is none for one that's being removed.
import server/saved_state { Tx }
import ../share/plans { Stage }
import ../share/spans { Minute, Span }
import ./flags
import ./schedule
import ./state { Change, State }

pub fn keep(before: State, after: State, edit tx: Tx, now: Minute) {
  State { changes, systems, .. } = after

  // Describing a change.
  are_listed = changes.all_new_values(
    before.changes,
    change => change.plan.system_ids,
    ids => ids.all(id => systems.has(id)),
  )
  kept_listed = tx.keeps_rule("a change is only to systems that are listed", are_listed)
  proved require kept_listed

  // An earlier release could save one twice, so a list that's left as it was isn't tested.
  are_named_once = changes.all_new_values(
    before.changes,
    change => change.plan.system_ids,
    ids => Set.of(ids).size == ids.size,
  )
  kept_named_once = tx.keeps_rule("a change isn't given a system twice", are_named_once)
  proved require kept_named_once

  needs_stay = changes.all_changes(
    before.changes,
    (_, was, change) => keeps_needs_while_flagged(before, was, change, now),
  )
  kept_needs = tx.keeps_rule("a flagged change keeps its systems and minutes", needs_stay)
  proved require kept_needs

  // Booking it.
  booked_in_quiet = changes.all_changes(
    before.changes,
    (_, was, change) => is_booked_in_quiet_time(after, was, change, now),
  )
  kept_bookings =
    tx.keeps_rule("a change is never booked over a run, or in the past", booked_in_quiet)
  proved require kept_bookings

  booked_alone = changes.all_changes(
    before.changes,
    (id, was, change) => is_booked_alone(after, id, was, change, now),
  )
  kept_booked_alone =
    tx.keeps_rule("two changes to a system aren't booked for the same time", booked_alone)
  proved require kept_booked_alone

  // Carrying it out.
  started_in_quiet = changes.all_changes(
    before.changes,
    (_, was, change) => is_started_in_quiet_time(after, was, change, now),
  )
  kept_starts = tx.keeps_rule("a change is never started with a run in its way", started_in_quiet)
  proved require kept_starts

  started_alone = changes.all_changes(
    before.changes,
    (id, was, change) => is_started_alone(after, id, was, change),
  )
  kept_started_alone =
    tx.keeps_rule("two changes to a system aren't under way together", started_alone)
  proved require kept_started_alone

  in_order = changes.all_changes(before.changes, (_, was, change) => moves_forward(was, change))
  kept_order = tx.keeps_rule("a change only moves forward, and is fixed once started", in_order)
  proved require kept_order
}

// Returns the slot, if this edit books the change, moves it, or alters what its booking has to
// hold.
fn new_booking(was: Change?, change: Change) -> Span? {
  :booked(start) = change.stage else return none
  if was is some(earlier)
      and earlier.stage == change.stage
      and earlier.plan.has_same_needs(change.plan) {
    return none
  }

  change.plan.slot(start)
}

fn is_booked_in_quiet_time(db: State, was: Change?, change: Change?, now: Minute) -> Bool {
  booked = change else return true
  slot = new_booking(was, booked) else return true
  slot.from >= now and schedule.runs_in_the_way(db.runs, db.systems, booked.plan, slot).is_empty()
}

fn is_booked_alone(db: State, id: Str, was: Change?, change: Change?, now: Minute) -> Bool {
  booked = change else return true
  slot = new_booking(was, booked) else return true
  schedule.changes_in_the_way(db.changes, id, booked.plan, slot, now).is_empty()
}

fn keeps_needs_while_flagged(before: State, was: Change?, change: Change?, now: Minute) -> Bool {
  (some(earlier), some(later)) = (was, change) else return true
  earlier.plan.has_same_needs(later.plan) or flags.clashes(before, earlier, now).is_empty()
}

fn is_being_started(was: Change?, change: Change) -> Bool {
  change.stage.is_under_way() and not (was is some(earlier) and earlier.stage.is_under_way())
}

// Both the time that was booked and the time that it will really take have to be free of runs.
fn is_started_in_quiet_time(db: State, was: Change?, change: Change?, now: Minute) -> Bool {
  started = change else return true
  if not is_being_started(was, started) { return true }
  some(:booked(from)) = was?.stage else return false
  plan = started.plan
  started.stage == :installing(now)
    and schedule.runs_in_the_way(db.runs, db.systems, plan, plan.slot(from)).is_empty()
    and schedule.runs_in_the_way(db.runs, db.systems, plan, plan.slot(now)).is_empty()
}

fn is_started_alone(db: State, id: Str, was: Change?, change: Change?) -> Bool {
  started = change else return true
  not is_being_started(was, started)
    or not schedule.rivals(db.changes, id, started.plan).any(rival => rival.stage.is_under_way())
}

fn moves_forward(was: Change?, change: Change?) -> Bool {
  earlier = was else return true
  later = change else return false
  if earlier.stage.is_waiting() and later.stage.is_waiting() { return true }
  earlier.plan == later.plan
    and is_next_stage(earlier.stage, later.stage)
    and (earlier.stage.is_waiting() or started_at(later.stage) == started_at(earlier.stage))
}

fn started_at(stage: Stage) -> Minute? {
  match stage {
    :installing(start) | :undoing(start, _) => start
    :installed(took) | :undone(took) => took.from
    else => none
  }
}

table is_next_stage(earlier: Stage, later: Stage) -> Bool {
  :unbooked or :booked(_) | :cancelled(_)                   => true
  :booked(_)              | :installing(_)                  => true
  :installing(_)          | :installed(_) or :undoing(_, _) => true
  :undoing(_, _)          | :undone(_)                      => true
  _                       | _                               => false
}
