// The tests that `State.rules` makes of each change that's added, edited or removed. `was` is none
// for one that's being added, and `change` is none for one that's being removed.
import ../share/plans { Stage }
import ../share/spans { Minute, Span }
import ./flags
import ./schedule
import ./state { Change, State }

// Returns the slot, if this edit books the change, moves it, or alters what its booking has to
// hold.
fn new_booking(was: Change?, change: Change) -> Span? {
  :booked(start) = change.stage else return none
  if was is some(earlier)
      and earlier.stage == change.stage
      and earlier.plan.has_same_needs(change.plan) {
    return none
  }

  change.plan.slot(start)
}

pub fn is_booked_in_quiet_time(db: State, was: Change?, change: Change?, now: Minute) -> Bool {
  booked = change else return true
  slot = new_booking(was, booked) else return true
  slot.from >= now and schedule.runs_in_the_way(db.runs, db.systems, booked.plan, slot).is_empty()
}

pub fn is_booked_alone(db: State, id: Str, was: Change?, change: Change?, now: Minute) -> Bool {
  booked = change else return true
  slot = new_booking(was, booked) else return true
  schedule.changes_in_the_way(db.changes, id, booked.plan, slot, now).is_empty()
}

pub fn keeps_needs_while_flagged(
  before: State,
  was: Change?,
  change: Change?,
  now: Minute,
) -> Bool {
  (some(earlier), some(later)) = (was, change) else return true
  earlier.plan.has_same_needs(later.plan) or flags.clashes(before, earlier, now).is_empty()
}

fn is_being_started(was: Change?, change: Change) -> Bool {
  change.stage.is_under_way() and not (was is some(earlier) and earlier.stage.is_under_way())
}

// Both the time that was booked and the time that it will really take have to be free of runs.
pub fn is_started_in_quiet_time(db: State, was: Change?, change: Change?, now: Minute) -> Bool {
  started = change else return true
  if not is_being_started(was, started) { return true }
  some(:booked(from)) = was?.stage else return false
  plan = started.plan
  started.stage == :installing(now)
    and schedule.runs_in_the_way(db.runs, db.systems, plan, plan.slot(from)).is_empty()
    and schedule.runs_in_the_way(db.runs, db.systems, plan, plan.slot(now)).is_empty()
}

pub fn is_started_alone(db: State, id: Str, was: Change?, change: Change?) -> Bool {
  started = change else return true
  not is_being_started(was, started)
    or not schedule.rivals(db.changes, id, started.plan).any(rival => rival.stage.is_under_way())
}

pub fn moves_forward(was: Change?, change: Change?) -> Bool {
  earlier = was else return true
  later = change else return false
  if earlier.stage.is_waiting() and later.stage.is_waiting() { return true }
  earlier.plan == later.plan
    and is_next_stage(earlier.stage, later.stage)
    and (earlier.stage.is_waiting() or started_at(later.stage) == started_at(earlier.stage))
}

fn started_at(stage: Stage) -> Minute? {
  match stage {
    :installing(start) | :undoing(start, _) => start
    :installed(took) | :undone(took) => took.from
    else => none
  }
}

table is_next_stage(earlier: Stage, later: Stage) -> Bool {
  :unbooked or :booked(_) | :cancelled(_)                   => true
  :booked(_)              | :installing(_)                  => true
  :installing(_)          | :installed(_) or :undoing(_, _) => true
  :undoing(_, _)          | :undone(_)                      => true
  _                       | _                               => false
}
