// The tests that `State.rules` makes of each change that's added, edited or removed. `was` is none
// for one that's being added, and `change` is none for one that's being removed.
import ../share/spans { Minute, Span }
import ./schedule
import ./state { Change, State }

// Returns the slot, if this edit books the change, moves it, or alters what its booking has to
// hold.
fn new_booking(was: Change?, change: Change) -> Span? {
  :booked(start) = change.stage else return none
  if was is some(earlier)
      and earlier.stage == change.stage
      and earlier.plan.has_same_needs(change.plan) {
    return none
  }

  change.plan.slot(start)
}

pub fn is_booked_in_quiet_time(db: State, was: Change?, change: Change?, now: Minute) -> Bool {
  booked = change else return true
  slot = new_booking(was, booked) else return true
  slot.from >= now and schedule.runs_in_the_way(db.runs, db.systems, booked.plan, slot).is_empty()
}

pub fn is_booked_alone(db: State, id: Str, was: Change?, change: Change?, now: Minute) -> Bool {
  booked = change else return true
  slot = new_booking(was, booked) else return true
  schedule.changes_in_the_way(db.changes, id, booked.plan, slot, now).is_empty()
}
