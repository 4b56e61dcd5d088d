// The tests that `State.rules` makes of each system that's added, edited or removed. A line is only
// protected while it's on the system's list, so the rules about changes all rest on these.
import ../share/spans { Minute }
import ./flags
import ./schedule
import ./state { Changes, Runs, State, System }

// This goes by the flags as they were, so that one mutation can't drop a line and start a change.
pub fn keeps_flagging_lines(
  before: State,
  id: Str,
  was: System?,
  system: System?,
  now: Minute,
) -> Bool {
  earlier = was else return true
  schedule.open_changes(before.changes).all(((_, change)) => {
    not change.plan.system_ids.has(id) or flags.clashes(before, change, now).all(run => {
      not earlier.line_ids.has(run.line_id)
        or (system is some(later) and later.line_ids.has(run.line_id))
    })
  })
}

pub fn keeps_busy_lines(runs: Runs, was: System?, system: System?, now: Minute) -> Bool {
  earlier = was else return true
  dropped = earlier.line_ids.filter(id => not (system is some(later) and later.line_ids.has(id)))
  schedule.busy_line(runs, dropped, now) is none
}

pub fn keeps_name_while_busy(runs: Runs, was: System?, system: System?, now: Minute) -> Bool {
  (some(earlier), some(later)) = (was, system) else return true
  later.name == earlier.name or schedule.busy_line(runs, earlier.line_ids, now) is none
}

pub fn is_untouched(changes: Changes, id: Str) -> Bool {
  not schedule.open_changes(changes).any(((_, change)) => change.plan.system_ids.has(id))
}
