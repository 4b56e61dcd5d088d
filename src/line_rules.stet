// The part of `State.rules` that's about lines. A line is only protected while it's on a system's
// list, so the rules about changes all rest on these.
import server/saved_state { Tx }
import ../share/spans { Minute }
import ./flags
import ./roles { Role }
import ./schedule
import ./shifts
import ./state { Runs, State, System }

pub fn keep(before: State, after: State, edit tx: Tx, role: Role, now: Minute) {
  // Removing a line.
  removes_none_with_runs = after.lines.all_changes(
    before.lines,
    (id, _, line) => line is not none or after.runs.count_by(it => it.line, id) == 0,
  )
  kept_with_runs = tx.keeps_rule("a line that has runs isn't removed", removes_none_with_runs)
  proved require kept_with_runs

  removes_none_in_a_shift = after.lines.all_changes(
    before.lines,
    (id, _, line) => line is not none or not shifts.is_in_a_shift(after.shifts, id, now),
  )
  kept_in_a_shift = tx.keeps_rule(
    "a line that a shift names isn't removed until that ends",
    removes_none_in_a_shift,
  )
  proved require kept_in_a_shift

  // Taking a line off a system.
  unlinks_none_flagging = after.systems.all_changes(
    before.systems,
    (id, was, system) => keeps_flagging_lines(before, id, was, system, now),
  )
  kept_flagging =
    tx.keeps_rule("a line stays on a system while it flags a change to it", unlinks_none_flagging)
  proved require kept_flagging

  unlinks_none_busy = after.systems.all_changes(
    before.systems,
    (_, was, system) => keeps_busy_lines(before.runs, was, system, now),
  )
  kept_busy = tx.keeps_rule(
    "only a manager ends a busy line's reliance on a system",
    unlinks_none_busy or role is :manager,
  )
  proved require kept_busy

  // Renaming a line.
  renames_none_busy = after.lines.all_changes(before.lines, (id, was, line) => {
    was is none or line == was or schedule.busy_line(before.runs, [id], now) is none
  })

  kept_names =
    tx.keeps_rule("only a manager renames a busy line", renames_none_busy or role is :manager)
  proved require kept_names
}

// This goes by the flags as they were, so that one mutation can't drop a line and start a change.
fn keeps_flagging_lines(
  before: State,
  id: Str,
  was: System?,
  system: System?,
  now: Minute,
) -> Bool {
  earlier = was else return true
  schedule.open_changes(before.changes).all(((_, change)) => {
    not change.plan.system_ids.has(id) or flags.clashes(before, change, now).all(run => {
      not earlier.line_ids.has(run.line_id)
        or (system is some(later) and later.line_ids.has(run.line_id))
    })
  })
}

fn keeps_busy_lines(runs: Runs, was: System?, system: System?, now: Minute) -> Bool {
  earlier = was else return true
  dropped = earlier.line_ids.filter(id => not (system is some(later) and later.line_ids.has(id)))
  schedule.busy_line(runs, dropped, now) is none
}
