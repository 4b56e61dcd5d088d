// The part of `State.rules` that's about removing or renaming a system. line_rules.stet has the
// rules on its list of lines.
import server/saved_state { Tx }
import ../share/spans { Minute }
import ./roles { Role }
import ./schedule
import ./state { Changes, Runs, State, System }

pub fn keep(before: State, after: State, edit tx: Tx, role: Role, now: Minute) {
  renames_none_in_use = after.systems.all_changes(
    before.systems,
    (_, was, system) => keeps_name_while_busy(before.runs, was, system, now),
  )
  kept_names = tx.keeps_rule(
    "only a manager renames a system that a busy line relies on",
    renames_none_in_use or role is :manager,
  )
  proved require kept_names

  removes_none_touched = after.systems.all_changes(
    before.systems,
    (id, _, system) => system is not none or is_untouched(after.changes, id),
  )
  kept_touched =
    tx.keeps_rule("a system that an open change touches isn't removed", removes_none_touched)
  proved require kept_touched
}

fn keeps_name_while_busy(runs: Runs, was: System?, system: System?, now: Minute) -> Bool {
  (some(earlier), some(later)) = (was, system) else return true
  later.name == earlier.name or schedule.busy_line(runs, earlier.line_ids, now) is none
}

fn is_untouched(changes: Changes, id: Str) -> Bool {
  not schedule.open_changes(changes).any(((_, change)) => change.plan.system_ids.has(id))
}
