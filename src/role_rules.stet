// The part of `State.rules` that says which roles may edit each table.
import server/saved_state { Tx }
import ./roles { Role }
import ./state { State }
import ./tables { is_unchanged }

pub fn keep(before: State, after: State, edit tx: Tx, role: Role) {
  // A new table won't compile until it's listed here.
  State {
    names,
    lines,
    systems,
    runs,
    called_off,
    shifts,
    steps,
    settled,
    changes,
    history: _,
    saved_at: _,
  } = after

  only_own_name = names.all_changes(before.names, (member_id, _, _) => member_id == tx.user_id)
  kept_names =
    tx.keeps_rule("only a manager can set someone else's name", only_own_name or role is :manager)
  proved require kept_names

  same_lists = is_unchanged(lines, before.lines) and is_unchanged(systems, before.systems)
  kept_lists = tx.keeps_rule(
    "only developers and managers list systems and lines",
    same_lists or role is :developer | :manager,
  )
  proved require kept_lists

  same_runs = is_unchanged(runs, before.runs) and is_unchanged(called_off, before.called_off)
  kept_runs = tx.keeps_rule(
    "only supervisors and managers alter runs",
    same_runs or role is :supervisor | :manager,
  )
  proved require kept_runs

  same_shifts = is_unchanged(shifts, before.shifts)
    and is_unchanged(steps, before.steps)
    and is_unchanged(settled, before.settled)
  kept_shifts = tx.keeps_rule(
    "only supervisors and managers plan shifts",
    same_shifts or role is :supervisor | :manager,
  )
  proved require kept_shifts

  may_load_sample = role is :manager and before.is_empty()
  same_changes = is_unchanged(changes, before.changes)
  kept_changes = tx.keeps_rule(
    "only developers work on changes",
    same_changes or role is :developer or may_load_sample,
  )
  proved require kept_changes
}
