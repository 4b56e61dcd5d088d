// Who may do what. Everyone who is signed in may read every row, so this is about changing them.
// Mutations get their rows from these functions, and don't test the caller themselves.
import calls
import server/backend { Tx }
import ../share/clock
import ./roles { Duty }
import ./schedule
import ./state { Change, Line, Run, State, System }

pub fn duties(rank: Int) -> List<Duty> { Duty.all.filter(duty => roles.with_rank(rank).may(duty)) }

pub fn permit(tx: Tx, duty: Duty) { permit_rank(tx.role, duty) }

pub fn permit_rank(rank: Int, duty: Duty) {
  if not roles.with_rank(rank).may(duty) { fail calls.forbidden(refusal(duty)) }
}

table refusal(duty: Duty) -> Str {
  :list_systems => "Only a developer or a manager can edit the systems and lines."
  :plan_runs    => "Only a supervisor or a manager can alter packing runs."
  :make_changes => "Only a developer can work on a change."
  :manage       => "Only a manager can do that."
}

// Refuses anyone but a manager if one of these lines is busy. `deed` follows "only a manager can".
pub fn permit_if_busy(db: State, tx: Tx, line_ids: [Text], deed: Str) {
  spec now = clock.minute_of(tx.now)
  claim succeeds
    == (roles.with_rank(tx.role) is :manager
      or every id in line_ids { not schedule.is_busy(db.runs, id, now) })

  if roles.with_rank(tx.role).may(:manage) { return }
  id = schedule.busy_line(db.runs, line_ids, clock.minute_of(tx.now)) else return
  fail calls.forbidden(
    "{db.line_name(id)} has a run that hasn't ended, so only a manager can {deed}."
  )
}

pub fn line(db: State, tx: Tx, id: Str) -> Line {
  permit(tx, :list_systems)
  db.lines.get(id) else fail calls.not_found("That line has been removed.")
}

pub fn system(db: State, tx: Tx, id: Str) -> System {
  permit(tx, :list_systems)
  db.systems.get(id) else fail calls.not_found("That system has been removed.")
}

pub fn run(db: State, tx: Tx, id: Str) -> Run {
  permit(tx, :plan_runs)
  db.runs.get(id) else fail calls.not_found("That run has been removed.")
}

pub fn change(db: State, tx: Tx, id: Str) -> Change {
  permit(tx, :make_changes)
  db.change(id)
}
