// The steps that plan many runs at once. Each is previewed, and then saved as one change.
import server/backend { Now, Tx, User }
import ../share/clock
import ./access
import ./flags { Landing }
import ./shifts
import ./state { Shift, State, Step, TakenStep }

pub data Preview { added: Int, landings: List<Landing> }

// This is refused for the same reasons that saving the step would be.
export query preview(user: User, now: Now, db: State, step: Step) -> Preview {
  access.permit_rank(user.role, :plan_runs)
  minute = clock.minute_of(now)
  :enter(pattern) = step
  added = shifts.first_runs(db, "", pattern, minute)
  Preview {
    added: added.size,
    landings: flags.landed_on(db, added.map(run => (run.line_id, run.span)), minute),
  }
}

export mutation save(_: User, edit db: State, edit tx: Tx, step: Step) {
  access.permit(tx, :plan_runs)
  (id, now) = (tx.new_id(), clock.minute_of(tx.now))
  :enter(pattern) = step
  for run in shifts.first_runs(db, id, pattern, now) { db.runs.insert(tx.new_id(), run) }
  db.shifts.insert(id, Shift { first: pattern.first, patterns: [pattern] })
  db.steps.insert(id, TakenStep { step })
}
