// What a step does to the runs, and what it's meant to.
import server/backend { Tx }
import ../share/spans { Minute }
import ./promises { may_turn }
import ./shift_runs
import ./state { Run, Runs, State, Step }

// Why a step leaves a run that's on its dates, and isn't over.
pub type WhyLeft = packing_now | edited_alone | was_put_back

// `altered` has each run's id, what it is and what it becomes.
pub data Effect {
  added: List<Run> = [],
  put_back: List<(Text, Run)> = [],
  altered: List<(Text, Run, Run)> = [],
  removed: List<(Text, Run)> = [],
  left: List<(WhyLeft, Run)> = [],
}

pub fn Effect.packing(self) -> List<Run> {
  claim every run: Run {
    if @makes(run) { result.has(run) }
  }

  @added + @put_back.map(((_, run)) => run) + @altered.map(((_, _, becomes)) => becomes)
}

// Returns the runs that are altered or removed, as they are now.
pub fn Effect.leaving(self) -> List<Run> {
  claim every run in result { @displaces(run) }

  @altered.map(((_, run, _)) => run) + @removed.map(((_, run)) => run)
}

pub fn Effect.left_for(self, reasons: [WhyLeft]) -> List<Run> {
  @left.filter(((why, _)) => reasons.has(why)).map(((_, run)) => run)
}

// Returns what turns the `saved` runs into those that are `due`. One that stays on its line and day
// keeps its id.
pub fn difference(saved: [(Text, Run)], due: [Run]) -> Effect {
  claim every run in result.added { due.has(run) }
  claim every it in result.altered { saved.has((it.0, it.1)) and due.has(it.2) }
  claim every it in result.removed { saved.has(it) }
  claim result.is_consistent() and result.put_back.is_empty()
  claim every it in saved { due.has(it.1) or result.reaches(it.0) }
  claim every run in due {
    result.makes(run) or (not result.displaces(run) and any it in saved { it.1 == run })
  }

  due_at = Map.of(due, run => (run.place(), run))
  var effect = Effect {}, reached = Set<Run>()
  for done, (id, run) in saved {
    invariant every it in saved[..done] { due.has(it.1) or effect.reaches(it.0) }
    invariant every it in effect.altered {
      saved.has((it.0, it.1)) and due_at.get(it.1.place()) == it.2 and it.1 != it.2
    }

    invariant every it in effect.removed { saved.has(it) and due_at.get(it.1.place()) is none }
    invariant every one in reached {
      (any it in effect.altered { it.2 == one })
        or (due_at.get(one.place()) == one and any it in saved { it.1 == one })
    }

    if due_at.get(run.place()) is some(becomes) {
      reached.add(becomes)
      if becomes != run { effect.altered.push((id, run, becomes)) }
    } else {
      effect.removed.push((id, run))
    }
  }

  effect.added = due.filter(run => not reached.has(run))
  effect
}

pub fn Effect.apply(self, edit runs: Runs, edit tx: Tx) {
  claim if @fits(old runs) { @turns(old runs, runs) }

  insert_each(edit runs, @put_back)
  add_each(edit runs, edit tx, @added)
  alter_each(edit runs, @altered)
  remove_each(edit runs, @removed)
}

spec fn Effect.turns(self, before: Runs, after: Runs) -> Bool {
  does_each = (every run in @added { is_new(run, before, after) })
    and (every it in @put_back { before.row(it.0) is none and after.row(it.0) == it.1 })
    and (every it in @altered { after.row(it.0) == it.2 })
    and (every it in @removed { after.row(it.0) is none })
  does_each and every id: Text {
    after.row(id) == before.row(id)
      or @reaches(id)
      or (before.row(id) is none and after.row(id) is some(run) and @added.has(run))
      or any it in @put_back { it.0 == id }
  }
}

spec fn is_new(run: Run, before: Runs, after: Runs) -> Bool {
  any id: Text { before.row(id) is none and after.row(id) == run }
}

fn add_each(edit runs: Runs, edit tx: Tx, added: [Run]) {
  claim every run in added { is_new(run, old runs, runs) }
  claim only_adds(added, old runs, runs)

  for done, run in added {
    invariant only_adds(added, old runs, runs)
    invariant every i in 0..done { is_new(added[i], old runs, runs) }

    id = tx.new_id()
    runs.insert(id, run)
    prove (old runs).row(id) is none and runs.row(id) == run
  }
}

spec fn only_adds(added: [Run], before: Runs, after: Runs) -> Bool {
  every id: Text {
    after.row(id) == before.row(id)
      or (before.row(id) is none and after.row(id) is some(run) and added.has(run))
  }
}

pub fn insert_each(edit runs: Runs, inserted: [(Text, Run)]) {
  claim every it in inserted { (old runs).row(it.0) is none and runs.row(it.0) == it.1 }
  claim every id: Text {
    runs.row(id) == (old runs).row(id) or any it in inserted { it.0 == id }
  }

  for (id, run) in inserted { runs.insert(id, run) }
}

fn alter_each(edit runs: Runs, altered: [(Text, Run, Run)]) {
  claim every id: Text {
    if any it in altered { it.0 == id } {
      any it in altered { it.0 == id and runs.row(id) == it.2 }
    } else {
      runs.row(id) == (old runs).row(id)
    }
  }

  for (id, _, becomes) in altered { runs.put(id, becomes) }
}

pub fn remove_each(edit runs: Runs, removed: [(Text, Run)]) {
  claim every it in removed { runs.row(it.0) is none }
  claim every id: Text {
    runs.row(id) == (old runs).row(id) or any it in removed { it.0 == id }
  }

  for (id, _) in removed { runs.remove(id) }
}

// ## What it's meant to do

// The step has to leave this run on the calendar. `step_id` is the step's own, which only matters
// when it enters a shift, since the shift takes that id.
pub spec fn is_due(db: State, step: Step, step_id: Str, run: Run, now: Minute) -> Bool {
  now < run.span.to and match step {
    :enter(pattern) => shift_runs.gives(step_id, pattern, run)
    :update(id, form) => shift_runs.gives(id, form, run)
      and db.shifts.row(id) is some(shift)
      and shift.first.day_number() <= run.day()
      and not promises.is_settled(db, id, run.line_id, run.day(), now)
    :put_back(chosen) => promises.may_come_back(db, chosen, run, now)
    else => false
  }
}

pub spec fn has_made_what_is_due(
  db: State,
  after: Runs,
  step: Step,
  step_id: Str,
  now: Minute,
) -> Bool {
  opaque
  has_each = every run: Run {
    if is_due(db, step, step_id, run, now) {
      any id: Text { after.row(id) == run }
    }
  }

  has_each and every id: Text {
    if after.row(id) is some(run)
        and (db.runs.row(id) != run or may_turn(db, step, run, none, now)) {
      is_due(db, step, step_id, run, now)
    }
  }
}

pub proof fn ends_as_meant(
  effect: Effect,
  db: State,
  after: Runs,
  step: Step,
  step_id: Str,
  now: Minute,
) {
  require effect.carries_out(db, step, step_id, now) and effect.turns(db.runs, after)
  claim promises.is_in_bounds(db, after, step, now)
  claim has_made_what_is_due(db, after, step, step_id, now)
}

// It stays within the step's bounds, and there, it leaves just the runs that are due.
pub spec fn Effect.carries_out(self, db: State, step: Step, step_id: Str, now: Minute) -> Bool {
  keeps_bounds = (every run in @added { may_turn(db, step, none, run, now) })
    and (every it in @put_back { may_turn(db, step, none, it.1, now) })
    and (every it in @altered { may_turn(db, step, it.1, it.2, now) })
    and (every it in @removed { may_turn(db, step, it.1, none, now) })
  makes_what_is_due = every run: Run {
    if is_due(db, step, step_id, run, now) { @leads_to(db.runs, run) } else { not @makes(run) }
  }

  clears_the_rest = every id: Text {
    if db.runs.row(id) is some(run) and may_turn(db, step, run, none, now) {
      @reaches(id) or is_due(db, step, step_id, run, now)
    }
  }

  @fits(db.runs) and keeps_bounds and makes_what_is_due and clears_the_rest
}

// It has the runs as they're saved.
pub spec fn Effect.fits(self, runs: Runs) -> Bool {
  @is_consistent()
    and (every it in @altered { runs.row(it.0) == it.1 })
    and (every it in @removed { runs.row(it.0) == it.1 })
}

// No run has two fates.
pub spec fn Effect.is_consistent(self) -> Bool {
  every it in @altered {
    (every other in @altered { other.1 != it.1 or other.2 == it.2 })
      and every other in @removed { other.1 != it.1 }
  }
}

pub spec fn Effect.makes(self, run: Run) -> Bool {
  @added.has(run) or (any it in @put_back { it.1 == run }) or any it in @altered { it.2 == run }
}

pub spec fn Effect.displaces(self, run: Run) -> Bool {
  (any it in @altered { it.1 == run }) or any it in @removed { it.1 == run }
}

pub spec fn Effect.reaches(self, id: Str) -> Bool {
  (any it in @altered { it.0 == id }) or any it in @removed { it.0 == id }
}

pub spec fn Effect.leads_to(self, runs: Runs, run: Run) -> Bool {
  @makes(run) or (not @displaces(run) and any id: Text { runs.row(id) == run })
}
