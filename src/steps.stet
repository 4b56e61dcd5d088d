// The steps that plan many runs at once. Each is previewed, and then saved as one change.
import calls { Seen }
import server/backend { Now, Tx, User }
import ../share/clock
import ../share/spans { Minute, Span }
import ./access
import ./call_offs
import ./effects { Effect, has_made_what_is_due }
import ./flags { Landing }
import ./runs { Packing }
import ./settled_days
import ./shift_steps
import ./shifts
import ./state { Run, Runs, Shift, State, Step, TakenStep }
import ./promises

fn effect_of(db: State, step: Step, step_id: Str, now: Minute) -> Effect {
  claim if succeeds { result.carries_out(db, step, step_id, now) }
  claim if succeeds and step is :put_back(_) { call_offs.only_puts_back(result, db) }

  match step {
    :enter(pattern) => shift_steps.entering(db, step_id, pattern, now)
    :update(id, pattern) => shift_steps.updating(db, id, pattern, now)
    :stop(id, from) => shift_steps.stopping(db, id, from, now)
    :call_off(chosen) => call_offs.calling_off(db, chosen, now)
    :put_back(chosen) => call_offs.putting_back(db, chosen, now)
  }
}

pub data StakedRun { id: Text, line_id: Text, fruit: Text, span: Span }

fn StakedRun.new(id: Str, run: Run) -> StakedRun {
  StakedRun { id, line_id: run.line_id, fruit: run.fruit, span: run.span }
}

// What has to be as it was previewed for a step to be saved. `revision` is that of the shift that
// it edits or stops.
pub data Stakes {
  altered: List<StakedRun> = [],
  removed: List<StakedRun> = [],
  restored: List<StakedRun> = [],  // Those to put back. Callers send and read it by this name.
  revision: Int? = none,
}

fn Stakes.new(db: State, step: Step, effect: Effect) -> Stakes {
  Stakes {
    altered: effect.altered.map(((id, run, _)) => StakedRun(id, run)),
    removed: effect.removed.map(((id, run)) => StakedRun(id, run)),
    restored: effect.put_back.map(((id, run)) => StakedRun(id, run)),
    revision: if step is :update(id, _) | :stop(id, _) {
      db.shifts.get(id)?.revision
    } else {
      none
    },
  }
}

// Of the runs that the step leaves, `left` has those that are packing at the minute `at`, and those
// that were edited alone.
pub data Preview {
  at: Minute,
  added: Int,
  stakes: Stakes,
  landings: List<Landing>,
  called_off: List<Packing>,
  put_back: List<Packing>,
  left: List<Packing>,
  left_put_back: List<Packing>,
}

// Refuses an edit if its shift is no longer at `revision`. A stop has no form that's filled in from
// its shift, so it passes.
fn check_revision(db: State, step: Step, revision: Int?) {
  if step is :update(id, _) and revision is not none and db.shifts.get(id)?.revision != revision {
    fail calls.invalid(
      "This shift has changed since your form was filled in, so nothing was saved."
    ).with_code("changed_elsewhere")
  }
}

// A step gets its id when it's saved. That only goes into a new shift's runs, as their source,
// which a preview doesn't show.
const no_id_yet = ""

// This is refused for the same reasons that saving the step would be. For an edit, `revision` is
// the shift's when its form was filled in. The stakes carry that on to the save.
export query preview(
  user: User,
  now: Now,
  db: State,
  step: Step,
  revision: Int? = none,
) -> Preview {
  claim if succeeds and step is :update(_, _) and revision is not none {
    result.stakes.revision == revision
  }

  access.permit_rank(user.role, :plan_runs)
  check_revision(db, step, revision)
  minute = clock.minute_of(now)
  effect = effect_of(db, step, no_id_yet, minute)
  Preview {
    at: minute,
    added: effect.added.size + effect.put_back.size,
    stakes: Stakes(db, step, effect),
    landings: flags.landed_on(db, effect.packing().map(run => (run.line_id, run.span)), minute),
    called_off: if step is :call_off(_) {
      soonest_first(db, effect.removed.map(((_, run)) => run))
    } else {
      []
    },
    put_back: soonest_first(db, effect.put_back.map(((_, run)) => run)),
    left: soonest_first(db, effect.left_for([:packing_now, :edited_alone])),
    left_put_back: soonest_first(db, effect.left_for([:was_put_back])),
  }
}

fn soonest_first(db: State, found: [Run]) -> List<Packing> {
  found.map(run => runs.packing(db, run)).sorted_by(run => run.span.from)
}

// Each run that was altered or removed was previewed just as it was, and each that was previewed
// for removal has gone.
spec fn is_as_previewed(before: Runs, after: Runs, stakes: Stakes) -> Bool {
  (every it in stakes.removed { after.row(it.id) is none }) and every id: Text {
    if before.row(id) is some(run) and after.row(id) != run {
      previewed = if after.row(id) is none { stakes.removed } else { stakes.altered }
      any it in previewed {
        it.id == id and it.line_id == run.line_id and it.fruit == run.fruit and it.span == run.span
      }
    }
  }
}

// The runs that were added are just the ones that were previewed to be put back.
spec fn adds_as_previewed(before: Runs, after: Runs, stakes: Stakes) -> Bool {
  has_each = every it in stakes.restored {
    after.row(it.id) is some(run)
      and it.line_id == run.line_id
      and it.fruit == run.fruit
      and it.span == run.span
  }

  has_each and every id: Text {
    after.row(id) == before.row(id) or any it in stakes.restored { it.id == id }
  }
}

spec fn adds_no_overlap(before: Runs, after: Runs) -> Bool {
  every id: Text {
    every other_id: Text {
      if id != other_id
          and before.row(id) is none
          and after.row(id) is some(run)
          and after.row(other_id) is some(other) {
        not promises.collide(run, other)
      }
    }
  }
}

export mutation save(_: User, edit db: State, edit tx: Tx, step: Step, seen: Seen<Stakes>) {
  spec minute = clock.minute_of(old tx.now)
  claim if succeeds { is_as_previewed(old db.runs, db.runs, seen.value) }
  claim if succeeds and step is :update(id, _) | :stop(id, _) {
    (old db.shifts).row(id) is some(shift) and seen.value.revision == shift.revision
  }

  // A stop is never recorded for a shift that has no date left to take off.
  claim if succeeds and step is :stop(id, from) {
    (old db.shifts).row(id) is some(shift) and any it in shift.patterns { from <= it.last }
  }

  claim if succeeds { promises.is_in_bounds(old db, db.runs, step, minute) }
  claim if succeeds { promises.has_all_of(db.settled, old db.settled) }
  claim if succeeds and step is :enter(_) | :call_off(_) | :put_back(_) {
    promises.settles_each(old db.runs, db.runs, db.settled)
  }

  claim if succeeds { promises.moves_runs(step, old db, db.runs, db.called_off) }
  claim if succeeds and step is :put_back(_) { adds_as_previewed(old db.runs, db.runs, seen.value) }
  claim if succeeds and step is :put_back(_) { adds_no_overlap(old db.runs, db.runs) }

  // The step is recorded, and within its bounds, the runs are then just the ones that are due.
  claim if succeeds {
    any step_id: Text {
      (old db.steps).row(step_id) is none
        and db.steps.row(step_id)?.step == step
        and has_made_what_is_due(old db, db.runs, step, step_id, minute)
    }
  }

  access.permit(tx, :plan_runs)

  // `check_unchanged` compares the revision too, and is what refuses an outdated stop. This comes
  // first so that an outdated edit is told why, and isn't refused over what a colleague's step did,
  // such as ending the shift.
  check_revision(db, step, seen.value.revision)
  (step_id, now) = (tx.new_id(), clock.minute_of(tx.now))
  effect = effect_of(db, step, step_id, now)
  seen.check_unchanged(
    Stakes(db, step, effect),
    "The runs have changed since that preview, so nothing was saved.",
  )

  effect.apply(edit db.runs, edit tx)
  proof effects.ends_as_meant(effect, old db, db.runs, step, step_id, now)
  match step {
    :enter(pattern) =>
      db.shifts.insert(step_id, Shift { first: pattern.first, patterns: [pattern] })
    :update(id, pattern) => db.shifts.put(id, shifts.updated(shifts.unended(db, id, now), pattern))
    :stop(id, from) => db.shifts.put(id, shifts.stopped(shifts.unended(db, id, now), from))
    :call_off(_) => {
      settled_days.settle_each(edit db.settled, effect.removed)
      effects.insert_each(edit db.called_off, effect.removed)
    }
    :put_back(_) => effects.remove_each(edit db.called_off, effect.put_back)
  }

  db.steps.insert(step_id, TakenStep { step })
  prove has_made_what_is_due(old db, db.runs, step, step_id, now)
}
