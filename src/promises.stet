// The harm that `State.rules` is there to prevent. Each of these is proved of every mutation, and
// uses none of the mutations' searches.
import time { Date }
import ../share/spans { Minute }
import ./flags { is_flagged }
import ./schedule { is_clear_from, share_a_system }
import ./state { LinesAndDates, Change, Changes, Run, Runs, SettledDays, Shifts, State, Step }

// No two changes to one system are booked for the same minute, or under way together.
pub spec fn are_apart(changes: Changes) -> Bool {
  every id: Text {
    every other_id: Text {
      if id != other_id and changes.row(id) is some(one) and changes.row(other_id) is some(other) {
        not (share_a_system(one.plan, other.plan) and are_at_once(one, other))
      }
    }
  }
}

spec fn are_at_once(one: Change, other: Change) -> Bool {
  match (one.stage, other.stage) {
    (:booked(start), :booked(other_start)) => start
        < other_start + other.plan.install_minutes + other.plan.undo_minutes
      and other_start < start + one.plan.install_minutes + one.plan.undo_minutes
    (:installing(_) | :undoing(_, _), :installing(_) | :undoing(_, _)) => true
    else => false
  }
}

pub proof fn changes_begin_apart() { claim are_apart(State {}.changes) }

// A change is only booked or started in time that's clear, and isn't started while it's flagged.
pub spec fn takes_only_clear_time(before: State, after: State, now: Minute) -> Bool {
  every id: Text {
    if after.changes.row(id) is some(change) {
      was = before.changes.row(id)
      match change.stage {
        :booked(start) => if not (was is some(earlier) and is_same_booking(earlier, change)) {
          start >= now and is_clear_from(after, id, change.plan, start, now)
        }
        :installing(_) | :undoing(_, _) => if was?.stage
            is not some(:installing(_) | :undoing(_, _)) {
          was is some(earlier)
            and not is_flagged(before, earlier, now)
            and is_clear_from(after, id, change.plan, start: now, now)
        }
        else => true
      }
    }
  }
}

// A flag only goes if the runs are altered, or if its change is moved or gets a new stage. No edit
// to a change, a line or a system clears one.
pub spec fn keeps_flags(before: State, after: State, now: Minute) -> Bool {
  has_same_runs = every id: Text { after.runs.row(id) == before.runs.row(id) }
  every id: Text {
    if has_same_runs
        and before.changes.row(id) is some(was)
        and after.changes.row(id) is some(change)
        and change.stage == was.stage
        and is_flagged(before, was, now) {
      is_flagged(after, change, now)
    }
  }
}

// A run that hasn't ended goes on holding up changes to each system that it did, and its line and
// those systems go by the same names.
pub spec fn keeps_runs_protected(before: State, after: State, now: Minute) -> Bool {
  every run_id: Text {
    if before.runs.row(run_id) is some(run) and now < run.span.to {
      has_same_name = if before.lines.row(run.line_id) is some(line) {
        after.lines.row(run.line_id)?.name == line.name
      } else {
        true
      }

      has_same_name and every id: Text {
        if before.systems.row(id) is some(was) and was.line_ids.has(run.line_id) {
          after.systems.row(id) is some(system)
            and system.line_ids.has(run.line_id)
            and system.name == was.name
        }
      }
    }
  }
}

// A shift that's altered gets a higher revision, so no form that was filled in earlier matches it.
pub spec fn outdates_forms(before: Shifts, after: Shifts) -> Bool {
  every id: Text {
    if before.row(id) is some(was) {
      after.row(id) is some(shift) and (shift == was or shift.revision > was.revision)
    }
  }
}

// Gives the step that this save has recorded under an id.
spec fn new_step(before: State, after: State, id: Text) -> Step? {
  if after.steps.row(id) == before.steps.row(id) { none } else { after.steps.row(id)?.step }
}

pub spec fn takes_a_step(before: State, after: State) -> Bool {
  any id: Text { new_step(before, after, id) is not none }
}

// A step only adds, alters and removes the runs that are its to.
pub spec fn keeps_steps_in_bounds(before: State, after: State, now: Minute) -> Bool {
  every id: Text {
    if new_step(before, after, id) is some(step) { is_in_bounds(before, after.runs, step, now) }
  }
}

pub spec fn is_in_bounds(db: State, after: Runs, step: Step, now: Minute) -> Bool {
  opaque
  every id: Text {
    after.row(id) == db.runs.row(id) or may_turn(db, step, db.runs.row(id), after.row(id), now)
  }
}

pub spec fn may_turn(db: State, step: Step, was: Run?, becomes: Run?, now: Minute) -> Bool {
  match step {
    :enter(_) => was is none
    :update(id, pattern) => (if was is some(run) { is_loose(db, id, pattern.first, run, now) })
      and (if becomes is some(run) { is_loose(db, id, pattern.first, run, now) })
    :stop(id, from) => becomes is none and was is some(run) and is_loose(db, id, from, run, now)
    :call_off(LinesAndDates { line_ids, first, days }) => becomes is none
      and was is some(run)
      and now < run.span.from
      and line_ids.has(run.line_id)
      and first.day_number() <= run.day() < first.day_number() + days
    :put_back(chosen) =>
      was is none and becomes is some(run) and may_come_back(db, chosen, run, now)
  }
}

// The run is just as one that was called off on these lines and dates, and isn't over.
pub spec fn may_come_back(db: State, chosen: LinesAndDates, run: Run, now: Minute) -> Bool {
  LinesAndDates { line_ids, first, days } = chosen
  now < run.span.to
    and line_ids.has(run.line_id)
    and first.day_number() <= run.day() < first.day_number() + days
    and any id: Text { db.called_off.row(id) == run }
}

// The run is this shift's, from this date on, and its line's day isn't settled.
pub spec fn is_loose(db: State, shift_id: Str, from: Date, run: Run, now: Minute) -> Bool {
  run.source == :shift(shift_id)
    and from.day_number() <= run.day()
    and not is_settled(db, shift_id, run.line_id, run.day(), now)
}

pub spec fn is_settled(db: State, shift_id: Str, line_id: Str, day: Int, now: Minute) -> Bool {
  db.settled.row((shift_id, line_id, day)) is not none
    or has_begun(db.runs, shift_id, line_id, day, now)
}

pub spec fn has_begun(runs: Runs, shift_id: Str, line_id: Str, day: Int, now: Minute) -> Bool {
  any id: Text {
    runs.row(id) is some(run)
      and run.source == :shift(shift_id)
      and run.line_id == line_id
      and run.day() == day
      and run.span.from <= now
  }
}

// A settled day stays settled. Any other is settled as its run is altered or removed, unless that's
// by an edit or a stop of a shift.
pub spec fn keeps_days_settled(before: State, after: State) -> Bool {
  follows_a_shift = any id: Text {
    new_step(before, after, id) is some(:update(_, _) | :stop(_, _))
  }

  has_all_of(after.settled, before.settled)
    and (follows_a_shift or settles_each(before.runs, after.runs, after.settled))
}

pub spec fn has_all_of(settled: SettledDays, earlier: SettledDays) -> Bool {
  every key: (Text, Text, Int) {
    if earlier.row(key) is not none { settled.row(key) is not none }
  }
}

pub spec fn settles_each(before: Runs, after: Runs, settled: SettledDays) -> Bool {
  every id: Text {
    if before.row(id) is some(run) and after.row(id) != run { has_day_of(settled, run) }
  }
}

pub spec fn has_day_of(settled: SettledDays, run: Run) -> Bool {
  if run.source is :shift(id) { settled.row((id, run.line_id, run.day())) is not none }
}

// A call-off keeps each run that it removes, and putting back moves one out of those, so it can
// only come back once. No other save touches the runs that are kept.
pub spec fn keeps_called_off_runs(before: State, after: State) -> Bool {
  has_same = every id: Text { after.called_off.row(id) == before.called_off.row(id) }
  (has_same or takes_a_step(before, after)) and every id: Text {
    if new_step(before, after, id) is some(step) {
      moves_runs(step, before, after.runs, after.called_off)
    }
  }
}

pub spec fn moves_runs(step: Step, db: State, runs: Runs, called_off: Runs) -> Bool {
  opaque
  every id: Text {
    (live, off) = (db.runs.row(id), db.called_off.row(id))
    (live_after, off_after) = (runs.row(id), called_off.row(id))
    stays = live_after == live and off_after == off
    match step {
      :call_off(_) => stays or (off is none and off_after == live and live_after is none)
      :put_back(_) => stays or (live is none and live_after == off and off_after is none)
      else => off_after == off
    }
  }
}

pub spec fn collide(one: Run, other: Run) -> Bool {
  one.line_id == other.line_id and one.span.from < other.span.to and other.span.from < one.span.to
}

// A save that enters, edits or removes one run alters no other that was there.
pub spec fn keeps_other_runs(before: Runs, after: Runs) -> Bool {
  every id: Text {
    every other_id: Text {
      if id != other_id
          and after.row(id) != before.row(id)
          and before.row(other_id) is some(other) {
        after.row(other_id) == other
      }
    }
  }
}

spec fn is_same_booking(one: Change, other: Change) -> Bool {
  one.stage == other.stage
    and one.plan.system_ids == other.plan.system_ids
    and one.plan.install_minutes == other.plan.install_minutes
    and one.plan.undo_minutes == other.plan.undo_minutes
}
