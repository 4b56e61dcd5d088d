// A change is flagged while a run overlaps it. That's never saved, so it can't be out of date.
import calls
import time { Date, TimeOfDay }
import server/backend { Now, User }
import ../share/clock
import ../share/plans
import ../share/spans { Minute, Span }
import ./account
import ./runs { Days }
import ./schedule
import ./state { Change, Run, Runs, State }
import ./tables { is_unchanged }

pub spec fn is_flagged(db: State, change: Change, now: Minute) -> Bool {
  plans.held_bounds(change.plan, change.stage, now) is some((from, to))
    and not schedule.is_quiet_between(db.runs, db.systems, change.plan, from, to)
}

// Returns the runs that have landed on a change that's booked or under way, soonest first.
pub fn clashes(db: State, change: Change, now: Minute) -> List<Run> {
  claim if change.stage is :booked(start) {
    result.is_empty()
      == schedule.is_quiet(db.runs, db.systems, change.plan, change.plan.slot(start))
  }

  claim result.is_empty() != is_flagged(db, change, now)
  claim if plans.held_time(change.plan, change.stage, now) is some(time_held) {
    schedule.are_those_in_the_way(result, db.runs, db.systems, change.plan, time_held)
  }

  held = change.held_time(now) else return []
  schedule.runs_in_the_way(db.runs, db.systems, change.plan, held)
}

// Returns the changes that a mutation has flagged, with their ids. A booking has to move however
// many runs land on it, but one that's under way is flagged again by each, since it may have less
// time than its developer was told.
pub fn newly_flagged(before: State, after: State, now: Minute) -> List<(Text, Change)> {
  // Most saves, such as each mail's, alter neither of these, and needn't look at the changes.
  if is_unchanged(after.runs, before.runs) and is_unchanged(after.systems, before.systems) {
    return []
  }

  schedule.open_changes(after.changes).filter(((_, change)) => {
    (known, landed) = (clashes(before, change, now), clashes(after, change, now))
    if change.stage.is_under_way() {
      landed.any(run => not known.any(it => it.line_id == run.line_id and it.span.covers(run.span)))
    } else {
      known.is_empty() and not landed.is_empty()
    }
  })
}

pub data Landing { key id: Text, title: Text, owner: Text, held: Span, is_under_way: Bool }

// Gives the changes that a run would land on, so that its supervisor can see them as they type.
export query landings(
  _: User,
  now: Now,
  db: State,
  line_id: Text,
  date: Date,
  starts: TimeOfDay,
  ends: TimeOfDay,
  days: Days,
) -> List<Landing> {
  times = List.filled_by(days, day => clock.days_later(clock.run_span(date, starts, ends), day))
  landed_on(db, times.map(span => (line_id, span)), clock.minute_of(now))
}

// Returns the changes that packing on these lines at these times would land on.
pub fn landed_on(db: State, packing: [(Text, Span)], now: Minute) -> List<Landing> {
  var found = List<Landing>()
  for (id, change) in schedule.open_changes(db.changes) {
    held = change.held_time(now) else continue
    is_hit = packing.any(((line_id, span)) => {
      span.overlaps(held) and schedule.relies_on(db.systems, line_id, change.plan.system_ids)
    })

    if not is_hit { continue }
    owner = account.name_of(db, change.owner_id)
    found.push(Landing {
      id,
      title: change.plan.title,
      owner,
      held,
      is_under_way: change.stage.is_under_way(),
    })
  }

  found
}

// No run on this line overlaps the time that's held by a change to this system.
pub spec fn flags_nothing(db: State, system_id: Str, line_id: Str, now: Minute) -> Bool {
  every id: Text {
    if db.changes.row(id) is some(change) and change.plan.system_ids.has(system_id) {
      is_still_for(db.runs, line_id, change, now)
    }
  }
}

spec fn is_still_for(runs: Runs, line_id: Str, change: Change, now: Minute) -> Bool {
  (from, to) = plans.held_bounds(change.plan, change.stage, now) else return true
  every id: Text {
    if runs.row(id) is some(run) and run.line_id == line_id {
      run.span.to <= from or to <= run.span.from
    }
  }
}

// Refuses to take lines off a system while a run on one is holding up a change to that system.
// A developer could otherwise clear the flag that way.
pub fn check_can_unlink(db: State, system_id: Str, line_ids: [Text], now: Minute) {
  proved require db.systems.row(system_id) is some(system)
    and line_ids.all(id => system.line_ids.has(id))
  claim succeeds == every line_id in line_ids { flags_nothing(db, system_id, line_id, now) }

  if line_ids.is_empty() { return }
  open = schedule.open_changes(db.changes)
  for done, (_, change) in open {
    invariant every earlier in open[..done] {
      if earlier.1.plan.system_ids.has(system_id) {
        every line_id in line_ids { is_still_for(db.runs, line_id, earlier.1, now) }
      }
    }

    if change.plan.system_ids.has(system_id)
        and clashes(db, change, now).first_where(run => line_ids.has(run.line_id)) is some(run) {
      fail calls.invalid(
        "A run on {db.line_name(run.line_id)} overlaps “{change.plan.title}”, so that line can't be taken off this system until the change has moved or ended."
      )
    }
  }
}
