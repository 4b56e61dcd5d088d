// What's in the way of what. Each search goes by an index, so past seasons don't slow it.
import ../share/clock
import ../share/plans { Plan }
import ../share/spans { Minute, Span }
import ./state { Change, Changes, Run, Runs, State, Systems }

// This is the brief's rule, over every saved row: no line that relies on one of the plan's systems
// packs during `span`. It shares no code with the searches that are proved against it.
pub spec fn is_quiet(runs: Runs, systems: Systems, plan: Plan, span: Span) -> Bool {
  is_quiet_between(runs, systems, plan, span.from, span.to)
}

pub spec fn is_quiet_between(runs: Runs, systems: Systems, plan: Plan, from: Int, to: Int) -> Bool {
  every run_id: Text {
    if runs.row(run_id) is some(run) and run.span.from < to and from < run.span.to {
      every id in plan.system_ids {
        if systems.row(id) is some(system) { not system.line_ids.has(run.line_id) }
      }
    }
  }
}

// `found` has every saved run that keeps `span` from being quiet, and no other.
pub spec fn are_those_in_the_way(
  found: [Run],
  runs: Runs,
  systems: Systems,
  plan: Plan,
  span: Span,
) -> Bool {
  has_each = every id: Text {
    if runs.row(id) is some(run) and is_in_the_way(run, systems, plan, span) { found.has(run) }
  }

  has_each and every run in found {
    is_in_the_way(run, systems, plan, span) and any id: Text { runs.row(id) == run }
  }
}

spec fn is_in_the_way(run: Run, systems: Systems, plan: Plan, span: Span) -> Bool {
  run.span.overlaps(span) and any id in plan.system_ids {
    systems.row(id) is some(system) and system.line_ids.has(run.line_id)
  }
}

pub spec fn share_a_system(one: Plan, other: Plan) -> Bool {
  any id in one.system_ids { other.system_ids.has(id) }
}

// Likewise, no change but the one with this id holds one of the plan's systems during `span`.
pub spec fn is_unheld(changes: Changes, id: Str, plan: Plan, span: Span, now: Minute) -> Bool {
  every other_id: Text {
    if other_id != id
        and changes.row(other_id) is some(other)
        and share_a_system(other.plan, plan)
        and plans.held_bounds(other.plan, other.stage, now) is some((from, to)) {
      to <= span.from or span.to <= from
    }
  }
}

// Neither a run nor another change needs one of the plan's systems during `span`.
pub spec fn is_clear(db: State, id: Str, plan: Plan, span: Span, now: Minute) -> Bool {
  is_quiet(db.runs, db.systems, plan, span) and is_unheld(db.changes, id, plan, span, now)
}

// The time that it takes to install the change from `start`, and then to undo it, is clear.
pub spec fn is_clear_from(db: State, id: Str, plan: Plan, start: Minute, now: Minute) -> Bool {
  every slot: Span {
    if slot.from == start and slot.to == start + plan.install_minutes + plan.undo_minutes {
      is_clear(db, id, plan, slot, now)
    }
  }
}

pub fn runs_during(runs: Runs, span: Span) -> List<Run> {
  claim every id: Text {
    if runs.row(id) is some(run) and run.span.overlaps(span) { result.has(run) }
  }

  claim every run in result {
    run.span.overlaps(span) and any id: Text { runs.row(id) == run }
  }

  // No run lasts over a day, so one that ends later than this begins after the span.
  nearby = runs.all_by(it => it.ends).after(span.from).before(span.to + clock.minutes_a_day)
  nearby.values().filter(run => run.span.overlaps(span))
}

// A line is busy while it has a run that hasn't ended.
pub spec fn is_busy(runs: Runs, line_id: Str, now: Minute) -> Bool {
  any id: Text {
    runs.row(id) is some(run) and run.line_id == line_id and now < run.span.to
  }
}

// Returns the id of one of these lines that's busy, if any is.
pub fn busy_line(runs: Runs, line_ids: [Text], now: Minute) -> Text? {
  claim match result {
    some(id) => line_ids.has(id) and is_busy(runs, id, now)
    none => every id in line_ids { not is_busy(runs, id, now) }
  }

  if line_ids.is_empty() { return none }
  coming = runs.all_by(it => it.ends).after(now).values()
  coming.first_where(run => line_ids.has(run.line_id))?.line_id
}

// This is called for each run near each change, so it uses `read`, which doesn't copy the system.
pub fn relies_on(systems: Systems, line_id: Str, system_ids: [Text]) -> Bool {
  system_ids.any(id => systems.read(id, system => system.line_ids.has(line_id)) else false)
}

// Returns the ids of the lines that rely on any of the plan's systems, in the order they were
// added.
pub fn reliant_lines(db: State, plan: Plan) -> List<Text> {
  reliant = Set.of(plan.system_ids.flat_map(id => db.systems.get(id)?.line_ids else []))
  db.lines.all().keys().filter(id => reliant.has(id))
}

pub fn runs_in_the_way(runs: Runs, systems: Systems, plan: Plan, span: Span) -> List<Run> {
  claim result.is_empty() == is_quiet(runs, systems, plan, span)
  claim are_those_in_the_way(result, runs, systems, plan, span)

  // Whoever is shown only the first takes it for their deadline.
  claim every run in result { result[0].span.from <= run.span.from }

  found = runs_during(runs, span).filter(run => relies_on(systems, run.line_id, plan.system_ids))
  found.sorted_by(run => run.span.from)
}

// Returns the changes that haven't ended, with their ids.
pub fn open_changes(changes: Changes) -> List<(Text, Change)> {
  claim every id: Text {
    if changes.row(id) is some(change) and change.stage.ended_at() is none {
      result.has((id, change))
    }
  }

  claim every found in result {
    changes.row(found.0) == found.1 and found.1.stage.ended_at() is none
  }

  changes.all_with_key(it => it.phase, "open").to_list()
}

// Returns the open changes, besides the one with this id, that touch any of the plan's systems.
pub fn rivals(changes: Changes, id: Str, plan: Plan) -> List<Change> {
  claim every other_id: Text {
    if other_id != id
        and changes.row(other_id) is some(other)
        and other.stage.ended_at() is none
        and share_a_system(other.plan, plan) {
      result.has(other)
    }
  }

  claim every other in result {
    share_a_system(other.plan, plan)
      and any other_id: Text { other_id != id and changes.row(other_id) == other }
  }

  others = open_changes(changes).filter(((other_id, _)) => other_id != id)
  others.map(((_, other)) => other).filter(other => other.plan.shares_a_system(plan))
}

pub fn changes_in_the_way(
  changes: Changes,
  id: Str,
  plan: Plan,
  span: Span,
  now: Minute,
) -> List<Change> {
  claim result.is_empty() == is_unheld(changes, id, plan, span, now)

  rivals(changes, id, plan)
    .filter(other => other.held_time(now) is some(held) and held.overlaps(span))
}

// Returns the gaps in `window` that the change with this id could be booked in.
pub fn gaps_for(db: State, id: Str, plan: Plan, window: Span, now: Minute) -> List<Span> {
  claim every gap in result {
    gap.to - gap.from >= plan.install_minutes + plan.undo_minutes
  }

  claim every gap in result { is_quiet(db.runs, db.systems, plan, gap) }
  claim every gap in result {
    window.covers(gap) and is_unheld(db.changes, id, plan, gap, now)
  }

  // Offering nothing would meet those claims, so this one says that no clear time is missed.
  claim every slot: Span {
    if window.covers(slot)
        and slot.to == slot.from + plan.install_minutes + plan.undo_minutes
        and is_clear(db, id, plan, slot, now) {
      spans.is_offered(slot.from, slot.to, result)
    }
  }

  packing = runs_in_the_way(db.runs, db.systems, plan, window).map(run => run.span)
  changing = rivals(db.changes, id, plan).filter_map(other => other.held_time(now))
  spans.gaps(window, packing + changing, plan.minutes())
}
