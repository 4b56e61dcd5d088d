// What's in the way of what. Each search goes by an index, so past seasons don't slow it.
import ../share/clock
import ../share/plans { Plan }
import ../share/spans { Minute, Span }
import ./state { Change, Changes, Run, Runs, State, Systems }

// This is the brief's rule, over every saved row: no line that relies on one of the plan's systems
// packs during `span`. It shares no code with the searches that are proved against it.
pub spec fn is_quiet(runs: Runs, systems: Systems, plan: Plan, span: Span) -> Bool {
  every run_id: Text {
    if runs.row(run_id) is some(run) and run.span.from < span.to and span.from < run.span.to {
      every id in plan.system_ids {
        if systems.row(id) is some(system) { not system.line_ids.has(run.line_id) }
      }
    }
  }
}

pub fn runs_during(runs: Runs, span: Span) -> List<Run> {
  claim every id: Text {
    if runs.row(id) is some(run) and run.span.overlaps(span) { result.has(run) }
  }

  claim every run in result {
    run.span.overlaps(span) and any id: Text { runs.row(id) == run }
  }

  // No run lasts over a day, so one that ends later than this begins after the span.
  nearby = runs.all_by(it => it.ends).after(span.from).before(span.to + clock.minutes_a_day)
  nearby.values().filter(run => run.span.overlaps(span))
}

pub fn relies_on(systems: Systems, line_id: Str, system_ids: [Text]) -> Bool {
  system_ids.any(id => systems.get(id) is some(system) and system.line_ids.has(line_id))
}

pub fn reliant_lines(db: State, plan: Plan) -> List<Text> {
  db.lines.all().keys().filter(id => relies_on(db.systems, id, plan.system_ids))
}

pub fn runs_in_the_way(runs: Runs, systems: Systems, plan: Plan, span: Span) -> List<Run> {
  claim result.is_empty() == is_quiet(runs, systems, plan, span)

  runs_during(runs, span).filter(run => relies_on(systems, run.line_id, plan.system_ids))
}

// Returns the changes that haven't ended, with their ids.
pub fn open_changes(changes: Changes) -> List<(Text, Change)> {
  changes.all_with_key(it => it.phase, "open").to_list()
}

// Returns the open changes, besides the one with this id, that touch any of the plan's systems.
pub fn rivals(changes: Changes, id: Str, plan: Plan) -> List<Change> {
  others = open_changes(changes).filter(((other_id, _)) => other_id != id)
  others.map(((_, other)) => other).filter(other => other.plan.shares_a_system(plan))
}

pub fn changes_in_the_way(
  changes: Changes,
  id: Str,
  plan: Plan,
  span: Span,
  now: Minute,
) -> List<Change> {
  rivals(changes, id, plan)
    .filter(other => other.held_time(now) is some(held) and held.overlaps(span))
}

// Returns the gaps in `window` that the change with this id could be booked in.
pub fn gaps_for(db: State, id: Str, plan: Plan, window: Span, now: Minute) -> List<Span> {
  claim every gap in result {
    gap.to - gap.from >= plan.install_minutes + plan.undo_minutes
  }

  claim every gap in result { is_quiet(db.runs, db.systems, plan, gap) }

  packing = runs_in_the_way(db.runs, db.systems, plan, window).map(run => run.span)
  changing = rivals(db.changes, id, plan).filter_map(other => other.held_time(now))
  spans.gaps(window, packing + changing, plan.minutes())
}
