// Who did what. Entries are worked out from the rows that a mutation has altered, so that no
// mutation can forget to add one.
import time { Date }
import server/backend { User }
import server/saved_state { Tx }
import ../share/clock { span_text }
import ../share/plans { Plan }
import ../share/spans { Minute }
import ./account
import ./shifts
import ./state { LinesAndDates, Change, Entry, Line, Pattern, Run, Runs, Shift, State, System }

pub data ListedEntry { key id: Text, at: Minute, who: Text, did: Text, change_id: Text? }

// `next` is what to pass as `before` for the following page, if there is one.
pub data HistoryPage { entries: List<ListedEntry>, next: Text? }

fn listed(db: State, id: Str, entry: Entry) -> ListedEntry {
  Entry { at, user_id, did, change_id } = entry
  who: Text = if user_id.is_empty() { "The clock" } else { account.name_of(db, user_id) }
  ListedEntry { id, at, who, did, change_id }
}

// Gives the newest entries first.
export query list(_: User, db: State, before: Text?) -> HistoryPage {
  page = db.history.all().reversed().page(before else "", 50, (id, entry) => listed(db, id, entry))
  HistoryPage { entries: page.items, next: page.next }
}

export query of_change(_: User, db: State, id: Text) -> List<ListedEntry> {
  db.history
    .all_with_key(it => it.change, id)
    .reversed()
    .map(row => listed(db, row.key(), row.value()))
}

fn entry(tx: Tx, did: Str, change_id: Text? = none) -> Entry {
  Entry { at: clock.minute_of(tx.now), user_id: tx.user_id, did, change_id }
}

// This isn't the doing of whoever's save finds it.
pub fn late_entry(id: Str, change: Change, now: Minute) -> Entry {
  did: Text = "flagged “{change.plan.title}”, which is running late into packing"
  Entry { at: now, user_id: "", did, change_id: id }
}

pub fn entries_for(before: State, after: State, flagged: [(Text, Change)], tx: Tx) -> List<Entry> {
  if before.is_empty() and after.changes.size() > 0 { return [entry(tx, "loaded the sample")] }

  var entries = List<Entry>()
  _ = after.lines.all_changes(before.lines, (_, was, line) => {
    did = deed(was.map(line_text), line.map(line_text))
    entries.push(entry(tx, did))
    true
  })

  _ = after.systems.all_changes(before.systems, (_, was, system) => {
    did = deed(was.map(it => system_text(before, it)), system.map(it => system_text(after, it)))
    entries.push(entry(tx, did))
    true
  })

  for did in packing_deeds(before, after) { entries.push(entry(tx, did)) }

  _ = after.changes.all_changes(before.changes, (id, was, change) => {
    if change is some(saved) {
      entries.push(entry(tx, change_deed(after, was, saved), change_id: id))
    }

    true
  })

  for (id, change) in flagged {
    entries.push(
      entry(tx, "flagged “{change.plan.title}”, which a run now overlaps", change_id: id)
    )
  }

  entries
}

// A step is one deed, however many runs it reaches.
fn packing_deeds(before: State, after: State) -> List<Text> {
  var deeds = List<Text>()
  _ = after.steps.all_changes(before.steps, (_, _, taken) => {
    if taken?.step is some(step) { deeds.push(step_deed(before, after, step)) }
    true
  })

  if not deeds.is_empty() { return deeds }
  _ = after.runs.all_changes(before.runs, (_, was, run) => {
    deeds.push(deed(was.map(it => run_text(before, it)), run.map(it => run_text(after, it))))
    true
  })

  deeds
}

fn step_deed(before: State, after: State, step: state.Step) -> Text {
  what: Text = match step {
    :enter(pattern) => "entered a shift of {pattern_text(after, pattern)}"
    :update(id, form) => {
      was = shift_text(before, id, form.first)
      pattern = shifts.applied(saved_shift(before, id), form)
      "edited a shift from {clock.date_text(form.first)}, changing {was} to {pattern_text(after, pattern)}"
    }
    :stop(id, from) =>
      "stopped a shift of {shift_text(before, id, from)} from {clock.date_text(from)}"
    :call_off(chosen) => "called off {chosen_text(after, chosen)}"
    :put_back(chosen) => "put back {chosen_text(after, chosen)}"
  }

  "{what}, {counts_text(before.runs, after.runs)}"
}

fn chosen_text(db: State, chosen: LinesAndDates) -> Text {
  LinesAndDates { line_ids, first, days } = chosen
  last = first.plus_days(days - 1) else panic("those dates have a run")
  "{db.line_names(line_ids).join(", ")} for {clock.dates_text(first, last)}"
}

fn saved_shift(db: State, id: Str) -> Shift {
  db.shifts.get(id) else panic("a step is refused if its shift isn't there")
}

// Gives what a shift packs from this date on, or if that's after its end, what it packs last.
fn shift_text(db: State, id: Str, from: Date) -> Text {
  patterns = saved_shift(db, id).patterns
  reached = patterns.find_where(pattern => from <= pattern.last) else patterns.size - 1
  patterns[reached..].map(pattern => pattern_text(db, pattern)).join(" and ")
}

fn counts_text(before: Runs, after: Runs) -> Text {
  var added = 0, altered = 0, removed = 0
  _ = after.all_changes(before, (_, was, run) => {
    if was is none { added += 1 } else if run is none { removed += 1 } else { altered += 1 }
    true
  })

  var parts = List<Text>()
  for (verb, count) in [("adding", added), ("altering", altered), ("removing", removed)] {
    if count > 0 { parts.push("{verb} {count.with_noun("run", "runs")}") }
  }

  if parts.is_empty() { "altering no runs" } else { parts.join(" and ") }
}

fn pattern_text(db: State, pattern: Pattern) -> Text {
  Pattern { line_ids, fruit, starts, ends, weekdays, first, last } = pattern
  hours = clock.hours_text(clock.run_span(first, starts, ends))
  days: Text = "{clock.weekdays_text(weekdays)}, {clock.dates_text(first, last)}"
  "{fruit} on {db.line_names(line_ids).join(", ")} ({hours}, {days})"
}

// Words what was done to a row, given how it read before and after.
fn deed(was: Text?, now: Text?) -> Text {
  match (was, now) {
    (some(earlier), some(later)) if earlier == later => "edited {later}"
    (some(earlier), some(later)) => "changed {earlier} to {later}"
    (some(earlier), none) => "removed {earlier}"
    (none, some(later)) => "added {later}"
    (none, none) => ""
  }
}

fn line_text(line: Line) -> Text { "the line {line.name}" }

fn system_text(db: State, system: System) -> Text {
  names = db.line_names(system.line_ids)
  "{system.name} (for {if names.is_empty() { "no line" } else { names.join(", ") }})"
}

fn run_text(db: State, run: Run) -> Text {
  "{run.fruit} on {db.line_name(run.line_id)} ({span_text(run.span)})"
}

fn change_deed(db: State, was: Change?, change: Change) -> Text {
  title: Text = "“{change.plan.title}”"
  earlier = was else return "described {title}"
  if earlier.plan != change.plan {
    return "edited {title}{needs_text(db, earlier.plan, change.plan)}"
  }

  match change.stage {
    :unbooked => "gave up the booking for {title}"
    :booked(start) => "booked {title} for {span_text(change.plan.slot(start))}"
    :installing(_) => "started {title}"
    :undoing(_, _) => "began undoing {title}"
    :installed(_) => "installed {title}"
    :undone(_) => "undid {title}"
    :cancelled(_) => "cancelled {title}"
  }
}

// Gives the old and the new of whichever systems and minutes an edit has altered.
fn needs_text(db: State, was: Plan, plan: Plan) -> Text {
  var altered = List<Text>()
  if was.system_ids != plan.system_ids {
    altered.push("its systems from {systems_text(db, was)} to {systems_text(db, plan)}")
  }

  for (verb, earlier, later) in [
    ("install", was.install_minutes, plan.install_minutes),
    ("undo", was.undo_minutes, plan.undo_minutes),
  ] {
    if earlier != later {
      altered.push("its time to {verb} from {earlier} to {later.with_noun("minute", "minutes")}")
    }
  }

  if altered.is_empty() { "" } else { ", changing {altered.join(", and ")}" }
}

fn systems_text(db: State, plan: Plan) -> Text {
  plan.system_ids.map(id => db.system_name(id)).join(", ")
}
