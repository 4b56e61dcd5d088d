// What the server saves, and the rules that it follows. Rows are held in memory, and each change is
// synced to a log on disk before the reply is sent.
import calls
import time { Date, TimeOfDay }
import unicode
import server/members
import server/saved_state
import server/store
import ../share/clock { Weekday }
import ../share/plans { Plan, Stage }
import ../share/spans { Minute, Span }
import ./alerts
import ./change_rules
import ./flags
import ./history
import ./lateness
import ./promises
import ./roles { Role }
import ./runs { Days }
import ./schedule
import ./shifts
import ./system_rules
import ./tables { is_unchanged }

// A form shows the message that follows each `where`.
pub type UserName = Text
  where not it.is_blank() and it.char_count() <= 100, "Enter a name of up to 100 characters."

pub type Name = Text
  where not it.is_blank() and it.char_count() <= 40, "Enter a name of up to 40 characters."

// Names are the same if they differ only in case, or in spacing and marks that a page doesn't show.
pub fn name_key(name: Str) -> Text {
  visible = unicode.split_where(name, unicode.is_default_ignorable).join("")
  unicode.name_key(unicode.words(visible).join(" "))
}

pub type Fruit = Text
  where not it.is_blank() and it.char_count() <= 60, "Say what's packed, in up to 60 characters."

pub type Note = Text where it.char_count() <= 1_000, "Keep this to 1,000 characters."
pub type Ids = List<Text> where it.size <= 100, "Choose up to 100."

pub data Line { name: Name }

// `line_ids` has the lines that can't pack without it.
pub data System { name: Name, purpose: Note, line_ids: Ids }

// A shift's run is `edited` once it has been edited alone, and no longer follows that shift.
pub type Source = single | shift(id: Text) | edited(id: Text)

pub data Run { line_id: Text, fruit: Fruit, span: Span, source: Source = :single }
  where span.to - span.from <= clock.minutes_a_day

// A run's date is the one on which it begins.
pub fn Run.day(self) -> Int { clock.day_of(@span.from) }

// A shift makes one run for each line and day.
pub fn Run.place(self) -> (Text, Int) { (@line_id, @day()) }

pub data RunIndexes { ends: store.Index<Minute>, line: store.Index<Text>, shift: store.Index<Text> }

pub RunIndexes is store.Indexes<Text, Run> {
  fn add_keys(edit self, _id: Text, run: Run) {
    @ends.add(run.span.to)
    @line.add(run.line_id)
    if run.source is :shift(id) | :edited(id) { @shift.add(id) }
  }
}

pub type ShiftLines = List<Text>
  where 1 <= it.size <= 10 and Set.of(it).size == it.size, "Choose from 1 to 10 lines."

pub type Weekdays = List<Weekday> where 1 <= it.size <= 7, "Choose at least one weekday."

// What a shift packs, on the dates from `first` to `last`.
pub data Pattern {
  line_ids: ShiftLines,
  fruit: Fruit,
  starts: TimeOfDay,
  ends: TimeOfDay,
  weekdays: Weekdays,
  first: Date,
  last: Date,
}

// The patterns are in order of date, and no two share one. `revision` goes up with each step.
pub data Shift { first: Date, patterns: List<Pattern>, revision: Int = 1 }

pub type ChosenLines = List<Text>
  where it.size >= 1 and Set.of(it).size == it.size, "Choose at least one line."

// The lines and dates to call off, or to put back.
pub data LinesAndDates { line_ids: ChosenLines, first: Date, days: Days }

// A save that may reach many runs. A shift has the id of the step that entered it, and an update
// applies from its pattern's first date.
pub type Step =
  | enter(Pattern)
  | update(id: Text, pattern: Pattern)
  | stop(id: Text, from: Date)
  | call_off(LinesAndDates)
  | put_back(LinesAndDates)

pub data TakenStep { step: Step }

// `revision` goes up with each edit or new stage, so that a call from an old screen can be refused.
pub data Change { plan: Plan, owner_id: Text, stage: Stage = :unbooked, revision: Int = 1 }

pub fn Change.held_time(self, now: Minute) -> Span? { plans.held_time(@plan, @stage, now) }

pub fn Change.moved_to(self, stage: Stage) -> Change {
  Change { ..self, stage, revision: @revision + 1 }
}

pub data ChangeIndexes { phase: store.Index<Text>, ended: store.Index<Minute> }

pub ChangeIndexes is store.Indexes<Text, Change> {
  fn add_keys(edit self, _id: Text, change: Change) {
    if change.stage.ended_at() is some(end) { @ended.add(end) } else { @phase.add("open") }
  }
}

// `did` follows a person's name, as in "added the line Bagging". `user_id` is "" for the clock.
pub data Entry { at: Minute, user_id: Text, did: Text, change_id: Text? }
pub data EntryIndexes { change: store.Index<Text> }

pub EntryIndexes is store.Indexes<Text, Entry> {
  fn add_keys(edit self, _id: Text, entry: Entry) {
    if entry.change_id is some(id) { @change.add(id) }
  }
}

pub type Systems = store.Table<Text, System>
pub type Changes = store.Table<Text, Change, store.InMemory, ChangeIndexes>
pub type Runs = store.Table<Text, Run, store.InMemory, RunIndexes>
pub type Shifts = store.Table<Text, Shift>

// By shift id, line id and day. One whose run has begun is settled without being here.
pub type SettledDays = store.Table<(Text, Text, Int), ()>

// Everyone who is signed in may see all of these rows. Each table is keyed by its rows' ids.
pub type State {
  // By user id. Show these to others, and not email addresses.
  pub names: store.Table<Text, UserName> = store.Table(),
  pub lines: store.Table<Text, Line> = store.Table(),
  pub systems: Systems = store.Table(),
  pub runs: Runs = store.Table(),

  // The runs that were called off and haven't been put back, under the ids that they had.
  pub called_off: Runs = store.Table(),
  pub shifts: Shifts = store.Table(),
  pub steps: store.Table<Text, TakenStep> = store.Table(),
  pub settled: SettledDays = store.Table(),
  pub changes: Changes = store.Table(),
  pub history: store.Table<Text, Entry, store.InMemory, EntryIndexes> = store.Table(),

  // The minute of the last save. Every change that had run late by then has been reported.
  pub saved_at: Minute = 0,
}

pub State is store.Tables

pub fn State.is_empty(self) -> Bool {
  // A manager may edit the changes while this is true, so there mustn't be any.
  claim if result {
    every id: Text {
      @changes.row(id) is none and @systems.row(id) is none and @lines.row(id) is none
    }
  }

  @lines.size() == 0 and @systems.size() == 0 and @changes.size() == 0
}

pub fn State.line_name(self, id: Str) -> Text { @lines.get(id)?.name else "A removed line" }

pub fn State.line_names(self, ids: [Text]) -> List<Text> { ids.map(id => @line_name(id)) }

pub fn State.check_lines(self, ids: [Text]) {
  if not ids.all(id => @lines.has(id)) {
    fail calls.invalid("One of those lines has been removed.")
  }
}

pub fn State.system_name(self, id: Str) -> Text { @systems.get(id)?.name else "A removed system" }

pub fn State.change(self, id: Str) -> Change {
  @changes.get(id) else fail calls.not_found("There's no such change.")
}

pub const database = saved_state.Database<State>.new()

// Users sign in with an email address that they've shown is theirs. Their session is in a cookie.
pub const store_options: saved_state.Options = saved_state.Options {
  members: members.Options {
    token_transport: :cookie,
    names: :confirmed_emails,
    // This lets one manager remove another who has left.
    top_role: Role.manager.rank(),
  },
}

pub State is saved_state.Stored {
  keeps_members = true
  keeps_jobs = true
  staff_role = Role.manager.rank()  // The lowest rank for an export that takes `Staff`.

  fn add_to_change(before: State, edit after: State, edit tx: saved_state.Tx) {
    now = clock.minute_of(tx.now)
    for (id, change) in lateness.newly_late(before, now) {
      alerts.queue(edit tx, :running_late, id, change)
      after.history.insert(tx.new_id(), history.late_entry(id, change, now))
    }

    after.saved_at = now
    flagged = flags.newly_flagged(before, after, now)
    for (id, change) in flagged { alerts.queue(edit tx, :run_landed, id, change) }
    for entry in history.entries_for(before, after, flagged, tx) {
      after.history.insert(tx.new_id(), entry)
    }
  }

  // This runs after every change, whichever mutation, job or sign-up made it. If a rule is broken,
  // nothing is saved. Each `proved require` has the prover show that no mutation can break one.
  fn rules(before: State, after: State, edit tx: saved_state.Tx) {
    State {
      names,
      lines,
      systems,
      runs,
      called_off,
      shifts: all_shifts,
      steps,
      settled,
      changes,
      history: entries,
      saved_at: _,
    } = after

    role = roles.with_rank(tx.role)

    only_own_name = names.all_changes(before.names, (member_id, _, _) => member_id == tx.user_id)
    kept_names =
      tx.keeps_rule("only a manager can set someone else's name", only_own_name or role is :manager)
    proved require kept_names

    same_lists = is_unchanged(lines, before.lines) and is_unchanged(systems, before.systems)
    kept_lists = tx.keeps_rule(
      "only developers and managers list systems and lines",
      same_lists or role is :developer | :manager,
    )
    proved require kept_lists

    same_runs = is_unchanged(runs, before.runs) and is_unchanged(called_off, before.called_off)
    kept_runs = tx.keeps_rule(
      "only supervisors and managers alter runs",
      same_runs or role is :supervisor | :manager,
    )
    proved require kept_runs

    same_shifts = is_unchanged(all_shifts, before.shifts)
      and is_unchanged(steps, before.steps)
      and is_unchanged(settled, before.settled)
    kept_shifts = tx.keeps_rule(
      "only supervisors and managers plan shifts",
      same_shifts or role is :supervisor | :manager,
    )
    proved require kept_shifts

    lines_stay = lines.all_changes(
      before.lines,
      (id, _, line) => line is not none or runs.count_by(it => it.line, id) == 0,
    )
    kept_lines = tx.keeps_rule("a line that has runs isn't removed", lines_stay)
    proved require kept_lines

    may_load_sample = role is :manager and before.is_empty()
    same_changes = is_unchanged(changes, before.changes)
    kept_changes = tx.keeps_rule(
      "only developers work on changes",
      same_changes or role is :developer or may_load_sample,
    )
    proved require kept_changes

    now = clock.minute_of(tx.now)
    shift_lines_stay = lines.all_changes(
      before.lines,
      (id, _, line) => line is not none or not shifts.is_in_a_shift(all_shifts, id, now),
    )
    kept_shift_lines =
      tx.keeps_rule("a line that a shift names isn't removed until that ends", shift_lines_stay)
    proved require kept_shift_lines

    lines_stay_on = systems.all_changes(before.systems, (id, was, system) => {
      system_rules.keeps_flagging_lines(before, id, was, system, now)
    })

    kept_lines_on =
      tx.keeps_rule("a line stays on a system while it flags a change to it", lines_stay_on)
    proved require kept_lines_on

    busy_lines_stay_on = systems.all_changes(
      before.systems,
      (_, was, system) => system_rules.keeps_busy_lines(before.runs, was, system, now),
    )
    kept_busy_lines_on = tx.keeps_rule(
      "only a manager ends a busy line's reliance on a system",
      busy_lines_stay_on or role is :manager,
    )
    proved require kept_busy_lines_on

    busy_names_stay = lines.all_changes(before.lines, (id, was, line) => {
      was is none or line == was or schedule.busy_line(before.runs, [id], now) is none
    })

    kept_busy_names =
      tx.keeps_rule("only a manager renames a busy line", busy_names_stay or role is :manager)
    proved require kept_busy_names

    system_names_stay = systems.all_changes(
      before.systems,
      (_, was, system) => system_rules.keeps_name_while_busy(before.runs, was, system, now),
    )
    kept_system_names = tx.keeps_rule(
      "only a manager renames a system that a busy line relies on",
      system_names_stay or role is :manager,
    )
    proved require kept_system_names

    systems_stay = systems.all_changes(
      before.systems,
      (id, _, system) => system is not none or system_rules.is_untouched(changes, id),
    )
    kept_systems = tx.keeps_rule("a system that an open change touches isn't removed", systems_stay)
    proved require kept_systems

    are_listed = changes.all_new_values(
      before.changes,
      change => change.plan.system_ids,
      ids => ids.all(id => systems.has(id)),
    )
    kept_listed = tx.keeps_rule("a change is only to systems that are listed", are_listed)
    proved require kept_listed

    // An earlier release could save one twice, so a list that's left as it was isn't tested.
    are_named_once = changes.all_new_values(
      before.changes,
      change => change.plan.system_ids,
      ids => Set.of(ids).size == ids.size,
    )
    kept_named_once = tx.keeps_rule("a change isn't given a system twice", are_named_once)
    proved require kept_named_once

    booked_in_quiet = changes.all_changes(before.changes, (_, was, change) => {
      change_rules.is_booked_in_quiet_time(after, was, change, now)
    })

    kept_bookings =
      tx.keeps_rule("a change is never booked over a run, or in the past", booked_in_quiet)
    proved require kept_bookings

    booked_alone = changes.all_changes(before.changes, (id, was, change) => {
      change_rules.is_booked_alone(after, id, was, change, now)
    })

    kept_booked_alone =
      tx.keeps_rule("two changes to a system aren't booked for the same time", booked_alone)
    proved require kept_booked_alone

    needs_stay = changes.all_changes(before.changes, (_, was, change) => {
      change_rules.keeps_needs_while_flagged(before, was, change, now)
    })

    kept_needs = tx.keeps_rule("a flagged change keeps its systems and minutes", needs_stay)
    proved require kept_needs

    started_in_quiet = changes.all_changes(before.changes, (_, was, change) => {
      change_rules.is_started_in_quiet_time(after, was, change, now)
    })

    kept_starts = tx.keeps_rule("a change is never started with a run in its way", started_in_quiet)
    proved require kept_starts

    started_alone = changes.all_changes(before.changes, (id, was, change) => {
      change_rules.is_started_alone(after, id, was, change)
    })

    kept_started_alone =
      tx.keeps_rule("two changes to a system aren't under way together", started_alone)
    proved require kept_started_alone

    in_order = changes.all_changes(
      before.changes,
      (_, was, change) => change_rules.moves_forward(was, change),
    )
    kept_order = tx.keeps_rule("a change only moves forward, and is fixed once started", in_order)
    proved require kept_order

    kept_history =
      tx.keeps_rule("the history is never edited", entries.all_old_rows(before.history, _ => false))
    proved require kept_history

    // The rules above share helpers with the mutations, so a slip in one could fool both. These
    // say what the rules are for, over all of the rows, and never run.
    if not tx.skips_proof {
      proved require if promises.are_apart(before.changes) { promises.are_apart(changes) }
      proved require promises.takes_only_clear_time(before, after, now)
      proved require promises.keeps_flags(before, after, now)
      proved require promises.takes_a_step(before, after)
        or promises.keeps_other_runs(before.runs, runs)
      proved require promises.keeps_steps_in_bounds(before, after, now)
      proved require promises.outdates_forms(before.shifts, all_shifts)
      proved require promises.keeps_days_settled(before, after)
      proved require promises.keeps_called_off_runs(before, after)
      proved require role is :manager or promises.keeps_runs_protected(before, after, now)
    }
  }
}
