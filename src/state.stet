// What the server saves, and the rules that it follows. Rows are held in memory, and each change is
// synced to a log on disk before the reply is sent.
import calls
import time { Date, TimeOfDay }
import unicode
import server/members
import server/saved_state
import server/store
import ../share/clock { Weekday }
import ../share/plans { Plan, Stage }
import ../share/spans { Minute, Span }
import ./alerts
import ./change_rules
import ./flags
import ./history
import ./lateness
import ./line_rules
import ./promises
import ./role_rules
import ./roles { Role }
import ./runs { Days }
import ./system_rules

// A form shows the message that follows each `where`.
pub type UserName = Text
  where not it.is_blank() and it.char_count() <= 100, "Enter a name of up to 100 characters."

pub type Name = Text
  where not it.is_blank() and it.char_count() <= 40, "Enter a name of up to 40 characters."

// Names are the same if they differ only in case, or in spacing and marks that a page doesn't show.
pub fn name_key(name: Str) -> Text {
  visible = unicode.split_where(name, unicode.is_default_ignorable).join("")
  unicode.name_key(unicode.words(visible).join(" "))
}

pub type Fruit = Text
  where not it.is_blank() and it.char_count() <= 60, "Say what's packed, in up to 60 characters."

pub type Note = Text where it.char_count() <= 1_000, "Keep this to 1,000 characters."
pub type Ids = List<Text> where it.size <= 100, "Choose up to 100."

pub data Line { name: Name }

// `line_ids` has the lines that can't pack without it.
pub data System { name: Name, purpose: Note, line_ids: Ids }

// A shift's run is `edited` once it has been edited alone, and no longer follows that shift.
pub type Source = single | shift(id: Text) | edited(id: Text)

pub data Run { line_id: Text, fruit: Fruit, span: Span, source: Source = :single }
  where span.to - span.from <= clock.minutes_a_day

// A run's date is the one on which it begins.
pub fn Run.day(self) -> Int { clock.day_of(@span.from) }

// A shift makes one run for each line and day.
pub fn Run.place(self) -> (Text, Int) { (@line_id, @day()) }

pub data RunIndexes { ends: store.Index<Minute>, line: store.Index<Text>, shift: store.Index<Text> }

pub RunIndexes is store.Indexes<Text, Run> {
  fn add_keys(edit self, _id: Text, run: Run) {
    @ends.add(run.span.to)
    @line.add(run.line_id)
    if run.source is :shift(id) | :edited(id) { @shift.add(id) }
  }
}

pub type ShiftLines = List<Text>
  where 1 <= it.size <= 10 and Set.of(it).size == it.size, "Choose from 1 to 10 lines."

pub type Weekdays = List<Weekday> where 1 <= it.size <= 7, "Choose at least one weekday."

// What a shift packs, on the dates from `first` to `last`.
pub data Pattern {
  line_ids: ShiftLines,
  fruit: Fruit,
  starts: TimeOfDay,
  ends: TimeOfDay,
  weekdays: Weekdays,
  first: Date,
  last: Date,
}

// The patterns are in order of date, and no two share one. `revision` goes up with each step.
pub data Shift { first: Date, patterns: List<Pattern>, revision: Int = 1 }

pub type ChosenLines = List<Text>
  where it.size >= 1 and Set.of(it).size == it.size, "Choose at least one line."

// The lines and dates to call off, or to put back.
pub data LinesAndDates { line_ids: ChosenLines, first: Date, days: Days }

// A save that may reach many runs. A shift has the id of the step that entered it, and an update
// applies from its pattern's first date.
pub type Step =
  | enter(Pattern)
  | update(id: Text, pattern: Pattern)
  | stop(id: Text, from: Date)
  | call_off(LinesAndDates)
  | put_back(LinesAndDates)

pub data TakenStep { step: Step }

// `revision` goes up with each edit or new stage, so that a call from an old screen can be refused.
pub data Change { plan: Plan, owner_id: Text, stage: Stage = :unbooked, revision: Int = 1 }

pub fn Change.held_time(self, now: Minute) -> Span? { plans.held_time(@plan, @stage, now) }

pub fn Change.moved_to(self, stage: Stage) -> Change {
  Change { ..self, stage, revision: @revision + 1 }
}

pub data ChangeIndexes { phase: store.Index<Text>, ended: store.Index<Minute> }

pub ChangeIndexes is store.Indexes<Text, Change> {
  fn add_keys(edit self, _id: Text, change: Change) {
    if change.stage.ended_at() is some(end) { @ended.add(end) } else { @phase.add("open") }
  }
}

// `did` follows a person's name, as in "added the line Bagging". `user_id` is "" for the clock.
pub data Entry { at: Minute, user_id: Text, did: Text, change_id: Text? }
pub data EntryIndexes { change: store.Index<Text> }

pub EntryIndexes is store.Indexes<Text, Entry> {
  fn add_keys(edit self, _id: Text, entry: Entry) {
    if entry.change_id is some(id) { @change.add(id) }
  }
}

pub type Systems = store.Table<Text, System>
pub type Changes = store.Table<Text, Change, store.InMemory, ChangeIndexes>
pub type Runs = store.Table<Text, Run, store.InMemory, RunIndexes>
pub type Shifts = store.Table<Text, Shift>

// By shift id, line id and day. One whose run has begun is settled without being here.
pub type SettledDays = store.Table<(Text, Text, Int), ()>

// Everyone who is signed in may see all of these rows. Each table is keyed by its rows' ids.
pub type State {
  // By user id. Show these to others, and not email addresses.
  pub names: store.Table<Text, UserName> = store.Table(),
  pub lines: store.Table<Text, Line> = store.Table(),
  pub systems: Systems = store.Table(),
  pub runs: Runs = store.Table(),

  // The runs that were called off and haven't been put back, under the ids that they had.
  pub called_off: Runs = store.Table(),
  pub shifts: Shifts = store.Table(),
  pub steps: store.Table<Text, TakenStep> = store.Table(),
  pub settled: SettledDays = store.Table(),
  pub changes: Changes = store.Table(),
  pub history: store.Table<Text, Entry, store.InMemory, EntryIndexes> = store.Table(),

  // The minute of the last save. Every change that had run late by then has been reported.
  pub saved_at: Minute = 0,
}

pub State is store.Tables

pub fn State.is_empty(self) -> Bool {
  // A manager may edit the changes while this is true, so there mustn't be any.
  claim if result {
    every id: Text {
      @changes.row(id) is none and @systems.row(id) is none and @lines.row(id) is none
    }
  }

  @lines.size() == 0 and @systems.size() == 0 and @changes.size() == 0
}

pub fn State.line_name(self, id: Str) -> Text { @lines.get(id)?.name else "A removed line" }

pub fn State.line_names(self, ids: [Text]) -> List<Text> { ids.map(id => @line_name(id)) }

pub fn State.check_lines(self, ids: [Text]) {
  if not ids.all(id => @lines.has(id)) {
    fail calls.invalid("One of those lines has been removed.")
  }
}

pub fn State.system_name(self, id: Str) -> Text { @systems.get(id)?.name else "A removed system" }

pub fn State.change(self, id: Str) -> Change {
  @changes.get(id) else fail calls.not_found("There's no such change.")
}

pub const database = saved_state.Database<State>.new()

// Users sign in with an email address that they've shown is theirs. Their session is in a cookie.
pub const store_options: saved_state.Options = saved_state.Options {
  members: members.Options {
    token_transport: :cookie,
    names: :confirmed_emails,
    // This lets one manager remove another who has left.
    top_role: Role.manager.rank(),
  },
}

pub State is saved_state.Stored {
  keeps_members = true
  keeps_jobs = true
  staff_role = Role.manager.rank()  // The lowest rank for an export that takes `Staff`.

  fn add_to_change(before: State, edit after: State, edit tx: saved_state.Tx) {
    now = clock.minute_of(tx.now)
    for (id, change) in lateness.newly_late(before, now) {
      alerts.queue(edit tx, :running_late, id, change)
      after.history.insert(tx.new_id(), history.late_entry(id, change, now))
    }

    after.saved_at = now
    flagged = flags.newly_flagged(before, after, now)
    for (id, change) in flagged { alerts.queue(edit tx, :run_landed, id, change) }
    for entry in history.entries_for(before, after, flagged, tx) {
      after.history.insert(tx.new_id(), entry)
    }
  }

  // This runs after every change, whichever mutation, job or sign-up made it. If a rule is broken,
  // nothing is saved.
  //
  // The prover also shows that no mutation can break one. For that, each rule gives a name to what
  // `keeps_rule` returns, and has `proved require` on the next line, so it can't go in a loop or a
  // closure. Those lines only reach the mutations because this function has some of its own.
  fn rules(before: State, after: State, edit tx: saved_state.Tx) {
    (role, now) = (roles.with_rank(tx.role), clock.minute_of(tx.now))
    role_rules.keep(before, after, edit tx, role)
    line_rules.keep(before, after, edit tx, role, now)
    system_rules.keep(before, after, edit tx, role, now)
    change_rules.keep(before, after, edit tx, now)

    only_grows = after.history.all_old_rows(before.history, _ => false)
    kept_history = tx.keeps_rule("the history is never edited", only_grows)
    proved require kept_history

    // The rules above share helpers with the mutations, so a slip in one could fool both. These
    // say what the rules are for, over all of the rows, and never run.
    if not tx.skips_proof {
      // Changes.
      proved require if promises.are_apart(before.changes) { promises.are_apart(after.changes) }
      proved require promises.takes_only_clear_time(before, after, now)
      proved require promises.keeps_flags(before, after, now)

      // Runs and shifts.
      proved require promises.takes_a_step(before, after)
        or promises.keeps_other_runs(before.runs, after.runs)
      proved require promises.keeps_steps_in_bounds(before, after, now)
      proved require promises.outdates_forms(before.shifts, after.shifts)
      proved require promises.keeps_days_settled(before, after)
      proved require promises.keeps_called_off_runs(before, after)

      // Lines and systems.
      proved require role is :manager or promises.keeps_runs_protected(before, after, now)
    }
  }
}
