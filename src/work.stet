// Carrying out a change: starting it, undoing it if it goes wrong, and finishing.
import calls { Seen }
import server/backend { Now, Tx, User }
import ../share/clock
import ../share/plans { Plan, Stage }
import ../share/spans { Minute, Span }
import ./bookings
import ./changes { SeenChange }
import ./runs { Packing }
import ./schedule { is_clear, is_quiet }
import ./state { Change, State }

const minutes_early = 15

// The rules would hold if every start were refused, so this says exactly when one is accepted.
spec fn is_startable(db: State, id: Str, change: Change, now: Minute) -> Bool {
  plan = change.plan
  change.stage is :booked(booked_for)
    and booked_for - 15 <= now < booked_for + plan.install_minutes + plan.undo_minutes
    and is_quiet(db.runs, db.systems, plan, plan.slot(booked_for))
    and is_clear(db, id, plan, plan.slot(now), now)
}

// Returns why the change can't be started at this minute, or none if it can.
fn start_obstacle(db: State, id: Str, change: Change, now: Minute) -> Text? {
  claim (result is none) == is_startable(db, id, change, now)

  :booked(from) = change.stage else return "Only a booked change can be started."
  plan = change.plan
  (booked, from_now) = (plan.slot(from), plan.slot(now))
  if schedule.runs_in_the_way(db.runs, db.systems, plan, booked).first() is some(run) {
    return "A run has landed on this change, so it can't be started. {bookings.packing_text(db, run)}"
  }

  if now < from - minutes_early {
    return "It can be started from {clock.moment_text(from - minutes_early)}."
  }

  if now >= booked.to { return "Its booking has passed. Choose another gap." }
  if schedule.runs_in_the_way(db.runs, db.systems, plan, from_now).first() is some(run) {
    return "Starting now wouldn't leave a clear gap to install it and undo it. {bookings.packing_text(db, run)}"
  }

  rivals = schedule.changes_in_the_way(db.changes, id, plan, from_now, now)
  rivals.first().map(rival => "Starting now would overlap “{rival.plan.title}” on the same system.")
}

// `next_run` is the first that needs one of the change's systems, if undoing would have to begin
// within a day to be done before it. It may have begun.
pub data Outlook { start_obstacle: Text?, next_run: Packing? }

// A developer who goes by `next_run` is never caught out: the lines are still until it begins. If
// there's none, they could work for a day, and still have time to undo the change.
spec fn gives_fair_warning(db: State, plan: Plan, next_run: Packing?, now: Minute) -> Bool {
  until = if next_run is some(run) { run.span.from } else { now + 24 * 60 + plan.undo_minutes }
  every span: Span {
    if span.from == now and span.to <= until { is_quiet(db.runs, db.systems, plan, span) }
  }
}

export query outlook(_: User, now: Now, db: State, id: Text) -> Outlook {
  claim if succeeds and db.changes.row(id) is some(saved) {
    gives_fair_warning(db, saved.plan, result.next_run, clock.minute_of(now))
  }

  (change, minute) = (db.change(id), clock.minute_of(now))
  ahead = Span { from: minute, to: minute + clock.minutes_a_day + change.plan.undo_minutes }
  coming = schedule.runs_in_the_way(db.runs, db.systems, change.plan, ahead)
  Outlook {
    start_obstacle: start_obstacle(db, id, change, minute),
    next_run: coming.first().map(run => runs.packing(db, run)),
  }
}

// Whoever starts a change becomes its owner, so that a supervisor knows whom to call.
export mutation start(_: User, edit db: State, edit tx: Tx, seen: Seen<SeenChange>) {
  claim succeeds
    == (changes.to_act_on(old db, old tx, seen) is some(saved)
      and is_startable(old db, seen.value.id, saved, clock.minute_of(old tx.now)))
  claim if succeeds {
    db.changes.row(seen.value.id)?.stage == :installing(clock.minute_of(old tx.now))
  }

  (id, change, now) = (seen.value.id, changes.as_seen(db, tx, seen), clock.minute_of(tx.now))
  if start_obstacle(db, id, change, now) is some(reason) { fail calls.invalid(reason) }
  db.changes.put(id, Change { ..change.moved_to(:installing(now)), owner_id: tx.user_id })
}

// No run holds this up, since the line needs its system back.
export mutation begin_undoing(_: User, edit db: State, edit tx: Tx, seen: Seen<SeenChange>) {
  claim succeeds == (changes.to_act_on(old db, old tx, seen)?.stage is some(:installing(_)))

  // The time that it holds, and so its flag, go by this minute.
  claim if succeeds {
    db.changes.row(seen.value.id)?.stage is some(:undoing(_, since))
      and since == clock.minute_of(old tx.now)
  }

  change = changes.as_seen(db, tx, seen)
  :installing(from) = change.stage else fail calls.invalid("That change isn't being installed.")
  db.changes.put(seen.value.id, change.moved_to(:undoing(from, clock.minute_of(tx.now))))
}

// Marks a change installed or undone, whichever it was being, and frees its systems.
export mutation finish(_: User, edit db: State, edit tx: Tx, seen: Seen<SeenChange>) {
  claim succeeds
    == (changes.to_act_on(old db, old tx, seen)?.stage is some(:installing(_) | :undoing(_, _)))
  claim if succeeds {
    db.changes.row(seen.value.id)?.stage is some(:installed(_) | :undone(_))
  }

  (change, now) = (changes.as_seen(db, tx, seen), clock.minute_of(tx.now))
  outcome: Stage = match change.stage {
    :installing(from) => :installed(time_taken(from, now))
    :undoing(from, _) => :undone(time_taken(from, now))
    else => fail calls.invalid("That change isn't under way.")
  }

  db.changes.put(seen.value.id, change.moved_to(outcome))
}

// Even the quickest change counts as taking a minute.
fn time_taken(from: Minute, now: Minute) -> Span { Span { from, to: max(now, from + 1) } }
