// What a change involves, and how far it has got.
import ./spans { Minute, Span }

pub type Title = Text
  where not it.is_blank() and it.char_count() <= 80, "Say what's changing, in up to 80 characters."

pub type HowToUndo = Text where it.char_count() <= 2_000, "Keep this to 2,000 characters."
pub type SystemIds = List<Text> where 1 <= it.size <= 100, "Choose from 1 to 100 systems."
pub type Minutes = Int where 1 <= it <= 1_440, "Enter from 1 to 1,440 minutes."

pub data Plan {
  title: Title,
  system_ids: SystemIds,
  install_minutes: Minutes,
  undo_minutes: Minutes,
  undo_steps: HowToUndo = "",
}

pub fn Plan.minutes(self) -> Int { @install_minutes + @undo_minutes }

// The time that it takes to install the change from `start`, and then to undo it.
pub fn Plan.slot(self, start: Minute) -> Span {
  claim result.from == start and result.to == start + @install_minutes + @undo_minutes

  Span { from: start, to: start + @minutes() }
}

// Whether a time that suits one plan is sure to suit the other.
pub fn Plan.has_same_needs(self, other: Plan) -> Bool {
  @system_ids == other.system_ids
    and @install_minutes == other.install_minutes
    and @undo_minutes == other.undo_minutes
}

pub fn Plan.shares_a_system(self, other: Plan) -> Bool {
  @system_ids.any(id => other.system_ids.has(id))
}

pub type Stage =
  | unbooked
  | booked(start: Minute)
  | installing(start: Minute)
  | undoing(start: Minute, since: Minute)
  | installed(took: Span)
  | undone(took: Span)
  | cancelled(at: Minute)

pub fn Stage.is_waiting(self) -> Bool { self is :unbooked | :booked(_) }

pub fn Stage.is_under_way(self) -> Bool { self is :installing(_) | :undoing(_, _) }

pub fn Stage.ended_at(self) -> Minute? {
  match self {
    :installed(took) | :undone(took) => took.to
    :cancelled(at) => at
    else => none
  }
}

// Flags and bookings all rest on `held_time`, so this spells out where each stage's time begins and
// ends. Promises use it, since its sums can't overflow.
pub spec fn held_bounds(plan: Plan, stage: Stage, now: Minute) -> (Int, Int)? {
  (install, undo) = (plan.install_minutes, plan.undo_minutes)
  match stage {
    :booked(start) => (start, start + install + undo)
    :installing(start) => (min(start, now), max(start + install, now) + undo)
    :undoing(start, since) => (min(start, now), max(max(start, since) + undo, now + 1))
    else => none
  }
}

// The time that an open change has its systems for. One that's running late keeps them, and while
// it's being installed it still needs all of its minutes for undoing.
pub fn held_time(plan: Plan, stage: Stage, now: Minute) -> Span? {
  claim (result is none) == (held_bounds(plan, stage, now) is none)
  claim if result is some(held) { held_bounds(plan, stage, now) == (held.from, held.to) }

  // A system that's being worked on is never free, even if the clock has been set back.
  claim if stage is :installing(_) | :undoing(_, _) {
    result is some(held) and held.from <= now < held.to
  }

  match stage {
    :booked(start) => plan.slot(start)
    :installing(start) => Span {
      from: min(start, now),
      to: max(plan.slot(start).to, now + plan.undo_minutes),
    }
    :undoing(start, since) => Span {
      from: min(start, now),
      to: max(max(start, since) + plan.undo_minutes, now + 1),
    }
    else => none
  }
}

// The part of a change's time that's drawn as installing. One that has ended is drawn whole.
pub fn install_time(plan: Plan, stage: Stage, now: Minute) -> Span? {
  // It begins when the time that's held does, and leaves the end of that for undoing.
  claim if held_time(plan, stage, now) is some(held) {
    until = result?.to else held.from
    (result?.from else held.from) == held.from
      and if stage is :undoing(_, since) {
        until == max(held.from, since) and until + plan.undo_minutes <= held.to
      } else {
        until + plan.undo_minutes == held.to
      }
  }

  if stage is :installed(took) | :undone(took) { return took }
  held = try held_time(plan, stage, now)
  to = if stage is :undoing(_, since) { since } else { held.to - plan.undo_minutes }
  if held.from < to { Span { from: held.from, to } } else { none }
}

// A stage as people see it, with what the runs and the clock have done to a booking. The most
// pressing comes first.
pub table Status | label: Str {
  flagged        | "Flagged"
  undoing        | "Undoing"
  installing     | "Installing"
  missed         | "Missed"
  booked         | "Booked"
  unbooked       | "Needs a gap"
  installed      | "Installed"
  undone         | "Undone"
  cancelled      | "Cancelled"
}

pub fn status_of(plan: Plan, stage: Stage, has_clash: Bool, now: Minute) -> Status {
  match stage {
    :unbooked => :unbooked
    :booked(_) if has_clash => :flagged
    :booked(start) if plan.slot(start).to <= now => :missed
    :booked(_) => :booked
    :installing(_) => :installing
    :undoing(_, _) => :undoing
    :installed(_) => :installed
    :undone(_) => :undone
    :cancelled(_) => :cancelled
  }
}
