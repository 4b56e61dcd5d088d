// Finds the changes that run late into packing. Between two saves only the clock moves, so each
// save looks for the flags that have come up since the last, and one is made every minute.
import server/jobs
import ../share/spans { Minute }
import ./flags { is_flagged }
import ./schedule
import ./state { Change, State, database }

// Saves at the start of each minute until the server stops, and at once if it has missed any.
pub fn watch_clock() {
  jobs.every(database, "watch_clock", 1m, (_, _) => {})
}

// Returns the changes under way that the clock has flagged since the last save, with their ids.
pub fn newly_late(db: State, now: Minute) -> List<(Text, Change)> {
  // No change that has been at work since the last save is flagged without being found.
  claim every id: Text {
    if db.changes.row(id) is some(change)
        and change.stage is :installing(start) | :undoing(start, _)
        and start <= db.saved_at < now {
      result.has((id, change))
        == (is_flagged(db, change, now) and not is_flagged(db, change, db.saved_at))
    }
  }

  // Nobody is told that a change is late when it isn't at work, or has no run in its way.
  claim every found in result {
    found.1.stage.is_under_way() and is_flagged(db, found.1, now)
  }

  if now <= db.saved_at { return [] }
  schedule.open_changes(db.changes).filter(((_, change)) => is_newly_late(db, change, now))
}

fn is_newly_late(db: State, change: Change, now: Minute) -> Bool {
  :installing(start) | :undoing(start, _) = change.stage else return false

  // The last save is before the start if the clock was set back, or an earlier release made it.
  since = max(db.saved_at, start)
  since < now
    and not flags.clashes(db, change, now).is_empty()
    and flags.clashes(db, change, since).is_empty()
}
