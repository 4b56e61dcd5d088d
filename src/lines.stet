// The packing lines.
import calls { Edit, Seen }
import server/backend { Tx, User }
import ../share/clock
import ./access
import ./shifts
import ./state { Line, State }

pub type Name = state.Name

pub data ListedLine { key id: Text, name: Name }

// Gives the lines in the order that they were added.
export query list(_: User, db: State) -> List<ListedLine> {
  db.lines.all().map(row => ListedLine { id: row.key(), name: row.value().name })
}

export mutation add(_: User, edit db: State, edit tx: Tx, name: Name) -> Text {
  access.permit(tx, :list_systems)
  id = tx.new_id()
  check_name_is_free(db, id, name)
  db.lines.insert(id, Line { name })
  id
}

export mutation rename(_: User, edit db: State, edit tx: Tx, id: Text, name: Edit<Name>) -> Name {
  saved = access.line(db, tx, id)
  new_name = name.over(saved.name)
  check_name_is_free(db, id, new_name)
  if new_name != saved.name { access.permit_if_busy(db, tx, [id], "rename it") }
  db.lines.put(id, Line { name: new_name })
  new_name
}

export mutation remove(_: User, edit db: State, edit tx: Tx, seen: Seen<ListedLine>) {
  id = seen.value.id
  saved = access.line(db, tx, id)
  seen.check_unchanged(ListedLine { id, name: saved.name })
  if db.runs.count_by(it => it.line, id) > 0 {
    fail calls.invalid("{saved.name} has runs on the calendar, so it can't be removed.")
  }

  if shifts.is_in_a_shift(db.shifts, id, clock.minute_of(tx.now)) {
    fail calls.invalid("{saved.name} is in a shift that hasn't ended, so it can't be removed.")
  }

  if db.systems.all().values().first_where(system => system.line_ids.has(id)) is some(system) {
    fail calls.invalid("{saved.name} still relies on {system.name}. Take it off that system first.")
  }

  db.lines.remove(id)
}

fn check_name_is_free(db: State, id: Str, name: Str) {
  for row in db.lines.all() {
    if row.key() != id and state.name_key(row.value().name) == state.name_key(name) {
      fail calls.invalid("There's already a line with that name.")
    }
  }
}
