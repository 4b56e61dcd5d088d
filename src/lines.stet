// The packing lines.
import calls
import unicode
import server/backend { Tx, User }
import ./access
import ./state { Line, State }

pub type Name = state.Name

pub data ListedLine { key id: Text, name: Name }

// Gives the lines in the order that they were added.
export query list(_: User, db: State) -> List<ListedLine> {
  db.lines.all().map(row => ListedLine { id: row.key(), name: row.value().name })
}

export mutation add(_: User, edit db: State, edit tx: Tx, name: Name) -> Text {
  access.permit(tx, :list_systems)
  id = tx.new_id()
  check_name_is_free(db, id, name)
  db.lines.insert(id, Line { name })
  id
}

fn check_name_is_free(db: State, id: Str, name: Str) {
  for row in db.lines.all() {
    if row.key() != id and unicode.name_key(row.value().name) == unicode.name_key(name) {
      fail calls.invalid("There's already a line with that name.")
    }
  }
}
