// The packhouse's software, and the lines that rely on each part of it.
import calls { Edit, Seen }
import server/backend { Tx, User }
import ../share/clock
import ./access
import ./flags
import ./schedule
import ./state { State, System }

pub data SystemDetails { name: state.Name, purpose: state.Note, line_ids: state.Ids }
pub data ListedSystem { key id: Text, details: SystemDetails }

fn SystemDetails.new(system: System) -> SystemDetails {
  SystemDetails { name: system.name, purpose: system.purpose, line_ids: system.line_ids }
}

// Gives the systems in the order that they were added.
export query list(_: User, db: State) -> List<ListedSystem> {
  db.systems.all().map(row => ListedSystem { id: row.key(), details: SystemDetails(row.value()) })
}

export mutation add(_: User, edit db: State, edit tx: Tx, details: SystemDetails) -> Text {
  access.permit(tx, :list_systems)
  id = tx.new_id()
  system = checked(db, id, details)
  db.systems.insert(id, system)
  id
}

export mutation update(
  _: User,
  edit db: State,
  edit tx: Tx,
  id: Text,
  details: Edit<SystemDetails>,
) -> SystemDetails {
  saved = access.system(db, tx, id)
  system = checked(db, id, details.over(SystemDetails(saved)))
  dropped = saved.line_ids.filter(it => not system.line_ids.has(it))
  flags.check_can_unlink(db, id, dropped, clock.minute_of(tx.now))
  access.permit_if_busy(db, tx, dropped, "take it off {saved.name}")
  if system.name != saved.name {
    access.permit_if_busy(db, tx, saved.line_ids, "rename {saved.name}")
  }

  db.systems.put(id, system)
  SystemDetails(system)
}

export mutation remove(_: User, edit db: State, edit tx: Tx, seen: Seen<ListedSystem>) {
  id = seen.value.id
  saved = access.system(db, tx, id)
  seen.check_unchanged(ListedSystem { id, details: SystemDetails(saved) })
  for (_, change) in schedule.open_changes(db.changes) {
    if change.plan.system_ids.has(id) {
      fail calls.invalid("“{change.plan.title}” touches {saved.name}. Finish or cancel it first.")
    }
  }

  access.permit_if_busy(db, tx, saved.line_ids, "remove {saved.name}")
  db.systems.remove(id)
}

fn checked(db: State, id: Str, details: SystemDetails) -> System {
  SystemDetails { name, purpose, line_ids } = details
  for row in db.systems.all() {
    if row.key() != id and state.name_key(row.value().name) == state.name_key(name) {
      fail calls.invalid("There's already a system with that name.")
    }
  }

  db.check_lines(line_ids)
  System { name, purpose, line_ids: Set.of(line_ids).keys() }  // Each line is kept once.
}
