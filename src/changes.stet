// Describing a change, and reading about one.
import calls { Edit, Seen }
import server/backend { Now, Tx, User }
import ../share/clock
import ../share/plans { Plan, Stage, Status }
import ../share/spans { Minute, Span }
import ./access
import ./account
import ./bookings
import ./flags
import ./roles
import ./runs { Packing }
import ./schedule
import ./state { Change, State }

// A change as someone saw it when they chose what to do with it.
pub data SeenChange { id: Text, revision: Int }

// `span` is the time that it holds, or that it took.
pub data ListedChange {
  key id: Text,
  revision: Int,
  plan: Plan,
  stage: Stage,
  status: Status,
  span: Span?,
  clashes: List<Packing>,
  owner: Text,
  systems: List<Text>,
  lines: List<Text>,
}

pub fn listed(db: State, id: Str, change: Change, now: Minute) -> ListedChange {
  claim result.clashes.is_empty() != flags.is_flagged(db, change, now)
  claim (result.status is :flagged)
    == (change.stage is :booked(_) and flags.is_flagged(db, change, now))
  claim every run in result.clashes { result.clashes[0].span.from <= run.span.from }

  Change { revision, plan, stage, owner_id } = change
  clashes = flags.clashes(db, change, now).map(run => runs.packing(db, run))
  ListedChange {
    id,
    revision,
    plan,
    stage,
    status: plans.status_of(plan, stage, has_clash: not clashes.is_empty(), now),
    span: if stage is :installed(took) | :undone(took) { took } else { change.held_time(now) },
    clashes,
    owner: account.name_of(db, owner_id),
    systems: plan.system_ids.map(it => db.system_name(it)),
    lines: schedule.reliant_lines(db, plan).map(it => db.line_name(it)),
  }
}

// This is none unless the caller is a developer, and the change is still as they saw it.
pub spec fn to_act_on(db: State, tx: Tx, seen: Seen<SeenChange>) -> Change? {
  saved = try db.changes.row(seen.value.id)
  if roles.with_rank(tx.role) is :developer and saved.revision == seen.value.revision {
    saved
  } else {
    none
  }
}

// Returns the change for a developer to act on, unless it has altered since they saw it.
pub fn as_seen(db: State, tx: Tx, seen: Seen<SeenChange>) -> Change {
  id = seen.value.id
  saved = access.change(db, tx, id)
  seen.check_unchanged(SeenChange { id, revision: saved.revision })
  saved
}

// Gives the changes that haven't ended, with the most pressing first.
export query open(_: User, now: Now, db: State) -> List<ListedChange> {
  minute = clock.minute_of(now)
  found = schedule.open_changes(db.changes).map(((id, change)) => listed(db, id, change, minute))
  found.sorted_by(change => (Int(change.status), change.span?.from else 0))
}

// Gives the 200 changes that ended most recently.
export query ended(_: User, now: Now, db: State) -> List<ListedChange> {
  latest = db.changes.all_by(it => it.ended).reversed().limit(200)
  latest.map(row => listed(db, row.key(), row.value(), clock.minute_of(now)))
}

export query one(_: User, now: Now, db: State, id: Text) -> ListedChange {
  listed(db, id, db.change(id), clock.minute_of(now))
}

export mutation add(_: User, edit db: State, edit tx: Tx, plan: Plan) -> Text {
  access.permit(tx, :make_changes)
  check_systems(db, plan)
  id = tx.new_id()
  db.changes.insert(id, Change { plan, owner_id: tx.user_id })
  id
}

export mutation update(_: User, edit db: State, edit tx: Tx, id: Text, plan: Edit<Plan>) -> Plan {
  saved = access.change(db, tx, id)
  if not saved.stage.is_waiting() {
    fail calls.invalid("A change can't be edited once it has started or ended.")
  }

  edited = plan.over(saved.plan)
  if edited == saved.plan { return edited }

  // A change that was saved with a system twice keeps its list until that's edited.
  if edited.system_ids != saved.plan.system_ids { check_systems(db, edited) }
  if saved.stage is :booked(start) and not edited.has_same_needs(saved.plan) {
    now = clock.minute_of(tx.now)
    if not flags.clashes(db, saved, now).is_empty() {
      fail calls.invalid(
        "This change is flagged, so its systems and minutes can't be edited. Move it or give up its booking first."
      )
    }

    if bookings.obstacle(db, id, edited, start, now) is some(reason) {
      fail calls.invalid("That wouldn't fit its booking. {reason} Give up the booking first.")
    }
  }

  db.changes.put(id, Change { ..saved, plan: edited, revision: saved.revision + 1 })
  edited
}

fn check_systems(db: State, plan: Plan) {
  if not plan.system_ids.all(id => db.systems.has(id)) {
    fail calls.invalid("One of those systems has been removed.")
  }

  if Set.of(plan.system_ids).size != plan.system_ids.size {
    fail calls.invalid("Choose each system only once.")
  }
}
