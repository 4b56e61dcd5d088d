// These tests break each rule in `State.rules` on purpose. The mutations never do, so nothing else
// would notice if a rule were weakened or removed.

// Line 1 relies on Labels, and packs from minute 100 to 200.
fn packhouse() -> State {
  var db = State {}
  db.lines.insert("one", Line { name: "Line 1" })
  db.runs.insert("lemons", run(100, 200))
  db.systems.insert("labels", System { name: "Labels", purpose: "", line_ids: ["one"] })
  db.changes.insert("upgrade", upgrade(:unbooked))
  db
}

// A change to Labels that needs 30 minutes.
fn upgrade(stage: Stage) -> Change {
  plan = Plan { title: "Upgrade", system_ids: ["labels"], install_minutes: 20, undo_minutes: 10 }
  Change { plan, owner_id: "ann", stage }
}

fn run(from: Minute, to: Minute) -> Run {
  Run { line_id: "one", fruit: "Lemons", span: Span { from, to } }
}

// Returns whether the rules let Ann, who has this role, make this edit.
fn is_allowed(role: Role, before: State, make_edit: fn(edit State)) -> Bool {
  var after = copy before, tx = saved_state.fake_tx("ann", Moment.epoch(), role.rank())
  make_edit(edit after)
  saved_state.run_rules(before, after, edit tx)
  tx.broken_rule is none
}

fn who_may(make_edit: fn(edit State)) -> List<Role> {
  Role.all.filter(role => is_allowed(role, packhouse(), make_edit))
}

test "only a manager can set someone else's name" {
  expect who_may(db => db.names.put("ann", "Ann")) == Role.all
  expect who_may(db => db.names.put("bo", "Bo")) == [:manager]
}

test "only developers and managers list systems and lines" {
  expect who_may(db => db.lines.put("new", Line { name: "Bagging" })) == [:developer, :manager]
}

test "only supervisors and managers alter runs" {
  expect who_may(db => db.runs.put("new", run(300, 400))) == [:supervisor, :manager]
  expect who_may(db => db.runs.put("lemons", run(100, 150))) == [:supervisor, :manager]
  expect who_may(db => db.runs.remove("lemons")) == [:supervisor, :manager]
  expect who_may(db => db.called_off.put("new", run(300, 400))) == [:supervisor, :manager]
}

test "a line that has runs isn't removed" {
  expect who_may(db => db.lines.remove("one")).is_empty()
}

// A shift on Line 2, which has no runs. It's in the first hours of 1970 now.
fn shift_until(last: Date) -> Shift {
  (noon, first) = (TimeOfDay.of(12, 0, 0) else never, Date.from_day_number(-9))
  pattern = Pattern {
    line_ids: ["two"],
    fruit: "Navels",
    starts: noon,
    ends: noon,
    weekdays: [:monday],
    first,
    last,
  }

  Shift { first, patterns: [pattern] }
}

test "only supervisors and managers plan shifts" {
  shift = shift_until(Date.from_day_number(0))
  expect who_may(db => db.shifts.put("new", shift)) == [:supervisor, :manager]
  expect who_may(db => db.steps.put("new", TakenStep { step: :enter(shift.patterns[0]) }))
    == [:supervisor, :manager]
  expect who_may(db => db.settled.put(("days", "two", 0), ())) == [:supervisor, :manager]
}

test "a line that a shift names isn't removed until that ends" {
  var before = packhouse()
  last_day = each(-1, 0)
  before.lines.put("two", Line { name: "Line 2" })
  before.shifts.put("days", shift_until(Date.from_day_number(last_day)))
  expect is_allowed(:manager, before, db => db.lines.remove("two")) == (last_day == -1)
}

test "only developers work on changes" {
  expect who_may(db => db.changes.put("new", upgrade(:unbooked))) == [:developer]
  expect who_may(db => db.changes.put("upgrade", upgrade(:cancelled(0)))) == [:developer]
}

fn with_upgrade(stage: Stage) -> State {
  var db = packhouse()
  db.changes.put("upgrade", upgrade(stage))
  db
}

fn may_move(from: Stage, to: Stage) -> Bool {
  is_allowed(:developer, with_upgrade(from), db => db.changes.put("upgrade", upgrade(to)))
}

fn unlink(edit db: State) {
  db.systems.put("labels", System { name: "Labels", purpose: "", line_ids: [] })
}

test "a line stays on a system while it flags a change to it" {
  expect is_allowed(:manager, with_upgrade(:booked(70)), unlink)
  flagged = with_upgrade(each(:booked(71), :installing(71), :undoing(71, 91)))
  expect not Role.all.any(role => is_allowed(role, flagged, unlink))
}

test "only a manager ends a busy line's reliance on a system, or renames either" {
  var before = with_upgrade(:cancelled(0))
  ends = each(0, 1)  // It's minute 0 now.
  before.runs.put("lemons", run(-60, ends))
  allowed: List<Role> = if ends == 0 { [:developer, :manager] } else { [:manager] }
  expect Role.all.filter(role => is_allowed(role, before, unlink)) == allowed
  expect Role.all.filter(role => is_allowed(role, before, db => db.systems.remove("labels")))
    == allowed
  renamed = Line { name: "Spare" }
  expect Role.all.filter(role => is_allowed(role, before, db => db.lines.put("one", renamed)))
    == allowed
  printing = System { name: "Printing", purpose: "", line_ids: ["one"] }
  expect Role.all.filter(role => is_allowed(role, before, db => db.systems.put("labels", printing)))
    == allowed
}

test "one mutation can't take a line off a system and start the change that it flags" {
  // The run is over, so that the rule about busy lines has no say.
  var before = with_upgrade(:booked(-10))
  before.runs.put("lemons", run(-60, 0))
  expect not is_allowed(:developer, before, db => {
    unlink(edit db)
    db.changes.put("upgrade", upgrade(:installing(0)))
  })
}

test "a system that an open change touches isn't removed" {
  expect who_may(db => db.systems.remove("labels")).is_empty()
  expect is_allowed(:manager, with_upgrade(:cancelled(0)), db => db.systems.remove("labels"))
}

test "a change is only to systems that are listed" {
  var stray = upgrade(:unbooked)
  stray.plan.system_ids = ["labels", "gone"]
  id = each("new", "upgrade")
  expect who_may(db => db.changes.put(id, stray)).is_empty()
}

test "a change isn't given a system twice" {
  var doubled = upgrade(:unbooked)
  doubled.plan.system_ids = ["labels", "labels"]
  id = each("new", "upgrade")
  expect who_may(db => db.changes.put(id, doubled)).is_empty()
}

test "a change is never booked over a run, or in the past" {
  expect [-1, 0, 70, 71, 199, 200].filter(start => may_move(:unbooked, :booked(start)))
    == [0, 70, 200]
  expect not may_move(:booked(70), :booked(71))

  var longer = upgrade(:booked(70))
  longer.plan.undo_minutes = 11
  expect not is_allowed(
    :developer,
    with_upgrade(:booked(70)),
    db => db.changes.put("upgrade", longer),
  )
}

test "two changes to a system aren't booked for the same time" {
  before = with_upgrade(:booked(0))
  expect not is_allowed(:developer, before, db => db.changes.put("new", upgrade(:booked(29))))
  expect is_allowed(:developer, before, db => db.changes.put("new", upgrade(:booked(30))))
}

test "a change isn't booked in the time that another needs for undoing" {
  before = with_upgrade(each(:installing(-500), :undoing(-20, 0)))
  expect not is_allowed(:developer, before, db => db.changes.put("new", upgrade(:booked(9))))
  expect is_allowed(:developer, before, db => db.changes.put("new", upgrade(:booked(10))))
}

test "a flagged change keeps its systems and minutes" {
  start = each(70, 71)
  var before = with_upgrade(:booked(start)), edited = upgrade(:booked(start))
  before.systems.put("reports", System { name: "Reports", purpose: "", line_ids: [] })
  edited.plan.title = "Cameras"
  expect is_allowed(:developer, before, db => db.changes.put("upgrade", edited))

  edited.plan = each(
    Plan { ..edited.plan, install_minutes: 1 },
    Plan { ..edited.plan, undo_minutes: 1 },
    Plan { ..edited.plan, system_ids: ["reports"] },
  )
  expect is_allowed(:developer, before, db => db.changes.put("upgrade", edited)) == (start == 70)
}

test "a change is never started with a run in its way" {
  expect may_move(:booked(10), :installing(0))
  expect not may_move(:booked(71), :installing(0))
  expect not may_move(:booked(10), :installing(10))  // It's minute 0 now.

  var packing_now = with_upgrade(:booked(10))
  packing_now.runs.put("late", run(-60, 1))
  expect not is_allowed(
    :developer,
    packing_now,
    db => db.changes.put("upgrade", upgrade(:installing(0))),
  )
}

test "two changes to a system aren't under way together" {
  var before = with_upgrade(:booked(0))
  before.changes.put("late", upgrade(each(:installing(-500), :undoing(-500, -400))))
  expect not is_allowed(
    :developer,
    before,
    db => db.changes.put("upgrade", upgrade(:installing(0))),
  )
}

test "a change only moves forward, and is fixed once started" {
  took = Span { from: 0, to: 30 }
  expect may_move(:installing(0), :installed(took))
  expect not may_move(each(:booked(0), :undoing(0, 5), :undone(took)), :installed(took))
  expect not may_move(each(:installing(0), :cancelled(0)), :unbooked)
  expect who_may(db => db.changes.remove("upgrade")).is_empty()

  var shorter = upgrade(:undoing(0, 5))
  shorter.plan.undo_minutes = 1
  expect not is_allowed(
    :developer,
    with_upgrade(:installing(0)),
    db => db.changes.put("upgrade", shorter),
  )
}

test "a change keeps the minute that it was started at" {
  from = each(0, 1)
  expect may_move(:installing(0), :undoing(from, 5)) == (from == 0)
  expect may_move(:installing(0), :installed(Span { from, to: 30 })) == (from == 0)
  expect may_move(:undoing(0, 5), :undone(Span { from, to: 30 })) == (from == 0)
}

test "the history is never edited" {
  var before = packhouse()
  before.history.put("1", Entry { at: 0, user_id: "ann", did: "added a line", change_id: none })
  expect not is_allowed(:manager, before, db => db.history.remove("1"))
}
