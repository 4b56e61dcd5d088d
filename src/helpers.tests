// What the scenes share. `play` is in main.tests, which alone can see main, and the dates and times
// are in share/clock.tests.
import calls { Edit, ExportCall, Seen }
import test_tabs { BrowserTab }
import server/scenarios {
  Checkpoint, TestClient, anonymous, as_user, becomes_true, checkpoint, last_as_reply, wait,
}
import ../share/clock { march, march_date, o_clock }
import ../share/plans { Plan }
import ../share/spans { Minute }
import ./account
import ./bookings
import ./changes { ListedChange, SeenChange }
import ./history
import ./lines
import ./people
import ./reset
import ./roles { Role }
import ./runs { ListedRun, Packing, RunDetails }
import ./shifts
import ./state { LinesAndDates, Pattern, Step }
import ./steps { Preview, Stakes }
import ./systems { ListedSystem, SystemDetails }
import ./work

// ## People

// Returns the code in the newest mail to them, which starts with that or with a link that ends in
// it.
pub fn mailed_code(name: Str, since: Checkpoint) -> Text {
  to_them: Text = "MAIL {name}@example.com"
  expect becomes_true(20s, () => not since.outgoing_calls(to_them).is_empty())
  line = copy last_as_reply(since.outgoing_calls(to_them)).body.lines()[0]
  Text(line.cut('#').1 else line)
}

// The settings in `play` add a manager, who is `signed_in("admin")`.
pub fn signed_in(name: Str) -> TestClient {
  signing_in = Server.account.sign_in("{name}@example.com", "a-password")
  as_user(name).with_login(anonymous().post_call(signing_in))
}

pub fn sign_in_by_form(tab: BrowserTab, name: Str, password: Str) {
  tab.type("Email", "{name}@example.com")
  tab.type("Password", password)
  tab.click("Sign in")
}

// Returns someone whom the manager has invited, and their account's id.
pub fn invited(name: Str, role: Role = :viewer) -> (TestClient, Text) {
  (admin, since) = (signed_in("admin"), checkpoint())
  admin.send(Server.people.invite(name, "{name}@example.com", role))
  anonymous().send(Server.reset.set_password(mailed_code(name, since), "a-password"))
  (signed_in(name), id_of(admin, name))
}

pub fn manager() -> TestClient { signed_in("admin") }
pub fn developer(name: Str = "Thandi") -> TestClient { invited(name, :developer).0 }
pub fn supervisor(name: Str = "Pieter") -> TestClient { invited(name, :supervisor).0 }
pub fn viewer() -> TestClient { invited("Vusi").0 }

pub fn disable(name: Str) {
  admin = manager()
  admin.send(Server.people.set_disabled(id_of(admin, name), true))
}

pub fn give_role(name: Str, role: Role) {
  admin = manager()
  admin.send(Server.people.set_role(id_of(admin, name), role))
}

// They get their invitation, but don't accept it.
pub fn invite_only(name: Str, role: Role) {
  since = checkpoint()
  manager().send(Server.people.invite(name, "{name}@example.com", role))
  _ = mailed_code(name, since)
}

pub fn id_of(staff: TestClient, name: Str) -> Text {
  everyone = staff.send(Server.people.list())
  copy (everyone.first_where(it => it.email == "{name}@example.com") else panic("not listed")).id
}

// ## Lines and systems

// Two people, and the ids of two lines and two systems.
pub data Packhouse {
  thandi: TestClient,
  pieter: TestClient,
  cartons: Text,
  bagging: Text,
  labels: Text,
  grading: Text,
}

// Thandi is a developer and Pieter a supervisor. Both lines rely on Labels, but only Cartons relies
// on Grading.
pub fn packhouse() -> Packhouse {
  thandi = developer()
  cartons = thandi.send(Server.lines.add("Cartons"))
  bagging = thandi.send(Server.lines.add("Bagging"))
  labels = add_system(thandi, "Labels", [copy cartons, copy bagging])
  grading = add_system(thandi, "Grading", [copy cartons])
  Packhouse { thandi, pieter: supervisor(), cartons, bagging, labels, grading }
}

pub fn add_system(person: TestClient, name: Str, line_ids: List<Text>) -> Text {
  person.send(Server.systems.add(SystemDetails { name, purpose: "", line_ids }))
}

pub fn look_up_system(person: TestClient, id: Str) -> ListedSystem {
  copy person.send(Server.systems.list()).first_where(it => it.id == id) else never
}

pub fn set_lines(person: TestClient, id: Str, line_ids: List<Text>) {
  details = look_up_system(person, id).details
  edited = SystemDetails { ..details, line_ids }
  _ = person.send(Server.systems.update(id, Edit.of(details, edited)))
}

// ## Single runs

pub fn lemons(line_id: Str, day: Int, starts: Str, ends: Str) -> RunDetails {
  RunDetails {
    line_id,
    fruit: "Lemons",
    date: march_date(day),
    starts: o_clock(starts),
    ends: o_clock(ends),
  }
}

pub fn pack(person: TestClient, line_id: Str, day: Int, starts: Str, ends: Str) {
  person.send(Server.runs.add(lemons(line_id, day, starts, ends), 1))
}

pub fn move_run(person: TestClient, run: ListedRun, day: Int, starts: Str, ends: Str) {
  moved = lemons(run.details.line_id, day, starts, ends)
  _ = person.send(Server.runs.update(run.id, Edit.of(run.details, moved)))
}

pub fn remove_run(person: TestClient, run: ListedRun) {
  person.send(Server.runs.remove(Seen.of(run)))
}

pub fn run_on(person: TestClient, line: Str, day: Int) -> ListedRun {
  all_runs = person.send(Server.runs.list())
  copy all_runs.first_where(run => run.line == line and run.details.date == march_date(day))
    else never
}

pub fn planned(person: TestClient) -> List<Text> {
  person.send(Server.runs.list()).map(run => "{run.line} {clock.span_text(run.span)}")
}

pub fn worded(found: [Packing]) -> List<Text> {
  found.map(run => "{run.line} {clock.span_text(run.span)}")
}

// ## Steps

// Navels from 06:00 to 17:00, Monday to Friday, from 1 to 12 March.
pub fn days_on(line_ids: List<Text>) -> Pattern {
  Pattern {
    line_ids,
    fruit: "Navels",
    starts: o_clock("06:00"),
    ends: o_clock("17:00"),
    weekdays: [:monday, :tuesday, :wednesday, :thursday, :friday],
    first: march_date(1),
    last: march_date(12),
  }
}

// The shift that the scenes call Days, which makes 20 runs.
pub fn days(house: Packhouse) -> Pattern { days_on([house.cartons, house.bagging]) }

// Days, with another end.
pub fn until(house: Packhouse, ends: Str) -> Pattern {
  Pattern { ..days(house), ends: o_clock(ends) }
}

pub fn friday_nights(house: Packhouse) -> Pattern {
  Pattern {
    ..days_on([house.cartons]),
    starts: o_clock("18:00"),
    ends: o_clock("04:00"),
    weekdays: [:friday],
    last: march_date(14),
  }
}

// Returns the shift's id.
pub fn enter_days(house: Packhouse) -> Text {
  _ = take_step(house.pieter, :enter(days(house)))
  copy house.pieter.send(Server.shifts.list()).last()?.id else never
}

pub fn call_off(line_ids: List<Text>, first: Int, days: Int = 1) -> Step {
  :call_off(LinesAndDates { line_ids, first: march_date(first), days })
}

pub fn put_back(line_ids: List<Text>, first: Int, days: Int = 1) -> Step {
  :put_back(LinesAndDates { line_ids, first: march_date(first), days })
}

// Previews a step and saves it.
pub fn take_step(person: TestClient, step: Step) -> Preview {
  shown = person.send(Server.steps.preview(step))
  person.send(Server.steps.save(step, Seen.of(shown.stakes)))
  shown
}

// Gives how many runs are added, altered and removed.
pub fn counts(shown: Preview) -> (Int, Int, Int) {
  (shown.added, shown.stakes.altered.size, shown.stakes.removed.size)
}

// Returns the message that a step is refused with, by its preview and by a save that skips that.
pub fn refusal(person: TestClient, step: Step) -> Text {
  saved = (planned(person), deeds(person))
  message = {
    _ = person.send(Server.steps.preview(step))
    Text("")
  } catch e {
    e.message
  }

  expect person.send(Server.steps.save(step, Seen.of(Stakes {}))) fails e and e.message == message
  expect (planned(person), deeds(person)) == saved
  message
}

// ## Changes

// Describes a change that takes an hour: 40 minutes to install, and 20 to undo.
pub fn describe(person: TestClient, system_ids: List<Text>, title: Str = "Upgrade") -> Text {
  person.send(Server.changes.add(Plan { title, system_ids, install_minutes: 40, undo_minutes: 20 }))
}

pub fn look_up(person: TestClient, id: Str) -> ListedChange { person.send(Server.changes.one(id)) }

pub fn seen_now(person: TestClient, id: Str) -> Seen<SeenChange> {
  Seen.of(SeenChange { id, revision: look_up(person, id).revision })
}

pub fn edit_plan(person: TestClient, id: Str, make_edit: fn(edit Plan)) {
  saved = look_up(person, id).plan
  var edited = copy saved
  make_edit(edit edited)
  _ = person.send(Server.changes.update(id, Edit.of(saved, edited)))
}

pub fn book_at(person: TestClient, id: Str, start: Minute) {
  person.send(Server.bookings.book(seen_now(person, id), start))
}

pub fn begin(person: TestClient, id: Str) { person.send(Server.work.start(seen_now(person, id))) }

// What a developer can do to a change.
pub type Command = start | begin_undoing | finish | book | give_up | cancel

pub fn Command.call(self, seen: Seen<SeenChange>) -> ExportCall<()> {
  match self {
    :start => Server.work.start(seen)
    :begin_undoing => Server.work.begin_undoing(seen)
    :finish => Server.work.finish(seen)
    :book => Server.bookings.book(seen, march(2, "09:00"))
    :give_up => Server.bookings.give_up(seen)
    :cancel => Server.bookings.cancel(seen)
  }
}

// Returns the packhouse, and the id of a change to Grading that's booked for 12:00 to 13:00 today.
pub fn booked_for_noon() -> (Packhouse, Text) {
  house = packhouse()
  id = describe(house.thandi, [copy house.grading])
  book_at(house.thandi, id, march(1, "12:00"))
  (house, id)
}

// Upgrade was started at 12:00, which is now, and Cartons packs from 13:00.
pub fn installing_before_a_run() -> (Packhouse, Text) {
  (house, id) = booked_for_noon()
  pack(house.pieter, house.cartons, 1, "13:00", "17:00")
  wait(1h)
  begin(house.thandi, id)
  (house, id)
}

// Returns a change that was started at 12:00, and has been undoing since 12:10, which is now.
pub fn undoing_until_half_past() -> (Packhouse, Text) {
  (house, id) = booked_for_noon()
  wait(1h)
  begin(house.thandi, id)
  wait(10m)
  house.thandi.send(Server.work.begin_undoing(seen_now(house.thandi, id)))
  (house, id)
}

// ## The history and the mail

// Returns the history, newest first.
pub fn deeds(person: TestClient) -> List<Text> {
  person.send(Server.history.list(none)).entries.map(entry => entry.did)
}

pub fn late_entries(house: Packhouse, id: Str) -> Int {
  house.pieter.send(Server.history.of_change(id)).count(entry => entry.did.contains("running late"))
}

// Returns the name of whoever each mail went to, in order of name.
pub fn mailed(since: Checkpoint) -> List<Text> {
  since.outgoing_calls("MAIL").map(mail => Text(mail.text.cut('@').0.replace("MAIL ", ""))).sorted()
}
