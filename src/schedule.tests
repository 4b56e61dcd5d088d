// Takes generated actions on the real server and on a plain model of NOTES.md, which goes a minute
// at a time. It covers what the proofs stop short of: the clock, the saving, and calls that panic.
import calls
import server/scenarios { kill, wait }
import ../share/clock { march }
import ./helpers {
  Command, Packhouse, describe, late_entries, lemons, look_up, packhouse, remove_run, seen_now,
}
import ./main { play }
import ./runs
import ./bookings

// ## The model

type PackingLine = cartons | bagging

// There are three changes, and each takes 40 minutes to install and 20 to undo.
type Target = labels | grading | both

fn Target.stops(self, line: PackingLine) -> Bool { self != :grading or line == :cartons }

fn Target.is_rival_of(self, other: Target) -> Bool { (self == :both) != (other == :both) }

type Progress = waiting | booked(Int) | installing(Int) | undoing(Int, Int) | ended
data Packed { line: PackingLine, from: Int, to: Int }

data Model {
  now: Int = march(1, "11:00"),
  packed: List<Packed> = [],
  progress: List<Progress> = [:waiting, :waiting, :waiting],  // by Target
  times_late: List<Int> = [0, 0, 0],                          // likewise
}

fn minutes(from: Int, to: Int) -> List<Int> { List.filled_by(to - from, i => from + i) }

fn Model.held(self, target: Target) -> List<Int> {
  match @progress[Int(target)] {
    :booked(from) => minutes(from, from + 60)
    :installing(from) => minutes(from, from + 60) + minutes(from, @now + 20)
    :undoing(from, since) => minutes(from, since + 20) + minutes(from, @now + 1)
    else => []
  }
}

fn Model.landed(self, target: Target, time: [Int]) -> Int {
  @packed.count(run => target.stops(run.line) and time.any(it => run.from <= it < run.to))
}

fn Model.is_flagged(self, target: Target) -> Bool { @landed(target, @held(target)) > 0 }

// Lets a minute pass, and counts each change that's flagged by that alone.
fn Model.tick(edit self) {
  unflagged = Target.all.filter(target => not @is_flagged(target))
  @now += 1
  for target in unflagged {
    if @is_flagged(target) { @times_late[Int(target)] += 1 }
  }
}

fn Model.fits(self, target: Target, from: Int) -> Bool {
  hour = minutes(from, from + 60)
  taken = Target.all.filter(other => other.is_rival_of(target)).flat_map(other => @held(other))
  @landed(target, hour) == 0 and not taken.any(it => from <= it < from + 60)
}

// Returns where a command leaves the change, or none if it's refused. `from` is the time to book.
fn Model.after(self, target: Target, command: Command, from: Int) -> Progress? {
  match (@progress[Int(target)], command) {
    (:waiting | :booked(_), :book) if @fits(target, from) => :booked(from)
    (:booked(due), :start)
      if due - 15 <= @now < due + 60
        and @landed(target, @held(target)) == 0
        and @fits(target, @now) => :installing(@now)
    (:booked(_), :give_up) => :waiting
    (:installing(began), :begin_undoing) => :undoing(began, @now)
    (:installing(_) | :undoing(_, _), :finish) | (:waiting | :booked(_), :cancel) => :ended
    else => none
  }
}

// ## The actions

// This counts tens of minutes, so that one thing often ends just as another begins.
type Tens = Int where 0 <= it <= 9

type Action =
  | pack(PackingLine, from_now: Tens, length: Tens)
  | remove_runs(PackingLine)
  | give_command(Target, Command, from_now: Tens)
  | push_on(Target)  // Commands that are chosen by chance seldom get a change under way.
  | pass(Tens)
  | restart(down_for: Tens)

type Actions = List<Action> where 10 <= it.size <= 30

fn Model.pack(edit self, house: Packhouse, run: Packed) {
  line_id = if run.line is :cartons { house.cartons } else { house.bagging }
  details = runs.RunDetails {
    ..lemons(line_id, 1, clock.time_text(run.from), clock.time_text(run.to)),
    date: clock.date_of(run.from),
  }

  is_free = @packed.all(it => it.line != run.line or it.to <= run.from or run.to <= it.from)
  expect house.pieter.post_call(Server.runs.add(details, 1)).status() == status(is_free)
  if is_free { @packed.push(run) }
}

fn Model.remove_runs(edit self, house: Packhouse, line: PackingLine) {
  for run in house.pieter.send(Server.runs.list()) {
    if run.line.lower_ascii() == line.name { remove_run(house.pieter, run) }
  }

  @packed.retain(run => run.line != line)
}

fn Model.give_command(
  edit self,
  house: Packhouse,
  id: Str,
  target: Target,
  command: Command,
  from: Int,
) {
  (seen, next) = (seen_now(house.thandi, id), @after(target, command, from))
  call = if command is :book { Server.bookings.book(seen, from) } else { command.call(seen) }
  expect house.thandi.post_call(call).status() == status(next is not none)
  if next is some(progress) { @progress[Int(target)] = progress }
}

fn status(is_accepted: Bool) -> Int {
  if is_accepted { 200 } else { 400 }
}

fn Model.act(edit self, house: Packhouse, ids: [Text], action: Action) {
  now = @now
  match action {
    :pack(line, from_now, length) => {
      from = now + 10 * from_now
      @pack(house, Packed { line, from, to: from + 10 * (length + 1) })
    }
    :remove_runs(line) => @remove_runs(house, line)
    :give_command(target, command, from_now) =>
      @give_command(house, ids[Int(target)], target, command, now + 10 * from_now)
    :push_on(target) => for command in [Command.begin_undoing, :start, :book, :start] {
      @give_command(house, ids[Int(target)], target, command, now)
    }
    :pass(tens) => @pass(tens)
    :restart(down_for) => {
      kill()
      @pass(down_for)
      scenarios.start([])
    }
  }

  if action is :pass(_) | :restart(_) { wait(1s) }  // for the mail
}

fn Model.pass(edit self, tens: Tens) {
  wait(10m * tens, jumps: 1)
  for _ in 0..10 * tens { @tick() }
}

fn Model.compare(self, house: Packhouse, id: Str, target: Target) {
  expect look_up(house.pieter, id).clashes.size == @landed(target, @held(target))

  gaps = house.thandi.send(Server.bookings.gaps(id))
  starts = List.filled_by(24, i => @now + 10 * (i + 1))
  expect starts.filter(from => gaps.any(gap => gap.span.from <= from and from + 60 <= gap.span.to))
    == starts.filter(from => @after(target, :book, from) is not none)
}

test "the server accepts, flags, offers and reports as late what a plain model does" (
  actions: Actions,
) with scenarios {
  set_time_limit(5m)
  play(() => {
    house = packhouse()
    Packhouse { thandi, labels, grading, .. } = house
    ids = [
      describe(thandi, [labels]),
      describe(thandi, [grading]),
      describe(thandi, [labels, grading]),
    ]
    var model = Model {}
    since = scenarios.checkpoint()
    for action in actions {
      model.act(house, ids, action)
      for target in Target.all { model.compare(house, ids[Int(target)], target) }
      expect since.outgoing_calls("MAIL Pieter@").size == model.times_late.sum()
    }

    for i, id in ids { expect late_entries(house, id) == model.times_late[i] }
  })
}
