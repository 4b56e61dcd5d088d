// Takes generated steps on the real server and on a plain model of NOTES.md, which throws a shift's
// runs away and makes them again. Its times are hours since Monday 1 March began.
import calls { Edit, Seen }
import time
import server/scenarios { wait }
import ../share/clock { Weekday, march_date, o_clock }
import ./helpers { Packhouse, counts, packhouse, remove_run, take_step }
import ./main { play }
import ./runs { ListedRun, RunDetails }
import ./shifts
import ./state { LinesAndDates, Pattern, Step }
import ./steps { Stakes }

// ## The model

data Day { shift: Int, line: Int, day: Int }

// `day` is the shift's day that it was made for.
data Packed { line: Int, from: Int, to: Int, day: Day? = none }

data Model {
  now: Int = 11,
  packed: List<Packed> = [],
  called_off: List<Packed> = [],
  settled: List<Day> = [],
  first_days: List<Int> = [],    // by shift
  dates: List<(Int, Int)> = [],  // each shift and day, even one with no run
}

// These count sixes of hours, so that one run often ends just as another begins.
type Quarter = Int where 0 <= it <= 3
type Few = Int where 0 <= it <= 3
type Lines = cartons | bagging | both

table chosen(lines: Lines) -> List<Int> {
  :cartons => [0]
  :bagging => [1]
  :both    => [0, 1]
}

data Hours { starts: Quarter, ends: Quarter }

fn Hours.on(self, line: Int, day: Int) -> Packed {
  overnight = if @ends <= @starts { 24 } else { 0 }
  Packed { line, from: 24 * day + 6 * @starts, to: 24 * day + 6 * @ends + overnight }
}

// It's from `days_off` days after today, for 3 to 6 days, and leaves out one weekday.
data Form { lines: Lines, hours: Hours, days_off: Few, length: Few, skipped: Weekday }

fn Model.day(self, days_off: Int) -> Int { @now / 24 + days_off }

fn Model.last_day(self, form: Form) -> Int { @day(form.days_off) + form.length + 2 }

fn Model.has_overlap(self) -> Bool {
  @packed.any(
    run => @packed.count(it => it.line == run.line and it.from < run.to and run.from < it.to) > 1
  )
}

fn Model.settle(edit self, run: Packed) {
  if run.day is some(day) { @settled.push(day) }
}

fn Model.stop(edit self, shift: Int, from: Int) {
  settled = copy @settled
  @dates.retain(((it, day)) => it != shift or day < from)
  @packed.retain(
    run => not (run.day is some(it)
      and it.shift == shift
      and it.day >= from
      and not settled.has(it))
  )
}

fn Model.fill(edit self, shift: Int, form: Form) {
  for day in max(@day(form.days_off), @first_days[shift])..=@last_day(form) {
    @dates.push((shift, day))
    for line in chosen(form.lines) {
      (run, place) = (form.hours.on(line, day), Day { shift, line, day })
      if Weekday.all[day % 7] != form.skipped and run.to > @now and not @settled.has(place) {
        @packed.push(Packed { ..run, day: place })
      }
    }
  }
}

fn Model.call_off(edit self, lines: Lines, first: Int, days: Int) {
  now = @now
  off = @packed.filter(
    run => chosen(lines).has(run.line) and first <= run.from / 24 < first + days and run.from > now
  )
  for run in off { @settle(run) }
  @packed.retain(run => not off.has(run))
  @called_off += off
}

fn Model.put_back(edit self, lines: Lines, first: Int, days: Int) {
  back = @called_off.filter(
    run => chosen(lines).has(run.line) and first <= run.from / 24 < first + days and run.to > @now
  )
  @called_off.retain(run => not back.has(run))
  @packed += back
}

// Gives how many runs were added, altered and removed.
fn Model.counts_since(self, earlier: Model) -> (Int, Int, Int) {
  gone = earlier.packed.filter(run => not @packed.has(run))
  come = @packed.filter(run => not earlier.packed.has(run))
  altered = come.count(run => gone.any(it => it.day == run.day))
  (come.size - altered, altered, gone.size - altered)
}

// ## The steps

type Which = Int where 0 <= it <= 11

type Action =
  | enter(Form)
  | update(Which, Form)
  | stop(Which, days_off: Few)
  | call_off(Lines, days_off: Few, more_days: Few)
  | put_back(Lines, days_after_yesterday: Few, more_days: Few)
  | pack(is_bagging: Bool, Hours, days_off: Few)
  | move_run(Which, Hours, days_later: Few)
  | remove_run(Which)
  | pass(Few)

type Actions = List<Action> where 10 <= it.size <= 25

data Trial { house: Packhouse, model: Model = Model {}, shift_ids: List<Text> = [] }

fn Trial.line_ids(self, lines: [Int]) -> List<Text> {
  lines.map(line => if line == 0 { @house.cartons } else { @house.bagging })
}

fn time_at(hour: Int) -> time.TimeOfDay { o_clock("{(hour % 24).zero_pad(2)}:00") }

fn date_on(day: Int) -> time.Date { march_date(1).plus_days(day) else never }

fn Trial.pattern(self, form: Form) -> Pattern {
  Pattern {
    line_ids: @line_ids(chosen(form.lines)),
    fruit: "Navels",
    starts: time_at(6 * form.hours.starts),
    ends: time_at(6 * form.hours.ends),
    weekdays: Weekday.all.filter(day => day != form.skipped),
    first: date_on(@model.day(form.days_off)),
    last: date_on(@model.last_day(form)),
  }
}

fn Trial.details(self, run: Packed) -> RunDetails {
  RunDetails {
    line_id: @line_ids([run.line])[0],
    fruit: "Navels",
    date: date_on(run.from / 24),
    starts: time_at(run.from),
    ends: time_at(run.to),
  }
}

// Has the server take a step that should lead to `next`, or else be refused.
fn Trial.take_step(edit self, step: Step, next: Model, is_valid: Bool) {
  pieter = @house.pieter
  if not is_valid or next.has_overlap() {
    expect pieter.send(Server.steps.preview(step)) fails e and e.kind is :invalid
    expect pieter.send(Server.steps.save(step, Seen.of(Stakes {}))) fails e and e.kind is :invalid
    return
  }

  shown = take_step(pieter, step)
  expect counts(shown) == next.counts_since(@model)
  @model = next
  if step is :enter(_) {
    @shift_ids.push(pieter.send(Server.shifts.list()).last()?.id else never)
  }
}

// Picks one of the shifts that haven't ended.
fn Trial.shift(self, which: Which) -> Int? {
  listed = @house.pieter.send(Server.shifts.list())
  if listed.is_empty() { none } else { @shift_ids.find(listed[which % listed.size].id) }
}

// Picks one of the runs that aren't over.
fn Trial.run(self, which: Which) -> (Int, ListedRun)? {
  coming = @model.packed.filter(run => run.to > @model.now)
  if coming.is_empty() { return none }
  run = coming[which % coming.size]
  listed = @house.pieter.send(Server.runs.list()).first_where(it => it.details == @details(run))
  (@model.packed.find(run) else never, listed else never)
}

fn Trial.act(edit self, action: Action) {
  pieter = @house.pieter
  var next = copy @model
  match action {
    :enter(form) => {
      next.first_days.push(next.day(form.days_off))
      next.fill(@shift_ids.size, form)
      @take_step(:enter(@pattern(form)), next, is_valid: next.packed != @model.packed)
    }
    :update(which, form) => {
      shift = @shift(which) else return
      next.stop(shift, next.day(form.days_off))
      next.fill(shift, form)
      is_valid = next.last_day(form) >= next.first_days[shift]
      @take_step(:update(@shift_ids[shift], @pattern(form)), next, is_valid)
    }
    :stop(which, days_off) => {
      shift = @shift(which) else return
      next.stop(shift, next.day(days_off))
      is_valid = next.dates != @model.dates
      @take_step(:stop(@shift_ids[shift], date_on(next.day(days_off))), next, is_valid)
    }
    :call_off(lines, days_off, more_days) => {
      (first, days) = (next.day(days_off), more_days + 1)
      next.call_off(lines, first, days)
      call_off = LinesAndDates { line_ids: @line_ids(chosen(lines)), first: date_on(first), days }
      @take_step(:call_off(call_off), next, is_valid: next.packed != @model.packed)
    }
    :put_back(lines, days_after_yesterday, more_days) => {
      (first, days) = (next.day(days_after_yesterday - 1), 2 * more_days + 1)
      next.put_back(lines, first, days)
      put_back = LinesAndDates { line_ids: @line_ids(chosen(lines)), first: date_on(first), days }
      @take_step(:put_back(put_back), next, is_valid: next.packed != @model.packed)
    }
    :pack(is_bagging, hours, days_off) => {
      run = hours.on(if is_bagging { 1 } else { 0 }, next.day(days_off + 1))
      next.packed.push(run)
      reply = pieter.post_call(Server.runs.add(@details(run), 1))
      expect (reply.status() == 400) == next.has_overlap()
      if not next.has_overlap() { @model = next }
    }
    :move_run(which, hours, days_later) => {
      (i, listed) = @run(which) else return
      was = copy next.packed[i]
      moved = Packed { ..hours.on(was.line, was.from / 24 + days_later), day: was.day }
      if moved.to <= next.now { return }
      if moved != was { next.settle(was) }
      next.packed[i] = moved
      reply =
        pieter.post_call(Server.runs.update(listed.id, Edit.of(listed.details, @details(moved))))
      expect (reply.status() == 400) == next.has_overlap()
      if not next.has_overlap() { @model = next }
    }
    :remove_run(which) => {
      (i, listed) = @run(which) else return
      remove_run(pieter, listed)
      @model.settle(@model.packed.remove(i))
    }
    :pass(few) => {
      hours = [1, 6, 7, 18][few]
      wait(1h * hours, jumps: 1)
      @model.now += hours
    }
  }
}

fn Trial.compare(edit self) {
  now = @model.now
  for run in @model.packed.filter(it => it.from <= now) { @model.settle(run) }

  expected = @model.packed.filter(run => run.to >= 24 * @model.day(0)).map(run => @details(run))
  listed = @house.pieter.send(Server.runs.list()).map(run => run.details)
  expect listed.size == expected.size and expected.all(run => listed.has(run))
}

test "the server previews and saves the runs that a plain model does" (
  first: Form,
  actions: Actions,
) with scenarios {
  set_time_limit(5m)
  play(() => {
    var trial = Trial { house: packhouse() }
    for action in [Action.enter(first)] + actions {
      trial.act(action)
      trial.compare()
    }
  })
}

// Few of the trials above put anything back, so each of these begins with one or two shifts that
// are called off. Two may overlap.
test "the server puts back the runs that a plain model does" (
  first: Form,
  second: Form?,
  actions: Actions,
) with scenarios {
  set_time_limit(5m)
  play(() => {
    var trial = Trial { house: packhouse() }
    var opening: List<Action> = [:enter(first), :call_off(:both, 1, 3)]
    if second is some(form) { opening += [:enter(form), :call_off(:both, 1, 3)] }
    ending: List<Action> = [:put_back(:cartons, 0, 3), :put_back(:bagging, 0, 3)]
    for action in opening + actions + ending {
      trial.act(action)
      trial.compare()
    }
  })
}
