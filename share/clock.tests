// Scenes start on Monday 1 March 2027, at 11:00 in the packhouse.
pub fn march(day: Int, clock: Str) -> Minute { at(march_date(day), o_clock(clock)) }

pub fn march_date(day: Int) -> Date { Date.of(2027, 3, day) else panic("not a day in March") }

pub fn o_clock(text: Str) -> TimeOfDay { TimeOfDay.parse(text) else panic("not a time") }

test "the packhouse's day begins at 22:00 UTC" {
  expect moment_text(minute_of(time.parse("2027-02-28T21:59:59Z") else never))
    == "Sun 28 Feb, 23:59"
  expect minute_of(time.parse("2027-02-28T22:00:00Z") else never) == march(1, "00:00")
}

test "a run ends on the next day unless its end is after its start" {
  (date, starts) = (march_date(31), o_clock("18:00"))
  expect span_text(run_span(date, starts, o_clock("18:01"))) == "Wed 31 Mar, 18:00–18:01"
  expect span_text(run_span(date, starts, o_clock("02:00")))
    == "Wed 31 Mar, 18:00 to Thu 1 Apr, 02:00"
  expect run_span(date, starts, starts).minutes() == 24 * 60
}

test "a date and a time read back as they were entered" (date: Date, clock: TimeOfDay) {
  minute = at(date, clock)
  expect date_of(minute) == date and time_of(minute) == TimeOfDay { ..clock, second: 0, ms: 0 }
}

expect [45, 60, 135].map(length_text) == ["45 min", "1 h", "2 h 15 min"]

test "a minute's day and weekday are those of its date" (date: Date, clock: TimeOfDay) {
  day = day_of(at(date, clock))
  expect day == date.day_number() and Int(weekday(day)) == date.weekday() - 1
}

expect weekdays_text([:wednesday, :monday, :tuesday]) == "Mon–Wed"
expect weekdays_text([:monday, :tuesday, :thursday]) == "Mon, Tue, Thu"
expect dates_text(march_date(1), Date.of(2028, 2, 29) else never) == "Mon 1 Mar to Tue 29 Feb 2028"
