// The packhouse's clock and calendar, and how times are written.
import time { Date, TimeOfDay }
import ./spans { Minute, Span }

pub const minutes_a_day = 1440

// South Africa is two hours ahead of UTC all year round.
const utc_offset = 120

pub fn minute_of(moment: Moment) -> Minute { moment.ms().floor_div(60_000) }

pub fn date_of(minute: Minute) -> Date {
  time.date(Moment.from_seconds((minute + utc_offset) * 60))
}

pub fn time_of(minute: Minute) -> TimeOfDay {
  TimeOfDay.from_ms_since_midnight((minute + utc_offset).floor_mod(minutes_a_day) * 60_000)
}

pub fn midnight(date: Date) -> Minute { date.day_number() * minutes_a_day - utc_offset }

// This counts as a Date's `day_number` does.
pub fn day_of(minute: Minute) -> Int {
  claim 24 * 60 * result <= minute + 2 * 60 < 24 * 60 * (result + 1)

  // Some claims call this for every possible run, and would say nothing if it could overflow.
  minute.floor_div(minutes_a_day) + (minute.floor_mod(minutes_a_day) + utc_offset) / minutes_a_day
}

pub fn start_of_day(minute: Minute) -> Minute { midnight(date_of(minute)) }

pub fn at(date: Date, clock: TimeOfDay) -> Minute {
  midnight(date) + clock.hour * 60 + clock.minute
}

pub fn days_from(from: Minute, days: Int) -> Span { Span { from, to: from + days * minutes_a_day } }

pub fn days_later(span: Span, days: Int) -> Span {
  Span { from: span.from + days * minutes_a_day, to: span.to + days * minutes_a_day }
}

// The time of a run that begins on this date. An end that isn't after the start is on the next day.
pub fn run_span(date: Date, starts: TimeOfDay, ends: TimeOfDay) -> Span {
  (from, to) = (at(date, starts), at(date, ends))
  Span { from, to: if to > from { to } else { to + minutes_a_day } }
}

pub table Weekday | label: Str {
  monday          | "Mon"
  tuesday         | "Tue"
  wednesday       | "Wed"
  thursday        | "Thu"
  friday          | "Fri"
  saturday        | "Sat"
  sunday          | "Sun"
}

// Day 0 was a Thursday.
pub fn weekday(day: Int) -> Weekday { Weekday.all[(day + 3).floor_mod(7)] }

pub fn weekdays_text(chosen: [Weekday]) -> Text {
  in_order = Weekday.all.filter(day => chosen.has(day))
  if in_order.size > 2 and Int(in_order[in_order.size - 1]) - Int(in_order[0]) < in_order.size {
    return "{in_order[0].label}–{in_order[in_order.size - 1].label}"
  }

  in_order.map(day => Text(day.label)).join(", ")
}

pub fn date_text(date: Date) -> Text {
  "{weekday(date.day_number()).label} {date.day} {time.month_names[date.month - 1].first_bytes(3)}"
}

pub fn dates_text(first: Date, last: Date) -> Text {
  if first == last { return date_text(first) }
  year: Text = if first.year == last.year { "" } else { " {last.year}" }
  "{date_text(first)} to {date_text(last)}{year}"
}

pub fn day_text(minute: Minute) -> Text { date_text(date_of(minute)) }

pub fn time_text(minute: Minute) -> Text {
  clock = time_of(minute)
  "{clock.hour.zero_pad(2)}:{clock.minute.zero_pad(2)}"
}

pub fn moment_text(minute: Minute) -> Text { "{day_text(minute)}, {time_text(minute)}" }

pub fn sort_key(minute: Minute) -> Text { "{date_of(minute)} {time_text(minute)}" }

pub fn hours_text(span: Span) -> Text { "{time_text(span.from)}–{time_text(span.to)}" }

pub fn span_text(span: Span) -> Text {
  if date_of(span.from) == date_of(span.to) { return "{day_text(span.from)}, {hours_text(span)}" }
  "{moment_text(span.from)} to {moment_text(span.to)}"
}

pub fn length_text(minutes: Int) -> Text {
  match (minutes / 60, minutes % 60) {
    (0, rest) => "{rest} min"
    (hours, 0) => "{hours} h"
    (hours, rest) => "{hours} h {rest} min"
  }
}
