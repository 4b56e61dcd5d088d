// Stretches of time, and the gaps between them.

// A count of whole minutes since 1970 began, in UTC.
pub type Minute = Int

// This includes `from` but not `to`, so one span can begin at the minute that another ends.
pub data Span { from: Minute, to: Minute } where from < to

pub fn Span.minutes(self) -> Int { @to - @from }

// How much of the span's width this many minutes take in a drawing.
pub fn Span.percent(self, minutes: Int) -> F64 { F64(minutes) * 100.0 / F64(@minutes()) }

pub fn Span.has(self, minute: Minute) -> Bool { @from <= minute < @to }

pub fn Span.covers(self, other: Span) -> Bool { @from <= other.from and other.to <= @to }

pub fn Span.overlaps(self, other: Span) -> Bool {
  // The rules all rest on this, so it has a claim of its own: the two share a minute.
  claim result == (max(@from, other.from) < min(@to, other.to))

  @from < other.to and other.from < @to
}

pub fn Span.within(self, other: Span) -> Span? {
  if @overlaps(other) {
    Span { from: max(@from, other.from), to: min(@to, other.to) }
  } else {
    none
  }
}

// Returns the stretches of `window` that nothing in `busy` overlaps, and that last at least
// `needed` minutes. `busy` may be in any order, and its spans may overlap each other.
pub fn gaps(window: Span, busy: [Span], needed: Int) -> List<Span> {
  require needed > 0
  claim every gap in result { window.covers(gap) and gap.to - gap.from >= needed }
  claim every gap in result {
    every span in busy { not gap.overlaps(span) }
  }

  // Offering nothing would meet those claims, so this one says that no free time is missed.
  claim every start in window.from..=window.to - needed {
    if is_free(start, start + needed, busy) { is_offered(start, start + needed, result) }
  }

  in_order = busy.sorted_by(span => span.from)
  var found = List<Span>(), free_from = window.from
  for done, span in in_order {
    // The spans so far all end by `free_from`.
    invariant every earlier in in_order[..done] { earlier.to <= free_from }

    // Since the spans are in order, none reaches into a gap.
    invariant every gap in found { is_free(gap.from, gap.to, in_order) }

    free_until = min(span.from, window.to)
    if free_until - free_from >= needed { found.push(Span { from: free_from, to: free_until }) }
    free_from = max(free_from, span.to)
  }

  if window.to - free_from >= needed { found.push(Span { from: free_from, to: window.to }) }
  found
}

spec fn is_free(from: Int, to: Int, busy: [Span]) -> Bool {
  every span in busy { span.to <= from or to <= span.from }
}

pub spec fn is_offered(from: Int, to: Int, offered: [Span]) -> Bool {
  any gap in offered { gap.from <= from and to <= gap.to }
}
