fn span(from: Int, to: Int) -> Span { Span { from, to } }

test "a gap that fits exactly is offered, and one that's a minute short isn't" {
  busy = [span(69, 90), span(0, 10), span(40, 40 + 1)]
  expect gaps(span(0, 90), busy, 30) == [span(10, 40)]
  expect gaps(span(0, 90), busy, 31).is_empty()
}

test "a short run inside a long one doesn't open a gap" {
  expect gaps(span(0, 100), [span(10, 80), span(20, 30)], 5) == [span(0, 10), span(80, 100)]
}

test "with nothing busy, the whole window is one gap" {
  expect gaps(span(0, 100), [], 100) == [span(0, 100)]
}

type Length = Int where 1 <= it <= 40

test "the gaps are those that a search of every minute finds" (
  runs: List<(u8, Length)>,
  needed: Length,
) {
  busy = runs.map(((from, length)) => span(from, Int(from) + length))
  var expected = List<Span>(), streak = 0
  for minute in 20..=240 {
    if minute < 240 and not busy.any(run => run.from <= minute and minute < run.to) {
      streak += 1
      continue
    }

    if streak >= needed { expected.push(span(minute - streak, minute)) }
    streak = 0
  }

  expect gaps(span(20, 240), busy, needed) == expected
}
