type Seconds = Int where 3 <= it <= 100_000

type Event =
  | passes(Seconds, is_hidden: Bool)
  | clock_set_back(Seconds, is_hidden: Bool)
  | clock_set_forward(Seconds)
  | sleeps_hidden(Seconds, stops_steady: Bool)
  | sleeps_showing(Seconds)

test "the time is kept through sleep and changes of clock, or else is said to be in doubt" (
  wrong_by_seconds: i32,
  events: List<Event>,
) {
  var truth = Clock.now(), missed = 0s, set_forward = 0s
  var device = Glance {
    wall: truth + 1s * Int(wrong_by_seconds),
    steady: Clock.monotonic(),
    is_hidden: false,
  }

  var reckoning = Reckoning { server: truth, at: device }
  for event in events {
    // These are the seconds by which the true time, `wall` and `steady` move.
    (real, wall, steady, is_hidden): (Int, Int, Int, Bool) = match event {
      :passes(n, hidden) => (n, n, n, hidden)
      :clock_set_back(n, hidden) => (0, -n, 0, hidden)
      :clock_set_forward(n) => (0, n, 0, false)
      :sleeps_hidden(n, stops) => (n, n, if stops { 0 } else { n }, true)
      :sleeps_showing(n) => (n, n, 0, false)
    }

    if event is :sleeps_showing(n) { missed += 1s * n }
    if event is :clock_set_forward(n) { set_forward += 1s * n }
    reckoning = reckoning.carried_to(Glance { ..device, is_hidden })
    truth += 1s * real
    device = Glance {
      wall: device.wall + 1s * wall,
      steady: device.steady + 1s * steady,
      is_hidden: false,
    }

    reckoning = reckoning.carried_to(device)
    expect reckoning.server + missed == truth and reckoning.doubt == missed + set_forward
  }
}
