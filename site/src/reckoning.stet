// Works out the server's time from the last that was heard of it, and how long ago that was.

// What a device's two clocks said at one instant. Its owner can set `wall` to anything. Nobody can
// set `steady`, but on most devices it stops while they sleep.
pub data Glance { wall: Moment, steady: MonotonicTime, is_hidden: Bool }

// The server's time at a glance. It's later by `doubt` if the device slept with the page showing.
pub data Reckoning { server: Moment, at: Glance, doubt: Duration = 0s }

// The two clocks are read one after the other, and a browser rounds them.
const jitter = 2s

// If `wall` has jumped ahead, either the device has slept or its clock has been set. They look the
// same, except that a page is nearly always hidden before its device sleeps.
pub fn Reckoning.carried_to(self, glance: Glance) -> Reckoning {
  passed = glance.steady - @at.steady
  lead = glance.wall - @at.wall - passed
  jump = if lead > jitter { lead } else { 0s }
  if @at.is_hidden or glance.is_hidden {
    Reckoning { server: @server + passed + jump, at: glance, doubt: @doubt }
  } else {
    Reckoning { server: @server + passed, at: glance, doubt: @doubt + jump }
  }
}
