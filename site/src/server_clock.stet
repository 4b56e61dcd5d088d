// The server's time, which goes on without the server.
import tab
import ../../share/clock
import ../../share/spans { Minute }
import ../../src/calendar
import ./reckoning { Glance, Reckoning }

// This outlasts a screen, since Back shows one with the minute that it was left at.
var reckoned: Reckoning? = none

// An answer says what the time was at some point since it was asked for, so a slow one is no use.
const slowest_answer = 20s

// While a page is in touch, it hears of each new minute within seconds.
const longest_silence = 100s

fn glance() -> Glance {
  Glance { wall: Clock.now(), steady: Clock.monotonic(), is_hidden: not tab.visible }
}

fn tick() { @reckoned = @reckoned.map(it => it.carried_to(glance())) }

task keep_time {
  restart on tab.visible

  await until @reckoned is not none
  loop {
    tick()
    await sleep(1s)
  }
}

// Until the server says where in this minute it is, take it to be the end. A countdown then doesn't
// say that there's more time than there is.
fn catch_up(heard: Minute) {
  tick()
  if @reckoned.map(it => clock.minute_of(it.server) < heard) else true {
    @reckoned = Reckoning { server: Moment.from_seconds(heard * 60 + 59), at: glance() }
  }
}

// This takes the answer to be from the moment of asking, for the same reason.
fn ask_server() -> Reckoning? {
  asked = glance()
  answer = await Server.calendar.this_moment() catch _ { return none }
  fresh = Reckoning { server: answer, at: asked }.carried_to(glance())
  if fresh.server + fresh.doubt - answer <= slowest_answer { fresh } else { none }
}

// `heard` is the screen's `this_minute`, which is brought up to date along with its other queries.
pub helper running_from(heard: Minute) {
  live moment = @reckoned?.server else Moment.from_seconds(heard * 60)
  live doubt = @reckoned?.doubt else 0s
  pub live minute: Minute = max(heard, clock.minute_of(@moment))
  pub live is_out_of_touch = @moment + @doubt - Moment.from_seconds(heard * 60) >= longest_silence
  pub live minutes_in_doubt: Int = @doubt.ms() / 60_000

  task listen {
    run while not Server.session_ended
    restart on heard, tab.visible, @minutes_in_doubt

    catch_up(heard)
    loop {
      if await ask_server() is some(fresh) {
        @reckoned = fresh
        return
      }

      await sleep(2s)
    }
  }
}
