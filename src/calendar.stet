// What's happening when.
import server/backend { Now, User }
import ../share/clock
import ../share/spans { Minute }

// The page goes by the server's clock, since that's the one that decides.
export query this_minute(_: User, now: Now) -> Minute { clock.minute_of(now) }
