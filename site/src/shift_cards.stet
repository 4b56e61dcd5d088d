// The shifts that haven't ended, and what each packs on which dates.
import ../../share/clock
import ../../share/spans { Minute }
import ../../src/shifts { ListedShift }
import ../../src/state { Pattern }
import ./parts { Chips }

pub view ShiftCard(shift: ListedShift, now: Minute) {
  live today = clock.date_of(now)

  <article class="card stack shift">
    for i, listed in shift.patterns key i {
      Pattern { fruit, starts, ends, weekdays, first, last, .. } = listed.pattern
      <div class="pattern {if last < @today { "muted" } else { "" }}">
        <h3>{fruit}</h3>
        <p>"{clock.hours_text(clock.shift(first, starts, ends))}, {clock.weekdays_text(weekdays)}"</p>
        <p class="dates">{clock.dates_text(first, last)}</p>
        <Chips names={listed.lines}/>
      </div>
    }
  </article>
}
