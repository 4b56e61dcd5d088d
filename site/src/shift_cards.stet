// The shifts that haven't ended, and what each packs on which dates.
import icons { Icon }
import ../../share/clock
import ../../share/spans { Minute }
import ../../src/lines { ListedLine }
import ../../src/shifts { ListedShift }
import ../../src/state { Pattern }
import ./parts { Chips }
import ./step_forms { ShiftEditor, ShiftStopper }

pub view ShiftCard(shift: ListedShift, all_lines: [ListedLine], now: Minute, may_edit: Bool) {
  live today = clock.date_of(now)
  live latest = shift.patterns.last()?.pattern else panic("a shift with no dates has ended")
  var editing: Pattern? = none
  var is_stopping = false

  // An edit replaces all that follows its date, so it starts out lasting as long as the shift does.
  fn begin_editing(pattern: Pattern) {
    @editing = Pattern {
      ..pattern,
      first: if pattern.first < @today { @today } else { pattern.first },
      last: @latest.last,
    }
  }

  <article class="card stack shift">
    for i, listed in shift.patterns key i {
      Pattern { fruit, starts, ends, weekdays, first, last, .. } = listed.pattern
      dates = clock.dates_text(first, last)
      <div class="pattern {if last < @today { "muted" } else { "" }}">
        <div class="row">
          <h3>{fruit}</h3>
          if may_edit and (@today <= last or i == shift.patterns.size - 1) {
            <span class="tools">
              <button
                class="ghost icon small"
                aria-label="Edit {fruit}, {dates}"
                data-tip="Edit"
                on.click={begin_editing(listed.pattern)}
              >
                <Icon name={icons.pencil}/>
              </button>
            </span>
          }
        </div>
        <p>
          "{clock.hours_text(clock.shift(first, starts, ends))}, {clock.weekdays_text(weekdays)}"
        </p>
        <p class="dates">{dates}</p>
        <Chips names={listed.lines}/>
      </div>
    }
    if may_edit {
      <div>
        <button class="small" aria-label="Stop {@latest.fruit}" on.click={@is_stopping = true}>
          "Stop"
        </button>
      </div>
    }
  </article>
  if @editing is some(start) {
    <ShiftEditor id={shift.id} start={start} all_lines={all_lines} on.close={@editing = none}/>
  }
  if @is_stopping {
    <ShiftStopper
      id={shift.id}
      subject={@latest.fruit}
      today={@today}
      on.close={@is_stopping = false}
    />
  }
}
