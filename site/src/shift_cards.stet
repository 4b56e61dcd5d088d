// The shifts that haven't ended, and what each packs on which dates.
import time { Date }
import ../../share/clock
import ../../share/patterns { last_pattern }
import ../../share/spans { Minute }
import ../../src/lines { ListedLine }
import ../../src/shifts { ListedPattern, ListedShift }
import ../../src/state { Pattern }
import ./parts { Chips, EditButton }
import ./step_forms { FilledForm, ShiftEditor, ShiftStopper }

// The editor is kept here, so that it outlasts the card of a shift that someone else stops.
pub view ShiftCards(
  all_shifts: [ListedShift],
  all_lines: [ListedLine],
  now: Minute,
  may_edit: Bool,
) {
  live today = clock.date_of(now)
  var editing: FilledForm? = none

  if not all_shifts.is_empty() {
    <h2>"Shifts"</h2>
    <div class="cards">
      for shift in all_shifts {
        <ShiftCard
          shift={shift}
          today={@today}
          may_edit={may_edit}
          on.open={@editing = filled_in(shift, value, @today)}
        />
      }
    </div>
  }
  if @editing is some(start) {
    <ShiftEditor
      key={start.revision}
      start={start}
      all_lines={all_lines}
      on.close={@editing = none}
    >
      match all_shifts.first_where(shift => shift.id == start.id) {
        none => <p class="alert warning" role="alert">
          "This shift has been stopped, or has ended."
        </p>
        some(shift) => if shift.revision != start.revision {
          <AsItIsNow
            shift={shift}
            on.restart={@editing = filled_in(shift, max(start.pattern.first, @today), @today)}
          />
        }
      }
    </ShiftEditor>
  }
}

// Fills in a form from what the shift packs on this date, or next after it, or else last.
fn filled_in(shift: ListedShift, date: Date, today: Date) -> FilledForm {
  latest = last_pattern(shift.patterns).pattern
  pattern = shift.patterns.first_where(it => date <= it.pattern.last)?.pattern else latest

  // An edit replaces all that follows its date, so it starts out lasting as long as the shift does.
  FilledForm {
    id: shift.id,
    revision: shift.revision,
    pattern: Pattern { ..pattern, first: max(pattern.first, today), last: latest.last },
  }
}

view AsItIsNow(shift: ListedShift, on.restart) {
  <div class="alert warning outdated" role="alert">
    <p>"This shift has been edited or stopped since you opened it. This is how it is now."</p>
    for i, listed in shift.patterns key i {
      <div class="pattern"><h3>{listed.pattern.fruit}</h3><PatternFacts listed={listed}/></div>
    }
    <div><button type="button" on.click={on.restart()}>"Start again"</button></div>
  </div>
}

view PatternFacts(listed: ListedPattern) {
  Pattern { starts, ends, weekdays, first, last, .. } = listed.pattern

  <p>"{clock.hours_text(clock.run_span(first, starts, ends))}, {clock.weekdays_text(weekdays)}"</p>
  <p class="dates">{clock.dates_text(first, last)}</p>
  <Chips names={listed.lines}/>
}

// `on.open` is given the first date of the pattern to edit.
view ShiftCard(shift: ListedShift, today: Date, may_edit: Bool, on.open: Date) {
  live latest = last_pattern(shift.patterns).pattern
  var is_stopping = false

  <article class="card stack shift">
    for i, listed in shift.patterns key i {
      Pattern { fruit, first, last, .. } = listed.pattern
      <div class="pattern {if last < today { "muted" } else { "" }}">
        <div class="row">
          <h3>{fruit}</h3>
          if may_edit and (today <= last or i == shift.patterns.size - 1) {
            <span class="tools">
              <EditButton
                subject="{fruit}, {clock.dates_text(first, last)}"
                on.open={on.open(first)}
              />
            </span>
          }
        </div>
        <PatternFacts listed={listed}/>
      </div>
    }
    if may_edit {
      <div>
        <button class="small" aria-label="Stop {@latest.fruit}" on.click={@is_stopping = true}>
          "Stop"
        </button>
      </div>
    }
  </article>
  if @is_stopping {
    <ShiftStopper
      id={shift.id}
      subject={@latest.fruit}
      today={today}
      on.close={@is_stopping = false}
    />
  }
}
