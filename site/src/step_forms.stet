// The form of each step, which plans many runs at once.
import editing { Draft }
import time { Date }
import ../../share/clock { Weekday }
import ../../share/spans { Minute }
import ../../src/lines { ListedLine }
import ../../src/state { LinesAndDates, Pattern, Step }
import ./layout { Field }
import ./run_forms { usual_end, usual_start }
import ./step_dialog { StepDialog, step_previewer }

pub view NewShift(all_lines: [ListedLine], now: Minute, on.close) {
  live previewer = step_previewer()
  var draft = Draft<Pattern>.blank().preset((edit pattern) => {
    pattern.starts.set(usual_start)
    pattern.ends.set(usual_end)
    pattern.weekdays.set([:monday, :tuesday, :wednesday, :thursday, :friday])
    pattern.first.set(clock.date_of(now))
  })

  fn preview(pattern: Pattern) { await @previewer.show(:enter(pattern)) }

  <StepDialog
    label="Add a shift"
    action="Save shift"
    previewer={@previewer}
    edits={edit @draft}
    key={1}
    on.submit={await preview(form)}
    on.close={on.close()}
  >
    <PatternFields pattern={edit @draft} all_lines={all_lines} first_label="First date"/>
  </StepDialog>
}

// What a shift's editor starts with, and the revision of the shift that it was taken from.
pub data FilledForm { id: Text, revision: Int, pattern: Pattern }

// `children` is drawn beside the buttons of the form or of its preview, whichever is showing.
pub view ShiftEditor(start: FilledForm, all_lines: [ListedLine], children: view(), on.close) {
  live previewer = step_previewer()
  var draft = Draft<Pattern>.blank().preset((edit pattern) => pattern.set(start.pattern))

  fn preview(pattern: Pattern) {
    await @previewer.show(:update(start.id, pattern), revision: start.revision) catch e {
      Server.refresh()  // The shift may have changed without this page having heard.
      fail e
    }
  }

  <StepDialog
    label="Edit a shift"
    action="Save shift"
    previewer={@previewer}
    edits={edit @draft}
    key={start.id}
    on.submit={await preview(form)}
    on.close={on.close()}
  >
    <PatternFields pattern={edit @draft} all_lines={all_lines} first_label="Applies from"/>
    <p class="muted">
      "From then on, its runs follow this form, whatever earlier edits said. A run that has begun, been called off, or been edited or removed alone stays as it is."
    </p>
    view notice() { children() }
  </StepDialog>
}

pub view ShiftStopper(id: Text, subject: Str, today: Date, on.close) {
  live previewer = step_previewer()

  fn preview(from: Date) { await @previewer.show(:stop(id, from)) }

  <StepDialog
    label="Stop a shift"
    heading="Stop {subject}"
    action="Stop shift"
    previewer={@previewer}
    on.submit={await preview(form)}
    on.close={on.close()}
  >
    <Field label="Stop from" name="from" type="date" value="{today}" required autofocus/>
    <p class="muted">"Its runs from that date on are removed, so changes may be booked then."</p>
  </StepDialog>
}

// Calling off and putting back have the same form.
pub table Direction | title: Str         | action: Str {
  call_off          | "Call off packing" | "Call off runs"
  put_back          | "Put back packing" | "Put back runs"
}

pub view CallOffOrPutBack(direction: Direction, all_lines: [ListedLine], now: Minute, on.close) {
  live previewer = step_previewer()
  var draft = Draft<LinesAndDates>.blank().preset((edit chosen) => {
    chosen.first.set(clock.date_of(now))
    chosen.days.set(1)
  })

  fn preview(chosen: LinesAndDates) {
    step: Step = if direction is :call_off { :call_off(chosen) } else { :put_back(chosen) }
    await @previewer.show(step)
  }

  <StepDialog
    label={direction.title}
    action={direction.action}
    previewer={@previewer}
    edits={edit @draft}
    key={direction.name}
    on.submit={await preview(form)}
    on.close={on.close()}
  >
    <LineChoices all_lines={all_lines} form-part={edit @draft.line_ids}>
      view checkbox(id) {
        <input type="checkbox" value={id} checked={edit @draft.line_ids}/>
      }
    </LineChoices>
    <div class="fields">
      <Field label="First date" type="date" value={edit @draft.first} required/>
      <Field label="Days in a row" type="number" value={edit @draft.days} required/>
    </div>
    <p class="muted">
      match direction {
        :call_off => "Every run that begins on those dates is removed, unless it has begun."
        :put_back => "Every run that was called off for those dates comes back as it was, unless it would be over. It won't follow later edits to its shift."
      }
    </p>
  </StepDialog>
}

view PatternFields(edit pattern: Draft<Pattern>, all_lines: [ListedLine], first_label: Str) {
  <LineChoices all_lines={all_lines} form-part={edit @pattern.line_ids}>
    view checkbox(id) {
      <input type="checkbox" value={id} checked={edit @pattern.line_ids}/>
    }
  </LineChoices>
  <Field label="Fruit or order" value={edit @pattern.fruit} required/>
  <div class="fields">
    <Field label="Starts" type="time" value={edit @pattern.starts} required/>
    <Field label="Ends" type="time" value={edit @pattern.ends} required/>
  </div>
  <fieldset class="choices" form-part={edit @pattern.weekdays}>
    <legend>"Weekdays that it begins on"</legend>
    for day in Weekday.all {
      <label>
        <input type="checkbox" value={day.name} checked={edit @pattern.weekdays}/>{day.label}
      </label>
    }
  </fieldset>
  <div class="fields">
    <Field label={first_label} type="date" value={edit @pattern.first} required/>
    <Field label="Last date" type="date" value={edit @pattern.last} required/>
  </div>
}

// The caller ties each checkbox to its draft, since each form's list of lines has limits, and so a
// type, of its own.
view LineChoices(all_lines: [ListedLine], checkbox: view(Str), ...fieldset) {
  <fieldset class="choices" ...>
    <legend>"Packing lines"</legend>
    for line in all_lines { <label>checkbox(line.id) {line.name}</label> }
  </fieldset>
}
