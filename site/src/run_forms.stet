// The dialogs that add a run and edit one.
import editing { Draft }
import icons { Icon }
import time { Date, TimeOfDay }
import widgets/dialog { Dialog }
import ../../share/clock
import ../../share/spans { Minute, Span }
import ../../src/flags { Landing }
import ../../src/lines { ListedLine }
import ../../src/runs { Days, ListedRun, RunDetails }
import ./layout { Field }

// The hours that a new run or shift is filled in with.
pub const usual_start = TimeOfDay { hour: 6, minute: 0, second: 0, ms: 0 }
pub const usual_end = TimeOfDay { hour: 17, minute: 0, second: 0, ms: 0 }

pub view AddRunButton(all_lines: [ListedLine], now: Minute) {
  var is_adding = false

  <button class="primary" disabled={all_lines.is_empty()} on.click={@is_adding = true}>
    <Icon name={icons.plus}/>"Add run"
  </button>
  if @is_adding {
    <NewRun
      all_lines={all_lines}
      tomorrow={clock.date_of(now + clock.minutes_a_day)}
      on.close={@is_adding = false}
    />
  }
}

view NewRun(all_lines: [ListedLine], tomorrow: Date, on.close) {
  var days: Days? = 1
  var draft = Draft<RunDetails>.blank().preset((edit run) => {
    run.date.set(tomorrow)
    run.starts.set(usual_start)
    run.ends.set(usual_end)
  })

  <Dialog aria-label="Add a packing run" on.close={on.close()}>
    <form
      edits={edit @draft}
      key={1}
      on.submit={
        await Server.runs.add(form)
        on.close()
      }
    >
      <h2>"Add a packing run"</h2>
      <RunFields run={edit @draft} all_lines={all_lines} days={@days else 1} on.cancel={on.close()}>
        <Field label="Days in a row" name="days" type="number" value={edit @days} required/>
      </RunFields>
    </form>
  </Dialog>
}

pub view RunEditor(run: ListedRun, all_lines: [ListedLine], on.close) {
  var draft = Draft.of(run.details)

  <Dialog aria-label="Edit a packing run" on.close={on.close()}>
    <form
      edits={edit @draft}
      key={run.id}
      on.submit={
        await Server.runs.update(run.id, form)
        on.close()
      }
    >
      <h2>"Edit a packing run"</h2>
      <RunFields run={edit @draft} all_lines={all_lines} on.cancel={on.close()}/>
    </form>
  </Dialog>
}

view RunFields(
  edit run: Draft<RunDetails>,
  all_lines: [ListedLine],
  days: Days = 1,
  children: view(),
  on.cancel,
) {
  live span = typed_span(@run)

  <div class="fields">
    <div>
      <label>
        "Packing line"
        <select value={edit @run.line_id} required autofocus>
          <option value="">"Choose a line"</option>
          for line in all_lines { <option value={line.id}>{line.name}</option> }
        </select>
      </label>
    </div>
    <Field label="Fruit or order" value={edit @run.fruit} required/>
  </div>
  <div class="fields">
    <Field label="Date" type="date" value={edit @run.date} required/>children()
  </div>
  <div class="fields">
    <Field label="Starts" type="time" value={edit @run.starts} required/>
    <Field label="Ends" type="time" value={edit @run.ends} required/>
  </div>
  if @span is some(span) {
    <p class="muted">"{clock.span_text(span)} · {clock.length_text(span.minutes())}"</p>
    if @run.line_id.value() is some(line_id) {
      <Landings line_id={line_id} span={span} days={days}/>
    }
  }
  <footer>
    <button type="button" on.click={on.cancel()}>"Cancel"</button>
    <button class="primary">"Save run"</button>
  </footer>
}

// Tells the supervisor which changes the run lands on. It never stops them from saving it.
view Landings(line_id: Str, span: Span, days: Days) {
  live found = Server.flags.landings(
    line_id,
    clock.date_of(span.from),
    clock.time_of(span.from),
    clock.time_of(span.to),
    days,
  )

  for change in @found else [] { <LandingNotice change={change}/> }
}

pub view LandingNotice(change: Landing) {
  <p class="alert landing {if change.is_under_way { "danger" } else { "warning" }}" role="status">
    if change.is_under_way {
      "“{change.title}” is under way, and may take until {clock.time_text(change.held.to)}. Your run comes first, but call {change.owner} now."
    } else {
      "This lands on “{change.title}” ({clock.span_text(change.held)}). Your run comes first, and {change.owner} will have to move it."
    }
  </p>
}

fn typed_span(run: Draft<RunDetails>) -> Span? {
  clock.run_span(try run.date.value(), try run.starts.value(), try run.ends.value())
}
