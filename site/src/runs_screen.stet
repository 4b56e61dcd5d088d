// The packing plan, from today on.
import calls
import fields
import icons { Icon }
import extra/data_table { DataTable, column }
import widgets/dialog
import ../../share/clock
import ../../src/account
import ../../src/calendar
import ../../src/lines
import ../../src/runs { ListedRun }
import ../../src/shifts
import ./layout { Shell }
import ./parts { Heading, RowTools }
import ./run_forms { AddRunButton, RunEditor }
import ./shift_cards { ShiftCards }
import ./step_forms { CallOffOrPutBack, Direction, NewShift }

// What the table sorts and searches by.
data RunRow { id: Text, when: Text, length: Int, line: Text, fruit: Text }
RunRow is fields.Fields

fn RunRow.new(run: ListedRun) -> RunRow {
  RunRow {
    id: run.id,
    when: clock.sort_key(run.span.from),
    length: run.span.minutes(),
    line: run.line,
    fruit: run.details.fruit,
  }
}

view RunsScreen() at "/runs" in Shell {
  live me = await Server.account.me()
  live now = await Server.calendar.this_minute()
  live all_lines = await Server.lines.list()
  live all_runs = await Server.runs.list()
  live all_shifts = await Server.shifts.list()
  live by_id = Map.of(@all_runs, run => (run.id, run))
  live may_edit = @me.duties.has(:plan_runs)
  live columns = [
    column("when", "When", searchable: false),
    column("line", "Line", filter: true),
    column("fruit", "Packing"),
    column("length", "Length", searchable: false),
    data_table.actions_column("Actions", width: 96),
  ]
  live table =
    data_table.table(@all_runs.map(RunRow.new), row => row.id, @columns, default_sort: "when")
  var editing_id = ""
  var is_adding_shift = false
  var direction: Direction? = none

  <Heading
    title="Packing runs"
    about="Enter runs as soon as you know of them. Changes have to fit around them."
  >
    if @may_edit {
      <div class="row">
        <button disabled={@all_lines.is_empty()} on.click={@direction = :call_off}>
          <Icon name={icons.cloud_rain}/>"Call off packing"
        </button>
        <button disabled={@all_lines.is_empty()} on.click={@direction = :put_back}>
          <Icon name={icons.sun}/>"Put back packing"
        </button>
        <button disabled={@all_lines.is_empty()} on.click={@is_adding_shift = true}>
          <Icon name={icons.repeat}/>"Add shift"
        </button>
        <AddRunButton all_lines={@all_lines} now={@now}/>
      </div>
    }
  </Heading>
  if @all_lines.is_empty() {
    <p class="alert">"The software team has to list the packing lines first."</p>
  }
  <ShiftCards all_shifts={@all_shifts} all_lines={@all_lines} now={@now} may_edit={@may_edit}/>
  if not @all_shifts.is_empty() { <h2>"Runs"</h2> }
  <DataTable table={@table} label="Packing runs" empty="No runs are planned.">
    view cell(row, field) {
      run = @by_id.get(row.id) else return
      match field {
        "when" => {
          <span class="when">{clock.span_text(run.span)}</span>
          if run.span.has(@now) { " " <span class="badge warning">"Packing now"</span> }
          if run.span.to <= @now { " " <span class="badge">"Over"</span> }
        }
        "fruit" => {
          {row.fruit}
          if run.source is :shift(_) { <span class="badge source">"Shift"</span> }
          if run.source is :edited(_) { <span class="badge source">"Shift, edited alone"</span> }
        }
        "length" => <span class="length">{clock.length_text(row.length)}</span>
        "actions" => if @may_edit { <RunTools run={run} on.open={@editing_id = run.id}/> }
        else => "{@table.cell_text(row, field)}"
      }
    }
  </DataTable>
  if @by_id.get(@editing_id) is some(run) {
    <RunEditor run={run} all_lines={@all_lines} on.close={@editing_id = ""}/>
  }
  if @direction is some(direction) {
    <CallOffOrPutBack
      direction={direction}
      all_lines={@all_lines}
      now={@now}
      on.close={@direction = none}
    />
  }
  if @is_adding_shift {
    <NewShift all_lines={@all_lines} now={@now} on.close={@is_adding_shift = false}/>
  }
}

view RunTools(run: ListedRun, on.open) {
  live decision = calls.deciding_on(run)

  fn remove() {
    detail =
      "{run.line} won't be packing on {clock.span_text(run.span)}, so changes may be booked then."
    if await dialog.confirm("Remove this run?", detail, accept: "Remove", is_destructive: true) {
      await Server.runs.remove(@decision.seen)
    }
  }

  <RowTools
    subject="{run.line} on {clock.moment_text(run.span.from)}"
    on.open={on.open()}
    on.remove={await remove()}
  />
}
