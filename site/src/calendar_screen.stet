// The first screen: what needs attention, and a week of runs, changes and quiet hours.
import icons { Icon }
import time { Date }
import ../../share/clock { day_text, span_text }
import ../../src/account
import ../../src/calendar
import ../../src/changes { ListedChange }
import ../../src/lines
import ../../src/systems
import ./changes_screen { NewChangeLink }
import ./first_steps { FirstSteps }
import ./layout { Shell }
import ./parts { Heading, StatusBadge, tone }
import ./run_forms { AddRunButton }
import ./timeline { Legend, Timeline }

view CalendarScreen(edit from: Date? = none, edit system: Text = "") at "/" in Shell {
  live me = await Server.account.me()
  live now = await Server.calendar.this_minute()
  live week = await Server.calendar.week(@from, @system)
  live open = await Server.changes.open()
  live all_lines = await Server.lines.list()
  live all_systems = await Server.systems.list()

  fn move(days: Int) { @from = (@from else clock.date_of(@now)).plus_days(days) }

  <Heading title="Calendar" about="It's {clock.moment_text(@now)} in the packhouse.">
    if @me.duties.has(:make_changes) { <NewChangeLink/> }
    if @me.duties.has(:plan_runs) { <AddRunButton all_lines={@all_lines} now={@now}/> }
  </Heading>
  if @all_lines.is_empty() and @open.is_empty() {
    <FirstSteps me={@me}/>
    return
  }
  <Attention pressing={@open.filter(change => change.status is not :booked | :unbooked)}/>
  <div class="row toolbar">
    <div class="row">
      <button class="icon" aria-label="Earlier week" on.click={move(-7)}>
        <Icon name={icons.chevron_left}/>
      </button>
      <button class="icon" aria-label="Later week" on.click={move(7)}>
        <Icon name={icons.chevron_right}/>
      </button>
      <h2>"{day_text(@week.span.from)} – {day_text(@week.span.to - 1)}"</h2>
      if @from is not none {
        <button class="ghost" on.click={@from = none}>"Today"</button>
      }
    </div>
    <Legend/>
    <select aria-label="Quiet hours for" value={edit @system}>
      <option value="">"All systems"</option>
      for listed in @all_systems { <option value={listed.id}>{listed.details.name}</option> }
    </select>
  </div>
  <Timeline week={@week} now={@now}/>
}

view Attention(pressing: [ListedChange]) {
  if pressing.is_empty() { return }
  <div class="stack attention">
    for change in pressing {
      <a class="card row standing is-{tone(change)}" href="/changes/{change.id}">
        <StatusBadge change={change}/>
        <strong>{change.plan.title}</strong>
        <span class="muted">{concern(change)}</span>
        <Icon name={icons.arrow_right} class="end wide-only"/>
      </a>
    }
  </div>
}

fn concern(change: ListedChange) -> Text {
  if change.clashes.first() is some(run) {
    return "{run.line} is packing on {span_text(run.span)}."
  }

  if change.status is :missed { return "It wasn't started, and needs another gap." }
  "{change.owner} is working on {change.systems.join(", ")}."
}
