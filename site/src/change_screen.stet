// One change: where it stands, the gaps that it fits in, and what it involves.
import calls
import widgets/dialog
import ../../share/clock
import ../../src/account
import ../../src/bookings
import ../../src/calendar
import ../../src/changes { ListedChange, SeenChange }
import ../../src/history
import ../../src/work
import ./gap_list { GapList }
import ./history_screen { Entries }
import ./layout { Shell }
import ./parts { Chips, Heading }
import ./status_panel { StatusPanel }

view ChangeScreen(id: Text) at "/changes/{id}" in Shell {
  live me = await Server.account.me()
  live change = await Server.changes.one(id)
  live gaps = await Server.bookings.gaps(id)
  live outlook = await Server.work.outlook(id)
  live now = await Server.calendar.this_minute()
  live entries = await Server.history.of_change(id)
  live decision = calls.deciding_on(SeenChange { id, revision: @change.revision })
  live may_plan = @me.duties.has(:make_changes) and @change.stage.is_waiting()

  fn cancel() {
    if await dialog.confirm(
      "Cancel this change?",
      "It can't be reopened.",
      accept: "Cancel it",
      decline: "Keep it",
      is_destructive: true,
    ) {
      await Server.bookings.cancel(@decision.seen)
    }
  }

  <Heading title={@change.plan.title} about="Looked after by {@change.owner}">
    if @may_plan {
      <div class="row">
        <a class="button" href="/changes/{id}/edit">"Edit"</a>
        <button on.click={await cancel()}>"Cancel change"</button>
      </div>
    }
  </Heading>
  <div class="columns">
    <div class="wide stack change-main">
      if @change.stage is not :unbooked {
        <StatusPanel
          change={@change}
          outlook={@outlook}
          now={@now}
          may_work={@me.duties.has(:make_changes)}
        />
      } else if not @may_plan {
        <p class="empty">"The software team hasn't chosen a time for this yet."</p>
      }
      if @may_plan {
        <GapList
          change={@change}
          gaps={@gaps}
          on.book={await Server.bookings.book(@decision.seen, value)}
        />
      }
    </div>
    <aside class="stack">
      <Facts change={@change}/>
      if not @entries.is_empty() {
        <h2>"History"</h2>
        <Entries entries={@entries}/>
      }
    </aside>
  </div>
}

view Facts(change: ListedChange) {
  live plan = change.plan

  <dl class="card facts">
    <dt>"Time needed"</dt>
    <dd>
      "{clock.length_text(@plan.install_minutes)} to install, {clock.length_text(@plan.undo_minutes)} to undo"
    </dd>
    <dt>"Systems"</dt>
    <dd><Chips names={change.systems}/></dd>
    <dt>"Lines that must be still"</dt>
    <dd>
      if change.lines.is_empty() {
        "No line relies on these systems."
      } else {
        <Chips names={change.lines}/>
      }
    </dd>
    if not @plan.undo_steps.is_blank() {
      <dt>"How to undo it"</dt>
      <dd class="undo-steps">{@plan.undo_steps}</dd>
    }
  </dl>
}
