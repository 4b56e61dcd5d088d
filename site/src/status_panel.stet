// Where a change stands, and the buttons that move it on.
import calls
import icons { Icon }
import widgets/dialog
import ../../share/clock { length_text, moment_text, span_text, time_text }
import ../../share/spans { Minute }
import ../../src/bookings
import ../../src/changes { ListedChange, SeenChange }
import ../../src/runs { Packing }
import ../../src/work { Outlook }
import ./parts { StatusBadge, tone }
import ./server_clock

pub view StatusPanel(change: ListedChange, outlook: Outlook, now: Minute, may_work: Bool) {
  <div class="card stack standing is-{tone(change)}">
    <div class="row">
      <h2>{change.span.map(span_text) else "It won't go ahead"}</h2>
      <StatusBadge change={change}/>
    </div>
    for i, run in change.clashes key i {
      <p class="alert danger clash">
        "{run.line} is packing on {span_text(run.span)} ({run.fruit})."
      </p>
    }
    match change.stage {
      :booked(_) if change.status is :flagged => <p>
        "Packing comes first, so this can't be started. It needs another gap."
      </p>
      :booked(_) => <p>
        {outlook.start_obstacle else "The lines are still, and it can be started now."}
      </p>
      :installing(start) => <Deadlines
        change={change}
        start={start}
        next_run={outlook.next_run}
        now={now}
      />
      :undoing(_, since) => <p>
        "It should be undone by {time_text(since + change.plan.undo_minutes)}."
      </p>
      :installed(took) => <p>"It took {length_text(took.minutes())} to install."</p>
      :undone(took) => <p>"It took {length_text(took.minutes())} to try it and undo it."</p>
      else => {}
    }
    if may_work and change.stage.ended_at() is none {
      <ChangeButtons change={change} may_start={outlook.start_obstacle is none}/>
    }
  </div>
}

view Deadlines(change: ListedChange, start: Minute, next_run: Packing?, now: Minute) {
  live time = server_clock.running_from(now)

  <dl class="stats">
    <div>
      <dt>"Installed by"</dt>
      <Deadline due={start + change.plan.install_minutes} now={@time.minute}/>
    </div>
    if next_run is some(run) {
      <div>
        <dt>"Last moment to begin undoing"</dt>
        <Deadline due={run.span.from - change.plan.undo_minutes} now={@time.minute}/>
      </div>
      <div><dt>"{run.line} starts"</dt><Deadline due={run.span.from} now={@time.minute}/></div>
    }
  </dl>
  if @time.is_out_of_touch {
    <p class="alert warning out-of-touch" role="alert">
      "This page has lost touch with the server, so the runs may have changed."
    </p>
  }
  if @time.minutes_in_doubt > 0 {
    <p class="alert danger" role="alert">
      "This device's clock has jumped by {length_text(@time.minutes_in_doubt)}. If it was asleep, you have that much less time."
    </p>
  }
}

view Deadline(due: Minute, now: Minute) {
  <dd>{time_text(due)}</dd>
  if due > now {
    <dd>"In {length_text(due - now)}"</dd>
  } else {
    <dd class="danger">
      if due == now { "Now" } else { "{length_text(now - due)} ago" }
    </dd>
  }
}

view ChangeButtons(change: ListedChange, may_start: Bool) {
  live decision = calls.deciding_on(SeenChange { id: change.id, revision: change.revision })

  fn mark_installed() {
    if await dialog.confirm(
      "Is it installed and working?",
      "This gives up the time that's held for undoing it.",
      accept: "It's working",
    ) {
      await Server.work.finish(@decision.seen)
    }
  }

  <div class="row">
    match change.stage {
      :booked(_) => {
        <button
          class="primary"
          disabled={not may_start}
          on.click={await Server.work.start(@decision.seen)}
        >
          <Icon name={icons.play}/>"Mark started"
        </button>
        <button on.click={await Server.bookings.give_up(@decision.seen)}>"Give up booking"</button>
      }
      :installing(_) => {
        <button class="primary" on.click={await mark_installed()}>
          <Icon name={icons.circle_check}/>"Mark installed"
        </button>
        <button on.click={await Server.work.begin_undoing(@decision.seen)}>
          <Icon name={icons.undo_2}/>"Begin undoing"
        </button>
      }
      else => <button class="primary" on.click={await Server.work.finish(@decision.seen)}>
        "Mark undone"
      </button>
    }
  </div>
}
