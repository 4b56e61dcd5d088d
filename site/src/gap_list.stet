// The gaps that a change fits in, and the dialog that books one.
import time { Date, TimeOfDay }
import widgets/dialog { Dialog }
import ../../share/clock { length_text, span_text, time_text }
import ../../share/plans { Plan }
import ../../share/spans { Minute, Span }
import ../../src/bookings { Gap }
import ../../src/changes { ListedChange }
import ./layout { Field }

const first_few = 5

pub view GapList(change: ListedChange, gaps: [Gap], on.book: Minute) {
  var chosen: Span? = none
  var shows_all = false

  <section class="stack">
    <hgroup>
      <h2>
        if change.stage is :unbooked { "Choose a gap" } else { "Move it to another time" }
      </h2>
      <p>"Gaps of {length_text(change.plan.minutes())} or more in the next two weeks"</p>
    </hgroup>
    if gaps.is_empty() {
      <p class="empty">
        "No gap is long enough. Try splitting the change, so that each part is shorter or touches fewer systems."
      </p>
    }
    <ul class="list gaps">
      for i, gap in gaps key gap.span.from {
        if i < first_few or @shows_all {
          <GapRow gap={gap} plan={change.plan} on.choose={@chosen = gap.span}/>
        }
      }
    </ul>
    if gaps.size > first_few and not @shows_all {
      <button on.click={@shows_all = true}>"Show all {gaps.size} gaps"</button>
    }
  </section>
  if @chosen is some(gap) {
    <BookingDialog
      gap={gap}
      plan={change.plan}
      on.close={@chosen = none}
      on.book={
        await on.book(value)
        if @chosen == gap { @chosen = none }
      }
    />
  }
}

view GapRow(gap: Gap, plan: Plan, on.choose) {
  <li>
    <div>
      <strong>{span_text(gap.span)}</strong>
      <FitBar gap={gap.span} plan={plan} start={gap.span.from}/>
      <small>
        {spare_text(gap.span.minutes() - plan.minutes())}
        if gap.is_unplanned {
          <span class="warning">" · Not every line is planned this far"</span>
        }
      </small>
    </div>
    <button aria-label="Book {clock.moment_text(gap.span.from)}" on.click={on.choose()}>
      "Book"
    </button>
  </li>
}

fn spare_text(minutes: Int) -> Text {
  if minutes == 0 { "No time to spare" } else { "{length_text(minutes)} to spare" }
}

// Draws the whole gap, with the parts of it that installing and undoing would take.
view FitBar(gap: Span, plan: Plan, start: Minute) {
  <span class="fit" aria-hidden="true">
    <span
      class="install"
      style.margin-inline-start="{gap.percent(start - gap.from)}%"
      style.width="{gap.percent(plan.install_minutes)}%"
    ></span>
    <span class="undo" style.width="{gap.percent(plan.undo_minutes)}%"></span>
  </span>
}

view BookingDialog(gap: Span, plan: Plan, on.book: Minute, on.close) {
  var date: Date? = clock.date_of(gap.from)
  var starts: TimeOfDay? = clock.time_of(gap.from)
  live slot = slot_in(gap, plan, @date, @starts)

  <Dialog aria-label="Book this gap" on.close={on.close()}>
    <form on.submit={if @slot is some(slot) { await on.book(slot.from) }}>
      <hgroup><h2>"Book this gap"</h2><p>{span_text(gap)}</p></hgroup>
      <div class="fields">
        <Field label="Date" type="date" value={edit @date} required/>
        <Field label="Start at" type="time" value={edit @starts} required/>
      </div>
      if @slot is some(slot) {
        <FitBar gap={gap} plan={plan} start={slot.from}/>
        <ul class="legend">
          <li>
            <i class="install"></i>"Installed by {time_text(slot.from + plan.install_minutes)}"
          </li>
          <li><i class="undo"></i>"Undone by {time_text(slot.to)} if need be"</li>
          <li><i class="quiet"></i>{spare_text(gap.to - slot.to)}</li>
        </ul>
      } else {
        <p class="alert warning">
          "To leave time to undo it, start between {clock.moment_text(gap.from)} and {clock.moment_text(gap.to - plan.minutes())}."
        </p>
      }
      <footer>
        <button type="button" on.click={on.close()}>"Cancel"</button>
        <button class="primary" disabled={@slot is none}>"Book it"</button>
      </footer>
    </form>
  </Dialog>
}

// Returns none unless what's typed is a start that fits in the gap.
fn slot_in(gap: Span, plan: Plan, date: Date?, starts: TimeOfDay?) -> Span? {
  slot = plan.slot(clock.at(try date, try starts))
  if gap.covers(slot) { slot } else { none }
}
