// Draws a week as a strip for each day, with a lane for each line and for each change.
import icons { Icon }
import widgets/menus { Popover }
import ../../share/clock { day_text, hours_text, length_text, moment_text, span_text }
import ../../share/plans
import ../../share/spans { Minute, Span }
import ../../src/calendar { Lane, Quiet, Week }
import ../../src/changes { ListedChange }
import ./parts { tone }

// A shorter quiet stretch has no room for its length.
const least_labelled_minutes = 100

pub view Legend() {
  <ul class="legend">
    <li><i class="packing"></i>"Packing"</li>
    <li><i class="quiet"></i>"Quiet"</li>
    <li><i class="install"></i>"Install"</li>
    <li><i class="undo"></i>"Time to undo"</li>
  </ul>
}

pub view Timeline(week: Week, now: Minute) {
  <div class="timeline">
    <div class="hours" aria-hidden="true">
      for hour in 0..24 by 3 {
        <span>{hour.zero_pad(2)}<span class="wide-only">":00"</span></span>
      }
    </div>
    for offset in 0..7 {
      <Day
        day={clock.days_later(clock.days_from(week.span.from, 1), offset)}
        week={week}
        now={now}
      />
    }
  </div>
}

view Day(day: Span, week: Week, now: Minute) {
  <div class="day" class.today={day.has(now)} role="group" aria-label={day_text(day.from)}>
    <h3>
      {day_text(day.from)} if day.has(now) { <small>"today"</small> }
    </h3>
    <div class="lanes">
      <Backdrop day={day} quiet={week.quiet} now={now}/>
      for lane in week.lanes key lane.line { <LineLane day={day} lane={lane}/> }
      for change in week.changes { <ChangeLane day={day} change={change} now={now}/> }
    </div>
  </div>
}

view Backdrop(day: Span, quiet: [Quiet], now: Minute) {
  <div class="backdrop">
    for gap in quiet key gap.span.to {
      part = gap.span.within(day) else continue
      <Bar class="bar quiet" day={day} span={part}>
        <Reveal in_full={quiet_text(gap)}>
          if part.minutes() >= least_labelled_minutes {
            <span
              class.from-earlier={gap.span.from < day.from}
              class.goes-on={gap.span.to > day.to}
            >
              if gap.has_end { {length_text(gap.span.minutes())} } else { "Open-ended" }
            </span>
          }
        </Reveal>
      </Bar>
    }
    if day.has(now) {
      <span class="now" style.left="{day.percent(now - day.from)}%"></span>
    }
  </div>
}

fn quiet_text(gap: Quiet) -> Text {
  if not gap.has_end {
    return "Quiet from {moment_text(gap.span.from)}, with no later run entered"
  }

  "Quiet for {length_text(gap.span.minutes())}: {span_text(gap.span)}"
}

// Fills a bar, which may be too short for its times. A finger gets no tooltip, so a press shows
// them too.
view Reveal(in_full: Str, children: view()) {
  <Popover
    class="plain"
    aria-label={in_full}
    data-tip={in_full}
    popup_label="Times"
    popup_class="times"
  >
    view label() { children() }
    {in_full}
  </Popover>
}

view LineLane(day: Span, lane: Lane) {
  live todays_runs = lane.runs.filter(run => run.span.overlaps(day))

  if @todays_runs.is_empty() { return }
  <div class="lane">
    <span class="lane-name">{lane.line}</span>
    <div class="track">
      for run in @todays_runs key run.span.from {
        <Bar class="bar packing" day={day} span={run.span}>
          <Reveal in_full="{run.fruit} on {run.line}: {span_text(run.span)}">
            <b>{run.fruit}</b><span>" {hours_text(run.span)}"</span>
          </Reveal>
        </Bar>
      }
    </div>
  </div>
}

view ChangeLane(day: Span, change: ListedChange, now: Minute) {
  span = change.span else return
  part = span.within(day) else return

  <a
    class="lane change is-{tone(change)}"
    href="/changes/{change.id}"
    data-tip="{change.plan.title}: {span_text(span)}"
  >
    <span class="lane-name">
      if not change.clashes.is_empty() { <Icon name={icons.flag}/> }
      {change.status.label}
    </span>
    <div class="track">
      <Bar class="bar undo" day={day} span={span}/>
      if plans.install_time(change.plan, change.stage, now) is some(installing) {
        <Bar class="bar install" day={day} span={installing}/>
      }
      <Caption day={day} beside={part}><b>{change.plan.title}</b>" {hours_text(span)}"</Caption>
    </div>
  </a>
}

// A change's bar is too short for its title, which goes on whichever side has more room.
view Caption(day: Span, beside: Span, children: view()) {
  if day.to - beside.to >= beside.from - day.from {
    <span class="caption" style.left="{day.percent(beside.to - day.from)}%">children()</span>
  } else {
    <span class="caption before" style.right="{day.percent(day.to - beside.from)}%">
      children()
    </span>
  }
}

// Draws the part of `span` that's on this day.
view Bar(day: Span, span: Span, children: view(), ...span) {
  part = span.within(day) else return

  <span
    style.left="{day.percent(part.from - day.from)}%"
    style.width="{day.percent(part.minutes())}%"
    ...
  >
    children()
  </span>
}
