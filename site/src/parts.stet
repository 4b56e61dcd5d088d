// Small views that several screens use.
import icons { Icon }
import ../../src/changes { ListedChange }

pub view Heading(title: Str, about: Str, children: view()) {
  <title>"{title} · Quiet Hours"</title>
  <header><hgroup><h1>{title}</h1><p>{about}</p></hgroup>children()</header>
}

pub view Chips(names: [Text]) {
  <span class="chips">
    for i, name in names key i { <span class="badge">{name}</span> }
  </span>
}

// The buttons to edit and remove a row. `subject` tells a screen reader which row that is.
pub view RowTools(subject: Str, verb: Str = "Edit", on.open, on.remove) {
  <span class="tools">
    <EditButton subject={subject} verb={verb} on.open={on.open()}/>
    <button
      class="ghost icon small"
      aria-label="Remove {subject}"
      data-tip="Remove"
      on.click={await on.remove()}
    >
      <Icon name={icons.trash_2}/>
    </button>
  </span>
}

pub view EditButton(subject: Str, verb: Str = "Edit", on.open) {
  <button
    class="ghost icon small"
    aria-label="{verb} {subject}"
    data-tip={verb}
    on.click={on.open()}
  >
    <Icon name={icons.pencil}/>
  </button>
}

pub view StatusBadge(change: ListedChange) {
  <span class="badge change-status {tone(change)}">
    {change.status.label}
    if change.stage.is_under_way() and not change.clashes.is_empty() { ", flagged" }
  </span>
}

pub fn tone(change: ListedChange) -> Literal {
  if not change.clashes.is_empty() { return "danger" }
  match change.status {
    :booked | :installing => "active"
    :missed | :undoing | :undone => "warning"
    :installed => "success"
    else => "neutral"
  }
}
