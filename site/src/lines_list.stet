// The list of packing lines, beside the systems.
import calls
import editing { Draft }
import widgets/dialog
import ../../src/lines { ListedLine }
import ../../src/systems { ListedSystem }
import ./parts { RowTools }

pub view LinesList(all_lines: [ListedLine], all_systems: [ListedSystem], may_edit: Bool) {
  if all_lines.is_empty() { <p class="muted">"No lines have been listed yet."</p> }
  <ul class="list lines">
    for line in all_lines {
      needs =
        all_systems.filter(it => it.details.line_ids.has(line.id)).map(it => Text(it.details.name))
      <LineRow line={line} needs={needs} may_edit={may_edit}/>
    }
  </ul>
  if may_edit {
    <form
      class="row"
      on.submit={
        _ = await Server.lines.add(form)
        form.reset()
      }
    >
      <div><input name="name" aria-label="New line" placeholder="Such as Line 1" required/></div>
      <button>"Add line"</button>
    </form>
  }
}

view LineRow(line: ListedLine, needs: [Text], may_edit: Bool) {
  live decision = calls.deciding_on(line)
  var is_editing = false

  fn remove() {
    if await dialog.confirm("Remove {line.name}?", accept: "Remove", is_destructive: true) {
      await Server.lines.remove(@decision.seen)
    }
  }

  <li tabindex="-1">
    if @is_editing {
      <LineEditor line={line} on.close={@is_editing = false}/>
    } else {
      <div>
        <strong>{line.name}</strong>
        <small>
          if needs.is_empty() { "Relies on no system" } else { {needs.join(", ")} }
        </small>
      </div>
      if may_edit {
        <RowTools
          subject={line.name}
          verb="Rename"
          on.open={@is_editing = true}
          on.remove={await remove()}
        />
      }
    }
  </li>
}

view LineEditor(line: ListedLine, on.close) {
  var draft = Draft.of(line.name)

  <form
    class="row"
    edits={edit @draft}
    key={line.id}
    on.submit={
      await Server.lines.rename(line.id, form)
      on.close()
    }
  >
    <div><input aria-label="Name" value={edit @draft} required autofocus/></div>
    <button class="primary">"Save"</button>
    <button type="button" on.click={on.close()}>"Cancel"</button>
  </form>
}
