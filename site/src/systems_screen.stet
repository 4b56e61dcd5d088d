// The systems, and the lines that rely on each.
import calls
import editing { Draft }
import icons { Icon }
import widgets/dialog { Dialog }
import ../../src/account
import ../../src/lines { ListedLine }
import ../../src/systems { ListedSystem, SystemDetails }
import ./layout { Field, Shell }
import ./lines_list { LinesList }
import ./parts { Chips, Heading, RowTools }

view SystemsScreen() at "/systems" in Shell {
  live me = await Server.account.me()
  live all_lines = await Server.lines.list()
  live all_systems = await Server.systems.list()
  live may_edit = @me.duties.has(:list_systems)
  var is_adding = false

  <Heading
    title="Systems and lines"
    about="A system can only be changed while every line that relies on it is still."
  >
    if @may_edit {
      <button class="primary" on.click={@is_adding = true}>
        <Icon name={icons.plus}/>"Add system"
      </button>
    }
  </Heading>
  <div class="columns">
    <section class="wide">
      <h2>"Systems"</h2>
      if @all_systems.is_empty() {
        <p class="empty">
          "No systems yet. List the lines first, and then the software that they need, such as label printing."
        </p>
      }
      <div class="cards">
        for system in @all_systems {
          <SystemCard system={system} all_lines={@all_lines} may_edit={@may_edit}/>
        }
      </div>
    </section>
    <section>
      <h2>"Packing lines"</h2>
      <LinesList all_lines={@all_lines} all_systems={@all_systems} may_edit={@may_edit}/>
    </section>
  </div>
  if @is_adding {
    <NewSystem all_lines={@all_lines} on.close={@is_adding = false}/>
  }
}

view SystemCard(system: ListedSystem, all_lines: [ListedLine], may_edit: Bool) {
  live details = system.details
  live reliant =
    all_lines.filter(line => @details.line_ids.has(line.id)).map(line => Text(line.name))
  live decision = calls.deciding_on(system)
  var is_editing = false

  fn remove() {
    if await dialog.confirm("Remove {@details.name}?", accept: "Remove", is_destructive: true) {
      await Server.systems.remove(@decision.seen)
    }
  }

  <article class="card stack">
    <div class="row">
      <h3>{@details.name}</h3>
      if may_edit {
        <RowTools subject={@details.name} on.open={@is_editing = true} on.remove={await remove()}/>
      }
    </div>
    if not @details.purpose.is_blank() { <p class="muted">{@details.purpose}</p> }
    if @reliant.is_empty() {
      <p class="status warning">"No line relies on it, so no run holds up its changes."</p>
    } else {
      <Chips names={@reliant}/>
    }
  </article>
  if @is_editing {
    <SystemEditor system={system} all_lines={all_lines} on.close={@is_editing = false}/>
  }
}

view NewSystem(all_lines: [ListedLine], on.close) {
  var draft = Draft<SystemDetails>.blank()

  <Dialog aria-label="Add a system" on.close={on.close()}>
    <form
      edits={edit @draft}
      key={1}
      on.submit={
        _ = await Server.systems.add(form)
        on.close()
      }
    >
      <h2>"Add a system"</h2>
      <SystemFields system={edit @draft} all_lines={all_lines} on.cancel={on.close()}/>
    </form>
  </Dialog>
}

view SystemEditor(system: ListedSystem, all_lines: [ListedLine], on.close) {
  var draft = Draft.of(system.details)

  <Dialog aria-label="Edit a system" on.close={on.close()}>
    <form
      edits={edit @draft}
      key={system.id}
      on.submit={
        await Server.systems.update(system.id, form)
        on.close()
      }
    >
      <h2>"Edit a system"</h2>
      <SystemFields system={edit @draft} all_lines={all_lines} on.cancel={on.close()}/>
    </form>
  </Dialog>
}

view SystemFields(edit system: Draft<SystemDetails>, all_lines: [ListedLine], on.cancel) {
  <Field label="Name" value={edit @system.name} required autofocus/>
  <label>"What it does" <textarea rows="2" value={edit @system.purpose}></textarea></label>
  <fieldset>
    <legend>"Lines that can't pack without it"</legend>
    if all_lines.is_empty() { <p class="muted">"No lines have been listed yet."</p> }
    for line in all_lines {
      <label>
        <input type="checkbox" value={line.id} checked={edit @system.line_ids}/>{line.name}
      </label>
    }
  </fieldset>
  <footer>
    <button type="button" on.click={on.cancel()}>"Cancel"</button>
    <button class="primary">"Save"</button>
  </footer>
}
