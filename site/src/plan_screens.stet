// The screens that describe a change and edit one.
must only panic explicitly

import editing { Draft }
import router
import text_search
import widgets/combobox { MultiSelect, Option }
import ../../share/clock
import ../../share/plans { Plan }
import ../../src/changes
import ../../src/systems { ListedSystem }
import ./layout { Field, Shell }
import ./parts { Heading }

const unpicked = "What's typed here hasn't been picked. Pick a system from the list, or clear it."

view NewChange() at "/changes/new" in Shell {
  live all_systems = await Server.systems.list()
  var draft = Draft<Plan>.blank()

  <Heading
    title="Plan a change"
    about="Say what it touches and how long it takes, and you'll be offered the gaps that fit."
  />
  <form
    class="card plan-form"
    edits={edit @draft}
    key={1}
    on.submit={
      id = await Server.changes.add(form)
      router.replace("/changes/{id}")
    }
  >
    <PlanFields plan={edit @draft} all_systems={@all_systems}/>
    <footer>
      <button type="button" on.click={router.push("/changes")}>"Cancel"</button>
      <button class="primary">"Find gaps"</button>
    </footer>
  </form>
}

view EditChange(id: Text) at "/changes/{id}/edit" in Shell {
  live change = await Server.changes.one(id)
  live all_systems = await Server.systems.list()
  var draft = Draft.of(@change.plan)

  <Heading
    title="Edit a change"
    about="If it's booked, it still has to fit at that time. While it's flagged, its systems and minutes are fixed."
  />
  <form
    class="card plan-form"
    edits={edit @draft}
    key={id}
    on.submit={
      await Server.changes.update(id, form)
      router.push("/changes/{id}")
    }
  >
    <PlanFields plan={edit @draft} all_systems={@all_systems}/>
    <footer>
      <button type="button" on.click={router.push("/changes/{id}")}>"Cancel"</button>
      <button class="primary">"Save"</button>
    </footer>
  </form>
}

view PlanFields(edit plan: Draft<Plan>, all_systems: [ListedSystem]) {
  var typed = ""
  live options = all_systems.map(system => Option { value: system.id, label: system.details.name })

  // A change that was saved with a system twice shows it once.
  live ids = Set.of(@plan.system_ids.map(id => Text(id.text())))
  live chosen = @ids.keys().map(id => option_for(@options, id))

  // The list is filled an item at a time, since it needn't be valid until the form is sent.
  fn choose(picked: [Option]) {
    @plan.system_ids.clear()
    for option in picked { @plan.system_ids.add().set(option.value) }
  }

  <Field label="What's changing" value={edit @plan.title} required autofocus/>
  <div class="systems-field">
    <label for="systems">"Systems it touches"</label>
    <MultiSelect
      id="systems"
      form-part={edit @plan.system_ids}
      form-problem={if not @typed.is_blank() { unpicked }}
      chosen={@chosen}
      options={@options.filter(option => text_search.contains(option.label, @typed))}
      no_options="No such system is listed."
      on.search={@typed = value}
      on.change={choose(value)}
    />
  </div>
  <div class="fields">
    <Field label="Minutes to install" type="number" value={edit @plan.install_minutes} required/>
    <Field label="Minutes to undo" type="number" value={edit @plan.undo_minutes} required/>
  </div>
  if @plan.install_minutes.value() is some(install) and @plan.undo_minutes.value() is some(undo) {
    <p class="status primary">"It needs a gap of {clock.length_text(install + undo)}."</p>
  }
  <label>
    "How to undo it"
    <textarea
      rows="3"
      value={edit @plan.undo_steps}
      placeholder="Steps that a colleague could follow at three in the morning"
    ></textarea>
  </label>
}

fn option_for(options: [Option], id: Str) -> Option {
  options.first_where(option => option.value == id)
    else Option { value: id, label: "A removed system" }
}
