// The dialog that every step has: its form, and then what it would do, with the button that saves
// it.
import calls { Seen }
import widgets/dialog { Dialog }
import ../../share/clock
import ../../src/runs { Packing }
import ../../src/state { Step }
import ../../src/steps { Preview }
import ./run_forms { LandingNotice }

// This is kept as it was fetched, so that what's saved is what its reader saw.
pub data Previewed { step: Step, preview: Preview, is_fresh: Bool }

// Holds a dialog's preview. There's none while its form is being filled in.
pub helper step_previewer() {
  var previewed: Previewed? = none
  pub live shown = @previewed

  // For an edit, `revision` is that of the shift that its form was filled in from. Other steps
  // ignore it.
  pub fn show(step: Step, revision: Int? = none, is_fresh: Bool = false) {
    preview = await Server.steps.preview(step, revision)
    @previewed = Previewed { step, preview, is_fresh }
  }

  pub fn go_back() { @previewed = none }
}

// `children` has the form's fields, and the tag's other attributes go to the form. That's hidden
// behind the preview, and not removed, so that Back finds it as it was. `notice` is drawn with
// whichever of the two is showing.
pub view StepDialog(
  label: Str,
  heading: Str? = none,
  action: Str,
  previewer: step_previewer,
  children: view(),
  notice: view(),
  on.close,
  ...form,
) {
  live has_preview = previewer.shown is not none

  <Dialog aria-label={label} on.close={on.close()}>
    <h2>{heading else label}</h2>
    if @has_preview { notice() }
    <form hidden={@has_preview} ...>
      children()
      if not @has_preview { notice() }
      <footer>
        <button type="button" on.click={on.close()}>"Cancel"</button>
        <button class="primary">"Preview"</button>
      </footer>
    </form>
    <StepPreview previewer={previewer} action={action} on.saved={on.close()}/>
  </Dialog>
}

view StepPreview(previewer: step_previewer, action: Str, on.saved) {
  fn save(shown: Previewed) {
    stakes = shown.preview.stakes

    // allow(unchecked-edit): No refresh reaches a preview, since it's fetched once.
    await Server.steps.save(shown.step, Seen.of(stakes)) catch e {
      if e.code != "changed_elsewhere" { fail e }

      // An edit's stakes have its form's revision, so it's refused again if the shift has changed.
      await previewer.show(shown.step, revision: stakes.revision, is_fresh: true)
      return
    }

    on.saved()
  }

  if previewer.shown is some(shown) {
    Preview { at, added, stakes, landings, called_off, put_back, left, left_put_back } =
      shown.preview
    <form class="preview" on.submit={await save(shown)}>
      if shown.is_fresh {
        <p class="alert warning afresh" role="alert">
          "The runs have changed since your preview, so nothing was saved. This is what would happen now."
        </p>
      }
      <p class="muted" tabindex="-1" autofocus>
        "Nothing is saved yet. These are the runs that it would reach."
      </p>
      <p class="counts">
        <span><b>{added}</b>" to add"</span>
        <span><b>{stakes.altered.size}</b>" to alter"</span>
        <span><b>{stakes.removed.size}</b>" to remove"</span>
      </p>
      for change in landings { <LandingNotice change={change}/> }
      <RunList title="To be called off" found={called_off}/>
      <RunList title="To be put back" found={put_back}/>
      <RunList title="Left as they are: packing now" found={left.filter(run => run.span.has(at))}/>
      <RunList
        title="Left as they are: edited alone"
        found={left.filter(run => not run.span.has(at))}
      />
      <RunList title="Left as they are: called off and put back" found={left_put_back}/>
      <footer>
        <button type="button" on.click={previewer.go_back()}>"Back"</button>
        <button class="primary">{action}</button>
      </footer>
    </form>
  }
}

view RunList(title: Str, found: [Packing]) {
  if not found.is_empty() {
    <div>
      <h3>{title}</h3>
      <ul>
        for i, run in found key i {
          <li>
            <strong>{run.line}</strong>
            " {clock.span_text(run.span)} "
            <span class="muted">{run.fruit}</span>
          </li>
        }
      </ul>
    </div>
  }
}
