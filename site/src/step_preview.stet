// What a step would do, and the button that saves it.
import calls { Seen }
import ../../share/clock
import ../../src/runs { Packing }
import ../../src/state { Step }
import ../../src/steps { Preview }
import ./run_forms { LandingNotice }

// This is kept as it was fetched, so that what's saved is what its reader saw.
pub data Previewed { step: Step, preview: Preview, is_fresh: Bool = false }

// For an edit, `revision` is that of the shift that its form was filled in from. Other steps ignore
// it.
pub fn fetch(step: Step, revision: Int?) -> Previewed {
  Previewed { step, preview: await Server.steps.preview(step, revision) }
}

// `previewed` is none while the step's form is being filled in.
pub view StepPreview(edit previewed: Previewed?, action: Str, on.saved) {
  fn save(shown: Previewed) {
    // allow(unchecked-edit): No refresh reaches a preview, since it's fetched once.
    await Server.steps.save(shown.step, Seen.of(shown.preview.stakes)) catch e {
      if e.code != "changed_elsewhere" { fail e }

      // An edit's stakes have its form's revision, so it's refused again if the shift has changed.
      afresh = await fetch(shown.step, shown.preview.stakes.revision)
      @previewed = Previewed { ..afresh, is_fresh: true }
      return
    }

    on.saved()
  }

  if @previewed is some(shown) {
    Preview { at, added, stakes, landings, called_off, put_back, left, left_put_back } =
      shown.preview
    <form class="preview" on.submit={await save(shown)}>
      if shown.is_fresh {
        <p class="alert warning afresh" role="alert">
          "The runs have changed since your preview, so nothing was saved. This is what would happen now."
        </p>
      }
      <p class="muted" tabindex="-1" autofocus>
        "Nothing is saved yet. These are the runs that it would reach."
      </p>
      <p class="counts">
        <span><b>{added}</b>" to add"</span>
        <span><b>{stakes.altered.size}</b>" to alter"</span>
        <span><b>{stakes.removed.size}</b>" to remove"</span>
      </p>
      for change in landings { <LandingNotice change={change}/> }
      <RunList title="To be called off" found={called_off}/>
      <RunList title="To be put back" found={put_back}/>
      <RunList title="Left as they are: packing now" found={left.filter(run => run.span.has(at))}/>
      <RunList
        title="Left as they are: edited alone"
        found={left.filter(run => not run.span.has(at))}
      />
      <RunList title="Left as they are: called off and put back" found={left_put_back}/>
      <footer>
        <button type="button" on.click={@previewed = none}>"Back"</button>
        <button class="primary">{action}</button>
      </footer>
    </form>
  }
}

view RunList(title: Str, found: [Packing]) {
  if not found.is_empty() {
    <div>
      <h3>{title}</h3>
      <ul>
        for i, run in found key i {
          <li>
            <strong>{run.line}</strong>
            " {clock.span_text(run.span)} "
            <span class="muted">{run.fruit}</span>
          </li>
        }
      </ul>
    </div>
  }
}
