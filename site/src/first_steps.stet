// What the calendar shows until a line has been listed.
import icons { Icon }
import ../../src/account { Me }
import ../../src/runs
import ../../src/sample

// This is outside the view, which goes as soon as the first call is saved.
action load_sample() {
  skip if running

  rush_order = await Server.sample.load()
  await Server.runs.add(rush_order, 1)
}

pub view FirstSteps(me: Me) {
  <div class="cards">
    <div class="card stack">
      <Icon name={icons.network}/>
      <h2>"1. List lines and systems"</h2>
      <p class="muted">"The software team says which packing lines rely on each system."</p>
      if me.duties.has(:list_systems) { <a href="/systems">"List them now"</a> }
    </div>
    <div class="card stack">
      <Icon name={icons.package}/>
      <h2>"2. Enter packing runs"</h2>
      <p class="muted">"Line supervisors say when each line will be packing."</p>
      if me.duties.has(:manage) { <a href="/people">"Invite your people"</a> }
    </div>
    <div class="card stack">
      <Icon name={icons.wrench}/>
      <h2>"3. Book changes"</h2>
      <p class="muted">"Developers choose from the gaps that leave time to undo a mistake."</p>
    </div>
  </div>
  if me.duties.has(:manage) {
    <div class="row">
      <button on.click={load_sample()}>"Load a sample packhouse"</button>
      <small class="muted">"For a trial only, since it can't be unloaded."</small>
    </div>
  }
}
