// The packing lines.
import ../../src/lines
import ./layout { Shell }

view SystemsScreen() at "/" in Shell {
  live all_lines = await Server.lines.list()

  <h1>"Packing lines"</h1>
  <ul class="list lines">
    for line in @all_lines { <li><strong>{line.name}</strong></li> }
  </ul>
  <form
    class="row"
    on.submit={
      _ = await Server.lines.add(form)
      form.reset()
    }
  >
    <div><input name="name" aria-label="New line" required/></div>
    <button>"Add line"</button>
  </form>
}
