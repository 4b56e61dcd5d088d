// Who did what, newest first.
import ../../share/clock
import ../../src/history { ListedEntry }
import ./layout { Shell }
import ./parts { Heading }

view HistoryScreen(before: Text? = none) at "/history" in Shell {
  live page = await Server.history.list(before)

  <Heading title="History" about="Every edit to a line, a system, a run or a change."/>
  if @page.entries.is_empty() { <p class="empty">"Nothing has happened yet."</p> }
  <Entries entries={@page.entries} has_links={true}/>
  <nav class="row">
    if before is not none { <a href="/history">"Newest"</a> }
    if @page.next is some(next) { <a href="/history?before={next}" class="end">"Older"</a> }
  </nav>
}

pub view Entries(entries: [ListedEntry], has_links: Bool = false) {
  <ul class="list history">
    for entry in entries {
      <li>
        <div>
          <p><strong>{entry.who}</strong>" {entry.did}"</p>
          <small>{clock.moment_text(entry.at)}</small>
        </div>
        if has_links and entry.change_id is some(id) {
          <a href="/changes/{id}">"See the change"</a>
        }
      </li>
    }
  </ul>
}
