// The list of changes.
import fields
import icons { Icon }
import extra/data_table { DataTable, column }
import widgets/tabs
import ../../share/clock
import ../../src/account
import ../../src/changes { ListedChange }
import ./layout { Shell }
import ./parts { Chips, Heading, StatusBadge }

table Shelf | label: Str {
  open      | "Open"
  ended     | "Recently ended"
}

view ChangesScreen(edit show: Shelf = :open) at "/changes" in Shell {
  live me = await Server.account.me()
  live open = await Server.changes.open()
  live ended = await Server.changes.ended()

  <Heading title="Changes" about="What the software team plans to change, and when.">
    if @me.duties.has(:make_changes) { <NewChangeLink/> }
  </Heading>
  <tabs.Tabs
    id="shelves"
    aria-label="Which changes"
    items={Shelf.all}
    selected={@show}
    on.select={@show = value}
  >
    view label(shelf) { {shelf.label} }
  </tabs.Tabs>
  <tabs.Panel id="shelves">
    match @show {
      :open => <ChangeTable listed={@open} empty="No changes are planned."/>
      :ended => <ChangeTable listed={@ended} empty="No change has ended yet."/>
    }
  </tabs.Panel>
}

pub view NewChangeLink() {
  <a class="button primary" href="/changes/new"><Icon name={icons.plus}/>"Plan a change"</a>
}

// What the table sorts and searches by.
data ChangeRow { id: Text, title: Text, status: Text, when: Text?, systems: Text, owner: Text }
ChangeRow is fields.Fields

fn ChangeRow.new(change: ListedChange) -> ChangeRow {
  ChangeRow {
    id: change.id,
    title: change.plan.title,
    status: change.status.label,
    when: change.span.map(span => clock.sort_key(span.from)),
    systems: change.systems.join(", "),
    owner: change.owner,
  }
}

view ChangeTable(listed: [ListedChange], empty: Str) {
  live columns = [
    column("title", "Change"),
    column("status", "Status", filter: true),
    column("when", "When", searchable: false),
    column("systems", "Systems"),
    column("owner", "Developer", filter: true),
  ]
  live table = data_table.table(listed.map(ChangeRow.new), row => row.id, @columns)

  <DataTable table={@table} label="Changes" empty={empty}>
    view cell(row, field) {
      change = listed.first_where(it => it.id == row.id) else return
      match field {
        "title" => <a class="row-link" href="/changes/{row.id}">{row.title}</a>
        "status" => <StatusBadge change={change}/>
        "when" => <span class="when">{change.span.map(clock.span_text) else "–"}</span>
        "systems" => <Chips names={change.systems}/>
        else => "{@table.cell_text(row, field)}"
      }
    }
  </DataTable>
}
