// The families that are waiting for their turn.
import icons { Icon }
import locale
import extra/data_table { DataTable, column }
import ../../src/waiting_list { ListedFamily }
import ./badges { EarliestDay, GradeBadge }
import ./family_fields { PrivateSearch }
import ./layout { Shell }
import ./waiting_forms { JoinDialog }

view WaitingListScreen(edit bookable: Bool = false) at "/waiting-list" in Shell {
  live everyone = await Server.waiting_list.all()
  live with_days = @everyone.filter(it => it.earliest is not none)
  var is_adding = false

  <title>"Waiting list"</title>
  <header>
    <hgroup>
      <h1>"Waiting list"</h1>
      <p>"The longest waiting comes first. An earliest day isn't a promise until it's booked."</p>
    </hgroup>
    <button class="primary" on.click={@is_adding = true}>
      <Icon name={icons.plus}/>
      "Add a family"
    </button>
  </header>
  <FamilyTable
    rows={if @bookable { @with_days } else { @everyone }}
    empty={
      if @everyone.is_empty() { "No family is waiting." } else { "No family can be booked now." }
    }
  >
    <label>
      <input type="checkbox" checked={edit @bookable}/>
      "Can be booked now ({@with_days.size})"
    </label>
  </FamilyTable>
  if @is_adding { <JoinDialog on.close={@is_adding = false}/> }
}

// `children` goes beside the search box.
view FamilyTable(rows: List<ListedFamily>, empty: Str, children: view()) {
  live columns = [
    column("place", "Place", searchable: false),
    column("family", "Family"),
    column("contact", "Phone or email"),
    column("note", "Notes", sortable: false),
    column("grade", "Needs", searchable: false),
    column("joined_on", "Joined", searchable: false),
    column("earliest", "Earliest day", searchable: false),
  ]
  live table = data_table.table(rows, it => "{it.number}", @columns)

  <PrivateSearch>
    <DataTable table={@table} label="Waiting list" empty={empty}>
      view filters() { children() }
      view cell(it, field) {
        match field {
          "family" => <a class="row-link" href="/waiting-list/{it.number}">{it.family}</a>
          "note" => if not it.note.is_blank() { <span class="note">{it.note}</span> }
          "grade" => <span class="needs"><GradeBadge grade={it.grade}/>{it.grade.as_minimum}</span>
          "joined_on" => "{locale.date(it.joined_on)}"
          "earliest" => <EarliestDay family={it}/>
          else => "{@table.cell_text(it, field)}"
        }
      }
    </DataTable>
  </PrivateSearch>
}
