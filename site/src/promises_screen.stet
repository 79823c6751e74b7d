// The pickup book.
import icons { Icon }
import locale
import extra/data_table { DataTable, column }
import widgets/tabs { Panel, Tabs }
import ../../src/promises { ListedPromise }
import ./at_risk { AtRisk }
import ./badges { GradeBadge, StatusBadge }
import ./days
import ./family_fields { PrivateSearch }
import ./layout { Shell }

type Part = open | closed

view PromisesScreen(edit part: Part = :open) at "/promises" in Shell {
  live open = await Server.promises.open()

  <title>"Promises"</title>
  <header>
    <hgroup>
      <h1>"Promises"</h1>
      <p>"When supply falls, the newest promises that it affects are flagged first."</p>
    </hgroup>
    <a class="button primary" href="/promises/new"><Icon name={icons.plus}/>"Book a pickup"</a>
  </header>
  <AtRisk open={@open}/>
  <Tabs
    id="parts"
    aria-label="Promises"
    items={Part.all}
    selected={@part}
    on.select={@part = value}
  >
    view label(tab) {
      if tab is :open { "Open ({@open.size})" } else { "Closed" }
    }
  </Tabs>
  <Panel id="parts">
    if @part is :open {
      <PromiseTable rows={@open} empty="No promises are open."/>
    } else {
      <ClosedPromises/>
    }
  </Panel>
}

// This list only grows, so it isn't fetched until someone asks for it.
view ClosedPromises() {
  live closed = Server.promises.closed()

  <PromiseTable rows={@closed} empty="No promises have been collected or canceled."/>
}

view PromiseTable(rows: List<ListedPromise>?, empty: Str) {
  live columns = [
    column("family", "Family", also_shows: ["contact"]),
    column("day", "Pickup day"),
    column("grade", "Needs"),
    column("status", "Status"),
    column("caseworker", "Caseworker", filter: true),
  ]
  live table = data_table.table(rows, promise => "{promise.number}", @columns)

  <PrivateSearch>
    <DataTable table={@table} label="Promises" empty={empty}>
      view cell(promise, field) {
        match field {
          "family" => <a class="row-link" href="/promises/{promise.number}">{promise.family}</a>
          "day" => if promise.status is :collected | :canceled {
            "{locale.date(promise.day)}"
          } else {
            "{days.short(promise.day)}"
          }
          "grade" => <span class="needs">
            <GradeBadge grade={promise.grade}/>{promise.grade.as_minimum}
          </span>
          "status" => <StatusBadge status={promise.status}/>
          else => "{@table.cell_text(promise, field)}"
        }
      }
    </DataTable>
  </PrivateSearch>
}
