// The laptops: those in line for repair, those that are finished, and those that have gone.
import icons { Icon }
import locale
import time { Date }
import extra/data_table { Column, DataTable, FilterOption, column }
import widgets/tabs { Panel, Tabs }
import ../../share/grades { Grade }
import ../../share/hours
import ../../src/account
import ../../src/laptops { ListedLaptop }
import ../../src/workshop
import ./badges { GradeBadge, StageBadge }
import ./days
import ./laptop_forms { NewLaptopDialog }
import ./layout { Shell }

table Shelf | empty: Str {
  in_repair | "No laptops are waiting for repair."
  finished  | "No finished laptops are on the shelf."
  gone      | "No laptops have been handed over or scrapped."
}

view LaptopsScreen(edit shelf: Shelf = :in_repair) at "/laptops" in Shell {
  live me = await Server.account.me()
  live clock = await Server.workshop.clock()
  live stock = await Server.laptops.in_stock()
  live in_repair = @stock.filter(laptop => laptop.stage is :in_repair)
  live finished = @stock.filter(laptop => laptop.stage is :finished)
  var is_adding = false

  <title>"Laptops"</title>
  <header>
    <hgroup>
      <h1>"Laptops"</h1>
      <p>"The oldest donation is first in line, and gets the next shift's hours."</p>
    </hgroup>
    if @me.duties.has(:repair) {
      <button class="primary" on.click={@is_adding = true}>
        <Icon name={icons.plus}/>
        "Record a laptop"
      </button>
    }
  </header>
  <Tabs
    id="shelves"
    aria-label="Shelves"
    items={Shelf.all}
    selected={@shelf}
    on.select={@shelf = value}
  >
    view label(tab) {
      match tab {
        :in_repair => "In repair ({@in_repair.size})"
        :finished => "Finished ({@finished.size})"
        :gone => "Gone"
      }
    }
  </Tabs>
  <Panel id="shelves">
    match @shelf {
      :in_repair => <LaptopTable shelf={:in_repair} rows={@in_repair}/>
      :finished => <LaptopTable shelf={:finished} rows={@finished}/>
      :gone => <GoneLaptops/>
    }
  </Panel>
  if @is_adding {
    <NewLaptopDialog today={@clock.today} on.close={@is_adding = false}/>
  }
}

// This list only grows, so it isn't fetched until someone asks for it.
view GoneLaptops() {
  live gone = Server.laptops.gone()

  <LaptopTable shelf={:gone} rows={@gone}/>
}

view LaptopTable(shelf: Shelf, rows: List<ListedLaptop>?) {
  live table = data_table.table(rows, laptop => laptop.label, columns(shelf))

  <DataTable table={@table} label="Laptops" empty={shelf.empty}>
    view cell(laptop, field) {
      match field {
        "label" => <a class="row-link" href="/laptops/{laptop.number}">{laptop.label}</a>
        "grade" => <GradeBadge grade={laptop.grade}/>
        "donated_on" => "{locale.date(laptop.donated_on)}"
        "minutes_left" => "{hours.text(laptop.minutes_left)}"
        "ready_on" => <ReadyDay day={laptop.ready_on}/>
        "stage" => <StageBadge stage={laptop.stage}/>
        else => "{@table.cell_text(laptop, field)}"
      }
    }
  </DataTable>
}

view ReadyDay(day: Date?) {
  if day is some(ready) {
    "{days.short(ready)}"
  } else {
    <span class="muted">"Needs more shifts"</span>
  }
}

fn columns(shelf: Shelf) -> List<Column> {
  grades =
    Grade.all.reversed().map(grade => FilterOption { value: grade.name, label: grade.letter })
  var chosen: List<Column> = [
    column("label", "Laptop"),
    column("model", "Model"),
    column("grade", "Grade", options: grades, cell_class: "card-top"),
    column("donated_on", "Donated"),
  ]

  if shelf is :in_repair {
    chosen.push(column("minutes_left", "Work left", searchable: false))
    chosen.push(column("ready_on", "Ready"))
  } else {
    chosen.push(column("stage", "Status"))
  }

  chosen
}
