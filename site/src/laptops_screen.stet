// The list of laptops.
import extra/data_table { DataTable, column }
import ../../share/hours
import ../../src/laptops
import ./layout { Shell }

view LaptopsScreen() at "/laptops" in Shell {
  live recorded = await Server.laptops.list()
  live columns = [
    column("label", "Laptop"),
    column("model", "Model"),
    column("grade", "Grade"),
    column("donated_on", "Donated"),
    column("minutes_left", "Work left"),
  ]
  live table = data_table.table(@recorded, laptop => laptop.label, @columns)

  <title>"Laptops"</title>
  <h1>"Laptops"</h1>
  <DataTable table={@table} label="Laptops" empty="No laptops have been recorded yet.">
    view cell(laptop, field) {
      match field {
        "grade" => "{laptop.grade.letter}"
        "minutes_left" => "{hours.text(laptop.minutes_left)}"
        else => "{@table.cell_text(laptop, field)}"
      }
    }
  </DataTable>
}
