// Every copy, with its one place and the one reader that it's promised to, if there is one.
import extra/data_table { DataTable }
import ../console
import ../focus
import ../sim/inventory { Holding }

const columns = [
  data_table.column("name", "Copy"),
  data_table.column("status", "Status", filter: true),
  data_table.column("place", "Where"),
  data_table.column("promised_to", "Promised to"),
  data_table.column("days_there", "Days since it moved", numeric: true),
]

pub view CopiesTable() {
  live rows = inventory.holdings(console.session.county)
  live table = data_table.table(@rows, row => row.name, columns)

  <DataTable table={@table} label="Every copy">
    view cell(row, field) {
      if field == "name" {
        <button class="link" on.click={show(row)}>{row.name}</button>
      } else {
        {@table.cell_text(row, field)}
      }
    }
  </DataTable>
}

fn show(row: Holding) {
  focus.follow(row.title, row.item)
  Window.scroll_into_view("console")
}
