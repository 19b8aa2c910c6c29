// The wiring table as a list, to sort, search and download.
import browser
import csv
import fields
import icons { Icon }
import extra/data_table
import ../rules/connections { CellPair }
import ../session
import ../tissue/anatomy { neurons }

data Row { from: Text, to: Text, synapses: Int, cells: CellPair }
Row is fields.Fields

const columns = [
  data_table.column("from", "From"),
  data_table.column("to", "To"),
  data_table.column("synapses", "Synapses", numeric: true, searchable: false),
]

live rows = session.connections.filter(it => it.count > 0).map(it => Row {
  from: neurons[it.from].name,
  to: neurons[it.to].name,
  synapses: it.count,
  cells: CellPair { from: it.from, to: it.to },
})

fn download() {
  var sheet = csv.Writer.for_programs(',', line_ending: :lf)
  sheet.write_row(["from", "to", "synapses"])
  for row in @rows { sheet.write_row([row.from, row.to, "{row.synapses}"]) }
  Files.download(File([sheet.take_text()], "wiring-{session.specimen_number}.csv"))
}

pub view ConnectionList() {
  live table = data_table.table(
    @rows,
    row => "{row.from} {row.to}",
    columns,
    default_sort: "-synapses",
    is_paged: false,
  )

  <div class="toolbar">
    <data_table.Search table={@table} label="Find a cell"/>
    <button on.click={download()}><Icon name={icons.download}/> "CSV"</button>
  </div>
  <data_table.Table
    table={@table}
    label="Connections"
    class="connections"
    cards={false}
    empty="No two cells are connected yet."
  >
    view cell(row, field) {
      if field == "from" {
        <button
          class="link"
          aria-label="Look at {row.from} to {row.to}"
          on.click={session.inspect(row.cells)}
        >
          {row.from}
        </button>
      } else {
        "{@table.cell_text(row, field)}"
      }
    }
  </data_table.Table>
}
