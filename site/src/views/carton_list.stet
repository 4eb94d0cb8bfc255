// Shows how the carton list was read, so that a wrong unit or column can be seen.
import fields
import extra/data_table { column }
import ../notation/catalog { Entry }
import ../rules/units { kg }

data Row { name: Text, size: Text, weight: Int, holds: Int }
Row is fields.Fields

fn row_of(entry: Entry) -> Row? {
  :carton(carton) = entry.reading else return none
  Row {
    name: carton.name,
    size: "{carton.length}×{carton.width}×{carton.height}",
    weight: carton.weight,
    holds: carton.bears,
  }
}

pub view CartonList(entries: [Entry]) {
  live columns = [
    column("name", "Carton", width: 120),
    column("size", "Size, mm", sortable: false, width: 100),
    column("weight", "Weighs", width: 88),
    column("holds", "Holds", width: 80),
  ]
  live table =
    data_table.table(entries.filter_map(row_of), row => row.name, @columns, is_paged: false)

  for entry in entries key entry.line {
    if entry.reading is :query(query) {
      <p class="carton-query"><b>"Query, line {entry.line + 1}. "</b>{query.question}</p>
    }
  }
  <data_table.Table
    table={@table}
    label="The cartons as they were read"
    empty="No cartons yet."
    cards={false}
    class="cartons"
  >
    view cell(row, field) {
      match field {
        "weight" => "{kg(row.weight)}"
        "holds" => "{kg(row.holds)}"
        else => "{@table.cell_text(row, field)}"
      }
    }
  </data_table.Table>
}
