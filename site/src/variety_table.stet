// Every variety's total beside its level, with the fewest packets first.
import fields
import extra/data_table { DataTable, column }
import ../../share/scarcity { Supply }
import ../../src/varieties { Summary }
import ./supply { SupplyBadge }

data Row { id: Text, name: Text, crop: Text, supply: Supply, left: Int, level: Int, promised: Int }

Row is fields.Fields

fn Row.new(variety: Summary) -> Row {
  Row {
    id: variety.id,
    name: variety.name,
    crop: variety.crop.label,
    supply: variety.supply,
    left: variety.packets_left,
    level: variety.scarce_level,
    promised: variety.open_promises,
  }
}

pub view VarietyTable(catalog: [Summary]) {
  live columns = [
    column("name", "Variety"),
    column("crop", "Crop", filter: true),
    column("supply", "Supply"),
    column("left", "Packets left", numeric: true),
    column("level", "Scarce level", numeric: true),
    column("promised", "Open promises", numeric: true),
  ]
  live table =
    data_table.table(catalog.map(it => Row(it)), row => row.id, @columns, default_sort: "left")

  <DataTable table={@table} label="Varieties" empty="The catalog is empty.">
    view cell(row, field) {
      match field {
        "name" => <a class="row-link" href="/varieties/{row.id}">{row.name}</a>
        "supply" => <SupplyBadge supply={row.supply}/>
        else => "{@table.cell_text(row, field)}"
      }
    }
  </DataTable>
}
