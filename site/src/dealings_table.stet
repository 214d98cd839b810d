// A day's credit notes and collections, by shop.
import fields
import extra/data_table
import ../../share/money { Naira, naira }
import ../../src/day_report { Dealing }

data DealingRow { id: Text, name: Text, note: Naira, collected: Naira }
DealingRow is fields.Fields

fn DealingRow.new(dealing: Dealing) -> DealingRow {
  Dealing { shop_id, name, note, collected } = dealing
  DealingRow { id: shop_id, name, note, collected }
}

pub view DealingsTable(dealings: List<Dealing>) {
  live columns = [
    data_table.column("name", "Shop", sortable: false, cell_class: "wrap"),
    data_table.column("note", "Credit note", sortable: false, width: 160),
    data_table.column("collected", "Collected", sortable: false, width: 160),
  ]
  live table =
    data_table.table(dealings.map(it => DealingRow(it)), row => row.id, @columns, is_paged: false)

  <data_table.Table table={@table} label="Shops" class="dealings">
    view cell(row, field) {
      match field {
        "note" => <AmountIfAny amount={row.note}/>
        "collected" => <AmountIfAny amount={row.collected}/>
        else => "{row.name}"
      }
    }
  </data_table.Table>
}

view AmountIfAny(amount: Naira) {
  if amount > 0 { "{naira(amount)}" } else { <span class="muted">"–"</span> }
}
