// Where each product's cartons went.
import fields
import extra/data_table
import ../../share/figures { Figures, Tally }
import ../../share/money { Naira, naira }

// A number is none until someone has recorded it.
data CartonRow {
  id: Text,
  name: Text,
  price: Naira,
  loaded: Int,
  sold: Int?,
  returned: Int?,
  damaged: Int?,
  short: Int?,
}

CartonRow is fields.Fields

fn CartonRow.new(figures: Figures, tally: Tally) -> CartonRow {
  (is_counted, has_sales) = (figures.count is not none, not figures.lacks_sales())
  CartonRow {
    id: tally.product_id,
    name: tally.name,
    price: tally.price,
    loaded: tally.loaded,
    sold: if has_sales { Int(tally.sold) } else { none },
    returned: if is_counted { Int(tally.returned) } else { none },
    damaged: if is_counted { Int(tally.damaged) } else { none },
    short: if is_counted and has_sales { tally.short() } else { none },
  }
}

pub view CartonTable(figures: Figures) {
  live columns = [
    data_table.column("name", "Product", sortable: false, cell_class: "wrap"),
    data_table.column("price", "Price", sortable: false, cell_class: "card-top"),
    data_table.column("loaded", "Loaded", sortable: false),
    data_table.column("sold", "Sold", sortable: false),
    data_table.column("returned", "Returned", sortable: false),
    data_table.column("damaged", "Damaged", sortable: false),
    data_table.column("short", "Short", sortable: false),
  ]
  live rows = figures.tallies().map(tally => CartonRow(figures, tally))
  live table = data_table.table(@rows, row => row.id, @columns, is_paged: false)

  <data_table.Table table={@table} label="Cartons" class="cartons">
    view cell(row, field) {
      text = @table.cell_text(row, field)
      match (field, row.short) {
        ("price", _) => "{naira(row.price)}"
        ("short", some(short)) if short > 0 => <strong class="danger">{text}</strong>
        ("short", some(short)) if short < 0 => <strong class="danger">"{-short} too many"</strong>
        else => if text.is_empty() { <span class="muted">"–"</span> } else { "{text}" }
      }
    }
  </data_table.Table>
}
