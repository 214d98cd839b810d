// The monthly report's two tables.
import fields
import extra/data_table
import ../../share/money { Naira, naira }
import ../../src/reports { DriverTotals, ProductTotals, Totals }
import ./number_parts { Loss }

data DriverRow {
  id: Text,
  name: Text,
  days: Int,
  sales: Naira,
  credit: Naira,
  collected: Naira,
  stock_short: Naira,
  cash_short: Naira,
  charged: Naira,
}

DriverRow is fields.Fields

fn DriverRow.new(driver: DriverTotals) -> DriverRow {
  Totals { days, sales, credit, collected, stock_short, cash_short, charged, .. } = driver.totals
  DriverRow {
    id: driver.id,
    name: driver.name,
    days,
    sales,
    credit,
    collected,
    stock_short,
    cash_short,
    charged,
  }
}

pub view DriverTable(drivers: List<DriverTotals>) {
  live columns = [
    data_table.column("name", "Driver", cell_class: "wrap"),
    data_table.column("days", "Days"),
    data_table.column("sales", "Sales"),
    data_table.column("credit", "Credit given"),
    data_table.column("collected", "Collected"),
    data_table.column("stock_short", "Stock short"),
    data_table.column("cash_short", "Cash short"),
    data_table.column("charged", "Charged"),
  ]
  live table =
    data_table.table(drivers.map(it => DriverRow(it)), row => row.id, @columns, is_paged: false)

  <data_table.Table table={@table} label="Drivers" class="drivers">
    view cell(row, field) {
      match field {
        "name" => <a class="row-link" href="/debts/{row.id}">{row.name}</a>
        "sales" => "{naira(row.sales)}"
        "credit" => "{naira(row.credit)}"
        "collected" => "{naira(row.collected)}"
        "stock_short" => <Loss amount={row.stock_short}/>
        "cash_short" => <Loss amount={row.cash_short}/>
        "charged" => <Loss amount={row.charged}/>
        else => "{@table.cell_text(row, field)}"
      }
    }
  </data_table.Table>
}

data ProductRow {
  id: Text,
  name: Text,
  sales: Naira,
  loaded: Int,
  sold: Int,
  returned: Int,
  damaged: Int,
  short: Int,
}

ProductRow is fields.Fields

fn ProductRow.new(product: ProductTotals) -> ProductRow {
  ProductTotals { id, name, loaded, sold, returned, damaged, short, sales } = product
  ProductRow { id, name, sales, loaded, sold, returned, damaged, short }
}

pub view ProductTable(products: List<ProductTotals>) {
  live columns = [
    data_table.column("name", "Product", cell_class: "wrap"),
    data_table.column("sales", "Sales", cell_class: "card-top"),
    data_table.column("loaded", "Loaded"),
    data_table.column("sold", "Sold"),
    data_table.column("returned", "Returned"),
    data_table.column("damaged", "Damaged"),
    data_table.column("short", "Short"),
  ]
  live table =
    data_table.table(products.map(it => ProductRow(it)), row => row.id, @columns, is_paged: false)

  <data_table.Table table={@table} label="Products" class="cartons">
    view cell(row, field) {
      match field {
        "sales" => "{naira(row.sales)}"
        "short" => <span class.danger={row.short > 0}>{@table.cell_text(row, field)}</span>
        else => "{@table.cell_text(row, field)}"
      }
    }
  </data_table.Table>
}
