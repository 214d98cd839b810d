// A month's days, to search, sort and open.
import fields
import time
import extra/data_table { DataTable }
import ../../share/money { Naira, naira }
import ../../src/account
import ../../src/day { Stage }
import ../../src/history
import ../../src/summary { Summary }
import ./day_parts { StageBadge }
import ./layout { Shell }
import ./month_picker { MonthPicker }
import ./number_parts { Loss }
import ./words

data DayRow {
  id: Text,
  date: time.Date,
  shown_date: Text,
  van: Text,
  driver: Text,
  stage: Stage,
  due: Naira?,
  stock_short: Naira?,
  cash_short: Naira?,
  charged: Naira?,
}

DayRow is fields.Fields

fn DayRow.new(day: Summary) -> DayRow {
  Summary { id, date, van, driver, stage, due, stock_short, cash_short, charged, .. } = day
  shown_date = words.short_date(date)
  DayRow { id, date, shown_date, van, driver, stage, due, stock_short, cash_short, charged }
}

view HistoryScreen(edit month: time.YearMonth? = none) at "/days" in Shell {
  live me = await Server.account.me()
  live found = await Server.history.days(@month)
  live stages =
    Stage.all.map(it => data_table.FilterOption { value: it.name, label: words.stage(it) })
  live columns = [
    data_table.column("date", "Date", also_shows: ["shown_date"]),
    data_table.column("van", "Van", filter: true),
    data_table.column("driver", "Driver", filter: true),
    data_table.column("stage", "Status", options: @stages, cell_class: "card-top"),
    data_table.column("due", "Sales"),
    data_table.column("stock_short", "Stock short"),
    data_table.column("cash_short", "Cash short"),
    data_table.column("charged", "Charged"),
  ].filter(column => column.field != "driver" or @me.duties.has(:see_depot))
  live table = data_table.table(@found.days.map(day => DayRow(day)), row => row.id, @columns)

  <title>"Days"</title>
  <header>
    <h1>"Days"</h1>
    <MonthPicker month={@found.month} is_latest={@found.is_latest} on.choose={@month = value}/>
  </header>
  <DataTable table={@table} label="Days" empty="There are no days in this month.">
    view cell(row, field) {
      match field {
        "date" => <a class="row-link" href="/days/{row.id}">{row.shown_date}</a>
        "stage" => <StageBadge stage={row.stage}/>
        "due" => if row.due is some(due) { "{naira(due)}" } else { <span class="muted">"–"</span> }
        "stock_short" => <Loss amount={row.stock_short}/>
        "cash_short" => <Loss amount={row.cash_short}/>
        "charged" => <Loss amount={row.charged}/>
        else => "{@table.cell_text(row, field)}"
      }
    }
  </DataTable>
}
