// A month's sales and losses, by date, by driver and by product.
import time
import widgets/tooltips
import ../../share/money { naira }
import ../../src/reports { DailySales, Totals }
import ./layout { Shell }
import ./month_picker { MonthPicker }
import ./number_parts { Stat }
import ./report_tables { DriverTable, ProductTable }
import ./words

view ReportScreen(edit month: time.YearMonth? = none) at "/report" in Shell {
  live report = await Server.reports.monthly(@month)

  <title>"Report for {words.month(@report.month)}"</title>
  <header>
    <hgroup>
      <h1>"Report"</h1>
      <p>
        "From {@report.totals.days.with_noun("cleared day", "cleared days")}."
        if @report.open_days > 0 { " It leaves out {@report.open_days} still open." }
      </p>
    </hgroup>
    <MonthPicker month={@report.month} is_latest={@report.is_latest} on.choose={@month = value}/>
  </header>
  if @report.totals.days == 0 {
    <p class="empty">"No day in this month has been cleared."</p>
  } else {
    <Headlines totals={@report.totals}/>
    <section><h2>"Sales by date"</h2><SalesChart daily={@report.daily}/></section>
    <section><h2>"Drivers"</h2><DriverTable drivers={@report.drivers}/></section>
    <section><h2>"Cartons by product"</h2><ProductTable products={@report.products}/></section>
  }
}

view Headlines(totals: Totals) {
  short = totals.stock_short + totals.cash_short

  <dl class="stats headlines">
    <Stat label="Sales" figure={naira(totals.sales)}/>
    <Stat label="Credit given" figure={naira(totals.credit)}/>
    <Stat label="Collected from shops" figure={naira(totals.collected)}/>
    <Stat
      label="Short"
      figure={naira(short)}
      note="{naira(totals.stock_short)} stock, {naira(totals.cash_short)} cash"
      is_bad={short > 0}
    />
    <Stat
      label="Charged to drivers"
      figure={naira(totals.charged)}
      note="{naira(short - totals.charged)} waived"
    />
    <Stat label="Damaged goods" figure={naira(totals.damaged)}/>
  </dl>
}

view SalesChart(daily: List<DailySales>) {
  best = daily.max_by(day => day.sales.units) else return

  <p class="muted">"The best was {words.short_date(best.date)}, with {naira(best.sales)}."</p>
  <ol class="chart">
    for day in daily {
      label = "{words.short_date(day.date)}: {naira(day.sales)}"
      <li tabindex="0" data-tip={label} aria-label={label}>
        <div><span style.height="{day.sales.units * 100 / max(best.sales.units, 1)}%"></span></div>
        <small aria-hidden="true">"{day.date.day}"</small>
      </li>
    }
  </ol>
  <tooltips.Tooltips/>
}
