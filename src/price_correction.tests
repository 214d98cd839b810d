import test_tabs { css }
import server/scenarios
import ../share/figures { Kind }
import ../share/money { Naira }
import ./debts { musas_statement }
import ./depot { Depot, at_depot }
import ./reports

with scenarios

fn malt_price(depot: Depot, id: Str) -> Naira? {
  depot.report(id).standing.figures.load.get(depot.malt).map(line => Naira(line.price))
}

test "a supervisor puts a mistyped price right on one day, and can still clear it" with test_tabs {
  at_depot(depot => {
    depot.list_malt_at(90_000)
    (id, emekas) = (depot.short_day(), depot.for_emeka().loaded_day())
    expect not depot.bola.open_tab("/days/{id}").is_visible("Correct the price of Malt")

    depot.list_malt_at(9_000)
    desk = depot.bola.open_tab("/days/{id}")
    expect desk.texts(css(".verdict")) == ["₦180,000 short", "₦2,437,000 short"]
    desk.click("Correct the price of Malt")
    desk.type("What was wrong with it?", "I typed an extra zero.")
    desk.click("Correct it")
    expect desk.texts(css(".verdict")) == ["₦18,000 short", "₦7,000 short"]
    expect desk.texts(css(".history li:last-child > *")) == [
      "Corrected a price",
      "Malt: ₦90,000 → ₦9,000. I typed an extra zero.",
      "Bola · Mon 1 Mar, 10:00",
    ]
    expect not desk.is_visible("Correct the price of Malt")
    expect malt_price(depot, emekas) == 90_000

    for kind in Kind.all { depot.accept(id, kind) }
    depot.clear(id)
    expect musas_statement(depot).balance.owed == 25_000
    totals = depot.bola.send(Server.reports.monthly(none)).totals
    expect totals.sales == 357_000 and totals.damaged == 9_000
  })
}
