import calls { Edit }
import test_tabs { css }
import server/scenarios { wait }
import ./depot { Driver, at_depot }
import ./prices { ProductDetails }

with scenarios

test "the report adds up the cleared days, each at its own prices" with test_tabs {
  at_depot(depot => {
    _ = depot.cleared_day_of(:musa)
    wait(24h)
    malt = ProductDetails { name: "Malt", price: 9_000 }
    _ = depot.bola.send(Server.prices.update(depot.malt, Edit.of(malt, ProductDetails {
      name: "Maltina",
      price: 12_000,
    })))

    // This day's sales come to ₦471,000, with nothing short.
    day = depot.loaded_day_of(:musa)
    day.count(cash: 421_000)
    day.sell(malt: 32)
    day.clear()
    _ = depot.short_day_of(:musa)

    desk = depot.bola.open_tab("/report")
    expect desk.is_visible("From 2 cleared days. It leaves out 1 still open.")
    expect desk.texts(css(".stats dd")) == [
      "₦828,000",
      "₦0",
      "₦0",
      "₦25,000",
      "₦18,000 stock, ₦7,000 cash",
      "₦11,000",
      "₦14,000 waived",
      "₦21,000",
    ]
    expect desk.texts(css(".drivers td"))
      == ["Musa", "2", "₦828,000", "₦0", "₦0", "₦18,000", "₦7,000", "₦11,000"]
    expect desk.texts(css(".cartons td")) == [
      "Maltina", "₦654,000", "80", "62", "14", "2", "2",
      "Soap", "₦174,000", "20", "12", "8", "0", "0",
    ]

    expect desk.count(css(".chart li")) == 31
      and desk.is_visible("The best was Tue 2 Mar, with ₦471,000.")
    expect [1, 2, 3].map(n => desk.attribute(css(".chart li:nth-child({n}) span"), "style"))
      == ["height: 75%;", "height: 100%;", "height: 0%;"]

    desk.click("Previous month")
    expect desk.is_visible("No day in this month has been cleared.")
  })
}

test "a date's sales can be read from the chart without a mouse" with test_tabs {
  at_depot(depot => {
    _ = depot.cleared_day_of(:musa)
    desk = depot.bola.open_tab("/report")
    desk.press_in("Previous month", "tab")
    wait(1s)
    expect desk.texts(css("[role=tooltip]")) == ["Mon 1 Mar: ₦357,000"]
    desk.press("tab")
    wait(1s)
    expect desk.texts(css("[role=tooltip]")) == ["Tue 2 Mar: ₦0"]
  })
}

test "each driver has a line of their own" with test_tabs {
  at_depot(depot => {
    for driver in [Driver.musa, :emeka, :musa] { _ = depot.cleared_day_of(driver) }
    expect depot.bola.open_tab("/report").texts(css(".drivers td")) == [
      "Emeka", "1", "₦357,000", "₦0", "₦0", "₦18,000", "₦7,000", "₦11,000",
      "Musa", "2", "₦714,000", "₦0", "₦0", "₦36,000", "₦14,000", "₦22,000",
    ]
  })
}

test "the report has the cleared days' credit and collections, and its sales have only the credit"
    with test_tabs {
  at_depot(depot => {
    emekas = depot.tuesday_of(:emeka)
    emekas.collect(depot.mama_tobi, 60_000)
    emekas.count(cash: 140_000, transfers: 0)
    emekas.contest(:cash)
    depot.bola.send(emekas.ruling(:cash, :waive))
    emekas.clear()

    open = depot.loaded_day_of(:musa)
    open.collect(depot.mama_tobi, 1_000)
    open.count(cash: 0, transfers: 0, notes: depot.from_tobi(2_000))
    desk = depot.bola.open_tab("/report")
    expect desk.texts(css(".stats dd"))[..3] == ["₦447,000", "₦90,000", "₦60,000"]
    expect desk.texts(css(".drivers td")) == [
      "Emeka", "1", "₦90,000", "₦0", "₦60,000", "₦0", "₦10,000", "₦0",
      "Musa", "1", "₦357,000", "₦90,000", "₦0", "₦18,000", "₦7,000", "₦25,000",
    ]
  })
}

test "only a supervisor sees the report" {
  at_depot(depot => {
    for other in [copy depot.musa, copy depot.ngozi] {
      expect other.send(Server.reports.monthly(none)) fails e and e.kind is :forbidden
    }
  })
}
