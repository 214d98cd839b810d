import test_tabs { css }
import server/scenarios
import ./depot { at_depot, at_once }

with scenarios

pub fn sales_shown(saved: Figures) -> SalesEntry { SalesEntry(saved) }

test "a driver enters their sales, and sees each shortage" with test_tabs {
  at_depot(depot => {
    depot.loaded_day_of(:musa).count()
    tab = depot.musa.open_tab("/")
    tab.click("Enter sales: Ikeja")
    tab.type("Sold: Malt", "41")
    tab.type("Sold: Soap", "6")
    tab.click("Save the sales")
    expect tab.is_visible("You can't have sold more Malt than the 40 loaded.")
    tab.type("Sold: Malt", "30")
    expect tab.texts(css("output")) == ["₦270,000", "₦87,000", "₦357,000 due"]
    tab.click("Save the sales")

    expect tab.texts(css(".verdict")) == ["₦18,000 short", "₦7,000 short"]
    expect tab.texts(css(".stock dd")) == ["50", "36", "11", "1", "2"]
    expect ["sold", "returned", "damaged", "short"].map(
      it => tab.attribute(css(".fate-bar .fate-{it}"), "style")
    ) == ["flex-grow: 36;", "flex-grow: 11;", "flex-grow: 1;", "flex-grow: 2;"]
    expect tab.texts(css(".missing li")) == ["2 cartons of Malt, at ₦9,000"]
    expect tab.texts(css(".cash dd")) == ["₦357,000", "₦300,000", "₦50,000", "₦350,000"]
    expect tab.texts(css(".cartons td"))
      == ["Malt", "₦9,000", "40", "30", "7", "1", "2", "Soap", "₦14,500", "10", "6", "4", "0", "0"]
    expect tab.texts(css(".progress .done")) == ["Loaded", "Sales in", "Counted"]

    board = depot.bola.open_tab("/")
    expect board.texts(css(".lane-clearing dd")) == ["₦18,000 short", "₦7,000 short"]
    expect board.texts(css(".stats dd")) == ["0 vans", "₦0", "₦18,000", "₦7,000"]
  })
}

test "money that's over is shown, and the missing cartons are still short" with test_tabs {
  at_depot(depot => {
    day = depot.loaded_day_of(:musa)
    day.sell()
    day.count(cash: 330_000)
    tab = depot.musa.open_tab("/days/{day.id}")
    expect tab.texts(css(".verdict")) == ["₦18,000 short", "No shortage"]
    expect tab.is_visible("That's ₦23,000 over. It doesn't pay for missing cartons.")
  })
}

test "a driver who claims to have sold everything can't stop the clerk's count" with test_tabs {
  at_depot(depot => {
    day = depot.loaded_day_of(:musa)
    day.sell(malt: 40)
    day.count()
    tab = depot.musa.open_tab("/days/{day.id}")
    expect tab.is_visible("Doesn't add up") and tab.is_visible("8 too many")
    expect tab.texts(css(".verdict")) == ["Not known yet", "Not known yet"]

    tab.click("Correct the sales")
    tab.type("Sold: Malt", "30")
    tab.click("Save the sales")
    expect tab.is_visible("Needs an answer") and tab.is_visible("Malt sold: 40 → 30.")
  })
}

test "only a day's own driver enters its sales" {
  at_depot(depot => {
    selling = depot.loaded_day_of(:musa).selling()
    expect depot.emeka.send(selling) fails e and e.kind is :not_found
    for other in [copy depot.ngozi, copy depot.bola] {
      expect other.send(selling) fails e and e.message == "Only this day's driver can do that."
    }
  })
}

test "sales and a count that are saved at the same moment are both kept" {
  at_depot(depot => {
    day = depot.loaded_day_of(:musa)
    (selling, counting) = (day.selling(), day.counting())
    at_once([depot.musa.new_call(selling), depot.ngozi.new_call(counting)], _ => {
      summary = day.report().summary
      expect summary.stock_short == 18_000 and summary.cash_short == 7_000
    })
  })
}

test "a driver who sold nothing saves the form as it is" with test_tabs {
  at_depot(depot => {
    tab = depot.musa.open_tab("/days/{depot.loaded_day_of(:musa).id}/sales")
    tab.click("Save the sales")
    expect tab.is_visible("0 cartons sold, worth ₦0") and tab.is_visible("Needs a count")
  })
}
