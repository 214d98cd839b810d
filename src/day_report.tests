import calls { Edit }
import test_tabs { css }
import server/scenarios { anonymous }
import ./depot { at_depot }
import ./prices { ProductDetails }

with scenarios

test "a day keeps the prices that it was loaded at, and shows what isn't known yet" with test_tabs {
  at_depot(depot => {
    day = depot.loaded_day_of(:musa)
    malt = ProductDetails { name: "Malt", price: 9_000 }
    _ = depot.bola.send(Server.prices.update(depot.malt, Edit.of(malt, ProductDetails {
      name: "Maltina",
      price: 9_900,
    })))

    tab = depot.musa.open_tab("/days/{day.id}")
    expect tab.texts(css(".cartons td"))
      == ["Malt", "₦9,000", "40", "–", "–", "–", "–", "Soap", "₦14,500", "10", "–", "–", "–", "–"]
    expect tab.texts(css(".verdict")) == ["Not known yet", "Not known yet"]
    expect tab.texts(css(".progress .done")) == ["Loaded"]
    expect tab.texts(css(".history li > *"))
      == ["Loaded the van", "50 cartons, worth ₦505,000", "Ngozi · Mon 1 Mar, 10:00"]
  })
}

test "another driver's day looks as if it doesn't exist" {
  at_depot(depot => {
    day = depot.loaded_day_of(:musa)
    expect depot.emeka.send(Server.day_report.of(each(copy day.id, "nothing"))) fails e
      and e.kind is :not_found
      and e.message == "There's no such day."
    expect anonymous().send(Server.day_report.of(day.id)) fails e and e.kind is :signed_out
  })
}
