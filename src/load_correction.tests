import calls { Edit }
import test_tabs { css }
import server/scenarios
import ./depot { at_depot }
import ./prices { ProductDetails }

with scenarios

test "a corrected load keeps its prices, and an added product gets today's" with test_tabs {
  at_depot(depot => {
    day = depot.loaded_day_of(:musa)
    malt = ProductDetails { name: "Malt", price: 9_000 }
    _ = depot.bola.send(Server.prices.update(depot.malt, Edit.of(malt, ProductDetails {
      ..malt,
      price: 9_900,
    })))

    _ = depot.bola.send(Server.prices.add(ProductDetails { name: "Water", price: 2_000 }))

    tab = depot.ngozi.open_tab("/days/{day.id}")
    tab.click("Correct the load")
    tab.type("Cartons: Malt", "45")
    tab.type("Cartons: Water", "3")
    expect tab.texts(css("output"))
      == ["₦405,000", "₦145,000", "₦6,000", "58 cartons, worth ₦556,000"]
    tab.click("Save the load")
    expect tab.texts(css(".stock dd")) == ["58", "₦556,000"]
    expect tab.is_visible("Malt loaded: 40 → 45. Water loaded: 0 → 3.")
  })
}

test "a load can't be less than what came back" {
  at_depot(depot => {
    day = depot.loaded_day_of(:musa)
    day.count()
    expect depot.ngozi.send(day.correcting_load(depot.soap, each(none, some(3)))) fails e
      and e.message == "More Soap has been counted back than that. Correct the count first."
    _ = depot.ngozi.send(day.correcting_load(depot.soap, 4))
  })
}

test "taking a product off the load doesn't hide its sales" {
  at_depot(depot => {
    day = depot.loaded_day_of(:musa)
    day.sell()
    _ = depot.ngozi.send(day.correcting_load(depot.soap, none))
    expect day.report().standing.figures.tallies().map(it => (Int(it.loaded), Int(it.sold)))
      == [(40, 30), (0, 6)]
  })
}

test "a driver or a supervisor can't change the load" {
  at_depot(depot => {
    correcting = depot.loaded_day_of(:musa).correcting_load(depot.soap, 1)
    expect depot.emeka.send(correcting) fails e and e.kind is :not_found
    for other in [copy depot.musa, copy depot.bola] {
      expect other.send(correcting) fails e and e.kind is :forbidden
    }
  })
}
