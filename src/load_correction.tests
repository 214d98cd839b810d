import calls { Edit, ExportCall }
import test_tabs { css }
import server/scenarios
import ../share/figures { Cartons }
import ./depot { Depot, at_depot }
import ./prices { Details }

with scenarios

pub fn correcting_soap(depot: Depot, id: Str, cartons: Cartons?) -> ExportCall<LoadEntry> {
  seen = depot.ngozi.send(Server.load_correction.form(id)).form.entry
  var entry = copy seen
  entry.lines[1].cartons = cartons
  Server.load_correction.save(id, Edit.of(seen, entry))
}

test "a corrected load keeps its prices, and an added product gets today's" with test_tabs {
  at_depot(depot => {
    id = depot.loaded_day()
    malt = Details { name: "Malt", price: 9_000 }
    _ = depot.bola.send(Server.prices.update(depot.malt, Edit.of(malt, Details {
      ..malt,
      price: 9_900,
    })))

    _ = depot.bola.send(Server.prices.add(Details { name: "Water", price: 2_000 }))

    tab = depot.ngozi.open_tab("/days/{id}")
    tab.click("Correct the load")
    tab.type("Cartons: Malt", "45")
    tab.type("Cartons: Water", "3")
    expect tab.texts(css("output"))
      == ["₦405,000", "₦145,000", "₦6,000", "58 cartons, worth ₦556,000"]
    tab.click("Save the load")
    expect tab.texts(css(".stock dd")) == ["58", "₦556,000"]
    expect tab.is_visible("Malt loaded: 40 → 45. Water loaded: 0 → 3.")
  })
}

test "a load can't be less than what came back" {
  at_depot(depot => {
    id = depot.loaded_day()
    depot.count(id)
    expect depot.ngozi.send(correcting_soap(depot, id, each(none, some(3)))) fails e
      and e.message == "More Soap has been counted back than that. Correct the count first."
    _ = depot.ngozi.send(correcting_soap(depot, id, 4))
  })
}

test "taking a product off the load doesn't hide its sales" {
  at_depot(depot => {
    id = depot.loaded_day()
    depot.sell(id)
    _ = depot.ngozi.send(correcting_soap(depot, id, none))
    expect depot.report(id).standing.figures.tallies().map(it => (Int(it.loaded), Int(it.sold)))
      == [(40, 30), (0, 6)]
  })
}

test "a driver or a supervisor can't change the load" {
  at_depot(depot => {
    correcting = correcting_soap(depot, depot.loaded_day(), 1)
    expect depot.emeka.send(correcting) fails e and e.kind is :not_found
    for other in [copy depot.musa, copy depot.bola] {
      expect other.send(correcting) fails e and e.kind is :forbidden
    }
  })
}
