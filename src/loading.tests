import calls { Edit }
import test_tabs { css }
import server/scenarios { anonymous, becomes_true, kill, start, wait }
import ./depot { at_depot, at_once }
import ./people { invited }
import ./prices { ProductDetails }
import ./van_day { Cargo }

with scenarios

test "neither a van nor its driver can load again while their day is open, even after a restart" {
  at_depot(depot => {
    _ = depot.loaded_day_of(:musa)
    kill()
    start([])
    expect depot.ngozi.send(depot.loading(depot.ikeja, depot.emeka_id)) fails e
      and e.message == "Ikeja can't load again until its last day is cleared."
    expect depot.ngozi.send(depot.loading(depot.yaba, depot.musa_id)) fails e
      and e.message == "Musa can't load again until their last day is cleared."
    _ = depot.ngozi.send(depot.loading(depot.yaba, depot.emeka_id))
  })
}

test "of two clerks who load one van at once, just one succeeds" {
  at_depot(depot => {
    (tunde, _) = invited("Tunde", :clerk)
    loads = [
      depot.ngozi.new_call(depot.loading(depot.ikeja, depot.musa_id)),
      tunde.new_call(depot.loading(depot.ikeja, depot.emeka_id)),
    ]
    at_once(loads, statuses => { expect statuses.sorted() == [200, 400] })
  })
}

test "only a clerk loads a van" {
  at_depot(depot => {
    loading = depot.loading(depot.ikeja, depot.musa_id)
    for other in [copy depot.musa, copy depot.bola] {
      expect other.send(loading) fails e
        and e.message == "Only a clerk can record loads and counts."
      expect other.send(Server.loading.drivers()) fails e and e.kind is :forbidden
      expect other.send(Server.loading.choices(depot.ikeja)) fails e and e.kind is :forbidden
    }

    expect anonymous().send(loading) fails e and e.kind is :signed_out
  })
}

test "a load needs a driver who can sign in, and a van that's in service" {
  at_depot(depot => {
    depot.bola.send(Server.people.set_disabled(depot.emeka_id, true))
    expect depot.ngozi.send(Server.loading.drivers()).map(it => it.name) == ["Musa"]
    for driver_id in [copy depot.emeka_id, invited("Tunde", :clerk).1, ""] {
      expect depot.ngozi.send(depot.loading(depot.ikeja, driver_id)) fails e
        and e.message == "Choose one of the depot's drivers."
    }

    van = VanDetails { name: "Ikeja", plate: "KJA-482XA" }
    _ = depot.bola.send(Server.vans.update(depot.ikeja, Edit.of(van, VanDetails {
      ..van,
      is_in_service: false,
    })))

    expect depot.loaded_day_of(:musa) fails e and e.message == "Ikeja is out of service."
  })
}

test "a load has at least one carton, each product once, and only what's on sale" {
  at_depot(depot => {
    nothing = depot.usual_cargo().map(it => Cargo { ..it, loaded: 0 })
    expect depot.ngozi.send(depot.loading(depot.ikeja, depot.musa_id, cargo: nothing)) fails e
      and e.message == "Enter at least one carton."

    line = LoadLine { product_id: depot.malt, cartons: 5 }
    twice = NewLoad { driver_id: depot.musa_id, lines: [copy line, line] }
    expect depot.ngozi.send(Server.loading.send_out(depot.ikeja, twice)) fails e
      and e.message == "Malt is listed twice."

    malt = ProductDetails { name: "Malt", price: 9_000 }
    _ = depot.bola.send(Server.prices.update(depot.malt, Edit.of(malt, ProductDetails {
      ..malt,
      is_on_sale: false,
    })))

    expect depot.loaded_day_of(:musa) fails e and e.message.contains("no longer on sale")
  })
}

// ## Through the page

test "a clerk loads a van, and sees what it's worth as they type" with test_tabs {
  at_depot(depot => {
    tab = depot.ngozi.open_tab("/")
    tab.click("Load Ikeja")
    tab.type("Driver", "Musa")
    tab.type("Cartons: Malt", "-4")
    tab.click("Send it out")
    expect tab.is_visible("Enter a whole number of cartons, up to 10,000.")

    tab.type("Cartons: Malt", "40")
    tab.type("Cartons: Soap", "3")
    expect tab.texts(css("output")) == ["₦360,000", "₦43,500", "43 cartons, worth ₦403,500"]
    tab.click("Send it out")
    expect tab.texts(css(".lane-road dd")) == ["43", "₦403,500"]

    tab.click("Load Yaba")
    expect tab.texts(css("option")) == ["Choose a driver", "Emeka", "Musa (last day not cleared)"]
    tab.visit("/vans/{depot.ikeja}/load")
    expect tab.is_visible("Ikeja can't load again until its last day is cleared.")
  })
}

test "a van is loaded once, whatever the network does" with test_tabs {
  at_depot(depot => {
    tab = depot.ngozi.open_tab("/vans/{depot.ikeja}/load")
    tab.type("Driver", "Musa")
    tab.type("Cartons: Malt", "40")
    tab.set_network(each(:lost_request(1), :lost_reply(1), :repeat(5s)))
    tab.click("Send it out")
    wait(45s)
    expect tab.address() == "/" and tab.texts(css(".lane-road dd")) == ["40", "₦360,000"]
  })
}

test "a product that's taken off sale while a load is typed has to be emptied" with test_tabs {
  at_depot(depot => {
    yard = depot.ngozi.open_tab("/vans/{depot.ikeja}/load")
    yard.type("Driver", "Musa")
    yard.type("Cartons: Malt", "40")
    yard.type("Cartons: Soap", "10")

    desk = depot.bola.open_tab("/prices")
    desk.click("Edit Soap")
    desk.click("On sale")
    desk.click("Save")
    expect desk.texts(css("tbody td:first-child")) == ["Malt", "Soap No longer sold"]

    expect becomes_true(15s, () => yard.is_visible("Leave this empty."))
    expect yard.has_text(css(".entry-lines li:last-child"), "No longer on sale")
    yard.click("Send it out")
    expect yard.is_visible("One of those products is no longer on sale. Please check the load.")
    yard.type("Cartons: No longer on sale", "")
    yard.click("Send it out")
    expect yard.texts(css(".lane-road dd")) == ["40", "₦360,000"]
  })
}
