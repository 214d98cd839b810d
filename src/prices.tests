import test_tabs { css }
import server/scenarios { anonymous }
import ./account { signed_in }
import ./depot { at_depot, field_errors }
import ./main { play }
import ./people { invited }

with scenarios

test "a supervisor adds products and changes a price, and a driver reads them" with test_tabs {
  play(() => {
    tab = invited("Bola", :supervisor).0.open_tab("/prices")
    expect tab.is_visible("There are no products yet.")
    for (name, kind, price) in [("Canoe", "soap", "14,500"), ("Malt", "drinks", "9000.50")] {
      tab.click("Add a product")
      tab.type("Name", name)
      tab.type("Kind", kind)
      tab.type("Price per carton (₦)", price)
      tab.click("Add")
    }

    tab.click("Edit Canoe")
    tab.type("Price per carton (₦)", "0")
    tab.click("Save")
    expect tab.is_visible("Enter a price above ₦0, up to ₦10,000,000.")
    tab.type("Price per carton (₦)", "15000")
    tab.click("Save")

    phone = invited("Musa").0.open_tab("/prices")
    expect phone.texts(css("tbody td"))
      == ["Malt", "Drinks", "₦9,000.50", "Canoe", "Soap", "₦15,000"]
    expect not phone.is_visible("Add a product") and not phone.is_visible("Edit Malt")
  })
}

test "only a supervisor changes prices, and a visitor can't read them" {
  play(() => {
    malt = ProductDetails { name: "Malt", price: 9_000 }
    id = signed_in("admin").send(Server.prices.add(malt))
    other = invited("Ann", each(:driver, :clerk)).0
    cheaper = ProductDetails { name: "Cheap malt", price: 1 }
    expect other.send(Server.prices.add(cheaper)) fails e and e.kind is :forbidden
    expect other.send(Server.prices.update(id, Edit.of(malt, cheaper))) fails e
      and e.kind is :forbidden
    expect anonymous().send(Server.prices.list()) fails e and e.kind is :signed_out
  })
}

test "a product is listed once, and a stale form doesn't undo a new price" {
  play(() => {
    (admin, malt) = (signed_in("admin"), ProductDetails { name: "Malt", price: 9_000 })
    id = admin.send(Server.prices.add(malt))
    expect admin.send(Server.prices.add(ProductDetails { name: " MALT ", price: 5 })) fails e
      and e.message == "Malt is already on the price list."

    _ = admin.send(Server.prices.update(id, Edit.of(malt, ProductDetails { ..malt, price: 9_500 })))
    stale = Edit.of(malt, ProductDetails { ..malt, price: 8_000 })
    expect admin.send(Server.prices.update(id, stale)) fails e and e.code == "changed_elsewhere"
  })
}

test "the dialog says under a product's name that it's listed already" with test_tabs {
  at_depot(depot => {
    desk = depot.bola.open_tab("/prices")
    desk.click("Add a product")
    desk.type("Name", "MALT")
    desk.type("Price per carton (₦)", "5000")
    desk.click("Add")
    expect field_errors(desk) == [("Name", "Malt is already on the price list.")]
  })
}
