import test_tabs { BrowserTab, css }
import server/scenarios { anonymous, kill, start, wait }
import ./account { signed_in }
import ./depot { at_depot, field_errors }
import ./shop_lines { ShopLine }
import ./main { play }
import ./people { invited }

with scenarios

test "a supervisor lists shops and changes one, and a driver reads them" with test_tabs {
  play(() => {
    tab = invited("Bola", :supervisor).0.open_tab("/")
    tab.click("Shops")
    expect tab.is_visible("There are no shops yet.")
    for (name, limit) in [("Mama Tobi", "100,000"), ("Kiosk", "0")] {
      tab.click("Add a shop")
      tab.type("Name", name)
      tab.type("Credit limit (₦)", limit)
      tab.click("Add")
    }

    tab.click("Edit Mama Tobi")
    tab.type("Name", "Mama Tobi Stores")
    tab.type("Credit limit (₦)", "-1")
    tab.click("Save")
    expect tab.is_visible("Enter an amount from ₦0 to ₦1,000,000,000.")
    tab.type("Credit limit (₦)", "150000.50")
    tab.click("Save")

    phone = invited("Musa").0.open_tab("/shops")
    expect phone.texts(css("tbody td")) == [
      "Kiosk", "₦0", "₦0", "₦0", "–",
      "Mama Tobi Stores", "₦150,000.50", "₦0", "₦150,000.50", "–",
    ]
    expect not phone.is_visible("Add a shop") and not phone.is_visible("Edit Kiosk")
  })
}

test "no two shops share a name, and a stale form doesn't undo a new limit" {
  at_depot(depot => {
    namesake = ShopDetails { name: " mama TOBI ", limit: 5 }
    renaming = Edit.of(depot.shop(depot.corner_store).details, namesake)
    expect depot.bola.send(Server.shops.add(namesake)) fails e
      and e.message == "There's already a shop called Mama Tobi."
    expect depot.bola.send(Server.shops.update(depot.corner_store, renaming)) fails e
      and e.message == "There's already a shop called Mama Tobi."

    stale = depot.setting_limit(depot.mama_tobi, 200_000)
    _ = depot.bola.send(depot.setting_limit(depot.mama_tobi, 0))
    expect depot.bola.send(stale) fails e and e.code == "changed_elsewhere"
  })
}

test "only a supervisor lists a shop or changes a limit, and a visitor can't read them" {
  at_depot(depot => {
    for other in [copy depot.musa, copy depot.ngozi] {
      expect other.send(Server.shops.add(ShopDetails { name: "Kiosk", limit: 1 })) fails e
        and e.kind is :forbidden
      expect other.send(depot.setting_limit(depot.mama_tobi, 1)) fails e and e.kind is :forbidden
    }

    expect anonymous().send(Server.shops.list()) fails e and e.kind is :signed_out
  })
}

test "a driver sees every shop's debt, the largest first, even after a restart" with test_tabs {
  at_depot(depot => {
    _ = depot.credit_day_of(:musa)
    wait(24h)
    depot.loaded_day_of(:musa).count(cash: 0, transfers: 0, notes: [
      ShopLine { shop_id: depot.corner_store, amount: 200_000 },
    ])
    kill()
    start([])
    phone = depot.emeka.open_tab("/shops")
    expect phone.texts(css("tbody td")) == [
      "Mama Tobi", "₦100,000", "₦90,000", "₦10,000", "Mon 1 Mar 2027",
      "Corner Store", "₦500,000", "₦0", "₦300,000", "–",
    ]

    phone.type("Search", "corner")
    wait(2s)
    expect phone.texts(css("tbody td:first-child")) == ["Corner Store"]
  })
}

// The table draws a label beside each cell that has a line of its own on a card.
test "on a phone, a shop's debt is labeled as its limit and its credit left are" with test_tabs {
  at_depot(depot => {
    phone = depot.emeka.open_tab("/shops")
    phone.resize(390, 800)
    cell = css("tbody tr:first-child [data-label='Owes']")
    expect phone.texts(css("tbody tr:first-child td:first-child")) == ["Corner Store"]
    expect phone.texts(cell) == ["₦0"]
    (owes, limit) = (
      phone.bounding_box(cell),
      phone.bounding_box(css("tbody tr:first-child [data-label='Limit']")),
    )
    expect owes.x == limit.x and owes.width == limit.width and owes.y > limit.y
  })
}

// ## The dialogs

test "a refused shop stays as it was typed, and a canceled dialog leaves nothing behind"
    with test_tabs {
  at_depot(depot => {
    desk = depot.bola.open_tab("/shops")
    desk.click("Add a shop")
    desk.type("Name", "mama tobi")
    desk.type("Credit limit (₦)", "5000")
    desk.click("Add")
    expect typed_shop(desk) == ["mama tobi", "5000"]
    expect field_errors(desk) == [("Name", "There's already a shop called Mama Tobi.")]
    desk.click("Cancel")
    expect desk.texts(css("tbody a")) == ["Corner Store", "Mama Tobi"]
    desk.click("Add a shop")
    expect typed_shop(desk) == ["", ""] and field_errors(desk).is_empty()
    desk.click("Cancel")

    desk.click("Edit Mama Tobi")
    desk.type("Credit limit (₦)", "1")
    desk.click("Cancel")
    desk.click("Edit Corner Store")
    expect typed_shop(desk) == ["Corner Store", "500000.00"]
    desk.click("Cancel")
    desk.click("Edit Mama Tobi")
    expect typed_shop(desk) == ["Mama Tobi", "100000.00"]
  })
}

test "an edit keeps what someone else changed while its dialog was open" with test_tabs {
  at_depot(depot => {
    desk = depot.bola.open_tab("/shops")
    desk.click("Edit Mama Tobi")
    desk.type("Name", "Tobi & Sons")
    _ = signed_in("admin").send(depot.setting_limit(depot.mama_tobi, 200_000))
    wait(each(0s, 1m))
    desk.click("Save")
    expect typed_shop(desk) == ["Tobi & Sons", "200000.00"]
    desk.click("Save")
    expect depot.shop(depot.mama_tobi).details
      == ShopDetails { name: "Tobi & Sons", limit: 200_000 }
    expect desk.count(css("dialog")) == 0
  })
}

fn typed_shop(tab: BrowserTab) -> List<Text> { [tab.value("Name"), tab.value("Credit limit (₦)")] }
