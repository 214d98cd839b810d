// Whether the tables show their text whole, which takes a real browser's layout.
import calls
import test_tabs { BrowserTab, css }
import server/scenarios { wait }
import ../share/money { Amount }
import ./account { signed_in }
import ./depot { Depot, at_depot, wait_until }
import ./people { invited_as }
import ./prices { ProductDetails }
import ./shop_lines { ShopLine }
import ./shops { ShopDetails }
import ./state { Name }
import ./van_day { Cargo, VanDay }
import ./vans { VanDetails }

with scenarios
with test_tabs

const widths = [320, 768, 1_024, 1_280, 1_366]

// A cell that's too narrow for its text cuts it off, or spills it over the next. An icon's button
// overhangs its cell by design.
fn is_cut_off(tab: BrowserTab) -> Bool {
  tab.overflows_horizontally(
    css("html, td:not(:has(.icon)), td .badge, .stats :is(dt, dd), .list :is(li, li > div, small)")
  )
}

fn list_product(depot: Depot, name: Name, is_on_sale: Bool) {
  _ = depot.bola.send(Server.prices.add(ProductDetails {
    name,
    category: :soap,
    price: 9_000,
    is_on_sale,
  }))
}

test "the price list shows each whole name, and what's no longer sold" {
  at_depot(depot => {
    (large, small, unspaced): (Name, Name, Name) = (
      "Ariel Multi-Active Detergent Powder 900g × 12",
      "Ariel Multi-Active Detergent Powder 400g × 24",
      "W".repeat(60),
    )

    list_product(depot, large, true)
    list_product(depot, small, false)
    list_product(depot, unspaced, false)
    for person in [copy depot.bola, copy depot.ngozi] {
      tab = person.open_tab("/prices")
      for width in widths {
        tab.resize(width, 800)
        expect tab.texts(css("tbody td:first-child"))
          == ["Malt", "{small} No longer sold", "{large}", "Soap", "{unspaced} No longer sold"]
        expect not is_cut_off(tab)
      }

      // At the last width they're on one line, and the label mustn't cover the end of the name.
      name = tab.bounding_box(css("td span", text: small))
      expect not name.overlaps(tab.bounding_boxes(css("td .badge"))[0])
    }
  })
}

test "the report shows a driver's sales to the kobo" {
  at_depot(in_march => {
    wait_until("2027-04-01 08:00")
    depot = Depot {
      ..in_march,
      bola: signed_in("bola"),
      ngozi: signed_in("ngozi"),
      musa: signed_in("musa"),
    }

    depot.list_malt_at(9_000.50)
    for _ in 0..25 {
      cargo = Cargo { product_id: depot.malt, loaded: 45, sold: 45 }
      day = depot.send_out(depot.ikeja, depot.musa, depot.musa_id, [cargo])
      day.sell()
      day.count(cash: 405_022.50, transfers: 0)
      day.clear()
      wait(24h)
    }

    tab = depot.bola.open_tab("/report")
    for width in widths {
      tab.resize(width, 800)
      expect tab.texts(css(".drivers [data-label=Sales]")) == ["₦10,125,562.50"]
      expect not is_cut_off(tab)
    }
  })
}

// ## Every table, at its fullest

// Words of the widest letter, up to `size` characters in all.
fn wide_name(size: Int, word_size: Int) -> Text {
  Text("{"W".repeat(word_size)} ".repeat(size).first_bytes(size - 1)) + "W"
}

// Sells and counts a day's cargo, with the most cash that can be typed.
fn finish(day: VanDay, shop_id: Str, collected: Amount, notes: [ShopLine]) {
  day.sell()
  day.collect(shop_id, collected)
  day.count(cash: 999_999_999.99, notes: notes)
}

// Beside an ordinary day, adds a product, a van, a shop and a driver that have the largest amounts.
// Returns each screen that has tables or a list, with its tables' labels.
fn fill(depot: Depot, listed_name: Str, driver_name: Str) -> List<(Text, List<Text>)> {
  _ = depot.credit_day_of(:musa)
  (bola, name) = (copy depot.bola, Name.of(listed_name) else panic("it fits"))
  (driver, driver_id) = invited_as("wide", driver_name, :driver)
  product_id = bola.send(Server.prices.add(ProductDetails { name, price: 9_999_999.99 }))
  van_id = bola.send(Server.vans.add(VanDetails { name, plate: "AAA-1" }))
  shop_id = bola.send(Server.shops.add(ShopDetails { name, limit: 999_999_999.99 }))

  // Thousands of cartons are sold and lost, at the highest price.
  cargo = [
    Cargo { product_id, loaded: 10_000, sold: 4_444, returned: 4_444, damaged: 1 },
    Cargo { product_id: depot.soap, loaded: 10_000, sold: 6, returned: 4 },
  ]

  lending = depot.send_out(van_id, driver, driver_id, cargo)
  finish(lending, shop_id, 0, [ShopLine { shop_id, amount: 888_888_888.88 }])
  lending.settle()
  collecting = depot.send_out(van_id, driver, driver_id, cargo)
  finish(collecting, shop_id, 111_111_111.11, [])
  collecting.settle()
  bola.send(depot.paying(shop_id, 111_111_111.11))
  bola.send(depot.repaying(driver_id, 999_999_999.99))

  open = depot.send_out(van_id, driver, driver_id, cargo)
  notes = [ShopLine { shop_id, amount: 444_444_444.44 }].list() + depot.from_tobi(1)
  finish(open, shop_id, 333_333_333.33, notes)
  var mismatched = depot.send_out(depot.yaba, depot.emeka, depot.emeka_id, cargo)
  finish(mismatched, shop_id, 0, [])
  mismatched.cargo[0].sold = 10_000
  mismatched.sell()
  [
    ("/prices", ["Price list"]),
    ("/shops", ["Shops"]),
    ("/days", ["Days"]),
    ("/debts", ["Debts"]),
    ("/report", ["Drivers", "Products"]),
    ("/days/{open.id}", ["Cartons", "Shops"]),
    ("/shops/{shop_id}", []),
    ("/debts/{driver_id}", []),
    ("/days/{mismatched.id}", ["Cartons"]),
    ("/people", []),
  ]
}

// The narrowest phone, each side of where the layout changes, and some usual screens.
const more_widths = [320, 390, 640, 767, 768, 1_023, 1_024, 1_280, 1_366, 1_920]

test "no screen cuts off the longest names or the largest amounts" {
  set_time_limit(5m)
  word_size = each(7, 100)
  at_depot(depot => {
    for (address, tables) in fill(depot, wide_name(60, word_size), wide_name(100, word_size)) {
      tab = depot.bola.open_tab(address)
      expect tab.count(css("table")) == tables.size
      for width in more_widths {
        tab.resize(width, 800)
        expect (address, width, is_cut_off(tab)) == (address, width, false)
      }

      tab.close()
    }

    own_days = signed_in("wide").open_tab("/")
    own_days.resize(320, 800)
    expect own_days.count(css(".list li")) == 2 and not is_cut_off(own_days)
  })
}

// The names are short here, so a cell is only taller than the rest of its column if a figure wraps.
test "no table breaks an amount over two lines" {
  set_time_limit(5m)
  at_depot(depot => {
    for (address, tables) in fill(depot, "Big", "Big") {
      tab = depot.bola.open_tab(address)
      for width in more_widths {
        tab.resize(width, 800)
        for label in tables {
          cells = "table[aria-label='{label}'] tbody td:not(.table-actions)"
          heights = tab.bounding_boxes(css(cells)).map(box => box.height)
          rows = tab.bounding_boxes(css("{cells}:first-child")).size
          for i, height in heights {
            expect (label, width, (height - heights[i % (heights.size / rows)]).abs() < 12.0)
              == (label, width, true)
          }
        }
      }

      tab.close()
    }
  })
}

// So many rows are only drawn as they come into view.
test "a long price list is whole from its first row to its last" {
  set_time_limit(5m)
  at_depot(depot => {
    for i in 100..250 {
      name = Name.of("W{i} {wide_name(if i % 3 == 0 { 55 } else { 5 }, 100)}") else panic("it fits")
      list_product(depot, name, i % 2 == 0)
    }

    tab = depot.bola.open_tab("/prices")
    tab.resize(each(320, 768, 1_024), 800)
    var seen = Set<Text>()
    for _ in 0..40 {
      expect not is_cut_off(tab)
      for name in tab.texts(css("tbody td:first-child")) { seen.add(name) }
      tab.scroll_by(css("main"), 0.0, 600.0)
    }

    expect seen.size == 152
  })
}
