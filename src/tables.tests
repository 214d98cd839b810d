// Whether the tables show their text whole, which takes a real browser's layout.
import calls { Edit }
import test_tabs { BrowserTab, css }
import server/scenarios { wait }
import ./account { signed_in }
import ./depot { Depot, at_depot, wait_until }
import ./prices { Details }
import ./sales { SalesEntry, SalesLine }
import ./state { Name }

with scenarios
with test_tabs

const widths = [320, 768, 1_024, 1_280, 1_366]

// A cell that's too narrow for its text cuts it off, or spills it over the next.
fn is_cut_off(tab: BrowserTab) -> Bool {
  tab.overflows_horizontally(css("html, tbody td, tbody td .badge"))
}

fn list_product(depot: Depot, name: Name, is_on_sale: Bool) {
  _ = depot.bola.send(Server.prices.add(Details {
    name,
    category: :soap,
    price: 9_000,
    is_on_sale,
  }))
}

test "the price list shows each whole name, and what's no longer sold" {
  at_depot(depot => {
    (large, small, unspaced): (Name, Name, Name) = (
      "Ariel Multi-Active Detergent Powder 900g × 12",
      "Ariel Multi-Active Detergent Powder 400g × 24",
      "W".repeat(60),
    )

    list_product(depot, large, true)
    list_product(depot, small, false)
    list_product(depot, unspaced, false)
    for person in [copy depot.bola, copy depot.ngozi] {
      tab = person.open_tab("/prices")
      for width in widths {
        tab.resize(width, 800)
        expect tab.texts(css("tbody td:first-child"))
          == ["Malt", "{small} No longer sold", "{large}", "Soap", "{unspaced} No longer sold"]
        expect not is_cut_off(tab)
      }
    }
  })
}

test "the report shows a driver's sales to the kobo" {
  at_depot(in_march => {
    wait_until("2027-04-01 08:00")
    depot = Depot {
      ..in_march,
      bola: signed_in("bola"),
      ngozi: signed_in("ngozi"),
      musa: signed_in("musa"),
    }

    depot.list_malt_at(9_000.50)
    for _ in 0..25 {
      id = depot.ngozi.send(depot.loading(depot.ikeja, depot.musa_id, malt: 45, soap: 0))
      sold = SalesEntry { lines: [SalesLine { product_id: depot.malt, sold: 45 }] }
      _ = depot.musa.send(
        Server.sales.save(id, Edit.of(depot.musa.send(Server.sales.form(id)).entry, sold))
      )
      depot.count_malt_day(id, 405_022.50)
      depot.clear(id)
      wait(24h)
    }

    tab = depot.bola.open_tab("/report")
    for width in widths {
      tab.resize(width, 800)
      expect tab.texts(css(".drivers [data-label=Sales]")) == ["₦10,125,562.50"]
      expect not is_cut_off(tab)
    }
  })
}
