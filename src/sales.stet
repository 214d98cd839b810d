// The driver's own account of what they sold, and of what shops paid them toward old debts.
import calls { Edit }
import server/backend { Now, Tx, User }
import ../share/figures { Cartons, Figures, blank_if_zero }
import ../share/money { naira }
import ./access
import ./corrections
import ./day { Day }
import ./days
import ./days { Form }
import ./headings
import ./shop_lines
import ./shop_lines { ShopLine }
import ./state { State }

pub data SalesLine { key product_id: Text, sold: Cartons? }
pub data SalesEntry { lines: List<SalesLine>, collections: List<ShopLine> = [] }

fn SalesEntry.new(saved: Figures) -> SalesEntry {
  SalesEntry {
    lines: saved.tallies()
      .map(it => SalesLine { product_id: it.product_id, sold: blank_if_zero(it.sold) }),
    collections: shop_lines.of(saved.collections),
  }
}

export query form(user: User, db: State, now: Now, id: Text) -> Form<SalesEntry> {
  day = access.day_to(db, access.viewer(user), id, :enter_sales, now)
  days.form(db, day, SalesEntry(day.figures))
}

export mutation save(edit db: State, edit tx: Tx, id: Text, entry: Edit<SalesEntry>) -> SalesEntry {
  saved = access.day_to(db, access.actor(tx), id, :enter_sales, tx.now)
  day = Day { ..saved, figures: entered(db, entry, saved.figures) }
  if history_line(db, saved.figures, day.figures) is some((what, detail)) {
    days.save(edit db, edit tx, id, day, what, detail)
  }

  SalesEntry(day.figures)
}

fn entered(db: State, entry: Edit<SalesEntry>, saved: Figures) -> Figures {
  claim if succeeds {
    identical(result.load, saved.load) and identical(result.count, saved.count)
  }

  claim if succeeds {
    result.sales is some(sales) and every id, _ in sales { saved.load.has(id) }
  }

  typed = entry.over(SalesEntry(saved))
  Figures {
    ..saved,
    sales: checked(typed, saved),
    collections: shop_lines.checked(db, typed.collections),
  }
}

// Returns none if there's nothing to save.
fn history_line(db: State, was: Figures, now: Figures) -> (Text, Text)? {
  claim if result is some((what, _)) { headings.is_correction(what) == (was.sales is not none) }

  if was.sales is none {
    detail = shop_lines.added_to(db, describe(now), corrections.collected_from, now.collections)
    return ("Entered the sales", detail)
  }

  changes = corrections.describe(db, was, now)
  if changes.is_empty() { none } else { (headings.corrected_sales, changes) }
}

// Sales that clash with the count are saved, since it may be the count that's wrong. The day then
// waits until one of them is corrected.
fn checked(entry: SalesEntry, saved: Figures) -> Map<Text, Cartons> {
  claim if succeeds {
    every id, sold in result {
      saved.load.get(id) is some(loaded) and sold <= loaded.cartons
    }
  }

  days.check_same_products(entry.lines.map(line => line.product_id), saved)
  var sales = Map<Text, Cartons>()
  for line in entry.lines {
    loaded = saved.load.get(line.product_id) else panic("the products have been checked")
    sold = line.sold else 0
    if sold > loaded.cartons {
      fail calls.invalid("You can't have sold more {loaded.name} than the {loaded.cartons} loaded.")
    }

    sales[line.product_id] = sold
  }

  sales
}

pub fn describe(day: Figures) -> Text {
  tallies = day.tallies()
  cartons = tallies.sum(tally => Int(tally.sold)).with_noun("carton", "cartons")
  "{cartons} sold, worth {naira(tallies.sum(tally => tally.price * tally.sold))}"
}
