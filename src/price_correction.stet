// Putting right a price that was wrong on the list when a van was loaded.
import calls { Seen }
import server/backend { Tx }
import ../share/figures { Figures, Loaded }
import ../share/money { Price, naira }
import ./access
import ./day { Day, Reason }
import ./days
import ./headings
import ./state { State }

// What a product costs on one day, and on the price list as it is now.
pub data Prices { day_id: Text, key product_id: Text, name: Text, on_day: Price, listed: Price }

fn Prices.new(db: State, day_id: Str, product_id: Str, line: Loaded) -> Prices {
  listed = db.products.get(product_id)?.price else panic("a product is never deleted")
  Prices { day_id, product_id, name: line.name, on_day: line.price, listed }
}

pub fn differences(db: State, day_id: Str, saved: Figures) -> List<Prices> {
  saved.load
    .map((product_id, line) => Prices(db, day_id, product_id, line))
    .filter(it => it.on_day != it.listed)
}

// `seen` is only compared. The new price comes from the list, and never from the browser.
export mutation save(edit db: State, edit tx: Tx, seen: Seen<Prices>, reason: Reason) {
  Prices { day_id, product_id, .. } = seen.value
  saved = access.day_to(db, access.actor(tx), day_id, :correct_price, tx.now)
  line = saved.figures.load.get(product_id) else fail calls.invalid("That product wasn't loaded.")
  current = Prices(db, day_id, product_id, line)
  seen.check_unchanged(current)
  if current.on_day == current.listed {
    fail calls.invalid(
      "The price list also has {line.name} at {naira(line.price)}. Correct the list first."
    )
  }

  var day = copy saved
  day.figures.load[product_id] = Loaded { ..line, price: current.listed }
  detail = "{line.name}: {naira(current.on_day)} → {naira(current.listed)}. {reason}"
  days.save(edit db, edit tx, day_id, day, headings.corrected_price, detail)
}
