// Putting right a price that was wrong on the list when a van was loaded.
import calls { Seen }
import server/backend { Tx }
import ../share/figures { Figures, Loaded }
import ../share/money { Price, naira }
import ./access
import ./day { Reason }
import ./days
import ./headings
import ./state { State }

// What a product costs on one day, and on the price list as it is now.
pub data Prices { day_id: Text, key product_id: Text, name: Text, on_day: Price, listed: Price }

fn Prices.new(db: State, day_id: Str, product_id: Str, line: Loaded) -> Prices {
  listed = list_price(db, product_id)
  Prices { day_id, product_id, name: line.name, on_day: line.price, listed }
}

pub fn differences(db: State, day_id: Str, saved: Figures) -> List<Prices> {
  saved.load
    .map((product_id, line) => Prices(db, day_id, product_id, line))
    .filter(it => it.on_day != it.listed)
}

export mutation save(edit db: State, edit tx: Tx, seen: Seen<Prices>, reason: Reason) {
  Prices { day_id, product_id, .. } = seen.value
  saved = access.day_to(db, access.actor(tx), day_id, :correct_price, tx.now)
  Prices { name, on_day, listed, .. } = checked(db, seen, saved.figures)
  var day = copy saved
  day.figures.load = repriced(db, saved.figures.load, product_id)

  detail = "{name}: {naira(on_day)} → {naira(listed)}. {reason}"
  days.save(edit db, edit tx, day_id, day, headings.corrected_price, detail)
}

// `seen` is only compared. The new price comes from the list, and never from the browser.
fn checked(db: State, seen: Seen<Prices>, saved: Figures) -> Prices {
  claim if succeeds { result.on_day != result.listed }

  Prices { day_id, product_id, .. } = seen.value
  line = saved.load.get(product_id) else fail calls.invalid("That product wasn't loaded.")
  current = Prices(db, day_id, product_id, line)
  seen.check_unchanged(current)
  if current.on_day == current.listed {
    fail calls.invalid(
      "The price list also has {line.name} at {naira(line.price)}. Correct the list first."
    )
  }

  current
}

fn repriced(db: State, saved: Map<Text, Loaded>, product_id: Str) -> Map<Text, Loaded> {
  claim every id, _ in saved { result.has(id) }
  claim every id, line in result {
    saved.get(id) is some(was) and was.name == line.name and was.cartons == line.cartons
  }

  claim every id, line in result {
    saved.get(id)?.price == line.price or db.products.row(id)?.price == line.price
  }

  var load = copy saved
  edit line = load.get(product_id) else panic("it was loaded")
  line.price = list_price(db, product_id)
  load
}

fn list_price(db: State, product_id: Str) -> Price {
  db.products.get(product_id)?.price else panic("a product is never deleted")
}
