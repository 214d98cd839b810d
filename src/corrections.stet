// Puts a correction into words for a day's history, so that the figure it replaced isn't lost.
import ../share/figures { ByShop, Figures, Tally }
import ../share/money { Naira, naira }
import ./shops
import ./state { State }

pub const note_from = "Credit note from"
pub const collected_from = "Collected from"

// For example, "Malt returned: 7 → 9. Cash: ₦300,000 → ₦307,000."
pub fn describe(db: State, was: Figures, now: Figures) -> Text {
  var changes = List<Text>()
  for product_id, line in was.load {
    changes.extend(carton_changes(was.tally(product_id, line), tally_of(now, product_id)))
  }

  for product_id, line in now.load {
    if not was.load.has(product_id) { changes.push("{line.name} loaded: 0 → {line.cartons}.") }
  }

  if was.count is some(first) and now.count is some(second) {
    changes.extend(money_change("Cash", first.cash, second.cash))
    changes.extend(money_change("Transfers and POS", first.transfers, second.transfers))
    changes.extend(shop_changes(db, note_from, first.notes, second.notes))
  }

  changes.extend(shop_changes(db, collected_from, was.collections, now.collections))
  changes.join(" ")
}

fn tally_of(day: Figures, product_id: Str) -> Tally? {
  day.tally(product_id, try day.load.get(product_id))
}

fn carton_changes(was: Tally, now: Tally?) -> List<Text> {
  [
    ("loaded", was.loaded, now?.loaded else 0),
    ("sold", was.sold, now?.sold else 0),
    ("returned", was.returned, now?.returned else 0),
    ("damaged", was.damaged, now?.damaged else 0),
  ]
    .filter(((_, from, to)) => from != to)
    .map(((column, from, to)) => "{was.name} {column}: {from} → {to}.")
}

fn shop_changes(db: State, label: Str, was: ByShop, now: ByShop) -> List<Text> {
  (was.keys() + now.keys().filter(id => not was.has(id))).flat_map(id => {
    money_change("{label} {shops.name_of(db, id)}", was.get(id) else 0, now.get(id) else 0)
  })
}

fn money_change(label: Str, from: Naira, to: Naira) -> List<Text> {
  if from == to { [] } else { ["{label}: {naira(from)} → {naira(to)}."] }
}
