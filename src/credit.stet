// Carries a day's notes and collections to the shops' ledgers, or refuses them.
import calls
import server/backend { Tx }
import ../share/money { Naira, naira }
import ./day { Day }
import ./days
import ./ledger { Ledger, share_of }
import ./shops
import ./state { Shop, State }

// `days.save`, for a count, sales or a clearance. `was` is the day as it's saved now.
pub fn save_day(edit db: State, edit tx: Tx, id: Str, was: Day, day: Day, what: Str, detail: Str) {
  days.save(edit db, edit tx, id, day, what, detail)
  post(edit db, was, day)
}

fn post(edit db: State, was: Day, day: Day) {
  var shop_ids = was.figures.shop_ids()
  for shop_id in day.figures.shop_ids() { shop_ids.add(shop_id) }
  for shop_id in shop_ids {
    before = db.ledger(shop_id)
    after = before.moved(share_of(was, shop_id), share_of(day, shop_id))
    check(shops.find(db, shop_id), before, after, was.figures.collected_from(shop_id))
    db.ledgers.put(shop_id, after)
  }
}

// `replaced` is the day's own earlier collection, which the new one takes the place of.
fn check(shop: Shop, before: Ledger, after: Ledger, replaced: Naira) {
  if after.uncollected() < 0 {
    fail calls.invalid(overpayment(shop, before.owed, before.open_collections - replaced))
  }

  // A shop can be over a limit that has been lowered, so only a rise is refused.
  if after.in_use() > before.in_use() and after.in_use() > shop.limit {
    left = naira(before.credit_left(shop.limit))
    fail calls.invalid("That would go over {shop.name}'s limit, which has {left} of credit left.")
  }
}

pub fn overpayment(shop: Shop, owed: Naira, on_other_days: Naira) -> Text {
  if owed == 0 { return "{shop.name} doesn't owe anything." }
  if on_other_days == 0 { return "{shop.name} only owes {naira(owed)}." }
  "{shop.name} only has {naira(owed - on_other_days)} left to pay, after collections on open days."
}
