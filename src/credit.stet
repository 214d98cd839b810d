// Carries a day's notes and collections to the shops' ledgers, or refuses them.
import calls
import ../share/money { Naira, naira }
import ./day { Day }
import ./ledger { Ledger, share_of }
import ./state { Ledgers, Shop, Shops, is_posted, ledger_in }

// `was` is the day as it was saved before.
pub fn post(edit ledgers: Ledgers, shops: Shops, was: Day, day: Day) {
  claim ledgers.has_same_origin(old ledgers)
  claim if succeeds {
    every id: Text {
      is_posted(ledger_in(old ledgers, id), ledger_in(ledgers, id), shops, was, day, id)
    }
  }

  shop_ids = shops_on(was, day)
  for shop_id in shop_ids {
    invariant ledgers.has_same_origin(old ledgers)
    invariant every id: Text {
      if shop_ids.has(id) and not _rest.has(id) {
        is_posted(ledger_in(old ledgers, id), ledger_in(ledgers, id), shops, was, day, id)
      } else {
        identical(ledger_in(ledgers, id), ledger_in(old ledgers, id))
      }
    }

    ledgers.put(shop_id, posted(ledger_in(ledgers, shop_id), shops, was, day, shop_id))
  }
}

fn shops_on(was: Day, day: Day) -> Set<Text> {
  claim every id: Text {
    result.has(id) == (was.figures.shop_ids().has(id) or day.figures.shop_ids().has(id))
  }

  var shop_ids = was.figures.shop_ids()
  for shop_id in day.figures.shop_ids() { shop_ids.add(shop_id) }
  shop_ids
}

fn posted(before: Ledger, shops: Shops, was: Day, day: Day, shop_id: Str) -> Ledger {
  claim if succeeds { is_posted(before, result, shops, was, day, shop_id) }

  // No limit holds up a recount that finds the same, an answer, a ruling or a clearance.
  claim if before.open_collections <= before.owed
      and was.charges is none
      and day.figures.note_from(shop_id) == was.figures.note_from(shop_id)
      and day.figures.collected_from(shop_id) == was.figures.collected_from(shop_id) {
    succeeds
  }

  shop = shops.get(shop_id) else panic("a shop is never deleted")
  after = before.moved(share_of(was, shop_id), share_of(day, shop_id))
  if after.left_to_pay() < 0 {
    on_other_days = before.open_collections - was.figures.collected_from(shop_id)
    fail calls.invalid(overpayment(shop, before.owed, on_other_days))
  }

  // A shop can be over a limit that has been lowered, so only a rise is refused.
  if after.in_use() > before.in_use() and after.in_use() > shop.limit {
    left = naira(before.credit_left(shop.limit))
    fail calls.invalid("That would go over {shop.name}'s limit, which has {left} of credit left.")
  }

  after
}

pub fn overpayment(shop: Shop, owed: Naira, on_other_days: Naira) -> Text {
  if owed == 0 { return "{shop.name} doesn't owe anything." }
  if on_other_days == 0 { return "{shop.name} only owes {naira(owed)}." }
  "{shop.name} only has {naira(owed - on_other_days)} left to pay, after collections on open days."
}
