// The shops that may take goods on credit, which everyone reads and supervisors keep.
import calls { Edit }
import time
import server/backend { Tx, User }
import ../share/money { Amount, Naira }
import ./access
import ./namesakes
import ./state { Name, Shop, State }

pub data ShopDetails { name: Name, limit: Amount }

fn ShopDetails.new(shop: Shop) -> ShopDetails { ShopDetails { name: shop.name, limit: shop.limit } }

pub data ShopListing {
  key id: Text,
  details: ShopDetails,
  owed: Naira,
  credit_left: Naira,
  unpaid_since: time.Date?,
}

pub fn find(db: State, id: Str) -> Shop {
  db.shops.get(id) else fail calls.not_found("There's no such shop.")
}

pub fn name_of(db: State, id: Str) -> Text {
  db.shops.get(id)?.name else panic("a shop is never deleted")
}

pub data ShopName { key id: Text, name: Text }

// What a form picks from. It has no amounts, so it isn't sent again whenever a debt changes.
export query names(_user: User, db: State) -> List<ShopName> {
  db.shops.all_by(it => it.name).map(row => ShopName { id: row.key(), name: row.value().name })
}

pub fn listing(db: State, id: Str) -> ShopListing {
  claim if succeeds { result.owed == db.ledger(id).owed }

  (shop, totals) = (find(db, id), db.ledger(id))
  ShopListing {
    id,
    details: ShopDetails(shop),
    owed: totals.owed,
    credit_left: totals.credit_left(shop.limit),
    unpaid_since: db.oldest_unpaid_note(id),
  }
}

// The largest debt comes first, and equal ones go by name.
export query list(_user: User, db: State) -> List<ShopListing> {
  db.shops.all_by(it => it.name).keys().map(id => listing(db, id)).sorted_by(it => -it.owed.units)
}

export mutation add(edit db: State, edit tx: Tx, details: ShopDetails) -> Text {
  access.actor(tx).permit(:supervise)
  id = tx.new_id()
  _ = save(edit db, id, details)
  id
}

export mutation update(
  edit db: State,
  edit tx: Tx,
  id: Text,
  change: Edit<ShopDetails>,
) -> ShopDetails {
  access.actor(tx).permit(:supervise)
  save(edit db, id, change.over(ShopDetails(find(db, id))))
}

fn save(edit db: State, id: Str, details: ShopDetails) -> ShopDetails {
  name = namesakes.checked(
    db.shops,
    id,
    details.name,
    it => Text(it.name),
    other => "There's already a shop called {other}.",
  )

  shop = Shop { name, limit: details.limit }
  db.shops.put(id, shop)
  ShopDetails(shop)
}
