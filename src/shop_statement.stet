// All that has gone into a shop's debt, for clerks and supervisors.
import time
import server/backend { User }
import ../share/depot_time { depot_date }
import ../share/money { Naira }
import ./access
import ./access { Viewer }
import ./account
import ./shops
import ./shops { ShopListing }
import ./state { PaidBy, State }
import ./vans

pub type ShopItem = note(van: Text) | collection(van: Text) | payment(means: PaidBy, at: Moment)

// `id` is the day's or the payment's, and `by` is the day's driver or whoever recorded the payment.
pub data ShopEntry {
  id: Text,
  date: time.Date,
  item: ShopItem,
  amount: Naira,
  by: Text,
  cancellation: Text? = none,
}

pub data ShopStatement {
  shop: ShopListing,
  open_collections: Naira,
  entries: List<ShopEntry>,
  may_record: Bool,
}

export query of(user: User, db: State, shop_id: Text) -> ShopStatement {
  viewer = access.viewer(user)
  viewer.permit(:see_depot)
  ShopStatement {
    shop: shops.listing(db, shop_id),
    open_collections: db.ledger(shop_id).open_collections,
    entries: entries(db, viewer, shop_id),
    may_record: viewer.may(:supervise),
  }
}

// The latest comes first.
fn entries(db: State, viewer: Viewer, shop_id: Str) -> List<ShopEntry> {
  var found = List<ShopEntry>()
  for (id, day) in access.cleared_days_of_shop(db, viewer, shop_id) {
    (van, by) = (vans.find(db, day.van_id).name, account.name_of(db, day.driver_id))
    if day.figures.collections.get(shop_id) is some(amount) {
      found.push(ShopEntry { id, date: day.date, item: :collection(van), amount, by })
    }

    if day.figures.count?.notes.get(shop_id) is some(amount) {
      found.push(ShopEntry { id, date: day.date, item: :note(van), amount, by })
    }
  }

  for (id, paid) in access.payments(db, viewer, shop_id) {
    found.push(ShopEntry {
      id,
      date: depot_date(paid.at),
      item: :payment(paid.means, paid.at),
      amount: paid.amount,
      by: account.name_of(db, paid.recorded_by),
      cancellation: paid.cancellation,
    })
  }

  found.sorted_by(entry => entry.date).reversed()
}
