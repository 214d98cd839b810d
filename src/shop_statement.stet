// All that has gone into a shop's debt, for clerks and supervisors.
import time
import server/backend { User }
import ../share/depot_time { depot_date }
import ../share/money { Naira }
import ./access
import ./access { Viewer }
import ./account
import ./shops
import ./shops { ShopListing }
import ./state { PaidBy, State }
import ./vans

pub type ShopItem = note | collection | payment(PaidBy)

// The day or the payment that a line comes from.
pub type Source =
  | day(id: Text, van: Text, driver: Text)
  | depot(id: Text, at: Moment, recorded_by: Text, cancellation: Text?)

pub data ShopEntry {
  date: time.Date,
  item: ShopItem,
  amount: Naira,
  is_canceled: Bool = false,
  source: Source,
}

pub data ShopStatement {
  shop: ShopListing,
  open_collections: Naira,
  entries: List<ShopEntry>,
  may_record: Bool,
}

export query of(user: User, db: State, shop_id: Text) -> ShopStatement {
  viewer = access.viewer(user)
  viewer.permit(:see_depot)
  ShopStatement {
    shop: shops.listing(db, shop_id),
    open_collections: db.ledger(shop_id).open_collections,
    entries: entries(db, viewer, shop_id),
    may_record: viewer.may(:supervise),
  }
}

// The latest comes first.
fn entries(db: State, viewer: Viewer, shop_id: Str) -> List<ShopEntry> {
  var found = List<ShopEntry>()
  for (id, day) in access.cleared_days_of_shop(db, viewer, shop_id) {
    source = Source.day(id, vans.find(db, day.van_id).name, account.name_of(db, day.driver_id))
    if day.figures.collections.get(shop_id) is some(amount) {
      found.push(ShopEntry { date: day.date, item: :collection, amount, source })
    }

    if day.figures.count?.notes.get(shop_id) is some(amount) {
      found.push(ShopEntry { date: day.date, item: :note, amount, source })
    }
  }

  for (id, paid) in access.payments(db, viewer, shop_id) {
    found.push(ShopEntry {
      date: depot_date(paid.at),
      item: :payment(paid.means),
      amount: paid.amount,
      is_canceled: paid.cancellation is not none,
      source: :depot(id, paid.at, account.name_of(db, paid.recorded_by), paid.cancellation),
    })
  }

  found.sorted_by(entry => entry.date).reversed()
}
