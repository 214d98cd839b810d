// All that has gone into a shop's debt, which everyone reads.
import time
import server/backend { User }
import ../share/depot_time { depot_date }
import ../share/money { Naira }
import ./access
import ./access { ShopDay, ShopPart, Viewer }
import ./account
import ./shops
import ./shops { ShopListing }
import ./state { PaidBy, Payment, State }
import ./vans

pub type ShopItem = note | collection | payment(PaidBy)

// The day or the payment that a line comes from. A driver is only told of their own days. They
// aren't sent the others' ids either, since an id tells when it was made.
pub type Source =
  | day(id: Text, van: Text, driver: Text)
  | depot(id: Text, at: Moment, recorded_by: Text, cancellation: Text?)
  | withheld

pub data ShopEntry {
  date: time.Date,
  item: ShopItem,
  amount: Naira,
  is_canceled: Bool = false,
  source: Source,
}

pub data ShopStatement {
  shop: ShopListing,
  open_collections: Naira?,  // none for a driver, since it tells of days that are still open
  entries: List<ShopEntry>,
  may_record: Bool,
}

export query of(user: User, db: State, shop_id: Text) -> ShopStatement {
  viewer = access.viewer(user)
  ShopStatement {
    shop: shops.listing(db, shop_id),
    open_collections: if viewer.may(:see_depot) {
      db.ledger(shop_id).open_collections
    } else {
      none
    },
    entries: entries(db, viewer, shop_id),
    may_record: viewer.may(:supervise),
  }
}

// The latest comes first.
fn entries(db: State, viewer: Viewer, shop_id: Str) -> List<ShopEntry> {
  from_days = access.cleared_days_of_shop(db, viewer, shop_id).flat_map(it => day_entries(db, it))
  payments = db.payments.all_with_key(it => it.shop, shop_id).to_list()
  found = from_days + payments.map(((id, paid)) => payment_entry(db, viewer, id, paid))
  found.sorted_by(entry => entry.date).reversed()
}

fn day_entries(db: State, shop_day: ShopDay) -> List<ShopEntry> {
  ShopPart { date, note, collected } = shop_day.part
  source: Source = match shop_day.whole {
    some((id, day)) => :day(id, vans.find(db, day.van_id).name, account.name_of(db, day.driver_id))
    none => :withheld
  }

  var found = List<ShopEntry>()
  if collected > 0 {
    found.push(ShopEntry { date, item: :collection, amount: collected, source })
  }

  if note > 0 {
    found.push(ShopEntry { date, item: :note, amount: note, source })
  }

  found
}

// A supervisor's reason for canceling may name a driver, so it's kept within the depot.
fn payment_entry(db: State, viewer: Viewer, id: Str, paid: Payment) -> ShopEntry {
  ShopEntry {
    date: depot_date(paid.at),
    item: :payment(paid.means),
    amount: paid.amount,
    is_canceled: paid.cancellation is not none,
    source: if viewer.may(:see_depot) {
      :depot(id, paid.at, account.name_of(db, paid.recorded_by), paid.cancellation)
    } else {
      :withheld
    },
  }
}
