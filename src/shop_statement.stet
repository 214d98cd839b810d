// All that has gone into a shop's debt, which everyone reads.
import time
import server/backend { User }
import ../share/depot_time { depot_date }
import ../share/money { Naira }
import ./access
import ./access { ShopDay, ShopPart, Viewer }
import ./account
import ./ledger { Ledger }
import ./roles { Role }
import ./shops
import ./shops { ShopListing }
import ./state { PaidBy, Payment, State }
import ./vans

pub type ShopItem = note | collection | payment(PaidBy)

// The day or the payment that a line comes from. A driver is only told of their own days. They
// aren't sent the others' ids either, since an id tells when it was made.
pub type Source =
  | day(id: Text, van: Text, driver: Text)
  | depot(id: Text, at: Moment, recorded_by: Text, cancellation: Text?)
  | withheld

pub data ShopEntry {
  date: time.Date,
  item: ShopItem,
  amount: Naira,
  is_canceled: Bool = false,
  source: Source,
}

// What drivers have collected on days that aren't cleared, and the debt that's left after that.
pub data OpenCollections { total: Naira, left_to_pay: Naira }

pub data ShopStatement {
  shop: ShopListing,
  open_collections: OpenCollections?,
  entries: List<ShopEntry>,
  may_record: Bool,
}

// What a line adds to the debt, as someone who reads it would reckon.
spec fn kobo_added(entry: ShopEntry) -> Int {
  if entry.is_canceled { return 0 }
  if entry.item is :note { entry.amount.units } else { -entry.amount.units }
}

spec fn is_for_driver(db: State, driver_id: Str, source: Source) -> Bool {
  match source {
    :day(id, _, _) => db.days.row(id)?.owner == driver_id
    :depot(_, _, _, _) => false
    :withheld => true
  }
}

export query of(user: User, db: State, shop_id: Text) -> ShopStatement {
  // Whoever asks, the lines add up to the debt. Every mutation keeps `shops_add_up` true.
  claim if succeeds and db.shops_add_up() {
    result.entries.sum(kobo_added) == result.shop.owed.units
  }

  // Whoever asks is told of the open days' collections, if there are any, and what they leave.
  claim if succeeds and db.shops_add_up() {
    collected = db.being_collected(shop_id)
    match result.open_collections {
      some(open) => collected != 0
        and open.total.units == collected
        and open.left_to_pay.units == db.lent(shop_id) - db.paid(shop_id) - collected
        and open.left_to_pay >= 0
      none => collected == 0
    }
  }

  claim if succeeds and user.role == Role.driver.rank() {
    every entry in result.entries { is_for_driver(db, user.id, entry.source) }
  }

  viewer = access.viewer(user)
  ShopStatement {
    shop: shops.listing(db, shop_id),
    open_collections: open_collections(db.ledger(shop_id)),
    entries: entries(db, viewer, shop_id),
    may_record: viewer.may(:supervise),
  }
}

fn open_collections(totals: Ledger) -> OpenCollections? {
  if totals.open_collections == 0 { return none }
  OpenCollections { total: totals.open_collections, left_to_pay: totals.left_to_pay() }
}

// The latest comes first.
fn entries(db: State, viewer: Viewer, shop_id: Str) -> List<ShopEntry> {
  claim if succeeds {
    result.sum(kobo_added) == db.lent(shop_id) - db.paid(shop_id)
  }

  claim if succeeds and viewer.role is :driver {
    every entry in result { is_for_driver(db, viewer.id, entry.source) }
  }

  (days, payments) = (access.cleared_days_of_shop(db, viewer, shop_id), db.payments_of(shop_id))
  var found = List<ShopEntry>()
  for at, shop_day in days {
    invariant found.sum(kobo_added)
      == days[..at].sum(it => it.part.note.units - it.part.collected.units)
    invariant viewer.role is not :driver
      or every it in found { is_for_driver(db, viewer.id, it.source) }

    found.extend(day_entries(db, shop_day))
  }

  found.extend(payments.map(((id, paid)) => payment_entry(db, viewer, id, paid)))
  prove found.sum(kobo_added) == db.lent(shop_id) - db.paid(shop_id)
  found.sorted_by(entry => entry.date).reversed()
}

fn day_entries(db: State, shop_day: ShopDay) -> List<ShopEntry> {
  claim if succeeds {
    result.sum(kobo_added) == shop_day.part.note.units - shop_day.part.collected.units
  }

  claim if succeeds {
    every entry in result {
      entry.source is :withheld or (entry.source is :day(id, _, _) and shop_day.whole?.0 == id)
    }
  }

  ShopPart { date, note, collected } = shop_day.part
  source: Source = match shop_day.whole {
    some((id, day)) => :day(id, vans.find(db, day.van_id).name, account.name_of(db, day.driver_id))
    none => :withheld
  }

  var found = List<ShopEntry>()
  if collected > 0 {
    found.push(ShopEntry { date, item: :collection, amount: collected, source })
  }

  if note > 0 {
    found.push(ShopEntry { date, item: :note, amount: note, source })
  }

  found
}

// A supervisor's reason for canceling may name a driver, so it's kept within the depot.
fn payment_entry(db: State, viewer: Viewer, id: Str, paid: Payment) -> ShopEntry {
  ShopEntry {
    date: depot_date(paid.at),
    item: :payment(paid.means),
    amount: paid.amount,
    is_canceled: paid.cancellation is not none,
    source: if viewer.may(:see_depot) {
      :depot(id, paid.at, account.name_of(db, paid.recorded_by), paid.cancellation)
    } else {
      :withheld
    },
  }
}
