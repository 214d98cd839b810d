// A shop's running totals. They're saved, since adding up years of days for each shop on the list
// would be slow, and `State.rules` holds them to the days and the payments.
import ../share/money { Naira }
import ./day { Day }

pub data Ledger {
  owed: Naira = 0,
  open_credit: Naira = 0,       // each open day's excess of its note over its collection
  open_collections: Naira = 0,  // on days that aren't cleared
}

pub fn Ledger.in_use(self) -> Naira { @owed + @open_credit }

pub fn Ledger.credit_left(self, limit: Naira) -> Naira { max(limit - @in_use(), 0) }

// What the shop would still owe if every open day's collection were taken off.
pub fn Ledger.left_to_pay(self) -> Naira { @owed - @open_collections }

// What one day adds to a shop's totals.
pub fn share_of(day: Day, shop_id: Str) -> Ledger {
  (note, collected) = (day.figures.note_from(shop_id), day.figures.collected_from(shop_id))
  if day.is_cleared() { return Ledger { owed: note - collected } }
  Ledger { open_credit: max(note - collected, 0), open_collections: collected }
}

// The totals once a day's share of them has changed.
pub fn Ledger.moved(self, from: Ledger, to: Ledger) -> Ledger {
  Ledger {
    owed: @owed - from.owed + to.owed,
    open_credit: @open_credit - from.open_credit + to.open_credit,
    open_collections: @open_collections - from.open_collections + to.open_collections,
  }
}
