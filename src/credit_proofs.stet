// What every mutation is proved to keep true of the shops, going by the saved rows alone.
part of state

// A shop's ledger is exactly what its days and payments come to, and its debt covers all that's
// being collected from it.
spec fn State.adds_up_for(self, shop_id: Str) -> Bool {
  totals = @ledger(shop_id)
  totals.owed.units == @kobo_of(shop_id, :owed) - @payments.sum(it => kobo_paid(it, shop_id))
    and totals.open_credit.units == @kobo_of(shop_id, :open_credit)
    and totals.open_collections.units == @kobo_of(shop_id, :open_collections)
    and totals.open_collections <= totals.owed
}

spec fn State.kobo_of(self, shop_id: Str, total: Total) -> Int {
  @days.sum(row => kobo_in(row, shop_id, total))
}

spec fn deals_with(day: Day, shop_id: Str) -> Bool {
  day.figures.count?.notes.get(shop_id) is not none or day.figures.collections.has(shop_id)
}

// A day's note less its collection, in kobo, once it's cleared.
pub spec fn State.lent_on(self, shop_id: Str, day_id: Str) -> Int {
  row = @days.row(day_id) else return 0
  kobo_in(row, shop_id, :owed)
}

pub spec fn State.lent(self, shop_id: Str) -> Int { @kobo_of(shop_id, :owed) }

pub spec fn State.paid(self, shop_id: Str) -> Int { @payments.sum(it => kobo_paid(it, shop_id)) }

pub spec fn State.being_collected(self, shop_id: Str) -> Int {
  @kobo_of(shop_id, :open_collections)
}

pub spec fn State.shops_add_up(self) -> Bool {
  opaque

  every shop_id: Text { @adds_up_for(shop_id) }
}

pub proof fn a_new_depot_adds_up() { claim State {}.shops_add_up() }

// So does one that was saved before there was any credit.
pub proof fn a_depot_without_credit_adds_up(db: State, shop_id: Text) {
  require db.ledgers.size() == 0, db.payments.size() == 0
  require every id: Text {
    if db.saved_day(id) is some(day) {
      day.figures.notes().is_empty() and day.figures.collections.is_empty()
    }
  }

  claim db.adds_up_for(shop_id)

  adds_nothing(db, shop_id, :owed)
  adds_nothing(db, shop_id, :open_credit)
  adds_nothing(db, shop_id, :open_collections)
}

proof fn adds_nothing(db: State, shop_id: Text, total: Total) {
  require every id: Text {
    if db.days.row(id) is some(row) { kobo_in(row, shop_id, total) == 0 }
  }

  claim db.kobo_of(shop_id, total) == 0

  spec rows = db.days.contents().entry_list()
  prove every it in rows { kobo_in(it.value, shop_id, total) == 0 }
  prove rows.sum(it => kobo_in(it.value, shop_id, total)) == 0
}

pub proof fn no_shop_owes_less_than_nothing(db: State, shop_id: Text) {
  claim if db.shops_add_up() { db.ledger(shop_id).owed >= 0 }
}

// What saving `day` over `was` has to do to one shop's ledger.
pub spec fn is_posted(
  before: Ledger,
  after: Ledger,
  shops: Shops,
  was: Day,
  day: Day,
  id: Str,
) -> Bool {
  after.owed.units - before.owed.units == kobo_on(day, id, :owed) - kobo_on(was, id, :owed)
    and after.open_credit.units - before.open_credit.units
      == kobo_on(day, id, :open_credit) - kobo_on(was, id, :open_credit)
    and after.open_collections.units - before.open_collections.units
      == kobo_on(day, id, :open_collections) - kobo_on(was, id, :open_collections)
    and (after.open_collections <= after.owed or before.open_collections > before.owed)
    and keeps_limit(before, after, shops.row(id))
}

pub proof fn posting_adds_up(before: State, after: State, id: Text, was: Day, day: Day) {
  require identical(before.saved_day(id), some(was)), identical(after.saved_day(id), some(day))
  require after.days.differs_only_at(before.days, id), identical(after.payments, before.payments)
  require every shop_id: Text {
    is_posted(before.ledger(shop_id), after.ledger(shop_id), before.shops, was, day, shop_id)
  }

  claim if before.shops_add_up() { after.shops_add_up() }
}
