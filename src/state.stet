// What the server saves. Rows are held in memory, and each change is synced to a log on disk before
// the reply is sent. rules.stet says how they may change.
part credit_proofs
part credit_rules
part day_rules
part history_rules
part list_rules
part repayment_rules
part rules
part state_proofs

import time
import unicode
import server/members
import server/private_rows { Private }
import server/saved_state
import server/store
import ../share/depot_time { depot_date, month_of }
import ../share/figures { Figures, Kind }
import ../share/money { Amount, Naira, Price }
import ../share/naming
import ../share/plates { is_same_plate, plate_key }
import ./day { Day, Response }
import ./headings
import ./ledger { Ledger }
import ./roles { Role }

// A form shows the message that follows each `where`.
pub type UserName = Text
  where not it.is_blank() and it.char_count() <= 100, "Enter a name of up to 100 characters."

pub type Name = Text
  where not it.is_blank() and it.char_count() <= 60, "Enter a name of up to 60 characters."

// A table of things that have names, by their ids. Two names clash if they have the same
// `naming.key`, which namesakes.stet refuses and `State.rules` guards. A unique index can't go by
// that, since earlier releases saved names that share one.
//
// The `name` indexes below go by `unicode.name_key`, which is what those releases compared. It
// ignores case, but not the spaces inside a name or every invisible character. Names that it takes
// for the same always clash, so those indexes refuse nothing more. They're a backstop that holds
// for all saved rows, and the shops are listed in the order of theirs.
pub type Named<V, By: store.Indexes<Text, V>> = store.Table<Text, V, store.InMemory, By>

pub type Category = drinks | soap | other

// A product is never deleted, since days refer to it. One that's no longer sold can't be loaded.
pub data Product { name: Name, category: Category, price: Price, is_on_sale: Bool = true }

pub data ProductIndexes { name: store.Index<Text> }

pub ProductIndexes is store.Indexes<Text, Product> {
  fn add_keys(edit self, _id: Text, product: Product) {
    @name.add_unique(unicode.name_key(product.name))
  }
}

pub type Plate = Text
  where it.size <= 16 and not plate_key(it).is_empty(), "Enter a plate of up to 16 characters."

// A van is never deleted either.
pub data Van { name: Name, plate: Plate, is_in_service: Bool = true }

pub data VanIndexes { name: store.Index<Text>, plate: store.Index<Text> }

pub VanIndexes is store.Indexes<Text, Van> {
  fn add_keys(edit self, _id: Text, van: Van) {
    @name.add_unique(unicode.name_key(van.name))
    @plate.add_unique(plate_key(van.plate))
  }
}

// A day belongs to its driver. The `open` indexes have only the days that aren't cleared.
pub data DayIndexes {
  van: store.Index<Text>,
  driver: store.Index<Text>,
  month: store.Index<time.Date>,  // by its first day
  driver_month: store.Index<(Text, time.Date)>,
  charged_driver: store.Index<Text>,
  open_van: store.Index<Text>,
  open_driver: store.Index<Text>,
  // These have each cleared day on which a shop has a note or a collection. A date's total is its
  // notes, in kobo.
  shop: store.Index<Text>,
  shop_date: store.Index<(Text, time.Date)>,
}

pub DayIndexes is store.Indexes<Text, Private<Day>> {
  fn add_keys(edit self, _id: Text, stored: Private<Day>) {
    day = stored.read_for_index(@van)
    @van.add(day.van_id)
    @driver.add(day.driver_id)
    month = month_of(day.date).first_day()
    @month.add(month)
    @driver_month.add((day.driver_id, month))
    if day.charges is some(charges) and charges.total() > 0 { @charged_driver.add(day.driver_id) }
    if not day.is_cleared() {
      @open_van.add(day.van_id)
      @open_driver.add(day.driver_id)
    } else {
      add_shops(edit @shop, edit @shop_date, day)
    }
  }
}

fn add_shops(edit shops: store.Index<Text>, edit dates: store.Index<(Text, time.Date)>, day: Day) {
  claim every id: Text {
    shops.has(id) == ((old shops).has(id) or deals_with(day, id))
  }

  shop_ids = day.figures.shop_ids()
  for shop_id in shop_ids {
    invariant every id: Text {
      shops.has(id) == ((old shops).has(id) or (shop_ids.has(id) and not _rest.has(id)))
    }

    shops.add(shop_id)
    dates.add_amount((shop_id, day.date), day.figures.note_from(shop_id).units)
  }
}

// A line in a day's history.
pub data Event { at: Moment, user_id: Text, what: Text, detail: Text }

pub data EventIndexes { correction: store.Index<(Text, Text)> }  // by day, and by who made it

pub EventIndexes is store.Indexes<(Text, Text), Private<Event>> {
  fn add_keys(edit self, key: (Text, Text), stored: Private<Event>) {
    event = stored.read_for_index(@correction)
    if headings.is_correction(event.what) { @correction.add((key.0, event.user_id)) }
  }
}

pub type Means = cash | transfer | wages

// Money that a driver has paid toward their charges. `cancellation` says why it no longer counts.
pub data Repayment {
  at: Moment,
  amount: Amount,
  means: Means,
  recorded_by: Text,
  cancellation: Text? = none,
}

// What it takes off the debt.
pub fn Repayment.repaid(self) -> Naira {
  if @cancellation is none { @amount } else { 0 }
}

// A shop that may take goods on credit. It's never deleted.
pub data Shop { name: Name, limit: Amount }

pub data ShopIndexes { name: store.Index<Text> }

pub ShopIndexes is store.Indexes<Text, Shop> {
  fn add_keys(edit self, _id: Text, shop: Shop) { @name.add_unique(unicode.name_key(shop.name)) }
}

pub type Shops = store.Table<Text, Shop, store.InMemory, ShopIndexes>
pub type Ledgers = store.Table<Text, Ledger>

pub type PaidBy = cash | transfer

// Money that a shop has paid straight to the depot. `cancellation` says why it no longer counts.
pub data Payment {
  shop_id: Text,
  at: Moment,
  amount: Amount,
  means: PaidBy,
  recorded_by: Text,
  cancellation: Text? = none,
}

pub data PaymentIndexes { shop: store.Index<Text> }

pub PaymentIndexes is store.Indexes<Text, Payment> {
  fn add_keys(edit self, _id: Text, payment: Payment) { @shop.add(payment.shop_id) }
}

pub type State {
  // By user id. Show these to others, and not email addresses.
  pub names: store.Table<Text, UserName> = store.Table(),
  pub products: store.Table<Text, Product, store.InMemory, ProductIndexes> = store.Table(),
  pub vans: store.Table<Text, Van, store.InMemory, VanIndexes> = store.Table(),
  pub days: store.Table<Text, Private<Day>, store.InMemory, DayIndexes> = store.Table(),
  // By day, in order.
  pub events: store.Table<(Text, Text), Private<Event>, store.InMemory, EventIndexes> =
    store.Table(),
  pub repayments: store.Table<(Text, Text), Private<Repayment>> = store.Table(),  // by driver
  pub shops: Shops = store.Table(),
  pub ledgers: Ledgers = store.Table(),  // by shop
  pub payments: store.Table<Text, Payment, store.InMemory, PaymentIndexes> = store.Table(),
}

pub State is store.Tables

pub fn State.has_gone_out(self, van_id: Str) -> Bool {
  claim result == any id: Text { @saved_day(id)?.van_id == van_id }

  @days.count_by(it => it.van, van_id) > 0
}

pub fn State.has_open_day_for_van(self, van_id: Str) -> Bool {
  claim result == any id: Text { @open_day(id)?.van_id == van_id }

  @days.count_by(it => it.open_van, van_id) > 0
}

pub fn State.has_open_day_for_driver(self, driver_id: Str) -> Bool {
  claim result == any id: Text { @open_day(id)?.driver_id == driver_id }

  @days.count_by(it => it.open_driver, driver_id) > 0
}

pub fn State.corrections_by(self, user_id: Str, day_id: Str) -> Int {
  @events.count_by(it => it.correction, (day_id, user_id))
}

pub fn ledger_in(ledgers: Ledgers, shop_id: Str) -> Ledger { ledgers.get(shop_id) else Ledger {} }

pub fn State.ledger(self, shop_id: Str) -> Ledger { ledger_in(@ledgers, shop_id) }

// The oldest notes are settled first, so what a shop owes is on its newest.
pub fn State.oldest_unpaid_note(self, shop_id: Str) -> time.Date? {
  var unpaid = @ledger(shop_id).owed.units, date: time.Date? = none
  for row in @days.all_by(it => it.shop_date).under(shop_id).reversed() {
    if unpaid <= 0 { break }
    key = row.walk_key()
    if date == key.1 { continue }
    unpaid -= @days.sum_by(it => it.shop_date, key)
    date = key.1
  }

  date
}

// The cleared days on which a shop has a note or a collection, oldest first.
pub fn State.shop_day_ids(self, shop_id: Str) -> List<Text> {
  claim result.sum(id => @lent_on(shop_id, id)) == @lent(shop_id)

  ids = @days.all_with_key(it => it.shop, shop_id).keys()
  spec all_ids = @days.contents().entry_list().map(it => it.key)
  prove all_ids.all_distinct(it => it)
  prove all_ids.sum(id => @lent_on(shop_id, id)) == @lent(shop_id)
  prove every id: Text { @lent_on(shop_id, id) == 0 or ids.has(id) }
  proof same_total(ids, all_ids, id => @lent_on(shop_id, id))
  ids
}

pub fn State.payments_of(self, shop_id: Str) -> List<(Text, Payment)> {
  claim result.sum(((_, paid)) => kobo_paid(paid, shop_id)) == @paid(shop_id)
  claim every (_, paid) in result { paid.shop_id == shop_id }

  rows = @payments.all_with_key(it => it.shop, shop_id).to_list()
  spec all_rows = @payments.contents().entry_list().map(it => (it.key, it.value))
  prove all_rows.sum(((_, paid)) => kobo_paid(paid, shop_id)) == @paid(shop_id)
  proof same_total(rows, all_rows, ((_, paid)) => kobo_paid(paid, shop_id))
  rows
}

// The days that have cost a driver something, oldest first.
pub fn State.charged_day_ids(self, driver_id: Str) -> List<Text> {
  claim result.sum(id => @charge_on(driver_id, id)) == @charged(driver_id)
  claim every id in result { @charge_on(driver_id, id) > 0 }

  ids = @days.all_with_key(it => it.charged_driver, driver_id).keys()
  spec all_ids = @days.entries().map(it => it.0)
  prove all_ids.all_distinct(it => it)
  prove all_ids.sum(id => @charge_on(driver_id, id)) == @charged(driver_id)
  prove every id: Text { @charge_on(driver_id, id) == 0 or ids.has(id) }
  proof same_total(ids, all_ids, id => @charge_on(driver_id, id))
  ids
}

pub fn State.repayments_of(self, driver_id: Str) -> List<((Text, Text), Private<Repayment>)> {
  claim result.sum(((key, row)) => repaid_by(driver_id, key, row)) == @repaid(driver_id)
  claim every (key, _) in result { key.0 == driver_id }

  rows = @repayments.all().under(driver_id).to_list()
  proof same_total(rows, @repayments.entries(), ((key, row)) => repaid_by(driver_id, key, row))
  rows
}

pub const database = saved_state.Database<State>.new()

// Users sign in with an email address that they've shown is theirs. Their session is in a cookie.
pub const store_options: saved_state.Options = saved_state.Options {
  members: members.Options {
    token_transport: :cookie,
    names: :confirmed_emails,
    // This lets an admin who leaves be removed by another.
    top_role: Role.admin.rank(),
  },
}
