// What the server saves, and the rules that every change has to follow. Rows are held in memory,
// and each change is synced to a log on disk before the reply is sent.
part day_rules

import time
import unicode
import server/members
import server/private_rows { Private }
import server/saved_state
import server/store
import ../share/depot_time { month_of }
import ../share/figures { Kind }
import ../share/money { Amount, Naira, Price }
import ../share/plates { plate_key }
import ./day { Day, Response }
import ./roles { Role }

// A form shows the message that follows each `where`.
pub type UserName = Text
  where not it.is_blank() and it.char_count() <= 100, "Enter a name of up to 100 characters."

pub type Name = Text
  where not it.is_blank() and it.char_count() <= 60, "Enter a name of up to 60 characters."

pub type Category = drinks | soap | other

// A product is never deleted, since days refer to it. One that's no longer sold can't be loaded.
pub data Product { name: Name, category: Category, price: Price, is_on_sale: Bool = true }

pub data ProductIndexes { name: store.Index<Text> }

pub ProductIndexes is store.Indexes<Text, Product> {
  fn add_keys(edit self, _id: Text, product: Product) {
    @name.add_unique(unicode.name_key(product.name))
  }
}

pub type Plate = Text
  where it.size <= 16 and not plate_key(it).is_empty(), "Enter a plate of up to 16 characters."

// A van is never deleted either.
pub data Van { name: Name, plate: Plate, is_in_service: Bool = true }

pub data VanIndexes { name: store.Index<Text>, plate: store.Index<Text> }

pub VanIndexes is store.Indexes<Text, Van> {
  fn add_keys(edit self, _id: Text, van: Van) {
    @name.add_unique(unicode.name_key(van.name))
    @plate.add_unique(plate_key(van.plate))
  }
}

// A day belongs to its driver. The `open` indexes have only the days that aren't cleared.
pub data DayIndexes {
  van: store.Index<Text>,
  driver: store.Index<Text>,
  month: store.Index<time.Date>,  // by its first day
  driver_month: store.Index<(Text, time.Date)>,
  charged_driver: store.Index<Text>,
  open_van: store.Index<Text>,
  open_driver: store.Index<Text>,
}

pub DayIndexes is store.Indexes<Text, Private<Day>> {
  fn add_keys(edit self, _id: Text, stored: Private<Day>) {
    day = stored.read_for_index(@van)
    @van.add(day.van_id)
    @driver.add(day.driver_id)
    month = month_of(day.date).first_day()
    @month.add(month)
    @driver_month.add((day.driver_id, month))
    if day.charges is some(charges) and charges.total() > 0 { @charged_driver.add(day.driver_id) }
    if not day.is_cleared() {
      @open_van.add(day.van_id)
      @open_driver.add(day.driver_id)
    }
  }
}

// A line in a day's history.
pub data Event { at: Moment, user_id: Text, what: Text, detail: Text }

pub type Means = cash | transfer | wages

// Money that a driver has paid toward their charges. `cancellation` says why it no longer counts.
pub data Repayment {
  at: Moment,
  amount: Amount,
  means: Means,
  recorded_by: Text,
  cancellation: Text? = none,
}

pub fn Repayment.credit(self) -> Naira {
  if @cancellation is none { @amount } else { 0 }
}

pub type State {
  // By user id. Show these to others, and not email addresses.
  pub names: store.Table<Text, UserName> = store.Table(),
  pub products: store.Table<Text, Product, store.InMemory, ProductIndexes> = store.Table(),
  pub vans: store.Table<Text, Van, store.InMemory, VanIndexes> = store.Table(),
  pub days: store.Table<Text, Private<Day>, store.InMemory, DayIndexes> = store.Table(),
  pub events: store.Table<(Text, Text), Private<Event>> = store.Table(),  // by day, in order
  pub repayments: store.Table<(Text, Text), Private<Repayment>> = store.Table(),  // by driver
}

pub State is store.Tables

pub fn State.has_open_day_for_van(self, van_id: Str) -> Bool {
  @days.count_by(it => it.open_van, van_id) > 0
}

pub fn State.has_open_day_for_driver(self, driver_id: Str) -> Bool {
  @days.count_by(it => it.open_driver, driver_id) > 0
}

pub const database = saved_state.Database<State>.new()

// Users sign in with an email address that they've shown is theirs. Their session is in a cookie.
pub const store_options: saved_state.Options = saved_state.Options {
  members: members.Options {
    token_transport: :cookie,
    names: :confirmed_emails,
    // This lets an admin who leaves be removed by another.
    top_role: Role.admin.rank(),
  },
}

pub State is saved_state.Stored {
  keeps_members = true
  keeps_jobs = true
  staff_role = Role.supervisor.rank()  // The lowest rank for an export that takes `Staff`.

  // This runs after every change, whichever mutation made it. If a rule is broken, nothing is
  // saved. Each `proved require` has `stet prove` show that no mutation can break that rule.
  fn rules(before: State, after: State, edit tx: saved_state.Tx) {
    State { names, products, vans, days, events, repayments } = after
    is_supervisor = tx.role >= Role.supervisor.rank()

    only_own_name = names.all_changes(before.names, (member_id, _, _) => member_id == tx.user_id)
    tx.guard_rule("only a supervisor names someone else", only_own_name or is_supervisor)

    kept_prices = tx.keeps_rule(
      "only a supervisor changes the price list",
      products.all_changes(
        before.products,
        (_, _, product) => is_supervisor and product is not none,
      ),
    )
    proved require kept_prices

    kept_vans = tx.keeps_rule(
      "only a supervisor changes the vans",
      vans.all_changes(before.vans, (_, _, van) => is_supervisor and van is not none),
    )
    proved require kept_vans

    kept_days = tx.keeps_rule(
      "a day is never deleted or given to someone else",
      days.all_changes(
        before.days,
        (_, _, day) => day is some(row) and row.owner == opened(row).driver_id,
      ) and every_day(before, after, keeps_identity),
    )
    proved require kept_days

    kept_counts = tx.keeps_rule(
      "only a clerk records a load or a count, and never for their own day",
      every_day(before, after, (was, day) => only_clerk_counts(was, day, tx)),
    )
    proved require kept_counts

    tx.guard_rule(
      "cartons are loaded at the list price, and keep it",
      every_day(before, after, (was, day) => keeps_prices(before, was, day)),
    )

    kept_sales = tx.keeps_rule(
      "only a day's driver enters its sales",
      every_day(before, after, (was, day) => only_driver_sells(was, day, tx)),
    )
    proved require kept_sales

    kept_answers = tx.keeps_rule(
      "only a day's driver accepts or contests a shortage",
      every_day(before, after, (was, day) => {
        only_driver_answers(was?.stock, day.stock, day, tx)
          and only_driver_answers(was?.cash, day.cash, day, tx)
      }),
    )
    proved require kept_answers

    kept_rulings = tx.keeps_rule(
      "only an impartial supervisor rules, and for no more than is short",
      every_day(before, after, (was, day) => {
        rules_fairly(was?.stock, day.stock, day, :stock, tx)
          and rules_fairly(was?.cash, day.cash, day, :cash, tx)
      }),
    )
    proved require kept_rulings

    kept_figures = tx.keeps_rule(
      "figures don't change under an answer or a ruling",
      every_day(before, after, keeps_answered_figures),
    )
    proved require kept_figures

    kept_clearance = tx.keeps_rule(
      "only an impartial supervisor clears a day, and then it never changes",
      every_day(
        before,
        after,
        (was, day) => was?.charges is none and (day.charges is none or is_judge_of(day, tx)),
      ),
    )
    proved require kept_clearance

    kept_cartons = tx.keeps_rule(
      "a day is only cleared with every carton accounted for once",
      every_day(before, after, (_, day) => day.charges is none or accounts_for_every_carton(day)),
    )
    proved require kept_cartons

    kept_charges = tx.keeps_rule(
      "a driver is charged what they accepted or what was ruled",
      every_day(before, after, (_, day) => charges_fairly(day)),
    )
    proved require kept_charges

    kept_one_day = tx.keeps_rule(
      "a van or a driver can't load again until their last day is cleared",
      every_day(before, after, (was, day) => was is not none or is_only_open_day(after, day)),
    )
    proved require kept_one_day

    is_recorded = days.all_changes(before.days, (id, _, _) => {
      events.count_under(id) > before.events.count_under(id)
    })

    is_signed = events.all_changes(before.events, (_, was, event) => {
      was is none and event is some(row) and opened(row).user_id == tx.user_id
    })

    kept_history = tx.keeps_rule(
      "a day's history is complete, and is never rewritten",
      is_recorded and is_signed,
    )
    proved require kept_history

    kept_repayments = tx.keeps_rule(
      "only a supervisor records or cancels a repayment, and never their own",
      repayments.all_changes(before.repayments, ((driver_id, _), was, row) => {
        is_supervisor
          and driver_id != tx.user_id
          and row is some(paid)
          and is_added_or_canceled(was, paid)
      }),
    )
    proved require kept_repayments

    tx.guard_rule(
      "nobody repays more than they were charged",
      repayments.all_changes(
        before.repayments,
        ((driver_id, _), _, _) => debt_of(after, driver_id) >= 0,
      ),
    )
  }
}

// The rules judge everyone's rows. The claim in main.stet keeps any other code from calling this.
fn opened<T: Copy + Owned>(stored: Private<T>) -> T {
  stored.read(private_rows.read_as(stored.owner)) else panic("that's its owner")
}

// Whether `rule` holds for each day that a change has added or edited.
fn every_day(before: State, after: State, rule: fn(Day?, Day) -> Bool) -> Bool {
  after.days.all_changes(before.days, (_, old_row, new_row) => {
    row = new_row else return true
    rule(old_row.map(was => opened(was)), opened(row))
  })
}

fn is_added_or_canceled(was: Private<Repayment>?, row: Private<Repayment>) -> Bool {
  earlier = was else return true
  opened(earlier) == Repayment { ..opened(row), cancellation: none }
}

fn debt_of(state: State, driver_id: Str) -> Naira {
  charged = state.days.all_with_key(it => it.charged_driver, driver_id).values()
  repaid = state.repayments.all().under(driver_id).values()
  charged.sum(row => opened(row).charges?.total() else 0) - repaid.sum(row => opened(row).credit())
}
