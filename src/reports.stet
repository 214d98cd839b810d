// A month's totals, for supervisors. Only cleared days count, since the others can still change.
import time
import unicode
import server/backend { Now, User }
import ../share/depot_time { depot_date, month_of }
import ../share/figures { Sheet, Tally }
import ../share/money { Naira }
import ./access
import ./account
import ./day { Day }
import ./state { State }

pub data Totals {
  days: Int,
  sales: Naira,  // including those on credit
  credit: Naira,
  collected: Naira,
  stock_short: Naira,
  cash_short: Naira,
  charged: Naira,
  damaged: Naira,
}

pub data DriverTotals { key id: Text, name: Text, totals: Totals }

pub data ProductTotals {
  key id: Text,
  name: Text,
  loaded: Int,
  sold: Int,
  returned: Int,
  damaged: Int,
  short: Int,
  sales: Naira,
}

pub data DailySales { key date: time.Date, sales: Naira }

pub data Report {
  month: time.YearMonth,
  is_latest: Bool,
  open_days: Int,
  totals: Totals,
  daily: List<DailySales>,
  drivers: List<DriverTotals>,
  products: List<ProductTotals>,
}

data Cleared { driver_id: Text, date: time.Date, sheet: Sheet, charged: Naira }

fn as_cleared(day: Day) -> Cleared? {
  charges = try day.charges
  sheet = day.sheet() else panic("a cleared day adds up")
  Cleared { driver_id: day.driver_id, date: day.date, sheet, charged: charges.total() }
}

// With no `month`, it's this one.
export query monthly(user: User, db: State, now: Now, month: time.YearMonth?) -> Report {
  viewer = access.viewer(user)
  viewer.permit(:supervise)
  this_month = month_of(depot_date(now))
  shown = month else this_month
  all_days = access.days_in(db, viewer, shown)
  cleared = all_days.filter_map(((_, day)) => as_cleared(day))
  Report {
    month: shown,
    is_latest: shown >= this_month,
    open_days: all_days.size - cleared.size,
    totals: add_up(cleared),
    daily: by_date(cleared, shown),
    drivers: by_driver(db, cleared),
    products: by_product(db, cleared),
  }
}

fn add_up(days: [Cleared]) -> Totals {
  Totals {
    days: days.size,
    sales: days.sum(day => day.sheet.due),
    credit: days.sum(day => day.sheet.credit),
    collected: days.sum(day => day.sheet.collected),
    stock_short: days.sum(day => day.sheet.shortage(:stock)),
    cash_short: days.sum(day => day.sheet.shortage(:cash)),
    charged: days.sum(day => day.charged),
    damaged: days.sum(day => day.sheet.tallies.sum(tally => tally.price * tally.damaged)),
  }
}

fn by_date(days: [Cleared], month: time.YearMonth) -> List<DailySales> {
  month.first_day().through(month.last_day()).map(date => DailySales {
    date,
    sales: days.sum(day => if day.date == date { day.sheet.due } else { 0 }),
  })
}

fn by_driver(db: State, days: [Cleared]) -> List<DriverTotals> {
  var groups = Map<Text, List<Cleared>>()
  for day in days { groups.get_or_insert(day.driver_id, []).push(day) }
  groups
    .map((id, own) => DriverTotals { id, name: account.name_of(db, id), totals: add_up(own) })
    .sorted_by(driver => unicode.name_key(driver.name))
}

// A product that has been renamed is listed once, under the name that it has now.
fn by_product(db: State, days: [Cleared]) -> List<ProductTotals> {
  var groups = Map<Text, List<Tally>>()
  for day in days {
    for tally in day.sheet.tallies { groups.get_or_insert(tally.product_id, []).push(tally) }
  }

  groups
    .map((id, tallies) => ProductTotals {
      id,
      name: db.products.get(id)?.name else panic("a product is never deleted"),
      loaded: tallies.sum(it => Int(it.loaded)),
      sold: tallies.sum(it => Int(it.sold)),
      returned: tallies.sum(it => Int(it.returned)),
      damaged: tallies.sum(it => Int(it.damaged)),
      short: tallies.sum(it => it.short()),
      sales: tallies.sum(it => it.price * it.sold),
    })
    .sorted_by(product => -product.sales.units)
}
