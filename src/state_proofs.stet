// The words that claims use for the saved rows: open days, names, lines of history and drivers'
// debts. Those for the shops are in credit_proofs.stet. They go by the rows alone, and use no
// index. The mutations and the rules both find rows by one, so a slip in `add_keys` would get past
// both, and the claims that use these words rule that out.
part of state

pub spec fn inside<T: Copy + Owned>(stored: Private<T>) -> T? {
  copy stored.read(private_rows.read_as(stored.owner))
}

// ## Days

spec fn State.saved_day(self, id: Str) -> Day? { inside(try @days.row(id)) }

spec fn State.open_day(self, id: Str) -> Day? {
  day = try @saved_day(id)
  if day.charges is none { day } else { none }
}

// The rule for a new day leaves no other open day with its van or its driver.
pub proof fn no_second_open_day(db: State, id: Text, other_id: Text) {
  claim if db.open_day(id) is some(day)
      and is_only_open_day(db, day)
      and db.open_day(other_id) is some(other) {
    other_id == id or (other.van_id != day.van_id and other.driver_id != day.driver_id)
  }
}

// ## Names

pub spec fn State.is_name_free(self, user_id: Str, name: Str) -> Bool {
  every id: Text {
    if id != user_id and @names.row(id) is some(other) { naming.key(other) != naming.key(name) }
  }
}

// ## History

pub spec fn State.has_one_more_line(
  self,
  before: State,
  day_id: Str,
  user_id: Str,
  at: Moment,
  what: Str,
) -> Bool {
  any line_id: Text {
    key = (Text(day_id), line_id)
    @events.differs_only_at(before.events, key)
      and before.events.row(key) is none
      and @events.row(key) is some(row)
      and inside(row) is some(line)
      and line.user_id == user_id
      and line.at == at
      and line.what == what
  }
}

// ## Drivers' debts, in kobo

pub spec fn charge_to(driver_id: Str, row: Private<Day>) -> Int {
  day = inside(row) else return 0
  charges = day.charges else return 0
  if day.driver_id == driver_id { max(charges.stock.units + charges.cash.units, 0) } else { 0 }
}

pub spec fn State.charge_on(self, driver_id: Str, day_id: Str) -> Int {
  row = @days.row(day_id) else return 0
  charge_to(driver_id, row)
}

pub spec fn repaid_by(driver_id: Str, key: (Text, Text), row: Private<Repayment>) -> Int {
  paid = inside(row) else return 0
  if key.0 == driver_id and paid.cancellation is none { paid.amount.units } else { 0 }
}

pub spec fn State.charged(self, driver_id: Str) -> Int {
  @days.entries().sum(((_, row)) => charge_to(driver_id, row))
}

pub spec fn State.repaid(self, driver_id: Str) -> Int {
  @repayments.entries().sum(((key, row)) => repaid_by(driver_id, key, row))
}

// ## Totals

// A walk has the same total as the whole table, if it only leaves out rows that count for nothing.
pub proof fn same_total<T: Exact>(walked: [T], whole: [T], amount: fn(T) -> Int) {
  require walked.all_distinct(it => it), whole.all_distinct(it => it)
  require every it in walked { whole.has(it) }
  require every it in whole { amount(it) == 0 or walked.has(it) }
  decreases walked.size
  claim walked.sum(amount) == whole.sum(amount)

  if walked.size > 0 {
    at = whole.find(walked[0]) else 0
    distinct_without(whole, at, it => it)
    sum_without(whole, at, amount)
    same_total(walked[1..], whole.without(at), amount)
  }
}
