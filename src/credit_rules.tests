// These break each rule in credit_rules.stet on purpose.

import ../share/figures { evening, with_credit }
import ./day { Day, day_with, short_day }

fn payment_of(amount: Amount) -> Payment {
  Payment { shop_id: "tobi", at: tuesday_morning, amount, means: :cash, recorded_by: "bola" }
}

fn put_payment(edit db: State, id: Str, paid: Payment, owed: Naira) {
  db.payments.put(id, paid)
  db.ledgers.put("tobi", Ledger { ..db.ledger("tobi"), owed })
}

// Mama Tobi has signed a note for ₦90,000, and has paid ₦10,000.
fn depot_with_credit() -> State {
  var sample = depot()
  put_day(edit sample, "sunday", cleared_with(credit_day(note: 90_000), 0, 0), "bola")
  put_payment(edit sample, "first", payment_of(10_000), 80_000)
  sample
}

fn rule_against_payment(id: Str, paid: Payment, owed: Naira, role: Role = :supervisor) -> Text {
  broken_rule(depot_with_credit(), "bola", role, db => put_payment(edit db, id, paid, owed))
}

test "only a supervisor records a shop's payment, under their own name, and then it's only canceled" {
  rule =
    "only a supervisor records a shop's payment, under their own name, and then it's only canceled"
  (paid, canceled) = (payment_of(1), Payment { ..payment_of(10_000), cancellation: "Oops" })
  for role in Role.all {
    broken = if role is :supervisor | :admin { "" } else { rule }
    expect rule_against_payment("next", paid, 79_999, role: role) == broken
    expect rule_against_payment("first", canceled, 90_000, role: role) == broken
  }

  expect rule_against_payment("next", Payment { ..paid, recorded_by: "ada" }, 79_999) == rule
  expect rule_against_payment("next", Payment { ..paid, at: tuesday_morning - 1s }, 79_999) == rule
  expect rule_against_payment("first", paid, 89_999) == rule
  expect broken_rule(depot_with_credit(), "bola", :admin, db => db.payments.remove("first")) == rule
}

const ledger_rule = "a shop's ledger follows its days and its payments"

// Mama Tobi owes ₦80,000, and her limit is ₦100,000. This saves a change to the open day, with the
// ledger that's given.
fn rule_against_posting(
  day: Day,
  totals: Ledger,
  was: Day = short_day(),
  were: Ledger = Ledger { owed: 80_000 },
) -> Text {
  var sample = depot_with_credit()
  put_day(edit sample, "monday", was, "ngozi")
  sample.ledgers.put("tobi", were)
  (user_id, role): (Str, Role) = if day.is_cleared() {
    ("bola", :supervisor)
  } else if day.figures.count == was.figures.count {
    ("musa", :driver)
  } else {
    ("ngozi", :clerk)
  }

  broken_rule(sample, user_id, role, db => {
    put_day(edit db, "monday", day, user_id)
    db.ledgers.put("tobi", totals)
  })
}

test "a shop's ledger follows its notes and collections, as they're given, taken back or cleared" {
  (unchanged, noted) = (Ledger { owed: 80_000 }, Ledger { owed: 80_000, open_credit: 5 })
  expect rule_against_posting(credit_day(note: 5), noted) == ""
  expect rule_against_posting(credit_day(note: 5), unchanged) == ledger_rule
  expect rule_against_posting(credit_day(note: 5), Ledger { owed: 80_005 }) == ledger_rule
  expect rule_against_posting(credit_day(collected: 5), unchanged) == ledger_rule
  expect rule_against_posting(short_day(), noted) == ledger_rule
  expect rule_against_posting(short_day(), noted, was: credit_day(note: 5), were: noted)
    == ledger_rule

  open = day_with(with_credit(evening(32, 6, 325_000), note: 7, collected: 2))
  (cleared, were) = (cleared_with(open, 0, 0), Ledger { ..noted, open_collections: 2 })
  expect rule_against_posting(cleared, Ledger { owed: 80_005 }, was: open, were: were) == ""
  expect rule_against_posting(cleared, each(were, Ledger { owed: 80_007 }), was: open, were: were)
    == ledger_rule
}

test "a shop's ledger follows its payments" {
  expect rule_against_payment("next", payment_of(1), each(Naira(80_000), 79_998)) == ledger_rule
  canceled = Payment { ..payment_of(10_000), cancellation: "Oops" }
  expect rule_against_payment("first", canceled, 80_000) == ledger_rule
}

test "no count or sales raise a shop's credit in use above its limit" {
  rule = "no count or sales raise a shop's credit in use above its limit"
  (at_limit, over) =
    (Ledger { owed: 80_000, open_credit: 20_000 }, Ledger { owed: 80_000, open_credit: 20_001 })
  expect rule_against_posting(credit_day(note: 20_000), at_limit) == ""
  expect rule_against_posting(credit_day(note: 20_001), over) == rule

  offset = credit_day(note: 20_001, collected: 1)
  were = Ledger { ..at_limit, open_collections: 1 }
  expect rule_against_posting(credit_day(note: 20_001), over, was: offset, were: were) == rule

  far_over = Ledger { owed: 80_000, open_credit: 30_000 }
  expect rule_against_posting(
    credit_day(note: 20_001),
    over,
    was: credit_day(note: 30_000),
    were: far_over,
  ) == ""
}

test "a shop owes at least what's being collected from it, and never less than nothing" {
  (amount, rule): (Amount, Str) = each(
    (80_000, ""),
    (80_000.01, "a shop owes at least what's being collected from it, and never less than nothing"),
  )
  expect rule_against_payment("next", payment_of(amount), 80_000 - amount) == rule
  totals = Ledger { owed: 80_000, open_collections: amount }
  expect rule_against_posting(credit_day(collected: amount), totals) == rule
}
