// These break each rule in repayment_rules.stet on purpose.

import ./day { Day, short_day }

fn repayment_of(amount: Amount) -> Repayment {
  Repayment { at: tuesday_morning, amount, means: :cash, recorded_by: "bola" }
}

fn put_repayment(edit db: State, id: Str, amount: Amount, cancellation: Text? = none) {
  db.repayments.put(("musa", id), Private("musa", Repayment {
    ..repayment_of(amount),
    cancellation,
  }))
}

// Musa has been charged ₦25,000, and has repaid ₦5,000.
fn depot_with_debt() -> State {
  var sample = depot_with(cleared_with(short_day(), 18_000, 7_000))
  put_repayment(edit sample, "first", 5_000)
  sample
}

test "only a supervisor records or cancels a repayment, and never their own" {
  (rule, sample) =
    ("only a supervisor records or cancels a repayment, and never their own", depot_with_debt())
  expect broken_rule(
    sample,
    "bola",
    :supervisor,
    db => put_repayment(edit db, "first", 5_000, cancellation: "Oops"),
  ) == ""
  expect broken_rule(sample, "ngozi", :clerk, db => put_repayment(edit db, "next", 1)) == rule
  expect broken_rule(sample, "musa", :supervisor, db => put_repayment(edit db, "next", 1)) == rule
  expect broken_rule(sample, "bola", :supervisor, db => put_repayment(edit db, "first", 1)) == rule
  expect broken_rule(sample, "bola", :supervisor, db => db.repayments.remove(("musa", "first")))
    == rule
}

test "a repayment belongs to the driver who made it" {
  (sample, paid) = (depot_with_debt(), repayment_of(5_000))
  (id, row) = each(("next", copy paid), ("first", Repayment { ..paid, cancellation: "Oops" }))
  expect broken_rule(
    sample,
    "bola",
    :supervisor,
    db => db.repayments.put(("musa", id), Private("emeka", row)),
  ) == owner_rule
}

test "a repayment says who recorded it, and when" {
  (rule, sample) = ("a repayment says who recorded it, and when", depot_with_debt())
  expect broken_rule(sample, "ada", :supervisor, db => put_repayment(edit db, "next", 1)) == rule
  backdated = Private("musa", Repayment { ..repayment_of(1), at: tuesday_morning - 1s })
  expect broken_rule(
    sample,
    "bola",
    :supervisor,
    db => db.repayments.put(("musa", "next"), backdated),
  ) == rule

  // It keeps that name if someone else cancels it.
  expect broken_rule(
    sample,
    "ada",
    :supervisor,
    db => put_repayment(edit db, "first", 5_000, cancellation: "Oops"),
  ) == ""
}

test "nobody repays more than they were charged" {
  sample = depot_with_debt()
  expect broken_rule(sample, "bola", :supervisor, db => put_repayment(edit db, "next", 20_000))
    == ""
  expect broken_rule(sample, "bola", :supervisor, db => put_repayment(edit db, "next", 20_001))
    == "nobody repays more than they were charged"
}

// The rules stop a new repayment that's too large, so this one is in the rows already. The
// invariant looks at it once it's given to its proper owner.
test "no debt is below zero" {
  (amount, rule): (Amount, Str) = each((20_000, ""), (20_001, "no debt is below zero"))
  var sample = depot_with_debt()
  put_repayment(edit sample, "large", amount)
  sample.repayments.put(("musa", "slip"), Private("emeka", repayment_of(1)))
  expect broken_rule(
    sample,
    "bola",
    :supervisor,
    db => put_repayment(edit db, "slip", 1, cancellation: "Oops"),
  ) == rule
}

test "a debt counts only that driver's charges, and the repayments that stand" {
  var sample = depot_with_debt()
  emekas = Day { ..cleared_with(short_day(), 18_000, 7_000), driver_id: "emeka" }
  put_day(edit sample, "emeka's", emekas, "ngozi")
  put_day(edit sample, "only cash", cleared_with(short_day(), 0, 0.01), "ngozi")
  put_day(edit sample, "open", short_day(), "ngozi")
  put_repayment(edit sample, "slip", 3_000, cancellation: "Oops")
  expect debt_of(sample, "musa") == 20_000.01 and debt_of(sample, "emeka") == 25_000
}
