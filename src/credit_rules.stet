// How the shops' payments may change, and how their ledgers have to follow those and the days.
// These are written from NOTES.md, in kobo, and don't use the arithmetic in ledger.stet.
part of state

fn guard_credit(before: State, after: State, edit tx: saved_state.Tx) {
  kept_payments = tx.keeps_rule(
    "only a supervisor records a shop's payment, under their own name, and then it's only canceled",
    after.payments.all_changes(before.payments, (_, was, row) => {
      paid = row else return false
      is_supervisor(tx) and match was {
        none => paid.recorded_by == tx.user_id and paid.at == tx.now
        some(earlier) => earlier == Payment { ..paid, cancellation: none }
      }
    }),
  )
  proved require kept_payments

  tx.guard_rule("a shop's ledger follows its days and its payments", ledgers_follow(before, after))

  // Canceling a payment can pass the limit, but that changes no day.
  kept_credit_limit = tx.keeps_rule(
    "no count or sales raise a shop's credit in use above its limit",
    after.days.all_changes(before.days, (_, _, _) => false)
      or after.ledgers.all_changes(before.ledgers, (id, _, _) => {
        keeps_limit(before.ledger(id), after.ledger(id), before.shops.get(id))
      }),
  )
  proved require kept_credit_limit
}

fn check_shops_debts(before: State, after: State, edit checks: saved_state.Checks) {
  checks.guard_rule(
    "a shop owes at least what's being collected from it, and never less than nothing",
    after.ledgers.all_changes(before.ledgers, (_, _, row) => {
      row is not some(totals) or 0 <= totals.open_collections <= totals.owed
    }),
  )
}

type Total = owed | open_credit | open_collections

fn kobo_on(day: Day, shop_id: Str, total: Total) -> Int {
  note = day.figures.count?.notes.get(shop_id)?.units else 0
  collected = day.figures.collections.get(shop_id)?.units else 0
  match (total, day.charges) {
    (:owed, some(_)) => note - collected
    (:open_credit, none) if note > collected => note - collected
    (:open_collections, none) => collected
    else => 0
  }
}

// This is asked for each of a day's shops, so it doesn't copy the day as `opened` would.
fn kobo_in(row: Private<Day>, shop_id: Str, total: Total) -> Int {
  kobo_on(row.read(private_rows.read_as(row.owner)) else panic("that's its owner"), shop_id, total)
}

fn kobo_paid(payment: Payment, shop_id: Str) -> Int {
  if payment.shop_id == shop_id and payment.cancellation is none { payment.amount.units } else { 0 }
}

fn ledger_follows(before: State, after: State, shop_id: Str) -> Bool {
  (was, now) = (before.ledger(shop_id), after.ledger(shop_id))
  paid = after.payments.total_change(before.payments, it => kobo_paid(it, shop_id))
  rise(was.owed, now.owed) == days_rise(before, after, shop_id, :owed) - paid
    and rise(was.open_credit, now.open_credit) == days_rise(before, after, shop_id, :open_credit)
    and rise(was.open_collections, now.open_collections)
      == days_rise(before, after, shop_id, :open_collections)
}

fn rise(from: Naira, to: Naira) -> i128 { i128(to.units) - i128(from.units) }

fn days_rise(before: State, after: State, shop_id: Str, total: Total) -> i128 {
  after.days.total_change(before.days, row => kobo_in(row, shop_id, total))
}

// Whether `rule` holds for each shop that has a note or a collection on the day.
fn every_shop_on(day: Day?, rule: fn(Str) -> Bool) -> Bool {
  figures = day?.figures else return true
  figures.notes().all((id, _) => rule(id)) and figures.collections.all((id, _) => rule(id))
}

fn ledgers_follow(before: State, after: State) -> Bool {
  after.ledgers.all_changes(before.ledgers, (id, _, _) => ledger_follows(before, after, id))
    and after.payments.all_changes(before.payments, (_, _, row) => {
      row is not some(paid) or ledger_follows(before, after, paid.shop_id)
    })
    and every_day(before, after, (was, day) => {
      every_shop_on(was, id => ledger_follows(before, after, id))
        and every_shop_on(day, id => ledger_follows(before, after, id))
    })
}

fn keeps_limit(was: Ledger, now: Ledger, shop: Shop?) -> Bool {
  in_use = now.owed + now.open_credit
  in_use <= was.owed + was.open_credit or (shop is some(listed) and in_use <= listed.limit)
}
