// How what drivers have repaid may change.
part of state

fn guard_repayments(before: State, after: State, edit tx: saved_state.Tx) {
  kept_repayments = tx.keeps_rule(
    "only a supervisor records or cancels a repayment, and never their own",
    after.repayments.all_changes(before.repayments, ((driver_id, _), was, row) => {
      is_supervisor(tx)
        and driver_id != tx.user_id
        and row is some(paid)
        and is_added_or_canceled(was, paid)
    }),
  )
  proved require kept_repayments

  kept_recorder = tx.keeps_rule(
    "a repayment says who recorded it, and when",
    after.repayments.all_changes(before.repayments, (_, was, row) => {
      was is not none
        or (row is some(paid)
          and opened(paid).recorded_by == tx.user_id
          and opened(paid).at == tx.now)
    }),
  )
  proved require kept_recorder

  // Canceling a repayment can only raise a debt.
  kept_debts = tx.keeps_rule(
    "nobody repays more than they were charged",
    after.repayments.all_changes(
      before.repayments,
      ((driver_id, _), was, _) => was is not none or debt_of(after, driver_id) >= 0,
    ),
  )
  proved require kept_debts
}

fn check_drivers_debts(before: State, after: State, edit checks: saved_state.Checks) {
  checks.guard_rule(
    "no debt is below zero",
    after.repayments.all_new_values(
      before.repayments,
      row => row.owner,
      id => debt_of(after, id) >= 0,
    ),
  )
}

fn is_added_or_canceled(was: Private<Repayment>?, row: Private<Repayment>) -> Bool {
  earlier = was else return true
  opened(earlier) == Repayment { ..opened(row), cancellation: none }
}

fn debt_of(state: State, driver_id: Str) -> Naira {
  claim result.units == state.charged(driver_id) - state.repaid(driver_id)

  charged = state.charged_day_ids(driver_id).sum(id => {
    opened(state.days.get(id) else panic("it's in the index")).charges?.total() else 0
  })

  charged - state.repayments_of(driver_id).sum(((_, row)) => opened(row).repaid())
}
