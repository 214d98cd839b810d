// Proves that asking for someone else's day or debt gives nothing away, even by how it's refused.
// Nothing calls this code. It covers the queries that are named here, and access.tests tries every
// export.
import server/backend { Now, User }
import ./access
import ./counting
import ./day_report
import ./debts
import ./load_correction
import ./roles { Role }
import ./sales
import ./state { State }

fn refusal<T, E>(query: fn() -> T fails E) -> E? {
  _ = query() catch failure { return failure }
  none
}

pub type DayQuery = report | sales_form | count_form | load_form

fn ask_about_day(query: DayQuery, user: User, db: State, now: Now, id: Text) {
  match query {
    :report => _ = day_report.of(user, db, now, id)
    :sales_form => _ = sales.form(user, db, now, id)
    :count_form => _ = counting.form(user, db, now, id)
    :load_form => _ = load_correction.form(user, db, now, id)
  }
}

// A driver who asks for another's day is refused just as they would be by an empty server.
pub fn anothers_day_is_hidden(
  query: DayQuery,
  user: User,
  db: State,
  now: Now,
  id: Text,
) -> ProofOnly<Bool> fails nothing {
  claim result

  if user.role != Role.driver.rank() or db.days.get(id)?.owner == user.id {
    return proof_only(true)
  }

  (real, empty) = (
    refusal(() => ask_about_day(query, user, db, now, id)),
    refusal(() => ask_about_day(query, user, State {}, now, id)),
  )
  proof_only(real is not none and identical(real, empty))
}

pub type DebtQuery = statement | balances

fn ask_about_debt(query: DebtQuery, user: User, db: State, driver_id: Text) {
  match query {
    :statement => _ = debts.statement(user, db, driver_id)
    :balances => _ = debts.balances(user, db)
  }
}

// The same goes for a driver or a clerk who asks for another's debt.
pub fn anothers_debt_is_hidden(
  query: DebtQuery,
  user: User,
  db: State,
  driver_id: Text,
) -> ProofOnly<Bool> fails nothing {
  claim result

  if user.role >= Role.supervisor.rank() or driver_id == user.id { return proof_only(true) }
  (real, empty) = (
    refusal(() => ask_about_debt(query, user, db, driver_id)),
    refusal(() => ask_about_debt(query, user, State {}, driver_id)),
  )
  proof_only(real is not none and identical(real, empty))
}

// Nor can any other export get a repayment for them, since it has to ask one of these two
// functions.
pub fn anothers_repayment_stays_closed(user: User, db: State, driver_id: Text, id: Text) -> Bool
    fails nothing {
  claim result

  if user.role >= Role.supervisor.rank() or driver_id == user.id { return true }
  viewer = access.viewer(user)
  refusal(() => access.repayment(db, viewer, driver_id, id)) is not none
    and refusal(() => access.repayments(db, viewer, driver_id)) is not none
}
