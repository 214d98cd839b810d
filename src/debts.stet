// What drivers owe: the charges on their cleared days, less what they've repaid.
import calls { Seen }
import unicode
import server/backend { Tx, User }
import server/private_rows { Private }
import ../share/money { Amount, Naira, naira }
import ./access
import ./access { Viewer }
import ./account
import ./day { Reason }
import ./state { Means, Repayment, State, repaid_by }
import ./vans

pub data Balance { key driver_id: Text, name: Text, charged: Naira, repaid: Naira, owed: Naira }

pub type DriverItem =
  | charge(Text)  // for the day of the van that's named
  | repayment(Means)

// `id` is the day's or the repayment's. `cancellation` is why a repayment no longer counts.
pub data DriverEntry {
  key id: Text,
  at: Moment,
  item: DriverItem,
  amount: Naira,
  by: Text,
  cancellation: Text?,
}

pub data DriverStatement { balance: Balance, entries: List<DriverEntry>, may_record: Bool }

fn entries(db: State, viewer: Viewer, driver_id: Str) -> List<DriverEntry> {
  var found = List<DriverEntry>()
  for (id, day) in access.charged_days(db, viewer, driver_id) {
    // A cleared day never changes, so its clearance is the last thing in its history.
    clearance = access.events(db, viewer, id).last() else panic("every day has a history")
    charges = day.charges else panic("only a cleared day is charged")
    found.push(DriverEntry {
      id,
      at: clearance.at,
      item: :charge(vans.find(db, day.van_id).name),
      amount: charges.total(),
      by: account.name_of(db, clearance.user_id),
      cancellation: none,
    })
  }

  for (id, paid) in access.repayments(db, viewer, driver_id) {
    found.push(DriverEntry {
      id,
      at: paid.at,
      item: :repayment(paid.means),
      amount: paid.amount,
      by: account.name_of(db, paid.recorded_by),
      cancellation: paid.cancellation,
    })
  }

  found.sorted_by(entry => entry.at).reversed()
}

fn balance(db: State, viewer: Viewer, driver_id: Str) -> Balance {
  claim if succeeds {
    result.charged.units == db.charged(driver_id)
      and result.repaid.units == db.repaid(driver_id)
      and result.owed.units == db.charged(driver_id) - db.repaid(driver_id)
  }

  charged =
    access.charged_days(db, viewer, driver_id).sum(((_, day)) => day.charges?.total() else 0)
  repaid = access.repayments(db, viewer, driver_id).sum(((_, paid)) => paid.repaid())
  Balance {
    driver_id,
    name: account.name_of(db, driver_id),
    charged,
    repaid,
    owed: charged - repaid,
  }
}

// Everyone who has ever been charged, even if they've left, with the largest debt first.
export query balances(user: User, db: State) -> List<Balance> {
  viewer = access.viewer(user)
  viewer.permit(:supervise)
  db.names.all()
    .keys()
    .map(id => balance(db, viewer, id))
    .filter(it => it.charged > 0)
    .sorted_by(it => (-it.owed.units, unicode.name_key(it.name)))
}

// With no `driver_id`, it's the user's own.
export query statement(user: User, db: State, driver_id: Text?) -> DriverStatement {
  (viewer, id) = (access.viewer(user), driver_id else user.id)
  current = balance(db, viewer, id)
  if not db.names.has(id) { fail calls.not_found("There's no such driver.") }
  DriverStatement {
    balance: current,
    entries: entries(db, viewer, id),
    may_record: viewer.repayment_refusal(id) is none,
  }
}

// This takes the balance that was shown, so that two supervisors don't both record one repayment.
export mutation repay(
  edit db: State,
  edit tx: Tx,
  seen: Seen<Balance>,
  amount: Amount,
  means: Means,
) {
  spec payer = seen.value.driver_id
  claim if succeeds { db.repaid(payer) == (old db).repaid(payer) + amount.units }
  claim if succeeds { db.repaid(payer) <= db.charged(payer) }

  (actor, driver_id) = (access.actor(tx), copy seen.value.driver_id)
  actor.permit_repayments(driver_id)
  current = balance(db, actor, driver_id)
  seen.check_unchanged(current)
  if amount == 0 {
    fail calls.invalid("Enter an amount above ₦0.", field: "amount")
  }

  if amount > current.owed {
    fail calls.invalid("{current.name} only owes {naira(current.owed)}.", field: "amount")
  }

  paid = Repayment { at: tx.now, amount, means, recorded_by: tx.user_id }
  add_repayment(edit db, driver_id, tx.new_id(), paid)
}

fn add_repayment(edit db: State, driver_id: Text, id: Text, paid: Repayment) {
  claim db.repaid(driver_id) == (old db).repaid(driver_id) + paid.repaid().units
  claim identical(db.days, (old db).days)

  key = (copy driver_id, copy id)
  row = Private(driver_id, paid)
  prove repaid_by(driver_id, key, row) == paid.repaid().units
  db.repayments.insert(key, row)
}

// A repayment that was recorded by mistake stays on the statement, but no longer counts.
export mutation cancel(edit db: State, edit tx: Tx, driver_id: Text, id: Text, reason: Reason) {
  actor = access.actor(tx)
  actor.permit_repayments(driver_id)
  paid = access.repayment(db, actor, driver_id, id)
  if paid.cancellation is not none {
    fail calls.invalid("That repayment has already been canceled.")
  }

  cancellation = "Canceled by {account.name_of(db, tx.user_id)}: {reason}"
  db.repayments.put((driver_id, id), Private(driver_id, Repayment { ..paid, cancellation }))
}
