// What shops pay straight to the depot, which a supervisor records.
import calls { Seen }
import server/backend { Tx }
import ../share/money { Amount, Naira }
import ./access
import ./account
import ./credit
import ./day { Reason }
import ./ledger { Ledger }
import ./shops
import ./state { PaidBy, Payment, State }

pub data ShopDebt { key shop_id: Text, owed: Naira }

// This takes the debt that was shown, so that two supervisors don't both record one payment.
export mutation record(
  edit db: State,
  edit tx: Tx,
  seen: Seen<ShopDebt>,
  amount: Amount,
  means: PaidBy,
) {
  access.actor(tx).permit(:supervise)
  shop_id = copy seen.value.shop_id
  (shop, totals) = (shops.find(db, shop_id), db.ledger(shop_id))
  seen.check_unchanged(ShopDebt { shop_id, owed: totals.owed })
  if amount == 0 {
    fail calls.invalid("Enter an amount above ₦0.", field: "amount")
  }

  if amount > totals.left_to_pay() {
    fail calls.invalid(
      credit.overpayment(shop, totals.owed, totals.open_collections),
      field: "amount",
    )
  }

  db.payments.insert(tx.new_id(), Payment {
    shop_id,
    at: tx.now,
    amount,
    means,
    recorded_by: tx.user_id,
  })

  db.ledgers.put(shop_id, Ledger { ..totals, owed: totals.owed - amount })
}

// A payment that was recorded by mistake stays on the statement, but no longer counts.
export mutation cancel(edit db: State, edit tx: Tx, id: Text, reason: Reason) {
  access.actor(tx).permit(:supervise)
  paid = db.payments.get(id) else fail calls.not_found("There's no such payment.")
  if paid.cancellation is not none {
    fail calls.invalid("That payment has already been canceled.")
  }

  cancellation = "Canceled by {account.name_of(db, tx.user_id)}: {reason}"
  totals = db.ledger(paid.shop_id)
  db.payments.put(id, Payment { ..paid, cancellation })
  db.ledgers.put(paid.shop_id, Ledger { ..totals, owed: totals.owed + paid.amount })
}
