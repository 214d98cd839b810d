// One driver's charges and repayments, which they and the supervisors can see.
import calls
import ../../src/debts { Balance, DriverEntry, DriverStatement }
import ../../src/state { Means }
import ./debts_screen { DebtTotals }
import ./layout { Shell }
import ./statement_parts { CancelLineButton, LineAmount, MoneyReceivedDialog }
import ./words

view OwnStatementScreen() at "/my-debt" in Shell {
  live statement = await Server.debts.statement(none)

  <DriverStatementView title="What you owe" statement={@statement}/>
}

view DriverStatementScreen(driver_id: Text) at "/debts/{driver_id}" in Shell {
  live statement = await Server.debts.statement(driver_id)

  <DriverStatementView title="What {@statement.balance.name} owes" statement={@statement}/>
}

view DriverStatementView(title: Str, statement: DriverStatement) {
  live balance = statement.balance
  var is_repaying = false

  <title>{title}</title>
  <header>
    <h1>{title}</h1>
    if statement.may_record and @balance.owed > 0 {
      <button class="primary" on.click={@is_repaying = true}>"Record a repayment"</button>
    }
  </header>
  <DebtTotals charged={@balance.charged} repaid={@balance.repaid}/>
  if statement.entries.is_empty() { <p class="empty">"Nothing has been charged."</p> }
  <ul class="list statement">
    for entry in statement.entries {
      <DriverEntryRow
        entry={entry}
        driver_id={@balance.driver_id}
        may_cancel={statement.may_record}
      />
    }
  </ul>
  if @is_repaying {
    <RepaymentDialog balance={@balance} on.close={@is_repaying = false}/>
  }
}

view DriverEntryRow(entry: DriverEntry, driver_id: Text, may_cancel: Bool) {
  <li>
    <div>
      match entry.item {
        :charge(van) => <a href="/days/{entry.id}">"Shortage on {van}"</a>
        :repayment(means) => <span>{words.means(means)}</span>
      }
      <small>"{entry.by} · {words.moment_with_year(entry.at)}"</small>
      if entry.cancellation is some(why) { <small>{why}</small> }
    </div>
    if entry.item is :repayment(_) {
      <CancelLineButton
        noun="repayment"
        debtor="driver"
        amount={entry.amount}
        is_offered={may_cancel and entry.cancellation is none}
        on.send={await Server.debts.cancel(driver_id, entry.id, value)}
      />
    }
    <LineAmount
      amount={entry.amount}
      adds_to_debt={entry.item is :charge(_)}
      is_canceled={entry.cancellation is not none}
    />
  </li>
}

view RepaymentDialog(balance: Balance, on.close) {
  live decision = calls.deciding_on(balance)

  <MoneyReceivedDialog
    label="Repayment"
    debtor={balance.name}
    owed={balance.owed}
    amount_label="Amount repaid (₦)"
    on.submit={
      await Server.debts.repay(@decision.seen, form)
      await on.close()
    }
    on.close={on.close()}
  >
    for means in Means.all { <option value={means.name}>{words.means(means)}</option> }
  </MoneyReceivedDialog>
}
