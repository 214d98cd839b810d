// One shop's notes, collections and payments, which a driver may show to its keeper.
import calls
import ../../share/money { naira }
import ../../src/payments { ShopDebt }
import ../../src/shop_statement { OpenCollections, ShopEntry }
import ../../src/shops { ShopListing }
import ../../src/state { PaidBy }
import ./layout { Shell }
import ./number_parts { Stat }
import ./statement_parts { CancelLineButton, LineAmount, MoneyReceivedDialog }
import ./words

view ShopStatementScreen(shop_id: Text) at "/shops/{shop_id}" in Shell {
  live statement = await Server.shop_statement.of(shop_id)
  live shop = @statement.shop
  var is_paying = false

  <title>"What {@shop.details.name} owes"</title>
  <header>
    <h1>"What {@shop.details.name} owes"</h1>
    if @statement.may_record and @shop.owed > 0 {
      <button class="primary" on.click={@is_paying = true}>"Record a payment"</button>
    }
  </header>
  <ShopTotals shop={@shop} open_collections={@statement.open_collections}/>
  if @statement.open_collections is some(open) {
    <p class="muted">
      "Drivers have collected {naira(open.total)} of this debt, which comes off as their days are cleared."
    </p>
  }
  if @statement.entries.is_empty() {
    <p class="empty">"No cleared day has a note from this shop."</p>
  }
  <ul class="list statement">
    for position, entry in @statement.entries key row_key(entry, position) {
      <ShopEntryRow entry={entry} may_cancel={@statement.may_record}/>
    }
  </ul>
  if @is_paying {
    <PaymentDialog shop={@shop} on.close={@is_paying = false}/>
  }
}

view ShopTotals(shop: ShopListing, open_collections: OpenCollections?) {
  since = shop.unpaid_since.map(date => "Unpaid since {words.date_with_year(date)}")

  <dl class="stats">
    <Stat label="Still owed" figure={naira(shop.owed)} note={since else ""}/>
    if open_collections is some(open) {
      <Stat label="Collected on open days" figure={naira(open.total)}/>
      <Stat label="Left to pay" figure={naira(open.left_to_pay)}/>
    }
    <Stat label="Limit" figure={naira(shop.details.limit)}/>
    <Stat label="Credit left" figure={naira(shop.credit_left)}/>
  </dl>
}

fn row_key(entry: ShopEntry, position: Int) -> (Text, Bool) {
  match entry.source {
    :day(id, _, _) | :depot(id, _, _, _) => (id, entry.item is :note)
    :withheld => ("{position}", false)
  }
}

view ShopEntryRow(entry: ShopEntry, may_cancel: Bool) {
  <li>
    <ShopEntryWords entry={entry}/>
    if entry.source is :depot(payment_id, _, _, _) {
      <CancelLineButton
        noun="payment"
        debtor="shop"
        amount={entry.amount}
        is_offered={may_cancel and not entry.is_canceled}
        on.send={await Server.payments.cancel(payment_id, value)}
      />
    }
    <LineAmount
      amount={entry.amount}
      adds_to_debt={entry.item is :note}
      is_canceled={entry.is_canceled}
    />
  </li>
}

view ShopEntryWords(entry: ShopEntry) {
  (what, date) = (words.shop_item(entry.item), words.date_with_year(entry.date))

  <div>
    match entry.source {
      :day(id, van, driver) => {
        <a href="/days/{id}">"{what} on {van}"</a>
        <small>"{driver} · {date}"</small>
      }
      :depot(_, at, recorded_by, cancellation) => {
        <span>{what}</span>
        <small>"{recorded_by} · {words.moment_with_year(at)}"</small>
        if cancellation is some(why) { <small>{why}</small> }
      }
      :withheld => {
        <span>{what}</span>
        <small>{date}</small>
        if entry.is_canceled { <small>"Canceled"</small> }
      }
    }
  </div>
}

view PaymentDialog(shop: ShopListing, on.close) {
  live decision = calls.deciding_on(ShopDebt { shop_id: shop.id, owed: shop.owed })

  <MoneyReceivedDialog
    label="Payment"
    debtor={shop.details.name}
    owed={shop.owed}
    amount_label="Amount paid (₦)"
    detail="This is for money paid straight to the depot, and not to a driver."
    on.submit={
      await Server.payments.record(@decision.seen, form)
      await on.close()
    }
    on.close={on.close()}
  >
    for means in PaidBy.all {
      <option value={means.name}>{words.paid_by(means)}</option>
    }
  </MoneyReceivedDialog>
}
