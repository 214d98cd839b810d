// One shop's notes, collections and payments, which a driver may show to its keeper.
import calls
import ../../share/money { naira }
import ../../src/payments { ShopDebt }
import ../../src/shop_statement { OpenCollections, ShopEntry }
import ../../src/shops { ShopListing }
import ../../src/state { PaidBy }
import ./day_parts { Stat }
import ./form_parts { Field, FormDialog, ReasonDialog }
import ./layout { Shell }
import ./words

view ShopStatementScreen(shop_id: Text) at "/shops/{shop_id}" in Shell {
  live statement = await Server.shop_statement.of(shop_id)
  live shop = @statement.shop
  var is_paying = false

  <title>"What {@shop.details.name} owes"</title>
  <header>
    <h1>"What {@shop.details.name} owes"</h1>
    if @statement.may_record and @shop.owed > 0 {
      <button class="primary" on.click={@is_paying = true}>"Record a payment"</button>
    }
  </header>
  <ShopTotals shop={@shop} open_collections={@statement.open_collections}/>
  if @statement.open_collections is some(open) {
    <p class="muted">
      "Drivers have collected {naira(open.total)} of this debt, which comes off as their days are cleared."
    </p>
  }
  if @statement.entries.is_empty() {
    <p class="empty">"No cleared day has a note from this shop."</p>
  }
  <ul class="list statement">
    for position, entry in @statement.entries key row_key(entry, position) {
      <ShopEntryRow entry={entry} may_cancel={@statement.may_record}/>
    }
  </ul>
  if @is_paying {
    <PaymentDialog shop={@shop} on.close={@is_paying = false}/>
  }
}

view ShopTotals(shop: ShopListing, open_collections: OpenCollections?) {
  since = shop.unpaid_since.map(date => "Unpaid since {words.date_with_year(date)}")

  <dl class="stats">
    <Stat label="Still owed" figure={naira(shop.owed)} note={since else ""}/>
    if open_collections is some(open) {
      <Stat label="Collected on open days" figure={naira(open.total)}/>
      <Stat label="Left to pay" figure={naira(open.left_to_pay)}/>
    }
    <Stat label="Limit" figure={naira(shop.details.limit)}/>
    <Stat label="Credit left" figure={naira(shop.credit_left)}/>
  </dl>
}

fn row_key(entry: ShopEntry, position: Int) -> (Text, Bool) {
  match entry.source {
    :day(id, _, _) | :depot(id, _, _, _) => (id, entry.item is :note)
    :withheld => ("{position}", false)
  }
}

view ShopEntryRow(entry: ShopEntry, may_cancel: Bool) {
  var is_canceling = false

  <li>
    <EntryWords entry={entry}/>
    if entry.item is :note {
      <strong class="number">{naira(entry.amount)}</strong>
    } else if entry.is_canceled {
      <del class="number muted">{naira(-entry.amount)}</del>
    } else {
      if may_cancel and entry.item is :payment(_) {
        <button
          class="ghost small"
          aria-label="Cancel the payment of {naira(entry.amount)}"
          on.click={@is_canceling = true}
        >
          "Cancel"
        </button>
      }
      <strong class="number success">{naira(-entry.amount)}</strong>
    }
    if @is_canceling and entry.source is :depot(id, _, _, _) {
      <ReasonDialog
        title="Cancel the payment of {naira(entry.amount)}"
        detail="It stays on the statement, and the shop owes that amount again."
        question="What was wrong with it?"
        accept="Cancel the payment"
        on.close={@is_canceling = false}
        on.send={await Server.payments.cancel(id, value)}
      />
    }
  </li>
}

view EntryWords(entry: ShopEntry) {
  (what, date) = (words.shop_item(entry.item), words.date_with_year(entry.date))

  <div>
    match entry.source {
      :day(id, van, driver) => {
        <a href="/days/{id}">"{what} on {van}"</a>
        <small>"{driver} · {date}"</small>
      }
      :depot(_, at, recorded_by, cancellation) => {
        <span>{what}</span>
        <small>"{recorded_by} · {words.moment_with_year(at)}"</small>
        if cancellation is some(why) { <small>{why}</small> }
      }
      :withheld => {
        <span>{what}</span>
        <small>{date}</small>
        if entry.is_canceled { <small>"Canceled"</small> }
      }
    }
  </div>
}

view PaymentDialog(shop: ShopListing, on.close) {
  live decision = calls.deciding_on(ShopDebt { shop_id: shop.id, owed: shop.owed })

  <FormDialog
    title="{shop.details.name} owes {naira(shop.owed)}"
    label="Payment"
    detail="This is for money paid straight to the depot, and not to a driver."
    accept="Record it"
    on.submit={
      await Server.payments.record(@decision.seen, form)
      await on.close()
    }
    on.close={on.close()}
  >
    <Field
      label="Amount paid (₦)"
      name="amount"
      inputmode="decimal"
      autocomplete="off"
      required
      autofocus
    />
    <label>
      "How"
      <select name="means">
        for means in PaidBy.all {
          <option value={means.name}>{words.paid_by(means)}</option>
        }
      </select>
    </label>
  </FormDialog>
}
