import calls { ExportCall }
import test_tabs { css }
import server/scenarios { wait }
import ./account { signed_in }
import ./depot { Depot, at_depot, at_once, last_payment_id }
import ./shop_statement { ShopStatement }

with scenarios

pub fn tobis_statement(depot: Depot) -> ShopStatement {
  depot.ngozi.send(Server.shop_statement.of(depot.mama_tobi))
}

pub fn paying(depot: Depot, amount: Amount, means: PaidBy = :cash) -> ExportCall<()> {
  debt = ShopDebt { shop_id: depot.mama_tobi, owed: depot.shop(depot.mama_tobi).owed }
  Server.payments.record(Seen.of(debt), amount, means)
}

pub fn canceling_last_payment(depot: Depot) -> ExportCall<()> {
  id = last_payment_id(tobis_statement(depot)) else panic("she has paid")
  Server.payments.cancel(id, "Wrong shop.")
}

test "a payment settles the oldest note first, and one that's canceled is owed again" {
  at_depot(depot => {
    id = depot.tuesday()
    depot.for_emeka().collect(id, 80_000)
    depot.count_malt_day(id, 90_000, note: 90_000)
    depot.clear(id)
    depot.bola.send(paying(depot, 10_000))
    expect depot.tobi() == (90_000, 10_000, 2)

    if each(false, true) { _ = depot.bola.send(depot.setting_limit(depot.mama_tobi, 0)) }
    canceling = canceling_last_payment(depot)
    depot.bola.send(canceling)
    expect depot.bola.send(canceling) fails e and e.message.contains("already been canceled")
    expect depot.tobi() == (100_000, 0, 1)
    entries = tobis_statement(depot).entries
    expect entries.map(it => (it.amount, it.is_canceled))
      == [(10_000, true), (90_000, false), (80_000, false), (90_000, false)]
    expect entries[0].source is :depot(_, _, _, why) and why == "Canceled by Bola: Wrong shop."
  })
}

test "a payment can't be more than a shop owes, less its collections on open days" {
  at_depot(depot => {
    (emekas, musas) = (depot.tuesday(), depot.loaded_day())
    expect depot.bola.send(paying(depot, 0)) fails e and e.message == "Enter an amount above ₦0."
    depot.for_emeka().collect(emekas, 70_000)
    refusal = "Mama Tobi only has ₦20,000 left to pay, after collections on open days."
    expect depot.collect(musas, 20_000.01) fails e and e.message == refusal
    expect depot.bola.send(paying(depot, 20_000.01)) fails e and e.message == refusal
    depot.bola.send(paying(depot, 20_000))

    depot.count_malt_day(emekas, 160_000)
    depot.clear(emekas)
    expect depot.tobi() == (0, 100_000, none)
    expect depot.musa.send(depot.collecting(musas, 0.01, from: depot.corner_store)) fails e
      and e.message == "Corner Store doesn't owe anything."
  })
}

test "two notes with one date are settled together" {
  at_depot(depot => {
    for note in [Amount(10_000), 20_000, 30_000] {
      id = depot.malt_day()
      depot.count_malt_day(id, 90_000, note: note)
      depot.clear(id)
      if note == 10_000 { wait(24h) }
    }

    depot.bola.send(paying(depot, 9_999.99))
    expect depot.tobi().2 == 1
    depot.bola.send(paying(depot, 0.01))
    expect depot.tobi().2 == 2
  })
}

test "two supervisors don't both record one payment" {
  at_depot(depot => {
    _ = depot.credit_day()
    call = paying(depot, 2_000)
    depot.bola.send(call)
    expect signed_in("admin").send(call) fails e and e.code == "changed_elsewhere"
    expect depot.tobi().0 == 88_000
  })
}

test "of a payment and a collection of a whole debt that arrive together, just one is saved" {
  at_depot(depot => {
    collection = depot.emeka.new_call(depot.for_emeka().collecting(depot.tuesday(), 90_000))
    payment = depot.bola.new_call(paying(depot, 90_000))
    at_once([payment, collection], statuses => { expect statuses.sorted() == [200, 400] })
  })
}

test "only a supervisor records or cancels a payment" {
  at_depot(depot => {
    _ = depot.credit_day()
    depot.bola.send(paying(depot, 1_000))
    for other in [copy depot.musa, copy depot.ngozi] {
      expect other.send(paying(depot, 1)) fails e and e.kind is :forbidden
      expect other.send(canceling_last_payment(depot)) fails e and e.kind is :forbidden
    }
  })
}

// ## Through the page

test "a supervisor records payments and cancels one, and a clerk reads the statement"
    with test_tabs {
  at_depot(depot => {
    id = depot.tuesday()
    depot.for_emeka().collect(id, 60_000)
    depot.count_malt_day(id, 130_000, note: 20_000)
    desk = depot.bola.open_tab("/shops")
    desk.click("Mama Tobi")
    expect desk.texts(css(".statement a")) == ["Credit note on Ikeja"]
    expect desk.is_visible(
      "Drivers have collected ₦60,000 of this debt, which comes off as their days are cleared."
    )

    depot.clear(id)
    desk.reload()
    for (amount, means) in [("5,000", "transfer"), ("1500", "cash")] {
      desk.click("Record a payment")
      desk.type("Amount paid (₦)", amount)
      desk.type("How", means)
      desk.click("Record it")
    }

    desk.click("Cancel the payment of ₦1,500")
    desk.type("What was wrong with it?", "That was Corner Store's.")
    desk.click("Cancel the payment")

    yard = depot.ngozi.open_tab("/shops/{depot.mama_tobi}")
    expect yard.texts(css(".stats dd"))
      == ["₦45,000", "Unpaid since Mon 1 Mar 2027", "₦100,000", "₦55,000"]
    expect yard.texts(css(".statement :is(a, span, small, .number)")) == [
      "Paid in cash",
      "Bola · Tue 2 Mar 2027, 10:00",
      "Canceled by Bola: That was Corner Store's.",
      "−₦1,500",
      "Paid by transfer",
      "Bola · Tue 2 Mar 2027, 10:00",
      "−₦5,000",
      "Credit note on Yaba",
      "Emeka · Tue 2 Mar 2027",
      "₦20,000",
      "Collected on Yaba",
      "Emeka · Tue 2 Mar 2027",
      "−₦60,000",
      "Credit note on Ikeja",
      "Musa · Mon 1 Mar 2027",
      "₦90,000",
    ]
    expect yard.texts(css("del")) == ["−₦1,500"] and yard.count(css("main button")) == 0
    yard.click("Collected on Yaba")
    expect yard.address() == "/days/{id}"

    yard.visit("/shops/{depot.corner_store}")
    expect yard.is_visible("No cleared day has a note from this shop.")
  })
}

test "a payment is recorded once, whatever the network does" with test_tabs {
  at_depot(depot => {
    _ = depot.credit_day()
    desk = depot.bola.open_tab("/shops/{depot.mama_tobi}")
    desk.click("Record a payment")
    desk.type("Amount paid (₦)", "2000")
    desk.set_network(each(:lost_reply(1), :repeat(5s)))
    desk.click("Record it")
    wait(45s)
    expect depot.tobi().0 == 88_000 and not desk.is_visible("Record it")
  })
}
