import test_tabs { css }
import server/scenarios { wait }
import ./account { signed_in }
import ./depot { at_depot, at_once, field_errors }

with scenarios

test "a payment settles the oldest note first, and one that's canceled is owed again" {
  at_depot(depot => {
    emekas = depot.tuesday_of(:emeka)
    emekas.collect(depot.mama_tobi, 80_000)
    emekas.count(cash: 90_000, transfers: 0, notes: depot.from_tobi(90_000))
    emekas.clear()
    depot.bola.send(depot.paying(depot.mama_tobi, 10_000))
    expect depot.credit_of(depot.mama_tobi) == (90_000, 10_000, 2)

    if each(false, true) { _ = depot.bola.send(depot.setting_limit(depot.mama_tobi, 0)) }
    canceling = depot.canceling_last_payment(depot.mama_tobi)
    depot.bola.send(canceling)
    expect depot.bola.send(canceling) fails e and e.message.contains("already been canceled")
    expect depot.credit_of(depot.mama_tobi) == (100_000, 0, 1)
    entries = depot.shop_statement(depot.mama_tobi).entries
    expect entries.map(it => (it.amount, it.is_canceled))
      == [(10_000, true), (90_000, false), (80_000, false), (90_000, false)]
    expect entries[0].source is :depot(_, _, _, why) and why == "Canceled by Bola: Wrong shop."
  })
}

test "a payment can't be more than a shop owes, less its collections on open days" {
  at_depot(depot => {
    (emekas, musas) = (depot.tuesday_of(:emeka), depot.loaded_day_of(:musa))
    expect depot.bola.send(depot.paying(depot.mama_tobi, 0)) fails e
      and e.message == "Enter an amount above ₦0."
    emekas.collect(depot.mama_tobi, 70_000)
    refusal = "Mama Tobi only has ₦20,000 left to pay, after collections on open days."
    expect musas.collect(depot.mama_tobi, 20_000.01) fails e and e.message == refusal
    expect depot.bola.send(depot.paying(depot.mama_tobi, 20_000.01)) fails e
      and e.message == refusal
    depot.bola.send(depot.paying(depot.mama_tobi, 20_000))

    emekas.count(cash: 160_000, transfers: 0)
    emekas.clear()
    expect depot.credit_of(depot.mama_tobi) == (0, 100_000, none)
    expect depot.musa.send(musas.collecting(depot.corner_store, 0.01)) fails e
      and e.message == "Corner Store doesn't owe anything."
  })
}

test "two notes with one date are settled together" {
  at_depot(depot => {
    for note in [Amount(10_000), 20_000, 30_000] {
      emekas = depot.malt_day_of(:emeka)
      emekas.count(cash: 90_000, transfers: 0, notes: depot.from_tobi(note))
      emekas.clear()
      if note == 10_000 { wait(24h) }
    }

    depot.bola.send(depot.paying(depot.mama_tobi, 9_999.99))
    expect depot.credit_of(depot.mama_tobi).2 == 1
    depot.bola.send(depot.paying(depot.mama_tobi, 0.01))
    expect depot.credit_of(depot.mama_tobi).2 == 2
  })
}

test "two supervisors don't both record one payment" {
  at_depot(depot => {
    _ = depot.credit_day_of(:musa)
    call = depot.paying(depot.mama_tobi, 2_000)
    depot.bola.send(call)
    expect signed_in("admin").send(call) fails e and e.code == "changed_elsewhere"
    expect depot.credit_of(depot.mama_tobi).0 == 88_000
  })
}

test "of a payment and a collection of a whole debt that arrive together, just one is saved" {
  at_depot(depot => {
    collection = depot.emeka.new_call(depot.tuesday_of(:emeka).collecting(depot.mama_tobi, 90_000))
    payment = depot.bola.new_call(depot.paying(depot.mama_tobi, 90_000))
    at_once([payment, collection], statuses => { expect statuses.sorted() == [200, 400] })
  })
}

test "only a supervisor records or cancels a payment" {
  at_depot(depot => {
    _ = depot.credit_day_of(:musa)
    depot.bola.send(depot.paying(depot.mama_tobi, 1_000))
    for other in [copy depot.musa, copy depot.ngozi] {
      expect other.send(depot.paying(depot.mama_tobi, 1)) fails e and e.kind is :forbidden
      expect other.send(depot.canceling_last_payment(depot.mama_tobi)) fails e
        and e.kind is :forbidden
    }
  })
}

// ## Through the page

test "a supervisor records payments and cancels one, and a clerk reads the statement"
    with test_tabs {
  at_depot(depot => {
    emekas = depot.tuesday_of(:emeka)
    emekas.collect(depot.mama_tobi, 60_000)
    emekas.count(cash: 130_000, transfers: 0, notes: depot.from_tobi(20_000))
    desk = depot.bola.open_tab("/shops")
    desk.click("Mama Tobi")
    expect desk.texts(css(".statement a")) == ["Credit note on Ikeja"]
    expect desk.is_visible(
      "Drivers have collected ₦60,000 of this debt, which comes off as their days are cleared."
    )

    emekas.clear()
    desk.reload()
    for (amount, means) in [("5,000", "transfer"), ("1500", "cash")] {
      desk.click("Record a payment")
      desk.type("Amount paid (₦)", amount)
      desk.type("How", means)
      desk.click("Record it")
    }

    desk.click("Cancel the payment of ₦1,500")
    desk.type("What was wrong with it?", "That was Corner Store's.")
    desk.click("Cancel the payment")

    yard = depot.ngozi.open_tab("/shops/{depot.mama_tobi}")
    expect yard.texts(css(".stats dd"))
      == ["₦45,000", "Unpaid since Mon 1 Mar 2027", "₦100,000", "₦55,000"]
    expect yard.texts(css(".statement :is(a, span, small, .number)")) == [
      "Paid in cash",
      "Bola · Tue 2 Mar 2027, 10:00",
      "Canceled by Bola: That was Corner Store's.",
      "−₦1,500",
      "Paid by transfer",
      "Bola · Tue 2 Mar 2027, 10:00",
      "−₦5,000",
      "Credit note on Yaba",
      "Emeka · Tue 2 Mar 2027",
      "₦20,000",
      "Collected on Yaba",
      "Emeka · Tue 2 Mar 2027",
      "−₦60,000",
      "Credit note on Ikeja",
      "Musa · Mon 1 Mar 2027",
      "₦90,000",
    ]
    expect yard.texts(css("del")) == ["−₦1,500"] and yard.count(css("main button")) == 0
    yard.click("Collected on Yaba")
    expect yard.address() == "/days/{emekas.id}"

    yard.visit("/shops/{depot.corner_store}")
    expect yard.is_visible("No cleared day has a note from this shop.")
  })
}

test "a shop pays its whole debt, but no more" with test_tabs {
  at_depot(depot => {
    _ = depot.credit_day_of(:musa)
    desk = depot.bola.open_tab("/shops/{depot.mama_tobi}")
    desk.click("Record a payment")
    expect desk.texts(css("option")) == ["Paid in cash", "Paid by transfer"]
    expect desk.is_visible("This is for money paid straight to the depot, and not to a driver.")
    desk.type("Amount paid (₦)", "90,000.01")
    desk.click("Record it")
    expect field_errors(desk) == [("Amount paid (₦)", "Mama Tobi only owes ₦90,000.")]

    desk.type("Amount paid (₦)", "90,000")
    desk.click("Record it")
    expect desk.texts(css(".stats dd")) == ["₦0", "₦100,000", "₦100,000"]
    expect desk.texts(css("main button")) == ["Cancel"]
  })
}

test "a payment isn't saved if someone else records one while it's typed" with test_tabs {
  at_depot(depot => {
    _ = depot.credit_day_of(:musa)
    desk = depot.bola.open_tab("/shops/{depot.mama_tobi}")
    desk.click("Record a payment")
    desk.type("Amount paid (₦)", "10,000")
    signed_in("admin").send(depot.paying(depot.mama_tobi, 10_000))

    // The server refuses it, or else the page does, if it has heard of the change by then.
    (delay, refusal): (Duration, Str) = each(
      (0s, "That didn't go through, because this has changed since you saw it."),
      (1m, "That wasn't saved, because this has changed since you opened it."),
    )

    wait(delay)
    desk.click("Record it")
    expect desk.texts(css(".form-error")) == ["{refusal} Please check it and try again."]
    expect depot.credit_of(depot.mama_tobi).0 == 80_000
  })
}

test "a payment is recorded once, whatever the network does" with test_tabs {
  at_depot(depot => {
    _ = depot.credit_day_of(:musa)
    desk = depot.bola.open_tab("/shops/{depot.mama_tobi}")
    desk.click("Record a payment")
    desk.type("Amount paid (₦)", "2000")
    desk.set_network(each(:lost_reply(1), :repeat(5s)))
    desk.click("Record it")
    wait(45s)
    expect depot.credit_of(depot.mama_tobi).0 == 88_000 and not desk.is_visible("Record it")
  })
}
