// Collections, as part of a day's sales.
import test_tabs { css }
import server/scenarios { wait }
import ./debts { musas_statement }
import ./depot { at_depot, at_once }

with scenarios

test "a collection comes off a shop's debt in full, whatever its driver is charged" {
  at_depot(depot => {
    (id, emeka) = (depot.tuesday(), depot.for_emeka())
    emeka.collect(id, 60_000)
    depot.count_malt_day(id, 140_000)
    expect depot.report(id).summary.cash_short == 10_000 and depot.tobi() == (90_000, 10_000, 1)

    (collecting, noting) =
      (emeka.collecting(id, 50_000), depot.counting_malt_day(id, 140_000, note: 10_000))
    expect depot.ngozi.send(collecting) fails e
      and e.message == "Only this day's driver can do that."
    emeka.contest(id, :cash)
    expect depot.emeka.send(collecting) fails e and e.message.starts_with("The figures are locked")
    expect depot.ngozi.send(noting) fails e and e.message.starts_with("The figures are locked")

    depot.bola.send(depot.ruling(id, :cash, :waive))
    depot.clear(id)
    expect depot.tobi() == (30_000, 70_000, 1) and musas_statement(emeka).balance.owed == 0
  })
}

test "a shop can pay and take more on one visit, and the payment can't then be cut past its limit" {
  at_depot(depot => {
    (id, emeka) = (depot.tuesday(), depot.for_emeka())
    refusal = "That would go over Mama Tobi's limit, which has ₦10,000 of credit left."
    before = depot.report(id)
    expect depot.count_malt_day(id, 79_999.99, note: 10_000.01) fails e and e.message == refusal
    expect depot.report(id) == before and depot.tobi() == (90_000, 10_000, 1)

    emeka.collect(id, 90_000)
    depot.count_malt_day(id, 90_000, note: 90_000)
    expect depot.report(id).summary.cash_short == 0 and depot.report(id).sheet?.cash_over() == 0
    expect emeka.collect(id, 79_999.99) fails e and e.message == refusal
    emeka.collect(id, 80_000)
    report = depot.report(id)
    expect report.sheet?.cash_over() == 10_000
    expect report.history.last().map(it => "{it.what}: {it.detail}")
      == "Corrected the sales: Collected from Mama Tobi: ₦90,000 → ₦80,000."

    depot.clear(id)
    expect depot.tobi() == (100_000, 0, 1)
  })
}

test "a collection frees no credit for another day until it's cleared" {
  at_depot(depot => {
    (emekas, musas) = (depot.tuesday(), depot.loaded_day())
    depot.for_emeka().collect(emekas, 90_000)
    expect depot.count_with(musas, 0, depot.from_tobi(10_000.01)) fails e
      and e.message.ends_with("₦10,000 of credit left.")
  })
}

test "the collections on open days can't come to more than a shop owes" {
  at_depot(depot => {
    (emekas, musas, emeka) = (depot.tuesday(), depot.loaded_day(), depot.for_emeka())
    depot.count_with(musas, 0, depot.from_tobi(10_000))  // This isn't owed yet.
    expect emeka.collect(emekas, 90_000.01) fails e and e.message == "Mama Tobi only owes ₦90,000."
    emeka.collect(emekas, 70_000)
    for _ in 0..2 {
      expect depot.collect(musas, 20_000.01) fails e
        and e.message == "Mama Tobi only has ₦20,000 left to pay, after collections on open days."
      depot.collect(musas, 20_000)
    }

    expect depot.report(musas).history.last()?.detail
      == "0 cartons sold, worth ₦0. Collected from Mama Tobi: ₦20,000."
    expect depot.musa.send(depot.collecting(musas, 0.01, from: depot.corner_store)) fails e
      and e.message == "Corner Store doesn't owe anything."

    depot.collect(musas, 0)
    emeka.collect(emekas, 90_000)
  })
}

test "of two collections of a whole debt that arrive together, just one is saved" {
  at_depot(depot => {
    (emekas, musas) = (depot.tuesday(), depot.loaded_day())
    collections = [
      depot.musa.new_call(depot.collecting(musas, 90_000)),
      depot.emeka.new_call(depot.for_emeka().collecting(emekas, 90_000)),
    ]
    at_once(collections, statuses => { expect statuses.sorted() == [200, 400] })
  })
}

test "an absent driver's collections stand as entered" {
  at_depot(depot => {
    _ = depot.credit_day()
    id = depot.loaded_day()
    depot.sell(id, malt: 40)
    depot.collect(id, 25_000)
    depot.count_with(id, 400_000, [])
    wait(24h)
    depot.go_on(id)
    expect depot.report(id).summary.cash_short == 0 and depot.report(id).sheet?.cash_over() == 0
    depot.clear(id)
    expect depot.tobi() == (65_000, 35_000, 1)
  })
}

test "a driver enters a collection with their sales, and sees what they have to hand in"
    with test_tabs {
  at_depot(depot => {
    _ = depot.credit_day()
    id = depot.loaded_day()
    depot.count_with(id, 400_000, depot.from_tobi(10_000))
    phone = depot.musa.open_tab("/days/{id}/sales")
    phone.type("Sold: Malt", "32")
    phone.type("Sold: Soap", "6")
    phone.type("Find a shop", "mama")
    phone.click(css("[role=option]"))
    phone.type("Collected: Mama Tobi", "60,000")
    expect phone.is_visible("₦425,000 due, after ₦10,000 on credit")
    phone.click("Save the sales")

    expect phone.texts(css(".verdict")) == ["No shortage", "₦25,000 short"]
    expect phone.texts(css(".cash dd"))
      == ["₦375,000", "₦60,000", "−₦10,000", "₦425,000", "₦400,000", "₦0", "₦400,000"]
    expect phone.texts(css(".dealings td")) == ["Mama Tobi", "₦10,000", "₦60,000"]
    expect phone.is_visible("38 cartons sold, worth ₦375,000. Collected from Mama Tobi: ₦60,000.")
  })
}
