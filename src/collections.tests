// Collections, as part of a day's sales.
import test_tabs { css }
import server/scenarios { wait }
import ./depot { at_depot, at_once }

with scenarios

test "a collection comes off a shop's debt in full, whatever its driver is charged" {
  at_depot(depot => {
    emekas = depot.tuesday_of(:emeka)
    emekas.collect(depot.mama_tobi, 60_000)
    emekas.count(cash: 140_000, transfers: 0)
    expect emekas.report().summary.cash_short == 10_000
      and depot.credit_of(depot.mama_tobi) == (90_000, 10_000, 1)

    (collecting, noting) = (
      emekas.collecting(depot.mama_tobi, 50_000),
      emekas.counting(cash: 140_000, transfers: 0, notes: depot.from_tobi(10_000)),
    )
    expect depot.ngozi.send(collecting) fails e
      and e.message == "Only this day's driver can do that."
    emekas.contest(:cash)
    expect depot.emeka.send(collecting) fails e and e.message.starts_with("The figures are locked")
    expect depot.ngozi.send(noting) fails e and e.message.starts_with("The figures are locked")

    depot.bola.send(emekas.ruling(:cash, :waive))
    emekas.clear()
    expect depot.credit_of(depot.mama_tobi) == (30_000, 70_000, 1)
      and depot.driver_statement(depot.emeka_id).balance.owed == 0
  })
}

test "a shop can pay and take more on one visit, and the payment can't then be cut past its limit" {
  at_depot(depot => {
    emekas = depot.tuesday_of(:emeka)
    refusal = "That would go over Mama Tobi's limit, which has ₦10,000 of credit left."
    before = emekas.report()
    expect emekas.count(cash: 79_999.99, transfers: 0, notes: depot.from_tobi(10_000.01)) fails e
      and e.message == refusal
    expect emekas.report() == before and depot.credit_of(depot.mama_tobi) == (90_000, 10_000, 1)

    emekas.collect(depot.mama_tobi, 90_000)
    emekas.count(cash: 90_000, transfers: 0, notes: depot.from_tobi(90_000))
    expect emekas.report().summary.cash_short == 0 and emekas.report().sheet?.cash_over() == 0
    expect emekas.collect(depot.mama_tobi, 79_999.99) fails e and e.message == refusal
    emekas.collect(depot.mama_tobi, 80_000)
    report = emekas.report()
    expect report.sheet?.cash_over() == 10_000
    expect report.history.last().map(it => "{it.what}: {it.detail}")
      == "Corrected the sales: Collected from Mama Tobi: ₦90,000 → ₦80,000."

    emekas.clear()
    expect depot.credit_of(depot.mama_tobi) == (100_000, 0, 1)
  })
}

test "a collection frees no credit for another day until it's cleared" {
  at_depot(depot => {
    (emekas, musas) = (depot.tuesday_of(:emeka), depot.loaded_day_of(:musa))
    emekas.collect(depot.mama_tobi, 90_000)
    expect musas.count(cash: 0, transfers: 0, notes: depot.from_tobi(10_000.01)) fails e
      and e.message.ends_with("₦10,000 of credit left.")
  })
}

test "the collections on open days can't come to more than a shop owes" {
  at_depot(depot => {
    (emekas, musas) = (depot.tuesday_of(:emeka), depot.loaded_day_of(:musa))
    musas.count(cash: 0, transfers: 0, notes: depot.from_tobi(10_000))  // This isn't owed yet.
    expect emekas.collect(depot.mama_tobi, 90_000.01) fails e
      and e.message == "Mama Tobi only owes ₦90,000."
    emekas.collect(depot.mama_tobi, 70_000)
    for _ in 0..2 {
      expect musas.collect(depot.mama_tobi, 20_000.01) fails e
        and e.message == "Mama Tobi only has ₦20,000 left to pay, after collections on open days."
      musas.collect(depot.mama_tobi, 20_000)
    }

    expect musas.report().history.last()?.detail
      == "0 cartons sold, worth ₦0. Collected from Mama Tobi: ₦20,000."
    expect depot.musa.send(musas.collecting(depot.corner_store, 0.01)) fails e
      and e.message == "Corner Store doesn't owe anything."

    musas.collect(depot.mama_tobi, 0)
    emekas.collect(depot.mama_tobi, 90_000)
  })
}

test "of two collections of a whole debt that arrive together, just one is saved" {
  at_depot(depot => {
    (emekas, musas) = (depot.tuesday_of(:emeka), depot.loaded_day_of(:musa))
    collections = [
      depot.musa.new_call(musas.collecting(depot.mama_tobi, 90_000)),
      depot.emeka.new_call(emekas.collecting(depot.mama_tobi, 90_000)),
    ]
    at_once(collections, statuses => { expect statuses.sorted() == [200, 400] })
  })
}

test "an absent driver's collections stand as entered" {
  at_depot(depot => {
    _ = depot.credit_day_of(:musa)
    day = depot.loaded_day_of(:musa)
    day.sell(malt: 40)
    day.collect(depot.mama_tobi, 25_000)
    day.count(cash: 400_000, transfers: 0)
    wait(24h)
    day.go_on()
    expect day.report().summary.cash_short == 0 and day.report().sheet?.cash_over() == 0
    day.clear()
    expect depot.credit_of(depot.mama_tobi) == (65_000, 35_000, 1)
  })
}

test "a driver enters a collection with their sales, and sees what they have to hand in"
    with test_tabs {
  at_depot(depot => {
    _ = depot.credit_day_of(:musa)
    day = depot.loaded_day_of(:musa)
    day.count(cash: 400_000, transfers: 0, notes: depot.from_tobi(10_000))
    phone = depot.musa.open_tab("/days/{day.id}/sales")
    phone.type("Sold: Malt", "32")
    phone.type("Sold: Soap", "6")
    phone.type("Find a shop", "mama")
    phone.click(css("[role=option]"))
    phone.type("Collected: Mama Tobi", "60,000")
    expect phone.is_visible("₦425,000 due, after ₦10,000 on credit")
    phone.click("Save the sales")

    expect phone.texts(css(".verdict")) == ["No shortage", "₦25,000 short"]
    expect phone.texts(css(".cash dd"))
      == ["₦375,000", "₦60,000", "−₦10,000", "₦425,000", "₦400,000", "₦0", "₦400,000"]
    expect phone.texts(css(".dealings td")) == ["Mama Tobi", "₦10,000", "₦60,000"]
    expect phone.is_visible("38 cartons sold, worth ₦375,000. Collected from Mama Tobi: ₦60,000.")
  })
}
