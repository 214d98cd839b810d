// Credit notes, as part of a day's count.
import calls { Edit }
import test_tabs { css }
import server/scenarios { wait }
import ./depot { at_depot, wait_until }
import ./shop_lines { ShopLine }
import ./shops { ShopDetails }
import ./shortages

with scenarios

fn uncovered(notes: Str, cartons: Str) -> Text {
  "That would leave credit notes of {notes} against only {cartons} of cartons that didn't come back."
}

test "no count, load or price leaves notes worth more than the cartons that didn't come back" {
  at_depot(depot => {
    day = depot.loaded_day_of(:musa)
    day.sell()
    note = ShopLine { shop_id: depot.corner_store, amount: 375_000 }
    for notes in [
      [ShopLine { ..note, amount: 375_000.01 }].list(),
      depot.from_tobi(0.01) + [note],
    ] {
      expect day.count(cash: 0, transfers: 0, notes: notes) fails e
        and e.message == uncovered("₦375,000.01", "₦375,000")
    }

    day.count(cash: 0, transfers: 0, notes: [note])
    sheet = day.report().sheet else panic("it adds up")
    expect sheet.shortage(:stock) == 18_000 and sheet.cash_over() == 18_000

    expect depot.ngozi.send(day.correcting_load(depot.malt, 39)) fails e
      and e.message == uncovered("₦375,000", "₦366,000")
    expect depot.ngozi.send(day.counting(malt_returned: 8, notes: [note])) fails e
      and e.message == uncovered("₦375,000", "₦366,000")
    depot.list_malt_at(8_000)
    expect depot.bola.send(day.correcting_malt_price(on_day: 9_000, listed: 8_000)) fails e
      and e.message == uncovered("₦375,000", "₦343,000")
    expect day.report().sheet == sheet
  })
}

test "correcting only a note is a correction, and restarts the driver's four hours" {
  at_depot(depot => {
    day = depot.loaded_day_of(:musa)
    wait_until("2027-03-01 17:00")
    day.count(cash: 285_000, transfers: 0, notes: depot.from_tobi(80_000))
    wait_until("2027-03-02 09:00")
    day.count(cash: 285_000, transfers: 0, notes: depot.from_tobi(90_000))
    expect day.report().history[1..].map(it => "{it.what}: {it.detail}") == [
      "Counted the van: 11 returned, 1 damaged, and ₦285,000 handed in. Credit note from Mama Tobi: ₦80,000.",
      "Corrected the count: Credit note from Mama Tobi: ₦80,000 → ₦90,000.",
    ]

    wait_until("2027-03-02 12:59")
    expect day.go_on() fails e and e.message.ends_with("from 13:00 on 2 March.")
    wait_until("2027-03-02 13:00")
    wait(1s)  // The count took a moment to arrive.
    day.go_on()
    sheet = day.report().sheet else panic("it adds up")
    expect sheet.shortage(:stock) == 0 and sheet.shortage(:cash) == 0 and sheet.cash_over() == 0
    day.clear()
    expect depot.credit_of(depot.mama_tobi) == (90_000, 10_000, 1)
  })
}

test "a renamed shop keeps its note, and the history keeps its old name" {
  at_depot(depot => {
    (day, was) = (depot.credit_day_of(:musa), depot.shop(depot.mama_tobi).details)
    _ = depot.bola.send(Server.shops.update(depot.mama_tobi, Edit.of(was, ShopDetails {
      ..was,
      name: "Tobi & Sons",
    })))

    report = day.report()
    expect report.dealings.map(it => (it.name, it.note)) == [("Tobi & Sons", 90_000)]
    expect report.history[2].detail.ends_with("Credit note from Mama Tobi: ₦90,000.")
  })
}

test "a count has one note for each listed shop, in any order, and a blank or ₦0 is none" {
  at_depot(depot => {
    day = depot.loaded_day_of(:musa)
    (tobi, corner) =
      (depot.from_tobi(1_000), ShopLine { shop_id: depot.corner_store, amount: 2_000 })
    expect day.count(cash: 0, transfers: 0, notes: tobi + tobi) fails e
      and e.message == "Mama Tobi is listed twice."
    unlisted = ShopLine { shop_id: "nobody", amount: 1 }
    expect day.count(cash: 0, transfers: 0, notes: [unlisted]) fails e
      and e.message == "There's no such shop."

    day.count(cash: 0, transfers: 0, notes: tobi + [corner])
    day.count(cash: 0, transfers: 0, notes: [corner, tobi[0]])
    expect day.report().history.size == 2
    emptied = ShopLine { ..corner, amount: each(none, some(0)) }
    day.count(cash: 0, transfers: 0, notes: tobi + [emptied])
    report = day.report()
    expect report.standing.figures.notes().keys() == [depot.mama_tobi]
    expect report.history.last()?.detail == "Credit note from Corner Store: ₦2,000 → ₦0."
  })
}

test "a driver can't record a note, or answer for one that they haven't seen" {
  at_depot(depot => {
    day = depot.short_day_of(:musa)
    (noting, seen) = (day.counting(notes: depot.from_tobi(1_000)), day.shortage(:cash))
    expect depot.musa.send(noting) fails e and e.kind is :forbidden
    _ = depot.ngozi.send(noting)
    expect depot.musa.send(Server.shortages.accept(seen)) fails e and e.code == "changed_elsewhere"
  })
}

// ## Through the page

test "a clerk finds shops by name and records their notes, and the day shows each" with test_tabs {
  at_depot(depot => {
    day = depot.loaded_day_of(:musa)
    day.sell()
    day.count(cash: 260_000, transfers: 0)
    tab = depot.ngozi.open_tab("/days/{day.id}/count")
    for (search, name, amount) in [
      ("tob", "Mama Tobi", "100,000.01"), ("STORE", "Corner Store", "5000"),
    ] {
      tab.type("Find a shop", search)
      expect tab.texts(css("[role=option]")) == [name]
      tab.click(css("[role=option]"))
      expect tab.is_focused("Note: {name}")
      tab.type("Note: {name}", amount)
    }

    expect tab.is_visible("₦260,000 handed in, ₦105,000.01 on credit")
    tab.click("Save the count")
    expect tab.is_visible(
      "That would go over Mama Tobi's limit, which has ₦100,000 of credit left."
    )
    tab.type("Note: Mama Tobi", "85000")
    tab.click("Save the count")
    expect tab.texts(css(".dealings td"))
      == ["Corner Store", "₦5,000", "–", "Mama Tobi", "₦85,000", "–"]

    tab.click("Correct the count")
    tab.click("Remove Corner Store")
    tab.type("Note: Mama Tobi", "90000")
    tab.click("Save the count")
    expect tab.texts(css(".verdict")) == ["₦18,000 short", "₦7,000 short"]
    expect tab.texts(css(".cash dd"))
      == ["₦357,000", "₦0", "−₦90,000", "₦267,000", "₦260,000", "₦0", "₦260,000"]
    expect tab.texts(css(".history li:last-child p")) == [
      "Credit note from Mama Tobi: ₦85,000 → ₦90,000. Credit note from Corner Store: ₦5,000 → ₦0.",
    ]
  })
}

test "the search offers a few of many shops, and Enter in it never saves the count" with test_tabs {
  at_depot(depot => {
    for i in 0..25 {
      _ = depot.bola.send(Server.shops.add(ShopDetails {
        name: "Annex {i} of Mama Tobi",
        limit: 0,
      }))
    }

    day = depot.short_day_of(:musa)
    tab = depot.ngozi.open_tab("/days/{day.id}/count")
    tab.type("Find a shop", "mama tobi")
    offered = tab.texts(css("[role=option]"))
    expect offered.size == 20 and offered[0] == "Mama Tobi"
    tab.press_in("Find a shop", "enter")
    expect tab.is_visible("Note: Mama Tobi")

    tab.type("Find a shop", "mama tobi")
    expect tab.texts(css("[role=option]")) == offered
    tab.type("Find a shop", "Nobody")
    tab.press_in("Find a shop", "enter")
    expect tab.address() == "/days/{day.id}/count"
  })
}
