import calls { Edit }
import test_tabs { css }
import server/scenarios { Call, wait }
import ../share/money { Amount }
import ./account { signed_in }
import ./depot { Depot, at_depot, at_once, wait_until }
import ./sales { SalesEntry }
import ./shop_lines { ShopLine }
import ./van_day { VanDay }
import ./people
import ./reports
import ./shop_statement
import ./shortages

with scenarios

// Emeka says that Mama Tobi has paid all of her ₦90,000, and hands in `cash`.
fn false_collection(depot: Depot, cash: Amount = 90_000) -> VanDay {
  emekas = depot.tuesday_of(:emeka)
  emekas.collect(depot.mama_tobi, 90_000)
  emekas.count(cash: cash, transfers: 0)
  emekas
}

fn collected_from_tobi(day: VanDay) -> Naira {
  day.report().standing.figures.collected_from(day.depot.mama_tobi)
}

test "a false collection is struck out, and the shop still owes once the day is cleared" {
  at_depot(depot => {
    emekas = false_collection(depot)
    expect emekas.report().summary.cash_short == 90_000
    wait(24h)
    depot.bola.send(emekas.striking(depot.mama_tobi, 90_000))
    report = emekas.report()
    expect report.history.last().map(it => [it.what, it.detail, it.who].join(" / "))
      == "Struck out a collection / Mama Tobi: ₦90,000. She never paid / Bola"
    expect report.standing.figures.sales?.get(depot.malt) == 10
    expect report.summary.stock_short == 0 and report.summary.cash_short == 0

    emekas.clear()
    expect depot.credit_of(depot.mama_tobi) == (90_000, 10_000, 1)
    expect depot.bola.send(Server.shop_statement.of(depot.mama_tobi)).entries.size == 1
    expect depot.driver_statement(depot.emeka_id).balance.owed == 0
    expect depot.bola.send(Server.reports.monthly(none)).totals.collected == 0
  })
}

test "only a supervisor strikes out, never under an answer, and the driver's hours start again" {
  at_depot(depot => {
    emekas = depot.tuesday_of(:emeka)
    emekas.collect(depot.mama_tobi, 90_000)
    wait_until("2027-03-02 17:00")
    emekas.count(cash: 80_000, transfers: 0)
    expect emekas.report().summary.cash_short == 100_000
    wait_until("2027-03-03 09:00")
    emekas.go_on()
    striking = emekas.striking(depot.mama_tobi, 90_000)
    expect depot.bola.send(striking) fails e and e.message.starts_with("The figures are locked")

    emekas.send_back()
    emekas.count(cash: 80_000, transfers: 0)
    expect depot.ngozi.send(striking) fails e and e.kind is :forbidden
    expect depot.emeka.send(striking) fails e and e.kind is :forbidden
    expect depot.musa.send(striking) fails e and e.kind is :not_found
    call = depot.bola.new_call(striking)
    expect Call { ..call, body: call.body.replace("She never paid", " ") }.send().status() == 400

    wait_until("2027-03-03 10:00")
    depot.bola.send(striking)
    expect emekas.report().summary.cash_short == 10_000
    wait_until("2027-03-03 13:59")
    expect emekas.go_on() fails e and e.message.ends_with("from 14:00 on 3 March.")
    wait_until("2027-03-03 14:00")
    emekas.go_on()
    depot.bola.send(emekas.ruling(:cash, :uphold))
    emekas.clear()
    expect depot.driver_statement(depot.emeka_id).balance.owed == 10_000
  })
}

test "nobody strikes out a cleared day's collection" {
  at_depot(depot => {
    emekas = false_collection(depot)
    emekas.settle()
    for supervisor in [copy depot.bola, signed_in("admin")] {
      expect supervisor.send(emekas.striking(depot.mama_tobi, 90_000)) fails e
        and e.message == "This day has been cleared, so it can't be changed."
    }

    for other in [copy depot.ngozi, copy depot.emeka, copy depot.musa] {
      expect other.send(emekas.striking(depot.mama_tobi, 90_000)) fails e
        and e.kind is :forbidden | :not_found
    }

    expect collected_from_tobi(emekas) == 90_000
  })
}

test "a supervisor who drove or counted a day can't strike out its collection" {
  at_depot(depot => {
    emekas = false_collection(depot)
    (person, person_id) =
      each((copy depot.emeka, copy depot.emeka_id), (copy depot.ngozi, copy depot.ngozi_id))
    signed_in("admin").send(Server.people.set_role(person_id, :supervisor))
    expect person.send(emekas.striking(depot.mama_tobi, 90_000)) fails e
      and e.message == "You drove or counted this day, so another supervisor has to judge it."
  })
}

test "striking out keeps to the shop's limit and the amount shown, and the driver can undo it" {
  at_depot(depot => {
    emekas = depot.tuesday_of(:emeka)
    emekas.collect(depot.mama_tobi, 60_000)
    emekas.count(cash: 90_000, transfers: 0, notes: depot.from_tobi(60_000))
    expect depot.bola.send(emekas.striking(depot.mama_tobi, 60_000)) fails e
      and e.message == "That would go over Mama Tobi's limit, which has ₦10,000 of credit left."

    _ = depot.bola.send(depot.setting_limit(depot.mama_tobi, 150_000))
    emekas.collect(depot.mama_tobi, 55_000)
    expect depot.bola.send(emekas.striking(depot.mama_tobi, 60_000)) fails e
      and e.code == "changed_elsewhere"
    depot.bola.send(emekas.striking(depot.mama_tobi, 55_000))
    report = emekas.report()
    expect report.dealings.map(it => (it.note, it.collected)) == [(60_000, 0)]
    expect report.sheet?.cash_over() == 60_000
      and depot.credit_of(depot.mama_tobi) == (90_000, 0, 1)

    emekas.collect(depot.mama_tobi, 60_000)
    expect emekas.report().summary.cash_short == 0 and emekas.report().sheet?.cash_over() == 0
  })
}

test "a collection that isn't there can't be struck out" {
  at_depot(depot => {
    emekas = depot.tuesday_of(:emeka)
    before = emekas.report()
    expect depot.bola.send(emekas.striking(depot.mama_tobi, 90_000)) fails e
      and e.code == "changed_elsewhere"
    for shop_id in [copy depot.mama_tobi, Text("unlisted")] {
      expect depot.bola.send(emekas.striking(shop_id, 0)) fails e
        and e.message == "This day has no collection from that shop."
    }

    expect emekas.report() == before
  })
}

test "other shops' collections stay, and a form from before doesn't put the struck one back" {
  at_depot(depot => {
    notes = depot.from_tobi(500) + [ShopLine { shop_id: depot.corner_store, amount: 700 }]
    _ = depot.cleared_day_of(:musa, notes: notes)
    day = depot.loaded_day_of(:musa)
    form = depot.musa.send(Server.sales.form(day.id)).entry
    _ = depot.musa.send(Server.sales.save(day.id, Edit.of(form, SalesEntry {
      ..form,
      collections: notes,
    })))

    stale = day.collecting(depot.mama_tobi, 500)
    depot.bola.send(day.striking(depot.mama_tobi, 500))
    expect depot.musa.send(stale) fails e and e.code == "changed_elsewhere"
    expect day.report().dealings.map(it => "{it.name} {naira(it.collected)}")
      == ["Corner Store ₦700"]
  })
}

test "striking out counts toward a supervisor's 50 corrections, along with prices" {
  at_depot(depot => {
    emekas = depot.tuesday_of(:emeka)
    depot.list_malt_at(9_500)
    depot.bola.send(emekas.correcting_malt_price(on_day: 9_000, listed: 9_500))
    for _ in 0..49 {
      emekas.collect(depot.mama_tobi, 90_000)
      depot.bola.send(emekas.striking(depot.mama_tobi, 90_000))
    }

    emekas.collect(depot.mama_tobi, 90_000)
    expect depot.bola.send(emekas.striking(depot.mama_tobi, 90_000)) fails e
      and e.message.starts_with("You've made 50 corrections")
    signed_in("admin").send(emekas.striking(depot.mama_tobi, 90_000))
  })
}

test "of a striking out and an answer, a correction or another that arrive together, one is saved" {
  at_depot(depot => {
    emekas = false_collection(depot)
    requests = [
      depot.bola.new_call(emekas.striking(depot.mama_tobi, 90_000)),
      signed_in("admin").new_call(emekas.striking(depot.mama_tobi, 90_000)),
      depot.emeka.new_call(Server.shortages.accept(emekas.shortage(:cash))),
      depot.emeka.new_call(emekas.collecting(depot.mama_tobi, 80_000)),
    ]

    at_once(requests, statuses => {
      expect statuses.count(it => it == 200) == 1 and statuses.all(it => it < 500)
      left: List<Naira> = [0, 0, 90_000, 80_000]
      expect collected_from_tobi(emekas) == left[statuses.find(200) else panic("one was saved")]
    })
  })
}

// ## Through the page

const strike_out = "Strike out the collection from Mama Tobi"

test "a supervisor strikes out a collection from the day's page, and nobody else is offered that"
    with test_tabs {
  at_depot(depot => {
    emekas = false_collection(depot)
    for other in [copy depot.ngozi, copy depot.emeka] {
      expect other.open_tab("/days/{emekas.id}").texts(css(".dealings td"))
        == ["Mama Tobi", "–", "₦90,000"]
    }

    desk = depot.bola.open_tab("/days/{emekas.id}")
    expect desk.texts(css(".verdict")) == ["No shortage", "₦90,000 short"]
    desk.click(strike_out)
    expect desk.is_visible("Strike out ₦90,000 from Mama Tobi")
    desk.type("What was wrong with it?", "She never paid")
    desk.click("Strike it out")
    expect desk.texts(css(".verdict")) == ["No shortage", "No shortage"]
    expect desk.texts(css(".history li:last-child > *")) == [
      "Struck out a collection",
      "Mama Tobi: ₦90,000. She never paid",
      "Bola · Tue 2 Mar, 10:00",
    ]
    expect desk.count(css(".dealings, dialog")) == 0 and desk.is_visible("Clear the day")
  })
}

test "the page doesn't offer to strike out a note, or a collection under an answer" with test_tabs {
  at_depot(depot => {
    emekas = depot.tuesday_of(:emeka)
    emekas.count(cash: 80_000, transfers: 0, notes: depot.from_tobi(5_000))
    if each(false, true) {
      emekas.collect(depot.mama_tobi, 90_000)
      emekas.contest(:cash)
    }

    desk = depot.bola.open_tab("/days/{emekas.id}")
    expect desk.is_visible("Mama Tobi") and not desk.is_visible(strike_out)
  })
}

test "an amount that changes while the reason is typed isn't struck out unseen" with test_tabs {
  at_depot(depot => {
    emekas = false_collection(depot)
    desk = depot.bola.open_tab("/days/{emekas.id}")
    desk.click(strike_out)
    desk.type("What was wrong with it?", "She never paid")
    emekas.collect(depot.mama_tobi, 55_000)
    wait(each(0s, 1m))
    desk.click("Strike it out")
    expect collected_from_tobi(emekas) == 55_000
      and desk.is_visible("Strike out ₦55,000 from Mama Tobi")
    desk.click("Strike it out")
    expect collected_from_tobi(emekas) == 0
  })
}
