import calls { Edit, ExportCall }
import test_tabs { css }
import server/scenarios { Call, wait }
import ../share/money { Amount }
import ./account { signed_in }
import ./debts { musas_statement }
import ./depot { Depot, at_depot, at_once, wait_until }
import ./price_correction { correcting_malt }
import ./sales { SalesEntry }
import ./shop_lines { ShopLine }
import ./people
import ./reports
import ./shop_statement
import ./shortages

with scenarios

pub fn striking(depot: Depot, id: Str, amount: Naira = 90_000) -> ExportCall<()> {
  seen = Collection { day_id: id, shop_id: depot.mama_tobi, amount }
  Server.striking_out.save(Seen.of(seen), "She never paid")
}

// Emeka says that Mama Tobi has paid all of her ₦90,000, and hands in `cash`.
fn false_collection(depot: Depot, cash: Amount = 90_000) -> Text {
  id = depot.tuesday()
  depot.for_emeka().collect(id, 90_000)
  depot.count_malt_day(id, cash)
  id
}

fn collected(depot: Depot, id: Str) -> Naira {
  depot.report(id).standing.figures.collected_from(depot.mama_tobi)
}

test "a false collection is struck out, and the shop still owes once the day is cleared" {
  at_depot(depot => {
    id = false_collection(depot)
    expect depot.report(id).summary.cash_short == 90_000
    wait(24h)
    depot.bola.send(striking(depot, id))
    report = depot.report(id)
    expect report.history.last().map(it => [it.what, it.detail, it.who].join(" / "))
      == "Struck out a collection / Mama Tobi: ₦90,000. She never paid / Bola"
    expect report.standing.figures.sales?.get(depot.malt) == 10
    expect report.summary.stock_short == 0 and report.summary.cash_short == 0

    depot.clear(id)
    expect depot.tobi() == (90_000, 10_000, 1)
    expect depot.bola.send(Server.shop_statement.of(depot.mama_tobi)).entries.size == 1
    expect musas_statement(depot.for_emeka()).balance.owed == 0
    expect depot.bola.send(Server.reports.monthly(none)).totals.collected == 0
  })
}

test "only a supervisor strikes out, never under an answer, and the driver's hours start again" {
  at_depot(depot => {
    id = depot.tuesday()
    depot.for_emeka().collect(id, 90_000)
    wait_until("2027-03-02 17:00")
    depot.count_malt_day(id, 80_000)
    expect depot.report(id).summary.cash_short == 100_000
    wait_until("2027-03-03 09:00")
    depot.go_on(id)
    expect depot.bola.send(striking(depot, id)) fails e
      and e.message.starts_with("The figures are locked")

    depot.send_back(id)
    depot.count_malt_day(id, 80_000)
    expect depot.ngozi.send(striking(depot, id)) fails e and e.kind is :forbidden
    expect depot.emeka.send(striking(depot, id)) fails e and e.kind is :forbidden
    expect depot.musa.send(striking(depot, id)) fails e and e.kind is :not_found
    call = depot.bola.new_call(striking(depot, id))
    expect Call { ..call, body: call.body.replace("She never paid", " ") }.send().status() == 400

    wait_until("2027-03-03 10:00")
    depot.bola.send(striking(depot, id))
    expect depot.report(id).summary.cash_short == 10_000
    wait_until("2027-03-03 13:59")
    expect depot.go_on(id) fails e and e.message.ends_with("from 14:00 on 3 March.")
    wait_until("2027-03-03 14:00")
    depot.go_on(id)
    depot.bola.send(depot.ruling(id, :cash, :uphold))
    depot.clear(id)
    expect musas_statement(depot.for_emeka()).balance.owed == 10_000
  })
}

test "nobody strikes out a cleared day's collection" {
  at_depot(depot => {
    id = false_collection(depot)
    depot.for_emeka().settle(id)
    for supervisor in [copy depot.bola, signed_in("admin")] {
      expect supervisor.send(striking(depot, id)) fails e
        and e.message == "This day has been cleared, so it can't be changed."
    }

    for other in [copy depot.ngozi, copy depot.emeka, copy depot.musa] {
      expect other.send(striking(depot, id)) fails e and e.kind is :forbidden | :not_found
    }

    expect collected(depot, id) == 90_000
  })
}

test "a supervisor who drove or counted a day can't strike out its collection" {
  at_depot(depot => {
    id = false_collection(depot)
    (person, person_id) =
      each((copy depot.emeka, copy depot.emeka_id), (copy depot.ngozi, copy depot.ngozi_id))
    signed_in("admin").send(Server.people.set_role(person_id, :supervisor))
    expect person.send(striking(depot, id)) fails e
      and e.message == "You drove or counted this day, so another supervisor has to judge it."
  })
}

test "striking out keeps to the shop's limit and the amount shown, and the driver can undo it" {
  at_depot(depot => {
    (id, emeka) = (depot.tuesday(), depot.for_emeka())
    emeka.collect(id, 60_000)
    depot.count_malt_day(id, 90_000, note: 60_000)
    expect depot.bola.send(striking(depot, id, amount: 60_000)) fails e
      and e.message == "That would go over Mama Tobi's limit, which has ₦10,000 of credit left."

    _ = depot.bola.send(depot.setting_limit(depot.mama_tobi, 150_000))
    emeka.collect(id, 55_000)
    expect depot.bola.send(striking(depot, id, amount: 60_000)) fails e
      and e.code == "changed_elsewhere"
    depot.bola.send(striking(depot, id, amount: 55_000))
    report = depot.report(id)
    expect report.dealings.map(it => (it.note, it.collected)) == [(60_000, 0)]
    expect report.sheet?.cash_over() == 60_000 and depot.tobi() == (90_000, 0, 1)

    emeka.collect(id, 60_000)
    expect depot.report(id).summary.cash_short == 0 and depot.report(id).sheet?.cash_over() == 0
  })
}

test "a collection that isn't there can't be struck out" {
  at_depot(depot => {
    id = depot.tuesday()
    before = depot.report(id)
    expect depot.bola.send(striking(depot, id)) fails e and e.code == "changed_elsewhere"
    for shop_id in [copy depot.mama_tobi, Text("unlisted")] {
      expect depot.bola.send(striking(Depot { ..depot, mama_tobi: shop_id }, id, amount: 0)) fails e
        and e.message == "This day has no collection from that shop."
    }

    expect depot.report(id) == before
  })
}

test "other shops' collections stay, and a form from before doesn't put the struck one back" {
  at_depot(depot => {
    notes = depot.from_tobi(500) + [ShopLine { shop_id: depot.corner_store, amount: 700 }]
    _ = depot.cleared_day(notes: notes)
    id = depot.loaded_day()
    form = depot.musa.send(Server.sales.form(id)).entry
    _ = depot.musa.send(Server.sales.save(id, Edit.of(form, SalesEntry {
      ..form,
      collections: notes,
    })))

    stale = depot.collecting(id, 500)
    depot.bola.send(striking(depot, id, amount: 500))
    expect depot.musa.send(stale) fails e and e.code == "changed_elsewhere"
    expect depot.report(id).dealings.map(it => "{it.name} {naira(it.collected)}")
      == ["Corner Store ₦700"]
  })
}

test "striking out counts toward a supervisor's 50 corrections, along with prices" {
  at_depot(depot => {
    (id, emeka) = (depot.tuesday(), depot.for_emeka())
    depot.list_malt_at(9_500)
    depot.bola.send(correcting_malt(depot, id, from: 9_000, to: 9_500))
    for _ in 0..49 {
      emeka.collect(id, 90_000)
      depot.bola.send(striking(depot, id))
    }

    emeka.collect(id, 90_000)
    expect depot.bola.send(striking(depot, id)) fails e
      and e.message.starts_with("You've made 50 corrections")
    signed_in("admin").send(striking(depot, id))
  })
}

test "of a striking out and an answer, a correction or another that arrive together, one is saved" {
  at_depot(depot => {
    id = false_collection(depot)
    requests = [
      depot.bola.new_call(striking(depot, id)),
      signed_in("admin").new_call(striking(depot, id)),
      depot.emeka.new_call(Server.shortages.accept(depot.shortage(id, :cash))),
      depot.emeka.new_call(depot.for_emeka().collecting(id, 80_000)),
    ]

    at_once(requests, statuses => {
      expect statuses.count(it => it == 200) == 1 and statuses.all(it => it < 500)
      left: List<Naira> = [0, 0, 90_000, 80_000]
      expect collected(depot, id) == left[statuses.find(200) else panic("one was saved")]
    })
  })
}

// ## Through the page

const strike_out = "Strike out the collection from Mama Tobi"

test "a supervisor strikes out a collection from the day's page, and nobody else is offered that"
    with test_tabs {
  at_depot(depot => {
    id = false_collection(depot)
    for other in [copy depot.ngozi, copy depot.emeka] {
      expect other.open_tab("/days/{id}").texts(css(".dealings td"))
        == ["Mama Tobi", "–", "₦90,000"]
    }

    desk = depot.bola.open_tab("/days/{id}")
    expect desk.texts(css(".verdict")) == ["No shortage", "₦90,000 short"]
    desk.click(strike_out)
    expect desk.is_visible("Strike out ₦90,000 from Mama Tobi")
    desk.type("What was wrong with it?", "She never paid")
    desk.click("Strike it out")
    expect desk.texts(css(".verdict")) == ["No shortage", "No shortage"]
    expect desk.texts(css(".history li:last-child > *")) == [
      "Struck out a collection",
      "Mama Tobi: ₦90,000. She never paid",
      "Bola · Tue 2 Mar, 10:00",
    ]
    expect desk.count(css(".dealings, dialog")) == 0 and desk.is_visible("Clear the day")
  })
}

test "the page doesn't offer to strike out a note, or a collection under an answer" with test_tabs {
  at_depot(depot => {
    (id, emeka) = (depot.tuesday(), depot.for_emeka())
    depot.count_malt_day(id, 80_000, note: 5_000)
    if each(false, true) {
      emeka.collect(id, 90_000)
      emeka.contest(id, :cash)
    }

    desk = depot.bola.open_tab("/days/{id}")
    expect desk.is_visible("Mama Tobi") and not desk.is_visible(strike_out)
  })
}

test "an amount that changes while the reason is typed isn't struck out unseen" with test_tabs {
  at_depot(depot => {
    id = false_collection(depot)
    desk = depot.bola.open_tab("/days/{id}")
    desk.click(strike_out)
    desk.type("What was wrong with it?", "She never paid")
    depot.for_emeka().collect(id, 55_000)
    wait(each(0s, 1m))
    desk.click("Strike it out")
    expect collected(depot, id) == 55_000 and desk.is_visible("Strike out ₦55,000 from Mama Tobi")
    desk.click("Strike it out")
    expect collected(depot, id) == 0
  })
}
