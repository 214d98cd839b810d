import calls
import test_tabs { css }
import server/scenarios { Call }
import ../share/money { Naira }
import ./account { signed_in }
import ./depot { Depot, at_depot, at_once, wait_until }
import ./van_day { VanDay }
import ./people
import ./shortages
import ./reports
import ./day_report

with scenarios

// Musa's usual short day, but with its malt at ₦90,000. The list has been put right since.
fn mispriced_day(depot: Depot) -> VanDay {
  depot.list_malt_at(90_000)
  day = depot.short_day_of(:musa)
  depot.list_malt_at(9_000)
  day
}

fn malt_price(day: VanDay) -> Naira? {
  day.report().standing.figures.load.get(day.depot.malt).map(line => Naira(line.price))
}

test "a supervisor puts a mistyped price right on one day, and can still clear it" with test_tabs {
  at_depot(depot => {
    depot.list_malt_at(90_000)
    (day, emekas) = (depot.short_day_of(:musa), depot.loaded_day_of(:emeka))
    expect not depot.bola.open_tab("/days/{day.id}").is_visible("Correct the price of Malt")
    expect depot.bola.send(day.correcting_malt_price(on_day: 90_000, listed: 90_000)) fails e
      and e.message == "The price list also has Malt at ₦90,000. Correct the list first."

    depot.list_malt_at(9_000)
    desk = depot.bola.open_tab("/days/{day.id}")
    expect desk.texts(css(".verdict")) == ["₦180,000 short", "₦2,437,000 short"]
    expect desk.texts(css(".price-differences small"))
      == ["₦90,000 on this day, ₦9,000 on the list"]
    desk.click("Correct the price of Malt")
    desk.type("What was wrong with it?", "I typed an extra zero.")
    desk.click("Correct it")
    expect desk.texts(css(".verdict")) == ["₦18,000 short", "₦7,000 short"]
    expect desk.texts(css(".history li:last-child > *")) == [
      "Corrected a price",
      "Malt: ₦90,000 → ₦9,000. I typed an extra zero.",
      "Bola · Mon 1 Mar, 10:00",
    ]
    expect not desk.is_visible("Correct the price of Malt")
    expect malt_price(emekas) == 90_000

    day.settle()
    expect depot.driver_statement(depot.musa_id).balance.owed == 25_000
    totals = depot.bola.send(Server.reports.monthly(none)).totals
    expect totals.sales == 357_000 and totals.damaged == 9_000
  })
}

test "a price isn't corrected under an answer or on a cleared day, and only a supervisor does it" {
  at_depot(depot => {
    day = mispriced_day(depot)
    correcting = day.correcting_malt_price(on_day: 90_000, listed: 9_000)
    day.contest(:cash)
    expect depot.bola.send(correcting) fails e and e.message.starts_with("The figures are locked")
    expect day.report().prices_to_correct.is_empty()

    day.send_back()
    for other in [copy depot.ngozi, copy depot.musa] {
      expect other.send(correcting) fails e and e.kind is :forbidden
      expect other.send(Server.day_report.of(day.id)).prices_to_correct.is_empty()
    }

    call = depot.bola.new_call(correcting)
    expect Call { ..call, body: call.body.replace("I typed an extra zero.", " ") }.send().status()
      == 400
    depot.bola.send(correcting)
    expect malt_price(day) == 9_000 and day.report().summary.stage is :awaiting_recount

    // Having corrected it, she can still rule.
    day.count()
    day.accept(:cash)
    day.contest(:stock)
    depot.bola.send(day.ruling(:stock, :uphold))
    day.clear()
    depot.list_malt_at(9_500)
    for anyone in [copy depot.bola, signed_in("admin"), copy depot.ngozi, copy depot.musa] {
      expect anyone.send(day.correcting_malt_price(on_day: 9_000, listed: 9_500)) fails _
    }

    expect malt_price(day) == 9_000
  })
}

test "a supervisor who drove or counted a day can't correct its prices" {
  at_depot(depot => {
    day = mispriced_day(depot)
    (person, person_id) =
      each((copy depot.musa, copy depot.musa_id), (copy depot.ngozi, copy depot.ngozi_id))
    signed_in("admin").send(Server.people.set_role(person_id, :supervisor))
    expect person.send(day.correcting_malt_price(on_day: 90_000, listed: 9_000)) fails e
      and e.message == "You drove or counted this day, so another supervisor has to judge it."
  })
}

test "a correction is refused if either price isn't the one that was shown" {
  at_depot(depot => {
    day = mispriced_day(depot)
    (from, to): (Price, Price) = each((90_000, 8_000), (80_000, 9_000))
    expect depot.bola.send(day.correcting_malt_price(on_day: from, listed: to)) fails e
      and e.code == "changed_elsewhere"
    expect malt_price(day) == 90_000
  })
}

test "of a correction and an answer that arrive together, just one is saved" {
  at_depot(depot => {
    day = mispriced_day(depot)
    correcting = depot.bola.new_call(day.correcting_malt_price(on_day: 90_000, listed: 9_000))
    accepting = depot.musa.new_call(Server.shortages.accept(day.shortage(:cash)))
    at_once([correcting, accepting], statuses => {
      expect statuses.count(it => it == 200) == 1 and statuses.all(it => it < 500)
      expect (malt_price(day) == 9_000) == (day.report().standing.cash is none)
    })
  })
}

test "a corrected price restarts the driver's four hours" {
  at_depot(depot => {
    day = mispriced_day(depot)
    wait_until("2027-03-02 09:00")
    depot.bola.send(day.correcting_malt_price(on_day: 90_000, listed: 9_000))
    expect day.go_on() fails e and e.message.ends_with("from 13:00 on 2 March.")
  })
}
