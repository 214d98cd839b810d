// What a shop owes, and its limit.
import server/scenarios { wait }
import ../share/figures { Kind }
import ./debts { musas_statement }
import ./depot { at_depot, at_once }
import ./people { invited }

with scenarios

fn over_limit(left: Str) -> Text {
  "That would go over Mama Tobi's limit, which has {left} of credit left."
}

test "a note uses credit once it's counted, and is owed once its day is cleared" {
  at_depot(depot => {
    id = depot.loaded_day()
    depot.sell(id)
    depot.count_with(id, 260_000, depot.from_tobi(90_000))
    day = depot.report(id).summary
    expect day.stock_short == 18_000 and day.cash_short == 7_000
    expect depot.tobi() == (0, 10_000, none)

    for kind in Kind.all { depot.accept(id, kind) }
    depot.clear(id)
    expect musas_statement(depot).balance.owed == 25_000
    expect depot.tobi() == (90_000, 10_000, 1)
  })
}

test "of two counts at once that would pass a limit together, just one is taken" {
  at_depot(depot => {
    (musas, emekas) = (depot.loaded_day(), depot.malt_day())
    (tunde, _) = invited("Tunde", :clerk)
    counts = [
      depot.ngozi.new_call(depot.counting(musas, notes: depot.from_tobi(60_000))),
      tunde.new_call(depot.counting_malt_day(emekas, 30_000, note: 60_000)),
    ]
    at_once(counts, statuses => {
      expect statuses.sorted() == [200, 400]
      expect depot.tobi() == (0, 40_000, none)
    })
  })
}

test "a note holds its credit when its day is sent back, and a lowered limit only refuses a rise" {
  at_depot(depot => {
    (musas, emekas) = (depot.loaded_day(), depot.malt_day())
    depot.sell(musas)
    depot.count_with(musas, 290_000, depot.from_tobi(60_000))
    depot.send_back(musas)
    expect depot.count_malt_day(emekas, 30_000, note: 60_000) fails e
      and e.message == over_limit("₦40,000")
    depot.count_malt_day(emekas, 50_000, note: 40_000)

    _ = depot.bola.send(depot.setting_limit(depot.mama_tobi, 0))
    expect depot.tobi() == (0, 0, none)
    depot.count_with(musas, 290_000, depot.from_tobi(60_000))
    depot.count_with(musas, 290_000, depot.from_tobi(50_000))
    expect depot.count_with(musas, 290_000, depot.from_tobi(60_000)) fails e
      and e.message == over_limit("₦0")

    depot.settle(musas)
    depot.for_emeka().settle(emekas)
    expect depot.tobi() == (90_000, 0, 1)
  })
}

test "a note has its day's date, even if a later day is cleared first" {
  at_depot(depot => {
    mondays = depot.malt_day()
    wait(24h)
    _ = depot.credit_day()
    expect depot.tobi() == (90_000, 10_000, 2)
    depot.count_malt_day(mondays, 80_000, note: 10_000)
    depot.clear(mondays)
    expect depot.tobi() == (100_000, 0, 1)
  })
}
