// What a shop owes, and its limit.
import server/scenarios { wait }
import ./depot { at_depot, at_once }
import ./people { invited }

with scenarios

fn over_limit(left: Str) -> Text {
  "That would go over Mama Tobi's limit, which has {left} of credit left."
}

test "a note uses credit once it's counted, and is owed once its day is cleared" {
  at_depot(depot => {
    day = depot.loaded_day_of(:musa)
    day.sell()
    day.count(cash: 260_000, transfers: 0, notes: depot.from_tobi(90_000))
    summary = day.report().summary
    expect summary.stock_short == 18_000 and summary.cash_short == 7_000
    expect depot.credit_of(depot.mama_tobi) == (0, 10_000, none)

    day.settle()
    expect depot.driver_statement(depot.musa_id).balance.owed == 25_000
    expect depot.credit_of(depot.mama_tobi) == (90_000, 10_000, 1)
  })
}

test "of two counts at once that would pass a limit together, just one is taken" {
  at_depot(depot => {
    (musas, emekas) = (depot.loaded_day_of(:musa), depot.malt_day_of(:emeka))
    (tunde, _) = invited("Tunde", :clerk)
    counts = [
      depot.ngozi.new_call(musas.counting(notes: depot.from_tobi(60_000))),
      tunde.new_call(emekas.counting(cash: 30_000, transfers: 0, notes: depot.from_tobi(60_000))),
    ]
    at_once(counts, statuses => {
      expect statuses.sorted() == [200, 400]
      expect depot.credit_of(depot.mama_tobi) == (0, 40_000, none)
    })
  })
}

test "a note holds its credit when its day is sent back, and a lowered limit only refuses a rise" {
  at_depot(depot => {
    (musas, emekas) = (depot.loaded_day_of(:musa), depot.malt_day_of(:emeka))
    musas.sell()
    musas.count(cash: 290_000, transfers: 0, notes: depot.from_tobi(60_000))
    musas.send_back()
    expect emekas.count(cash: 30_000, transfers: 0, notes: depot.from_tobi(60_000)) fails e
      and e.message == over_limit("₦40,000")
    emekas.count(cash: 50_000, transfers: 0, notes: depot.from_tobi(40_000))

    _ = depot.bola.send(depot.setting_limit(depot.mama_tobi, 0))
    expect depot.credit_of(depot.mama_tobi) == (0, 0, none)
    musas.count(cash: 290_000, transfers: 0, notes: depot.from_tobi(60_000))
    musas.count(cash: 290_000, transfers: 0, notes: depot.from_tobi(50_000))
    expect musas.count(cash: 290_000, transfers: 0, notes: depot.from_tobi(60_000)) fails e
      and e.message == over_limit("₦0")

    musas.settle()
    emekas.settle()
    expect depot.credit_of(depot.mama_tobi) == (90_000, 0, 1)
  })
}

test "a note has its day's date, even if a later day is cleared first" {
  at_depot(depot => {
    mondays = depot.malt_day_of(:emeka)
    wait(24h)
    _ = depot.credit_day_of(:musa)
    expect depot.credit_of(depot.mama_tobi) == (90_000, 10_000, 2)
    mondays.count(cash: 80_000, transfers: 0, notes: depot.from_tobi(10_000))
    mondays.clear()
    expect depot.credit_of(depot.mama_tobi) == (100_000, 0, 1)
  })
}
