import server/scenarios
import ./depot { at_depot }
import ./people { invited }

with scenarios

const too_many = "You've made 50 corrections to this day, which is the most that one person may."

test "each person may correct a day 50 times, and the limit refuses nothing else" {
  set_time_limit(2m)
  at_depot(depot => {
    _ = depot.credit_day_of(:musa)
    day = depot.loaded_day_of(:musa)
    day.sell()
    for i in 0..50 {
      day.sell(malt: if i % 2 == 0 { 31 } else { 30 })
    }

    before = day.report()
    expect day.sell(malt: 31) fails e and e.message == too_many
    expect day.collect(depot.mama_tobi, 1) fails e and e.message == too_many
    day.sell()
    expect day.report() == before and before.history.size == 52

    day.count()
    for i in 0..20 {
      _ = depot.ngozi.send(day.correcting_load(depot.soap, if i % 2 == 0 { 11 } else { 10 }))
    }

    for i in 0..30 {
      day.count(cash: if i % 2 == 0 { 301_000 } else { 300_000 })
    }

    expect depot.ngozi.send(day.counting(notes: depot.from_tobi(1))) fails e
      and e.message == too_many
    expect day.count(cash: 302_000) fails e and e.message == too_many
    expect depot.ngozi.send(day.correcting_load(depot.soap, 11)) fails e and e.message == too_many
    day.count()
    _ = depot.ngozi.send(day.correcting_load(depot.soap, 10))
    _ = invited("Tunde", :clerk).0.send(day.counting(cash: 302_000))

    day.send_back()
    day.count(cash: 303_000)
    day.settle()
    expect day.report().summary.charged == 22_000
    depot.short_day_of(:musa).sell(malt: 31)
  })
}
