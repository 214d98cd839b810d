import server/scenarios
import ../share/figures { Kind }
import ./depot { Depot, at_depot }
import ./load_correction { correcting_soap }
import ./people { invited }

with scenarios

const too_many = "You've made 50 corrections to this day, which is the most that one person may."

test "each person may correct a day 50 times, and the limit refuses nothing else" {
  set_time_limit(2m)
  at_depot(depot => {
    _ = depot.credit_day()
    id = depot.loaded_day()
    depot.sell(id)
    for i in 0..50 {
      depot.sell(id, malt: if i % 2 == 0 { 31 } else { 30 })
    }

    before = depot.report(id)
    expect depot.sell(id, malt: 31) fails e and e.message == too_many
    expect depot.collect(id, 1) fails e and e.message == too_many
    depot.sell(id)
    expect depot.report(id) == before and before.history.size == 52

    depot.count(id)
    for i in 0..20 {
      _ = depot.ngozi.send(correcting_soap(depot, id, if i % 2 == 0 { 11 } else { 10 }))
    }

    for i in 0..30 {
      depot.count(id, cash: if i % 2 == 0 { 301_000 } else { 300_000 })
    }

    expect depot.ngozi.send(depot.counting(id, notes: depot.from_tobi(1))) fails e
      and e.message == too_many
    expect depot.count(id, cash: 302_000) fails e and e.message == too_many
    expect depot.ngozi.send(correcting_soap(depot, id, 11)) fails e and e.message == too_many
    depot.count(id)
    _ = depot.ngozi.send(correcting_soap(depot, id, 10))
    _ = invited("Tunde", :clerk).0.send(depot.counting(id, cash: 302_000))

    depot.send_back(id)
    depot.count(id, cash: 303_000)
    for kind in Kind.all { depot.accept(id, kind) }
    depot.clear(id)
    expect depot.report(id).summary.charged == 22_000
    depot.sell(depot.short_day(), malt: 31)
  })
}
