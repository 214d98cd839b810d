import tasks
import test_tabs { css }
import server/scenarios
import ../share/figures { Kind }
import ./account { signed_in }
import ./depot { at_depot }

with scenarios

test "a supervisor clears a day, and the van can take the same load again" with test_tabs {
  at_depot(depot => {
    id = depot.short_day()
    depot.accept(id, :cash)
    depot.contest(id, :stock)
    depot.bola.send(depot.ruling(id, :stock, :reduce))

    desk = depot.bola.open_tab("/")
    desk.click("Review: Ikeja")
    desk.click("Clear the day")
    expect desk.is_visible("Musa will be charged ₦11,000. A cleared day can't be changed.")
    desk.click("Clear it")
    expect desk.is_visible("Charged ₦4,000 for stock and ₦7,000 for cash.")
    expect desk.count(css(".progress .done")) == 5 and desk.count(css(".settlement button")) == 0
    expect depot.musa.open_tab("/").texts(css(".list li small, .list li span"))
      == ["Ikeja · sold ₦357,000", "₦11,000 charged"]

    yard = depot.ngozi.open_tab("/")
    expect yard.texts(css(".stats dd")) == ["0 vans", "₦0", "₦0", "₦0"]
    yard.click("Load Ikeja")
    yard.click("Same as last time")
    yard.click("Send it out")
    expect yard.texts(css(".lane-road .van > p, .lane-road dd")) == ["Musa", "50", "₦505,000"]
  })
}

test "a day isn't cleared until each step is done, and the refusal names the step" {
  at_depot(depot => {
    id = depot.loaded_day()
    expect depot.clear(id) fails e and e.message.ends_with("until a clerk has counted it.")
    depot.count(id)
    expect depot.clear(id) fails e
      and e.message.ends_with("until the driver has entered the sales.")
    depot.sell(id, malt: 33)
    expect depot.clear(id) fails e
      and e.message.ends_with("more is sold and counted than was loaded.")
    depot.sell(id)
    (first, second) = each((Kind.stock, Kind.cash), (Kind.cash, Kind.stock))
    depot.accept(id, first)
    expect depot.clear(id) fails e
      and e.message.ends_with("until the driver has answered each shortage.")
    depot.contest(id, second)
    expect depot.clear(id) fails e and e.message.ends_with("until each dispute has a ruling.")
    expect depot.report(id).summary.charged is none and depot.loaded_day() fails _

    depot.bola.send(depot.ruling(id, second, :uphold))
    depot.clear(id)
    expect depot.report(id).summary.charged == 25_000
    _ = depot.loaded_day()
  })
}

test "a day with no shortage needs no answer, and only a supervisor clears it" {
  at_depot(depot => {
    id = depot.loaded_day()
    depot.count(id, cash: 325_000)
    depot.sell(id, malt: 32)
    for other in [copy depot.musa, copy depot.ngozi] {
      expect other.send(Server.clearing.clear(depot.standing(id))) fails e and e.kind is :forbidden
    }

    depot.clear(id)
    expect depot.report(id).summary.charged == 0
  })
}

test "a day isn't cleared on a ruling that has been replaced since it was shown" {
  at_depot(depot => {
    id = depot.short_day()
    depot.accept(id, :cash)
    depot.contest(id, :stock)
    depot.bola.send(depot.ruling(id, :stock, :waive))
    seen = depot.standing(id)
    signed_in("admin").send(depot.ruling(id, :stock, :uphold))
    expect depot.bola.send(Server.clearing.clear(seen)) fails e and e.code == "changed_elsewhere"
  })
}

test "of a clearance and a correction that arrive together, just one is saved" {
  at_depot(depot => {
    id = depot.loaded_day()
    depot.count(id, cash: 325_000)
    depot.sell(id, malt: 32)
    (clearing, correcting) =
      (Server.clearing.clear(depot.standing(id)), depot.counting(id, cash: 1))
    simulate(only: [], () => {
      replies = tasks.map_index(2, i => if i == 0 {
        depot.bola.post_call(clearing)
      } else {
        depot.ngozi.post_call(correcting)
      })

      expect replies.count(reply => reply.status() == 200) == 1
      day = depot.report(id).summary
      expect (day.stage is :cleared) == (day.cash_short == 0)
    })
  })
}

test "a day is cleared once, even if the server crashes or its disk fails" {
  set_time_limit(2m)
  at_depot(depot => {
    id = depot.short_day()
    for kind in Kind.all { depot.accept(id, kind) }
    (same_call, clearing) =
      (depot.bola.with_header("idempotency-key", "k1"), Server.clearing.clear(depot.standing(id)))
    _ = simulate(() => same_call.post_call(clearing))
    same_call.send(clearing)
    expect depot.report(id).history.count(it => it.what == "Cleared the day") == 1
    expect depot.report(id).summary.charged == 25_000
    expect depot.clear(id) fails e
      and e.message == "This day has been cleared, so it can't be changed."
  })
}
