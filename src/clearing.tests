import test_tabs { css }
import server/scenarios { wait }
import ../share/figures { Kind }
import ./account { signed_in }
import ./depot { at_depot, at_once }

with scenarios

test "a supervisor clears a day, and the van can take the same load again" with test_tabs {
  at_depot(depot => {
    id = depot.short_day()
    depot.accept(id, :cash)
    depot.contest(id, :stock)
    depot.bola.send(depot.ruling(id, :stock, :reduce))

    desk = depot.bola.open_tab("/")
    desk.click("Review: Ikeja")
    desk.click("Clear the day")
    expect desk.is_visible("Musa will be charged ₦11,000. A cleared day can't be changed.")
    desk.click("Clear it")
    expect desk.is_visible("Charged ₦4,000 for stock and ₦7,000 for cash.")
    expect desk.count(css(".progress .done")) == 5 and desk.count(css(".settlement button")) == 0
    expect depot.musa.open_tab("/").texts(css(".list li small, .list li span"))
      == ["Ikeja · sold ₦357,000", "₦11,000 charged"]

    yard = depot.ngozi.open_tab("/")
    expect yard.texts(css(".stats dd")) == ["0 vans", "₦0", "₦0", "₦0"]
    yard.click("Load Ikeja")
    yard.click("Same as last time")
    yard.click("Send it out")
    expect yard.texts(css(".lane-road .van > p, .lane-road dd")) == ["Musa", "50", "₦505,000"]
  })
}

test "a day isn't cleared until each step is done, and the refusal names the step" {
  at_depot(depot => {
    id = depot.loaded_day()
    expect depot.clear(id) fails e and e.message.ends_with("until a clerk has counted it.")
    depot.count(id)
    expect depot.clear(id) fails e
      and e.message.ends_with("until the driver has entered the sales.")
    depot.sell(id, malt: 33)
    expect depot.clear(id) fails e
      and e.message.ends_with("more is sold and counted than was loaded.")
    depot.sell(id)
    (first, second) = each((Kind.stock, Kind.cash), (Kind.cash, Kind.stock))
    depot.accept(id, first)
    expect depot.clear(id) fails e
      and e.message.ends_with("until the driver has answered each shortage.")
    depot.contest(id, second)
    expect depot.clear(id) fails e and e.message.ends_with("until each dispute has a ruling.")
    expect depot.report(id).summary.charged is none and depot.loaded_day() fails _

    depot.bola.send(depot.ruling(id, second, :uphold))
    depot.clear(id)
    expect depot.report(id).summary.charged == 25_000
    _ = depot.loaded_day()
  })
}

test "a day with no shortage needs no answer, and only a supervisor clears it" {
  at_depot(depot => {
    id = depot.loaded_day()
    depot.count(id, cash: 325_000)
    depot.sell(id, malt: 32)
    for other in [copy depot.musa, copy depot.ngozi] {
      expect other.send(Server.clearing.clear(depot.standing(id))) fails e and e.kind is :forbidden
    }

    depot.clear(id)
    expect depot.report(id).summary.charged == 0
  })
}

test "a day isn't cleared on a ruling that has been replaced since it was shown" {
  at_depot(depot => {
    id = depot.short_day()
    depot.accept(id, :cash)
    depot.contest(id, :stock)
    depot.bola.send(depot.ruling(id, :stock, :waive))
    seen = depot.standing(id)
    signed_in("admin").send(depot.ruling(id, :stock, :uphold))
    expect depot.bola.send(Server.clearing.clear(seen)) fails e and e.code == "changed_elsewhere"
  })
}

test "of a clearance and a correction that arrive together, just one is saved" {
  at_depot(depot => {
    id = depot.loaded_day()
    depot.count(id, cash: 325_000)
    depot.sell(id, malt: 32)
    clearing = depot.bola.new_call(Server.clearing.clear(depot.standing(id)))
    correcting = depot.ngozi.new_call(depot.counting(id, cash: 1))
    at_once([clearing, correcting], statuses => {
      expect statuses.count(it => it == 200) == 1
      day = depot.report(id).summary
      expect (day.stage is :cleared) == (day.cash_short == 0)
    })
  })
}

test "a day is cleared once, even if the server crashes or its disk fails" {
  set_time_limit(2m)
  at_depot(depot => {
    id = depot.short_day()
    for kind in Kind.all { depot.accept(id, kind) }
    (same_call, clearing) =
      (depot.bola.with_header("idempotency-key", "k1"), Server.clearing.clear(depot.standing(id)))
    _ = simulate(() => same_call.post_call(clearing))
    same_call.send(clearing)
    expect depot.report(id).history.count(it => it.what == "Cleared the day") == 1
    expect depot.report(id).summary.charged == 25_000
    expect depot.clear(id) fails e
      and e.message == "This day has been cleared, so it can't be changed."
  })
}

// ## Days that are stuck

test "a day that's sent back is counted and answered afresh" with test_tabs {
  at_depot(depot => {
    id = depot.short_day()
    depot.accept(id, :cash)
    depot.contest(id, :stock)
    depot.bola.send(depot.ruling(id, :stock, :uphold))
    desk = depot.bola.open_tab("/days/{id}")
    desk.click("Send back for a recount")
    desk.type("What should be checked?", "Look behind the seat.")
    desk.click("Send it back")
    expect desk.is_visible("Needs a recount")
    expect depot.accept(id, :stock) fails _ and depot.clear(id) fails _

    depot.count(id, malt_returned: 9)
    report = depot.report(id)
    expect report.history.last()?.detail == "Malt returned: 7 → 9."
    expect report.summary.stock_short == 0 and report.summary.stage is :awaiting_answer
    depot.accept(id, :cash)
    depot.clear(id)
    expect depot.report(id).summary.charged == 7_000
  })
}

test "a recount that finds nothing new still counts" {
  at_depot(depot => {
    id = depot.short_day()
    depot.bola.send(Server.clearing.send_back(depot.standing(id), "Check it."))
    depot.count(id)
    expect depot.report(id).history.last()?.detail == "The count stands."
    expect depot.report(id).summary.stage is :awaiting_answer
  })
}

test "a driver who never enters their sales isn't charged for money that they handed in"
    with test_tabs {
  at_depot(depot => {
    id = depot.loaded_day()
    depot.count(id)
    expect depot.bola.send(Server.clearing.go_on_without_driver(depot.standing(id), "Ill.")) fails e
      and e.message
        == "The driver has time to answer. You can go on without them from 00:00 on 2 March."

    wait(14h)
    desk = depot.bola.open_tab("/")
    desk.click("Follow up: Ikeja")
    desk.click("Go on without the driver")
    desk.type("Why can't they answer?", "He's in hospital.")
    desk.click("Go on")
    expect desk.texts(css(".verdict")) == ["No shortage", "₦25,000 short"]
    expect desk.is_visible("He's in hospital. (Taken as 38 cartons sold, worth ₦375,000.)")
    expect depot.clear(id) fails e and e.message.ends_with("until each dispute has a ruling.")

    depot.bola.send(depot.ruling(id, :cash, :reduce))
    depot.clear(id)
    expect depot.report(id).summary.charged == 4_000
  })
}

test "going on without a driver keeps their answer, and their sales as far as they fit" {
  at_depot(depot => {
    (id, has_answered) = (depot.short_day(), each(true, false))
    if has_answered { depot.accept(id, :cash) } else { depot.sell(id, malt: 40) }
    wait(14h)
    depot.bola.send(Server.clearing.go_on_without_driver(depot.standing(id), "He has left."))
    day = depot.report(id).standing
    expect day.figures.tallies().map(it => Int(it.sold)) == [if has_answered { 30 } else { 32 }, 6]
    expect (day.cash?.answer == :accepted) == has_answered and day.stage is :awaiting_ruling
  })
}

test "sales that were taken from a wrong count don't outlive its recount" {
  at_depot(depot => {
    // Musa sold 32 cartons of malt and paid for them all, but 7 returns are written down as 17.
    id = depot.loaded_day()
    has_sales = each(true, false)
    if has_sales { depot.sell(id, malt: 32) }
    depot.count(id, malt_returned: 17, cash: 325_000)
    wait(14h)
    depot.bola.send(Server.clearing.go_on_without_driver(depot.standing(id), "Ill."))
    depot.bola.send(Server.clearing.send_back(depot.standing(id), "Too much money came in."))
    depot.count(id, cash: 325_000)
    expect depot.report(id).summary.stage
      == if has_sales { :ready_to_clear } else { :awaiting_sales }

    if not has_sales {
      wait(4h)
      depot.bola.send(Server.clearing.go_on_without_driver(depot.standing(id), "Still ill."))
    }

    depot.clear(id)
    day = depot.report(id).summary
    expect day.due == 375_000 and day.stock_short == 0 and day.charged == 0
  })
}

test "the history keeps a driver's own figure when their sales are cut down" {
  at_depot(depot => {
    id = depot.short_day()
    depot.sell(id, malt: 40)
    wait(14h)
    depot.bola.send(Server.clearing.go_on_without_driver(depot.standing(id), "Ill."))
    expect depot.report(id).history.last()?.detail
      == "Ill. (Taken as 38 cartons sold, worth ₦375,000.) Malt sold: 40 → 32."
  })
}

test "only a supervisor sends a day back, or goes on without its driver" {
  at_depot(depot => {
    seen = depot.standing(depot.short_day())
    wait(14h)
    for other in [copy depot.musa, copy depot.ngozi] {
      expect other.send(Server.clearing.send_back(seen, "Why not?")) fails e
        and e.kind is :forbidden
      expect other.send(Server.clearing.go_on_without_driver(seen, "Why not?")) fails e
        and e.kind is :forbidden
    }
  })
}
