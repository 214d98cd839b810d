import test_tabs { css }
import server/scenarios { wait }
import ../share/figures { Kind }
import ./account { signed_in }
import ./depot { at_depot, at_once, field_errors }

with scenarios

test "a supervisor clears a day, and the van can take the same load again" with test_tabs {
  at_depot(depot => {
    day = depot.short_day_of(:musa)
    day.accept(:cash)
    day.contest(:stock)
    depot.bola.send(day.ruling(:stock, :reduce))

    desk = depot.bola.open_tab("/")
    desk.click("Review: Ikeja")
    desk.click("Clear the day")
    expect desk.is_visible("Musa will be charged ₦11,000. A cleared day can't be changed.")
    desk.click("Clear it")
    expect desk.is_visible("Charged ₦4,000 for stock and ₦7,000 for cash.")
    expect desk.count(css(".progress .done")) == 5 and desk.count(css(".settlement button")) == 0
    expect depot.musa.open_tab("/").texts(css(".list li small, .list li span"))
      == ["Ikeja · sold ₦357,000", "₦11,000 charged"]

    yard = depot.ngozi.open_tab("/")
    expect yard.texts(css(".stats dd")) == ["0 vans", "₦0", "₦0", "₦0"]
    yard.click("Load Ikeja")
    yard.click("Same as last time")
    yard.click("Send it out")
    expect yard.texts(css(".lane-road .van > p, .lane-road dd")) == ["Musa", "50", "₦505,000"]
  })
}

test "a day isn't cleared until each step is done, and the refusal names the step" {
  at_depot(depot => {
    day = depot.loaded_day_of(:musa)
    expect day.clear() fails e and e.message.ends_with("until a clerk has counted it.")
    day.count()
    expect day.clear() fails e and e.message.ends_with("until the driver has entered the sales.")
    day.sell(malt: 33)
    expect day.clear() fails e and e.message.ends_with("more is sold and counted than was loaded.")
    day.sell()
    (first, second) = each((Kind.stock, Kind.cash), (Kind.cash, Kind.stock))
    day.accept(first)
    expect day.clear() fails e
      and e.message.ends_with("until the driver has answered each shortage.")
    day.contest(second)
    expect day.clear() fails e and e.message.ends_with("until each dispute has a ruling.")
    expect day.report().summary.charged is none and depot.loaded_day_of(:musa) fails _

    depot.bola.send(day.ruling(second, :uphold))
    day.clear()
    expect day.report().summary.charged == 25_000
    _ = depot.loaded_day_of(:musa)
  })
}

test "a day with no shortage needs no answer, and only a supervisor clears it" {
  at_depot(depot => {
    day = depot.loaded_day_of(:musa)
    day.count(cash: 325_000)
    day.sell(malt: 32)
    for other in [copy depot.musa, copy depot.ngozi] {
      expect other.send(Server.clearing.clear(day.standing())) fails e and e.kind is :forbidden
    }

    day.clear()
    expect day.report().summary.charged == 0
  })
}

test "a day isn't cleared on a ruling that has been replaced since it was shown" {
  at_depot(depot => {
    day = depot.short_day_of(:musa)
    day.accept(:cash)
    day.contest(:stock)
    depot.bola.send(day.ruling(:stock, :waive))
    seen = day.standing()
    signed_in("admin").send(day.ruling(:stock, :uphold))
    expect depot.bola.send(Server.clearing.clear(seen)) fails e and e.code == "changed_elsewhere"
  })
}

test "of a clearance and a correction that arrive together, just one is saved" {
  at_depot(depot => {
    day = depot.loaded_day_of(:musa)
    day.count(cash: 325_000)
    day.sell(malt: 32)
    clearing = depot.bola.new_call(Server.clearing.clear(day.standing()))
    correcting = depot.ngozi.new_call(day.counting(cash: 1))
    at_once([clearing, correcting], statuses => {
      expect statuses.count(it => it == 200) == 1
      summary = day.report().summary
      expect (summary.stage is :cleared) == (summary.cash_short == 0)
    })
  })
}

test "a day is cleared once, even if the server crashes or its disk fails" {
  set_time_limit(2m)
  at_depot(depot => {
    day = depot.short_day_of(:musa)
    for kind in Kind.all { day.accept(kind) }
    (same_call, clearing) =
      (depot.bola.with_header("idempotency-key", "k1"), Server.clearing.clear(day.standing()))
    _ = simulate(() => same_call.post_call(clearing))
    same_call.send(clearing)
    expect day.report().history.count(it => it.what == "Cleared the day") == 1
    expect day.report().summary.charged == 25_000
    expect day.clear() fails e and e.message == "This day has been cleared, so it can't be changed."
  })
}

// ## Days that are stuck

test "a day that's sent back is counted and answered afresh" with test_tabs {
  at_depot(depot => {
    day = depot.short_day_of(:musa)
    day.accept(:cash)
    day.contest(:stock)
    depot.bola.send(day.ruling(:stock, :uphold))
    desk = depot.bola.open_tab("/days/{day.id}")
    desk.click("Send back for a recount")
    desk.type("What should be checked?", "Look behind the seat.")
    desk.click("Send it back")
    expect desk.is_visible("Needs a recount")
    expect day.accept(:stock) fails _ and day.clear() fails _

    day.count(malt_returned: 9)
    report = day.report()
    expect report.history.last()?.detail == "Malt returned: 7 → 9."
    expect report.summary.stock_short == 0 and report.summary.stage is :awaiting_answer
    day.accept(:cash)
    day.clear()
    expect day.report().summary.charged == 7_000
  })
}

test "a day is sent back with a reason of 500 letters, and stays as it was with one more"
    with test_tabs {
  at_depot(depot => {
    day = depot.short_day_of(:musa)
    (before, question) = (day.report(), "What should be checked?")
    desk = depot.bola.open_tab("/days/{day.id}")
    desk.click("Send back for a recount")
    desk.type(question, "a".repeat(501))
    desk.click("Send it back")
    expect field_errors(desk) == [(question, "Give a reason, in up to 500 characters.")]
    desk.click("Cancel")
    expect desk.is_visible("Needs an answer") and day.report() == before

    desk.click("Send back for a recount")
    expect desk.value(question) == "" and field_errors(desk).is_empty()
    desk.type(question, "a".repeat(500))
    desk.click("Send it back")
    expect desk.is_visible("Needs a recount")
    expect desk.texts(css(".history li:last-child :is(strong, p)"))
      == ["Sent the day back for a recount", "a".repeat(500)]
  })
}

test "a recount that finds nothing new still counts" {
  at_depot(depot => {
    day = depot.short_day_of(:musa)
    day.send_back()
    day.count()
    expect day.report().history.last()?.detail == "The count stands."
    expect day.report().summary.stage is :awaiting_answer
  })
}

test "a driver who never enters their sales isn't charged for money that they handed in"
    with test_tabs {
  at_depot(depot => {
    day = depot.loaded_day_of(:musa)
    day.count()
    expect depot.bola.send(Server.clearing.go_on_without_driver(day.standing(), "Ill.")) fails e
      and e.message
        == "The driver has time to answer. You can go on without them from 00:00 on 2 March."

    wait(14h)
    desk = depot.bola.open_tab("/")
    desk.click("Follow up: Ikeja")
    desk.click("Go on without the driver")
    desk.type("Why can't they answer?", "He's in hospital.")
    desk.click("Go on")
    expect desk.texts(css(".verdict")) == ["No shortage", "₦25,000 short"]
    expect desk.is_visible("He's in hospital. (Taken as 38 cartons sold, worth ₦375,000.)")
    expect day.clear() fails e and e.message.ends_with("until each dispute has a ruling.")

    depot.bola.send(day.ruling(:cash, :reduce))
    day.clear()
    expect day.report().summary.charged == 4_000
  })
}

test "going on without a driver keeps their answer, and their sales as far as they fit" {
  at_depot(depot => {
    (day, has_answered) = (depot.short_day_of(:musa), each(true, false))
    if has_answered { day.accept(:cash) } else { day.sell(malt: 40) }
    wait(14h)
    depot.bola.send(Server.clearing.go_on_without_driver(day.standing(), "He has left."))
    standing = day.report().standing
    expect standing.figures.tallies().map(it => Int(it.sold))
      == [if has_answered { 30 } else { 32 }, 6]
    expect (standing.cash?.answer == :accepted) == has_answered
      and standing.stage is :awaiting_ruling
  })
}

test "sales that were taken from a wrong count don't outlive its recount" {
  at_depot(depot => {
    // Musa sold 32 cartons of malt and paid for them all, but 7 returns are written down as 17.
    day = depot.loaded_day_of(:musa)
    has_sales = each(true, false)
    if has_sales { day.sell(malt: 32) }
    day.count(malt_returned: 17, cash: 325_000)
    wait(14h)
    depot.bola.send(Server.clearing.go_on_without_driver(day.standing(), "Ill."))
    depot.bola.send(Server.clearing.send_back(day.standing(), "Too much money came in."))
    day.count(cash: 325_000)
    expect day.report().summary.stage == if has_sales { :ready_to_clear } else { :awaiting_sales }

    if not has_sales {
      wait(4h)
      depot.bola.send(Server.clearing.go_on_without_driver(day.standing(), "Still ill."))
    }

    day.clear()
    summary = day.report().summary
    expect summary.due == 375_000 and summary.stock_short == 0 and summary.charged == 0
  })
}

test "the history keeps a driver's own figure when their sales are cut down" {
  at_depot(depot => {
    day = depot.short_day_of(:musa)
    day.sell(malt: 40)
    wait(14h)
    depot.bola.send(Server.clearing.go_on_without_driver(day.standing(), "Ill."))
    expect day.report().history.last()?.detail
      == "Ill. (Taken as 38 cartons sold, worth ₦375,000.) Malt sold: 40 → 32."
  })
}

test "only a supervisor sends a day back, or goes on without its driver" {
  at_depot(depot => {
    seen = depot.short_day_of(:musa).standing()
    wait(14h)
    for other in [copy depot.musa, copy depot.ngozi] {
      expect other.send(Server.clearing.send_back(seen, "Why not?")) fails e
        and e.kind is :forbidden
      expect other.send(Server.clearing.go_on_without_driver(seen, "Why not?")) fails e
        and e.kind is :forbidden
    }
  })
}
