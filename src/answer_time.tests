// How long a driver has before a supervisor may go on without them.
import test_tabs
import server/scenarios { wait }
import ./depot { Depot, at_depot, wait_until }
import ./load_correction { correcting_soap }
import ./day_report

with scenarios

fn expect_wait(depot: Depot, id: Str, until: Str) {
  expect depot.go_on(id) fails e
    and e.message == "The driver has time to answer. You can go on without them from {until}."
}

test "a driver has four hours after a late count, which neither they nor an idle save restart" {
  at_depot(depot => {
    id = depot.loaded_day()
    depot.sell(id)
    wait_until("2027-03-02 08:00")
    depot.count(id)
    expect_wait(depot, id, "12:00 on 2 March")
    wait_until("2027-03-02 10:00")
    depot.count(id)
    wait_until("2027-03-02 11:00")
    depot.sell(id, malt: 31)
    wait_until("2027-03-02 11:59")
    expect_wait(depot, id, "12:00 on 2 March")

    wait_until("2027-03-02 12:00")
    wait(1s)  // The count took a moment to arrive.
    depot.go_on(id)
    report = depot.report(id)
    expect report.summary.stock_short == 9_000 and report.summary.cash_short == 16_000
    expect report.actions == [:rule(:stock), :rule(:cash), :send_back]
  })
}

test "a driver has until midnight, and four more hours after a recount that finds the same" {
  at_depot(depot => {
    id = depot.loaded_day()
    depot.sell(id)
    wait_until("2027-03-01 17:00")
    depot.count(id)
    wait_until("2027-03-01 23:59")
    expect_wait(depot, id, "00:00 on 2 March")
    wait_until("2027-03-02 00:00")
    depot.go_on(id)

    depot.send_back(id)
    wait_until("2027-03-02 09:00")
    depot.count(id)
    wait_until("2027-03-02 12:59")
    expect_wait(depot, id, "13:00 on 2 March")
    wait_until("2027-03-02 13:00")
    wait(1s)
    depot.go_on(id)
  })
}

test "the four hours after a count late at night run past midnight" {
  at_depot(depot => {
    id = depot.loaded_day()
    depot.sell(id)
    wait_until("2027-03-01 22:30")
    depot.count(id)
    for now in ["2027-03-01 23:59", "2027-03-02 02:29"] {
      wait_until(now)
      expect_wait(depot, id, "02:30 on 2 March")
    }

    wait_until("2027-03-02 02:30")
    wait(1s)
    depot.go_on(id)
  })
}

test "a correction by the staff restarts the wait, and a ruling doesn't" {
  at_depot(depot => {
    id = depot.short_day()
    wait_until("2027-03-02 08:00")
    depot.count(id, cash: 301_000)
    expect_wait(depot, id, "12:00 on 2 March")
    wait_until("2027-03-02 09:00")
    _ = depot.ngozi.send(correcting_soap(depot, id, 11))
    wait_until("2027-03-02 10:00")
    _ = depot.ngozi.send(correcting_soap(depot, id, 11))
    depot.contest(id, :stock)
    depot.bola.send(depot.ruling(id, :stock, :waive))
    expect_wait(depot, id, "13:00 on 2 March")
  })
}

test "a supervisor is shown when they can go on, and then gets the button" with test_tabs {
  at_depot(depot => {
    id = depot.loaded_day()
    wait_until("2027-03-02 08:00")
    depot.count(id)
    wait_until("2027-03-02 11:58")
    notice = "If Musa doesn't answer, you can go on without them from 12:00 on 2 March."
    desk = depot.bola.open_tab("/days/{id}")
    expect desk.is_visible(notice) and not desk.is_visible("Go on without the driver")
    expect depot.report(id).summary.next is none
    expect depot.ngozi.send(Server.day_report.of(id)).may_go_on_from is none
    wait(3m)
    expect desk.is_visible("Go on without the driver") and not desk.is_visible(notice)
  })
}
