// How long a driver has before a supervisor may go on without them.
import test_tabs
import server/scenarios { wait }
import ./depot { at_depot, wait_until }
import ./van_day { VanDay }
import ./day_report

with scenarios

fn expect_wait(day: VanDay, until: Str) {
  expect day.go_on() fails e
    and e.message == "The driver has time to answer. You can go on without them from {until}."
}

test "a driver has four hours after a late count, which neither they nor an idle save restart" {
  at_depot(depot => {
    day = depot.loaded_day_of(:musa)
    day.sell()
    wait_until("2027-03-02 08:00")
    day.count()
    expect_wait(day, "12:00 on 2 March")
    wait_until("2027-03-02 10:00")
    day.count()
    wait_until("2027-03-02 11:00")
    day.sell(malt: 31)
    wait_until("2027-03-02 11:59")
    expect_wait(day, "12:00 on 2 March")

    wait_until("2027-03-02 12:00")
    wait(1s)  // The count took a moment to arrive.
    day.go_on()
    report = day.report()
    expect report.summary.stock_short == 9_000 and report.summary.cash_short == 16_000
    expect report.actions == [:rule(:stock), :rule(:cash), :send_back]
  })
}

test "a driver has until midnight, and four more hours after a recount that finds the same" {
  at_depot(depot => {
    day = depot.loaded_day_of(:musa)
    day.sell()
    wait_until("2027-03-01 17:00")
    day.count()
    wait_until("2027-03-01 23:59")
    expect_wait(day, "00:00 on 2 March")
    wait_until("2027-03-02 00:00")
    day.go_on()

    day.send_back()
    wait_until("2027-03-02 09:00")
    day.count()
    wait_until("2027-03-02 12:59")
    expect_wait(day, "13:00 on 2 March")
    wait_until("2027-03-02 13:00")
    wait(1s)
    day.go_on()
  })
}

test "the four hours after a count late at night run past midnight" {
  at_depot(depot => {
    day = depot.loaded_day_of(:musa)
    day.sell()
    wait_until("2027-03-01 22:30")
    day.count()
    for now in ["2027-03-01 23:59", "2027-03-02 02:29"] {
      wait_until(now)
      expect_wait(day, "02:30 on 2 March")
    }

    wait_until("2027-03-02 02:30")
    wait(1s)
    day.go_on()
  })
}

test "a correction by the staff restarts the wait, and a ruling doesn't" {
  at_depot(depot => {
    day = depot.short_day_of(:musa)
    wait_until("2027-03-02 08:00")
    day.count(cash: 301_000)
    expect_wait(day, "12:00 on 2 March")
    wait_until("2027-03-02 09:00")
    _ = depot.ngozi.send(day.correcting_load(depot.soap, 11))
    wait_until("2027-03-02 10:00")
    _ = depot.ngozi.send(day.correcting_load(depot.soap, 11))
    day.contest(:stock)
    depot.bola.send(day.ruling(:stock, :waive))
    expect_wait(day, "13:00 on 2 March")
  })
}

test "a supervisor is shown when they can go on, and then gets the button" with test_tabs {
  at_depot(depot => {
    day = depot.loaded_day_of(:musa)
    wait_until("2027-03-02 08:00")
    day.count()
    wait_until("2027-03-02 11:58")
    notice = "If Musa doesn't answer, you can go on without them from 12:00 on 2 March."
    desk = depot.bola.open_tab("/days/{day.id}")
    expect desk.is_visible(notice) and not desk.is_visible("Go on without the driver")
    expect day.report().summary.next is none
    expect depot.ngozi.send(Server.day_report.of(day.id)).may_go_on_from is none
    wait(3m)
    expect desk.is_visible("Go on without the driver") and not desk.is_visible(notice)
  })
}
