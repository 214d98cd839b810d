import test_tabs { css }
import server/scenarios { wait }
import ./account { signed_in }
import ./depot { at_depot }

with scenarios

test "the list has a month's days, newest first, and a driver's has only their own" with test_tabs {
  at_depot(depot => {
    _ = depot.cleared_day_of(:musa)
    wait(24h)
    _ = depot.loaded_day_of(:emeka)

    desk = depot.ngozi.open_tab("/days")
    expect desk.texts(css("tbody td")) == [
      "Tue 2 Mar", "Yaba", "Emeka", "On the road", "–", "–", "–", "–",
      "Mon 1 Mar", "Ikeja", "Musa", "Cleared", "₦357,000", "₦18,000", "₦7,000", "₦11,000",
    ]
    expect desk.is_disabled("Next month")
    desk.click("Previous month")
    expect desk.is_visible("February 2027") and desk.is_visible("There are no days in this month.")

    phone = depot.musa.open_tab("/days")
    expect phone.texts(css("tbody a")) == ["Mon 1 Mar"]
    phone.click("Mon 1 Mar")
    expect phone.is_visible("This day is cleared, and can't be changed.")
  })
}

test "a day stays in the month that it was loaded in" {
  at_depot(depot => {
    _ = depot.loaded_day_of(:musa)
    wait(24h * 31)
    admin = signed_in("admin")
    april = admin.send(Server.history.days(none))
    expect april.month.month == 4 and april.days.is_empty()
    expect admin.send(Server.history.days(april.month.plus_months(-1))).days.size == 1
  })
}

test "a day is found by its date, as the list shows it" with test_tabs {
  at_depot(depot => {
    _ = depot.cleared_day_of(:musa)
    wait(24h)
    _ = depot.loaded_day_of(:musa)
    desk = depot.bola.open_tab("/days")
    for shown in desk.texts(css("td .row-link")) {
      desk.type("Search", shown)
      wait(2s)
      expect desk.texts(css("td .row-link")).has(shown)
    }

    desk.type("Search", "Tue")
    wait(2s)
    expect desk.texts(css("td .row-link")) == ["Tue 2 Mar"]
  })
}
