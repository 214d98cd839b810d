import test_tabs { BrowserTab, css }
import server/scenarios { anonymous, wait }
import ./depot { Depot, at_depot }
import ./payments { canceling_last_payment, paying }

with scenarios
with test_tabs

// What's owed, since when, the limit and the credit left.
fn totals(tab: BrowserTab) -> List<Text> { tab.texts(css(".stats dd")) }

fn lines(tab: BrowserTab) -> List<Text> {
  tab.texts(css(".statement :is(a, span, small, .number)"))
}

const no_lines = "No cleared day has a note from this shop."

test "a driver opens a statement from the list, and a note gets its line once its day is cleared" {
  at_depot(depot => {
    id = depot.loaded_day()
    depot.sell(id)
    depot.count_with(id, 260_000, depot.from_tobi(90_000))
    phone = depot.musa.open_tab("/shops")
    phone.click("Mama Tobi")
    expect totals(phone) == ["₦0", "₦100,000", "₦10,000"]
    expect lines(phone).is_empty() and phone.is_visible(no_lines)

    depot.settle(id)
    phone.reload()
    expect totals(phone) == ["₦90,000", "Unpaid since Mon 1 Mar 2027", "₦100,000", "₦10,000"]
    expect lines(phone) == ["Credit note on Ikeja", "Musa · Mon 1 Mar 2027", "₦90,000"]
    expect not phone.is_visible(no_lines)
    phone.click("Credit note on Ikeja")
    expect phone.address() == "/days/{id}" and phone.has_text(css("h1"), "Ikeja")
  })
}

test "another driver's note or collection has its date and amount, and nothing else of their day" {
  at_depot(depot => {
    emekas = depot.tuesday()
    depot.for_emeka().collect(emekas, 60_000)
    depot.count_malt_day(emekas, 130_000, note: 20_000)
    phone = depot.musa.open_tab("/shops/{depot.mama_tobi}")
    expect lines(phone).size == 3 and not phone.screen().contains("60,000")

    depot.clear(emekas)
    phone.reload()
    expect totals(phone) == ["₦50,000", "Unpaid since Mon 1 Mar 2027", "₦100,000", "₦50,000"]
    expect lines(phone) == [
      "Credit note", "Tue 2 Mar 2027", "₦20,000",
      "Collected", "Tue 2 Mar 2027", "−₦60,000",
      "Credit note on Ikeja", "Musa · Mon 1 Mar 2027", "₦90,000",
    ]
    expect phone.texts(css(".statement a")) == ["Credit note on Ikeja"]
    for secret in [emekas, depot.emeka_id, depot.yaba, Text("Emeka"), Text("Yaba")] {
      expect not phone.received_text().contains(secret)
    }
  })
}

test "someone who isn't signed in is refused a statement" {
  at_depot(depot => {
    _ = depot.credit_day()
    expect anonymous().send(Server.shop_statement.of(depot.mama_tobi)) fails e
      and e.kind is :signed_out
    tab = anonymous().open_tab("/shops/{depot.mama_tobi}")
    expect tab.is_visible("Sign in") and not tab.received_text().contains("Mama Tobi")
  })
}
