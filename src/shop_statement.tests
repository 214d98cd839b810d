import calls { Edit }
import test_tabs { BrowserTab, css }
import server/scenarios { anonymous, wait }
import ./depot { Depot, at_depot }
import ./shops { ShopDetails }
import ./van_day { VanDay }
import ./vans { VanDetails }

with scenarios
with test_tabs

// What's owed, since when, any collections on open days and what they leave, the limit and the
// credit left.
fn totals(tab: BrowserTab) -> List<Text> { tab.texts(css(".stats dd")) }

fn lines(tab: BrowserTab) -> List<Text> {
  tab.texts(css(".statement :is(a, span, small, .number)"))
}

const no_lines = "No cleared day has a note from this shop."

test "a driver opens a statement from the list, and a note gets its line once its day is cleared" {
  at_depot(depot => {
    day = depot.loaded_day_of(:musa)
    day.sell()
    day.count(cash: 260_000, transfers: 0, notes: depot.from_tobi(90_000))
    phone = depot.musa.open_tab("/shops")
    phone.click("Mama Tobi")
    expect totals(phone) == ["₦0", "₦100,000", "₦10,000"]
    expect lines(phone).is_empty() and phone.is_visible(no_lines)

    day.settle()
    phone.reload()
    expect totals(phone) == ["₦90,000", "Unpaid since Mon 1 Mar 2027", "₦100,000", "₦10,000"]
    expect lines(phone) == ["Credit note on Ikeja", "Musa · Mon 1 Mar 2027", "₦90,000"]
    expect not phone.is_visible(no_lines)
    phone.click("Credit note on Ikeja")
    expect phone.address() == "/days/{day.id}" and phone.has_text(css("h1"), "Ikeja")
  })
}

// On 2 March, Musa collects ₦60,000 from Mama Tobi, and she signs for ₦50,000. Returns that day.
fn second_day(depot: Depot) -> VanDay {
  musas = depot.tuesday_of(:musa)
  musas.collect(depot.mama_tobi, 60_000)
  musas.count(cash: 100_000, transfers: 0, notes: depot.from_tobi(50_000))
  musas
}

// That day is cleared, and on 3 March she pays ₦30,000 by transfer.
fn third_day(depot: Depot) {
  second_day(depot).clear()
  wait(24h)
  depot.bola.send(depot.paying(depot.mama_tobi, 30_000, means: :transfer))
}

const musas_lines: List<Text> = [
  "Credit note on Ikeja", "Musa · Tue 2 Mar 2027", "₦50,000",
  "Collected on Ikeja", "Musa · Tue 2 Mar 2027", "−₦60,000",
  "Credit note on Ikeja", "Musa · Mon 1 Mar 2027", "₦90,000",
]

test "a day's note and collection come above the older note, once it's cleared" {
  at_depot(depot => {
    day = second_day(depot)
    phone = depot.musa.open_tab("/shops/{depot.mama_tobi}")
    expect totals(phone)
      == ["₦90,000", "Unpaid since Mon 1 Mar 2027", "₦60,000", "₦30,000", "₦100,000", "₦10,000"]
    expect lines(phone) == musas_lines[6..]

    day.clear()
    phone.reload()
    expect totals(phone) == ["₦80,000", "Unpaid since Mon 1 Mar 2027", "₦100,000", "₦20,000"]
    expect lines(phone) == musas_lines
  })
}

test "a driver with no open day sees a payment, and that it's canceled, but not why" {
  at_depot(depot => {
    third_day(depot)
    phone = depot.musa.open_tab("/shops/{depot.mama_tobi}")
    expect totals(phone) == ["₦50,000", "Unpaid since Tue 2 Mar 2027", "₦100,000", "₦50,000"]
    expect lines(phone)[..3] == ["Paid by transfer", "Wed 3 Mar 2027", "−₦30,000"]
    expect lines(phone)[3..] == musas_lines and phone.count(css("del")) == 0

    depot.bola.send(depot.canceling_last_payment(depot.mama_tobi))
    phone.reload()
    expect totals(phone) == ["₦80,000", "Unpaid since Mon 1 Mar 2027", "₦100,000", "₦20,000"]
    expect lines(phone)[..4] == ["Paid by transfer", "Wed 3 Mar 2027", "Canceled", "−₦30,000"]
    expect lines(phone)[4..] == musas_lines and phone.texts(css("del")) == ["−₦30,000"]
    expect not phone.received_text().contains("Wrong shop")
  })
}

test "a driver and a clerk only read a statement, and a supervisor can still change it" {
  at_depot(depot => {
    third_day(depot)
    address = "/shops/{depot.mama_tobi}"
    expect depot.musa.open_tab(address).count(css("main button")) == 0
    expect depot.musa.send(depot.paying(depot.mama_tobi, 1)) fails e and e.kind is :forbidden
    expect depot.musa.send(depot.canceling_last_payment(depot.mama_tobi)) fails e
      and e.kind is :forbidden

    (yard, desk) = (depot.ngozi.open_tab(address), depot.bola.open_tab(address))
    expect lines(yard)[..3] == ["Paid by transfer", "Bola · Wed 3 Mar 2027, 10:00", "−₦30,000"]
    expect lines(yard)[3..] == musas_lines and lines(desk) == lines(yard)
    expect yard.count(css("main button")) == 0
    expect desk.texts(css("main button")) == ["Record a payment", "Cancel"]
  })
}

test "a driver who has never been loaded opens a statement that has no lines" {
  at_depot(depot => {
    phone = depot.emeka.open_tab("/shops")
    phone.resize(390, 800)
    phone.click("Corner Store")
    expect totals(phone) == ["₦0", "₦500,000", "₦500,000"]
    expect lines(phone).is_empty() and phone.is_visible(no_lines)
  })
}

test "a statement fits a phone, even with the longest names and the largest limit" {
  at_depot(depot => {
    third_day(depot)
    if each(false, true) {
      largest = ShopDetails { name: "W".repeat(60), limit: 999_999_999.99 }
      change = Edit.of(depot.shop(depot.mama_tobi).details, largest)
      _ = depot.bola.send(Server.shops.update(depot.mama_tobi, change))
      van = VanDetails { name: "Ikeja", plate: "KJA-482XA" }
      renaming = Edit.of(van, VanDetails { ..van, name: largest.name })
      _ = depot.bola.send(Server.vans.update(depot.ikeja, renaming))
    }

    phone = depot.musa.open_tab("/shops/{depot.mama_tobi}")
    phone.resize(390, 800)
    expect phone.count(css(".statement li")) == 4
    expect not phone.overflows_horizontally(css("html, main, h1, .stats dd, .statement li"))
  })
}

test "another driver's note or collection has its date and amount, and nothing else of their day" {
  at_depot(depot => {
    emekas = depot.tuesday_of(:emeka)
    emekas.collect(depot.mama_tobi, 60_000)
    emekas.count(cash: 130_000, transfers: 0, notes: depot.from_tobi(20_000))
    phone = depot.musa.open_tab("/shops/{depot.mama_tobi}")
    expect lines(phone).size == 3 and not phone.screen().contains("20,000")

    emekas.clear()
    phone.reload()
    expect totals(phone) == ["₦50,000", "Unpaid since Mon 1 Mar 2027", "₦100,000", "₦50,000"]
    expect lines(phone) == [
      "Credit note", "Tue 2 Mar 2027", "₦20,000",
      "Collected", "Tue 2 Mar 2027", "−₦60,000",
      "Credit note on Ikeja", "Musa · Mon 1 Mar 2027", "₦90,000",
    ]
    expect phone.texts(css(".statement a")) == ["Credit note on Ikeja"]
    for secret in [emekas.id, depot.emeka_id, depot.yaba, Text("Emeka"), Text("Yaba")] {
      expect not phone.received_text().contains(secret)
    }
  })
}

// Each of the statement's totals, with its label.
fn figures(tab: BrowserTab) -> List<Text> {
  labels = tab.texts(css(".stats dt"))
  amounts = tab.texts(css(".stats dt + dd"))
  List.filled_by(labels.size, i => "{labels[i]} {amounts[i]}")
}

fn owing_90_000(collected: Str, left: Str) -> List<Text> {
  [
    "Still owed ₦90,000", "Collected on open days {collected}", "Left to pay {left}",
    "Limit ₦100,000", "Credit left ₦10,000",
  ]
}

test "everyone sees what's left to pay after the open days' collections, but not whose they are" {
  at_depot(depot => {
    emekas = depot.tuesday_of(:emeka)
    emekas.collect(depot.mama_tobi, 60_000)
    address = "/shops/{depot.mama_tobi}"
    phone = depot.musa.open_tab(address)
    phone.resize(390, 800)
    expect figures(phone) == owing_90_000("₦60,000", "₦30,000")
    expect phone.count(css(".statement li")) == 1
    expect not phone.overflows_horizontally(css("html, .stats dt, .stats dd"))
    for secret in [emekas.id, depot.emeka_id, depot.yaba, Text("Emeka"), Text("Yaba")] {
      expect not phone.received_text().contains(secret)
    }

    expect figures(depot.ngozi.open_tab(address)) == figures(phone)

    musas = depot.loaded_day_of(:musa)
    musas.sell()
    musas.collect(depot.mama_tobi, 10_000)
    phone.reload()
    expect figures(phone) == owing_90_000("₦70,000", "₦20,000")

    depot.bola.send(emekas.striking(depot.mama_tobi, 60_000))
    phone.reload()
    expect figures(phone) == owing_90_000("₦10,000", "₦80,000")

    musas.count()
    musas.settle()
    phone.reload()
    expect figures(phone) == ["Still owed ₦80,000", "Limit ₦100,000", "Credit left ₦20,000"]
  })
}

test "someone who isn't signed in is refused a statement" {
  at_depot(depot => {
    _ = depot.credit_day_of(:musa)
    expect anonymous().send(Server.shop_statement.of(depot.mama_tobi)) fails e
      and e.kind is :signed_out
    tab = anonymous().open_tab("/shops/{depot.mama_tobi}")
    expect tab.is_visible("Sign in") and not tab.received_text().contains("Mama Tobi")
  })
}
