import test_tabs { css }
import server/scenarios { wait }
import ./account { signed_in }
import ./depot { at_depot }
import ./load_correction
import ./people

with scenarios

test "a driver accepts one shortage and contests the other, and a supervisor rules" with test_tabs {
  at_depot(depot => {
    day = depot.short_day_of(:musa)
    phone = depot.musa.open_tab("/")
    phone.click("Accept or contest: Ikeja")
    phone.click("Accept the cash shortage")
    expect phone.is_visible("Accept the cash shortage of ₦7,000?")
    phone.click(css("dialog button", text: "Accept"))
    phone.click("Contest the stock shortage")
    phone.type("What happened?", "Two were never loaded.")
    phone.click("Send to the supervisor")
    expect phone.texts(css(".settlement p")) == [
      "Contested: “Two were never loaded.”",
      "Nothing is charged before a ruling.",
      "Accepted. ₦7,000 will be charged.",
    ]

    desk = depot.bola.open_tab("/")
    expect desk.texts(css(".stats dd"))[0] == "1 van"
    desk.click("Rule: Ikeja")
    desk.click("Rule on the stock shortage")
    desk.click("The driver pays a part")
    desk.type("Their part (₦)", "18000.01")
    desk.type("Your reason, which the driver will see", "The store found one.")
    desk.click("Give the ruling")
    expect desk.is_visible("That's more than the ₦18,000 that's short.")
    desk.type("Their part (₦)", "9000")
    desk.click("Give the ruling")
    expect desk.is_visible("₦9,000 will be charged.") and desk.is_visible("Ready to clear")

    desk.click("Change the stock ruling")
    desk.click("The driver pays nothing")
    desk.type("Your reason, which the driver will see", "It found the other.")
    desk.click("Give the ruling")
    expect desk.is_visible("Waived.")
    expect day.report().history.map(it => it.what)[3..] == [
      "Accepted the cash shortage of ₦7,000",
      "Contested the stock shortage of ₦18,000",
      "Ruled that the driver pays ₦9,000 of the ₦18,000 stock shortage",
      "Ruled that the driver pays ₦0 of the ₦18,000 stock shortage",
    ]
  })
}

test "a driver doesn't accept a shortage that grew while they were deciding" with test_tabs {
  at_depot(depot => {
    day = depot.short_day_of(:musa)
    phone = depot.musa.open_tab("/days/{day.id}")
    phone.click("Accept the cash shortage")
    day.count(cash: 200_000)
    wait(each(0s, 15s))
    phone.click(css("dialog button", text: "Accept"))
    expect day.report().standing.cash is none
    expect phone.has_text(css("body"), "changed")
  })
}

test "an answer is final, and locks the load, the count and the sales" {
  at_depot(depot => {
    day = depot.short_day_of(:musa)
    (counting, selling) = (day.counting(cash: 0), day.selling(malt: 1))
    day.contest(:stock)
    expect depot.musa.send(Server.shortages.accept(day.shortage(:stock))) fails e
      and e.message == "That shortage isn't waiting for an answer."
    expect depot.ngozi.send(counting) fails e and e.message.starts_with("The figures are locked")
    expect depot.musa.send(selling) fails e and e.message.starts_with("The figures are locked")
    expect depot.ngozi.send(Server.load_correction.form(day.id)) fails e
      and e.message.starts_with("The figures are locked")
  })
}

test "nobody answers for the driver" {
  at_depot(depot => {
    seen = depot.short_day_of(:musa).shortage(:cash)
    call = if each(true, false) {
      Server.shortages.accept(seen)
    } else {
      Server.shortages.contest(seen, "No.")
    }

    expect depot.emeka.send(call) fails e and e.kind is :not_found
    for other in [copy depot.ngozi, copy depot.bola] {
      expect other.send(call) fails e and e.kind is :forbidden
    }
  })
}

test "there's no ruling on a shortage that's unanswered or accepted" {
  at_depot(depot => {
    day = depot.short_day_of(:musa)
    day.accept(:cash)
    expect depot.bola.send(day.ruling(each(Kind.all), :uphold)) fails e
      and e.message == "That shortage isn't in dispute."
  })
}

test "the driver and the clerk can't rule, even after a promotion" {
  at_depot(depot => {
    day = depot.short_day_of(:musa)
    day.contest(:stock)
    for (person, person_id) in [
      (copy depot.musa, copy depot.musa_id),
      (copy depot.ngozi, copy depot.ngozi_id),
    ] {
      expect person.send(day.ruling(:stock, :waive)) fails e
        and e.message == "That's only for supervisors."
      signed_in("admin").send(Server.people.set_role(person_id, :supervisor))
      expect person.send(day.ruling(:stock, :waive)) fails e
        and e.message == "You drove or counted this day, so another supervisor has to judge it."
    }
  })
}

test "one supervisor's ruling doesn't silently replace another's" {
  at_depot(depot => {
    day = depot.short_day_of(:musa)
    day.contest(:stock)
    late = day.ruling(:stock, :uphold)
    depot.bola.send(day.ruling(:stock, :waive))
    expect signed_in("admin").send(late) fails e and e.code == "changed_elsewhere"
  })
}

test "the part that a driver pays has to be given, and can be the whole shortage" {
  at_depot(depot => {
    day = depot.short_day_of(:musa)
    day.contest(:cash)
    seen = day.shortage(:cash)
    expect depot.bola.send(Server.shortages.rule(seen, :reduce, none, "Half.")) fails e
      and e.message == "Enter the part that the driver pays."
    depot.bola.send(Server.shortages.rule(seen, :reduce, 7_000, "All of it."))
    expect day.report().standing.cash?.ruling?.charge == 7_000
  })
}
