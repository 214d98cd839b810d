import calls
import test_tabs { css }
import server/scenarios { wait }
import ./account { signed_in }
import ./depot { Depot, Driver, at_depot, at_once, field_errors, wait_until }
import ./people
import ./roles { Role }

with scenarios

test "nothing is owed until the day is cleared, and a contested shortage waits for its ruling" {
  at_depot(depot => {
    day = depot.short_day_of(:musa)
    day.accept(:cash)
    day.contest(:stock)
    expect depot.driver_statement(depot.musa_id).balance.owed == 0
      and depot.driver_statement(depot.musa_id).entries.is_empty()
    depot.bola.send(day.ruling(:stock, :waive))
    day.clear()
    expect depot.driver_statement(depot.musa_id).balance.owed == 7_000
  })
}

test "a driver can repay what they owe, and no more" {
  at_depot(depot => {
    _ = depot.cleared_day_of(:musa)
    expect depot.bola.send(depot.repaying(depot.musa_id, 0)) fails e
      and e.message == "Enter an amount above ₦0."
    depot.bola.send(depot.repaying(depot.musa_id, 10_000))
    expect depot.bola.send(depot.repaying(depot.musa_id, 1_000.01)) fails e
      and e.message == "Musa only owes ₦1,000."
    depot.bola.send(depot.repaying(depot.musa_id, 1_000))
    expect depot.driver_statement(depot.musa_id).balance.owed == 0
  })
}

test "two supervisors don't both record one repayment" {
  at_depot(depot => {
    _ = depot.cleared_day_of(:musa)
    call = depot.repaying(depot.musa_id, 2_000)
    depot.bola.send(call)
    expect signed_in("admin").send(call) fails e and e.code == "changed_elsewhere"
    expect depot.driver_statement(depot.musa_id).balance.owed == 9_000
  })
}

test "of two repayments of a whole debt that arrive together, just one is saved" {
  at_depot(depot => {
    _ = depot.cleared_day_of(:musa)
    call = depot.repaying(depot.musa_id, 11_000)
    at_once([depot.bola.new_call(call), signed_in("admin").new_call(call)], statuses => {
      expect statuses.count(it => it == 200) == 1 and statuses.all(it => it < 500)
      expect depot.driver_statement(depot.musa_id).balance.owed == 0
    })
  })
}

test "a canceled repayment is owed again, and is only canceled once" {
  at_depot(depot => {
    _ = depot.cleared_day_of(:musa)
    depot.bola.send(depot.repaying(depot.musa_id, 2_000))
    id = depot.driver_statement(depot.musa_id).entries[0].id
    canceling = Server.debts.cancel(depot.musa_id, id, "Wrong driver.")
    expect depot.ngozi.send(canceling) fails e and e.kind is :forbidden
    depot.bola.send(canceling)
    expect depot.driver_statement(depot.musa_id).balance.owed == 11_000
    expect depot.bola.send(canceling) fails e and e.message.contains("already been canceled")
  })
}

test "a debt is hidden from clerks and other drivers, and nobody repays their own" {
  at_depot(depot => {
    _ = depot.cleared_day_of(:musa)
    expect depot.musa.send(Server.debts.statement(none)).balance.owed == 11_000
    for other in [copy depot.emeka, copy depot.ngozi] {
      expect other.send(Server.debts.statement(depot.musa_id)) fails e and e.kind is :forbidden
      expect other.send(Server.debts.balances()) fails e and e.kind is :forbidden
      expect other.send(depot.repaying(depot.musa_id, 1)) fails e and e.kind is :forbidden
    }

    expect depot.musa.send(depot.repaying(depot.musa_id, 1)) fails e and e.kind is :forbidden
    signed_in("admin").send(Server.people.set_role(depot.musa_id, :supervisor))
    expect depot.musa.send(depot.repaying(depot.musa_id, 1)) fails e
      and e.message == "Another supervisor has to record your repayments."
  })
}

// ## Through the page

test "a supervisor records repayments and cancels one, and the driver sees them all"
    with test_tabs {
  at_depot(depot => {
    desk = depot.bola.open_tab("/debts")
    expect desk.is_visible("Nobody has been charged anything.")
    for _ in 0..2 { _ = depot.cleared_day_of(:musa) }
    desk.reload()
    desk.click("Musa")
    for (amount, means) in [("5,000", "wages"), ("1500", "cash")] {
      desk.click("Record a repayment")
      desk.type("Amount repaid (₦)", amount)
      desk.type("How", means)
      desk.click("Record it")
    }

    desk.click("Cancel the repayment of ₦1,500")
    desk.type("What was wrong with it?", "That was Emeka's.")
    desk.click("Cancel the repayment")
    desk.click("Debts")
    expect desk.texts(css("tbody td")) == ["Musa", "₦22,000", "₦5,000", "₦17,000"]
    expect desk.texts(css(".stats dd")) == ["₦17,000", "₦22,000", "₦5,000"]

    phone = depot.musa.open_tab("/")
    phone.click("Owed")
    expect phone.texts(css(".stats dd")) == ["₦17,000", "₦22,000", "₦5,000"]
    expect phone.texts(css(".statement :is(a, span, .number)")) == [
      "Repaid in cash", "−₦1,500", "Taken from wages", "−₦5,000",
      "Shortage on Ikeja", "₦11,000", "Shortage on Ikeja", "₦11,000",
    ]
    expect phone.texts(css("del")) == ["−₦1,500"]
      and phone.is_visible("Canceled by Bola: That was Emeka's.")
    expect phone.count(css("main button")) == 0
  })
}

test "a whole debt is repaid but no more, and is owed again once that's canceled" with test_tabs {
  at_depot(depot => {
    depot.short_day_of(:musa).settle()
    desk = depot.bola.open_tab("/debts/{depot.musa_id}")
    desk.click("Record a repayment")
    expect desk.texts(css("option")) == ["Repaid in cash", "Repaid by transfer", "Taken from wages"]
    desk.type("Amount repaid (₦)", "25,000.01")
    desk.click("Record it")
    expect field_errors(desk) == [("Amount repaid (₦)", "Musa only owes ₦25,000.")]

    desk.type("Amount repaid (₦)", "25,000")
    desk.type("How", "transfer")
    desk.click("Record it")
    expect desk.texts(css(".statement li:first-child :is(span, .number)"))
      == ["Repaid by transfer", "−₦25,000"]
    expect desk.texts(css("main button")) == ["Cancel"]

    desk.click("Cancel the repayment of ₦25,000")
    desk.type("What was wrong with it?", "It bounced.")
    desk.click("Cancel the repayment")
    expect desk.texts(css(".stats dd")) == ["₦25,000", "₦25,000", "₦0"]
    expect desk.texts(css("main button")) == ["Record a repayment"]
  })
}

test "someone who is canceling a repayment is told if another does so first" with test_tabs {
  at_depot(depot => {
    _ = depot.cleared_day_of(:musa)
    depot.bola.send(depot.repaying(depot.musa_id, 2_000))
    desk = depot.bola.open_tab("/debts/{depot.musa_id}")
    desk.click("Cancel the repayment of ₦2,000")
    desk.type("What was wrong with it?", "Wrong driver.")
    id = depot.driver_statement(depot.musa_id).entries[0].id
    signed_in("admin").send(Server.debts.cancel(depot.musa_id, id, "A slip."))
    wait(1m)
    expect desk.texts(css("del")) == ["−₦2,000"]
    desk.click("Cancel the repayment")
    expect desk.is_visible("That repayment has already been canceled.")
  })
}

test "a repayment is recorded once, whatever the network does" with test_tabs {
  at_depot(depot => {
    _ = depot.cleared_day_of(:musa)
    desk = depot.bola.open_tab("/debts/{depot.musa_id}")
    desk.click("Record a repayment")
    desk.type("Amount repaid (₦)", "2000")
    desk.set_network(each(:lost_reply(1), :repeat(5s)))
    desk.click("Record it")
    wait(45s)
    expect desk.texts(css(".stats dd")) == ["₦9,000", "₦11,000", "₦2,000"]
  })
}

test "the largest debt comes first, and the totals are everyone's" with test_tabs {
  at_depot(depot => {
    for driver in Driver.all { _ = depot.cleared_day_of(driver) }
    depot.bola.send(depot.repaying(depot.musa_id, 1_000))
    depot.bola.send(depot.repaying(depot.emeka_id, 3_000))
    desk = depot.bola.open_tab("/debts")
    expect desk.texts(css("tbody td"))
      == ["Musa", "₦11,000", "₦1,000", "₦10,000", "Emeka", "₦11,000", "₦3,000", "₦8,000"]
    expect desk.texts(css(".stats dd")) == ["₦18,000", "₦22,000", "₦4,000"]
  })
}

test "each line of a statement has its year" with test_tabs {
  at_depot(depot => {
    depot.short_day_of(:musa).settle()
    wait_until("2028-01-03 09:00")
    later = Depot { ..depot, bola: signed_in("Bola") }  // Her session has ended by now.
    later.bola.send(later.repaying(later.musa_id, 5_000))
    expect signed_in("Musa").open_tab("/my-debt").texts(css(".statement small"))
      == ["Bola · Mon 3 Jan 2028, 09:00", "Bola · Mon 1 Mar 2027, 10:00"]
  })
}

test "a driver who becomes a clerk keeps the link to what they owe" with test_tabs {
  at_depot(depot => {
    depot.short_day_of(:musa).settle()
    depot.bola.send(depot.repaying(depot.musa_id, 5_000))
    signed_in("admin").send(Server.people.set_role(depot.musa_id, :clerk))
    tab = depot.musa.open_tab("/")
    tab.click("Owed")
    expect tab.texts(css(".stats dd")) == ["₦20,000", "₦25,000", "₦5,000"]
    expect not depot.ngozi.open_tab("/").is_visible("Owed")
  })
}

test "whoever has been charged can reach their statement, in any role and even once it's paid"
    with test_tabs {
  at_depot(depot => {
    (role, is_paid) = (each(Role.all), each(false, true))
    depot.short_day_of(:musa).settle()
    if is_paid { depot.bola.send(depot.repaying(depot.musa_id, 25_000)) }
    signed_in("admin").send(Server.people.set_role(depot.musa_id, role))
    tab = depot.musa.open_tab("/")
    if role is :supervisor | :admin {
      tab.click("Debts")
      tab.click(css("tbody a", text: "Musa"))
    } else {
      tab.click("Owed")
    }

    expect tab.texts(css(".statement a")) == ["Shortage on Ikeja"]
  })
}
