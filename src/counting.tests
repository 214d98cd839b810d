import calls { ExportCall }
import test_tabs { css }
import server/scenarios { becomes_true, wait }
import ./account { signed_in }
import ./day_report { DayReport }
import ./depot { at_depot }
import ./people { invited }
import ./clearing

with scenarios

pub fn count_shown(report: DayReport) -> CountEntry {
  asked = report.history.last_where(line => line.what == headings.sent_back)
  is_waiting = report.standing.stage is :awaiting_recount
  CountEntry(report.standing.figures, if is_waiting { asked?.at } else { none })
}

test "a clerk counts a van, and a correction keeps the old figures in the history" with test_tabs {
  at_depot(depot => {
    _ = depot.loaded_day_of(:musa)
    tab = depot.ngozi.open_tab("/")
    tab.click("Count: Ikeja")
    tab.type("Returned: Malt", "7")
    tab.type("Damaged: Malt", "1")
    tab.type("Returned: Soap", "11")
    tab.type("Transfers and POS (₦)", "50,000")
    expect tab.texts(css("output")) == ["32 not back", "1 too many", "₦50,000 handed in"]
    tab.click("Save the count")
    expect tab.is_visible("More Soap can't come back than the 10 that went out.")
    tab.type("Returned: Soap", "4")
    tab.click("Save the count")
    expect tab.is_visible("Enter the cash handed in, even if it's 0.")
    tab.type("Cash (₦)", "300000")
    tab.click("Save the count")
    expect tab.is_visible("Needs sales")
    expect tab.texts(css(".cash dd")) == ["₦300,000", "₦50,000", "₦350,000"]

    tab.click("Correct the count")
    tab.type("Returned: Malt", "9")
    tab.type("Cash (₦)", "307000")
    tab.click("Save the count")
    expect tab.texts(css(".history p"))[1..] == [
      "11 returned, 1 damaged, and ₦350,000 handed in",
      "Malt returned: 7 → 9. Cash: ₦300,000 → ₦307,000.",
    ]
  })
}

test "a driver can't make or change a count, even once they're a clerk, and nor can a supervisor" {
  at_depot(depot => {
    day = depot.loaded_day_of(:musa)
    if each(false, true) { day.count() }
    counting = day.counting(cash: 999_000)
    for other in [copy depot.musa, copy depot.bola] {
      expect other.send(counting) fails e
        and e.message == "Only a clerk can record loads and counts."
    }

    expect depot.emeka.send(counting) fails e and e.kind is :not_found
    signed_in("admin").send(Server.people.set_role(depot.musa_id, :clerk))
    expect depot.musa.send(counting) fails e
      and e.message == "You drove this day, so another clerk has to count it."
  })
}

test "one clerk's count doesn't silently replace another's" {
  at_depot(depot => {
    day = depot.loaded_day_of(:musa)
    late = day.counting(cash: 1_000)
    day.count()
    expect invited("Tunde", :clerk).0.send(late) fails e and e.code == "changed_elsewhere"
    expect day.report().standing.figures.count?.cash == 300_000
  })
}

test "a count has to have just the load's products" {
  at_depot(depot => {
    day = depot.loaded_day_of(:musa)
    blank = depot.ngozi.send(Server.counting.form(day.id)).form.entry
    var entry = CountEntry { ..blank, cash: 0 }
    entry.lines[1].product_id = each(copy depot.malt, "nothing")
    expect depot.ngozi.send(Server.counting.save(day.id, Edit.of(blank, entry))) fails e
      and e.kind is :invalid
  })
}

test "a clerk whose form is open when the driver answers is told that it's locked" with test_tabs {
  at_depot(depot => {
    day = depot.short_day_of(:musa)
    tab = depot.ngozi.open_tab("/days/{day.id}/count")
    tab.type("Cash (₦)", "1")
    day.accept(:cash)
    expect becomes_true(15s, () => tab.has_text(css("body"), "The figures are locked"))
    tab.click("Save the count")
    expect tab.has_text(css("form"), "The figures are locked")
    expect day.report().standing.figures.count?.cash == 300_000
  })
}

test "a clerk can confirm a count that was sent back without changing it" with test_tabs {
  at_depot(depot => {
    day = depot.short_day_of(:musa)
    depot.bola.send(Server.clearing.send_back(day.standing(), "Check the cash."))
    tab = depot.ngozi.open_tab("/")
    tab.click("Count: Ikeja")
    expect tab.is_visible("Bola sent this day back: “Check the cash.”")
    tab.click("Save the count")
    expect tab.is_visible("The count stands.") and tab.is_visible("Needs an answer")
  })
}

test "a correction that's on its way when the day is sent back isn't taken for the recount"
    with test_tabs {
  at_depot(depot => {
    day = depot.short_day_of(:musa)
    tab = depot.ngozi.open_tab("/days/{day.id}/count")
    tab.type("Cash (₦)", "301000")
    tab.set_network(:late_request(5s))
    tab.click("Save the count")
    depot.bola.send(Server.clearing.send_back(day.standing(), "Look behind the seat."))
    tab.set_network(:ok)
    wait(20s)
    expect day.report().summary.stage is :awaiting_recount

    // She's shown the request, and what she typed is still there.
    expect tab.is_visible("Bola sent this day back: “Look behind the seat.”")
    tab.click("Save the count")
    expect day.report().history.last()?.detail == "Cash: ₦300,000 → ₦301,000."
  })
}

type Round = new_figures | same_figures | sent_back

test "only a form that has shown the latest request answers it" (rounds: [Round; 8]) {
  set_time_limit(2m)
  at_depot(depot => {
    day = depot.short_day_of(:musa)
    var cash: Amount = 300_000, earlier_forms = List<ExportCall<CountEntry>>()
    for round in rounds {
      earlier_forms.push(day.counting(cash: cash))
      if round is :new_figures {
        cash = if cash == 300_000 { 301_000 } else { 300_000 }
      }

      if round is not :sent_back or day.report().summary.stage is :awaiting_recount {
        day.count(cash: cash)
        expect day.report().summary.stage is :awaiting_answer
        continue
      }

      depot.bola.send(Server.clearing.send_back(day.standing(), "Check it."))
      for late in earlier_forms {
        expect depot.ngozi.send(late) fails e and e.code == "changed_elsewhere"
      }

      expect day.report().summary.stage is :awaiting_recount
    }
  })
}

test "the returned and the damaged together can't be more than was loaded" {
  at_depot(depot => {
    day = depot.loaded_day_of(:musa)
    expect day.count(malt_returned: 40) fails e
      and e.message == "More Malt can't come back than the 40 that went out."
    day.count(malt_returned: 39)
  })
}
