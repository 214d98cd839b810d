// These break each rule in history_rules.stet on purpose. The headings for a corrected price and a
// collection that's struck out are tested with those corrections, in day_rules.tests.

import ../share/figures { Figures, Loaded, evening }
import ./day { Day, day_with, short_day }

test "a day's history is complete, and is never rewritten" {
  (rule, day) = ("a day's history is complete, and is never rewritten", loaded_today())
  expect broken_rule(depot(), "ngozi", :clerk, db => db.days.put("monday", Private("musa", day)))
    == rule
  expect broken_rule(depot(), "ngozi", :clerk, db => put_day(edit db, "monday", day, "tunde"))
    == rule
  expect broken_rule(depot_with(day), "bola", :admin, db => db.events.remove(("monday", "0")))
    == rule
}

fn add_line(edit db: State, day_id: Str, owner: Str, at: Moment = tuesday_morning) {
  event = Event { at, user_id: "bola", what: "Noted it", detail: "" }
  db.events.put((day_id, "note"), Private(owner, event))
}

test "a line of history belongs to its day's driver, and isn't backdated" {
  sample = depot_with(short_day())
  expect broken_rule(sample, "bola", :admin, db => add_line(edit db, "monday", "musa")) == ""
  (day_id, owner) = each(("monday", "emeka"), ("no such day", "musa"))
  expect broken_rule(sample, "bola", :admin, db => add_line(edit db, day_id, owner)) == owner_rule
  expect broken_rule(
    sample,
    "bola",
    :admin,
    db => add_line(edit db, "monday", "musa", at: tuesday_morning - 1s),
  ) == "a day's history is complete, and is never rewritten"
}

test "nothing is added to a cleared day's history" {
  sample = depot_with(cleared_with(short_day(), 18_000, 7_000))
  expect broken_rule(sample, "bola", :admin, db => add_line(edit db, "monday", "musa"))
    == "nothing is added to a cleared day's history"
}

// ## Headings

test "a line of history says when the staff have counted or corrected a day" {
  rule = "a line of history says when the staff have counted or corrected a day"
  var reloaded = short_day()
  reloaded.figures.load["soap"] = Loaded { name: "Soap", price: 14_500, cartons: 11 }
  was = each(day_with(evening(30, 6, 0)), Day { ..short_day(), needs_recount: true }, reloaded)
  expect rule_against(was, short_day(), "ngozi", :clerk) == ""
  expect rule_against(was, short_day(), "ngozi", :clerk, what: "Tidied up") == rule

  counted = Day { ..loaded_today(), figures: Figures { ..short_day().figures, sales: none } }
  expect broken_rule(
    depot(),
    "ngozi",
    :clerk,
    db => put_day(edit db, "new", counted, "ngozi", what: "Loaded the van"),
  ) == rule
}

test "a line of history says when a figure has been corrected" {
  (rule, day) = ("a line of history says when a figure has been corrected", short_day())
  (miscounted, missold) = (day_with(evening(30, 6, 0)), day_with(evening(31, 6, 300_000)))
  misloaded = with_malt_at(day, 9_000, cartons: 41)
  expect rule_against(
    each(copy miscounted, misloaded),
    day,
    "ngozi",
    :clerk,
    what: headings.recounted,
  ) == rule
  expect rule_against(missold, day, "musa", :driver, what: "Entered the sales") == rule

  (sent_back, unsold) =
    (Day { ..miscounted, needs_recount: true }, day_with(Figures { ..day.figures, sales: none }))
  expect rule_against(sent_back, day, "ngozi", :clerk, what: headings.recounted) == ""
  expect rule_against(unsold, day, "musa", :driver, what: "Entered the sales") == ""
}
