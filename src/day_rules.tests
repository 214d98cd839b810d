// These break each rule in day_rules.stet on purpose, in the same order.

import ../share/figures { Kind, Loaded, Returns, evening, morning }
import ./day { Charges, Day, Response, accepted, contested, day_with, ruled, short_day }

// ## Which day it is

test "a day is never deleted or given to someone else" {
  (rule, day) = ("a day is never deleted or given to someone else", day_with(morning()))
  expect broken_rule(depot_with(day), "bola", :admin, db => db.days.remove("monday")) == rule
  expect broken_rule(
    depot_with(day),
    "bola",
    :admin,
    db => db.days.put("monday", Private("emeka", day)),
  ) == rule
  expect rule_against(day, Day { ..day, driver_id: "emeka" }, "ngozi", :clerk) == rule
  expect rule_against(day, Day { ..day, van_id: "yaba" }, "ngozi", :clerk) == rule
  expect rule_against(day, Day { ..day, clerk_ids: Set() }, "ngozi", :clerk) == rule
}

test "a day is dated when it's loaded, and its driver has until that date ends" {
  rule = "a day is dated when it's loaded, and its driver has until that date ends"
  (todays, backdated) = (loaded_today(), day_with(morning()))
  expect broken_rule(depot(), "ngozi", :clerk, db => put_day(edit db, "new", todays, "ngozi")) == ""
  expect broken_rule(depot(), "ngozi", :clerk, db => put_day(edit db, "new", backdated, "ngozi"))
    == rule

  day = with_response(each(Kind.all), Response { answer: :absent("He's ill.") })
  expect rule_against(short_day(), day, "bola", :supervisor) == ""
  expect rule_against(
    Day { ..short_day(), date: todays.date },
    Day { ..day, date: todays.date },
    "bola",
    :supervisor,
  ) == rule
}

test "a van or a driver can't load again until their last day is cleared" {
  (open, cleared) =
    (day_with(morning()), Day { ..day_with(morning()), charges: Charges { stock: 0, cash: 0 } })
  (van_id, driver_id) = each(("ikeja", "emeka"), ("yaba", "musa"))
  next = Day { ..loaded_today(), van_id, driver_id }
  expect broken_rule(
    depot_with(cleared),
    "ngozi",
    :clerk,
    db => put_day(edit db, "next", next, "ngozi"),
  ) == ""
  expect broken_rule(
    depot_with(open),
    "ngozi",
    :clerk,
    db => put_day(edit db, "next", next, "ngozi"),
  ) == "a van or a driver can't load again until their last day is cleared"
}

// ## The load and the count

test "only a clerk records a load or a count, and never for their own day" {
  rule = "only a clerk records a load or a count, and never for their own day"
  was = Day { ..day_with(evening(30, 6, 1_000)), clerk_ids: Set.of(["ngozi", "musa", "bola"]) }
  var day = copy was
  if each(true, false) {
    day.figures = evening(30, 6, 2_000)
  } else {
    day.figures.load["soap"] = Loaded { name: "Soap", price: 14_500, cartons: 11 }
  }

  expect rule_against(was, day, "ngozi", :clerk) == ""
  expect rule_against(was, day, "musa", each(Role.driver, Role.clerk)) == rule
  expect rule_against(was, day, "bola", :supervisor) == rule
  expect rule_against(was, day, "unlisted", :clerk) == rule
}

test "a product is never dropped from a load, though it can be left with no cartons" {
  was = each(day_with(morning()), short_day())
  var day = copy was
  day.figures.load["soap"] = Loaded { name: "Soap", price: 14_500, cartons: 0 }
  expect rule_against(was, day, "ngozi", :clerk) == ""
  _ = day.figures.load.swap_remove("soap")
  expect rule_against(was, day, "ngozi", :clerk) == "a product is never dropped from a load"
}

test "only what was loaded is sold or counted" {
  rule = "only what was loaded is sold or counted"
  var sold = short_day(), counted = short_day()
  if edit sold.figures.sales is some(sales) { sales["water"] = 1 }
  if edit counted.figures.count is some(count) { count.returns["water"] = Returns { returned: 1 } }
  expect rule_against(short_day(), sold, "musa", :driver) == rule
  expect rule_against(short_day(), counted, "ngozi", :clerk) == rule
}

const price_rule =
  "a carton gets the list price, when it's loaded or by an impartial supervisor's correction"

test "cartons are loaded at the list price, and a clerk can't change it" {
  listed = loaded_today()
  day = with_malt_at(listed, 9_900)
  expect broken_rule(depot(), "ngozi", :clerk, db => put_day(edit db, "monday", day, "ngozi"))
    == price_rule
  expect rule_against(day, listed, "ngozi", :clerk) == price_rule
}

fn rule_against_repricing(
  was: Day,
  day: Day,
  user_id: Str = "bola",
  role: Role = :supervisor,
) -> Text {
  rule_against(with_malt_at(was, 90_000), day, user_id, role, what: headings.corrected_price)
}

test "only an impartial supervisor corrects a price, to the list's, and the history says so" {
  day = short_day()
  expect rule_against_repricing(day, day) == ""
  expect rule_against_repricing(day, day, user_id: each("musa", "ngozi")) == price_rule
  expect rule_against_repricing(day, day, user_id: "tunde", role: each(Role.driver, Role.clerk))
    == price_rule
  expect rule_against_repricing(day, with_malt_at(day, 9_000.01)) == price_rule
  expect rule_against_repricing(day, with_malt_at(day, 9_000, cartons: 41))
    .starts_with("only a clerk records")
  expect rule_against(with_malt_at(day, 90_000), day, "bola", :supervisor)
    == "a line of history says when a price has been corrected"
}

test "a price isn't corrected under an answer or on a cleared day, or along with either" {
  absent = Response { answer: :absent("He's ill.") }
  settled = each(
    with_response(:stock, absent),
    with_response(:cash, absent),
    cleared_with(short_day(), 0, 0),
  )
  expect rule_against_repricing(settled, settled) == price_rule
  expect rule_against_repricing(short_day(), settled) == price_rule
  expect rule_against_repricing(settled, Day { ..short_day(), needs_recount: true }) != ""
}

test "a day's notes are worth no more than the cartons that didn't come back" {
  rule = "a day's notes are worth no more than the cartons that didn't come back"
  full = credit_day(note: 375_000)
  expect rule_against(full, with_malt_at(full, 9_000, cartons: 41), "ngozi", :clerk) == ""
  expect rule_against(full, with_malt_at(full, 9_000, cartons: 39), "ngozi", :clerk) == rule
  expect rule_against(full, credit_day(note: 375_000.01), "ngozi", :clerk) == rule
}

// ## The sales, and striking out a collection

const sales_rule =
  "only a day's driver changes its sales, unless an impartial supervisor strikes out a collection"

test "only a day's driver enters its sales" {
  (was, day) = (day_with(evening(30, 6, 0)), day_with(evening(32, 6, 0)))
  expect rule_against(was, day, "musa", :driver) == ""
  expect rule_against(was, day, "other", each(Role.all)) == sales_rule
}

test "only a clerk records a note, and only a day's driver enters a collection" {
  expect rule_against(short_day(), credit_day(note: 1), each("musa", "bola"), each(Role.all))
    == "only a clerk records a load or a count, and never for their own day"
  expect rule_against(short_day(), credit_day(collected: 1), "ngozi", each(Role.all)) == sales_rule

  var loaded = loaded_today()
  loaded.figures.collections["tobi"] = 1
  expect broken_rule(depot(), "ngozi", :clerk, db => put_day(edit db, "new", loaded, "ngozi"))
    == sales_rule
}

// Musa has collected ₦5 from Mama Tobi, and ₦7 from another shop.
fn with_two_collections(day: Day) -> Day {
  var collected = copy day
  (collected.figures.collections["tobi"], collected.figures.collections["kiosk"]) = (5, 7)
  collected
}

fn without_tobi(day: Day) -> Day {
  var struck = copy day
  _ = struck.figures.collections.swap_remove("tobi")
  struck
}

fn rule_against_striking(
  was: Day,
  day: Day,
  user_id: Str = "bola",
  role: Role = :supervisor,
  what: Str = headings.struck_out,
) -> Text {
  var sample = depot_with(was)
  sample.ledgers.put("tobi", Ledger { owed: 5, open_collections: 5 })
  broken_rule(sample, user_id, role, db => {
    put_day(edit db, "monday", day, user_id, what: what)
    db.ledgers.put("tobi", Ledger { owed: 5 })
  })
}

test "only an impartial supervisor strikes out a collection, and the history says so" {
  was = with_two_collections(short_day())
  day = without_tobi(was)
  expect rule_against_striking(was, day) == ""
  expect rule_against_striking(was, day, user_id: "ngozi") == sales_rule
  expect rule_against_striking(was, day, user_id: "tunde", role: each(Role.driver, Role.clerk))
    == sales_rule
  expect rule_against_striking(was, day, what: headings.corrected_price)
    == "a line of history says when a collection has been struck out"
}

test "striking out takes one whole collection, and changes nothing else in the sales" {
  was = with_two_collections(short_day())
  var cut = copy was
  var both = without_tobi(was)
  var moved = without_tobi(was)
  var resold = without_tobi(was)
  cut.figures.collections["tobi"] = 4
  both.figures.collections.clear()
  moved.figures.collections["kiosk"] = 12
  resold.figures.sales = evening(31, 6, 0).sales
  expect rule_against_striking(was, each(cut, both, moved, resold)) == sales_rule
}

test "a collection isn't struck out under an answer or on a cleared day, or along with either" {
  absent = Response { answer: :absent("He's ill.") }
  settled = with_two_collections(
    each(
      with_response(:stock, absent),
      with_response(:cash, absent),
      cleared_with(short_day(), 0, 0),
    )
  )

  open = with_two_collections(short_day())
  expect rule_against_striking(settled, without_tobi(settled)) == sales_rule
  expect rule_against_striking(open, without_tobi(settled)) == sales_rule
  expect rule_against_striking(settled, Day { ..without_tobi(open), needs_recount: true }) != ""
}

// ## Answers and rulings

test "only a day's driver accepts or contests a shortage" {
  (rule, kind) = ("only a day's driver accepts or contests a shortage", each(Kind.all))
  (agreed, disputed) = (with_response(kind, accepted()), with_response(kind, contested()))
  expect rule_against(short_day(), agreed, "musa", :driver) == ""
  expect rule_against(short_day(), agreed, "other", each(Role.all)) == rule
  expect rule_against(disputed, agreed, "bola", :supervisor) == rule
  expect rule_against(disputed, short_day(), "ngozi", :clerk) == rule
}

test "only a supervisor notes a driver's absence, or sends a day back, and only a clerk recounts" {
  absent = Response { answer: :absent("He's ill.") }
  gone_on = Day { ..short_day(), stock: absent, cash: absent }
  expect rule_against(short_day(), gone_on, "bola", :supervisor) == ""
  filled_in = Day { ..gone_on, figures: evening(32, 6, 300_000) }
  for day in [copy filled_in, Day { ..filled_in, cash: none }] {
    expect rule_against(short_day(), day, "bola", :supervisor) == sales_rule
  }

  expect rule_against(short_day(), with_response(:cash, absent), "tunde", :clerk)
    == "only a day's driver accepts or contests a shortage"

  sent_back = Day { ..short_day(), needs_recount: true }
  expect rule_against(with_response(:cash, contested()), sent_back, "bola", :supervisor) == ""
  expect rule_against(sent_back, short_day(), "ngozi", :clerk) == ""
  expect rule_against(sent_back, short_day(), "musa", :driver).starts_with("only a clerk records")
}

const recount_rule =
  "only an impartial supervisor sends a day back, and no answer stands until it's counted"

test "only an impartial supervisor sends a day back, even if nothing has been answered" {
  sent_back = Day { ..short_day(), needs_recount: true }
  expect rule_against(short_day(), sent_back, "bola", :supervisor) == ""
  expect rule_against(short_day(), sent_back, each("musa", "ngozi"), each(Role.all)) == recount_rule
  expect rule_against(short_day(), sent_back, "tunde", :clerk) == recount_rule
}

test "no answer stands on a day that's waiting for its count" {
  kind = each(Kind.all)
  answered = with_response(kind, accepted())
  expect rule_against(answered, Day { ..answered, needs_recount: true }, "bola", :supervisor)
    == recount_rule
  for was in [day_with(morning()), Day { ..short_day(), needs_recount: true }] {
    var day = copy was
    day.respond(kind, accepted())
    expect rule_against(was, day, "musa", :driver) == recount_rule
  }
}

test "a driver has four hours after the staff last counted or corrected their day" {
  rule = "a driver has four hours after the staff last counted or corrected their day"
  (what, ago, broken): (Str, Duration, Str) = each(
    (headings.recounted, 4h, ""),
    (headings.recounted, 4h - 1ms, rule),
    (headings.corrected_load, 0s, rule),
    (headings.corrected_price, 1h, rule),
    (headings.corrected_count, -1h, rule),  // The clock has been put back since.
    ("Corrected the sales", 0s, ""),
  )

  var sample = depot_with(short_day())
  put_day(edit sample, "monday", short_day(), "ngozi", what: what, at: tuesday_morning - ago)
  day = with_response(each(Kind.all), Response { answer: :absent("He's ill.") })
  expect broken_rule(
    sample,
    "bola",
    :supervisor,
    db => put_day(edit db, "monday", day, "bola", what: "Went on"),
  ) == broken
}

test "only an impartial supervisor rules, and for no more than is short" {
  (rule, kind) =
    ("only an impartial supervisor rules, and for no more than is short", each(Kind.all))
  (was, day) = (with_response(kind, contested()), with_response(kind, ruled(7_000)))
  expect rule_against(was, day, "bola", :supervisor) == ""
  expect rule_against(was, day, "tunde", :clerk) == rule
  expect rule_against(was, day, each("musa", "ngozi"), :supervisor) == rule
  expect rule_against(was, with_response(kind, ruled(18_001)), "bola", :supervisor) == rule
  expect rule_against(was, with_response(kind, ruled(-1)), "bola", :supervisor) == rule
}

// ## When corrections stop

test "figures don't change under an answer or a ruling" {
  was = with_response(each(Kind.all), accepted())
  expect rule_against(was, Day { ..was, figures: evening(30, 6, 0) }, "ngozi", :clerk)
    == "figures don't change under an answer or a ruling"
}

test "neither a note nor a collection changes under an answer, or without a correction" {
  (note, collected, user_id, role): (Amount, Amount, Str, Role) =
    each((1, 0, "ngozi", :clerk), (0, 1, "musa", :driver))
  answered = with_response(each(Kind.all), contested())
  changed = credit_day(note: note, collected: collected)
  expect rule_against(answered, Day { ..answered, figures: changed.figures }, user_id, role)
    == "figures don't change under an answer or a ruling"
  expect rule_against(short_day(), changed, user_id, role, what: headings.counted)
    == "a line of history says when a figure has been corrected"
}

test "each person makes at most 50 corrections to a day" {
  (day, made) = (short_day(), each(49, 50, 60))
  var sample = depot_with(day)
  for _ in 0..made {
    put_day(edit sample, "monday", day, "ngozi", what: headings.corrected_load)
  }

  expect broken_rule(sample, "ngozi", :clerk, db => put_day(edit db, "monday", day, "ngozi"))
    == if made < 50 { "" } else { "each person makes at most 50 corrections to a day" }
  expect broken_rule(sample, "tunde", :clerk, db => put_day(edit db, "monday", day, "tunde")) == ""
  expect broken_rule(
    sample,
    "ngozi",
    :clerk,
    db => put_day(edit db, "monday", day, "ngozi", what: headings.recounted),
  ) == ""
}

// ## Clearing

test "only an impartial supervisor clears a day, and then it never changes" {
  rule = "only an impartial supervisor clears a day, and then it never changes"
  open = day_with(evening(32, 6, 325_000))
  cleared = cleared_with(open, 0, 0)
  expect rule_against(open, cleared, "bola", :supervisor) == ""
  expect rule_against(open, cleared, "tunde", :clerk) == rule
  expect rule_against(open, cleared, each("musa", "ngozi"), :supervisor) == rule
  expect rule_against(cleared, open, "bola", :admin) == rule
}

test "a day is only cleared with every carton accounted for once" {
  day = each(day_with(morning()), day_with(evening(33, 6, 900_000)))
  expect rule_against(day, cleared_with(day, 0, 0), "bola", :supervisor)
    == "a day is only cleared with every carton accounted for once"
}

fn may_charge(stock_response: Response?, stock: Naira, cash: Naira = 7_000) -> Bool {
  day = Day { ..short_day(), stock: stock_response, cash: accepted() }
  broken = rule_against(day, cleared_with(day, stock, cash), "bola", :supervisor)
  expect broken is "" | "a driver is charged what they accepted or what was ruled"
  broken.is_empty()
}

test "a driver is charged what they accepted or what was ruled" {
  expect may_charge(accepted(), 18_000) and may_charge(ruled(5_000), 5_000)
  expect not may_charge(accepted(), 18_001) and not may_charge(ruled(5_000), 18_000)
  expect not may_charge(accepted(), 18_000, cash: 7_001)
  for amount in [0, 18_000] {
    expect not may_charge(contested(), Naira.units(amount * 100))
      and not may_charge(none, Naira.units(amount * 100))
  }
}
