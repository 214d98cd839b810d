// These tests break each rule in `State.rules` on purpose. The mutations never do, so nothing else
// would notice if a rule were weakened or removed.

import ../share/figures { Cartons, Loaded, Returns, evening, morning, with_credit }
import ./day { Charges, accepted, contested, day_with, ruled, short_day }

const malt = Product { name: "Malt", category: :drinks, price: 9_000 }

fn depot() -> State {
  var sample = State {}
  sample.products.insert("malt", malt)
  sample.products.insert("soap", Product { name: "Soap", category: :soap, price: 14_500 })
  sample.vans.insert("ikeja", Van { name: "Ikeja", plate: "KJA-482XA" })
  sample.shops.insert("tobi", Shop { name: "Mama Tobi", limit: 100_000 })
  sample
}

// Every change here is made on Tuesday, so the sample days were loaded the day before.
const tuesday_morning: Moment = time.parse("2027-03-02T09:00:00Z") else panic("that's a time")

// Returns the name of the first rule that stops this edit, or "" if none does.
fn broken_rule(before: State, user_id: Str, role: Role, make_edit: fn(edit State)) -> Text {
  var after = copy before, tx = saved_state.fake_tx(user_id, tuesday_morning, role.rank())
  make_edit(edit after)
  saved_state.run_rules(before, after, edit tx)
  if tx.broken_rule is some(broken) { "{broken.text()}" } else { "" }
}

test "only a supervisor names someone else" {
  expect broken_rule(depot(), "musa", :driver, db => db.names.put("musa", "Musa")) == ""
  expect broken_rule(depot(), "bola", :supervisor, db => db.names.put("musa", "Musa")) == ""
  expect broken_rule(depot(), "ngozi", :clerk, db => db.names.put("musa", "Musa"))
    == "only a supervisor names someone else"
}

test "nobody is given a name that someone else has" {
  var sample = depot()
  for id in ["musa", "namesake"] { sample.names.put(id, "Musa") }
  sample.names.put("emeka", "Emeka")
  expect broken_rule(sample, "bola", :admin, db => db.names.put("namesake", "MUSA")) == ""
  expect broken_rule(sample, "bola", :admin, db => db.names.put("new", "Musa Bello")) == ""
  id = each("new", "emeka")
  name: UserName = each(" MUSA ", "Musa\u{200b}")
  expect broken_rule(sample, "bola", :admin, db => db.names.put(id, name))
    == "nobody is given a name that someone else has"
}

test "no product, van or shop is given a name that another has, though it may keep one" {
  rule = "no product, van or shop is given a name that another has"
  var sample = depot()
  product = Product { ..malt, name: "Malt\u{200b}" }
  van = Van { name: "Ike\u{ad}ja", plate: "LND-17AB" }
  shop = Shop { name: "Mama  Tobi", limit: 0 }
  expect broken_rule(sample, "bola", :admin, db => db.products.put("soap", product)) == rule
  expect broken_rule(sample, "bola", :admin, db => db.vans.put("yaba", van)) == rule
  expect broken_rule(sample, "bola", :admin, db => db.shops.put("twin", shop)) == rule

  sample.shops.put("twin", shop)
  (raised, respelled) = (Shop { ..shop, limit: 5 }, Shop { ..shop, name: "Mama   Tobi" })
  expect broken_rule(sample, "bola", :admin, db => db.shops.put("twin", raised)) == ""
  expect broken_rule(sample, "bola", :admin, db => db.shops.put("twin", respelled)) == rule
}

test "only an admin gives a role" {
  (giver, given) = (each(Role.all), each(Role.all))
  var tx = saved_state.fake_tx("ann", tuesday_morning, giver.rank())
  member = members.add_account(edit tx, "bo@example.com", members.no_password(), database)
  members.set_role(edit tx, member.id, given.rank(), members.allowed_by_app(), database)
  saved_state.run_rules(depot(), depot(), edit tx)
  expect tx.broken_rule.map(broken => "{broken.text()}")
    == if giver is :admin { none } else { some("only an admin gives a role") }
}

test "only a supervisor changes the price list, and nobody deletes from it" {
  rule = "only a supervisor changes the price list"
  cheaper = Product { ..malt, price: 1 }
  expect broken_rule(depot(), "bola", :supervisor, db => db.products.put("malt", cheaper)) == ""
  expect broken_rule(
    depot(),
    "ann",
    each(Role.driver, Role.clerk),
    db => db.products.put("malt", cheaper),
  ) == rule
  expect broken_rule(depot(), "bola", :supervisor, db => db.products.remove("malt")) == rule
}

test "only a supervisor changes the vans, and nobody deletes one" {
  rule = "only a supervisor changes the vans"
  van = Van { name: "Yaba", plate: "LND-17AB" }
  expect broken_rule(depot(), "bola", :supervisor, db => db.vans.put("yaba", van)) == ""
  expect broken_rule(depot(), "ngozi", :clerk, db => db.vans.put("yaba", van)) == rule
  expect broken_rule(depot(), "bola", :supervisor, db => db.vans.remove("ikeja")) == rule
}

// ## Days

fn put_day(
  edit db: State,
  id: Str,
  day: Day,
  user_id: Str,
  what: Str = headings.corrected_count,
  at: Moment = tuesday_morning,
) {
  db.days.put(id, Private(day.driver_id, day))
  event = Event { at, user_id, what, detail: "" }
  db.events.put((id, "{db.events.size()}"), Private(day.driver_id, event))
}

fn loaded_today() -> Day {
  Day { ..day_with(morning()), date: depot_date(tuesday_morning) }
}

fn depot_with(day: Day) -> State {
  var sample = depot()
  put_day(edit sample, "monday", day, "ngozi", what: headings.counted, at: tuesday_morning - 16h)
  sample
}

// Returns the rule that stops someone from turning `was` into `day`, or "" if none does.
fn rule_against(
  was: Day,
  day: Day,
  user_id: Str,
  role: Role,
  what: Str = headings.corrected_count,
) -> Text {
  broken_rule(
    depot_with(was),
    user_id,
    role,
    db => put_day(edit db, "monday", day, user_id, what: what),
  )
}

test "a van that has gone out keeps its plate" {
  sample = depot_with(each(day_with(morning()), cleared_with(short_day(), 0, 0)))
  respelled = Van { name: "Ojota", plate: "KJA 482 XA", is_in_service: false }
  replated = Van { name: "Ikeja", plate: "KJA-999ZZ" }
  expect broken_rule(depot(), "bola", :supervisor, db => db.vans.put("ikeja", replated)) == ""
  expect broken_rule(sample, "bola", :supervisor, db => db.vans.put("ikeja", respelled)) == ""
  expect broken_rule(sample, "bola", :admin, db => db.vans.put("ikeja", replated))
    == "a van that has gone out keeps its plate"
}

test "a day is never deleted or given to someone else" {
  (rule, day) = ("a day is never deleted or given to someone else", day_with(morning()))
  expect broken_rule(depot_with(day), "bola", :admin, db => db.days.remove("monday")) == rule
  expect broken_rule(
    depot_with(day),
    "bola",
    :admin,
    db => db.days.put("monday", Private("emeka", day)),
  ) == rule
  expect rule_against(day, Day { ..day, driver_id: "emeka" }, "ngozi", :clerk) == rule
  expect rule_against(day, Day { ..day, van_id: "yaba" }, "ngozi", :clerk) == rule
  expect rule_against(day, Day { ..day, clerk_ids: Set() }, "ngozi", :clerk) == rule
}

test "only a clerk records a load or a count, and never for their own day" {
  rule = "only a clerk records a load or a count, and never for their own day"
  was = Day { ..day_with(evening(30, 6, 1_000)), clerk_ids: Set.of(["ngozi", "musa", "bola"]) }
  var day = copy was
  if each(true, false) {
    day.figures = evening(30, 6, 2_000)
  } else {
    day.figures.load["soap"] = Loaded { name: "Soap", price: 14_500, cartons: 11 }
  }

  expect rule_against(was, day, "ngozi", :clerk) == ""
  expect rule_against(was, day, "musa", each(Role.driver, Role.clerk)) == rule
  expect rule_against(was, day, "bola", :supervisor) == rule
  expect rule_against(was, day, "unlisted", :clerk) == rule
}

test "a product is never dropped from a load, though it can be left with no cartons" {
  was = each(day_with(morning()), short_day())
  var day = copy was
  day.figures.load["soap"] = Loaded { name: "Soap", price: 14_500, cartons: 0 }
  expect rule_against(was, day, "ngozi", :clerk) == ""
  _ = day.figures.load.swap_remove("soap")
  expect rule_against(was, day, "ngozi", :clerk) == "a product is never dropped from a load"
}

test "only what was loaded is sold or counted" {
  rule = "only what was loaded is sold or counted"
  var sold = short_day(), counted = short_day()
  if edit sold.figures.sales is some(sales) { sales["water"] = 1 }
  if edit counted.figures.count is some(count) { count.returns["water"] = Returns { returned: 1 } }
  expect rule_against(short_day(), sold, "musa", :driver) == rule
  expect rule_against(short_day(), counted, "ngozi", :clerk) == rule
}

const price_rule =
  "a carton gets the list price, when it's loaded or by an impartial supervisor's correction"

fn with_malt_at(day: Day, price: Price, cartons: Cartons = 40) -> Day {
  var repriced = copy day
  repriced.figures.load["malt"] = Loaded { name: "Malt", price, cartons }
  repriced
}

test "cartons are loaded at the list price, and a clerk can't change it" {
  listed = loaded_today()
  day = with_malt_at(listed, 9_900)
  expect broken_rule(depot(), "ngozi", :clerk, db => put_day(edit db, "monday", day, "ngozi"))
    == price_rule
  expect rule_against(day, listed, "ngozi", :clerk) == price_rule
}

fn rule_against_repricing(
  was: Day,
  day: Day,
  user_id: Str = "bola",
  role: Role = :supervisor,
) -> Text {
  rule_against(with_malt_at(was, 90_000), day, user_id, role, what: headings.corrected_price)
}

test "only an impartial supervisor corrects a price, to the list's, and the history says so" {
  day = short_day()
  expect rule_against_repricing(day, day) == ""
  expect rule_against_repricing(day, day, user_id: each("musa", "ngozi")) == price_rule
  expect rule_against_repricing(day, day, user_id: "tunde", role: each(Role.driver, Role.clerk))
    == price_rule
  expect rule_against_repricing(day, with_malt_at(day, 9_000.01)) == price_rule
  expect rule_against_repricing(day, with_malt_at(day, 9_000, cartons: 41))
    .starts_with("only a clerk records")
  expect rule_against(with_malt_at(day, 90_000), day, "bola", :supervisor)
    == "a line of history says when a price has been corrected"
}

test "a price isn't corrected under an answer or on a cleared day, or along with either" {
  absent = Response { answer: :absent("He's ill.") }
  settled = each(
    with_response(:stock, absent),
    with_response(:cash, absent),
    cleared_with(short_day(), 0, 0),
  )
  expect rule_against_repricing(settled, settled) == price_rule
  expect rule_against_repricing(short_day(), settled) == price_rule
  expect rule_against_repricing(settled, Day { ..short_day(), needs_recount: true }) != ""
}

const sales_rule =
  "only a day's driver changes its sales, unless an impartial supervisor strikes out a collection"

test "only a day's driver enters its sales" {
  (was, day) = (day_with(evening(30, 6, 0)), day_with(evening(32, 6, 0)))
  expect rule_against(was, day, "musa", :driver) == ""
  expect rule_against(was, day, "other", each(Role.all)) == sales_rule
}

fn with_response(kind: Kind, response: Response) -> Day {
  var day = short_day()
  day.respond(kind, response)
  day
}

test "only a day's driver accepts or contests a shortage" {
  (rule, kind) = ("only a day's driver accepts or contests a shortage", each(Kind.all))
  (agreed, disputed) = (with_response(kind, accepted()), with_response(kind, contested()))
  expect rule_against(short_day(), agreed, "musa", :driver) == ""
  expect rule_against(short_day(), agreed, "other", each(Role.all)) == rule
  expect rule_against(disputed, agreed, "bola", :supervisor) == rule
  expect rule_against(disputed, short_day(), "ngozi", :clerk) == rule
}

test "only a supervisor notes a driver's absence, or sends a day back, and only a clerk recounts" {
  absent = Response { answer: :absent("He's ill.") }
  gone_on = Day { ..short_day(), stock: absent, cash: absent }
  expect rule_against(short_day(), gone_on, "bola", :supervisor) == ""
  filled_in = Day { ..gone_on, figures: evening(32, 6, 300_000) }
  for day in [copy filled_in, Day { ..filled_in, cash: none }] {
    expect rule_against(short_day(), day, "bola", :supervisor) == sales_rule
  }

  expect rule_against(short_day(), with_response(:cash, absent), "tunde", :clerk)
    == "only a day's driver accepts or contests a shortage"

  sent_back = Day { ..short_day(), needs_recount: true }
  expect rule_against(with_response(:cash, contested()), sent_back, "bola", :supervisor) == ""
  expect rule_against(sent_back, short_day(), "ngozi", :clerk) == ""
  expect rule_against(sent_back, short_day(), "musa", :driver).starts_with("only a clerk records")
}

const recount_rule =
  "only an impartial supervisor sends a day back, and no answer stands until it's counted"

test "only an impartial supervisor sends a day back, even if nothing has been answered" {
  sent_back = Day { ..short_day(), needs_recount: true }
  expect rule_against(short_day(), sent_back, "bola", :supervisor) == ""
  expect rule_against(short_day(), sent_back, each("musa", "ngozi"), each(Role.all)) == recount_rule
  expect rule_against(short_day(), sent_back, "tunde", :clerk) == recount_rule
}

test "no answer stands on a day that's waiting for its count" {
  kind = each(Kind.all)
  answered = with_response(kind, accepted())
  expect rule_against(answered, Day { ..answered, needs_recount: true }, "bola", :supervisor)
    == recount_rule
  for was in [day_with(morning()), Day { ..short_day(), needs_recount: true }] {
    var day = copy was
    day.respond(kind, accepted())
    expect rule_against(was, day, "musa", :driver) == recount_rule
  }
}

test "a day is dated when it's loaded, and its driver has until that date ends" {
  rule = "a day is dated when it's loaded, and its driver has until that date ends"
  (todays, backdated) = (loaded_today(), day_with(morning()))
  expect broken_rule(depot(), "ngozi", :clerk, db => put_day(edit db, "new", todays, "ngozi")) == ""
  expect broken_rule(depot(), "ngozi", :clerk, db => put_day(edit db, "new", backdated, "ngozi"))
    == rule

  day = with_response(each(Kind.all), Response { answer: :absent("He's ill.") })
  expect rule_against(short_day(), day, "bola", :supervisor) == ""
  expect rule_against(
    Day { ..short_day(), date: todays.date },
    Day { ..day, date: todays.date },
    "bola",
    :supervisor,
  ) == rule
}

test "a driver has four hours after the staff last counted or corrected their day" {
  rule = "a driver has four hours after the staff last counted or corrected their day"
  (what, ago, broken): (Str, Duration, Str) = each(
    (headings.recounted, 4h, ""),
    (headings.recounted, 4h - 1ms, rule),
    (headings.corrected_load, 0s, rule),
    (headings.corrected_price, 1h, rule),
    (headings.corrected_count, -1h, rule),  // The clock has been put back since.
    ("Corrected the sales", 0s, ""),
  )

  var sample = depot_with(short_day())
  put_day(edit sample, "monday", short_day(), "ngozi", what: what, at: tuesday_morning - ago)
  day = with_response(each(Kind.all), Response { answer: :absent("He's ill.") })
  expect broken_rule(
    sample,
    "bola",
    :supervisor,
    db => put_day(edit db, "monday", day, "bola", what: "Went on"),
  ) == broken
}

test "a line of history says when the staff have counted or corrected a day" {
  rule = "a line of history says when the staff have counted or corrected a day"
  var reloaded = short_day()
  reloaded.figures.load["soap"] = Loaded { name: "Soap", price: 14_500, cartons: 11 }
  was = each(day_with(evening(30, 6, 0)), Day { ..short_day(), needs_recount: true }, reloaded)
  expect rule_against(was, short_day(), "ngozi", :clerk) == ""
  expect rule_against(was, short_day(), "ngozi", :clerk, what: "Tidied up") == rule

  counted = Day { ..loaded_today(), figures: Figures { ..short_day().figures, sales: none } }
  expect broken_rule(
    depot(),
    "ngozi",
    :clerk,
    db => put_day(edit db, "new", counted, "ngozi", what: "Loaded the van"),
  ) == rule
}

test "a line of history says when a figure has been corrected" {
  (rule, day) = ("a line of history says when a figure has been corrected", short_day())
  (miscounted, missold) = (day_with(evening(30, 6, 0)), day_with(evening(31, 6, 300_000)))
  misloaded = with_malt_at(day, 9_000, cartons: 41)
  expect rule_against(
    each(copy miscounted, misloaded),
    day,
    "ngozi",
    :clerk,
    what: headings.recounted,
  ) == rule
  expect rule_against(missold, day, "musa", :driver, what: "Entered the sales") == rule

  (sent_back, unsold) =
    (Day { ..miscounted, needs_recount: true }, day_with(Figures { ..day.figures, sales: none }))
  expect rule_against(sent_back, day, "ngozi", :clerk, what: headings.recounted) == ""
  expect rule_against(unsold, day, "musa", :driver, what: "Entered the sales") == ""
}

test "each person makes at most 50 corrections to a day" {
  (day, made) = (short_day(), each(49, 50, 60))
  var sample = depot_with(day)
  for _ in 0..made {
    put_day(edit sample, "monday", day, "ngozi", what: headings.corrected_load)
  }

  expect broken_rule(sample, "ngozi", :clerk, db => put_day(edit db, "monday", day, "ngozi"))
    == if made < 50 { "" } else { "each person makes at most 50 corrections to a day" }
  expect broken_rule(sample, "tunde", :clerk, db => put_day(edit db, "monday", day, "tunde")) == ""
  expect broken_rule(
    sample,
    "ngozi",
    :clerk,
    db => put_day(edit db, "monday", day, "ngozi", what: headings.recounted),
  ) == ""
}

test "only an impartial supervisor rules, and for no more than is short" {
  (rule, kind) =
    ("only an impartial supervisor rules, and for no more than is short", each(Kind.all))
  (was, day) = (with_response(kind, contested()), with_response(kind, ruled(7_000)))
  expect rule_against(was, day, "bola", :supervisor) == ""
  expect rule_against(was, day, "tunde", :clerk) == rule
  expect rule_against(was, day, each("musa", "ngozi"), :supervisor) == rule
  expect rule_against(was, with_response(kind, ruled(18_001)), "bola", :supervisor) == rule
  expect rule_against(was, with_response(kind, ruled(-1)), "bola", :supervisor) == rule
}

test "figures don't change under an answer or a ruling" {
  was = with_response(each(Kind.all), accepted())
  expect rule_against(was, Day { ..was, figures: evening(30, 6, 0) }, "ngozi", :clerk)
    == "figures don't change under an answer or a ruling"
}

fn cleared_with(day: Day, stock: Naira, cash: Naira) -> Day {
  Day { ..day, charges: Charges { stock, cash } }
}

test "only an impartial supervisor clears a day, and then it never changes" {
  rule = "only an impartial supervisor clears a day, and then it never changes"
  open = day_with(evening(32, 6, 325_000))
  cleared = cleared_with(open, 0, 0)
  expect rule_against(open, cleared, "bola", :supervisor) == ""
  expect rule_against(open, cleared, "tunde", :clerk) == rule
  expect rule_against(open, cleared, each("musa", "ngozi"), :supervisor) == rule
  expect rule_against(cleared, open, "bola", :admin) == rule
}

test "a day is only cleared with every carton accounted for once" {
  day = each(day_with(morning()), day_with(evening(33, 6, 900_000)))
  expect rule_against(day, cleared_with(day, 0, 0), "bola", :supervisor)
    == "a day is only cleared with every carton accounted for once"
}

fn may_charge(stock_response: Response?, stock: Naira, cash: Naira = 7_000) -> Bool {
  day = Day { ..short_day(), stock: stock_response, cash: accepted() }
  broken = rule_against(day, cleared_with(day, stock, cash), "bola", :supervisor)
  expect broken is "" | "a driver is charged what they accepted or what was ruled"
  broken.is_empty()
}

test "a driver is charged what they accepted or what was ruled" {
  expect may_charge(accepted(), 18_000) and may_charge(ruled(5_000), 5_000)
  expect not may_charge(accepted(), 18_001) and not may_charge(ruled(5_000), 18_000)
  expect not may_charge(accepted(), 18_000, cash: 7_001)
  for amount in [0, 18_000] {
    expect not may_charge(contested(), Naira.units(amount * 100))
      and not may_charge(none, Naira.units(amount * 100))
  }
}

test "a van or a driver can't load again until their last day is cleared" {
  (open, cleared) =
    (day_with(morning()), Day { ..day_with(morning()), charges: Charges { stock: 0, cash: 0 } })
  (van_id, driver_id) = each(("ikeja", "emeka"), ("yaba", "musa"))
  next = Day { ..loaded_today(), van_id, driver_id }
  expect broken_rule(
    depot_with(cleared),
    "ngozi",
    :clerk,
    db => put_day(edit db, "next", next, "ngozi"),
  ) == ""
  expect broken_rule(
    depot_with(open),
    "ngozi",
    :clerk,
    db => put_day(edit db, "next", next, "ngozi"),
  ) == "a van or a driver can't load again until their last day is cleared"
}

test "a day's history is complete, and is never rewritten" {
  (rule, day) = ("a day's history is complete, and is never rewritten", loaded_today())
  expect broken_rule(depot(), "ngozi", :clerk, db => db.days.put("monday", Private("musa", day)))
    == rule
  expect broken_rule(depot(), "ngozi", :clerk, db => put_day(edit db, "monday", day, "tunde"))
    == rule
  expect broken_rule(depot_with(day), "bola", :admin, db => db.events.remove(("monday", "0")))
    == rule
}

fn add_line(edit db: State, day_id: Str, owner: Str, at: Moment = tuesday_morning) {
  event = Event { at, user_id: "bola", what: "Noted it", detail: "" }
  db.events.put((day_id, "note"), Private(owner, event))
}

const owner_rule = "a day, its history and a repayment belong to their own driver"

test "a line of history belongs to its day's driver, and isn't backdated" {
  sample = depot_with(short_day())
  expect broken_rule(sample, "bola", :admin, db => add_line(edit db, "monday", "musa")) == ""
  (day_id, owner) = each(("monday", "emeka"), ("no such day", "musa"))
  expect broken_rule(sample, "bola", :admin, db => add_line(edit db, day_id, owner)) == owner_rule
  expect broken_rule(
    sample,
    "bola",
    :admin,
    db => add_line(edit db, "monday", "musa", at: tuesday_morning - 1s),
  ) == "a day's history is complete, and is never rewritten"
}

test "nothing is added to a cleared day's history" {
  sample = depot_with(cleared_with(short_day(), 18_000, 7_000))
  expect broken_rule(sample, "bola", :admin, db => add_line(edit db, "monday", "musa"))
    == "nothing is added to a cleared day's history"
}

// ## Repayments

fn repayment_of(amount: Amount) -> Repayment {
  Repayment { at: tuesday_morning, amount, means: :cash, recorded_by: "bola" }
}

fn put_repayment(edit db: State, id: Str, amount: Amount, cancellation: Text? = none) {
  db.repayments.put(("musa", id), Private("musa", Repayment {
    ..repayment_of(amount),
    cancellation,
  }))
}

// Musa has been charged ₦25,000, and has repaid ₦5,000.
fn depot_with_debt() -> State {
  var sample = depot_with(cleared_with(short_day(), 18_000, 7_000))
  put_repayment(edit sample, "first", 5_000)
  sample
}

test "only a supervisor records or cancels a repayment, and never their own" {
  (rule, sample) =
    ("only a supervisor records or cancels a repayment, and never their own", depot_with_debt())
  expect broken_rule(
    sample,
    "bola",
    :supervisor,
    db => put_repayment(edit db, "first", 5_000, cancellation: "Oops"),
  ) == ""
  expect broken_rule(sample, "ngozi", :clerk, db => put_repayment(edit db, "next", 1)) == rule
  expect broken_rule(sample, "musa", :supervisor, db => put_repayment(edit db, "next", 1)) == rule
  expect broken_rule(sample, "bola", :supervisor, db => put_repayment(edit db, "first", 1)) == rule
  expect broken_rule(sample, "bola", :supervisor, db => db.repayments.remove(("musa", "first")))
    == rule
}

test "a repayment belongs to the driver who made it" {
  (sample, paid) = (depot_with_debt(), repayment_of(5_000))
  (id, row) = each(("next", copy paid), ("first", Repayment { ..paid, cancellation: "Oops" }))
  expect broken_rule(
    sample,
    "bola",
    :supervisor,
    db => db.repayments.put(("musa", id), Private("emeka", row)),
  ) == owner_rule
}

test "a repayment says who recorded it, and when" {
  (rule, sample) = ("a repayment says who recorded it, and when", depot_with_debt())
  expect broken_rule(sample, "ada", :supervisor, db => put_repayment(edit db, "next", 1)) == rule
  backdated = Private("musa", Repayment { ..repayment_of(1), at: tuesday_morning - 1s })
  expect broken_rule(
    sample,
    "bola",
    :supervisor,
    db => db.repayments.put(("musa", "next"), backdated),
  ) == rule

  // It keeps that name if someone else cancels it.
  expect broken_rule(
    sample,
    "ada",
    :supervisor,
    db => put_repayment(edit db, "first", 5_000, cancellation: "Oops"),
  ) == ""
}

test "nobody repays more than they were charged" {
  sample = depot_with_debt()
  expect broken_rule(sample, "bola", :supervisor, db => put_repayment(edit db, "next", 20_000))
    == ""
  expect broken_rule(sample, "bola", :supervisor, db => put_repayment(edit db, "next", 20_001))
    == "nobody repays more than they were charged"
}

// The rules stop a new repayment that's too large, so this one is in the rows already. The
// invariant looks at it once it's given to its proper owner.
test "no debt is below zero" {
  (amount, rule): (Amount, Str) = each((20_000, ""), (20_001, "no debt is below zero"))
  var sample = depot_with_debt()
  put_repayment(edit sample, "large", amount)
  sample.repayments.put(("musa", "slip"), Private("emeka", repayment_of(1)))
  expect broken_rule(
    sample,
    "bola",
    :supervisor,
    db => put_repayment(edit db, "slip", 1, cancellation: "Oops"),
  ) == rule
}

test "a debt counts only that driver's charges, and the repayments that stand" {
  var sample = depot_with_debt()
  emekas = Day { ..cleared_with(short_day(), 18_000, 7_000), driver_id: "emeka" }
  put_day(edit sample, "emeka's", emekas, "ngozi")
  put_day(edit sample, "only cash", cleared_with(short_day(), 0, 0.01), "ngozi")
  put_day(edit sample, "open", short_day(), "ngozi")
  put_repayment(edit sample, "slip", 3_000, cancellation: "Oops")
  expect debt_of(sample, "musa") == 20_000.01 and debt_of(sample, "emeka") == 25_000
}

// ## Shops

test "only a supervisor changes the shops, and nobody deletes one" {
  (rule, raised) =
    ("only a supervisor changes the shops", Shop { name: "Mama Tobi", limit: 200_000 })
  expect broken_rule(depot(), "bola", :supervisor, db => db.shops.put("tobi", raised)) == ""
  role = each(Role.driver, Role.clerk)
  expect broken_rule(depot(), "ann", role, db => db.shops.put("tobi", raised)) == rule
  expect broken_rule(depot(), "bola", :supervisor, db => db.shops.remove("tobi")) == rule
}

fn credit_day(note: Amount = 0, collected: Amount = 0) -> Day {
  day_with(with_credit(short_day().figures, note: note, collected: collected))
}

test "only a clerk records a note, and only a day's driver enters a collection" {
  expect rule_against(short_day(), credit_day(note: 1), each("musa", "bola"), each(Role.all))
    == "only a clerk records a load or a count, and never for their own day"
  expect rule_against(short_day(), credit_day(collected: 1), "ngozi", each(Role.all)) == sales_rule

  var loaded = loaded_today()
  loaded.figures.collections["tobi"] = 1
  expect broken_rule(depot(), "ngozi", :clerk, db => put_day(edit db, "new", loaded, "ngozi"))
    == sales_rule
}

test "neither a note nor a collection changes under an answer, or without a correction" {
  (note, collected, user_id, role): (Amount, Amount, Str, Role) =
    each((1, 0, "ngozi", :clerk), (0, 1, "musa", :driver))
  answered = with_response(each(Kind.all), contested())
  changed = credit_day(note: note, collected: collected)
  expect rule_against(answered, Day { ..answered, figures: changed.figures }, user_id, role)
    == "figures don't change under an answer or a ruling"
  expect rule_against(short_day(), changed, user_id, role, what: headings.counted)
    == "a line of history says when a figure has been corrected"
}

test "a day's notes are worth no more than the cartons that didn't come back" {
  rule = "a day's notes are worth no more than the cartons that didn't come back"
  full = credit_day(note: 375_000)
  expect rule_against(full, with_malt_at(full, 9_000, cartons: 41), "ngozi", :clerk) == ""
  expect rule_against(full, with_malt_at(full, 9_000, cartons: 39), "ngozi", :clerk) == rule
  expect rule_against(full, credit_day(note: 375_000.01), "ngozi", :clerk) == rule
}

fn payment_of(amount: Amount) -> Payment {
  Payment { shop_id: "tobi", at: tuesday_morning, amount, means: :cash, recorded_by: "bola" }
}

fn put_payment(edit db: State, id: Str, paid: Payment, owed: Naira) {
  db.payments.put(id, paid)
  db.ledgers.put("tobi", Ledger { ..db.ledger("tobi"), owed })
}

// Mama Tobi has signed a note for ₦90,000, and has paid ₦10,000.
fn depot_with_credit() -> State {
  var sample = depot()
  put_day(edit sample, "sunday", cleared_with(credit_day(note: 90_000), 0, 0), "bola")
  put_payment(edit sample, "first", payment_of(10_000), 80_000)
  sample
}

fn rule_against_payment(id: Str, paid: Payment, owed: Naira, role: Role = :supervisor) -> Text {
  broken_rule(depot_with_credit(), "bola", role, db => put_payment(edit db, id, paid, owed))
}

test "only a supervisor records a shop's payment, under their own name, and then it's only canceled" {
  rule =
    "only a supervisor records a shop's payment, under their own name, and then it's only canceled"
  (paid, canceled) = (payment_of(1), Payment { ..payment_of(10_000), cancellation: "Oops" })
  for role in Role.all {
    broken = if role is :supervisor | :admin { "" } else { rule }
    expect rule_against_payment("next", paid, 79_999, role: role) == broken
    expect rule_against_payment("first", canceled, 90_000, role: role) == broken
  }

  expect rule_against_payment("next", Payment { ..paid, recorded_by: "ada" }, 79_999) == rule
  expect rule_against_payment("next", Payment { ..paid, at: tuesday_morning - 1s }, 79_999) == rule
  expect rule_against_payment("first", paid, 89_999) == rule
  expect broken_rule(depot_with_credit(), "bola", :admin, db => db.payments.remove("first")) == rule
}

const ledger_rule = "a shop's ledger follows its days and its payments"

// Mama Tobi owes ₦80,000, and her limit is ₦100,000. This saves a change to the open day, with the
// ledger that's given.
fn rule_against_posting(
  day: Day,
  totals: Ledger,
  was: Day = short_day(),
  were: Ledger = Ledger { owed: 80_000 },
) -> Text {
  var sample = depot_with_credit()
  put_day(edit sample, "monday", was, "ngozi")
  sample.ledgers.put("tobi", were)
  (user_id, role): (Str, Role) = if day.is_cleared() {
    ("bola", :supervisor)
  } else if day.figures.count == was.figures.count {
    ("musa", :driver)
  } else {
    ("ngozi", :clerk)
  }

  broken_rule(sample, user_id, role, db => {
    put_day(edit db, "monday", day, user_id)
    db.ledgers.put("tobi", totals)
  })
}

test "a shop's ledger follows its notes and collections, as they're given, taken back or cleared" {
  (unchanged, noted) = (Ledger { owed: 80_000 }, Ledger { owed: 80_000, open_credit: 5 })
  expect rule_against_posting(credit_day(note: 5), noted) == ""
  expect rule_against_posting(credit_day(note: 5), unchanged) == ledger_rule
  expect rule_against_posting(credit_day(note: 5), Ledger { owed: 80_005 }) == ledger_rule
  expect rule_against_posting(credit_day(collected: 5), unchanged) == ledger_rule
  expect rule_against_posting(short_day(), noted) == ledger_rule
  expect rule_against_posting(short_day(), noted, was: credit_day(note: 5), were: noted)
    == ledger_rule

  open = day_with(with_credit(evening(32, 6, 325_000), note: 7, collected: 2))
  (cleared, were) = (cleared_with(open, 0, 0), Ledger { ..noted, open_collections: 2 })
  expect rule_against_posting(cleared, Ledger { owed: 80_005 }, was: open, were: were) == ""
  expect rule_against_posting(cleared, each(were, Ledger { owed: 80_007 }), was: open, were: were)
    == ledger_rule
}

test "a shop's ledger follows its payments" {
  expect rule_against_payment("next", payment_of(1), each(Naira(80_000), 79_998)) == ledger_rule
  canceled = Payment { ..payment_of(10_000), cancellation: "Oops" }
  expect rule_against_payment("first", canceled, 80_000) == ledger_rule
}

test "no count or sales raise a shop's credit in use above its limit" {
  rule = "no count or sales raise a shop's credit in use above its limit"
  (at_limit, over) =
    (Ledger { owed: 80_000, open_credit: 20_000 }, Ledger { owed: 80_000, open_credit: 20_001 })
  expect rule_against_posting(credit_day(note: 20_000), at_limit) == ""
  expect rule_against_posting(credit_day(note: 20_001), over) == rule

  offset = credit_day(note: 20_001, collected: 1)
  were = Ledger { ..at_limit, open_collections: 1 }
  expect rule_against_posting(credit_day(note: 20_001), over, was: offset, were: were) == rule

  far_over = Ledger { owed: 80_000, open_credit: 30_000 }
  expect rule_against_posting(
    credit_day(note: 20_001),
    over,
    was: credit_day(note: 30_000),
    were: far_over,
  ) == ""
}

test "a shop owes at least what's being collected from it, and never less than nothing" {
  (amount, rule): (Amount, Str) = each(
    (80_000, ""),
    (80_000.01, "a shop owes at least what's being collected from it, and never less than nothing"),
  )
  expect rule_against_payment("next", payment_of(amount), 80_000 - amount) == rule
  totals = Ledger { owed: 80_000, open_collections: amount }
  expect rule_against_posting(credit_day(collected: amount), totals) == rule
}

// Musa has collected ₦5 from Mama Tobi, and ₦7 from another shop.
fn with_two_collections(day: Day) -> Day {
  var collected = copy day
  (collected.figures.collections["tobi"], collected.figures.collections["kiosk"]) = (5, 7)
  collected
}

fn without_tobi(day: Day) -> Day {
  var struck = copy day
  _ = struck.figures.collections.swap_remove("tobi")
  struck
}

fn rule_against_striking(
  was: Day,
  day: Day,
  user_id: Str = "bola",
  role: Role = :supervisor,
  what: Str = headings.struck_out,
) -> Text {
  var sample = depot_with(was)
  sample.ledgers.put("tobi", Ledger { owed: 5, open_collections: 5 })
  broken_rule(sample, user_id, role, db => {
    put_day(edit db, "monday", day, user_id, what: what)
    db.ledgers.put("tobi", Ledger { owed: 5 })
  })
}

test "only an impartial supervisor strikes out a collection, and the history says so" {
  was = with_two_collections(short_day())
  day = without_tobi(was)
  expect rule_against_striking(was, day) == ""
  expect rule_against_striking(was, day, user_id: "ngozi") == sales_rule
  expect rule_against_striking(was, day, user_id: "tunde", role: each(Role.driver, Role.clerk))
    == sales_rule
  expect rule_against_striking(was, day, what: headings.corrected_price)
    == "a line of history says when a collection has been struck out"
}

test "striking out takes one whole collection, and changes nothing else in the sales" {
  was = with_two_collections(short_day())
  var cut = copy was
  var both = without_tobi(was)
  var moved = without_tobi(was)
  var resold = without_tobi(was)
  cut.figures.collections["tobi"] = 4
  both.figures.collections.clear()
  moved.figures.collections["kiosk"] = 12
  resold.figures.sales = evening(31, 6, 0).sales
  expect rule_against_striking(was, each(cut, both, moved, resold)) == sales_rule
}

test "a collection isn't struck out under an answer or on a cleared day, or along with either" {
  absent = Response { answer: :absent("He's ill.") }
  settled = with_two_collections(
    each(
      with_response(:stock, absent),
      with_response(:cash, absent),
      cleared_with(short_day(), 0, 0),
    )
  )

  open = with_two_collections(short_day())
  expect rule_against_striking(settled, without_tobi(settled)) == sales_rule
  expect rule_against_striking(open, without_tobi(settled)) == sales_rule
  expect rule_against_striking(settled, Day { ..without_tobi(open), needs_recount: true }) != ""
}
