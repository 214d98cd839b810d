// How a day may change. Each `guard_` function has one subject's rules, and is followed by the
// tests that they make of each day that's saved. `was` is the day before the change, or none if
// it's new.
//
// They don't use the mutations' own tests of who may act and when, so that one slip can't get past
// both. They do share `Day.reckoned` and the arithmetic in figures.stet, which have claims of their
// own, and headings.stet, which history_rules.stet holds to what really changed.
part of state

// ## Which day it is

fn guard_days(before: State, after: State, edit tx: saved_state.Tx) {
  kept_days = tx.keeps_rule(
    "a day is never deleted or given to someone else",
    after.days.all_changes(
      before.days,
      (_, _, day) => day is some(row) and row.owner == opened(row).driver_id,
    ) and every_day(before, after, keeps_identity),
  )
  proved require kept_days

  kept_dates = tx.keeps_rule(
    "a day is dated when it's loaded, and its driver has until that date ends",
    every_day(before, after, (was, day) => keeps_time(was, day, depot_date(tx.now))),
  )
  proved require kept_dates

  kept_one_day = tx.keeps_rule(
    "a van or a driver can't load again until their last day is cleared",
    every_day(before, after, (was, day) => was is not none or is_only_open_day(after, day)),
  )
  proved require kept_one_day
}

// A day stays with its van, its driver and its date, and doesn't forget who has counted it.
fn keeps_identity(was: Day?, day: Day) -> Bool {
  earlier = was else return true
  day.van_id == earlier.van_id
    and day.driver_id == earlier.driver_id
    and day.date == earlier.date
    and earlier.clerk_ids.all(id => day.clerk_ids.has(id))
}

fn keeps_time(was: Day?, day: Day, today: time.Date) -> Bool {
  if was is none { return day.date == today }
  not marks_absent(was, day) or today > day.date
}

fn is_only_open_day(state: State, day: Day) -> Bool {
  not day.is_cleared()
    and state.days.count_by(it => it.open_van, day.van_id) <= 1
    and state.days.count_by(it => it.open_driver, day.driver_id) <= 1
}

// ## The load and the count

fn guard_loads_and_counts(before: State, after: State, edit tx: saved_state.Tx) {
  kept_counts = tx.keeps_rule(
    "only a clerk records a load or a count, and never for their own day",
    every_day(before, after, (was, day) => only_clerk_counts(was, day, tx)),
  )
  proved require kept_counts

  kept_lines =
    tx.keeps_rule("a product is never dropped from a load", every_day(before, after, keeps_lines))
  proved require kept_lines

  kept_products = tx.keeps_rule(
    "only what was loaded is sold or counted",
    every_day(before, after, adds_no_strays),
  )
  proved require kept_products

  kept_load_prices = tx.keeps_rule(
    "a carton gets the list price, when it's loaded or by an impartial supervisor's correction",
    every_day(before, after, (was, day) => keeps_prices(before, was, day, tx)),
  )
  proved require kept_load_prices

  kept_notes = tx.keeps_rule(
    "a day's notes are worth no more than the cartons that didn't come back",
    every_day(before, after, (_, day) => day.figures.covers_notes()),
  )
  proved require kept_notes
}

fn only_clerk_counts(was: Day?, day: Day, tx: saved_state.Tx) -> Bool {
  is_untouched = was is some(earlier)
    and has_same_cartons_and_count(earlier.figures, day.figures)
    and (day.needs_recount or not earlier.needs_recount)

  is_untouched or (is_clerk_for(day, tx) and day.clerk_ids.has(tx.user_id))
}

// A line that was a mistake is corrected to no cartons.
fn keeps_lines(was: Day?, day: Day) -> Bool {
  earlier = was else return true
  earlier.figures.load.all((id, _) => day.figures.load.has(id))
}

fn adds_no_strays(was: Day?, day: Day) -> Bool {
  claim if was is some(earlier)
      and identical(earlier.figures.sales, day.figures.sales)
      and identical(earlier.figures.count, day.figures.count)
      and keeps_lines(was, day) {
    result
  }

  day.figures.fits_load() or (was is some(earlier) and not earlier.figures.fits_load())
}

fn keeps_prices(state: State, was: Day?, day: Day, tx: saved_state.Tx) -> Bool {
  claim if was is some(earlier) and identical(earlier.figures.load, day.figures.load) { result }

  may_correct = is_free_to_correct(day, tx)
  day.figures.load.all((product_id, line) => {
    is_list_price = state.products.get(product_id)?.price == line.price
    earlier = was?.figures.load.get(product_id) else return is_list_price
    line.price == earlier.price or (may_correct and is_list_price)
  })
}

// ## The sales, and striking out a collection

fn guard_sales(before: State, after: State, edit tx: saved_state.Tx) {
  kept_sales = tx.keeps_rule(
    "only a day's driver changes its sales, unless an impartial supervisor strikes out a collection",
    every_day(before, after, (was, day) => only_driver_sells(was, day, tx)),
  )
  proved require kept_sales
}

// The saved sales are the driver's own word, even when a day goes on without them. A supervisor can
// take a collection away, but can't put a figure of their own in its place.
fn only_driver_sells(was: Day?, day: Day, tx: saved_state.Tx) -> Bool {
  if tx.user_id == day.driver_id { return true }
  earlier = was else return day.figures.sales is none and day.figures.collections.is_empty()
  has_same_sales(day.figures, earlier.figures)
    or (is_free_to_correct(day, tx) and lacks_one_collection(earlier.figures, day.figures))
}

// One shop's collection has gone, and the rest of the sales are as they were.
pub fn lacks_one_collection(was: Figures, now: Figures) -> Bool {
  now.sales == was.sales
    and now.collections.size + 1 == was.collections.size
    and now.collections.all((id, amount) => was.collections.get(id) == amount)
}

// ## Answers and rulings

fn guard_answers(before: State, after: State, edit tx: saved_state.Tx) {
  kept_answers = tx.keeps_rule(
    "only a day's driver accepts or contests a shortage",
    every_day(before, after, (was, day) => {
      only_driver_answers(was?.stock, day.stock, day, tx)
        and only_driver_answers(was?.cash, day.cash, day, tx)
    }),
  )
  proved require kept_answers

  kept_recounts = tx.keeps_rule(
    "only an impartial supervisor sends a day back, and no answer stands until it's counted",
    every_day(before, after, (was, day) => sends_back_fairly(was, day, tx)),
  )
  proved require kept_recounts

  kept_wait = tx.keeps_rule(
    "a driver has four hours after the staff last counted or corrected their day",
    after.days.all_changes(before.days, (id, was, day) => {
      not marks_absent(was.map(row => opened(row)), day.map(row => opened(row)))
        or has_waited(before, id, tx.now)
    }),
  )
  proved require kept_wait

  kept_rulings = tx.keeps_rule(
    "only an impartial supervisor rules, and for no more than is short",
    every_day(before, after, (was, day) => {
      rules_fairly(was?.stock, day.stock, day, :stock, tx)
        and rules_fairly(was?.cash, day.cash, day, :cash, tx)
    }),
  )
  proved require kept_rulings
}

// An answer can't be swapped for another, so a contest can't be turned into an acceptance.
fn only_driver_answers(was: Response?, now: Response?, day: Day, tx: saved_state.Tx) -> Bool {
  match (was?.answer, now?.answer) {
    (none, some(:absent(_))) => is_judge_of(day, tx)
    (none, some(_)) => tx.user_id == day.driver_id
    (some(_), none) => is_judge_of(day, tx) and day.needs_recount
    (old_answer, new_answer) => old_answer == new_answer
  }
}

// An answer locks the figures, so one that came before the count would keep the clerk out.
fn sends_back_fairly(was: Day?, day: Day, tx: saved_state.Tx) -> Bool {
  is_sent_back = day.needs_recount and was?.needs_recount != true
  has_answer = day.stock is not none or day.cash is not none
  is_answered = is_new_answer(was?.stock, day.stock) or is_new_answer(was?.cash, day.cash)
  (not is_sent_back or (is_judge_of(day, tx) and not has_answer))
    and (not is_answered or (day.figures.count is not none and not day.needs_recount))
}

fn is_new_answer(was: Response?, now: Response?) -> Bool { was is none and now is not none }

fn marks_absent(was: Day?, day: Day?) -> Bool {
  (was?.stock is none and day?.stock?.answer is some(:absent(_)))
    or (was?.cash is none and day?.cash?.answer is some(:absent(_)))
}

fn has_waited(state: State, day_id: Str, now: Moment) -> Bool {
  state.events.all().under(day_id).values().all(row => {
    not headings.is_staff_work(opened(row).what) or opened(row).at + 4h <= now
  })
}

fn rules_fairly(was: Response?, now: Response?, day: Day, kind: Kind, tx: saved_state.Tx) -> Bool {
  if now?.ruling == was?.ruling { return true }
  if not is_judge_of(day, tx) { return false }
  ruling = now?.ruling else return true
  day.reckoned().reconcile() is some(sheet) and 0 <= ruling.charge <= sheet.shortage(kind)
}

// ## When corrections stop

fn guard_corrections(before: State, after: State, edit tx: saved_state.Tx) {
  kept_figures = tx.keeps_rule(
    "figures don't change under an answer or a ruling",
    every_day(before, after, keeps_answered_figures),
  )
  proved require kept_figures

  // Earlier releases had no limit, so this only looks at someone who is correcting a day now.
  kept_limit = tx.keeps_rule(
    "each person makes at most 50 corrections to a day",
    after.events.all_changes(before.events, ((day_id, _), _, event) => {
      line = opened(event else return true)
      not headings.is_correction(line.what) or after.corrections_by(line.user_id, day_id) <= 50
    }),
  )
  proved require kept_limit
}

fn keeps_answered_figures(was: Day?, day: Day) -> Bool {
  earlier = was else return true
  (earlier.stock is none and earlier.cash is none)
    or (has_same_load_and_count(day.figures, earlier.figures)
      and has_same_sales(day.figures, earlier.figures))
}

// ## Clearing

fn guard_clearing(before: State, after: State, edit tx: saved_state.Tx) {
  kept_clearance = tx.keeps_rule(
    "only an impartial supervisor clears a day, and then it never changes",
    every_day(
      before,
      after,
      (was, day) => was?.charges is none and (day.charges is none or is_judge_of(day, tx)),
    ),
  )
  proved require kept_clearance

  kept_cartons = tx.keeps_rule(
    "a day is only cleared with every carton accounted for once",
    every_day(before, after, (_, day) => day.charges is none or accounts_for_every_carton(day)),
  )
  proved require kept_cartons

  kept_charges = tx.keeps_rule(
    "a driver is charged what they accepted or what was ruled",
    every_day(before, after, (_, day) => charges_fairly(day)),
  )
  proved require kept_charges
}

// What isn't sold, returned or damaged is short, so it's enough that those fit within the load.
fn accounts_for_every_carton(day: Day) -> Bool {
  day.figures.count is not none
    and not day.needs_recount
    and day.reckoned().tallies().all(it => it.sold + it.returned + it.damaged <= it.loaded)
}

fn charges_fairly(day: Day) -> Bool {
  charges = day.charges else return true
  sheet = day.reckoned().reconcile() else return false
  is_fair_charge(charges.stock, sheet.shortage(:stock), day.stock)
    and is_fair_charge(charges.cash, sheet.shortage(:cash), day.cash)
}

fn is_fair_charge(charge: Naira, short: Naira, response: Response?) -> Bool {
  if short == 0 { return charge == 0 }
  match response?.answer {
    none => false
    some(:accepted) => charge == short
    some(_) => response?.ruling is some(ruling) and charge == ruling.charge
  }
}

// ## Who made the change

fn is_clerk_for(day: Day, tx: saved_state.Tx) -> Bool {
  tx.role == Role.clerk.rank() and tx.user_id != day.driver_id
}

fn is_judge_of(day: Day, tx: saved_state.Tx) -> Bool {
  is_supervisor(tx) and tx.user_id != day.driver_id and not day.clerk_ids.has(tx.user_id)
}

fn is_free_to_correct(day: Day, tx: saved_state.Tx) -> Bool {
  is_judge_of(day, tx) and day.stock is none and day.cash is none and day.charges is none
}

// ## Which figures it left alone

// Comparing maps is slow to prove. Here and below, a claim settles the case of figures that a
// mutation has left alone, so that the proof for each mutation needn't.
fn has_same_load_and_count(a: Figures, b: Figures) -> Bool {
  claim if identical(a.load, b.load) and identical(a.count, b.count) { result }

  // A new figure won't compile until a rule covers it.
  Figures { load, count, sales: _, collections: _ } = a
  load == b.load and count == b.count
}

// A clerk records all of a load but its prices.
fn has_same_cartons_and_count(a: Figures, b: Figures) -> Bool {
  claim if identical(a.load, b.load) and identical(a.count, b.count) { result }

  a.count == b.count
    and a.load.all((id, _) => b.load.has(id))
    and b.load.all(
      (id, line) => a.load.get(id) is some(it)
        and it.name == line.name
        and it.cartons == line.cartons
    )
}

pub fn has_same_prices(was: Figures, now: Figures) -> Bool {
  claim if identical(was.load, now.load) { result }

  now.load.all((id, line) => was.load.get(id) is not some(it) or it.price == line.price)
}

// The collections are part of the sales, as the notes are of the count.
fn has_same_sales(a: Figures, b: Figures) -> Bool {
  claim if identical(a.sales, b.sales) and identical(a.collections, b.collections) { result }

  a.sales == b.sales and a.collections == b.collections
}
