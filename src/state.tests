// Each file of rules has tests that break every one of them on purpose. The mutations never do, so
// nothing else would notice if a rule were weakened or removed. This has what those tests share.

import ../share/figures { Cartons, Loaded, morning, with_credit }
import ./day { Charges, day_with, short_day }

const malt = Product { name: "Malt", category: :drinks, price: 9_000 }

fn depot() -> State {
  var sample = State {}
  sample.products.insert("malt", malt)
  sample.products.insert("soap", Product { name: "Soap", category: :soap, price: 14_500 })
  sample.vans.insert("ikeja", Van { name: "Ikeja", plate: "KJA-482XA" })
  sample.shops.insert("tobi", Shop { name: "Mama Tobi", limit: 100_000 })
  sample
}

// Every change here is made on Tuesday, so the sample days were loaded the day before.
const tuesday_morning: Moment = time.parse("2027-03-02T09:00:00Z") else panic("that's a time")

// Returns the name of the first rule that stops this edit, or "" if none does.
fn broken_rule(before: State, user_id: Str, role: Role, make_edit: fn(edit State)) -> Text {
  var after = copy before, tx = saved_state.fake_tx(user_id, tuesday_morning, role.rank())
  make_edit(edit after)
  saved_state.run_rules(before, after, edit tx)
  if tx.broken_rule is some(broken) { "{broken.text()}" } else { "" }
}

const owner_rule = "a day, its history and a repayment belong to their own driver"

// ## Days

fn loaded_today() -> Day {
  Day { ..day_with(morning()), date: depot_date(tuesday_morning) }
}

fn with_malt_at(day: Day, price: Price, cartons: Cartons = 40) -> Day {
  var repriced = copy day
  repriced.figures.load["malt"] = Loaded { name: "Malt", price, cartons }
  repriced
}

fn with_response(kind: Kind, response: Response) -> Day {
  var day = short_day()
  day.respond(kind, response)
  day
}

fn credit_day(note: Amount = 0, collected: Amount = 0) -> Day {
  day_with(with_credit(short_day().figures, note: note, collected: collected))
}

fn cleared_with(day: Day, stock: Naira, cash: Naira) -> Day {
  Day { ..day, charges: Charges { stock, cash } }
}

fn put_day(
  edit db: State,
  id: Str,
  day: Day,
  user_id: Str,
  what: Str = headings.corrected_count,
  at: Moment = tuesday_morning,
) {
  db.days.put(id, Private(day.driver_id, day))
  event = Event { at, user_id, what, detail: "" }
  db.events.put((id, "{db.events.size()}"), Private(day.driver_id, event))
}

fn depot_with(day: Day) -> State {
  var sample = depot()
  put_day(edit sample, "monday", day, "ngozi", what: headings.counted, at: tuesday_morning - 16h)
  sample
}

// Returns the rule that stops someone from turning `was` into `day`, or "" if none does.
fn rule_against(
  was: Day,
  day: Day,
  user_id: Str,
  role: Role,
  what: Str = headings.corrected_count,
) -> Text {
  broken_rule(
    depot_with(was),
    user_id,
    role,
    db => put_day(edit db, "monday", day, user_id, what: what),
  )
}
