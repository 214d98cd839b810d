// What the steps of a day have in common.
import calls
import time
import server/backend { Tx }
import server/private_rows { Private }
import ../share/figures { Figures, total_of }
import ../share/money { naira }
import ./access
import ./account
import ./credit
import ./day { Day }
import ./headings
import ./state { Event, State }
import ./vans

// `what` and `detail` go in the day's history. Returns the day's id.
pub fn add(edit db: State, edit tx: Tx, day: Day, what: Str, detail: Str) -> Text {
  id = tx.new_id()
  db.days.insert(id, Private(day.driver_id, day))
  record(edit db, edit tx, id, day.driver_id, what, detail)
  id
}

// Each one stays in the day's history for good.
const max_corrections = 50

// This also moves the shops' ledgers, and refuses notes or collections that don't fit.
pub fn save(edit db: State, edit tx: Tx, id: Str, day: Day, what: Str, detail: Str) {
  claim if succeeds and (old db).shops_add_up() { db.shops_add_up() }
  claim if succeeds {
    db.has_one_more_line(old db, id, old tx.user_id, old tx.now, what)
  }

  claim if succeeds and headings.is_correction(what) { db.corrections_by(old tx.user_id, id) <= 50 }

  // The rules compare these with what was saved before. Their proofs are much shorter for being
  // told that a map which hasn't changed is equal to itself.
  prove day.figures.load == day.figures.load and day.figures.count == day.figures.count
  prove day.figures.sales == day.figures.sales and day.figures == day.figures

  if headings.is_correction(what) and db.corrections_by(tx.user_id, id) >= max_corrections {
    fail calls.invalid(
      "You've made {max_corrections} corrections to this day, which is the most that one person may."
    )
  }

  if not day.figures.covers_notes() { fail calls.invalid(uncovered_notes(day.figures)) }
  was = access.day(db, access.actor(tx), id)
  spec before = db
  credit.post(edit db.ledgers, db.shops, was, day)
  db.days.put(id, Private(day.driver_id, day))
  record(edit db, edit tx, id, day.driver_id, what, detail)
  proof state.posting_adds_up(before, db, id, was, day)
}

fn uncovered_notes(day: Figures) -> Text {
  (notes, cartons) = (naira(total_of(day.notes())), naira(day.not_back_value()))
  "That would leave credit notes of {notes} against only {cartons} of cartons that didn't come back."
}

fn record(edit db: State, edit tx: Tx, day_id: Str, driver_id: Str, what: Str, detail: Str) {
  event = Event { at: tx.now, user_id: tx.user_id, what, detail }
  db.events.insert((day_id, tx.new_id()), Private(driver_id, event))
}

// What a form needs to edit one part of a day's figures.
pub data Form<T> { van: Text, driver: Text, date: time.Date, figures: Figures, entry: T }

pub fn form<T>(db: State, day: Day, take entry: T) -> Form<T> {
  (van, driver) = (vans.find(db, day.van_id).name, account.name_of(db, day.driver_id))
  Form { van, driver, date: day.date, figures: day.figures, entry }
}

// A count or a list of sales has one line for each product that was loaded, and no others.
pub fn check_same_products(product_ids: [Text], saved: Figures) {
  if product_ids.sorted() != saved.load.keys().sorted() {
    fail calls.invalid("Those aren't the products that were loaded. Please open the form again.")
  }
}
