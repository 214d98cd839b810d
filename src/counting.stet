// The clerk's count of what a van brings back: its returns, its damaged goods, its money and
// its credit notes.
import calls { Edit }
import server/backend { Now, Tx, User }
import ../share/figures { Cartons, Count, Figures, Returns, blank_if_zero }
import ../share/money { Amount, naira }
import ./access
import ./access { Viewer }
import ./account
import ./corrections
import ./day { Day }
import ./days
import ./days { Form }
import ./headings
import ./shop_lines
import ./shop_lines { ShopLine }
import ./state { Event, State }

// A blank is none. Only the cash has to be filled in, so that it can't be forgotten.
pub data CountLine { key product_id: Text, returned: Cartons?, damaged: Cartons? }

// `sent_back_at` isn't typed. It puts a form out of date when a recount is asked for, so that a
// clerk can't answer a request that they haven't seen.
pub data CountEntry {
  lines: List<CountLine>,
  cash: Amount?,
  transfers: Amount?,
  notes: List<ShopLine> = [],
  sent_back_at: Moment? = none,
}

fn CountEntry.new(saved: Figures, sent_back_at: Moment?) -> CountEntry {
  lines = saved.tallies().map(tally => CountLine {
    product_id: tally.product_id,
    returned: blank_if_zero(tally.returned),
    damaged: blank_if_zero(tally.damaged),
  })

  transfers = if saved.count is some(count) and count.transfers > 0 {
    count.transfers
  } else {
    none
  }

  notes = shop_lines.of(saved.notes())
  CountEntry { lines, cash: saved.count?.cash, transfers, notes, sent_back_at }
}

// The line of history that asked for a recount, while the day is waiting for one.
fn open_request(db: State, viewer: Viewer, id: Str, day: Day) -> Event? {
  if not day.needs_recount { return none }
  access.events(db, viewer, id).last_where(event => event.what == headings.sent_back)
}

// If the day has been sent back, `request` is who asked for the recount, and why.
pub data CountForm { form: Form<CountEntry>, request: (Text, Text)? }

export query form(user: User, db: State, now: Now, id: Text) -> CountForm {
  viewer = access.viewer(user)
  day = access.day_to(db, viewer, id, :count, now)
  asked = open_request(db, viewer, id, day)
  CountForm {
    form: days.form(db, day, CountEntry(day.figures, asked?.at)),
    request: asked.map(event => (account.name_of(db, event.user_id), event.detail)),
  }
}

export mutation save(edit db: State, edit tx: Tx, id: Text, entry: Edit<CountEntry>) -> CountEntry {
  actor = access.actor(tx)
  saved = access.day_to(db, actor, id, :count, tx.now)
  current = CountEntry(saved.figures, open_request(db, actor, id, saved)?.at)
  count = checked(db, entry.over(current), saved.figures)
  var day = copy saved
  day.figures.count = count
  day.needs_recount = false
  day.clerk_ids.add(tx.user_id)

  if history_line(db, saved, count) is some((what, detail)) {
    days.save(edit db, edit tx, id, day, what, detail)
  }

  CountEntry(day.figures, none)
}

// Returns none if there's nothing to save.
fn history_line(db: State, saved: Day, count: Count) -> (Text, Text)? {
  claim if result is some((what, _)) {
    headings.is_staff_work(what)
      and headings.is_correction(what)
        == (saved.figures.count is not none and not saved.needs_recount)
  }

  if saved.figures.count is none { return (headings.counted, describe(db, count)) }
  changes = corrections.describe(db, saved.figures, Figures { ..saved.figures, count })
  if saved.needs_recount {
    return (headings.recounted, if changes.is_empty() { "The count stands." } else { changes })
  }

  if changes.is_empty() { none } else { (headings.corrected_count, changes) }
}

// The cartons go by the load alone. If the driver's sales could limit them, they could change them.
fn checked(db: State, entry: CountEntry, saved: Figures) -> Count {
  claim if succeeds {
    every id, back in result.returns {
      saved.load.get(id) is some(loaded) and back.returned + back.damaged <= loaded.cartons
    }
  }

  days.check_same_products(entry.lines.map(line => line.product_id), saved)
  var returns = Map<Text, Returns>()
  for line in entry.lines {
    loaded = saved.load.get(line.product_id) else panic("the products have been checked")
    back = Returns { returned: line.returned else 0, damaged: line.damaged else 0 }
    if back.returned + back.damaged > loaded.cartons {
      fail calls.invalid(
        "More {loaded.name} can't come back than the {loaded.cartons} that went out."
      )
    }

    returns[line.product_id] = back
  }

  cash =
    entry.cash else fail calls.invalid("Enter the cash handed in, even if it's 0.", field: "cash")
  Count {
    returns,
    cash,
    transfers: entry.transfers else 0,
    notes: shop_lines.checked(db, entry.notes),
  }
}

fn describe(db: State, count: Count) -> Text {
  returned = count.returns.values().sum(back => Int(back.returned))
  damaged = count.returns.values().sum(back => Int(back.damaged))
  detail =
    "{returned} returned, {damaged} damaged, and {naira(count.cash + count.transfers)} handed in"
  shop_lines.added_to(db, detail, corrections.note_from, count.notes)
}
