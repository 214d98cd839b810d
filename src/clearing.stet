// What a supervisor does to a day as a whole.
import calls { Seen }
import server/backend { Tx }
import ../share/money { naira }
import ./access
import ./corrections
import ./day { Action, Charges, Day, Reason, Response }
import ./day_report { Standing }
import ./days
import ./headings
import ./sales
import ./state { State }

// `seen` comes from the browser, so it's only compared. The saved day says what's allowed.
fn as_seen(db: State, tx: Tx, seen: Seen<Standing>, action: Action) -> Day {
  day = access.day_to(db, access.actor(tx), seen.value.id, action, tx.now)
  seen.check_unchanged(Standing(seen.value.id, day))
  day
}

// Charges the driver whatever has been settled, and frees them and the van to load again. The
// day's notes and collections go into the shops' debts.
export mutation clear(edit db: State, edit tx: Tx, seen: Seen<Standing>) {
  var day = as_seen(db, tx, seen, :clear)
  charges = day.charges_due() else panic("a day that may be cleared is settled")
  day.charges = charges
  days.save(edit db, edit tx, seen.value.id, day, "Cleared the day", describe(charges))
}

fn describe(charges: Charges) -> Text {
  if charges.total() == 0 { return "Nothing was charged." }
  "Charged {naira(charges.stock)} for stock and {naira(charges.cash)} for cash."
}

// Unlocks the figures and asks for a recount. The answers and rulings were about the old figures,
// so they're withdrawn, though they stay in the history.
export mutation send_back(edit db: State, edit tx: Tx, seen: Seen<Standing>, reason: Reason) {
  day = Day { ..as_seen(db, tx, seen, :send_back), needs_recount: true, stock: none, cash: none }
  days.save(edit db, edit tx, seen.value.id, day, headings.sent_back, reason)
}

// Keeps a driver who has left, or is ill, from holding a van for good. Silence isn't acceptance, so
// whatever they haven't answered needs a ruling.
export mutation go_on_without_driver(
  edit db: State,
  edit tx: Tx,
  seen: Seen<Standing>,
  reason: Reason,
) {
  saved = as_seen(db, tx, seen, :go_on_without_driver)
  absent = Response { answer: :absent(reason) }
  day = Day { ..saved, stock: saved.stock else absent, cash: saved.cash else absent }
  detail = if saved.sheet() is none {
    "{reason} {describe_assumption(db, day)}"
  } else {
    Text(reason)
  }

  days.save(edit db, edit tx, seen.value.id, day, "Went on without the driver", detail)
}

fn describe_assumption(db: State, day: Day) -> Text {
  taken = "(Taken as {sales.describe(day.reckoned())}.)"
  if day.figures.sales is none { return taken }
  "{taken} {corrections.describe(db, day.figures, day.reckoned())}"
}
