// What a supervisor does to a day as a whole.
import calls { Seen }
import server/backend { Tx }
import ../share/money { naira }
import ./access
import ./day { Action, Charges, Day }
import ./day_report { Standing }
import ./days
import ./state { State }

// `seen` comes from the browser, so it's only compared. The saved day says what's allowed.
fn as_seen(db: State, tx: Tx, seen: Seen<Standing>, action: Action) -> Day {
  day = access.day_to(db, access.actor(tx), seen.value.id, action, tx.now)
  seen.check_unchanged(Standing(seen.value.id, day))
  day
}

// Charges the driver whatever has been settled, and frees them and the van to load again.
export mutation clear(edit db: State, edit tx: Tx, seen: Seen<Standing>) {
  var day = as_seen(db, tx, seen, :clear)
  charges = day.charges_due() else panic("a day that may be cleared is settled")
  day.charges = charges
  days.save(edit db, edit tx, seen.value.id, day, "Cleared the day", describe(charges))
}

fn describe(charges: Charges) -> Text {
  if charges.total() == 0 { return "Nothing was charged." }
  "Charged {naira(charges.stock)} for stock and {naira(charges.cash)} for cash."
}
