// Saving a day, which every step of it does in the same way.
import server/backend { Tx }
import server/private_rows { Private }
import ./day { Day }
import ./state { Event, State }

// `what` and `detail` go in the day's history. Returns the day's id.
pub fn add(edit db: State, edit tx: Tx, day: Day, what: Str, detail: Str) -> Text {
  id = tx.new_id()
  db.days.insert(id, Private(day.driver_id, day))
  record(edit db, edit tx, id, day.driver_id, what, detail)
  id
}

fn record(edit db: State, edit tx: Tx, day_id: Str, driver_id: Str, what: Str, detail: Str) {
  event = Event { at: tx.now, user_id: tx.user_id, what, detail }
  db.events.insert((day_id, tx.new_id()), Private(driver_id, event))
}
