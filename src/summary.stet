// A day in brief, for the lists that show several.
import time
import ../share/money { Naira }
import ./access
import ./access { Viewer }
import ./account
import ./day { Action, Day, Stage }
import ./state { State }
import ./vans

// The shortages are none until the day's figures add up, and `charged` is until it's cleared.
// `next` is what the day is waiting for from the viewer, if anything.
pub data Summary {
  key id: Text,
  date: time.Date,
  van: Text,
  plate: Text,
  driver: Text,
  stage: Stage,
  cartons: Int,
  load_value: Naira,
  due: Naira?,
  stock_short: Naira?,
  cash_short: Naira?,
  charged: Naira?,
  next: Action?,
}

pub fn summarize(db: State, viewer: Viewer, now: Moment, id: Str, day: Day) -> Summary {
  (van, sheet) = (vans.find(db, day.van_id), day.sheet())
  Summary {
    id,
    date: day.date,
    van: van.name,
    plate: van.plate,
    driver: account.name_of(db, day.driver_id),
    stage: day.stage(),
    cartons: day.figures.cartons_loaded(),
    load_value: day.figures.load_value(),
    due: sheet?.due,
    stock_short: sheet?.shortage(:stock),
    cash_short: sheet?.shortage(:cash),
    charged: day.charges?.total(),
    next: access.actions_on(db, viewer, id, day, now)
      .first_where(action => day.is_waiting_for(action)),
  }
}
