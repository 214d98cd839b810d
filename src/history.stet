// Past days, a month at a time. A driver gets only their own.
import time
import server/backend { Now, User }
import ../share/depot_time { depot_date, month_of }
import ./access
import ./state { State }
import ./summary { Summary, summarize }

pub data MonthOfDays { month: time.YearMonth, is_latest: Bool, days: List<Summary> }

// Lists the newest first. With no `month`, it's this one.
export query days(user: User, db: State, now: Now, month: time.YearMonth?) -> MonthOfDays {
  (viewer, today) = (access.viewer(user), depot_date(now))
  shown = month else month_of(today)
  found = access.days_in(db, viewer, shown).map(((id, day)) => summarize(db, viewer, now, id, day))
  MonthOfDays { month: shown, is_latest: shown >= month_of(today), days: found.reversed() }
}
