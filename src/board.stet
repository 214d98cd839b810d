// The first screen. Clerks and supervisors see where every van stands, and a driver sees their own
// latest days.
import time
import unicode
import server/backend { Now, User }
import ../share/depot_time { depot_date }
import ./access
import ./access { Viewer }
import ./state { State }
import ./summary { Summary, summarize }
import ./vans { VanDetails }

pub data Bay { key van_id: Text, van: VanDetails, last_day: Summary? }

pub type Outlook = depot(List<Bay>) | own_days(List<Summary>)

pub data Board { today: time.Date, outlook: Outlook }

const own_days_shown = 6

export query current(user: User, db: State, now: Now) -> Board {
  (viewer, today) = (access.viewer(user), depot_date(now))
  if viewer.may(:see_depot) {
    return Board { today, outlook: :depot(bays(db, viewer, now)) }
  }

  latest = access.latest_own_days(db, viewer, own_days_shown)
  Board {
    today,
    outlook: :own_days(latest.map(((id, day)) => summarize(db, viewer, now, id, day))),
  }
}

fn bays(db: State, viewer: Viewer, now: Moment) -> List<Bay> {
  var found = List<Bay>()
  for row in db.vans.all() {
    last_day = access.last_day_of_van(db, viewer, row.key())
    found.push(Bay {
      van_id: row.key(),
      van: VanDetails(row.value()),
      last_day: last_day.map(((id, day)) => summarize(db, viewer, now, id, day)),
    })
  }

  found.sorted_by(bay => unicode.name_key(bay.van.name))
}
