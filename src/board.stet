// The first screen for clerks and supervisors, which shows where every van stands.
import unicode
import server/backend { User }
import ./access
import ./state { State }
import ./vans { VanDetails }

pub data Bay { key van_id: Text, van: VanDetails }

export query bays(user: User, db: State) -> List<Bay> {
  access.viewer(user).permit(:see_depot)
  db.vans.all()
    .map(row => Bay { van_id: row.key(), van: VanDetails(row.value()) })
    .sorted_by(bay => unicode.name_key(bay.van.name))
}
