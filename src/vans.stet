// The depot's vans, which supervisors keep.
import calls { Edit }
import server/backend { Tx }
import ../share/plates { is_same_plate, plate_key }
import ./access
import ./namesakes
import ./state { Name, Plate, State, Van }

pub data VanDetails { name: Name, plate: Plate, is_in_service: Bool = true }

pub fn VanDetails.new(van: Van) -> VanDetails {
  VanDetails { name: van.name, plate: van.plate, is_in_service: van.is_in_service }
}

pub fn find(db: State, id: Str) -> Van {
  db.vans.get(id) else fail calls.not_found("The depot has no such van.")
}

export mutation add(edit db: State, edit tx: Tx, details: VanDetails) -> Text {
  access.actor(tx).permit(:supervise)
  id = tx.new_id()
  _ = save(edit db, id, details)
  id
}

export mutation update(
  edit db: State,
  edit tx: Tx,
  id: Text,
  change: Edit<VanDetails>,
) -> VanDetails {
  access.actor(tx).permit(:supervise)
  save(edit db, id, change.over(VanDetails(find(db, id))))
}

fn save(edit db: State, id: Str, details: VanDetails) -> VanDetails {
  name = namesakes.checked(
    db.vans,
    id,
    details.name,
    it => Text(it.name),
    other => "There's already a van called {other}.",
  )

  plate = Plate.of(details.plate.trim().upper_ascii())
    else fail calls.invalid("Enter a plate.", field: "plate")
  if db.vans.get(id) is some(saved)
      and db.has_gone_out(id)
      and not is_same_plate(saved.plate, plate) {
    fail calls.invalid(
      "{saved.name} has gone out as {saved.plate}, so it keeps that plate. Take it out of service, and list the new plate as another van.",
      field: "plate",
    )
  }

  // A van that was listed twice could load again before its last day was cleared.
  if db.vans.find(it => it.plate, plate_key(plate)) is some((other_id, other)) and other_id != id {
    fail calls.invalid("{other.name} has that plate.", field: "plate")
  }

  van = Van { name, plate, is_in_service: details.is_in_service }
  db.vans.put(id, van)
  VanDetails(van)
}
