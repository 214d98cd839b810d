// The mutations and the rules both find a van's open day by an index, so a slip in `add_keys` would
// get past both. The words here go by the rows alone, and the claims that use them rule that out.
part of state

spec fn inside<T: Copy + Owned>(stored: Private<T>) -> T? {
  copy stored.read(private_rows.read_as(stored.owner))
}

spec fn State.open_day(self, id: Str) -> Day? {
  day = try inside(try @days.row(id))
  if day.charges is none { day } else { none }
}

// The rule for a new day leaves no other open day with its van or its driver.
pub proof fn no_second_open_day(db: State, id: Text, other_id: Text) {
  claim if db.open_day(id) is some(day) and is_only_open_day(db, day) and db.open_day(other_id) is some(other) {
    other_id == id or (other.van_id != day.van_id and other.driver_id != day.driver_id)
  }
}
