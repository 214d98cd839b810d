// Finds what else of its kind has the name that a person, a product, a van or a shop is being
// given.
import server/store
import ../share/naming
import ./state { Named }

// Returns the name as another row spells it.
pub fn find<V: Copy + Equal + Owned, By: store.Indexes<Text, V>>(
  rows: Named<V, By>,
  id: Str,
  name: Str,
  name_of: fn(V) -> Text,
) -> Text? {
  key = naming.key(name)
  found = rows.all()
    .to_list()
    .first_where(((other_id, other)) => other_id != id and naming.key(name_of(other)) == key)
  name_of((try found).1)
}

// The same, unless the row is just keeping the name that it has.
pub fn clash<V: Copy + Equal + Owned, By: store.Indexes<Text, V>>(
  rows: Named<V, By>,
  id: Str,
  name: Str,
  name_of: fn(V) -> Text,
) -> Text? {
  if naming.is_kept(rows.get(id).map(name_of), name) { none } else { find(rows, id, name, name_of) }
}
