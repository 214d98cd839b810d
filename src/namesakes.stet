// Keeps a person, a product, a van or a shop from being given a name that another of its kind has.
import calls
import unicode
import server/store
import ../share/naming
import ./state { Name, Named }

// Returns the name as another row spells it.
pub fn find<V: Copy + Equal + Owned, By: store.Indexes<Text, V>>(
  rows: Named<V, By>,
  id: Str,
  name: Str,
  name_of: fn(V) -> Text,
) -> Text? {
  key = naming.key(name)
  found = rows.all()
    .to_list()
    .first_where(((other_id, other)) => other_id != id and naming.key(name_of(other)) == key)
  name_of((try found).1)
}

// The same, unless the row is just keeping the name that it has.
pub fn clash<V: Copy + Equal + Owned, By: store.Indexes<Text, V>>(
  rows: Named<V, By>,
  id: Str,
  name: Str,
  name_of: fn(V) -> Text,
) -> Text? {
  if naming.is_kept(rows.get(id).map(name_of), name) { none } else { find(rows, id, name, name_of) }
}

// Returns the name to save for a product, a van or a shop, or fails under the form's `name`.
// `refusal` is given the name that's in the way, as it's spelled there.
pub fn checked<V: Copy + Equal + Owned, By: store.Indexes<Text, V>>(
  rows: Named<V, By>,
  id: Str,
  typed: Name,
  name_of: fn(V) -> Text,
  refusal: fn(Text) -> Text,
) -> Name {
  name = Name.of(unicode.trim(typed)) else fail calls.invalid("Enter a name.", field: "name")
  if clash(rows, id, name, name_of) is some(other) {
    fail calls.invalid(refusal(other), field: "name")
  }

  name
}
