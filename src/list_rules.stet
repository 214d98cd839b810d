// How the people, the price list, the vans and the shops may change.
part of state

// ## People

fn guard_people(before: State, after: State, edit tx: saved_state.Tx) {
  only_own_name =
    after.names.all_changes(before.names, (member_id, _, _) => member_id == tx.user_id)
  tx.guard_rule("only a supervisor names someone else", only_own_name or is_supervisor(tx))

  kept_names = tx.keeps_rule(
    "nobody is given a name that someone else has",
    adds_no_namesake(before.names, after.names, name => Text(name)),
  )
  proved require kept_names

  keeps_roles = tx.members.new_roles().is_empty()
  tx.guard_rule("only an admin gives a role", keeps_roles or tx.role >= Role.admin.rank())
}

// ## Products, vans and shops

fn guard_lists(before: State, after: State, edit tx: saved_state.Tx) {
  kept_prices = tx.keeps_rule(
    "only a supervisor changes the price list",
    after.products.all_changes(
      before.products,
      (_, _, product) => is_supervisor(tx) and product is not none,
    ),
  )
  proved require kept_prices

  kept_vans = tx.keeps_rule(
    "only a supervisor changes the vans",
    after.vans.all_changes(before.vans, (_, _, van) => is_supervisor(tx) and van is not none),
  )
  proved require kept_vans

  kept_shops = tx.keeps_rule(
    "only a supervisor changes the shops",
    after.shops.all_changes(before.shops, (_, _, shop) => is_supervisor(tx) and shop is not none),
  )
  proved require kept_shops

  kept_listed_names = tx.keeps_rule(
    "no product, van or shop is given a name that another has",
    adds_no_namesake(before.products, after.products, it => Text(it.name))
      and adds_no_namesake(before.vans, after.vans, it => Text(it.name))
      and adds_no_namesake(before.shops, after.shops, it => Text(it.name)),
  )
  proved require kept_listed_names

  kept_plates = tx.keeps_rule(
    "a van that has gone out keeps its plate",
    after.vans.all_changes(before.vans, (id, was, van) => {
      (some(earlier), some(now)) = (was, van) else return true
      is_same_plate(earlier.plate, now.plate) or not before.has_gone_out(id)
    }),
  )
  proved require kept_plates
}

fn adds_no_namesake<V: Copy + Equal + Owned, By: store.Indexes<Text, V>>(
  before: Named<V, By>,
  after: Named<V, By>,
  name_of: fn(V) -> Text,
) -> Bool {
  after.all_changes(before, (id, was, row) => {
    name = name_of(row else return true)
    key = naming.key(name)
    naming.is_kept(was.map(name_of), name)
      or after.all()
        .to_list()
        .all(((other_id, other)) => other_id == id or naming.key(name_of(other)) != key)
  })
}
