// These tests break each rule in `State.rules` on purpose. The mutations never do, so nothing else
// would notice if a rule were weakened or removed.

const malt = Product { name: "Malt", category: :drinks, price: 9_000 }

fn depot() -> State {
  var sample = State {}
  sample.products.insert("malt", malt)
  sample.vans.insert("ikeja", Van { name: "Ikeja", plate: "KJA-482XA" })
  sample
}

// Returns the name of the first rule that stops this edit, or "" if none does.
fn broken_rule(before: State, user_id: Str, role: Role, make_edit: fn(edit State)) -> Text {
  var after = copy before, tx = saved_state.fake_tx(user_id, Moment.epoch(), role.rank())
  make_edit(edit after)
  saved_state.run_rules(before, after, edit tx)
  if tx.broken_rule is some(broken) { "{broken.text()}" } else { "" }
}

test "only a supervisor names someone else" {
  expect broken_rule(depot(), "musa", :driver, db => db.names.put("musa", "Musa")) == ""
  expect broken_rule(depot(), "bola", :supervisor, db => db.names.put("musa", "Musa")) == ""
  expect broken_rule(depot(), "ngozi", :clerk, db => db.names.put("musa", "Musa"))
    == "only a supervisor names someone else"
}

test "only a supervisor changes the price list, and nobody deletes from it" {
  rule = "only a supervisor changes the price list"
  cheaper = Product { ..malt, price: 1 }
  expect broken_rule(depot(), "bola", :supervisor, db => db.products.put("malt", cheaper)) == ""
  expect broken_rule(
    depot(),
    "ann",
    each(Role.driver, Role.clerk),
    db => db.products.put("malt", cheaper),
  ) == rule
  expect broken_rule(depot(), "bola", :supervisor, db => db.products.remove("malt")) == rule
}

test "only a supervisor changes the vans, and nobody deletes one" {
  rule = "only a supervisor changes the vans"
  van = Van { name: "Yaba", plate: "LND-17AB" }
  expect broken_rule(depot(), "bola", :supervisor, db => db.vans.put("yaba", van)) == ""
  expect broken_rule(depot(), "ngozi", :clerk, db => db.vans.put("yaba", van)) == rule
  expect broken_rule(depot(), "bola", :supervisor, db => db.vans.remove("ikeja")) == rule
}
