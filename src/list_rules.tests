// These break each rule in list_rules.stet on purpose.

import ../share/figures { morning }
import ./day { day_with, short_day }

// ## People

test "only a supervisor names someone else" {
  expect broken_rule(depot(), "musa", :driver, db => db.names.put("musa", "Musa")) == ""
  expect broken_rule(depot(), "bola", :supervisor, db => db.names.put("musa", "Musa")) == ""
  expect broken_rule(depot(), "ngozi", :clerk, db => db.names.put("musa", "Musa"))
    == "only a supervisor names someone else"
}

test "nobody is given a name that someone else has" {
  var sample = depot()
  for id in ["musa", "namesake"] { sample.names.put(id, "Musa") }
  sample.names.put("emeka", "Emeka")
  expect broken_rule(sample, "bola", :admin, db => db.names.put("namesake", "MUSA")) == ""
  expect broken_rule(sample, "bola", :admin, db => db.names.put("new", "Musa Bello")) == ""
  id = each("new", "emeka")
  name: UserName = each(" MUSA ", "Musa\u{200b}")
  expect broken_rule(sample, "bola", :admin, db => db.names.put(id, name))
    == "nobody is given a name that someone else has"
}

test "only an admin gives a role" {
  (giver, given) = (each(Role.all), each(Role.all))
  var tx = saved_state.fake_tx("ann", tuesday_morning, giver.rank())
  member = members.add_account(edit tx, "bo@example.com", members.no_password(), database)
  members.set_role(edit tx, member.id, given.rank(), members.allowed_by_app(), database)
  saved_state.run_rules(depot(), depot(), edit tx)
  expect tx.broken_rule.map(broken => "{broken.text()}")
    == if giver is :admin { none } else { some("only an admin gives a role") }
}

// ## Products, vans and shops

test "only a supervisor changes the price list, and nobody deletes from it" {
  rule = "only a supervisor changes the price list"
  cheaper = Product { ..malt, price: 1 }
  expect broken_rule(depot(), "bola", :supervisor, db => db.products.put("malt", cheaper)) == ""
  expect broken_rule(
    depot(),
    "ann",
    each(Role.driver, Role.clerk),
    db => db.products.put("malt", cheaper),
  ) == rule
  expect broken_rule(depot(), "bola", :supervisor, db => db.products.remove("malt")) == rule
}

test "only a supervisor changes the vans, and nobody deletes one" {
  rule = "only a supervisor changes the vans"
  van = Van { name: "Yaba", plate: "LND-17AB" }
  expect broken_rule(depot(), "bola", :supervisor, db => db.vans.put("yaba", van)) == ""
  expect broken_rule(depot(), "ngozi", :clerk, db => db.vans.put("yaba", van)) == rule
  expect broken_rule(depot(), "bola", :supervisor, db => db.vans.remove("ikeja")) == rule
}

test "only a supervisor changes the shops, and nobody deletes one" {
  (rule, raised) =
    ("only a supervisor changes the shops", Shop { name: "Mama Tobi", limit: 200_000 })
  expect broken_rule(depot(), "bola", :supervisor, db => db.shops.put("tobi", raised)) == ""
  role = each(Role.driver, Role.clerk)
  expect broken_rule(depot(), "ann", role, db => db.shops.put("tobi", raised)) == rule
  expect broken_rule(depot(), "bola", :supervisor, db => db.shops.remove("tobi")) == rule
}

test "no product, van or shop is given a name that another has, though it may keep one" {
  rule = "no product, van or shop is given a name that another has"
  var sample = depot()
  product = Product { ..malt, name: "Malt\u{200b}" }
  van = Van { name: "Ike\u{ad}ja", plate: "LND-17AB" }
  shop = Shop { name: "Mama  Tobi", limit: 0 }
  expect broken_rule(sample, "bola", :admin, db => db.products.put("soap", product)) == rule
  expect broken_rule(sample, "bola", :admin, db => db.vans.put("yaba", van)) == rule
  expect broken_rule(sample, "bola", :admin, db => db.shops.put("twin", shop)) == rule

  sample.shops.put("twin", shop)
  (raised, respelled) = (Shop { ..shop, limit: 5 }, Shop { ..shop, name: "Mama   Tobi" })
  expect broken_rule(sample, "bola", :admin, db => db.shops.put("twin", raised)) == ""
  expect broken_rule(sample, "bola", :admin, db => db.shops.put("twin", respelled)) == rule
}

test "a van that has gone out keeps its plate" {
  sample = depot_with(each(day_with(morning()), cleared_with(short_day(), 0, 0)))
  respelled = Van { name: "Ojota", plate: "KJA 482 XA", is_in_service: false }
  replated = Van { name: "Ikeja", plate: "KJA-999ZZ" }
  expect broken_rule(depot(), "bola", :supervisor, db => db.vans.put("ikeja", replated)) == ""
  expect broken_rule(sample, "bola", :supervisor, db => db.vans.put("ikeja", respelled)) == ""
  expect broken_rule(sample, "bola", :admin, db => db.vans.put("ikeja", replated))
    == "a van that has gone out keeps its plate"
}
