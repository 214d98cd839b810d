import calls { ExportCall }
import server/access_test { Customer }
import server/scenarios { Reply, TestClient, anonymous }
import server/two_worlds
import ./account { joined, signed_in }
import ./debts { repaying }
import ./depot { Depot, at_depot, list_shops, open_depot, stock_price_list }
import ./load_correction { correcting_soap }
import ./main { play }
import ./payments { canceling_last_payment, paying }
import ./people { invited }
import ./price_correction { correcting_malt }
import ./striking_out { striking }
import ./history
import ./clearing
import ./shortages
import ./shop_statement

// This fails if a driver can see or change what's another's, or if anyone can use what their role
// may not. It finds each export by itself.
test "each route keeps drivers apart" with scenarios {
  set_time_limit(10m)
  access_test.run(play_with_prices, set_up_driver, [
    :shared("/_calls/account/join"),
    :shared("/_calls/reset/*"),
    :shared("/_calls/prices/list"),
    :shared("/_calls/shops/list"),
    :shared("/_calls/shops/names"),
    :shared_reply("/_calls/shop_statement/of"),  // The tests below check what it leaves out.
  ])
}

// These play a scene twice, changing only a secret, and fail if any route then sends an outsider
// something different.
test "only supervisors can tell what someone's email address is" with scenarios {
  set_time_limit(10m)
  two_worlds.run(play, worlds => {
    (admin, (bo, _)) = (signed_in("admin"), invited("bo"))
    _ = worlds.secretly_either(
      owner: admin,
      outsiders: [bo, anonymous()],
      () => admin.post_call(Server.people.invite("Ann", "ann@example.com", :driver)),
      () => admin.post_call(Server.people.invite("Ann", "amy@example.com", :driver)),
    )
  })
}

test "a driver can't tell whether another driver is short" with scenarios {
  set_time_limit(10m)
  two_worlds.run(play, worlds => {
    depot = open_depot()
    id = depot.short_day()
    _ = worlds.secretly_either(
      owner: depot.ngozi,
      outsiders: [copy depot.emeka, anonymous()],
      () => depot.ngozi.post_call(depot.counting(id, cash: 100_000)),
      () => depot.ngozi.post_call(depot.counting(id, cash: 307_000)),
    )
  })
}

test "neither a clerk nor another driver can tell what a driver has repaid" with scenarios {
  set_time_limit(10m)
  two_worlds.run(play, worlds => {
    depot = open_depot()
    _ = depot.cleared_day()
    _ = worlds.secretly_either(
      owner: depot.bola,
      outsiders: [copy depot.emeka, copy depot.ngozi],
      () => depot.bola.post_call(repaying(depot, 1_000)),
      () => depot.bola.post_call(repaying(depot, 11_000)),
    )
  })
}

test "they can't tell that a driver has repaid anything at all" with scenarios {
  set_time_limit(10m)
  two_worlds.run(play, worlds => {
    depot = open_depot()
    _ = depot.cleared_day()
    _ = worlds.secretly(
      owner: depot.bola,
      outsiders: [copy depot.emeka, copy depot.ngozi],
      () => depot.bola.post_call(repaying(depot, 1_000)),
    )
  })
}

test "a driver can't tell that another has gone out at all" with scenarios {
  set_time_limit(10m)
  two_worlds.run(play, worlds => {
    depot = open_depot()
    emeka = depot.for_emeka()
    id = emeka.short_day()
    emeka.accept(id, :cash)
    emeka.contest(id, :stock)
    _ = worlds.secretly(
      owner: depot.ngozi,
      outsiders: [copy depot.emeka, anonymous()],
      () => depot.ngozi.post_call(depot.loading(depot.ikeja, depot.musa_id)),
    )
  })
}

test "a driver can't tell who took a shop's note, or in which van" with scenarios {
  set_time_limit(10m)
  two_worlds.run(play, worlds => {
    (depot, (tunde, _)) = (open_depot(), invited("Tunde"))
    _ = worlds.secretly_either(
      owner: depot.ngozi,
      outsiders: [tunde],
      () => giving_credit(depot),
      () => giving_credit(depot.for_emeka()),
    )
  })
}

test "a driver can't tell who is collecting from a shop, or in which van" with scenarios {
  set_time_limit(10m)
  two_worlds.run(play, worlds => {
    (depot, (tunde, _)) = (open_depot(), invited("Tunde"))
    _ = depot.credit_day()
    _ = worlds.secretly_either(
      owner: depot.ngozi,
      outsiders: [tunde],
      () => taking_payment(depot),
      () => taking_payment(depot.for_emeka()),
    )
  })
}

fn taking_payment(depot: Depot) -> Reply {
  depot.collect(depot.loaded_day(), 60_000)
  depot.ngozi.post_call(Server.shop_statement.of(depot.mama_tobi))
}

fn giving_credit(depot: Depot) -> Reply {
  _ = depot.credit_day()
  depot.ngozi.post_call(Server.shop_statement.of(depot.mama_tobi))
}

// The test of every route can't repeat a write that only works once. So this takes one day through
// them all, and has everyone else try each just before the right person does.
test "a write that only works once is refused to everyone else" with scenarios {
  at_depot(depot => {
    only_by(depot, depot.ngozi, depot.loading(depot.ikeja, depot.musa_id))
    id = depot.musa.send(Server.history.days(none)).days[0].id
    only_by(depot, depot.ngozi, correcting_soap(depot, id, 11))
    depot.list_malt_at(9_500)
    only_by(depot, depot.bola, correcting_malt(depot, id, from: 9_000, to: 9_500))
    only_by(depot, depot.ngozi, depot.counting(id))
    only_by(depot, depot.musa, depot.selling(id))
    only_by(depot, depot.bola, Server.clearing.send_back(depot.standing(id), "Check it."))
    depot.count(id)
    only_by(depot, depot.musa, Server.shortages.accept(depot.shortage(id, :cash)))
    only_by(depot, depot.musa, Server.shortages.contest(depot.shortage(id, :stock), "Not me."))
    only_by(depot, depot.bola, depot.ruling(id, :stock, :reduce))
    only_by(depot, depot.bola, Server.clearing.clear(depot.standing(id)))
    only_by(depot, depot.bola, repaying(depot, 1_000))
    _ = depot.credit_day()
    only_by(depot, depot.bola, paying(depot, 1_000))
    only_by(depot, depot.bola, canceling_last_payment(depot))
    next_id = depot.loaded_day()
    depot.collect(next_id, 90_000)
    only_by(depot, depot.bola, striking(depot, next_id))
  })
}

fn only_by<T: Copy + Owned>(depot: Depot, right_person: TestClient, call: ExportCall<T>) {
  right_id = right_person.send(Server.account.me()).id
  for other in [copy depot.musa, copy depot.emeka, copy depot.ngozi, copy depot.bola] {
    if other.send(Server.account.me()).id == right_id { continue }
    expect other.post_call(call).status() is 403 | 404
  }

  // Another driver's refusal doesn't tell them that the write has been made since.
  refusal = depot.emeka.post_call(call).body
  expect right_person.post_call(call).status() == 200
  expect depot.emeka.post_call(call).body == refusal
}

// What a role may use comes after `except`, so that a route that's added later is refused too.
const not_for_supervisors = """
  /_calls/loading/* /_calls/load_correction/* /_calls/counting/* /_calls/people/*
  except /_calls/people/list /_calls/people/invite /_calls/people/withdraw /_calls/people/set_disabled
  """

const not_for_clerks = """
  /_calls/people/* /_calls/vans/* /_calls/clearing/* /_calls/shortages/* /_calls/sales/*
  /_calls/price_correction/* /_calls/reports/* /_calls/debts/* /_calls/prices/* /_calls/shops/*
  /_calls/payments/* /_calls/striking_out/*
  except /_calls/debts/statement /_calls/prices/list /_calls/shops/list /_calls/shops/names
  """

// A load's correction lists every product, and this test needs the same requests for both drivers.
// So the price list is complete before either of them comes, as is the list of shops.
fn play_with_prices(scene: fn()) {
  play(() => {
    _ = stock_price_list(signed_in("admin"))
    _ = list_shops(signed_in("admin"))
    scene()
  })
}

// This is called for each of two drivers, on one server. Each gets a debt and a day that's open.
fn set_up_driver(name: Str) -> Customer {
  (depot, admin) = (open_depot("-{name}"), signed_in("admin"))
  signed_out = joined("old-{name}")
  expect signed_out.post("/_calls/sign_out", "").status() == 204
  (leaver, leaver_id) = invited("left-{name}", :supervisor)

  _ = depot.cleared_day(notes: depot.from_tobi(3_000))
  depot.bola.send(repaying(depot, 1_000))
  depot.bola.send(paying(depot, 1_000))
  _ = depot.ngozi.send(correcting_soap(depot, depot.short_day(), 11))
  Customer {
    people: [copy depot.musa],
    staff: [copy admin, copy depot.bola, copy depot.ngozi],  // They may see every driver's days.
    staff_only: [
      "/_calls/people/*", "/_calls/prices/add", "/_calls/prices/update", "/_calls/vans/*",
      "/_calls/loading/*", "/_calls/load_correction/*", "/_calls/counting/*",
      "/_calls/shortages/rule", "/_calls/clearing/*", "/_calls/debts/balances",
      "/_calls/debts/repay", "/_calls/debts/cancel", "/_calls/reports/*",
      "/_calls/price_correction/*", "/_calls/shops/add", "/_calls/shops/update",
      "/_calls/payments/*", "/_calls/striking_out/*",
    ],
    refused: [
      (signed_out, "/_calls/account/me"),
      (copy depot.bola, not_for_supervisors),
      (copy depot.ngozi, not_for_clerks),
    ],
    leavers: [(leaver, admin.new_call(Server.people.set_disabled(leaver_id, true)))],
  }
}
