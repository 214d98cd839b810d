import calls { ExportCall }
import server/access_test { Customer }
import server/scenarios { Reply, TestClient, anonymous }
import server/two_worlds
import ./account { signed_in }
import ./depot { Depot, Driver, at_depot, list_shops, open_depot, stock_price_list }
import ./main { play }
import ./people { invited }
import ./van_day { VanDay }
import ./history
import ./clearing
import ./shortages
import ./shop_statement

// This fails if a driver can see or change what's another's, or if anyone can use what their role
// may not. It finds each export by itself.
test "each route keeps drivers apart" with scenarios {
  set_time_limit(10m)
  access_test.run(play_with_prices, set_up_driver, [
    :shared("/_calls/account/join"),
    :shared("/_calls/reset/*"),
    :shared("/_calls/prices/list"),
    :shared("/_calls/shops/list"),
    :shared("/_calls/shops/names"),
    :shared_reply("/_calls/shop_statement/of"),  // The tests below check what it leaves out.
  ])
}

// These play a scene twice, changing only a secret, and fail if any route then sends an outsider
// something different.
test "only supervisors can tell what someone's email address is" with scenarios {
  set_time_limit(10m)
  two_worlds.run(play, worlds => {
    (admin, (bo, _)) = (signed_in("admin"), invited("bo"))
    _ = worlds.secretly_either(
      owner: admin,
      outsiders: [bo, anonymous()],
      () => admin.post_call(Server.people.invite("Ann", "ann@example.com", :driver)),
      () => admin.post_call(Server.people.invite("Ann", "amy@example.com", :driver)),
    )
  })
}

test "a driver can't tell whether another driver is short" with scenarios {
  set_time_limit(10m)
  two_worlds.run(play, worlds => {
    depot = open_depot()
    day = depot.short_day_of(:musa)
    _ = worlds.secretly_either(
      owner: depot.ngozi,
      outsiders: [copy depot.emeka, anonymous()],
      () => depot.ngozi.post_call(day.counting(cash: 100_000)),
      () => depot.ngozi.post_call(day.counting(cash: 307_000)),
    )
  })
}

test "neither a clerk nor another driver can tell what a driver has repaid" with scenarios {
  set_time_limit(10m)
  two_worlds.run(play, worlds => {
    depot = open_depot()
    _ = depot.cleared_day_of(:musa)
    _ = worlds.secretly_either(
      owner: depot.bola,
      outsiders: [copy depot.emeka, copy depot.ngozi],
      () => depot.bola.post_call(depot.repaying(depot.musa_id, 1_000)),
      () => depot.bola.post_call(depot.repaying(depot.musa_id, 11_000)),
    )
  })
}

test "they can't tell that a driver has repaid anything at all" with scenarios {
  set_time_limit(10m)
  two_worlds.run(play, worlds => {
    depot = open_depot()
    _ = depot.cleared_day_of(:musa)
    _ = worlds.secretly(
      owner: depot.bola,
      outsiders: [copy depot.emeka, copy depot.ngozi],
      () => depot.bola.post_call(depot.repaying(depot.musa_id, 1_000)),
    )
  })
}

test "a driver can't tell that another has gone out at all" with scenarios {
  set_time_limit(10m)
  two_worlds.run(play, worlds => {
    depot = open_depot()
    emekas = depot.short_day_of(:emeka)
    emekas.accept(:cash)
    emekas.contest(:stock)
    _ = worlds.secretly(
      owner: depot.ngozi,
      outsiders: [copy depot.emeka, anonymous()],
      () => depot.ngozi.post_call(depot.loading(depot.ikeja, depot.musa_id)),
    )
  })
}

test "a driver can't tell who took a shop's note, or in which van" with scenarios {
  set_time_limit(10m)
  two_worlds.run(play, worlds => {
    (depot, (tunde, _)) = (open_depot(), invited("Tunde"))
    _ = worlds.secretly_either(
      owner: depot.ngozi,
      outsiders: [tunde],
      () => giving_credit(depot, :musa),
      () => giving_credit(depot, :emeka),
    )
  })
}

test "a driver can't tell who is collecting from a shop, or in which van" with scenarios {
  set_time_limit(10m)
  two_worlds.run(play, worlds => {
    (depot, (tunde, _)) = (open_depot(), invited("Tunde"))
    _ = depot.credit_day_of(:musa)
    _ = worlds.secretly_either(
      owner: depot.ngozi,
      outsiders: [tunde],
      () => taking_payment(depot, :musa),
      () => taking_payment(depot, :emeka),
    )
  })
}

fn taking_payment(depot: Depot, driver: Driver) -> Reply {
  depot.loaded_day_of(driver).collect(depot.mama_tobi, 60_000)
  depot.ngozi.post_call(Server.shop_statement.of(depot.mama_tobi))
}

fn giving_credit(depot: Depot, driver: Driver) -> Reply {
  _ = depot.credit_day_of(driver)
  depot.ngozi.post_call(Server.shop_statement.of(depot.mama_tobi))
}

// The test of every route can't repeat a write that only works once. So this takes one day through
// them all, and has everyone else try each just before the right person does.
test "a write that only works once is refused to everyone else" with scenarios {
  at_depot(depot => {
    only_by(depot, depot.ngozi, depot.loading(depot.ikeja, depot.musa_id))
    id = depot.musa.send(Server.history.days(none)).days[0].id
    day = VanDay { id, driver: depot.musa, cargo: depot.usual_cargo(), depot }
    only_by(depot, depot.ngozi, day.correcting_load(depot.soap, 11))
    depot.list_malt_at(9_500)
    only_by(depot, depot.bola, day.correcting_malt_price(on_day: 9_000, listed: 9_500))
    only_by(depot, depot.ngozi, day.counting())
    only_by(depot, depot.musa, day.selling())
    only_by(depot, depot.bola, Server.clearing.send_back(day.standing(), "Check it."))
    day.count()
    only_by(depot, depot.musa, Server.shortages.accept(day.shortage(:cash)))
    only_by(depot, depot.musa, Server.shortages.contest(day.shortage(:stock), "Not me."))
    only_by(depot, depot.bola, day.ruling(:stock, :reduce))
    only_by(depot, depot.bola, Server.clearing.clear(day.standing()))
    only_by(depot, depot.bola, depot.repaying(depot.musa_id, 1_000))
    _ = depot.credit_day_of(:musa)
    only_by(depot, depot.bola, depot.paying(depot.mama_tobi, 1_000))
    only_by(depot, depot.bola, depot.canceling_last_payment(depot.mama_tobi))
    next_day = depot.loaded_day_of(:musa)
    next_day.collect(depot.mama_tobi, 90_000)
    only_by(depot, depot.bola, next_day.striking(depot.mama_tobi, 90_000))
  })
}

fn only_by<T: Copy + Owned>(depot: Depot, right_person: TestClient, call: ExportCall<T>) {
  right_id = right_person.send(Server.account.me()).id
  for other in [copy depot.musa, copy depot.emeka, copy depot.ngozi, copy depot.bola] {
    if other.send(Server.account.me()).id == right_id { continue }
    expect other.post_call(call).status() is 403 | 404
  }

  // Another driver's refusal doesn't tell them that the write has been made since.
  refusal = depot.emeka.post_call(call).body
  expect right_person.post_call(call).status() == 200
  expect depot.emeka.post_call(call).body == refusal
}

// What a role may use comes after `except`, so that a route that's added later is refused too.
const not_for_supervisors = """
  /_calls/loading/* /_calls/load_correction/* /_calls/counting/* /_calls/people/*
  except /_calls/people/list /_calls/people/invite /_calls/people/withdraw /_calls/people/set_disabled
  """

const not_for_clerks = """
  /_calls/people/* /_calls/vans/* /_calls/clearing/* /_calls/shortages/* /_calls/sales/*
  /_calls/price_correction/* /_calls/reports/* /_calls/debts/* /_calls/prices/* /_calls/shops/*
  /_calls/payments/* /_calls/striking_out/*
  except /_calls/debts/statement /_calls/prices/list /_calls/shops/list /_calls/shops/names
  """

// A load's correction lists every product, and this test needs the same requests for both drivers.
// So the price list is complete before either of them comes, as is the list of shops.
fn play_with_prices(scene: fn()) {
  play(() => {
    _ = stock_price_list(signed_in("admin"))
    _ = list_shops(signed_in("admin"))
    scene()
  })
}

// This is called for each of two drivers, on one server. Each gets a debt and a day that's open.
fn set_up_driver(name: Str) -> Customer {
  (depot, admin) = (open_depot("-{name}"), signed_in("admin"))
  (signed_out, _) = invited("old-{name}")
  expect signed_out.post("/_calls/sign_out", "").status() == 204
  (leaver, leaver_id) = invited("left-{name}", :supervisor)

  _ = depot.cleared_day_of(:musa, notes: depot.from_tobi(3_000))
  depot.bola.send(depot.repaying(depot.musa_id, 1_000))
  depot.bola.send(depot.paying(depot.mama_tobi, 1_000))
  _ = depot.ngozi.send(depot.short_day_of(:musa).correcting_load(depot.soap, 11))
  Customer {
    people: [copy depot.musa],
    staff: [copy admin, copy depot.bola, copy depot.ngozi],  // They may see every driver's days.
    staff_only: [
      "/_calls/people/*", "/_calls/prices/add", "/_calls/prices/update", "/_calls/vans/*",
      "/_calls/loading/*", "/_calls/load_correction/*", "/_calls/counting/*",
      "/_calls/shortages/rule", "/_calls/clearing/*", "/_calls/debts/balances",
      "/_calls/debts/repay", "/_calls/debts/cancel", "/_calls/reports/*",
      "/_calls/price_correction/*", "/_calls/shops/add", "/_calls/shops/update",
      "/_calls/payments/*", "/_calls/striking_out/*",
    ],
    refused: [
      (signed_out, "/_calls/account/me"),
      (copy depot.bola, not_for_supervisors),
      (copy depot.ngozi, not_for_clerks),
    ],
    leavers: [(leaver, admin.new_call(Server.people.set_disabled(leaver_id, true)))],
  }
}
