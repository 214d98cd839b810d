// Has everyone try the depot's steps in any order, and compares the server with plain_depot.tests.
import calls { Edit, Seen }
import random
import random { Rng }
import server/scenarios { TestClient, wait }
import ../share/figures { Cartons, Figures, Kind, blank_if_zero }
import ../share/money { Amount, Naira, Price }
import ./account { signed_in }
import ./counting { CountEntry, CountLine, count_shown }
import ./day { monday }
import ./day_report
import ./depot { Depot, at_depot, last_payment_id }
import ./load_correction { LoadEntry }
import ./loading { LoadLine, NewLoad }
import ./payments { ShopDebt }
import ./plain_depot { DayStep, Person, PlainDepot, Step, Van, Verdict }
import ./price_correction { Prices }
import ./prices { ProductDetails }
import ./roles { Role }
import ./sales { SalesEntry, SalesLine, sales_shown }
import ./shop_lines { ShopLine }
import ./shop_statement
import ./shops { ShopDetails, ShopListing }
import ./shortages { Outcome }
import ./striking_out { Collection }
import ./van_day { shortage_in }
import ./clearing
import ./debts
import ./people
import ./history
import ./reports

with scenarios

const moves_in_a_run = 120

// ## Choosing the steps
// The numbers are small, so that figures often add up exactly, and often clash.

fn any_of<T: Copy>(edit rng: Rng, choices: [T]) -> T {
  rng.choice(choices) else panic("there's a choice")
}

fn any_cartons(edit rng: Rng, most: Int) -> List<Int> {
  [rng.between(0, most), rng.between(0, most)]
}

// For each shop. Half are none, and the rest often meet a limit or a debt exactly.
fn any_amounts(edit rng: Rng) -> List<Int> {
  amounts = [0, 0, 0, 0, 1, 4_500, 9_000, 9_001]
  [any_of(edit rng, amounts), any_of(edit rng, amounts)]
}

type Sort =
  | load
  | correct_load
  | correct_price
  | strike_out
  | count
  | sell
  | accept
  | contest
  | rule
  | send_back
  | go_on_without_driver
  | clear
  | set_price
  | set_role
  | repay
  | cancel_repayment
  | set_limit
  | pay
  | cancel_payment
  | next_date
  | hours_pass

// A step that undoes others, or is always allowed, is tried less often.
table Sort.weight(self) -> F64 {
  :send_back or :set_price or :set_role or :next_date or :cancel_repayment => 1.0
  :set_limit or :pay or :cancel_payment => 1.0
  :correct_load or :correct_price or :strike_out or :count or :sell or :repay or :hours_pass => 3.0
  else                                  => 8.0
}

fn any_step(edit rng: Rng, sort: Sort) -> Step {
  (van, person, kind) =
    (any_of(edit rng, Van.all), any_of(edit rng, Person.all), any_of(edit rng, Kind.all))
  amount = any_of(edit rng, [1, 9_000, 9_001, 14_500, 30_000])
  match sort {
    :load => :load(van, person, any_cartons(edit rng, 4))
    :correct_load => :on_day(van, :correct_load(any_cartons(edit rng, 4)))
    :correct_price => :on_day(van, :correct_price(rng.below(2)))
    :strike_out => :on_day(van, :strike_out(rng.below(2)))
    :count => {
      (returned, damaged) = (any_cartons(edit rng, 2), any_cartons(edit rng, 1))
      transfers = any_of(edit rng, [0, 5_500])
      :on_day(van, :count(returned, damaged, amount - 1, transfers, any_amounts(edit rng)))
    }
    :sell => :on_day(van, :sell(any_cartons(edit rng, 2), any_amounts(edit rng)))
    :accept => :on_day(van, :accept(kind))
    :contest => :on_day(van, :contest(kind))
    :rule => :on_day(van, :rule(kind, any_of(edit rng, [Verdict.all, :part(amount), :nothing])))
    :send_back => :on_day(van, :send_back)
    :go_on_without_driver => :on_day(van, :go_on_without_driver)
    :clear => :on_day(van, :clear)
    :set_price => :set_price(rng.below(2), amount)
    :set_role => :set_role(person, any_of(edit rng, [Role.driver, :clerk, :supervisor]))
    :repay => :repay(person, amount)
    :cancel_repayment => :cancel_last_repayment(person)
    :set_limit => :set_limit(rng.below(2), any_of(edit rng, [0, 9_000, 13_500, 30_000]))
    :pay => :pay(rng.below(2), any_of(edit rng, [1, 4_500, 9_000]))
    :cancel_payment => :cancel_last_payment(rng.below(2))
    :next_date => :next_date
    :hours_pass => :hours_pass(any_of(edit rng, [1, 3, 4]))
  }
}

data Move { sort: Sort, by: Person, step: Step }

// Blind choices would nearly all be refused. So most moves are ones that the model allows, some of
// those are given to another person, and the rest are blind.
fn next_move(edit rng: Rng, model: PlainDepot, sorts: [Sort]) -> Move {
  loop {
    sort = sorts[rng.weighted(sorts.map(it => it.weight())) else panic("they have weights")]
    is_blind = rng.chance(0.08)
    for _ in 0..40 {
      (by, step) = (any_of(edit rng, Person.all), any_step(edit rng, sort))
      if step is :on_day(van, _) and model.latest_day(van) is none { continue }
      if is_blind or model.after(by, step) is not none {
        return Move {
          sort,
          by: if rng.chance(0.2) { any_of(edit rng, Person.all) } else { by },
          step,
        }
      }
    }
  }
}

test "the runs have every sort of step, both allowed and refused" {
  var allowed = Set<Sort>(), refused = Set<Sort>()
  for seed in 0..20 {
    var rng = random.new(seed), model = PlainDepot {}
    for _ in 0..moves_in_a_run {
      Move { sort, by, step } = next_move(edit rng, model, Sort.all)
      if model.after(by, step) is some(next) {
        allowed.add(sort)
        model = next
      } else {
        refused.add(sort)
      }
    }
  }

  expect allowed == Set.of(Sort.all)
  expect refused == Set.of(Sort.all.filter(sort => sort is not :next_date | :hours_pass))
}

// ## Sending them
// What a form would have shown comes from the admin's reads. If it came from the form's own query,
// that query's refusal would hide a mutation that had none.

data Scene { depot: Depot, clients: List<TestClient>, ids: List<Text>, day_ids: List<Text> = [] }

fn Scene.new(depot: Depot) -> Scene {
  clients: List<TestClient> = [depot.musa, depot.emeka, depot.ngozi, depot.bola, signed_in("admin")]
  Scene { depot, clients, ids: clients.map(client => client.send(Server.account.me()).id) }
}

fn Scene.admin(self) -> read TestClient { @clients[Int(Person.admin)] }

fn Scene.product_ids(self) -> List<Text> { [@depot.malt, @depot.soap] }

fn Scene.shop_ids(self) -> List<Text> { [@depot.mama_tobi, @depot.corner_store] }

fn Scene.listing(self, shop: Int) -> ShopListing {
  listings = @admin().send(Server.shops.list())
  listings.first_where(it => it.id == @shop_ids()[shop]) else panic("it's listed")
}

fn Scene.shop_lines(self, amounts: [Int]) -> List<ShopLine> {
  [0, 1].map(shop => ShopLine { shop_id: @shop_ids()[shop], amount: as_amount(amounts[shop]) })
}

fn Scene.cartons_of(self, product_id: Str, cartons: [Int]) -> Cartons? {
  Cartons.of(cartons[if product_id == @depot.malt { 0 } else { 1 }])
}

fn Scene.load_lines(self, cartons: [Int]) -> List<LoadLine> {
  @product_ids()
    .map(product_id => LoadLine { product_id, cartons: @cartons_of(product_id, cartons) })
}

fn Scene.load_shown(self, saved: Figures) -> LoadEntry {
  on_board = saved.load.map((product_id, line) => LoadLine {
    product_id,
    cartons: blank_if_zero(line.cartons),
  })

  others = @product_ids().filter(id => not saved.load.has(id))
  LoadEntry { lines: on_board + others.map(product_id => LoadLine { product_id, cartons: none }) }
}

fn in_naira(whole: Int) -> Naira { Naira.units(whole * 100) }

fn as_amount(whole: Int) -> Amount { Amount.of(in_naira(whole)) else panic("it's small") }

fn Scene.send_on_day(self, client: TestClient, id: Str, step: DayStep) {
  report = @admin().send(Server.day_report.of(id))
  day = report.standing
  on_board = day.figures.load.keys()
  match step {
    :correct_load(cartons) => {
      typed = LoadEntry { lines: @load_lines(cartons) }
      _ = client.send(Server.load_correction.save(id, Edit.of(@load_shown(day.figures), typed)))
    }
    :correct_price(product) => {
      listing = copy @admin().send(Server.prices.list())[product]
      (name, listed) = (listing.details.name, listing.details.price)
      on_day = day.figures.load.get(listing.id)?.price else listed
      seen = Prices { day_id: id, product_id: listing.id, name, on_day, listed }
      client.send(Server.price_correction.save(Seen.of(seen), "It was mistyped."))
    }
    :strike_out(shop) => {
      shop_id = copy @shop_ids()[shop]
      seen = Collection { day_id: id, shop_id, amount: day.figures.collected_from(shop_id) }
      client.send(Server.striking_out.save(Seen.of(seen), "It was never paid."))
    }
    :count(returned, damaged, cash, transfers, notes) => {
      lines = on_board.map(product_id => CountLine {
        product_id,
        returned: @cartons_of(product_id, returned),
        damaged: @cartons_of(product_id, damaged),
      })

      typed = CountEntry {
        lines,
        cash: as_amount(cash),
        transfers: as_amount(transfers),
        notes: @shop_lines(notes),
      }

      _ = client.send(Server.counting.save(id, Edit.of(count_shown(report), typed)))
    }
    :sell(cartons, collections) => {
      lines =
        on_board.map(product_id => SalesLine { product_id, sold: @cartons_of(product_id, cartons) })
      _ = client.send(Server.sales.save(id, Edit.of(sales_shown(day.figures), SalesEntry {
        lines,
        collections: @shop_lines(collections),
      })))
    }
    :accept(kind) => client.send(Server.shortages.accept(shortage_in(day, kind)))
    :contest(kind) => client.send(Server.shortages.contest(shortage_in(day, kind), "It wasn't me."))
    :rule(kind, verdict) => {
      (outcome, part): (Outcome, Amount?) = match verdict {
        :all => (:uphold, none)
        :part(amount) => (:reduce, as_amount(amount))
        :nothing => (:waive, none)
      }

      client.send(Server.shortages.rule(shortage_in(day, kind), outcome, part, "I've checked."))
    }
    :send_back => client.send(Server.clearing.send_back(Seen.of(day), "Check it."))
    :go_on_without_driver => client.send(Server.clearing.go_on_without_driver(Seen.of(day), "Ill."))
    :clear => client.send(Server.clearing.clear(Seen.of(day)))
  }
}

fn Scene.send(edit self, model: PlainDepot, by: Person, step: Step) {
  client = copy @clients[Int(by)]
  match step {
    :load(van, driver, cartons) => {
      van_id = if van is :ikeja { copy @depot.ikeja } else { copy @depot.yaba }
      load = NewLoad { driver_id: @ids[Int(driver)], lines: @load_lines(cartons) }
      @day_ids.push(client.send(Server.loading.send_out(van_id, load)))
    }
    :on_day(van, day_step) => {
      @send_on_day(client, @day_ids[model.latest_day(van) else panic("it has been out")], day_step)
    }
    :set_price(product, whole) => {
      listing = copy client.send(Server.prices.list())[product]
      price = Price.of(in_naira(whole)) else panic("it's above zero")
      change = Edit.of(listing.details, ProductDetails { ..listing.details, price })
      _ = client.send(Server.prices.update(listing.id, change))
    }
    :set_role(person, role) => client.send(Server.people.set_role(@ids[Int(person)], role))
    :repay(driver, amount) => {
      balance = @admin().send(Server.debts.statement(@ids[Int(driver)])).balance
      client.send(Server.debts.repay(Seen.of(balance), as_amount(amount), :cash))
    }
    :cancel_last_repayment(driver) => {
      entries = @admin().send(Server.debts.statement(@ids[Int(driver)])).entries
      id = entries.first_where(entry => entry.item is :repayment(_))?.id else "none"
      client.send(Server.debts.cancel(@ids[Int(driver)], id, "A slip."))
    }
    :set_limit(shop, limit) => {
      saved = @listing(shop).details
      change = Edit.of(saved, ShopDetails { ..saved, limit: as_amount(limit) })
      _ = client.send(Server.shops.update(@shop_ids()[shop], change))
    }
    :pay(shop, amount) => {
      debt = ShopDebt { shop_id: @shop_ids()[shop], owed: @listing(shop).owed }
      client.send(Server.payments.record(Seen.of(debt), as_amount(amount), :transfer))
    }
    :cancel_last_payment(shop) => {
      statement = @admin().send(Server.shop_statement.of(@shop_ids()[shop]))
      id = last_payment_id(statement) else "none"
      client.send(Server.payments.cancel(id, "A slip."))
    }
    :next_date => wait(24h)
    :hours_pass(hours) => wait(1h * hours)
  }
}

// A refusal has to be the mutation's own, with its reason, and not a rule that stopped it later.
fn Scene.is_taken(edit self, model: PlainDepot, by: Person, step: Step) -> Bool {
  @send(model, by, step) catch refusal {
    expect refusal.kind is :invalid | :forbidden | :not_found
    expect refusal.code != "changed_elsewhere"
    return false
  }

  true
}

// ## Comparing

fn Scene.check_day(self, model: PlainDepot, at: Int) {
  (report, day) = (@admin().send(Server.day_report.of(@day_ids[at])), copy model.days[at])
  tallies = report.standing.figures.tallies()
  for i, line in day.lines {
    found = tallies.first_where(it => it.product_id == @product_ids()[i])
    expect found.map(
      it => (Naira(it.price), Int(it.loaded), Int(it.sold), Int(it.returned), Int(it.damaged))
    )
      == line.price.map(
        price => (in_naira(price), line.loaded, line.sold, line.returned, line.damaged)
      )
  }

  for shop, id in @shop_ids() {
    dealing = report.dealings.first_where(it => it.shop_id == id)
    expect (dealing?.note else 0) == in_naira(day.notes[shop])
    expect (dealing?.collected else 0) == in_naira(day.collections[shop])
  }

  expect report.summary.date.day == 1 + day.date
  expect report.summary.stock_short == day.short(:stock).map(in_naira)
  expect report.summary.cash_short == day.short(:cash).map(in_naira)
  expect report.summary.charged == day.charged.map(in_naira)
  expect report.history.map(it => it.who.lower_ascii()) == day.history.map(it => Text(it.name))
  may_go_on = model.after(:admin, :on_day(day.van, :go_on_without_driver)) is not none
  expect report.actions.has(:go_on_without_driver)
    == (may_go_on and model.latest_day(day.van) == at)
}

fn Scene.check_debt(self, model: PlainDepot, driver: Person) {
  statement = @admin().send(Server.debts.statement(@ids[Int(driver)]))
  expect statement.balance.owed == in_naira(model.owed(driver))
}

fn Scene.check_shops(self, model: PlainDepot) {
  listings = @admin().send(Server.shops.list())
  expect listings[0].owed >= listings[1].owed
  for shop, id in @shop_ids() {
    listing = listings.first_where(it => it.id == id) else panic("it's listed")
    expect listing.owed == in_naira(model.debt(shop)) and listing.owed >= 0
    expect listing.credit_left == in_naira(max(model.limits[shop] - model.in_use(shop), 0))
    expect listing.unpaid_since
      == model.unpaid_since(shop).map(date => monday.plus_days(date) else panic("it's soon"))
  }
}

// Everyone sees the same lines, but a driver is only told where those of their own days came from.
fn Scene.check_statement(self, model: PlainDepot, shop: Int, viewer: Person) {
  statement = @clients[Int(viewer)].send(Server.shop_statement.of(@shop_ids()[shop]))
  is_staff = model.role(viewer) is not :driver
  var lines = model.payments
    .filter(it => it.shop == shop)
    .map(it => (-it.amount, it.is_canceled, Text(if is_staff { "the depot" } else { "" })))
  for at, day in model.days {
    if day.charged is none { continue }
    source = if is_staff or day.driver == viewer { copy @day_ids[at] } else { Text("") }
    for amount in [day.notes[shop], -day.collections[shop]] {
      if amount != 0 { lines.push((amount, false, source)) }
    }
  }

  shown = statement.entries.map(it => {
    source: Text = match it.source {
      :day(id, _, _) => id
      :depot(_, _, _, _) => "the depot"
      :withheld => ""
    }

    (if it.item is :note { it.amount } else { -it.amount }, it.is_canceled, source)
  })

  expect shown.sorted() == lines.map(it => (in_naira(it.0), it.1, it.2)).sorted()
  expect shown.filter(it => not it.1).sum(it => it.0) == statement.shop.owed
  expect statement.entries.map(it => it.date).reversed()
    == statement.entries.map(it => it.date).sorted()
  (collected, debt) = (model.being_collected(shop), model.debt(shop))
  expect statement.open_collections.map(it => (it.total, it.left_to_pay))
    == if collected == 0 { none } else { some((in_naira(collected), in_naira(debt - collected))) }
  expect statement.may_record == model.supervises(viewer)
}

// Someone whose role has changed sees by their new one, but never loses sight of their own days.
fn Scene.check_what_is_seen(self, model: PlainDepot, viewer: Person) {
  client = copy @clients[Int(viewer)]
  var visible = List<Text>()
  for at, day in reverse model.days {
    may_see = day.driver == viewer or model.role(viewer) is not :driver
    expect (client.send(Server.day_report.of(@day_ids[at])) succeeds) == may_see
    if may_see { visible.push(@day_ids[at]) }
  }

  expect client.send(Server.history.days(none)).days.map(day => day.id) == visible
  for shop in 0..2 { @check_statement(model, shop, viewer) }
  for other in Person.all {
    expect (client.send(Server.debts.statement(@ids[Int(other)])) succeeds)
      == (other == viewer or model.supervises(viewer))
  }
}

fn Scene.check_report(self, model: PlainDepot) {
  (report, cleared) =
    (@admin().send(Server.reports.monthly(none)), model.days.filter(day => day.charged is not none))
  expect (report.totals.days, report.open_days) == (cleared.size, model.days.size - cleared.size)
  expect report.totals.sales == in_naira(cleared.sum(day => day.sales()))
  expect report.totals.credit == in_naira(cleared.sum(day => day.notes.sum()))
  expect report.totals.collected == in_naira(cleared.sum(day => day.collections.sum()))
  expect report.totals.stock_short == in_naira(cleared.sum(day => day.short(:stock) else 0))
  expect report.totals.cash_short == in_naira(cleared.sum(day => day.short(:cash) else 0))
  expect report.totals.charged == in_naira(cleared.sum(day => day.charged else 0))
}

// Returns the model as the run has left it.
fn compare_run(depot: Depot, seed: u32, moves: Int, sorts: [Sort]) -> PlainDepot {
  var rng = random.new(seed), model = PlainDepot {}, scene = Scene(depot)
  for _ in 0..moves {
    Move { by, step, .. } = next_move(edit rng, model, sorts)
    next = model.after(by, step)
    expect scene.is_taken(model, by, step) == (next is not none)
    if next is some(changed) { model = changed }
    match step {
      :load(van, _, _) | :on_day(van, _) => if model.latest_day(van) is some(at) {
        scene.check_day(model, at)
        scene.check_debt(model, model.days[at].driver)
        scene.check_shops(model)
        if step is :on_day(_, :sell(_, _) | :strike_out(_) | :clear) {
          for shop in 0..2 { scene.check_statement(model, shop, by) }
        }
      }
      :repay(driver, _) | :cancel_last_repayment(driver) => scene.check_debt(model, driver)
      :set_limit(_, _) | :pay(_, _) | :cancel_last_payment(_) => scene.check_shops(model)
      :set_role(person, _) => scene.check_what_is_seen(model, person)
      :next_date | :hours_pass(_) => for van in Van.all {
        if model.latest_day(van) is some(at) { scene.check_day(model, at) }
      }
      :set_price(_, _) => {}
    }
  }

  for at in 0..model.days.size { scene.check_day(model, at) }
  for person in Person.all { scene.check_what_is_seen(model, person) }
  scene.check_report(model)
  model
}

test "the server takes just the steps that the model does, and shows the same figures" (seed: u32) {
  set_time_limit(5m)
  at_depot(depot => { _ = compare_run(depot, seed, moves_in_a_run, Sort.all) })
}

test "they still agree when days are corrected until people reach their limits" {
  set_time_limit(5m)
  seed: u32 = each(1, 2)
  at_depot(depot => {
    sorts: List<Sort> = [
      :load, :correct_load, :correct_price, :count, :sell, :send_back, :set_price,
    ]
    model = compare_run(depot, seed, 900, sorts)
    for person in [Person.ngozi, Person.musa] {
      expect model.days.any(day => day.correctors.count(it => it == person) == 50)
    }
  })
}

test "they still agree when shops take credit and pay it off over many days" {
  set_time_limit(5m)
  seed: u32 = each(1, 2, 3)
  at_depot(depot => {
    sorts: List<Sort> = [
      :load, :count, :sell, :accept, :clear, :set_limit, :pay, :cancel_payment, :hours_pass,
    ]
    model = compare_run(depot, seed, 600, sorts)
    expect model.cleared_days().count(day => day.notes.sum() > 0 and day.collections.sum() > 0) >= 5
    expect model.payments.any(it => it.is_canceled) and model.hour > 72
  })
}

test "they still agree when collections are struck out, and entered again" {
  set_time_limit(5m)
  seed: u32 = each(1, 2)
  at_depot(depot => {
    sorts: List<Sort> = [
      :load, :count, :sell, :strike_out, :accept, :go_on_without_driver, :send_back, :clear,
      :set_limit, :hours_pass,
    ]
    model = compare_run(depot, seed, 600, sorts)

    // It's the only correction that a supervisor makes in these runs.
    expect model.days.sum(day => day.correctors.count(by => model.supervises(by))) >= 10
  })
}
