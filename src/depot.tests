// A small depot for scenes to work in, and the calls that take a day through its steps.
import calls { Edit, ExportCall, Seen }
import tasks
import time
import server/scenarios { Call, TestClient, wait }
import ../share/figures { Cartons, Kind }
import ../share/money { Amount, Naira, Price }
import ./counting { CountEntry, CountLine }
import ./day_report { DayReport, Standing }
import ./debts { Statement }
import ./loading { LoadLine, NewLoad }
import ./main { play }
import ./payments { ShopDebt }
import ./people { invited }
import ./prices { Details }
import ./sales { SalesEntry, SalesLine }
import ./shop_lines { ShopLine }
import ./shop_statement { ShopStatement }
import ./shops { ShopDetails, ShopListing }
import ./shortages { Outcome, Shortage }
import ./state { PaidBy }
import ./van_day { Cargo, VanDay }
import ./vans { VanDetails }
import ./clearing
import ./account

// Bola supervises, Ngozi is the clerk, and Musa and Emeka drive. The rest are ids.
pub data Depot {
  bola: TestClient,
  ngozi: TestClient,
  musa: TestClient,
  emeka: TestClient,
  ngozi_id: Text,
  musa_id: Text,
  emeka_id: Text,
  malt: Text,
  soap: Text,
  ikeja: Text,
  yaba: Text,
  mama_tobi: Text,
  corner_store: Text,
}

pub fn at_depot(scene: fn(Depot)) { play(() => scene(open_depot())) }

// Takes a time in Lagos, as in "2027-03-02 08:00". A scene starts at 10:00 on Monday 2027-03-01.
pub fn wait_until(lagos_time: Str) {
  at = time.parse("{lagos_time.replace(" ", "T")}:00+01:00") else panic("that's a time")
  wait(at - Clock.now())
}

// Sends the calls together, in each order that they could be served, and has `check` look at the
// outcome of each run. It's given the replies' statuses, in the order of the calls.
pub fn at_once(requests: [Call], check: fn(List<Int>)) {
  simulate(only: [], () => check(tasks.map(requests, request => request.send().status())))
}

// Adds the malt and the soap, unless they're listed already, and returns their ids.
pub fn stock_price_list(supervisor: TestClient) -> (Text, Text) {
  malt = listed(supervisor, Details { name: "Malt", price: 9_000 })
  (malt, listed(supervisor, Details { name: "Soap", category: :soap, price: 14_500 }))
}

fn listed(supervisor: TestClient, details: Details) -> Text {
  listings = supervisor.send(Server.prices.list())
  if listings.first_where(it => it.details == details) is some(found) { return found.id }
  supervisor.send(Server.prices.add(details))
}

// The same for Mama Tobi, whose limit is ₦100,000, and Corner Store, whose limit is ₦500,000.
pub fn list_shops(supervisor: TestClient) -> (Text, Text) {
  mama_tobi = listed_shop(supervisor, ShopDetails { name: "Mama Tobi", limit: 100_000 })
  (mama_tobi, listed_shop(supervisor, ShopDetails { name: "Corner Store", limit: 500_000 }))
}

fn listed_shop(supervisor: TestClient, details: ShopDetails) -> Text {
  listings = supervisor.send(Server.shops.list())
  if listings.first_where(it => it.details == details) is some(found) { return found.id }
  supervisor.send(Server.shops.add(details))
}

// `tag` goes after each person's and van's name, for a test that opens two of these on one server.
pub fn open_depot(tag: Str = "") -> Depot {
  (bola, _) = invited("Bola{tag}", :supervisor)
  (ngozi, ngozi_id) = invited("Ngozi{tag}", :clerk)
  ((musa, musa_id), (emeka, emeka_id)) = (invited("Musa{tag}"), invited("Emeka{tag}"))
  (malt, soap) = stock_price_list(bola)
  ikeja = bola.send(Server.vans.add(VanDetails {
    name: "Ikeja{tag}",
    plate: "KJA-482XA{tag.first_bytes(4)}",
  }))

  yaba = bola.send(Server.vans.add(VanDetails {
    name: "Yaba{tag}",
    plate: "LND-17AB{tag.first_bytes(4)}",
  }))

  (mama_tobi, corner_store) = list_shops(bola)
  Depot {
    bola,
    ngozi,
    musa,
    emeka,
    ngozi_id,
    musa_id,
    emeka_id,
    malt,
    soap,
    ikeja,
    yaba,
    mama_tobi,
    corner_store,
  }
}

// The same depot, in which the helpers below act for Emeka and the Yaba van.
pub fn Depot.for_emeka(self) -> Depot {
  Depot { ..self, musa: @emeka, musa_id: @emeka_id, ikeja: @yaba }
}

pub fn Depot.list_malt_at(self, price: Price) {
  listing =
    @bola.send(Server.prices.list()).first_where(it => it.id == @malt) else panic("it's listed")
  _ = @bola.send(Server.prices.update(@malt, Edit.of(listing.details, Details {
    ..listing.details,
    price,
  })))
}

pub fn Depot.shop(self, id: Str) -> ShopListing {
  @bola.send(Server.shops.list()).first_where(it => it.id == id) else panic("it's listed")
}

// What Mama Tobi owes, her credit left, and the day of the month of her oldest unpaid note.
pub fn Depot.tobi(self) -> (Naira, Naira, Int?) {
  shop = @shop(@mama_tobi)
  (shop.owed, shop.credit_left, shop.unpaid_since.map(date => Int(date.day)))
}

pub fn Depot.setting_limit(self, id: Str, limit: Amount) -> ExportCall<ShopDetails> {
  saved = @shop(id).details
  Server.shops.update(id, Edit.of(saved, ShopDetails { ..saved, limit }))
}

pub fn Depot.loading(
  self,
  van_id: Str,
  driver_id: Str,
  malt: Cartons = 40,
  soap: Cartons = 10,
) -> ExportCall<Text> {
  lines: List<LoadLine> = [
    LoadLine { product_id: @malt, cartons: malt },
    LoadLine { product_id: @soap, cartons: soap },
  ]

  Server.loading.send_out(van_id, NewLoad { driver_id, lines })
}

// Sends Musa out in the Ikeja van with 40 cartons of malt and 10 of soap, and returns the day's id.
pub fn Depot.loaded_day(self) -> Text { @ngozi.send(@loading(@ikeja, @musa_id)) }

pub fn Depot.report(self, id: Str) -> DayReport { @bola.send(Server.day_report.of(id)) }

// Counts 1 carton of malt damaged and 4 of soap returned, with these.
pub fn Depot.counting(
  self,
  id: Str,
  malt_returned: Cartons = 7,
  cash: Amount = 300_000,
  transfers: Amount = 50_000,
  notes: [ShopLine] = [],
) -> ExportCall<CountEntry> {
  lines: List<CountLine> = [
    CountLine { product_id: @malt, returned: malt_returned, damaged: 1 },
    CountLine { product_id: @soap, returned: 4, damaged: none },
  ]

  seen = @ngozi.send(Server.counting.form(id)).form.entry
  Server.counting.save(id, Edit.of(seen, CountEntry { lines, cash, transfers, notes }))
}

pub fn Depot.count(self, id: Str, malt_returned: Cartons = 7, cash: Amount = 300_000) {
  _ = @ngozi.send(@counting(id, malt_returned: malt_returned, cash: cash))
}

pub fn Depot.from_tobi(self, amount: Amount) -> List<ShopLine> {
  [ShopLine { shop_id: @mama_tobi, amount }]
}

// The usual count, with all its money in cash.
pub fn Depot.count_with(self, id: Str, cash: Amount, notes: [ShopLine]) {
  _ = @ngozi.send(@counting(id, cash: cash, transfers: 0, notes: notes))
}

// Musa says that he sold 6 cartons of soap, and this many of malt.
pub fn Depot.selling(self, id: Str, malt: Cartons = 30) -> ExportCall<SalesEntry> {
  lines: List<SalesLine> = [
    SalesLine { product_id: @malt, sold: malt },
    SalesLine { product_id: @soap, sold: 6 },
  ]
  Server.sales.save(id, Edit.of(@musa.send(Server.sales.form(id)).entry, SalesEntry { lines }))
}

pub fn Depot.sell(self, id: Str, malt: Cartons = 30) { _ = @musa.send(@selling(id, malt: malt)) }

// Musa saves the sales as they stand, with this collection.
pub fn Depot.collecting(
  self,
  id: Str,
  amount: Amount,
  from: Str? = none,
) -> ExportCall<SalesEntry> {
  seen = @musa.send(Server.sales.form(id)).entry
  collections: List<ShopLine> = [ShopLine { shop_id: from else @mama_tobi, amount }]
  Server.sales.save(id, Edit.of(seen, SalesEntry { ..seen, collections }))
}

pub fn Depot.collect(self, id: Str, amount: Amount) { _ = @musa.send(@collecting(id, amount)) }

// Returns a day of Musa's that's ₦18,000 short of stock, and ₦7,000 short of cash, less any notes.
pub fn Depot.short_day(self, notes: [ShopLine] = []) -> Text {
  id = @loaded_day()
  _ = @ngozi.send(@counting(id, notes: notes))
  @sell(id)
  id
}

pub fn Depot.shortage(self, day_id: Str, kind: Kind) -> Seen<Shortage> {
  day = @report(day_id).standing
  response = if kind is :stock { day.stock } else { day.cash }
  Seen.of(Shortage { day_id, kind, figures: day.figures, response })
}

pub fn Depot.accept(self, id: Str, kind: Kind) {
  @musa.send(Server.shortages.accept(@shortage(id, kind)))
}

pub fn Depot.contest(self, id: Str, kind: Kind) {
  @musa.send(Server.shortages.contest(@shortage(id, kind), "I never had them."))
}

// If the outcome is to reduce the shortage, the driver pays ₦4,000.
pub fn Depot.ruling(self, id: Str, kind: Kind, outcome: Outcome) -> ExportCall<()> {
  Server.shortages.rule(@shortage(id, kind), outcome, 4_000, "I've looked into it.")
}

pub fn Depot.standing(self, id: Str) -> Seen<Standing> { Seen.of(@report(id).standing) }

pub fn Depot.go_on(self, id: Str) {
  @bola.send(Server.clearing.go_on_without_driver(@standing(id), "He's ill."))
}

pub fn Depot.send_back(self, id: Str) {
  @bola.send(Server.clearing.send_back(@standing(id), "Check it."))
}

pub fn Depot.clear(self, id: Str) { @bola.send(Server.clearing.clear(@standing(id))) }

// Returns a short day that has cost Musa ₦4,000 by a ruling on its stock, and ₦7,000 for its cash.
pub fn Depot.cleared_day(self, notes: [ShopLine] = []) -> Text {
  id = @short_day(notes: notes)
  @accept(id, :cash)
  @contest(id, :stock)
  @bola.send(@ruling(id, :stock, :reduce))
  @clear(id)
  id
}

// Musa accepts whatever is short, and the day is cleared.
pub fn Depot.settle(self, id: Str) {
  for kind in Kind.all {
    if (@report(id).sheet?.shortage(kind) else 0) > 0 { @accept(id, kind) }
  }

  @clear(id)
}

// Returns a cleared day that has left Mama Tobi owing ₦90,000, and Musa ₦25,000.
pub fn Depot.credit_day(self) -> Text {
  id = @loaded_day()
  @sell(id)
  @count_with(id, 260_000, @from_tobi(90_000))
  @settle(id)
  id
}

// Sends Emeka out with 10 cartons of malt, and returns the day's id once he has sold them all.
pub fn Depot.malt_day(self) -> Text {
  id = @ngozi.send(@loading(@yaba, @emeka_id, malt: 10, soap: 0))
  entry = SalesEntry { lines: [SalesLine { product_id: @malt, sold: 10 }] }
  _ = @emeka.send(Server.sales.save(id, Edit.of(@emeka.send(Server.sales.form(id)).entry, entry)))
  id
}

pub fn Depot.counting_malt_day(
  self,
  id: Str,
  cash: Amount,
  note: Amount = 0,
) -> ExportCall<CountEntry> {
  seen = @ngozi.send(Server.counting.form(id)).form.entry
  Server.counting.save(id, Edit.of(seen, CountEntry { ..seen, cash, notes: @from_tobi(note) }))
}

pub fn Depot.count_malt_day(self, id: Str, cash: Amount, note: Amount = 0) {
  _ = @ngozi.send(@counting_malt_day(id, cash, note: note))
}

// Takes the depot to Tuesday, with Mama Tobi owing ₦90,000, and returns Emeka's day of malt.
pub fn Depot.tuesday(self) -> Text {
  _ = @credit_day()
  wait(24h)
  @malt_day()
}

// ## Days

// Musa takes out the Ikeja van, and Emeka the Yaba.
pub type Driver = musa | emeka

// Once this is sold and counted, 2 cartons of malt are missing, and ₦357,000 is due.
pub fn Depot.usual_cargo(self) -> List<Cargo> {
  [
    Cargo { product_id: @malt, loaded: 40, sold: 30, returned: 7, damaged: 1 },
    Cargo { product_id: @soap, loaded: 10, sold: 6, returned: 4 },
  ]
}

pub fn Depot.send_out(self, van_id: Str, driver: TestClient, cargo: [Cargo]) -> VanDay {
  lines = cargo.map(it => LoadLine { product_id: it.product_id, cartons: it.loaded })
  load = NewLoad { driver_id: driver.send(Server.account.me()).id, lines }
  VanDay { id: @ngozi.send(Server.loading.send_out(van_id, load)), driver, cargo, depot: self }
}

fn Depot.day_of(self, driver: Driver, cargo: [Cargo]) -> VanDay {
  match driver {
    :musa => @send_out(@ikeja, @musa, cargo)
    :emeka => @send_out(@yaba, @emeka, cargo)
  }
}

// It's on the road, with the usual cargo.
pub fn Depot.loaded_day_of(self, driver: Driver) -> VanDay { @day_of(driver, @usual_cargo()) }

// It's ₦18,000 short of stock, and ₦7,000 short of cash, less any notes.
pub fn Depot.short_day_of(self, driver: Driver, notes: [ShopLine] = []) -> VanDay {
  day = @loaded_day_of(driver)
  day.count(notes: notes)
  day.sell()
  day
}

// It has cost the driver ₦4,000 by a ruling on its stock, and ₦7,000 for its cash, less any notes.
pub fn Depot.cleared_day_of(self, driver: Driver, notes: [ShopLine] = []) -> VanDay {
  day = @short_day_of(driver, notes: notes)
  day.accept(:cash)
  day.contest(:stock)
  @bola.send(day.ruling(:stock, :reduce))
  day.clear()
  day
}

// It's cleared, and has left Mama Tobi owing ₦90,000, and the driver ₦25,000.
pub fn Depot.credit_day_of(self, driver: Driver) -> VanDay {
  day = @loaded_day_of(driver)
  day.sell()
  day.count(cash: 260_000, transfers: 0, notes: @from_tobi(90_000))
  day.settle()
  day
}

// The driver took just 10 cartons of malt, and has sold them all for ₦90,000. It isn't counted yet.
pub fn Depot.malt_day_of(self, driver: Driver) -> VanDay {
  day = @day_of(driver, [Cargo { product_id: @malt, loaded: 10, sold: 10 }])
  day.sell()
  day
}

// A day of malt on Tuesday, when Mama Tobi owes ₦90,000 from Musa's day of credit on Monday.
pub fn Depot.tuesday_of(self, driver: Driver) -> VanDay {
  _ = @credit_day_of(:musa)
  wait(24h)
  @malt_day_of(driver)
}

// ## Debts

pub fn Depot.driver_statement(self, driver_id: Str) -> Statement {
  @bola.send(Server.debts.statement(driver_id))
}

pub fn Depot.repaying(self, driver_id: Str, amount: Amount) -> ExportCall<()> {
  Server.debts.repay(Seen.of(@driver_statement(driver_id).balance), amount, :cash)
}

// What the shop owes, its credit left, and the day of the month of its oldest unpaid note.
pub fn Depot.credit_of(self, shop_id: Str) -> (Naira, Naira, Int?) {
  shop = @shop(shop_id)
  (shop.owed, shop.credit_left, shop.unpaid_since.map(date => Int(date.day)))
}

pub fn Depot.shop_statement(self, shop_id: Str) -> ShopStatement {
  @ngozi.send(Server.shop_statement.of(shop_id))
}

pub fn Depot.paying(self, shop_id: Str, amount: Amount, means: PaidBy = :cash) -> ExportCall<()> {
  Server.payments.record(Seen.of(ShopDebt { shop_id, owed: @shop(shop_id).owed }), amount, means)
}

pub fn last_payment_id(statement: ShopStatement) -> Text? {
  for entry in statement.entries {
    if entry.source is :depot(id, _, _, _) { return id }
  }

  none
}

pub fn Depot.canceling_last_payment(self, shop_id: Str) -> ExportCall<()> {
  id = last_payment_id(@shop_statement(shop_id)) else panic("it has paid")
  Server.payments.cancel(id, "Wrong shop.")
}
