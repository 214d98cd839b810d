// A small depot for scenes to work in, with the days that they start from and the calls about its
// lists and debts. van_day.tests has the steps of a day.
import calls { Edit, ExportCall, Seen }
import tasks
import test_tabs { BrowserTab, css }
import time
import server/scenarios { Call, TestClient, wait }
import ../share/money { Amount, Naira, Price }
import ./debts { DriverStatement }
import ./loading { LoadLine, NewLoad }
import ./main { play }
import ./payments { ShopDebt }
import ./people { invited }
import ./prices { ProductDetails }
import ./shop_lines { ShopLine }
import ./shop_statement { ShopStatement }
import ./shops { ShopDetails, ShopListing }
import ./state { PaidBy }
import ./van_day { Cargo, VanDay }
import ./vans { VanDetails }

// Bola supervises, Ngozi is the clerk, and Musa and Emeka drive. The rest are ids.
pub data Depot {
  bola: TestClient,
  ngozi: TestClient,
  musa: TestClient,
  emeka: TestClient,
  ngozi_id: Text,
  musa_id: Text,
  emeka_id: Text,
  malt: Text,
  soap: Text,
  ikeja: Text,
  yaba: Text,
  mama_tobi: Text,
  corner_store: Text,
}

pub fn at_depot(scene: fn(Depot)) { play(() => scene(open_depot())) }

// Takes a time in Lagos, as in "2027-03-02 08:00". A scene starts at 10:00 on Monday 2027-03-01.
pub fn wait_until(lagos_time: Str) {
  at = time.parse("{lagos_time.replace(" ", "T")}:00+01:00") else panic("that's a time")
  wait(at - Clock.now())
}

// Sends the calls together, in runs that serve them in different orders, and has `check` look at
// the outcome of each. It's given the replies' statuses, in the order of the calls.
pub fn at_once(requests: [Call], check: fn(List<Int>)) {
  simulate(only: [], () => check(tasks.map(requests, request => request.send().status())))
}

// Each field that has a refusal under it, by its label, with that refusal.
pub fn field_errors(tab: BrowserTab) -> List<(Text, Text)> {
  labels = tab.texts(css("label:has(+ .field-error)"))
  errors = tab.texts(css(".field-error"))
  expect labels.size == errors.size
  List.filled_by(errors.size, i => (copy labels[i], copy errors[i]))
}

// Adds the malt and the soap, unless they're listed already, and returns their ids.
pub fn stock_price_list(supervisor: TestClient) -> (Text, Text) {
  malt = listed(supervisor, ProductDetails { name: "Malt", price: 9_000 })
  (malt, listed(supervisor, ProductDetails { name: "Soap", category: :soap, price: 14_500 }))
}

fn listed(supervisor: TestClient, details: ProductDetails) -> Text {
  listings = supervisor.send(Server.prices.list())
  if listings.first_where(it => it.details == details) is some(found) { return found.id }
  supervisor.send(Server.prices.add(details))
}

// The same for Mama Tobi, whose limit is ₦100,000, and Corner Store, whose limit is ₦500,000.
pub fn list_shops(supervisor: TestClient) -> (Text, Text) {
  mama_tobi = listed_shop(supervisor, ShopDetails { name: "Mama Tobi", limit: 100_000 })
  (mama_tobi, listed_shop(supervisor, ShopDetails { name: "Corner Store", limit: 500_000 }))
}

fn listed_shop(supervisor: TestClient, details: ShopDetails) -> Text {
  listings = supervisor.send(Server.shops.list())
  if listings.first_where(it => it.details == details) is some(found) { return found.id }
  supervisor.send(Server.shops.add(details))
}

// `tag` goes after each person's and van's name, for a test that opens two of these on one server.
pub fn open_depot(tag: Str = "") -> Depot {
  (bola, _) = invited("Bola{tag}", :supervisor)
  (ngozi, ngozi_id) = invited("Ngozi{tag}", :clerk)
  ((musa, musa_id), (emeka, emeka_id)) = (invited("Musa{tag}"), invited("Emeka{tag}"))
  (malt, soap) = stock_price_list(bola)
  ikeja = bola.send(Server.vans.add(VanDetails {
    name: "Ikeja{tag}",
    plate: "KJA-482XA{tag.first_bytes(4)}",
  }))

  yaba = bola.send(Server.vans.add(VanDetails {
    name: "Yaba{tag}",
    plate: "LND-17AB{tag.first_bytes(4)}",
  }))

  (mama_tobi, corner_store) = list_shops(bola)
  Depot {
    bola,
    ngozi,
    musa,
    emeka,
    ngozi_id,
    musa_id,
    emeka_id,
    malt,
    soap,
    ikeja,
    yaba,
    mama_tobi,
    corner_store,
  }
}

// ## Lists

pub fn Depot.list_malt_at(self, price: Price) {
  listing =
    @bola.send(Server.prices.list()).first_where(it => it.id == @malt) else panic("it's listed")
  _ = @bola.send(Server.prices.update(@malt, Edit.of(listing.details, ProductDetails {
    ..listing.details,
    price,
  })))
}

pub fn Depot.shop(self, id: Str) -> ShopListing {
  @bola.send(Server.shops.list()).first_where(it => it.id == id) else panic("it's listed")
}

pub fn Depot.setting_limit(self, id: Str, limit: Amount) -> ExportCall<ShopDetails> {
  saved = @shop(id).details
  Server.shops.update(id, Edit.of(saved, ShopDetails { ..saved, limit }))
}

pub fn Depot.from_tobi(self, amount: Amount) -> List<ShopLine> {
  [ShopLine { shop_id: @mama_tobi, amount }]
}

// ## Days

// Musa takes out the Ikeja van, and Emeka the Yaba.
pub type Driver = musa | emeka

// Once this is sold and counted, 2 cartons of malt are missing, and ₦357,000 is due.
pub fn Depot.usual_cargo(self) -> List<Cargo> {
  [
    Cargo { product_id: @malt, loaded: 40, sold: 30, returned: 7, damaged: 1 },
    Cargo { product_id: @soap, loaded: 10, sold: 6, returned: 4 },
  ]
}

// With no `cargo`, it's the usual one.
pub fn Depot.loading(
  self,
  van_id: Str,
  driver_id: Str,
  cargo: List<Cargo>? = none,
) -> ExportCall<Text> {
  lines = (cargo else @usual_cargo()).map(it => LoadLine {
    product_id: it.product_id,
    cartons: it.loaded,
  })

  Server.loading.send_out(van_id, NewLoad { driver_id, lines })
}

pub fn Depot.send_out(
  self,
  van_id: Str,
  driver: TestClient,
  driver_id: Str,
  cargo: [Cargo],
) -> VanDay {
  id = @ngozi.send(@loading(van_id, driver_id, cargo: cargo.list()))
  VanDay { id, driver, cargo, depot: self }
}

fn Depot.day_of(self, driver: Driver, cargo: [Cargo]) -> VanDay {
  match driver {
    :musa => @send_out(@ikeja, @musa, @musa_id, cargo)
    :emeka => @send_out(@yaba, @emeka, @emeka_id, cargo)
  }
}

// It's on the road, with the usual cargo.
pub fn Depot.loaded_day_of(self, driver: Driver) -> VanDay { @day_of(driver, @usual_cargo()) }

// It's ₦18,000 short of stock, and ₦7,000 short of cash, less any notes.
pub fn Depot.short_day_of(self, driver: Driver, notes: [ShopLine] = []) -> VanDay {
  day = @loaded_day_of(driver)
  day.count(notes: notes)
  day.sell()
  day
}

// It has cost the driver ₦4,000 by a ruling on its stock, and ₦7,000 for its cash, less any notes.
pub fn Depot.cleared_day_of(self, driver: Driver, notes: [ShopLine] = []) -> VanDay {
  day = @short_day_of(driver, notes: notes)
  day.accept(:cash)
  day.contest(:stock)
  @bola.send(day.ruling(:stock, :reduce))
  day.clear()
  day
}

// It's cleared, and has left Mama Tobi owing ₦90,000, and the driver ₦25,000.
pub fn Depot.credit_day_of(self, driver: Driver) -> VanDay {
  day = @loaded_day_of(driver)
  day.sell()
  day.count(cash: 260_000, transfers: 0, notes: @from_tobi(90_000))
  day.settle()
  day
}

// The driver took just 10 cartons of malt, and has sold them all for ₦90,000. It isn't counted yet.
pub fn Depot.malt_day_of(self, driver: Driver) -> VanDay {
  day = @day_of(driver, [Cargo { product_id: @malt, loaded: 10, sold: 10 }])
  day.sell()
  day
}

// A day of malt on Tuesday, when Mama Tobi owes ₦90,000 from Musa's day of credit on Monday.
pub fn Depot.tuesday_of(self, driver: Driver) -> VanDay {
  _ = @credit_day_of(:musa)
  wait(24h)
  @malt_day_of(driver)
}

// ## Debts

pub fn Depot.driver_statement(self, driver_id: Str) -> DriverStatement {
  @bola.send(Server.debts.statement(driver_id))
}

pub fn Depot.repaying(self, driver_id: Str, amount: Amount) -> ExportCall<()> {
  Server.debts.repay(Seen.of(@driver_statement(driver_id).balance), amount, :cash)
}

// What the shop owes, its credit left, and the day of the month of its oldest unpaid note.
pub fn Depot.credit_of(self, shop_id: Str) -> (Naira, Naira, Int?) {
  shop = @shop(shop_id)
  (shop.owed, shop.credit_left, shop.unpaid_since.map(date => Int(date.day)))
}

pub fn Depot.shop_statement(self, shop_id: Str) -> ShopStatement {
  @ngozi.send(Server.shop_statement.of(shop_id))
}

pub fn Depot.paying(self, shop_id: Str, amount: Amount, means: PaidBy = :cash) -> ExportCall<()> {
  Server.payments.record(Seen.of(ShopDebt { shop_id, owed: @shop(shop_id).owed }), amount, means)
}

pub fn last_payment_id(statement: ShopStatement) -> Text? {
  for entry in statement.entries {
    if entry.source is :depot(id, _, _, _) { return id }
  }

  none
}

pub fn Depot.canceling_last_payment(self, shop_id: Str) -> ExportCall<()> {
  id = last_payment_id(@shop_statement(shop_id)) else panic("it has paid")
  Server.payments.cancel(id, "Wrong shop.")
}
