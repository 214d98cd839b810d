// One van's day in a scene, and the steps that take it to its clearance. A step such as `counting`
// only makes the call, for anyone to send. One such as `count` has the right person send it.
import calls { Edit, ExportCall, Seen }
import server/scenarios { TestClient }
import ../share/figures { Cartons, Kind, blank_if_zero }
import ../share/money { Amount, Naira, Price }
import ./counting { CountEntry, CountLine }
import ./day_report { DayReport, Standing }
import ./depot { Depot }
import ./load_correction { LoadEntry }
import ./price_correction { Prices }
import ./sales { SalesEntry, SalesLine }
import ./shop_lines { ShopLine }
import ./shortages { Outcome, Shortage }
import ./striking_out { Collection }
import ./clearing

// One product's cartons: how many go out, and what the driver and the clerk will say of them.
pub data Cargo {
  product_id: Text,
  loaded: Cartons,
  sold: Cartons,
  returned: Cartons = 0,
  damaged: Cartons = 0,
}

// Scenes get one from depot.tests.
pub data VanDay { id: Text, driver: TestClient, cargo: List<Cargo>, depot: Depot }

pub fn VanDay.report(self) -> DayReport { @depot.bola.send(Server.day_report.of(@id)) }

// A test may give its own figure for the malt, in place of the cargo's.
fn VanDay.cartons(self, line: Cargo, usual: Cartons, for_malt: Cartons?) -> Cartons? {
  blank_if_zero(if line.product_id == @depot.malt { for_malt else usual } else { usual })
}

// ## Ngozi's steps

pub fn VanDay.counting(
  self,
  malt_returned: Cartons? = none,
  cash: Amount = 300_000,
  transfers: Amount = 50_000,
  notes: [ShopLine] = [],
) -> ExportCall<CountEntry> {
  lines = @cargo.map(it => CountLine {
    product_id: it.product_id,
    returned: @cartons(it, it.returned, malt_returned),
    damaged: blank_if_zero(it.damaged),
  })

  seen = @depot.ngozi.send(Server.counting.form(@id)).form.entry
  Server.counting.save(@id, Edit.of(seen, CountEntry { lines, cash, transfers, notes }))
}

pub fn VanDay.count(
  self,
  malt_returned: Cartons? = none,
  cash: Amount = 300_000,
  transfers: Amount = 50_000,
  notes: [ShopLine] = [],
) {
  call = @counting(malt_returned: malt_returned, cash: cash, transfers: transfers, notes: notes)
  _ = @depot.ngozi.send(call)
}

pub fn VanDay.correcting_load(self, product_id: Str, cartons: Cartons?) -> ExportCall<LoadEntry> {
  seen = @depot.ngozi.send(Server.load_correction.form(@id)).form.entry
  var entry = copy seen
  at = entry.lines.find_where(it => it.product_id == product_id) else panic("it's on the form")
  entry.lines[at].cartons = cartons
  Server.load_correction.save(@id, Edit.of(seen, entry))
}

// ## The driver's steps

pub fn VanDay.selling(self, malt: Cartons? = none) -> ExportCall<SalesEntry> {
  lines =
    @cargo.map(it => SalesLine { product_id: it.product_id, sold: @cartons(it, it.sold, malt) })
  Server.sales.save(@id, Edit.of(@driver.send(Server.sales.form(@id)).entry, SalesEntry { lines }))
}

pub fn VanDay.sell(self, malt: Cartons? = none) { _ = @driver.send(@selling(malt: malt)) }

// Saves the sales as they stand, with just this collection.
pub fn VanDay.collecting(self, shop_id: Str, amount: Amount) -> ExportCall<SalesEntry> {
  seen = @driver.send(Server.sales.form(@id)).entry
  collections: List<ShopLine> = [ShopLine { shop_id, amount }]
  Server.sales.save(@id, Edit.of(seen, SalesEntry { ..seen, collections }))
}

pub fn VanDay.collect(self, shop_id: Str, amount: Amount) {
  _ = @driver.send(@collecting(shop_id, amount))
}

pub fn shortage_in(day: Standing, kind: Kind) -> Seen<Shortage> {
  response = if kind is :stock { day.stock } else { day.cash }
  Seen.of(Shortage { day_id: day.id, kind, figures: day.figures, response })
}

pub fn VanDay.shortage(self, kind: Kind) -> Seen<Shortage> { shortage_in(@report().standing, kind) }

pub fn VanDay.accept(self, kind: Kind) { @driver.send(Server.shortages.accept(@shortage(kind))) }

pub fn VanDay.contest(self, kind: Kind) {
  @driver.send(Server.shortages.contest(@shortage(kind), "I never had them."))
}

// ## Bola's steps

pub fn VanDay.correcting_malt_price(self, on_day: Price, listed: Price) -> ExportCall<()> {
  seen = Prices { day_id: @id, product_id: @depot.malt, name: "Malt", on_day, listed }
  Server.price_correction.save(Seen.of(seen), "I typed an extra zero.")
}

pub fn VanDay.striking(self, shop_id: Str, amount: Naira) -> ExportCall<()> {
  Server.striking_out.save(Seen.of(Collection { day_id: @id, shop_id, amount }), "She never paid")
}

// If the outcome is to reduce the shortage, the driver pays ₦4,000.
pub fn VanDay.ruling(self, kind: Kind, outcome: Outcome) -> ExportCall<()> {
  Server.shortages.rule(@shortage(kind), outcome, 4_000, "I've looked into it.")
}

pub fn VanDay.standing(self) -> Seen<Standing> { Seen.of(@report().standing) }

pub fn VanDay.go_on(self) {
  @depot.bola.send(Server.clearing.go_on_without_driver(@standing(), "He's ill."))
}

pub fn VanDay.send_back(self) {
  @depot.bola.send(Server.clearing.send_back(@standing(), "Check it."))
}

pub fn VanDay.clear(self) { @depot.bola.send(Server.clearing.clear(@standing())) }

// The driver accepts whatever is short, and the day is cleared.
pub fn VanDay.settle(self) {
  for kind in Kind.all {
    if (@report().sheet?.shortage(kind) else 0) > 0 { @accept(kind) }
  }

  @clear()
}
