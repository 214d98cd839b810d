// The numbers that people record for a van's day, and what they come to. Nothing here knows who is
// asking, or about the store, so the page uses it too.
part figures_proofs

import ./money { Amount, Naira, Price }

pub type Cartons = Int where 0 <= it <= 10_000, "Enter a whole number of cartons, up to 10,000."

// A form shows a blank where there are no cartons.
pub fn blank_if_zero(cartons: Cartons) -> Cartons? {
  if cartons == 0 { none } else { cartons }
}

// A load keeps each product's name and price as they were that morning, unless a supervisor
// corrects the price.
pub data Loaded { name: Text, price: Price, cartons: Cartons }

// A carton that comes back is either fit to sell or damaged, and is counted as one or the other.
pub data Returns { returned: Cartons = 0, damaged: Cartons = 0 }

// An amount for each of some shops, by their ids.
pub type ByShop = Map<Text, Amount>

pub fn total_of(amounts: ByShop) -> Naira { amounts.values().sum(amount => Naira(amount)) }

// A credit note is what a shop has left unpaid.
pub data Count {
  returns: Map<Text, Returns>,
  cash: Amount,
  transfers: Amount,
  notes: ByShop = Map(),
}

// The load and the count are a clerk's. The sales are the driver's, and so are the collections,
// which are what shops have paid toward their old debts. Cartons are by product id. What's short is
// never saved, so it can't disagree with these.
pub data Figures {
  load: Map<Text, Loaded>,
  count: Count? = none,
  sales: Map<Text, Cartons>? = none,
  collections: ByShop = Map(),
}

// Where one product's cartons went, as far as anyone has said.
pub data Tally {
  key product_id: Text,
  name: Text,
  price: Price,
  loaded: Cartons,
  sold: Cartons,
  returned: Cartons,
  damaged: Cartons,
}

// This is below zero if the driver says that they sold cartons which the clerk counted back in.
pub fn Tally.short(self) -> Int { @loaded - @sold - @returned - @damaged }

pub fn Tally.not_back(self) -> Int { @loaded - @returned - @damaged }

pub fn Figures.tally(self, product_id: Str, line: Loaded) -> Tally {
  back = @count?.returns.get(product_id) else Returns {}
  Tally {
    product_id,
    name: line.name,
    price: line.price,
    loaded: line.cartons,
    sold: @sales?.get(product_id) else 0,
    returned: back.returned,
    damaged: back.damaged,
  }
}

pub fn Figures.tallies(self) -> List<Tally> { @load.map((id, line) => @tally(id, line)) }

pub fn Figures.cartons_loaded(self) -> Int { @load.values().sum(line => line.cartons) }

pub fn Figures.load_value(self) -> Naira { @load.values().sum(line => line.price * line.cartons) }

pub fn Figures.notes(self) -> ByShop { @count?.notes else Map() }

pub fn Figures.note_from(self, shop_id: Str) -> Amount { @count?.notes.get(shop_id) else 0 }

pub fn Figures.collected_from(self, shop_id: Str) -> Amount { @collections.get(shop_id) else 0 }

// Each shop that has a note or a collection, once.
pub fn Figures.shop_ids(self) -> Set<Text> { Set.of(@notes().keys() + @collections.keys()) }

pub fn Figures.not_back_value(self) -> Naira { @tallies().sum(it => it.price * it.not_back()) }

// A shop can only owe for cartons that left the van.
pub fn Figures.covers_notes(self) -> Bool {
  @notes().is_empty() or total_of(@notes()) <= @not_back_value()
}

// A van that brings its whole load back has sold nothing, so its driver needn't say so.
pub fn Figures.lacks_sales(self) -> Bool {
  @sales is none and @tallies().any(tally => tally.not_back() > 0)
}

// With no word from the driver, what didn't come back is taken as sold. Calling it short would
// charge them for cartons whose money they had handed in. Sales that they did enter stand, as far
// as the count leaves room for them.
pub fn Figures.with_assumed_sales(self) -> Figures {
  claim identical(result.load, @load) and identical(result.count, @count)
  claim identical(result.collections, @collections)
  claim result.sales is some(sales)
    and every id, it in @load { sales.get(id) == @assumed_sold(id, it) }

  var sales = Map<Text, Cartons>()
  for product_id, line in @load {
    invariant every id, it in @load { _rest.has(id) or sales.get(id) == @assumed_sold(id, it) }

    sales[product_id] = @assumed_sold(product_id, line)
  }

  Figures { ..self, sales }
}

fn Figures.assumed_sold(self, product_id: Str, line: Loaded) -> Cartons {
  tally = @tally(product_id, line)
  room = max(tally.not_back(), 0)
  if @sales is none { room } else { min(tally.sold, room) }
}

// Only the load's lines are reconciled, so cartons of any other product would go missing unseen.
pub fn Figures.fits_load(self) -> Bool {
  (@sales is not some(sales) or sales.all((id, _) => @load.has(id)))
    and (@count is not some(count) or count.returns.all((id, _) => @load.has(id)))
}

// The two things that are reconciled, each by itself.
pub type Kind = stock | cash

// What a day comes to. `due` is what the sold cartons were worth, and `credit` is the notes' total.
pub data Sheet {
  tallies: List<Tally>,
  stock_short: Naira,
  due: Naira,
  collected: Naira,
  credit: Naira,
  handed_in: Naira,
}

// This is below zero if the notes cover cartons that the driver didn't enter as sold.
pub fn Sheet.to_hand_in(self) -> Naira { @due + @collected - @credit }

pub fn Sheet.shortage(self, kind: Kind) -> Naira {
  match kind {
    :stock => @stock_short
    :cash => max(@to_hand_in() - @handed_in, 0)
  }
}

pub fn Sheet.cash_over(self) -> Naira { max(@handed_in - @to_hand_in(), 0) }

// Returns none until the count and the sales are both in, and fit within the load together.
pub fn Figures.reconcile(self) -> Sheet? {
  count = try @count
  tallies = @tallies()
  if @lacks_sales() or tallies.any(tally => tally.short() < 0) { return none }

  stock_short = tallies.sum(tally => tally.price * tally.short())
  due = tallies.sum(tally => tally.price * tally.sold)
  Sheet {
    tallies,
    stock_short,
    due,
    collected: total_of(@collections),
    credit: total_of(count.notes),
    handed_in: count.cash + count.transfers,
  }
}
