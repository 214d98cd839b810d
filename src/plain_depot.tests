// A plain model of the depot, for any_order.tests. It's written from NOTES.md, and uses none of the
// server's code. Amounts are in whole naira, and each list of two is the malt and then the soap,
// or Mama Tobi and then Corner Store.
import ../share/figures { Kind }
import ./roles { Role }

pub type Person = musa | emeka | ngozi | bola | admin
pub type Van = ikeja | yaba
pub type Verdict = all | part(Int) | nothing

// These are done to a van's latest day.
pub type DayStep =
  | correct_load(cartons: List<Int>)
  | correct_price(product: Int)
  | strike_out(shop: Int)
  | count(returned: List<Int>, damaged: List<Int>, cash: Int, transfers: Int, notes: List<Int>)
  | sell(cartons: List<Int>, collections: List<Int>)
  | accept(Kind)
  | contest(Kind)
  | rule(Kind, Verdict)
  | send_back
  | go_on_without_driver
  | clear

pub type Step =
  | load(Van, driver: Person, cartons: List<Int>)
  | on_day(Van, DayStep)
  | set_price(product: Int, price: Int)
  | set_role(Person, Role)
  | repay(Person, amount: Int)
  | cancel_last_repayment(Person)
  | set_limit(shop: Int, limit: Int)
  | pay(shop: Int, amount: Int)
  | cancel_last_payment(shop: Int)
  | next_date
  | hours_pass(Int)

// `price` is none for a product that has never been on the van.
pub data Line {
  price: Int? = none,
  loaded: Int = 0,
  sold: Int = 0,
  returned: Int = 0,
  damaged: Int = 0,
}

fn Line.not_back(self) -> Int { @loaded - @returned - @damaged }

pub type Said = nothing | agreed | disputed | ruled(Int)

pub data PlainDay {
  van: Van,
  driver: Person,
  date: Int,
  worked_at: Int = 0,  // the hour in which the staff last counted or corrected it
  lines: List<Line> = [Line {}, Line {}],
  money: (Int, Int)? = none,
  notes: List<Int> = [0, 0],
  collections: List<Int> = [0, 0],
  has_sales: Bool = false,
  entered_sales: List<Int>? = none,  // as the driver gave them
  is_sent_back: Bool = false,
  said: List<Said> = [:nothing, :nothing],
  charged: Int? = none,
  clerks: List<Person> = [],
  history: List<Person> = [],
  correctors: List<Person> = [],  // once for each correction
}

pub fn PlainDay.sales(self) -> Int { @lines.sum(line => line.sold * (line.price else 0)) }

pub fn PlainDay.short(self, kind: Kind) -> Int? {
  (cash, transfers) = try @money
  if @is_sent_back or @lines.any(line => line.sold > line.not_back()) { return none }
  if not @has_sales and @lines.any(line => line.not_back() > 0) { return none }
  match kind {
    :stock => @lines.sum(line => (line.not_back() - line.sold) * (line.price else 0))
    :cash => max(@sales() + @collections.sum() - @notes.sum() - cash - transfers, 0)
  }
}

fn PlainDay.cost(self, kind: Kind) -> Int? {
  short = try @short(kind)
  match @said[Int(kind)] {
    :agreed => short
    :ruled(charge) => charge
    :nothing | :disputed => if short == 0 { 0 } else { none }
  }
}

fn PlainDay.is_unanswered(self, kind: Kind) -> Bool {
  (@short(kind) else 0) > 0 and @said[Int(kind)] is :nothing
}

fn PlainDay.is_for(self, step: DayStep, by: Person, role: Role) -> Bool {
  match step {
    :correct_load(_) | :count(_, _, _, _, _) => role is :clerk and by != @driver
    :sell(_, _) | :accept(_) | :contest(_) => by == @driver
    else => role is :supervisor | :admin and by != @driver and not @clerks.has(by)
  }
}

fn PlainDay.would_be_corrected_by(self, step: DayStep) -> Bool {
  match step {
    :correct_load(_) | :correct_price(_) | :strike_out(_) => true
    :count(_, _, _, _, _) => @money is not none and not @is_sent_back
    :sell(_, _) => @entered_sales is not none
    else => false
  }
}

fn PlainDay.load(edit self, cartons: [Int], prices: [Int]) -> Bool {
  for i, loaded in cartons {
    @lines[i].loaded = loaded
    if loaded > 0 and @lines[i].price is none { @lines[i].price = prices[i] }
  }

  cartons.sum() > 0 and @lines.all(line => line.not_back() >= 0)
}

// Returns whether the step is allowed. If it isn't, the day may be left half changed.
fn PlainDay.follow(edit self, step: DayStep, prices: [Int], hour: Int) -> Bool {
  is_counted = @money is not none and not @is_sent_back
  match step {
    :correct_load(_) | :correct_price(_) | :strike_out(_) | :count(_, _, _, _, _) | :sell(_, _)
      if @said != [:nothing, :nothing] => return false
    :correct_load(cartons) => return @load(cartons, prices)
    :correct_price(i) if @lines[i].price is none or @lines[i].price == prices[i] => return false
    :correct_price(i) => @lines[i].price = prices[i]
    :strike_out(shop) if @collections[shop] == 0 => return false
    :strike_out(shop) => @collections[shop] = 0
    :count(returned, damaged, cash, transfers, notes) => {
      for i in 0..2 {
        if @lines[i].price is none { continue }
        (@lines[i].returned, @lines[i].damaged) = (returned[i], damaged[i])
      }

      (@money, @notes, @is_sent_back) = ((cash, transfers), notes, false)
      return @lines.all(line => line.not_back() >= 0)
    }
    :sell(cartons, collections) => {
      @collections = collections
      for i in 0..2 {
        if @lines[i].price is not none { @lines[i].sold = cartons[i] }
      }

      (@has_sales, @entered_sales) = (true, @lines.map(line => line.sold))
      return @lines.all(line => line.sold <= line.loaded)
    }
    :accept(kind) | :contest(kind) => {
      if not @is_unanswered(kind) { return false }
      @said[Int(kind)] = if step is :accept(_) { :agreed } else { :disputed }
    }
    :rule(kind, verdict) => {
      short = @short(kind) else 0
      charge = match verdict {
        :all => short
        :part(amount) => amount
        :nothing => 0
      }

      if short == 0 or charge > short or @said[Int(kind)] is :nothing | :agreed { return false }
      @said[Int(kind)] = :ruled(charge)
    }
    :send_back | :go_on_without_driver if not is_counted => return false
    :send_back => {
      (@is_sent_back, @said) = (true, [:nothing, :nothing])
      @has_sales = @entered_sales is not none
      for i in 0..2 { @lines[i].sold = @entered_sales?.get(i) else 0 }
    }
    :go_on_without_driver if hour / 24 == @date or hour < @worked_at + 4 => return false
    :go_on_without_driver => {
      if @short(:stock) is none {
        for edit line in @lines {
          if not @has_sales or line.sold > line.not_back() { line.sold = line.not_back() }
        }

        @has_sales = true
      } else if not Kind.all.any(kind => @is_unanswered(kind)) {
        return false
      }

      @said = @said.map(said => if said is :nothing { :disputed } else { said })
    }
    :clear => @charged = (@cost(:stock) else return false) + (@cost(:cash) else return false)
  }

  true
}

pub data Repaid { driver: Person, amount: Int, is_canceled: Bool = false }

pub data Paid { shop: Int, amount: Int, is_canceled: Bool = false }

pub data PlainDepot {
  roles: List<Role> = [:driver, :driver, :clerk, :supervisor, :admin],
  prices: List<Int> = [9_000, 14_500],
  hour: Int = 10,  // since the first date began
  days: List<PlainDay> = [],
  repayments: List<Repaid> = [],
  limits: List<Int> = [100_000, 500_000],
  payments: List<Paid> = [],
}

pub fn PlainDepot.role(self, person: Person) -> Role { @roles[Int(person)] }

pub fn PlainDepot.supervises(self, person: Person) -> Bool { @role(person) is :supervisor | :admin }

pub fn PlainDepot.latest_day(self, van: Van) -> Int? {
  @days.find_last_where(day => day.van == van)
}

pub fn PlainDepot.owed(self, driver: Person) -> Int {
  @days.sum(day => if day.driver == driver { day.charged else 0 } else { 0 })
    - @repayments.sum(it => if it.driver == driver and not it.is_canceled { it.amount } else { 0 })
}

pub fn PlainDepot.cleared_days(self) -> List<PlainDay> {
  @days.filter(day => day.charged is not none)
}

fn PlainDepot.open_days(self) -> List<PlainDay> { @days.filter(day => day.charged is none) }

fn PlainDepot.paid_by(self, shop: Int) -> Int {
  @cleared_days().sum(day => day.collections[shop])
    + @payments.sum(it => if it.shop == shop and not it.is_canceled { it.amount } else { 0 })
}

pub fn PlainDepot.debt(self, shop: Int) -> Int {
  @cleared_days().sum(day => day.notes[shop]) - @paid_by(shop)
}

pub fn PlainDepot.in_use(self, shop: Int) -> Int {
  @debt(shop) + @open_days().sum(day => max(day.notes[shop] - day.collections[shop], 0))
}

pub fn PlainDepot.being_collected(self, shop: Int) -> Int {
  @open_days().sum(day => day.collections[shop])
}

// This pays off the notes one at a time from the oldest, where the server starts from the newest.
pub fn PlainDepot.unpaid_since(self, shop: Int) -> Int? {
  var money = @paid_by(shop)
  for day in @cleared_days().sorted_by(day => day.date) {
    if day.notes[shop] > money { return day.date }
    money -= day.notes[shop]
  }

  none
}

// Returns the depot after the step, or none if that person may not take it now.
pub fn PlainDepot.after(self, by: Person, step: Step) -> PlainDepot? {
  var next = copy self
  match step {
    :load(van, driver, cartons) => {
      is_held = @days.any(day => day.charged is none and (day.van == van or day.driver == driver))
      if @role(by) is not :clerk or @role(driver) is not :driver or is_held { return none }
      var day = PlainDay { van, driver, date: @hour / 24, clerks: [by], history: [by] }
      if not day.load(cartons, @prices) { return none }
      next.days.push(day)
    }
    :on_day(van, day_step) => {
      at = try @latest_day(van)
      edit day = next.days[at]
      if day.charged is not none or not day.is_for(day_step, by, @role(by)) { return none }
      if not day.follow(day_step, @prices, @hour) { return none }

      if day.notes.sum() > day.lines.sum(line => line.not_back() * (line.price else 0)) {
        return none
      }

      // Saving the same figures again isn't a change, though giving the same ruling again is.
      if day == @days[at] and day_step is not :rule(_, _) { return next }
      if day_step is :correct_load(_) | :count(_, _, _, _, _) { day.clerks.push(by) }
      if day_step is :correct_load(_) | :correct_price(_) | :strike_out(_) | :count(_, _, _, _, _) {
        day.worked_at = @hour
      }

      if @days[at].would_be_corrected_by(day_step) { day.correctors.push(by) }
      if day.correctors.count(it => it == by) > 50 { return none }
      day.history.push(by)

      if day_step is not :count(_, _, _, _, _) | :sell(_, _) | :strike_out(_) { return next }
      for shop in 0..2 {
        if next.being_collected(shop) > @debt(shop) { return none }
        if next.in_use(shop) > max(@in_use(shop), @limits[shop]) { return none }
      }
    }
    :set_price(_, _) if not @supervises(by) => return none
    :set_price(product, price) => next.prices[product] = price
    :set_role(person, _) if by is not :admin or person is :admin => return none
    :set_role(person, role) => next.roles[Int(person)] = role
    :repay(driver, _) | :cancel_last_repayment(driver) if not @supervises(by) or by == driver =>
      return none
    :repay(driver, amount) => {
      if amount > @owed(driver) { return none }
      next.repayments.push(Repaid { driver, amount })
    }
    :cancel_last_repayment(driver) => {
      at = try @repayments.find_last_where(it => it.driver == driver)
      if @repayments[at].is_canceled { return none }
      next.repayments[at].is_canceled = true
    }
    :set_limit(_, _) | :pay(_, _) | :cancel_last_payment(_) if not @supervises(by) => return none
    :set_limit(shop, limit) => next.limits[shop] = limit
    :pay(shop, amount) => {
      if amount + @being_collected(shop) > @debt(shop) { return none }
      next.payments.push(Paid { shop, amount })
    }
    :cancel_last_payment(shop) => {
      at = try @payments.find_last_where(it => it.shop == shop)
      if @payments[at].is_canceled { return none }
      next.payments[at].is_canceled = true
    }
    :next_date => next.hour += 24
    :hours_pass(hours) => next.hour += hours
  }

  next
}
