// One van's day, from its load to its clearance: where it stands, and what can happen to it next.
// access.stet says who may do each of those things.
import time
import ../share/depot_time { depot_date, depot_midnight }
import ../share/figures { Figures, Kind, Sheet }
import ../share/money { Naira }

pub type Reason = Text
  where not it.is_blank() and it.char_count() <= 500, "Give a reason, in up to 500 characters."

// `absent` is a supervisor's note that the driver gave no answer. It counts as a contest.
pub type Answer = accepted | contested(Reason) | absent(Reason)

pub data Ruling { charge: Naira, reason: Reason }

// What has been said about one of a day's two shortages.
pub data Response { answer: Answer, ruling: Ruling? = none }

pub data Charges { stock: Naira, cash: Naira }

pub fn Charges.total(self) -> Naira { @stock + @cash }

pub data Day {
  van_id: Text,
  driver_id: Text,
  date: time.Date,
  figures: Figures,      // As they were entered. The day is judged on `reckoned`.
  clerk_ids: Set<Text>,  // Everyone who has recorded its load or its count.
  needs_recount: Bool = false,
  stock: Response? = none,
  cash: Response? = none,
  // Clearing a day is what charges its driver. This is the only record of that, so nothing can be
  // charged twice.
  charges: Charges? = none,
}

pub fn Day.is_cleared(self) -> Bool { @charges is not none }

// An answer is about the figures that it was given on, so they stay as they are while it stands.
pub fn Day.is_locked(self) -> Bool { @stock is not none or @cash is not none }

pub fn Day.response(self, kind: Kind) -> Response? {
  match kind {
    :stock => @stock
    :cash => @cash
  }
}

pub fn Day.respond(edit self, kind: Kind, take response: Response) {
  match kind {
    :stock => @stock = response
    :cash => @cash = response
  }
}

// The figures that the day is judged on. An absent driver's sales are worked out from the count,
// and never saved, so they go when the day is sent back.
pub fn Day.reckoned(self) -> Figures {
  is_absent = @stock?.answer is some(:absent(_)) and @cash?.answer is some(:absent(_))
  if is_absent { @figures.with_assumed_sales() } else { @figures }
}

// Sales are only assumed for a driver who has said nothing about either shortage.
pub proof fn only_an_absent_drivers_sales_are_assumed(day: Day) {
  claim if every kind: Kind { day.response(kind)?.answer is some(:absent(_)) } {
    identical(day.reckoned(), day.figures.with_assumed_sales())
  } else {
    identical(day.reckoned(), day.figures)
  }
}

// A count that has been sent back doesn't count until a clerk has done it again.
pub fn Day.sheet(self) -> Sheet? {
  if @needs_recount { none } else { @reckoned().reconcile() }
}

// What a shortage costs the driver, or none if that isn't settled yet.
pub fn charge_for(shortage: Naira, response: Response?) -> Naira? {
  if shortage == 0 { return shortage }
  Response { answer, ruling } = try response
  if answer is :accepted { shortage } else { (try ruling).charge }
}

// What clearing this day would charge, or none if it can't be cleared yet.
pub fn Day.charges_due(self) -> Charges? {
  sheet = try @sheet()
  Charges {
    stock: try charge_for(sheet.shortage(:stock), @stock),
    cash: try charge_for(sheet.shortage(:cash), @cash),
  }
}

pub proof fn charges_wait_for_a_settlement(day: Day) {
  // No shortage is charged unless the driver has accepted it or it has been ruled on.
  claim if day.charges_due() is some(due) {
    (due.stock == 0 or is_settled(day.stock)) and (due.cash == 0 or is_settled(day.cash))
  }

  // A day with nothing short costs its driver nothing.
  claim if day.sheet() is some(sheet)
      and sheet.stock_short == 0
      and sheet.handed_in >= sheet.due + sheet.collected - sheet.credit {
    day.charges_due() == Charges { stock: 0, cash: 0 }
  }

  // Once both shortages are settled, the charges are known.
  claim if day.sheet() is not none and is_settled(day.stock) and is_settled(day.cash) {
    day.charges_due() is not none
  }
}

spec fn is_settled(response: Response?) -> Bool {
  response is some(given) and (given.answer is :accepted or given.ruling is not none)
}

pub type Stage =
  | on_road
  | awaiting_count
  | awaiting_recount
  | awaiting_sales
  | mismatched
  | awaiting_answer
  | awaiting_ruling
  | ready_to_clear
  | cleared

pub fn Day.stage(self) -> Stage {
  if @is_cleared() { return :cleared }
  if @needs_recount { return :awaiting_recount }
  if @figures.count is none {
    return if @figures.sales is none { :on_road } else { :awaiting_count }
  }

  if @reckoned().lacks_sales() { return :awaiting_sales }
  if @sheet() is none { return :mismatched }
  if @awaits_answer(:stock) or @awaits_answer(:cash) { return :awaiting_answer }
  if @charges_due() is none { :awaiting_ruling } else { :ready_to_clear }
}

fn Day.is_short(self, kind: Kind) -> Bool { @sheet() is some(sheet) and sheet.shortage(kind) > 0 }

fn Day.awaits_answer(self, kind: Kind) -> Bool { @is_short(kind) and @response(kind) is none }

fn Day.is_disputed(self, kind: Kind) -> Bool {
  @is_short(kind) and @response(kind) is some(response) and response.answer is not :accepted
}

pub type Action =
  | correct_load
  | correct_price
  | strike_out
  | count
  | enter_sales
  | answer(Kind)
  | rule(Kind)
  | send_back
  | go_on_without_driver
  | clear

pub const actions: List<Action> = [
  :correct_load, :correct_price, :strike_out, :count, :enter_sales, :answer(:stock), :answer(:cash),
  :rule(:stock), :rule(:cash), :send_back, :go_on_without_driver, :clear,
]

// Returns why nobody can do `action` to the day as it stands, or none if the right person can.
// Going on without the driver also has to wait for `answer_deadline`.
pub fn Day.obstacle(self, action: Action) -> Str? {
  if @is_cleared() { return "This day has been cleared, so it can't be changed." }

  match action {
    :correct_load | :correct_price | :strike_out | :count | :enter_sales if @is_locked() => "The figures are locked, since a shortage has been answered. A supervisor can send the day back."
    :answer(kind) if not @awaits_answer(kind) => "That shortage isn't waiting for an answer."
    :rule(kind) if not @is_disputed(kind) => "That shortage isn't in dispute."
    :send_back if @figures.count is none or @needs_recount =>
      "This day is already waiting for a count."
    :go_on_without_driver if not @stage().awaits_driver() =>
      "This day isn't waiting for its driver."
    :clear if @charges_due() is none => @stage().reason_not_to_clear()
    else => none
  }
}

const time_to_answer = 4h

// When the driver's time to answer ends, or none once it has. `worked_at` has each time that the
// staff counted or corrected the day.
pub fn Day.answer_deadline(self, worked_at: [Moment], now: Moment) -> Moment? {
  if depot_date(now) > @date and worked_at.all(at => at + time_to_answer <= now) { return none }
  midnight = depot_midnight(@date)
  latest = worked_at.max() else return midnight
  max(midnight, latest + time_to_answer)
}

// Whether the day is held up for want of `action`, as opposed to merely allowing it.
pub fn Day.is_waiting_for(self, action: Action) -> Bool {
  match action {
    :count => @stage() is :on_road | :awaiting_count | :awaiting_recount | :mismatched
    :enter_sales => @reckoned().lacks_sales() or @stage() is :mismatched
    :rule(kind) => @response(kind)?.ruling is none
    :answer(_) | :go_on_without_driver | :clear => true
    :correct_load | :correct_price | :strike_out | :send_back => false
  }
}

fn Stage.awaits_driver(self) -> Bool { self is :awaiting_sales | :mismatched | :awaiting_answer }

table Stage.reason_not_to_clear(self) -> Str {
  :awaiting_sales  => "This day can't be cleared until the driver has entered the sales."
  :mismatched      => "This day can't be cleared while more is sold and counted than was loaded."
  :awaiting_answer => "This day can't be cleared until the driver has answered each shortage."
  :awaiting_ruling => "This day can't be cleared until each dispute has a ruling."
  else             => "This day can't be cleared until a clerk has counted it."
}
