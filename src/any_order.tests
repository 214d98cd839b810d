// Tries a day's steps in any order, against a plain model that's written from NOTES.md.
import calls { CallError }
import server/scenarios { wait }
import ../share/figures { Kind }
import ./debts { musas_statement }
import ./depot { Depot, at_depot }
import ./clearing

with scenarios

type Malt = Int where 6 <= it <= 8
type Sold = Int where 31 <= it <= 33

type Step =
  | count(Malt)
  | sell(Sold)
  | accept(Kind)
  | contest(Kind)
  | waive(Kind)
  | uphold(Kind)
  | send_back
  | clear

type Said = nothing | agreed | disputed | waived | upheld

// Only the malt varies. 40 cartons were loaded, 1 is damaged, and ₦350,000 is handed in.
data Model {
  returned: Int? = none,
  sold: Int? = none,
  is_sent_back: Bool = false,
  said: List<Said> = [:nothing, :nothing],
  owed: Int? = none,
}

fn Model.short(self, kind: Kind) -> Int? {
  (returned, sold) = (try @returned, try @sold)
  if @is_sent_back or returned + sold + 1 > 40 { return none }
  if kind is :stock { (39 - returned - sold) * 9_000 } else { sold * 9_000 + 87_000 - 350_000 }
}

fn Model.cost(self, kind: Kind) -> Int? {
  short = try @short(kind)
  match @said[Int(kind)] {
    :agreed | :upheld => short
    :waived => 0
    else => if short == 0 { 0 } else { none }
  }
}

// Takes the step if it's allowed, and returns whether it was.
fn Model.follow(edit self, step: Step) -> Bool {
  if @owed is not none { return false }
  match step {
    :count(_) | :sell(_) if @said != [:nothing, :nothing] => return false
    :count(returned) => (@returned, @is_sent_back) = (returned, false)
    :sell(sold) => @sold = sold
    :accept(kind) | :contest(kind) => {
      if (@short(kind) else 0) == 0 or @said[Int(kind)] is not :nothing { return false }
      @said[Int(kind)] = if step is :accept(_) { :agreed } else { :disputed }
    }
    :waive(kind) | :uphold(kind) => {
      if @said[Int(kind)] is :nothing | :agreed { return false }
      @said[Int(kind)] = if step is :waive(_) { :waived } else { :upheld }
    }
    :send_back if @returned is none or @is_sent_back => return false
    :send_back => (@is_sent_back, @said) = (true, [:nothing, :nothing])
    :clear => @owed = (@cost(:stock) else return false) + (@cost(:cash) else return false)
  }

  true
}

fn send(depot: Depot, id: Str, step: Step) {
  match step {
    :count(returned) => depot.count(id, malt_returned: returned)
    :sell(sold) => depot.sell(id, malt: sold)
    :accept(kind) => depot.accept(id, kind)
    :contest(kind) => depot.contest(id, kind)
    :waive(kind) => depot.bola.send(depot.ruling(id, kind, :waive))
    :uphold(kind) => depot.bola.send(depot.ruling(id, kind, :uphold))
    :send_back => depot.bola.send(Server.clearing.send_back(depot.standing(id), "Check it."))
    :clear => depot.clear(id)
  }
}

// A refusal has to be the mutation's own, with its reason, and not a rule that stopped it later.
fn is_taken(depot: Depot, id: Str, step: Step) -> Bool {
  send(depot, id, step) catch refusal {
    expect refusal.kind is :invalid
    return false
  }

  true
}

test "the server takes just the steps that the model does, and charges the same" (
  steps: [Step; 30],
) {
  set_time_limit(3m)
  at_depot(depot => {
    var model = Model {}
    id = depot.loaded_day()
    for step in steps {
      expect is_taken(depot, id, step) == model.follow(step)
      expect musas_statement(depot).balance.owed.units == (model.owed else 0) * 100
    }

    expect (depot.loaded_day() fails _) == (model.owed is none)
  })
}
