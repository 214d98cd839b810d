// How a day may change. `State.rules` asks each of these about every day that a change saves.
// `was` is the day before the change, or none if it's new.
//
// They don't use the mutations' own tests in access.stet and day.stet, so that one slip can't get
// past both.
part of state

fn is_clerk_for(day: Day, tx: saved_state.Tx) -> Bool {
  tx.role == Role.clerk.rank() and tx.user_id != day.driver_id
}

fn is_judge_of(day: Day, tx: saved_state.Tx) -> Bool {
  tx.role >= Role.supervisor.rank()
    and tx.user_id != day.driver_id
    and not day.clerk_ids.has(tx.user_id)
}

// A day stays with its van, its driver and its date, and doesn't forget who has counted it.
fn keeps_identity(was: Day?, day: Day) -> Bool {
  earlier = was else return true
  day.van_id == earlier.van_id
    and day.driver_id == earlier.driver_id
    and day.date == earlier.date
    and earlier.clerk_ids.all(id => day.clerk_ids.has(id))
}

fn only_clerk_counts(was: Day?, day: Day, tx: saved_state.Tx) -> Bool {
  is_untouched = was is some(earlier)
    and day.figures.load == earlier.figures.load
    and day.figures.count == earlier.figures.count

  is_untouched or (is_clerk_for(day, tx) and day.clerk_ids.has(tx.user_id))
}

fn keeps_prices(state: State, was: Day?, day: Day) -> Bool {
  day.figures.load.all((product_id, line) => {
    line.price
      == (was?.figures.load.get(product_id)?.price else state.products.get(product_id)?.price)
  })
}

fn only_driver_sells(was: Day?, day: Day, tx: saved_state.Tx) -> Bool {
  day.figures.sales == was?.figures.sales or tx.user_id == day.driver_id
}

// An answer can't be swapped for another, so a contest can't be turned into an acceptance.
fn only_driver_answers(was: Response?, now: Response?, day: Day, tx: saved_state.Tx) -> Bool {
  match (was?.answer, now?.answer) {
    (none, some(_)) => tx.user_id == day.driver_id
    (old_answer, new_answer) => old_answer == new_answer
  }
}

fn rules_fairly(was: Response?, now: Response?, day: Day, kind: Kind, tx: saved_state.Tx) -> Bool {
  if now?.ruling == was?.ruling { return true }
  if not is_judge_of(day, tx) { return false }
  ruling = now?.ruling else return true
  day.figures.reconcile() is some(sheet) and 0 <= ruling.charge <= sheet.shortage(kind)
}

fn keeps_answered_figures(was: Day?, day: Day) -> Bool {
  earlier = was else return true
  day.figures == earlier.figures or (earlier.stock is none and earlier.cash is none)
}

fn is_only_open_day(state: State, day: Day) -> Bool {
  not day.is_cleared()
    and state.days.count_by(it => it.open_van, day.van_id) <= 1
    and state.days.count_by(it => it.open_driver, day.driver_id) <= 1
}
