// What a day's history has to record.
part of state

fn guard_history(before: State, after: State, edit tx: saved_state.Tx) {
  is_recorded = after.days.all_changes(before.days, (id, _, _) => {
    after.events.count_under(id) > before.events.count_under(id)
  })

  is_signed = after.events.all_changes(before.events, (_, was, event) => {
    was is none
      and event is some(row)
      and opened(row).user_id == tx.user_id
      and opened(row).at == tx.now
  })

  kept_history =
    tx.keeps_rule("a day's history is complete, and is never rewritten", is_recorded and is_signed)
  proved require kept_history

  // A statement takes the last line of a cleared day's history to be its clearance.
  kept_last_line = tx.keeps_rule(
    "nothing is added to a cleared day's history",
    after.events.all_changes(before.events, ((day_id, _), _, _) => {
      before.days.get(day_id).map(row => opened(row))?.charges is none
    }),
  )
  proved require kept_last_line
}

// ## Headings

// A driver's four hours and the limit on corrections go by headings, so these have to be true.
fn guard_headings(before: State, after: State, edit tx: saved_state.Tx) {
  kept_headings = tx.keeps_rule(
    "a line of history says when the staff have counted or corrected a day",
    every_new_line(before, after, shows_staff_work),
  )
  proved require kept_headings

  kept_price_history = tx.keeps_rule(
    "a line of history says when a price has been corrected",
    every_new_line(before, after, shows_new_price),
  )
  proved require kept_price_history

  kept_striking_history = tx.keeps_rule(
    "a line of history says when a collection has been struck out",
    every_new_line(before, after, (was, day, heading) => shows_striking_out(was, day, heading, tx)),
  )
  proved require kept_striking_history

  kept_correction_history = tx.keeps_rule(
    "a line of history says when a figure has been corrected",
    every_new_line(before, after, shows_correction),
  )
  proved require kept_correction_history
}

// Whether `rule` holds for the heading of each line that a change has added to a day's history.
fn every_new_line(before: State, after: State, rule: fn(Day?, Day, Str) -> Bool) -> Bool {
  after.events.all_changes(before.events, ((day_id, _), _, event) => {
    (some(row), some(line)) = (after.days.get(day_id), event) else return true
    rule(before.days.get(day_id).map(was => opened(was)), opened(row), opened(line).what)
  })
}

fn shows_staff_work(was: Day?, day: Day, heading: Str) -> Bool {
  earlier = was else return day.figures.count is none or headings.is_staff_work(heading)
  is_recount = earlier.needs_recount and not day.needs_recount
  headings.is_staff_work(heading)
    or (has_same_load_and_count(day.figures, earlier.figures) and not is_recount)
}

fn shows_new_price(was: Day?, day: Day, heading: Str) -> Bool {
  earlier = was else return true
  heading == headings.corrected_price or has_same_prices(earlier.figures, day.figures)
}

// Its heading also has to restart the driver's hours, and count toward the limit on corrections.
fn shows_striking_out(was: Day?, day: Day, heading: Str, tx: saved_state.Tx) -> Bool {
  earlier = was else return true
  (heading == headings.struck_out
      and headings.is_staff_work(heading)
      and headings.is_correction(heading))
    or tx.user_id == day.driver_id
    or has_same_sales(day.figures, earlier.figures)
}

// A figure only changes without a correction when it's first given, or by a recount.
fn shows_correction(was: Day?, day: Day, heading: Str) -> Bool {
  earlier = was else return true
  is_count_due = earlier.figures.count is none or (earlier.needs_recount and not day.needs_recount)
  kept = Figures {
    ..earlier.figures,
    count: if is_count_due { day.figures.count } else { earlier.figures.count },
  }

  headings.is_correction(heading)
    or (has_same_load_and_count(day.figures, kept)
      and (earlier.figures.sales is none or has_same_sales(day.figures, earlier.figures)))
}
