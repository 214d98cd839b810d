// The rules that every change has to follow, which NOTES.md lists in plain words.
part of state

pub State is saved_state.Stored {
  keeps_members = true
  keeps_jobs = true
  staff_role = Role.supervisor.rank()  // The lowest rank for an export that takes `Staff`.

  // This runs after every change, whichever mutation made it. If a rule is broken, nothing is
  // saved. Each `proved require` has `stet prove` show that no mutation can break that rule.
  fn rules(before: State, after: State, edit tx: saved_state.Tx) {
    State { names, products, vans, days, events, repayments, shops, ledgers, payments } = after
    is_supervisor = tx.role >= Role.supervisor.rank()

    only_own_name = names.all_changes(before.names, (member_id, _, _) => member_id == tx.user_id)
    tx.guard_rule("only a supervisor names someone else", only_own_name or is_supervisor)

    kept_names = tx.keeps_rule(
      "nobody is given a name that someone else has",
      adds_no_namesake(before.names, names, name => Text(name)),
    )
    proved require kept_names

    kept_listed_names = tx.keeps_rule(
      "no product, van or shop is given a name that another has",
      adds_no_namesake(before.products, products, it => Text(it.name))
        and adds_no_namesake(before.vans, vans, it => Text(it.name))
        and adds_no_namesake(before.shops, shops, it => Text(it.name)),
    )
    proved require kept_listed_names

    keeps_roles = tx.members.new_roles().is_empty()
    tx.guard_rule("only an admin gives a role", keeps_roles or tx.role >= Role.admin.rank())

    kept_prices = tx.keeps_rule(
      "only a supervisor changes the price list",
      products.all_changes(
        before.products,
        (_, _, product) => is_supervisor and product is not none,
      ),
    )
    proved require kept_prices

    kept_vans = tx.keeps_rule(
      "only a supervisor changes the vans",
      vans.all_changes(before.vans, (_, _, van) => is_supervisor and van is not none),
    )
    proved require kept_vans

    kept_plates = tx.keeps_rule(
      "a van that has gone out keeps its plate",
      vans.all_changes(before.vans, (id, was, van) => {
        (some(earlier), some(now)) = (was, van) else return true
        is_same_plate(earlier.plate, now.plate) or not before.has_gone_out(id)
      }),
    )
    proved require kept_plates

    kept_days = tx.keeps_rule(
      "a day is never deleted or given to someone else",
      days.all_changes(
        before.days,
        (_, _, day) => day is some(row) and row.owner == opened(row).driver_id,
      ) and every_day(before, after, keeps_identity),
    )
    proved require kept_days

    kept_counts = tx.keeps_rule(
      "only a clerk records a load or a count, and never for their own day",
      every_day(before, after, (was, day) => only_clerk_counts(was, day, tx)),
    )
    proved require kept_counts

    kept_lines =
      tx.keeps_rule("a product is never dropped from a load", every_day(before, after, keeps_lines))
    proved require kept_lines

    kept_products = tx.keeps_rule(
      "only what was loaded is sold or counted",
      every_day(before, after, adds_no_strays),
    )
    proved require kept_products

    kept_load_prices = tx.keeps_rule(
      "a carton gets the list price, when it's loaded or by an impartial supervisor's correction",
      every_day(before, after, (was, day) => keeps_prices(before, was, day, tx)),
    )
    proved require kept_load_prices

    kept_sales = tx.keeps_rule(
      "only a day's driver changes its sales, unless an impartial supervisor strikes out a collection",
      every_day(before, after, (was, day) => only_driver_sells(was, day, tx)),
    )
    proved require kept_sales

    kept_answers = tx.keeps_rule(
      "only a day's driver accepts or contests a shortage",
      every_day(before, after, (was, day) => {
        only_driver_answers(was?.stock, day.stock, day, tx)
          and only_driver_answers(was?.cash, day.cash, day, tx)
      }),
    )
    proved require kept_answers

    kept_recounts = tx.keeps_rule(
      "only an impartial supervisor sends a day back, and no answer stands until it's counted",
      every_day(before, after, (was, day) => sends_back_fairly(was, day, tx)),
    )
    proved require kept_recounts

    kept_dates = tx.keeps_rule(
      "a day is dated when it's loaded, and its driver has until that date ends",
      every_day(before, after, (was, day) => keeps_time(was, day, depot_date(tx.now))),
    )
    proved require kept_dates

    kept_wait = tx.keeps_rule(
      "a driver has four hours after the staff last counted or corrected their day",
      days.all_changes(before.days, (id, was, day) => {
        not marks_absent(was.map(row => opened(row)), day.map(row => opened(row)))
          or has_waited(before, id, tx.now)
      }),
    )
    proved require kept_wait

    kept_rulings = tx.keeps_rule(
      "only an impartial supervisor rules, and for no more than is short",
      every_day(before, after, (was, day) => {
        rules_fairly(was?.stock, day.stock, day, :stock, tx)
          and rules_fairly(was?.cash, day.cash, day, :cash, tx)
      }),
    )
    proved require kept_rulings

    kept_figures = tx.keeps_rule(
      "figures don't change under an answer or a ruling",
      every_day(before, after, keeps_answered_figures),
    )
    proved require kept_figures

    kept_clearance = tx.keeps_rule(
      "only an impartial supervisor clears a day, and then it never changes",
      every_day(
        before,
        after,
        (was, day) => was?.charges is none and (day.charges is none or is_judge_of(day, tx)),
      ),
    )
    proved require kept_clearance

    kept_cartons = tx.keeps_rule(
      "a day is only cleared with every carton accounted for once",
      every_day(before, after, (_, day) => day.charges is none or accounts_for_every_carton(day)),
    )
    proved require kept_cartons

    kept_charges = tx.keeps_rule(
      "a driver is charged what they accepted or what was ruled",
      every_day(before, after, (_, day) => charges_fairly(day)),
    )
    proved require kept_charges

    kept_notes = tx.keeps_rule(
      "a day's notes are worth no more than the cartons that didn't come back",
      every_day(before, after, (_, day) => day.figures.covers_notes()),
    )
    proved require kept_notes

    kept_one_day = tx.keeps_rule(
      "a van or a driver can't load again until their last day is cleared",
      every_day(before, after, (was, day) => was is not none or is_only_open_day(after, day)),
    )
    proved require kept_one_day

    is_recorded = days.all_changes(before.days, (id, _, _) => {
      events.count_under(id) > before.events.count_under(id)
    })

    is_signed = events.all_changes(before.events, (_, was, event) => {
      was is none
        and event is some(row)
        and opened(row).user_id == tx.user_id
        and opened(row).at == tx.now
    })

    kept_history = tx.keeps_rule(
      "a day's history is complete, and is never rewritten",
      is_recorded and is_signed,
    )
    proved require kept_history

    // The wait for a driver goes by these headings.
    kept_headings = tx.keeps_rule(
      "a line of history says when the staff have counted or corrected a day",
      every_new_line(before, after, shows_staff_work),
    )
    proved require kept_headings

    kept_price_history = tx.keeps_rule(
      "a line of history says when a price has been corrected",
      every_new_line(before, after, shows_new_price),
    )
    proved require kept_price_history

    kept_striking_history = tx.keeps_rule(
      "a line of history says when a collection has been struck out",
      every_new_line(
        before,
        after,
        (was, day, heading) => shows_striking_out(was, day, heading, tx),
      ),
    )
    proved require kept_striking_history

    // Earlier releases had no limit, so this only looks at someone who is correcting a day now.
    kept_limit = tx.keeps_rule(
      "each person makes at most 50 corrections to a day",
      events.all_changes(before.events, ((day_id, _), _, event) => {
        line = opened(event else return true)
        not headings.is_correction(line.what) or after.corrections_by(line.user_id, day_id) <= 50
      }),
    )
    proved require kept_limit

    kept_correction_history = tx.keeps_rule(
      "a line of history says when a figure has been corrected",
      every_new_line(before, after, shows_correction),
    )
    proved require kept_correction_history

    // A statement takes the last line of a cleared day's history to be its clearance.
    kept_last_line = tx.keeps_rule(
      "nothing is added to a cleared day's history",
      events.all_changes(before.events, ((day_id, _), _, _) => {
        before.days.get(day_id).map(row => opened(row))?.charges is none
      }),
    )
    proved require kept_last_line

    kept_repayments = tx.keeps_rule(
      "only a supervisor records or cancels a repayment, and never their own",
      repayments.all_changes(before.repayments, ((driver_id, _), was, row) => {
        is_supervisor
          and driver_id != tx.user_id
          and row is some(paid)
          and is_added_or_canceled(was, paid)
      }),
    )
    proved require kept_repayments

    kept_recorder = tx.keeps_rule(
      "a repayment says who recorded it, and when",
      repayments.all_changes(before.repayments, (_, was, row) => {
        was is not none
          or (row is some(paid)
            and opened(paid).recorded_by == tx.user_id
            and opened(paid).at == tx.now)
      }),
    )
    proved require kept_recorder

    // Canceling a repayment can only raise a debt.
    kept_debts = tx.keeps_rule(
      "nobody repays more than they were charged",
      repayments.all_changes(
        before.repayments,
        ((driver_id, _), was, _) => was is not none or debt_of(after, driver_id) >= 0,
      ),
    )
    proved require kept_debts

    kept_shops = tx.keeps_rule(
      "only a supervisor changes the shops",
      shops.all_changes(before.shops, (_, _, shop) => is_supervisor and shop is not none),
    )
    proved require kept_shops

    kept_payments = tx.keeps_rule(
      "only a supervisor records a shop's payment, under their own name, and then it's only canceled",
      payments.all_changes(before.payments, (_, was, row) => {
        paid = row else return false
        is_supervisor and match was {
          none => paid.recorded_by == tx.user_id and paid.at == tx.now
          some(earlier) => earlier == Payment { ..paid, cancellation: none }
        }
      }),
    )
    proved require kept_payments

    tx.guard_rule(
      "a shop's ledger follows its days and its payments",
      ledgers_follow(before, after),
    )

    // Canceling a payment can pass the limit, but that changes no day.
    kept_credit_limit = tx.keeps_rule(
      "no count or sales raise a shop's credit in use above its limit",
      days.all_changes(before.days, (_, _, _) => false)
        or ledgers.all_changes(before.ledgers, (id, _, _) => {
          keeps_limit(before.ledger(id), after.ledger(id), before.shops.get(id))
        }),
    )
    proved require kept_credit_limit

    if not tx.skips_proof {
      proved require if before.shops_add_up() { after.shops_add_up() }
    }
  }

  // These are true of all the rows, so a release also tests them on the data that it starts with.
  fn invariants(before: State, after: State, edit checks: saved_state.Checks) {
    State { days, events, repayments, ledgers, .. } = after

    // Who may read a row goes by its owner.
    owns_days = days.all_changes(before.days, (_, _, day) => {
      row = day else return true
      row.owner == opened(row).driver_id
    })

    owns_events = events.all_changes(before.events, ((day_id, _), _, event) => {
      row = event else return true
      days.get(day_id)?.owner == row.owner
    })

    owns_repayments = repayments.all_changes(before.repayments, ((driver_id, _), _, paid) => {
      row = paid else return true
      row.owner == driver_id
    })

    kept_owners = checks.keeps_rule(
      "a day, its history and a repayment belong to their own driver",
      owns_days and owns_events and owns_repayments,
    )
    proved require kept_owners

    checks.guard_rule(
      "no debt is below zero",
      repayments.all_new_values(before.repayments, row => row.owner, id => debt_of(after, id) >= 0),
    )

    checks.guard_rule(
      "a shop owes at least what's being collected from it, and never less than nothing",
      ledgers.all_changes(before.ledgers, (_, _, row) => {
        row is not some(totals) or 0 <= totals.open_collections <= totals.owed
      }),
    )
  }
}

// The rules judge everyone's rows. The claim in main.stet keeps any other code from calling this.
fn opened<T: Copy + Owned>(stored: Private<T>) -> T {
  stored.read(private_rows.read_as(stored.owner)) else panic("that's its owner")
}

fn adds_no_namesake<V: Copy + Equal + Owned, By: store.Indexes<Text, V>>(
  before: Named<V, By>,
  after: Named<V, By>,
  name_of: fn(V) -> Text,
) -> Bool {
  after.all_changes(before, (id, was, row) => {
    name = name_of(row else return true)
    key = naming.key(name)
    naming.is_kept(was.map(name_of), name)
      or after.all()
        .to_list()
        .all(((other_id, other)) => other_id == id or naming.key(name_of(other)) != key)
  })
}

// Whether `rule` holds for each day that a change has added or edited.
fn every_day(before: State, after: State, rule: fn(Day?, Day) -> Bool) -> Bool {
  after.days.all_changes(before.days, (_, old_row, new_row) => {
    row = new_row else return true
    rule(old_row.map(was => opened(was)), opened(row))
  })
}

// Whether `rule` holds for the heading of each line that a change has added to a day's history.
fn every_new_line(before: State, after: State, rule: fn(Day?, Day, Str) -> Bool) -> Bool {
  after.events.all_changes(before.events, ((day_id, _), _, event) => {
    (some(row), some(line)) = (after.days.get(day_id), event) else return true
    rule(before.days.get(day_id).map(was => opened(was)), opened(row), opened(line).what)
  })
}

fn has_waited(state: State, day_id: Str, now: Moment) -> Bool {
  state.events.all().under(day_id).values().all(row => {
    not headings.is_staff_work(opened(row).what) or opened(row).at + 4h <= now
  })
}

fn is_added_or_canceled(was: Private<Repayment>?, row: Private<Repayment>) -> Bool {
  earlier = was else return true
  opened(earlier) == Repayment { ..opened(row), cancellation: none }
}

fn debt_of(state: State, driver_id: Str) -> Naira {
  claim result.units == state.charged(driver_id) - state.repaid(driver_id)

  charged = state.charged_day_ids(driver_id).sum(id => {
    opened(state.days.get(id) else panic("it's in the index")).charges?.total() else 0
  })

  charged - state.repayments_of(driver_id).sum(((_, row)) => opened(row).credit())
}
