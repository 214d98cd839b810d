// The rules that every change has to follow, which NOTES.md lists in plain words. Each subject's
// are in a function of their own, in the file that's named here.
part of state

pub State is saved_state.Stored {
  keeps_members = true
  keeps_jobs = true
  staff_role = Role.supervisor.rank()  // The lowest rank for an export that takes `Staff`.

  // This runs after every change, whichever mutation made it. If a rule is broken, nothing is
  // saved. Each `proved require` has `stet prove` show that no mutation can break that rule.
  fn rules(before: State, after: State, edit tx: saved_state.Tx) {
    // A new table won't compile until it's listed here. Give it rules too.
    State {
      names: _,
      products: _,
      vans: _,
      shops: _,
      days: _,
      events: _,
      repayments: _,
      ledgers: _,
      payments: _,
    } = after

    // list_rules.stet
    guard_people(before, after, edit tx)
    guard_lists(before, after, edit tx)

    // day_rules.stet
    guard_days(before, after, edit tx)
    guard_loads_and_counts(before, after, edit tx)
    guard_sales(before, after, edit tx)
    guard_answers(before, after, edit tx)
    guard_corrections(before, after, edit tx)
    guard_clearing(before, after, edit tx)

    // history_rules.stet
    guard_history(before, after, edit tx)
    guard_headings(before, after, edit tx)

    // repayment_rules.stet and credit_rules.stet
    guard_repayments(before, after, edit tx)
    guard_credit(before, after, edit tx)

    // Keep a `proved require` here. Without one, `stet prove` would ask this function for those in
    // the functions above, and not the mutations.
    if not tx.skips_proof {
      proved require if before.shops_add_up() { after.shops_add_up() }
    }
  }

  // These are true of all the rows, so a release also tests them on the data that it starts with.
  fn invariants(before: State, after: State, edit checks: saved_state.Checks) {
    kept_owners = checks.keeps_rule(
      "a day, its history and a repayment belong to their own driver",
      has_right_owners(before, after),
    )
    proved require kept_owners

    check_drivers_debts(before, after, edit checks)
    check_shops_debts(before, after, edit checks)
  }
}

// Who may read a row goes by its owner.
fn has_right_owners(before: State, after: State) -> Bool {
  owns_days = after.days.all_changes(before.days, (_, _, day) => {
    row = day else return true
    row.owner == opened(row).driver_id
  })

  owns_events = after.events.all_changes(before.events, ((day_id, _), _, event) => {
    row = event else return true
    after.days.get(day_id)?.owner == row.owner
  })

  owns_repayments = after.repayments.all_changes(before.repayments, ((driver_id, _), _, paid) => {
    row = paid else return true
    row.owner == driver_id
  })

  owns_days and owns_events and owns_repayments
}

// ## What the rules share

fn is_supervisor(tx: saved_state.Tx) -> Bool { tx.role >= Role.supervisor.rank() }

// The rules judge everyone's rows. The claim in main.stet keeps any other code from calling this.
fn opened<T: Copy + Owned>(stored: Private<T>) -> T {
  stored.read(private_rows.read_as(stored.owner)) else panic("that's its owner")
}

// Whether `rule` holds for each day that a change has added or edited.
fn every_day(before: State, after: State, rule: fn(Day?, Day) -> Bool) -> Bool {
  after.days.all_changes(before.days, (_, old_row, new_row) => {
    row = new_row else return true
    rule(old_row.map(was => opened(was)), opened(row))
  })
}
