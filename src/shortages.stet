// Settling a shortage. The driver accepts or contests it, and a supervisor rules on a contest.
import calls { Seen }
import server/backend { Tx }
import ../share/figures { Figures, Kind }
import ../share/money { Amount, Naira, naira }
import ./access
import ./day { Action, Day, Reason, Response, Ruling }
import ./days
import ./state { State }

// A shortage as someone saw it when they decided. With only an id, a driver who was looking at ₦800
// could accept ₦80,000.
pub data Shortage { day_id: Text, kind: Kind, figures: Figures, response: Response? }

// Returns the day and the amount that's short, if the shortage is still as it was seen.
fn as_seen(db: State, tx: Tx, seen: Seen<Shortage>, action: Action) -> (Day, Naira) {
  Shortage { day_id, kind, .. } = seen.value
  day = access.day_to(db, access.actor(tx), day_id, action, tx.now)
  seen.check_unchanged(Shortage {
    day_id,
    kind,
    figures: day.reckoned(),
    response: day.response(kind),
  })

  sheet = day.sheet() else panic("a day that has a shortage adds up")
  (day, sheet.shortage(kind))
}

export mutation accept(edit db: State, edit tx: Tx, seen: Seen<Shortage>) {
  answer(edit db, edit tx, seen, none)
}

export mutation contest(edit db: State, edit tx: Tx, seen: Seen<Shortage>, reason: Reason) {
  answer(edit db, edit tx, seen, reason)
}

// A driver who gives no objection accepts.
fn answer(edit db: State, edit tx: Tx, seen: Seen<Shortage>, objection: Reason?) {
  Shortage { day_id, kind, .. } = seen.value
  (saved, short) = as_seen(db, tx, seen, :answer(kind))
  var day = copy saved
  day.respond(kind, Response {
    answer: if objection is some(reason) { :contested(reason) } else { :accepted },
  })

  verb = if objection is none { "Accepted" } else { "Contested" }
  what = "{verb} the {kind.name} shortage of {naira(short)}"
  days.save(edit db, edit tx, day_id, day, what, objection else "")
}

pub type Outcome = uphold | reduce | waive

// `part` is what's charged when the shortage is reduced. A ruling can be replaced until the day is
// cleared.
export mutation rule(
  edit db: State,
  edit tx: Tx,
  seen: Seen<Shortage>,
  outcome: Outcome,
  part: Amount?,
  reason: Reason,
) {
  Shortage { day_id, kind, .. } = seen.value
  (saved, short) = as_seen(db, tx, seen, :rule(kind))
  charge = ruled_charge(short, outcome, part)
  day = with_ruling(saved, kind, Ruling { charge, reason })

  what = "Ruled that the driver pays {naira(charge)} of the {naira(short)} {kind.name} shortage"
  days.save(edit db, edit tx, day_id, day, what, reason)
}

// A ruling leaves the answers as they were, and so the figures that the day is judged on too.
fn with_ruling(saved: Day, kind: Kind, ruling: Ruling) -> Day {
  claim identical(result, Day { ..saved, stock: result.stock, cash: result.cash })
  claim result.stock?.answer == saved.stock?.answer and result.cash?.answer == saved.cash?.answer
  claim identical(result.reckoned(), saved.reckoned())

  disputed = saved.response(kind) else panic("a dispute has an answer")
  var day = copy saved
  day.respond(kind, Response { ..disputed, ruling })
  day
}

fn ruled_charge(short: Naira, outcome: Outcome, part: Amount?) -> Naira {
  match outcome {
    :uphold => short
    :waive => 0
    :reduce => {
      amount = part else fail calls.invalid("Enter the part that the driver pays.", field: "part")
      if amount > short {
        fail calls.invalid("That's more than the {naira(short)} that's short.", field: "part")
      }

      amount
    }
  }
}
