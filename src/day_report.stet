// All that's shown of one day.
import unicode
import server/backend { Now, User }
import ../share/figures { Figures, Sheet }
import ../share/money { Naira }
import ./access
import ./account
import ./day { Action, Day, Response, Stage }
import ./price_correction
import ./price_correction { Prices }
import ./shops
import ./state { State }
import ./summary { Summary, summarize }

// A day as someone saw it when they made a decision about it. Their screen may be out of date, so
// the page passes this back, and the mutation refuses if any of it has changed since.
pub data Standing {
  key id: Text,
  figures: Figures,
  stage: Stage,
  stock: Response?,
  cash: Response?,
}

pub fn Standing.new(id: Str, day: Day) -> Standing {
  Standing { id, figures: day.reckoned(), stage: day.stage(), stock: day.stock, cash: day.cash }
}

pub data Happening { at: Moment, who: Text, what: Text, detail: Text }

// What one shop left unpaid on a day, and what it paid toward its old debt.
pub data Dealing { key shop_id: Text, name: Text, note: Naira, collected: Naira }

fn dealings(db: State, day: Figures) -> List<Dealing> {
  var found = List<Dealing>()
  for shop_id in day.shop_ids() {
    (note, collected) = (day.note_from(shop_id), day.collected_from(shop_id))
    found.push(Dealing { shop_id, name: shops.name_of(db, shop_id), note, collected })
  }

  found.sorted_by(it => unicode.name_key(it.name))
}

pub data DayReport {
  summary: Summary,
  standing: Standing,
  sheet: Sheet?,
  dealings: List<Dealing>,
  charges_due: Naira?,
  actions: List<Action>,
  may_go_on_from: Moment?,  // if the viewer has to wait before going on without the driver
  prices_to_correct: List<Prices>,
  history: List<Happening>,
}

export query of(user: User, db: State, now: Now, id: Text) -> DayReport {
  viewer = access.viewer(user)
  day = access.day(db, viewer, id)
  history = access.events(db, viewer, id).map(event => Happening {
    at: event.at,
    who: account.name_of(db, event.user_id),
    what: event.what,
    detail: event.detail,
  })

  actions = access.actions_on(db, viewer, id, day, now)
  DayReport {
    summary: summarize(db, viewer, now, id, day),
    standing: Standing(id, day),
    sheet: day.sheet(),
    dealings: dealings(db, day.figures),
    charges_due: day.charges_due()?.total(),
    actions,
    may_go_on_from: access.waits_until(db, viewer, id, day, now),
    prices_to_correct: if actions.has(:correct_price) {
      price_correction.differences(db, id, day.figures)
    } else {
      []
    },
    history,
  }
}
