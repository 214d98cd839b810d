// Correcting a load that was written down wrongly, or adding to one during the day.
import calls { Edit }
import server/backend { Now, Tx, User }
import ../share/figures { Figures, Loaded, blank_if_zero }
import ../share/money { Price }
import ./access
import ./corrections
import ./days
import ./days { Form }
import ./headings
import ./loading
import ./loading { LoadLine, Loadable }
import ./state { State, has_same_prices }

pub data LoadEntry { lines: List<LoadLine> }
pub data LoadForm { form: Form<LoadEntry>, products: List<Loadable> }

// What's on the van keeps its price, and anything that's added gets today's.
spec fn price_for(db: State, saved: Figures, product_id: Str) -> Price? {
  saved.load.get(product_id)?.price else db.products.row(product_id)?.price
}

fn products_for(db: State, saved: Figures) -> List<Loadable> {
  claim every it in result { price_for(db, saved, it.product_id) == it.price }

  on_board =
    saved.load.map((product_id, it) => Loadable { product_id, name: it.name, price: it.price })
  on_board + loading.on_sale(db).filter(product => not saved.load.has(product.product_id))
}

fn entry_for(db: State, saved: Figures) -> LoadEntry {
  lines = products_for(db, saved).map(product => LoadLine {
    product_id: product.product_id,
    cartons: blank_if_zero(saved.load.get(product.product_id)?.cartons else 0),
  })

  LoadEntry { lines }
}

export query form(user: User, db: State, now: Now, id: Text) -> LoadForm {
  day = access.day_to(db, access.viewer(user), id, :correct_load, now)
  LoadForm {
    form: days.form(db, day, entry_for(db, day.figures)),
    products: products_for(db, day.figures),
  }
}

export mutation save(edit db: State, edit tx: Tx, id: Text, entry: Edit<LoadEntry>) -> LoadEntry {
  saved = access.day_to(db, access.actor(tx), id, :correct_load, tx.now)
  var day = copy saved
  day.figures = corrected(db, entry, saved.figures)
  day.clerk_ids.add(tx.user_id)

  changes = corrections.describe(db, saved.figures, day.figures)
  if not changes.is_empty() {
    days.save(edit db, edit tx, id, day, headings.corrected_load, changes)
  }

  entry_for(db, day.figures)
}

fn corrected(db: State, entry: Edit<LoadEntry>, saved: Figures) -> Figures {
  claim if succeeds { identical(result, Figures { ..saved, load: result.load }) }
  claim if succeeds { has_same_prices(saved, result) }

  Figures { ..saved, load: checked(db, entry, saved) }
}

// A product that's taken off stays as a line of no cartons, so that its sales can't vanish with it.
fn checked(db: State, entry: Edit<LoadEntry>, saved: Figures) -> Map<Text, Loaded> {
  claim if succeeds {
    every id, _ in saved.load { result.has(id) }
  }

  claim if succeeds {
    every id, line in result { price_for(db, saved, id) == line.price }
  }

  typed = loading.priced(entry.over(entry_for(db, saved)).lines, products_for(db, saved))
  var load = copy saved.load
  for product_id, line in saved.load {
    invariant every id, it in load { saved.load.get(id)?.price == it.price }

    load[product_id] = Loaded { ..line, cartons: 0 }
  }

  for product_id, line in typed {
    invariant every id, it in load { price_for(db, saved, id) == it.price }

    load[product_id] = line
  }

  if Figures { ..saved, load }.tallies().first_where(tally => tally.not_back() < 0) is some(tally) {
    fail calls.invalid(
      "More {tally.name} has been counted back than that. Correct the count first."
    )
  }

  load
}
