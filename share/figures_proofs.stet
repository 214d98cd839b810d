// What's proved of the arithmetic in figures.stet, for any figures at all.
part of figures

// A tally has just what was recorded for its own product.
pub proof fn tally_is_as_recorded(day: Figures, product_id: Str, line: Loaded) {
  spec it = day.tally(product_id, line)
  claim it.loaded == line.cartons and it.price == line.price
  claim it.sold == (day.sales?.get(product_id) else 0)
  claim it.returned == (day.count?.returns.get(product_id)?.returned else 0)
  claim it.damaged == (day.count?.returns.get(product_id)?.damaged else 0)
}

// Every loaded carton is sold, returned, damaged or short, exactly once.
pub proof fn every_carton_is_counted_once(day: Figures) {
  claim if day.reconcile() is some(sheet) {
    sheet.tallies == day.load.map((id, line) => day.tally(id, line)) and every it in sheet.tallies {
      it.short() >= 0 and it.sold + it.returned + it.damaged + it.short() == it.loaded
    }
  }
}

// A day that's counted and adds up is never refused its sheet.
pub proof fn reconciles_whenever_it_adds_up(day: Figures) {
  claim (day.reconcile() is not none)
    == (day.count is not none and every id, line in day.load { adds_up(day, day.tally(id, line)) })
}

// With no sales, a product only adds up if all of it has come back.
spec fn adds_up(day: Figures, it: Tally) -> Bool {
  if day.sales is none {
    it.returned + it.damaged == it.loaded
  } else {
    it.sold + it.returned + it.damaged <= it.loaded
  }
}

// The stock shortage is the price of the missing cartons, whatever money was handed in. So a driver
// who has lost no carton is never short of stock, and one who has lost any always is.
pub proof fn stock_is_reconciled_alone(day: Figures) {
  claim if day.reconcile() is some(sheet) {
    sheet.shortage(:stock) == sheet.tallies.sum(it => it.price * it.short())
      and sheet.shortage(:stock) >= 0
      and (sheet.shortage(:stock) == 0) == every it in sheet.tallies { it.short() == 0 }
  }
}

// The cash shortage is what's unpaid of the sales plus the collections, less the notes, whatever
// became of the other cartons.
pub proof fn cash_is_reconciled_alone(day: Figures) {
  claim if day.reconcile() is some(sheet) and day.count is some(count) {
    due = sheet.tallies.sum(it => it.price * it.sold)
      + day.collections.values().sum(it => Naira(it))
      - count.notes.values().sum(it => Naira(it))
    paid = count.cash + count.transfers
    if paid >= due { sheet.shortage(:cash) == 0 } else { paid + sheet.shortage(:cash) == due }
  }
}

// Shops never owe for more than the cartons that were sold or went missing.
pub proof fn credit_is_only_for_cartons(day: Figures) {
  claim if day.covers_notes() and day.reconcile() is some(sheet) {
    sheet.credit <= sheet.due + sheet.stock_short
  }
}

// A driver who entered no sales is never short of stock. One who did keeps each figure that the
// count leaves room for, and isn't short of a product whose figure had to be cut.
pub proof fn assumed_sales_follow_the_count(day: Figures, product_id: Text) {
  claim if day.load.get(product_id) is some(line) and day.tally(product_id, line).not_back() >= 0 {
    entered = day.tally(product_id, line)
    taken = day.with_assumed_sales().tally(product_id, line)
    if day.sales is none or entered.short() < 0 {
      taken.short() == 0
    } else {
      taken.sold == entered.sold
    }
  }
}
