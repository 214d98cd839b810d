// 40 cartons of malt at ₦9,000, and 10 of soap at ₦14,500.
pub fn morning() -> Figures {
  var load = Map<Text, Loaded>()
  load["malt"] = Loaded { name: "Malt", price: 9_000, cartons: 40 }
  load["soap"] = Loaded { name: "Soap", price: 14_500, cartons: 10 }
  Figures { load }
}

// The clerk counts 7 cartons of malt returned and 1 damaged, and 4 of soap returned.
pub fn evening(malt_sold: Cartons, soap_sold: Cartons, cash: Amount) -> Figures {
  var returns = Map<Text, Returns>(), sales = Map<Text, Cartons>()
  returns["malt"] = Returns { returned: 7, damaged: 1 }
  returns["soap"] = Returns { returned: 4 }
  sales["malt"] = malt_sold
  sales["soap"] = soap_sold
  Figures { ..morning(), count: Count { returns, cash, transfers: 50_000 }, sales }
}

// The same day, on which Mama Tobi signed a note for this much, and paid that much of her old debt.
pub fn with_credit(day: Figures, note: Amount = 0, collected: Amount = 0) -> Figures {
  var changed = copy day
  if note > 0 and edit changed.count is some(count) { count.notes["tobi"] = note }
  if collected > 0 { changed.collections["tobi"] = collected }
  changed
}

fn sheet_of(figures: Figures) -> Sheet { figures.reconcile() else panic("these add up") }

test "a load is valued at its own prices" {
  expect morning().cartons_loaded() == 50 and morning().load_value() == 505_000
}

test "a day can be short of stock and of cash" {
  sheet = sheet_of(evening(30, 6, 300_000))
  expect sheet.tallies.map(tally => tally.short()) == [2, 0]
  expect sheet.due == 357_000 and sheet.handed_in == 350_000
  expect sheet.shortage(:stock) == 18_000 and sheet.shortage(:cash) == 7_000
  expect sheet.cash_over() == 0
}

test "money that's over doesn't pay for missing cartons" {
  sheet = sheet_of(evening(30, 6, 325_000))
  expect sheet.shortage(:stock) == 18_000 and sheet.shortage(:cash) == 0
  expect sheet.cash_over() == 18_000
}

test "a driver hands in the sales plus the collections, less the notes" {
  sheet = sheet_of(with_credit(evening(30, 6, 260_000), note: 90_000, collected: 60_000))
  expect sheet.due == 357_000 and sheet.to_hand_in() == 327_000
  expect sheet.shortage(:stock) == 18_000 and sheet.shortage(:cash) == 17_000
}

test "a note for more than was sold leaves money over, and the missing cartons still short" {
  sheet = sheet_of(with_credit(evening(30, 6, 0), note: 375_000))
  expect sheet.to_hand_in() == -18_000 and sheet.cash_over() == 68_000
  expect sheet.shortage(:stock) == 18_000 and sheet.shortage(:cash) == 0
}

test "an absent driver's collections stand as they were entered" {
  taken = with_credit(evening(40, 6, 325_000), collected: 5_000).with_assumed_sales()
  expect sheet_of(taken).shortage(:cash) == 5_000
}

test "too many of one product don't make up for too few of another" {
  expect evening(30, 7, 0).reconcile() is none
}

test "nothing is worked out until both the count and the sales are in" {
  day = evening(32, 6, 0)
  expect Figures { ..day, count: none }.reconcile() is none
  expect Figures { ..day, sales: none }.reconcile() is none
}

test "a load that all came back needs no sales" {
  returns = Map.of(morning().tallies(), it => (it.product_id, Returns { returned: it.loaded }))
  sheet = sheet_of(Figures { ..morning(), count: Count { returns, cash: 0, transfers: 0 } })
  expect sheet.shortage(:stock) == 0 and sheet.shortage(:cash) == 0
}

type Fate = sold | returned | damaged | lost

// This follows the cartons one at a time, where the code subtracts.
test "the sheet finds each carton's fate" (products: List<(Price, List<Fate>)>, cash: Amount) {
  var load = Map<Text, Loaded>(), returns = Map<Text, Returns>(), sales = Map<Text, Cartons>()
  var lost: Naira = 0, due: Naira = 0
  for i, (price, fates) in products {
    var back = Returns {}, sold: Cartons = 0
    for fate in fates {
      match fate {
        :sold => {
          sold += 1
          due += price
        }
        :returned => back.returned += 1
        :damaged => back.damaged += 1
        :lost => lost += price
      }
    }

    load["{i}"] = Loaded { name: "{i}", price, cartons: fates.size }
    returns["{i}"] = back
    sales["{i}"] = sold
  }

  sheet = sheet_of(Figures { load, count: Count { returns, cash, transfers: 0 }, sales })
  expect sheet.tallies.map(it => it.short())
    == products.map(it => it.1.count(fate => fate is :lost))
  expect sheet.shortage(:stock) == lost
  expect sheet.shortage(:cash) - sheet.cash_over() == due - cash
}
