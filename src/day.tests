import ../share/figures { evening, morning }

pub const monday: time.Date = time.Date.of(2027, 3, 1) else panic("that's a date")

pub fn day_with(take figures: Figures) -> Day {
  Day { van_id: "ikeja", driver_id: "musa", date: monday, figures, clerk_ids: Set.of(["ngozi"]) }
}

// It's ₦18,000 short of stock, and ₦7,000 short of cash.
pub fn short_day() -> Day { day_with(evening(30, 6, 300_000)) }

pub fn accepted() -> Response { Response { answer: :accepted } }
pub fn contested() -> Response { Response { answer: :contested("I never had them.") } }

pub fn ruled(charge: Naira) -> Response {
  Response { ..contested(), ruling: Ruling { charge, reason: "Half each." } }
}

fn possible(day: Day) -> List<Action> { actions.filter(action => day.obstacle(action) is none) }

test "the count and the sales can come in either order" {
  both = evening(32, 6, 325_000)
  expect day_with(morning()).stage() is :on_road
  expect day_with(Figures { ..both, count: none }).stage() is :awaiting_count
  expect day_with(Figures { ..both, sales: none }).stage() is :awaiting_sales
  expect day_with(both).stage() is :ready_to_clear
  expect day_with(both).charges_due() == Charges { stock: 0, cash: 0 }
}

test "figures that clash can be corrected, but not answered or cleared" {
  day = day_with(evening(33, 6, 0))
  expect day.stage() is :mismatched
  expect possible(day) == [
    :correct_load, :correct_price, :strike_out, :count, :enter_sales, :send_back,
    :go_on_without_driver,
  ]
}

test "each shortage is answered by itself, and the first answer locks the figures" {
  expect short_day().stage() is :awaiting_answer
  expect possible(short_day()) == [
    :correct_load, :correct_price, :strike_out, :count, :enter_sales, :answer(:stock),
    :answer(:cash), :send_back, :go_on_without_driver,
  ]

  day = Day { ..short_day(), cash: accepted() }
  expect day.stage() is :awaiting_answer
    and possible(day) == [:answer(:stock), :send_back, :go_on_without_driver]
}

test "a contested shortage holds the day until it's ruled on, and then costs what was ruled" {
  var day = Day { ..short_day(), stock: contested(), cash: accepted() }
  expect day.stage() is :awaiting_ruling and day.charges_due() is none
  expect possible(day) == [:rule(:stock), :send_back]

  day.respond(:stock, ruled(9_000))
  expect day.stage() is :ready_to_clear and possible(day) == [:rule(:stock), :send_back, :clear]
  expect day.charges_due() == Charges { stock: 9_000, cash: 7_000 }
}

test "a day that's sent back waits for its recount" {
  day = Day { ..short_day(), needs_recount: true }
  expect day.stage() is :awaiting_recount
  expect possible(day) == [:correct_load, :correct_price, :strike_out, :count, :enter_sales]
}

test "a supervisor can go on without the driver from the next day, if it's the driver who is late" {
  midnight = depot_midnight(monday)
  expect short_day().answer_deadline([midnight - 7h], midnight - 1ms) == midnight
  expect short_day().answer_deadline([midnight - 7h], midnight) is none
  expect possible(short_day()).has(:go_on_without_driver)
  expect not possible(day_with(morning())).has(:go_on_without_driver)
}

test "the deadline that's named is the first moment that's allowed" (minutes: List<u16>) {
  loaded_at = monday.start_of_day()
  worked_at = minutes.map(it => loaded_at + 1m * (Int(it) % 3_000))
  deadline = short_day().answer_deadline(worked_at, loaded_at) else panic("it's still Monday")
  expect short_day().answer_deadline(worked_at, deadline - 1ms) == deadline
  expect short_day().answer_deadline(worked_at, deadline) is none
  expect worked_at.all(at => deadline - at >= 4h)
}

test "nothing can be done to a cleared day" {
  day = Day { ..day_with(evening(32, 6, 325_000)), charges: Charges { stock: 0, cash: 0 } }
  expect day.stage() is :cleared and possible(day).is_empty()
}
