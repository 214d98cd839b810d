// The headings of the lines in a day's history that any code goes by. They're saved as text, so one
// that was reworded would no longer match the days that are already open.

pub const counted = "Counted the van"
pub const recounted = "Counted the van again"
pub const corrected_load = "Corrected the load"
pub const corrected_count = "Corrected the count"
pub const corrected_sales = "Corrected the sales"
pub const corrected_price = "Corrected a price"
pub const struck_out = "Struck out a collection"
pub const sent_back = "Sent the day back for a recount"

// The staff have counted or corrected the day, so its driver needs time to look at it.
pub fn is_staff_work(heading: Str) -> Bool {
  heading == counted
    or heading == recounted
    or heading == corrected_load
    or heading == corrected_count
    or heading == corrected_price
    or heading == struck_out
}

// These count toward each person's limit. A recount that was asked for doesn't.
pub fn is_correction(heading: Str) -> Bool {
  heading == corrected_load
    or heading == corrected_count
    or heading == corrected_sales
    or heading == corrected_price
    or heading == struck_out
}

test "the headings are worded as they've been saved" {
  saved = [
    "Counted the van",
    "Counted the van again",
    "Corrected the load",
    "Corrected the count",
    "Corrected a price",
    "Struck out a collection",
    "Corrected the sales",
    "Sent the day back for a recount",
  ]
  expect saved.map(is_staff_work) == [true, true, true, true, true, true, false, false]
  expect saved.map(is_correction) == [false, false, true, true, true, true, true, false]
  expect saved.last() == sent_back
}
