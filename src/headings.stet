// The headings of the lines in a day's history that the rules go by. They're saved as text, so one
// that was reworded would no longer match the days that are already open.

pub const counted = "Counted the van"
pub const recounted = "Counted the van again"
pub const corrected_load = "Corrected the load"
pub const corrected_count = "Corrected the count"
pub const corrected_price = "Corrected a price"

// The staff have counted or corrected the day, so its driver needs time to look at it.
pub fn is_staff_work(heading: Str) -> Bool {
  heading == counted
    or heading == recounted
    or heading == corrected_load
    or heading == corrected_count
    or heading == corrected_price
}

test "the headings are worded as earlier releases saved them" {
  expect is_staff_work(
    each("Counted the van", "Counted the van again", "Corrected the load", "Corrected the count")
  )
}
