// The depot's own calendar and clock, which are the same for every reader.
import time

// Nigeria is an hour ahead of UTC all year.
const utc_offset = 1h

pub fn depot_date(at: Moment) -> time.Date { time.date(at + utc_offset) }

// The midnight at which a date ends.
pub fn depot_midnight(date: time.Date) -> Moment { date.start_of_day() + 24h - utc_offset }

pub fn month_of(date: time.Date) -> time.YearMonth {
  time.YearMonth { year: date.year, month: date.month }
}

// The time of day, as in "17:05".
pub fn depot_clock(at: Moment) -> Text {
  minutes = (at + utc_offset).ms().floor_div(60_000).floor_mod(24 * 60)
  "{(minutes / 60).zero_pad(2)}:{(minutes % 60).zero_pad(2)}"
}

// As in "17:05 on 2 March". It has the seconds too if there are any, for someone who is waiting.
pub fn depot_deadline(at: Moment) -> Text {
  (date, second) = (depot_date(at), time.time_of_day(at).second)
  seconds = if second == 0 { "" } else { ":{second.zero_pad(2)}" }
  "{depot_clock(at)}{seconds} on {date.day} {time.month_names[date.month - 1]}"
}

test "the date changes at midnight in Lagos" {
  midnight = time.parse("2027-03-01T23:00:00Z") else panic("that's a time")
  expect depot_date(midnight - 1s).day == 1 and depot_clock(midnight - 1s) == "23:59"
  expect depot_date(midnight).day == 2 and depot_clock(midnight) == "00:00"
  expect depot_midnight(depot_date(midnight - 1s)) == midnight
  expect depot_deadline(midnight) == "00:00 on 2 March"
  expect depot_deadline(midnight - 55s) == "23:59:05 on 1 March"
}
