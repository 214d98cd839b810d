// What the page calls things.
import locale
import time
import ../../share/depot_time { depot_clock, depot_date }
import ../../src/day { Action, Stage }
import ../../src/roles { Role }
import ../../src/shop_statement { ShopItem }
import ../../src/state { Category, Means, PaidBy }

pub table role(of: Role) -> Str {
  :driver     => "Driver"
  :clerk      => "Clerk"
  :supervisor => "Supervisor"
  :admin      => "Admin"
}

pub table category(of: Category) -> Str {
  :drinks => "Drinks"
  :soap   => "Soap"
  :other  => "Other"
}

pub table means(of: Means) -> Str {
  :cash     => "Repaid in cash"
  :transfer => "Repaid by transfer"
  :wages    => "Taken from wages"
}

pub table paid_by(of: PaidBy) -> Str {
  :cash     => "Paid in cash"
  :transfer => "Paid by transfer"
}

pub fn shop_item(of: ShopItem) -> Str {
  match of {
    :note => "Credit note"
    :collection => "Collected"
    :payment(by) => paid_by(by)
  }
}

pub table stage(of: Stage) -> Str {
  :on_road          => "On the road"
  :awaiting_count   => "Needs a count"
  :awaiting_recount => "Needs a recount"
  :awaiting_sales   => "Needs sales"
  :mismatched       => "Doesn't add up"
  :awaiting_answer  => "Needs an answer"
  :awaiting_ruling  => "In dispute"
  :ready_to_clear   => "Ready to clear"
  :cleared          => "Cleared"
}

pub table action(of: Action) -> Str {
  :correct_load         => "Correct the load"
  :correct_price        => "Correct a price"
  :strike_out           => "Strike out a collection"
  :count                => "Count"
  :enter_sales          => "Enter sales"
  :answer(_)            => "Accept or contest"
  :rule(_)              => "Rule"
  :send_back            => "Send back"
  :go_on_without_driver => "Follow up"
  :clear                => "Review"
}

// The screen where an action is done.
pub fn address(day_id: Str, of: Action) -> Href {
  match of {
    :correct_load => "/days/{day_id}/load"
    :count => "/days/{day_id}/count"
    :enter_sales => "/days/{day_id}/sales"
    else => "/days/{day_id}"
  }
}

// Dates put the day before the month, as Nigeria does, whatever the browser is set to.
pub fn short_date(date: time.Date) -> Text {
  weekday = locale.weekday_name(date.weekday(), short: true)
  "{weekday} {date.day} {locale.month_name(date.month, short: true)}"
}

pub fn date_with_year(date: time.Date) -> Text { "{short_date(date)} {date.year}" }

pub fn long_date(date: time.Date) -> Text {
  "{locale.weekday_name(date.weekday())}, {date.day} {locale.month_name(date.month)} {date.year}"
}

pub fn moment(at: Moment) -> Text { "{short_date(depot_date(at))}, {depot_clock(at)}" }

pub fn moment_with_year(at: Moment) -> Text {
  "{date_with_year(depot_date(at))}, {depot_clock(at)}"
}

pub fn month(of: time.YearMonth) -> Text { "{locale.month_name(of.month)} {of.year}" }
