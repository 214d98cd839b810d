// Amounts of money, which are exact to the kobo.

pub type Naira = Decimal(2)

// The upper limits are there to catch slips of the finger, and to keep every total in range.
pub type Price = Naira where 0 < it <= 10_000_000, "Enter a price above ₦0, up to ₦10,000,000."
pub type Amount = Naira where 0 <= it <= 1_000_000_000, "Enter an amount from ₦0 to ₦1,000,000,000."

// Writes an amount as people here do, with kobo only if there are some: "₦12,500" or "₦980.50".
pub fn naira(amount: Naira) -> Text {
  kobo = amount.units.abs()
  sign = if amount < 0 { "−" } else { "" }
  fraction = if kobo % 100 == 0 { "" } else { ".{(kobo % 100).zero_pad(2)}" }
  "{sign}₦{(kobo / 100).with_commas()}{fraction}"
}

expect naira(0) == "₦0"
expect naira(1_250_000) == "₦1,250,000"
expect naira(980.05) == "₦980.05"
expect naira(-0.5) == "−₦0.50"
