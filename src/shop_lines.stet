// The lines of a form that give an amount for each of some shops.
import calls
import ../share/figures { ByShop }
import ../share/money { Amount, naira }
import ./shops
import ./state { State }

// A blank or ₦0 is none.
pub data ShopLine { key shop_id: Text, amount: Amount? }

// The order doesn't depend on how they were typed, so saving the same amounts again isn't a change.
pub fn of(amounts: ByShop) -> List<ShopLine> {
  amounts.map((shop_id, amount) => ShopLine { shop_id, amount }).sorted_by(line => line.shop_id)
}

pub fn checked(db: State, lines: [ShopLine]) -> ByShop {
  var amounts: ByShop = Map()
  for line in lines {
    amount = line.amount else 0
    if amount == 0 { continue }
    shop = shops.find(db, line.shop_id)
    if amounts.has(line.shop_id) { fail calls.invalid("{shop.name} is listed twice.") }
    amounts[line.shop_id] = amount
  }

  amounts
}

// Adds the amounts to a line of history, as in "…. Credit note from Mama Tobi: ₦90,000."
pub fn added_to(db: State, detail: Str, label: Str, amounts: ByShop) -> Text {
  if amounts.is_empty() { return detail }
  sentences = amounts.map((id, amount) => "{label} {shops.name_of(db, id)}: {naira(amount)}.")
  "{detail}. {sentences.join(" ")}"
}
