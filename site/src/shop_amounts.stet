// The part of a form that gives an amount for each of some shops, which are found by searching.
import editing { Draft }
import icons { Icon }
import text_search
import widgets/combobox
import ../../share/money { Naira }
import ../../src/shop_lines { ShopLine }
import ../../src/shops { ShopName }

// A phone has room for few, and typing more of the name finds the rest.
const most_offered = 20

pub fn typed_total(lines: Draft<List<ShopLine>>) -> Naira {
  lines.sum(line => Naira(line.amount.value() else 0))
}

// `label` names each amount, as in "Note".
pub view ShopAmounts(label: Str, shops: List<ShopName>, edit lines: Draft<List<ShopLine>>) {
  var typed = ""
  var picked_id = ""
  live found = shops
    .filter(shop => text_search.contains(shop.name, @typed.trim()))
    .filter(shop => not @lines.any(line => line.shop_id.text() == shop.id))
    .sorted_by(shop => not text_search.fold(shop.name).starts_with(text_search.fold(@typed.trim())))

  fn pick(shop: ShopName) {
    @lines.add().shop_id.set(shop.id)
    (@typed, @picked_id) = ("", shop.id)
  }

  if not @lines.is_empty() {
    <ul class="entry-lines shop-lines">
      for i, line in @lines {
        shop = shops.first_where(it => it.id == line.shop_id.text()) else continue
        <li>
          <div class="product">{shop.name}</div>
          <div class="amount-field">
            <input
              aria-label="{label}: {shop.name}"
              inputmode="decimal"
              placeholder="₦0"
              autocomplete="off"
              autofocus={shop.id == @picked_id}
              value={edit @lines[i].amount}
            />
          </div>
          <button
            type="button"
            class="ghost icon"
            aria-label="Remove {shop.name}"
            on.click={_ = @lines.remove(i)}
          >
            <Icon name={icons.x}/>
          </button>
        </li>
      }
    </ul>
  }

  // If nothing matched, Enter would otherwise save the form without that shop.
  <div on.keydown.enter.prevent={}>
    <combobox.Combobox
      aria-label="Find a shop"
      placeholder="Find a shop"
      text={@typed}
      options={@found[..min(@found.size, most_offered)]}
      mode={:auto_highlight}
      no_options="No other shop has that name. A supervisor lists new ones."
      on.input={@typed = value}
      on.pick={pick(value)}
    >
      view row(shop) { {shop.name} }
    </combobox.Combobox>
  </div>
}
