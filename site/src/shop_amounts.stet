// The part of a form that gives an amount for each of some shops, which are found by searching.
import editing { Draft }
import icons { Icon }
import text_search
import widgets/combobox
import ../../share/money { Naira }
import ../../share/naming
import ../../src/shop_lines { ShopLine }
import ../../src/shops { ShopName }

// A phone has room for few, and typing more of the name finds the rest.
const most_offered = 20

pub fn typed_total(lines: Draft<List<ShopLine>>) -> Naira {
  lines.sum(line => Naira(line.amount.value() else 0))
}

// Enter picks the first, so that's the shop with just that name. If saved names clash, it's the one
// that's spelled as typed.
fn matches(shops: [ShopName], typed: Str) -> List<ShopName> {
  (key, folded) = (naming.key(typed), text_search.fold(naming.as_read(typed)))
  shops
    .filter(shop => text_search.contains(naming.as_read(shop.name), folded))
    .sorted_by(
      shop => (
        not naming.is_kept(shop.name, typed),
        naming.key(shop.name) != key,
        not text_search.fold(naming.as_read(shop.name)).starts_with(folded),
      )
    )
}

// `label` names each amount, as in "Note".
pub view ShopAmounts(label: Str, shops: List<ShopName>, edit lines: Draft<List<ShopLine>>) {
  var typed = ""
  var picked_id = ""
  var repeated_id = ""
  live found = matches(shops, @typed)

  fn has_line(shop_id: Str) -> Bool { @lines.any(line => line.shop_id.text() == shop_id) }

  // The focus only moves to a new line. On an old one, what's typed next would spoil its amount.
  fn pick(shop: ShopName) {
    @typed = ""
    if has_line(shop.id) {
      @repeated_id = shop.id
    } else {
      @lines.add().shop_id.set(shop.id)
      (@picked_id, @repeated_id) = (shop.id, "")
    }
  }

  if not @lines.is_empty() {
    <ul class="entry-lines shop-lines">
      for i, line in @lines {
        shop = shops.first_where(it => it.id == line.shop_id.text()) else continue
        <li>
          <div class="product">{shop.name}</div>
          <div class="amount-field">
            <input
              aria-label="{label}: {shop.name}"
              inputmode="decimal"
              placeholder="₦0"
              autocomplete="off"
              autofocus={shop.id == @picked_id}
              value={edit @lines[i].amount}
            />
          </div>
          <button
            type="button"
            class="ghost icon"
            aria-label="Remove {shop.name}"
            on.click={_ = @lines.remove(i)}
          >
            <Icon name={icons.x}/>
          </button>
        </li>
      }
    </ul>
  }

  if has_line(@repeated_id) and shops.first_where(it => it.id == @repeated_id) is some(shop) {
    <p class="alert warning" role="alert">
      "{shop.name} is already on this form. Put the shop's total on the line that it has."
    </p>
  }

  // If nothing matched, Enter would otherwise save the form without that shop.
  <div on.keydown.enter.prevent={}>
    <combobox.Combobox
      aria-label="Find a shop"
      placeholder="Find a shop"
      text={@typed}
      options={@found[..min(@found.size, most_offered)]}
      mode={:auto_highlight}
      no_options="No shop has that name. A supervisor lists new ones."
      on.input={@typed = value}
      on.pick={pick(value)}
    >
      view row(shop) { {shop.name} }
    </combobox.Combobox>
  </div>
}
