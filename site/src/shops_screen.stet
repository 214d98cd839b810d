// The shops that buy on credit. Everyone reads the list, and supervisors change it.
import fields
import icons { Icon }
import time
import extra/data_table { DataTable }
import ../../share/money { Naira, naira }
import ../../src/account
import ../../src/shops { ShopListing }
import ./layout { Shell }
import ./shop_forms { NewShop, ShopEditor }
import ./words

data ShopRow {
  id: Text,
  name: Text,
  limit: Naira,
  owed: Naira,
  credit_left: Naira,
  unpaid_since: time.Date?,
}

ShopRow is fields.Fields

fn ShopRow.new(shop: ShopListing) -> ShopRow {
  ShopListing { id, details, owed, credit_left, unpaid_since } = shop
  ShopRow { id, name: details.name, limit: details.limit, owed, credit_left, unpaid_since }
}

view ShopsScreen() at "/shops" in Shell {
  live me = await Server.account.me()
  live listings = await Server.shops.list()
  live may_edit = @me.duties.has(:supervise)
  live columns = [
    data_table.column("name", "Shop", cell_class: "wrap"),
    data_table.column("limit", "Limit", searchable: false),
    data_table.column("owed", "Owes", searchable: false),
    data_table.column("credit_left", "Credit left", searchable: false),
    data_table.column("unpaid_since", "Unpaid since", searchable: false),
    data_table.actions_column("Edit"),
  ].filter(column => @may_edit or not column.is_actions)
  live table = data_table.table(@listings.map(it => ShopRow(it)), row => row.id, @columns)
  var is_adding = false
  var edited_id = ""

  <title>"Shops"</title>
  <header>
    <hgroup>
      <h1>"Shops"</h1>
      <p>"A note is owed once its day is cleared, and uses up credit as soon as it's counted."</p>
    </hgroup>
    if @may_edit {
      <button class="primary" on.click={@is_adding = true}>
        <Icon name={icons.plus}/>"Add a shop"
      </button>
    }
  </header>
  <DataTable table={@table} label="Shops" empty="There are no shops yet.">
    view cell(row, field) {
      match field {
        "name" => <a class="row-link" href="/shops/{row.id}">{row.name}</a>
        "limit" => "{naira(row.limit)}"
        "owed" => "{naira(row.owed)}"
        "credit_left" => "{naira(row.credit_left)}"
        "unpaid_since" => if row.unpaid_since is some(date) {
          "{words.date_with_year(date)}"
        } else {
          <span class="muted">"–"</span>
        }
        else => <button
          class="ghost icon"
          aria-label="Edit {row.name}"
          on.click={@edited_id = row.id}
        >
          <Icon name={icons.pencil}/>
        </button>
      }
    }
  </DataTable>
  if @is_adding { <NewShop on.close={@is_adding = false}/> }
  if @listings.first_where(it => it.id == @edited_id) is some(shop) {
    <ShopEditor id={shop.id} shop={shop.details} on.close={@edited_id = ""}/>
  }
}
