// The shops that buy on credit. Everyone reads the list, and supervisors change it.
import fields
import icons { Icon }
import extra/data_table { DataTable }
import ../../share/money { Naira, naira }
import ../../src/account
import ../../src/shops { ShopListing }
import ./layout { Shell }
import ./shop_forms { NewShop, ShopEditor }

data ShopRow { id: Text, name: Text, limit: Naira }
ShopRow is fields.Fields

fn ShopRow.new(shop: ShopListing) -> ShopRow {
  ShopRow { id: shop.id, name: shop.details.name, limit: shop.details.limit }
}

view ShopsScreen() at "/shops" in Shell {
  live me = await Server.account.me()
  live listings = await Server.shops.list()
  live may_edit = @me.duties.has(:supervise)
  live columns = [
    data_table.column("name", "Shop", cell_class: "wrap"),
    data_table.column("limit", "Limit"),
    data_table.actions_column("Edit"),
  ].filter(column => @may_edit or not column.is_actions)
  live table = data_table.table(@listings.map(it => ShopRow(it)), row => row.id, @columns)
  var is_adding = false
  var edited_id = ""

  <title>"Shops"</title>
  <header>
    <h1>"Shops"</h1>
    if @may_edit {
      <button class="primary" on.click={@is_adding = true}>
        <Icon name={icons.plus}/>"Add a shop"
      </button>
    }
  </header>
  <DataTable table={@table} label="Shops" empty="There are no shops yet.">
    view cell(row, field) {
      match field {
        "name" => "{row.name}"
        "limit" => "{naira(row.limit)}"
        else => <button
          class="ghost icon"
          aria-label="Edit {row.name}"
          on.click={@edited_id = row.id}
        >
          <Icon name={icons.pencil}/>
        </button>
      }
    }
  </DataTable>
  if @is_adding { <NewShop on.close={@is_adding = false}/> }
  if @listings.first_where(it => it.id == @edited_id) is some(shop) {
    <ShopEditor id={shop.id} shop={shop.details} on.close={@edited_id = ""}/>
  }
}
