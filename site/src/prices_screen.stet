// The price list. Everyone reads it, and supervisors change it.
import editing { Draft }
import fields
import icons { Icon }
import extra/data_table
import ../../share/money { Naira, naira }
import ../../src/account
import ../../src/prices { ProductDetails, ProductListing }
import ../../src/state { Category }
import ./form_parts { Field, FormDialog }
import ./layout { Shell }
import ./words

data PriceRow { id: Text, name: Text, category: Text, price: Naira, is_on_sale: Bool }
PriceRow is fields.Fields

fn PriceRow.new(listing: ProductListing) -> PriceRow {
  ProductDetails { name, category, price, is_on_sale } = listing.details
  PriceRow { id: listing.id, name, category: words.category(category), price, is_on_sale }
}

view PricesScreen() at "/prices" in Shell {
  live me = await Server.account.me()
  live listings = await Server.prices.list()
  live may_edit = @me.duties.has(:supervise)
  live columns = [
    data_table.column("name", "Product", cell_class: "wrap"),
    data_table.column("category", "Kind", cell_class: "wide-only"),
    data_table.column("price", "Price per carton", cell_class: "card-top"),
    data_table.actions_column("Edit"),
  ].filter(column => @may_edit or not column.is_actions)
  live table =
    data_table.table(@listings.map(it => PriceRow(it)), row => row.id, @columns, is_paged: false)
  var is_adding = false
  var edited_id = ""

  <title>"Price list"</title>
  <header>
    <hgroup>
      <h1>"Price list"</h1>
      <p>
        "A new price starts with the next load. A van that's out keeps its own, unless a supervisor corrects it on that day's page."
      </p>
    </hgroup>
    if @may_edit {
      <button class="primary" on.click={@is_adding = true}>
        <Icon name={icons.plus}/>"Add a product"
      </button>
    }
  </header>
  <data_table.Table table={@table} label="Price list" empty="There are no products yet.">
    view cell(row, field) {
      match field {
        "name" => {
          <span>{row.name}</span>
          if not row.is_on_sale { " " <span class="badge">"No longer sold"</span> }
        }
        "category" => "{row.category}"
        "price" => "{naira(row.price)}"
        else => <button
          class="ghost icon"
          aria-label="Edit {row.name}"
          on.click={@edited_id = row.id}
        >
          <Icon name={icons.pencil}/>
        </button>
      }
    }
  </data_table.Table>
  if @is_adding { <NewProduct on.close={@is_adding = false}/> }
  if @listings.first_where(it => it.id == @edited_id) is some(listing) {
    <ProductEditor listing={listing} on.close={@edited_id = ""}/>
  }
}

view NewProduct(on.close) {
  var draft = Draft<ProductDetails>.blank()

  <FormDialog
    title="New product"
    accept="Add"
    edits={edit @draft}
    key="new"
    on.submit={
      _ = await Server.prices.add(form)
      await on.close()
    }
    on.close={on.close()}
  >
    <ProductFields product={edit @draft}/>
  </FormDialog>
}

view ProductEditor(listing: ProductListing, on.close) {
  var draft = Draft.of(listing.details)

  <FormDialog
    title="Edit product"
    accept="Save"
    edits={edit @draft}
    key={listing.id}
    on.submit={
      await Server.prices.update(listing.id, form)
      await on.close()
    }
    on.close={on.close()}
  >
    <ProductFields product={edit @draft}/>
    <label>
      <input type="checkbox" role="switch" checked={edit @draft.is_on_sale}/>"On sale"
    </label>
  </FormDialog>
}

view ProductFields(edit product: Draft<ProductDetails>) {
  <Field
    label="Name"
    value={edit @product.name}
    placeholder="Maltina 33cl × 24"
    required
    autofocus
  />
  <label>
    "Kind"
    <select value={edit @product.category}>
      for category in Category.all {
        <option value={category.name}>{words.category(category)}</option>
      }
    </select>
  </label>
  <Field label="Price per carton (₦)" value={edit @product.price} inputmode="decimal" required/>
}
