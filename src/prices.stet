// The price list, which everyone reads and supervisors keep.
import calls { Edit }
import unicode
import server/backend { Tx, User }
import ../share/money { Price }
import ./access
import ./namesakes
import ./state { Category, Name, Product, State }

pub data ProductDetails {
  name: Name,
  category: Category = :drinks,
  price: Price,
  is_on_sale: Bool = true,
}

pub data ProductListing { key id: Text, details: ProductDetails }

fn ProductDetails.new(product: Product) -> ProductDetails {
  Product { name, category, price, is_on_sale } = product
  ProductDetails { name, category, price, is_on_sale }
}

// Lists the drinks and then the soap, each by name. A load's lines are in the same order.
pub fn listings(db: State) -> List<ProductListing> {
  claim every it in result { db.products.row(it.id)?.price == it.details.price }

  db.products.all()
    .map(row => ProductListing { id: row.key(), details: ProductDetails(row.value()) })
    .sorted_by(it => (Int(it.details.category), unicode.name_key(it.details.name)))
}

export query list(_user: User, db: State) -> List<ProductListing> { listings(db) }

export mutation add(edit db: State, edit tx: Tx, details: ProductDetails) -> Text {
  access.actor(tx).permit(:supervise)
  id = tx.new_id()
  _ = save(edit db, id, details)
  id
}

export mutation update(
  edit db: State,
  edit tx: Tx,
  id: Text,
  change: Edit<ProductDetails>,
) -> ProductDetails {
  access.actor(tx).permit(:supervise)
  saved = db.products.get(id) else fail calls.not_found("That product isn't on the price list.")
  save(edit db, id, change.over(ProductDetails(saved)))
}

fn save(edit db: State, id: Str, details: ProductDetails) -> ProductDetails {
  ProductDetails { category, price, is_on_sale, .. } = details
  name = namesakes.checked(
    db.products,
    id,
    details.name,
    it => Text(it.name),
    other => "{other} is already on the price list.",
  )

  product = Product { name, category, price, is_on_sale }
  db.products.put(id, product)
  ProductDetails(product)
}
