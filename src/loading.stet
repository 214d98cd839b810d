// Loading a van in the morning, which begins its day.
import calls
import unicode
import server/backend { Tx, User }
import server/members
import ../share/depot_time { depot_date }
import ../share/figures { Cartons, Figures, Loaded }
import ../share/money { Price, naira }
import ./access
import ./account
import ./day { Day }
import ./days
import ./prices
import ./roles { Role }
import ./state { database, State }
import ./vans
import ./vans { VanDetails }

// A blank is none of that product.
pub data LoadLine { key product_id: Text, cartons: Cartons? }
pub data NewLoad { driver_id: Text, lines: List<LoadLine> }

pub data Loadable { key product_id: Text, name: Text, price: Price }

// `is_held` says that their last day hasn't been cleared.
pub data Driver { key id: Text, name: Text, is_held: Bool }

// What a clerk chooses from. `last` is the van's previous load, to begin from.
pub data Choices { van: VanDetails, is_held: Bool, products: List<Loadable>, last: NewLoad? }

export query choices(user: User, db: State, van_id: Text) -> Choices {
  viewer = access.viewer(user)
  viewer.permit(:record)
  last_day = access.last_day_of_van(db, viewer, van_id)
  Choices {
    van: VanDetails(vans.find(db, van_id)),
    is_held: db.has_open_day_for_van(van_id),
    products: on_sale(db),
    last: last_day.map(((_, day)) => NewLoad { driver_id: day.driver_id, lines: lines_of(day) }),
  }
}

export query drivers(user: User) -> List<Driver> {
  access.viewer(user).permit(:record)
  db = database.state()
  database.members()
    .list().items
    .filter(can_drive)
    .map(member => Driver {
      id: member.id,
      name: account.name_of(db, member.id),
      is_held: db.has_open_day_for_driver(member.id),
    })
    .sorted_by(driver => unicode.name_key(driver.name))
}

// A driver who can't sign in couldn't enter their sales.
fn can_drive(member: members.Member) -> Bool {
  member.role == Role.driver.rank() and not member.disabled and not member.invited
}

pub fn on_sale(db: State) -> List<Loadable> {
  claim every it in result { db.products.row(it.product_id)?.price == it.price }

  prices.listings(db)
    .filter(it => it.details.is_on_sale)
    .map(it => Loadable { product_id: it.id, name: it.details.name, price: it.details.price })
}

fn lines_of(day: Day) -> List<LoadLine> {
  day.figures.load.map((product_id, line) => LoadLine { product_id, cartons: line.cartons })
}

// Returns the new day's id.
export mutation send_out(edit db: State, edit tx: Tx, van_id: Text, load: NewLoad) -> Text {
  access.actor(tx).permit_loading(load.driver_id)
  check_van(db, van_id)
  check_driver(db, tx, load.driver_id)
  day = Day {
    van_id,
    driver_id: load.driver_id,
    date: depot_date(tx.now),
    figures: Figures { load: priced(load.lines, on_sale(db)) },
    clerk_ids: Set.of([tx.user_id]),
  }

  days.add(edit db, edit tx, day, "Loaded the van", describe(day.figures))
}

fn describe(loaded: Figures) -> Text {
  "{loaded.cartons_loaded().with_noun("carton", "cartons")}, worth {naira(loaded.load_value())}"
}

fn check_van(db: State, van_id: Str) {
  van = vans.find(db, van_id)
  if not van.is_in_service { fail calls.invalid("{van.name} is out of service.") }
  if db.has_open_day_for_van(van_id) {
    fail calls.invalid("{van.name} can't load again until its last day is cleared.")
  }
}

fn check_driver(db: State, tx: Tx, driver_id: Str) {
  if not (tx.members.get(driver_id) is some(member) and can_drive(member)) {
    fail calls.invalid("Choose one of the depot's drivers.", field: "driver_id")
  }

  if db.has_open_day_for_driver(driver_id) {
    name = account.name_of(db, driver_id)
    fail calls.invalid(
      "{name} can't load again until their last day is cleared.",
      field: "driver_id",
    )
  }
}

// Prices come from `products`, and never from the browser.
pub fn priced(lines: [LoadLine], products: [Loadable]) -> Map<Text, Loaded> {
  claim if succeeds {
    every id, line in result {
      any it in products { it.product_id == id and it.price == line.price }
    }
  }

  var load = Map<Text, Loaded>()
  for line in lines {
    cartons = line.cartons else 0
    if cartons == 0 { continue }
    product = products.first_where(it => it.product_id == line.product_id)
      else fail calls.invalid("One of those products is no longer on sale. Please check the load.")
    if load.has(line.product_id) { fail calls.invalid("{product.name} is listed twice.") }
    load[line.product_id] = Loaded { name: product.name, price: product.price, cartons }
  }

  if load.is_empty() { fail calls.invalid("Enter at least one carton.") }
  load
}
