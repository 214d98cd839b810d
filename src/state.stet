// What the server saves, and the rules that every change has to follow. Rows are held in memory,
// and each change is synced to a log on disk before the reply is sent.
import unicode
import server/members
import server/saved_state
import server/store
import ../share/money { Price }
import ../share/plates { plate_key }
import ./roles { Role }

// A form shows the message that follows each `where`.
pub type UserName = Text
  where not it.is_blank() and it.char_count() <= 100, "Enter a name of up to 100 characters."

pub type Name = Text
  where not it.is_blank() and it.char_count() <= 60, "Enter a name of up to 60 characters."

pub type Category = drinks | soap | other

// A product is never deleted, since days refer to it. One that's no longer sold can't be loaded.
pub data Product { name: Name, category: Category, price: Price, is_on_sale: Bool = true }

pub data ProductIndexes { name: store.Index<Text> }

pub ProductIndexes is store.Indexes<Text, Product> {
  fn add_keys(edit self, _id: Text, product: Product) {
    @name.add_unique(unicode.name_key(product.name))
  }
}

pub type Plate = Text
  where it.size <= 16 and not plate_key(it).is_empty(), "Enter a plate of up to 16 characters."

// A van is never deleted either.
pub data Van { name: Name, plate: Plate, is_in_service: Bool = true }

pub data VanIndexes { name: store.Index<Text>, plate: store.Index<Text> }

pub VanIndexes is store.Indexes<Text, Van> {
  fn add_keys(edit self, _id: Text, van: Van) {
    @name.add_unique(unicode.name_key(van.name))
    @plate.add_unique(plate_key(van.plate))
  }
}

pub type State {
  // By user id. Show these to others, and not email addresses.
  pub names: store.Table<Text, UserName> = store.Table(),
  pub products: store.Table<Text, Product, store.InMemory, ProductIndexes> = store.Table(),
  pub vans: store.Table<Text, Van, store.InMemory, VanIndexes> = store.Table(),
}

pub State is store.Tables

pub const database = saved_state.Database<State>.new()

// Users sign in with an email address that they've shown is theirs. Their session is in a cookie.
pub const store_options: saved_state.Options = saved_state.Options {
  members: members.Options {
    token_transport: :cookie,
    names: :confirmed_emails,
    // This lets an admin who leaves be removed by another.
    top_role: Role.admin.rank(),
  },
}

pub State is saved_state.Stored {
  keeps_members = true
  keeps_jobs = true
  staff_role = Role.supervisor.rank()  // The lowest rank for an export that takes `Staff`.

  // This runs after every change, whichever mutation made it. If a rule is broken, nothing is
  // saved. Each `proved require` has `stet prove` show that no mutation can break that rule.
  fn rules(before: State, after: State, edit tx: saved_state.Tx) {
    State { names, products, vans } = after
    is_supervisor = tx.role >= Role.supervisor.rank()

    only_own_name = names.all_changes(before.names, (member_id, _, _) => member_id == tx.user_id)
    tx.guard_rule("only a supervisor names someone else", only_own_name or is_supervisor)

    kept_prices = tx.keeps_rule(
      "only a supervisor changes the price list",
      products.all_changes(
        before.products,
        (_, _, product) => is_supervisor and product is not none,
      ),
    )
    proved require kept_prices

    kept_vans = tx.keeps_rule(
      "only a supervisor changes the vans",
      vans.all_changes(before.vans, (_, _, van) => is_supervisor and van is not none),
    )
    proved require kept_vans
  }
}
