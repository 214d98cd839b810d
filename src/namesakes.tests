// Names that read the same, for every kind of thing that has one.
import calls { Edit }
import server/scenarios { checkpoint, wait }
import ../share/naming { Slip, disguised }
import ./account { UserName }
import ./depot { Depot, at_depot }
import ./prices { Details }
import ./shops { ShopDetails }
import ./state { Name }
import ./vans { VanDetails }
import ./people

with scenarios

test "a shop can't be listed or renamed as another with odd spaces" {
  at_depot(depot => {
    names: List<Name> = ["Mama  Tobi", "Mama\u{a0}Tobi", "Mama Tobi\u{200b}"]
    for name in names {
      namesake = ShopDetails { name, limit: 5 }
      renaming = Edit.of(depot.shop(depot.corner_store).details, namesake)
      expect depot.bola.send(Server.shops.add(namesake)) fails e
        and e.message == "There's already a shop called Mama Tobi."
      expect depot.bola.send(Server.shops.update(depot.corner_store, renaming)) fails e
        and e.message == "There's already a shop called Mama Tobi."
    }

    _ = depot.bola.send(Server.shops.add(ShopDetails { name: "MamaTobi", limit: 5 }))
  })
}

test "nor can a person be invited as another, and no mail goes" {
  at_depot(depot => {
    depot.bola.send(Server.people.invite("Musa Bello", "bello@example.com", :driver))
    since = checkpoint()
    expect depot.bola.send(Server.people.invite("Musa\u{200b}", "new@example.com", :driver)) fails e
      and e.message.starts_with("There's already someone called Musa.")
    expect depot.bola.send(Server.people.invite("Musa  Bello", "new@example.com", :driver)) fails e
      and e.message.starts_with("There's already someone called Musa Bello.")
    wait(1m)
    expect since.outgoing_calls("MAIL new@example.com").is_empty()
  })
}

test "nor can a product or a van be doubled" {
  at_depot(depot => {
    expect depot.bola.send(Server.prices.add(Details { name: "Malt\u{200b}", price: 5 })) fails e
      and e.message == "Malt is already on the price list."
    _ = depot.bola.send(Server.vans.add(VanDetails { name: "Ikeja 2", plate: "AAA-1" }))
    expect depot.bola.send(Server.vans.add(VanDetails { name: "Ikeja  2", plate: "AAA-2" })) fails e
      and e.message == "There's already a van called Ikeja 2."
  })
}

type Kind = person | product | van | shop

// Gives the name to something new, or else to one of that kind that's listed already.
fn give_name(depot: Depot, kind: Kind, is_new: Bool, text: Str) {
  (bola, name) = (copy depot.bola, Name.of(text) else panic("it's short"))
  match kind {
    :person => {
      email = if is_new { "new@example.com" } else { "tunde@example.com" }
      bola.send(Server.people.invite(UserName.of(text) else panic("it's short"), email, :driver))
    }
    :product => {
      soap = Details { name: "Soap", category: :soap, price: 14_500 }
      named = Details { ..soap, name }
      if is_new {
        _ = bola.send(Server.prices.add(named))
      } else {
        _ = bola.send(Server.prices.update(depot.soap, Edit.of(soap, named)))
      }
    }
    :van => {
      (yaba, named) =
        (VanDetails { name: "Yaba", plate: "LND-17AB" }, VanDetails { name, plate: "AAA-1" })
      if is_new {
        _ = bola.send(Server.vans.add(named))
      } else {
        _ = bola.send(Server.vans.update(depot.yaba, Edit.of(yaba, named)))
      }
    }
    :shop => {
      (store, named) = (depot.shop(depot.corner_store).details, ShopDetails { name, limit: 5 })
      if is_new {
        _ = bola.send(Server.shops.add(named))
      } else {
        _ = bola.send(Server.shops.update(depot.corner_store, Edit.of(store, named)))
      }
    }
  }
}

table Kind.name_in_use(self) -> Str {
  :person  => "Musa"
  :product => "Malt"
  :van     => "Ikeja"
  :shop    => "Mama Tobi"
}

test "a name that's in use is refused however it's spelled, and any other is taken" (
  slips: [Slip; 4],
  is_new: Bool,
) {
  at_depot(depot => {
    depot.bola.send(Server.people.invite("Tunde", "tunde@example.com", :driver))
    for kind in Kind.all {
      name = kind.name_in_use()
      expect give_name(depot, kind, is_new, disguised(name, slips)) fails e
        and e.kind is :invalid
        and e.message.contains(name)
      give_name(depot, kind, is_new, disguised("{name} 2", slips))
    }
  })
}
