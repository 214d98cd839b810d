// Names that read the same, for every kind of thing that has one.
import calls { Edit }
import server/scenarios { checkpoint, wait }
import ./depot { at_depot }
import ./prices { Details }
import ./shops { ShopDetails }
import ./state { Name }
import ./vans { VanDetails }
import ./people

with scenarios

test "a shop can't be listed or renamed as another with odd spaces" {
  at_depot(depot => {
    names: List<Name> = ["Mama  Tobi", "Mama\u{a0}Tobi", "Mama Tobi\u{200b}"]
    for name in names {
      namesake = ShopDetails { name, limit: 5 }
      renaming = Edit.of(depot.shop(depot.corner_store).details, namesake)
      expect depot.bola.send(Server.shops.add(namesake)) fails e
        and e.message == "There's already a shop called Mama Tobi."
      expect depot.bola.send(Server.shops.update(depot.corner_store, renaming)) fails e
        and e.message == "There's already a shop called Mama Tobi."
    }

    _ = depot.bola.send(Server.shops.add(ShopDetails { name: "MamaTobi", limit: 5 }))
  })
}

test "nor can a person be invited as another, and no mail goes" {
  at_depot(depot => {
    depot.bola.send(Server.people.invite("Musa Bello", "bello@example.com", :driver))
    since = checkpoint()
    expect depot.bola.send(Server.people.invite("Musa\u{200b}", "new@example.com", :driver)) fails e
      and e.message.starts_with("There's already someone called Musa.")
    expect depot.bola.send(Server.people.invite("Musa  Bello", "new@example.com", :driver)) fails e
      and e.message.starts_with("There's already someone called Musa Bello.")
    wait(1m)
    expect since.outgoing_calls("MAIL new@example.com").is_empty()
  })
}

test "nor can a product or a van be doubled" {
  at_depot(depot => {
    expect depot.bola.send(Server.prices.add(Details { name: "Malt\u{200b}", price: 5 })) fails e
      and e.message == "Malt is already on the price list."
    _ = depot.bola.send(Server.vans.add(VanDetails { name: "Ikeja 2", plate: "AAA-1" }))
    expect depot.bola.send(Server.vans.add(VanDetails { name: "Ikeja  2", plate: "AAA-2" })) fails e
      and e.message == "There's already a van called Ikeja 2."
  })
}
