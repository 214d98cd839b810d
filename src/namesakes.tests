// Names that read the same, for every kind of thing that has one.
import calls { Edit }
import server/scenarios { checkpoint, wait }
import ../share/naming { Slip, disguised }
import ./account { UserName, signed_in }
import ./depot { Depot, Driver, at_depot }
import ./main { play_on }
import ./prices { ProductDetails }
import ./shop_lines { ShopLine }
import ./shops { ShopDetails }
import ./state { Name }
import ./vans { VanDetails }
import ./board
import ./people
import ./loading

with scenarios

test "a shop can't be listed or renamed as another with odd spaces" {
  at_depot(depot => {
    names: List<Name> = ["Mama  Tobi", "Mama\u{a0}Tobi", "Mama Tobi\u{200b}"]
    for name in names {
      namesake = ShopDetails { name, limit: 5 }
      renaming = Edit.of(depot.shop(depot.corner_store).details, namesake)
      expect depot.bola.send(Server.shops.add(namesake)) fails e
        and e.message == "There's already a shop called Mama Tobi."
      expect depot.bola.send(Server.shops.update(depot.corner_store, renaming)) fails e
        and e.message == "There's already a shop called Mama Tobi."
    }

    _ = depot.bola.send(Server.shops.add(ShopDetails { name: "MamaTobi", limit: 5 }))
  })
}

test "nor can a person be invited as another, and no mail goes" {
  at_depot(depot => {
    depot.bola.send(Server.people.invite("Musa Bello", "bello@example.com", :driver))
    since = checkpoint()
    expect depot.bola.send(Server.people.invite("Musa\u{200b}", "new@example.com", :driver)) fails e
      and e.message.starts_with("There's already someone called Musa.")
    expect depot.bola.send(Server.people.invite("Musa  Bello", "new@example.com", :driver)) fails e
      and e.message.starts_with("There's already someone called Musa Bello.")
    wait(1m)
    expect since.outgoing_calls("MAIL new@example.com").is_empty()
  })
}

test "nor can a product or a van be doubled" {
  at_depot(depot => {
    expect depot.bola.send(Server.prices.add(ProductDetails {
      name: "Malt\u{200b}",
      price: 5,
    })) fails e and e.message == "Malt is already on the price list."

    _ = depot.bola.send(Server.vans.add(VanDetails { name: "Ikeja 2", plate: "AAA-1" }))
    expect depot.bola.send(Server.vans.add(VanDetails { name: "Ikeja  2", plate: "AAA-2" })) fails e
      and e.message == "There's already a van called Ikeja 2."
  })
}

type Kind = person | product | van | shop

// Gives the name to something new, or else to one of that kind that's listed already.
fn give_name(depot: Depot, kind: Kind, is_new: Bool, text: Str) {
  (bola, name) = (copy depot.bola, Name.of(text) else panic("it's short"))
  match kind {
    :person => {
      email = if is_new { "new@example.com" } else { "tunde@example.com" }
      bola.send(Server.people.invite(UserName.of(text) else panic("it's short"), email, :driver))
    }
    :product => {
      soap = ProductDetails { name: "Soap", category: :soap, price: 14_500 }
      named = ProductDetails { ..soap, name }
      if is_new {
        _ = bola.send(Server.prices.add(named))
      } else {
        _ = bola.send(Server.prices.update(depot.soap, Edit.of(soap, named)))
      }
    }
    :van => {
      (yaba, named) =
        (VanDetails { name: "Yaba", plate: "LND-17AB" }, VanDetails { name, plate: "AAA-1" })
      if is_new {
        _ = bola.send(Server.vans.add(named))
      } else {
        _ = bola.send(Server.vans.update(depot.yaba, Edit.of(yaba, named)))
      }
    }
    :shop => {
      (store, named) = (depot.shop(depot.corner_store).details, ShopDetails { name, limit: 5 })
      if is_new {
        _ = bola.send(Server.shops.add(named))
      } else {
        _ = bola.send(Server.shops.update(depot.corner_store, Edit.of(store, named)))
      }
    }
  }
}

table Kind.name_in_use(self) -> Str {
  :person  => "Musa"
  :product => "Malt"
  :van     => "Ikeja"
  :shop    => "Mama Tobi"
}

test "a name that's in use is refused however it's spelled, and any other is taken" (
  slips: [Slip; 4],
  is_new: Bool,
) {
  at_depot(depot => {
    depot.bola.send(Server.people.invite("Tunde", "tunde@example.com", :driver))
    for kind in Kind.all {
      name = kind.name_in_use()
      expect give_name(depot, kind, is_new, disguised(name, slips)) fails e
        and e.kind is :invalid
        and e.message.contains(name)
      give_name(depot, kind, is_new, disguised("{name} 2", slips))
    }
  })
}

// These are a soft hyphen and a direction mark. Spaces of no width count as a blank name.
test "a name of nothing but invisible characters is taken, once for each kind" {
  at_depot(depot => {
    depot.bola.send(Server.people.invite("Tunde", "tunde@example.com", :driver))
    for kind in Kind.all {
      give_name(depot, kind, true, "\u{ad}")
      expect give_name(depot, kind, false, "\u{200e}") fails e and e.field == "name"
    }
  })
}

// ## Names that an earlier release saved

// Commit e89323c saved this in a scene, so its accounts have a scene's passwords. It's the usual
// depot, but each pair reads as one name: Musa and Emeka are both called Musa Bello, the malt and
// the soap are Malt, the two vans are Ikeja 2, and the two shops are Mama Tobi. The second of each
// has an extra space, or a zero-width one. The shops owe ₦90,000 and ₦20,000.
const saved_header: [u8] = embed "../test/namesakes/state.0"
const saved_log: [u8] = embed "../test/namesakes/state.1"

// The scene is also given the ids of "Mama Tobi" and "Mama  Tobi", in that order.
pub fn among_namesakes(scene: fn(Depot, Text, Text)) {
  play_on([("data/state.0", saved_header), ("data/state.1", saved_log)], () => {
    wait(48h)  // Each scene numbers its requests alike, so until then they'd pass for repeats.
    (bola, ngozi, musa, emeka) =
      (signed_in("bola"), signed_in("ngozi"), signed_in("musa"), signed_in("emeka"))
    (products, shops) = (bola.send(Server.prices.list()), bola.send(Server.shops.list()))
    :depot(bays) = bola.send(Server.board.current()).outlook else panic("she supervises")
    vans = bays.map(it => it.van_id).sorted()
    depot = Depot {
      bola,
      ngozi,
      musa,
      emeka,
      ngozi_id: ngozi.send(Server.account.me()).id,
      musa_id: musa.send(Server.account.me()).id,
      emeka_id: emeka.send(Server.account.me()).id,
      malt: products[0].id,
      soap: products[1].id,
      ikeja: vans[0],
      yaba: vans[1],
      mama_tobi: shops[0].id,
      corner_store: shops[1].id,
    }

    scene(depot, shops[0].id, shops[1].id)
  })
}

test "shops and drivers that were saved with one name can each still be used" {
  among_namesakes((depot, first_shop, second_shop) => {
    expect depot.bola.send(Server.shops.list()).map(it => "{it.details.name} {it.owed}")
      == ["Mama Tobi 90000.00", "Mama  Tobi 20000.00"]
    expect depot.ngozi.send(Server.loading.drivers()).map(it => it.name).sorted()
      == ["Musa  Bello", "Musa Bello"]
    for (driver, shop_id) in [(Driver.musa, copy first_shop), (Driver.emeka, copy second_shop)] {
      _ = depot.bola.send(depot.setting_limit(shop_id, 150_000))
      depot.short_day_of(driver, notes: [ShopLine { shop_id, amount: 5_000 }]).settle()
      depot.bola.send(depot.paying(shop_id, 1_000))
    }

    expect depot.credit_of(first_shop) == (94_000, 56_000, 1)
    expect depot.credit_of(second_shop) == (24_000, 126_000, 1)
  })
}

fn rename_shop(depot: Depot, shop_id: Str, name: Name) {
  saved = depot.shop(shop_id).details
  _ = depot.bola.send(Server.shops.update(shop_id, Edit.of(saved, ShopDetails { ..saved, name })))
}

test "such a shop can be renamed, but not to another spelling of that name, and not back" {
  among_namesakes((depot, _, second_shop) => {
    refusal = "There's already a shop called Mama Tobi."
    respellings: List<Name> = ["Mama Tobi", "Mama   Tobi", "Mama  Tobi\u{200b}"]
    for name in respellings {
      expect rename_shop(depot, second_shop, name) fails e and e.message == refusal
    }

    rename_shop(depot, second_shop, "Mama Tobi Annex")
    expect rename_shop(depot, second_shop, "Mama  Tobi") fails e and e.message == refusal
  })
}

test "such a shop's name can change its case" {
  among_namesakes((depot, _, second_shop) => {
    rename_shop(depot, second_shop, "MAMA  TOBI")
    expect depot.bola.send(Server.shops.list()).map(it => Text(it.details.name))
      == ["Mama Tobi", "MAMA  TOBI"]
  })
}

test "a product or a van that was saved with another's name can still be edited" {
  among_namesakes((depot, _, _) => {
    product = ProductDetails { name: "Malt\u{200b}", category: :soap, price: 14_500 }
    dearer = ProductDetails { ..product, price: 15_000 }
    expect depot.bola.send(Server.prices.update(depot.soap, Edit.of(product, dearer))) == dearer
    van = VanDetails { name: "Ikeja  2", plate: "LND-17AB" }
    retired = VanDetails { ..van, is_in_service: false }
    expect depot.bola.send(Server.vans.update(depot.yaba, Edit.of(van, retired))) == retired
  })
}
