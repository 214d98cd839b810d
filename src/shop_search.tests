// Finding a shop on the count and sales forms.
import random
import test_tabs { BrowserTab, css }
import unicode
import server/scenarios
import ./depot { Depot, at_depot }
import ./namesakes { among_namesakes }
import ./shops { ShopDetails }
import ./state { Name }

with scenarios
with test_tabs

fn list_shop(depot: Depot, name: Name) -> Text {
  depot.bola.send(Server.shops.add(ShopDetails { name, limit: 100_000 }))
}

fn offered(tab: BrowserTab, search: Str) -> List<Text> {
  tab.type("Find a shop", search)
  tab.texts(css("[role=option]"))
}

// Types wherever the focus is, as someone does who isn't looking at the screen.
fn type_on(tab: BrowserTab, keys: Str) {
  for key in keys.chars { tab.press("{key}") }
}

fn shops_on(tab: BrowserTab) -> List<Text> { tab.texts(css(".shop-lines .product")) }

const already_there =
  "Mama Tobi is already on this form. Put the shop's total on the line that it has."

// Enters ₦6,000 for Mama Tobi, looks for her again to enter ₦4,000, and then makes it ₦10,000.
fn enter_twice(tab: BrowserTab, field: Str) {
  _ = offered(tab, "Mama Tobi")
  tab.press("enter")
  type_on(tab, "6000")
  expect offered(tab, "mama tobi") == ["Mama Tobi", "Mama Tobi Annex"]
  tab.press("enter")
  type_on(tab, "4000")
  expect shops_on(tab) == ["Mama Tobi"] and tab.value(field) == "6000"
  expect tab.is_visible(already_there)
  tab.type(field, "10,000")
}

test "a second note from a shop goes on the line that it has, and not to a similar shop" {
  at_depot(depot => {
    (emekas, _) = (depot.tuesday_of(:emeka), list_shop(depot, "Mama Tobi Annex"))
    tab = depot.ngozi.open_tab("/days/{emekas.id}/count")
    tab.type("Cash (₦)", "80,000")
    enter_twice(tab, "Note: Mama Tobi")
    tab.click("Save the count")
    expect tab.texts(css(".verdict")) == ["No shortage", "No shortage"]
    expect tab.texts(css(".dealings td")) == ["Mama Tobi", "₦10,000", "–"]
  })
}

test "so does a second collection" {
  at_depot(depot => {
    (emekas, _) = (depot.tuesday_of(:emeka), list_shop(depot, "Mama Tobi Annex"))
    phone = depot.emeka.open_tab("/days/{emekas.id}/sales")
    enter_twice(phone, "Collected: Mama Tobi")
    phone.click("Save the sales")
    expect phone.texts(css(".dealings td")) == ["Mama Tobi", "–", "₦10,000"]
  })
}

test "a shop that isn't on the form gets a line, and one that isn't listed needs a supervisor" {
  at_depot(depot => {
    (emekas, _) = (depot.tuesday_of(:emeka), list_shop(depot, "Mama Tobi Annex"))
    emekas.count(cash: 80_000, transfers: 0, notes: depot.from_tobi(6_000))
    tab = depot.ngozi.open_tab("/days/{emekas.id}/count")

    // A line that was saved counts too, and another Enter doesn't pick some other shop.
    _ = offered(tab, "Mama Tobi")
    for _ in 0..2 { tab.press("enter") }
    expect shops_on(tab) == ["Mama Tobi"] and tab.is_visible(already_there)
    expect tab.is_focused("Find a shop")

    expect offered(tab, "Annex") == ["Mama Tobi Annex"]
    tab.press("enter")
    expect tab.is_focused("Note: Mama Tobi Annex") and not tab.is_visible(already_there)
    expect offered(tab, "Mama Titi").is_empty()
    expect tab.is_visible("No shop has that name. A supervisor lists new ones.")
  })
}

test "shops that were saved with one name are both offered, and the one that's typed comes first" {
  among_namesakes((depot, first_shop, second_shop) => {
    day = depot.short_day_of(:musa)
    tab = depot.ngozi.open_tab("/days/{day.id}/count")
    for (search, amount) in [("Mama  Tobi", "2"), ("Mama Tobi", "1")] {
      expect offered(tab, search).size == 2
      tab.press("enter")
      type_on(tab, amount)
    }

    tab.click("Save the count")
    saved = day.report().standing.figures
    expect saved.note_from(first_shop) == 1 and saved.note_from(second_shop) == 2
  })
}

// Each of these is part of another, or is another but for its accents.
const similar_names: List<Name> = [
  "Mama Tobi", "Mama Tobi Annex", "Big Mama Tobi", "Mama", "Mama Tọbi", "Ṣade", "Sade", "Ọla",
  "Ola 2",
]

type Spelling = as_listed | in_capitals | spaced_out

fn spelled(name: Str, spelling: Spelling) -> Text {
  match spelling {
    :as_listed => name
    :in_capitals => unicode.upper(name)
    :spaced_out => " {name.replace(" ", "  ")} "
  }
}

// Each run opens a depot in Chromium, so there are a few long ones.
test "an amount that's typed after a shop's whole name goes to that shop or to none" {
  set_time_limit(5m)
  seed: u32 = each(1, 2, 3, 4)
  at_depot(depot => {
    for name in similar_names[1..] { _ = list_shop(depot, name) }
    tab = depot.ngozi.open_tab("/days/{depot.loaded_day_of(:musa).id}/count")
    var rng = random.new(seed), expected = List<(Text, Text)>()
    for at in 0..40 {
      name = Text(similar_names[rng.below(similar_names.size)])
      tab.type("Find a shop", spelled(name, Spelling.all[rng.below(Spelling.all.size)]))
      tab.press("enter")
      type_on(tab, "{at + 1}")
      is_new = not expected.any(line => line.0 == name)
      if is_new { expected.push((name, "{at + 1}")) }
      expect shops_on(tab).map(shop => (shop, tab.value("Note: {shop}"))) == expected
      expect tab.screen().contains("is already on this form") == not is_new

      if rng.chance(0.3) {
        tab.click("Remove {name}")
        expected.retain(line => line.0 != name)
        expect not tab.screen().contains("is already on this form")
      }
    }
  })
}
