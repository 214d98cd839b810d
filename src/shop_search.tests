// Finding a shop on the count and sales forms.
import test_tabs { BrowserTab, css }
import server/scenarios
import ./depot { Depot, at_depot }
import ./shops { ShopDetails }
import ./state { Name }

with scenarios
with test_tabs

fn list_shop(depot: Depot, name: Name) -> Text {
  depot.bola.send(Server.shops.add(ShopDetails { name, limit: 100_000 }))
}

fn offered(tab: BrowserTab, search: Str) -> List<Text> {
  tab.type("Find a shop", search)
  tab.texts(css("[role=option]"))
}

// Types wherever the focus is, as someone does who isn't looking at the screen.
fn type_on(tab: BrowserTab, keys: Str) {
  for key in keys.chars { tab.press("{key}") }
}

fn shops_on(tab: BrowserTab) -> List<Text> { tab.texts(css(".shop-lines .product")) }

const already_there =
  "Mama Tobi is already on this form. Put the shop's total on the line that it has."

// Enters ₦6,000 for Mama Tobi, looks for her again to enter ₦4,000, and then makes it ₦10,000.
fn enter_twice(tab: BrowserTab, field: Str) {
  _ = offered(tab, "Mama Tobi")
  tab.press("enter")
  type_on(tab, "6000")
  expect offered(tab, "mama tobi") == ["Mama Tobi", "Mama Tobi Annex"]
  tab.press("enter")
  type_on(tab, "4000")
  expect shops_on(tab) == ["Mama Tobi"] and tab.value(field) == "6000"
  expect tab.is_visible(already_there)
  tab.type(field, "10,000")
}

test "a second note from a shop goes on the line that it has, and not to a similar shop" {
  at_depot(depot => {
    (id, _) = (depot.tuesday(), list_shop(depot, "Mama Tobi Annex"))
    tab = depot.ngozi.open_tab("/days/{id}/count")
    tab.type("Cash (₦)", "80,000")
    enter_twice(tab, "Note: Mama Tobi")
    tab.click("Save the count")
    expect tab.texts(css(".verdict")) == ["No shortage", "No shortage"]
    expect tab.texts(css(".dealings td")) == ["Mama Tobi", "₦10,000", "–"]
  })
}

test "so does a second collection" {
  at_depot(depot => {
    (id, _) = (depot.tuesday(), list_shop(depot, "Mama Tobi Annex"))
    phone = depot.emeka.open_tab("/days/{id}/sales")
    enter_twice(phone, "Collected: Mama Tobi")
    phone.click("Save the sales")
    expect phone.texts(css(".dealings td")) == ["Mama Tobi", "–", "₦10,000"]
  })
}
