// Follows the example in README.md, step by step and all on the page. Change the two together.
import test_tabs { BrowserTab, css }
import server/scenarios { as_user, becomes_true, checkpoint }
import ./account { mailed_code, sign_in_by_form }
import ./main { play }

// Returns the browser of someone who has been invited, and has followed their link.
fn invite(office: BrowserTab, name: Str, role: Str) -> BrowserTab {
  since = checkpoint()
  office.click("Invite someone")
  office.type("Their name", name)
  office.type("Their email", "{name.lower_ascii()}@example.com")
  office.type("Their role", role)
  office.click("Invite")

  tab = as_user(name).open_tab("/reset#{mailed_code(name, since)}")
  tab.type("Password", "a-long-password")
  tab.click("Set password")
  tab.click("Sign in with it")
  sign_in_by_form(tab, name.lower_ascii(), "a-long-password")
  tab
}

test "the README's example takes an empty depot to a cleared day" with scenarios, test_tabs {
  play(() => {
    // 1. You set up the depot.
    office = as_user("admin").open_tab("/")
    sign_in_by_form(office, "admin", "a-password")
    office.click("Add a van")
    office.type("Name or route", "Ikeja")
    office.type("Number plate", "KJA-482XA")
    office.click("Add")
    office.click("Prices")
    for (name, kind, price) in [("Malt", "Drinks", "9,000"), ("Soap", "Soap", "14,500")] {
      office.click("Add a product")
      office.type("Name", name)
      office.type("Kind", kind)
      office.type("Price per carton (₦)", price)
      office.click("Add")
    }

    // 2. You invite the others.
    office.click("People")
    (yard, phone) = (invite(office, "Ngozi", "Clerk"), invite(office, "Musa", "Driver"))

    // 3. Ngozi loads the van.
    yard.click("Load Ikeja")
    yard.type("Driver", "Musa")
    yard.type("Cartons: Malt", "40")
    yard.type("Cartons: Soap", "10")
    expect yard.is_visible("50 cartons, worth ₦505,000")
    yard.click("Send it out")

    // 4. Musa enters his sales.
    phone.click("Enter sales: Ikeja")
    phone.type("Sold: Malt", "30")
    phone.type("Sold: Soap", "6")
    expect phone.is_visible("₦357,000 due")
    phone.click("Save the sales")

    // 5. Ngozi counts the van.
    yard.click("Count: Ikeja")
    yard.type("Returned: Malt", "7")
    yard.type("Damaged: Malt", "1")
    yard.type("Returned: Soap", "4")
    yard.type("Cash (₦)", "300,000")
    yard.type("Transfers and POS (₦)", "50,000")
    expect yard.is_visible("₦350,000 handed in")
    yard.click("Save the count")
    for tab in [copy yard, copy phone] {
      expect becomes_true(
        15s,
        () => tab.texts(css(".verdict")) == ["₦18,000 short", "₦7,000 short"],
      )
      expect tab.is_visible("2 cartons of Malt, at ₦9,000")
    }

    // 6. Musa answers.
    phone.click("Accept the cash shortage")
    phone.click(css("dialog button", text: "Accept"))
    phone.click("Contest the stock shortage")
    phone.type("What happened?", "Two were never loaded.")
    phone.click("Send to the supervisor")
    expect phone.is_visible("Nothing is charged before a ruling.")

    // 7. You rule.
    office.click("Today")
    office.click("Rule: Ikeja")
    office.click("Rule on the stock shortage")
    office.click("The driver pays a part")
    office.type("Their part (₦)", "9,000")
    office.type("Your reason, which the driver will see", "The store found one.")
    office.click("Give the ruling")
    expect office.is_visible("Ready to clear")

    // 8. You clear the day.
    office.click("Clear the day")
    expect office.is_visible("Musa will be charged ₦16,000. A cleared day can't be changed.")
    office.click("Clear it")
    expect office.is_visible("Charged ₦9,000 for stock and ₦7,000 for cash.")

    office.click("Debts")
    expect office.texts(css("tbody td")) == ["Musa", "₦16,000", "₦0", "₦16,000"]
    phone.click("Owed")
    expect phone.texts(css(".stats dd")) == ["₦16,000", "₦16,000", "₦0"]
    yard.click("Today")
    expect yard.is_visible("Free to load") and yard.is_visible("Load Ikeja")
  })
}
