import test_tabs { css }
import server/scenarios
import ./account { signed_in }
import ./main { play }
import ./people { invited }

with scenarios

test "a supervisor adds a van, and takes it out of service" with test_tabs {
  play(() => {
    tab = invited("Bola", :supervisor).0.open_tab("/")
    tab.click("Add a van")
    tab.type("Name or route", "Ikeja")
    tab.type("Number plate", "kja-482xa")
    tab.click("Add")
    expect tab.texts(css(".plate")) == ["KJA-482XA"] and not tab.is_visible("Out of service")

    tab.click("Edit Ikeja")
    tab.click("In service")
    tab.click("Save")
    expect tab.is_visible("Out of service")
  })
}

test "a van can't be listed twice, however its plate is spelled" {
  play(() => {
    admin = signed_in("admin")
    _ = admin.send(Server.vans.add(VanDetails { name: "Ikeja", plate: "KJA-482XA" }))
    expect admin.send(Server.vans.add(VanDetails { name: "Yaba", plate: "kja 482 xa" })) fails e
      and e.message == "Ikeja has that plate."
    expect admin.send(Server.vans.add(VanDetails { name: "ikeja", plate: "LND-17AB" })) fails e
      and e.message == "There's already a van called Ikeja."
  })
}

test "only a supervisor keeps the vans" {
  play(() => {
    van = VanDetails { name: "Ikeja", plate: "KJA-482XA" }
    id = signed_in("admin").send(Server.vans.add(van))
    other = invited("Ann", each(:driver, :clerk)).0
    renamed = VanDetails { name: "Yaba", plate: "LND-17AB" }
    expect other.send(Server.vans.add(renamed)) fails e and e.kind is :forbidden
    expect other.send(Server.vans.update(id, Edit.of(van, renamed))) fails e
      and e.kind is :forbidden
  })
}
