import test_tabs { css }
import server/scenarios
import ./account { signed_in }
import ./depot { Depot, at_depot, field_errors }
import ./main { play }
import ./people { invited }
import ./loading

with scenarios

test "a supervisor adds a van, and takes it out of service" with test_tabs {
  play(() => {
    tab = invited("Bola", :supervisor).0.open_tab("/")
    tab.click("Add a van")
    tab.type("Name or route", "Ikeja")
    tab.type("Number plate", "kja-482xa")
    tab.click("Add")
    expect tab.texts(css(".plate")) == ["KJA-482XA"] and not tab.is_visible("Out of service")

    tab.click("Edit Ikeja")
    tab.click("In service")
    tab.click("Save")
    expect tab.is_visible("Out of service")
  })
}

test "a van can't be listed twice, however its plate is spelled" {
  play(() => {
    admin = signed_in("admin")
    _ = admin.send(Server.vans.add(VanDetails { name: "Ikeja", plate: "KJA-482XA" }))
    expect admin.send(Server.vans.add(VanDetails { name: "Yaba", plate: "kja 482 xa" })) fails e
      and e.message == "Ikeja has that plate."
    expect admin.send(Server.vans.add(VanDetails { name: "ikeja", plate: "LND-17AB" })) fails e
      and e.message == "There's already a van called Ikeja."
  })
}

test "the dialog says under a plate which van has it" with test_tabs {
  at_depot(depot => {
    desk = depot.bola.open_tab("/")
    desk.click("Add a van")
    desk.type("Name or route", "Ojota")
    desk.type("Number plate", "kja 482 xa")
    desk.click("Add")
    expect field_errors(desk) == [("Number plate", "Ikeja has that plate.")]
  })
}

test "only a supervisor keeps the vans" {
  play(() => {
    van = VanDetails { name: "Ikeja", plate: "KJA-482XA" }
    id = signed_in("admin").send(Server.vans.add(van))
    other = invited("Ann", each(:driver, :clerk)).0
    renamed = VanDetails { name: "Yaba", plate: "LND-17AB" }
    expect other.send(Server.vans.add(renamed)) fails e and e.kind is :forbidden
    expect other.send(Server.vans.update(id, Edit.of(van, renamed))) fails e
      and e.kind is :forbidden
  })
}

fn ikeja_now(depot: Depot) -> VanDetails {
  depot.ngozi.send(Server.loading.choices(depot.ikeja)).van
}

fn edit_ikeja(depot: Depot, details: VanDetails) {
  _ = depot.bola.send(Server.vans.update(depot.ikeja, Edit.of(ikeja_now(depot), details)))
}

test "a van's plate can be put right until it first goes out, and never after" {
  at_depot(depot => {
    _ = depot.loaded_day_of(:emeka)
    edit_ikeja(depot, VanDetails { name: "Ikeja", plate: "KJA-428XA" })
    edit_ikeja(depot, VanDetails { name: "Ikeja", plate: "KJA-482XA" })

    day = if each(true, false) { depot.short_day_of(:musa) } else { depot.cleared_day_of(:musa) }
    others: List<Plate> = ["KJA-999ZZ", "KJA-482X", "KJA-482XAÉ"]
    for plate in others {
      expect edit_ikeja(depot, VanDetails { name: "Ikeja", plate }) fails e
        and e.message
          == "Ikeja has gone out as KJA-482XA, so it keeps that plate. Take it out of service, and list the new plate as another van."
    }

    expect depot.bola.send(Server.vans.add(VanDetails {
      name: "Ojota",
      plate: "kja 482 xa",
    })) fails e and e.message == "Ikeja has that plate."

    expect day.report().summary.plate == "KJA-482XA"

    respelled = VanDetails { name: "Ikeja North", plate: "KJA 482 XA", is_in_service: false }
    edit_ikeja(depot, respelled)
    expect ikeja_now(depot) == respelled
  })
}
