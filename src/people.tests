import test_tabs { css }
import server/scenarios { TestClient, anonymous, checkpoint, start, wait }
import ./account { mailed_code, signed_in }
import ./depot { at_depot, at_once }
import ./main { play }
import ./people
import ./reset
import ./roles { Role }

// Returns someone whom the admin has invited, and their account's id.
pub fn invited(name: Str, role: Role = :driver) -> (TestClient, Text) {
  invited_as(name, name, role)
}

// `name` is the start of their address, and `full_name` is what the depot calls them.
pub fn invited_as(name: Str, full_name: Str, role: Role) -> (TestClient, Text) {
  (admin, since) = (signed_in("admin"), checkpoint())
  admin.send(Server.people.invite(full_name, "{name.lower_ascii()}@example.com", role))
  anonymous().send(Server.reset.set_password(mailed_code(name, since), "a-password"))
  (signed_in(name), id_of(admin, name))
}

fn id_of(staff: TestClient, name: Str) -> Text {
  everyone = staff.send(Server.people.list())
  copy (everyone.first_where(it => it.email == "{name.lower_ascii()}@example.com")
    else panic("not listed")).id
}

test "an admin invites someone as a supervisor, demotes them, and disables them"
    with scenarios, test_tabs {
  play(() => {
    (office, since) = (signed_in("admin").open_tab("/"), checkpoint())
    office.click("People")
    office.click("Invite someone")
    office.type("Their name", "ann")
    office.type("Their email", "ann@example.com")
    office.type("Their role", "supervisor")
    office.click("Invite")
    anonymous().send(Server.reset.set_password(mailed_code("ann", since), "a-password"))

    ann = signed_in("ann")
    expect ann.send(Server.people.list()).size == 2
    expect office.has_text(css("[aria-label=Supervisors]"), "ann@example.com")
    office.click("Manage ann@example.com")
    office.click("Driver")
    expect ann.send(Server.people.list()) fails e and e.kind is :forbidden
    office.click("Disable")
    expect ann.send(Server.people.list()) fails e and e.kind is :signed_out
  })
}

test "a supervisor can't give a role, or change their equals or an admin" with scenarios {
  play(() => {
    ((ann, _), _) = (invited("ann", :supervisor), invited("bo", :supervisor))
    inviting = Server.people.invite("cy", "cy@example.com", :supervisor)
    expect ann.send(inviting) fails e and e.kind is :forbidden
    for person in ann.send(Server.people.list()) {
      expect ann.send(Server.people.set_disabled(person.id, true)) fails e and e.kind is :forbidden
    }
  })
}

test "a supervisor invites a driver and withdraws that, but isn't offered roles or let give one"
    with scenarios, test_tabs {
  at_depot(depot => {
    expect depot.bola.send(Server.people.set_role(depot.musa_id, :clerk)) fails e
      and e.kind is :forbidden
      and e.message == "You aren't allowed to do that."

    desk = depot.bola.open_tab("/people")
    desk.click("Invite someone")
    desk.type("Their name", "Tunde")
    desk.type("Their email", "tunde@example.com")
    desk.click("Invite")
    drivers = css("[aria-label=Drivers] li small")
    expect desk.texts(drivers) == ["emeka@example.com", "musa@example.com", "tunde@example.com"]
    desk.click("Manage tunde@example.com")
    expect desk.texts(css("dialog .stack button")) == ["Disable", "Withdraw the invitation", "Done"]
    desk.click("Withdraw the invitation")
    expect desk.texts(drivers) == ["emeka@example.com", "musa@example.com"]
  })
}

test "each is offered those of a lower rank to manage, and an admin the other admins too"
    with scenarios {
  at_depot(depot => {
    (_, _) = (invited("Ada", :supervisor), invited("Femi", :admin))
    expect managed_by(depot.bola) == ["Emeka", "Musa", "Ngozi"]
    expect managed_by(signed_in("admin")) == ["Ada", "Bola", "Emeka", "Femi", "Musa", "Ngozi"]
  })
}

fn managed_by(staff: TestClient) -> List<Text> {
  staff.send(Server.people.list()).filter(it => it.may_change).map(it => it.name).sorted()
}

test "a supervisor who invites a clerk again can't make them a driver" with scenarios {
  play(() => {
    ((ann, _), admin) = (invited("ann", :supervisor), signed_in("admin"))
    admin.send(Server.people.invite("Tunde", "tunde@example.com", :clerk))
    expect ann.send(Server.people.invite("Tunde", "tunde@example.com", :driver)) fails e
      and e.message == "Only an admin can give roles."
    expect admin.send(Server.people.list()).last()?.role == :clerk

    // A driver can be invited as often as they need.
    for _ in 0..2 {
      ann.send(Server.people.invite("Musa", "musa@example.com", :driver))
    }
  })
}

test "an admin can disable another, even the first, but not themselves" with scenarios {
  play(() => {
    ((ann, ann_id), first) = (invited("ann", :admin), signed_in("admin"))
    ann.send(Server.people.set_disabled(id_of(ann, "admin"), true))
    expect first.send(Server.people.list()) fails e and e.kind is :signed_out
    expect ann.send(Server.people.set_disabled(ann_id, true)) fails e and e.kind is :forbidden
  })
}

fn name_taken(name: Str) -> Text {
  "There's already someone called {name}. Add a surname or an initial."
}

test "a name that someone else has is refused, until their invitation is withdrawn" with scenarios {
  at_depot(depot => {
    if each(false, true) {
      depot.bola.send(Server.people.set_disabled(depot.musa_id, true))
    }

    (before, since) = (depot.bola.send(Server.people.list()), checkpoint())
    expect depot.bola.send(Server.people.invite(" MUSA ", "bello@example.com", :driver)) fails e
      and e.message == name_taken("Musa")
    wait(1m)
    expect since.outgoing_calls("MAIL bello@example.com").is_empty()
    expect depot.bola.send(Server.people.list()) == before

    for _ in 0..2 {
      depot.bola.send(Server.people.invite("Musa Bello", "bello@example.com", :driver))
    }

    third = Server.people.invite("Musa Bello", "third@example.com", :driver)
    expect depot.bola.send(third) fails e and e.message == name_taken("Musa Bello")
    depot.bola.send(Server.people.withdraw(id_of(depot.bola, "bello")))
    depot.bola.send(third)
  })
}

test "each admin whom the settings add has a name of their own" with scenarios {
  play(() => {
    for address in ["second", "third"] { start(["ADMIN_EMAIL={address}@example.com"]) }
    expect signed_in("third").send(Server.people.list()).map(it => it.name)
      == ["Admin", "Admin 2", "Admin 3"]
  })
}

test "of two invitations with one name that arrive together, just one is saved" with scenarios {
  play(() => {
    admin = signed_in("admin")
    invitations = ["musa0@example.com", "musa1@example.com"].map(email => {
      admin.new_call(Server.people.invite("Musa", email, :driver))
    })

    at_once(invitations, statuses => { expect statuses.sorted() == [200, 400] })
  })
}
