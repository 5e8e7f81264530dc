import test_tabs { open_tab }
import server/scenarios { TestClient, anonymous, checkpoint }
import ./account { email_of, mailed_code, signed_in }
import ./closing { close_case }
import ./main { play }
import ./opening { new_case }
import ./people
import ./reset
import ./roles { Role }
import ./cases
import ./thread

// Returns someone whom the manager has invited, and their account's id.
pub fn invited(name: Str, role: Role = :member) -> (TestClient, Text) {
  (admin, since) = (signed_in("admin"), checkpoint())
  admin.send(Server.people.invite(name, email_of(name), role))
  anonymous().send(Server.reset.set_password(mailed_code(name, since), "a-password"))
  (signed_in(name), id_of(admin, name))
}

pub fn id_of(staff: TestClient, name: Str) -> Text {
  everyone = staff.send(Server.people.list())
  copy (everyone.first_where(it => it.email == email_of(name)) else panic("not listed")).id
}

test "a manager invites a caseworker, demotes them, and disables them" with scenarios, test_tabs {
  play(() => {
    (office, since) = (signed_in("admin").open_tab("/"), checkpoint())
    office.click("People")
    office.click("Invite someone")
    office.type("Their name", "ann")
    office.type("Their email", "ann@example.com")
    office.type("Their role", "caseworker")
    office.click("Invite")
    anonymous().send(Server.reset.set_password(mailed_code("ann", since), "a-password"))

    ann = signed_in("ann")
    expect ann.send(Server.people.list()).size == 2
    office.click("Change ann@example.com")
    office.click("Make a tenant or landlord")
    expect ann.send(Server.people.list()) fails e and e.kind is :forbidden
    office.click("Change ann@example.com")
    office.click("Disable the account")
    expect ann.send(Server.people.list()) fails e and e.kind is :signed_out
  })
}

test "staff can't give a role, or change their equals or a manager" with scenarios {
  play(() => {
    ((ann, _), _) = (invited("ann", :caseworker), invited("bo", :caseworker))
    inviting = Server.people.invite("cy", "cy@example.com", :caseworker)
    expect ann.send(inviting) fails e and e.kind is :forbidden
    for person in ann.send(Server.people.list()) {
      expect ann.send(Server.people.set_disabled(person.id, true)) fails e and e.kind is :forbidden
    }
  })
}

test "a manager can disable another, even the first, but not themselves" with scenarios {
  play(() => {
    ((ann, ann_id), first) = (invited("ann", :manager), signed_in("admin"))
    ann.send(Server.people.set_disabled(id_of(ann, "admin"), true))
    expect first.send(Server.people.list()) fails e and e.kind is :signed_out
    expect ann.send(Server.people.set_disabled(ann_id, true)) fails e and e.kind is :forbidden
  })
}

test "an invitation can be sent again, and is withdrawn only once its case is closed"
    with scenarios, test_tabs {
  play(() => {
    (cam, first) = (invited("Cam", :caseworker).0, checkpoint())
    id = cam.send(Server.opening.open(new_case("Tia", "Typo")))
    _ = (mailed_code("Tia", first), mailed_code("Typo", first))
    (tab, since) = (cam.open_tab("/people"), checkpoint())
    tab.click("Change tia@example.com")
    tab.click("Invite again")
    anonymous().send(Server.reset.set_password(mailed_code("Tia", since), "a-password"))
    expect signed_in("Tia").send(Server.cases.mine()).size == 1

    typo_id = id_of(cam, "Typo")
    expect cam.send(Server.people.withdraw(typo_id)) fails e and e.message.contains("an open case")
    close_case(cam, id, :mistake)
    cam.send(Server.people.withdraw(typo_id))
    expect signed_in("Tia").send(Server.thread.show(id)).names.landlord == "Typo"
  })
}
