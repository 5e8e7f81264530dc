import tasks
import test_tabs
import server/scenarios { checkpoint, wait }
import ./helpers {
  accept, ask, close_case, email_of, id_of, invited, mailed_code, new_case, open_case, open_for,
  signed_in, texts_for,
}
import ./main { play }
import ./people
import ./cases
import ./thread
import ./opening

test "a manager invites a caseworker, demotes them, and disables them" with scenarios, test_tabs {
  play(() => {
    (office, since) = (signed_in("admin").open_tab("/"), checkpoint())
    office.click("People")
    office.click("Invite someone")
    office.type("Their name", "ann")
    office.type("Their email", "ann@example.com")
    office.type("Their role", "caseworker")
    office.click("Invite")
    accept(mailed_code("ann", since))

    ann = signed_in("ann")
    expect ann.send(Server.people.list()).size == 2
    office.click("Change ann@example.com")
    office.click("Make a tenant or landlord")
    expect ann.send(Server.people.list()) fails e and e.kind is :forbidden
    office.click("Change ann@example.com")
    office.click("Disable the account")
    expect ann.send(Server.people.list()) fails e and e.kind is :signed_out
  })
}

test "staff can't give a role, or change their equals or a manager" with scenarios {
  play(() => {
    ((ann, _), _) = (invited("ann", :caseworker), invited("bo", :caseworker))
    inviting = Server.people.invite("cy", "cy@example.com", :caseworker)
    expect ann.send(inviting) fails e and e.kind is :forbidden
    for person in ann.send(Server.people.list()) {
      expect ann.send(Server.people.set_disabled(person.id, true)) fails e and e.kind is :forbidden
    }
  })
}

test "a manager can disable another, even the first, but not themselves" with scenarios {
  play(() => {
    ((ann, ann_id), first) = (invited("ann", :manager), signed_in("admin"))
    ann.send(Server.people.set_disabled(id_of(ann, "admin"), true))
    expect first.send(Server.people.list()) fails e and e.kind is :signed_out
    expect ann.send(Server.people.set_disabled(ann_id, true)) fails e and e.kind is :forbidden
  })
}

test "an invitation can be sent again, and is withdrawn only once its case is closed"
    with scenarios, test_tabs {
  play(() => {
    (cam, first) = (invited("Cam", :caseworker).0, checkpoint())
    id = open_for(cam, "Tia", "Typo")
    _ = (mailed_code("Tia", first), mailed_code("Typo", first))
    (tab, since) = (cam.open_tab("/people"), checkpoint())
    tab.click("Change tia@example.com")
    tab.click("Invite again")
    accept(mailed_code("Tia", since))
    expect signed_in("Tia").send(Server.cases.mine()).size == 1

    typo_id = id_of(cam, "Typo")
    expect cam.send(Server.people.withdraw(typo_id)) fails e and e.message.contains("an open case")
    close_case(cam, id, :mistake)
    cam.send(Server.people.withdraw(typo_id))
    expect signed_in("Tia").send(Server.thread.show(id)).names.landlord == "Typo"
  })
}

test "withdrawing a mistyped invitation ends its link, and the closed case keeps the name"
    with scenarios, test_tabs {
  play(() => {
    (tia, cam, since) = (invited("Tia").0, invited("Cam", :caseworker).0, checkpoint())
    id = open_for(cam, "Tia", "Loe")
    code = mailed_code("Loe", since)
    close_case(cam, id, :mistake)

    tab = cam.open_tab("/people")
    tab.click("Change loe@example.com")
    tab.click("Withdraw the invitation")
    expect accept(code) fails _
    expect tab.is_visible("Tia") and not tab.is_visible("Loe")
    expect texts_for(tia, id, ".people .landlord .typed") == ["Loe"]
  })
}

test "inviting someone again corrects their name, until they accept" with scenarios {
  play(() => {
    cam = invited("Cam", :caseworker).0
    cam.send(Server.people.invite("Tea", email_of("Tia"), :member))
    wait(1h)
    tia = invited("Tia").0
    expect tia.send(Server.account.my_name()) == "Tia"
    expect cam.send(Server.people.invite("Tea", email_of("Tia"), :member)) fails _
    expect tia.send(Server.account.my_name()) == "Tia"
  })
}

// ## Disabling a party to a case

const close_it_first =
  "They're a tenant or a landlord in an open case, which has to be closed first."

test "a tenant or a landlord can't be disabled until their cases are closed, and a caseworker can"
    with scenarios {
  play(() => {
    (cast, (cole, _), manager) = (open_case(), invited("Cole", :caseworker), signed_in("admin"))
    (tia_id, leo_id) = (id_of(cole, "Tia"), id_of(cole, "Leo"))
    for staff in [copy cast.cam, copy cole, copy manager] {
      for id in [tia_id, leo_id] {
        expect staff.send(Server.people.set_disabled(id, true)) fails e
          and e.message == close_it_first
        staff.send(Server.people.set_disabled(id, false))
      }
    }

    for party in [copy cast.tia, copy cast.leo] { _ = ask(party, cast.id, :office) }

    _ = open_for(cast.cam, "Tom")
    close_case(cast.cam, cast.id, :approved)
    cole.send(Server.people.set_disabled(tia_id, true))
    expect cast.tia.send(Server.cases.mine()) fails e and e.kind is :signed_out
    for id in [leo_id, id_of(cole, "Tom")] {
      expect cole.send(Server.people.set_disabled(id, true)) fails e and e.message == close_it_first
    }

    manager.send(Server.people.set_disabled(id_of(cole, "Cam"), true))
    expect cast.cam.send(Server.cases.mine()) fails e and e.kind is :signed_out
  })
}

test "nor can staff who are a tenant or a landlord, and the page says why"
    with scenarios, test_tabs {
  play(() => {
    (cam, _, _) =
      (invited("Cam", :caseworker).0, invited("Max", :manager), invited("Cole", :caseworker))
    _ = open_for(cam, "Max", "Cole")
    for name in ["max", "cole"] {
      tab = signed_in("admin").open_tab("/people")
      tab.click("Change {email_of(name)}")
      tab.click("Disable the account")
      expect tab.screen().contains(close_it_first)
      tab.close()
    }

    expect cam.send(Server.people.list()).all(person => not person.is_disabled)
  })
}

test "when someone's case is opened just as they're disabled, only one of those happens"
    with scenarios {
  is_opened_first = each(true, false)
  play(() => {
    (cam, cole) = (invited("Cam", :caseworker).0, invited("Cole", :caseworker).0)
    (_, tom_id) = invited("Tom")
    var racing = [
      cam.new_call(Server.opening.open(new_case("Tom", "Leo"))),
      cole.new_call(Server.people.set_disabled(tom_id, true)),
    ]

    if not is_opened_first { racing.reverse() }
    replies = tasks.map(racing, call => call.send())
    expect replies.count(reply => reply.status() < 300) == 1
    expect replies.any(it => it.contains(close_it_first) or it.contains("has been disabled"))
    expect cam.send(Server.cases.mine()).is_empty()
      == cam.send(Server.people.list()).any(person => person.is_disabled)
  })
}
