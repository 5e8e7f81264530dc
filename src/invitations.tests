// A tenant or a landlord who hasn't accepted their invitation.
import tasks
import test_tabs { css }
import server/scenarios { TestClient, anonymous, checkpoint, wait }
import ./helpers {
  accept, ask, close_case, email_of, invited, mail_to, mailed_code, open_for, signed_in, texts_for,
  wait_until_march,
}
import ./main { play }
import ./roles { Role }
import ./reset
import ./thread
import ./account
import ./people
import ./cases

// Cam opens a case for Tia and Leo, once the invitations that this sends have gone.
fn open_inviting(cam: TestClient, invitees: [Str]) -> Text {
  since = checkpoint()
  id = open_for(cam, "Tia")
  for name in invitees { _ = mailed_code(name, since) }
  id
}

// The names under "Who can read this" that are marked as not having joined.
fn marked_for(reader: TestClient, id: Str) -> List<Text> {
  rows = texts_for(reader, id, ".people li")
  expect rows.size == 3
  names: List<Text> = ["Tia", "Leo", "Cam"]
  names.filter(name => rows.any(row => row.contains(name) and row.contains("Hasn't joined yet")))
}

// The tenants whose cases are marked in a caseworker's list.
fn marked_in_list(caseworker: TestClient) -> List<Text> {
  tab = caseworker.open_tab("/")
  rows = tab.texts(css("tbody tr"))
  tenants = tab.texts(css("tbody .row-link"))
  tab.close()
  tenants.filter(name => rows.any(row => row.starts_with(name) and row.contains("joined yet")))
}

test "a tenant whose invitation has expired is marked in the thread and the caseload"
    with scenarios, test_tabs {
  play(() => {
    (leo, cam) = (invited("Leo").0, invited("Cam", :caseworker).0)
    id = open_inviting(cam, ["Tia"])
    wait_until_march(9)
    expect marked_for(cam, id) == ["Tia"] and marked_for(leo, id) == ["Tia"]
    expect marked_in_list(cam) == ["Tia"]
  })
}

// What someone's account is like when their case is opened.
type Standing = joined | unknown | invited_as(Role)

const standings: List<Standing> = [
  :joined, :unknown, :invited_as(:member), :invited_as(:caseworker),
]

fn can_read(name: Str, id: Str) -> Bool {
  _ = anonymous().send(Server.account.sign_in(email_of(name), "a-password")) catch _ {
    return false
  }

  signed_in(name).send(Server.thread.show(id)).id == id
}

// This finds out who can read the thread by trying, and expects the screens to say the same.
fn expect_true_marks(cam: TestClient, id: Str) {
  names: List<Text> = ["Tia", "Leo"]
  shut_out = names.filter(name => not can_read(name, id))
  expect marked_for(cam, id) == shut_out
  for name in names {
    if not shut_out.has(name) { expect marked_for(signed_in(name), id) == shut_out }
  }

  expect marked_in_list(cam).has("Tia") == not shut_out.is_empty()
}

test "those who are marked are just those who can't read the thread" with scenarios, test_tabs {
  set_time_limit(5m)
  people = [("Tia", each(standings)), ("Leo", each(standings))]
  play(() => {
    (cam, manager) = (invited("Cam", :caseworker).0, signed_in("admin"))
    for (name, standing) in people {
      match standing {
        :joined => _ = invited(name)
        :invited_as(role) => manager.send(Server.people.invite(name, email_of(name), role))
        :unknown => {}
      }
    }

    id = open_inviting(cam, [])
    expect_true_marks(cam, id)
    wait(8 * 24h)
    expect_true_marks(cam, id)
    for (name, standing) in people {
      if standing is :joined { continue }
      _ = invited(name)
      expect_true_marks(cam, id)
    }
  })
}

test "a second case sends a landlord who hasn't joined a new link, which ends the first"
    with scenarios, test_tabs {
  play(() => {
    (cam, first) = (invited("Cam", :caseworker).0, checkpoint())
    tias = open_inviting(cam, ["Tia", "Leo"])
    old_code = mailed_code("Leo", first)
    wait(1h)
    second = checkpoint()
    toms = open_for(cam, "Tom")
    wait(1m)
    expect mail_to("Leo", second).size == 1
    expect accept(old_code) fails _
    accept(mailed_code("Leo", second))

    expect signed_in("Leo").send(Server.cases.mine()).size == 2
    expect marked_for(cam, tias) == ["Tia"] and not marked_for(cam, toms).has("Leo")
  })
}

// ## Inviting them again from the thread

test "the caseworker invites her again, and the marks go when she accepts"
    with scenarios, test_tabs {
  set_time_limit(2m)
  play(() => {
    (leo, cam) = (invited("Leo").0, invited("Cam", :caseworker).0)
    id = open_inviting(cam, ["Tia"])
    since = checkpoint()
    tab = leo.open_tab("/cases/{id}")
    expect tab.is_visible("Hasn't joined yet") and not tab.is_visible("Invite again")
    tab.close()
    expect leo.send(Server.invitations.send_again(id, :tenant)) fails e and e.kind is :forbidden

    wait_until_march(9)
    _ = ask(cam, id, :tenant, "Stubs")
    wait(1h)
    expect since.outgoing_calls("MAIL tia@example.com").is_empty()
    pressing = cam.open_tab("/cases/{id}")
    pressing.double_click("Invite again")
    expect pressing.is_visible("A new invitation is on its way.")
    pressing.close()

    wait_until_march(11)
    expect since.outgoing_calls("MAIL tia@example.com").size == 1
    (thread, list) = (cam.open_tab("/cases/{id}"), cam.open_tab("/"))
    expect thread.is_visible("Hasn't joined yet") and list.is_visible("Someone hasn't joined yet")
    accept(mailed_code("Tia", since))
    test_tabs.wait(5s)
    expect not thread.screen().contains("joined yet") and not list.screen().contains("joined yet")
    expect not thread.is_visible("Invite again")
    expect thread.texts(css(".lane-totals span")) == ["2 days", "0 days", "0 days"]
    expect thread.texts(css(".figure"))[0] == "Saturday, Mar 20"
    expect cam.send(Server.invitations.send_again(id, :tenant)) fails e
      and e.message == "They've already joined."
  })
}

test "the tenant has no button for the landlord, and a closed case has none"
    with scenarios, test_tabs {
  play(() => {
    (tia, cam) = (invited("Tia").0, invited("Cam", :caseworker).0)
    id = open_inviting(cam, ["Leo"])
    expect marked_for(tia, id) == ["Leo"]
    expect not tia.open_tab("/cases/{id}").is_visible("Invite again")

    tab = cam.open_tab("/cases/{id}")
    expect tab.is_visible("Invite again")
    close_case(cam, id, :mistake)
    test_tabs.wait(5s)
    expect not tab.is_visible("Invite again") and not tab.is_visible("Hasn't joined yet")
    expect cam.send(Server.invitations.send_again(id, :landlord)) fails e
      and e.message == "This case has been closed."
  })
}

test "a new invitation goes to that party alone, ends their old link, and keeps a corrected name"
    with scenarios, test_tabs {
  play(() => {
    (cam, first) = (invited("Cam", :caseworker).0, checkpoint())
    id = open_inviting(cam, ["Tia", "Leo"])
    second = checkpoint()
    cam.send(Server.people.invite("Leopold", email_of("Leo"), :member))
    (old_code, third) = (mailed_code("Leo", second), checkpoint())

    cam.open_tab("/cases/{id}").click(css(".people .landlord button"))
    expect accept(old_code) fails _
    accept(mailed_code("Leo", third))
    expect signed_in("Leo").send(Server.account.my_name()) == "Leopold"
    expect third.outgoing_calls("MAIL tia@example.com").is_empty()
    accept(mailed_code("Tia", first))
  })
}

test "the thread lets a caseworker invite just those whom People does" with scenarios, test_tabs {
  (my_role, her_role) = (each(Role.caseworker, Role.manager), each(Role.all))
  play(() => {
    cam = invited("Cam", my_role).0
    signed_in("admin").send(Server.people.invite("Tia", email_of("Tia"), her_role))
    id = open_inviting(cam, ["Leo"])
    may_invite = her_role is :member or my_role is :manager
    expect cam.open_tab("/cases/{id}").is_visible(css(".people .tenant button")) == may_invite
    expect (cam.post_call(Server.invitations.send_again(id, :tenant)).status() < 300) == may_invite
    expect cam.send(Server.people.list()).any(it => it.name == "Tia" and it.role == her_role)

    under_people = Server.people.invite("Tia", email_of("Tia"), her_role)
    expect (cam.post_call(under_people).status() < 300) == may_invite
  })
}

test "other staff can't invite from a case, even its landlord" with scenarios, test_tabs {
  play(() => {
    (leo, cam) = (invited("Leo", :manager).0, invited("Cam", :caseworker).0)
    id = open_inviting(cam, ["Tia"])
    expect not leo.open_tab("/cases/{id}").is_visible("Invite again")
    expect leo.send(Server.invitations.send_again(id, :tenant)) fails e and e.kind is :forbidden
    for outsider in [invited("Cole", :caseworker).0, signed_in("admin")] {
      for asked in [id, "no-such-case"] {
        expect outsider.send(Server.invitations.send_again(asked, :tenant)) fails e
          and e.message == "That isn't one of your cases."
      }
    }
  })
}

test "when she accepts just as she's invited again, only one of those happens" with scenarios {
  is_accepted_first = each(true, false)
  play(() => {
    (cam, since) = (invited("Cam", :caseworker).0, checkpoint())
    id = open_inviting(cam, ["Tia"])
    var racing = [
      anonymous().new_call(Server.reset.set_password(mailed_code("Tia", since), "a-password")),
      cam.new_call(Server.invitations.send_again(id, :tenant)),
    ]

    if not is_accepted_first { racing.reverse() }
    expect tasks.map(racing, call => call.send().status() < 300).count(it => it) == 1
    is_marked = cam.send(Server.invitations.in_case(id)).any(it => it.party is :tenant)
    expect is_marked != can_read("Tia", id)
  })
}
