// A tenant or a landlord who hasn't accepted their invitation.
import test_tabs { css }
import server/scenarios { TestClient, anonymous, checkpoint, wait }
import ./account { email_of, mailed_code, signed_in }
import ./main { play }
import ./office_time { wait_until_march }
import ./opening { new_case }
import ./people { invited }
import ./roles { Role }
import ./reset
import ./thread

// Cam opens a case for Tia and Leo, once the invitations that this sends have gone.
fn open_inviting(cam: TestClient, invitees: [Str]) -> Text {
  since = checkpoint()
  id = cam.send(Server.opening.open(new_case("Tia", "Leo")))
  for name in invitees { _ = mailed_code(name, since) }
  id
}

// The names under "Who can read this" that are marked as not having joined.
fn marked_for(reader: TestClient, id: Str) -> List<Text> {
  tab = reader.open_tab("/cases/{id}")
  rows = tab.texts(css(".people li"))
  tab.close()
  expect rows.size == 3
  names: List<Text> = ["Tia", "Leo", "Cam"]
  names.filter(name => rows.any(row => row.contains(name) and row.contains("Hasn't joined yet")))
}

// The tenants whose cases are marked in a caseworker's list.
fn marked_in_list(caseworker: TestClient) -> List<Text> {
  tab = caseworker.open_tab("/")
  rows = tab.texts(css("tbody tr"))
  tenants = tab.texts(css("tbody .row-link"))
  tab.close()
  tenants.filter(name => rows.any(row => row.starts_with(name) and row.contains("joined yet")))
}

test "a tenant whose invitation has expired is marked in the thread and the caseload"
    with scenarios, test_tabs {
  play(() => {
    (leo, cam) = (invited("Leo").0, invited("Cam", :caseworker).0)
    id = open_inviting(cam, ["Tia"])
    wait_until_march(9)
    expect marked_for(cam, id) == ["Tia"] and marked_for(leo, id) == ["Tia"]
    expect marked_in_list(cam) == ["Tia"]
  })
}

// What someone's account is like when their case is opened.
type Standing = joined | unknown | invited_as(Role)

const standings: List<Standing> = [
  :joined, :unknown, :invited_as(:member), :invited_as(:caseworker),
]

fn can_read(name: Str, id: Str) -> Bool {
  _ = anonymous().send(Server.account.sign_in(email_of(name), "a-password")) catch _ {
    return false
  }

  signed_in(name).send(Server.thread.show(id)).id == id
}

// This finds out who can read the thread by trying, and expects the screens to say the same.
fn expect_true_marks(cam: TestClient, id: Str) {
  names: List<Text> = ["Tia", "Leo"]
  shut_out = names.filter(name => not can_read(name, id))
  expect marked_for(cam, id) == shut_out
  for name in names {
    if not shut_out.has(name) { expect marked_for(signed_in(name), id) == shut_out }
  }

  expect marked_in_list(cam).has("Tia") == not shut_out.is_empty()
}

test "those who are marked are just those who can't read the thread" with scenarios, test_tabs {
  set_time_limit(2m)
  people = [("Tia", each(standings)), ("Leo", each(standings))]
  play(() => {
    (cam, manager) = (invited("Cam", :caseworker).0, signed_in("admin"))
    for (name, standing) in people {
      match standing {
        :joined => _ = invited(name)
        :invited_as(role) => manager.send(Server.people.invite(name, email_of(name), role))
        :unknown => {}
      }
    }

    id = open_inviting(cam, [])
    expect_true_marks(cam, id)
    wait(8 * 24h)
    expect_true_marks(cam, id)
    for (name, standing) in people {
      if standing is :joined { continue }
      _ = invited(name)
      expect_true_marks(cam, id)
    }
  })
}
