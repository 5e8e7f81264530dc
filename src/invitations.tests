// A tenant or a landlord who hasn't accepted their invitation.
import test_tabs { css }
import server/scenarios { TestClient, checkpoint }
import ./account { mailed_code }
import ./main { play }
import ./office_time { wait_until_march }
import ./opening { new_case }
import ./people { invited }

// Cam opens a case for Tia and Leo, once the invitations that this sends have gone.
fn open_inviting(cam: TestClient, invitees: [Str]) -> Text {
  since = checkpoint()
  id = cam.send(Server.opening.open(new_case("Tia", "Leo")))
  for name in invitees { _ = mailed_code(name, since) }
  id
}

// The names under "Who can read this" that are marked as not having joined.
fn marked_for(reader: TestClient, id: Str) -> List<Text> {
  tab = reader.open_tab("/cases/{id}")
  rows = tab.texts(css(".people li"))
  tab.close()
  expect rows.size == 3
  names: List<Text> = ["Tia", "Leo", "Cam"]
  names.filter(name => rows.any(row => row.contains(name) and row.contains("Hasn't joined yet")))
}

// The tenants whose cases are marked in a caseworker's list.
fn marked_in_list(caseworker: TestClient) -> List<Text> {
  tab = caseworker.open_tab("/")
  rows = tab.texts(css("tbody tr"))
  tenants = tab.texts(css("tbody .row-link"))
  tab.close()
  tenants.filter(name => rows.any(row => row.starts_with(name) and row.contains("joined yet")))
}

test "a tenant whose invitation has expired is marked in the thread and the caseload"
    with scenarios, test_tabs {
  play(() => {
    (leo, cam) = (invited("Leo").0, invited("Cam", :caseworker).0)
    id = open_inviting(cam, ["Tia"])
    wait_until_march(9)
    expect marked_for(cam, id) == ["Tia"] and marked_for(leo, id) == ["Tia"]
    expect marked_in_list(cam) == ["Tia"]
  })
}
