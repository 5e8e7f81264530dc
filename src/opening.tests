import tasks
import test_tabs { BrowserTab, css }
import server/scenarios { TestClient, checkpoint, kill, move_clock, start }
import ../share/outcome { Outcome }
import ./helpers {
  accept, ask, close_case, date, email_of, invited, mailed_code, new_case, open_case, open_for,
  signed_in,
}
import ./main { play }
import ./cases
import ./thread
import ./people

fn refusal_of(caseworker: TestClient, details: NewCase, confirmed: [Mismatch] = []) -> Text {
  _ = caseworker.send(Server.opening.open(details, confirmed)) catch e { return copy e.message }
  "It was opened."
}

test "a caseworker opens a case, and a new tenant accepts the invitation"
    with scenarios, test_tabs {
  play(() => {
    (leo, _) = invited("Leo")
    (tab, since) = (invited("Cam", :caseworker).0.open_tab("/"), checkpoint())
    tab.click("Open a case")
    tab.type("Tenant's name", "Tia")
    tab.type("Tenant's email", "tia@example.com")
    tab.type("Landlord's name", "Leo")
    tab.type("Landlord's email", "LEO@example.com")
    tab.type("Address of the home", "12 Elm St")
    tab.type("Last day of the voucher", "2027-02-28")
    tab.click("Open the case")
    expect tab.is_visible("That day has already passed.")
    tab.type("Last day of the voucher", "2027-03-01")
    tab.click("Open the case")
    expect tab.is_visible("12 Elm St")

    accept(mailed_code("tia", since))
    for party in [signed_in("tia"), leo] { expect party.send(Server.cases.mine()).size == 1 }
    expect signed_in("admin").send(Server.cases.mine()).is_empty()
  })
}

test "a case that makes no sense is refused, and invites nobody" with scenarios {
  play(() => {
    cam = open_case().cam
    (_, gone_id) = invited("Gone")
    cam.send(Server.people.set_disabled(gone_id, true))
    accounts = cam.send(Server.people.list())

    expect refusal_of(cam, new_case("Tom", "tom")) == "The landlord can't also be the tenant."
    expect refusal_of(cam, new_case("Cam", "Lou")) == "You can't be the tenant in your own case."
    expect refusal_of(cam, new_case("Tom", "Cam")) == "You can't be the landlord in your own case."
    expect refusal_of(cam, new_case("Tom", "Gone")) == "That account has been disabled."
    expect refusal_of(cam, new_case("Tom", "L o u")).starts_with("That address can't be invited.")
    expect refusal_of(cam, new_case("Tia", "Lou")).starts_with("This tenant already has an open")
    expect refusal_of(cam, new_case("Tom", "Lou", each("2028-03-02", "9999-12-31")))
      == "Choose a day within a year."
    expect cam.send(Server.people.list()) == accounts
  })
}

test "only staff can open a case" with scenarios {
  play(() => {
    expect open_case().leo.send(Server.opening.open(new_case("Tom", "Lou"))) fails e
      and e.kind is :forbidden
  })
}

test "a case is opened once, even if it's sent again after the server is killed" with scenarios {
  play(() => {
    cam = invited("Cam", :caseworker).0
    same_call = cam.with_header("idempotency-key", "k1")
    id = same_call.send(Server.opening.open(new_case("Tia", "Leo")))
    kill()
    start([])
    expect same_call.send(Server.opening.open(new_case("Tia", "Leo"))) == id
    expect cam.send(Server.cases.mine()).size == 1
  })
}

test "when two caseworkers open a case for one tenant at once, only one does" with scenarios {
  play(() => {
    calls = [invited("Cam", :caseworker).0, invited("Cole", :caseworker).0].map(caseworker => {
      caseworker.new_call(Server.opening.open(new_case("Tia", "Leo")))
    })

    replies = tasks.map(calls, call => call.send())
    expect replies.count(reply => reply.status() == 200) == 1
    expect replies.count(reply => reply.contains("already has an open case")) == 1
  })
}

// ## An address that's someone else's

// Sends the form for Tom's case, with the landlord "Leo" at Lou's address.
fn send_mistyped(cam: TestClient) -> BrowserTab {
  tab = cam.open_tab("/cases/new")
  for (label, text) in mistyped_form { tab.type(label, text) }
  tab.click("Open the case")
  tab
}

const mistyped_form: List<(Text, Text)> = [
  ("Tenant's name", "Tom"),
  ("Tenant's email", "tom@example.com"),
  ("Landlord's name", "Leo"),
  ("Landlord's email", "lou@example.com"),
  ("Address of the home", "3 Oak St"),
  ("Last day of the voucher", "2027-03-20"),
]

// Invites someone who doesn't accept, and returns the code that they were mailed.
fn only_invited(name: Str) -> Text {
  since = checkpoint()
  signed_in("admin").send(Server.people.invite(name, email_of(name), :member))
  mailed_code(name, since)
}

test "an account with another name joins a case only once it's confirmed, and keeps its name"
    with scenarios, test_tabs {
  has_accepted = each(true, false)
  play(() => {
    cam = open_case().cam
    if has_accepted { _ = invited("Lou") } else { _ = only_invited("Lou") }
    (accounts, since) = (cam.send(Server.people.list()), checkpoint())
    tab = send_mistyped(cam)
    test_tabs.wait(1m)
    expect cam.send(Server.cases.mine()).size == 1
    expect cam.send(Server.people.list()) == accounts and since.outgoing_calls("MAIL").is_empty()
    expect tab.texts(css(".mismatch p"))
      == ["You typed Leo as the landlord, but lou@example.com belongs to Lou."]
    for (label, text) in mistyped_form { expect tab.value(label) == text }

    tab.click("Lou is the landlord, and may read this thread")
    tab.click("Open the case")
    opened = cam.send(Server.cases.mine()).filter(it => it.address == "3 Oak St")
    expect opened.map(it => "{it.tenant} and {it.landlord}") == ["Tom and Lou"]
    expect tab.address() == "/cases/{opened[0].id}"
    expect cam.send(Server.people.list()).filter(it => it.name != "Tom") == accounts
  })
}

test "a confirmation doesn't pass to another address, and capitals and spaces need none"
    with scenarios, test_tabs {
  play(() => {
    (cast, _, _) = (open_case(), invited("Lou"), invited("Ann"))
    tab = send_mistyped(cast.cam)
    tab.click("Lou is the landlord, and may read this thread")
    tab.type("Landlord's email", "ann@example.com")
    tab.click("Open the case")
    expect cast.cam.send(Server.cases.mine()).size == 1
    expect tab.texts(css(".mismatch p"))
      == ["You typed Leo as the landlord, but ann@example.com belongs to Ann."]
    expect not tab.is_checked("Ann is the landlord, and may read this thread")

    tab.type("Landlord's name", " LEO ")
    tab.type("Landlord's email", "leo@example.com")
    tab.click("Open the case")
    expect cast.leo.send(Server.cases.mine()).map(it => copy it.landlord) == ["Leo", "Leo"]
  })
}

test "a confirmation can be taken back, and a lost reply doesn't open the case twice"
    with scenarios, test_tabs {
  lost_replies = each(1, 2)
  play(() => {
    (cam, _) = (invited("Cam", :caseworker).0, invited("Lou"))
    tab = send_mistyped(cam)
    for _ in 0..2 { tab.click("Lou is the landlord, and may read this thread") }
    tab.click("Open the case")
    expect cam.send(Server.cases.mine()).is_empty()

    tab.click("Lou is the landlord, and may read this thread")
    tab.set_network(:lost_reply(lost_replies))
    tab.click("Open the case")
    test_tabs.wait(1m)
    expect cam.send(Server.cases.mine()).map(it => "/cases/{it.id}") == [tab.address()]
    tab.visit("/cases/new")
    expect tab.value("Tenant's name") == "" and tab.count(css(".mismatch")) == 0
  })
}

test "each account needs its own confirmation, which covers only what was shown" with scenarios {
  play(() => {
    (cam, _, _) = (invited("Cam", :caseworker).0, invited("Ann"), only_invited("Lou"))
    details = NewCase { ..new_case("Ann", "Lou"), tenant_name: "Tom", landlord_name: "Leo" }
    shown = cam.send(Server.opening.mismatches(details))
    expect shown.map(it => "{it.typed_name} is {it.account_name}") == ["Tom is Ann", "Leo is Lou"]
    expect refusal_of(cam, details, [shown[0]]).starts_with("That's Lou's address.")
    expect refusal_of(cam, details, [shown[1]]).starts_with("That's Ann's address.")
    swapped = NewCase { ..new_case("Lou", "Ann"), tenant_name: "Leo", landlord_name: "Tom" }
    expect refusal_of(cam, swapped, shown).starts_with("That's Lou's address.")

    // Another account now has Lou's name and address.
    cam.send(Server.people.withdraw(shown[1].account_id))
    _ = only_invited("Lou")
    expect refusal_of(cam, details, shown).starts_with("That's Lou's address.")
    expect refusal_of(cam, details, cam.send(Server.opening.mismatches(details)))
      == "It was opened."
  })
}

test "an invitation still works after its address was typed by mistake" with scenarios {
  play(() => {
    (cam, code) = (invited("Cam", :caseworker).0, only_invited("Lou"))
    details = NewCase { ..new_case("Tom", "Leo"), landlord_email: " LOU@example.com " }
    expect cam.send(Server.opening.mismatches(details)).size == 1
    expect refusal_of(cam, details).starts_with("That's Lou's address.")
    accept(code)
    expect signed_in("Lou").send(Server.cases.mine()).is_empty()
  })
}

test "capitals and outer spaces don't count in any alphabet, and aren't saved" with scenarios {
  play(() => {
    cam = invited("Cam", :caseworker).0
    cam.send(Server.people.invite("Léo", "leo@example.com", :member))
    expect refusal_of(cam, new_case("Tom", "Leo")).starts_with("That's Léo's address.")
    details = NewCase { ..new_case("Tom", "Leo"), landlord_name: "\u{a0}LÉO " }
    id = cam.send(Server.opening.open(details))
    expect cam.send(Server.thread.show(id)).names.landlord == "Léo"
    expect cam.send(Server.people.list()).any(it => it.name == "Léo")
  })
}

// ## The next case

type FewDays = Int where 0 <= it <= 2
type ClockChange = Int where -3 <= it <= 2

// One of a tenant's cases. It ends early, after some days of waiting on the office. The clock may
// be set back before it's opened, so the cases' dates can be in any order.
data Attempt { days_before: ClockChange, days_waited: FewDays, is_mistake: Bool }

type Attempts = List<Attempt> where it.size <= 4

test "whichever of a tenant's cases it starts from, no suggested deadline lacks a day" (
  attempts: Attempts,
) with scenarios {
  set_time_limit(3m)
  play(() => {
    (tia, cam) = (invited("Tia").0, invited("Cam", :caseworker).0)
    var earned = date("2027-04-30"), ids = List<Text>()

    // A case in which she's the landlord has nothing to do with her voucher.
    _ = open_for(cam, "Tom", "Tia")
    for attempt in attempts {
      move_clock(24h * attempt.days_before)
      id = open_for(cam, "Tia", deadline: "{earned}")
      _ = ask(tia, id, :office)
      move_clock(24h * attempt.days_waited)
      close_case(cam, id, if attempt.is_mistake { Outcome.mistake } else { :fell_through })
      earned = earned.plus_days(attempt.days_waited) else panic("it's in 2027")

      expect cam.send(Server.opening.carried_over(id))?.deadline == earned
      for older in ids {
        expect cam.send(Server.opening.carried_over(older))?.deadline is none
      }

      ids.push(id)
    }
  })
}
