// Every helper that more than one file of tests uses. `play`, which runs a scene, is in main.tests,
// since only that file can reach `main`.
//
// `Server.FILE.NAME(…)` makes the call that the page would. A client's `send` sends it and returns
// the result, or fails as it would on the page. `post_call` returns the whole reply.
import calls { Edit, Seen }
import test_tabs { BrowserTab, css }
import time
import server/scenarios {
  Checkpoint, TestClient, anonymous, as_user, becomes_true, checkpoint, last_as_reply, move_clock,
  wait,
}
import ../share/act { Act }
import ../share/calendar { Day, Zone }
import ../share/outcome { Outcome }
import ../share/party { Party }
import ./account { UserName }
import ./case { Address, Case, Person }
import ./closing
import ./office
import ./opening { NewCase }
import ./people
import ./posting { MessageText }
import ./reset
import ./roles { Role }
import ./thread

// ## Dates and the clock

pub fn date(text: Str) -> time.Date { time.Date.parse(text) else panic("not a date") }

pub fn day_of(text: Str) -> Day { date(text).day_number() }

// Each zone's name, and its hours ahead of UTC in winter and in summer. These are written by hand,
// and a new zone won't compile until it has a row.
pub table clock_in(zone: Zone) -> (Str, Int, Int) {
  :eastern  => ("Eastern time", -5, -4)
  :central  => ("Central time", -6, -5)
  :mountain => ("Mountain time", -7, -6)
  :arizona  => ("Arizona time", -7, -7)
  :pacific  => ("Pacific time", -8, -7)
  :alaska   => ("Alaska time", -9, -8)
  :hawaii   => ("Hawaii time", -10, -10)
  :atlantic => ("Atlantic time", -4, -4)
  :chamorro => ("Chamorro time", 10, 10)
}

// The moment at which a day begins, for 2027 and 2028, without the tz database. Clocks change at 2
// in the morning, so the day of a change begins on the old time.
pub fn start_of(day: Int, zone: Zone) -> Moment {
  (_, in_winter, in_summer) = clock_in(zone)
  is_summer = day_of("2027-03-14") < day <= day_of("2027-11-07")
    or day_of("2028-03-12") < day <= day_of("2028-11-05")
  Moment.epoch() + 24h * day - 1h * if is_summer { in_summer } else { in_winter }
}

// A scene starts on March 1, 2027, at 4 in the morning at the office.
pub fn server_clock() -> Moment { Moment.epoch() + 1ms * checkpoint().at }

// Sets that clock, forward or back.
pub fn set_clock(moment: Moment) { move_clock(moment - server_clock()) }

// Waits until a time of day in March 2027, at an office in Eastern time.
pub fn wait_until_march(day: Int, time_of_day: Duration = 12h) {
  moment = start_of(day_of("2027-03-01") + day - 1, :eastern) + time_of_day
  wait(moment - server_clock())
}

pub fn choose_zone(chosen: Zone) {
  manager = signed_in("admin")
  _ = manager.send(Server.office.set_zone(Edit.of(manager.send(Server.office.zone()), chosen)))
}

// ## Accounts and their mail

pub fn email_of(name: Str) -> Text { "{name.lower_ascii()}@example.com" }

// Returns someone whom the manager has invited, and their account's id.
pub fn invited(name: Str, role: Role = :member) -> (TestClient, Text) {
  (admin, since) = (signed_in("admin"), checkpoint())
  admin.send(Server.people.invite(name, email_of(name), role))
  accept(mailed_code(name, since))
  (signed_in(name), id_of(admin, name))
}

// Follows a mailed link, and chooses the password that `signed_in` uses.
pub fn accept(code: Str) {
  anonymous().send(Server.reset.set_password(code, "a-password"))
}

// A member, a caseworker and a manager who have no part in any case.
pub fn outsiders() -> List<TestClient> {
  [invited("Lou").0, invited("Cole", :caseworker).0, signed_in("admin")]
}

// The settings in `play` add an admin, who is `signed_in("admin")`.
pub fn signed_in(name: Str) -> TestClient {
  signing_in = Server.account.sign_in("{name}@example.com", "a-password")
  as_user(name).with_login(anonymous().post_call(signing_in))
}

pub fn sign_in_by_form(tab: BrowserTab, name: Str, password: Str) {
  tab.type("Email", "{name}@example.com")
  tab.type("Password", password)
  tab.click("Sign in")
}

pub fn id_of(staff: TestClient, name: Str) -> Text {
  everyone = staff.send(Server.people.list())
  copy (everyone.first_where(it => it.email == email_of(name)) else panic("not listed")).id
}

pub fn rename(person: TestClient, name: UserName) {
  was = UserName(person.send(Server.account.my_name()))
  _ = person.send(Server.account.rename(Edit.of(was, name)))
}

// Returns the code at the end of the link in the newest mail to them.
pub fn mailed_code(name: Str, since: Checkpoint) -> Text {
  to_them: Text = "MAIL {email_of(name)}"
  expect becomes_true(20s, () => not since.outgoing_calls(to_them).is_empty())
  line = copy last_as_reply(since.outgoing_calls(to_them)).body.lines()[0]
  Text(line.cut('#').1 else line)
}

// The first sentence of each mail to this person.
pub fn mail_to(name: Str, since: Checkpoint) -> List<Text> {
  since.outgoing_calls("MAIL {email_of(name)}").map(sent => Text(sent.body.cut('.').0))
}

// ## Cases

// A case, and a client for each of its parties.
pub data Cast { id: Text, tia: TestClient, leo: TestClient, cam: TestClient }

pub fn Cast.parties(self) -> List<TestClient> { [copy @tia, copy @leo, copy @cam] }

// Cam opens a case for the tenant Tia and the landlord Leo.
pub fn open_case(deadline: Str = "2027-03-20") -> Cast {
  ((tia, _), (leo, _), (cam, _)) = (invited("Tia"), invited("Leo"), invited("Cam", :caseworker))
  Cast { id: open_for(cam, "Tia", deadline: deadline), tia, leo, cam }
}

// Returns the id of a new case. Its tenant and landlord are invited if they have no account.
pub fn open_for(
  caseworker: TestClient,
  tenant: Str,
  landlord: Str = "Leo",
  deadline: Str = "2027-03-20",
  address: Address = "12 Elm St",
) -> Text {
  caseworker.send(Server.opening.open(NewCase { ..new_case(tenant, landlord, deadline), address }))
}

pub fn new_case(tenant: Str, landlord: Str, deadline: Str = "2027-03-20") -> NewCase {
  NewCase {
    address: "12 Elm St",
    deadline: date(deadline),
    tenant_name: tenant,
    tenant_email: email_of(tenant),
    landlord_name: landlord,
    landlord_email: email_of(landlord),
  }
}

pub fn close_case(closer: TestClient, id: Str, outcome: Outcome) {
  open = closer.send(Server.thread.show(id)).timeline.open_waits().map(it => it.request)
  closer.send(Server.closing.close(id, Seen.of(open), outcome))
}

// Plays March 1 to 9, with a voucher that ran to March 12. These are open at each day's end:
//
//     March     1 2 3 4 5 6 7 8
//     tenant    x . . . . . . .
//     landlord  . x x x . . . x
//     office    . . x x x . . .    (two requests on the 4th, and a quick one on the 7th)
pub fn play_nine_days() -> Cast {
  cast = open_case(deadline: "2027-03-12")
  id = cast.id
  stubs = ask(cast.cam, id, :tenant, "Send your pay stubs")
  wait(24h)
  answer(cast.tia, id, stubs)
  answer(cast.cam, id, stubs + 1)  // The review ends the same day.
  lease = ask(cast.tia, id, :landlord, "Send the lease")
  wait(24h)
  inspection = ask(cast.tia, id, :office, "Book the inspection")
  wait(24h)
  rent = ask(cast.leo, id, :office, "Approve the rent")
  wait(24h)
  answer(cast.leo, id, lease)
  answer(cast.cam, id, inspection)
  wait(24h)
  answer(cast.cam, id, rent)
  wait(24h)
  answer(cast.cam, id, ask(cast.tia, id, :office, "Is it passed?"))
  wait(24h)
  _ = ask(cast.cam, id, :landlord, "Fix the smoke alarm")
  wait(24h)
  cast
}

// A saved case, for tests that run no server.
pub fn sample_case() -> Case {
  Case {
    address: "12 Elm St",
    tenant: Person { id: "tia", name: "tia" },
    landlord: Person { id: "leo", name: "leo" },
    caseworker: Person { id: "cam", name: "cam" },
    zone: :eastern,
    opened_on: 5,
    original_deadline: 65,
    number: 1,
  }
}

// ## Writing in a thread

pub fn say(writer: TestClient, id: Str, text: MessageText) {
  writer.send(Server.posting.post(id, :remark, text))
}

// Returns the request's number.
pub fn ask(asker: TestClient, id: Str, to: Party, text: Str = "Please send the form") -> Int {
  asker.send(Server.posting.post(id, :request(to), MessageText(text)))
  asker.send(Server.thread.show(id)).messages.size - 1
}

pub fn answer(answerer: TestClient, id: Str, request: Int, text: Str = "Here it is") {
  answerer.send(Server.posting.post(id, :answer(request), MessageText(text)))
}

// Returns the number of the request that this opens.
pub fn answer_with_next(
  answerer: TestClient,
  id: Str,
  request: Int,
  next: Party,
  text: Str = "Over to you",
) -> Int {
  act = Act.answer_with_next(request, next)
  answerer.send(Server.posting.post(id, act, MessageText(text)))
  answerer.send(Server.thread.show(id)).messages.size - 1
}

pub fn promise(promiser: TestClient, id: Str, request: Int, date: Str) {
  promiser.send(Server.posting.post(id, :promise(request, day_of(date)), "It's booked"))
}

// Returns the number of the review that this opens.
pub fn record_papers(caseworker: TestClient, id: Str, request: Int, stamped: Str) -> Int {
  caseworker.send(Server.posting.post(id, :papers(request, day_of(stamped)), "Left at the desk"))
  caseworker.send(Server.thread.show(id)).messages.size - 1
}

pub fn withdraw(asker: TestClient, id: Str, request: Int) {
  asker.send(Server.posting.post(id, :withdrawal(request), "Never mind"))
}

pub fn pdf(contents: Str) -> calls.Upload<10_000_000> {
  calls.Upload {
    client_file_name: "lease.pdf",
    client_content_type: "application/pdf",
    bytes: concat(["%PDF-1.7\n", contents]),
  }
}

// ## Reading back

pub fn deadline_of(cast: Cast) -> Text {
  timeline = cast.tia.send(Server.thread.show(cast.id)).timeline
  "{time.Date.from_day_number(Day(timeline.deadline()))}"
}

// The number of each open request, and whom it waits on.
pub fn open_requests(reader: TestClient, id: Str) -> List<(Int, Party)> {
  reader.send(Server.thread.show(id)).timeline.open_waits().map(it => (it.request, it.party))
}

// The texts that match `selector` on a reader's screen for a case.
pub fn texts_for(reader: TestClient, id: Str, selector: Str) -> List<Text> {
  tab = reader.open_tab("/cases/{id}")
  texts = tab.texts(css(selector))
  tab.close()
  texts
}

// The same for all three parties, who have to agree.
pub fn texts_for_all(cast: Cast, selector: Str) -> List<Text> {
  seen = cast.parties().map(party => texts_for(party, cast.id, selector))
  expect seen[1] == seen[0] and seen[2] == seen[0]
  seen[0]
}

// Which columns of the bar match `selector`, as in "x..x".
pub fn columns(tab: BrowserTab, selector: Str) -> Text {
  marks = List.filled_by(tab.count(css(".bar .day")), index => {
    if tab.count(css(".bar .day:nth-child({index + 1}){selector}")) > 0 { "x" } else { "." }
  })

  marks.join("")
}
