// What people type stays in its own space. A test can't see what's painted, so test/own_space.mjs
// compares the pictures that these scenes take.
import calls
import test_tabs { BrowserTab, css }
import server/scenarios { TestClient }
import ./account { UserName }
import ./helpers {
  ask, close_case, email_of, invited, new_case, open_case, pdf, promise, record_papers, rename, say,
  signed_in, wait_until_march,
}
import ./main { play }
import ./opening { NewCase }
import ./posting { MessageText }
import ./case
import ./handover

// Each scene is pictured with two accents on a letter, with two others, and with a stack. A bare
// letter wouldn't do, since it may come from another font, and so be another width.
pub type Marks = usual | other | stacked

fn Marks.above(self) -> Str {
  if self is :other { "\u{300}" } else { "\u{301}" }
}

fn Marks.below(self) -> Str {
  if self is :other { "\u{324}" } else { "\u{323}" }
}

// Each window is as tall as its longest screen, since Chromium can leave holes in a picture of what
// has to be scrolled to.
pub table Device | width: Int | height: Int {
  desktop        | 1280       | 1800
  phone          | 390        | 2800
}

fn Device.open(self, reader: TestClient, address: Str) -> BrowserTab {
  tab = reader.open_tab(address)
  tab.resize(@width, @height)
  tab
}

// An e with `height` of an accent if they're stacked.
fn Marks.letter(self, accent: Str, height: Int) -> Text {
  "e{accent.repeat(if self is :stacked { height } else { 2 })}"
}

fn Marks.picture(self, tab: BrowserTab, screen: Str) {
  tab.screenshot("own_space-{screen}-{@name}")
}

pub fn picture_leos_messages(marks: Marks, device: Device) {
  play(() => {
    cast = open_case()
    _ = ask(cast.leo, cast.id, :office, marks.letter(marks.above(), 49).repeat(80))
    say(cast.leo, cast.id, MessageText(marks.letter(marks.above(), 3_999)))
    _ = ask(cast.tia, cast.id, :landlord, "Nguyễn Thị Hằng is my aunt")
    wait_until_march(2)
    tab = device.open(cast.cam, "/cases/{cast.id}")
    marks.picture(tab, "leos_thread-{device.name}")
    tab.click("Record of days")
    marks.picture(tab, "leos_record-{device.name}")
  })
}

const reversing = "\u{202e}"

// This ends every name, address, message and file name, and has to fit in the shortest of them. The
// stack goes up and down, and ends with a mark that reverses whatever follows it.
fn Marks.ending(self) -> Text {
  initial = if self is :other { 2 } else { 1 }  // so that an avatar is part of its name's space
  text = "{initial}{@letter(@above(), 40)}{@letter(@below(), 40)}"
  if self is :stacked { text + reversing } else { text }
}

// Plays a case in which everything that's typed has this ending, and gives `look` each screen that
// shows any of it.
fn visit_every_screen(device: Device, ending: Str, look: fn(BrowserTab, Str)) {
  ((tia, _), (leo, _), manager) = (invited("Tia"), invited("Leo"), signed_in("admin"))
  ((cam, cam_id), (cole, cole_id)) = (invited("Cam", :caseworker), invited("Cole", :caseworker))
  for (person, name) in [
    (tia, "Tia"),
    (leo, "Leo"),
    (cam, "Cam"),
    (cole, "Cole"),
    (manager, "Max"),
  ] {
    rename(person, UserName("{name} {ending}"))
  }

  id = cam.send(Server.opening.open(NewCase {
    ..new_case("Tia", "Leo"),
    address: case.Address("12 Elm {ending}"),
    tenant_name: UserName("Tia {ending}"),
    landlord_name: UserName("Leo {ending}"),
  }))

  cam.send(Server.handover.pass_case(id, cole_id))
  manager.send(Server.handover.move_caseload(cole_id, cam_id))
  stubs = ask(cam, id, :tenant, "Stubs {ending}")
  promise(tia, id, stubs, "2027-03-05")
  _ = ask(leo, id, :office, "Rent {ending}")

  // A file's kind is part of its name, so reversing that would stay in its own space.
  file_name = "lease {ending.replace(reversing, "")}.pdf"
  file = calls.Upload<10_000_000> { ..pdf(""), client_file_name: file_name }
  leo.send(Server.posting.post(id, :remark, MessageText("Lease {ending}"), file))
  wait_until_march(2)
  _ = record_papers(cam, id, stubs, "2027-03-02")

  tab = device.open(cam, "/cases/{id}")
  tab.click("Day before")
  tab.click(css(".request:not(:has(.kind)) .primary"))
  look(tab, "thread")
  tab.click("Hand over")
  tab.type("New caseworker", cole_id)
  look(tab, "handover")
  for (address, screen) in [("/", "caseload"), ("/people", "people"), ("/account", "account")] {
    tab.visit(address)
    look(tab, screen)
  }

  tab.visit("/cases/{id}/record")
  look(tab, "record")
  tab.resize(720, 1400)  // Paper is this wide, whatever it's printed from.
  tab.set_printing(true)
  look(tab, "printed")
  tab.set_printing(false)
  tab.close()

  look(device.open(leo, "/"), "cards")
  office = device.open(manager, "/office")
  look(office, "office")
  office.click(css(".list button"))
  look(office, "moving")

  // The next case's form quotes the tenant, and the account that a mistyped address belongs to.
  close_case(cam, id, :fell_through)
  _ = cam.send(Server.opening.open(NewCase {
    ..new_case("Tia", "Lou"),
    tenant_name: UserName("Tia {ending}"),
  }))

  form = device.open(cam, "/cases/new?after={id}")
  form.type("Landlord's name", "Lee {ending}")
  form.type("Landlord's email", email_of("Leo"))
  form.type("Address of the home", "3 Oak St")
  form.type("Last day of the voucher", "2027-03-20")
  form.click("Open the case")
  look(form, "new_case")
}

pub fn picture_every_screen(marks: Marks, device: Device) {
  play(() => visit_every_screen(device, marks.ending(), (tab, screen) => {
    marks.picture(tab, "{screen}-{device.name}")
  }))
}

test "a very long word pushes no screen sideways" with scenarios, test_tabs {
  set_time_limit(2m)
  device = each(Device.all)
  play(() => visit_every_screen(device, "W".repeat(95), (tab, screen) => {
    expect (screen, tab.overflows_horizontally(css("html, dialog[open]"))) == (screen, false)
  }))
}
