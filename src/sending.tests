// What the form does while a message is on its way.
import test_tabs { BrowserTab, css, wait }
import server/scenarios
import ../share/act { Act }
import ./helpers {
  Cast, answer, ask, day_of, deadline_of, open_case, open_requests, pdf, wait_until_march,
}
import ./main { play }
import ./thread

fn ask_for_stubs_and_id() -> Cast {
  cast = open_case()
  for words in ["Stubs", "ID"] { _ = ask(cast.cam, cast.id, :tenant, words) }
  cast
}

// Presses `button` to send a message with a PDF, which takes 10 seconds to arrive.
fn send_slowly(tab: BrowserTab, button: Str) {
  tab.add_file("first.pdf", "application/pdf", pdf("The first").bytes)
  tab.type("Attach a PDF or photo", "first.pdf")
  tab.type("Your message", "The first")
  tab.set_network(:late_request(10s), only: "posting")
  tab.click(button)
  tab.set_network(:ok)
  wait(1s)
}

// Presses `choice` and types during that send, or after it if the form takes nothing until then.
fn begin_next(tab: BrowserTab, choice: Str, words: Str) {
  wait_until_offered(tab, choice)
  tab.click(choice)
  tab.type("Your message", words)
  wait(15s)
}

test "an answer that's begun during a send goes as an answer" with scenarios, test_tabs {
  play(() => {
    cast = ask_for_stubs_and_id()
    tia = cast.tia.open_tab("/cases/{cast.id}")
    tia.click("Answer: Stubs")
    send_slowly(tia, "Send answer")
    begin_next(tia, "Answer: ID", "Here is my ID")
    expect tia.texts(css(".answering p")) == ["Answering: ID"]
    expect tia.value("Your message") == "Here is my ID"
    tia.click("Send answer")
    expect tia.texts(css(".attachment")) == ["first.pdf"]
    expect open_requests(cast.cam, cast.id) == [(2, :office), (3, :office)]
    tia.close()

    answer(cast.cam, cast.id, 2)
    wait_until_march(8)
    expect deadline_of(cast) == "2027-03-27"
  })
}

test "papers that are begun during a send go as papers" with scenarios, test_tabs {
  play(() => {
    cast = ask_for_stubs_and_id()
    cam = cast.cam.open_tab("/cases/{cast.id}")
    cam.click("Received on paper: Stubs")
    send_slowly(cam, "Record papers")
    begin_next(cam, "Received on paper: ID", "Left at the desk")
    cam.click(css(".send button"))
    expect cast.cam.send(Server.thread.show(cast.id)).messages[3].act is :papers(1, _)
    expect open_requests(cast.cam, cast.id) == [(2, :office), (3, :office)]
  })
}

test "a request that's begun during a send goes as a request" with scenarios, test_tabs {
  play(() => {
    cast = open_case()
    tia = cast.tia.open_tab("/cases/{cast.id}")
    tia.click("Ask the landlord")
    send_slowly(tia, "Send request")
    begin_next(tia, "Ask the office", "Book the inspection")
    tia.click(css(".send button"))
    expect open_requests(cast.cam, cast.id) == [(0, :landlord), (1, :office)]
    tia.close()

    wait_until_march(3)
    expect deadline_of(cast) == "2027-03-22"
  })
}

// Each kind of thing that Cam can choose to send about a pair of requests: the buttons that choose
// it, and what it's then saved as. Tia has asked him the first, and he has asked her the second.
fn choices(to_office: Int, to_tenant: Int) -> List<(List<Text>, Act)> {
  answering = "Answer: Request {to_office}"
  [
    ([], :remark),
    (["Ask the landlord"], :request(:landlord)),
    (["Office task"], :request(:office)),
    ([answering, "Nobody"], :answer(to_office)),
    ([answering, "Office"], :answer_with_next(to_office, :office)),
    (["Received on paper: Request {to_tenant}"], :papers(to_tenant, day_of("2027-03-01"))),
  ]
}

// Whatever the form doesn't show as disabled is used at once. Anything else waits for the send.
test "whatever is chosen, typed or attached during any send is what's sent next"
    with scenarios, test_tabs {
  set_time_limit(2m)
  (first_buttons, first_act) = choices(0, 1)[each(0..6)]
  (next_buttons, next_act) = choices(2, 3)[each(0..6)]
  play(() => {
    cast = open_case()
    for number in [0, 2] {
      _ = ask(cast.tia, cast.id, :office, "Request {number}")
      _ = ask(cast.cam, cast.id, :tenant, "Request {number + 1}")
    }

    cam = cast.cam.open_tab("/cases/{cast.id}")
    for button in first_buttons { cam.click(button) }
    send_slowly(cam, css(".send button"))

    for button in next_buttons {
      wait_until_offered(cam, button)
      cam.click(button)
    }

    cam.add_file("next.pdf", "application/pdf", pdf("The next").bytes)
    for (field, entry) in [("Your message", "The next"), ("Attach a PDF or photo", "next.pdf")] {
      wait_until_offered(cam, field)
      cam.type(field, entry)
    }

    wait(15s)
    cam.click(css(".send button"))
    sent = cast.tia.send(Server.thread.show(cast.id)).messages[4..]
    expect sent.map(it => (it.act, copy it.text, it.file_name else ""))
      == [(first_act, "The first", "first.pdf"), (next_act, "The next", "next.pdf")]
  })
}

fn wait_until_offered(tab: BrowserTab, control: Str) {
  if not tab.is_visible(control) or tab.is_disabled(control) { wait(15s) }
}

test "the form takes nothing during a send, says so, and then empties" with scenarios, test_tabs {
  play(() => {
    cast = ask_for_stubs_and_id()
    tia = cast.tia.open_tab("/cases/{cast.id}")
    tia.click("Answer: Stubs")
    send_slowly(tia, "Send answer")
    expect tia.texts(css(".send p")) == ["Sending. You can write again once this has arrived."]
    for control in ["Your message", "Attach a PDF or photo", "Promise a date", "Answer: ID"] {
      expect tia.is_disabled(control)
    }

    tia.press("x")
    wait(15s)
    expect tia.texts(css(".composer [aria-pressed=true]")) == ["Message"]
    expect tia.value("Your message") == "" and tia.value("Attach a PDF or photo") == ""
    expect tia.is_enabled("Your message") and tia.is_enabled("Answer: ID")
  })
}

test "a send that fails leaves its choice, its words and its file, to be sent again"
    with scenarios, test_tabs {
  play(() => {
    cast = ask_for_stubs_and_id()
    tia = cast.tia.open_tab("/cases/{cast.id}")
    tia.click("Answer: Stubs")
    tia.type("Your message", " ")
    tia.click("Send answer")
    expect tia.is_visible("Write a message of up to 4,000 characters.")

    tia.type("Your message", "Here they are")
    tia.add_file("stubs.pdf", "application/pdf", "Not a PDF")
    tia.type("Attach a PDF or photo", "stubs.pdf")
    tia.click("Send answer")
    expect tia.is_visible("Choose a PDF, or a JPEG or PNG photo.")
    expect tia.is_focused("Attach a PDF or photo")

    tia.add_file("real.pdf", "application/pdf", pdf("The stubs").bytes)
    tia.type("Attach a PDF or photo", "real.pdf")
    tia.set_network(:offline)
    tia.click("Send answer")
    wait(2m)
    tia.set_network(:ok)
    wait(10s)
    tia.click("Send answer")
    expect tia.texts(css("#message-2 :is(.quote .act, .body > .text, .attachment)"))
      == ["Answered a request", "Here they are", "real.pdf"]
  })
}

// The choice doesn't outlast the screen, so its words are quoted, and don't go back in the form.
test "leaving the thread doesn't turn unsent words into a message" with scenarios, test_tabs {
  (choice, way) = (each("Answer: ID", "Ask the office"), each("reload", "back", "link"))
  play(() => {
    cast = ask_for_stubs_and_id()
    tia = cast.tia.open_tab("/cases/{cast.id}")
    tia.type("Your message", "Here is my ID")
    tia.click(choice)
    if way == "reload" { tia.reload() } else { tia.click("Record of days") }
    if way == "back" { tia.back() }
    if way == "link" { tia.click("Back to the thread") }
    wait(5s)
    expect tia.value("Your message") == "" and tia.screen().contains("Here is my ID")
  })
}
