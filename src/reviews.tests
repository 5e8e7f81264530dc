// The reviews that answers to the office open.
import tasks
import test_tabs { css }
import server/scenarios { Checkpoint, checkpoint, wait }
import ./helpers {
  Cast, answer, answer_with_next, ask, columns, deadline_of, mail_to, open_case, open_requests,
  promise, say, wait_until_march, withdraw,
}
import ./main { play }
import ./posting
import ./thread

// An ordinary March, in which neither Tia nor Leo ever asks the office for anything.
fn play_ordinary_case() -> Cast {
  cast = open_case(deadline: "2027-03-25")
  id = cast.id
  stubs = ask(cast.cam, id, :tenant, "Send your pay stubs")
  lease = ask(cast.cam, id, :landlord, "Send the lease")
  wait_until_march(3)
  answer(cast.tia, id, stubs)
  wait_until_march(4)
  answer(cast.leo, id, lease)
  expect open_requests(cast.cam, id) == [(2, :office), (3, :office)]
  wait_until_march(10)
  answer(cast.cam, id, 2, "These are fine")
  inspection = answer_with_next(cast.cam, id, 3, :office, "Inspection")
  wait_until_march(12)
  promise(cast.cam, id, inspection, "2027-03-26")
  wait_until_march(26)
  alarm = answer_with_next(cast.cam, id, inspection, :landlord, "Fix the smoke alarm")
  wait_until_march(29)
  answer(cast.leo, id, alarm, "It's fixed")
  wait_until_march(30)
  cast
}

test "the office's own work is added back, without the tenant having to ask"
    with scenarios, test_tabs {
  set_time_limit(2m)
  play(() => {
    cast = play_ordinary_case()
    tab = cast.tia.open_tab("/cases/{cast.id}")
    expect tab.texts(css(".lane-totals span")) == ["2 days", "6 days", "24 days"]
    expect tab.texts(css(".figure")) == ["Sunday, Apr 18", "19 days", "24 days"]
    expect tab.texts(css(".request :is(.kind, .text)"))
      == ["Review by the office", "Fix the smoke alarm"]

    tab.click("Record of days")
    expect tab.texts(css("[aria-label=Days] td:nth-child(3)"))
      == ["None", "1 day", "6 days", "16 days", "None", "1 day"]
    expect tab.texts(css("[aria-label=Days] td:nth-child(4)")).last() == "Apr 18"
    expect tab.texts(css(".open p.office")) == [
      "Review by the office: Send your pay stubs",
      "Review by the office: Send your pay stubs",
      "Review by the office: Send the lease",
      "Task for the office: Inspection",
      "Review by the office: Fix the smoke alarm",
    ]
  })
}

// Cam asks Tia on March 1, and she answers twice at once on March 2, at 23:58. The review is 1.
fn answer_before_midnight() -> (Cast, Checkpoint) {
  cast = open_case()
  stubs = ask(cast.cam, cast.id, :tenant, "Send your pay stubs")
  wait_until_march(2, 23h + 58m)
  since = checkpoint()
  calls =
    List.filled_by(2, _ => cast.tia.new_call(Server.posting.post(cast.id, :answer(stubs), "Here")))
  expect tasks.map(calls, call => call.send().status() < 300).count(it => it) == 1
  expect cast.tia.send(Server.thread.show(cast.id)).messages.size == 2
  expect open_requests(cast.leo, cast.id) == [(1, :office)]
  (cast, since)
}

test "an answer to the office opens one review, which only the office's answer ends"
    with scenarios, test_tabs {
  play(() => {
    (cast, since) = answer_before_midnight()
    for party in cast.parties() {
      expect withdraw(party, cast.id, 1) fails e
        and e.message.contains("Nobody can withdraw a review")
    }

    for party in [copy cast.tia, copy cast.leo] {
      expect answer(party, cast.id, 1) fails e and e.message.contains("Only the office can answer")
    }

    wait_until_march(5)
    expect deadline_of(cast) == "2027-03-23"
    expect mail_to("Cam", since) == ["A voucher case is waiting on you"]
    expect mail_to("Tia", since).is_empty()

    cam = cast.cam.open_tab("/cases/{cast.id}")
    cam.click("Answer: Send your pay stubs")
    cam.type("Your message", "They're fine")
    expect cam.texts(css(".answering p")) == ["Answering: Send your pay stubs"]
    expect cam.is_disabled("Send answer")
    cam.click("Nobody")
    cam.click("Send answer")
    test_tabs.wait(1m)
    expect cam.texts(css("#message-2 .quote .act")) == ["Answered a review"]
    expect cam.has_text(css("#message-2 .quote"), "Send your pay stubs")
    expect open_requests(cast.tia, cast.id).is_empty()
    expect mail_to("Tia", since) == ["Your request has been answered"]

    tia = cast.tia.open_tab("/cases/{cast.id}")
    tia.click("Ask again")
    expect tia.texts(css(".request :is(h3, .kind, .text, button)"))
      == ["Waiting on the office", "Here", "Withdraw"]
  })
}

test "a review that's sent back before midnight leaves that day the tenant's"
    with scenarios, test_tabs {
  play(() => {
    (cast, since) = answer_before_midnight()
    wait_until_march(2, 23h + 59m)
    _ = answer_with_next(cast.cam, cast.id, 1, :tenant, "One is missing")
    wait_until_march(5)
    expect deadline_of(cast) == "2027-03-20"
    expect mail_to("Tia", since) == ["A voucher case is waiting on you"]
    tab = cast.tia.open_tab("/cases/{cast.id}")
    expect columns(tab, " .tenant").starts_with("xxxxx.") and not columns(tab, " .office").has('x')
  })
}

test "the form says that an answer opens a review, and each screen shows that"
    with scenarios, test_tabs {
  play(() => {
    cast = open_case()
    _ = ask(cast.cam, cast.id, :landlord, "Send the lease")
    leo = cast.leo.open_tab("/cases/{cast.id}")
    leo.click("Answer: Send the lease")
    expect leo.has_text(css(".send p"), "asks the office to review your answer")
    expect not leo.is_visible("Who's next?")
    leo.type("Your message", "It's signed")
    leo.click("Send answer")
    expect leo.texts(css(".request :is(h3, .kind, .text, button)"))
      == ["Waiting on the office", "Review by the office", "Send the lease"]
    expect leo.texts(css("#message-1 :is(.act, .text, .outcome)")) == [
      "Answered a request",
      "It's signed",
      "Opened a review by the office",
      "Send the lease",
      "Still open",
    ]
    leo.close()

    wait(24h)
    cam = cast.cam.open_tab("/")
    expect cam.texts(css(".waiting-on")) == ["You · 1 day"]
    cam.click("Tia")
    cam.click("Day before")
    expect cam.texts(css(".reason")) == ["Review by the office: Send the lease"]
    cam.click("Record of days")
    expect cam.texts(css("tbody td"))
      == ["Mar 1", "Review by the office: Send the lease", "1 day", "Mar 21"]
  })
}

test "an answer that opens a review names nobody, and no other answer can open one" with scenarios {
  play(() => {
    cast = open_case()
    (lease, keys) = (ask(cast.cam, cast.id, :landlord), ask(cast.tia, cast.id, :landlord))
    expect answer_with_next(cast.leo, cast.id, lease, each(:tenant, :office)) fails e
      and e.message.contains("can't name anyone")
    expect cast.leo.send(Server.posting.post(cast.id, :answer_for_review(keys), "Here")) fails e
      and e.message == "Only an answer to the office is reviewed."
    expect open_requests(cast.cam, cast.id) == [(lease, :landlord), (keys, :landlord)]
  })
}

test "an answer that opens a review uses neither one of the 500 nor that day's request"
    with scenarios {
  set_time_limit(2m)
  play(() => {
    cast = open_case()
    for _ in 0..499 { say(cast.tia, cast.id, "Any news?") }
    answer(cast.tia, cast.id, ask(cast.cam, cast.id, :tenant))
    say(cast.tia, cast.id, "That's my 500th")
    answer(cast.tia, cast.id, ask(cast.cam, cast.id, :tenant))
    _ = ask(cast.tia, cast.id, :office)
    expect open_requests(cast.tia, cast.id) == [(500, :office), (503, :office), (504, :office)]
  })
}
