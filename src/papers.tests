// Papers that come in by hand or by post, which the caseworker records.
import tasks
import test_tabs { css }
import server/scenarios { checkpoint, kill, start, wait }
import ../share/party { Party }
import ./helpers {
  Cast, answer, answer_with_next, ask, close_case, day_of, deadline_of, invited, mail_to, open_case,
  open_requests, pdf, promise, record_papers, say, signed_in, texts_for, texts_for_all,
  wait_until_march, withdraw,
}
import ./main { play }
import ./handover
import ../share/act { Act }
import ./thread
import ./posting

const stamp_field = "Day stamped on the papers"

// The tenant's, the landlord's and the office's.
fn days_waited(cast: Cast) -> List<Int> {
  timeline = cast.tia.send(Server.thread.show(cast.id)).timeline
  Party.all.map(party => timeline.days_waited_on(party))
}

test "papers that are brought to the desk end her wait and open a review"
    with scenarios, test_tabs {
  set_time_limit(2m)
  play(() => {
    cast = open_case()
    _ = ask(cast.cam, cast.id, :tenant, "Send your pay stubs")
    wait_until_march(3)
    since = checkpoint()
    cam = cast.cam.open_tab("/cases/{cast.id}")
    cam.click("Received on paper: Send your pay stubs")
    expect cam.value(stamp_field) == "2027-03-03"
    cam.type("Your message", "Left at the desk")
    cam.click("Record papers")
    cam.close()
    expect texts_for_all(cast, ".request :is(.kind, .text), #message-1 :is(.act, .text)") == [
      "Review by the office",
      "Send your pay stubs",
      "Received on paper Mar 3",
      "Left at the desk",
      "Opened a review by the office",
      "Send your pay stubs",
    ]

    wait_until_march(8)
    expect mail_to("Tia", since) == ["The office has your papers"]
    expect since.outgoing_calls("MAIL").size == 1
    tab = cast.cam.open_tab("/cases/{cast.id}")
    expect tab.texts(css(".lane-totals span")) == ["2 days", "0 days", "5 days"]
    expect tab.texts(css(".figure"))[0] == "Thursday, Mar 25"

    tab.click("Record of days")
    expect tab.texts(css("tbody td:not(:nth-child(2))"))
      == ["Mar 1 to Mar 2", "None", "Mar 20", "Mar 3 to Mar 7", "5 days", "Mar 25"]
    expect tab.texts(css(".open p :is(strong, small)"))
      == ["To the tenant:", "Review by the office:", "Received on paper Mar 3"]

    tab.click("Back to the thread")
    tab.click("Answer: Send your pay stubs")
    tab.type("Your message", "They're fine")
    tab.click("Nobody")
    tab.click("Send answer")
    test_tabs.wait(1m)
    expect mail_to("Tia", since) == ["The office has your papers", "Your request has been answered"]
    expect since.outgoing_calls("MAIL").size == 2
  })
}

test "the form takes a scan and an earlier stamp, and starts at today for each request"
    with scenarios, test_tabs {
  play(() => {
    cast = open_case()
    wait_until_march(2)
    _ = ask(cast.cam, cast.id, :landlord, "Send the lease")
    _ = ask(cast.cam, cast.id, :tenant, "Send your ID")
    wait_until_march(4)
    cam = cast.cam.open_tab("/cases/{cast.id}")
    cam.click("Received on paper: Send your ID")
    cam.type(stamp_field, "")
    expect cam.is_disabled("Record papers")
    cam.click("Received on paper: Send the lease")
    expect cam.value(stamp_field) == "2027-03-04"
    expect cam.has_text(css(".send p"), "today, whatever day is stamped")
    cam.add_file("lease.pdf", "application/pdf", pdf("The lease").bytes)
    cam.type("Attach a PDF or photo", "lease.pdf")
    cam.type("Your message", "It came by post")
    for refused in ["2027-03-01", "2027-03-05"] {
      cam.type(stamp_field, refused)
      cam.click("Record papers")
      expect cam.count(css(".message")) == 2
    }

    cam.type(stamp_field, "2027-03-02")
    cam.click("Record papers")
    expect cam.texts(css("#message-2 :is(.quote .act, .attachment)"))
      == ["Received on paper Mar 2", "lease.pdf"]
    expect cam.texts(css("#message-0 .outcome")) == ["Answered Mar 4"]
    cam.click("Received on paper: Send your ID")
    expect cam.value(stamp_field) == "2027-03-04"
  })
}

test "whoever handed in the papers can ask again once their review is answered"
    with scenarios, test_tabs {
  play(() => {
    cast = open_case()
    review = record_papers(cast.cam, cast.id, ask(cast.cam, cast.id, :tenant), "2027-03-01")
    _ = record_papers(cast.cam, cast.id, ask(cast.cam, cast.id, :landlord), "2027-03-01")
    answer(cast.cam, cast.id, review)
    expect cast.parties().map(party => texts_for(party, cast.id, "#message-{review} button").size)
      == [1, 0, 0]
    tia = cast.tia.open_tab("/cases/{cast.id}")
    tia.click("Ask again")
    expect tia.texts(css(".request button")) == ["Withdraw"] and not tia.is_visible("Ask again")
  })
}

test "a stamp is from the day of the request to today, and all three can open the scan"
    with scenarios {
  play(() => {
    cast = open_case()
    wait_until_march(2)
    lease = ask(cast.cam, cast.id, :landlord, "Send the lease")
    wait_until_march(4)
    since = checkpoint()
    for stamped in ["2027-03-01", "2027-03-05"] {
      expect record_papers(cast.cam, cast.id, lease, stamped) fails e
        and e.message == "Choose a date from the day of the request to today."
    }

    wait_until_march(4, 13h)
    expect cast.cam.send(Server.thread.show(cast.id)).messages.size == 1
    expect open_requests(cast.cam, cast.id) == [(lease, :landlord)]
    expect since.outgoing_calls("MAIL").is_empty()

    act = Act.papers(lease, day_of("2027-03-04"))
    cast.cam.send(Server.posting.post(cast.id, act, "It came by post", pdf("The lease")))
    kill()
    start([])
    for party in cast.parties() { expect party.get("/files/{cast.id}/1").contains("The lease") }

    wait_until_march(6)
    expect deadline_of(cast) == "2027-03-22"
  })
}

test "an earlier stamp backdates nothing, so it changes no day that has ended" with scenarios {
  play(() => {
    cast = open_case(deadline: "2027-03-04")
    stubs = ask(cast.cam, cast.id, :tenant)
    wait_until_march(6)
    review = record_papers(cast.cam, cast.id, stubs, each("2027-03-01", "2027-03-03"))
    expect days_waited(cast) == [5, 0, 0]
    wait_until_march(8)
    expect days_waited(cast) == [5, 0, 2]
    thread = cast.tia.send(Server.thread.show(cast.id))
    expect thread.messages[review].day == day_of("2027-03-06")
    expect thread.timeline.ran_out_on() == Int(day_of("2027-03-04"))
  })
}

test "only the caseworker records papers, and only those that the office asked for"
    with scenarios, test_tabs {
  play(() => {
    (cast, (cole, cole_id), manager) =
      (open_case(), invited("Cole", :caseworker), signed_in("admin"))
    (id, today) = (cast.id, "2027-03-01")
    others = [ask(cast.tia, id, :landlord), ask(cast.tia, id, :office), ask(cast.cam, id, :office)]
    stubs = ask(cast.cam, id, :tenant, "Send your pay stubs")
    buttons = ".request button[aria-label^=Received]"
    expect texts_for(cast.cam, id, buttons) == ["Received on paper"]
    expect texts_for(cast.cam, id, ".request.tenant button") == ["Withdraw", "Received on paper"]
    expect texts_for(cast.tia, id, buttons).is_empty()
      and texts_for(cast.leo, id, buttons).is_empty()
    for request in others {
      expect record_papers(cast.cam, id, request, today) fails e
        and e.message == "The office didn't ask the tenant or the landlord for that."
    }

    for request in others[..] + [stubs] {
      for party in [copy cast.tia, copy cast.leo] {
        expect record_papers(party, id, request, today) fails e
          and e.message == "Only the caseworker can record papers."
      }

      expect record_papers(manager, id, request, today) fails e and e.kind is :not_found
    }

    cast.cam.send(Server.handover.pass_case(id, cole_id))
    expect record_papers(cast.cam, id, stubs, today) fails e and e.kind is :not_found
    expect record_papers(cole, id, stubs, today) == 4
    expect open_requests(cole, id) == [(0, :landlord), (1, :office), (2, :office), (4, :office)]
  })
}

test "papers end a request once, and can be those that an answer asked for" with scenarios {
  play(() => {
    (cast, today) = (open_case(), "2027-03-01")
    lease = answer_with_next(cast.cam, cast.id, ask(cast.tia, cast.id, :office), :landlord)
    review = record_papers(cast.cam, cast.id, lease, today)
    expect record_papers(cast.cam, cast.id, lease, today) fails e
      and e.message.contains("already been answered")
    expect answer(cast.leo, cast.id, lease) fails e and e.message.contains("already been answered")
    expect record_papers(cast.cam, cast.id, each(review, -1, 3), today) fails e
      and e.kind is :invalid
    expect open_requests(cast.cam, cast.id) == [(review, :office)]
  })
}

test "when papers are recorded just as she answers, one review opens" with scenarios {
  play(() => {
    cast = open_case()
    stubs = ask(cast.cam, cast.id, :tenant)
    wait_until_march(3)
    var calls = [
      cast.tia.new_call(Server.posting.post(cast.id, :answer(stubs), "Here")),
      cast.cam.new_call(Server.posting.post(cast.id, :papers(stubs, day_of("2027-03-03")), "Here")),
    ]

    if each(false, true) { calls.reverse() }
    statuses = tasks.map(calls, call => call.send().status())
    expect statuses.count(it => it < 300) == 1 and statuses.count(it => 400 <= it < 500) == 1
    expect open_requests(cast.leo, cast.id) == [(1, :office)]
    wait_until_march(5)
    expect deadline_of(cast) == "2027-03-22"
  })
}

test "papers use none of the 500 and are recorded past them, but not in a closed case"
    with scenarios {
  set_time_limit(2m)
  play(() => {
    (cast, today) = (open_case(), "2027-03-01")
    (stubs, lease) = (ask(cast.cam, cast.id, :tenant), ask(cast.cam, cast.id, :landlord))
    early = record_papers(cast.cam, cast.id, ask(cast.cam, cast.id, :tenant), today)
    for _ in 0..497 { say(cast.cam, cast.id, "Any news?") }
    expect say(cast.cam, cast.id, "One more") fails e and e.message.contains("500 messages")

    review = record_papers(cast.cam, cast.id, stubs, today)
    expect open_requests(cast.cam, cast.id)
      == [(lease, :landlord), (early, :office), (review, :office)]
    close_case(cast.cam, cast.id, :approved)
    expect record_papers(cast.cam, cast.id, lease, today) fails e
      and e.message == "This case has been closed."
  })
}

test "whoever handed in the papers is mailed, and again about their review" with scenarios {
  play(() => {
    cast = open_case()
    (party, name, other) = each((Party.tenant, "Tia", "Leo"), (Party.landlord, "Leo", "Tia"))
    request = ask(cast.cam, cast.id, party)
    wait(1m)
    since = checkpoint()
    review = record_papers(cast.cam, cast.id, request, "2027-03-01")
    wait(1m)
    promise(cast.cam, cast.id, review, "2027-03-05")
    wait(1m)
    is_sent_back = each(false, true)
    if is_sent_back {
      _ = answer_with_next(cast.cam, cast.id, review, party)
    } else {
      answer(cast.cam, cast.id, review)
    }

    wait(1m)
    expect mail_to(name, since) == [
      "The office has your papers",
      "Your request has been promised for a date",
      if is_sent_back {
        "A voucher case is waiting on you"
      } else {
        "Your request has been answered"
      },
    ]
    expect mail_to(other, since).is_empty() and mail_to("Cam", since).is_empty()
  })
}

test "papers end an overdue promise, and nobody can withdraw their review"
    with scenarios, test_tabs {
  play(() => {
    cast = open_case()
    lease = ask(cast.cam, cast.id, :landlord, "Send the lease")
    promise(cast.leo, cast.id, lease, "2027-03-02")
    wait_until_march(3)
    _ = ask(cast.tia, cast.id, :office)
    wait_until_march(4)
    expect texts_for(cast.leo, cast.id, ".request .badge") == ["2 days overdue"]
    review = record_papers(cast.cam, cast.id, lease, "2027-03-04")
    for party in cast.parties() {
      expect texts_for(party, cast.id, ".request .promise").is_empty()
      expect withdraw(party, cast.id, review) fails e
        and e.message.contains("Nobody can withdraw a review")
    }

    wait_until_march(7)
    expect deadline_of(cast) == "2027-03-24"
    record = cast.leo.open_tab("/cases/{cast.id}/record")
    expect record.texts(css(".promises td:nth-child(3)")) == ["Mar 2, 2027"]
    expect record.has_text(css(".promises td:nth-child(4)"), "Answered Mar 4, 2027")
  })
}

test "the record gives each stamp, even where the review has taken no day"
    with scenarios, test_tabs {
  play(() => {
    cast = open_case()
    asked = List.filled_by(3, _ => ask(cast.cam, cast.id, :tenant))
    promise(cast.tia, cast.id, asked[0], "2027-03-02")
    wait_until_march(5)
    answer(cast.cam, cast.id, record_papers(cast.cam, cast.id, asked[0], "2027-03-02"))
    review = record_papers(cast.cam, cast.id, asked[1], "2027-03-03")
    promise(cast.cam, cast.id, review, "2027-03-09")
    wait_until_march(6)
    _ = record_papers(cast.cam, cast.id, asked[2], "2027-03-04")

    record = cast.tia.open_tab("/cases/{cast.id}/record")
    expect record.texts(css("[aria-label=Days] small")) == ["Received on paper Mar 3"]
    expect record.texts(css("h2 + .open small"))
      == ["Received on paper Mar 2", "Received on paper Mar 4"]
    expect record.texts(css(".promised small")) == ["Received on paper Mar 3"]
    expect record.texts(css(".promises td:nth-child(4) small")) == ["Received on paper Mar 2"]
    expect record.texts(css(".promises td:nth-child(4)"))[0].starts_with("Answered Mar 5, 2027")
  })
}

test "when the review of Leo's papers passes to Tia, it has still answered him"
    with scenarios, test_tabs {
  play(() => {
    cast = open_case()
    lease = ask(cast.cam, cast.id, :landlord, "Send the lease")
    wait_until_march(3)
    review = record_papers(cast.cam, cast.id, lease, "2027-03-02")
    wait_until_march(5)
    since = checkpoint()
    _ = answer_with_next(cast.cam, cast.id, review, :tenant, "Sign page 2")
    wait_until_march(8)
    expect mail_to("Leo", since) == ["Your request has been answered"]
    expect mail_to("Tia", since) == ["A voucher case is waiting on you"]
    expect texts_for_all(cast, ".lane-totals span") == ["3 days", "2 days", "2 days"]
    expect deadline_of(cast) == "2027-03-22"
    expect cast.parties().map(party => texts_for(party, cast.id, ".message button").join(""))
      == ["", "Ask again", "Ask again"]
  })
}
