import tasks
import test_tabs { css, wait }
import server/scenarios
import ./helpers {
  answer, answer_with_next, ask, open_case, promise, record_papers, say, texts_for_all,
  wait_until_march, withdraw,
}
import ./main { play }
import ./posting
import ./thread

test "a tenant asks the office, which answers, and the tenant asks again"
    with scenarios, test_tabs {
  play(() => {
    cast = open_case()
    (tia, cam) = (cast.tia.open_tab("/cases/{cast.id}"), cast.cam.open_tab("/cases/{cast.id}"))
    expect tia.texts(css(".composer .segmented button"))
      == ["Message", "Ask the landlord", "Ask the office"]
    tia.click("Ask the office")
    tia.type("Your message", "Book the inspection")
    tia.click("Send request")
    wait(3s)
    expect tia.texts(css(".request h3")) == ["Waiting on the office"]
    expect cam.texts(css(".request h3")) == ["Waiting on you"]
    expect tia.texts(css(".request button")) == ["Withdraw"]

    cam.click("Answer: Book the inspection")
    cam.type("Your message", "We're looking into it")
    cam.click("Nobody")
    cam.click("Send answer")
    wait(3s)
    expect tia.count(css(".request")) == 0
    expect tia.texts(css(".message .act")) == ["Answered a request", "Asked the office"]
    expect tia.texts(css(".message .outcome")) == ["Answered Mar 1"]

    expect not cam.is_visible("Ask again")
    tia.click("Ask again")
    expect tia.texts(css(".request .text")) == ["Book the inspection"]
    expect not tia.is_visible("Ask again")
  })
}

test "only the party that was asked can answer, and only the asker can withdraw"
    with test_tabs, scenarios {
  play(() => {
    cast = open_case()
    request = ask(cast.tia, cast.id, :office)
    for other in [copy cast.tia, copy cast.leo] {
      expect answer(other, cast.id, request) fails e
        and e.message == "Only the office can answer that request."
    }

    for other in [copy cast.cam, copy cast.leo] {
      expect withdraw(other, cast.id, request) fails e
        and e.message == "Only the tenant can withdraw that request."
    }

    expect cast.leo.open_tab("/cases/{cast.id}").count(css(".request button")) == 0
  })
}

test "no tenant or landlord asks themselves, and nobody answers what isn't a request"
    with scenarios {
  play(() => {
    cast = open_case()
    say(cast.tia, cast.id, "Hello")
    expect ask(cast.tia, cast.id, :tenant) fails e and e.message.contains("other two parties")
    expect ask(cast.leo, cast.id, :landlord) fails e and e.message.contains("other two parties")
    for number in [-1, 0, 1, Int.max_value()] {
      expect answer(cast.cam, cast.id, number) fails e and e.message == no_such_request
    }
  })
}

test "a reply that's wrong in several ways gets the first of its refusals"
    with scenarios, test_tabs {
  play(() => {
    cast = open_case()
    lease = ask(cast.tia, cast.id, :landlord, "Send the lease")
    promise(cast.leo, cast.id, lease, "2027-03-04")
    wait_until_march(2)
    withdraw(cast.tia, cast.id, lease)
    expect texts_for_all(cast, "#message-0 :is(.outcome, button)") == ["Withdrawn Mar 2"]
    expect cast.tia.open_tab("/cases/{cast.id}/record").texts(css(".promises td:nth-child(4)"))
      == ["Withdrawn Mar 2, 2027"]

    expect answer_with_next(cast.leo, cast.id, lease, :landlord) fails e
      and e.message == "Choose one of the other two parties to ask."
    expect promise(cast.cam, cast.id, lease, "2027-03-01") fails e
      and e.message == "Only the landlord can promise that request."
    expect promise(cast.leo, cast.id, lease, "2027-03-01") fails e
      and e.message
        == "That request has already been withdrawn. You can send this as a message instead."
    expect record_papers(cast.cam, cast.id, lease, "2027-03-09") fails e
      and e.message == "The office didn't ask the tenant or the landlord for that."
  })
}

test "an answer to a request that was just withdrawn is refused, and isn't lost"
    with scenarios, test_tabs {
  play(() => {
    cast = open_case()
    _ = ask(cast.tia, cast.id, :landlord, "Send the lease")
    (tia, leo) = (cast.tia.open_tab("/cases/{cast.id}"), cast.leo.open_tab("/cases/{cast.id}"))
    leo.click("Answer: Send the lease")
    leo.type("Your message", "It's in the mail")
    tia.click("Withdraw: Send the lease")
    tia.click("Withdraw it")
    wait(3s)
    leo.click("Send answer")
    expect leo.has_text(css(".composer"), "That request has already been withdrawn.")
    leo.click("Send as a message instead")
    leo.click("Send")
    expect leo.texts(css(".message .text"))[0] == "It's in the mail"
  })
}

test "when an answer and a withdrawal are sent at once, just one ends the request" with scenarios {
  play(() => {
    cast = open_case()
    request = ask(cast.tia, cast.id, :office)
    calls = [
      cast.cam.new_call(Server.posting.post(cast.id, :answer(request), "Done")),
      cast.tia.new_call(Server.posting.post(cast.id, :withdrawal(request), "Never mind")),
      cast.leo.new_call(Server.posting.post(cast.id, :remark, "Any news?")),
    ]
    statuses = tasks.map(calls, call => call.send().status())
    expect (statuses[0] < 300) != (statuses[1] < 300) and statuses[2] < 300
    expect cast.tia.send(Server.thread.show(cast.id)).messages.size == 3
  })
}
