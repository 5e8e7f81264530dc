// Dates that are promised for open requests.
import test_tabs { BrowserTab, css }
import server/scenarios { checkpoint }
import ../share/party { Party }
import ./helpers {
  answer, answer_with_next, ask, close_case, deadline_of, mail_to, open_case, open_requests,
  promise, say, texts_for_all, wait_until_march, withdraw,
}
import ./main { play }

// What the open requests say of their promises.
const promise_texts = ".request .promise span"

fn promise_column(record: BrowserTab, column: Int) -> List<Text> {
  record.texts(css(".promises tbody td:nth-child({column})"))
}

test "a promise is shown until it's replaced, is overdue from the next day, and moves no day"
    with scenarios, test_tabs {
  set_time_limit(2m)
  play(() => {
    cast = open_case()
    request = ask(cast.tia, cast.id, :office, "Book the inspection")
    wait_until_march(2)
    since = checkpoint()
    promise(cast.cam, cast.id, request, "2027-03-05")
    wait_until_march(5, 23h + 50m)
    expect mail_to("Tia", since) == ["Your request has been promised for a date"]
    expect since.outgoing_calls("MAIL").size == 1
    expect texts_for_all(cast, promise_texts) == ["Promised for Mar 5"]
    wait_until_march(6, 1m)
    expect texts_for_all(cast, promise_texts) == ["Promised for Mar 5", "1 day overdue"]
    wait_until_march(7)
    expect texts_for_all(cast, promise_texts) == ["Promised for Mar 5", "2 days overdue"]

    for date in ["2027-03-06", "2028-03-08"] {
      expect promise(cast.cam, cast.id, request, date) fails e
        and e.message == "Choose a date from today to 366 days from now."
    }

    for other in [copy cast.tia, copy cast.leo] {
      expect promise(other, cast.id, request, "2027-03-10") fails e
        and e.message == "Only the office can promise that request."
    }

    promise(cast.cam, cast.id, request, "2027-03-10")
    expect texts_for_all(cast, promise_texts) == ["Promised for Mar 10"]
    wait_until_march(9)
    answer(cast.cam, cast.id, request)
    expect promise(cast.cam, cast.id, request, "2027-03-10") fails e
      and e.message.contains("already been answered")

    wait_until_march(12)
    expect deadline_of(cast) == "2027-03-28"
    tab = cast.leo.open_tab("/cases/{cast.id}")
    expect tab.texts(css(".message .act"))
      == ["Answered a request", "Promised for Mar 10", "Promised for Mar 5", "Asked the office"]
    tab.click("Record of days")
    expect promise_column(tab, 1) == List.filled(2, "To the office: Book the inspection")
    expect tab.texts(css(".promises small")).map(it => Text(it.cut(':').0))
      == ["Mar 2, 2027, 12", "Mar 7, 2027, 12"]
    expect promise_column(tab, 2).all(it => it.starts_with("Cam, the office"))
    expect promise_column(tab, 3) == ["Mar 5, 2027", "Mar 10, 2027"]
    expect promise_column(tab, 4) == ["Answered Mar 9, 2027", "Answered Mar 9, 2027"]
  })
}

test "the record lists every promise, however many, and how its request stands"
    with scenarios, test_tabs {
  set_time_limit(2m)
  play(() => {
    cast = open_case()
    (lease, task) =
      (ask(cast.tia, cast.id, :landlord), ask(cast.cam, cast.id, :office, "Rent check"))
    promise(cast.leo, cast.id, lease, "2027-03-04")
    for _ in 0..120 { promise(cast.cam, cast.id, task, "2027-03-09") }
    wait_until_march(2)
    withdraw(cast.tia, cast.id, lease)
    tab = cast.tia.open_tab("/cases/{cast.id}/record")
    expect promise_column(tab, 1)[1] == "Task for the office: Rent check"
    expect promise_column(tab, 2)[0].starts_with("Leo, the landlord")
    expect promise_column(tab, 4)
      == ["Withdrawn Mar 2, 2027"] + List<Text>.filled(120, "Still open")

    close_case(cast.cam, cast.id, :approved)
    tab.reload()
    expect promise_column(tab, 4)[1] == "Open when the case closed"
  })
}

test "the form for an answer offers a promise, from today to 366 days on"
    with scenarios, test_tabs {
  play(() => {
    cast = open_case()
    request = ask(cast.cam, cast.id, :landlord, "Fix the smoke alarm")
    leo = cast.leo.open_tab("/cases/{cast.id}")
    for (date, shown) in [("2028-03-01", "Mar 1, 2028"), ("2027-03-01", "Mar 1")] {
      leo.click("Answer: Fix the smoke alarm")
      leo.type("Your message", "The electrician is booked")
      leo.click("Promise a date")
      expect leo.is_disabled("Send promise")
      leo.type("Promised for", date)
      leo.click("Send promise")
      expect leo.texts(css(promise_texts)) == ["Promised for {shown}"]
      expect open_requests(cast.cam, cast.id) == [(request, :landlord)]
    }

    // He starts on a third, and thinks better of it. The review doesn't inherit a promise.
    leo.click("Answer: Fix the smoke alarm")
    leo.type("Your message", "It's fixed")
    leo.click("Promise a date")
    leo.type("Promised for", "2027-03-02")
    leo.click("It's done")
    leo.click("Send answer")
    expect leo.texts(css(".request :is(.kind, .promise)")) == ["Review by the office"]
  })
}

test "past their 500, nobody can promise or name the tenant, and they can still answer"
    with scenarios {
  set_time_limit(2m)
  play(() => {
    cast = open_case()
    for _ in 0..499 { say(cast.tia, cast.id, "Any news?") }
    question = ask(cast.tia, cast.id, :office)
    form = ask(cast.cam, cast.id, :tenant)
    expect promise(cast.tia, cast.id, form, "2027-03-05") fails e
      and e.message.contains("500 messages")
    answer(cast.tia, cast.id, form)

    review = form + 1
    for _ in 0..499 { promise(cast.cam, cast.id, review, "2027-03-05") }
    for next in [Party.tenant, :office] {
      expect answer_with_next(cast.cam, cast.id, review, next) fails e
        and e.message.contains("500 messages")
    }

    expect open_requests(cast.cam, cast.id) == [(question, :office), (review, :office)]
    answer(cast.cam, cast.id, review)
    expect open_requests(cast.cam, cast.id) == [(question, :office)]
  })
}

test "a promise's date outlasts other choices in the form, until it's sent"
    with scenarios, test_tabs {
  play(() => {
    cast = open_case()
    for words in ["Lease", "Alarm"] { _ = ask(cast.cam, cast.id, :landlord, words) }
    leo = cast.leo.open_tab("/cases/{cast.id}")
    leo.click("Answer: Lease")
    leo.type("Your message", "Soon")
    leo.click("Promise a date")
    leo.type("Promised for", "2027-03-05")
    for other_choice in ["It's done", "Answer: Alarm"] {
      leo.click(other_choice)
      leo.click("Promise a date")
      expect leo.value("Promised for") == "2027-03-05" and leo.value("Your message") == "Soon"
    }

    leo.click("Send promise")
    expect leo.texts(css(".request .text, {promise_texts}"))
      == ["Lease", "Alarm", "Promised for Mar 5"]

    leo.click("Answer: Lease")
    leo.click("Promise a date")
    expect leo.value("Promised for") == "" and leo.is_disabled("Send promise")
    expect leo.texts(css(".send p")) == ["Choose a date."]
  })
}
