// Which answered requests have "Ask again".
import test_tabs { css, wait }
import server/scenarios { checkpoint }
import ./helpers {
  answer, ask, deadline_of, open_case, open_requests, record_papers, texts_for, wait_until_march,
}
import ./main { play }

test "Leo's answer in the same words leaves Tia her button" with scenarios, test_tabs {
  play(() => {
    cast = open_case()
    (stubs, lease) = (ask(cast.cam, cast.id, :tenant), ask(cast.cam, cast.id, :landlord))
    answer(cast.tia, cast.id, stubs, "Attached")
    answer(cast.cam, cast.id, 2)
    tia = cast.tia.open_tab("/cases/{cast.id}")
    expect tia.texts(css("#message-2 button")) == ["Ask again"]

    answer(cast.leo, cast.id, lease, "Attached")
    wait(3s)
    expect tia.count(css(".message")) == 5
    expect tia.texts(css("#message-2 button")) == ["Ask again"]
  })
}

test "two sets of papers in the same words can each be asked again" with scenarios, test_tabs {
  play(() => {
    cast = open_case()
    (cam, id) = (cast.cam, cast.id)
    for _ in 0..2 {
      answer(cam, id, record_papers(cam, id, ask(cam, id, :tenant), "2027-03-01"))
    }

    tia = cast.tia.open_tab("/cases/{id}")
    expect tia.count("Ask again") == 2

    tia.click(css("#message-4 button"))
    expect tia.count("Ask again") == 1
    tia.reload()
    expect tia.count("Ask again") == 1
    tia.click("Ask again")
    expect tia.count("Ask again") == 0
    expect open_requests(cam, id) == [(6, :office), (7, :office)]
  })
}

test "a task that's asked again is a task, and mails nobody" with scenarios, test_tabs {
  play(() => {
    cast = open_case()
    task = ask(cast.cam, cast.id, :office, "Rent check")
    wait_until_march(3)
    answer(cast.cam, cast.id, task)
    wait_until_march(5)
    expect cast.parties().map(party => texts_for(party, cast.id, ".message button").join(""))
      == ["", "", "Ask again"]

    (cam, since) = (cast.cam.open_tab("/cases/{cast.id}"), checkpoint())
    cam.click("Ask again")
    expect not cam.is_visible("Ask again")
    expect cam.texts(css(".request :is(.kind, .text, button)"))
      == ["Task for the office", "Rent check", "Answer"]
    cam.close()

    wait_until_march(8)
    expect since.outgoing_calls("MAIL").is_empty()
    expect deadline_of(cast) == "2027-03-25"
  })
}
