// Answers that name who is next.
import test_tabs { css }
import server/scenarios { checkpoint }
import ./helpers {
  answer_with_next, ask, deadline_of, mail_to, open_case, open_requests, wait_until_march, withdraw,
}
import ./main { play }

test "a landlord passes the turn to the office, but not to himself" with scenarios {
  play(() => {
    cast = open_case()
    lease = ask(cast.tia, cast.id, :landlord)
    wait_until_march(3)
    since = checkpoint()
    expect answer_with_next(cast.leo, cast.id, lease, :landlord) fails e
      and e.message.contains("other two parties")
    expect open_requests(cast.tia, cast.id) == [(lease, :landlord)]

    approval = answer_with_next(cast.leo, cast.id, lease, :office)
    expect open_requests(cast.tia, cast.id) == [(approval, :office)]
    wait_until_march(5)
    withdraw(cast.leo, cast.id, approval)
    wait_until_march(8)
    expect deadline_of(cast) == "2027-03-22"
    expect mail_to("Tia", since) == ["Your request has been answered"]
    expect mail_to("Cam", since) == ["A voucher case is waiting on you"]
    expect mail_to("Leo", since).is_empty()
  })
}

const choices = ".next button"
const chosen = ".next [aria-pressed=true]"

test "the caseworker has to choose who's next for each answer, and the others start at nobody"
    with scenarios, test_tabs {
  play(() => {
    cast = open_case()
    _ = ask(cast.tia, cast.id, :office, "Is it approved?")
    _ = ask(cast.leo, cast.id, :office, "When's the inspection?")
    _ = ask(cast.leo, cast.id, :tenant, "Sign the lease")
    tia = cast.tia.open_tab("/cases/{cast.id}")
    tia.click("Answer: Sign the lease")
    expect tia.texts(css(choices)) == ["Landlord", "Office", "Nobody"]
    expect tia.texts(css(chosen)) == ["Nobody"]

    (cam, since) = (cast.cam.open_tab("/cases/{cast.id}"), checkpoint())
    cam.click("Answer: When's the inspection?")
    cam.click("Nobody")
    cam.click("Answer: Is it approved?")
    cam.type("Your message", "Send your ID first")
    expect cam.texts(css(choices)) == ["Tenant", "Landlord", "Office", "Nobody"]
    expect cam.count(css(chosen)) == 0 and cam.is_disabled("Send answer")
    cam.click(css(choices, text: "Tenant"))
    cam.click("Send answer")
    test_tabs.wait(1m)

    expect tia.texts(css(".request .text"))
      == ["Sign the lease", "Send your ID first", "When's the inspection?"]
    expect tia.texts(css("#message-3 :is(.act, .text, .outcome)"))
      == ["Answered a request", "Asked the tenant", "Send your ID first", "Still open"]
    expect tia.texts(css("#message-0 :is(.outcome, button)")) == ["Answered Mar 1", "Ask again"]
    expect mail_to("Tia", since) == ["A voucher case is waiting on you"]
  })
}

test "a request that came with an answer can be asked again" with scenarios, test_tabs {
  play(() => {
    cast = open_case()
    lease = ask(cast.tia, cast.id, :landlord)
    rent = answer_with_next(cast.leo, cast.id, lease, :office, "Approve the rent")
    _ = answer_with_next(cast.cam, cast.id, rent, :tenant, "Is that the rent?")
    leo = cast.leo.open_tab("/cases/{cast.id}")
    leo.click("Ask again")
    expect leo.texts(css(".request .text")) == ["Is that the rent?", "Approve the rent"]
    expect not leo.is_visible("Ask again")
  })
}
