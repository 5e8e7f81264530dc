import test_tabs { css }
import server/scenarios { wait }
import ./helpers { answer, ask, close_case, columns, open_case, open_for, play_nine_days, say }
import ./main { play }
import ./cases

test "closing a case stops its count, and leaves its thread to read" with scenarios, test_tabs {
  play(() => {
    cast = play_nine_days()
    request = ask(cast.tia, cast.id, :office)
    cam = cast.cam.open_tab("/cases/{cast.id}")
    cam.click("Close the case")
    expect cam.has_text(css("dialog"), "2 requests are still open")
    cam.click("The home was approved")
    cam.click("Close it for good")
    cam.close()
    wait(72h)

    tia = cast.tia.open_tab("/cases/{cast.id}")
    expect tia.has_text(css(".closed"), "The home was approved")
    expect tia.texts(css(".figure")) == ["Monday, Mar 15", "Mar 9", "3 days"]
    expect columns(tia, " .landlord") == ".xxx...x......."
    expect tia.count(css(".composer, .request, .day.today")) == 0
    expect not tia.is_visible("Ask again")
    expect tia.texts(css(".outcome"))[0] == "Open when the case closed"

    expect say(cast.tia, cast.id, "Thanks") fails e and e.message == "This case has been closed."
    expect answer(cast.cam, cast.id, request) fails e and e.message == "This case has been closed."
    expect close_case(cast.cam, cast.id, :mistake) fails e
      and e.message == "This case has been closed."
  })
}

test "only the caseworker can close a case" with scenarios, test_tabs {
  play(() => {
    cast = open_case()
    for party in [copy cast.tia, copy cast.leo] {
      expect not party.open_tab("/cases/{cast.id}").is_visible("Close the case")
      expect close_case(party, cast.id, :approved) fails e
        and e.message == "Only the caseworker can do that."
    }
  })
}

test "a voucher can't be called expired until its added days have gone too" with scenarios {
  play(() => {
    cast = play_nine_days()
    wait(24h * 6)
    expect close_case(cast.cam, cast.id, :expired) fails e and e.message.contains("hasn't run out")
    wait(24h)
    close_case(cast.cam, cast.id, :expired)
  })
}

test "a case isn't closed over a request that the caseworker hasn't seen" with scenarios {
  play(() => {
    cast = open_case()
    _ = ask(cast.tia, cast.id, :office)
    expect cast.cam.send(Server.closing.close(cast.id, Seen.of(List<Int>()), :approved)) fails e
      and e.message.contains("changed since you saw it")
  })
}

test "the next home starts from the deadline that was earned, in a thread of its own"
    with scenarios, test_tabs {
  play(() => {
    cast = play_nine_days()
    close_case(cast.cam, cast.id, :fell_through)
    cam = cast.cam.open_tab("/cases/{cast.id}")
    cam.click("Try another home")
    expect cam.value("Tenant's email") == "tia@example.com"
    cam.type("Landlord's name", "Lou")
    cam.type("Landlord's email", "lou@example.com")
    cam.type("Address of the home", "3 Oak St")
    cam.click("Open the case")
    expect cam.texts(css(".figure")) == ["Monday, Mar 15", "6 days", "0 days"]
    expect cast.tia.send(Server.cases.mine()).map(it => copy it.address) == ["3 Oak St"]
    expect cast.tia.send(Server.cases.mine(true)).size == 1
    expect cast.leo.send(Server.cases.mine()).is_empty()
  })
}

test "the days that were added back outlast a case that was opened by mistake"
    with scenarios, test_tabs {
  play(() => {
    cast = open_case(deadline: "2027-03-20")
    close_case(cast.cam, cast.id, :fell_through)
    mistyped = open_for(cast.cam, "Tia", "Typo", "2027-03-20")
    _ = ask(cast.tia, mistyped, :office)
    wait(24h * 5)
    close_case(cast.cam, mistyped, :mistake)

    cam = cast.cam.open_tab("/cases/{cast.id}")
    cam.click("Try another home")
    expect cam.value("Last day of the voucher") == ""
    expect cam.has_text(css(".alert"), "Tia has had another case since")

    cam.visit("/cases/{mistyped}")
    cam.click("Open it again")
    expect cam.value("Last day of the voucher") == "2027-03-25"
  })
}
