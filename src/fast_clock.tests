// Cases that were moved on by a clock that ran fast, and has since been put right.
import test_tabs { css }
import server/scenarios { move_clock, wait }
import ./helpers { Cast, ask, close_case, day_of, open_case, say, set_clock, start_of }
import ./main { play }
import ./cases

// It's March 1, and the case is at March 26.
fn case_ahead(deadline: Str = "2027-03-20") -> Cast {
  cast = open_case(deadline)
  move_clock(24h * 25)
  say(cast.leo, cast.id, "Hello")
  move_clock(-24h * 25)
  cast
}

test "a case can't be closed as run out while it's ahead of the clock" with scenarios {
  play(() => {
    cast = case_ahead()
    _ = ask(cast.tia, cast.id, :office)
    for days in [20, 4] {
      wait(24h * days)
      expect close_case(cast.cam, cast.id, :expired) fails e
        and e.message.contains("ahead of the clock")
    }

    wait(24h)
    close_case(cast.cam, cast.id, :expired)
  })
}

test "all three are told that no days are being counted, until the clock catches up"
    with scenarios, test_tabs {
  set_time_limit(2m)
  screen = each("", "/record")
  play(() => {
    cast = case_ahead()
    _ = ask(cast.tia, cast.id, :office)
    notice = "No days are being counted. This case is at Mar 26, 2027, but the server's clock is at Mar 1, 2027."
    remedy = "If the clock is right now, close this case as a mistake and open it again."
    for party in cast.parties() {
      tab = party.open_tab("/cases/{cast.id}{screen}")
      expect tab.texts(css(".ahead p"))[0] == notice
      expect tab.is_visible(remedy) == (party == cast.cam)
      tab.close()
    }

    set_clock(start_of(day_of("2027-03-26"), :eastern) - 2m)
    tia = cast.tia.open_tab("/cases/{cast.id}{screen}")
    expect tia.has_text(css(".ahead"), "clock is at Mar 25, 2027")
    test_tabs.wait(3m)
    expect tia.count(css(".ahead")) == 0
  })
}

test "nothing else in the thread then promises a day back" with scenarios, test_tabs {
  play(() => {
    cast = case_ahead(deadline: "2027-04-30")
    _ = ask(cast.tia, cast.id, :office)
    tab = cast.tia.open_tab("/cases/{cast.id}")
    tab.click("Ask the office")
    expect tab.texts(css(".story, .send p")) == [
      "Today is waiting on the office.",
      "No days are being counted, so none is added back yet.",
    ]
    expect not tab.is_visible("Paused until the office answers")
  })
}

test "a case that's opened again is the tenant's latest, though it closes on an earlier date"
    with scenarios, test_tabs {
  play(() => {
    cast = case_ahead()
    close_case(cast.cam, cast.id, :mistake)
    tab = cast.cam.open_tab("/cases/{cast.id}")
    expect tab.count(css(".ahead")) == 0
    tab.click("Open it again")
    expect tab.value("Last day of the voucher") == "2027-03-20"
    tab.type("Landlord's name", "Leo")
    tab.type("Landlord's email", "leo@example.com")
    tab.type("Address of the home", "12 Elm St")
    tab.click("Open the case")
    expect tab.texts(css(".figure, .ahead")) == ["Saturday, Mar 20", "19 days", "0 days"]
    tab.close()

    reopened = cast.tia.send(Server.cases.mine())[0].id
    _ = ask(cast.tia, reopened, :office)
    wait(24h * 5)
    close_case(cast.cam, reopened, :fell_through)
    later = cast.cam.open_tab("/cases/{reopened}")
    later.click("Try another home")
    expect later.value("Last day of the voucher") == "2027-03-25"
    later.visit("/cases/{cast.id}")
    later.click("Open it again")
    expect later.value("Last day of the voucher") == ""
  })
}
