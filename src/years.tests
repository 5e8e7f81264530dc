// A date has its year whenever that isn't the year of the case's today.
import test_tabs { BrowserTab, css }
import server/scenarios
import ./helpers {
  answer, ask, close_case, day_of, id_of, invited, open_case, promise, record_papers, set_clock,
  start_of, wait_until_march, withdraw,
}
import ./main { play }
import ./handover

fn skip_to(date: Str) { set_clock(start_of(day_of(date), :eastern) + 12h) }

test "a deadline in the next year has its year in the list and the record"
    with scenarios, test_tabs {
  set_time_limit(2m)
  play(() => {
    cast = open_case(deadline: "2028-03-01")
    request = ask(cast.tia, cast.id, :office)
    wait_until_march(4)
    answer(cast.cam, cast.id, request)
    wait_until_march(10)
    tab = cast.tia.open_tab("/")
    expect tab.texts(css(".facts span")) == ["Deadline Mar 4, 2028, 3 days added back"]

    close_case(cast.cam, cast.id, :approved)
    tab.visit("/cases/{cast.id}/record")
    expect tab.texts(css(".figures :is(dt, dd)"))[..5]
      == ["Deadline", "Saturday, Mar 4, 2028", "It was Mar 1, 2028", "Closed", "Mar 10"]
    expect tab.texts(css(".axis span")) == ["Mar 1", "Mar 4, 2028"]
    expect tab.texts(css("tbody td:is(:first-child, :last-child)"))
      == ["Mar 1 to Mar 3", "Mar 4, 2028", "Mar 4 to Mar 9", "Mar 4, 2028"]
  })
}

test "at New Year, the year moves from the deadline to the days before" with scenarios, test_tabs {
  play(() => {
    skip_to("2027-12-28")
    cast = open_case(deadline: "2028-01-20")
    tab = cast.tia.open_tab("/cases/{cast.id}")
    expect tab.texts(css(".figure"))[0] == "Thursday, Jan 20, 2028"

    skip_to("2027-12-30")
    _ = ask(cast.tia, cast.id, :office)
    skip_to("2028-01-03")
    tab.reload()
    expect tab.texts(css(".figure"))[0] == "Monday, Jan 24"
    expect tab.texts(css(".day-heading")) == ["Thursday, Dec 30, 2027"]
  })
}

// Reads each date on a screen as a person would, taking one with no year to be in `this_year`. The
// cases below are all in December 2027 and January 2028.
fn expect_true_years(tab: BrowserTab, this_year: Int) {
  screen = tab.screen()
  for (month, year) in [("Dec ", 2027), ("Jan ", 2028)] {
    for after in screen.split_text(month).list()[1..] {
      rest = after[after.bytes.skip(0, ascii_set("0123456789"))..]
      read_as = if rest.starts_with(", 20") { rest[2..6].to_int() } else { some(this_year) }
      expect (month + after.first_bytes(12), read_as) == (month + after.first_bytes(12), year)
    }
  }
}

test "no date on any screen reads as being in the wrong year" with scenarios, test_tabs {
  set_time_limit(5m)
  deadline = each("2027-12-28", "2028-01-20")
  (today, is_closed) = (each("2027-12-31", "2028-01-03"), each(false, true))
  play(() => {
    skip_to("2027-12-27")
    (cast, (cole, cole_id)) = (open_case(deadline), invited("Cole", :caseworker))
    (id, cam) = (cast.id, cast.cam)
    cam.send(Server.handover.pass_case(id, cole_id))
    cole.send(Server.handover.pass_case(id, id_of(cole, "Cam")))
    (stubs, lease) = (ask(cam, id, :tenant), ask(cam, id, :landlord))
    promise(cast.tia, id, stubs, "2027-12-30")
    promise(cast.leo, id, lease, "2028-01-10")
    withdraw(cast.tia, id, ask(cast.tia, id, :landlord))
    skip_to("2027-12-29")
    _ = record_papers(cam, id, stubs, "2027-12-28")
    answer(cam, id, record_papers(cam, id, ask(cam, id, :landlord), "2027-12-29"))

    // A closed case stays at its closing day, whenever it's read.
    skip_to(today)
    if is_closed {
      close_case(cam, id, :approved)
      skip_to("2028-01-05")
    }

    this_year = if today.starts_with("2027") { 2027 } else { 2028 }
    for reader in [cast.tia, cam] {
      tab = reader.open_tab("/cases/{id}")
      expect tab.screen().contains("Dec 29")
      expect_true_years(tab, this_year)
      for _ in 0..4 {
        tab.click("Day before")
        expect_true_years(tab, this_year)
      }

      for address in ["/cases/{id}/record", "/", "/?shelf=closed"] {
        tab.visit(address)
        expect_true_years(tab, this_year)
      }

      tab.close()
    }
  })
}

test "the record's columns have room for years" with scenarios, test_tabs {
  play(() => {
    skip_to("2027-12-20")
    cast = open_case(deadline: "2028-05-20")
    skip_to("2027-12-30")
    _ = ask(cast.tia, cast.id, :landlord)
    tab = cast.tia.open_tab("/cases/{cast.id}/record")
    for (today, cell) in [
      ("2027-12-31", "May 20, 2028"),
      ("2028-01-03", "Dec 20, 2027 to Dec 29, 2027"),
    ] {
      skip_to(today)
      tab.reload()
      expect tab.texts(css("td")).has(cell) and not tab.overflows_horizontally(css("td, td *"))
    }
  })
}
