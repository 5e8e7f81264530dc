// A date has its year whenever that isn't the year of the case's today.
import test_tabs { css }
import server/scenarios
import ./closing { close_case }
import ./main { play }
import ./office_time { day_of, set_clock, start_of, wait_until_march }
import ./opening { open_case }
import ./requests { answer, ask }

fn skip_to(date: Str) { set_clock(start_of(day_of(date), :eastern) + 12h) }

test "a deadline in the next year has its year in the list and the record"
    with scenarios, test_tabs {
  set_time_limit(2m)
  play(() => {
    cast = open_case(deadline: "2028-03-01")
    request = ask(cast.tia, cast.id, :office)
    wait_until_march(4)
    answer(cast.cam, cast.id, request)
    wait_until_march(10)
    tab = cast.tia.open_tab("/")
    expect tab.texts(css(".facts span")) == ["Deadline Mar 4, 2028, 3 days added back"]

    close_case(cast.cam, cast.id, :approved)
    tab.visit("/cases/{cast.id}/record")
    expect tab.texts(css(".figures :is(dt, dd)"))[..5]
      == ["Deadline", "Saturday, Mar 4, 2028", "It was Mar 1, 2028", "Closed", "Mar 10"]
    expect tab.texts(css(".axis span")) == ["Mar 1", "Mar 4, 2028"]
    expect tab.texts(css("tbody td:is(:first-child, :last-child)"))
      == ["Mar 1 to Mar 3", "Mar 4, 2028", "Mar 4 to Mar 9", "Mar 4, 2028"]
  })
}

test "at New Year, the year moves from the deadline to the days before" with scenarios, test_tabs {
  play(() => {
    skip_to("2027-12-28")
    cast = open_case(deadline: "2028-01-20")
    tab = cast.tia.open_tab("/cases/{cast.id}")
    expect tab.texts(css(".figure"))[0] == "Thursday, Jan 20, 2028"

    skip_to("2027-12-30")
    _ = ask(cast.tia, cast.id, :office)
    skip_to("2028-01-03")
    tab.reload()
    expect tab.texts(css(".figure"))[0] == "Monday, Jan 24"
    expect tab.texts(css(".day-heading")) == ["Thursday, Dec 30, 2027"]
  })
}
