import test_tabs { css }
import server/scenarios { anonymous }
import ./account { joined }
import ./closing { close_case }
import ./deadline { columns, play_nine_days }
import ./main { play }
import ./opening { NewCase, new_case }
import ./people { invited }
import ./requests { ask }

test "someone with no case is told how they get one" with scenarios, test_tabs {
  play(() => {
    expect joined("ann").open_tab("/").is_visible("You have no open case")
    caseworker = invited("Cam", :caseworker).0.open_tab("/")
    expect caseworker.is_visible("When a tenant finds a home, open a case for it.")
    expect anonymous().send(Server.cases.mine()) fails e and e.kind is :signed_out
  })
}

test "a landlord's card shows the time left, the bar and who is waited on"
    with scenarios, test_tabs {
  play(() => {
    cast = play_nine_days()
    _ = ask(cast.leo, cast.id, :office)
    tab = cast.leo.open_tab("/")
    expect tab.texts(css(".facts > *")) == ["6 days left", "Deadline Mar 15, 3 days added back"]
    expect tab.texts(css(".badge")) == ["You · 1 day", "Office"]
    expect columns(tab, " .office") == "..xxx...x......"

    close_case(cast.cam, cast.id, :approved)
    tab.reload()
    expect tab.texts(css(".facts > *")) == ["The home was approved", "Closed Mar 9, 2027"]
  })
}

test "a caseload begins with what waits on the office, and then what's running out"
    with scenarios, test_tabs {
  play(() => {
    cast = play_nine_days()
    _ = cast.cam.send(Server.opening.open(new_case("Uma", "Leo", "2027-03-17")))
    toms = cast.cam.send(Server.opening.open(new_case("Tom", "Leo", "2027-04-08")))
    _ = ask(cast.leo, toms, :office)
    close_case(cast.cam, cast.cam.send(Server.opening.open(new_case("Val", "Leo"))), :mistake)

    tab = cast.cam.open_tab("/")
    expect tab.texts(css(".stats dd")) == ["3", "1", "1", "3"]
    expect tab.texts(css(".row-link")) == ["Tom", "Tia", "Uma"]
    expect tab.texts(css(".waiting-on")) == ["You", "Landlord · 1 day", "nobody"]
    expect tab.texts(css("tbody td:nth-child(4)")) == ["30 days", "6 days", "8 days"]
    expect tab.texts(css("tbody td:nth-child(5)")) == ["0 days", "3 days", "0 days"]
    tab.click("Closed")
    expect tab.texts(css(".row-link")) == ["Val"]
  })
}
