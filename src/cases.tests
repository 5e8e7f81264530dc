import test_tabs { css }
import server/scenarios { anonymous }
import ./helpers {
  answer, ask, close_case, columns, invited, open_for, play_nine_days, promise, wait_until_march,
}
import ./main { play }

test "someone with no case is told how they get one" with scenarios, test_tabs {
  play(() => {
    expect invited("ann").0.open_tab("/").is_visible("You have no open case")
    caseworker = invited("Cam", :caseworker).0.open_tab("/")
    expect caseworker.is_visible("When a tenant finds a home, open a case for it.")
    expect anonymous().send(Server.cases.mine()) fails e and e.kind is :signed_out
  })
}

test "a landlord's card shows the time left, the bar and who is waited on"
    with scenarios, test_tabs {
  play(() => {
    cast = play_nine_days()
    _ = ask(cast.leo, cast.id, :office)
    tab = cast.leo.open_tab("/")
    expect tab.texts(css(".facts > *")) == ["6 days left", "Deadline Mar 15, 3 days added back"]
    expect tab.texts(css(".badge")) == ["You · 1 day", "Office"]
    expect columns(tab, " .office") == "..xxx...x......"

    close_case(cast.cam, cast.id, :approved)
    tab.reload()
    expect tab.texts(css(".facts > *")) == ["The home was approved", "Closed Mar 9, 2027"]
  })
}

test "a caseload begins with what waits on the office, and then what's running out"
    with scenarios, test_tabs {
  play(() => {
    cast = play_nine_days()
    _ = open_for(cast.cam, "Uma", deadline: "2027-03-17")
    toms = open_for(cast.cam, "Tom", deadline: "2027-04-08")
    _ = ask(cast.leo, toms, :office)
    close_case(cast.cam, open_for(cast.cam, "Val"), :mistake)

    tab = cast.cam.open_tab("/")
    expect tab.texts(css(".stats dd")) == ["3", "1", "1", "3"]
    expect tab.texts(css(".row-link")) == ["Tom", "Tia", "Uma"]
    expect tab.texts(css(".waiting-on")) == ["You", "Landlord · 1 day", "nobody"]
    expect tab.texts(css("tbody td:nth-child(4)")) == ["30 days", "6 days", "8 days"]
    expect tab.texts(css("tbody td:nth-child(5)")) == ["0 days", "3 days", "0 days"]
    tab.click("Closed")
    expect tab.texts(css(".row-link")) == ["Val"]
  })
}

test "a caseload begins with what's overdue, and then what has no promise"
    with scenarios, test_tabs {
  play(() => {
    ((leo, _), (cam, _)) = (invited("Leo"), invited("Cam", :caseworker))
    (ann, bo, cy) = (open_for(cam, "Ann"), open_for(cam, "Bo"), open_for(cam, "Cy"))
    _ = open_for(cam, "Di", deadline: "2027-03-12")
    promise(cam, ann, ask(leo, ann, :office), "2027-03-12")
    wait_until_march(4)
    promise(cam, cy, ask(leo, cy, :office), "2027-03-08")
    wait_until_march(6)
    _ = ask(leo, bo, :office)
    wait_until_march(10)

    tab = cam.open_tab("/")
    expect tab.texts(css(".row-link")) == ["Cy", "Bo", "Di", "Ann"]
    expect tab.texts(css("tr:has(.overdue) :is(.row-link, .overdue)")) == ["Cy", "2 days overdue"]
  })
}

test "only the reader's own open requests order a caseload, and ties go by time left"
    with scenarios, test_tabs {
  set_time_limit(2m)
  play(() => {
    ((leo, _), (cam, _)) = (invited("Leo"), invited("Cam", :caseworker))
    (ann, bo, cy) = (
      open_for(cam, "Ann", deadline: "2027-04-20"),
      open_for(cam, "Bo", deadline: "2027-03-25"),
      open_for(cam, "Cy"),
    )
    (di, ed, flo) = (
      open_for(cam, "Di", deadline: "2027-04-20"),
      open_for(cam, "Ed"),
      open_for(cam, "Flo", deadline: "2027-03-15"),
    )
    gus = open_for(cam, "Gus", deadline: "2027-03-12")

    // Ann's is the most overdue. Bo's and Cy's tie, whatever else has waited in Bo's.
    for date in ["2027-03-09", "2027-03-03"] { promise(cam, ann, ask(leo, ann, :office), date) }
    for id in [bo, cy] { promise(cam, id, ask(leo, id, :office), "2027-03-08") }
    _ = ask(leo, bo, :office)

    // Ed's has waited longer than Di's, but not without a promise.
    promise(cam, ed, ask(leo, ed, :office), "2027-03-10")

    // In Flo's the landlord is overdue, and in Gus's the late request has been answered.
    promise(leo, flo, ask(cam, flo, :landlord), "2027-03-02")
    promise(cam, gus, ask(leo, gus, :office), "2027-03-01")
    wait_until_march(3)
    answer(cam, gus, 0)
    _ = ask(cam, di, :office)
    wait_until_march(10)
    _ = ask(leo, ed, :office)

    tab = cam.open_tab("/")
    expect tab.texts(css(".row-link")) == ["Ann", "Cy", "Bo", "Di", "Ed", "Gus", "Flo"]
    expect tab.texts(css(".overdue")) == ["7 days overdue", "2 days overdue", "2 days overdue"]
  })
}
