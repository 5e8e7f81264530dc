import test_tabs { css }
import server/scenarios { wait }
import ./helpers {
  answer, ask, choose_zone, close_case, date, day_of, id_of, invited, open_case, open_for,
  set_clock, signed_in, start_of,
}
import ./main { play }
import ./thread
import ./cases
import ./handover
import ./opening
import ./people

test "a manager sees that a leaver's cases need someone, and moves them" with scenarios, test_tabs {
  play(() => {
    (cast, manager, _) = (open_case(), signed_in("admin"), invited("Cole", :caseworker))
    _ = open_for(cast.cam, "Tom")
    manager.send(Server.people.set_disabled(id_of(manager, "Cam"), true))
    tab = manager.open_tab("/office")
    expect tab.texts(css("li small")) == ["2 open cases", "0 open cases", "0 open cases"]
    expect tab.is_visible("Needs a new caseworker")
    expect not tab.received_text().contains("Elm St")

    tab.click("Move Cam's cases")
    expect tab.texts(css("dialog option")) == ["Choose…", "Cole (cole@example.com)"]
    tab.type("New caseworker", "Cole (cole@example.com)")
    tab.click("Hand it over")
    expect tab.texts(css("li small")) == ["2 open cases", "0 open cases"]
    expect tab.has_text(css("li:first-child"), "Cole")
  })
}

test "a new time zone applies to new cases, and moves no day in the others"
    with scenarios, test_tabs {
  play(() => {
    cast = open_case()
    expect cast.cam.send(Server.office.set_zone(Edit.of(Zone.eastern, Zone.pacific))) fails e
      and e.message == "Only a manager can do that."
    tab = signed_in("admin").open_tab("/office")
    tab.type(css("select"), "Pacific time")
    tab.click("Save")
    tab.close()

    western = open_for(cast.cam, "Tom")
    for id in [cast.id, western] { _ = ask(cast.leo, id, :office) }
    wait(21h)  // It's now 1 in the morning in New York, and 10 at night in Los Angeles.
    expect cast.leo.send(Server.thread.show(cast.id)).timeline.days_added_back() == 1
    expect cast.leo.send(Server.thread.show(western)).timeline.days_added_back() == 0
  })
}

// The first moment is March 3 in Guam and March 2 in New York. The second is March 2 in New York
// and March 1 in Hawaii.
test "after the office changes its zone, a case's own dates all that's shown or saved"
    with scenarios {
  (later_zone, hours) = each((Zone.chamorro, 12), (Zone.hawaii, 1))
  play(() => {
    (cast, (cole, cole_id)) = (open_case(deadline: "2027-03-20"), invited("Cole", :caseworker))
    request = ask(cast.tia, cast.id, :office)
    choose_zone(later_zone)
    today = day_of("2027-03-02")
    set_clock(start_of(today, :eastern) + 1h * hours)

    shown = cast.tia.send(Server.thread.show(cast.id))
    expect shown.zone is :eastern and shown.timeline.today == today
    expect shown.timeline.deadline() == day_of("2027-03-21")
    for party in cast.parties() {
      expect party.send(Server.cases.mine()).map(it => copy it.timeline) == [shown.timeline]
    }

    expect cast.cam.send(Server.opening.carried_over(cast.id))?.deadline == date("2027-03-21")

    answer(cast.cam, cast.id, request)
    cast.cam.send(Server.handover.pass_case(cast.id, cole_id))
    close_case(cole, cast.id, :approved)
    closed = cast.tia.send(Server.thread.show(cast.id))
    expect closed.messages[1].day == today and closed.handovers[0].day == today
    expect closed.timeline.today == today
  })
}
