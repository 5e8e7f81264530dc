import test_tabs { css }
import server/scenarios { wait }
import ./helpers { answer, ask, close_case, id_of, invited, open_case, open_for, rename, signed_in }
import ./main { play }
import ./thread
import ./cases
import ./people

test "a caseworker hands a case over, and the office's wait goes on" with scenarios, test_tabs {
  play(() => {
    (cast, (cole, _)) = (open_case(), invited("Cole", :caseworker))
    request = ask(cast.tia, cast.id, :office)
    wait(24h)
    cam = cast.cam.open_tab("/cases/{cast.id}")
    cam.click("Hand over")
    cam.type("New caseworker", "Cole (cole@example.com)")
    cam.click("Hand it over")
    expect cam.address() == "/"
    cam.close()
    expect cast.cam.send(Server.thread.show(cast.id)) fails e and e.kind is :not_found

    wait(24h)
    answer(cole, cast.id, request)
    tia = cast.tia.open_tab("/cases/{cast.id}")
    expect tia.texts(css(".handover")) == ["On Mar 2, Cam handed this case to Cole."]
    expect tia.texts(css(".figure"))[2] == "2 days"
  })
}

test "a case goes only from its caseworker to another caseworker" with scenarios {
  play(() => {
    (cast, manager) = (open_case(), signed_in("admin"))
    ((cole, cole_id), (_, lou_id)) = (invited("Cole", :caseworker), invited("Lou"))
    expect cast.tia.send(Server.handover.pass_case(cast.id, cole_id)) fails e
      and e.kind is :forbidden
    expect cole.send(Server.handover.pass_case(cast.id, cole_id)) fails e and e.kind is :not_found

    finished = open_for(cast.cam, "Tom")
    close_case(cast.cam, finished, :approved)
    expect cast.cam.send(Server.handover.pass_case(finished, cole_id)) fails e
      and e.message == "This case has been closed."

    manager.send(Server.people.set_disabled(cole_id, true))
    for unfit in [lou_id, cole_id, "nobody"] {
      expect cast.cam.send(Server.handover.pass_case(cast.id, unfit)) fails e
        and e.message == "Choose someone who is a caseworker now."
    }

    leo_id = id_of(manager, "Leo")
    manager.send(Server.people.set_role(leo_id, :caseworker))
    expect cast.cam.send(Server.handover.pass_case(cast.id, leo_id)) fails e
      and e.message == "Leo can't take over a case that they're already part of."
  })
}

test "a manager moves a leaver's open cases, but not to themselves" with scenarios {
  play(() => {
    (cast, manager) = (open_case(), signed_in("admin"))
    ((cole, cole_id), cam_id) = (invited("Cole", :caseworker), id_of(manager, "Cam"))
    close_case(cast.cam, open_for(cast.cam, "Tom"), :approved)
    manager.send(Server.people.set_disabled(cam_id, true))

    expect manager.send(Server.handover.move_caseload(cam_id, id_of(manager, "admin"))) fails e
      and e.message.contains("to yourself")
    expect cole.send(Server.handover.move_caseload(cam_id, cole_id)) fails e
      and e.message == "Only a manager can do that."
    manager.send(Server.handover.move_caseload(cam_id, cole_id))
    expect cole.send(Server.cases.mine()).map(it => copy it.id) == [cast.id]
    expect cole.send(Server.cases.mine(true)).is_empty()
    expect cast.tia.send(Server.thread.show(cast.id)).handovers[0].manager == "Office manager"
  })
}

test "a manager who takes the caseworker's name can't pass a move off as theirs"
    with scenarios, test_tabs {
  play(() => {
    (cast, manager, (_, cole_id)) = (open_case(), signed_in("admin"), invited("Cole", :caseworker))
    rename(manager, "Cam")
    manager.send(Server.handover.move_caseload(id_of(manager, "Cam"), cole_id))
    expect cast.tia.open_tab("/cases/{cast.id}").texts(css(".handover"))
      == ["On Mar 1, a manager, Cam, moved this case from Cam to Cole."]
  })
}

test "a caseworker who has changed their name still hands over their own case"
    with scenarios, test_tabs {
  play(() => {
    (cast, (_, cole_id)) = (open_case(), invited("Cole", :caseworker))
    rename(cast.cam, "Camille")
    cast.cam.send(Server.handover.pass_case(cast.id, cole_id))
    expect cast.tia.open_tab("/cases/{cast.id}").texts(css(".handover"))
      == ["On Mar 1, Cam handed this case to Cole."]
  })
}

test "caseworkers who share a name can be told apart wherever one is chosen"
    with scenarios, test_tabs {
  play(() => {
    cast = open_case()
    for name in ["Cole", "Dee"] { rename(invited(name, :caseworker).0, "Cam") }
    cam = cast.cam.open_tab("/cases/{cast.id}")
    cam.click("Hand over")
    expect cam.texts(css("dialog option"))[2..]
      == ["Cam (cole@example.com)", "Cam (dee@example.com)"]
    expect signed_in("admin").open_tab("/office").has_text(css("li:first-child"), "cam@example.com")
  })
}
