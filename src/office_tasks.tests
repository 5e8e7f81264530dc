// Requests that the office makes of itself.
import test_tabs { css }
import server/scenarios { checkpoint }
import ./helpers { answer, ask, deadline_of, invited, open_case, wait_until_march, withdraw }
import ./main { play }
import ./handover
import ./posting

test "a task adds days back until the office answers it, whoever has the case by then"
    with scenarios, test_tabs {
  set_time_limit(2m)
  play(() => {
    (cast, (cole, cole_id)) = (open_case(), invited("Cole", :caseworker))
    wait_until_march(2)
    (cam, recording) = (cast.cam.open_tab("/cases/{cast.id}"), checkpoint())
    cam.click("Office task")
    cam.type("Your message", "Rent check")
    cam.click("Record task")
    expect cam.texts(css(".request :is(h3, .kind, .text, button)"))
      == ["Waiting on you", "Task for the office", "Rent check", "Answer"]
    cam.close()
    for party in cast.parties() {
      expect withdraw(party, cast.id, 0) fails e
        and e.message.contains("Nobody can withdraw a task")
    }

    wait_until_march(3)
    expect recording.outgoing_calls("MAIL").is_empty()
    question = ask(cast.tia, cast.id, :office, "Any news?")
    wait_until_march(4)
    cast.cam.send(Server.handover.pass_case(cast.id, cole_id))
    wait_until_march(5)
    withdraw(cast.tia, cast.id, question)
    wait_until_march(6)
    answering = checkpoint()
    answer(cole, cast.id, 0)
    wait_until_march(8)
    expect answering.outgoing_calls("MAIL").is_empty()
    expect deadline_of(cast) == "2027-03-24"

    tia = cast.tia.open_tab("/cases/{cast.id}")
    expect tia.count(css(".request")) == 0 and not tia.is_visible("Office task")
    expect tia.texts(css(".figure"))[2] == "4 days"
    expect tia.texts(css(".message .act")) == [
      "Answered a task",
      "Withdrew a request",
      "Asked the office",
      "Recorded a task for the office",
    ]
    tia.click(css(".bar .day:nth-child(3)"))
    expect tia.texts(css(".reason"))
      == ["Task for the office: Rent check", "To the office: Any news?"]
    tia.click("Record of days")
    expect tia.texts(css(".open p"))[0] == "Task for the office: Rent check"
  })
}

test "a task is one of the office's 500 messages, and there's none after those" with scenarios {
  set_time_limit(2m)
  play(() => {
    cast = open_case()
    for round in 0..500 {
      cast.cam.send(Server.posting.post(cast.id, :request(:office), "Rent check"))
      answer(cast.cam, cast.id, round * 2)
    }

    expect ask(cast.cam, cast.id, :office) fails e and e.message.contains("500 messages")
  })
}
