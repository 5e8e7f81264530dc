import server/scenarios { checkpoint, kill, set_peer, start, wait }
import ./helpers { answer, ask, close_case, invited, mail_to, open_case, say }
import ./main { play }
import ./handover

test "each party is told what needs them, and no mail has the thread's words" with scenarios {
  play(() => {
    (cast, (cole, cole_id)) = (open_case(), invited("Cole", :caseworker))
    wait(1m)
    since = checkpoint()
    say(cast.leo, cast.id, "A private remark")
    answer(cast.cam, cast.id, ask(cast.tia, cast.id, :office, "A private need"), "A private reply")
    wait(1m)
    cast.cam.send(Server.handover.pass_case(cast.id, cole_id))
    close_case(cole, cast.id, :approved)
    wait(1m)

    expect mail_to("Cam", since) == ["A voucher case is waiting on you"]
    expect mail_to("Tia", since) == ["Your request has been answered", News.closed.subject]
    expect mail_to("Leo", since) == ["Your voucher case has been closed"]
    expect mail_to("Cole", since) == ["You've been handed a voucher case"]
    for sent in since.outgoing_calls("MAIL") {
      expect sent.body.contains("https://app.example/cases/{cast.id}")
      expect not sent.body.contains("private") and not sent.body.contains("Elm")
    }
  })
}

test "people who already have accounts are told of a new case" with scenarios {
  play(() => {
    since = checkpoint()
    _ = open_case()
    wait(1m)
    for name in ["Tia", "Leo"] { expect mail_to(name, since).last() == News.opened.subject }
  })
}

test "a request is saved while mail is down, and its mail follows a restart" with scenarios {
  play(() => {
    cast = open_case()
    wait(1m)
    set_peer("smtp", :down)
    _ = ask(cast.cam, cast.id, :landlord)
    wait(1m)
    kill()
    set_peer("smtp", :ok)
    since = checkpoint()
    start([])
    wait(15m)
    expect mail_to("Leo", since) == ["A voucher case is waiting on you"]
  })
}
