// Papers that come in by hand or by post, which the caseworker records.
import tasks
import server/scenarios { checkpoint, kill, start, wait }
import ../share/party { Party }
import ./account { signed_in }
import ./closing { close_case }
import ./deadline { deadline_of }
import ./main { play }
import ./notices { mail_to }
import ./office_time { day_of, wait_until_march }
import ./opening { Cast, open_case }
import ./people { invited }
import ./posting { pdf }
import ./requests { answer, answer_with_next, ask, open_requests, promise, record_papers }
import ./thread { say }
import ./handover
import ../share/act { Act }

// The tenant's, the landlord's and the office's.
fn days_waited(cast: Cast) -> List<Int> {
  timeline = cast.tia.send(Server.thread.show(cast.id)).timeline
  Party.all.map(party => timeline.days_waited_on(party))
}

test "a stamp is from the day of the request to today, and all three can open the scan"
    with scenarios {
  play(() => {
    cast = open_case()
    wait_until_march(2)
    lease = ask(cast.cam, cast.id, :landlord, "Send the lease")
    wait_until_march(4)
    since = checkpoint()
    for stamped in ["2027-03-01", "2027-03-05"] {
      expect record_papers(cast.cam, cast.id, lease, stamped) fails e
        and e.message == "Choose a date from the day of the request to today."
    }

    wait_until_march(4, 13h)
    expect cast.cam.send(Server.thread.show(cast.id)).messages.size == 1
    expect open_requests(cast.cam, cast.id) == [(lease, :landlord)]
    expect since.outgoing_calls("MAIL").is_empty()

    act = Act.papers(lease, day_of("2027-03-04"))
    cast.cam.send(Server.posting.post(cast.id, act, "It came by post", pdf("The lease")))
    kill()
    start([])
    for party in [copy cast.tia, copy cast.leo, copy cast.cam] {
      expect party.get("/files/{cast.id}/1").contains("The lease")
    }

    wait_until_march(6)
    expect deadline_of(cast) == "2027-03-22"
  })
}

test "an earlier stamp backdates nothing, so it changes no day that has ended" with scenarios {
  play(() => {
    cast = open_case(deadline: "2027-03-04")
    stubs = ask(cast.cam, cast.id, :tenant)
    wait_until_march(6)
    review = record_papers(cast.cam, cast.id, stubs, each("2027-03-01", "2027-03-03"))
    expect days_waited(cast) == [5, 0, 0]
    wait_until_march(8)
    expect days_waited(cast) == [5, 0, 2]
    thread = cast.tia.send(Server.thread.show(cast.id))
    expect thread.messages[review].day == day_of("2027-03-06")
    expect thread.timeline.ran_out_on() == Int(day_of("2027-03-04"))
  })
}

test "only the caseworker records papers, and only those that the office asked for" with scenarios {
  play(() => {
    (cast, (cole, cole_id), manager) =
      (open_case(), invited("Cole", :caseworker), signed_in("admin"))
    (id, today) = (cast.id, "2027-03-01")
    others = [ask(cast.tia, id, :landlord), ask(cast.tia, id, :office), ask(cast.cam, id, :office)]
    stubs = ask(cast.cam, id, :tenant, "Send your pay stubs")
    for request in others {
      expect record_papers(cast.cam, id, request, today) fails e
        and e.message == "The office didn't ask the tenant or the landlord for that."
    }

    for request in others[..] + [stubs] {
      for party in [copy cast.tia, copy cast.leo] {
        expect record_papers(party, id, request, today) fails e
          and e.message == "Only the caseworker can record papers."
      }

      expect record_papers(manager, id, request, today) fails e and e.kind is :not_found
    }

    cast.cam.send(Server.handover.pass_case(id, cole_id))
    expect record_papers(cast.cam, id, stubs, today) fails e and e.kind is :not_found
    expect record_papers(cole, id, stubs, today) == 4
    expect open_requests(cole, id) == [(0, :landlord), (1, :office), (2, :office), (4, :office)]
  })
}

test "papers end a request once, and can be those that an answer asked for" with scenarios {
  play(() => {
    (cast, today) = (open_case(), "2027-03-01")
    lease = answer_with_next(cast.cam, cast.id, ask(cast.tia, cast.id, :office), :landlord)
    review = record_papers(cast.cam, cast.id, lease, today)
    expect record_papers(cast.cam, cast.id, lease, today) fails e
      and e.message.contains("already been answered")
    expect answer(cast.leo, cast.id, lease) fails e and e.message.contains("already been answered")
    expect record_papers(cast.cam, cast.id, each(review, -1, 3), today) fails e
      and e.kind is :invalid
    expect open_requests(cast.cam, cast.id) == [(review, :office)]
  })
}

test "when papers are recorded just as she answers, one review opens" with scenarios {
  play(() => {
    cast = open_case()
    stubs = ask(cast.cam, cast.id, :tenant)
    wait_until_march(3)
    var calls = [
      cast.tia.new_call(Server.posting.post(cast.id, :answer(stubs), "Here")),
      cast.cam.new_call(Server.posting.post(cast.id, :papers(stubs, day_of("2027-03-03")), "Here")),
    ]

    if each(false, true) { calls.reverse() }
    statuses = tasks.map(calls, call => call.send().status())
    expect statuses.count(it => it < 300) == 1 and statuses.count(it => 400 <= it < 500) == 1
    expect open_requests(cast.leo, cast.id) == [(1, :office)]
    wait_until_march(5)
    expect deadline_of(cast) == "2027-03-22"
  })
}

test "papers use none of the 500 and are recorded past them, but not in a closed case"
    with scenarios {
  set_time_limit(2m)
  play(() => {
    (cast, today) = (open_case(), "2027-03-01")
    (stubs, lease) = (ask(cast.cam, cast.id, :tenant), ask(cast.cam, cast.id, :landlord))
    early = record_papers(cast.cam, cast.id, ask(cast.cam, cast.id, :tenant), today)
    for _ in 0..497 { say(cast.cam, cast.id, "Any news?") }
    expect say(cast.cam, cast.id, "One more") fails e and e.message.contains("500 messages")

    review = record_papers(cast.cam, cast.id, stubs, today)
    expect open_requests(cast.cam, cast.id)
      == [(lease, :landlord), (early, :office), (review, :office)]
    close_case(cast.cam, cast.id, :approved)
    expect record_papers(cast.cam, cast.id, lease, today) fails e
      and e.message == "This case has been closed."
  })
}

test "whoever handed in the papers is mailed, and again about their review" with scenarios {
  play(() => {
    cast = open_case()
    (party, name, other) = each((Party.tenant, "Tia", "Leo"), (Party.landlord, "Leo", "Tia"))
    request = ask(cast.cam, cast.id, party)
    wait(1m)
    since = checkpoint()
    review = record_papers(cast.cam, cast.id, request, "2027-03-01")
    wait(1m)
    promise(cast.cam, cast.id, review, "2027-03-05")
    wait(1m)
    is_sent_back = each(false, true)
    if is_sent_back {
      _ = answer_with_next(cast.cam, cast.id, review, party)
    } else {
      answer(cast.cam, cast.id, review)
    }

    wait(1m)
    expect mail_to(name, since) == [
      "The office has your papers",
      "Your request has been promised for a date",
      if is_sent_back {
        "A voucher case is waiting on you"
      } else {
        "Your request has been answered"
      },
    ]
    expect mail_to(other, since).is_empty() and mail_to("Cam", since).is_empty()
  })
}
