import server/scenarios { wait }
import ../share/party { Party }
import ./helpers {
  answer, answer_with_next, ask, deadline_of, open_case, say, wait_until_march, withdraw,
}
import ./main { play }
import ./posting
import ./thread

test "a tenant who has sent 500 messages still gets back the days that she waits" with scenarios {
  set_time_limit(2m)
  play(() => {
    cast = open_case()
    for _ in 0..500 { say(cast.tia, cast.id, "Any news?") }
    _ = ask(cast.tia, cast.id, :office)
    wait(72h)
    expect cast.tia.send(Server.thread.show(cast.id)).timeline.days_added_back() == 3

    // She can ask again each day, and when she's answered, but can't go on filling the thread.
    answer(cast.cam, cast.id, ask(cast.tia, cast.id, :office), "We're looking into it")
    withdraw(cast.tia, cast.id, ask(cast.tia, cast.id, :office))
    for party in [Party.office, :landlord] {
      expect ask(cast.tia, cast.id, party) fails e and e.message.contains("once a day")
    }
  })
}

test "naming someone is one of the 500, and after them she can name the office as she can ask it"
    with scenarios {
  set_time_limit(2m)
  play(() => {
    cast = open_case()
    asked = List.filled_by(4, _ => ask(cast.leo, cast.id, :tenant))
    for _ in 0..499 { say(cast.tia, cast.id, "Any news?") }
    _ = answer_with_next(cast.tia, cast.id, asked[0], :landlord)
    expect answer_with_next(cast.tia, cast.id, asked[1], :landlord) fails e
      and e.message.contains("500 messages")

    today = answer_with_next(cast.tia, cast.id, asked[1], :office)
    expect answer_with_next(cast.tia, cast.id, asked[2], :office) fails e
      and e.message.contains("once a day")
    expect ask(cast.tia, cast.id, :office) fails e and e.message.contains("once a day")

    _ = answer_with_next(cast.cam, cast.id, today, :landlord)
    _ = answer_with_next(cast.tia, cast.id, asked[2], :office)
    answer(cast.tia, cast.id, asked[3])
  })
}

test "past their 500, a landlord can still ask the office each day, and a caseworker can't"
    with scenarios {
  set_time_limit(2m)
  play(() => {
    cast = open_case()
    for _ in 0..500 {
      say(cast.cam, cast.id, "Any news?")
      say(cast.leo, cast.id, "Not yet")
    }

    no_room = "You've sent the 500 messages that one case has room for."
    once_a_day = "{no_room} You can still ask the office once a day, and again when it answers."
    expect say(cast.cam, cast.id, "One more") fails e and e.message == no_room
    expect ask(cast.cam, cast.id, :office) fails e and e.message == no_room
    expect say(cast.leo, cast.id, "One more") fails e and e.message == once_a_day

    _ = ask(cast.leo, cast.id, :office)
    expect ask(cast.leo, cast.id, :office) fails e and e.message == once_a_day
    wait_until_march(2)
    _ = ask(cast.leo, cast.id, :office)
    wait_until_march(4)
    expect deadline_of(cast) == "2027-03-23"
  })
}

test "a party who floods the thread doesn't silence the others" with scenarios {
  set_time_limit(2m)
  play(() => {
    cast = open_case()
    for round in 0..500 {
      cast.leo.send(Server.posting.post(cast.id, :request(:tenant), "Again"))
      answer(cast.tia, cast.id, round * 2)
    }

    expect say(cast.leo, cast.id, "Again") fails e and e.message.contains("500 messages")
    answer(cast.leo, cast.id, ask(cast.tia, cast.id, :landlord))
  })
}
