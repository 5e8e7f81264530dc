import test_tabs { css, open_blank_tab }
import server/scenarios { kill, move_clock, start, wait }
import ../share/act { Act }
import ./case { Person }
import ./helpers {
  Cast, answer, ask, close_case, columns, day_of, deadline_of, open_case, play_nine_days,
  sample_case, say, set_clock, sign_in_by_form, signed_in, start_of, withdraw,
}
import ./main { play }
import ./thread

type Step = midnight | asks(Party) | ends(u8)

fn message_on(day: Day, act: Act) -> Message {
  author = Person { id: "someone", name: "Someone" }
  Message { author, party: :tenant, sent_at: Moment.epoch(), day, act, text: "Hello" }
}

// The model keeps a list of what's open, and looks at it each midnight, as a clerk would.
test "the deadline matches a clerk's nightly tally" (steps: List<Step>) {
  var messages = List<Message>(), open = List<(Int, Party)>(), today: Day = 5, added = 0
  for step in steps {
    match step {
      :midnight => {
        if open.any(it => it.1 is :office) { added += 1 }
        today += 1
      }
      :asks(party) => {
        open.push((messages.size, party))
        messages.push(message_on(today, :request(party)))
      }
      :ends(choice) if not open.is_empty() => {
        (number, _) = open.remove(Int(choice) % open.size)
        messages.push(
          message_on(today, if choice < 128 { :answer(number) } else { :withdrawal(number) })
        )
      }
      :ends(_) => {}
    }

    expect timeline_of(sample_case(), messages, today).deadline() == 65 + added
  }
}

// A scene starts at 4 in the morning at the office.
test "a day is added back at the office's midnight, and not before" with scenarios {
  play(() => {
    cast = open_case(deadline: "2027-03-20")
    request = ask(cast.leo, cast.id, :office)
    wait(19h + 55m)
    expect deadline_of(cast) == "2027-03-20"
    wait(10m)
    expect deadline_of(cast) == "2027-03-21"

    // An answer just after midnight can't take that day back.
    answer(cast.cam, cast.id, request)
    wait(48h)
    expect deadline_of(cast) == "2027-03-21"
  })
}

test "days are added back while the server is down, and stay if the request is withdrawn"
    with scenarios {
  play(() => {
    cast = open_case(deadline: "2027-03-02")
    request = ask(cast.tia, cast.id, :office)
    kill()
    wait(72h)
    start([])
    withdraw(cast.tia, cast.id, request)
    wait(48h)
    expect deadline_of(cast) == "2027-03-05"
  })
}

// ## When the server's clock is set back

test "an answer can't take back a day that had ended when the last message was written"
    with scenarios {
  play(() => {
    var cast = open_case(deadline: "2027-03-20")
    request = ask(cast.tia, cast.id, :office)
    wait(48h)
    say(cast.tia, cast.id, "Any news?")
    expect deadline_of(cast) == "2027-03-22"

    move_clock(each(-2h, -30h, -24h * 400))

    // A session that seems to have begun a year from now is ended.
    cast = Cast { ..cast, tia: signed_in("Tia"), cam: signed_in("Cam") }
    answer(cast.cam, cast.id, request)
    thread = cast.tia.send(Server.thread.show(cast.id))
    expect thread.messages[2].day == day_of("2027-03-03")
    expect thread.messages[2].sent_at == thread.messages[1].sent_at
    expect deadline_of(cast) == "2027-03-22"

    set_clock(start_of(day_of("2027-03-05"), :eastern))
    expect deadline_of(Cast { ..cast, tia: signed_in("Tia") }) == "2027-03-22"
  })
}

test "nor can the clock itself, or closing the case" with scenarios {
  play(() => {
    cast = open_case(deadline: "2027-03-20")
    _ = ask(cast.tia, cast.id, :office)
    wait(48h)
    say(cast.tia, cast.id, "Any news?")
    move_clock(-48h)
    expect deadline_of(cast) == "2027-03-22"
    close_case(cast.cam, cast.id, :fell_through)
    expect deadline_of(cast) == "2027-03-22"
  })
}

test "a request is still accepted, and isn't dated before its case" with scenarios {
  play(() => {
    cast = open_case(deadline: "2027-03-20")
    move_clock(-72h)
    _ = ask(cast.tia, cast.id, :office)
    expect cast.tia.send(Server.thread.show(cast.id)).messages[0].day == day_of("2027-03-01")
    move_clock(96h)
    expect deadline_of(cast) == "2027-03-21"
  })
}

test "a message from a clock that ran fast doesn't let a voucher be called expired" with scenarios {
  play(() => {
    cast = open_case(deadline: "2027-03-05")
    move_clock(24h * 10)
    say(cast.leo, cast.id, "Hello")
    move_clock(-24h * 10)
    expect close_case(cast.cam, cast.id, :expired) fails e and e.message.contains("hasn't run out")
  })
}

// ## On the page

test "the figures and the bar say whose days these were" with scenarios, test_tabs {
  play(() => {
    cast = play_nine_days()

    // It's still March 8 where this reader is, which changes nothing.
    tab = open_blank_tab()
    tab.set_time_zone("Pacific/Honolulu")
    tab.visit("/cases/{cast.id}")
    sign_in_by_form(tab, "tia", "a-password")
    expect tab.texts(css(".figure")) == ["Monday, Mar 15", "6 days", "3 days"]
    expect tab.is_visible("It was Mar 12")
    expect tab.texts(css(".lane-totals span")) == ["1 day", "4 days", "3 days"]
    expect tab.texts(css(".axis span")) == ["Mar 1", "Mar 15"]
    expect columns(tab, " .tenant") == "x.............."
    expect columns(tab, " .landlord") == ".xxx...xx......"
    expect columns(tab, " .office") == "..xxx.........."
    expect columns(tab, ".ended") == "xxxxxxxx......."
    expect columns(tab, ".today") == "........x......"
    expect columns(tab, ".added") == "............xxx"
    expect tab.texts(css(".request .age")) == ["1 day"]
  })
}

test "the thread dates each message and each answer, and puts the reader's turn first"
    with scenarios, test_tabs {
  play(() => {
    cast = play_nine_days()
    tab = cast.cam.open_tab("/cases/{cast.id}")
    expect not tab.is_visible("Paused until the office answers")
    _ = ask(cast.tia, cast.id, :office)
    test_tabs.wait(3s)
    expect tab.is_visible("Paused until the office answers")
    expect tab.texts(css(".request h3")) == ["Waiting on you", "Waiting on the landlord"]
    expect tab.texts(css(".outcome")) == [
      "Still open",
      "Still open",
      "Answered Mar 7",
      "Answered Mar 6",
      "Answered Mar 5",
      "Answered Mar 5",
      "Answered Mar 2",
      "Answered Mar 2",
    ]
    expect tab.texts(css(".day-heading"))[..3] == ["Today", "Monday, Mar 8", "Sunday, Mar 7"]
    expect tab.texts(css(".day-heading + .message .author"))
      == ["Tia", "Cam", "Cam", "Cam", "Cam", "Leo", "Tia", "Tia", "Cam"]
  })
}

test "picking a day tells what it waited on" with scenarios, test_tabs {
  play(() => {
    cast = play_nine_days()
    tab = cast.leo.open_tab("/cases/{cast.id}")
    expect tab.texts(css(".story")) == ["Today is waiting on the landlord."]
    expect tab.is_disabled("Day after")
    tab.click(css(".bar .day:nth-child(4)"))
    expect tab.texts(css(".story"))
      == ["Thursday, Mar 4 ended waiting on the landlord and the office, so it was added back."]
    expect tab.texts(css(".reason")) == [
      "To the landlord: Send the lease",
      "To the office: Book the inspection",
      "To the office: Approve the rent",
    ]
    for _ in 0..3 { tab.click("Day after") }
    expect tab.texts(css(".story")) == ["Sunday, Mar 7 ended waiting on nobody."]
  })
}

test "an open page follows midnight, to the last day and past it" with scenarios, test_tabs {
  play(() => {
    cast = open_case(deadline: "2027-03-01")
    request = ask(cast.tia, cast.id, :office)
    wait(19h + 58m)
    tab = cast.tia.open_tab("/cases/{cast.id}")
    expect tab.texts(css(".figure")) == ["Monday, Mar 1", "Last day", "0 days"]
    test_tabs.wait(3m)
    expect tab.texts(css(".figure")) == ["Tuesday, Mar 2", "Last day", "1 day"]
    tab.close()

    answer(cast.cam, cast.id, request)
    wait(48h)
    later = cast.tia.open_tab("/cases/{cast.id}")
    expect later.texts(css(".figure")) == ["Tuesday, Mar 2", "Ran out 2 days ago", "1 day"]
    expect columns(later, ".late") == "..xx"
  })
}

test "the record accounts for each day that has ended" with scenarios, test_tabs {
  play(() => {
    cast = play_nine_days()
    tab = cast.tia.open_tab("/cases/{cast.id}")
    tab.click("Record of days")
    expect tab.texts(css("tbody td:nth-child(1)"))
      == ["Mar 1", "Mar 2", "Mar 3", "Mar 4", "Mar 5", "Mar 6 to Mar 7", "Mar 8"]
    expect tab.texts(css(".open p.office")) == [
      "To the office: Book the inspection",
      "To the office: Book the inspection",
      "To the office: Approve the rent",
      "To the office: Approve the rent",
    ]
    expect tab.texts(css("tbody td:nth-child(3)"))
      == ["None", "None", "1 day", "1 day", "1 day", "None", "None"]
    expect tab.texts(css("tbody td:nth-child(4)"))
      == ["Mar 12", "Mar 12", "Mar 13", "Mar 14", "Mar 15", "Mar 15", "Mar 15"]
  })
}

test "the record joins days that ended alike, and is empty on the first" with scenarios, test_tabs {
  play(() => {
    cast = open_case(deadline: "2027-03-20")
    _ = ask(cast.tia, cast.id, :office, "Book it")
    first = cast.tia.open_tab("/cases/{cast.id}/record")
    expect first.is_visible("No day has ended yet.")
    first.close()
    wait(72h)
    expect cast.tia.open_tab("/cases/{cast.id}/record").texts(css("tbody td"))
      == ["Mar 1 to Mar 3", "To the office: Book it", "3 days", "Mar 23"]
  })
}
