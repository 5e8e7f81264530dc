import time
import server/scenarios { kill, start, wait }
import ../share/act { Act }
import ./case { Person }
import ./main { play }
import ./opening { Cast, open_case }
import ./requests { answer, ask, withdraw }
import ./state { sample_case }
import ./thread

type Step = midnight | asks(Party) | ends(u8)

fn message_on(day: Day, act: Act) -> Message {
  author = Person { id: "someone", name: "Someone" }
  Message { author, party: :tenant, sent_at: Moment.epoch(), day, act, text: "Hello" }
}

// The model keeps a list of what's open, and looks at it each midnight, as a clerk would.
test "the deadline matches a clerk's nightly tally" (steps: List<Step>) {
  var messages = List<Message>(), open = List<(Int, Party)>(), today: Day = 5, added = 0
  for step in steps {
    match step {
      :midnight => {
        if open.any(it => it.1 is :office) { added += 1 }
        today += 1
      }
      :asks(party) => {
        open.push((messages.size, party))
        messages.push(message_on(today, :request(party)))
      }
      :ends(choice) if not open.is_empty() => {
        (number, _) = open.remove(Int(choice) % open.size)
        messages.push(
          message_on(today, if choice < 128 { :answer(number) } else { :withdrawal(number) })
        )
      }
      :ends(_) => {}
    }

    expect timeline_of(sample_case(), messages, today).deadline() == 65 + added
  }
}

fn deadline_of(cast: Cast) -> Text {
  timeline = cast.tia.send(Server.thread.show(cast.id)).timeline
  "{time.Date.from_day_number(Day(timeline.deadline()))}"
}

// A scene starts at 4 in the morning at the office.
test "a day is added back at the office's midnight, and not before" with scenarios {
  play(() => {
    cast = open_case(deadline: "2027-03-20")
    request = ask(cast.leo, cast.id, :office)
    wait(19h + 55m)
    expect deadline_of(cast) == "2027-03-20"
    wait(10m)
    expect deadline_of(cast) == "2027-03-21"

    // An answer just after midnight can't take that day back.
    answer(cast.cam, cast.id, request)
    wait(48h)
    expect deadline_of(cast) == "2027-03-21"
  })
}

test "days are added back while the server is down, and stay if the request is withdrawn"
    with scenarios {
  play(() => {
    cast = open_case(deadline: "2027-03-02")
    request = ask(cast.tia, cast.id, :office)
    kill()
    wait(72h)
    start([])
    withdraw(cast.tia, cast.id, request)
    wait(48h)
    expect deadline_of(cast) == "2027-03-05"
  })
}
