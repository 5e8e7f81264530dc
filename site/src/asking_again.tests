import ../../share/act { Act, may_ask, opens_review }
import ../../share/party { Party }
import ../../share/timeline { Timeline }
import ../../src/thread { Names, ShownMessage }

// There are only two things to say, so that they often match.
type Words = attached | left_at_the_desk

// `pick` chooses one of the open requests.
type Step =
  | asks(sender: Party, to: Party)
  | answers(pick: u8, next: Party?)
  | records_papers(pick: u8)
  | withdraws(pick: u8)
  | remarks(sender: Party)

// `asker` is whose it counts as, which for papers isn't their `sender`.
data OpenRequest { number: Int, sender: Party, asker: Party, to: Party }

// Who sends a step, and as what. It's none if they couldn't.
fn message_for(step: Step, open: [OpenRequest]) -> (Party, Act)? {
  match step {
    :asks(sender, to) => if may_ask(sender, to) { (sender, :request(to)) } else { none }
    :remarks(sender) => (sender, :remark)
    :answers(pick, _) | :records_papers(pick) | :withdraws(pick) => {
      request = try open.get(Int(pick) % max(1, open.size))
      (number, is_reviewed) = (request.number, opens_review(request.sender, request.to))
      match step {
        :withdraws(_) => (request.sender, :withdrawal(number))
        :records_papers(_) if is_reviewed => (:office, :papers(number, 0))
        _ if is_reviewed => (request.to, :answer_for_review(number))
        :answers(_, some(next)) if may_ask(request.to, next) =>
          (request.to, :answer_with_next(number, next))
        else => (request.to, :answer(number))
      }
    }
  }
}

fn empty_thread(reader: Party) -> ShownThread {
  ShownThread {
    id: "1",
    address: "12 Elm St",
    names: Names { tenant: "Tia", landlord: "Leo", caseworker: "Cam" },
    handovers: [],
    my_party: reader,
    zone: :eastern,
    timeline: Timeline { first_day: 0, today: 0, original_deadline: 19, waits: [] },
    outcome: none,
    messages: [],
    first_unread: 0,
  }
}

test "an answer brings a button, and only its own side's request takes one away" (
  reader: Party,
  steps: List<(Step, Words)>,
) {
  var thread = empty_thread(reader), open = List<OpenRequest>()
  for (step, words) in steps {
    (sender, act) = message_for(step, open) else continue
    (before, number) = (repeatable(thread), thread.messages.size)
    ended = copy open.first_where(it => it.number == act.ends())
    open.retain(it => it.number != act.ends())
    if ended is some(request) { thread.messages[request.number].ended_by = number }
    if act.asks() is some(to) {
      asker = if act is :papers(_, _) and ended is some(request) { request.to } else { sender }
      open.push(OpenRequest { number, sender, asker, to })
    }

    thread.messages.push(ShownMessage {
      number,
      author: sender.title,
      party: sender,
      sent_at: Moment.epoch(),
      day: 0,
      act,
      text: words.name,
      file_name: none,
      ended_by: none,
    })

    after = repeatable(thread)
    (added, removed) =
      (after.filter(it => not before.has(it)), before.filter(it => not after.has(it)))
    expect added.size <= 1
      and added.first() == if ended?.asker == reader { act.answers() } else { none }

    matching = before.filter(button => {
      request = thread.messages[button]
      sender == reader
        and act is :request(to)
        and request.act.asks() == to
        and request.text == words.name
    })

    expect removed.size <= 1 and removed.first() == matching.max()
  }
}
