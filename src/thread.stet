// Reading a case's thread, and writing in it.
import calls
import server/backend { Now, Tx, User }
import server/private_rows { Private }
import ../share/act { Act }
import ../share/calendar { Day, Zone }
import ../share/outcome { Outcome }
import ../share/party { Party }
import ../share/timeline { Timeline }
import ./access { Thread }
import ./deadline
import ./message { Message }
import ./notices
import ./office_time { day_at }
import ./requests
import ./state { State }

pub type MessageText = message.MessageText

pub data Names { tenant: Text, landlord: Text, caseworker: Text }

pub data ShownHandover { from: Text, to: Text, by: Text, day: Day }

pub data ShownMessage {
  key number: Int,
  author: Text,
  party: Party,
  sent_at: Moment,
  day: Day,
  act: Act,
  text: Text,
  // For a request, the number of the message that answered or withdrew it.
  ended_by: Int?,
}

pub data ShownThread {
  id: Text,
  address: Text,
  names: Names,
  handovers: List<ShownHandover>,
  my_party: Party,
  zone: Zone,
  timeline: Timeline,
  outcome: Outcome?,
  messages: List<ShownMessage>,
}

export query show(user: User, now: Now, db: State, id: Text) -> ShownThread {
  thread = access.thread(db, user, id)
  case = thread.case
  ShownThread {
    id,
    address: case.address,
    names: Names {
      tenant: case.tenant.name,
      landlord: case.landlord.name,
      caseworker: case.caseworker.name,
    },
    handovers: case.handovers.map(it => ShownHandover {
      from: it.from.name,
      to: it.to.name,
      by: it.by.name,
      day: it.day,
    }),
    my_party: thread.party,
    zone: case.zone,
    timeline: deadline.timeline_of(case, thread.messages, day_at(now, case.zone)),
    outcome: case.closing?.outcome,
    messages: List.filled_by(thread.messages.size, number => shown(thread, number)),
  }
}

fn shown(thread: Thread, number: Int) -> ShownMessage {
  message = thread.messages[number]
  is_request = message.act is :request(_)
  ended_by = if is_request { requests.ending_of(thread.messages, number) } else { none }
  ShownMessage {
    number,
    author: message.author.name,
    party: message.party,
    sent_at: message.sent_at,
    day: message.day,
    act: message.act,
    text: message.text,
    ended_by,
  }
}

// The page sends neither a name nor a time, so there's nothing for a caller to forge.
export mutation post(
  user: User,
  edit db: State,
  edit tx: Tx,
  id: Text,
  act: Act,
  text: MessageText,
) {
  thread = access.thread(db, user, id)
  thread.check_not_closed()
  requests.check_act(thread.messages, thread.party, act)
  if act.ends() is none { check_room(thread) }
  message = Message {
    author: thread.case.person(thread.party),
    party: thread.party,
    sent_at: tx.now,
    day: day_at(tx.now, thread.case.zone),
    act,
    text,
  }

  db.messages.insert((id, thread.messages.size), Private(id, message))
  notify(edit tx, thread, act)
}

fn notify(edit tx: Tx, thread: Thread, act: Act) {
  match act {
    :request(asked) => notices.add(edit tx, thread.case.person(asked).id, thread.id, :asked)
    :answer(request) => {
      asker = thread.case.person(thread.messages[request].party)
      notices.add(edit tx, asker.id, thread.id, :answered)
    }
    :remark | :withdrawal(_) => {}
  }
}

// Each party has their own allowance, so that nobody can fill a thread and silence the others. A
// request can always be ended, however many messages have been sent.
const messages_per_party = 500

fn check_room(thread: Thread) {
  if thread.messages.count(it => it.party == thread.party) >= messages_per_party {
    fail calls.invalid("You've sent the {messages_per_party} messages that one case has room for.")
  }
}
