// Reading a case's thread.
import calls
import server/backend { Now, Request, User }
import server/backend_uploads { SavedFile }
import server/http
import ../share/act { Act }
import ../share/calendar { Day, Zone }
import ../share/outcome { Outcome }
import ../share/party { Party }
import ../share/timeline { Timeline }
import ./access { Thread }
import ./deadline
import ./message { safe_name }
import ./requests
import ./state { database, State }
import ./unread

pub data Names { tenant: Text, landlord: Text, caseworker: Text }

// `manager` is who moved the case, unless its caseworker handed it over.
pub data ShownHandover { from: Text, to: Text, manager: Text?, day: Day }

pub data ShownMessage {
  key number: Int,
  author: Text,
  party: Party,
  sent_at: Moment,
  day: Day,
  act: Act,
  text: Text,
  file_name: Text?,
  // For a request, the number of the message that answered or withdrew it.
  ended_by: Int?,
}

pub data ShownThread {
  id: Text,
  address: Text,
  names: Names,
  handovers: List<ShownHandover>,
  my_party: Party,
  zone: Zone,
  timeline: Timeline,
  outcome: Outcome?,
  messages: List<ShownMessage>,
  first_unread: Int,
}

export query show(user: User, now: Now, db: State, id: Text) -> ShownThread {
  claim succeeds == access.is_party(db, user, id)

  // They're shown every message and every change of caseworker, as it was saved.
  claim if succeeds {
    access.thread(db, user, id) returns saved
      and shows_all_of(saved, result)
      and identical(result.timeline, deadline.timeline_at(saved.case, saved.messages, now))
  }

  thread = access.thread(db, user, id)
  shown_thread(thread, now, unread.first_unread(db, thread))
}

spec fn shows_all_of(saved: Thread, page: ShownThread) -> Bool {
  page.my_party == saved.party
    and page.messages.size == saved.messages.size
    and page.handovers.size == saved.case.handovers.size
    and (every number, message in saved.messages {
      it = page.messages[number]
      it.number == number
        and it.author == message.author.name
        and it.party == message.party
        and it.sent_at == message.sent_at
        and it.day == message.day
        and it.act == message.act
        and it.text == message.text
    })
    and every number, handover in saved.case.handovers {
      page.handovers[number] == ShownHandover {
        from: handover.from.name,
        to: handover.to.name,
        manager: if handover.by.id == handover.from.id { none } else { handover.by.name },
        day: handover.day,
      }
    }
}

// This isn't given the store, so it can show nothing but the thread that was opened.
fn shown_thread(thread: Thread, now: Now, first_unread: Int) -> ShownThread {
  case = thread.case
  ShownThread {
    id: thread.id,
    address: case.address,
    names: Names {
      tenant: case.tenant.name,
      landlord: case.landlord.name,
      caseworker: case.caseworker.name,
    },
    handovers: case.handovers.map(it => ShownHandover {
      from: it.from.name,
      to: it.to.name,
      manager: if it.by.id == it.from.id { none } else { it.by.name },
      day: it.day,
    }),
    my_party: thread.party,
    zone: case.zone,
    timeline: deadline.timeline_at(case, thread.messages, now),
    outcome: case.closing?.outcome,
    messages: List.filled_by(thread.messages.size, number => shown(thread, number)),
    first_unread,
  }
}

fn shown(thread: Thread, number: Int) -> ShownMessage {
  message = thread.messages[number]
  is_request = message.act.asks() is not none
  ended_by = if is_request { requests.ending_of(thread.messages, number) } else { none }
  ShownMessage {
    number,
    author: message.author.name,
    party: message.party,
    sent_at: message.sent_at,
    day: message.day,
    act: message.act,
    text: message.text,
    file_name: message.file.map(file => safe_name(file)),
    ended_by,
  }
}

// Sends the file of a message. A query can't return a file, so this is a route of its own.
pub fn send_file(
  caller: http.SignedIn<Text>,
  edit out: http.Stream,
  request: Request,
  id: Str,
  number: Str,
) {
  // The file is looked up for whoever sent the request.
  claim before backend_uploads.send<State>(_, sent_for) { identical(sent_for, caller) }

  folder = database.upload_folder()
  backend_uploads.send(request, caller, database.state(), folder, edit out, (db, user) => {
    claim if succeeds {
      file_of(db, user, id, number) returns found and identical(result, found)
    }

    file_of(db, user, id, number)
  })
}

pub fn file_of(db: State, user: User, id: Str, number: Str) -> SavedFile {
  // The three parties get each message's own file, and nobody else gets any.
  claim if succeeds { access.is_party(db, user, id) }
  claim if access.thread(db, user, id) returns saved
      and number.to_int() is some(position)
      and saved.messages.get(position)?.file is some(attached) {
    succeeds and identical(result, SavedFile { ..attached, name: safe_name(attached) })
  }

  thread = access.thread(db, user, id)
  position = number.to_int() else fail calls.not_found()
  file = thread.messages.get(position)?.file else fail calls.not_found()
  SavedFile { ..file, name: safe_name(file) }
}
