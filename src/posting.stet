// Writing in a thread. The page sends neither a name nor a time, so there's nothing to forge.
import calls
import server/backend { After, Tx, User }
import server/backend_uploads { SavedFile }
import server/private_rows { Private }
import ../share/act { Act }
import ./access { Thread }
import ./deadline
import ./message { Message }
import ./notices
import ./requests
import ./state { State }

pub type MessageText = message.MessageText

export mutation post(
  _: User,
  id: Text,
  act: Act,
  text: MessageText,
  file: calls.Upload<10_000_000>? = none,
) -> After<Post, ()> {
  After(Post { id, act, text, file })
}

data Post { id: Text, act: Act, text: MessageText, file: calls.Upload<10_000_000>? }

Post is backend_uploads.Change {
  fn save(self, user: User, edit db: State, edit tx: Tx, file: SavedFile?) {
    thread = access.thread(db, user, @id)
    thread.check_not_closed()
    requests.check_act(thread.messages, thread.party, @act)
    if @act.ends() is none { check_room(thread) }
    if file is some(attached) { check_kind(attached) }

    message = Message {
      author: thread.case.person(thread.party),
      party: thread.party,
      sent_at: max(tx.now, thread.messages.last()?.sent_at else tx.now),
      day: deadline.today_in(thread.case, thread.messages, tx.now),
      act: @act,
      text: @text,
      file,
    }

    db.messages.insert((@id, thread.messages.size), Private(@id, message))
    notify(edit tx, thread, @act)
  }
}

fn check_kind(file: SavedFile) {
  if not file.is_picture() and file.media_type != "application/pdf" {
    fail calls.invalid("Choose a PDF, or a JPEG or PNG photo.", field: "file")
  }
}

// Each party has their own allowance, so that nobody can fill a thread and silence the others.
// Ending a request doesn't use it, or a flood of requests would use up the allowance of whoever
// answered them.
const messages_per_party = 500

fn check_room(thread: Thread) {
  sent = thread.messages.count(it => it.party == thread.party and it.act.ends() is none)
  if sent >= messages_per_party {
    fail calls.invalid("You've sent the {messages_per_party} messages that one case has room for.")
  }
}

fn notify(edit tx: Tx, thread: Thread, act: Act) {
  match act {
    :request(asked) => notices.add(edit tx, thread.case.person(asked).id, thread.id, :asked)
    :answer(request) => {
      asker = thread.case.person(thread.messages[request].party)
      notices.add(edit tx, asker.id, thread.id, :answered)
    }
    :remark | :withdrawal(_) => {}
  }
}
