// How far each party has read. Nobody else is shown that.
import calls
import server/backend { User }
import ./access { Thread }
import ./state { State }

pub fn first_unread(db: State, thread: Thread) -> Int { db.read_up_to.get(key_for(thread)) else 0 }

pub fn count_in(db: State, thread: Thread) -> Int {
  thread.messages[first_unread(db, thread)..].count(message => message.party != thread.party)
}

// `shown` is how many messages the page has drawn, so one that has arrived since stays unread.
export mutation mark_read(user: User, edit db: State, id: Text, shown: Int) {
  claim if not access.is_party(old db, user, id) {
    fails calls.CallError(refusal) and access.tells_nothing(refusal)
  }

  thread = access.thread(db, user, id)
  if first_unread(db, thread) < shown <= thread.messages.size {
    db.read_up_to.put((user.id, id), shown)
  }
}

fn key_for(thread: Thread) -> (Text, Text) {
  (copy thread.case.person(thread.party).id, copy thread.id)
}
