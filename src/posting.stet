// Writing in a thread. The page sends neither a name nor a time, so there's nothing to forge.
import calls
import server/backend { After, Tx, User }
import server/backend_uploads { SavedFile }
import server/private_rows { Private }
import ../share/act { Act }
import ./access { Thread }
import ./allowance
import ./deadline
import ./message { Message }
import ./notices
import ./requests
import ./state { State }

pub type MessageText = message.MessageText

export mutation post(
  _: User,
  id: Text,
  act: Act,
  text: MessageText,
  file: calls.Upload<10_000_000>? = none,
) -> After<Post, ()> {
  claim succeeds and identical(result.value, Post { id, act, text, file })

  After(Post { id, act, text, file })
}

data Post { id: Text, act: Act, text: MessageText, file: calls.Upload<10_000_000>? }

Post is backend_uploads.Change {
  fn save(self, user: User, edit db: State, edit tx: Tx, file: SavedFile?) {
    claim if not access.is_party(old db, user, @id) {
      fails calls.CallError(refusal) and access.tells_nothing(refusal)
    }

    // The rules would all hold if nothing were saved, so this says exactly what's accepted.
    claim succeeds
      == (access.is_party(old db, user, @id)
        and access.thread(old db, user, @id) returns was
        and is_acceptable(was, @act, file, old tx.now))

    // It's saved at the end of that thread, as it was sent but for any review that it opens, and no
    // case or other message changes.
    claim if succeeds {
      access.thread(old db, user, @id) returns was
        and identical(
          db.messages.row((@id, was.messages.size)),
          some(Private(@id, as_sent(was, self, file, old tx.now))),
        )
        and db.messages.differs_only_at(old db.messages, (@id, was.messages.size))
        and identical(db.cases, old db.cases)
    }

    // A thread is as long as this count, so the message is then part of it.
    claim if succeeds {
      db.messages.count_in(:under(@id)) == (old db.messages).count_in(:under(@id)) + 1
    }

    // A refusal could cost a tenant days. In an open case they can always ask the office, unless
    // they've both sent 500 messages and made a request of it today that it hasn't answered.
    claim if access.is_party(old db, user, @id)
        and access.thread(old db, user, @id) returns was
        and was.case.tenant.id == user.id
        and was.case.closing is none
        and (was.messages.count(it => it.party is :tenant) < 500
          or not allowance.has_unanswered_today(was, old tx.now))
        and @act == :request(:office)
        and file is none {
      succeeds
    }

    // A tenant or a landlord can always hand in what the office asked for, which opens its review.
    claim if access.is_party(old db, user, @id)
        and access.thread(old db, user, @id) returns was
        and was.case.closing is none
        and @act is :answer(number) | :answer_for_review(number)
        and was.messages.get(number) is some(asking)
        and asking.party is :office
        and was.party is not :office
        and asking.act.asks() == was.party
        and (every other in was.messages { other.act.ends() != number })
        and file is none {
      succeeds and as_sent(was, self, file, old tx.now).act == :answer_for_review(number)
    }

    // Only the caseworker records papers, for an open request that the office made of another
    // party. In an open case they always can, however many messages they've sent.
    claim if @act is :papers(number, stamped) and file is none {
      succeeds
        == (access.is_party(old db, user, @id)
          and access.thread(old db, user, @id) returns was
          and was.case.caseworker.id == user.id
          and was.case.closing is none
          and was.messages.get(number) is some(asking)
          and asking.party is :office
          and asking.act.asks() is some(:tenant | :landlord)
          and (every other in was.messages { other.act.ends() != number })
          and asking.day <= stamped <= deadline.today_in(was.case, was.messages, old tx.now))
    }

    // A refusal saves nothing and mails nobody.
    claim if fails { identical(db, old db) and notices.add never called }

    thread = access.thread(db, user, @id)
    thread.check_not_closed()
    today = deadline.today_in(thread.case, thread.messages, tx.now)
    requests.check_act(thread.messages, thread.party, @act, today)
    act = requests.with_review(thread.messages, thread.party, @act)
    allowance.check_room(thread, act, tx.now)
    if file is some(attached) { check_kind(attached) }

    message = Message {
      author: thread.case.person(thread.party),
      party: thread.party,
      sent_at: max(tx.now, thread.messages.last()?.sent_at else tx.now),
      day: today,
      act,
      text: @text,
      file,
    }

    db.messages.insert((@id, thread.messages.size), Private(@id, message))
    notices.add_for_message(edit tx, thread, act)
  }
}

// After a post, the thread has that one message more. Its deadline is never again earlier than it
// was just before, whatever the clock says later. Nothing calls this: `stet prove` proves it.
pub fn posting_takes_back_no_day(
  edit db: State,
  edit tx: Tx,
  user: User,
  id: Text,
  act: Act,
  text: MessageText,
  upload: calls.Upload<10_000_000>?,
  file: SavedFile?,
  later: Moment,
) -> Bool fails nothing {
  claim result

  was = access.thread(db, user, id) catch _ { return true }
  now = tx.now
  today = deadline.today_in(was.case, was.messages, now)
  post = Post { id, act, text, file: upload }
  post.save(user, edit db, edit tx, file) catch _ { return true }
  saved = access.thread(db, user, id) catch _ { return false }
  earned = deadline.timeline_at(was.case, was.messages, now).deadline()
  shown = deadline.timeline_at(saved.case, saved.messages, later).deadline()
  proof adds_one(old db, db, id, was.messages, saved.messages, as_sent(was, post, file, now))
  prove saved.messages[was.messages.size].day == today
  proof deadline.no_message_takes_back_a_day(was.case, was.messages, saved.messages, now, later)
  saved.messages.size == was.messages.size + 1
    and saved.messages[was.messages.size].day == today
    and shown >= earned
}

proof fn adds_one(
  before: State,
  after: State,
  id: Str,
  messages: [Message],
  more: [Message],
  added: Message,
) {
  require before.holds_messages(id, messages) and after.holds_messages(id, more)
  require after.messages.count_in(:under(id)) == before.messages.count_in(:under(id)) + 1
  require after.messages.differs_only_at(before.messages, (id, messages.size))
  require identical(after.messages.row((id, messages.size)), some(Private(id, added)))
  claim more.size == messages.size + 1 and identical(more[messages.size], added)
  claim every number in 0..messages.size { identical(more[number], messages[number]) }
}

spec fn is_acceptable(thread: Thread, act: Act, file: SavedFile?, now: Moment) -> Bool {
  thread.case.closing is none
    and requests.is_allowed(thread.messages, thread.party, act)
    and requests.has_fair_date(
      thread.messages,
      act,
      deadline.today_in(thread.case, thread.messages, now),
    )
    and allowance.has_room(thread, act, now)
    and if file is some(attached) {
      attached.is_picture() or attached.media_type == "application/pdf"
    }
}

spec fn as_sent(thread: Thread, post: Post, file: SavedFile?, now: Moment) -> Message {
  Message {
    author: thread.case.person(thread.party),
    party: thread.party,
    sent_at: max(now, thread.messages.last()?.sent_at else now),
    day: deadline.today_in(thread.case, thread.messages, now),
    act: match post.act {
      :answer(number) if requests.is_answer_to_office(thread.messages, number, thread.party) =>
        :answer_for_review(number)
      else => post.act
    },
    text: post.text,
    file,
  }
}

fn check_kind(file: SavedFile) {
  if not file.is_picture() and file.media_type != "application/pdf" {
    fail calls.invalid("Choose a PDF, or a JPEG or PNG photo.", field: "file")
  }
}
