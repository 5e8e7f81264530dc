// Writing in a thread. The page sends neither a name nor a time, so there's nothing to forge.
import calls
import server/backend { After, Tx, User }
import server/backend_uploads { SavedFile }
import server/private_rows { Private }
import ../share/act { Act }
import ../share/calendar { Day }
import ./access { Thread }
import ./allowance
import ./deadline
import ./message { Message }
import ./notices
import ./requests
import ./state { State }

part proofs/posting

pub type MessageText = message.MessageText

export mutation post(
  _: User,
  id: Text,
  act: Act,
  text: MessageText,
  file: calls.Upload<10_000_000>? = none,
) -> After<Post, ()> {
  claim succeeds and identical(result.value, Post { id, act, text, file })

  After(Post { id, act, text, file })
}

data Post { id: Text, act: Act, text: MessageText, file: calls.Upload<10_000_000>? }

Post is backend_uploads.Change {
  fn save(self, user: User, edit db: State, edit tx: Tx, file: SavedFile?) {
    claim if not access.is_party(old db, user, @id) {
      fails calls.CallError(refusal) and access.tells_nothing(refusal)
    }

    // The rules would all hold if nothing were saved, so this says exactly what's accepted.
    claim succeeds
      == (access.is_party(old db, user, @id)
        and access.thread(old db, user, @id) returns was
        and is_acceptable(was, @act, file, old tx.now))

    // It's saved at the end of that thread, as it was sent but for any review that it opens, and no
    // case or other message changes.
    claim if succeeds {
      access.thread(old db, user, @id) returns was
        and identical(
          db.messages.row((@id, was.messages.size)),
          some(Private(@id, as_sent(was, self, file, old tx.now))),
        )
        and db.messages.differs_only_at(old db.messages, (@id, was.messages.size))
        and identical(db.cases, old db.cases)
    }

    // A thread is as long as this count, so the message is then part of it.
    claim if succeeds {
      db.messages.count_in(:under(@id)) == (old db.messages).count_in(:under(@id)) + 1
    }

    // A refusal could cost a tenant days, so they can always ask the office.
    claim if access.is_party(old db, user, @id)
        and access.thread(old db, user, @id) returns was
        and is_tenant_asking_office(was, user, @act, old tx.now)
        and file is none {
      succeeds
    }

    // A tenant or a landlord can always hand in what the office asked for, which opens its review.
    claim if access.is_party(old db, user, @id)
        and access.thread(old db, user, @id) returns was
        and @act is :answer(number) | :answer_for_review(number)
        and is_owed_to_office(was, number)
        and file is none {
      succeeds and as_sent(was, self, file, old tx.now).act == :answer_for_review(number)
    }

    // Only the caseworker records papers, and they can however many messages they've sent.
    claim if @act is :papers(number, stamped) and file is none {
      succeeds
        == (access.is_party(old db, user, @id)
          and access.thread(old db, user, @id) returns was
          and may_record_papers(was, user, number, stamped, old tx.now))
    }

    // A refusal saves nothing and mails nobody.
    claim if fails { identical(db, old db) and notices.add never called }

    thread = access.thread(db, user, @id)
    thread.check_not_closed()
    today = deadline.today_in(thread.case, thread.messages, tx.now)
    requests.check_act(thread.messages, thread.party, @act, today)
    act = requests.with_review(thread.messages, thread.party, @act)
    allowance.check_room(thread, act, tx.now)
    if file is some(attached) { check_kind(attached) }

    message = Message {
      author: thread.case.person(thread.party),
      party: thread.party,
      sent_at: max(tx.now, thread.messages.last()?.sent_at else tx.now),
      day: today,
      act,
      text: @text,
      file,
    }

    db.messages.insert((@id, thread.messages.size), Private(@id, message))
    notices.add_for_message(edit tx, thread, act)
  }
}

fn check_kind(file: SavedFile) {
  if not file.is_picture() and file.media_type != "application/pdf" {
    fail calls.invalid("Choose a PDF, or a JPEG or PNG photo.", field: "file")
  }
}
