// The terms that the claims of `Post.save` use, and what follows from those claims. None of this
// runs, and it repeats the code on purpose, so that one slip can't change both.
part of posting

spec fn is_acceptable(thread: Thread, act: Act, file: SavedFile?, now: Moment) -> Bool {
  thread.case.closing is none
    and requests.is_allowed(thread.messages, thread.party, act)
    and requests.has_fair_date(
      thread.messages,
      act,
      deadline.today_in(thread.case, thread.messages, now),
    )
    and allowance.has_room(thread, act, now)
    and if file is some(attached) {
      attached.is_picture() or attached.media_type == "application/pdf"
    }
}

spec fn as_sent(thread: Thread, post: Post, file: SavedFile?, now: Moment) -> Message {
  Message {
    author: thread.case.person(thread.party),
    party: thread.party,
    sent_at: max(now, thread.messages.last()?.sent_at else now),
    day: deadline.today_in(thread.case, thread.messages, now),
    act: match post.act {
      :answer(number) if requests.is_answer_to_office(thread.messages, number, thread.party) =>
        :answer_for_review(number)
      else => post.act
    },
    text: post.text,
    file,
  }
}

// That's in an open case, unless they've both sent 500 messages and made a request of the office
// today that it hasn't answered.
spec fn is_tenant_asking_office(thread: Thread, user: User, act: Act, now: Moment) -> Bool {
  thread.case.tenant.id == user.id
    and thread.case.closing is none
    and (thread.messages.count(it => it.party is :tenant) < 500
      or not allowance.has_unanswered_today(thread, now))
    and act == :request(:office)
}

// The office has asked the thread's reader for this, and both it and the case are still open.
spec fn is_owed_to_office(thread: Thread, number: Int) -> Bool {
  thread.case.closing is none
    and thread.messages.get(number) is some(asking)
    and asking.party is :office
    and thread.party is not :office
    and asking.act.asks() == thread.party
    and every other in thread.messages { other.act.ends() != number }
}

// The user is the open case's caseworker, this is an open request that the office made of another
// party, and the stamp is from that request's day to today.
spec fn may_record_papers(
  thread: Thread,
  user: User,
  number: Int,
  stamped: Day,
  now: Moment,
) -> Bool {
  thread.case.caseworker.id == user.id
    and thread.case.closing is none
    and thread.messages.get(number) is some(asking)
    and asking.party is :office
    and asking.act.asks() is some(:tenant | :landlord)
    and (every other in thread.messages { other.act.ends() != number })
    and asking.day <= stamped <= deadline.today_in(thread.case, thread.messages, now)
}

// After a post, the thread has that one message more. Its deadline is never again earlier than it
// was just before, whatever the clock says later. Nothing calls this: `stet prove` proves it.
pub fn posting_takes_back_no_day(
  edit db: State,
  edit tx: Tx,
  user: User,
  id: Text,
  act: Act,
  text: MessageText,
  upload: calls.Upload<10_000_000>?,
  file: SavedFile?,
  later: Moment,
) -> Bool fails nothing {
  claim result

  was = access.thread(db, user, id) catch _ { return true }
  now = tx.now
  today = deadline.today_in(was.case, was.messages, now)
  post = Post { id, act, text, file: upload }
  post.save(user, edit db, edit tx, file) catch _ { return true }
  saved = access.thread(db, user, id) catch _ { return false }
  earned = deadline.timeline_at(was.case, was.messages, now).deadline()
  shown = deadline.timeline_at(saved.case, saved.messages, later).deadline()
  proof adds_one(old db, db, id, was.messages, saved.messages, as_sent(was, post, file, now))
  prove saved.messages[was.messages.size].day == today
  proof deadline.no_message_takes_back_a_day(was.case, was.messages, saved.messages, now, later)
  saved.messages.size == was.messages.size + 1
    and saved.messages[was.messages.size].day == today
    and shown >= earned
}

proof fn adds_one(
  before: State,
  after: State,
  id: Str,
  messages: [Message],
  more: [Message],
  added: Message,
) {
  require before.holds_messages(id, messages) and after.holds_messages(id, more)
  require after.messages.count_in(:under(id)) == before.messages.count_in(:under(id)) + 1
  require after.messages.differs_only_at(before.messages, (id, messages.size))
  require identical(after.messages.row((id, messages.size)), some(Private(id, added)))
  claim more.size == messages.size + 1 and identical(more[messages.size], added)
  claim every number in 0..messages.size { identical(more[number], messages[number]) }
}
