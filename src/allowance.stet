// How many messages each side may send in a case. Each has its own allowance, so that nobody can
// fill a thread and silence the others.
import calls
import ../share/act { Act }
import ./access { Thread }
import ./deadline

const messages_per_party = 500

pub fn check_room(thread: Thread, act: Act, now: Moment) {
  claim succeeds == has_room(thread, act, now)

  sent = thread.messages.count(it => it.party == thread.party and uses_allowance(it.act))
  if sent < messages_per_party or not uses_allowance(act) { return }

  // A wait that couldn't be recorded would add no days back. One request a day is enough for that,
  // and keeps a thread from being filled by asking and withdrawing.
  if thread.party is not :office and act.asks() == :office and not has_asked_office(thread, now) {
    return
  }

  fail calls.invalid(
    "You've sent the {messages_per_party} messages that one case has room for."
      + if thread.party is :office {
        ""
      } else {
        " You can still ask the office once a day, and again when it answers."
      }
  )
}

// An ending that names nobody is free, or a flood of requests would use up the allowance of whoever
// answered them.
table uses_allowance(act: Act) -> Bool {
  :remark or :request(_) or :answer_with_next(_, _) or :promise(_, _)    => true
  :answer(_) or :answer_for_review(_) or :withdrawal(_) or :papers(_, _) => false
}

// A request that the office has answered doesn't count, since that may not have settled it. Nor
// does a review, which uses up nothing.
fn has_asked_office(thread: Thread, now: Moment) -> Bool {
  claim result == has_unanswered_today(thread, now)

  today = deadline.today_in(thread.case, thread.messages, now)
  for number, message in thread.messages {
    if message.party == thread.party
        and message.act.asks() == :office
        and uses_allowance(message.act)
        and message.day == today
        and thread.messages.all(other => other.act.answers() != number) {
      return true
    }
  }

  false
}

pub spec fn has_room(thread: Thread, act: Act, now: Moment) -> Bool {
  sent = thread.messages.count(it => {
    it.party == thread.party
      and it.act is :remark | :request(_) | :answer_with_next(_, _) | :promise(_, _)
  })

  sent < 500
    or act is :answer(_) | :answer_for_review(_) | :withdrawal(_) | :papers(_, _)
    or (thread.party is not :office
      and act is :request(:office) | :answer_with_next(_, :office)
      and not has_unanswered_today(thread, now))
}

// This party has asked the office for something today, other than a review, and it hasn't answered.
pub spec fn has_unanswered_today(thread: Thread, now: Moment) -> Bool {
  any number, asking in thread.messages {
    asking.party == thread.party
      and asking.act is :request(:office) | :answer_with_next(_, :office)
      and asking.day == deadline.today_in(thread.case, thread.messages, now)
      and every other in thread.messages { other.act.answers() != number }
  }
}
