// What follows from the count of days, however a thread goes on. None of this runs.
part of deadline

// Nothing that anyone writes today can take back a day that was added, or add one that has ended.
pub proof fn the_past_is_settled(case: Case, messages: [Message], more: [Message], today: Day) {
  require case.closing is none
  require more.size == messages.size + 1 and more[messages.size].day >= today
  require every number in 0..messages.size { identical(more[number], messages[number]) }
  claim timeline_of(case, more, today).deadline() == timeline_of(case, messages, today).deadline()

  prove every day in case.opened_on..today {
    had_open_request(more, :office, day) == had_open_request(messages, :office, day)
  }
}

// A message that's dated as the rules ask leaves the deadline where it was. From then on it's never
// earlier than that, whatever the clock says.
pub proof fn no_message_takes_back_a_day(
  case: Case,
  messages: [Message],
  more: [Message],
  now: Moment,
  later: Moment,
) {
  require case.closing is none
  require more.size == messages.size + 1
    and more[messages.size].day == today_in(case, messages, now)
  require every number in 0..messages.size { identical(more[number], messages[number]) }
  claim timeline_at(case, more, now).deadline() == timeline_at(case, messages, now).deadline()
  claim timeline_at(case, more, later).deadline() >= timeline_at(case, messages, now).deadline()

  the_past_is_settled(case, messages, more, today_in(case, messages, now))
}

// When the clock passes midnight, a tenant who is waiting on the office gets that day back, unless
// her case said that it was ahead of the clock.
pub proof fn no_day_is_lost_in_silence(case: Case, messages: [Message], now: Moment, next: Moment) {
  require case.closing is none and day_at(next, case.zone) == day_at(now, case.zone) + 1
  require had_open_request(messages, :office, today_in(case, messages, now))

  spec shown = timeline_at(case, messages, now)
  claim timeline_at(case, messages, next).deadline()
    == shown.deadline() + if shown.is_ahead_of_clock() { 0 } else { 1 }
}

// From the day that the office has the answer it asked for, or records papers or a task, every day
// is its own until it answers. The rest of the thread may be anything that its senders were allowed
// to write.
pub proof fn only_the_office_ends_its_work(
  case: Case,
  messages: [Message],
  today: Day,
  work: Int,
  day: Int,
) {
  require every number, it in messages { requests.is_allowed(messages[..number], it.party, it.act) }
  require 0 <= work < messages.size and messages[work].day <= day
  require messages[work].act is :answer_for_review(_) | :papers(_, _)
    or (messages[work].party is :office and messages[work].act.asks() == :office)
  require not any it in messages {
    it.party is :office and it.act.answers() == work and it.day <= day
  }

  claim timeline_of(case, messages, today).waited_on(:office, day)
}

// A promise changes nobody's days, past or to come, and leaves every request as it was.
pub proof fn a_promise_counts_for_nothing(
  case: Case,
  messages: [Message],
  more: [Message],
  today: Day,
) {
  require more.size == messages.size + 1 and more[messages.size].act is :promise(_, _)
  require every number in 0..messages.size { identical(more[number], messages[number]) }

  spec before = timeline_of(case, messages, today)
  spec after = timeline_of(case, more, today)
  claim every party: Party {
    every day: Int { after.waited_on(party, day) == before.waited_on(party, day) }
  }

  claim after.deadline() == before.deadline()
  claim every number: Int {
    requests.ending_of(more, number) == requests.ending_of(messages, number)
  }
}

// Recorded papers end their own request and no other, and open one review. Whatever their stamp,
// every day that has ended stays whose it was.
pub proof fn papers_open_one_review(
  case: Case,
  messages: [Message],
  more: [Message],
  today: Day,
  request: Int,
  stamped: Day,
) {
  require more.size == messages.size + 1 and more[messages.size].day == today
  require more[messages.size].act == :papers(request, stamped)
  require 0 <= request < messages.size
  require every it in messages { it.act.ends() != messages.size }
  require every number in 0..messages.size { identical(more[number], messages[number]) }

  claim more[messages.size].act.kind(:office) is :review
  claim every number: Int {
    requests.is_open(more, number)
      == (number == messages.size or (requests.is_open(messages, number) and number != request))
  }

  spec before = timeline_of(case, messages, today)
  spec after = timeline_of(case, more, today)
  claim after.waited_on(:office, today)
  claim every party: Party {
    every day: Int {
      if day < today { after.waited_on(party, day) == before.waited_on(party, day) }
    }
  }
}

// Messages of the kinds that earlier releases saved count by the policy as those releases had it.
pub proof fn old_threads_count_as_before(case: Case, messages: [Message], today: Day) {
  require every it in messages {
    it.act is :remark | :request(_) | :answer(_) | :withdrawal(_)
  }

  claim every party: Party {
    every day: Int {
      timeline_of(case, messages, today).waited_on(party, day) == any number, asking in messages {
        asking.act == :request(party) and asking.day <= day and every other in messages {
          other.day > day or (other.act != :answer(number) and other.act != :withdrawal(number))
        }
      }
    }
  }
}
