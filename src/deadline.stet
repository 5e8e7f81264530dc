// Reads a case's timeline from its messages.
import ../share/calendar { Day }
import ../share/party { Party }
import ../share/timeline { Promise, Timeline, Wait }
import ./case { Case }
import ./message { Message }
import ./office_time { day_at }
import ./requests

// A case's timeline when the server's clock says `now`.
pub fn timeline_at(case: Case, messages: [Message], now: Moment) -> Timeline {
  claim result.days_ahead
    == if case.closing is none { result.today - day_at(now, case.zone) } else { 0 }

  today = today_in(case, messages, now)
  Timeline {
    ..timeline_of(case, messages, today),
    days_ahead: if case.closing is none { today - day_at(now, case.zone) } else { 0 },
  }
}

// Which day it is in a case. That goes by the zone that it was opened in, whatever the office's is
// since. If the server's clock is set back, the case waits for it to catch up, or a message could
// be dated in a day that has already been added back.
pub fn today_in(case: Case, messages: [Message], now: Moment) -> Day {
  claim result >= day_at(now, case.zone) and result >= case.opened_on
  claim if messages.last() is some(latest) { result >= latest.day }
  claim result == day_at(now, case.zone)
    or result == case.opened_on
    or messages.last()?.day == result

  by_clock = max(day_at(now, case.zone), case.opened_on)
  max(by_clock, messages.last()?.day else by_clock)
}

pub fn timeline_of(case: Case, messages: [Message], today: Day) -> Timeline {
  // The bar shows a party on just the days that ended with a request to them open.
  claim every party: Party {
    every day: Int {
      result.waited_on(party, day) == had_open_request(messages, party, day)
    }
  }

  // Each such day of the office's is added back once, and no other day is.
  claim result.deadline()
    == case.original_deadline + range_list(case.opened_on, case.closing?.day else today)
      .count(day => had_open_request(messages, :office, day))

  Timeline {
    first_day: case.opened_on,
    today: case.closing?.day else today,
    original_deadline: case.original_deadline,
    waits: waits_in(messages),
    promises: promises_in(messages),
    is_closed: case.closing is not none,
  }
}

// Nothing that anyone writes today can take back a day that was added, or add one that has ended.
pub proof fn the_past_is_settled(case: Case, messages: [Message], more: [Message], today: Day) {
  require case.closing is none
  require more.size == messages.size + 1 and more[messages.size].day >= today
  require every number in 0..messages.size { identical(more[number], messages[number]) }
  claim timeline_of(case, more, today).deadline() == timeline_of(case, messages, today).deadline()

  prove every day in case.opened_on..today {
    had_open_request(more, :office, day) == had_open_request(messages, :office, day)
  }
}

// A message that's dated as the rules ask leaves the deadline where it was. From then on it's never
// earlier than that, whatever the clock says.
pub proof fn no_message_takes_back_a_day(
  case: Case,
  messages: [Message],
  more: [Message],
  now: Moment,
  later: Moment,
) {
  require case.closing is none
  require more.size == messages.size + 1
    and more[messages.size].day == today_in(case, messages, now)
  require every number in 0..messages.size { identical(more[number], messages[number]) }
  claim timeline_at(case, more, now).deadline() == timeline_at(case, messages, now).deadline()
  claim timeline_at(case, more, later).deadline() >= timeline_at(case, messages, now).deadline()

  the_past_is_settled(case, messages, more, today_in(case, messages, now))
}

// When the clock passes midnight, a tenant who is waiting on the office gets that day back, unless
// her case said that it was ahead of the clock.
pub proof fn no_day_is_lost_in_silence(case: Case, messages: [Message], now: Moment, next: Moment) {
  require case.closing is none and day_at(next, case.zone) == day_at(now, case.zone) + 1
  require had_open_request(messages, :office, today_in(case, messages, now))

  spec shown = timeline_at(case, messages, now)
  claim timeline_at(case, messages, next).deadline()
    == shown.deadline() + if shown.is_ahead_of_clock() { 0 } else { 1 }
}

// From the day that the office has the answer it asked for, or records papers or a task, every day
// is its own until it answers. The rest of the thread may be anything that its senders were allowed
// to write.
pub proof fn only_the_office_ends_its_work(
  case: Case,
  messages: [Message],
  today: Day,
  work: Int,
  day: Int,
) {
  require every number, it in messages { requests.is_allowed(messages[..number], it.party, it.act) }
  require 0 <= work < messages.size and messages[work].day <= day
  require messages[work].act is :answer_for_review(_) | :papers(_, _)
    or (messages[work].party is :office and messages[work].act.asks() == :office)
  require not any it in messages {
    it.party is :office and it.act.answers() == work and it.day <= day
  }

  claim timeline_of(case, messages, today).waited_on(:office, day)
}

// A promise changes nobody's days, past or to come, and leaves every request as it was.
pub proof fn a_promise_counts_for_nothing(
  case: Case,
  messages: [Message],
  more: [Message],
  today: Day,
) {
  require more.size == messages.size + 1 and more[messages.size].act is :promise(_, _)
  require every number in 0..messages.size { identical(more[number], messages[number]) }

  spec before = timeline_of(case, messages, today)
  spec after = timeline_of(case, more, today)
  claim every party: Party {
    every day: Int { after.waited_on(party, day) == before.waited_on(party, day) }
  }

  claim after.deadline() == before.deadline()
  claim every number: Int {
    requests.ending_of(more, number) == requests.ending_of(messages, number)
  }
}

// Recorded papers end their own request and no other, and open one review. Whatever their stamp,
// every day that has ended stays whose it was.
pub proof fn papers_open_one_review(
  case: Case,
  messages: [Message],
  more: [Message],
  today: Day,
  request: Int,
  stamped: Day,
) {
  require more.size == messages.size + 1 and more[messages.size].day == today
  require more[messages.size].act == :papers(request, stamped)
  require 0 <= request < messages.size
  require every it in messages { it.act.ends() != messages.size }
  require every number in 0..messages.size { identical(more[number], messages[number]) }

  claim more[messages.size].act.kind(:office) is :review
  claim every number: Int {
    requests.is_open(more, number)
      == (number == messages.size or (requests.is_open(messages, number) and number != request))
  }

  spec before = timeline_of(case, messages, today)
  spec after = timeline_of(case, more, today)
  claim after.waited_on(:office, today)
  claim every party: Party {
    every day: Int {
      if day < today { after.waited_on(party, day) == before.waited_on(party, day) }
    }
  }
}

// Messages of the kinds that earlier releases saved count by the policy as those releases had it.
pub proof fn old_threads_count_as_before(case: Case, messages: [Message], today: Day) {
  require every it in messages {
    it.act is :remark | :request(_) | :answer(_) | :withdrawal(_)
  }

  claim every party: Party {
    every day: Int {
      timeline_of(case, messages, today).waited_on(party, day) == any number, asking in messages {
        asking.act == :request(party) and asking.day <= day and every other in messages {
          other.day > day or (other.act != :answer(number) and other.act != :withdrawal(number))
        }
      }
    }
  }
}

fn waits_in(messages: [Message]) -> List<Wait> {
  claim every wait in result { is_wait_in(messages, wait) }
  claim every number, message in messages {
    if message.act.asks() is not none {
      any wait in result { wait.request == number }
    }
  }

  var waits = List<Wait>()
  for request, message in messages {
    invariant every wait in waits { is_wait_in(messages, wait) }
    invariant every number in 0..request {
      if messages[number].act.asks() is not none {
        any wait in waits { wait.request == number }
      }
    }

    party = message.act.asks() else continue
    waits.push(Wait {
      request,
      party,
      asked_on: message.day,
      ended_on: ended_on(messages, request),
    })
  }

  waits
}

fn promises_in(messages: [Message]) -> List<Promise> {
  messages.filter_map(message => {
    :promise(request, day) = message.act else return none
    Promise { request, day }
  })
}

fn ended_on(messages: [Message], request: Int) -> Day? {
  claim if result is some(day) {
    (any ending in messages { ending.act.ends() == request and ending.day == day })
      and every other in messages { other.act.ends() != request or other.day >= day }
  } else {
    every other in messages { other.act.ends() != request }
  }

  messages.filter(it => it.act.ends() == request).map(it => it.day).min()
}

spec fn is_wait_in(messages: [Message], wait: Wait) -> Bool {
  messages.get(wait.request) is some(asking)
    and asking.act.asks() == wait.party
    and asking.day == wait.asked_on
    and wait.ended_on == ended_on(messages, wait.request)
}

// The office's policy, in terms of the messages alone: by the end of `day`, someone had asked
// `party` for something, and nobody had answered or withdrawn that.
spec fn had_open_request(messages: [Message], party: Party, day: Int) -> Bool {
  any number, asking in messages {
    asking.act.asks() == party and asking.day <= day and every other in messages {
      other.day > day or (other.act.answers() != number and other.act != :withdrawal(number))
    }
  }
}
