// Reads a case's timeline from its messages.
import ../share/calendar { Day }
import ../share/party { Party }
import ../share/timeline { Promise, Timeline, Wait }
import ./case { Case }
import ./message { Message }
import ./office_time { day_at }
import ./requests

part proofs/deadline

// A case's timeline when the server's clock says `now`.
pub fn timeline_at(case: Case, messages: [Message], now: Moment) -> Timeline {
  claim result.days_ahead
    == if case.closing is none { result.today - day_at(now, case.zone) } else { 0 }

  today = today_in(case, messages, now)
  Timeline {
    ..timeline_of(case, messages, today),
    days_ahead: if case.closing is none { today - day_at(now, case.zone) } else { 0 },
  }
}

// Which day it is in a case. That goes by the zone that it was opened in, whatever the office's is
// since. If the server's clock is set back, the case waits for it to catch up, or a message could
// be dated in a day that has already been added back.
pub fn today_in(case: Case, messages: [Message], now: Moment) -> Day {
  claim result >= day_at(now, case.zone) and result >= case.opened_on
  claim if messages.last() is some(latest) { result >= latest.day }
  claim result == day_at(now, case.zone)
    or result == case.opened_on
    or messages.last()?.day == result

  by_clock = max(day_at(now, case.zone), case.opened_on)
  max(by_clock, messages.last()?.day else by_clock)
}

pub fn timeline_of(case: Case, messages: [Message], today: Day) -> Timeline {
  // The bar shows a party on just the days that ended with a request to them open.
  claim every party: Party {
    every day: Int {
      result.waited_on(party, day) == had_open_request(messages, party, day)
    }
  }

  // Each such day of the office's is added back once, and no other day is.
  claim result.deadline()
    == case.original_deadline + range_list(case.opened_on, case.closing?.day else today)
      .count(day => had_open_request(messages, :office, day))

  Timeline {
    first_day: case.opened_on,
    today: case.closing?.day else today,
    original_deadline: case.original_deadline,
    waits: waits_in(messages),
    promises: promises_in(messages),
    is_closed: case.closing is not none,
  }
}

fn waits_in(messages: [Message]) -> List<Wait> {
  claim every wait in result { is_wait_in(messages, wait) }
  claim every number, message in messages {
    if message.act.asks() is not none {
      any wait in result { wait.request == number }
    }
  }

  var waits = List<Wait>()
  for request, message in messages {
    invariant every wait in waits { is_wait_in(messages, wait) }
    invariant every number in 0..request {
      if messages[number].act.asks() is not none {
        any wait in waits { wait.request == number }
      }
    }

    party = message.act.asks() else continue
    waits.push(Wait {
      request,
      party,
      asked_on: message.day,
      ended_on: ended_on(messages, request),
    })
  }

  waits
}

fn promises_in(messages: [Message]) -> List<Promise> {
  messages.filter_map(message => {
    :promise(request, day) = message.act else return none
    Promise { request, day }
  })
}

fn ended_on(messages: [Message], request: Int) -> Day? {
  claim if result is some(day) {
    (any ending in messages { ending.act.ends() == request and ending.day == day })
      and every other in messages { other.act.ends() != request or other.day >= day }
  } else {
    every other in messages { other.act.ends() != request }
  }

  messages.filter(it => it.act.ends() == request).map(it => it.day).min()
}

spec fn is_wait_in(messages: [Message], wait: Wait) -> Bool {
  messages.get(wait.request) is some(asking)
    and asking.act.asks() == wait.party
    and asking.day == wait.asked_on
    and wait.ended_on == ended_on(messages, wait.request)
}

// The office's policy, in terms of the messages alone: by the end of `day`, someone had asked
// `party` for something, and nobody had answered or withdrawn that.
spec fn had_open_request(messages: [Message], party: Party, day: Int) -> Bool {
  any number, asking in messages {
    asking.act.asks() == party and asking.day <= day and every other in messages {
      other.day > day or (other.act.answers() != number and other.act != :withdrawal(number))
    }
  }
}
