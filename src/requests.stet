// Requests aren't saved by themselves. They're read from the messages, so the two can't disagree.
import calls
import ../share/act { Act, Kind, may_ask, most_days_promised, opens_review }
import ../share/calendar { Day }
import ../share/party { Party }
import ./message { Message }

// The number of the message that answered or withdrew a request, or none if it's still open.
pub fn ending_of(messages: [Message], request: Int) -> Int? {
  messages.find_where(message => message.act.ends() == request)
}

// Refuses what `party` may not do next in this thread. An act that's wrong in several ways gets the
// first refusal that its kind lists.
pub fn check_act(messages: [Message], party: Party, act: Act, today: Day) {
  // The rules would all hold if everything were refused, so this says exactly what's accepted.
  claim succeeds == (is_allowed(messages, party, act) and has_fair_date(messages, act, today))

  match act {
    :remark => {}
    :request(to) => check_may_ask(party, to)
    :answer(number) => check_answer(messages, party, number)
    :answer_with_next(number, next) => check_answer_with_next(messages, party, number, next)
    :answer_for_review(number) => check_answer_for_review(messages, party, number)
    :promise(number, day) => check_promise(messages, party, number, day, today)
    :withdrawal(number) => check_withdrawal(messages, party, number)
    :papers(number, stamped) => check_papers(messages, party, number, stamped, today)
  }
}

fn check_answer(messages: [Message], party: Party, number: Int) {
  check_was_asked(request_at(messages, number), party, "answer")
  check_still_open(messages, number)
}

fn check_answer_with_next(messages: [Message], party: Party, number: Int, next: Party) {
  check_may_ask(party, next)
  request = request_at(messages, number)
  check_was_asked(request, party, "answer")
  if opens_review(request.sender, party) {
    fail calls.invalid("The office reviews this answer next, so it can't name anyone.")
  }

  check_still_open(messages, number)
}

fn check_answer_for_review(messages: [Message], party: Party, number: Int) {
  request = request_at(messages, number)
  check_was_asked(request, party, "answer")
  if not opens_review(request.sender, party) {
    fail calls.invalid("Only an answer to the office is reviewed.")
  }

  check_still_open(messages, number)
}

fn check_promise(messages: [Message], party: Party, number: Int, day: Day, today: Day) {
  check_was_asked(request_at(messages, number), party, "promise")
  check_still_open(messages, number)
  if not (today <= day <= today + most_days_promised) {
    fail calls.invalid("Choose a date from today to {most_days_promised} days from now.")
  }
}

fn check_withdrawal(messages: [Message], party: Party, number: Int) {
  request = request_at(messages, number)
  if request.kind is not :request {
    fail calls.forbidden(
      "Nobody can withdraw a {request.kind.name}. Only the office's answer ends it."
    )
  }

  if party != request.sender {
    fail calls.forbidden("Only {request.sender.phrase} can withdraw that request.")
  }

  check_still_open(messages, number)
}

fn check_papers(messages: [Message], party: Party, number: Int, stamped: Day, today: Day) {
  request = request_at(messages, number)
  if party is not :office {
    fail calls.forbidden("Only the caseworker can record papers.")
  }

  if not opens_review(request.sender, request.asked) {
    fail calls.invalid("The office didn't ask the tenant or the landlord for that.")
  }

  check_still_open(messages, number)
  if not (request.day <= stamped <= today) {
    fail calls.invalid("Choose a date from the day of the request to today.")
  }
}

data RequestFacts { sender: Party, asked: Party, kind: Kind, day: Day }

// Refuses a number that isn't a request's.
fn request_at(messages: [Message], number: Int) -> RequestFacts {
  asking = messages.get(number) else fail calls.invalid(no_such_request)
  asked = asking.act.asks() else fail calls.invalid(no_such_request)
  RequestFacts { sender: asking.party, asked, kind: asking.act.kind(asking.party), day: asking.day }
}

const no_such_request = "There's no such request in this thread."

fn check_may_ask(party: Party, to: Party) {
  if not may_ask(party, to) {
    fail calls.invalid("Choose one of the other two parties to ask.")
  }
}

fn check_was_asked(request: RequestFacts, party: Party, verb: Str) {
  if party != request.asked {
    fail calls.forbidden("Only {request.asked.phrase} can {verb} that request.")
  }
}

fn check_still_open(messages: [Message], number: Int) {
  ending = ending_of(messages, number) else return
  how = if messages[ending].act is :withdrawal(_) { "withdrawn" } else { "answered" }
  fail calls.invalid("That request has already been {how}. You can send this as a message instead.")
}

// What's saved for an act that's allowed. An answer to the office opens its review whatever the
// page sent, so that nobody has to ask.
pub fn with_review(messages: [Message], party: Party, act: Act) -> Act {
  claim if is_allowed(messages, party, act) { is_allowed(messages, party, result) }

  :answer(number) = act else return act
  if opens_review(messages[number].party, party) { :answer_for_review(number) } else { act }
}

pub spec fn is_allowed(messages: [Message], party: Party, act: Act) -> Bool {
  match act {
    :remark => true
    :request(to) => to != party or party is :office
    :answer(number) | :promise(number, _) => is_waiting_on(messages, number, party)
    :answer_with_next(number, next) => is_waiting_on(messages, number, party)
      and (next != party or party is :office)
      and not is_answer_to_office(messages, number, party)
    :answer_for_review(number) =>
      is_waiting_on(messages, number, party) and is_answer_to_office(messages, number, party)
    :papers(number, _) => party is :office
      and is_open(messages, number)
      and messages[number].party is :office
      and messages[number].act.asks() is some(:tenant | :landlord)
    :withdrawal(number) => is_open(messages, number)
      and messages[number].party == party
      and messages[number].act is not :answer_for_review(_) | :papers(_, _)
      and not (party is :office and messages[number].act.asks() == :office)
  }
}

pub spec fn has_fair_date(messages: [Message], act: Act, today: Day) -> Bool {
  match act {
    :promise(_, day) => 0 <= day - today <= 366
    :papers(number, stamped) =>
      messages.get(number) is some(asking) and asking.day <= stamped <= today
    else => true
  }
}

pub spec fn is_answer_to_office(messages: [Message], number: Int, party: Party) -> Bool {
  party is :tenant | :landlord and messages.get(number)?.party == :office
}

spec fn is_waiting_on(messages: [Message], number: Int, party: Party) -> Bool {
  is_open(messages, number) and messages[number].act.asks() == party
}

pub spec fn is_open(messages: [Message], number: Int) -> Bool {
  0 <= number < messages.size
    and messages[number].act.asks() is not none
    and every later in messages { later.act.ends() != number }
}
