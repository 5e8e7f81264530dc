// Requests aren't saved by themselves. They're read from the messages, so the two can't disagree.
import calls
import ../share/act { Act, may_ask, opens_review }
import ../share/party { Party }
import ./message { Message }

// The number of the message that answered or withdrew a request, or none if it's still open.
pub fn ending_of(messages: [Message], request: Int) -> Int? {
  messages.find_where(message => message.act.ends() == request)
}

// Whose request this is. A review counts as made by whoever answered, even if that was on paper.
pub fn asker_of(messages: [Message], request: Int) -> Party {
  :papers(answered, _) = messages[request].act else return messages[request].party
  messages[answered].act.asks() else panic("papers answer a request")
}

// Refuses what `party` may not do next in this thread.
pub fn check_act(messages: [Message], party: Party, act: Act) {
  // The rules would all hold if everything were refused, so this says exactly what's accepted.
  claim succeeds == is_allowed(messages, party, act)

  if act.asks() is some(to) and not may_ask(party, to) {
    fail calls.invalid("Choose one of the other two parties to ask.")
  }

  number = act.replies_to() else return
  asking = messages.get(number) else fail calls.invalid(no_such_request)
  asked = asking.act.asks() else fail calls.invalid(no_such_request)
  if act is :papers(_, _) {
    if party is not :office {
      fail calls.forbidden("Only the caseworker can record papers.")
    }

    if not opens_review(asking.party, asked) {
      fail calls.invalid("The office didn't ask the tenant or the landlord for that.")
    }
  } else if act is not :withdrawal(_) and party != asked {
    verb = if act is :promise(_, _) { "promise" } else { "answer" }
    fail calls.forbidden("Only {asked.phrase} can {verb} that request.")
  }

  kind = asking.act.kind(asking.party)
  if act is :withdrawal(_) and kind is not :request {
    fail calls.forbidden("Nobody can withdraw a {kind.name}. Only the office's answer ends it.")
  }

  if act is :withdrawal(_) and party != asking.party {
    fail calls.forbidden("Only {asking.party.phrase} can withdraw that request.")
  }

  is_reviewed = opens_review(asking.party, party)
  if act is :answer_with_next(_, _) and is_reviewed {
    fail calls.invalid("The office reviews this answer next, so it can't name anyone.")
  }

  if act is :answer_for_review(_) and not is_reviewed {
    fail calls.invalid("Only an answer to the office is reviewed.")
  }

  if ending_of(messages, number) is some(ending) {
    how = if messages[ending].act is :withdrawal(_) { "withdrawn" } else { "answered" }
    fail calls.invalid(
      "That request has already been {how}. You can send this as a message instead."
    )
  }
}

// What's saved for an act that's allowed. An answer to the office opens its review whatever the
// page sent, so that nobody has to ask.
pub fn with_review(messages: [Message], party: Party, act: Act) -> Act {
  claim if is_allowed(messages, party, act) { is_allowed(messages, party, result) }

  :answer(number) = act else return act
  if opens_review(messages[number].party, party) { :answer_for_review(number) } else { act }
}

const no_such_request = "There's no such request in this thread."

pub spec fn is_allowed(messages: [Message], party: Party, act: Act) -> Bool {
  match act {
    :remark => true
    :request(to) => to != party or party is :office
    :answer(number) | :promise(number, _) => is_waiting_on(messages, number, party)
    :answer_with_next(number, next) => is_waiting_on(messages, number, party)
      and (next != party or party is :office)
      and not is_answer_to_office(messages, number, party)
    :answer_for_review(number) =>
      is_waiting_on(messages, number, party) and is_answer_to_office(messages, number, party)
    :papers(number, _) => party is :office
      and is_open(messages, number)
      and messages[number].party is :office
      and messages[number].act.asks() is some(:tenant | :landlord)
    :withdrawal(number) => is_open(messages, number)
      and messages[number].party == party
      and messages[number].act is not :answer_for_review(_) | :papers(_, _)
      and not (party is :office and messages[number].act.asks() == :office)
  }
}

pub spec fn is_answer_to_office(messages: [Message], number: Int, party: Party) -> Bool {
  party is :tenant | :landlord and messages.get(number)?.party == :office
}

spec fn is_waiting_on(messages: [Message], number: Int, party: Party) -> Bool {
  is_open(messages, number) and messages[number].act.asks() == party
}

pub spec fn is_open(messages: [Message], number: Int) -> Bool {
  0 <= number < messages.size
    and messages[number].act.asks() is not none
    and every later in messages { later.act.ends() != number }
}
