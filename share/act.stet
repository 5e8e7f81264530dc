import ./calendar { Day }
import ./party { Party }

// What a message does. `request` is the number of the message that asked. An answer that opens a
// request is one message, so neither can be saved without the other.
pub type Act =
  | remark
  | request(to: Party)
  | answer(request: Int)
  | withdrawal(request: Int)
  | answer_with_next(request: Int, next: Party)
  // An answer to the office is saved as this. Those that earlier releases saved are plain answers.
  | answer_for_review(request: Int)
  | promise(request: Int, day: Day)
  // The caseworker records an answer that came on paper, which opens its review. The stamp is only
  // shown. The waits change on the message's own day, since nobody can backdate one.
  | papers(request: Int, stamped: Day)

// The party that this starts a wait on, if it starts one.
pub fn Act.asks(self) -> Party? {
  claim every party: Party {
    (result == party)
      == (self == :request(party)
        or (self is :answer_with_next(_, next) and next == party)
        or (self is :answer_for_review(_) | :papers(_, _) and party is :office))
  }

  match self {
    :request(party) | :answer_with_next(_, party) => party
    :answer_for_review(_) | :papers(_, _) => :office
    :remark | :answer(_) | :withdrawal(_) | :promise(_, _) => none
  }
}

// The number of the request that this answers, if it answers one.
pub fn Act.answers(self) -> Int? {
  claim every number: Int {
    (result == number)
      == (self == :answer(number)
        or self == :answer_for_review(number)
        or (self is :papers(request, _) and request == number)
        or any next: Party { self == :answer_with_next(number, next) })
  }

  match self {
    :answer(request) | :answer_with_next(request, _) | :answer_for_review(request) => request
    :papers(request, _) => request
    :remark | :request(_) | :withdrawal(_) | :promise(_, _) => none
  }
}

// The number of the request that this ends, if it ends one.
pub fn Act.ends(self) -> Int? {
  claim every number: Int {
    (result == number) == (@answers() == number or self == :withdrawal(number))
  }

  if self is :withdrawal(request) { request } else { @answers() }
}

// The number of the request that this ends or promises.
pub fn Act.replies_to(self) -> Int? {
  if self is :promise(request, _) { request } else { @ends() }
}

// How far past a case's today a promise can be.
pub const most_days_promised = 366

// The office reviews each answer that it asked for. A task is a request that it makes of itself.
pub type Kind = request | review | task

// The kind of request that this makes when `sender` sends it, if it makes one.
pub fn Act.kind(self, sender: Party) -> Kind {
  if self is :answer_for_review(_) | :papers(_, _) { return :review }
  if sender is :office and @asks() == :office { :task } else { :request }
}

// Whose request that is. A review counts as made by whoever answered, even if that was on paper.
// `act_at` gives the act of the thread's message with that number.
pub fn Act.asker(self, sender: Party, act_at: fn(Int) -> Act) -> Party {
  :papers(answered, _) = self else return sender
  act_at(answered).asks() else panic("papers answer a request")
}

pub fn may_ask(asker: Party, asked: Party) -> Bool { asker != asked or asker is :office }

pub fn opens_review(asker: Party, answerer: Party) -> Bool {
  asker is :office and answerer is not :office
}
