import ./party { Party }

// What a message does. An answer or a withdrawal gives the number of the message that asked.
pub type Act = remark | request(to: Party) | answer(request: Int) | withdrawal(request: Int)

// The number of the request that this ends, if it ends one.
pub fn Act.ends(self) -> Int? {
  claim every number: Int {
    (result == number) == (self == :answer(number) or self == :withdrawal(number))
  }

  match self {
    :answer(request) | :withdrawal(request) => request
    :remark | :request(_) => none
  }
}

// A task is a request that the office makes of itself.
pub type Kind = request | task

// The kind of request that this makes when `sender` sends it, if it makes one.
pub fn Act.kind(self, sender: Party) -> Kind {
  if sender is :office and self == :request(:office) { :task } else { :request }
}

pub fn may_ask(asker: Party, asked: Party) -> Bool { asker != asked or asker is :office }
