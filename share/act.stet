import ./party { Party }

// What a message does. An answer or a withdrawal gives the number of the message that asked.
pub type Act = remark | request(to: Party) | answer(request: Int) | withdrawal(request: Int)

// The number of the request that this ends, if it ends one.
pub fn Act.ends(self) -> Int? {
  claim every number: Int {
    (result == number) == (self == :answer(number) or self == :withdrawal(number))
  }

  match self {
    :answer(request) | :withdrawal(request) => request
    :remark | :request(_) => none
  }
}
