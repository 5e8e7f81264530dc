// What a request is called, which is the same on every screen.
import ../../share/act { Kind }
import ../../share/party { Party }
import ../../src/thread { ShownMessage, ShownThread }

pub fn kind_of(request: ShownMessage) -> Kind { request.act.kind(request.party) }

// What goes before a request's words in a list, as in "To the landlord".
pub fn label_of(request: ShownMessage, asked: Party) -> Text {
  match kind_of(request) {
    :request => "To {asked.phrase}"
    :review => "Review by the office"
    :task => "Task for the office"
  }
}

// A review goes by the words of the request that was answered.
pub fn words_of(thread: ShownThread, number: Int) -> Text {
  request = thread.messages[number]
  if request.act is :answer_for_review(answered) | :papers(answered, _) {
    thread.messages[answered].text
  } else {
    request.text
  }
}

// Whose request this is. A review counts as made by whoever answered, even if that was on paper.
pub fn asker_of(thread: ShownThread, request: ShownMessage) -> Party {
  :papers(answered, _) = request.act else return request.party
  thread.messages[answered].act.asks() else panic("papers answer a request")
}
