// What a request is called and how it stands, which are the same on every screen.
import ../../share/act { Kind }
import ../../share/party { Party }
import ../../src/thread { ShownMessage, ShownThread }

pub fn kind_of(request: ShownMessage) -> Kind { request.act.kind(request.party) }

// What goes before a request's words in a list, as in "To the landlord".
pub fn label_of(request: ShownMessage, asked: Party) -> Text {
  match kind_of(request) {
    :request => "To {asked.phrase}"
    :review => "Review by the office"
    :task => "Task for the office"
  }
}

// A review goes by the words of the request that was answered.
pub fn words_of(thread: ShownThread, number: Int) -> Text {
  request = thread.messages[number]
  if request.act is :answer_for_review(answered) | :papers(answered, _) {
    thread.messages[answered].text
  } else {
    request.text
  }
}

// As in "Answered Mar 4" or "Still open". `write_date` writes the day on which it ended.
pub fn status_of(thread: ShownThread, request: ShownMessage, write_date: fn(Int) -> Text) -> Text {
  number = request.ended_by else {
    return if thread.timeline.is_closed { "Open when the case closed" } else { "Still open" }
  }

  ending = thread.messages[number]
  "{if ending.act is :withdrawal(_) { "Withdrawn" } else { "Answered" }} {write_date(ending.day)}"
}
