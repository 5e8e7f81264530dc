// What a request is called, which is the same on every screen.
import ../../share/act { Kind }
import ../../share/party { Party }
import ../../src/thread { ShownMessage }

pub fn kind_of(request: ShownMessage) -> Kind { request.act.kind(request.party) }

// What goes before a request's words in a list, as in "To the landlord".
pub fn label_of(request: ShownMessage, asked: Party) -> Text {
  match kind_of(request) {
    :request => "To {asked.phrase}"
    :task => "Task for the office"
  }
}
