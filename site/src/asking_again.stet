// An answer may not have settled the matter, and the app can't judge that. So whoever asked is
// offered "Ask again".
import ../../src/thread { ShownThread }

// The numbers of the requests that have that button for the thread's reader.
pub fn repeatable(thread: ShownThread) -> List<Int> {
  if thread.timeline.is_closed { return [] }
  var buttons = List<Int>()
  for message in thread.messages {
    if message.act.answers() is some(number) {
      answered = thread.messages[number]
      asker = answered.act.asker(answered.party, earlier => thread.messages[earlier].act)
      if asker == thread.my_party { buttons.push(number) }
    } else if message.act is :request(asked) and message.party == thread.my_party {
      // A request doesn't say which button sent it, so it uses up the newest that could have.
      matching = buttons.filter(number => {
        request = thread.messages[number]
        request.act.asks() == asked and request.text == message.text
      })

      if matching.max() is some(newest) { buttons.retain(number => number != newest) }
    }
  }

  buttons
}
