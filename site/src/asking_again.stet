// An answer may not have settled the matter, and the app can't judge that. So whoever asked is
// offered "Ask again".
import ../../src/thread { ShownThread }
import ./request_words { asker_of }

// The numbers of the requests that have that button for the thread's reader.
pub fn repeatable(thread: ShownThread) -> List<Int> {
  if thread.timeline.is_closed { return [] }
  requests = thread.messages.filter(request => {
    ending = request.ended_by else return false
    asker_of(thread, request) == thread.my_party
      and thread.messages[ending].act.answers() == request.number
      and not thread.messages[request.number + 1..].any(later => {
        later.act.asks() == request.act.asks()
          and later.act is not :papers(_, _)
          and later.text == request.text
      })
  })

  requests.map(request => request.number)
}
