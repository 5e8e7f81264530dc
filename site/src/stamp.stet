// The line in the record that gives the day stamped on papers. Any other message has none.
import ../../src/thread { ShownMessage, ShownThread }
import ./words { received_on_paper }

pub view Stamp(thread: ShownThread, message: ShownMessage) {
  if message.act is :papers(_, stamped) {
    <small>{received_on_paper(stamped, thread.timeline)}</small>
  }
}
