// What the form in a thread is set to send, and what it says about that.
import time
import ../../share/act { Act, opens_review }
import ../../share/calendar { Day }
import ../../share/party { Party }
import ../../share/timeline { Timeline }
import ../../src/thread { ShownThread }
import ./words { date_of }

// This holds whatever starts afresh with each choice. A stamp does, since it belongs to one
// request's papers. A promise's date doesn't: like the words, it's kept until something is sent.
pub type Intent =
  | remarking
  | asking(Party)
  | answering(request: Int, next: Next)
  | promising(request: Int)
  | recording(request: Int, stamped: time.Date?)

pub type Next = undecided | nobody | party(Party)

// The office's work is lost from the count if nobody is next, so its caseworker has to choose that.
pub fn start_answer(thread: ShownThread, request: Int) -> Intent {
  :answering(request, if thread.my_party is :office { :undecided } else { :nobody })
}

pub fn start_papers(thread: ShownThread, request: Int) -> Intent {
  :recording(request, date_of(thread.timeline.today))
}

// Whether the reader's answer to this request will open a review, and so can't name who is next.
pub fn is_reviewed(thread: ShownThread, request: Int) -> Bool {
  opens_review(thread.messages[request].party, thread.my_party)
}

// The label of the form's button, what pressing it sends, and the note beside it. There's no act
// while something is still to be chosen.
pub data Plan { button: Text, act: Act?, note: Text }

pub fn plan_for(thread: ShownThread, intent: Intent, promised: time.Date?) -> Plan {
  match intent {
    :remarking => ready(thread, "Send", :remark)
    :asking(party) if party == thread.my_party => ready(thread, "Record task", :request(party))
    :asking(party) => ready(thread, "Send request", :request(party))
    :answering(request, next) => match answer_for(thread, request, next) {
      some(answer) => ready(thread, "Send answer", answer)
      none => Plan { button: "Send answer", act: none, note: "Choose who's next." }
    }
    :promising(request) => dated(thread, "Send promise", promised, day => :promise(request, day))
    :recording(request, stamped) =>
      dated(thread, "Record papers", stamped, day => :papers(request, day))
  }
}

fn ready(thread: ShownThread, button: Str, act: Act) -> Plan {
  Plan { button, act, note: consequence(act, thread.timeline) }
}

fn dated(thread: ShownThread, button: Str, date: time.Date?, act_on: fn(Day) -> Act) -> Plan {
  chosen = date else return Plan { button, act: none, note: "Choose a date." }
  ready(thread, button, act_on(chosen.day_number()))
}

fn answer_for(thread: ShownThread, request: Int, next: Next) -> Act? {
  if is_reviewed(thread, request) { return :answer_for_review(request) }
  match next {
    :undecided => none
    :nobody => :answer(request)
    :party(party) => :answer_with_next(request, party)
  }
}

// A plain message doesn't stop the clock, so people are told what theirs will do before it's sent.
fn consequence(act: Act, timeline: Timeline) -> Text {
  match act {
    :request(party) => wait_on(party, timeline)
    :answer(_) => "This ends the wait. If it isn't done yet, promise a date instead."
    :answer_with_next(_, next) =>
      "This ends the wait, and asks {next.phrase} in the same words. {wait_on(next, timeline)}"
    :answer_for_review(_) =>
      "This ends your wait, and asks the office to review your answer. {wait_on(:office, timeline)}"
    :papers(_, _) => "This ends the wait and opens the office's review today, whatever day is stamped. {wait_on(:office, timeline)}"
    :promise(_, _) => "The request stays open, and the wait goes on. All three of you see the date."
    :remark | :withdrawal(_) => "A message starts no wait. If you need something, ask for it."
  }
}

fn wait_on(party: Party, timeline: Timeline) -> Text {
  match party {
    :office if timeline.is_ahead_of_clock() =>
      "No days are being counted, so none is added back yet."
    :office => "Each day that ends before the office answers is added back."
    :tenant | :landlord => "The wait is {party.phrase}'s until they answer."
  }
}
