// The form in which a party sends a message, makes a request, or answers or promises one. The
// caseworker also records papers in it.
import icons { Icon }
import time
import ../../share/act { Act, may_ask, most_days_promised, opens_review }
import ../../share/party { Party }
import ../../share/timeline { Timeline }
import ../../src/thread { ShownThread }
import ./request_words { words_of }
import ./words { date_of }
import ../../src/posting

// What the form is set to send.
pub type Intent =
  | sending(Act)
  | answering(request: Int, next: Next)
  | promising(request: Int)
  | recording(request: Int, stamped: time.Date?)

pub type Next = undecided | nobody | party(Party)

// The office's work is lost from the count if nobody is next, so its caseworker has to choose that.
pub fn start_answer(thread: ShownThread, request: Int) -> Intent {
  :answering(request, if thread.my_party is :office { :undecided } else { :nobody })
}

pub fn start_papers(thread: ShownThread, request: Int) -> Intent {
  :recording(request, date_of(thread.timeline.today))
}

// This is none while there's still something to choose.
fn act_for(thread: ShownThread, intent: Intent, date: time.Date?) -> Act? {
  match intent {
    :sending(act) => act
    :answering(request, _) if opens_review(thread.messages[request].party, thread.my_party) =>
      :answer_for_review(request)
    :answering(_, :undecided) => none
    :answering(request, :nobody) => :answer(request)
    :answering(request, :party(next)) => :answer_with_next(request, next)
    :promising(request) => :promise(request, (try date).day_number())
    :recording(request, stamped) => :papers(request, (try stamped).day_number())
  }
}

// The form empties once it has been sent, so it takes nothing while `is_sending`. Nor may anything
// else that sets `intent`.
pub view Composer(thread: ShownThread, edit intent: Intent, edit is_sending: Bool) {
  var date: time.Date? = none
  live act = act_for(thread, @intent, @date)

  // allow(unchecked-edit): it adds a message, and shows nothing that it replaces.
  <form
    class="card composer"
    on.submit={
      chosen = @act else return
      @is_sending = true
      on_exit(() => @is_sending = false)
      await Server.posting.post(thread.id, chosen, form)
      form.reset()
      @date = none
      @intent = :sending(:remark)
    }
  >
    <fieldset disabled={@is_sending}>
      if @intent is :recording(number, _) {
        <Subject label="Received on paper" words={words_of(thread, number)} intent={edit @intent}/>
      } else if @intent is :answering(number, _) | :promising(number) {
        <Subject label="Answering" words={words_of(thread, number)} intent={edit @intent}/>
        <div class="segmented" role="group" aria-label="Is it done?">
          <Choice
            intent={edit @intent}
            choice={if @intent is :promising(_) { start_answer(thread, number) } else { @intent }}
          >
            "It's done"
          </Choice>
          <Choice intent={edit @intent} choice={:promising(number)}>"Promise a date"</Choice>
        </div>
      } else {
        <div class="segmented" role="group" aria-label="What to send">
          <Choice intent={edit @intent} choice={:sending(:remark)}>"Message"</Choice>
          for party in Party.all if may_ask(thread.my_party, party) key party {
            <Choice intent={edit @intent} choice={:sending(:request(party))}>
              if party == thread.my_party { "Office task" } else { "Ask {party.phrase}" }
            </Choice>
          }
        </div>
      }
      <div><textarea id="composer" name="text" aria-label="Your message" required></textarea></div>
      <div>
        <label class="attach">
          <input
            type="file"
            name="file"
            aria-label="Attach a PDF or photo"
            accept="application/pdf,image/jpeg,image/png"
          />
          <small>"A PDF or photo, up to 10 MB. All three of you can open it."</small>
        </label>
      </div>
      if @intent is :answering(number, _) and @act is not some(:answer_for_review(_)) {
        <WhoIsNext thread={thread} request={number} intent={edit @intent}/>
      }
      if @intent is :promising(_) {
        <div>
          <label class="next">
            <strong>"Promised for"</strong>
            <input
              type="date"
              value={edit @date}
              min="{date_of(thread.timeline.today)}"
              max="{date_of(thread.timeline.today + most_days_promised)}"
            />
          </label>
        </div>
      }
      if @intent is :recording(number, stamped) {
        <div>
          <label class="next">
            <strong>"Day stamped on the papers"</strong>
            <input
              type="date"
              key={number}
              value={stamped}
              on.input={@intent = :recording(number, value)}
              min="{date_of(thread.messages[number].day)}"
              max="{date_of(thread.timeline.today)}"
            />
          </label>
        </div>
      }
    </fieldset>
    <div class="send">
      <p class="muted">
        match @act {
          _ if @is_sending => "Sending. You can write again once this has arrived."
          some(act) => "{consequence(act, thread.timeline)}"
          none if @intent is :promising(_) | :recording(_, _) => "Choose a date."
          none => "Choose who's next."
        }
      </p>
      <button class="primary" disabled={@act is none}>
        match @intent {
          :sending(:request(party)) if party == thread.my_party => "Record task"
          :sending(:request(_)) => "Send request"
          :sending(_) => "Send"
          :answering(_, _) => "Send answer"
          :promising(_) => "Send promise"
          :recording(_, _) => "Record papers"
        }
      </button>
    </div>
  </form>
}

// The request that the form is about.
view Subject(label: Str, words: Str, edit intent: Intent) {
  <div class="answering">
    <p class="typed"><strong>"{label}: "</strong> {words}</p>
    <button
      type="button"
      class="ghost icon small"
      aria-label="Send as a message instead"
      on.click={@intent = :sending(:remark)}
    >
      <Icon name={icons.x}/>
    </button>
  </div>
}

view WhoIsNext(thread: ShownThread, request: Int, edit intent: Intent) {
  <div class="next" role="group" aria-label="Who's next?">
    <strong>"Who's next?"</strong>
    <div class="segmented">
      for party in Party.all if may_ask(thread.my_party, party) key party {
        <Choice intent={edit @intent} choice={:answering(request, :party(party))}>
          {party.title}
        </Choice>
      }
      <Choice intent={edit @intent} choice={:answering(request, :nobody)}>"Nobody"</Choice>
    </div>
  </div>
}

view Choice(edit intent: Intent, choice: Intent, children: view()) {
  <button type="button" aria-pressed={@intent == choice} on.click={@intent = choice}>
    children()
  </button>
}

// A plain message doesn't stop the clock, so people are told what theirs will do before it's sent.
fn consequence(act: Act, timeline: Timeline) -> Text {
  match act {
    :request(party) => wait_on(party, timeline)
    :answer(_) => "This ends the wait. If it isn't done yet, promise a date instead."
    :answer_with_next(_, next) =>
      "This ends the wait, and asks {next.phrase} in the same words. {wait_on(next, timeline)}"
    :answer_for_review(_) =>
      "This ends your wait, and asks the office to review your answer. {wait_on(:office, timeline)}"
    :papers(_, _) => "This ends the wait and opens the office's review today, whatever day is stamped. {wait_on(:office, timeline)}"
    :promise(_, _) => "The request stays open, and the wait goes on. All three of you see the date."
    :remark | :withdrawal(_) => "A message starts no wait. If you need something, ask for it."
  }
}

fn wait_on(party: Party, timeline: Timeline) -> Text {
  match party {
    :office if timeline.is_ahead_of_clock() =>
      "No days are being counted, so none is added back yet."
    :office => "Each day that ends before the office answers is added back."
    :tenant | :landlord => "The wait is {party.phrase}'s until they answer."
  }
}
