// The form in which a party sends a message, makes a request, or answers or promises one. The
// caseworker also records papers in it.
import icons { Icon }
import time
import ../../share/act { may_ask, most_days_promised }
import ../../share/party { Party }
import ../../src/thread { ShownThread }
import ./intent { Intent, is_reviewed, plan_for, start_answer }
import ./request_words { words_of }
import ./words { date_of }
import ../../src/posting

// The form empties once it has been sent, so it takes nothing while `is_sending`. Nor may anything
// else that sets `intent`.
pub view Composer(thread: ShownThread, edit intent: Intent, edit is_sending: Bool) {
  var promised: time.Date? = none
  live plan = plan_for(thread, @intent, @promised)

  // allow(unchecked-edit): it adds a message, and shows nothing that it replaces.
  <form
    class="card composer"
    on.submit={
      act = @plan.act else return
      @is_sending = true
      on_exit(() => @is_sending = false)
      await Server.posting.post(thread.id, act, form)
      form.reset()
      @promised = none
      @intent = :remarking
    }
  >
    <fieldset disabled={@is_sending}>
      <Heading thread={thread} intent={edit @intent}/>
      <WordsAndFile/>
      <Details thread={thread} intent={edit @intent} promised={edit @promised}/>
    </fieldset>
    <div class="send">
      <p class="muted">
        if @is_sending {
          "Sending. You can write again once this has arrived."
        } else {
          {@plan.note}
        }
      </p>
      <button class="primary" disabled={@plan.act is none}>{@plan.button}</button>
    </div>
  </form>
}

// What goes above the words. Intents that share an arm keep the focus on the button that switches
// between them.
view Heading(thread: ShownThread, edit intent: Intent) {
  match @intent {
    :remarking | :asking(_) => <WhatToSend thread={thread} intent={edit @intent}/>
    :answering(request, _) | :promising(request) => {
      <Subject label="Answering" words={words_of(thread, request)} intent={edit @intent}/>
      <IsItDone thread={thread} request={request} intent={edit @intent}/>
    }
    :recording(request, _) => <Subject
      label="Received on paper"
      words={words_of(thread, request)}
      intent={edit @intent}
    />
  }
}

// These are drawn outside any match on the intent, or changing that would empty them.
view WordsAndFile() {
  <div><textarea id="composer" name="text" aria-label="Your message" required></textarea></div>
  <div>
    <label class="attach">
      <input
        type="file"
        name="file"
        aria-label="Attach a PDF or photo"
        accept="application/pdf,image/jpeg,image/png"
      />
      <small>"A PDF or photo, up to 10 MB. All three of you can open it."</small>
    </label>
  </div>
}

// What goes below the words.
view Details(thread: ShownThread, edit intent: Intent, edit promised: time.Date?) {
  live today = thread.timeline.today

  match @intent {
    :remarking | :asking(_) => {}
    :answering(request, _) => if not is_reviewed(thread, request) {
      <WhoIsNext thread={thread} request={request} intent={edit @intent}/>
    }
    :promising(_) => <DateField
      label="Promised for"
      first={@today}
      last={@today + most_days_promised}
      value={edit @promised}
    />
    :recording(request, stamped) => <DateField
      key={request}
      label="Day stamped on the papers"
      first={thread.messages[request].day}
      last={@today}
      value={stamped}
      on.input={@intent = :recording(request, value)}
    />
  }
}

view WhatToSend(thread: ShownThread, edit intent: Intent) {
  <div class="segmented" role="group" aria-label="What to send">
    <Choice intent={edit @intent} choice={:remarking}>"Message"</Choice>
    for party in Party.all if may_ask(thread.my_party, party) key party {
      <Choice intent={edit @intent} choice={:asking(party)}>
        if party == thread.my_party { "Office task" } else { "Ask {party.phrase}" }
      </Choice>
    }
  </div>
}

// The request that the form is about.
view Subject(label: Str, words: Str, edit intent: Intent) {
  <div class="answering">
    <p class="typed"><strong>"{label}: "</strong> {words}</p>
    <button
      type="button"
      class="ghost icon small"
      aria-label="Send as a message instead"
      on.click={@intent = :remarking}
    >
      <Icon name={icons.x}/>
    </button>
  </div>
}

view IsItDone(thread: ShownThread, request: Int, edit intent: Intent) {
  // Pressing "It's done" during an answer keeps whoever was chosen as next.
  live done = if @intent is :promising(_) { start_answer(thread, request) } else { @intent }

  <div class="segmented" role="group" aria-label="Is it done?">
    <Choice intent={edit @intent} choice={@done}>"It's done"</Choice>
    <Choice intent={edit @intent} choice={:promising(request)}>"Promise a date"</Choice>
  </div>
}

view WhoIsNext(thread: ShownThread, request: Int, edit intent: Intent) {
  <div class="next" role="group" aria-label="Who's next?">
    <strong>"Who's next?"</strong>
    <div class="segmented">
      for party in Party.all if may_ask(thread.my_party, party) key party {
        <Choice intent={edit @intent} choice={:answering(request, :party(party))}>
          {party.title}
        </Choice>
      }
      <Choice intent={edit @intent} choice={:answering(request, :nobody)}>"Nobody"</Choice>
    </div>
  </div>
}

view DateField(label: Str, first: Int, last: Int, ...input) {
  <div>
    <label class="next">
      <strong>{label}</strong>
      <input type="date" min="{date_of(first)}" max="{date_of(last)}" .../>
    </label>
  </div>
}

view Choice(edit intent: Intent, choice: Intent, children: view()) {
  <button type="button" aria-pressed={@intent == choice} on.click={@intent = choice}>
    children()
  </button>
}
