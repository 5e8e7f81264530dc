// The form in which a party sends a message, makes a request or answers one.
import icons { Icon }
import ../../share/act { Act, may_ask }
import ../../share/party { Party }
import ../../share/timeline { Timeline }
import ../../src/thread { ShownThread }
import ../../src/posting

pub view Composer(thread: ShownThread, edit act: Act) {
  <form
    class="card composer"
    on.submit={
      await Server.posting.post(thread.id, @act, form)
      form.reset()
      @act = :remark
    }
  >
    if @act is :answer(number) {
      <div class="answering">
        <p><strong>"Answering: "</strong> {thread.messages.get(number)?.text else ""}</p>
        <button
          type="button"
          class="ghost icon small"
          aria-label="Send as a message instead"
          on.click={@act = :remark}
        >
          <Icon name={icons.x}/>
        </button>
      </div>
    } else {
      <div class="segmented" role="group" aria-label="What to send">
        <Choice act={edit @act} choice={:remark}>"Message"</Choice>
        for party in Party.all if may_ask(thread.my_party, party) key party {
          <Choice act={edit @act} choice={:request(party)}>
            if party == thread.my_party { "Office task" } else { "Ask {party.phrase}" }
          </Choice>
        }
      </div>
    }
    <div><textarea id="composer" name="text" aria-label="Your message" required></textarea></div>
    <div>
      <label class="attach">
        <input
          type="file"
          name="file"
          aria-label="Attach a PDF or photo"
          accept="application/pdf,image/jpeg,image/png"
        />
        <small>"A PDF or photo, up to 10 MB. All three of you can open it."</small>
      </label>
    </div>
    <div class="send">
      <p class="muted">{consequence(@act, thread.timeline)}</p>
      <button class="primary">
        match @act {
          :request(party) if party == thread.my_party => "Record task"
          :request(_) => "Send request"
          :answer(_) => "Send answer"
          else => "Send"
        }
      </button>
    </div>
  </form>
}

view Choice(edit act: Act, choice: Act, children: view()) {
  <button type="button" aria-pressed={@act == choice} on.click={@act = choice}>children()</button>
}

// A plain message doesn't stop the clock, so people are told what theirs will do before it's sent.
fn consequence(act: Act, timeline: Timeline) -> Text {
  match act {
    :request(:office) if timeline.is_ahead_of_clock() =>
      "No days are being counted, so none is added back yet."
    :request(:office) => "Each day that ends before the office answers is added back."
    :request(party) => "The wait is {party.phrase}'s until they answer."
    :answer(_) => "This ends the wait. If it isn't done yet, send a message instead."
    else => "A message starts no wait. If you need something, ask for it."
  }
}
