// The requests that are still open, beginning with those that wait on the reader.
import widgets/dialog
import ../../share/act { opens_review }
import ../../share/party { Party }
import ../../src/thread { ShownMessage, ShownThread }
import ./request_words { kind_of, label_of, words_of }
import ./words { days, promised_for, short_date }
import ../../src/posting

// `on.answer` is given the number of the request that the reader wants to answer, and `on.papers`
// that of the one whose papers have come in. Neither is offered while the form `is_sending`.
pub view OpenRequests(thread: ShownThread, is_sending: Bool, on.answer: Int, on.papers: Int) {
  live open = thread.timeline.open_waits().sorted_by(wait => wait.party != thread.my_party)

  <aside class="stack" aria-label="Open requests">
    <h2>"Open requests"</h2>
    if @open.is_empty() { <p class="muted">"Nobody is being waited on."</p> }
    for wait in @open key wait.request {
      <RequestCard
        thread={thread}
        request={thread.messages[wait.request]}
        asked={wait.party}
        is_sending={is_sending}
        on.answer={on.answer(wait.request)}
        on.papers={on.papers(wait.request)}
      />
    }
  </aside>
}

view RequestCard(
  thread: ShownThread,
  request: ShownMessage,
  asked: Party,
  is_sending: Bool,
  on.answer,
  on.papers,
) {
  live days_open = thread.timeline.today - request.day
  live words = words_of(thread, request.number)

  fn withdraw() {
    is_sure = await dialog.confirm(
      "Withdraw this request?",
      detail: if asked is :office {
        "It will stop adding days back. Those that were already added stay."
      } else {
        "The wait on {asked.phrase} will end."
      },
      accept: "Withdraw it",
    )
    if is_sure {
      await Server.posting.post(thread.id, :withdrawal(request.number), "This is no longer needed.")
    }
  }

  <article class="request {asked.name}">
    <div class="heading">
      <h3>
        if asked == thread.my_party { "Waiting on you" } else { "Waiting on {asked.phrase}" }
      </h3>
      <span class="age">
        if @days_open > 0 { {days(@days_open)} } else { "New" }
      </span>
    </div>
    if kind_of(request) is not :request { <p class="kind">{label_of(request, asked)}</p> }
    <p class="text typed">{@words}</p>
    if thread.timeline.promised_for(request.number) is some(day) {
      <p class="heading promise">
        <span>{promised_for(day, thread.timeline)}</span>
        if thread.timeline.days_overdue(request.number) is some(count) {
          <span class="badge danger">"{days(count)} overdue"</span>
        }
      </p>
    }
    <div class="heading">
      <a href="#message-{request.number}">
        <span class="typed">{request.author}</span> ", {short_date(request.day, thread.timeline)}"
      </a>
      if asked == thread.my_party {
        <button
          class="small primary"
          aria-label="Answer: {@words}"
          disabled={is_sending}
          on.click={on.answer()}
        >
          "Answer"
        </button>
      } else if request.party == thread.my_party and kind_of(request) is :request {
        <button class="small" aria-label="Withdraw: {@words}" on.click={await withdraw()}>
          "Withdraw"
        </button>
      }
    </div>
    if thread.my_party is :office and opens_review(request.party, asked) {
      <button
        class="small"
        aria-label="Received on paper: {@words}"
        disabled={is_sending}
        on.click={on.papers()}
      >
        "Received on paper"
      </button>
    }
  </article>
}
