// The dialog in which a caseworker closes a case.
import calls
import widgets/dialog
import ../../share/outcome { Outcome }
import ../../src/closing
import ../../src/thread { ShownThread }

pub view CloseDialog(thread: ShownThread, on.close) {
  live open_requests = thread.timeline.open_waits().map(wait => wait.request)
  live decision = calls.deciding_on(@open_requests)

  <dialog.Dialog aria-label="Close this case" on.close={on.close()}>
    <form
      on.submit={
        await Server.closing.close(thread.id, @decision.seen, form)
        on.close()
      }
    >
      <h2>"Close this case"</h2>
      <fieldset>
        <legend>"How did it end?"</legend>
        for outcome in Outcome.all key outcome {
          <label>
            <input type="radio" name="outcome" value={outcome.name} required/> {outcome.title}
          </label>
        }
      </fieldset>
      if not @open_requests.is_empty() {
        <p class="alert warning">
          "{@open_requests.size.with_noun("request is", "requests are")} still open, and will go unanswered."
        </p>
      }
      <p class="muted">"All three of you can still read the thread, but nobody can add to it."</p>
      <footer>
        <button type="button" on.click={on.close()}>"Cancel"</button>
        <button class="primary">"Close it for good"</button>
      </footer>
    </form>
  </dialog.Dialog>
}
