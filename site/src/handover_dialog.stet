// The dialog that asks who should take over. `on.choose` is given that caseworker's id.
import widgets/dialog
import ../../share/quoting { quoted_name }
import ../../src/handover

pub view HandoverDialog(title: Str, except: Str = "", children: view(), on.choose: Text, on.close) {
  live colleagues = Server.handover.colleagues()
  live choices = (@colleagues else []).filter(colleague => colleague.id != except)

  action choose(successor: Text) {
    skip if running

    await on.choose(successor)
  }

  <dialog.Dialog aria-label={title} on.close={on.close()}>
    <form on.submit={choose(form)}>
      <h2 class="typed">{title}</h2>
      <p class="muted">children()</p>
      if not @choices.is_empty() {
        <label>
          "New caseworker"
          <select name="successor" required>
            <option value="">"Choose…"</option>
            for colleague in @choices {
              <option value={colleague.id}>
                "{quoted_name(colleague.name)} ({colleague.email})"
              </option>
            }
          </select>
        </label>
      } else if @colleagues is not none {
        <p class="alert">"There's no other caseworker yet. A manager can invite one."</p>
      }
      <footer>
        <button type="button" on.click={on.close()}>"Cancel"</button>
        <button class="primary" disabled={@choices.is_empty()}>"Hand it over"</button>
      </footer>
    </form>
  </dialog.Dialog>
}
