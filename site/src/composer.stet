// The form in which a party writes.
import ../../src/thread { ShownThread }

pub view Composer(thread: ShownThread) {
  <form
    class="card composer"
    on.submit={
      await Server.thread.post(thread.id, form)
      form.reset()
    }
  >
    <div><textarea name="text" aria-label="Your message" required></textarea></div>
    <footer><button class="primary">"Send"</button></footer>
  </form>
}
