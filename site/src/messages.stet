// A thread's messages, newest first, under the day on which they were sent.
import avatar { Avatar }
import ../../src/thread { ShownMessage, ShownThread }
import ./words { clock_time, weekday_date }

pub view Messages(thread: ShownThread) {
  if thread.messages.is_empty() { <p class="empty">"Nobody has written yet."</p> }
  for message in thread.messages.reversed() {
    if thread.messages.get(message.number + 1)?.day != message.day {
      <h3 class="day-heading">
        if message.day == thread.today { "Today" } else { {weekday_date(message.day)} }
      </h3>
    }
    <MessageCard thread={thread} message={message}/>
  }
}

view MessageCard(thread: ShownThread, message: ShownMessage) {
  <article class="message {message.party.name}" id="message-{message.number}">
    <Avatar name={message.author}/>
    <div class="body">
      <div class="byline">
        <strong class="author">{message.author}</strong>
        <span class="side">{message.party.title}</span>
        <time datetime="{message.sent_at}">{clock_time(message.sent_at, thread.zone)}</time>
      </div>
      <p class="text">{message.text}</p>
    </div>
  </article>
}
