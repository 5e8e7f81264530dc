// A thread's messages, newest first, under the day on which they were sent.
import avatar { Avatar }
import icons { Icon }
import ../../share/party { Party }
import ../../src/thread { ShownMessage, ShownThread }
import ./asking_again { repeatable }
import ./request_words { kind_of, status_of, words_of }
import ./words { clock_time, promised_for, received_on_paper, short_date, weekday_date }
import ../../src/posting
import ../../src/unread

pub view Messages(thread: ShownThread) {
  // This keeps its first value, so that what's new stays marked while it's being read.
  var first_new = thread.first_unread
  live count = thread.messages.size
  live to_repeat = repeatable(thread)

  task mark_read {
    restart on @count

    // If this fails, the messages just stay new, which isn't worth a notice.
    if @count > thread.first_unread {
      await Server.unread.mark_read(thread.id, @count) catch _ {}
    }
  }

  if thread.messages.is_empty() { <p class="empty">"Nobody has written yet."</p> }
  for message in thread.messages.reversed() {
    if thread.messages.get(message.number + 1)?.day != message.day {
      <h3 class="day-heading">
        if thread.timeline.is_today(message.day) {
          "Today"
        } else {
          {weekday_date(message.day, thread.timeline)}
        }
      </h3>
    }
    <MessageCard
      thread={thread}
      message={message}
      is_new={message.number >= @first_new and message.party != thread.my_party}
      may_repeat={@to_repeat.has(message.number)}
    />
  }
}

view MessageCard(thread: ShownThread, message: ShownMessage, is_new: Bool, may_repeat: Bool) {
  <article class="message {message.party.name}" id="message-{message.number}">
    <Avatar name={message.author}/>
    <div class="body">
      <div class="byline">
        <strong class="author typed">{message.author}</strong>
        <span class="side">{message.party.title}</span>
        <time datetime="{message.sent_at}">{clock_time(message.sent_at, thread.zone)}</time>
        if is_new { <span class="unread">"New"</span> }
      </div>
      if message.act.replies_to() is some(number) {
        <Quote thread={thread} reply={message} number={number}/>
      }
      // A request has the message's words, unless it's a review.
      if message.act.asks() is none or kind_of(message) is :review {
        <p class="text typed">{message.text}</p>
      }
      if message.act.asks() is some(asked) {
        <Request thread={thread} request={message} asked={asked} may_repeat={may_repeat}/>
      }
      if message.file_name is some(name) {
        <a
          class="attachment"
          href="/files/{thread.id}/{message.number}"
          target="_blank"
          rel="external"
        >
          <Icon name={icons.paperclip}/>
          <span class="typed">{name}</span>
        </a>
      }
    </div>
  </article>
}

view Request(thread: ShownThread, request: ShownMessage, asked: Party, may_repeat: Bool) {
  <div class="asked {asked.name}">
    <span class="act">
      match kind_of(request) {
        :request => "Asked {asked.phrase}"
        :review => "Opened a review by the office"
        :task => "Recorded a task for the office"
      }
    </span>
    <p class="text typed">{words_of(thread, request.number)}</p>
    <div class="byline">
      <span class="outcome">
        {status_of(thread, request, day => short_date(day, thread.timeline))}
      </span>
      if may_repeat {
        <button
          class="link"
          on.click={await Server.posting.post(thread.id, :request(asked), request.text)}
        >
          "Ask again"
        </button>
      }
    </div>
  </div>
}

// The request with this number, and what `reply` does to it.
view Quote(thread: ShownThread, reply: ShownMessage, number: Int) {
  <a class="quote typed" href="#message-{number}">
    <span class="act">
      match reply.act {
        :withdrawal(_) => "Withdrew a request"
        :promise(_, day) => "{promised_for(day, thread.timeline)}"
        :papers(_, stamped) => "{received_on_paper(stamped, thread.timeline)}"
        else => "Answered a {kind_of(thread.messages[number]).name}"
      }
    </span>
    {words_of(thread, number)}
  </a>
}
