// Where a case stands: its deadline, its bar, and the story of any one day.
import icons { Icon }
import ../../share/timeline { Timeline }
import ../../src/thread { ShownThread }
import ./day_bar { DayBar, Legend }
import ./request_words { label_of, words_of }
import ./words { day_story, days, full_date, short_date, time_left, weekday_date }

pub view Standing(thread: ShownThread) {
  live timeline = thread.timeline

  // None follows today, even past midnight.
  var picked: Int? = none

  <section class="card standing" aria-label="Deadline">
    <Figures timeline={@timeline}/>
    <DayBar timeline={@timeline} picked={@picked} on.pick={@picked = value}/>
    <div class="below">
      <DayDetail thread={thread} day={@picked else @timeline.today} on.pick={@picked = value}/>
      <Legend timeline={@timeline}/>
    </div>
  </section>
}

pub view ClockNotice(thread: ShownThread) {
  live timeline = thread.timeline

  if @timeline.is_ahead_of_clock() {
    <div class="alert warning ahead" role="status">
      <p>
        <strong>"No days are being counted."</strong>
        " This case is at {full_date(@timeline.today)},"
        " but the server's clock is at {full_date(@timeline.today - @timeline.days_ahead)}."
      </p>
      if thread.my_party is :office {
        <p>"If the clock is right now, close this case as a mistake and open it again."</p>
      }
    </div>
  }
}

pub view Figures(timeline: Timeline) {
  live added = timeline.days_added_back()
  live is_paused = timeline.waited_on(:office, timeline.today)
    and timeline.days_left() >= 0
    and not timeline.is_ahead_of_clock()

  <dl class="figures">
    <div>
      <dt>"Deadline"</dt>
      <dd class="figure">{weekday_date(timeline.deadline(), timeline)}</dd>
      <dd>
        if @added > 0 {
          "It was {short_date(timeline.original_deadline, timeline)}"
        } else {
          "As first set"
        }
      </dd>
    </div>
    <div>
      if timeline.is_closed {
        <dt>"Closed"</dt>
        <dd class="figure">{short_date(timeline.today, timeline)}</dd>
      } else {
        <dt>"Time left"</dt>
        <dd class="figure" class.danger={timeline.is_running_short()}>{time_left(timeline)}</dd>
        if @is_paused { <dd>"Paused until the office answers"</dd> }
      }
    </div>
    <div class="office">
      <dt>"Added back"</dt>
      <dd class="figure">{days(@added)}</dd>
      <dd>"Spent waiting on the office"</dd>
    </div>
  </dl>
  if timeline.ran_out_on() is some(day) and day < timeline.deadline() {
    <p class="ran-out">
      "The voucher ran out at the end of " <strong>{full_date(day)}</strong>
      ", and {timeline.deadline() - day} of the added days came after that."
    </p>
  }
}

view DayDetail(thread: ShownThread, day: Int, on.pick: Int) {
  live timeline = thread.timeline

  <div class="day-detail">
    <div class="steps">
      <button
        class="icon small"
        aria-label="Day before"
        disabled={day <= @timeline.first_day}
        on.click={on.pick(day - 1)}
      >
        <Icon name={icons.chevron_left}/>
      </button>
      <button
        class="icon small"
        aria-label="Day after"
        disabled={day >= @timeline.today}
        on.click={on.pick(day + 1)}
      >
        <Icon name={icons.chevron_right}/>
      </button>
    </div>
    <div class="told" aria-live="polite">
      <p class="story">{day_story(@timeline, day)}</p>

      // Today's requests are already listed beside the thread.
      for wait in @timeline.waits
          if day < @timeline.today and wait.is_open_at_end_of(day)
          key wait.request {
        <a class="reason typed {wait.party.name}" href="#message-{wait.request}">
          <strong>"{label_of(thread.messages[wait.request], wait.party)}: "</strong>
          {words_of(thread, wait.request)}
        </a>
      }
    </div>
  </div>
}
