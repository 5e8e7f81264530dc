// A case's account of its days, to print for a hearing or for the office's file.
import icons { Icon }
import extra/data_table { column }
import ../../share/timeline { Timeline }
import ../../src/thread { ShownThread }
import ./day_bar { DayBar, Legend }
import ./layout { Shell }
import ./promise_list { PromiseList }
import ./request_words { label_of, words_of }
import ./stamp { Stamp }
import ./standing { ClockNotice, Figures }
import ./stretches { Stretch, stretches_of }
import ./words { days, full_date, short_date }

view RecordScreen(id: Text) at "/cases/{id}/record" in Shell {
  live thread = await Server.thread.show(id)
  live timeline = @thread.timeline

  <title>"Record of days: {@thread.address}"</title>
  <header>
    <hgroup>
      <h1>"Record of days"</h1>
      <p><span class="typed">{@thread.address}</span> ", as of {full_date(@timeline.today)}"</p>
    </hgroup>
    <a class="button screen-only" href="/cases/{id}">"Back to the thread"</a>
    <button class="primary screen-only" on.click={Window.print()}>
      <Icon name={icons.printer}/>
      "Print"
    </button>
  </header>
  <ClockNotice thread={@thread}/>
  <p class="policy">
    "The tenant is " <span class="typed">{@thread.names.tenant}</span>
    ", the landlord " <span class="typed">{@thread.names.landlord}</span>
    " and the caseworker " <span class="typed">{@thread.names.caseworker}</span> ". "
    "A day is added back once if any request to the office was open at its end, which is midnight, {@thread.zone.title}."
  </p>
  <div class="card stack">
    <Figures timeline={@timeline}/>
    <DayBar timeline={@timeline}/>
    <Legend timeline={@timeline}/>
  </div>
  <Stretches thread={@thread}/>
  <UncountedPapers thread={@thread}/>
  <PromiseList thread={@thread}/>
}

fn dates_of(stretch: Stretch, timeline: Timeline) -> Text {
  (first, last) = (stretch.first_day, stretch.first_day + stretch.length - 1)
  if first == last {
    short_date(first, timeline)
  } else {
    "{short_date(first, timeline)} to {short_date(last, timeline)}"
  }
}

view Stretches(thread: ShownThread) {
  live stretches = stretches_of(thread.timeline)
  live columns = [
    column("dates", "Days", width: 170, cell_class: "wrap", has_data: false),
    column("open", "Open at each day's end", cell_class: "wrap", has_data: false),
    column("added_back", "Added back", sortable: false, width: 120),
    column("deadline", "Deadline", sortable: false, width: 130),
  ]
  live table = data_table.table(@stretches, it => "{it.first_day}", @columns, is_paged: false)

  if @stretches.is_empty() {
    <p class="empty">"No day has ended yet."</p>
  } else {
    <data_table.Table table={@table} label="Days">
      view cell(stretch, field) {
        match field {
          "dates" => "{dates_of(stretch, thread.timeline)}"
          "open" => <RequestList thread={thread} requests={stretch.requests}/>
          "added_back" => if stretch.added_back > 0 {
            <strong>{days(stretch.added_back)}</strong>
          } else {
            "None"
          }
          else => "{short_date(stretch.deadline, thread.timeline)}"
        }
      }
    </data_table.Table>
  }
}

// The rows leave out a review that began today or ended on its first day, but its stamp still
// matters.
view UncountedPapers(thread: ShownThread) {
  live reviews = thread.timeline.waits.filter(wait => {
    is_in_a_row = wait.asked_on < thread.timeline.today and wait.is_open_at_end_of(wait.asked_on)
    thread.messages[wait.request].act is :papers(_, _) and not is_in_a_row
  })

  if @reviews.is_empty() { return }
  <h2>"Papers whose review has taken no day"</h2>
  <RequestList thread={thread} requests={@reviews.map(wait => wait.request)}/>
}

view RequestList(thread: ShownThread, requests: List<Int>) {
  <div class="open">
    if requests.is_empty() { <span class="muted">"Nothing"</span> }
    for number in requests key number {
      request = thread.messages[number]
      if request.act.asks() is some(asked) {
        <p class={asked.name}>
          <strong>"{label_of(request, asked)}: "</strong>
          <span class="typed">{words_of(thread, number)}</span>
          <Stamp thread={thread} message={request}/>
        </p>
      }
    }
  </div>
}
