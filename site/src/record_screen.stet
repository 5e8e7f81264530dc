// A case's account of its days, to print for a hearing or for the office's file.
import fields
import icons { Icon }
import extra/data_table { column }
import ../../share/timeline { Timeline }
import ../../src/thread { ShownThread }
import ./day_bar { DayBar, Legend }
import ./layout { Shell }
import ./standing { Figures }
import ./words { days, full_date, short_date }

view RecordScreen(id: Text) at "/cases/{id}/record" in Shell {
  live thread = await Server.thread.show(id)
  live timeline = @thread.timeline

  <title>"Record of days: {@thread.address}"</title>
  <header>
    <hgroup>
      <h1>"Record of days"</h1>
      <p>"{@thread.address}, as of {full_date(@timeline.today)}"</p>
    </hgroup>
    <a class="button screen-only" href="/cases/{id}">"Back to the thread"</a>
    <button class="primary screen-only" on.click={Window.print()}>
      <Icon name={icons.printer}/>
      "Print"
    </button>
  </header>
  <p class="policy">
    "The tenant is {@thread.names.tenant}, the landlord {@thread.names.landlord} and the caseworker {@thread.names.caseworker}. "
    "A day is added back once if any request to the office was open at its end, which is midnight, {@thread.zone.title}."
  </p>
  <div class="card stack">
    <Figures timeline={@timeline}/>
    <DayBar timeline={@timeline}/>
    <Legend timeline={@timeline}/>
  </div>
  <Stretches thread={@thread}/>
}

// Days in a row that ended with the same requests open. `deadline` is where they left it.
pub data Stretch {
  first_day: Int,
  length: Int,
  requests: List<Int>,
  added_back: Int,
  deadline: Int,
}

pub Stretch is fields.Fields

fn stretches_of(timeline: Timeline) -> List<Stretch> {
  var stretches = List<Stretch>(), deadline: Int = timeline.original_deadline
  for day in timeline.first_day..timeline.today {
    requests = timeline.waits.filter(wait => wait.is_open_at_end_of(day)).map(wait => wait.request)
    if stretches.last()?.requests != requests {
      stretches.push(Stretch { first_day: day, length: 0, requests, added_back: 0, deadline })
    }

    edit stretch = stretches[stretches.size - 1]
    stretch.length += 1
    if timeline.waited_on(:office, day) {
      deadline += 1
      stretch.added_back += 1
      stretch.deadline = deadline
    }
  }

  stretches
}

fn Stretch.dates(self) -> Text {
  first = short_date(@first_day)
  if @length == 1 { first } else { "{first} to {short_date(@first_day + @length - 1)}" }
}

view Stretches(thread: ShownThread) {
  live stretches = stretches_of(thread.timeline)
  live columns = [
    column("dates", "Days", width: 170, has_data: false),
    column("open", "Open at each day's end", cell_class: "wrap", has_data: false),
    column("added_back", "Added back", sortable: false, width: 120),
    column("deadline", "Deadline", sortable: false, width: 110),
  ]
  live table = data_table.table(@stretches, it => "{it.first_day}", @columns, is_paged: false)

  if @stretches.is_empty() {
    <p class="empty">"No day has ended yet."</p>
  } else {
    <data_table.Table table={@table} label="Days">
      view cell(stretch, field) {
        match field {
          "dates" => "{stretch.dates()}"
          "open" => <OpenAtEnd thread={thread} requests={stretch.requests}/>
          "added_back" => if stretch.added_back > 0 {
            <strong>{days(stretch.added_back)}</strong>
          } else {
            "None"
          }
          else => "{short_date(stretch.deadline)}"
        }
      }
    </data_table.Table>
  }
}

view OpenAtEnd(thread: ShownThread, requests: List<Int>) {
  <div class="open">
    if requests.is_empty() { <span class="muted">"Nothing"</span> }
    for number in requests key number {
      request = thread.messages[number]
      if request.act is :request(asked) {
        <p class={asked.name}><strong>"To {asked.phrase}: "</strong> {request.text}</p>
      }
    }
  </div>
}
