// Every promise in a case, oldest first, for its record.
import fields
import extra/data_table { column }
import ../../src/thread { ShownThread }
import ./request_words { label_of, status_of, words_of }
import ./stamp { Stamp }
import ./words { clock_time, full_date }

// `number` is the message that gave the promise.
pub data PromiseRow { number: Int, request: Int, promised_for: Int }

pub PromiseRow is fields.Fields

fn rows_of(thread: ShownThread) -> List<PromiseRow> {
  thread.messages.filter_map(message => {
    :promise(request, day) = message.act else return none
    PromiseRow { number: message.number, request, promised_for: day }
  })
}

pub view PromiseList(thread: ShownThread) {
  live rows = rows_of(thread)
  live columns = [
    column("words", "Request", cell_class: "wrap", has_data: false),
    column("given", "Given by", width: 220, cell_class: "wrap", has_data: false),
    column("date", "Promised for", width: 140, has_data: false),
    column("ended", "Request ended", width: 220, cell_class: "wrap", has_data: false),
  ]

  // They're all on one page, since a table with no pages draws only the rows that are in view.
  live query = data_table.Query { page_size: max(1, @rows.size) }
  live table = data_table.table(@rows, it => "{it.number}", @columns, query: @query)

  if @rows.is_empty() { return }
  <h2>"Promises"</h2>
  <data_table.Table table={@table} label="Promises" class="promises">
    view cell(row, field) {
      (promise, request) = (thread.messages[row.number], thread.messages[row.request])
      match field {
        "words" => <div class="promised {promise.party.name}">
          <strong>"{label_of(request, promise.party)}: "</strong>
          <span class="typed">{words_of(thread, row.request)}</span>
          <Stamp thread={thread} message={request}/>
        </div>
        "given" => <div>
          <span class="typed">{promise.author}</span> ", {promise.party.phrase}"
          <small>"{full_date(promise.day)}, {clock_time(promise.sent_at, thread.zone)}"</small>
        </div>
        "date" => "{full_date(row.promised_for)}"
        else => <div>
          {status_of(thread, request, full_date)}
          if request.ended_by is some(number) {
            <Stamp thread={thread} message={thread.messages[number]}/>
          }
        </div>
      }
    }
  </data_table.Table>
}
