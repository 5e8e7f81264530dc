// A caseworker's cases, beginning with those that most need their attention.
import fields
import extra/data_table { DataTable, column }
import ../../src/cases { Summary }
import ./case_cards { Unread, WaitingOn }
import ./day_bar { SmallBar }
import ./words { days, full_date, time_left }

pub view CaseloadStats(cases: List<Summary>) {
  live waiting_on_me =
    cases.count(case => case.timeline.longest_open_wait(case.my_party) is not none)
  live running_short = cases.count(case => case.timeline.is_running_short())

  <dl class="stats">
    <div><dt>"Open cases"</dt><dd>{cases.size}</dd></div>
    <div><dt>"Waiting on you"</dt><dd>{@waiting_on_me}</dd></div>
    <div><dt>"A week or less left"</dt><dd>{@running_short}</dd></div>
    <div>
      <dt>"Days added back"</dt><dd>{cases.sum(case => case.timeline.days_added_back())}</dd>
    </div>
  </dl>
}

// What the table sorts and searches by. `index` is the case's place in the list.
pub data Row {
  index: Int,
  tenant: Text,
  address: Text,
  landlord: Text,
  my_wait: Int?,
  days_left: Int,
  added_back: Int,
  outcome: Text,
  closed_on: Int,
}

pub Row is fields.Fields

fn row_of(index: Int, case: Summary) -> Row {
  Row {
    index,
    tenant: case.tenant,
    address: case.address,
    landlord: case.landlord,
    my_wait: case.timeline.longest_open_wait(case.my_party),
    days_left: case.timeline.days_to_last_day(),
    added_back: case.timeline.days_added_back(),
    outcome: case.outcome?.title else "",
    closed_on: case.timeline.today,
  }
}

// The lowest comes first: a broken promise, then a wait with no promise, and then the time left.
fn urgency_of(case: Summary) -> (Int, Int, Int) {
  days_left = case.timeline.days_to_last_day()
  if case.timeline.most_days_overdue(case.my_party) is some(late) { return (0, -late, days_left) }
  if case.timeline.longest_unpromised_wait(case.my_party) is some(age) {
    return (1, -age, days_left)
  }

  (2, 0, days_left)
}

fn rows_of(cases: [Summary], are_closed: Bool) -> List<Row> {
  rows = List.filled_by(cases.size, index => row_of(index, cases[index]))
  if are_closed { return rows }
  urgencies = cases.map(urgency_of)
  rows.sorted_by(row => urgencies[row.index])
}

fn columns_for(are_closed: Bool) -> List<data_table.Column> {
  var columns: List<data_table.Column> = [
    column("tenant", "Tenant and home", cell_class: "wrap", also_shows: ["address", "landlord"]),
    column("bar", "Whose days", has_data: false),
  ]

  if are_closed {
    columns.push(column("outcome", "Outcome", filter: true))
    columns.push(column("closed_on", "Closed", searchable: false))
  } else {
    columns.push(column("my_wait", "Waiting on", cell_class: "wrap", searchable: false))
    columns.push(column("days_left", "Time left", searchable: false))
  }

  columns.push(column("added_back", "Added back", searchable: false))
  columns
}

// `not_joined` has the ids of the cases whose tenant or landlord hasn't accepted.
pub view CaseloadTable(
  cases: List<Summary>,
  not_joined: List<Text> = [],
  are_closed: Bool = false,
) {
  live rows = rows_of(cases, are_closed)
  live table = data_table.table(
    @rows,
    row => copy cases[row.index].id,
    columns_for(are_closed),
    default_sort: if are_closed { "-closed_on" } else { "" },
  )

  if cases.is_empty() {
    <p class="empty">
      if are_closed {
        "You haven't closed a case yet."
      } else {
        "When a tenant finds a home, open a case for it."
      }
    </p>
  } else {
    <DataTable table={@table} label="Cases" class="caseload">
      view cell(row, field) {
        case = cases.get(row.index) else return
        match field {
          "tenant" => <div>
            <a class="row-link" href="/cases/{case.id}"><span class="typed">{case.tenant}</span></a>
            <Unread case={case}/>
            <small><span class="typed">{case.address}</span></small>
            if not_joined.has(case.id) {
              <span class="badge warning">"Someone hasn't joined yet"</span>
            }
          </div>
          "bar" => <SmallBar timeline={case.timeline}/>
          "my_wait" => <div>
            <WaitingOn case={case}/>
            if case.timeline.most_days_overdue(case.my_party) is some(late) {
              <div class="overdue"><span class="badge danger">"{days(late)} overdue"</span></div>
            }
          </div>
          "days_left" => <span class.danger={case.timeline.is_running_short()}>
            {time_left(case.timeline)}
          </span>
          "added_back" => "{days(row.added_back)}"
          "closed_on" => "{full_date(row.closed_on)}"
          else => "{row.outcome}"
        }
      }
    </DataTable>
  }
}
