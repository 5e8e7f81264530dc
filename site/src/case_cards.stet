// A tenant's or a landlord's cases.
import ../../share/party { Party }
import ../../src/cases { Summary }
import ./day_bar { SmallBar }
import ./words { days, full_date, short_date, time_left }

pub view CaseCards(cases: List<Summary>) {
  <ul class="cards">
    for case in cases { <CaseCard case={case}/> }
  </ul>
}

view CaseCard(case: Summary) {
  live timeline = case.timeline

  <li class="card case-card">
    <div>
      <h3>
        <a href="/cases/{case.id}"><span class="typed">{case.address}</span></a> <Unread
          case={case}
        />
      </h3>
      <p class="muted">
        if case.my_party is :tenant { "Landlord: " } else { "Tenant: " }
        <span class="typed">
          {if case.my_party is :tenant { case.landlord } else { case.tenant }}
        </span>
      </p>
    </div>
    <SmallBar timeline={@timeline}/>
    <p class="facts">
      if case.outcome is some(outcome) {
        <strong>{outcome.title}</strong>
        <span>"Closed {full_date(@timeline.today)}"</span>
      } else {
        <strong class.danger={@timeline.is_running_short()}>
          if @timeline.days_left() > 0 {
            "{time_left(@timeline)} left"
          } else {
            {time_left(@timeline)}
          }
        </strong>
        <span>
          "Deadline {short_date(@timeline.deadline(), @timeline)}, {days(@timeline.days_added_back())} added back"
        </span>
      }
    </p>
    if case.outcome is none {
      <p class="waits"><span class="muted">"Waiting on"</span> <WaitingOn case={case}/></p>
    }
  </li>
}

// A badge for each party that's being waited on, with the age of their oldest open request.
pub view WaitingOn(case: Summary) {
  <span class="waiting-on">
    if case.timeline.open_waits().is_empty() { <span class="muted">"nobody"</span> }
    for party in Party.all key party {
      if case.timeline.longest_open_wait(party) is some(age) {
        <span class="badge {party.name}" class.mine={party == case.my_party}>
          if party == case.my_party { "You" } else { {party.title} }
          if age > 0 { " · {days(age)}" }
        </span>
      }
    }
  </span>
}

pub view Unread(case: Summary) {
  if case.unread > 0 { <span class="unread">"{case.unread} new"</span> }
}
