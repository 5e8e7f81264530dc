// The list of someone's cases.
import server/backend { Now, User }
import ../share/outcome { Outcome }
import ../share/party { Party }
import ../share/timeline { Timeline }
import ./access
import ./deadline
import ./office_time { day_at }
import ./state { State }
import ./unread

pub data Summary {
  key id: Text,
  address: Text,
  tenant: Text,
  landlord: Text,
  my_party: Party,
  timeline: Timeline,
  outcome: Outcome?,
  unread: Int,
}

// The nearest deadline comes first. Closed cases pile up over the years, so they're asked for
// separately.
export query mine(user: User, now: Now, db: State, are_closed: Bool = false) -> List<Summary> {
  var summaries = List<Summary>()
  for id in access.case_ids(db, user, are_closed) {
    thread = access.thread(db, user, id)
    case = thread.case
    summaries.push(Summary {
      id,
      address: case.address,
      tenant: case.tenant.name,
      landlord: case.landlord.name,
      my_party: thread.party,
      timeline: deadline.timeline_of(case, thread.messages, day_at(now, case.zone)),
      outcome: case.closing?.outcome,
      unread: unread.count_in(db, thread),
    })
  }

  summaries.sorted_by(summary => summary.timeline.deadline())
}
