// The list of someone's cases.
import server/backend { Now, User }
import ../share/outcome { Outcome }
import ../share/party { Party }
import ../share/timeline { Timeline }
import ./access
import ./deadline
import ./state { State }
import ./unread

pub data Summary {
  key id: Text,
  address: Text,
  tenant: Text,
  landlord: Text,
  my_party: Party,
  timeline: Timeline,
  outcome: Outcome?,
  unread: Int,
}

// The nearest deadline comes first. Closed cases pile up over the years, so they're asked for
// separately.
export query mine(user: User, now: Now, db: State, are_closed: Bool = false) -> List<Summary> {
  // The list has the caller's own cases and no others, and never disagrees with a thread about its
  // days.
  claim if succeeds {
    every summary in result {
      access.is_party(db, user, summary.id)
        and access.thread(db, user, summary.id) returns saved
        and identical(summary.timeline, deadline.timeline_at(saved.case, saved.messages, now))
    }
  }

  // None is left out.
  claim succeeds and every id: Text {
    if access.is_listed(db, user, id, are_closed) {
      any summary in result { summary.id == id }
    }
  }

  summaries = access.ids_of_own_cases(db, user, are_closed).map(id => summary_of(db, user, now, id))
  summaries.sorted_by(summary => summary.timeline.deadline())
}

pub fn summary_of(db: State, user: User, now: Now, id: Str) -> Summary {
  claim succeeds == access.is_party(db, user, id)
  claim if succeeds {
    result.id == id
      and access.thread(db, user, id) returns saved
      and identical(result.timeline, deadline.timeline_at(saved.case, saved.messages, now))
  }

  thread = access.thread(db, user, id)
  case = thread.case
  Summary {
    id,
    address: case.address,
    tenant: case.tenant.name,
    landlord: case.landlord.name,
    my_party: thread.party,
    timeline: deadline.timeline_at(case, thread.messages, now),
    outcome: case.closing?.outcome,
    unread: unread.count_in(db, thread),
  }
}
