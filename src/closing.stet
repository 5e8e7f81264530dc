// A caseworker closes a case, which stops its count for good.
import calls { Seen }
import server/backend { Tx, User }
import ../share/outcome { Outcome }
import ./access
import ./case { Case, Closing }
import ./deadline
import ./notices
import ./office_time { day_at }
import ./state { State }

// `open_requests` are those that the caseworker was shown, so that they don't cut off one that
// they haven't read.
export mutation close(
  user: User,
  edit db: State,
  edit tx: Tx,
  id: Text,
  open_requests: Seen<List<Int>>,
  outcome: Outcome,
) {
  claim if not access.is_party(old db, user, id) {
    fails calls.CallError(refusal) and access.tells_nothing(refusal)
  }

  // The case is closed as was asked, and keeps the deadline that it had, whatever the clock says.
  claim if succeeds {
    access.thread(old db, user, id) returns was
      and was.party is :office
      and db.cases.row(id) is some(closed)
      and closed.closing?.outcome == outcome
      and every later: Moment {
        deadline.timeline_at(closed, was.messages, later).deadline()
          == deadline.timeline_at(was.case, was.messages, old tx.now).deadline()
      }
  }

  thread = access.thread_as_caseworker(db, user, id)
  thread.check_not_closed()
  timeline = deadline.timeline_at(thread.case, thread.messages, tx.now)
  open_requests.check_unchanged(timeline.open_waits().map(wait => wait.request))

  // This goes by the clock, since a message from a clock that ran fast leaves the case ahead of it.
  if outcome is :expired and timeline.deadline() >= day_at(tx.now, thread.case.zone) {
    fail calls.invalid("The voucher hasn't run out, counting the days that were added back.")
  }

  if outcome is :expired and timeline.is_ahead_of_clock() {
    fail calls.invalid("This case can't be closed as run out while it's ahead of the clock.")
  }

  db.cases.put(id, Case { ..thread.case, closing: Closing { outcome, day: timeline.today } })
  notices.add(edit tx, thread.case.tenant.id, id, :closed)
  notices.add(edit tx, thread.case.landlord.id, id, :closed)
}
