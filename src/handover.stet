// Passing open cases to another caseworker, who can then read them in the first one's place.
import calls
import server/backend { Staff, Tx, User }
import server/members { Member }
import ../share/quoting { quoted_name }
import ./access
import ./account
import ./case { Case, Handover, Person }
import ./notices
import ./office_time { day_at }
import ./roles { Role }
import ./rules
import ./state { database, State }

// People choose their own names, so only the email address says who this is.
pub data Colleague { key id: Text, name: Text, email: Text }

// The other people who could take a case.
export query colleagues(staff: Staff) -> List<Colleague> {
  database.members()
    .list().items
    .filter(member => can_take_cases(member) and member.id != staff.id)
    .map(member => Colleague {
      id: member.id,
      name: account.name_of(database.state(), member.id),
      email: member.name,
    })
}

fn can_take_cases(member: Member) -> Bool {
  member.role >= Role.caseworker.rank() and not member.disabled and not member.invited
}

export mutation pass_case(user: User, edit db: State, edit tx: Tx, id: Text, successor_id: Text) {
  claim if not access.is_party(old db, user, id) {
    fails calls.CallError(refusal) and access.tells_nothing(refusal)
  }

  thread = access.thread_as_caseworker(db, user, id)
  thread.check_not_closed()
  db.cases.put(id, handed_over(db, tx, thread.case, successor_id))
  notices.add(edit tx, successor_id, id, :handed_over)
}

// For a caseworker who has left or is away. The manager sees nothing of the cases themselves.
export mutation move_caseload(
  _: Staff,
  edit db: State,
  edit tx: Tx,
  caseworker_id: Text,
  successor_id: Text,
) {
  access.check_may_move_cases(tx, successor_id)
  before = copy db.cases
  for id in db.open_cases_of(caseworker_id) {
    invariant every key: Text {
      identical(db.cases.row(key), before.row(key))
        or (before.row(key) is some(was)
          and db.cases.row(key) is some(moved)
          and is_handed_over(was, moved, tx, successor_id))
    }

    case = before.get(id) else panic("it was just listed")
    db.cases.put(id, handed_over(db, tx, case, successor_id))
    notices.add(edit tx, successor_id, id, :handed_over)
  }
}

fn handed_over(db: State, tx: Tx, case: Case, successor_id: Str) -> Case {
  claim if succeeds { is_handed_over(case, result, tx, successor_id) }

  if not (tx.members.get(successor_id) is some(member) and can_take_cases(member)) {
    fail calls.invalid("Choose someone who is a caseworker now.")
  }

  successor = Person { id: successor_id, name: account.name_of(db, successor_id) }
  if successor.id == case.tenant.id
      or successor.id == case.landlord.id
      or successor.id == case.caseworker.id {
    fail calls.invalid(
      "{quoted_name(successor.name)} can't take over a case that they're already part of."
    )
  }

  handover = Handover {
    from: case.caseworker,
    to: successor,
    by: Person { id: tx.user_id, name: account.name_of(db, tx.user_id) },
    day: day_at(tx.now, case.zone),
  }

  Case { ..case, caseworker: successor, handovers: case.handovers + [handover] }
}

// Only the caseworker has changed, and one handover has been added, in the sender's name.
spec fn is_handed_over(was: Case, case: Case, tx: Tx, successor_id: Str) -> Bool {
  identical(case, Case { ..was, caseworker: case.caseworker, handovers: case.handovers })
    and case.caseworker.id == successor_id
    and successor_id != was.caseworker.id
    and rules.adds_handover(was, case, tx)
}
