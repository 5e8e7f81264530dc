// Who may see and do what. Queries and mutations get their rows from these functions, and don't
// test the user themselves.
import calls
import server/backend { Tx, User }
import server/members { Member }
import server/private_rows
import ../share/party { Party }
import ./case { Case }
import ./message { Message }
import ./roles { Role }
import ./state { State }

// A case and its messages, oldest first, as opened by one of its parties. Only this module can make
// one, so a function that takes a Thread can't be reached by anyone else.
pub check Thread {
  pub readonly id: Text,
  pub readonly case: Case,
  pub readonly party: Party,
  pub readonly messages: List<Message>,
}

// The side that a user is on in a case, or none if they have no part in it. A caseworker who has
// lost that role no longer speaks for the office.
fn party_of(user: User, case: Case) -> Party? {
  if user.id == case.tenant.id { return :tenant }
  if user.id == case.landlord.id { return :landlord }
  if user.id == case.caseworker.id and user.role >= Role.caseworker.rank() { return :office }
  none
}

// The same rule for claims, which is kept apart from the code that it judges.
pub spec fn is_party(db: State, user: User, id: Str) -> Bool {
  db.cases.row(id) is some(named)
    and (user.id == named.tenant.id
      or user.id == named.landlord.id
      or (user.id == named.caseworker.id and user.role >= Role.caseworker.rank()))
}

// This is the only way into a thread. A stranger gets the same answer whether or not it exists.
pub fn thread(db: State, user: User, id: Str) -> Thread {
  // The three parties can read a thread, and nobody else can.
  claim succeeds == is_party(db, user, id)

  // What they get is that case's thread, as their own side.
  claim if succeeds {
    db.cases.row(id) == result.case
      and db.holds_messages(id, result.messages)
      and user.id == match result.party {
        :tenant => result.case.tenant.id
        :landlord => result.case.landlord.id
        :office => result.case.caseworker.id
      }
  }

  case = db.cases.get(id) else fail calls.not_found(no_such_case)
  party = party_of(user, case) else fail calls.not_found(no_such_case)
  Thread { id, case, party, messages: db.messages_for(private_rows.read_as(id)) }
}

pub fn thread_as_caseworker(db: State, user: User, id: Str) -> Thread {
  opened = thread(db, user, id)
  if opened.party != :office { fail calls.forbidden("Only the caseworker can do that.") }
  opened
}

pub fn Thread.check_not_closed(self) {
  if @case.closing is not none { fail calls.invalid("This case has been closed.") }
}

const no_such_case = "That isn't one of your cases."

// The refusal that tells a stranger nothing, not even whether there's such a case.
pub spec fn tells_nothing(refusal: calls.CallError) -> Bool {
  identical(refusal, calls.not_found(no_such_case))
}

// The ids of the cases that a user is a party to, either the closed ones or the open ones.
pub fn ids_of_own_cases(db: State, user: User, are_closed: Bool) -> List<Text> {
  claim every id: Text { result.has(id) == is_listed(db, user, id, are_closed) }

  db.cases.all_with_key(it => it.person, user.id).keys().filter(id => {
    case = db.cases.get(id) else return false
    party_of(user, case) is not none and are_closed == (case.closing is not none)
  })
}

pub spec fn is_listed(db: State, user: User, id: Str, are_closed: Bool) -> Bool {
  is_party(db, user, id) and are_closed == (db.cases.row(id)?.closing is not none)
}

// A case's caseworker may invite again whom they could under People, where only a manager can
// invite staff.
pub fn Thread.may_invite(self, user: User, member: Member) -> Bool {
  @party is :office
    and member.invited
    and not member.disabled
    and (member.role < Role.caseworker.rank() or user.role >= Role.manager.rank())
}

// A manager who could give themselves a case could read any thread.
pub fn check_may_move_cases(tx: Tx, successor_id: Str) {
  roles.check_at_least(tx.role, :manager)
  if successor_id == tx.user_id {
    fail calls.forbidden("You can't move cases to yourself. Their caseworker can hand them to you.")
  }
}
