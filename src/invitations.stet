// The tenants and landlords of open cases who haven't accepted their invitations. Their days count,
// but they can't read the thread and get none of its mail.
//
// A query that takes `db` can't see the accounts, so these are asked for beside a thread or a list.
import calls
import server/backend { After, Staff, Tx, User }
import server/members { Members }
import server/password_reset
import ../share/party { Party }
import ./access
import ./account_mail
import ./case { Case }
import ./state { database, State }

// `may_invite` says whether the reader can send them a new invitation.
pub data Invitee { party: Party, may_invite: Bool }

export query in_case(user: User, id: Text) -> List<Invitee> {
  claim if succeeds {
    any invitees(_, _, reader, asked) returned found {
      identical(reader, user) and asked == id and identical(result, found)
    }
  }

  invitees(database.state(), database.members(), user, id)
}

pub fn invitees(db: State, accounts: Members, user: User, id: Str) -> List<Invitee> {
  claim succeeds == access.is_party(db, user, id)

  // Each party to an open case is told of exactly those who haven't joined.
  claim if succeeds and db.cases.row(id) is some(case) {
    every party: Party {
      (any invitee in result { invitee.party == party })
        == (case.closing is none and party is not :office and is_absent(accounts, case, party))
    }
  }

  thread = access.thread(db, user, id)
  if thread.case.closing is not none { return [] }
  not_joined(accounts, thread.case).map(party => {
    account = accounts.get(thread.case.person(party).id)
    Invitee { party, may_invite: account is some(member) and thread.may_invite(user, member) }
  })
}

// The ids of the caller's open cases that someone hasn't joined.
export query case_ids(user: User) -> List<Text> {
  (db, accounts) = (database.state(), database.members())
  access.ids_of_own_cases(db, user, false).filter(id => {
    db.cases.get(id) is some(case) and not not_joined(accounts, case).is_empty()
  })
}

fn not_joined(accounts: Members, case: Case) -> List<Party> {
  [Party.tenant, :landlord].filter(party => accounts.get(case.person(party).id)?.invited != false)
}

spec fn is_absent(accounts: Members, case: Case, party: Party) -> Bool {
  id = if party is :tenant { case.tenant.id[..] } else { case.landlord.id[..] }
  not (accounts.get(id) is some(member) and not member.invited)
}

// Ends their old link and mails a new one, as under People. It takes no name, so it can't undo a
// correction that was made there.
export mutation send_again(_: Staff, id: Text, party: Party) -> After<Reinvitation, ()> {
  account_mail.check_can_send()
  After(Reinvitation { id, party })
}

pub data Reinvitation { id: Text, party: Party }

pub Reinvitation is backend.Change {
  fn save(self, staff: Staff, edit db: State, edit tx: Tx) {
    claim if not access.is_party(old db, User.of_staff(staff), @id) {
      fails calls.CallError(refusal) and access.tells_nothing(refusal)
    }

    // Only an open case's caseworker can do this, and it changes no name, case or message.
    claim if succeeds {
      db.cases.row(@id) is some(case)
        and case.caseworker.id == User.of_staff(staff).id
        and case.closing is none
    }

    claim identical(db, old db)

    user = User.of_staff(staff)
    thread = access.thread_as_caseworker(db, user, @id)
    thread.check_not_closed()
    member = tx.members.get(thread.case.person(@party).id) else fail calls.not_found()
    if not member.invited { fail calls.invalid("They've already joined.") }
    if not thread.may_invite(user, member) { fail calls.forbidden("You can't invite them.") }
    _ = password_reset.invite(edit tx, member.name, members.as_staff(staff), database)
  }
}
