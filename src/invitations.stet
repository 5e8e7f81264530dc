// The tenants and landlords of open cases who haven't accepted their invitations. Their days count,
// but they can't read the thread and get none of its mail.
//
// A query that takes `db` can't see the accounts, so these are asked for beside a thread or a list.
import server/backend { User }
import server/members { Members }
import ../share/party { Party }
import ./access
import ./case { Case }
import ./state { database, State }

pub data Invitee { party: Party }

export query in_case(user: User, id: Text) -> List<Invitee> {
  claim if succeeds {
    any invitees(_, _, reader, asked) returned found {
      identical(reader, user) and asked == id and identical(result, found)
    }
  }

  invitees(database.state(), database.members(), user, id)
}

pub fn invitees(db: State, accounts: Members, user: User, id: Str) -> List<Invitee> {
  claim succeeds == access.is_party(db, user, id)

  // Each party to an open case is told of exactly those who haven't joined.
  claim if succeeds and db.cases.row(id) is some(case) {
    every party: Party {
      (any invitee in result { invitee.party == party })
        == (case.closing is none and party is not :office and is_absent(accounts, case, party))
    }
  }

  case = access.thread(db, user, id).case
  if case.closing is not none { return [] }
  not_joined(accounts, case).map(party => Invitee { party })
}

// The ids of the caller's open cases that someone hasn't joined.
export query case_ids(user: User) -> List<Text> {
  (db, accounts) = (database.state(), database.members())
  access.case_ids(db, user, false).filter(id => {
    db.cases.get(id) is some(case) and not not_joined(accounts, case).is_empty()
  })
}

fn not_joined(accounts: Members, case: Case) -> List<Party> {
  [Party.tenant, :landlord].filter(party => accounts.get(case.person(party).id)?.invited != false)
}

spec fn is_absent(accounts: Members, case: Case, party: Party) -> Bool {
  id = if party is :tenant { case.tenant.id[..] } else { case.landlord.id[..] }
  not (accounts.get(id) is some(member) and not member.invited)
}
