// Who may see and do what. Queries and mutations get their rows from these functions, and don't
// test the user themselves.
import server/backend { User }
import ../share/party { Party }
import ./case { Case }
import ./roles { Role }
import ./state { State }

// The side that a user is on in a case, or none if they have no part in it. A caseworker who has
// lost that role no longer speaks for the office.
pub fn party_of(user: User, case: Case) -> Party? {
  if user.id == case.tenant.id { return :tenant }
  if user.id == case.landlord.id { return :landlord }
  if user.id == case.caseworker.id and user.role >= Role.caseworker.rank() { return :office }
  none
}

// The ids of the cases that a user is a party to.
pub fn case_ids(db: State, user: User) -> List<Text> {
  named_in = db.cases.all_with_key(it => it.person, user.id).keys()
  named_in.filter(id => db.cases.get(id) is some(case) and party_of(user, case) is not none)
}
