// Proves that what someone reads doesn't depend on the cases that they have no part in. Each proof
// makes one call on two stores, and compares the replies or the refusals. Nothing calls this code.
import server/backend { Now, User }
import server/members { Members }
import ./access
import ./cases
import ./invitations
import ./state { State }
import ./thread

// Two stores have the same cases of this user's, with the same messages, and the user has read as
// far in each. They may differ in everything else: which other cases exist, their addresses, names
// and messages, and how far anyone else has read.
spec fn look_alike(one: State, other: State, user: User) -> Bool {
  every id: Text {
    if access.is_party(one, user, id) or access.is_party(other, user, id) {
      identical(one.cases.row(id), other.cases.row(id))
        and one.read_up_to.row((user.id, id)) == other.read_up_to.row((user.id, id))
        and one.messages.count_in(:under(id)) == other.messages.count_in(:under(id))
        and every number: Int {
          identical(one.messages.row((id, number)), other.messages.row((id, number)))
        }
    }
  }
}

type CallResult<T, E> = replied(T) | refused(E)

fn result_of<T, E>(ask: fn() -> T fails E) -> CallResult<T, E> {
  :replied(ask() catch refusal { return :refused(refusal) })
}

pub fn thread_hides_other_cases(
  one: State,
  other: State,
  user: User,
  now: Now,
  id: Text,
) -> ProofOnly<Bool> fails nothing {
  proved require look_alike(one, other, user)
  claim result

  proof opens_alike(one, other, user, id)
  first = result_of(() => thread.show(user, now, one, id))
  second = result_of(() => thread.show(user, now, other, id))
  proof_only(identical(first, second))
}

pub fn file_hides_other_cases(
  one: State,
  other: State,
  user: User,
  id: Text,
  number: Text,
) -> ProofOnly<Bool> fails nothing {
  proved require look_alike(one, other, user)
  claim result

  proof opens_alike(one, other, user, id)
  first = result_of(() => thread.file_of(one, user, id, number))
  second = result_of(() => thread.file_of(other, user, id, number))
  proof_only(identical(first, second))
}

pub fn invitees_hide_other_cases(
  one: State,
  other: State,
  accounts: Members,
  user: User,
  id: Text,
) -> ProofOnly<Bool> fails nothing {
  proved require look_alike(one, other, user)
  claim result

  proof opens_alike(one, other, user, id)
  first = result_of(() => invitations.invitees(one, accounts, user, id))
  second = result_of(() => invitations.invitees(other, accounts, user, id))
  proof_only(identical(first, second))
}

pub fn list_hides_other_threads(
  one: State,
  other: State,
  user: User,
  now: Now,
  are_closed: Bool,
) -> ProofOnly<Bool> fails nothing {
  proved require look_alike(one, other, user) and identical(one.cases, other.cases)
  claim result

  prove every id: Text {
    if cases.summary_of(one, user, now, id) returns first
        and cases.summary_of(other, user, now, id) returns second {
      identical(first, second)
    }
  } by {
    summarizes_alike(one, other, user, now, id)
  }

  first = result_of(() => cases.mine(user, now, one, are_closed))
  second = result_of(() => cases.mine(user, now, other, are_closed))
  proof_only(identical(first, second))
}

pub proof fn summarizes_alike(one: State, other: State, user: User, now: Now, id: Text) {
  require look_alike(one, other, user)
  claim if cases.summary_of(one, user, now, id) returns first
      and cases.summary_of(other, user, now, id) returns second {
    identical(first, second)
  }

  opens_alike(one, other, user, id)
}

proof fn opens_alike(one: State, other: State, user: User, id: Text) {
  require look_alike(one, other, user)
  claim access.is_party(one, user, id) == access.is_party(other, user, id)
  claim if access.thread(one, user, id) returns first
      and access.thread(other, user, id) returns second {
    identical(first, second)
  }
}
