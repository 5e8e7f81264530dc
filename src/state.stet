// What the server saves. Rows are held in memory, and each change is synced to a log on disk before
// the reply is sent.
import server/members
import server/saved_state
import server/store
import ../share/calendar { Zone }
import ./case { Case }
import ./office_time { day_at }
import ./roles { Role }

// A form shows the message that follows each `where`.
pub type UserName = Text
  where not it.is_blank() and it.char_count() <= 100, "Enter a name of up to 100 characters."

pub data CaseIndexes { person: store.Index<Text>, open_for_tenant: store.Index<Text> }

pub CaseIndexes is store.Indexes<Text, Case> {
  fn add_keys(edit self, _id: Text, case: Case) {
    @person.add(case.tenant.id)
    @person.add(case.landlord.id)
    @person.add(case.caseworker.id)

    // With two cases open, a tenant could have the same day added back in both.
    @open_for_tenant.add_unique(case.tenant.id)
  }
}

pub type State {
  // The office's time zone. A case takes this when it's opened, and keeps it.
  pub zone: Zone = :eastern,
  pub names: store.Table<Text, UserName> = store.Table(),                           // by user id
  pub cases: store.Table<Text, Case, store.InMemory, CaseIndexes> = store.Table(),  // by id
}

pub State is store.Tables

pub const database = saved_state.Database<State>.new()

// Users sign in with an email address that they've shown is theirs. Their session is in a cookie.
pub const store_options: saved_state.Options = saved_state.Options {
  members: members.Options {
    token_transport: :cookie,
    names: :confirmed_emails,
    // So that a manager who leaves can be removed by another.
    top_role: Role.manager.rank(),
  },
}

pub State is saved_state.Stored {
  keeps_members = true
  keeps_jobs = true
  staff_role = Role.caseworker.rank()  // The lowest rank for an export that takes `Staff`.

  // This runs after every change, whichever mutation or job made it. If a rule is broken, nothing
  // is saved.
  fn rules(before: State, after: State, edit tx: saved_state.Tx) {
    State { zone: _, names, cases } = after
    is_staff = tx.role >= Role.caseworker.rank()

    only_own_name = names.all_changes(before.names, (member_id, _, _) => member_id == tx.user_id)
    tx.guard_rule("only staff can set someone else's name", only_own_name or is_staff)

    is_opened_today = cases.all_changes(before.cases, (_, old_case, new_case) => {
      (none, some(case)) = (old_case, new_case) else return true
      is_staff and case.caseworker.id == tx.user_id and case.opened_on == day_at(tx.now, case.zone)
    })

    tx.guard_rule("a case is opened by its caseworker, and dated that day", is_opened_today)

    keeps_terms = cases.all_old_rows(before.cases, _ => false)
    tx.guard_rule("a case keeps the terms that it was opened with", keeps_terms)
  }
}
