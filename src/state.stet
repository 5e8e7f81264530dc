// What the server saves. Rows are held in memory, and each change is synced to a log on disk before
// the reply is sent.
import server/attachments
import server/members
import server/private_rows { Private, Reader }
import server/saved_state
import server/store
import ../share/calendar { Zone }
import ./case { Case }
import ./message { Message }
import ./roles { Role }
import ./rules

// A form shows the message that follows each `where`.
pub type UserName = Text
  where not it.is_blank() and it.char_count() <= 100, "Enter a name of up to 100 characters."

pub data CaseIndexes {
  person: store.Index<Text>,
  open_for_caseworker: store.Index<Text>,
  open_for_tenant: store.Index<Text>,
}

pub CaseIndexes is store.Indexes<Text, Case> {
  fn add_keys(edit self, _id: Text, case: Case) {
    @person.add(case.tenant.id)
    @person.add(case.landlord.id)
    @person.add(case.caseworker.id)
    if case.closing is not none { return }
    @open_for_caseworker.add(case.caseworker.id)

    // With two cases open, a tenant could have the same day added back in both.
    @open_for_tenant.add_unique(case.tenant.id)
  }
}

pub type State {
  // The office's time zone. A case takes this when it's opened, and keeps it.
  pub zone: Zone = :eastern,
  pub names: store.Table<Text, UserName> = store.Table(),                           // by user id
  pub cases: store.Table<Text, Case, store.InMemory, CaseIndexes> = store.Table(),  // by id

  // By the case's id and the message's number, which counts from 0. Each row's owner is its case.
  pub messages: store.Table<(Text, Int), Private<Message>> = store.Table(),

  // How many of a case's messages someone has seen, by their id and the case's.
  pub read_up_to: store.Table<(Text, Text), Int> = store.Table(),
}

pub State is store.Tables

// The ids of the open cases in which someone is the caseworker.
pub fn State.open_cases_of(self, caseworker_id: Str) -> List<Text> {
  @cases.all_with_key(it => it.open_for_caseworker, caseworker_id).keys()
}

// The cases, open or closed, in which someone is any of the three parties.
pub fn State.cases_of(self, person_id: Str) -> List<Case> {
  @cases.all_with_key(it => it.person, person_id).values()
}

pub fn State.is_in_open_case(self, person_id: Str) -> Bool {
  @cases_of(person_id).any(case => case.closing is none)
}

pub fn State.next_case_number(self, tenant_id: Str) -> Int {
  claim result > 0 and every id: Text {
    if @cases.row(id) is some(other) and other.tenant.id == tenant_id { other.number < result }
  }

  var latest = 0
  for case in @cases_of(tenant_id) {
    if case.tenant.id == tenant_id { latest = max(latest, case.number) }
  }

  latest + 1
}

// Whether this case's tenant has had another since.
pub fn State.has_later_case(self, case: Case) -> Bool {
  claim if case.number > 0 {
    result == any id: Text {
      @cases.row(id) is some(other)
        and other.tenant.id == case.tenant.id
        and other.number > case.number
    }
  }

  @cases_of(case.tenant.id).any(other => {
    other.tenant.id == case.tenant.id and other.was_opened_after(case)
  })
}

// The messages of the case that `reader` is for, oldest first.
pub fn State.messages_for(self, reader: Reader) -> List<Message> {
  // The rules and the code both call this, so only this claim would notice a mistake in it.
  claim @holds_messages(reader.owner, result)

  List.filled_by(@messages.count_under(reader.owner), number => {
    row = @messages.get((reader.owner, number)) else panic("messages are numbered with no gaps")
    copy (row.read(reader) else panic("a message's owner is its case"))
  })
}

pub spec fn State.holds_messages(self, case_id: Str, messages: [Message]) -> Bool {
  messages.size == @messages.count_in(:under(case_id)) and every number, message in messages {
    identical(@messages.row((case_id, number)), some(Private(case_id, message)))
  }
}

pub const database = saved_state.Database<State>.new()

// Users sign in with an email address that they've shown is theirs. Their session is in a cookie.
pub const store_options: saved_state.Options = saved_state.Options {
  members: members.Options {
    token_transport: :cookie,
    names: :confirmed_emails,
    // So that a manager who leaves can be removed by another.
    top_role: Role.manager.rank(),
  },
  // So that one account can't fill the disk.
  files: attachments.Options { max_bytes_per_owner: 2_000_000_000 },
}

pub State is saved_state.Stored {
  keeps_members = true
  keeps_jobs = true
  keeps_files = true
  staff_role = Role.caseworker.rank()  // The lowest rank for an export that takes `Staff`.

  // This runs after every change, whichever mutation or job made it. If a rule is broken, nothing
  // is saved. `stet prove` shows that no mutation breaks one. Most of the tests are in rules.stet.
  fn rules(before: State, after: State, edit tx: saved_state.Tx) {
    State { zone, names, cases: _, messages: _, read_up_to } = after

    only_own_name = names.all_changes(before.names, (member_id, _, _) => member_id == tx.user_id)
    kept_names = tx.keeps_rule(
      "only staff can set someone else's name",
      only_own_name or tx.role >= Role.caseworker.rank(),
    )
    proved require kept_names

    only_own_place = read_up_to.all_changes(before.read_up_to, (key, _, _) => key.0 == tx.user_id)
    kept_places = tx.keeps_rule("nobody marks messages as read for someone else", only_own_place)
    proved require kept_places

    kept_zone = tx.keeps_rule(
      "only a manager sets the time zone",
      zone == before.zone or tx.role >= Role.manager.rank(),
    )
    proved require kept_zone

    kept_opening = tx.keeps_rule(
      "a case is opened by its caseworker, and dated that day",
      rules.opens_cases_today(before, after, tx),
    )
    proved require kept_opening

    kept_start = tx.keeps_rule(
      "a new case has the office's zone, a deadline within 366 days, and no history",
      rules.opens_cases_afresh(before, after),
    )
    proved require kept_start

    kept_one_case = tx.keeps_rule(
      "a tenant has one open case at a time",
      rules.opens_one_case_per_tenant(before, after),
    )
    proved require kept_one_case

    kept_numbers = tx.keeps_rule(
      "a new case comes after all of its tenant's others",
      rules.numbers_cases_in_order(before, after),
    )
    proved require kept_numbers

    kept_terms = tx.keeps_rule(
      "a case keeps the terms that it was opened with",
      rules.keeps_terms(before, after),
    )
    proved require kept_terms

    kept_closing = tx.keeps_rule(
      "only its caseworker closes a case, on that day, and not as expired while days are left",
      rules.closes_fairly(before, after, tx),
    )
    proved require kept_closing

    kept_expiry = tx.keeps_rule(
      "a case that's ahead of the clock isn't closed as expired",
      rules.expires_by_the_clock(before, after, tx),
    )
    proved require kept_expiry

    kept_handovers = tx.keeps_rule(
      "a case is handed over on the record, by its caseworker or by a manager who doesn't take it",
      rules.records_handovers(before, after, tx),
    )
    proved require kept_handovers

    kept_closed =
      tx.keeps_rule("a closed case never changes", rules.leaves_closed_cases(before, after))
    proved require kept_closed

    kept_order = tx.keeps_rule("a thread only grows at its end", rules.only_appends(before, after))
    proved require kept_order

    kept_authors = tx.keeps_rule(
      "only a party writes in a thread, in their own name",
      rules.is_signed_by_sender(before, after, tx),
    )
    proved require kept_authors

    kept_date_order = tx.keeps_rule(
      "a message is dated no earlier than the one before it, or than its case",
      rules.keeps_dates_in_order(before, after),
    )
    proved require kept_date_order

    kept_dates =
      tx.keeps_rule("nobody can backdate a message", rules.is_dated_now(before, after, tx))
    proved require kept_dates

    kept_requests = tx.keeps_rule(
      "a request goes to another party or is a task, and ends once, by its answer or its withdrawal",
      rules.follows_requests(before, after),
    )
    proved require kept_requests

    kept_papers = tx.keeps_rule(
      "only the caseworker records papers, which the office asked for and has stamped since",
      rules.records_papers_asked_for(before, after),
    )
    proved require kept_papers

    kept_reviews = tx.keeps_rule(
      "an answer to the office opens a review, and no other does",
      rules.reviews_answers(before, after),
    )
    proved require kept_reviews

    kept_work = tx.keeps_rule(
      "nobody withdraws a review or a task",
      rules.withdraws_no_office_work(before, after),
    )
    proved require kept_work

    kept_promises = tx.keeps_rule(
      "only whoever was asked promises an open request, for a day within 366",
      rules.promises_open_requests(before, after),
    )
    proved require kept_promises
  }
}
