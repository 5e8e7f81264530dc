// The tests behind `State.rules`. Each is given the State before and after a change.
import server/private_rows
import server/saved_state { Tx }
import ../share/act { may_ask, opens_review }
import ./case { Case }
import ./deadline
import ./message { Message }
import ./office_time { day_at }
import ./roles { Role }
import ./state { State }

// ## Cases

pub fn opens_cases_today(before: State, after: State, tx: Tx) -> Bool {
  after.cases.all_changes(before.cases, (_, old_case, new_case) => {
    (none, some(case)) = (old_case, new_case) else return true
    tx.role >= Role.caseworker.rank()
      and case.caseworker.id == tx.user_id
      and case.opened_on == day_at(tx.now, case.zone)
  })
}

pub fn opens_cases_afresh(before: State, after: State) -> Bool {
  after.cases.all_changes(before.cases, (_, old_case, new_case) => {
    (none, some(case)) = (old_case, new_case) else return true
    case.zone == before.zone
      and case.opened_on <= case.original_deadline <= case.opened_on + 366
      and case.handovers.is_empty()
  })
}

// No rule lets a case reopen or change its tenant, so only a new one has to be tested.
pub fn opens_one_case_per_tenant(before: State, after: State) -> Bool {
  after.cases.all_changes(before.cases, (_, old_case, new_case) => {
    (none, some(case)) = (old_case, new_case) else return true
    after.cases.count_by(it => it.open_for_tenant, case.tenant.id) == 1
  })
}

pub fn numbers_cases_in_order(before: State, after: State) -> Bool {
  after.cases.all_changes(before.cases, (_, old_case, new_case) => {
    (none, some(case)) = (old_case, new_case) else return true
    case.number == before.next_case_number(case.tenant.id)
  })
}

pub fn keeps_terms(before: State, after: State) -> Bool {
  after.cases.all_changes(before.cases, (_, old_case, new_case) => {
    was = old_case else return true
    case = new_case else return false
    case.address == was.address
      and case.tenant == was.tenant
      and case.landlord == was.landlord
      and case.zone == was.zone
      and case.opened_on == was.opened_on
      and case.original_deadline == was.original_deadline
      and case.number == was.number
  })
}

pub fn records_handovers(before: State, after: State, tx: Tx) -> Bool {
  after.cases.all_changes(before.cases, (_, old_case, new_case) => {
    (some(was), some(case)) = (old_case, new_case) else return true
    if case.caseworker == was.caseworker { return case.handovers == was.handovers }
    is_managing = tx.role >= Role.manager.rank() and case.caseworker.id != tx.user_id
    adds_handover(was, case, tx) and (was.caseworker.id == tx.user_id or is_managing)
  })
}

pub fn adds_handover(was: Case, case: Case, tx: Tx) -> Bool {
  latest = case.handovers.last() else return false
  case.handovers[..case.handovers.size - 1] == was.handovers[..]
    and latest.from == was.caseworker
    and latest.to == case.caseworker
    and latest.by.id == tx.user_id
    and latest.day == day_at(tx.now, was.zone)
}

pub fn closes_fairly(before: State, after: State, tx: Tx) -> Bool {
  after.cases.all_changes(before.cases, (id, old_case, new_case) => {
    closing = new_case?.closing else return true
    was = old_case else return false
    messages = before.messages_for(private_rows.read_as(id))
    was.caseworker.id == tx.user_id
      and closing.day == day_after(messages.last(), was, tx)
      and (closing.outcome != :expired
        or deadline.timeline_of(was, messages, closing.day).deadline() < day_at(tx.now, was.zone))
  })
}

pub fn expires_by_the_clock(before: State, after: State, tx: Tx) -> Bool {
  after.cases.all_changes(before.cases, (_, _, new_case) => {
    case = new_case else return true
    closing = case.closing else return true
    closing.outcome != :expired or closing.day <= day_at(tx.now, case.zone)
  })
}

pub fn leaves_closed_cases(before: State, after: State) -> Bool {
  after.cases.all_old_rows(before.cases, case => case.closing is none)
    and all_new_messages(before, after, (_, case, _) => case.closing is none)
}

// ## Messages

pub fn only_appends(before: State, after: State) -> Bool {
  after.messages.all_changes(before.messages, (key, old_row, _) => {
    old_row is none and key.1 == before.messages.count_under(key.0)
  })
}

pub fn is_signed_by_sender(before: State, after: State, tx: Tx) -> Bool {
  all_new_messages(before, after, (_, case, message) => {
    message.author.id == tx.user_id and message.author == case.person(message.party)
  })
}

pub fn is_dated_now(before: State, after: State, tx: Tx) -> Bool {
  all_new_messages(before, after, (id, case, message) => {
    latest = latest_message(before, id)
    message.sent_at
        == (if latest is some(it) and it.sent_at > tx.now { it.sent_at } else { tx.now })
      and message.day == day_after(latest, case, tx)
  })
}

pub fn keeps_dates_in_order(before: State, after: State) -> Bool {
  all_new_messages(before, after, (id, case, message) => {
    if message.day < case.opened_on { return false }
    latest = latest_message(before, id) else return true
    latest.day <= message.day and latest.sent_at <= message.sent_at
  })
}

pub fn follows_requests(before: State, after: State) -> Bool {
  all_new_messages(before, after, (id, _, message) => {
    if message.act.asks() is some(to) and not may_ask(message.party, to) { return false }
    number = message.act.ends() else return true
    earlier = before.messages_for(private_rows.read_as(id))
    asking = earlier.get(number) else return false
    asked = asking.act.asks() else return false
    ender = if message.act is :withdrawal(_) | :papers(_, _) { asking.party } else { asked }
    message.party == ender and earlier.all(other => other.act.ends() != number)
  })
}

pub fn reviews_answers(before: State, after: State) -> Bool {
  all_new_messages(before, after, (id, _, message) => {
    number = message.act.answers() else return true
    earlier = before.messages_for(private_rows.read_as(id))
    asking = earlier.get(number) else return false
    asked = asking.act.asks() else return false
    (message.act is :answer_for_review(_) | :papers(_, _)) == opens_review(asking.party, asked)
  })
}

pub fn records_papers_asked_for(before: State, after: State) -> Bool {
  all_new_messages(before, after, (id, _, message) => {
    :papers(number, stamped) = message.act else return true
    earlier = before.messages_for(private_rows.read_as(id))
    asking = earlier.get(number) else return false
    message.party is :office
      and asking.party is :office
      and asking.act.asks() is some(:tenant | :landlord)
      and asking.day <= stamped <= message.day
  })
}

pub fn withdraws_no_office_work(before: State, after: State) -> Bool {
  all_new_messages(before, after, (id, _, message) => {
    :withdrawal(number) = message.act else return true
    earlier = before.messages_for(private_rows.read_as(id))
    earlier.get(number) is some(asking) and asking.act.kind(asking.party) is :request
  })
}

pub fn promises_open_requests(before: State, after: State) -> Bool {
  all_new_messages(before, after, (id, _, message) => {
    :promise(number, day) = message.act else return true
    earlier = before.messages_for(private_rows.read_as(id))
    earlier.get(number)?.act.asks() == message.party
      and earlier.all(other => other.act.ends() != number)
      and message.day <= day <= message.day + 366
  })
}

// Tests each message that a change writes, with its case's id and the case as it was before.
fn all_new_messages(before: State, after: State, holds: fn(Str, Case, Message) -> Bool) -> Bool {
  after.messages.all_changes(before.messages, (key, _, new_row) => {
    row = new_row else return true
    case = before.cases.get(key.0) else return false
    row.read(private_rows.read_as(key.0)) is some(message) and holds(key.0, case, message)
  })
}

fn latest_message(state: State, id: Str) -> Message? {
  claim every messages: List<Message> {
    if state.holds_messages(id, messages) { identical(result, messages.last()) }
  }

  count = state.messages.count_under(id)
  if count == 0 { return none }
  row = try state.messages.get((id, count - 1))
  copy row.read(private_rows.read_as(id))
}

// The day of whatever follows a case's latest message. It's the clock's, unless that was set back.
fn day_after(latest: Message?, case: Case, tx: Tx) -> Int {
  max(day_at(tx.now, case.zone), max(case.opened_on, latest?.day else case.opened_on))
}
