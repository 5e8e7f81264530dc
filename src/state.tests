// These tests break each rule in `State.rules` on purpose. The mutations never do, so nothing else
// would notice if a rule were weakened or removed.
import ../share/act { Act }
import ../share/calendar { Day }
import ../share/outcome { Outcome }
import ../share/party { Party }
import ./case { Closing, Handover, Person }
import ./helpers { sample_case }

// It's noon on day 10 at the office.
const now = Moment.epoch() + 24h * 10 + 17h

fn person(id: Str) -> Person { Person { id, name: id } }

fn message_from(party: Party) -> Message {
  Message {
    author: sample_case().person(party),
    party,
    sent_at: now,
    day: 10,
    act: :remark,
    text: "Hello",
  }
}

fn write(edit db: State, number: Int, message: Message) {
  db.messages.put(("elm", number), Private("elm", message))
}

fn role_of(user_id: Str) -> Role {
  match user_id {
    "cam" | "cole" => :caseworker
    "max" => :manager
    else => :member
  }
}

// Returns the rule that stops this edit by `user_id`. It starts from the case "elm", in which the
// tenant's request 0 to the office is open, and the landlord has answered her request 1. Any
// `later` messages follow those.
fn broken_rule(
  user_id: Str,
  case: Case = sample_case(),
  clock: Moment = now,
  later: [(Party, Act)] = [],
  make_edit: fn(edit State),
) -> Text? {
  var before = State {}
  before.cases.insert("elm", case)
  write(edit before, 0, Message { ..message_from(:tenant), act: :request(:office) })
  write(edit before, 1, Message { ..message_from(:tenant), act: :request(:landlord) })
  write(edit before, 2, Message { ..message_from(:landlord), act: :answer(1) })
  for i, (party, act) in later {
    write(edit before, 3 + i, Message { ..message_from(party), act })
  }

  var after = copy before, tx = saved_state.fake_tx(user_id, clock, role_of(user_id).rank())
  make_edit(edit after)
  saved_state.run_rules(before, after, edit tx)
  tx.broken_rule.map(error => "{error.text()}")
}

test "only staff can set someone else's name" {
  expect broken_rule(each("tia", "cam"), db => db.names.put("tia", "Tia")) is none
  expect broken_rule("leo", db => db.names.put("tia", "Tia"))
    == "only staff can set someone else's name"
}

test "nobody marks messages as read for someone else" {
  expect broken_rule("tia", db => db.read_up_to.put(("tia", "elm"), 3)) is none
  expect broken_rule("cam", db => db.read_up_to.put(("tia", "elm"), 3))
    == "nobody marks messages as read for someone else"
}

test "only a manager sets the time zone" {
  expect broken_rule("max", db => { db.zone = :hawaii }) is none
  expect broken_rule("cam", db => { db.zone = :hawaii }) == "only a manager sets the time zone"
}

test "a case is opened by its caseworker, and dated that day" {
  rule = "a case is opened by its caseworker, and dated that day"
  case = Case { ..sample_case(), tenant: person("tom"), opened_on: 10 }
  expect broken_rule("cam", db => db.cases.put("oak", case)) is none
  expect broken_rule("cole", db => db.cases.put("oak", case)) == rule
  expect broken_rule("cam", db => db.cases.put("oak", Case { ..case, opened_on: 9 })) == rule
  expect broken_rule("tia", db => db.cases.put("oak", Case { ..case, caseworker: person("tia") }))
    == rule
}

test "a new case has the office's zone, a deadline within 366 days, and no history" {
  case = Case { ..sample_case(), tenant: person("tom"), opened_on: 10 }
  fair = Case { ..case, original_deadline: Day(each(10, 376)) }
  expect broken_rule("cam", db => db.cases.put("oak", fair)) is none
  unfair = each(
    Case { ..case, zone: :central },
    Case { ..case, original_deadline: 9 },
    Case { ..case, original_deadline: 377 },
    Case { ..case, handovers: handed("cole", "cam").handovers },
  )
  expect broken_rule("cam", db => db.cases.put("oak", unfair))
    == "a new case has the office's zone, a deadline within 366 days, and no history"
}

test "a tenant has one open case at a time" {
  second = Case { ..sample_case(), opened_on: 10, number: 2 }
  expect broken_rule("cam", db => db.cases.put("oak", second))
    == "a tenant has one open case at a time"
  first = closed(sample_case(), :fell_through)
  expect broken_rule("cam", case: first, db => db.cases.put("oak", second)) is none
}

test "a new case comes after all of its tenant's others" {
  first = closed(sample_case(), :fell_through)
  second = Case { ..sample_case(), opened_on: 10, number: each(0, 1) }
  expect broken_rule("cam", case: first, db => db.cases.put("oak", second))
    == "a new case comes after all of its tenant's others"
}

fn unnumbered(opened_on: Day) -> Case { Case { ..sample_case(), opened_on, number: 0 } }

test "cases that were saved with no number are still put in order" {
  (first, second) = each(
    (closed(unnumbered(1), :fell_through, 3), closed(unnumbered(3), :mistake, 3)),
    (closed(unnumbered(1), :fell_through, 1), closed(unnumbered(1), :mistake, 6)),
    // In these, the clock ran fast during the first.
    (closed(unnumbered(1), :mistake, 26), closed(unnumbered(1), :fell_through, 6)),
    (closed(unnumbered(26), :mistake, 26), unnumbered(1)),
    (closed(unnumbered(26), :fell_through, 27), closed(sample_case(), :mistake)),
  )

  var db = State {}
  db.cases.insert("oak", first)
  db.cases.insert("elm", second)
  expect db.has_later_case(first) and not db.has_later_case(second)
}

test "a case keeps the terms that it was opened with" {
  rule = "a case keeps the terms that it was opened with"
  case = sample_case()
  altered = each(
    Case { ..case, original_deadline: 64 },
    Case { ..case, opened_on: 6 },
    Case { ..case, number: 2 },
    Case { ..case, zone: :hawaii },
    Case { ..case, address: "14 Elm St" },
    Case { ..case, tenant: person("tom") },
    Case { ..case, landlord: person("lou") },
  )
  expect broken_rule("cam", db => db.cases.put("elm", altered)) == rule
  expect broken_rule("cam", db => db.cases.remove("elm")) == rule
}

test "a thread only grows at its end" {
  rule = "a thread only grows at its end"
  expect broken_rule("leo", db => write(edit db, 3, message_from(:landlord))) is none
  expect broken_rule("leo", db => write(edit db, each(-1, 0, 4), message_from(:landlord))) == rule
  expect broken_rule("tia", db => db.messages.remove(("elm", 0))) == rule
}

test "only a party writes in a thread, in their own name" {
  rule = "only a party writes in a thread, in their own name"
  from_office = message_from(:office)
  expect broken_rule("cam", db => write(edit db, 3, from_office)) is none
  expect broken_rule("leo", db => write(edit db, 3, from_office)) == rule
  user = each("leo", "cole", "max")
  expect broken_rule(user, db => write(edit db, 3, Message { ..from_office, author: person(user) }))
    == rule
}

// It's two days since the latest message, so each of these would be in order.
test "nobody can backdate a message" {
  clock = now + 48h
  message = Message { ..message_from(:office), sent_at: clock, day: 12 }
  expect broken_rule("cam", clock: clock, db => write(edit db, 3, message)) is none
  misdated = each(
    Message { ..message, sent_at: clock - 1ms },
    Message { ..message, sent_at: clock + 1ms },
    Message { ..message, day: 11 },
    Message { ..message, day: 13 },
  )
  expect broken_rule("cam", clock: clock, db => write(edit db, 3, misdated))
    == "nobody can backdate a message"
}

test "a message is dated no earlier than the one before it, or than its case" {
  rule = "a message is dated no earlier than the one before it, or than its case"
  (clock, message) = (now - 24h, message_from(:office))
  expect broken_rule("cam", clock: clock, db => write(edit db, 3, message)) is none
  by_clock = each(Message { ..message, sent_at: clock }, Message { ..message, day: 9 })
  expect broken_rule("cam", clock: clock, db => write(edit db, 3, by_clock)) == rule

  later = Case { ..sample_case(), opened_on: 11 }
  expect broken_rule("cam", case: later, db => write(edit db, 3, message)) == rule
  expect broken_rule("cam", case: later, db => write(edit db, 3, Message { ..message, day: 11 }))
    is none
}

fn may(party: Party, act: Act, later: [(Party, Act)] = []) -> Bool {
  message = Message { ..message_from(party), act }
  broken_rule(message.author.id, later: later, db => write(edit db, 3 + later.size, message))
    is none
}

test "a request goes to another party or is a task, and ends once, by its answer or its withdrawal" {
  expect may(:office, :request(:tenant))
  expect Party.all.filter(party => may(party, :request(party))) == [:office]
  expect Party.all.filter(party => may(party, :answer(0))) == [:office]
  expect Party.all.filter(party => may(party, :withdrawal(0))) == [:tenant]
  number = each(1, 2, 3)
  expect not Party.all.any(party => may(party, :answer(number)) or may(party, :withdrawal(number)))
}

test "an answer names only someone whom its sender could ask, and is then a request to them" {
  later: List<(Party, Act)> = [
    (:office, :answer_with_next(0, :landlord)),
    (:tenant, :request(:landlord)),
  ]
  expect Party.all.all(next => may(:office, :answer_with_next(0, next)))
  expect not may(:landlord, :answer_with_next(0, :tenant))
  expect not may(:office, :answer(0), later: later)
  expect Party.all.filter(party => may(party, :answer_for_review(3), later: later)) == [:landlord]
  expect Party.all.filter(next => may(:landlord, :answer_with_next(4, next), later: later))
    == [:tenant, :office]
}

test "an answer to the office opens a review, and no other does" {
  party = each(Party.tenant, :landlord)
  later: List<(Party, Act)> = [(:office, :request(party)), (:office, :request(:office))]
  expect may(party, :answer_for_review(3), later: later)
  expect not may(party, each(Act.answer(3), :answer_with_next(3, :office)), later: later)
  expect not may(:office, :answer_for_review(each(0, 4)), later: later)
}

test "only the caseworker records papers, which the office asked for and has stamped since" {
  asked = each(Party.tenant, :landlord)
  later: List<(Party, Act)> = [
    (:office, :request(asked)),
    (:office, :request(:office)),
    (:tenant, :request(:landlord)),
  ]
  expect Party.all.filter(party => may(party, :papers(3, 10), later: later)) == [:office]
  expect not may(:office, :papers(3, Day(each(9, 11))), later: later)
  expect not Party.all.any(party => may(party, :papers(each(0, 2, 4, 5, 6), 10), later: later))
  expect not may(:office, :papers(3, 10), later: later + [(asked, Act.answer_for_review(3))])
}

test "nobody withdraws a review or a task" {
  later: List<(Party, Act)> = [
    each(
      (Party.office, Act.request(:office)),
      (:office, :answer_with_next(0, :office)),
      (:tenant, :answer_for_review(1)),
      (:office, :papers(1, 10)),
    ),
  ]
  expect Party.all.filter(party => may(party, :answer(3), later: later)) == [:office]
  expect not Party.all.any(party => may(party, :withdrawal(3), later: later))
}

test "only whoever was asked promises an open request, for a day within 366" {
  expect Party.all.filter(party => may(party, :promise(0, 10))) == [:office]
  expect [9, 10, 376, 377].filter(day => may(:office, :promise(0, Day(day)))) == [10, 376]
  expect not Party.all.any(party => may(party, :promise(each(1, 2, 3), 10)))
  expect may(:office, :answer(0), later: [(:office, :promise(0, 10))])
}

fn closed(case: Case, outcome: Outcome, day: Day = 10) -> Case {
  Case { ..case, closing: Closing { outcome, day } }
}

test "only its caseworker closes a case, on that day, and not as expired while days are left" {
  case = sample_case()
  expect broken_rule("cam", db => db.cases.put("elm", closed(case, :approved))) is none
  expect broken_rule(each("tia", "cole", "max"), db => db.cases.put("elm", closed(case, :approved)))
    is not none
  expect broken_rule("cam", db => db.cases.put("elm", closed(case, :approved, day: 9))) is not none

  ending = Case { ..case, original_deadline: Day(each(9, 10)) }
  refusal = broken_rule("cam", case: ending, db => db.cases.put("elm", closed(ending, :expired)))
  expect (refusal is none) == (ending.original_deadline == 9)
}

test "with the clock set back, a case isn't closed before its latest message, or expired by it" {
  (case, clock) = (Case { ..sample_case(), original_deadline: 9 }, now - 24h)
  closings = [closed(case, :approved), closed(case, :approved, day: 9), closed(case, :expired)]
  expect closings.map(
    it => broken_rule("cam", case: case, clock: clock, db => db.cases.put("elm", it)) is none
  ) == [true, false, false]
}

test "a case that's ahead of the clock isn't closed as expired" {
  (case, clock) = (Case { ..sample_case(), original_deadline: 6 }, now - 24h)
  expired = closed(case, :expired)
  expect broken_rule("cam", case: case, db => db.cases.put("elm", expired)) is none
  expect broken_rule("cam", case: case, clock: clock, db => db.cases.put("elm", expired))
    == "a case that's ahead of the clock isn't closed as expired"
}

test "a closed case never changes" {
  (rule, case) = ("a closed case never changes", closed(sample_case(), :approved))
  expect broken_rule("cam", case: case, db => db.cases.put("elm", sample_case())) == rule
  expect broken_rule("cam", case: case, db => write(edit db, 3, message_from(:office))) == rule
}

fn handed(to: Str, by: Str, day: Day = 10) -> Case {
  handover = Handover { from: person("cam"), to: person(to), by: person(by), day }
  Case { ..sample_case(), caseworker: person(to), handovers: [handover] }
}

fn may_save(user_id: Str, case: Case) -> Bool {
  broken_rule(user_id, db => db.cases.put("elm", case)) is none
}

test "a case is handed over on the record, by its caseworker or by a manager who doesn't take it" {
  expect may_save("cam", handed("cole", "cam")) and may_save("max", handed("cole", "max"))
  expect not may_save("max", handed("max", "max"))
  expect not may_save("cole", handed("cole", "cole")) and not may_save("tia", handed("cole", "tia"))
  expect not may_save("max", handed("cole", "cam"))
  expect not may_save("cam", handed("cole", "cam", day: 9))
  expect not may_save("cam", Case { ..sample_case(), caseworker: person("cole") })

  moved = handed("cole", "max")
  erased = Case { ..moved, handovers: [] }
  expect broken_rule("cole", case: moved, db => db.cases.put("elm", erased)) is not none
}
