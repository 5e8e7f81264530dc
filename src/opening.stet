// A caseworker opens a case, which invites its tenant and landlord if they have no account.
import calls
import codec
import time
import unicode
import server/backend { After, Now, Staff, Tx, User }
import server/members
import server/password_reset
import ../share/calendar { Day }
import ../share/party { Party }
import ../share/quoting { quoted_name }
import ./access
import ./account
import ./account_mail
import ./case { Case, Person }
import ./deadline
import ./notices
import ./office_time { day_at }
import ./state { database, State, UserName }

pub data NewCase {
  address: case.Address,
  deadline: time.Date,
  tenant_name: UserName,
  tenant_email: Text,
  landlord_name: UserName,
  landlord_email: Text,
}

// What was typed for one party.
data Contact { party: Party, name: UserName, email: Text }

fn NewCase.tenant(self) -> Contact {
  Contact { party: :tenant, name: @tenant_name, email: @tenant_email.trim() }
}

fn NewCase.landlord(self) -> Contact {
  Contact { party: :landlord, name: @landlord_name, email: @landlord_email.trim() }
}

fn Contact.email_field(self) -> Text { "{@party.name}_email" }

// An account that a typed address belongs to, though its name isn't the one that was typed. The
// caseworker confirms it by sending it back, so that covers only what they were shown.
pub data Mismatch {
  party: Party,
  typed_name: Text,
  email: Text,
  account_id: Text,
  account_name: Text,
}

fn Contact.mismatch_with(self, found: Person) -> Mismatch? {
  if unicode.name_key(found.name) == unicode.name_key(@name) { return none }
  Mismatch {
    party: @party,
    typed_name: @name,
    email: @email,
    account_id: found.id,
    account_name: found.name,
  }
}

// The accounts that have to be confirmed before this case can be opened.
export query mismatches(_: Staff, details: NewCase) -> List<Mismatch> {
  [details.tenant(), details.landlord()].filter_map(contact => {
    member = try database.members().by_name(contact.email)
    if member.disabled { return none }  // It's refused, confirmed or not.
    contact.mismatch_with(person_of(database.state(), member.id))
  })
}

// What a new case can take from an earlier one. There's no deadline if the tenant has had another
// case since, which may have added days of its own.
pub data CarriedOver { tenant_name: Text, tenant_email: Text, deadline: time.Date? }

export query carried_over(user: User, now: Now, id: Text?) -> CarriedOver? {
  // Only the earlier case's caseworker gets anything, and it's the deadline that its thread shows.
  claim if succeeds and result is some(carried) {
    any access.thread(stored, reader, asked) returned saved {
      identical(reader, user)
        and id == asked
        and saved.party is :office
        and carried.tenant_name == saved.case.tenant.name
        and if carried.deadline is some(suggested) {
          not stored.has_later_case(saved.case)
            and suggested.day_number()
              == deadline.timeline_at(saved.case, saved.messages, now).deadline()
        } else {
          stored.has_later_case(saved.case)
        }
    }
  }

  db = database.state()
  earlier = access.thread_as_caseworker(db, user, try id)
  last_day = deadline.timeline_at(earlier.case, earlier.messages, now).deadline()
  CarriedOver {
    tenant_name: earlier.case.tenant.name,
    tenant_email: database.members().get(earlier.case.tenant.id)?.name else "",
    deadline: if db.has_later_case(earlier.case) {
      none
    } else {
      time.Date.from_day_number(Day(last_day))
    },
  }
}

// A voucher lasts a few months, so a later deadline is a slip of the keyboard.
const longest_term = 366

// Returns the new case's id. That's random, since a counter would tell how many cases there are.
export mutation open(
  _: Staff,
  details: NewCase,
  confirmed: List<Mismatch> = [],
) -> After<Opening, Text> {
  account_mail.check_can_send()
  After(Opening { id: codec.hex(Random.bytes(10)), details, confirmed })
}

data Opening { id: Text, details: NewCase, confirmed: List<Mismatch> }

Opening is backend.Change {
  fn save(self, staff: Staff, edit db: State, edit tx: Tx) -> Text {
    // These can never be corrected, so they have to be saved just as they were typed.
    claim if succeeds {
      db.cases.row(result) is some(opened)
        and opened.original_deadline == @details.deadline.day_number()
        and opened.address == @details.address
    }

    // No existing account joins a case unless the caseworker typed its name or confirmed it.
    claim if succeeds {
      db.cases.row(result) is some(opened)
        and was_meant(old db, opened.tenant.id, :tenant, @details.tenant_name, @confirmed)
        and was_meant(old db, opened.landlord.id, :landlord, @details.landlord_name, @confirmed)
    }

    // Nobody is renamed.
    claim every id: Text {
      if (old db).names.row(id) is some(name) { db.names.row(id) == name }
    }

    // A refusal below undoes these invitations, and their mail.
    (tenant_contact, landlord_contact) = (@details.tenant(), @details.landlord())
    tenant = find_or_invite(staff, edit db, edit tx, tenant_contact)
    landlord = find_or_invite(staff, edit db, edit tx, landlord_contact)
    caseworker = person_of(db, tx.user_id)
    check_people(tenant, landlord, caseworker)
    check_meant(tenant_contact, tenant, @confirmed)
    check_meant(landlord_contact, landlord, @confirmed)
    check_no_open_case(db, tenant)

    zone = db.zone
    (today, last_day) = (day_at(tx.now, zone), @details.deadline.day_number())
    check_term(last_day - today)
    notices.add(edit tx, tenant.id, @id, :opened)
    notices.add(edit tx, landlord.id, @id, :opened)
    db.cases.insert(@id, Case {
      address: @details.address,
      tenant,
      landlord,
      caseworker,
      zone,
      opened_on: today,
      original_deadline: last_day,
      number: db.next_case_number(tenant.id),
    })

    @id
  }
}

spec fn was_meant(db: State, id: Str, party: Party, typed: Str, confirmed: [Mismatch]) -> Bool {
  name = db.names.row(id) else return true
  unicode.name_key(name) == unicode.name_key(typed) or any shown in confirmed {
    shown.account_id == id and shown.account_name == name and shown.party == party
  }
}

// Someone who hasn't accepted an earlier invitation gets a new one, since that may have expired.
fn find_or_invite(staff: Staff, edit db: State, edit tx: Tx, contact: Contact) -> Person {
  (email, field) = (contact.email, contact.email_field())
  if tx.members.by_name(email) is some(member) {
    if member.disabled {
      fail calls.invalid("That account has been disabled.", field: field)
    }

    if not member.invited or member.role > 0 { return person_of(db, member.id) }
  }

  invited = password_reset.invite(edit tx, email, members.as_staff(staff), database) catch e {
    if e.status != 400 { fail e }
    fail calls.invalid("That address can't be invited. Check how it's spelled.", field: field)
  }

  if not db.names.has(invited.id) { db.names.insert(invited.id, contact.name) }
  person_of(db, invited.id)
}

fn person_of(db: State, id: Str) -> Person { Person { id, name: account.name_of(db, id) } }

fn check_meant(contact: Contact, found: Person, confirmed: [Mismatch]) {
  if contact.mismatch_with(found) is some(mismatch) and not confirmed.has(mismatch) {
    fail calls.invalid(
      "That's {quoted_name(found.name)}'s address. Correct it, or confirm the account.",
      field: contact.email_field(),
    )
  }
}

fn check_people(tenant: Person, landlord: Person, caseworker: Person) {
  if tenant.id == caseworker.id {
    fail calls.invalid("You can't be the tenant in your own case.", field: "tenant_email")
  }

  if landlord.id == caseworker.id {
    fail calls.invalid("You can't be the landlord in your own case.", field: "landlord_email")
  }

  if landlord.id == tenant.id {
    fail calls.invalid("The landlord can't also be the tenant.", field: "landlord_email")
  }
}

fn check_no_open_case(db: State, tenant: Person) {
  if db.cases.find(it => it.open_for_tenant, tenant.id) is not none {
    fail calls.invalid(
      "This tenant already has an open case, which has to be closed first.",
      field: "tenant_email",
    )
  }
}

fn check_term(days: Int) {
  if days < 0 {
    fail calls.invalid("That day has already passed.", field: "deadline")
  }

  if days > longest_term {
    fail calls.invalid("Choose a day within a year.", field: "deadline")
  }
}
