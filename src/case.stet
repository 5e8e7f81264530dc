// A case is one tenant's try at getting one home approved.
import ../share/calendar { Day, Zone }
import ../share/outcome { Outcome }
import ../share/party { Party }

// A form shows the message that follows each `where`.
pub type Address = Text
  where not it.is_blank() and it.char_count() <= 200, "Enter an address of up to 200 characters."

// Someone's account, and the name that they go by in this case.
pub data Person { id: Text, name: Text }

pub data Closing { outcome: Outcome, day: Day }

// A change of caseworker.
pub data Handover { from: Person, to: Person, by: Person, day: Day }

pub data Case {
  address: Address,
  tenant: Person,
  landlord: Person,
  caseworker: Person,
  zone: Zone,
  opened_on: Day,
  // The voucher's last day, before any are added back.
  original_deadline: Day,
  handovers: List<Handover> = [],
  closing: Closing? = none,
  // A tenant's cases are numbered from 1 as they're opened, since a wrong clock can put their dates
  // in any order. Those that were saved before there were numbers all have 0.
  number: Int = 0,
} where tenant.id != landlord.id and tenant.id != caseworker.id and landlord.id != caseworker.id

pub fn Case.person(self, party: Party) -> read Person {
  match party {
    :tenant => @tenant
    :landlord => @landlord
    :office => @caseworker
  }
}

// This compares two cases of one tenant.
pub fn Case.was_opened_after(self, other: Case) -> Bool {
  if @number == 0 and other.number == 0 { return @likely_place() > other.likely_place() }
  @number > other.number
}

// Cases with no number go by their dates, though an open one is always the latest. If two began on
// one day and both outlasted it, the first was ahead of the clock, and so closed as a mistake.
fn Case.likely_place(self) -> (Int, Bool, Int) {
  closing = @closing else return (Int.max_value(), true, 0)
  (@opened_on, closing.day > @opened_on and closing.outcome is not :mistake, closing.day)
}
