// A case is one tenant's try at getting one home approved.
import ../share/calendar { Day, Zone }
import ../share/outcome { Outcome }
import ../share/party { Party }

// A form shows the message that follows each `where`.
pub type Address = Text
  where not it.is_blank() and it.char_count() <= 200, "Enter an address of up to 200 characters."

// Someone's account, and the name that they go by in this case.
pub data Person { id: Text, name: Text }

pub data Closing { outcome: Outcome, day: Day }

// A change of caseworker.
pub data Handover { from: Person, to: Person, by: Person, day: Day }

pub data Case {
  address: Address,
  tenant: Person,
  landlord: Person,
  caseworker: Person,
  zone: Zone,
  opened_on: Day,
  // The voucher's last day, before any are added back.
  original_deadline: Day,
  handovers: List<Handover> = [],
  closing: Closing? = none,
} where tenant.id != landlord.id and tenant.id != caseworker.id and landlord.id != caseworker.id

pub fn Case.person(self, party: Party) -> read Person {
  match party {
    :tenant => @tenant
    :landlord => @landlord
    :office => @caseworker
  }
}
