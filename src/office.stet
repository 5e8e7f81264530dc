// What a manager sets for the whole office, and the little that they see of its cases.
import calls { Edit }
import server/backend { Staff }
import ../share/calendar { Zone }
import ./account
import ./roles
import ./roles { Role }
import ./state { database, State }

export query zone(_: Staff, db: State) -> Zone { db.zone }

export mutation set_zone(staff: Staff, edit db: State, change: Edit<Zone>) -> Zone {
  roles.check_at_least(staff.role, :manager)
  db.zone = change.over(db.zone)
  db.zone
}

// `is_away` means that they can no longer open their cases, which then need someone else.
pub data Caseload { key id: Text, name: Text, email: Text, open_cases: Int, is_away: Bool }

export query caseloads(staff: Staff) -> List<Caseload> {
  roles.check_at_least(staff.role, :manager)
  db = database.state()
  everyone = database.members().list().items.map(member => Caseload {
    id: member.id,
    name: account.name_of(db, member.id),
    email: member.name,
    open_cases: db.open_cases_of(member.id).size,
    is_away: member.disabled or member.role < Role.caseworker.rank(),
  })

  everyone.filter(it => it.open_cases > 0 or not it.is_away).sorted_by(it => -it.open_cases)
}
