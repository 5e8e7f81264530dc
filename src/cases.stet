// The list of someone's cases.
import server/backend { User }
import ./access
import ./state { State }

pub data Summary { key id: Text, address: Text }

export query mine(user: User, db: State) -> List<Summary> {
  access.case_ids(db, user)
    .filter_map(id => Summary { id, address: (try db.cases.get(id)).address })
}
