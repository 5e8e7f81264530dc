// The office's own settings.
import server/backend { Staff }
import ../share/calendar { Zone }
import ./state { State }

export query zone(_: Staff, db: State) -> Zone { db.zone }
