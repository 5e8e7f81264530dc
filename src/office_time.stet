// Which day it is at the office.
import tzdata
import ../share/calendar { Day, Zone }

pub fn day_at(moment: Moment, zone: Zone) -> Day {
  rules = tzdata.load(zone.tz_name) else panic("every Zone is in the tz database")
  rules.to_local(moment).date.day_number()
}
