// How days and times are written. They're always the office's, wherever the reader is.
import locale
import time
import ../../share/calendar { Day, Zone }

pub fn date_of(day: Day) -> time.Date { time.Date.from_day_number(day) }

// As in "Mar 4".
pub fn short_date(day: Day) -> Text { locale.date(date_of(day), :month_and_day) }

// As in "Thursday, Mar 4".
pub fn weekday_date(day: Day) -> Text { "{locale.date(date_of(day), :weekday)}, {short_date(day)}" }

pub fn clock_time(moment: Moment, zone: Zone) -> Text {
  locale.moment_time(moment, zone: zone.tz_name)
}
