// How days and times are written. They're always the office's, wherever the reader is.
import locale
import time
import ../../share/calendar { Day, Zone }
import ../../share/party { Party }
import ../../share/timeline { Timeline }

pub fn date_of(day: Int) -> time.Date { time.Date.from_day_number(Day(day)) }

// As in "Mar 4", or "Mar 4, 2028" if that isn't the year of this case's today.
pub fn short_date(day: Int, timeline: Timeline) -> Text {
  if date_of(day).year != date_of(timeline.today).year { return full_date(day) }
  locale.date(date_of(day), :month_and_day)
}

// As in "Mar 4, 2027".
pub fn full_date(day: Int) -> Text { locale.date(date_of(day)) }

// As in "Thursday, Mar 4".
pub fn weekday_date(day: Int, timeline: Timeline) -> Text {
  "{locale.date(date_of(day), :weekday)}, {short_date(day, timeline)}"
}

pub fn clock_time(moment: Moment, zone: Zone) -> Text {
  locale.moment_time(moment, zone: zone.tz_name)
}

pub fn days(count: Int) -> Text { count.with_noun("day", "days") }

pub fn promised_for(day: Int, timeline: Timeline) -> Text {
  "Promised for {short_date(day, timeline)}"
}

pub fn received_on_paper(stamped: Int, timeline: Timeline) -> Text {
  "Received on paper {short_date(stamped, timeline)}"
}

pub fn time_left(timeline: Timeline) -> Text {
  left = timeline.days_to_last_day()
  if left > 0 { days(left) } else if left == 0 { "Last day" } else { "Ran out {days(-left)} ago" }
}

// As in "the landlord and the office".
pub fn parties_phrase(parties: [Party]) -> Text {
  if parties.is_empty() { "nobody" } else { locale.list(parties.map(party => Text(party.phrase))) }
}

// Says whose day this was, and whether it's added back.
pub fn day_story(timeline: Timeline, day: Int) -> Text {
  if timeline.is_closed and day == timeline.today {
    return "The case was closed on {weekday_date(day, timeline)}, so the count stopped there."
  }

  parties = parties_phrase(timeline.parties_on(day))
  story = match (day < timeline.today, timeline.waited_on(:office, day)) {
    (true, true) =>
      "{weekday_date(day, timeline)} ended waiting on {parties}, so it was added back."
    (true, false) => "{weekday_date(day, timeline)} ended waiting on {parties}."
    (false, true) if not timeline.is_ahead_of_clock() =>
      "Today is waiting on {parties}. It's added back if the office hasn't answered by midnight."
    (false, _) => "Today is waiting on {parties}."
  }

  if day < timeline.today or timeline.ran_out_on() is none { return story }
  "{story} Added days won't revive a voucher that has run out."
}
