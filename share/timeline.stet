// Whose days these were, and what that does to the deadline. The server and the page both use this,
// so every figure and every bar comes from the same few lines.
import ./calendar { Day }
import ./party { Party }

// The time for which one request was open. `request` is the number of the message that made it.
pub data Wait { request: Int, party: Party, asked_on: Day, ended_on: Day? }

// A request that's ended on the day that it was made is open at the end of no day.
pub fn Wait.is_open_at_end_of(self, day: Int) -> Bool {
  @asked_on <= day and not (@ended_on is some(ended_on) and ended_on <= day)
}

// Whoever was asked has promised this request for this day. It plays no part in any count.
pub data Promise { request: Int, day: Day }

// Every day from `first_day` up to `today` has ended. Today hasn't, so it doesn't count yet. In a
// closed case, `today` stays at the day on which it was closed.
pub data Timeline {
  first_day: Day,
  today: Day,
  original_deadline: Day,
  waits: List<Wait>,
  promises: List<Promise> = [],  // oldest first
  is_closed: Bool = false,
  // How far an open case's `today` is ahead of the server's clock. No day ends until that's 0.
  days_ahead: Int = 0,
}

pub fn Timeline.is_ahead_of_clock(self) -> Bool { @days_ahead > 0 }

pub fn Timeline.is_today(self, day: Int) -> Bool { day == @today and not @is_closed }

pub fn Timeline.open_waits(self) -> List<Wait> {
  @waits.filter(wait => not @is_closed and wait.ended_on is none)
}

pub fn Timeline.open_waits_on(self, party: Party) -> List<Wait> {
  @open_waits().filter(wait => wait.party == party)
}

// How many days ago the oldest open request to `party` was made, or none if there isn't one.
pub fn Timeline.longest_open_wait(self, party: Party) -> Int? {
  @open_waits_on(party).map(wait => Int(@today) - wait.asked_on).max()
}

// The same for the requests that they haven't promised.
pub fn Timeline.longest_unpromised_wait(self, party: Party) -> Int? {
  unpromised = @open_waits_on(party).filter(wait => @promised_for(wait.request) is none)
  unpromised.map(wait => Int(@today) - wait.asked_on).max()
}

// A later promise replaces an earlier one.
pub fn Timeline.promised_for(self, request: Int) -> Day? {
  @promises.last_where(promise => promise.request == request)?.day
}

// For an open request. It's none until the day after the one that was promised.
pub fn Timeline.days_overdue(self, request: Int) -> Int? {
  day = try @promised_for(request)
  if day < @today { Int(@today) - day } else { none }
}

pub fn Timeline.most_days_overdue(self, party: Party) -> Int? {
  @open_waits_on(party).filter_map(wait => @days_overdue(wait.request)).max()
}

// For today, this says who will have been waited on if nothing changes before midnight.
pub fn Timeline.waited_on(self, party: Party, day: Int) -> Bool {
  @waits.any(wait => wait.party == party and wait.is_open_at_end_of(day))
}

pub fn Timeline.parties_on(self, day: Int) -> List<Party> {
  Party.all.filter(party => @waited_on(party, day))
}

pub fn Timeline.days_waited_on(self, party: Party) -> Int {
  claim result == range_list(@first_day, @today).count(day => @waited_on(party, day))

  var days = 0
  for day in @first_day..@today {
    if @waited_on(party, day) { days += 1 }
  }

  days
}

pub fn Timeline.days_added_back(self) -> Int { @days_waited_on(:office) }

// The last day on which the home can be approved. Days that are added after the voucher has run out
// move this too, so it doesn't say when that was.
pub fn Timeline.deadline(self) -> Int { @original_deadline + @days_added_back() }

// This is 0 on the last day, and negative after it.
pub fn Timeline.days_left(self) -> Int { @deadline() - @today }

pub fn Timeline.is_running_short(self) -> Bool { @days_left() <= 7 }

// The day at whose end the voucher ran out, if it has.
pub fn Timeline.ran_out_on(self) -> Int? {
  claim if result is some(day) { @was_last_and_not_added_back(day) }
  claim every day in @first_day..(result else @today) { not @was_last_and_not_added_back(day) }

  // No voucher is said to have run out while it has days left, or the reverse.
  claim if @first_day <= @original_deadline { (result is none) == (@days_left() >= 0) }

  // The deadline is past it by just the days that were added afterwards.
  claim if result is some(day) {
    @deadline() - day == range_list(day, @today).count(later => @waited_on(:office, later))
  }

  var last_day: Int = @original_deadline
  for day in @first_day..@today {
    invariant if @first_day <= @original_deadline { day <= last_day }

    if @waited_on(:office, day) { last_day += 1 } else if day == last_day { return day }
  }

  none
}

// The same as `days_left`, but once the voucher has run out it counts from the day that it did.
pub fn Timeline.days_to_last_day(self) -> Int { (@ran_out_on() else @deadline()) - @today }

spec fn Timeline.was_last_and_not_added_back(self, day: Int) -> Bool {
  added_before = range_list(@first_day, day).count(earlier => @waited_on(:office, earlier))
  @first_day <= day < @today
    and day == @original_deadline + added_before
    and not @waited_on(:office, day)
}

// When midnight comes, a tenant who is waiting on the office has as many days left as before, and
// any other has one fewer.
pub proof fn waiting_on_the_office_costs_nothing(before: Timeline, after: Timeline) {
  require before.first_day <= before.today and after.today == before.today + 1
  require identical(after, Timeline { ..before, today: after.today })
  claim after.days_left()
    == before.days_left() - if before.waited_on(:office, before.today) { 0 } else { 1 }
}

// However many requests there are, the deadline never comes earlier, and never moves by more days
// than have passed.
pub proof fn no_day_counts_twice(timeline: Timeline) {
  claim timeline.original_deadline <= timeline.deadline()
  claim timeline.days_added_back() <= max(0, timeline.today - timeline.first_day)
}

// Once a voucher has run out, no later wait revives it or moves the day on which it did.
pub proof fn running_out_is_final(before: Timeline, after: Timeline) {
  require after.first_day == before.first_day and after.today >= before.today
  require after.original_deadline == before.original_deadline
  require every day in before.first_day..before.today {
    after.waited_on(:office, day) == before.waited_on(:office, day)
  }

  claim if before.ran_out_on() is some(day) { after.ran_out_on() == day }
}
