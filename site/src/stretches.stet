// The rows of the record of days, which counts the days again as it goes.
import fields
import ../../share/timeline { Timeline }

// Days in a row that ended with the same requests open. `deadline` is where they left it.
pub data Stretch {
  first_day: Int,
  length: Int,
  requests: List<Int>,
  added_back: Int,
  deadline: Int,
}

pub Stretch is fields.Fields

pub fn stretches_of(timeline: Timeline) -> List<Stretch> {
  // The record adds up to the figures above it.
  claim result.sum(it => it.length) == max(0, timeline.today - timeline.first_day)
  claim result.sum(it => it.added_back) == timeline.days_added_back()
  claim (result.last()?.deadline else timeline.original_deadline) == timeline.deadline()

  // Each row adds back those of its own days that ended waiting on the office.
  claim every stretch in result { is_counted(timeline, stretch) }

  var stretches = List<Stretch>(), deadline: Int = timeline.original_deadline
  for day in timeline.first_day..timeline.today {
    invariant stretches.sum(it => it.length) == day - timeline.first_day
    invariant deadline
      == timeline.original_deadline
        + range_list(timeline.first_day, day).count(it => timeline.waited_on(:office, it))
    invariant stretches.sum(it => it.added_back) == deadline - timeline.original_deadline
    invariant (stretches.last()?.deadline else timeline.original_deadline) == deadline
    invariant every stretch in stretches { is_counted(timeline, stretch) }
    invariant if stretches.last() is some(latest) { latest.first_day + latest.length == day }

    requests = timeline.waits.filter(wait => wait.is_open_at_end_of(day)).map(wait => wait.request)
    if stretches.last()?.requests != requests {
      stretches.push(Stretch { first_day: day, length: 0, requests, added_back: 0, deadline })
    }

    edit stretch = stretches[stretches.size - 1]
    stretch.length += 1
    if timeline.waited_on(:office, day) {
      deadline += 1
      stretch.added_back += 1
      stretch.deadline = deadline
    }
  }

  stretches
}

spec fn is_counted(timeline: Timeline, stretch: Stretch) -> Bool {
  end = stretch.first_day + stretch.length
  timeline.first_day <= stretch.first_day < end <= timeline.today
    and stretch.added_back
      == range_list(stretch.first_day, end).count(day => timeline.waited_on(:office, day))
}
