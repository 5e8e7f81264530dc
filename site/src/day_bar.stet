// The bar of who was waited on. It has a column for each day, from the case's first to its
// deadline.
import ../../share/party { Party }
import ../../share/timeline { Timeline }
import ./words { day_story, days, short_date }

// The full bar gives each party a lane, so that it can be read without telling colors apart.
pub view DayBar(timeline: Timeline, picked: Int? = none, on.pick: Int) {
  live deadline = timeline.deadline()
  live last_day = max(@deadline, timeline.today)

  <div class="chart">
    <div class="lane-names">
      for party in Party.all key party { <span class={party.name}>{party.title}</span> }
    </div>
    <div class="bar lanes" role="img" aria-label="Who was waited on each day">
      for day in timeline.first_day..=@last_day key day {
        <Column
          timeline={timeline}
          day={day}
          deadline={@deadline}
          class.picked={picked == day}
          data-tip={if day <= timeline.today { day_story(timeline, day) }}
          on.click={if day <= timeline.today { on.pick(day) }}
        />
      }
    </div>
    <div class="lane-totals">
      for party in Party.all key party {
        <span class={party.name}>{days(timeline.days_waited_on(party))}</span>
      }
    </div>
    <div class="axis">
      <span>{short_date(timeline.first_day, timeline)}</span>
      <span>{short_date(@last_day, timeline)}</span>
    </div>
  </div>
}

// The same in one lane, for a list. A day that waited on several parties is split between them.
pub view SmallBar(timeline: Timeline) {
  live deadline = timeline.deadline()
  live totals = Party.all.map(party => "{party.phrase} {days(timeline.days_waited_on(party))}")

  <div class="bar small" role="img" aria-label="Waited on {@totals.join(", ")}">
    for day in timeline.first_day..=max(@deadline, timeline.today) key day {
      <Column timeline={timeline} day={day} deadline={@deadline}/>
    }
  </div>
}

// Clicking a column is a shortcut. From the keyboard, the buttons under the bar pick a day.
view Column(timeline: Timeline, day: Int, deadline: Int, ...div) {
  <div
    class="day"
    role="presentation"
    class.ended={day < timeline.today}
    class.today={timeline.is_today(day)}
    class.added={timeline.original_deadline < day <= deadline}
    class.late={day > deadline}
    ...
  >
    if day < timeline.today or timeline.is_today(day) {
      for party in timeline.parties_on(day) key party { <i class={party.name}></i> }
    }
  </div>
}

pub view Legend(timeline: Timeline) {
  <ul class="legend">
    <li><i class="key ended"></i>"Ended"</li>
    <li>
      <i class="key"></i>if timeline.is_closed { "Not used" } else { "Still to come" }
    </li>
    <li><i class="key added"></i>"Added back"</li>
    if timeline.days_left() < 0 { <li><i class="key late"></i>"Past the deadline"</li> }
  </ul>
}
