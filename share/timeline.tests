fn wait_on(party: Party, asked_on: Day, ended_on: Day?) -> Wait {
  Wait { request: 0, party, asked_on, ended_on }
}

// Ten days have ended, and the voucher ran to day 30.
fn on_day_ten(waits: List<Wait>) -> Timeline {
  Timeline { first_day: 0, today: 10, original_deadline: 30, waits }
}

test "with no requests, the deadline stays" {
  expect on_day_ten([]).deadline() == 30 and on_day_ten([]).days_left() == 20
}

test "the day of the request counts, and the day of the answer doesn't" {
  timeline = on_day_ten([wait_on(:office, 2, 5)])
  expect [1, 2, 4, 5].map(day => timeline.waited_on(:office, day)) == [false, true, true, false]
  expect timeline.deadline() == 33
}

test "a request that's answered the same day adds nothing" {
  expect on_day_ten([wait_on(:office, 2, 2)]).deadline() == 30
}

test "today isn't added back until it has ended" {
  expect on_day_ten([wait_on(:office, 10, none)]).deadline() == 30
  expect on_day_ten([wait_on(:office, 9, none)]).deadline() == 31
}

test "requests that overlap add each day once, in whatever order they come" {
  waits = [wait_on(:office, 4, 8), wait_on(:office, 2, 6), wait_on(:office, 4, 5)]
  expect on_day_ten(waits).days_added_back() == 6
}

test "a day is added back whoever else was late, and never for them" {
  timeline = on_day_ten([
    wait_on(:tenant, 0, none),
    wait_on(:landlord, 1, 9),
    wait_on(:office, 3, 5),
  ])
  expect Party.all.map(party => timeline.days_waited_on(party)) == [10, 8, 2]
  expect timeline.deadline() == 32
}

test "a request that's made after the deadline doesn't revive the voucher" {
  late = Timeline { ..on_day_ten([wait_on(:office, 31, none)]), today: each(31, 32, 400) }
  expect late.days_left() == -1
}

test "a clock that was set back takes no days away" {
  expect on_day_ten([wait_on(:office, 5, 3)]).deadline() == 30
  expect Timeline { ..on_day_ten([wait_on(:office, 0, none)]), today: -1 }.deadline() == 30
}

test "a party's wait is as old as their oldest open request" {
  timeline =
    on_day_ten([wait_on(:office, 8, none), wait_on(:office, 6, none), wait_on(:office, 1, 9)])
  expect timeline.longest_open_wait(:office) == 4 and timeline.longest_open_wait(:tenant) is none
}

test "time is short with a week left" {
  expect Timeline { ..on_day_ten([]), today: 23 }.is_running_short()
  expect not Timeline { ..on_day_ten([]), today: 22 }.is_running_short()
}
