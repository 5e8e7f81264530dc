import test_tabs { css }
import time
import server/scenarios
import ./helpers { ask, choose_zone, clock_in, day_of, open_case, set_clock, start_of }
import ./main { play }

fn date_at(timestamp: Str, zone: Zone) -> Text {
  moment = time.parse(timestamp) else panic("not a timestamp")
  "{time.Date.from_day_number(day_at(moment, zone))}"
}

test "a day ends at the office's midnight, in winter and in summer" {
  expect date_at("2027-03-02T04:59:59Z", :eastern) == "2027-03-01"
  expect date_at("2027-03-02T05:00:00Z", :eastern) == "2027-03-02"
  expect date_at("2027-03-15T03:59:59Z", :eastern) == "2027-03-14"
  expect date_at("2027-03-15T04:00:00Z", :eastern) == "2027-03-15"
  expect date_at("2027-03-02T05:00:00Z", :pacific) == "2027-03-01"
}

test "every zone is known" {
  for zone in Zone.all { expect date_at("2027-03-01T12:00:00Z", zone) == "2027-03-01" }
}

test "in every zone, each day of two years begins at that zone's midnight" {
  zone = each(Zone.all)
  expect zone.title == clock_in(zone).0
  for day in day_of("2027-01-01")..=day_of("2028-12-31") {
    expect day_at(start_of(day, zone) - 1ms, zone) == day - 1
    expect day_at(start_of(day, zone), zone) == day
  }
}

test "the hour that's skipped or repeated when clocks change moves no day" {
  (zone, day) = (each(Zone.all), day_of(each("2027-03-14", "2027-11-07")))
  var moment = start_of(day, zone)
  while moment < start_of(day + 1, zone) {
    expect day_at(moment, zone) == day
    moment += 15m
  }
}

// It's summer, so that Arizona's midnight isn't Denver's.
test "in every zone, the page shows the office's time, and its midnight adds the day back"
    with scenarios, test_tabs {
  zone = each(Zone.all)
  play(() => {
    midnight = start_of(day_of("2027-03-16"), zone)
    set_clock(midnight - 10m)
    choose_zone(zone)
    cast = open_case(deadline: "2027-03-20")
    _ = ask(cast.tia, cast.id, :office)
    tab = cast.tia.open_tab("/cases/{cast.id}")
    shown = tab.texts(css(".message time"))[0]
    expect shown.starts_with("11:50") and shown.ends_with("PM")
    expect tab.texts(css(".figure")) == ["Saturday, Mar 20", "5 days", "0 days"]

    set_clock(midnight)
    tab.reload()
    expect tab.texts(css(".figure")) == ["Sunday, Mar 21", "5 days", "1 day"]
  })
}
