import time

fn date_at(timestamp: Str, zone: Zone) -> Text {
  moment = time.parse(timestamp) else panic("not a timestamp")
  "{time.Date.from_day_number(day_at(moment, zone))}"
}

test "a day ends at the office's midnight, in winter and in summer" {
  expect date_at("2027-03-02T04:59:59Z", :eastern) == "2027-03-01"
  expect date_at("2027-03-02T05:00:00Z", :eastern) == "2027-03-02"
  expect date_at("2027-03-15T03:59:59Z", :eastern) == "2027-03-14"
  expect date_at("2027-03-15T04:00:00Z", :eastern) == "2027-03-15"
  expect date_at("2027-03-02T05:00:00Z", :pacific) == "2027-03-01"
}

test "every zone is known" {
  for zone in Zone.all { expect date_at("2027-03-01T12:00:00Z", zone) == "2027-03-01" }
}
