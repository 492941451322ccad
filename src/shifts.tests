import time

fn end_of_shift(now: Str) -> Text { "{at(time.parse(now) else panic("not a time")).ends}" }

test "a shift ends at 07:00 or 19:00 in Norway, and that moment belongs to the next" {
  expect end_of_shift("2027-01-08T05:59:59.999Z") == "2027-01-08T06:00:00.000Z"
  expect end_of_shift("2027-01-08T06:00:00Z") == "2027-01-08T18:00:00.000Z"
  expect end_of_shift("2027-01-08T18:00:00Z") == "2027-01-09T06:00:00.000Z"
  expect end_of_shift("2027-07-08T05:00:00Z") == "2027-07-08T17:00:00.000Z"
  expect end_of_shift("2127-07-08T05:00:00Z") == "2127-07-08T17:00:00.000Z"
}

test "the night shift is an hour shorter or longer when the clocks change" {
  expect end_of_shift("2027-03-27T18:00:00Z") == "2027-03-28T05:00:00.000Z"
  expect end_of_shift("2027-10-30T17:00:00Z") == "2027-10-31T06:00:00.000Z"
}

test "every moment's shift ends within 13 hours" (seconds: u32) {
  now = Moment.from_seconds(seconds)
  expect now < at(now).ends <= now + 13h
}

// The proofs take `at` as given, and the test above would pass if shifts changed at any hour.
test "through a whole year, the shift changes at 07:00 and 19:00 and at no other time" {
  new_year = time.parse("2027-01-01T00:00:00Z") else panic("not a time")
  summer_begins = time.parse("2027-03-28T01:00:00Z") else panic("not a time")
  summer_ends = time.parse("2027-10-31T01:00:00Z") else panic("not a time")
  for hour in 0..365 * 24 {
    now = new_year + 1h * hour
    local_hour = (hour + if summer_begins <= now < summer_ends { 2 } else { 1 }) % 24
    expect (at(now - 1us) != at(now)) == (local_hour is 7 | 19)
    expect at(now) == at(now + 30m) and at(now) == at(now + 1h - 1us)
  }
}
