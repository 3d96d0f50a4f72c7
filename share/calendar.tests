pub fn day(text: Str) -> Date { Date.parse(text) else panic("not a date") }

fn moment(text: Str) -> Moment { time.parse(text) else panic("not a time") }

test "the park's day begins two hours before UTC's" {
  expect today(moment("2027-03-01T21:59:59Z")) == day("2027-03-01")
  expect today(moment("2027-03-01T22:00:00Z")) == day("2027-03-02")

  now = moment("2027-12-31T23:30:00Z")
  expect moment_of(today(now), time_of_day(now)) == now
}

test "a report appears at the midnight after its delay" {
  seen_on = day("2028-02-26")
  expect first_public_day(seen_on, 3) == day("2028-03-01")
  expect not has_delay_passed(seen_on, 3, day("2028-02-29"))
  expect has_delay_passed(seen_on, 3, day("2028-03-01"))
}

test "with no delay, it can appear on the day but not before" {
  expect has_delay_passed(day("2027-03-01"), 0, day("2027-03-01"))
  expect not has_delay_passed(day("2027-03-01"), 0, day("2027-02-28"))
}

test "the day that staff are told is the first on which the delay has passed" (
  seen_on: Date,
  delay: DelayDays,
  on: Date,
) {
  is_reached = first_public_day(seen_on, delay) is some(first) and first <= on
  expect has_delay_passed(seen_on, delay, on) == is_reached
}
