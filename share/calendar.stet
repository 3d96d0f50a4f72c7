// The park's clock, and when a sighting's delay has passed.
import time { Date, TimeOfDay }
import ./wildlife { DelayDays }

// Namibia keeps Central Africa Time all year.
const utc_offset = 2h

pub fn today(now: Moment) -> Date {
  claim if is_in_calendar(now) { result.day_number() == day_in_namibia(now) }

  time.date(now + utc_offset)
}

pub fn time_of_day(now: Moment) -> TimeOfDay { time.time_of_day(now + utc_offset) }
pub fn moment_of(day: Date, of_day: TimeOfDay) -> Moment { day.at(of_day) - utc_offset }

// A report waits for the midnight after its delay has passed. If it appeared on the minute, anyone
// who watched for it would learn what time the animal comes to drink.
fn days_to_wait(delay: DelayDays) -> Int {
  if delay == 0 { 0 } else { delay + 1 }
}

pub fn has_delay_passed(seen_on: Date, delay: DelayDays, on: Date) -> Bool {
  days = on.day_number() - seen_on.day_number()
  days >= days_to_wait(delay)
}

// Returns none if that's beyond the calendar's end.
pub fn first_public_day(seen_on: Date, delay: DelayDays) -> Date? {
  seen_on.plus_days(days_to_wait(delay))
}

// Days since 1970, two hours ahead of UTC. This doesn't use `utc_offset`, so that it checks it.
pub spec fn day_in_namibia(now: Moment) -> Int { (now.ms() + 7_200_000).floor_div(86_400_000) }

// From 1970 to the end of 9999.
pub spec fn is_in_calendar(now: Moment) -> Bool { 0 <= now.ms() <= time.max_millis - 7_200_000 }

// However late in the day an animal is seen, its whole delay is served, and at most a day more.
pub proof fn delay_is_served(seen_at: Moment, delay: DelayDays, now: Moment) {
  require 0 <= seen_at.ms() <= now.ms() <= time.max_millis - utc_offset.ms()

  spec hours = (now.ms() - seen_at.ms()) / 3_600_000
  claim if has_delay_passed(today(seen_at), delay, today(now)) {
    hours >= delay * 24
  } else {
    hours < (delay + 1) * 24
  }
}
