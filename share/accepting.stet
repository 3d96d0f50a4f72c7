// Whether a sighting can be logged for its water hole and time. The server decides, and a phone
// asks the same of its own map and clock.
import calls
import time { Date, TimeOfDay }
import ./calendar
import ./park { Park, Site }

// The day on which each water hole last closed, by its id. It lacks those that an earlier version
// closed.
pub type Closings = Map<Int, Date>

pub fn takes_sightings(site: Site, closings: Closings, day: Date) -> Bool {
  not site.is_closed or closings.get(site.place.id()) is some(closed_on) and day <= closed_on
}

pub fn check_was_open(park: Park, closings: Closings, hole_id: Int, day: Date) {
  if park.site(hole_id) is some(site) and not takes_sightings(site, closings, day) {
    fail calls.invalid(
      "{site.name} has been closed. Ask the warden to reopen it.",
      field: "hole_id",
    )
  }
}

// The form's first time comes from the phone, whose clock may be a little fast.
const clock_slack = 15m

pub fn check_has_come(day: Date, at: TimeOfDay, now: Moment) {
  if calendar.moment_of(day, at) > now + clock_slack {
    field = if day > calendar.today(now) { "day" } else { "time" }
    fail calls.invalid("That's still in the future, by Namibian time.", field: field)
  }
}
