// The location that's fixed for a sighting when it arrives, and the one that a warden is offered. A
// report gives the day, so the animal has to hide among the water of that day, however much there
// is by the time of its release.
part fixing_proof

import time { Date }
import ./blur { Event, Occasion, blur }
import ./moving { Move }
import ./park { Park, Place, Site }
import ./wildlife { Minimum }

// The day on which each water hole was last reopened, by its id. A listing counts as a reopening.
pub type Reopenings = Map<Int, Date>

// What a sighting's location was fixed for. A correction that changes this has it fixed afresh.
pub data FixedFor { species_id: Int, hole: Place, day: Date }

pub fn fix_location(
  park: Park,
  reopenings: Reopenings,
  place: Place,
  day: Date,
  minimum: Minimum,
) -> Place {
  claim result.contains(place)
  claim has_enough_water(park, reopenings, result, day, minimum)

  // Even a closed water hole stays itself, so that it's treated like its open neighbors later.
  if minimum == 1 { return place }
  blur(without_rains_since(park, reopenings, day), place, minimum) else :park
}

// Returns the narrowest place that may be released for a sighting that starts from `start`, or none
// if the park is too small. That day's water is counted again, since some of it may have been
// deleted or have dried up, and the minimum may have risen.
pub fn offer(
  park: Park,
  reopenings: Reopenings,
  start: Place,
  day: Date,
  minimum: Minimum,
) -> Place? {
  claim (result is none) == (park.cover(:park) < minimum)
  claim every wider: Place {
    if result is some(offered) and wider.contains(offered) {
      park.cover(wider) >= minimum and has_enough_water(park, reopenings, wider, day, minimum)
    }
  }

  claim every inner: Place {
    if result is some(offered) and start.contains(inner) {
      blur(park, inner, minimum) is some(by_todays_map) and offered.contains(by_todays_map)
    }
  }

  blur(park, fix_location(park, reopenings, start, day, minimum), minimum)
}

// The map, with each water hole closed again if it was reopened on this day or later.
fn without_rains_since(park: Park, reopenings: Reopenings, day: Date) -> Park {
  Park { sites: park.sites.map(site => as_it_was(site, reopenings, day)) }
}

fn as_it_was(site: Site, reopenings: Reopenings, day: Date) -> Site {
  was_dry = reopenings.get(site.place.id()) is some(reopened_on) and reopened_on >= day
  Site { ..site, is_closed: site.is_closed or was_dry }
}
