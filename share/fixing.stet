// The location that's fixed for a sighting when it arrives, and the one that a warden is offered. A
// report gives the day, so the animal has to hide among the water of that day, however much there
// is by the time of its release.
part fixing_proof

import time { Date }
import ./blur { Event, Occasion, blur }
import ./moving { Move }
import ./park { Park, Place, Site }
import ./wildlife { Minimum }

// The day on which each water hole was listed or last reopened, by its id. It lacks those that were
// listed while the log was empty, or by an earlier version, and haven't been reopened since.
pub type Openings = Map<Int, Date>

// What a sighting's location was fixed for. A correction that changes this has it fixed afresh.
pub data FixedFor { species_id: Int, hole: Place, day: Date }

pub fn fix_location(
  park: Park,
  openings: Openings,
  place: Place,
  day: Date,
  minimum: Minimum,
) -> Place {
  claim result.contains(place)
  claim has_enough_water(park, openings, result, day, minimum)

  // Even a closed water hole stays itself, so that it's treated like its open neighbors later.
  if minimum == 1 { return place }
  blur(without_openings_since(park, openings, day), place, minimum) else :park
}

// Returns the narrowest place that may be released for a sighting that starts from `start`, or none
// if the park is too small. That day's water is counted again, since some of it may have been
// deleted or have dried up, and the minimum may have risen.
pub fn offer(park: Park, openings: Openings, start: Place, day: Date, minimum: Minimum) -> Place? {
  claim (result is none) == (park.cover(:park) < minimum)
  claim every wider: Place {
    if result is some(offered) and wider.contains(offered) {
      park.cover(wider) >= minimum and has_enough_water(park, openings, wider, day, minimum)
    }
  }

  claim every inner: Place {
    if result is some(offered) and start.contains(inner) {
      blur(park, inner, minimum) is some(by_todays_map) and offered.contains(by_todays_map)
    }
  }

  blur(park, fix_location(park, openings, start, day, minimum), minimum)
}

// The map, with each water hole closed if it was listed or reopened on this day or later.
fn without_openings_since(park: Park, openings: Openings, day: Date) -> Park {
  Park { sites: park.sites.map(site => as_it_was(site, openings, day)) }
}

fn as_it_was(site: Site, openings: Openings, day: Date) -> Site {
  has_opened_since = openings.get(site.place.id()) is some(opened_on) and opened_on >= day
  Site { ..site, is_closed: site.is_closed or has_opened_since }
}
