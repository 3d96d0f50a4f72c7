// The location that's fixed for a sighting when it arrives. A report gives the day, so the animal
// has to hide among the water of that day, however much there is by the time of its release.
part fixing_proof

import time { Date }
import ./blur { blur }
import ./park { Park, Place, Site }
import ./wildlife { Minimum }

// The day on which each water hole was last reopened, by its id. A listing counts as a reopening.
pub type Reopenings = Map<Int, Date>

pub fn fix_location(
  park: Park,
  reopenings: Reopenings,
  hole: Place,
  day: Date,
  minimum: Minimum,
) -> Place {
  claim result.contains(hole)
  claim result is :park
    or minimum == 1
    or park.sites.count(site => had_water(site, reopenings, day) and result.contains(site.place))
      >= minimum

  if minimum == 1 { return blur(park, hole, minimum) else :park }
  blur(without_rains_since(park, reopenings, day), hole, minimum) else :park
}

// The map, with each water hole closed again if it was reopened on this day or later.
fn without_rains_since(park: Park, reopenings: Reopenings, day: Date) -> Park {
  Park { sites: park.sites.map(site => as_it_was(site, reopenings, day)) }
}

fn as_it_was(site: Site, reopenings: Reopenings, day: Date) -> Site {
  was_dry = reopenings.get(site.place.id()) is some(reopened_on) and reopened_on >= day
  Site { ..site, is_closed: site.is_closed or was_dry }
}
