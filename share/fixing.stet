// The location that's fixed for a sighting when it's logged. A report gives the day, so the animal
// has to hide among the water of that day, however much there is by the time of its release.
import time { Date }
import ./blur { blur }
import ./park { Park, Place, Site }
import ./wildlife { Minimum }

// The day on which each water hole was last reopened, by its id.
pub type Reopenings = Map<Int, Date>

pub fn fix_location(
  park: Park,
  reopenings: Reopenings,
  hole: Place,
  day: Date,
  minimum: Minimum,
) -> Place {
  if minimum == 1 { return blur(park, hole, minimum) else :park }
  blur(without_rains_since(park, reopenings, day), hole, minimum) else :park
}

// The map, with each water hole closed again if it was reopened on this day or later.
fn without_rains_since(park: Park, reopenings: Reopenings, day: Date) -> Park {
  Park {
    sites: park.sites.map(site => {
      was_dry = reopenings.get(site.place.id()) is some(reopened_on) and reopened_on >= day
      Site { ..site, is_closed: site.is_closed or was_dry }
    }),
  }
}
