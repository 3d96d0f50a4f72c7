// Why a warden is offered a location, and not a narrower one. The server doesn't send this with the
// offer, since a new field in ShownSighting would have it refuse an earlier page's "Release".
import ../../share/blur { blur }
import ../../share/park { Park, Place }
import ../../share/wildlife { Minimum }
import ../../src/releases { ShownSighting }
import ./parts { holes, title_of }

// What can widen a location, from the least to the most. The reason is the first of these that's
// enough to give the offer.
pub type OfferReason =
  // The minimum is 1, and it's the narrowest place that has an open water hole.
  | needs_no_hiding
  // It's the narrowest place that covers the minimum.
  | minimum(Minimum)
  // A narrower place covers the minimum, but has to keep small ones company (share/blur.stet).
  | company(large_enough: Place)
  // Today's map would allow less, but not from the location that's fixed.
  | fixed_location(by_todays_map: Place)
  // Even the fixed location would allow less, but it had too little water on the sighting's day.
  | own_day(by_todays_map: Place)

pub fn OfferReason.of(park: Park, hole: Place, sighting: ShownSighting) -> OfferReason {
  ShownSighting { starting_place, narrowest: offered, minimum, .. } = sighting
  large_enough = hole.outward().first_where(place => park.cover(place) >= minimum) else :park

  // The page's map may be a moment out of step with the sighting, and too small for its minimum.
  by_todays_map = blur(park, hole, minimum) else offered

  match (offered == large_enough, offered == by_todays_map) {
    (true, true) if minimum == 1 => :needs_no_hiding
    (true, true) => :minimum(minimum)
    (false, true) => :company(large_enough)
    (_, false) if offered == blur(park, starting_place, minimum) => :fixed_location(by_todays_map)
    (_, false) => :own_day(by_todays_map)
  }
}

pub fn OfferReason.sentence(self, park: Park) -> Text {
  match self {
    :needs_no_hiding => "This species needn't be hidden."
    :minimum(minimum) => "It has to hide among {holes(minimum)}."
    :company(place) => "{title_of(park, place)} is large enough, but naming it would single out the smaller places nearby."
    :fixed_location(place) => "Today's map alone would allow {title_of(park, place)}. But this location was fixed when it arrived, for the water on that day and the minimum then, and it never narrows. Moving a water hole can widen it."
    :own_day(place) => "Today's map alone would allow {title_of(park, place)}. But it has to hide among the water of its own day, so a water hole that was listed or reopened on that day or later doesn't count."
  }
}
