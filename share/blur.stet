// How a location is widened until it hides an animal.
//
// Covering enough water holes isn't quite enough. If a region's large areas were always named, a
// report that named only the region would have to come from one of its small ones. So when the
// small areas have too few water holes between them, one large area is their *companion*: it's
// never named either. Regions within the park are treated in the same way.
//
// A closed water hole hides nothing, but it still has to be hidden, since what was seen there can
// be published after it has closed.
part blur_proof
part widening_proof

import ./moving { Move }
import ./park { Park, Place, Site }
import ./wildlife { Minimum }

// Returns the narrowest place that may be published for `place`, or none if even the whole park is
// too small.
pub fn blur(park: Park, place: Place, minimum: Minimum) -> Place? {
  claim (result is none) == (park.cover(:park) < minimum)
  claim if result is some(blurred) { blurred.contains(place) and park.cover(blurred) >= minimum }

  if park.cover(:park) < minimum { return none }
  if place is :hole(_, _, _) and minimum == 1 and park.cover(place) > 0 { return place }

  (region, area) = (part_of(:park, place), part_of(part_of(:park, place), place))
  if region is :park or is_unnamed(park, region, minimum) { return some(:park) }
  if area == region or is_unnamed(park, area, minimum) { region } else { area }
}

// Returns the place directly inside `whole` that `place` lies in, or `whole` if there's none.
fn part_of(whole: Place, place: Place) -> Place {
  match (whole, place) {
    (:park, :region(region) | :area(region, _) | :hole(region, _, _)) => :region(region)
    (:region(_), :area(region, area) | :hole(region, area, _)) => :area(region, area)
    else => whole
  }
}

// Whether sightings in this region or area are left to the place around it.
fn is_unnamed(park: Park, part: Place, minimum: Minimum) -> Bool {
  park.cover(part) < minimum or companion(park, part.parent(), minimum) == part
}

// Whether this is a water hole, open or closed, in a part of `whole` that's too small to name.
fn is_stranded(park: Park, whole: Place, site: Site, minimum: Minimum) -> Bool {
  site.is_hole() and whole.contains(site.place) and park.cover(part_of(whole, site.place)) < minimum
}

// Whether a place has stranded water holes, and too few of them are open to hide one another.
fn needs_company(park: Park, whole: Place, minimum: Minimum) -> Bool {
  minimum > 1
    and park.sites.any(site => is_stranded(park, whole, site, minimum))
    and open_stranded(park, whole, minimum) < minimum
}

fn open_stranded(park: Park, whole: Place, minimum: Minimum) -> Size {
  park.sites.count(site => not site.is_closed and is_stranded(park, whole, site, minimum))
}

// Returns the part of `whole` that has to keep its stranded water holes company, if they need any.
// It's the smallest that's large enough, so that the fewest reports lose detail.
fn companion(park: Park, whole: Place, minimum: Minimum) -> Place? {
  if not needs_company(park, whole, minimum) { return none }

  large_parts = park.sites
    .filter(site => site.is_open_hole() and whole.contains(site.place))
    .map(site => part_of(whole, site.place))
    .filter(part => park.cover(part) >= minimum)
  large_parts.min_by(part => park.cover(part))
}
