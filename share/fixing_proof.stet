// Proofs that a fixed location hides an animal among the water of its own day.
part of fixing

// Whether this water hole has been open from the start of that day until now.
spec fn had_water(site: Site, reopenings: Reopenings, day: Date) -> Bool {
  site.is_open_hole() and if reopenings.get(site.place.id()) is some(last) { last < day }
}

// Whether a rare animal's location covers enough of those, unless it's the whole park.
pub spec fn has_enough_water(
  park: Park,
  reopenings: Reopenings,
  place: Place,
  day: Date,
  minimum: Minimum,
) -> Bool {
  place is :park
    or minimum == 1
    or park.sites.count(site => had_water(site, reopenings, day) and place.contains(site.place))
      >= minimum
}

// A poacher who knows where there was water that day tries each such water hole. Enough of them
// would have been given the same location, and so the same report whatever happens afterwards.
pub proof fn elimination_leaves_enough_water(
  park: Park,
  reopenings: Reopenings,
  seen_at: Site,
  day: Date,
  minimum: Minimum,
) {
  require park.sites.has(seen_at) and seen_at.is_hole() and minimum > 1

  spec fixed = fix_location(park, reopenings, seen_at.place, day, minimum)
  claim if park.sites.count(site => had_water(site, reopenings, day)) < minimum {
    fixed is :park
  } else {
    park.sites.count(site => {
      had_water(site, reopenings, day)
        and fix_location(park, reopenings, site.place, day, minimum) == fixed
    }) >= minimum
  }

  spec then = without_rains_since(park, reopenings, day)
  prove then.cover(:park) == park.sites.count(site => had_water(site, reopenings, day))
  if then.cover(:park) < minimum { return }

  prove then.sites.has(as_it_was(seen_at, reopenings, day))
  blur.elimination_leaves_enough(then, as_it_was(seen_at, reopenings, day), minimum)
  prove then.sites.count(site => site.is_open_hole() and blur(then, site.place, minimum) == fixed)
    >= minimum
  prove park.sites.count(site => {
    had_water(site, reopenings, day) and blur(then, site.place, minimum) == fixed
  }) >= minimum
}
