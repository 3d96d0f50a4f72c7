// Proofs that a fixed location hides an animal among the water of its own day.
part of fixing

// Whether this water hole has been open from the start of that day until now.
spec fn had_water(site: Site, openings: Openings, day: Date) -> Bool {
  site.is_open_hole() and if openings.get(site.place.id()) is some(last) { last < day }
}

// Whether a rare animal's location covers enough of those, unless it's the whole park.
pub spec fn has_enough_water(
  park: Park,
  openings: Openings,
  place: Place,
  day: Date,
  minimum: Minimum,
) -> Bool {
  place is :park
    or minimum == 1
    or park.sites.count(site => had_water(site, openings, day) and place.contains(site.place))
      >= minimum
}

// A poacher who knows where there was water that day tries each such water hole. Enough of them
// would have been given the same location, and so the same report whatever happens afterwards.
pub proof fn elimination_leaves_enough_water(
  park: Park,
  openings: Openings,
  seen_at: Site,
  day: Date,
  minimum: Minimum,
) {
  require park.sites.has(seen_at) and seen_at.is_hole() and minimum > 1

  spec fixed = fix_location(park, openings, seen_at.place, day, minimum)
  claim if park.sites.count(site => had_water(site, openings, day)) < minimum {
    fixed is :park
  } else {
    park.sites.count(site => {
      had_water(site, openings, day)
        and fix_location(park, openings, site.place, day, minimum) == fixed
    }) >= minimum
  }

  spec then = without_openings_since(park, openings, day)
  prove then.cover(:park) == park.sites.count(site => had_water(site, openings, day))
  if then.cover(:park) < minimum { return }

  prove then.sites.has(as_it_was(seen_at, openings, day))
  blur.elimination_leaves_enough(then, as_it_was(seen_at, openings, day), minimum)
  prove then.sites.count(site => site.is_open_hole() and blur(then, site.place, minimum) == fixed)
    >= minimum
  prove park.sites.count(site => {
    had_water(site, openings, day) and blur(then, site.place, minimum) == fixed
  }) >= minimum
}

// A waiting sighting is offered as the wider of what today's map makes of its fixed location, and
// what it would be offered if it arrived now.
pub proof fn offers_the_wider(
  park: Park,
  openings: Openings,
  hole: Place,
  fixed: Place,
  day: Date,
  minimum: Minimum,
) {
  require hole is :hole(_, _, _) and fixed.contains(hole) and park.cover(:park) >= minimum

  spec waiting = blur(park, fixed, minimum) else :park
  spec arriving = blur(park, fix_location(park, openings, hole, day, minimum), minimum) else :park
  claim offer(park, openings, fixed, day, minimum)
    == if waiting.contains(arriving) { waiting } else { arriving }
}

// The map and the species' minimum when a sighting arrived, and the day that it was for.
pub data Arrival { park: Park, openings: Openings, day: Date, minimum: Minimum }

// Where a sighting is fixed after these moves, if its water hole is now at `hole`.
spec fn fixed_after(arrival: Arrival, moves: [Move], hole: Place) -> Place {
  move = moves.last()
    else return fix_location(arrival.park, arrival.openings, hole, arrival.day, arrival.minimum)
  fixed = fixed_after(arrival, moves[..moves.size - 1], blur.old_place(move, hole))
  if fixed is :hole(_, _, _) { hole } else { move.new_fixed_place(fixed) }
}

// The poacher tries again when it's released, knowing every move. The map and the minimum may by
// then be anything, and so may they have been when it arrived.
pub proof fn an_offer_leaves_enough_water(
  arrival: Arrival,
  moves: [Move],
  park: Park,
  openings: Openings,
  seen_at: Site,
  minimum: Minimum,
) {
  require park.sites.has(seen_at) and seen_at.is_hole() and minimum > 1
  require park.cover(:park) >= minimum

  spec day = arrival.day
  spec offered = offer(park, openings, fixed_after(arrival, moves, seen_at.place), day, minimum)
  claim if park.sites.count(site => had_water(site, openings, day)) < minimum {
    offered is some(:park)
  } else {
    park.sites.count(site => {
      had_water(site, openings, day)
        and offer(park, openings, fixed_after(arrival, moves, site.place), day, minimum) == offered
    }) >= minimum
  }

  spec then = without_openings_since(park, openings, day)
  prove then.cover(:park) == park.sites.count(site => had_water(site, openings, day))
  if then.cover(:park) < minimum { return }

  spec earlier = history_of(arrival, moves)
  spec latest = Occasion { park: then, minimum }
  spec history = earlier + [Event.blurring(latest)]
  prove every hole: Place {
    if hole is :hole(_, _, _) {
      blur.location_after(history, hole)
        == fix_location(park, openings, fixed_after(arrival, moves, hole), day, minimum)
    }
  } by {
    follows_its_history(arrival, moves, hole)
  }

  prove then.sites.has(as_it_was(seen_at, openings, day))
  blur.elimination_leaves_enough_after_widening(earlier, latest, as_it_was(seen_at, openings, day))
  spec refixed = blur.location_after(history, seen_at.place)
  prove park.sites.count(site => {
    had_water(site, openings, day) and blur.location_after(history, site.place) == refixed
  }) >= minimum
}

// An arrival and its moves, as widening_proof.stet has them. With a minimum of 1 they blur nothing.
spec fn history_of(arrival: Arrival, moves: [Move]) -> [Event] {
  claim if arrival.minimum == 1 {
    result.is_empty()
  } else {
    result.first() is some(:blurring(first)) and first.minimum > 1
  }

  if arrival.minimum == 1 { return [] }
  if moves.last() is some(move) {
    return history_of(arrival, moves[..moves.size - 1]) + [Event.moving(move)]
  }

  then = without_openings_since(arrival.park, arrival.openings, arrival.day)
  [Event.blurring(Occasion { park: then, minimum: arrival.minimum })]
}

proof fn follows_its_history(arrival: Arrival, moves: [Move], hole: Place) {
  claim if hole is :hole(_, _, _) {
    fixed_after(arrival, moves, hole) == blur.location_after(history_of(arrival, moves), hole)
  }

  if moves.last() is some(move) {
    follows_its_history(arrival, moves[..moves.size - 1], blur.old_place(move, hole))
  }
}
