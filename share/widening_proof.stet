// Proofs that a location still hides its animal after it has been widened, however the map and the
// minimum have changed. That's so for a report, and fixing_proof.stet uses it for a waiting
// sighting.
part of blur

// The map and the species' minimum that a location was blurred for, as when it was fixed, offered
// or widened.
pub data Occasion { park: Park, minimum: Minimum }

// What may happen to a sighting's location. A move only touches it before its release.
pub type Event = blurring(Occasion) | moving(Move)

// A sighting's location after these events, released or not, if its water hole is now at `hole`.
pub spec fn location_after(history: [Event], hole: Place) -> Place {
  claim result.contains(hole)

  latest = history.last() else return hole
  earlier = history[..history.size - 1]
  match latest {
    :blurring(occasion) => widened(occasion, location_after(earlier, hole))
    :moving(move) => {
      fixed = location_after(earlier, old_place(move, hole))
      if fixed is :hole(_, _, _) { hole } else { move.new_fixed_place(fixed) }
    }
  }
}

pub spec fn old_place(move: Move, hole: Place) -> Place {
  if hole == move.to { move.from } else { hole }
}

// If a water hole has been moved, the animal had to hide from when its sighting arrived.
pub spec fn was_hidden_before_moves(history: [Event]) -> Bool {
  (every event in history { event is :blurring(_) })
    or history[0] is :blurring(first) and first.minimum > 1
}

spec fn widened(occasion: Occasion, place: Place) -> Place {
  blur(occasion.park, place, occasion.minimum) else :park
}

// A poacher who knows the whole history tries each open water hole. Enough of them would have ended
// up with the same location.
pub proof fn elimination_leaves_enough_after_widening(
  earlier: [Event],
  latest: Occasion,
  seen_at: Site,
) {
  spec history = earlier + [Event.blurring(latest)]
  spec (park, minimum) = (latest.park, latest.minimum)

  require was_hidden_before_moves(earlier)
  require park.sites.has(seen_at) and seen_at.is_hole() and park.cover(:park) >= minimum
  require minimum > 1 or not seen_at.is_closed

  spec location = location_after(history, seen_at.place)
  claim park.sites.count(
    site => site.is_open_hole() and location_after(history, site.place) == location
  ) >= minimum

  if minimum == 1 { return }
  prove every hole: Place {
    location_after(history, hole) == widened(latest, location_after(earlier, hole))
  }

  if blur(park, seen_at.place, minimum) == location {
    // The water holes that would be blurred to this place today would all have been widened to it.
    elimination_leaves_enough(park, seen_at, minimum)
    prove every site in park.sites {
      if site.is_open_hole() and blur(park, site.place, minimum) == location {
        location_after(history, site.place) == location
      }
    } by {
      stay_together(earlier, site.place, seen_at.place)
      blurs_alike(latest, site.place, location_after(earlier, site.place))
    }
  } else {
    // It's wider than it would be today, so the part that it came from is now large enough.
    spec part = part_of(location, seen_at.place)
    blurs_alike(latest, seen_at.place, location_after(earlier, seen_at.place))
    prove park.cover(part) >= minimum
    prove every site in park.sites {
      if site.is_open_hole() and part.contains(site.place) {
        location_after(history, site.place) == location
      }
    } by {
      stay_together(history, seen_at.place, site.place)
    }
  }
}

// Water holes are left to a region or to the park a whole part at a time.
proof fn stay_together(history: [Event], hole: Place, other: Place) {
  require hole is :hole(_, _, _) and other is :hole(_, _, _)
  require was_hidden_before_moves(history)

  spec location = location_after(history, hole)
  claim if location is :region(_) | :park and part_of(location, hole).contains(other) {
    location_after(history, other) == location
  }

  if history.is_empty() { return }

  spec earlier = history[..history.size - 1]
  match history[history.size - 1] {
    :blurring(latest) => {
      stay_together(earlier, hole, other)
      stay_together(earlier, other, hole)
      widen_together(latest, location_after(earlier, hole), location_after(earlier, other))
    }
    :moving(move) => {
      spec (was, other_was) = (old_place(move, hole), old_place(move, other))
      stay_together(earlier, was, other_was)
      stay_together(earlier, other_was, was)
      stays_blurred(earlier, was)
      stays_blurred(earlier, other_was)
    }
  }
}

proof fn stays_blurred(history: [Event], hole: Place) {
  require history.first() is some(:blurring(first)) and first.minimum > 1
  require hole is :hole(_, _, _)
  claim location_after(history, hole) is not :hole(_, _, _)

  if history.size > 1 {
    stays_blurred(history[..history.size - 1], hole)
    if history.last() is some(:moving(move)) {
      stays_blurred(history[..history.size - 1], old_place(move, hole))
    }
  }
}

proof fn widen_together(occasion: Occasion, place: Place, other: Place) {
  spec wider = widened(occasion, place)
  claim if wider is :region(_) | :park
      and wider != place
      and part_of(wider, place).contains(other) {
    widened(occasion, other) == wider
  }

  covers_more(occasion.park, part_of(wider, place), other)
}

proof fn covers_more(park: Park, outer: Place, inner: Place) {
  claim if outer.contains(inner) { park.cover(outer) >= park.cover(inner) }
}

// Starting from a place around the water hole makes no difference, unless that's already too wide.
proof fn blurs_alike(occasion: Occasion, hole: Place, around: Place) {
  require occasion.minimum > 1 and hole is :hole(_, _, _) and around.contains(hole)
  claim widened(occasion, around)
    == if widened(occasion, hole).contains(around) { widened(occasion, hole) } else { around }
}
