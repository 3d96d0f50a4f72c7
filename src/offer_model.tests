// A plain model of what a warden is offered, for both poachers. It follows the written rules, and
// calls nothing in share/fixing.stet or share/moving.stet.
import ../share/blur { blur }
import ../share/park { Park, Place, with_closed }
import ../share/wildlife { Minimum }

// A sighting that's waiting, and the location that should be fixed for it.
pub data Rhino { id: Text, hole_id: Int, fixed: Place }

// `dry` has the ids of the water holes that have been dry or unlisted since the sighting's day
// began.
pub fn fixed_on_arrival(map: Park, dry: [Int], hole: Place, minimum: Minimum) -> Place {
  if minimum == 1 { hole } else { blur(with_closed(map, dry), hole, minimum) else :park }
}

// The wider of what its fixed location gives and what a new arrival would, and no more.
pub fn Rhino.offer(self, map: Park, dry: [Int], minimum: Minimum) -> Place {
  afresh = fixed_on_arrival(map, dry, map.place(@hole_id) else never, minimum)
  offers = [@fixed, afresh].map(it => blur(map, it, minimum) else never)
  offers.min_by(it => it.outward().size) else never
}

// Brings their fixed locations up to date with any move between these two maps.
pub fn follow_moves(edit rhinos: List<Rhino>, was: Park, latest: Park) {
  for site in was.sites {
    to = latest.place(site.place.id()) else continue
    if to != site.place {
      for edit rhino in rhinos { rhino.fixed = fixed_after_move(rhino.fixed, site.place, to) }
    }
  }
}

fn fixed_after_move(fixed: Place, from: Place, to: Place) -> Place {
  if fixed == from { return to }
  shared = from.outward().first_where(it => to.outward().has(it)) else never
  sides = [from, to].flat_map(hole => hole.outward().filter(it => it.parent() == shared))
  if fixed.kind() != "water hole" and fixed.outward().any(it => sides.has(it)) {
    shared
  } else {
    fixed
  }
}
