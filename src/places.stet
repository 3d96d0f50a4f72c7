// The map. Anyone can read it, and wardens keep it.
import calls { Edit }
import unicode
import server/backend { Staff, Tx, User }
import server/private_rows { Private }
import ../share/calendar
import ../share/fixing { Openings }
import ../share/moving { Move }
import ../share/park { Park, Place, PlaceName, Site }
import ./access
import ./access { Logged, Ranger }
import ./state { State }
import ./widening

export query map(_user: User?, db: State) -> Park by anyone { db.park }

// For a tab that's still on an earlier release. The page now gets these from `field.kit`.
export query reopenings(user: User, db: State) -> Openings {
  _ = access.ranger(user)
  db.openings
}

// Adds a region to the park, an area to a region or a water hole to an area, and returns its id.
export mutation add(_: Staff, edit db: State, edit tx: Tx, parent_id: Int, name: PlaceName) -> Int {
  parent = db.park.place(parent_id) else fail gone()
  id = db.new_public_id()
  place = parent.child(id) else fail calls.invalid("Nothing can be listed inside a water hole.")
  check_name_is_free(db.park, place, name)
  db.park.sites.push(Site { place, name })

  // The first map isn't dated, or every sighting from before it was drawn would be the whole park.
  if place is :hole(_, _, _) and db.sightings.size() > 0 {
    db.openings[id] = calendar.today(tx.now)
  }

  id
}

export mutation rename(_: Staff, edit db: State, id: Int, name: Edit<PlaceName>) -> PlaceName {
  at = position_of(db.park, id)
  new_name = name.over(db.park.sites[at].name)
  check_name_is_free(db.park, db.park.sites[at].place, new_name)
  db.park.sites[at].name = new_name
  new_name
}

// For a water hole that has dried up, or has filled again.
export mutation set_closed(_: Staff, edit db: State, edit tx: Tx, id: Int, is_closed: Bool) {
  at = position_of(db.park, id)
  if db.park.sites[at].place is not :hole(_, _, _) {
    fail calls.invalid("Only a water hole can be closed.")
  }

  if db.park.sites[at].is_closed == is_closed { return }

  db.park.sites[at].is_closed = is_closed
  if is_closed {
    db.closings[id] = calendar.today(tx.now)
    check_every_species_can_hide(db)
    widening.widen_reports(edit db, none)
  } else {
    db.openings[id] = calendar.today(tx.now)
  }
}

// For a water hole that was listed under the wrong area. `from_id` is the area it was shown in.
export mutation move(staff: Staff, edit db: State, id: Int, from_id: Int, to_id: Int) {
  claim if fails { identical(db, old db) }
  claim if succeeds {
    (old db).park.site(id)?.place is some(:hole(_, was_in, _))
      and was_in == from_id
      and (old db).park.place(to_id) is some(:area(region, _))
      and db.park.site(id)?.place == :hole(region, to_id, id)
  }

  warden = access.warden(staff)
  at = db.park.sites.find_where(site => site.place.id() == id)
    else fail calls.not_found("That water hole is no longer on the map.")
  Site { place, name, .. } = copy db.park.sites[at]
  if place is not :hole(_, _, _) { fail calls.invalid("Only a water hole can be moved.") }
  if place.parent().id() != from_id {
    fail calls.invalid("Someone has just moved {name} to {db.park.name_of(place.parent())}.")
  }

  area = db.park.place(to_id) else fail calls.not_found("That area is no longer on the map.")
  :area(region_id, area_id) = area else fail calls.invalid("A water hole can only go in an area.")
  if area == place.parent() {
    fail calls.invalid("{name} is already in {db.park.name_of(area)}.")
  }

  if db.has_report_over(place) {
    fail calls.invalid("A released report's location includes {name}, so it can't be moved.")
  }

  moved = Move { from: place, to: :hole(region_id, area_id, id) }
  db.park.sites[at].place = moved.to
  move_sightings(warden, edit db, moved)
}

// No released sighting is at the water hole, since its report would cover it.
fn move_sightings(warden: Ranger, edit db: State, moved: Move) {
  require warden.is_warden
  claim succeeds and state.takes_sightings_along(old db, db, moved)

  ids = db.sightings.all().keys()
  for done, id in ids {
    invariant every key: Text {
      if ids[..done].has(key) and db.reports.row(key) is none {
        state.is_taken_along(old db, db, key, moved)
      } else {
        identical(db.sightings.row(key), (old db).sightings.row(key))
      }
    }

    if db.reports.has(id) { continue }
    prove identical(db.sightings.row(id), (old db).sightings.row(id))
    Logged { ranger_id, sighting: was, .. } = access.sighting(db, warden, id)
    prove (old db).sighting_of(id) is some(it) and identical(it, was)
    sighting = was.after(moved)
    if sighting != was { db.sightings.put(id, Private(ranger_id, sighting)) }
    prove db.sighting_of(id) == was.after(moved)
    prove state.is_taken_along(old db, db, id, moved)
  }
}

// For a place that was listed by mistake.
export mutation delete(staff: Staff, edit db: State, id: Int) {
  at = position_of(db.park, id)
  site = copy db.park.sites[at]
  if not db.park.sites_in(site.place).is_empty() {
    fail calls.invalid("Delete what's in {site.name} first.")
  }

  if access.log(db, access.warden(staff)).any(it => it.sighting.hole == site.place) {
    fail calls.invalid("Animals have been seen at {site.name}. Close it instead.")
  }

  if site.place is :hole(_, _, _) and db.has_report_over(site.place) {
    fail calls.invalid("Released reports hide among {site.name}. Close it instead.")
  }

  _ = db.park.sites.remove(at)
  _ = db.openings.swap_remove(id)
  _ = db.closings.swap_remove(id)
  check_every_species_can_hide(db)
}

fn check_every_species_can_hide(db: State) {
  open_holes = db.park.cover(:park)
  if db.species.all().values().first_where(it => it.minimum > open_holes) is some(species) {
    fail calls.invalid(
      "That would leave too few water holes to hide {species.name}. Lower its minimum first."
    )
  }
}

pub fn gone() -> calls.CallError { calls.not_found("That place is no longer on the map.") }

fn position_of(park: Park, id: Int) -> Size {
  park.sites.find_where(site => site.place.id() == id) else fail gone()
}

// An area may share its name with one of its water holes, as many do.
fn check_name_is_free(park: Park, place: Place, name: Str) {
  for other in park.sites {
    is_rival = other.place != place and other.place.kind() == place.kind()
    if is_rival and unicode.name_key(other.name) == unicode.name_key(name) {
      fail calls.invalid("Another {place.kind()} already has that name.", field: "name")
    }
  }
}
