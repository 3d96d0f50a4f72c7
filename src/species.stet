// The park's species. Anyone can read the list, and wardens keep it.
import calls { Edit }
import unicode
import server/backend { Staff, User }
import ../share/wildlife { Species }
import ./access
import ./state { State }
import ./stories
import ./widening

pub data Listed { key id: Int, species: Species }

export query list(_user: User?, db: State) -> List<Listed> by anyone { by_name(db) }

pub fn by_name(db: State) -> List<Listed> {
  listed = db.species.all().map(row => Listed { id: row.key(), species: row.value() })
  listed.sorted_by(it => unicode.name_key(it.species.name))
}

export query one(_user: User?, db: State, id: Int) -> Species by anyone {
  db.species.get(id) else fail gone()
}

// allow(mass-assignment): a warden sets every field of a species.
export mutation add(_: Staff, edit db: State, species: Species) -> Int {
  id = db.new_public_id()
  check_can_list(db, id, species)
  check_description(db, species)
  db.species.insert(id, species)
  id
}

// allow(mass-assignment): as for `add`.
export mutation change(_: Staff, edit db: State, id: Int, species: Edit<Species>) -> Species {
  saved = db.species.get(id) else fail gone()
  changed = species.over(saved)
  check_can_list(db, id, changed)
  if changed.about != saved.about { check_description(db, changed) }
  db.species.put(id, changed)
  if changed.minimum > saved.minimum { widening.widen_reports(edit db, id) }
  changed
}

// For a species that was listed by mistake.
export mutation delete(staff: Staff, edit db: State, id: Int) {
  saved = db.species.get(id) else fail gone()
  is_seen = db.reports.all().any(row => row.value().species_id == id)
    or access.unreleased(db, access.warden(staff)).any(it => it.sighting.species_id == id)
  if is_seen {
    fail calls.invalid("{saved.name} has been seen, so it has to stay on the list.")
  }

  db.species.remove(id)
}

fn gone() -> calls.CallError { calls.not_found("That species is no longer listed.") }

fn check_can_list(db: State, id: Int, species: Species) {
  open_holes = db.park.cover(:park)
  if species.minimum > open_holes {
    message = "The park has only {open_holes.with_noun("open water hole", "open water holes")}."
    fail calls.invalid(message, field: "minimum")
  }

  for row in db.species.all() {
    if row.key() != id and unicode.name_key(row.value().name) == unicode.name_key(species.name) {
      fail calls.invalid("There's already a species with that name.", field: "name")
    }
  }
}

fn check_description(db: State, species: Species) {
  is_protected = species.delay_days > 0 or species.minimum > 1
  if is_protected and stories.place_named_in(db.park, species.about) is some(name) {
    message =
      "The description names {name}. Leave places out of it, since this animal is protected."
    fail calls.invalid(message, field: "about")
  }
}
