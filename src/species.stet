// The park's species. Anyone can read the list, and wardens keep it.
import calls
import unicode
import server/backend { Staff, User }
import ../share/wildlife { Species }
import ./state { State }

pub data Listed { key id: Int, species: Species }

// Gives them in the order of their names.
export query list(_user: User?, db: State) -> List<Listed> by anyone {
  listed = db.species.all().map(row => Listed { id: row.key(), species: row.value() })
  listed.sorted_by(it => unicode.name_key(it.species.name))
}

// allow(mass-assignment): a warden sets every field of a species.
export mutation add(_: Staff, edit db: State, species: Species) -> Int {
  id = db.new_public_id()
  check_name_is_free(db, id, species.name)
  db.species.insert(id, species)
  id
}

fn check_name_is_free(db: State, id: Int, name: Str) {
  for row in db.species.all() {
    if row.key() != id and unicode.name_key(row.value().name) == unicode.name_key(name) {
      fail calls.invalid("There's already a species with that name.", field: "name")
    }
  }
}
