// Who may see and change a sighting. Sightings are saved as private rows, and `open` is the only
// way for a query or a mutation to look inside one.
import calls
import server/backend { Staff, User }
import server/private_rows { Private }
import ./records { Sighting }
import ./roles { Role }
import ./state { State }

// A caller who is a ranger or a warden. Only this module can make one.
pub check Ranger { pub readonly id: Text, pub readonly is_warden: Bool }

pub fn ranger(user: User) -> Ranger {
  claim succeeds == (user.role >= Role.ranger.rank())
  claim if succeeds {
    result.id == user.id and result.is_warden == (user.role >= Role.warden.rank())
  }

  if user.role < Role.ranger.rank() { fail calls.forbidden("Only rangers can use the patrol log.") }
  Ranger { id: user.id, is_warden: user.role >= Role.warden.rank() }
}

pub fn warden(staff: Staff) -> Ranger { ranger(User.of_staff(staff)) }

pub fn open(reader: Ranger, stored: Private<Sighting>) -> read Sighting? {
  from stored

  claim (result is not none) == (reader.is_warden or stored.owner == reader.id)

  stored.read(private_rows.read_as(if reader.is_warden { stored.owner } else { reader.id }))
}

// A sighting that the caller may see. They may also change it, until it's released.
pub data Logged { id: Text, ranger_id: Text, sighting: Sighting }

// Another ranger's sighting gets the same answer as one that doesn't exist.
pub fn sighting(db: State, reader: Ranger, id: Str) -> Logged {
  find(db, reader, id) else fail calls.not_found("That sighting isn't in your log.")
}

pub fn sighting_to_change(db: State, reader: Ranger, id: Str) -> Logged {
  logged = sighting(db, reader, id)
  if db.reports.has(id) {
    fail calls.invalid("This sighting has already been released.")
  }

  logged
}

// Every sighting that the caller may see, in the order that they were logged.
pub fn log(db: State, reader: Ranger) -> List<Logged> {
  ids_for(db, reader).filter_map(id => find(db, reader, id))
}

// Those of them that have no report.
pub fn unreleased(db: State, reader: Ranger) -> List<Logged> {
  ids_for(db, reader).filter(id => not db.reports.has(id)).filter_map(id => find(db, reader, id))
}

fn ids_for(db: State, reader: Ranger) -> List<Text> {
  if reader.is_warden { return db.sightings.all().keys() }
  db.sightings.all_with_key(it => it.ranger, reader.id).keys()
}

fn find(db: State, reader: Ranger, id: Str) -> Logged? {
  stored = try db.sightings.get(id)
  Logged { id, ranger_id: stored.owner, sighting: try open(reader, stored) }
}
