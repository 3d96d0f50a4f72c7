// The small park that most scenes begin with. Its 9 water holes are:
//
//     West   Dolomite: Klippan, Rateldraf, Duineveld     Otjovasandu: Renostervlei, Jakkalswater
//     East   Namutoni: Chudop, Koinachas, Kalkheuwel     Andoni: Tsumcor
import calls { Edit, Seen }
import uuid
import server/scenarios { TestClient }
import ../share/calendar { day }
import ../share/park { Park, PlaceName }
import ../share/wildlife { Minimum, Species }
import ./account { signed_in }
import ./deliveries
import ./log
import ./people { invited }
import ./places
import ./releases { ShownSighting }
import ./sightings { Entry, at }
import ./species { elephant, rhino }

pub data World {
  warden: TestClient,
  ranger: TestClient,
  ranger_id: Text,
  rhino_id: Int,
  elephant_id: Int,
}

// A rhino is delayed 14 days and hides among 3 water holes. An elephant isn't protected.
pub fn small_world() -> World {
  warden = signed_in("warden")
  (west, east) = (add_place(warden, 0, "West"), add_place(warden, 0, "East"))
  add_area(warden, west, "Dolomite", ["Klippan", "Rateldraf", "Duineveld"])
  add_area(warden, west, "Otjovasandu", ["Renostervlei", "Jakkalswater"])
  add_area(warden, east, "Namutoni", ["Chudop", "Koinachas", "Kalkheuwel"])
  add_area(warden, east, "Andoni", ["Tsumcor"])
  with_animals(warden)
}

// Every area here can hide a rhino, so it's named until something changes.
pub fn roomy_world() -> World {
  warden = signed_in("warden")
  (west, east) = (add_place(warden, 0, "West"), add_place(warden, 0, "East"))
  add_area(warden, west, "Dolomite", ["Klippan", "Rateldraf", "Duineveld"])
  add_area(warden, east, "Namutoni", ["Chudop", "Koinachas", "Twee Palms"])
  add_area(warden, east, "Halali", ["Goas", "Nuamses", "Rietfontein", "Salvadora"])
  with_animals(warden)
}

fn with_animals(warden: TestClient) -> World {
  rhino_id = warden.send(Server.species.add(rhino))
  elephant_id = warden.send(Server.species.add(elephant))
  (ranger, ranger_id) = invited("Ndapewa")
  World { warden, ranger, ranger_id, rhino_id, elephant_id }
}

pub fn World.park(self) -> Park { @warden.send(Server.places.map()) }

pub fn World.id_of(self, name: Str) -> Int {
  (@park().sites.first_where(site => site.name == name) else panic("no such place")).place.id()
}

pub fn World.list(self, name: PlaceName, inside: Str) {
  _ = add_place(@warden, @id_of(inside), name)
}

pub fn World.rename(self, place: PlaceName, name: PlaceName) {
  _ = @warden.send(Server.places.rename(@id_of(place), Edit.of(place, name)))
}

pub fn World.close(self, holes: [Str]) {
  for hole in holes { @warden.send(Server.places.set_closed(@id_of(hole), true)) }
}

pub fn World.reopen(self, holes: [Str]) {
  for hole in holes { @warden.send(Server.places.set_closed(@id_of(hole), false)) }
}

pub fn World.delete(self, place: Str) { @warden.send(Server.places.delete(@id_of(place))) }

pub fn World.move(self, hole: Str, area: Str) {
  from_id = @id_of(@area_of(hole))
  @warden.send(Server.places.move(@id_of(hole), from_id, @id_of(area)))
}

pub fn World.area_of(self, hole: Str) -> Text {
  park = @park()
  park.name_of((park.place(@id_of(hole)) else never).parent())
}

// Two rhinos, at dawn on the day that a scene starts.
pub fn World.rhino_at(self, hole: Str) -> Entry {
  Entry {
    species_id: @rhino_id,
    hole_id: @id_of(hole),
    day: day("2027-03-01"),
    time: at(6, 15),
    animals: 2,
    story: "A cow and her calf.",
    notes: "Ear notch 17.",
  }
}

// The same, a month earlier, so that the delay has passed.
pub fn World.old_rhino_at(self, hole: Str) -> Entry {
  Entry { ..@rhino_at(hole), day: day("2027-02-01") }
}

// One elephant, at the same time.
pub fn World.elephant_at(self, hole: Str) -> Entry {
  Entry { ..@rhino_at(hole), species_id: @elephant_id, animals: 1, story: "", notes: "" }
}

// Sends a sighting as the ranger's phone does, and returns its id.
pub fn World.log(self, entry: Entry) -> Text {
  key = uuid.v4(Random.bytes(16))
  receipt = @ranger.send(Server.deliveries.deliver(key, 0, entry, ranger_id: @ranger_id))
  :arrived(id, _) = receipt else panic("a new key hasn't been discarded")
  id
}

pub fn World.correct(self, id: Text, change: fn(Entry) -> Entry) {
  saved = copy @ranger.send(Server.log.detail(id)).sighting
  edited = Edit.of(saved.entry, change(saved.entry))
  _ = @ranger.send(Server.sightings.correct(id, Seen.of(saved.held_because), edited))
}

pub fn World.set_rhino_minimum(self, minimum: Minimum) {
  @change_rhino(it => Species { ..it, minimum })
}

pub fn World.change_rhino(self, change: fn(Species) -> Species) {
  @change_species(@rhino_id, change)
}

pub fn World.change_species(self, id: Int, change: fn(Species) -> Species) {
  listed = @warden.send(Server.species.list())
  saved = copy (listed.first_where(it => it.id == id) else never).species
  _ = @warden.send(Server.species.change(id, Edit.of(saved, change(saved))))
}

pub fn World.queue(self) -> List<ShownSighting> { @warden.send(Server.releases.queue()) }

pub fn World.seen(self, id: Str) -> Seen<ShownSighting> {
  Seen.of(@queue().first_where(it => it.id == id) else panic("it isn't in the queue"))
}

// The narrowest location that a warden can release.
pub fn World.offered(self, id: Text) -> Text {
  @park().name_of(@warden.send(Server.log.detail(id)).sighting.narrowest)
}

// Releases a sighting with its ranger's story.
pub fn World.release(self, id: Str, place: Str) {
  seen = @seen(id)
  @warden.send(Server.releases.release(seen, @id_of(place), seen.value.entry.story))
}

fn add_area(warden: TestClient, region_id: Int, name: PlaceName, holes: [PlaceName]) {
  area_id = add_place(warden, region_id, name)
  for hole in holes { _ = add_place(warden, area_id, hole) }
}

fn add_place(warden: TestClient, parent_id: Int, name: PlaceName) -> Int {
  warden.send(Server.places.add(parent_id, name))
}
