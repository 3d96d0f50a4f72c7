import calls { Edit, Seen }
import server/access_test { Customer }
import server/scenarios { TestClient, anonymous }
import server/two_worlds
import ../share/calendar { day }
import ../share/park { PlaceName }
import ../share/wildlife { Species }
import ./account { signed_in }
import ./deliveries { numbered }
import ./main { play }
import ./people { invited }
import ./sightings { Entry, at }
import ./species { elephant }
import ./places

// This fails if a ranger can see or change what's another's, or use what's only for wardens. It
// finds each export by itself. Whatever the app is meant to share is listed here.
test "each route keeps users apart" with scenarios {
  set_time_limit(5m)
  access_test.run(play, set_up_users, [
    :shared("/_calls/account/join"),
    :shared("/_calls/reset/*"),
    :shared("/_calls/field/kit"),
    :shared("/_calls/places/map"),
    :shared("/_calls/places/reopenings"),
    :shared("/_calls/species/list"),
    :shared("/_calls/species/one"),
    :shared("/_calls/visitors/browse"),
    :shared_input("/_calls/deliveries/deliver", "species_id"),
    :shared_input("/_calls/deliveries/deliver", "hole_id"),
    :shared_input("/_calls/sightings/*", "species_id"),
    :shared_input("/_calls/sightings/*", "hole_id"),
  ])
}

// The test above lets a `:shared` route send anything. This one plays a scene twice, changing only
// a secret, and fails if any route then sends an outsider something different.
test "only a warden can tell what a ranger's email address is" with scenarios {
  set_time_limit(5m)
  two_worlds.run(play, worlds => {
    (warden, (bo, _)) = (signed_in("warden"), invited("bo"))
    _ = worlds.secretly_either(
      owner: warden,
      outsiders: [bo, anonymous()],
      () => warden.post_call(Server.people.invite("Ann", "ann@example.com", :ranger)),
      () => warden.post_call(Server.people.invite("Ann", "amy@example.com", :ranger)),
    )
  })
}

// This is called for each of two users, on one server. If the test can't make an export work, it
// prints a line to add here, and a release waits for that.
fn set_up_users(name: Str) -> Customer {
  (user, signed_out, warden) = (invited(name).0, invited("old-{name}").0, signed_in("warden"))
  expect signed_out.post("/_calls/sign_out", "").status() == 204
  (leaver, leaver_id) = invited("left-{name}")
  entry = own_entry(warden, name)
  for ranger in [copy user, copy leaver] {
    _ = ranger.send(Server.deliveries.deliver(numbered(1), 0, entry))
    id = ranger.send(Server.sightings.add(entry))
    _ = ranger.send(Server.sightings.correct(id, Seen.of(none), Edit.of(entry, entry)))
  }

  Customer {
    people: [user],
    staff: [copy warden],  // They may see every user's data.
    staff_only: [
      "/_calls/account/check_is_warden",
      "/_calls/people/*",
      "/_calls/places/* except /_calls/places/map /_calls/places/reopenings",
      "/_calls/releases/*",
      "/_calls/reports/*",
      "/_calls/sample/*",
      "/_calls/species/* except /_calls/species/list /_calls/species/one",
    ],
    refused: [(signed_out, "/_calls/account/my_name")],
    leavers: [(leaver, warden.new_call(Server.people.set_disabled(leaver_id, true)))],
  }
}

// Lists two water holes and a species, and returns a sighting whose texts have the ranger's name.
fn own_entry(warden: TestClient, name: Str) -> Entry {
  label = "Number {warden.send(Server.species.list()).size}"
  var area_id = 0
  for _ in 0..2 { area_id = warden.send(Server.places.add(area_id, label)) }
  hole_id = warden.send(Server.places.add(area_id, label))
  spare_id = warden.send(Server.places.add(area_id, PlaceName.of("{label} b") else never))
  for is_closed in [true, false] { warden.send(Server.places.set_closed(spare_id, is_closed)) }
  species_id = warden.send(Server.species.add(Species { ..elephant, name: label }))
  Entry { species_id, hole_id, day: day("2027-02-01"), time: at(6, 0), notes: "notes of {name}" }
}
