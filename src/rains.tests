// What a warden is offered when the map or the minimum changes between a sighting and its release.
import server/scenarios { kill, start, wait }
import ../share/calendar { day }
import ../share/wildlife { Species }
import ./main { play }
import ./releases
import ./sightings { Entry }
import ./visitors { public_places }
import ./world { World, roomy_world }

with scenarios

fn rhino_on(world: World, hole: Str, seen_on: Str) -> Text {
  world.log(Entry { ..world.rhino_at(hole), day: day(seen_on) })
}

test "reopening water holes doesn't narrow a sighting that's waiting" {
  play(() => {
    world = roomy_world()
    world.close(["Koinachas", "Twee Palms"])
    (first, second) = (world.log(world.rhino_at("Chudop")), world.log(world.rhino_at("Goas")))
    world.reopen(["Koinachas", "Twee Palms"])
    kill()
    start([])
    expect world.offered(first) == "East" and world.offered(second) == "East"

    refusal = "To hide this animal, choose East or a place around it."
    expect world.release(first, "Namutoni") fails e and e.message == refusal
    expect world.release(second, "Halali") fails e and e.message == refusal
    world.correct(first, it => Entry { ..it, animals: 3 })
    expect world.offered(first) == "East"
  })
}

test "a sighting that's logged after the rains hides among the water of its own day" {
  play(() => {
    world = roomy_world()
    world.close(["Koinachas", "Twee Palms"])
    wait(24h * 9)
    world.reopen(["Koinachas", "Twee Palms"])
    wait(48h)
    cases = [
      ("Chudop", "2027-03-05", "East"),
      ("Goas", "2027-03-05", "East"),
      ("Klippan", "2027-03-05", "Dolomite"),
      ("Chudop", "2027-03-10", "East"),
      ("Chudop", "2027-03-11", "Namutoni"),
    ]

    for (hole, seen_on, place) in cases {
      expect world.offered(rhino_on(world, hole, seen_on)) == place
    }

    elephant = Entry { ..world.rhino_at("Koinachas"), species_id: world.elephant_id }
    expect world.offered(world.log(Entry { ..elephant, day: day("2027-03-10") })) == "Koinachas"
  })
}

test "listing water holes doesn't narrow a sighting that's waiting" {
  play(() => {
    world = roomy_world()
    world.list("Otjovasandu", "West")
    world.list("Renostervlei", "Otjovasandu")
    id = world.log(world.rhino_at("Renostervlei"))
    world.list("Jakkalswater", "Otjovasandu")
    world.list("Okawao", "Otjovasandu")
    expect world.offered(id) == "West"

    wait(24h)
    expect world.offered(rhino_on(world, "Renostervlei", "2027-03-02")) == "Otjovasandu"
  })
}

test "a waiting sighting follows the minimum, but never below where it was logged" {
  play(() => {
    world = roomy_world()
    id = world.log(world.rhino_at("Chudop"))
    world.set_rhino_minimum(4)
    expect world.offered(id) == "The whole park"
    world.set_rhino_minimum(1)
    expect world.offered(id) == "Namutoni"

    world.set_rhino_minimum(3)
    world.correct(id, it => Entry { ..it, hole_id: world.id_of("Klippan") })
    expect world.offered(id) == "Dolomite"
  })
}

test "a sighting from a day with too little water is released as the whole park" {
  play(() => {
    world = roomy_world()
    world.set_rhino_minimum(9)
    for hole in ["Koinachas", "Goas"] {
      world.close([hole])
      world.reopen([hole])
    }

    id = rhino_on(world, "Chudop", "2027-02-28")
    expect world.offered(id) == "The whole park"
    world.warden.send(Server.releases.release(world.seen(id), 0, ""))
    world.change_rhino(it => Species { ..it, delay_days: 0 })
    expect public_places() == ["The whole park"]
  })
}
