// What a warden is offered when the map or the minimum changes between a sighting and its release.
import tasks
import server/scenarios { kill, start, wait }
import ../share/calendar { day }
import ../share/wildlife { Species }
import ./main { play }
import ./places
import ./releases
import ./sightings { Entry, at }
import ./visitors { public_places }
import ./world { World, roomy_world }

with scenarios

fn rhino_on(world: World, hole: Str, seen_on: Str) -> Text {
  world.log(Entry { ..world.rhino_at(hole), day: day(seen_on) })
}

test "reopening water holes doesn't narrow a sighting that's waiting" {
  play(() => {
    world = roomy_world()
    world.close(["Koinachas", "Twee Palms"])
    (first, second) = (world.log(world.rhino_at("Chudop")), world.log(world.rhino_at("Goas")))
    world.reopen(["Koinachas", "Twee Palms"])
    kill()
    start([])
    expect world.offered(first) == "East" and world.offered(second) == "East"

    refusal = "To hide this animal, choose East or a place around it."
    expect world.release(first, "Namutoni") fails e and e.message == refusal
    expect world.release(second, "Halali") fails e and e.message == refusal
    world.correct(first, it => Entry { ..it, animals: 3 })
    expect world.offered(first) == "East"
  })
}

test "a sighting that's logged after the rains hides among the water of its own day" {
  play(() => {
    world = roomy_world()
    world.close(["Koinachas", "Twee Palms"])
    wait(24h * 9)
    world.reopen(["Koinachas", "Twee Palms"])
    wait(48h)
    cases = [
      ("Chudop", "2027-03-05", "East"),
      ("Goas", "2027-03-05", "East"),
      ("Klippan", "2027-03-05", "Dolomite"),
      ("Chudop", "2027-03-10", "East"),
      ("Chudop", "2027-03-11", "Namutoni"),
    ]

    for (hole, seen_on, place) in cases {
      expect world.offered(rhino_on(world, hole, seen_on)) == place
    }

    elephant = Entry { ..world.rhino_at("Koinachas"), species_id: world.elephant_id }
    expect world.offered(world.log(Entry { ..elephant, day: day("2027-03-10") })) == "Koinachas"
  })
}

test "listing water holes doesn't narrow a sighting that's waiting" {
  play(() => {
    world = roomy_world()
    world.list("Otjovasandu", "West")
    world.list("Renostervlei", "Otjovasandu")
    id = world.log(world.rhino_at("Renostervlei"))
    world.list("Jakkalswater", "Otjovasandu")
    world.list("Okawao", "Otjovasandu")
    expect world.offered(id) == "West"

    wait(24h)
    expect world.offered(rhino_on(world, "Renostervlei", "2027-03-02")) == "Otjovasandu"
  })
}

test "a water hole is no cover for the day of its listing, or for an earlier one" {
  play(() => {
    world = roomy_world()
    world.list("Otjovasandu", "West")
    world.list("Renostervlei", "Otjovasandu")
    _ = world.log(world.elephant_at("Goas"))
    wait(38h)  // It's now 01:00 on the 3rd in Namibia, and still the 2nd in UTC.
    world.list("Jakkalswater", "Otjovasandu")
    world.list("Okawao", "Otjovasandu")
    wait(48h)
    late = ["2027-03-02", "2027-03-03", "2027-03-04"].map(it => rhino_on(world, "Renostervlei", it))
    expect late.map(id => world.offered(id)) == ["West", "West", "Otjovasandu"]

    // The rest of the map was listed while the log was empty.
    expect world.offered(rhino_on(world, "Chudop", "2027-02-01")) == "Namutoni"
  })
}

test "a waiting sighting follows the minimum, but never below where it was logged" {
  play(() => {
    world = roomy_world()
    id = world.log(world.rhino_at("Chudop"))
    world.set_rhino_minimum(4)
    expect world.offered(id) == "The whole park"
    world.set_rhino_minimum(1)
    expect world.offered(id) == "Namutoni"

    world.set_rhino_minimum(3)
    world.correct(id, it => Entry { ..it, hole_id: world.id_of("Klippan") })
    expect world.offered(id) == "Dolomite"
  })
}

test "a location is fixed afresh by a new species, water hole or day, and by nothing else" {
  play(() => {
    world = roomy_world()
    entry = world.rhino_at("Chudop")
    (corrected, place) = each(
      (Entry { ..entry, species_id: world.elephant_id }, "Chudop"),
      (Entry { ..entry, hole_id: world.id_of("Goas") }, "Halali"),
      (Entry { ..entry, day: day("2027-02-28") }, "Namutoni"),
      (Entry { ..entry, time: at(7, 0), animals: 1, story: "", notes: "" }, "The whole park"),
    )

    world.set_rhino_minimum(4)
    id = world.log(entry)
    world.set_rhino_minimum(3)
    world.warden.send(Server.releases.hold(world.seen(id), "Are you sure?"))
    world.correct(id, _ => corrected)
    expect world.offered(id) == place
  })
}

test "a reopening counts from Namibia's date, outlasts a restart, and is made just once" {
  play(() => {
    world = roomy_world()
    world.close(["Koinachas"])
    wait(14h)  // It's now 01:00 on the 2nd in Namibia, and still the 1st in UTC.
    world.reopen(["Koinachas"])
    kill()
    start([])
    wait(48h)
    world.reopen(["Koinachas"])
    expect world.offered(rhino_on(world, "Chudop", "2027-03-02")) == "East"
    expect world.offered(rhino_on(world, "Chudop", "2027-03-03")) == "Namutoni"
  })
}

test "a sighting from a day with too little water is released as the whole park" {
  play(() => {
    world = roomy_world()
    world.set_rhino_minimum(9)
    for hole in ["Koinachas", "Goas"] {
      world.close([hole])
      world.reopen([hole])
    }

    id = rhino_on(world, "Chudop", "2027-02-28")
    expect world.offered(id) == "The whole park"
    world.warden.send(Server.releases.release(world.seen(id), 0, ""))
    world.change_rhino(it => Species { ..it, delay_days: 0 })
    expect public_places() == ["The whole park"]
  })
}

test "a waiting rhino isn't hidden among a water hole that has been deleted" {
  play(() => {
    world = roomy_world()
    world.close(["Goas"])
    wait(48h)
    ids = ["Salvadora", "Chudop", "Klippan"].map(it => rhino_on(world, it, "2027-03-02"))
    expect ids.map(id => world.offered(id)) == ["Halali", "Namutoni", "Dolomite"]

    world.delete("Nuamses")
    wait(48h)
    world.reopen(["Goas"])
    expect ids.map(id => world.offered(id)) == ["East", "East", "Dolomite"]
    kill()
    start([])
    expect ids.map(id => world.offered(id)) == ["East", "East", "Dolomite"]
    expect world.release(ids[0], "Halali") fails e
      and e.message == "To hide this animal, choose East or a place around it."

    world.delete("Rietfontein")
    world.list("Okawao", "Halali")
    expect ids.map(id => world.offered(id)) == ["East", "East", "Dolomite"]
  })
}

test "a minimum that's raised after the rains counts the water of the sighting's own day" {
  play(() => {
    world = roomy_world()
    world.set_rhino_minimum(1)
    world.close(["Rateldraf", "Duineveld"])
    wait(48h)
    ids = ["Klippan", "Goas"].map(it => rhino_on(world, it, "2027-03-02"))
    wait(48h)
    world.reopen(["Rateldraf", "Duineveld"])
    world.set_rhino_minimum(3)
    expect ids.map(id => world.offered(id)) == ["The whole park", "The whole park"]
    world.set_rhino_minimum(1)
    expect ids.map(id => world.offered(id)) == ["Klippan", "Goas"]
  })
}

test "a waiting rhino is offered no narrower than one that's logged now for its day" {
  play(() => {
    world = roomy_world()
    ids = [world.log(world.rhino_at("Chudop")), world.log(world.elephant_at("Koinachas"))]
    wait(24h)
    world.close(["Koinachas"])
    wait(24h)
    world.reopen(["Koinachas"])
    expect world.offered(world.log(world.rhino_at("Chudop"))) == "East"
    expect ids.map(id => world.offered(id)) == ["East", "Koinachas"]
  })
}

test "a sighting that races the rains is fixed for the drought, whichever comes first" {
  play(() => {
    simulate(only: [], () => {
      world = roomy_world()
      world.close(["Koinachas"])
      logging = Server.sightings.add(world.rhino_at("Chudop"))
      reopening = Server.places.set_closed(world.id_of("Koinachas"), false)
      replies = tasks.map_index(2, i => {
        if i == 0 { world.ranger.post_call(logging) } else { world.warden.post_call(reopening) }
      })

      expect replies.all(reply => reply.status() == 200)
      expect world.offered(world.queue()[0].id) == "East"
    })
  })
}
