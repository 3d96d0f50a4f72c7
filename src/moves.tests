// Moving a water hole to another area.
import tasks
import server/scenarios { anonymous, kill, start, wait }
import ../share/calendar { day }
import ./field
import ./log
import ./main { play }
import ./places
import ./releases
import ./reports
import ./search { Search }
import ./sightings { Entry }
import ./visitors { public_places }
import ./world { World, roomy_world }

with scenarios

// The names on a visitor's map.
pub fn holes_in(world: World, area: Str) -> List<Text> {
  park = anonymous().send(Server.places.map())
  park.sites_in(park.place(world.id_of(area)) else never).map(site => Text(site.name))
}

fn refusal_of_move(world: World, hole: Str, area: Str) -> Text {
  before = (world.ranger.send(Server.field.kit()), world.queue())
  world.move(hole, area) catch e {
    expect (world.ranger.send(Server.field.kit()), world.queue()) == before
    return e.message
  }

  panic("it was moved")
}

test "a moved water hole is in its new area, in the order of listing, and stays there" {
  play(() => {
    world = roomy_world()
    world.move("Salvadora", "Namutoni")
    kill()
    start([])
    expect holes_in(world, "Namutoni") == ["Chudop", "Koinachas", "Twee Palms", "Salvadora"]
    expect holes_in(world, "Halali") == ["Goas", "Nuamses", "Rietfontein"]
    expect world.park().cover(:park) == 10
    expect world.offered(world.log(world.rhino_at("Salvadora"))) == "Namutoni"
    expect world.offered(world.log(world.rhino_at("Goas"))) == "Halali"

    world.move("Klippan", "Halali")
    expect holes_in(world, "Halali") == ["Klippan", "Goas", "Nuamses", "Rietfontein"]
  })
}

test "its sightings go with it, with their details, ranger and hold" {
  play(() => {
    world = roomy_world()
    herd = Entry { ..world.elephant_at("Salvadora"), animals: 7, story: "A bath.", notes: "Limps." }
    pair = Entry { ..world.elephant_at("Salvadora"), animals: 2 }
    (first, second) = (world.log(herd), world.log(pair))
    world.warden.send(Server.releases.hold(world.seen(second), "The same herd?"))
    wait(24h)
    world.move("Salvadora", "Dolomite")

    saved = [copy first, second].map(id => world.ranger.send(Server.log.detail(id)).sighting)
    expect saved.map(it => it.entry) == [herd, pair]
    expect saved.all(it => it.ranger == "Ndapewa" and it.logged_on == day("2027-03-01"))
    expect saved[0].held_because is none and saved[1].held_because == "The same herd?"
    expect world.offered(first) == "Salvadora"

    world.release(first, "Salvadora")
    for (place, count) in [("Dolomite", 1), ("West", 1), ("Halali", 0), ("East", 0)] {
      search = Search { place_id: world.id_of(place) }
      expect anonymous().send(Server.visitors.browse(search)).total.reports == count
    }

    expect world.warden.send(Server.places.delete(world.id_of("Salvadora"))) fails e
      and e.message == "Animals have been seen at Salvadora. Close it instead."
  })
}

test "a move isn't a listing, so the water hole is cover in its new area for any day" {
  play(() => {
    world = roomy_world()
    _ = world.log(world.elephant_at("Chudop"))
    world.close(["Duineveld"])
    world.move("Salvadora", "Dolomite")
    expect world.offered(world.log(world.old_rhino_at("Klippan"))) == "Dolomite"
  })
}

test "a moved water hole keeps the day of its reopening" {
  play(() => {
    world = roomy_world()
    world.close(["Duineveld", "Salvadora"])
    world.reopen(["Salvadora"])
    wait(48h)
    world.move("Salvadora", "Dolomite")
    (seen_on, place) = each(("2027-03-01", "The whole park"), ("2027-03-02", "Dolomite"))
    rhino = Entry { ..world.rhino_at("Klippan"), day: day(seen_on) }
    expect world.offered(world.log(rhino)) == place
  })
}

test "a closed water hole stays closed, from the same day" {
  play(() => {
    world = roomy_world()
    world.close(["Salvadora"])
    wait(48h)
    world.move("Salvadora", "Dolomite")
    expect world.park().site(world.id_of("Salvadora"))?.is_closed == true
    expect world.offered(world.log(world.elephant_at("Salvadora"))) == "Dolomite"
    expect world.log(Entry { ..world.elephant_at("Salvadora"), day: day("2027-03-02") }) fails e
      and e.message == "Salvadora has been closed. Ask the warden to reopen it."
  })
}

test "an area that's left empty stays on the map, and can be deleted" {
  play(() => {
    world = roomy_world()
    world.list("Otjovasandu", "West")
    world.list("Renostervlei", "Otjovasandu")
    for area in ["Halali", "Dolomite"] { world.move("Renostervlei", area) }
    expect ["Dolomite", "Halali", "Otjovasandu"].map(it => holes_in(world, it).size) == [4, 4, 0]
    expect world.park().cover(:park) == 11
    world.warden.send(Server.places.delete(world.id_of("Otjovasandu")))
  })
}

test "only a warden moves a water hole, and only into another area" {
  play(() => {
    world = roomy_world()
    map = world.park()
    moving =
      Server.places.move(world.id_of("Salvadora"), world.id_of("Halali"), world.id_of("Dolomite"))
    expect world.ranger.send(moving) fails e and e.kind is :forbidden
    expect anonymous().send(moving) fails e and e.kind is :signed_out
    expect world.park() == map

    for place in ["West", "Klippan"] {
      expect refusal_of_move(world, "Salvadora", place) == "A water hole can only go in an area."
    }

    expect refusal_of_move(world, "Salvadora", "Halali") == "Salvadora is already in Halali."
    for place in ["West", "Dolomite"] {
      expect refusal_of_move(world, "Halali", place) == "Only a water hole can be moved."
    }
  })
}

test "of two wardens who move a water hole at once, one is refused and told where it went" {
  play(() => {
    simulate(only: [], () => {
      world = roomy_world()
      (id, halali, areas) =
        (world.id_of("Salvadora"), world.id_of("Halali"), ["Dolomite", "Namutoni"])
      moves = areas.map(area => Server.places.move(id, halali, world.id_of(area)))
      logging = Server.sightings.add(world.elephant_at("Salvadora"))
      replies = tasks.map_index(3, i => {
        if i < 2 { world.warden.post_call(moves[i]) } else { world.ranger.post_call(logging) }
      })

      winner = world.area_of("Salvadora")
      expect replies.map(it => it.status())
        == if winner == "Dolomite" { [200, 400, 200] } else { [400, 200, 200] }
      expect world.warden.send(moves[0]) fails e
        and e.message == "Someone has just moved Salvadora to {winner}."
      expect world.queue().map(it => it.narrowest) == [world.park().place(id) else never]
    })
  })
}

test "a water hole that a report covers isn't moved, even if that's delayed or withdrawn" {
  play(() => {
    world = roomy_world()
    (entry, place_id) = each(
      (world.elephant_at("Salvadora"), world.id_of("Salvadora")),
      (world.rhino_at("Goas"), world.id_of("Halali")),
      (world.old_rhino_at("Chudop"), world.id_of("East")),
      (world.old_rhino_at("Klippan"), 0),
    )

    id = world.log(entry)
    world.warden.send(Server.releases.release(world.seen(id), place_id, ""))
    _ = world.log(world.rhino_at("Salvadora"))
    for is_withdrawn in [false, true] {
      world.warden.send(Server.reports.set_withdrawn(id, is_withdrawn))
      for area in ["Namutoni", "Dolomite"] {
        expect refusal_of_move(world, "Salvadora", area)
          == "A released report's location includes Salvadora, so it can't be moved."
      }
    }
  })
}

test "a report that doesn't cover the water hole doesn't stop the move, and stays as it is" {
  play(() => {
    world = roomy_world()
    world.release(world.log(world.elephant_at("Goas")), "Goas")
    world.release(world.log(world.old_rhino_at("Klippan")), "Dolomite")
    world.release(world.log(world.old_rhino_at("Chudop")), "Namutoni")
    world.move("Salvadora", each("Dolomite", "Namutoni"))
    expect public_places() == ["Goas", "Dolomite", "Namutoni"]
  })
}

test "a waiting rhino keeps its cover, and its neighbors on both sides are widened with it" {
  play(() => {
    world = roomy_world()
    ids = ["Salvadora", "Goas", "Chudop", "Klippan"].map(it => world.log(world.rhino_at(it)))
    elephant = world.log(world.elephant_at("Goas"))
    shown = world.seen(ids[0])
    (area, wider, at_klippan) =
      each(("Namutoni", "East", "Dolomite"), ("Dolomite", "The whole park", "The whole park"))
    world.move("Salvadora", area)
    expect ids.map(id => world.offered(id)) == [wider, wider, wider, at_klippan]
    expect world.offered(elephant) == "Goas"
    expect world.warden.send(Server.releases.release(shown, world.id_of("Halali"), "")) fails e
      and e.code == "changed_elsewhere"

    world.correct(ids[0], it => Entry { ..it, animals: 3 })
    world.move("Salvadora", "Halali")
    expect world.offered(ids[0]) == wider
  })
}

test "moving water into a dry area doesn't narrow a sighting that's waiting there" {
  play(() => {
    world = roomy_world()
    world.close(["Koinachas"])
    id = world.log(world.rhino_at("Chudop"))
    world.move("Salvadora", "Namutoni")
    expect world.offered(id) == "East"
  })
}

test "a move doesn't single out a closed water hole, whose rhino arrived with a minimum of 1" {
  play(() => {
    world = roomy_world()
    world.set_rhino_minimum(1)
    world.close(["Salvadora"])
    ids = ["Salvadora", "Chudop", "Goas"].map(it => world.log(world.old_rhino_at(it)))
      + [world.log(Entry { ..world.elephant_at("Salvadora"), day: day("2027-02-01") })]
    expect ids.map(id => world.offered(id)) == ["Halali", "Chudop", "Goas", "Halali"]

    world.move("Salvadora", "Namutoni")
    world.set_rhino_minimum(3)
    expect ids.map(id => world.offered(id)) == ["Namutoni", "Namutoni", "Halali", "Namutoni"]
    wait(24h)
    world.reopen(["Salvadora"])
    expect ids.map(id => world.offered(id)) == ["Namutoni", "Namutoni", "Halali", "Salvadora"]
  })
}
