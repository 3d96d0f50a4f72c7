import server/scenarios { anonymous, kill, start, wait }
import ../share/calendar { day }
import ../share/wildlife { Species }
import ./main { play }
import ./sightings { Entry }
import ./world { small_world }
import ./places

with scenarios

// The names of the places in the reports that a visitor is sent.
pub fn public_places() -> List<Text> {
  park = anonymous().send(Server.places.map())
  findings = anonymous().send(Server.visitors.browse(Search {}))
  expect findings.total.reports == findings.reports.size
  findings.reports.map(report => park.name_of(report.place))
}

test "a sighting isn't public until it's released, however old it is" {
  play(() => {
    world = small_world()
    id = world.log(world.old_rhino_at("Chudop"))
    expect public_places().is_empty()
    world.release(id, "East")
    expect public_places() == ["East"]
  })
}

// The scene starts at 11:00 in Namibia on March 1, so March 16 begins 14 days and 13 hours later.
test "a released sighting appears at the midnight after its delay, even across a restart" {
  play(() => {
    world = small_world()
    world.release(world.log(world.rhino_at("Chudop")), "East")
    wait(24h * 14 + 12h + 50m)
    expect public_places().is_empty()
    kill()
    start([])
    expect public_places().is_empty()
    wait(10m)
    expect public_places() == ["East"]
  })
}

test "a common animal is shown at its water hole as soon as it's released" {
  play(() => {
    world = small_world()
    id = world.log(Entry { ..world.rhino_at("Chudop"), species_id: world.elephant_id })
    world.release(id, "Chudop")
    expect public_places() == ["Chudop"]
  })
}

test "a report follows its species' delay when that changes" {
  play(() => {
    world = small_world()
    world.release(world.log(Entry { ..world.rhino_at("Chudop"), day: day("2027-02-14") }), "East")
    for (delay_days, count) in [(15, 0), (14, 1)] {
      world.change_rhino(it => Species { ..it, delay_days })
      expect public_places().size == count
    }
  })
}

test "a public location widens with the minimum, and doesn't narrow again" {
  play(() => {
    world = small_world()
    world.release(world.log(world.old_rhino_at("Chudop")), "East")
    for (minimum, place) in [(4, "East"), (5, "The whole park"), (1, "The whole park")] {
      world.set_rhino_minimum(minimum)
      expect public_places() == [place]
    }
  })
}

test "a public location widens when a water hole closes, and doesn't narrow when it reopens" {
  play(() => {
    world = small_world()
    world.set_rhino_minimum(2)
    world.release(world.log(world.old_rhino_at("Renostervlei")), "Otjovasandu")
    for is_closed in [true, false] {
      world.warden.send(Server.places.set_closed(world.id_of("Jakkalswater"), is_closed))
      expect public_places() == ["West"]
    }
  })
}
