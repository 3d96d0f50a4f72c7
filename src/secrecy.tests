// Each of these plays a scene twice, changing only a secret. An outsider then tries every query and
// mutation, and the test fails if a single byte of any reply is different.
import calls { Edit }
import server/scenarios { Reply, TestClient, anonymous }
import server/two_worlds
import ../share/calendar { day }
import ./deliveries { numbered }
import ./main { play }
import ./people { invited }
import ./search { Search }
import ./sightings { Entry, at }
import ./visitors
import ./world { World, small_world }
import ./releases
import ./reports { Wording }
import ./places
import ./sample

with scenarios

fn log_and_release(world: World, entry: Entry) -> Reply {
  id = world.log(entry)
  world.warden.post_call(Server.releases.release(world.seen(id), world.id_of("East"), "Two."))
}

// Makes the calls that the test's own guesses might miss.
fn pry(world: World, outsiders: [TestClient]) {
  wording = Wording { place_id: world.id_of("East"), story: "Two." }
  for outsider in outsiders {
    _ = outsider.post_call(Server.reports.revise("a guess", Edit.of(wording, wording)))
    _ = outsider.post_call(Server.sample.load())
    _ = outsider.post_call(Server.deliveries.discard(numbered(1)))
    for site in world.park().sites {
      _ = outsider.send(Server.visitors.browse(Search { place_id: site.place.id() }))
      _ = outsider.send(Server.visitors.browse(Search { words: site.name }))
    }
  }
}

test "nobody else can tell which water hole a public report is from, or at what time" {
  set_time_limit(5m)
  two_worlds.run(play, worlds => {
    world = small_world()
    outsiders = [anonymous(), invited("Tuli").0]
    (one, other) = (world.old_rhino_at("Chudop"), world.old_rhino_at("Tsumcor"))
    _ = worlds.secretly_either(
      owner: world.warden,
      outsiders: outsiders,
      () => log_and_release(world, one),
      () => log_and_release(world, Entry { ..other, time: at(19, 40), notes: "Ear notch 4." }),
    )
    pry(world, outsiders)
    world.set_rhino_minimum(5)
    pry(world, outsiders)
  })
}

test "nobody else can tell that there are unreleased, delayed or withdrawn sightings" {
  set_time_limit(5m)
  two_worlds.run(play, worlds => {
    world = small_world()
    outsiders = [anonymous(), invited("Tuli").0]
    _ = log_and_release(world, world.old_rhino_at("Koinachas"))
    _ = worlds.secretly(owner: world.warden, outsiders: outsiders, () => {
      withdrawn = world.log(world.old_rhino_at("Chudop"))
      world.release(withdrawn, "East")
      world.warden.send(Server.reports.set_withdrawn(withdrawn, true))
      _ = world.log(world.old_rhino_at("Klippan"))
      _ = world.ranger.send(Server.deliveries.deliver(numbered(1), 0, world.rhino_at("Klippan")))
      log_and_release(world, Entry { ..world.rhino_at("Chudop"), day: day("2027-02-15") })
    })

    // An id that's given out later mustn't count what happened in between.
    _ = world.warden.send(Server.places.add(0, "North"))
    pry(world, outsiders)
  })
}
