import calls { Edit }
import tasks
import server/scenarios
import ../share/calendar { day }
import ../share/park { park_of }
import ./main { play }
import ./people { invited }
import ./places
import ./species { rhino }
import ./state { sighting }
import ./world { small_world }

with scenarios

test "a released sighting leaves the queue, and can no longer be changed" {
  play(() => {
    world = small_world()
    entry = world.rhino_at("Chudop")
    (first, second) = (world.log(entry), world.log(world.rhino_at("Klippan")))
    expect world.queue().map(it => it.id) == [copy first, copy second]
    world.release(first, "East")
    expect world.queue().map(it => it.id) == [second]

    too_late = "This sighting has already been released."
    for caller in [copy world.ranger, copy world.warden] {
      expect caller.send(
        Server.sightings.correct(first, Seen.of(none), Edit.of(entry, entry))
      ) fails e and e.message == too_late
      expect caller.send(Server.sightings.delete(first, Seen.of(entry))) fails e
        and e.message == too_late
    }
  })
}

// Namutoni has three water holes, but it has to keep Andoni's only one company.
test "a warden can't publish a place that's too narrow, or that's somewhere else" {
  play(() => {
    world = small_world()
    id = world.log(world.rhino_at("Chudop"))
    for place in ["Chudop", "Namutoni", "West"] {
      expect world.release(id, place) fails e
        and e.message == "To hide this animal, choose East or a place around it."
    }

    world.warden.send(Server.releases.release(world.seen(id), 0, ""))
  })
}

// If Namutoni were named, a report of the East could only have come from Tsumcor.
test "a sighting whose water hole has since closed is released among open ones" {
  play(() => {
    world = small_world()
    (lone, other) = (world.log(world.rhino_at("Tsumcor")), world.log(world.rhino_at("Chudop")))
    world.warden.send(Server.places.set_closed(world.id_of("Tsumcor"), true))
    world.release(lone, "East")
    expect world.release(other, "Namutoni") fails e
      and e.message == "To hide this animal, choose East or a place around it."
    world.release(other, "East")
  })
}

test "a story that names a place isn't released" {
  play(() => {
    world = small_world()
    seen = world.seen(world.log(world.rhino_at("Chudop")))
    expect world.warden.send(Server.releases.release(seen, 0, "Drinking at chudop.")) fails e
      and e.message == "The story names Chudop. Leave places out of it."
  })
}

test "a ranger can't read the queue, release a sighting or hold one back" {
  play(() => {
    world = small_world()
    (ranger, seen) = (copy world.ranger, world.seen(world.log(world.rhino_at("Chudop"))))
    expect ranger.send(Server.releases.queue()) fails e and e.kind is :forbidden
    expect ranger.send(Server.releases.release(seen, 0, "")) fails e and e.kind is :forbidden
    expect ranger.send(Server.releases.hold(seen, "No.")) fails e and e.kind is :forbidden
  })
}

test "a sighting that's held back or corrected isn't released from a screen that's behind" {
  play(() => {
    world = small_world()
    entry = world.rhino_at("Chudop")
    id = world.log(entry)
    stale = Server.releases.release(world.seen(id), 0, "")
    world.warden.send(Server.releases.hold(world.seen(id), "Was it two?"))
    expect world.queue().is_empty()
    expect world.warden.send(stale) fails e and e.code == "changed_elsewhere"

    _ = world.ranger.send(
      Server.sightings.correct(
        id,
        Seen<Text?>.of("Was it two?"),
        Edit.of(entry, Entry { ..entry, animals: 1 }),
      )
    )

    expect world.queue().map(it => it.entry.animals) == [1]
    expect world.warden.send(stale) fails e and e.code == "changed_elsewhere"
  })
}

test "when two wardens release a sighting as its ranger deletes it, just one succeeds" {
  play(() => {
    simulate(only: [], () => {
      world = small_world()
      (deputy, entry) = (invited("Selma", :warden).0, world.rhino_at("Chudop"))
      id = world.log(entry)
      releasing = Server.releases.release(world.seen(id), 0, "")
      replies = tasks.map_index(3, i => match i {
        0 => world.warden.post_call(releasing)
        1 => deputy.post_call(releasing)
        else => world.ranger.post_call(Server.sightings.delete(id, Seen.of(entry)))
      })

      expect replies.count(reply => reply.status() == 200) == 1
      expect replies.all(reply => reply.status() < 500)
    })
  })
}

test "a sighting that an earlier version saved hides among the water of its own day too" {
  var db = State { park: park_of([[3, 3]]) }
  db.species.put(1, rhino)
  logged = Logged { id: "old", ranger_id: "ann", sighting }
  expect ShownSighting.of(db, logged).narrowest == :area(1, 11)
  db.openings[112] = day("2027-03-01")
  expect ShownSighting.of(db, logged).narrowest == :region(1)
  expect ShownSighting.of(db, Logged {
    ..logged,
    sighting: db.with_fixed_place(sighting),
  }).narrowest == :region(1)
}
