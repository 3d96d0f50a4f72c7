import server/scenarios { anonymous, kill, start, wait }
import ../share/calendar { day }
import ../share/park { park_of, with_closed }
import ./log
import ./main { play }
import ./people { invited }
import ./releases { ShownSighting }
import ./world { roomy_world, small_world }
import ./places

with scenarios

test "a ranger logs, corrects and deletes a sighting" {
  play(() => {
    world = small_world()
    (ranger, first) = (copy world.ranger, world.rhino_at("Klippan"))
    id = ranger.send(Server.sightings.add(first))
    expect ranger.send(Server.log.detail(id)).sighting.entry == first

    second = Entry { ..first, animals: 3 }
    _ = ranger.send(Server.sightings.correct(id, Seen.of(none), Edit.of(first, second)))
    expect ranger.send(
      Server.sightings.correct(id, Seen.of(none), Edit.of(first, Entry { ..first, animals: 4 }))
    ) fails e and e.code == "changed_elsewhere"

    expect ranger.send(Server.sightings.delete(id, Seen.of(first))) fails e
      and e.code == "changed_elsewhere"

    ranger.send(Server.sightings.delete(id, Seen.of(second)))
    expect ranger.send(Server.log.detail(id)) fails e and e.kind is :not_found
  })
}

test "a sighting is seen by its ranger and the warden, and by nobody else" {
  play(() => {
    world = small_world()
    logged = world.rhino_at("Klippan")
    id = world.log(logged)
    expect world.warden.send(Server.log.detail(id)).sighting.entry == logged

    (other, _) = invited("tuli")
    expect other.send(Server.log.detail(id)) fails e and e.kind is :not_found
    expect other.send(Server.sightings.correct(id, Seen.of(none), Edit.of(logged, logged))) fails e
      and e.kind is :not_found
    expect other.send(Server.sightings.delete(id, Seen.of(logged))) fails e and e.kind is :not_found
    expect anonymous().send(Server.log.detail(id)) fails e and e.kind is :signed_out
  })
}

test "a ranger who is made a visitor loses their log" {
  play(() => {
    world = small_world()
    (former, former_id) = invited("tuli")
    id = former.send(Server.sightings.add(world.rhino_at("Klippan")))
    world.warden.send(Server.people.set_role(former_id, :visitor))
    expect former.send(Server.log.detail(id)) fails e and e.kind is :forbidden
    expect former.send(Server.sightings.add(world.rhino_at("Klippan"))) fails e
      and e.message == "Only rangers can use the patrol log."
  })
}

// A scene starts on 2027-03-01, just after 11:00 in Namibia.
test "a sighting needs a listed species, a listed water hole and a time that has come" {
  play(() => {
    world = small_world()
    good = world.rhino_at("Klippan")
    mistakes = [
      (Entry { ..good, species_id: 999 }, "Choose one of the park's species."),
      (Entry { ..good, hole_id: 999 }, "Choose one of the park's water holes."),
      (Entry { ..good, hole_id: world.id_of("West") }, "Choose one of the park's water holes."),
      (Entry { ..good, day: day("9999-12-31") }, "That's still in the future, by Namibian time."),
      (Entry { ..good, time: at(11, 30) }, "That's still in the future, by Namibian time."),
    ]

    for (mistake, message) in mistakes {
      expect world.log(mistake) fails e and e.message == message
      expect world.ranger.send(Server.sightings.add(mistake)) fails e and e.message == message
    }

    _ = world.log(Entry { ..good, time: at(11, 10) })
  })
}

const chudop_is_closed = "Chudop has been closed. Ask the warden to reopen it."

test "a closed water hole takes a sighting up to the day that it last closed" {
  play(() => {
    world = small_world()
    world.close(["Chudop"])
    world.reopen(["Chudop"])
    wait(14h)  // It's now 01:00 on the 2nd in Namibia, and still the 1st in UTC.
    world.close(["Chudop"])
    kill()
    start([])
    wait(48h)
    world.close(["Chudop"])
    entry = world.rhino_at("Chudop")
    for seen_on in ["2027-02-01", "2027-03-02"] {
      _ = world.log(Entry { ..entry, day: day(seen_on) })
    }

    expect world.log(Entry { ..entry, day: day("2027-03-03") }) fails e
      and e.message == chudop_is_closed
  })
}

test "a correction can't put a sighting at a water hole after it closed" {
  play(() => {
    world = small_world()
    world.close(["Chudop"])
    wait(24h)
    (id, chudop) = (world.log(world.rhino_at("Klippan")), world.id_of("Chudop"))
    too_late = Entry { ..world.rhino_at("Chudop"), day: day("2027-03-02") }
    expect world.correct(id, _ => too_late) fails e and e.message == chudop_is_closed
    world.correct(id, it => Entry { ..it, hole_id: chudop })
    expect world.correct(id, _ => too_late) fails e and e.message == chudop_is_closed
    world.correct(id, it => Entry { ..it, day: day("2027-02-28") })
  })
}

test "a water hole that an earlier version closed takes no sighting" (seen_on: Date) {
  expect accepting.check_was_open(with_closed(park_of([[2]]), [111]), Map(), 111, seen_on) fails _
}

test "an earlier page's sighting is fixed, refused and released just as a phone's is" {
  play(() => {
    world = roomy_world()
    world.close(["Koinachas"])
    entry = world.rhino_at("Chudop")
    ids = [world.ranger.send(Server.sightings.add(entry)), world.log(entry)]
    queue = world.queue()
    expect queue[0] == ShownSighting { ..queue[1], id: ids[0] } and world.offered(ids[0]) == "East"
    world.release(ids[0], "East")

    world.close(["Chudop"])
    wait(24h)
    too_late = Server.sightings.add(Entry { ..entry, day: day("2027-03-02") })
    expect world.ranger.send(too_late) fails e and e.message == chudop_is_closed
  })
}

test "a sighting is logged once, even if it's sent again after the server is killed" {
  play(() => {
    world = small_world()
    (same_call, adding) = (
      world.ranger.with_header("idempotency-key", "k1"),
      Server.sightings.add(world.rhino_at("Klippan")),
    )
    id = same_call.send(adding)
    kill()
    start([])
    expect same_call.send(adding) == id
    expect world.ranger.send(Server.log.detail(id)).sighting.entry.animals == 2
  })
}

test "a water hole where something was seen stays on the map" {
  play(() => {
    world = small_world()
    _ = world.log(world.rhino_at("Klippan"))
    expect world.warden.send(Server.places.delete(world.id_of("Klippan"))) fails e
      and e.message == "Animals have been seen at Klippan. Close it instead."
  })
}

pub fn at(hour: Int, minute: Int) -> TimeOfDay {
  TimeOfDay.of(hour, minute, 0) else panic("not a time")
}
