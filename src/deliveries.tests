import calls { Seen }
import tasks
import extra/data_table { Query }
import server/scenarios { kill, start, wait }
import ./log
import ./main { play }
import ./people { invited }
import ./world { World, roomy_world }

with scenarios

pub fn numbered(number: u64) -> Uuid { Uuid { high: 1, low: number } }

fn send(world: World, number: u64, entry: Entry, revision: Int = 0) -> Receipt {
  world.ranger.send(Server.deliveries.deliver(numbered(number), revision, entry))
}

test "sending a sighting again changes nothing, whatever has become of it" {
  play(() => {
    world = roomy_world()
    entry = world.rhino_at("Chudop")
    receipt = send(world, 1, entry)
    :arrived(id, 0) = receipt else panic("it's a fair sighting")
    expect world.queue().map(it => (it.id, it.ranger, it.entry)) == [(id, "Ndapewa", entry)]

    fate = each("waiting", "released", "corrected", "deleted")
    match fate {
      "released" => world.release(id, "East")
      "corrected" => world.correct(id, it => Entry { ..it, animals: 3 })
      "deleted" => world.warden.send(Server.sightings.delete(id, Seen.of(entry)))
      else => {}
    }

    before = world.warden.send(Server.log.lines(Query {})).rows.map(it => (it.id, it.animals))
    kill()
    start([])
    wait(24h * 20)
    expect send(world, 1, entry) == receipt
    expect send(world, 1, Entry { ..entry, species_id: 999, animals: 5 }, revision: 1) == receipt
    expect world.ranger.send(Server.deliveries.discard(numbered(1))) == receipt
    expect world.warden.send(Server.log.lines(Query {})).rows.map(it => (it.id, it.animals))
      == before
  })
}

test "alike sightings are two if they have different keys or different rangers" {
  play(() => {
    world = roomy_world()
    (entry, other) = (world.rhino_at("Chudop"), invited("Tuli").0)
    _ = other.send(Server.deliveries.deliver(numbered(1), 0, entry))
    _ = other.send(Server.deliveries.discard(numbered(2)))
    for number in [u64(1), 2] { _ = send(world, number, entry) }
    expect world.queue().map(it => it.ranger) == ["Tuli", "Ndapewa", "Ndapewa"]
  })
}

test "what a phone sends for one ranger isn't taken from another's session" {
  play(() => {
    world = roomy_world()
    (entry, other) = (world.rhino_at("Chudop"), invited("Tuli").0)
    id = world.ranger.send(Server.deliveries.whose_phone())
    delivery = Server.deliveries.deliver(numbered(1), 0, entry, ranger_id: id)
    for call in [copy delivery, Server.deliveries.discard(numbered(1), ranger_id: id)] {
      expect other.send(call) fails e and e.kind is :signed_out
    }

    expect world.ranger.send(delivery) is :arrived(_, 0)
    expect world.queue().map(it => it.ranger) == ["Ndapewa"]
  })
}

test "a refused sighting can be sent again, and a discarded one can't" {
  play(() => {
    world = roomy_world()
    entry = world.rhino_at("Chudop")
    expect send(world, 1, Entry { ..entry, species_id: 999 }) fails e and e.kind is :invalid
    expect send(world, 1, entry, revision: 1) is :arrived(_, 1)

    expect world.ranger.send(Server.deliveries.discard(numbered(2))) is :discarded
    expect send(world, 2, entry) is :discarded
    expect world.queue().size == 1
  })
}

test "two tries and a discard that race all get the same receipt" {
  set_time_limit(2m)
  play(() => {
    simulate(only: [], () => {
      world = roomy_world()
      entry = world.rhino_at("Chudop")
      racers = [
        Server.deliveries.deliver(numbered(1), 0, entry),
        Server.deliveries.deliver(numbered(1), 1, Entry { ..entry, animals: 3 }),
        Server.deliveries.discard(numbered(1)),
      ]

      replies = tasks.map_index(3, i => world.ranger.post_call(racers[i]))
      receipt = world.ranger.send(racers[2])
      expect replies.all(reply => racers[0].result_in(reply.body) == receipt)
      logged = world.queue().map(it => it.entry.animals)
      match receipt {
        :arrived(_, revision) => expect logged == [2 + revision]
        :discarded => expect logged.is_empty()
      }
    })
  })
}
