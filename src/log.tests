import server/scenarios { TestClient }
import ./main { play }
import ./people { invited }
import ./sightings { Entry, at }
import ./world { World, small_world }

with scenarios

// Ndapewa logs a rhino at each of five water holes, and each ends up with a different status.
pub fn log_one_of_each(world: World) {
  _ = world.log(Entry { ..world.rhino_at("Klippan"), time: at(9, 0), animals: 1 })
  held = world.log(Entry { ..world.rhino_at("Rateldraf"), time: at(8, 0) })
  world.warden.send(Server.releases.hold(world.seen(held), "Was it two?"))
  world.release(world.log(world.rhino_at("Chudop")), "East")
  world.release(world.log(Entry { ..world.old_rhino_at("Tsumcor"), time: at(7, 0) }), "East")
  withdrawn = world.log(Entry { ..world.old_rhino_at("Duineveld"), animals: 3 })
  world.release(withdrawn, "West")
  world.warden.send(Server.reports.set_withdrawn(withdrawn, true))
}

fn holes(reader: TestClient, query: Query) -> List<Text> {
  reader.send(Server.log.lines(query)).rows.map(line => line.hole)
}

test "the log says what has become of each sighting, newest first" {
  play(() => {
    world = small_world()
    log_one_of_each(world)
    rows = world.ranger.send(Server.log.lines(Query {})).rows
    expect rows.map(line => "{line.hole} {line.status.name} {line.published_as}") == [
      "Klippan waiting ",
      "Rateldraf held ",
      "Chudop delayed East",
      "Tsumcor public East",
      "Duineveld withdrawn West",
    ]
    expect holes(world.ranger, Query { search: "rhino east", sort: "hole" })
      == ["Chudop", "Tsumcor"]
    expect holes(world.ranger, Query { filter: "status:held" }) == ["Rateldraf"]
    any_status = Status.all.map(status => "status:{status.name}").join(",")
    expect holes(world.ranger, Query { filter: any_status }).size == 5
    expect holes(world.ranger, Query { sort: "-animals", page_size: 1 }) == ["Duineveld"]
  })
}

test "a ranger's log and count have only their own sightings, and a warden's have everyone's" {
  play(() => {
    (world, (other, _)) = (small_world(), invited("Tuli"))
    log_one_of_each(world)
    id = other.send(Server.sightings.add(world.rhino_at("Koinachas")))
    expect holes(other, Query {}) == ["Koinachas"] and holes(world.ranger, Query {}).size == 5
    expect holes(world.warden, Query {}).size == 6
    expect world.ranger.send(Server.log.detail(id)) fails e and e.kind is :not_found

    readers = [other, copy world.ranger, copy world.warden]
    expect readers.map(reader => reader.send(Server.log.to_do())) == [0, 1, 2]
  })
}

test "each column sorts the log its own way" {
  play(() => {
    (world, (other, _)) = (small_world(), invited("Anna"))
    world.release(world.log(Entry { ..world.rhino_at("Chudop"), time: at(5, 0) }), "East")
    _ = world.log(Entry { ..world.old_rhino_at("Klippan"), species_id: world.elephant_id })
    _ = other.send(Server.sightings.add(world.rhino_at("Tsumcor")))
    orders = [
      ("day", "KCT"), ("hole", "CKT"), ("species", "CTK"), ("ranger", "TKC"), ("status", "KTC"),
    ]
    for (sort, initials) in orders {
      expect holes(world.warden, Query { sort }).map(hole => Text(hole[..1])).join("") == initials
    }
  })
}
