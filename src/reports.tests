import tasks
import server/scenarios { anonymous }
import ./main { play }
import ./people { invited }
import ./visitors { public_places }
import ./world { World, small_world }
import ./releases

with scenarios

// Returns the id of a public report in the East, and its wording.
fn public_rhino(world: World) -> (Text, Wording) {
  id = world.log(world.old_rhino_at("Chudop"))
  world.release(id, "East")
  (id, Wording { place_id: world.id_of("East"), story: "A cow and her calf." })
}

test "a warden can widen a report, but not narrow or move it, even if the minimum is now 1" {
  play(() => {
    world = small_world()
    (id, was) = public_rhino(world)
    world.set_rhino_minimum(1)
    for place in ["Chudop", "Namutoni", "West"] {
      change = Edit.of(was, Wording { ..was, place_id: world.id_of(place) })
      expect world.warden.send(Server.reports.revise(id, change)) fails e
        and e.message == "A released location can be widened, but never narrowed."
    }

    _ = world.warden.send(Server.reports.revise(id, Edit.of(was, Wording { ..was, place_id: 0 })))
    expect public_places() == ["The whole park"]
  })
}

test "a story can't be revised to name a place" {
  play(() => {
    world = small_world()
    (id, was) = public_rhino(world)
    change = Edit.of(was, Wording { ..was, story: "North of Kalkheuwel." })
    expect world.warden.send(Server.reports.revise(id, change)) fails e
      and e.message == "The story names Kalkheuwel. Leave places out of it."
  })
}

test "a withdrawn report is hidden, and is widened meanwhile like any other" {
  play(() => {
    world = small_world()
    (id, _) = public_rhino(world)
    world.warden.send(Server.reports.set_withdrawn(id, true))
    expect public_places().is_empty() and world.queue().is_empty()

    for minimum in [5, 1] { world.set_rhino_minimum(minimum) }
    world.warden.send(Server.reports.set_withdrawn(id, false))
    expect public_places() == ["The whole park"]
  })
}

test "a withdrawn report stays hidden while it's reworded" {
  play(() => {
    world = small_world()
    (id, was) = public_rhino(world)
    world.warden.send(Server.reports.set_withdrawn(id, true))
    _ = world.warden.send(Server.reports.revise(id, Edit.of(was, Wording { ..was, story: "Two." })))
    expect public_places().is_empty()
  })
}

test "only a warden changes a report" {
  play(() => {
    world = small_world()
    (id, was) = public_rhino(world)
    for (caller, kind) in [(copy world.ranger, "forbidden"), (anonymous(), "signed_out")] {
      expect caller.send(Server.reports.set_withdrawn(id, true)) fails e and e.kind.name == kind
      expect caller.send(Server.reports.revise(id, Edit.of(was, was))) fails e
        and e.kind.name == kind
    }
  })
}

test "a release that races the closing of a water hole never ends up too narrow" {
  play(() => {
    simulate(only: [], () => {
      world = small_world()
      (deputy, id) = (invited("Selma", :warden).0, world.log(world.old_rhino_at("Chudop")))
      world.set_rhino_minimum(4)
      releasing = Server.releases.release(world.seen(id), world.id_of("East"), "")
      closing = Server.places.set_closed(world.id_of("Tsumcor"), true)
      replies = tasks.map_index(2, i => {
        if i == 0 { world.warden.post_call(releasing) } else { deputy.post_call(closing) }
      })

      expect replies[1].status() == 200 and replies[0].status() < 500
      expect public_places().size == Int(replies[0].status() == 200)
      expect public_places().all(place => place == "The whole park")
    })
  })
}
