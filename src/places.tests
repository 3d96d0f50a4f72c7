import server/scenarios { anonymous }
import ../share/calendar { day }
import ./field
import ./main { play }
import ./people { invited }
import ./releases
import ./visitors { public_places }
import ./world { roomy_world, small_world }

with scenarios

test "a warden lists water holes within areas within regions, and anyone can read the map" {
  play(() => {
    world = small_world()
    park = anonymous().send(Server.places.map())
    expect park.sites_in(:park).map(site => (site.name, park.cover(site.place)))
      == [("West", 5), ("East", 4)]
    expect world.warden.send(Server.places.add(world.id_of("Chudop"), "Puddle")) fails e
      and e.message == "Nothing can be listed inside a water hole."
    expect world.warden.send(Server.places.add(999, "Puddle")) fails e and e.kind is :not_found
  })
}

test "a water hole can't be listed twice, though it can share its area's name" {
  play(() => {
    world = small_world()
    (warden, andoni, taken) =
      (copy world.warden, world.id_of("Andoni"), "Another water hole already has that name.")
    expect warden.send(Server.places.add(andoni, " chudop")) fails e and e.message == taken
    renaming = Server.places.rename(world.id_of("Tsumcor"), Edit.of("Tsumcor", "Chudop"))
    expect warden.send(renaming) fails e and e.message == taken
    _ = warden.send(Server.places.add(andoni, "Andoni"))
  })
}

test "a closed water hole isn't counted until it's reopened" {
  play(() => {
    world = small_world()
    for (is_closed, cover) in [(true, 8), (false, 9)] {
      world.warden.send(Server.places.set_closed(world.id_of("Chudop"), is_closed))
      expect world.park().cover(:park) == cover
    }

    expect world.warden.send(Server.places.set_closed(world.id_of("East"), true)) fails e
      and e.message == "Only a water hole can be closed."
  })
}

test "only staff are told when a water hole closed or reopened, for as long as it's on the map" {
  play(() => {
    world = small_world()
    (map, id) = (world.park(), world.id_of("Chudop"))
    world.close(["Chudop"])
    world.reopen(["Chudop"])
    expect anonymous().send(Server.places.map()) == map
    expect world.ranger.send(Server.places.reopenings()).get(id) == day("2027-03-01")
    kit = world.ranger.send(Server.field.kit())
    expect [kit.openings, kit.closings].all(it => it.get(id) == day("2027-03-01"))

    (former, former_id) = invited("Tuli")
    world.warden.send(Server.people.set_role(former_id, :visitor))
    expect former.send(Server.places.reopenings()) fails e and e.kind is :forbidden
    expect anonymous().send(Server.places.reopenings()) fails e and e.kind is :signed_out
    expect former.send(Server.field.kit()) fails e and e.kind is :forbidden
    expect anonymous().send(Server.field.kit()) fails e and e.kind is :signed_out

    world.warden.send(Server.places.delete(id))
    expect world.ranger.send(Server.places.reopenings()).size == 0
    expect world.ranger.send(Server.field.kit()).closings.size == 0
  })
}

test "the kit has those days under the name that earlier pages read, and phones have stored" {
  play(() => {
    world = small_world()
    world.close(["Chudop"])
    world.reopen(["Chudop"])
    reply = world.ranger.post_call(Server.field.kit())
    expect reply.contains(`"reopenings":`) and not reply.contains(`"openings":`)
  })
}

test "a place is deleted only once it's empty" {
  play(() => {
    world = small_world()
    deleting = Server.places.delete(world.id_of("Andoni"))
    expect world.warden.send(deleting) fails e and e.message == "Delete what's in Andoni first."
    world.warden.send(Server.places.delete(world.id_of("Tsumcor")))
    world.warden.send(deleting)
    expect world.park().sites.size == 13
  })
}

test "a ranger can't change the map" {
  play(() => {
    world = small_world()
    (ranger, id) = (copy world.ranger, world.id_of("Chudop"))
    expect ranger.send(Server.places.add(0, "North")) fails e and e.kind is :forbidden
    expect ranger.send(Server.places.rename(id, Edit.of("Chudop", "Mine"))) fails e
      and e.kind is :forbidden
    expect ranger.send(Server.places.set_closed(id, true)) fails e and e.kind is :forbidden
    expect ranger.send(Server.places.delete(id)) fails e and e.kind is :forbidden
  })
}

test "a water hole that a report hides among can't be deleted" {
  play(() => {
    world = small_world()
    world.release(world.log(world.rhino_at("Chudop")), "East")
    expect world.warden.send(Server.places.delete(world.id_of("Tsumcor"))) fails e
      and e.message == "Released reports hide among Tsumcor. Close it instead."
    world.warden.send(Server.places.delete(world.id_of("Klippan")))
  })
}

test "nor can one that was listed after the report, though an empty area can" {
  play(() => {
    world = roomy_world()
    world.warden.send(
      Server.releases.release(world.seen(world.log(world.rhino_at("Chudop"))), 0, "")
    )
    world.list("Andoni", "East")
    world.list("Okawao", "Halali")
    world.delete("Andoni")
    expect world.delete("Okawao") fails e
      and e.message == "Released reports hide among Okawao. Close it instead."
  })
}

// With the new area on the map, blurring this report again would widen it to the West.
test "closing a water hole that's already closed widens no report" {
  play(() => {
    world = small_world()
    world.set_rhino_minimum(2)
    closing = Server.places.set_closed(world.id_of("Chudop"), true)
    world.warden.send(closing)
    world.release(world.log(world.old_rhino_at("Renostervlei")), "Otjovasandu")
    area_id = world.warden.send(Server.places.add(world.id_of("West"), "Olifantsrus"))
    _ = world.warden.send(Server.places.add(area_id, "Nomab"))
    expect public_places() == ["Otjovasandu"]

    world.warden.send(closing)
    expect public_places() == ["Otjovasandu"]
  })
}
