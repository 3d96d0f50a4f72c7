import test_tabs { css, open_tab }
import server/scenarios { anonymous }
import ./main { play }
import ./world { small_world }
import ./places

pub const rhino = Species { name: "Black rhino", spoor: :three_toes, delay_days: 14, minimum: 3 }
pub const elephant = Species { name: "Elephant", spoor: :pad, delay_days: 0, minimum: 1 }

test "only a warden adds a species, and no two have the same name" with scenarios {
  play(() => {
    world = small_world()
    expect world.ranger.send(Server.species.add(rhino)) fails e and e.kind is :forbidden
    expect anonymous().send(Server.species.add(rhino)) fails e and e.kind is :signed_out
    expect world.warden.send(Server.species.add(Species { ..rhino, name: "black RHINO " })) fails e
      and e.message == "There's already a species with that name."
  })
}

test "no minimum is ever more than the park's open water holes" with scenarios {
  play(() => {
    world = small_world()
    expect world.set_rhino_minimum(10) fails e
      and e.message == "The park has only 9 open water holes."
    world.set_rhino_minimum(9)

    id = world.id_of("Chudop")
    for call in [Server.places.set_closed(id, true), Server.places.delete(id)] {
      expect world.warden.send(call) fails e and e.message.contains("to hide Black rhino. Lower")
    }
  })
}

test "a warden can delete a species until it has been seen" with scenarios {
  play(() => {
    world = small_world()
    expect world.ranger.send(Server.species.delete(world.elephant_id)) fails e
      and e.kind is :forbidden
    world.warden.send(Server.species.delete(world.elephant_id))

    (id, deleting) = (world.log(world.rhino_at("Chudop")), Server.species.delete(world.rhino_id))
    refusal = "Black rhino has been seen, so it has to stay on the list."
    expect world.warden.send(deleting) fails e and e.message == refusal
    world.release(id, "East")
    expect world.warden.send(deleting) fails e and e.message == refusal
  })
}

test "a visitor reads how each species is protected" with scenarios, test_tabs {
  play(() => {
    tab = open_tab("/animals")
    expect tab.is_visible("No species have been listed yet.")

    _ = small_world()
    tab.reload()
    expect tab.texts(css(".species h2")) == ["Black rhino", "Elephant"]
    expect tab.texts(css(".protection li"))
      == ["Delayed 14 days", "Among 3+ water holes", "No delay", "Exact water hole"]
  })
}
