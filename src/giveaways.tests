// Published text that would give a protected animal away, tried on the real server.
import calls { Edit }
import server/scenarios
import ../share/wildlife { Species }
import ./log
import ./main { play }
import ./records { Story }
import ./reports { Wording }
import ./sightings { Entry }
import ./species { elephant, rhino }
import ./visitors { public_places }
import ./world { World, roomy_world }

with scenarios

fn release_elephant(world: World, story: Story) -> Text {
  id = world.log(Entry { ..world.rhino_at("Chudop"), species_id: world.elephant_id, story })
  world.release(id, "Chudop")
  id
}

fn release_rhino(world: World, story: Story) {
  world.release(world.log(Entry { ..world.rhino_at("Chudop"), story }), "Namutoni")
}

fn revise(world: World, id: Text, change: fn(Wording) -> Wording) {
  was = copy (world.warden.send(Server.log.detail(id)).report else never)
  _ = world.warden.send(Server.reports.revise(id, Edit.of(was, change(was))))
}

fn refusal_for(name: Str) -> Text {
  "The story names {name}, which is better protected. Leave that animal out of it."
}

test "a story that names a better-protected species isn't released" {
  play(() => {
    world = roomy_world()
    stories: List<Story> = [
      "They chased off a rhino.",
      "Two RHINOS waited.",
      "A black rhino's calf.",
    ]
    for story in stories {
      expect release_elephant(world, story) fails e and e.message == refusal_for("Black rhino")
    }

    _ = release_elephant(world, "A black cloud of dust.")
    _ = release_elephant(world, "A rhinoceros beetle.")

    _ = world.warden.send(Server.species.add(Species {
      ..rhino,
      name: "White rhino",
      delay_days: 30,
    }))

    release_rhino(world, "The rhino gave way to an elephant.")
    expect release_rhino(world, "It met two white rhinos.") fails e
      and e.message == refusal_for("White rhino")
  })
}

test "nor can a report be reworded to name one, whether it's public or withdrawn" {
  play(() => {
    world = roomy_world()
    id = release_elephant(world, "A mud bath.")
    world.warden.send(Server.reports.set_withdrawn(id, each(false, true)))
    expect revise(world, id, it => Wording { ..it, story: "A rhino watched." }) fails e
      and e.message == refusal_for("Black rhino")
  })
}

test "a story that has come to name a species or a place stays up, but isn't put back" {
  play(() => {
    world = roomy_world()
    id = release_elephant(world, "A pangolin shuffled past.")
    refusal = if each(true, false) {
      _ = world.warden.send(Server.species.add(Species {
        ..rhino,
        name: "Pangolin",
        delay_days: 30,
      }))

      refusal_for("Pangolin")
    } else {
      world.list("Pangolin", "Halali")
      "The story names Pangolin. Leave places out of it."
    }

    putting_back = Server.reports.set_withdrawn(id, false)
    world.warden.send(putting_back)  // It's still up, so this changes nothing.
    expect public_places() == ["Chudop"]
    revise(world, id, it => Wording { ..it, place_id: world.id_of("Namutoni") })
    world.warden.send(Server.reports.set_withdrawn(id, true))
    revise(world, id, it => Wording { ..it, place_id: world.id_of("East") })

    expect world.warden.send(putting_back) fails e and e.message == refusal
    expect public_places().is_empty()
    revise(world, id, it => Wording { ..it, story: "A mud bath." })
    world.warden.send(putting_back)
    expect public_places() == ["East"]
  })
}

test "a protected species' description can't name a place, but its protection can always change" {
  play(() => {
    world = roomy_world()
    refusal =
      "The description names Chudop. Leave places out of it, since this animal is protected."
    expect world.change_rhino(it => Species { ..it, about: "Drinks at Chudop" }) fails e
      and e.message == refusal
    cheetah = Species { ..rhino, name: "Cheetah", about: "Drinks at Chudop" }
    expect world.warden.send(Server.species.add(cheetah)) fails e and e.message == refusal

    described = Species { ..elephant, about: "Drinks at Chudop" }
    protected = Species { ..described, minimum: 3 }
    _ = world.warden.send(Server.species.change(world.elephant_id, Edit.of(elephant, described)))
    _ = world.warden.send(Server.species.change(world.elephant_id, Edit.of(described, protected)))
    moved = Edit.of(protected, Species { ..protected, about: "Drinks at Goas" })
    expect world.warden.send(Server.species.change(world.elephant_id, moved)) fails e
      and e.message.starts_with("The description names Goas.")
  })
}

test "a new description is judged by the protection that's saved along with it" {
  play(() => {
    world = roomy_world()
    (id, was) = each((world.rhino_id, rhino), (world.elephant_id, elephant))
    (delay_days, minimum, status) = each((0, 1, 200), (1, 1, 400), (0, 2, 400))
    changed = Species { ..was, about: "Fond of twee-palms.", delay_days, minimum }
    changing = Server.species.change(id, Edit.of(was, changed))
    expect world.warden.post_call(changing).status() == status
    adding = Server.species.add(Species { ..changed, name: "Lion" })
    expect world.warden.post_call(adding).status() == status
  })
}
