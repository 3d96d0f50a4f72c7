// How a warden releases sightings, through the page.
import test_tabs { BrowserTab, css }
import server/scenarios { becomes_true, wait }
import ../share/wildlife { Species }
import ./main { play }
import ./people { invited }
import ./sightings { Entry }
import ./species
import ./visitors { public_places }
import ./world { World, roomy_world, small_world }

with scenarios, test_tabs

test "a new sighting reaches the warden's queue, with the locations that may be published" {
  play(() => {
    world = small_world()
    tab = world.warden.open_tab("/review")
    expect tab.is_visible("No sightings are waiting.")

    _ = world.log(world.rhino_at("Chudop"))
    expect becomes_true(5s, () => tab.is_visible("Black rhino × 2"))
    expect tab.texts(css("nav .count")) == ["1"]
    expect tab.texts(css(".facts dd"))
      == ["Chudop, Namutoni, East", "Mar 1, 2027, 06:15", "Ndapewa", "Ear notch 17."]
    expect tab.texts(css("option"))
      == ["East region (4 water holes)", "The whole park (9 water holes)"]
    expect tab.has_text(
      css("form"),
      "Namutoni area is large enough, but naming it would single out",
    )
    expect tab.is_visible("Once released, it's public from Mar 16, 2027.")
  })
}

test "a warden is told when no hiding is needed, and when a large enough area goes unnamed" {
  play(() => {
    world = small_world()
    entries = [world.elephant_at("Klippan"), world.elephant_at("Chudop"), world.rhino_at("Klippan")]
    for entry in entries { _ = world.log(entry) }
    world.close(["Chudop"])
    tab = world.warden.open_tab("/review")
    expect world.queue().map(it => world.offered(it.id)) == ["Klippan", "Namutoni", "West"]
    expect tab.texts(css("form small")) == [
      "This species needn't be hidden.",
      "This species needn't be hidden.",
      "Dolomite area is large enough, but naming it would single out the smaller places nearby.",
    ]
  })
}

test "a warden is told why a location is wider than today's map would make it" {
  play(() => {
    world = roomy_world()
    world.close(["Koinachas", "Twee Palms"])
    for hole in ["Chudop", "Klippan"] { _ = world.log(world.old_rhino_at(hole)) }
    tab = world.warden.open_tab("/review")
    usual = "It has to hide among 3 water holes."
    expect tab.texts(css("form small")) == [copy usual, copy usual]

    world.reopen(["Koinachas", "Twee Palms"])
    tab.reload()
    expect tab.texts(css("form small")) == [
      "Today's map alone would allow Namutoni area. But this location was fixed when it arrived, for the water on that day and the minimum then, and it never narrows. Moving a water hole can widen it.",
      usual,
    ]

    tab.click("Release Black rhino at Chudop")
    expect public_places() == ["East"]
  })
}

test "and why it's wider than it was when it arrived, if a water hole has dried up and filled" {
  play(() => {
    world = roomy_world()
    _ = world.log(world.rhino_at("Chudop"))
    wait(24h)
    world.close(["Koinachas"])
    wait(24h)
    world.reopen(["Koinachas"])
    tab = world.warden.open_tab("/review")
    expect tab.texts(css("option"))
      == ["East region (7 water holes)", "The whole park (10 water holes)"]
    expect tab.texts(css("form small")) == [
      "Today's map alone would allow Namutoni area. But it has to hide among the water of its own day, so a water hole that was listed or reopened on that day or later doesn't count.",
    ]
  })
}

test "a warden is warned of an old date and of a story that names a place, and then releases" {
  play(() => {
    world = small_world()
    _ = world.log(world.old_rhino_at("Chudop"))
    tab = world.warden.open_tab("/review")
    expect tab.has_text(css(".alert"), "This arrived 28 days after it was seen.")
    expect tab.is_visible("It's public as soon as it's released.")

    tab.type("Story for visitors", "Heading for Koinachas.")
    tab.click("Release Black rhino at Chudop")
    expect tab.is_visible("The story names Koinachas. Leave places out of it.")
    tab.type("Story for visitors", "On the move.")
    tab.type(css("select"), "The whole park (9 water holes)")
    tab.click("Release Black rhino at Chudop")
    expect tab.is_visible("No sightings are waiting.") and public_places() == ["The whole park"]
    tab.click("Sightings")
    expect tab.is_visible("On the move.")
  })
}

test "a release that's overtaken by a higher minimum is refused, and can be made again" {
  play(() => {
    world = small_world()
    _ = world.log(world.old_rhino_at("Chudop"))
    tab = invited("Selma", :warden).0.open_tab("/review")
    tab.set_network(:late_request(2s))
    tab.click("Release Black rhino at Chudop")
    world.set_rhino_minimum(5)
    wait(3s)
    tab.set_network(:ok)
    wait(5s)
    expect tab.has_text(css("body"), "changed since") and public_places().is_empty()

    tab.click("Release Black rhino at Chudop")
    expect public_places() == ["The whole park"]
  })
}

test "a release is made once, even if its reply is lost" {
  play(() => {
    world = small_world()
    _ = world.log(world.old_rhino_at("Chudop"))
    tab = world.warden.open_tab("/review")
    tab.set_network(:lost_reply(1))
    tab.click("Release Black rhino at Chudop")
    wait(45s)
    expect public_places() == ["East"] and not tab.screen().contains("already been released")
  })
}

test "a sighting that's held back leaves the queue, and its ranger is told" {
  play(() => {
    world = small_world()
    _ = world.log(world.rhino_at("Chudop"))
    tab = world.warden.open_tab("/review")
    tab.click("Hold back Black rhino at Chudop")
    tab.type("Tell Ndapewa why", "Was it two?")
    tab.click("Hold it back")
    expect tab.is_visible("No sightings are waiting.") and tab.count(css("nav .count")) == 0
    expect world.ranger.open_tab("/").texts(css("nav .count")) == ["1"]
  })
}

test "a warden widens a report, withdraws it and puts it back" {
  play(() => {
    world = small_world()
    id = world.log(world.old_rhino_at("Chudop"))
    tab = world.warden.open_tab("/log/{id}")
    tab.click("Release Black rhino at Chudop")
    tab.click("Widen or reword")
    tab.type(css("select"), "The whole park (9 water holes)")
    tab.click("Save")
    expect tab.texts(css(".location")) == ["The whole park, among 9 water holes"]

    tab.click("Widen or reword")
    expect tab.texts(css("option")) == ["The whole park (9 water holes)"]
    tab.click("Cancel")
    tab.click("Withdraw")
    expect tab.is_visible("Withdrawn") and public_places().is_empty()
    wait(1s)
    tab.click("Put back")
    expect tab.is_visible("Public") and public_places() == ["The whole park"]
  })
}

test "a warden is told why a report can't be put back, and rewords it" {
  play(() => {
    world = small_world()
    id = world.log(Entry { ..world.old_rhino_at("Chudop"), story: "A pangolin shuffled past." })
    world.release(id, "East")
    pangolin = Species { name: "Pangolin", delay_days: 30, minimum: 3 }
    _ = world.warden.send(Server.species.add(pangolin))
    tab = world.warden.open_tab("/log/{id}")
    tab.click("Withdraw")
    wait(1s)
    tab.click("Put back")
    expect tab.has_text(css("body"), "The story names Pangolin, which is better protected.")
    expect public_places().is_empty()

    tab.click("Widen or reword")
    tab.type("Story for visitors", "On the move.")
    tab.click("Save")
    tab.click("Put back")
    expect public_places() == ["East"]
  })
}

test "a long queue is shown from its oldest, twenty at a time" {
  play(() => {
    world = small_world()
    entry = world.rhino_at("Chudop")
    _ = world.log(world.rhino_at("Klippan"))
    for animals in 1..=21 { _ = world.log(Entry { ..entry, animals }) }
    tab = world.warden.open_tab("/review")
    expect tab.count(css("article")) == 20 and not tab.is_visible("Black rhino × 20")
    expect tab.is_visible("And 2 more, which will appear as you clear these.")

    tab.click("Release Black rhino at Klippan")
    expect tab.is_visible("Black rhino × 20")
    expect tab.is_visible("And 1 more, which will appear as you clear these.")
  })
}

test "a location that narrows as the warden reads isn't published by their next press" {
  play(() => {
    world = roomy_world()
    _ = world.log(world.old_rhino_at("Chudop"))
    world.list("Andoni", "East")
    world.list("Tsumcor", "Andoni")
    tab = invited("Selma", :warden).0.open_tab("/review")
    expect tab.value(css("select")) == "{world.id_of("East")}"
    world.delete("Tsumcor")
    wait(3s)
    expect tab.value(css("select")) == "{world.id_of("Namutoni")}"
    tab.click("Release Black rhino at Chudop")
    expect public_places().is_empty() and tab.has_text(css("body"), "changed since")
  })
}

type Meddling = add_hole | close_holes | reopen_hole | delete_area | lower_minimum | raise_minimum

fn meddle(world: World, meddling: Meddling) {
  match meddling {
    :add_hole => world.list("Aroe", "Andoni")
    :close_holes => world.close(["Koinachas", "Kalkheuwel", "Tsumcor"])
    :reopen_hole => world.reopen(["Jakkalswater"])
    :delete_area => for place in ["Tsumcor", "Andoni"] { world.delete(place) }
    :lower_minimum => world.set_rhino_minimum(1)
    :raise_minimum => world.set_rhino_minimum(5)
  }
}

// A change that leaves the location and the minimum alone mustn't stop the press.
test "whatever another warden changes, a press publishes the location that was read, or nothing" {
  (meddling, hole) = (each(Meddling.all), each("Chudop", "Klippan"))
  play(() => {
    world = small_world()
    world.set_rhino_minimum(2)
    world.close(["Jakkalswater"])
    _ = world.log(world.old_rhino_at(hole))
    tab = world.warden.open_tab("/review")
    first_read = chosen_place(world, tab)

    meddle(world, meddling)
    wait(3s)
    second_read = chosen_place(world, tab)
    tab.click("Release Black rhino at {hole}")
    if second_read != first_read or meddling is :lower_minimum | :raise_minimum {
      expect public_places().is_empty()
      tab.click("Release Black rhino at {hole}")
    }

    expect public_places() == [second_read]
  })
}

fn chosen_place(world: World, tab: BrowserTab) -> Text {
  park = world.park()
  park.name_of(park.place(tab.value(css("select")).to_int() else never) else never)
}
