// What a ranger does, through the page.
import calls { Seen }
import test_tabs { css, open_blank_tab }
import server/scenarios { wait }
import ./log { log_one_of_each }
import ./main { play }
import ./people { invited }
import ./phone { enter_rhinos }
import ./world { roomy_world, small_world }
import ./releases
import ./places

with scenarios, test_tabs

test "a ranger abroad logs a sighting in Namibian time, and sees what visitors will" {
  play(() => {
    world = small_world()
    world.ranger.open_tab("/", browser: "phone").close()
    tab = open_blank_tab(browser: "phone")
    tab.set_time_zone("Pacific/Honolulu")
    tab.visit("/log")
    expect tab.is_visible("Nothing has been logged yet.")
    tab.click("Log a sighting")
    expect tab.value("Day") == "2027-03-01" and tab.value("Time in Namibia").starts_with("11:0")

    enter_rhinos(tab, "Chudop")
    expect tab.texts(css(".preview .location")) == ["East region, among 4 water holes"]
    expect tab.is_visible("Once released, it's public from Mar 16, 2027.")
    tab.type("Time in Namibia", "06:15")
    tab.click("Log it")
    expect tab.address() == "/log" and tab.is_visible("Mar 1, 2027, 06:15")
    expect world.queue().map(it => it.entry) == [world.rhino_at("Chudop")]
  })
}

test "a ranger is shown the location that a late sighting will be given" {
  play(() => {
    world = roomy_world()
    world.close(["Koinachas"])
    world.reopen(["Koinachas"])
    wait(24h)
    tab = world.ranger.open_tab("/log/new")
    enter_rhinos(tab, "Chudop")
    expect tab.texts(css(".preview .location")) == ["Namutoni area, among 3 water holes"]
    tab.type("Day", "2027-03-01")
    expect tab.texts(css(".preview .location")) == ["East region, among 7 water holes"]
    tab.click("Log it")
    expect world.offered(world.queue()[0].id) == "East"
  })
}

test "a ranger is shown whether a correction keeps the location that was fixed" {
  play(() => {
    world = roomy_world()
    world.set_rhino_minimum(4)
    id = world.log(world.rhino_at("Chudop"))
    world.set_rhino_minimum(3)
    (field, typed, place) = each(
      ("How many", "3", "The whole park"),
      ("Species", "Elephant", "Chudop"),
      ("Water hole", "Goas", "Halali"),
      ("Day", "2027-02-28", "Namutoni"),
    )

    tab = world.ranger.open_tab("/log/{id}/correct")
    tab.type(field, typed)
    expect tab.has_text(css(".preview .location"), place)
    tab.click("Save")
    expect world.offered(id) == place
  })
}

test "a ranger who corrects a sighting is shown the location that it's now offered as" {
  play(() => {
    world = roomy_world()
    id = world.log(world.rhino_at("Chudop"))
    world.close(["Koinachas"])
    world.reopen(["Koinachas"])
    tab = world.ranger.open_tab("/log/{id}/correct")
    expect tab.texts(css(".preview .location")) == ["East region, among 7 water holes"]
  })
}

test "a closed water hole is offered up to the day it closed, and to a sighting that's there" {
  play(() => {
    world = small_world()
    id = world.log(world.rhino_at("Chudop"))
    world.warden.send(Server.places.set_closed(world.id_of("Chudop"), true))
    wait(24h)
    tab = world.ranger.open_tab("/log/new")
    expect tab.count(css("optgroup option")) == 8
    tab.type("Day", "2027-03-01")
    expect tab.count(css("optgroup option")) == 9
    tab.click("Cancel")

    tab.visit("/log/{id}/correct")
    expect tab.count(css("optgroup option")) == 9
    tab.type("How many", "3")
    tab.click("Save")
    expect tab.is_visible("Black rhino × 3")
  })
}

test "a day that hasn't come is explained, and what was typed stays" {
  play(() => {
    tab = small_world().ranger.open_tab("/log/new")
    enter_rhinos(tab, "Chudop")
    tab.type("Day", "2027-03-02")
    tab.click("Log it")
    expect tab.is_visible("That's still in the future, by Namibian time.")
    expect tab.value("Field notes") == "Ear notch 17."
  })
}

test "a sighting is logged once, whatever the network does" {
  play(() => {
    world = small_world()
    tab = world.ranger.open_tab("/log/new")
    enter_rhinos(tab, "Chudop")
    tab.set_network(each(:lost_request(1), :lost_reply(1), :repeat(5s)))
    tab.click("Log it")
    wait(45s)
    expect world.queue().size == 1 and tab.address() == "/log"
  })
}

test "the log lists each sighting with its status, and can be searched" {
  play(() => {
    world = small_world()
    log_one_of_each(world)
    tab = world.ranger.open_tab("/log")
    expect tab.texts(css("tbody .badge"))
      == ["Waiting", "Held back", "Delayed", "Public", "Withdrawn"]
    tab.type("Search", "tsumcor")
    wait(1s)
    expect tab.texts(css("tbody td"))
      == ["Black rhino", "2", "Tsumcor", "Feb 1, 2027, 07:00", "Public", "East"]
    expect tab.address() == "/log"
  })
}

test "a correction that comes after the release is refused" {
  play(() => {
    world = small_world()
    id = world.log(world.rhino_at("Chudop"))
    tab = world.ranger.open_tab("/log/{id}/correct")
    tab.type("Water hole", "Klippan")
    world.release(id, "East")
    wait(2s)
    tab.click("Save")
    expect tab.is_visible("This sighting has already been released.")
  })
}

test "a ranger reads why a sighting was held back, corrects it, and then deletes it" {
  play(() => {
    world = small_world()
    id = world.log(world.rhino_at("Chudop"))
    world.warden.send(Server.releases.hold(world.seen(id), "Was it two?"))
    tab = world.ranger.open_tab("/log")
    tab.click("Black rhino")
    expect tab.is_visible("The warden says: Was it two?") and not tab.is_visible("Release")

    tab.click("Correct")
    tab.type("How many", "1")
    tab.click("Save")
    expect tab.is_visible("Black rhino × 1") and tab.is_visible("Waiting")

    for button in ["Delete", "Delete it"] { tab.click(button) }
    expect tab.is_visible("Nothing has been logged yet.")
  })
}

test "a ranger sees when their released sighting will appear, and can no longer change it" {
  play(() => {
    world = small_world()
    id = world.log(world.rhino_at("Chudop"))
    world.release(id, "East")
    tab = world.ranger.open_tab("/log/{id}")
    expect tab.has_text(css("hgroup"), "Visitors will see its report from Mar 16, 2027.")
    expect tab.texts(css(".location")) == ["East region, among 4 water holes"]
    for button in ["Correct", "Delete", "Withdraw"] { expect not tab.is_visible(button) }
    expect invited("Tuli").0.open_tab("/log/{id}").is_visible("That sighting isn't in your log.")
  })
}

test "a search of the log that's too long is explained, and the longest that fits is made" {
  play(() => {
    world = small_world()
    _ = world.log(world.rhino_at("Chudop"))
    tab = world.ranger.open_tab("/log")
    for (length, is_refused) in [(201, true), (200, false)] {
      tab.type("Search", "rhino ".repeat(32) + "o".pad_start(length - 192))
      wait(1s)
      expect tab.is_visible("Search for up to 200 characters.") == is_refused
    }

    expect tab.texts(css("tbody .badge")) == ["Waiting"]
  })
}

test "a correction doesn't lift a hold that came while it was being typed" {
  play(() => {
    world = small_world()
    id = world.log(world.rhino_at("Chudop"))
    tab = world.ranger.open_tab("/log/{id}/correct")
    tab.type("How many", "3")
    world.warden.send(Server.releases.hold(world.seen(id), "Poachers are about. Not yet."))
    wait(3s)
    tab.click("Save")
    expect world.queue().is_empty()
    expect tab.is_visible("The warden says: Poachers are about. Not yet.")
  })
}

test "a hold is lifted only by someone who has been shown its reason" {
  (by_warden, was_held, is_late) = (each(false, true), each(false, true), each(false, true))
  play(() => {
    world = small_world()
    id = world.log(world.rhino_at("Chudop"))
    if was_held {
      world.warden.send(Server.releases.hold(world.seen(id), "Was it two?"))
    }

    editor = if by_warden { invited("Selma", :warden).0 } else { copy world.ranger }
    tab = editor.open_tab("/log/{id}/correct")
    expect tab.is_visible("The warden says: Was it two?") == was_held
    tab.type("How many", "3")

    // The hold either overtakes the save, or reaches the screen before it.
    seen = Seen.of(world.warden.send(Server.log.detail(id)).sighting)
    if is_late {
      tab.set_network(:late_request(2s))
      tab.click("Save")
    }

    world.warden.send(Server.releases.hold(seen, "Not yet."))
    wait(3s)
    tab.set_network(:ok)
    wait(5s)
    if not is_late { tab.click("Save") }
    expect world.queue().is_empty() and tab.is_visible("The warden says: Not yet.")

    tab.click("Save")
    expect world.queue().map(it => it.entry.animals) == [3]
  })
}
