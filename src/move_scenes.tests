// How a warden moves a water hole, through the page.
import test_tabs { BrowserTab, css, open_tab }
import server/scenarios { wait }
import ./main { play }
import ./moves { holes_in }
import ./people { invited }
import ./phone { in_the_field, log_on, unsent }
import ./places
import ./world { World, roomy_world }

with scenarios, test_tabs

fn salvadoras_dialog(world: World) -> BrowserTab {
  tab = world.warden.open_tab("/park")
  tab.click("Edit Salvadora water hole")
  tab
}

fn ask_to_move(tab: BrowserTab, area: Str) {
  tab.type("Move to", area)
  tab.click("Move")
}

test "a warden is offered every other area by region, is asked first, and can cancel" {
  play(() => {
    world = roomy_world()
    (map, tab) = (world.park(), salvadoras_dialog(world))
    expect tab.texts(css("optgroup[label=West] option")) == ["Dolomite"]
    expect tab.texts(css("optgroup[label=East] option")) == ["Namutoni"]
    ask_to_move(tab, "Namutoni")
    expect tab.is_visible("Move Salvadora from Halali to Namutoni?")
    expect tab.screen()
      .contains("in Halali and Namutoni that have to be blurred will be widened to East")

    tab.click("Cancel")
    expect world.park() == map

    for button in ["Move", "Move it"] { tab.click(button) }
    expect tab.count(css("dialog")) == 0 and tab.has_text(css("hgroup"), "Open: 10 water holes.")
    expect tab.texts(css(".map-area small")) == ["3 water holes", "4 water holes", "3 water holes"]
    expect open_tab("/", browser: "visitor").texts(css(".map-area span"))[4..] == [
      "Namutoni", "Chudop", "Koinachas", "Twee Palms", "Salvadora",
      "Halali", "Goas", "Nuamses", "Rietfontein",
    ]
  })
}

test "an area or a region isn't offered a move" {
  play(() => {
    tab = roomy_world().warden.open_tab("/park")
    tab.click(each("Edit Halali area", "Edit East region"))
    expect tab.is_visible("Rename") and tab.count(css("dialog select")) == 0
  })
}

test "the log and the review screen give the new area, and say why a rhino is wider" {
  play(() => {
    world = roomy_world()
    id = world.log(world.rhino_at("Salvadora"))
    tab = salvadoras_dialog(world)
    ask_to_move(tab, "Dolomite")
    expect tab.screen()
      .contains("in East and West that have to be blurred will be widened to the whole park")

    tab.set_network(each(:ok, :lost_reply(1)))
    tab.click("Move it")
    wait(10s)
    expect tab.count(css("dialog")) == 0

    tab.visit("/review")
    expect tab.is_visible("Salvadora, Dolomite, West")
    expect tab.texts(css("option")) == ["The whole park (10 water holes)"]
    expect tab.has_text(css("form small"), "Moving a water hole can widen it.")
    expect world.ranger.open_tab("/log/{id}", browser: "phone")
      .is_visible("Salvadora, Dolomite, West")
  })
}

test "a sighting from a phone that has the old map goes by the new one" {
  play(() => {
    world = roomy_world()
    tab = in_the_field(world, "/log")
    log_on(tab, "Black rhino", 2, "Salvadora")
    tab.close()
    wait(24h)
    world.move("Salvadora", "Dolomite")
    wait(24h)
    back = open_tab("/log", browser: "phone")
    back.set_network(:ok)
    wait(10s)
    expect unsent(back).is_empty()
    expect world.queue().map(it => (it.entry.hole_id, it.narrowest.id()))
      == [(world.id_of("Salvadora"), world.id_of("Dolomite"))]

    back.click("Log a sighting")
    expect back.texts(css(`optgroup[label="Dolomite, West"] option`))
      == ["Klippan", "Rateldraf", "Duineveld", "Salvadora"]
  })
}

test "a half-typed sighting keeps its water hole when that's moved" {
  play(() => {
    world = roomy_world()
    tab = world.ranger.open_tab("/log/new")
    tab.type("Species", "Black rhino")
    tab.type("Water hole", "Salvadora")
    world.move("Salvadora", "Dolomite")
    wait(5s)
    expect tab.value("Water hole") == "{world.id_of("Salvadora")}"
    expect tab.texts(css(".preview .location")) == ["Dolomite area, among 4 water holes"]
  })
}

test "a warden is refused if another has moved it since the dialog opened, and can try again" {
  play(() => {
    world = roomy_world()
    tab = invited("Tuli", :warden).0.open_tab("/park", browser: "Tuli's")
    tab.click("Edit Salvadora water hole")
    other = salvadoras_dialog(world)
    ask_to_move(other, "Dolomite")
    other.click("Move it")
    wait(5s)

    ask_to_move(tab, "Namutoni")
    expect tab.is_visible("Move Salvadora from Halali to Namutoni?")
    tab.click("Move it")
    expect tab.is_visible("Someone has just moved Salvadora to Dolomite.")
    expect world.area_of("Salvadora") == "Dolomite"

    ask_to_move(tab, "Namutoni")
    expect tab.is_visible("Move Salvadora from Dolomite to Namutoni?")
    tab.click("Move it")
    expect world.area_of("Salvadora") == "Namutoni"
  })
}

test "a warden is told if the area or the water hole has just been deleted" {
  play(() => {
    world = roomy_world()
    world.list("Otjovasandu", "West")
    tab = salvadoras_dialog(world)
    (deleted, why) = each(
      ("Otjovasandu", "That area is no longer on the map."),
      ("Salvadora", "That water hole is no longer on the map."),
    )

    ask_to_move(tab, "Otjovasandu")
    world.warden.send(Server.places.delete(world.id_of(deleted)))
    map = world.park()
    wait(5s)
    tab.click("Move it")
    expect tab.is_visible(why) and world.park() == map

    ask_to_move(tab, "Dolomite")
    tab.click("Move it")
    expect tab.is_visible(why) == (deleted == "Salvadora")
  })
}

test "a warden is told if a report covers the water hole" {
  play(() => {
    world = roomy_world()
    world.release(world.log(world.rhino_at("Goas")), "Halali")
    tab = salvadoras_dialog(world)
    ask_to_move(tab, "Dolomite")
    tab.click("Move it")
    expect tab.is_visible("A released report's location includes Salvadora, so it can't be moved.")
    expect holes_in(world, "Halali").size == 4
  })
}
