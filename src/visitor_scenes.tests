// What a visitor's screens show.
import test_tabs { BrowserTab, css, open_tab }
import extra/data_table { Query }
import server/scenarios
import ../share/calendar { day }
import ../share/wildlife { Species }
import ./log { log_one_of_each }
import ./main { play }
import ./sightings { Entry }
import ./world { World, roomy_world, small_world }

with scenarios, test_tabs

// Three reports are public: 2 rhinos in the East from February 1, 9 elephants at Chudop from
// February 28, and 4 at Klippan from March 1. Four more sightings of rhinos aren't.
fn busy_world() -> World {
  world = small_world()
  log_one_of_each(world)
  for (hole, animals, seen_on) in [("Chudop", 9, "2027-02-28"), ("Klippan", 4, "2027-03-01")] {
    herd = Entry {
      ..world.rhino_at(hole),
      species_id: world.elephant_id,
      animals,
      day: day(seen_on),
      story: "A mud bath.",
    }

    world.release(world.log(herd), hole)
  }

  world
}

fn totals(tab: BrowserTab) -> List<Text> { tab.texts(css(".stats dd")) }

test "a park with no reports says so" {
  play(() => {
    tab = open_tab("/")
    expect tab.is_visible("No reports are public yet. Do come back.")
      and totals(tab) == ["0", "0", "0"]
  })
}

test "a visitor reads the public reports, newest first, and nothing private" {
  play(() => {
    _ = busy_world()
    tab = open_tab("/")
    expect totals(tab) == ["3", "15", "2"]
    expect tab.texts(css(".report h3")) == ["Elephant × 4", "Elephant × 9", "Black rhino × 2"]
    expect tab.texts(css(".report time")) == ["Mar 1, 2027", "Feb 28, 2027", "Feb 1, 2027"]
    expect tab.texts(css(".report .location"))
      == ["Klippan water hole", "Chudop water hole", "East region, among 4 water holes"]
    expect not tab.screen().contains(each("Ndapewa", "Ear notch", "07:00", "Review"))
  })
}

// The rhinos were at Tsumcor.
test "every water hole in a blurred place finds its reports alike" {
  play(() => {
    _ = busy_world()
    (tab, hole) = (open_tab("/"), each("Tsumcor", "Koinachas"))
    tab.type("Place", "· {hole}")
    expect totals(tab) == ["1", "2", "1"]
    expect tab.is_visible(
      "Known to be from {hole} water hole: 0. Blurred to a wider place, so perhaps from elsewhere: 1."
    )

    tab.click("Clear")
    tab.type("Search", hole)
    expect tab.is_visible("No public reports match.")
  })
}

// How many reports a visitor finds, by each of these entries in turn.
fn found_by(field: Str, entries: [Str]) -> List<Int> {
  tab = open_tab("/")
  entries.map(entry => {
    tab.type(field, entry)
    tab.count(css(".report"))
  })
}

test "typing finds a report by its place's and its species' new names, and not the old ones" {
  play(() => {
    world = roomy_world()
    ids = ["Salvadora", "Goas"].map(it => world.log(world.old_rhino_at(it)))
    world.release(ids[0], "Halali")
    world.rename("Halali", "Helio")
    world.change_rhino(it => Species { ..it, name: "Hook-lipped rhino" })
    expect found_by("Search", ["Helio", "hook-lipped", "Halali", "Black", "Salvadora"])
      == [1, 1, 0, 0, 0]
    expect found_by("Place", ["· Salvadora"]) == [1] and world.offered(ids[1]) == "Helio"
  })
}

test "once a report is widened, its water hole finds it in the Place list and not when typed" {
  play(() => {
    world = roomy_world()
    world.release(world.log(Entry { ..world.elephant_at("Goas"), day: day("2027-02-01") }), "Goas")
    world.change_species(world.elephant_id, it => Species { ..it, minimum: 3 })
    expect found_by("Search", ["Goas", "Halali"]) == [0, 1]
    expect found_by("Place", ["· Goas", "· Nuamses", "· Chudop"]) == [1, 1, 0]
    lines = world.warden.send(Server.log.lines(Query {})).rows
    expect lines.map(it => (it.hole, it.published_as)) == [("Goas", "Halali")]
  })
}

test "a search by animal, period and words lasts through a reload" {
  play(() => {
    _ = busy_world()
    tab = open_tab("/")
    tab.type("Animal", "Black rhino")
    expect totals(tab) == ["1", "2", "1"]
    tab.type("When", "Last 7 days")
    expect totals(tab) == ["0", "0", "0"]
    tab.type("Animal", "All animals")
    tab.type("Search", "mud east")
    tab.reload()
    expect totals(tab) == ["1", "9", "1"]
  })
}

test "a long list is in pages, and a new search starts at the first" {
  play(() => {
    world = small_world()
    for animals in 1..=13 {
      world.release(world.log(Entry { ..world.old_rhino_at("Chudop"), animals }), "East")
    }

    tab = open_tab("/?page=2")
    expect tab.texts(css(".report h3")) == ["Black rhino × 13"] and totals(tab) == ["13", "91", "1"]
    tab.type("Animal", "Black rhino")
    expect tab.count(css(".report")) == 12
  })
}

test "the map counts a blurred report in its region and at no water hole, and is a filter" {
  play(() => {
    _ = busy_world()
    tab = open_tab("/")
    expect tab.texts(css(".has-reports span"))
      == ["West", "Dolomite", "Klippan", "East", "Namutoni", "Chudop"]
    expect tab.texts(css(".has-reports b")) == ["1", "1", "1", "2", "1", "1"]

    tab.click("Namutoni area: 1 report")
    expect totals(tab) == ["2", "11", "2"] and tab.is_visible("Klippan water hole: 1 report")
    tab.click("Namutoni area: 1 report")
    expect totals(tab) == ["3", "15", "2"]
  })
}

// March 1 is a Monday.
test "the charts count reports by animal and by week" {
  play(() => {
    _ = busy_world()
    tab = open_tab("/")
    expect tab.texts(css(".bar-name")) == ["Elephant", "Black rhino"]
    expect tab.texts(css(".bars small")) == ["2 reports, 13 animals", "1 report, 2 animals"]
    expect tab.attribute(css(".spoor-three_toes .bar"), "style") is some(bar)
      and bar.contains("50%")
    expect tab.texts(css(".weeks small")).join("") == "000000010011"
    for (week, height) in [(8, "100%"), (9, " 0%")] {
      column = tab.attribute(css(".weeks li:nth-child({week}) .column"), "style") else ""
      expect column.contains(height)
    }

    tab.click(css(".bar-name", text: "Elephant"))
    expect totals(tab) == ["2", "13", "1"]
      and tab.texts(css(".weeks small")).join("") == "000000000011"
  })
}

test "a report that's blurred to the whole park is counted in no region" {
  play(() => {
    busy_world().set_rhino_minimum(9)
    tab = open_tab("/")
    expect tab.texts(css(".map-region > .has-reports b")) == ["1", "1"]
    expect tab.is_visible("1 more could be from anywhere in the park.")
  })
}
