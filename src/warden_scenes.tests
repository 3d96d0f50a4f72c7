// How a warden sets up the park, through the page.
import test_tabs { BrowserTab, css, open_tab }
import server/scenarios
import ../share/wildlife { Species }
import ./account { signed_in }
import ./main { play }
import ./places
import ./species
import ./visitors { public_places }
import ./world { small_world }

with scenarios, test_tabs

fn add_place(tab: BrowserTab, field: Str, name: Str) {
  tab.type(field, name)
  tab.click("Add: {field}")
}

test "a warden draws a map from nothing, and renames and deletes a water hole" {
  play(() => {
    tab = signed_in("warden").open_tab("/park")
    add_place(tab, "New region", "West")
    add_place(tab, "New area in West", "Dolomite")
    for name in ["Klipan", "Okawao", "okawao"] {
      add_place(tab, "New water hole in Dolomite", name)
    }

    expect tab.is_visible("Another water hole already has that name.")
    expect tab.texts(css(".map-place small")) == ["2 water holes", "2 water holes"]

    tab.click("Edit Klipan water hole")
    tab.type("Name", "Klippan")
    tab.click("Rename")
    tab.click("Edit Okawao water hole")
    tab.click("Delete")
    tab.click("Delete it")
    expect tab.texts(css(".map-place span")) == ["West", "Dolomite", "Klippan"]
  })
}

test "a warden closes a water hole, which widens a report, and reopens it" {
  play(() => {
    world = small_world()
    world.set_rhino_minimum(4)
    world.release(world.log(world.old_rhino_at("Chudop")), "East")
    tab = world.warden.open_tab("/park")
    for button in ["Edit Tsumcor water hole", "Close water hole", "Close it"] { tab.click(button) }
    expect tab.has_text(css("hgroup"), "Open: 8 water holes.") and tab.is_visible("closed")
    expect public_places() == ["The whole park"]

    for button in ["Edit Tsumcor water hole", "Reopen"] { tab.click(button) }
    expect tab.has_text(css("hgroup"), "Open: 9 water holes.")
  })
}

test "the sample park is offered only while there's no map" {
  play(() => {
    tab = signed_in("warden").open_tab("/park")
    for button in ["Load a sample park", "Load it"] { tab.click(button) }
    expect tab.has_text(css("hgroup"), "Open: 35 water holes.")
    expect not tab.is_visible("Load a sample park")
  })
}

test "a warden is asked before the sample park is loaded, and can cancel" {
  play(() => {
    warden = signed_in("warden")
    tab = warden.open_tab("/park")
    tab.click("Load a sample park")
    expect warden.send(Server.places.map()).sites.is_empty()
    expect tab.has_text(css("dialog"), "Its map and its made-up reports can't be deleted.")

    tab.click("Cancel")
    expect warden.send(Server.places.map()).sites.is_empty()
    expect warden.send(Server.species.list()).is_empty() and tab.is_visible("Load a sample park")
  })
}

test "a warden adds a species, and sees first where it will be reported" {
  play(() => {
    tab = small_world().warden.open_tab("/animals")
    tab.click("Add a species")
    tab.type("Name", "Cheetah")
    tab.type("Delay in days", "5")
    tab.type("Water holes to hide among", "10")
    tab.click("Add species")
    expect tab.is_visible("The park has only 9 open water holes.")

    tab.type("Water holes to hide among", "2")
    expect tab.texts(css(".preview li span")) == ["3 water holes", "2 water holes", "4 water holes"]
    expect tab.texts(css(".preview small")) == ["For sightings in Namutoni, Andoni"]
    tab.click("Paw")
    tab.click("Add species")
    expect tab.texts(css(".species h2")) == ["Black rhino", "Cheetah", "Elephant"]
    expect tab.is_visible("Among 2+ water holes") and tab.count(css(".spoor-paw")) == 1
  })
}

test "a warden is warned before a change to a species widens its reports" {
  play(() => {
    world = small_world()
    world.release(world.log(world.old_rhino_at("Chudop")), "East")
    tab = world.warden.open_tab("/animals")
    tab.click("Edit Black rhino")
    expect tab.count(css(".alert")) == 0
    tab.type("Delay in days", "13")
    tab.type("Water holes to hide among", "5")
    expect tab.count(css(".alert")) == 2
    tab.click("Save")
    expect tab.is_visible("Delayed 13 days") and public_places() == ["The whole park"]
  })
}

test "a warden protects a species whatever its description says, but can't then name a place" {
  play(() => {
    world = small_world()
    lion = Species { name: "Lion", about: " Drinks\r\nat Chudop \n", delay_days: 0, minimum: 1 }
    id = world.warden.send(Server.species.add(lion))
    tab = world.warden.open_tab("/animals/{id}/edit")
    tab.type("Water holes to hide among", "2")
    tab.click("Save")
    expect tab.is_visible("Among 2+ water holes")

    tab.click("Edit Lion")
    tab.type("About it, for visitors", "Drinks at Klippan")
    tab.click("Save")
    expect tab.has_text(css("form"), "The description names Klippan.")
  })
}

test "a warden deletes a species" {
  play(() => {
    tab = small_world().warden.open_tab("/animals")
    for button in ["Edit Elephant", "Delete", "Delete it"] { tab.click(button) }
    expect tab.texts(css(".species h2")) == ["Black rhino"]
  })
}

test "a warden's screens refuse a ranger, and ask a visitor to sign in" {
  play(() => {
    (world, address) = (small_world(), each("/park", "/people", "/animals/new", "/review"))
    expect world.ranger.open_tab(address).is_visible("Only a warden can open this page.")
    expect open_tab(address, browser: "visitor").is_visible("Sign in")
  })
}

test "a warden is asked before making another" {
  play(() => {
    world = small_world()
    tab = world.warden.open_tab("/people")
    for (answer, role) in [("Cancel", "ranger"), ("OK", "warden")] {
      tab.click("Make Ndapewa@example.com warden")
      tab.click(answer)
      expect world.ranger.send(Server.account.me())?.role.name == role
    }
  })
}
