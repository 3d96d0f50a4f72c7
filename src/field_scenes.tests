// What a ranger can do with no signal.
import test_tabs { css, open_tab }
import server/scenarios { wait }
import ./account { sign_in_by_form }
import ./main { play }
import ./people { invited }
import ./phone { in_the_field }
import ./world { roomy_world }

with scenarios, test_tabs

test "with no signal, the app opens with the map and species that it last fetched" {
  play(() => {
    world = roomy_world()
    in_the_field(world, "/log").close()
    world.list("Okawao", "Halali")
    wait(24h)
    tab = open_tab(each("/", "/log"), browser: "phone")
    wait(5s)
    tab.click("Log a sighting")
    expect tab.has_text(css("hgroup"), "Map and species last fetched Mar 1, 2027, 11:00.")
    expect tab.count(css("optgroup option")) == 10 and tab.value("Day") == "2027-03-02"
    tab.type("Species", "Black rhino")
    tab.type("Water hole", "Chudop")
    expect tab.texts(css(".preview .location")) == ["Namutoni area, among 3 water holes"]

    tab.set_network(:ok)
    wait(5s)
    expect tab.has_text(css("hgroup"), "last fetched Mar 2, 2027, 11:0")
    expect tab.count(css("optgroup option")) == 11
  })
}

test "a map that hasn't changed is dated by when the phone last had it" {
  play(() => {
    tab = roomy_world().ranger.open_tab("/log/new")
    wait(6m)
    tab.set_network(:offline)
    wait(6m)
    expect tab.has_text(css("hgroup"), "last fetched Mar 1, 2027, 11:05.")
  })
}

test "a warden who has only signed in is ready for the field too" {
  play(() => {
    _ = roomy_world()
    tab = open_tab("/sign-in", browser: "phone")
    sign_in_by_form(tab, "warden", "a-password")
    tab.set_network(:offline)
    tab.visit("/log/new")
    expect tab.count(css("optgroup option")) == 10
  })
}

test "a visitor is offered no log, with a signal or without" {
  play(() => {
    _ = roomy_world()
    address = each("/log", "/log/new")
    tab = open_tab(address)
    expect tab.is_visible("Rangers and wardens") and tab.stored_keys(:local).is_empty()
    tab.set_network(:offline)
    tab.reload()
    wait(5s)
    expect tab.is_visible("The server can't be reached. Please try again.")
    expect not tab.is_visible("Log a sighting")
  })
}

test "nor is a ranger who has been made a visitor" {
  play(() => {
    world = roomy_world()
    (former, former_id) = invited("Tuli")
    tab = former.open_tab("/log/new")
    world.warden.send(Server.people.set_role(former_id, :visitor))
    tab.reload()
    expect tab.is_visible("Only rangers can use the patrol log.")
    tab.set_network(:offline)
    tab.reload()
    wait(5s)
    expect not tab.is_visible("Log a sighting")
  })
}

test "with no signal, the log says why it doesn't show what has been sent" {
  play(() => {
    tab = in_the_field(roomy_world(), "/log")
    wait(5s)
    expect tab.is_visible("Sightings that have been sent can only be shown with a signal.")
    tab.set_network(:ok)
    wait(5s)
    expect tab.is_visible("Nothing has been logged yet.")
  })
}

test "a phone that can't store its map still shows the log while it has a signal" {
  play(() => {
    tab = roomy_world().ranger.open_tab("/log")
    tab.store(:local, "field kit", none, is_heard: false)
    tab.set_storage_full(true)
    tab.reload()
    expect tab.is_visible("Nothing has been logged yet.")
  })
}
