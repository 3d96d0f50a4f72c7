// What the scenes do with a ranger's phone, and read from it.
import test_tabs { BrowserTab, css, open_tab }
import extra/data_table { Query }
import server/scenarios { wait }
import ./account { sign_in_by_form }
import ./log
import ./world { World }

// ## The browser and its session

// The ranger signs in at camp, closes the browser, and opens it again where there's no signal.
pub fn in_the_field(world: World, address: Str) -> BrowserTab {
  at_camp = world.ranger.open_tab("/", browser: "phone")
  at_camp.set_network(:offline)
  at_camp.close()
  open_tab(address, browser: "phone")
}

pub fn reopened_after(tab: BrowserTab, time: Duration, address: Str) -> BrowserTab {
  tab.close()
  wait(time)
  open_tab(address, browser: "phone")
}

pub fn end_session(world: World) {
  expect world.ranger.post("/_calls/sign_out", "").status() == 204
}

pub fn sign_in_as(tab: BrowserTab, name: Str) {
  if not tab.is_visible("Password") { tab.visit("/sign-in") }
  sign_in_by_form(tab, name, "a-password")
  wait(15s)
}

// ## Logging

// Fills in the form, and leaves the day and the time alone.
pub fn enter_rhinos(tab: BrowserTab, hole: Str) {
  tab.type("Species", "Black rhino")
  tab.type("How many", "2")
  tab.type("Water hole", hole)
  tab.type("Story for visitors", "A cow and her calf.")
  tab.type("Field notes", "Ear notch 17.")
}

// Starts and ends on the log's screen.
pub fn log_on(tab: BrowserTab, species: Str, animals: Int, hole: Str, seen_on: Str = "2027-03-01") {
  wait(1s)
  tab.click("Log a sighting")
  tab.type("Day", seen_on)
  tab.type("Time in Namibia", "06:15")
  tab.type("Species", species)
  tab.type("How many", "{animals}")
  tab.type("Water hole", hole)
  tab.click("Log it")
  expect tab.address() == "/log"
}

// These two are for an unsent sighting. A scene that has just waited can leave out their pause.
pub fn correct(tab: BrowserTab, title: Str, field: Str, typed: Str, pause: Duration = 1s) {
  wait(pause)
  tab.click("Correct {title}")
  tab.type(field, typed)
  tab.click("Save")
}

pub fn discard(tab: BrowserTab, title: Str, pause: Duration = 1s) {
  wait(pause)
  for button in ["Discard {title}", "Discard it"] { tab.click(button) }
}

// ## Reading back

// What the form says of an earlier day, beside its buttons.
pub fn days_ago(tab: BrowserTab) -> List<Text> { tab.texts(css("form footer .days-ago")) }

pub fn unsent(tab: BrowserTab) -> List<Text> { tab.texts(css(".unsent li b")) }

// Stet's own messages, as when it says that typing or a change was lost.
pub fn notices(tab: BrowserTab) -> List<Text> { tab.texts(css("#notices > *")) }

// All that the app has stored for whoever is signed in. A test can't see the typing that's kept.
pub fn on_the_phone(tab: BrowserTab) -> Text {
  var texts = ""
  for area in [test_tabs.TabStorageArea.unsent, :local, :session, :device, :tab] {
    for key in tab.stored_keys(area) { texts.add(tab.stored(area, key) else "") }
  }

  texts
}

pub fn counts_in_log(world: World) -> List<Int> {
  world.warden.send(Server.log.lines(Query { sort: "animals" })).rows.map(it => it.animals)
}
