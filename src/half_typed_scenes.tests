// What becomes of a sighting that's been begun and not logged.
import test_tabs { BrowserTab, css, open_tab }
import server/scenarios { move_clock, wait }
import ./form_day_scenes { days_ago }
import ./main { play }
import ./outbox_scenes { on_the_phone }
import ./people { invited }
import ./shared_phone_scenes { end_session, sign_in_as }
import ./sightings { Entry, at }
import ./world { World, roomy_world }

with scenarios, test_tabs

const labels: List<Text> = [
  "Species",
  "How many",
  "Water hole",
  "Day",
  "Time in Namibia",
  "Story for visitors",
  "Field notes",
]

fn fields(tab: BrowserTab) -> List<Text> { labels.map(it => tab.value(it)) }

fn new_form(day: Str = "2027-03-01", time: Str = "11:00") -> List<Text> {
  ["", "1", "", day, time, "", ""]
}

fn open_form(world: World) -> BrowserTab { world.ranger.open_tab("/log/new", browser: "phone") }

// Leaves the day and the time alone.
fn enter_rhinos(tab: BrowserTab) {
  tab.type("Species", "Black rhino")
  tab.type("How many", "2")
  tab.type("Water hole", "Salvadora")
  tab.type("Story for visitors", "A cow and her calf.")
  tab.type("Field notes", "Ear notch 17.")
}

fn reopened_after(tab: BrowserTab, time: Duration) -> BrowserTab {
  tab.close()
  move_clock(time)
  open_tab("/log/new", browser: "phone")
}

fn go_to_the_log_and_back(tab: BrowserTab) {
  for link in ["Log", "Log a sighting"] {
    wait(1s)
    tab.click(link)
  }
}

// Stet's own messages about typing, which would quote it or say that it was lost.
fn notices(tab: BrowserTab) -> List<Text> { tab.texts(css("#notices > *")) }

test "a half-typed sighting comes back as it was left, with a signal or without" {
  set_time_limit(2m)
  play(() => {
    var tab = open_form(roomy_world())
    if each(false, true) { tab.set_network(:offline) }
    match each("first", "second", "only chosen") {
      "first" => enter_rhinos(tab)
      "second" => {
        tab.type("Species", "Elephant")
        tab.type("Water hole", "Goas")
        tab.type("Time in Namibia", "06:15")
        tab.click("Log and add another")
        tab.type("Species", "Black rhino")
        tab.type("Field notes", "Ear notch 17.")
      }
      else => {
        tab.type("Species", "Black rhino")
        tab.type("Water hole", "Salvadora")
      }
    }

    left = fields(tab)
    move_clock(5m)
    tab.reload()
    expect fields(tab) == left
    go_to_the_log_and_back(tab)
    expect fields(tab) == left
    for time in [20h, 25h, 240h] {
      tab = reopened_after(tab, time)
      expect fields(tab) == left
    }
  })
}

test "one that comes back the next morning says so, and is logged for its own day and time" {
  play(() => {
    world = roomy_world()
    var tab = open_form(world)
    enter_rhinos(tab)
    tab = reopened_after(tab, 20h)
    expect days_ago(tab) == ["This day was 1 day ago."]
    tab.click("Log it")
    expect world.queue().map(it => it.entry)
      == [Entry { ..world.rhino_at("Salvadora"), time: at(11, 0) }]
  })
}

test "the next form is a new one after Log it, Cancel or Sign out" {
  play(() => {
    tab = open_form(roomy_world())
    enter_rhinos(tab)
    if each(false, true) { go_to_the_log_and_back(tab) }
    button = each("Log it", "Cancel", "Sign out")
    wait(1s)
    tab.click(button)
    if button == "Sign out" {
      sign_in_as(tab, "Ndapewa")
    } else {
      tab.back()
      expect fields(tab) == new_form()
    }

    go_to_the_log_and_back(tab)
    expect fields(tab) == new_form() and notices(tab).is_empty()
    expect fields(reopened_after(tab, 1h)) == new_form(time: "12:00")
  })
}

test "if a session ends in another way, the form waits for its own ranger" {
  set_time_limit(2m)
  play(() => {
    world = roomy_world()
    _ = invited("Tuli")
    var tab = open_form(world)
    enter_rhinos(tab)
    left = fields(tab)
    end_session(world)
    if each(false, true) { tab = reopened_after(tab, 0s) } else { wait(15s) }
    expect tab.is_visible("Password") and not tab.screen().contains("Ear notch")

    sign_in_as(tab, "Tuli")
    expect fields(tab) == new_form() and not tab.screen().contains("Ear notch")
    expect not on_the_phone(tab).contains("Ear notch")
    tab.type("Field notes", "Tuli's own.")
    tab.click("Sign out")

    sign_in_as(tab, "Ndapewa")
    go_to_the_log_and_back(tab)
    expect fields(tab) == left
  })
}
