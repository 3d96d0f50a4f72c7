// Which day and time "Log a sighting" has, when it's left open.
import test_tabs { BrowserTab, css }
import server/scenarios { wait }
import ../share/calendar { day }
import ./main { play }
import ./sightings { at }
import ./world { roomy_world }

with scenarios, test_tabs

fn day_and_time(tab: BrowserTab) -> Text { "{tab.value("Day")} {tab.value("Time in Namibia")}" }

// What the form says of an earlier day, beside its buttons.
pub fn days_ago(tab: BrowserTab) -> List<Text> { tab.texts(css("form footer .days-ago")) }

test "a form that's left open for six days logs the present day, as of its first entry" {
  play(() => {
    world = roomy_world()
    tab = world.ranger.open_tab("/log/new")
    tab.set_network(:offline)
    tab.hide()
    wait(24h * 5 + 22h + 30m, jumps: 10)
    tab.show()
    expect day_and_time(tab) == "2027-03-07 09:30" and days_ago(tab).is_empty()

    tab.type("Species", "Black rhino")
    tab.type("Water hole", "Salvadora")
    wait(10m)
    tab.click("Log it")
    tab.set_network(:ok)
    wait(5s)
    expect world.queue().map(it => (it.entry.day, it.entry.time))
      == [(day("2027-03-07"), at(9, 30))]
    review = world.warden.open_tab("/review")
    expect review.is_visible("Once released, it's public from Mar 22, 2027.")
  })
}

test "what Log and add another keeps lasts for an hour, and an earlier day is pointed out" {
  play(() => {
    world = roomy_world()
    tab = world.ranger.open_tab("/log/new")
    tab.type("Species", "Elephant")
    tab.type("Water hole", "Goas")
    tab.type("Day", "2027-02-20")
    tab.type("Time in Namibia", "06:15")
    expect days_ago(tab) == ["This day was 9 days ago."]
    tab.click("Log and add another")
    wait(59m, jumps: 10)
    expect tab.value("Water hole") == "{world.id_of("Goas")}"
    expect day_and_time(tab) == "2027-02-20 06:15" and days_ago(tab) == ["This day was 9 days ago."]

    wait(19h + 1m, jumps: 10)
    expect tab.value("Water hole") == "" and day_and_time(tab) == "2027-03-02 07:00"
    expect days_ago(tab).is_empty()
    expect world.queue().map(it => it.entry.day) == [day("2027-02-20")]
  })
}
