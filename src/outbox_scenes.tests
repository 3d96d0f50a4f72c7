// How what's logged on a phone reaches the log.
import calls { Seen }
import test_tabs { css, open_tab }
import server/scenarios { kill, start, wait }
import ./log
import ./main { play }
import ./phone { counts_in_log, in_the_field, log_on, on_the_phone, reopened_after, unsent }
import ./sightings { Entry, at }
import ./visitors { public_places }
import ./world { roomy_world }

with scenarios, test_tabs

test "a patrol that's logged with no signal arrives by itself, in order and as typed" {
  play(() => {
    world = roomy_world()
    var tab = in_the_field(world, "/log/new")
    tab.type("Species", "Black rhino")
    tab.type("How many", "2")
    tab.type("Water hole", "Chudop")
    tab.type("Time in Namibia", "06:15")
    tab.type("Story for visitors", "A cow and her calf.")
    tab.type("Field notes", "Ear notch 17.")
    tab.click("Log and add another")
    fields = ["Species", "How many", "Day", "Time in Namibia", "Story for visitors", "Field notes"]
    expect fields.map(it => tab.value(it)) == ["", "1", "2027-03-01", "06:15", "", ""]
    expect tab.value("Water hole") == "{world.id_of("Chudop")}" and tab.is_focused("Species")
    expect tab.is_visible("Not sent yet: 1")
    tab.type("Species", "Elephant")
    tab.type("How many", "7")
    tab.click("Log and add another")
    tab.type("Species", "Elephant")
    tab.type("Water hole", "Goas")
    tab.type("Time in Namibia", "07:30")
    tab.type("How many", "3")
    tab.press("enter")
    expect tab.address() == "/log"

    tab = reopened_after(tab, 1m, "/log")
    expect tab.texts(css(".unsent h2")) == ["Not sent yet 3"]
    expect unsent(tab) == ["Black rhino × 2", "Elephant × 7", "Elephant × 3"]
    expect world.queue().is_empty() and on_the_phone(tab).contains("Ear notch")
    tab.click("Send now")
    wait(5s)
    expect tab.is_visible("The server can't be reached. They'll go when there's a signal.")

    tab.set_network(:ok)
    wait(5s)
    expect world.queue().map(it => it.entry) == [
      world.rhino_at("Chudop"),
      Entry { ..world.elephant_at("Chudop"), animals: 7 },
      Entry { ..world.elephant_at("Goas"), animals: 3, time: at(7, 30) },
    ]
    expect world.queue().all(it => it.ranger == "Ndapewa")
    expect world.offered(world.queue()[0].id) == "Namutoni"
    expect unsent(tab).is_empty() and tab.count(css("tbody tr")) == 3
    expect tab.stored_keys(:unsent).is_empty() and not on_the_phone(tab).contains("Ear notch")
  })
}

test "typing outlasts a reload until it's logged, and a double press logs it once" {
  play(() => {
    world = roomy_world()
    tab = world.ranger.open_tab("/log/new")
    tab.type("Species", "Black rhino")
    tab.type("Water hole", "Chudop")
    tab.type("Field notes", "Ear notch 17.")
    tab.reload()
    wait(5s)
    expect tab.value("Field notes") == "Ear notch 17."
    tab.double_click(each("Log it", "Log and add another"))
    wait(5s)
    expect counts_in_log(world) == [1] and not on_the_phone(tab).contains("Ear notch")
    tab.visit("/log/new")
    expect tab.value("Water hole") == "" and not tab.screen().contains("Ear notch")
  })
}

test "they go when the server is back, though the phone never knew that it was away" {
  play(() => {
    world = roomy_world()
    tab = world.ranger.open_tab("/log", browser: "phone")
    kill()
    if each(false, true) {
      // It has just found a network that leads nowhere.
      tab.set_network(:offline, optional: true)
      tab.set_network(:ok)
    }

    log_on(tab, "Elephant", 1, "Goas")
    log_on(tab, "Elephant", 1, "Goas")
    wait(1m)
    tab.click("Animals")
    start([])
    wait(30s)
    expect counts_in_log(world) == [1, 1] and tab.browser_messages().is_empty()
  })
}

test "a sighting whose reply was lost isn't logged again, days later and from two tabs" {
  set_time_limit(2m)
  play(() => {
    world = roomy_world()
    tab = world.ranger.open_tab("/log", browser: "phone")
    tab.set_network(:lost_reply(100))
    log_on(tab, "Black rhino", 2, "Chudop")
    wait(1s)
    expect unsent(tab) == ["Black rhino × 2"]
    tab.set_network(:offline)
    tab.close()

    arrived = copy world.queue()[0]
    (fate, counts) = each(
      ("waiting", List.filled(1, 2)),
      ("released", List.filled(1, 2)),
      ("corrected", List.filled(1, 3)),
      ("deleted", List<Int>()),
    )
    match fate {
      "released" => world.release(arrived.id, "East")
      "corrected" => world.correct(arrived.id, it => Entry { ..it, animals: 3 })
      "deleted" => world.warden.send(Server.sightings.delete(arrived.id, Seen.of(arrived.entry)))
      else => {}
    }

    kill()
    start([])
    wait(72h)
    tabs = [open_tab("/log", browser: "phone"), open_tab("/log", browser: "phone")]
    tabs[0].set_network(:ok)
    wait(15s)
    expect counts_in_log(world) == counts
    expect tabs.all(it => unsent(it).is_empty()) and tabs[0].stored_keys(:unsent).is_empty()
  })
}

test "two tabs share what's unsent, and each sighting arrives once and in order" {
  play(() => {
    world = roomy_world()
    tabs = [in_the_field(world, "/log"), open_tab("/log", browser: "phone")]
    for i in 0..4 { log_on(tabs[i % 2], "Elephant", i + 1, "Goas") }
    expect tabs.all(it => unsent(it).size == 4)
    tabs[0].set_network(
      each(:ok, :lost_request(3), :lost_reply(3), :late_request(20s), :repeat(1s))
    )
    wait(1m)
    expect world.queue().map(it => it.entry.animals) == [1, 2, 3, 4]
    expect tabs.all(it => unsent(it).is_empty())
  })
}

test "those past a ranger's limit stay with the reason, until Send now" {
  set_time_limit(3m)
  play(() => {
    world = roomy_world()
    entry = world.elephant_at("Goas")
    ids = List.filled_by(999, _ => world.log(entry))
    var tab = in_the_field(world, "/log")
    for animals in 2..=4 { log_on(tab, "Elephant", animals, "Goas") }
    tab.set_network(:ok)
    wait(5s)
    for id in ids[..2] { world.release(id, "Goas") }

    tab = reopened_after(tab, 1m, "/log")
    wait(15s)
    reason = "Refused: You have 1,000 unreleased sightings. Ask a warden to review them."
    expect unsent(tab) == ["Elephant × 3", "Elephant × 4"]
    expect tab.texts(css(".unsent .danger")) == [reason, reason]
    tab.click("Send now")
    expect unsent(tab).is_empty() and world.warden.send(Server.log.to_do()) == 1_000
  })
}

test "with no signal, the form refuses a mistake at once, and says if the phone is full" {
  play(() => {
    tab = in_the_field(roomy_world(), "/log/new")
    tab.type("Species", "Elephant")
    tab.type("Water hole", "Goas")
    (field, typed, message) = each(
      ("How many", "100001", "Enter how many you saw, from 1 to 100,000."),
      ("Story for visitors", "a".repeat(401), "Keep the story to 400 characters."),
      ("Field notes", "a".repeat(2_001), "Keep the notes to 2,000 characters."),
      ("Time in Namibia", "11:30", "That's still in the future, by Namibian time."),
      (
        "How many",
        "4",
        "This sighting wasn't kept, since the phone's storage is full or turned off.",
      ),
    )

    tab.set_storage_full(typed == "4")
    if typed.size > 400 { tab.paste(field, typed) } else { tab.type(field, typed) }
    tab.click("Log it")
    expect tab.is_visible(message) and tab.value(field) == typed
    expect tab.stored_keys(:unsent).all(key => not key.starts_with("sighting"))
  })
}

test "rhinos that arrive after the rains hide in the drought, and the older has a warning" {
  set_time_limit(2m)
  play(() => {
    world = roomy_world()
    var tab = in_the_field(world, "/log")
    world.close(["Koinachas", "Twee Palms"])
    log_on(tab, "Black rhino", 1, "Chudop")
    tab = reopened_after(tab, 24h, "/log")
    log_on(tab, "Black rhino", 2, "Chudop", seen_on: "2027-03-02")
    tab.close()
    wait(72h)
    world.reopen(["Koinachas", "Twee Palms"])
    wait(96h)
    tab = open_tab("/log", browser: "phone")
    tab.set_network(:ok)
    wait(5s)
    tab.close()
    ids = world.queue().map(it => it.id)
    expect ids.map(id => world.offered(id)) == ["East", "East"]

    warning = "This arrived 8 days after it was seen. Check the day, since the delay runs from it."
    review = world.warden.open_tab("/review")
    expect review.texts(css(".alert")) == [warning]
    for (id, is_warned, first_day) in [(copy ids[0], true, 16), (copy ids[1], false, 17)] {
      review.visit("/log/{id}")
      expect review.is_visible(warning) == is_warned
      expect review.is_visible("Once released, it's public from Mar {first_day}, 2027.")
      world.release(id, "East")
    }

    review.close()
    wait(24h * 5)
    for public_by_then in 0..=2 {
      wait(24h)  // to the 15th, the 16th and the 17th
      expect public_places() == List.filled(public_by_then, Text("East"))
    }
  })
}
