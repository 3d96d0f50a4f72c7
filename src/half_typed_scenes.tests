// What becomes of a sighting that's been begun and not logged.
import test_tabs { BrowserTab, css, open_tab }
import server/scenarios { move_clock, wait }
import ../share/calendar { day }
import ./main { play }
import ./people { invited }
import ./phone {
  counts_in_log, days_ago, end_session, enter_rhinos, in_the_field, log_on, notices, on_the_phone,
  reopened_after, sign_in_as, unsent,
}
import ./sightings { Entry, at }
import ./species
import ./world { World, roomy_world }

with scenarios, test_tabs

const labels: List<Text> = [
  "Species",
  "How many",
  "Water hole",
  "Day",
  "Time in Namibia",
  "Story for visitors",
  "Field notes",
]

fn fields(tab: BrowserTab) -> List<Text> { labels.map(it => tab.value(it)) }

fn new_form(day: Str = "2027-03-01", time: Str = "11:00") -> List<Text> {
  ["", "1", "", day, time, "", ""]
}

fn open_form(world: World) -> BrowserTab { world.ranger.open_tab("/log/new", browser: "phone") }

fn go_to_the_log_and_back(tab: BrowserTab) {
  for link in ["Log", "Log a sighting"] {
    wait(1s)
    tab.click(link)
  }
}

test "a half-typed sighting comes back as it was left, with a signal or without" {
  set_time_limit(2m)
  play(() => {
    var tab = open_form(roomy_world())
    if each(false, true) { tab.set_network(:offline) }
    match each("first", "second", "only chosen") {
      "first" => enter_rhinos(tab, "Salvadora")
      "second" => {
        tab.type("Species", "Elephant")
        tab.type("Water hole", "Goas")
        tab.type("Time in Namibia", "06:15")
        tab.click("Log and add another")
        tab.type("Species", "Black rhino")
        tab.type("Field notes", "Ear notch 17.")
      }
      else => {
        tab.type("Species", "Black rhino")
        tab.type("Water hole", "Salvadora")
      }
    }

    left = fields(tab)
    move_clock(5m)
    tab.reload()
    expect fields(tab) == left
    go_to_the_log_and_back(tab)
    expect fields(tab) == left
    for time in [20h, 25h, 240h] {
      tab = reopened_after(tab, time, "/log/new")
      expect fields(tab) == left
    }
  })
}

test "one that comes back the next morning says so, and is logged for its own day and time" {
  play(() => {
    world = roomy_world()
    var tab = open_form(world)
    enter_rhinos(tab, "Salvadora")
    tab = reopened_after(tab, 20h, "/log/new")
    expect days_ago(tab) == ["This day was 1 day ago."]
    tab.click("Log it")
    expect world.queue().map(it => it.entry)
      == [Entry { ..world.rhino_at("Salvadora"), time: at(11, 0) }]
  })
}

test "the next form is a new one after Log it, Cancel or Sign out" {
  play(() => {
    tab = open_form(roomy_world())
    enter_rhinos(tab, "Salvadora")
    if each(false, true) { go_to_the_log_and_back(tab) }
    button = each("Log it", "Cancel", "Sign out")
    wait(1s)
    tab.click(button)
    if button == "Sign out" {
      sign_in_as(tab, "Ndapewa")
    } else {
      tab.back()
      expect fields(tab) == new_form()
    }

    go_to_the_log_and_back(tab)
    expect fields(tab) == new_form() and notices(tab).is_empty()
    expect fields(reopened_after(tab, 1h, "/log/new")) == new_form(time: "12:00")
  })
}

test "if a session ends in another way, the form waits for its own ranger" {
  set_time_limit(2m)
  play(() => {
    world = roomy_world()
    _ = invited("Tuli")
    var tab = open_form(world)
    enter_rhinos(tab, "Salvadora")
    left = fields(tab)
    end_session(world)
    if each(false, true) { tab = reopened_after(tab, 0s, "/log/new") } else { wait(15s) }
    expect tab.is_visible("Password") and not tab.screen().contains("Ear notch")

    sign_in_as(tab, "Tuli")
    expect fields(tab) == new_form() and not tab.screen().contains("Ear notch")
    expect not on_the_phone(tab).contains("Ear notch")
    tab.type("Field notes", "Tuli's own.")
    tab.click("Sign out")

    sign_in_as(tab, "Ndapewa")
    go_to_the_log_and_back(tab)
    expect fields(tab) == left
  })
}

test "a tab that's left open shows it to no account that takes its ranger's place" {
  play(() => {
    tab = open_form(roomy_world())
    enter_rhinos(tab, "Salvadora")
    other = invited("Tuli").0.open_tab("/log/new", browser: "phone")
    wait(1m)
    expect fields(other) == new_form(time: "11:01") and not tab.screen().contains("Ear notch")
  })
}

test "a sign-out that's called off leaves it" {
  play(() => {
    tab = open_form(roomy_world())
    tab.set_network(:offline)
    enter_rhinos(tab, "Salvadora")
    tab.click("Log and add another")
    enter_rhinos(tab, "Salvadora")
    left = fields(tab)
    tab.click("Sign out")
    tab.click(css("dialog button", text: "Cancel"))
    expect fields(reopened_after(tab, 2h, "/log/new")) == left
  })
}

test "of two tabs, the one that was typed in last is kept, whatever the other does" {
  play(() => {
    world = roomy_world()
    (first, last) = (open_form(world), open_tab("/log/new", browser: "phone"))
    button = each("Cancel", "Log it", "Log and add another")
    if button != "Cancel" { enter_rhinos(first, "Salvadora") }
    last.type("Species", "Elephant")
    wait(2m)
    first.click(button)
    expect world.queue().map(it => it.entry.animals) == if button == "Cancel" { [] } else { [2] }
    first.close()

    left = ["{world.elephant_id}"] + new_form()[1..]
    expect fields(last) == left and fields(reopened_after(last, 1h, "/log/new")) == left
  })
}

test "one that another tab logs goes from this one too, with no word of its being lost" {
  play(() => {
    tab = open_form(roomy_world())
    enter_rhinos(tab, "Salvadora")
    is_away = each(false, true)
    if is_away { tab.click("Log") }
    open_tab("/log/new", browser: "phone").click("Log it")
    if is_away { tab.back() }
    expect fields(tab) == new_form() and notices(tab).is_empty()
  })
}

test "one that a crash took is shown when the browser puts it back" {
  play(() => {
    var tab = open_form(roomy_world())
    enter_rhinos(tab, "Salvadora")
    (left, key) = (fields(tab), "half-typed sighting")
    stored = tab.stored(:unsent, key)
    tab.store(:unsent, key, none, is_heard: false)
    tab = reopened_after(tab, 1h, "/log/new")
    expect fields(tab) == new_form(time: "12:00")
    tab.store(:unsent, key, stored)
    expect fields(tab) == left
  })
}

test "a phone that can't store it says so, and has it for as long as the page is open" {
  play(() => {
    tab = open_form(roomy_world())
    warning = "The phone's storage is full or turned off, so closing this page would lose what you've typed."
    tab.type("Species", "Elephant")
    tab.set_storage_full(true)
    enter_rhinos(tab, "Salvadora")
    left = fields(tab)
    go_to_the_log_and_back(tab)
    expect fields(tab) == left and tab.is_visible(warning)
    tab.click("Cancel")
    expect fields(reopened_after(tab, 0s, "/log/new")) == new_form()
  })
}

test "one whose water hole has closed or gone meanwhile still comes back" {
  play(() => {
    world = roomy_world()
    var tab = open_form(world)
    enter_rhinos(tab, "Salvadora")
    var left = fields(tab)
    if each(false, true) {
      world.close(["Salvadora"])
    } else {
      world.delete("Salvadora")
      left[2] = ""
    }

    tab = reopened_after(tab, 48h, "/log/new")
    expect fields(tab) == left
    tab.type("Water hole", "Goas")
    tab.click("Log it")
    expect world.queue().map(it => it.entry)
      == [Entry { ..world.rhino_at("Goas"), time: at(11, 0) }]
  })
}

test "one whose species has been deleted comes back without it, and isn't logged" {
  play(() => {
    world = roomy_world()
    var tab = open_form(world)
    enter_rhinos(tab, "Salvadora")
    left = fields(tab)
    tab.close()
    world.warden.send(Server.species.delete(world.rhino_id))
    wait(1h)
    tab = open_tab("/log/new", browser: "phone")
    expect fields(tab) == [""] + left[1..]

    tab.click("Log it")
    expect tab.address() == "/log/new"
    tab.click("Log")
    wait(5s)
    expect counts_in_log(world).is_empty() and unsent(tab).is_empty()
  })
}

test "one that's dated tomorrow is refused today, and is logged so when it comes back then" {
  play(() => {
    world = roomy_world()
    var tab = open_form(world)
    tab.type("Species", "Elephant")
    tab.type("Water hole", "Goas")
    tab.type("Day", "2027-03-02")
    expect days_ago(tab).is_empty()
    tab.click("Log it")
    expect tab.is_visible("That's still in the future, by Namibian time.")

    tab = reopened_after(tab, 25h, "/log/new")
    expect tab.value("Day") == "2027-03-02" and tab.value("Time in Namibia") == "11:00"
    expect days_ago(tab).is_empty()
    tab.click("Log it")
    expect world.queue().map(it => it.entry)
      == [Entry { ..world.elephant_at("Goas"), day: day("2027-03-02"), time: at(11, 0) }]
  })
}

test "correcting another sighting, unsent or arrived, neither shows it nor changes it" {
  play(() => {
    world = roomy_world()
    tab = in_the_field(world, "/log")
    log_on(tab, "Elephant", 4, "Goas")
    wait(1s)
    tab.click("Log a sighting")
    enter_rhinos(tab, "Salvadora")
    left = fields(tab)
    expect left[2..5] == ["{world.id_of("Salvadora")}", "2027-03-01", "11:00"]

    tab.click("Log")
    tab.click("Correct Elephant × 4")
    expect tab.value("How many") == "4" and tab.value("Field notes") == ""
    tab.type("How many", "5")
    tab.click("Save")
    tab.set_network(:ok)
    wait(5s)
    for link in ["Elephant", "Correct"] { tab.click(link) }
    tab.type("How many", "6")
    tab.click("Cancel")

    go_to_the_log_and_back(tab)
    expect fields(tab) == left and counts_in_log(world) == [5]
  })
}

// Fair entries, and some that the form would refuse.
const entries: List<(Text, Text)> = [
  ("Species", "Black rhino"),
  ("Species", "Choose…"),
  ("How many", "007"),
  ("How many", "100001"),
  ("How many", ""),
  ("Water hole", "Salvadora"),
  ("Water hole", "Choose…"),
  ("Day", "2027-02-20"),
  ("Day", "2031-01-01"),
  ("Day", ""),
  ("Time in Namibia", "06:15"),
  ("Time in Namibia", ""),
  ("Story for visitors", "  Two\nlines. "),
  ("Field notes", "🦏 \"17\" <b>"),
  ("Field notes", ""),
]

type EntryNumber = Int where 0 <= it < 15
type Absence = reload | log_and_link | log_and_back | closed_overnight | closed_for_days
type Ending = cancel | log_it | add_another
type Step = enter(EntryNumber) | leave(Absence) | end(Ending) | lose_signal | find_signal
type Steps = List<Step> where it.size <= 7

test "whatever is entered comes back after any absence, until it's logged or cancelled" (
  first: EntryNumber,
  steps: Steps,
) {
  set_time_limit(5m)
  expect_typing_to_come_back([Step.enter(first)] + steps + [Step.leave(:closed_overnight)])
}

test "that's so for each entry" {
  set_time_limit(2m)
  numbers = List.filled_by(entries.size, i => EntryNumber.of(i) else never)
  expect_typing_to_come_back(numbers.flat_map(number => [Step.enter(number), :leave(:reload)]))
}

test "and for each absence, before and after each ending" {
  set_time_limit(2m)
  (ending, absence) = (Step.end(each(Ending.all)), Step.leave(each(Absence.all)))
  expect_typing_to_come_back([:enter(13), absence, ending, absence, :enter(0), absence])
}

fn expect_typing_to_come_back(steps: [Step]) {
  play(() => {
    var tab = open_form(roomy_world())
    var left: List<Text>? = none
    for step in steps {
      match step {
        :enter(number) => {
          before = fields(tab)
          tab.type(entries[number].0, entries[number].1)
          if fields(tab) != before or left is not none { left = fields(tab) }
        }
        :leave(absence) => tab = back_from(tab, absence)
        :end(ending) => {
          end(tab, ending)
          left = none
        }
        :lose_signal => tab.set_network(:offline, optional: true)
        :find_signal => tab.set_network(:ok)
      }

      if left is some(texts) {
        expect fields(tab) == texts
      } else {
        for label in ["Species", "Story for visitors", "Field notes"] {
          expect tab.value(label) == ""
        }
      }

      expect notices(tab).is_empty()
    }
  })
}

fn back_from(tab: BrowserTab, absence: Absence) -> BrowserTab {
  match absence {
    :reload => tab.reload()
    :log_and_link => go_to_the_log_and_back(tab)
    :log_and_back => {
      tab.click("Log")
      tab.back()
    }
    :closed_overnight => return reopened_after(tab, 20h, "/log/new")
    :closed_for_days => return reopened_after(tab, 72h, "/log/new")
  }

  tab
}

// Ends on the form again.
fn end(tab: BrowserTab, ending: Ending) {
  wait(1s)
  if ending is :cancel {
    tab.click("Cancel")
  } else {
    enter_rhinos(tab, "Salvadora")
    tab.type("Day", "2027-03-01")
    tab.type("Time in Namibia", "06:15")
    tab.click(if ending is :log_it { "Log it" } else { "Log and add another" })
  }

  if ending is not :add_another { tab.back() }
}
