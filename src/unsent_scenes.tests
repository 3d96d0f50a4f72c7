// How a ranger corrects or discards what's still on their phone.
import test_tabs { css, open_tab }
import server/scenarios { wait }
import ./main { play }
import ./phone {
  correct, counts_in_log, discard, in_the_field, log_on, on_the_phone, reopened_after, unsent,
}
import ./world { roomy_world }
import ./species

with scenarios, test_tabs

const not_corrected =
  "A sighting that you corrected had already arrived, so your change wasn't made."

const not_discarded = "A sighting that you discarded had already arrived, so it wasn't removed."

test "only the corrected sighting arrives, and not the discarded one" {
  play(() => {
    world = roomy_world()
    tab = in_the_field(world, "/log")
    log_on(tab, "Black rhino", 2, "Chudop")
    log_on(tab, "Elephant", 1, "Goas")
    correct(tab, "Black rhino × 2", "How many", "3")
    for button in ["Discard Elephant × 1", "Cancel"] { tab.click(button) }
    expect unsent(tab) == ["Black rhino × 3", "Elephant × 1"]
    discard(tab, "Elephant × 1")
    expect unsent(tab) == ["Black rhino × 3"] and tab.texts(css(".unsent .badge")) == ["1"]

    tab.set_network(:ok)
    wait(5s)
    expect counts_in_log(world) == [3] and tab.count(css(".too-late")) == 0
    expect tab.stored_keys(:unsent).is_empty()
  })
}

test "a ranger is told that a change wasn't made, if the sighting had in fact arrived" {
  play(() => {
    world = roomy_world()
    var tab = world.ranger.open_tab("/log", browser: "phone")
    tab.set_network(:lost_reply(1))
    log_on(tab, "Elephant", 4, "Goas")
    tab.set_network(:offline)
    expect counts_in_log(world) == [4]

    message = each(not_corrected, not_discarded)
    if message == not_corrected {
      correct(tab, "Elephant × 4", "How many", "5")
    } else {
      discard(tab, "Elephant × 4")
    }

    if each(false, true) { tab = reopened_after(tab, 1h, "/log") }
    tab.set_network(:ok)
    wait(45s)
    tab = reopened_after(tab, 1m, "/log")
    expect counts_in_log(world) == [4] and unsent(tab).is_empty() and tab.is_visible(message)
    expect tab.stored_keys(:unsent).all(key => tab.stored(:unsent, key)?.contains("Goas") == false)

    tab.click("Open it in the log")
    expect tab.is_visible("Elephant × 4")
    tab.back()
    tab.click("Got it")
    expect not tab.is_visible(message) and tab.stored_keys(:unsent).is_empty()
  })
}

test "that's so if it goes while they're typing the correction, or being asked" {
  play(() => {
    world = roomy_world()
    tab = in_the_field(world, "/log")
    log_on(tab, "Elephant", 4, "Goas")
    is_correcting = each(false, true)
    tab.click(if is_correcting { "Correct Elephant × 4" } else { "Discard Elephant × 4" })
    if is_correcting { tab.type("Field notes", "A bull.") }
    tab.set_network(:ok)
    wait(5s)
    tab.click(if is_correcting { "Save" } else { "Discard it" })
    expect tab.has_text(
      css("main"),
      if is_correcting { "This change wasn't made" } else { not_discarded },
    )
    expect world.queue().map(it => it.entry.notes) == [""]
      and not on_the_phone(tab).contains("A bull")
  })
}

test "a try that's still on its way can't bring a discarded sighting, or an older version" {
  play(() => {
    world = roomy_world()
    var tab = world.ranger.open_tab("/log", browser: "phone")
    tab.set_network(:late_request(2m))
    log_on(tab, "Elephant", 4, "Goas")
    tab.set_network(:offline)
    tab = reopened_after(tab, 1s, "/log")
    is_correcting = each(false, true)
    if is_correcting {
      correct(tab, "Elephant × 4", "How many", "5")
    } else {
      discard(tab, "Elephant × 4")
    }

    tab.set_network(:ok)
    wait(3m)
    expect counts_in_log(world) == if is_correcting { [5] } else { [] }
    expect tab.count(css(".too-late")) == 0
  })
}

test "a correction doesn't undo one from another tab" {
  play(() => {
    tab = in_the_field(roomy_world(), "/log")
    log_on(tab, "Elephant", 4, "Goas")
    tab.click("Correct Elephant × 4")
    other = open_tab("/log", browser: "phone")
    correct(other, "Elephant × 4", "How many", "5")
    tab.type("Field notes", "A bull.")
    tab.click("Save")
    expect tab.is_visible("This change wasn't made, since another tab has corrected the sighting.")
    expect unsent(other) == ["Elephant × 5"]
  })
}

test "one that's dated after its water hole closed holds up no other, and arrives once corrected" {
  play(() => {
    world = roomy_world()
    in_the_field(world, "/log").close()
    wait(24h)
    world.close(["Goas"])
    wait(48h)
    tab = open_tab("/log", browser: "phone")
    for day in 1..=3 {
      log_on(tab, "Elephant", day, "Goas", seen_on: "2027-03-0{day}")
    }

    log_on(tab, "Elephant", 4, "Klippan", seen_on: "2027-03-03")
    tab.set_network(:ok)
    wait(5s)
    expect world.queue().map(it => (it.entry.animals, world.offered(it.id)))
      == [(1, "Halali"), (2, "Halali"), (4, "Klippan")]
    expect unsent(tab) == ["Elephant × 3"]
    expect tab.is_visible("Refused: Goas has been closed. Ask the warden to reopen it.")

    correct(tab, "Elephant × 3", "Water hole", "Nuamses")
    wait(1s)
    expect unsent(tab).is_empty() and world.offered(world.queue()[3].id) == "Nuamses"
  })
}

test "one whose species has left the list still says what it was" {
  play(() => {
    world = roomy_world()
    tab = in_the_field(world, "/log")
    log_on(tab, "Elephant", 4, "Goas")
    world.warden.send(Server.species.delete(world.elephant_id))
    tab.set_network(:ok)
    wait(5s)
    expect unsent(tab) == ["Elephant × 4"]
    expect tab.is_visible("Refused: Choose one of the park's species.")
    correct(tab, "Elephant × 4", "Species", "Black rhino")
    expect counts_in_log(world) == [4]
  })
}

test "a sighting can be discarded to make room on a full phone" {
  play(() => {
    tab = in_the_field(roomy_world(), "/log")
    log_on(tab, "Elephant", 4, "Goas")
    tab.set_storage_full(true)
    discard(tab, "Elephant × 4")
    expect unsent(tab).is_empty() and tab.stored_keys(:unsent).is_empty()
    expect tab.has_text(css("body"), "if it had already arrived, it's still in the log.")
  })
}
