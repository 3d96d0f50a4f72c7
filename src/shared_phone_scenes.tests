// Whose unsent sightings are shown and sent, on a phone that several people use.
import test_server
import test_tabs { BrowserTab, open_tab }
import server/scenarios { checkpoint, wait }
import ./account { mailed_code, signed_in }
import ./main { play }
import ./people { invited }
import ./phone {
  counts_in_log, end_session, in_the_field, log_on, on_the_phone, reopened_after, sign_in_as,
  unsent,
}
import ./world { roomy_world }
import ./species

with scenarios, test_tabs

fn shows_nothing_unsent(tab: BrowserTab) -> Bool {
  not tab.screen().contains("Not sent yet") and not tab.screen().contains("Elephant × ")
}

test "when a session ends, what's unsent waits for its own ranger" {
  set_time_limit(2m)
  play(() => {
    var world = roomy_world()
    _ = invited("Tuli")
    var tab = in_the_field(world, "/log")
    for animals in 1..=2 { log_on(tab, "Elephant", animals, "Goas") }
    correcting = tab.attribute("Correct Elephant × 1", "href") else never
    expect not shows_nothing_unsent(tab)

    match each("ended", "ended while closed", "expired") {
      "ended" => end_session(world)
      "ended while closed" => {
        end_session(world)
        tab = reopened_after(tab, 1h, "/log")
      }
      else => {
        tab = reopened_after(tab, 24h * 31, "/log")
        world.warden = signed_in("warden")
      }
    }

    tab.set_network(:ok)
    wait(15s)
    expect shows_nothing_unsent(tab) and tab.is_visible("Password")

    // A visitor sees none, with a signal or without.
    for network in [test_server.NetworkMode.offline, :ok] {
      tab.set_network(network)
      tab.visit("/log")
      wait(5s)
      expect shows_nothing_unsent(tab)
    }

    sign_in_as(tab, "Tuli")
    tab.click("Log")
    expect tab.is_visible("Nothing has been logged yet.") and shows_nothing_unsent(tab)
    tab.visit(correcting)
    expect tab.is_visible("That sighting isn't waiting on this phone.")
    tab.click("Sign out")
    expect world.queue().is_empty()

    sign_in_as(tab, "Ndapewa")
    expect world.queue().map(it => (it.ranger, it.entry.animals))
      == [("Ndapewa", 1), ("Ndapewa", 2)]
  })
}

test "whoever signs in over an ended session sends only their own" {
  play(() => {
    world = roomy_world()
    _ = invited("Tuli")
    tab = in_the_field(world, "/log")
    log_on(tab, "Elephant", 1, "Goas")
    end_session(world)
    tab.set_network(:ok)
    wait(15s)
    name = each("Ndapewa", "Tuli")
    sign_in_as(tab, name)
    expect shows_nothing_unsent(tab) and tab.is_visible("Patrol log")
    expect world.queue().map(it => it.ranger) == if name == "Tuli" { [] } else { ["Ndapewa"] }
  })
}

test "a tab that's left open doesn't send under the account that has taken its place" {
  play(() => {
    world = roomy_world()
    tab = in_the_field(world, "/log")
    log_on(tab, "Elephant", 1, "Goas")
    _ = invited("Tuli").0.open_tab("/healthz", browser: "phone")
    tab.set_network(:ok)
    wait(1m)
    expect world.queue().is_empty() and shows_nothing_unsent(tab)
  })
}

test "nor does one that's partway through sending" {
  play(() => {
    world = roomy_world()
    (other, tab) = (invited("Tuli").0, in_the_field(world, "/log"))
    for animals in 1..=2 { log_on(tab, "Elephant", animals, "Goas") }
    tab.set_network(:late_reply(10s))
    wait(3s)
    expect counts_in_log(world) == [1]
    _ = other.open_tab("/healthz", browser: "phone")
    wait(1m)
    expect world.queue().map(it => it.ranger) == ["Ndapewa"] and shows_nothing_unsent(tab)
  })
}

test "setting someone else's password on a ranger's phone doesn't erase what's unsent" {
  play(() => {
    world = roomy_world()
    tab = in_the_field(world, "/log")
    log_on(tab, "Elephant", 1, "Goas")
    world.warden.send(Server.species.delete(world.elephant_id))  // so that it stays on the phone
    since = checkpoint()
    world.warden.send(Server.people.invite("Tuli", "Tuli@example.com", :ranger))
    tab.set_network(:ok)
    tab.visit("/reset#{mailed_code("Tuli", since)}")
    tab.type("Password", "a-password")
    for button in ["Set password", "Sign in with it"] { tab.click(button) }
    sign_in_as(tab, "Tuli")
    expect tab.is_visible("Patrol log") and shows_nothing_unsent(tab)
    tab.click("Sign out")
    sign_in_as(tab, "Ndapewa")
    expect unsent(tab) == ["Elephant × 1"]
  })
}

test "signing out with some unsent asks first, says how many, and erases them" {
  play(() => {
    world = roomy_world()
    tab = in_the_field(world, "/log")
    log_on(tab, "Elephant", 1, "Goas")
    tab.click("Sign out")
    expect tab.is_visible("Sign out, and lose 1 unsent sighting?")
    tab.click("Cancel")
    expect unsent(tab) == ["Elephant × 1"]

    log_on(tab, "Elephant", 2, "Goas")
    tab.click("Sign out")
    expect tab.is_visible("Sign out, and lose 2 unsent sightings?")
    tab.click("Erase and sign out")
    wait(5s)
    tab.visit("/log/new")
    wait(5s)
    expect not tab.is_visible("Log it") and on_the_phone(tab).is_empty()

    tab.set_network(:ok)
    wait(15s)
    sign_in_as(tab, "Ndapewa")
    tab.click("Log")
    expect tab.is_visible("Nothing has been logged yet.") and counts_in_log(world).is_empty()
    expect tab.stored_keys(:unsent).is_empty()
  })
}

test "signing out doesn't erase one that another tab has logged since it asked" {
  play(() => {
    tab = in_the_field(roomy_world(), "/log")
    for animals in 1..=2 { log_on(tab, "Elephant", animals, "Goas") }
    tab.click("Sign out")
    log_on(open_tab("/log", browser: "phone"), "Elephant", 3, "Goas")
    tab.click("Erase and sign out")
    expect tab.is_visible("Sign out, and lose 1 unsent sighting?")
    tab.click("Cancel")
    expect unsent(tab) == ["Elephant × 3"]
  })
}
