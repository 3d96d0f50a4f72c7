// A ranger is never told that a sighting wasn't saved, if it has arrived or is still on the phone.
import test_server
import test_tabs { BrowserTab, css }
import server/scenarios { wait }
import ./main { play }
import ./outbox_scenes { close_for, counts_in_log, log_on, notices, unsent }
import ./shared_phone_scenes { end_session, sign_in_as }
import ./visitors { public_places }
import ./world { roomy_world }

with scenarios, test_tabs

// Stet has its answer about an earlier page's saves within 10 seconds.
fn expect_no_notice(tab: BrowserTab) {
  for _ in 0..3 {
    expect notices(tab).is_empty()
    wait(6s)
  }
}

test "a sighting whose request was lost as the browser closed arrives, with no warning" {
  play(() => {
    world = roomy_world()
    var tab = world.ranger.open_tab("/log", browser: "phone")
    tab.set_network(:lost_request(test_server.every_time))
    log_on(tab, "Black rhino", 2, "Chudop")
    wait(each(4s, 50s))
    tab.set_network(:ok)
    tab = close_for(tab, 1s)
    expect_no_notice(tab)
    expect counts_in_log(world) == [2] and unsent(tab).is_empty()
  })
}

test "so does one that met an ended session, once its ranger signs in" {
  set_time_limit(2m)
  play(() => {
    world = roomy_world()
    var tab = world.ranger.open_tab("/log", browser: "phone")
    tab.set_network(:lost_request(test_server.every_time))
    log_on(tab, "Black rhino", 2, "Chudop")
    end_session(world)
    tab.set_network(:ok)
    wait(45s)
    if each(false, true) { tab = close_for(tab, 1m) }
    expect_no_notice(tab)
    sign_in_as(tab, "Ndapewa")
    expect_no_notice(tab)
    expect counts_in_log(world) == [2] and unsent(tab).is_empty()
  })
}

test "a warden whose Release was lost is still told, even if a sighting was on its way too" {
  play(() => {
    world = roomy_world()
    _ = world.log(world.old_rhino_at("Chudop"))
    var tab = world.warden.open_tab("/log", browser: "phone")
    tab.set_network(:lost_request(test_server.every_time))
    is_logging = each(false, true)
    if is_logging { log_on(tab, "Elephant", 1, "Goas") }
    tab.click(css("a[href='/review']"))
    tab.click("Release Black rhino at Chudop")
    wait(4s)
    tab.set_network(:ok)
    tab = close_for(tab, 1s)
    wait(15s)
    expect notices(tab) == ["Your last change wasn't saved before you left. Dismiss"]
    expect public_places().is_empty() and world.queue().size == 1 + Int(is_logging)
  })
}
