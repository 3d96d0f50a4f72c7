// A ranger is never told that a sighting wasn't saved, if it has arrived or is still on the phone.
import test_server
import test_tabs { BrowserTab, css }
import server/scenarios { wait }
import ./main { play }
import ./phone {
  correct, counts_in_log, discard, end_session, log_on, notices, reopened_after, sign_in_as, unsent,
}
import ./visitors { public_places }
import ./world { roomy_world }

with scenarios, test_tabs

// Stet has its answer about an earlier page's saves within 10 seconds.
fn expect_no_notice(tab: BrowserTab) {
  for _ in 0..3 {
    expect notices(tab).is_empty()
    wait(6s)
  }
}

test "a sighting whose request was lost as the browser closed arrives, with no warning" {
  play(() => {
    world = roomy_world()
    var tab = world.ranger.open_tab("/log", browser: "phone")
    tab.set_network(:lost_request(test_server.every_time))
    log_on(tab, "Black rhino", 2, "Chudop")
    wait(each(4s, 50s))
    tab.set_network(:ok)
    tab = reopened_after(tab, 1s, "/log")
    expect_no_notice(tab)
    expect counts_in_log(world) == [2] and unsent(tab).is_empty()
  })
}

test "so does one that met an ended session, once its ranger signs in" {
  set_time_limit(2m)
  play(() => {
    world = roomy_world()
    var tab = world.ranger.open_tab("/log", browser: "phone")
    tab.set_network(:lost_request(test_server.every_time))
    log_on(tab, "Black rhino", 2, "Chudop")
    end_session(world)
    tab.set_network(:ok)
    wait(45s)
    if each(false, true) { tab = reopened_after(tab, 1m, "/log") }

    // An open log says this when a session ends, even if nothing is being sent.
    expect notices(tab).all(it => it == "Please sign in. Dismiss")
    sign_in_as(tab, "Ndapewa")
    expect_no_notice(tab)
    expect counts_in_log(world) == [2] and unsent(tab).is_empty()
  })
}

test "a warden whose Release was lost is still told, even if a sighting was on its way too" {
  play(() => {
    world = roomy_world()
    _ = world.log(world.old_rhino_at("Chudop"))
    var tab = world.warden.open_tab("/log", browser: "phone")
    tab.set_network(:lost_request(test_server.every_time))
    is_logging = each(false, true)
    if is_logging { log_on(tab, "Elephant", 1, "Goas") }
    tab.click(css("a[href='/review']"))
    tab.click("Release Black rhino at Chudop")
    wait(4s)
    tab.set_network(:ok)
    tab = reopened_after(tab, 1s, "/log")
    wait(15s)
    expect notices(tab) == ["Your last change wasn't saved before you left. Dismiss"]
    expect public_places().is_empty() and world.queue().size == 1 + Int(is_logging)
  })
}

type Signal = good | off | loses_requests | loses_replies | slow

type Step =
  | signal(Signal)
  | log
  | send_now
  | correct
  | discard
  | wait_a_little
  | wait_a_minute
  | reload
  | close

type Steps = List<Step> where it.size <= 6

test "whatever befalls what's unsent, nothing says that it wasn't saved" (
  first: Signal,
  steps: Steps,
) {
  set_time_limit(5m)
  expect_no_false_alarm([Step.signal(first), :log] + steps)
}

test "that's so if Send now, a correction or a discard gets no answer" {
  set_time_limit(2m)
  signal = Step.signal(each(:loses_requests, :loses_replies))
  expect_no_false_alarm([
    signal,
    :log,
    each(:send_now, :correct, :discard),
    each(:close, :wait_a_minute),
  ])
}

fn expect_no_false_alarm(steps: [Step]) {
  play(() => {
    world = roomy_world()
    var tab = world.ranger.open_tab("/log", browser: "phone"), logged = 0, discarded = 0
    for step in steps + [Step.signal(:good), :close, :wait_a_minute] {
      oldest = unsent(tab).first()
      match (step, oldest) {
        (:signal(signal), _) => tab.set_network(network_for(signal), optional: true)
        (:log, _) => {
          logged += 1
          log_on(tab, "Elephant", logged, "Goas")
        }
        (:send_now, some(_)) => if tab.attribute("Send now", "aria-busy") is none {
          tab.click("Send now")
        }
        (:correct, some(title)) => correct(tab, title, "Field notes", "A bull.", pause: 0s)
        (:discard, some(title)) => {
          discarded += 1
          discard(tab, title, pause: 0s)
        }
        (:send_now | :correct | :discard, none) => {}
        (:wait_a_little, _) => wait(4s)
        (:wait_a_minute, _) => wait(1m)
        (:reload, _) => tab.reload()
        (:close, _) => tab = reopened_after(tab, 1s, "/log")
      }

      wait(1s)
      expect notices(tab).filter(it => it.contains("saved")).is_empty()
      expect tab.browser_messages().is_empty()
    }

    counts = counts_in_log(world)
    expect unsent(tab).is_empty() and Set.of(counts).size == counts.size
    expect logged - discarded <= counts.size <= logged
  })
}

fn network_for(signal: Signal) -> test_server.NetworkMode {
  match signal {
    :good => :ok
    :off => :offline
    :loses_requests => :lost_request(test_server.every_time)
    :loses_replies => :lost_reply(test_server.every_time)
    :slow => :late_request(40s)
  }
}
