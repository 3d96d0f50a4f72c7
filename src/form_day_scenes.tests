// Which day and time "Log a sighting" has, when it's left open.
import test_tabs { BrowserTab }
import time { Date }
import server/scenarios { move_clock, wait }
import ../share/calendar { day }
import ./main { play }
import ./phone { days_ago }
import ./sightings { at }
import ./world { World, roomy_world }

with scenarios, test_tabs

fn day_and_time(tab: BrowserTab) -> Text { "{tab.value("Day")} {tab.value("Time in Namibia")}" }

// Only the last minute is played, since an open page makes a long wait slow.
fn leave_open_for(time: Duration) {
  move_clock(time - 1m)
  wait(1m)
}

test "a form that's left open for six days logs the present day, as of its first entry" {
  play(() => {
    world = roomy_world()
    tab = world.ranger.open_tab("/log/new")
    tab.set_network(:offline)
    tab.hide()
    leave_open_for(24h * 5 + 22h + 30m)
    tab.show()
    expect day_and_time(tab) == "2027-03-07 09:30" and days_ago(tab).is_empty()

    tab.type("Species", "Black rhino")
    tab.type("Water hole", "Salvadora")
    wait(10m)
    tab.click("Log it")
    tab.set_network(:ok)
    wait(5s)
    expect world.queue().map(it => (it.entry.day, it.entry.time))
      == [(day("2027-03-07"), at(9, 30))]
    review = world.warden.open_tab("/review")
    expect review.is_visible("Once released, it's public from Mar 22, 2027.")
  })
}

test "what Log and add another keeps lasts for an hour, and an earlier day is pointed out" {
  play(() => {
    world = roomy_world()
    tab = world.ranger.open_tab("/log/new")
    tab.type("Species", "Elephant")
    tab.type("Water hole", "Goas")
    tab.type("Day", "2027-02-20")
    tab.type("Time in Namibia", "06:15")
    expect days_ago(tab) == ["This day was 9 days ago."]
    tab.click("Log and add another")
    leave_open_for(59m)
    expect tab.value("Water hole") == "{world.id_of("Goas")}"
    expect day_and_time(tab) == "2027-02-20 06:15" and days_ago(tab) == ["This day was 9 days ago."]

    leave_open_for(19h + 1m)
    expect tab.value("Water hole") == "" and day_and_time(tab) == "2027-03-02 07:00"
    expect days_ago(tab).is_empty()
    expect world.queue().map(it => it.entry.day) == [day("2027-02-20")]
  })
}

test "what it keeps outlasts a look at the log, but not a reload" {
  play(() => {
    world = roomy_world()
    tab = world.ranger.open_tab("/log/new")
    tab.type("Species", "Elephant")
    tab.type("Water hole", "Goas")
    tab.type("Time in Namibia", "06:15")
    for button in ["Log and add another", "Log", "Log a sighting"] {
      wait(1s)
      tab.click(button)
    }

    expect tab.value("Water hole") == "{world.id_of("Goas")}"
    expect day_and_time(tab) == "2027-03-01 06:15"

    leave_open_for(10m)
    tab.reload()
    expect tab.value("Water hole") == "" and day_and_time(tab) == "2027-03-01 11:10"
  })
}

test "a phone that wakes without a sign still dates its first entry by the present" {
  play(() => {
    tab = roomy_world().ranger.open_tab("/log/new")
    move_clock(48h)
    tab.type(each("Species", "Field notes"), "Elephant")
    expect day_and_time(tab) == "2027-03-03 11:00"
  })
}

type Pause = minute | half_hour | hour | night | days

table minutes_in(pause: Pause) -> Int {
  :minute    => 1
  :half_hour => 30
  :hour      => 60
  :night     => 13 * 60
  :days      => 3 * 24 * 60
}

type Step =
  | pause(Pause)
  | sleep(Pause)
  | choose_species
  | unchoose_species
  | type_notes
  | set_day
  | add_another

type Steps = List<Step> where it.size <= 8

test "a form has the present day and time until its first entry, and then keeps them" (
  steps: Steps,
) {
  set_time_limit(5m)
  expect_modelled_day_and_time(steps)
}

test "that's so over midnight, when an entry is taken back, and after Log and add another" {
  cases: List<List<Step>> = [
    [:pause(:minute), :choose_species, :unchoose_species, :pause(:night), :pause(:days)],
    [:add_another, :pause(:half_hour), :add_another, :pause(:half_hour), :pause(:half_hour)],
    [:set_day, :add_another, :pause(:half_hour), :type_notes, :sleep(:night)],
  ]

  expect_modelled_day_and_time(each(cases))
}

// Times are in minutes since 1 March began in Namibia.
data Expected { now: Int, shown: Int, hole: Text = "", is_begun: Bool = false, kept_until: Int = 0 }

fn expect_modelled_day_and_time(steps: [Step]) {
  play(() => {
    world = roomy_world()
    tab = world.ranger.open_tab("/log/new")
    var form = Expected { now: 11 * 60, shown: 11 * 60 }
    for step in steps {
      take_step(world, tab, step, edit form)
      if not form.is_begun and form.now >= form.kept_until {
        form = Expected { now: form.now, shown: form.now }
      }

      minutes = form.shown.floor_mod(24 * 60)
      expect day_and_time(tab)
        == "{day_of(form.shown)} {(minutes / 60).zero_pad(2)}:{(minutes % 60).zero_pad(2)}"
      expect tab.value("Water hole") == form.hole
      expect days_ago(tab) == match time.days_between(day_of(form.shown), day_of(form.now)) {
        0 => []
        1 => ["This day was 1 day ago."]
        days => ["This day was {days} days ago."]
      }
    }
  })
}

fn day_of(minutes: Int) -> Date {
  day("2027-03-01").plus_days(minutes.floor_div(24 * 60)) else never
}

fn take_step(world: World, tab: BrowserTab, step: Step, edit form: Expected) {
  match step {
    // It's in sight, and nothing but a timer tells it that time has passed.
    :pause(pause) => {
      leave_open_for(1m * minutes_in(pause))
      form.now += minutes_in(pause)
      return
    }
    // It's put away, and its timers stand still.
    :sleep(pause) => {
      tab.hide()
      move_clock(1m * minutes_in(pause))
      tab.show()
      form.now += minutes_in(pause)
      return
    }
    :choose_species => tab.type("Species", "Black rhino")
    :unchoose_species => for name in ["Elephant", "Choose…"] { tab.type("Species", name) }
    :type_notes => tab.type("Field notes", "A bull.")
    :set_day => {
      form.shown -= 24 * 60
      tab.type("Day", "{day_of(form.shown)}")
    }
    :add_another => {
      tab.type("Species", "Elephant")
      tab.type("Water hole", "Goas")
      tab.click("Log and add another")
      form.hole = "{world.id_of("Goas")}"
      form.kept_until = form.now + 60
    }
  }

  form.is_begun = step is not :add_another
}
