// Where a ranger logs a sighting.
import editing { Draft }
import router
import time { Date, TimeOfDay }
import widgets/toasts
import ../../share/calendar
import ../../src/field { Kit }
import ../../src/sightings { Entry }
import ./clock { ticking_clock }
import ./entry_fields { EntryFields, checked }
import ./entry_preview { Preview }
import ./field_kit
import ./half_typed
import ./half_typed { FollowStorage }
import ./layout { FieldPage }
import ./outbox
import ./parts { FetchedAt }

view NewEntryScreen() at "/log/new" in FieldPage {
  if field_kit.fetched is some(fetched) { <NewEntry kit={fetched.kit} fetched_at={fetched.at}/> }
}

// Where and when a new form starts.
data Spot { hole_id: Int?, day: Date, time: TimeOfDay }

fn spot_at(now: Moment) -> Spot {
  on_the_minute = TimeOfDay { ..calendar.time_of_day(now), second: 0, ms: 0 }
  Spot { hole_id: none, day: calendar.today(now), time: on_the_minute }
}

// What "Log and add another" has kept. It isn't stored, since it says where a logged animal was.
data Kept { spot: Spot, until: Moment }

var kept: Kept? = none

type Next = finish | add_another

view NewEntry(kit: Kit, fetched_at: Moment) {
  live clock = ticking_clock()
  live spot = @kept?.spot else spot_at(@clock.now)
  var draft = Draft<Entry>.blank().preset((edit entry) => {
    if half_typed.begun is some(typed) { return typed.fill(edit entry) }
    if @spot.hole_id is some(id) { entry.hole_id.set(id) }
    entry.day.set(@spot.day)
    entry.time.set(@spot.time)
  })

  live days_ago = @draft.day.value().map(day => time.days_between(day, @clock.today)) else 0

  task let_go_of_what_is_kept {
    restart on @kept, @clock.now

    until = @kept?.until else return
    if Clock.now() < until { await sleep(until - Clock.now()) }
    @kept = none
  }

  fn leave() {
    half_typed.finish()
    @kept = none
    router.push("/log")
  }

  fn log_it(entry: Entry, next: Next) {
    outbox.add(checked(kit, entry))
    toasts.show("Logged. The warden gets it as soon as there's a signal.", kind: :success)
    half_typed.finish()
    match next {
      :finish => leave()
      :add_another => {
        same = Spot { hole_id: entry.hole_id, day: entry.day, time: entry.time }
        @kept = Kept { spot: same, until: Clock.now() + 1h }
        Window.focus("species")
      }
    }
  }

  <title>"Log a sighting"</title>
  <FollowStorage/>
  <main class="flow">
    <hgroup><h1>"Log a sighting"</h1><FetchedAt at={fetched_at}/></hgroup>
    if outbox.unsent_count > 0 {
      <p><a href="/log">"Not sent yet: {outbox.unsent_count.with_commas()}"</a></p>
    }
    if kit.listed.is_empty() {
      <p class="empty">"The warden has to list the park's water holes and animals first."</p>
    } else {
      <div class="with-aside">
        // half_typed.stet keeps the typing, in place of Stet.
        <form
          class="card"
          edits={edit @draft}
          key={half_typed.replacements}
          data-never-store=""
          on.input={half_typed.keep(@draft)}
          on.submit={
            log_it(form)
            form.reset()
          }
        >
          <EntryFields entry={edit @draft} kit={kit}/>
          <footer>
            if half_typed.has_failed {
              <p class="alert warning" role="status">
                "The phone's storage is full or turned off, so closing this page would lose what you've typed."
              </p>
            }
            if @days_ago > 0 {
              <p class="alert warning days-ago" role="status">
                "This day was {@days_ago.with_noun("day", "days")} ago."
              </p>
            }
            <button type="button" on.click={leave()}>"Cancel"</button>
            <button class="primary" name="next" value="finish">"Log it"</button>
            <button name="next" value="add_another">"Log and add another"</button>
          </footer>
        </form>
        <Preview entry={@draft.value()} saved={none} kit={kit}/>
      </div>
    }
  </main>
}
