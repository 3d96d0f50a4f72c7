// Where a ranger logs a sighting, or corrects one.
import calls
import editing { Draft }
import icons { Icon }
import router
import time { Date, TimeOfDay }
import uuid { Uuid }
import widgets/toasts
import ../../share/accepting
import ../../share/calendar
import ../../share/fixing
import ../../share/park { Place, Site }
import ../../src/field { Kit }
import ../../src/log
import ../../src/releases { Pending }
import ../../src/sightings { Entry }
import ./clock { ticking_clock }
import ./field_kit
import ./half_typed
import ./half_typed { FollowStorage }
import ./layout { Field, FieldPage, RangerPage }
import ./outbox
import ./parts { FetchedAt, HoldReason, PublicDay, ReportText, species_in }
import ./spoor { Emblem }
import ./unsent { Item, Typed }

view NewEntryScreen() at "/log/new" in FieldPage {
  if field_kit.fetched is some(fetched) { <NewEntry kit={fetched.kit} fetched_at={fetched.at}/> }
}

// Where and when a new form starts.
data Spot { hole_id: Int?, day: Date, time: TimeOfDay }

fn spot_at(now: Moment) -> Spot {
  on_the_minute = TimeOfDay { ..calendar.time_of_day(now), second: 0, ms: 0 }
  Spot { hole_id: none, day: calendar.today(now), time: on_the_minute }
}

// What "Log and add another" has kept. It isn't stored, since it says where a logged animal was.
data Kept { spot: Spot, until: Moment }

var kept: Kept? = none

type Next = finish | add_another

view NewEntry(kit: Kit, fetched_at: Moment) {
  live clock = ticking_clock()
  live spot = @kept?.spot else spot_at(@clock.now)
  var draft = Draft<Entry>.blank().preset((edit entry) => {
    if half_typed.begun is some(typed) { return typed.fill(edit entry) }
    if @spot.hole_id is some(id) { entry.hole_id.set(id) }
    entry.day.set(@spot.day)
    entry.time.set(@spot.time)
  })

  live days_ago = @draft.day.value().map(day => time.days_between(day, @clock.today)) else 0

  task let_go_of_what_is_kept {
    restart on @kept, @clock.now

    until = @kept?.until else return
    if Clock.now() < until { await sleep(until - Clock.now()) }
    @kept = none
  }

  fn leave() {
    half_typed.finish()
    @kept = none
    router.push("/log")
  }

  fn log_it(entry: Entry, next: Next) {
    outbox.add(checked(kit, entry))
    toasts.show("Logged. The warden gets it as soon as there's a signal.", kind: :success)
    half_typed.finish()
    match next {
      :finish => leave()
      :add_another => {
        same = Spot { hole_id: entry.hole_id, day: entry.day, time: entry.time }
        @kept = Kept { spot: same, until: Clock.now() + 1h }
        Window.focus("species")
      }
    }
  }

  <title>"Log a sighting"</title>
  <FollowStorage/>
  <main class="flow">
    <hgroup><h1>"Log a sighting"</h1><FetchedAt at={fetched_at}/></hgroup>
    if outbox.unsent_count > 0 {
      <p><a href="/log">"Not sent yet: {outbox.unsent_count.with_commas()}"</a></p>
    }
    if kit.listed.is_empty() {
      <p class="empty">"The warden has to list the park's water holes and animals first."</p>
    } else {
      <div class="with-aside">
        // half_typed.stet keeps the typing, in place of Stet.
        <form
          class="card"
          edits={edit @draft}
          key={half_typed.replacements}
          data-never-store=""
          on.input={half_typed.keep(@draft)}
          on.submit={
            log_it(form)
            form.reset()
          }
        >
          <EntryFields entry={edit @draft} kit={kit}/>
          <footer>
            if half_typed.has_failed {
              <p class="alert warning" role="status">
                "The phone's storage is full or turned off, so closing this page would lose what you've typed."
              </p>
            }
            if @days_ago > 0 {
              <p class="alert warning days-ago" role="status">
                "This day was {@days_ago.with_noun("day", "days")} ago."
              </p>
            }
            <button type="button" on.click={leave()}>"Cancel"</button>
            <button class="primary" name="next" value="finish">"Log it"</button>
            <button name="next" value="add_another">"Log and add another"</button>
          </footer>
        </form>
        <Preview entry={@draft.value()} saved={none} kit={kit}/>
      </div>
    }
  </main>
}

view CorrectUnsentScreen(key: Uuid) at "/log/unsent/{key}/correct" in FieldPage {
  // The form stays if the sighting is sent meanwhile, and saving it then says so.
  var opened = outbox.stored(key)

  <title>"Correct a sighting"</title>
  <main class="flow">
    fetched = field_kit.fetched else return
    <hgroup><h1>"Correct a sighting"</h1><FetchedAt at={fetched.at}/></hgroup>
    if @opened is some(item) and item.stage is :unsent(sighting) {
      <CorrectUnsent item={item} entry={sighting.typed.entry} kit={fetched.kit}/>
    } else {
      <p class="empty">"That sighting isn't waiting on this phone."</p>
    }
  </main>
}

view CorrectUnsent(item: Item, entry: Entry, kit: Kit) {
  // allow(unchecked-edit): `outbox.correct` checks that the revision is still this one.
  var draft = Draft.of(entry)

  fn save(corrected: Entry) { outbox.correct(item, checked(kit, corrected)) }

  <div class="with-aside">
    // Typing that the page kept would still be on the phone once the sighting had arrived.
    <form
      class="card"
      data-never-store=""
      edits={edit @draft}
      key={item.key}
      on.submit={
        save(form)
        form.reset()
        router.push("/log")
      }
    >
      <EntryFields entry={edit @draft} kit={kit}/>
      <footer>
        <button type="button" on.click={router.push("/log")}>"Cancel"</button>
        <button class="primary">"Save"</button>
      </footer>
    </form>
    <Preview entry={@draft.value()} saved={none} kit={kit}/>
  </div>
}

// Refuses what the server would, as far as the phone can tell.
fn checked(kit: Kit, entry: Entry) -> Typed {
  accepting.check_was_open(kit.park, kit.closings, entry.hole_id, entry.day)
  accepting.check_has_come(entry.day, entry.time, Clock.now())
  Typed {
    entry,
    species: species_in(kit.listed, entry.species_id).name,
    hole: kit.park.site(entry.hole_id)?.name else "Unlisted water hole",
  }
}

view CorrectEntryScreen(id: Text) at "/log/{id}/correct" in RangerPage {
  live kit = await Server.field.kit()
  live detail = await Server.log.detail(id)
  live hold = calls.deciding_on(@detail.sighting.held_because)
  var draft = Draft.of(@detail.sighting.entry)

  <title>"Correct a sighting"</title>
  <main class="flow">
    <h1>"Correct a sighting"</h1>
    <HoldReason reason={@detail.sighting.held_because}/>
    <div class="with-aside">
      <form
        class="card"
        edits={edit @draft}
        key={id}
        on.submit={
          await Server.sightings.correct(id, @hold.seen, form)
          router.push("/log/{id}")
        }
      >
        <EntryFields entry={edit @draft} kit={@kit}/>
        <footer>
          <button type="button" on.click={router.push("/log/{id}")}>"Cancel"</button>
          <button class="primary">"Save"</button>
        </footer>
      </form>
      <Preview entry={@draft.value()} saved={@detail.sighting} kit={@kit}/>
    </div>
  </main>
}

view EntryFields(edit entry: Draft<Entry>, kit: Kit) {
  <div class="pair">
    <div>
      <label>
        "Species"
        <select id="species" value={edit @entry.species_id} required>
          <option value="">"Choose…"</option>
          for it in kit.listed { <option value={it.id}>{it.species.name}</option> }
        </select>
      </label>
    </div>
    <Field label="How many" type="number" min="1" value={edit @entry.animals} required/>
  </div>
  <div>
    <label>
      "Water hole"
      <select value={edit @entry.hole_id} required>
        <option value="">"Choose…"</option>
        <HoleOptions kit={kit} day={@entry.day.value()} chosen_id={@entry.hole_id.value()}/>
      </select>
    </label>
  </div>
  <div class="pair">
    <Field label="Day" type="date" value={edit @entry.day} required/>
    <Field label="Time in Namibia" type="time" value={edit @entry.time} required/>
  </div>
  <div>
    <label>
      "Story for visitors"
      <textarea
        value={edit @entry.story}
        placeholder="What were they doing? Leave out places, landmarks and rarer animals."
      ></textarea>
    </label>
  </div>
  <div>
    <label>
      <span class="with-icon"><Icon name={icons.lock}/>"Field notes"</span>
      <textarea
        value={edit @entry.notes}
        placeholder="Only you and the wardens can read these."
      ></textarea>
    </label>
  </div>
}

// A closed water hole is offered for a day up to its closing, or if it's already chosen.
view HoleOptions(kit: Kit, day: Date?, chosen_id: Int?) {
  live park = kit.park

  fn is_offered(hole: Site) -> Bool {
    not hole.is_closed
      or hole.place.id() == chosen_id
      or day is some(seen_on) and accepting.takes_sightings(hole, kit.closings, seen_on)
  }

  for area in @park.sites if area.place is :area(_, _) {
    <optgroup label="{area.name}, {@park.name_of(area.place.parent())}">
      for hole in @park.sites_in(area.place) if is_offered(hole) {
        <option value={hole.place.id()}>{hole.name}</option>
      }
    </optgroup>
  }
}

view Preview(entry: Entry?, saved: Pending?, kit: Kit) {
  <section class="stack preview">
    <h2>"What visitors will see"</h2>
    if entry is some(it) and kit.park.place(it.hole_id) is some(hole) {
      species = species_in(kit.listed, it.species_id)
      start = kept_place(saved, it) else hole
      place = fixing.offer(kit.park, kit.reopenings, start, it.day, species.minimum) else return
      <div class="report">
        <Emblem spoor={species.spoor}/>
        <ReportText
          park={kit.park}
          name={species.name}
          animals={it.animals}
          place={place}
          day={it.day}
          story={it.story}
        />
      </div>
      <PublicDay seen_on={it.day} delay={species.delay_days}/>
    } else {
      <p class="muted">"Fill in the sighting, and its report will appear here."</p>
    }
    <p class="muted">"They never see the time, your name or your field notes."</p>
  </section>
}

// Returns none unless this is a correction that leaves the sighting's location as it was fixed.
fn kept_place(saved: Pending?, entry: Entry) -> Place? {
  Pending { entry: was, starting_place, .. } = try saved
  is_kept = (entry.species_id, entry.hole_id, entry.day) == (was.species_id, was.hole_id, was.day)
  if is_kept { starting_place } else { none }
}
