// Where a ranger logs a sighting.
import editing { Draft }
import router
import time
import widgets/toasts
import ../../src/field { Kit }
import ../../src/sightings { Entry }
import ./clock { ticking_clock }
import ./entry_fields { EntryFields, checked }
import ./entry_preview { Preview }
import ./field_kit
import ./form_memory
import ./form_memory { DismissFalseAlarms, ExpireCarriedOver, FollowPhonesCopy }
import ./layout { FieldPage }
import ./outbox
import ./parts { FetchedAt }

view NewEntryScreen() at "/log/new" in FieldPage {
  if field_kit.fetched is some(fetched) { <NewEntry kit={fetched.kit} fetched_at={fetched.at}/> }
}

type Next = finish | add_another

view NewEntry(kit: Kit, fetched_at: Moment) {
  live clock = ticking_clock()
  var draft = Draft<Entry>.blank().preset((edit entry) => form_memory.fill(edit entry, @clock.now))
  live days_ago = @draft.day.value().map(day => time.days_between(day, @clock.today)) else 0

  fn leave() {
    form_memory.forget()
    router.push("/log")
  }

  fn log_it(entry: Entry, next: Next) {
    outbox.add(checked(kit, entry))
    toasts.show("Logged. The warden gets it as soon as there's a signal.", kind: :success)
    match next {
      :finish => leave()
      :add_another => {
        form_memory.carry_over(entry)
        Window.focus("species")
      }
    }
  }

  <title>"Log a sighting"</title>
  <ExpireCarriedOver now={@clock.now}/>
  <FollowPhonesCopy/>
  <DismissFalseAlarms/>
  <main class="flow">
    <hgroup><h1>"Log a sighting"</h1><FetchedAt at={fetched_at}/></hgroup>
    if outbox.unsent_count > 0 {
      <p><a href="/log">"Not sent yet: {outbox.unsent_count.with_commas()}"</a></p>
    }
    if kit.listed.is_empty() {
      <p class="empty">"The warden has to list the park's water holes and animals first."</p>
    } else {
      <div class="with-aside">
        // form_memory.stet keeps the typing, in place of Stet.
        <form
          class="card"
          edits={edit @draft}
          key={form_memory.restarts}
          data-never-store=""
          on.input={form_memory.note_entry(@draft)}
          on.submit={
            log_it(form)
            form.reset()
          }
        >
          <EntryFields entry={edit @draft} kit={kit}/>
          <footer>
            if form_memory.is_storage_refusing {
              <p class="alert warning" role="status">
                "The phone's storage is full or turned off, so closing this page would lose what you've typed."
              </p>
            }
            if @days_ago > 0 {
              <p class="alert warning days-ago" role="status">
                "This day was {@days_ago.with_noun("day", "days")} ago."
              </p>
            }
            <button type="button" on.click={leave()}>"Cancel"</button>
            <button class="primary" name="next" value="finish">"Log it"</button>
            <button name="next" value="add_another">"Log and add another"</button>
          </footer>
        </form>
        <Preview entry={@draft.value()} saved={none} kit={kit}/>
      </div>
    }
  </main>
}
