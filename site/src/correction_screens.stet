// Where a sighting is corrected, while it's still on the phone or once it's in the log.
import calls
import editing { Draft }
import router
import uuid { Uuid }
import ../../src/field { Kit }
import ../../src/log
import ../../src/sightings { Entry }
import ./entry_fields { EntryFields, checked }
import ./entry_preview { Preview }
import ./field_kit
import ./layout { FieldPage, RangerPage }
import ./outbox
import ./parts { FetchedAt, HoldReason }
import ./unsent { Item }

view CorrectUnsentScreen(key: Uuid) at "/log/unsent/{key}/correct" in FieldPage {
  // The form stays if the sighting is sent meanwhile, and saving it then says so.
  var opened = outbox.stored(key)

  <title>"Correct a sighting"</title>
  <main class="flow">
    fetched = field_kit.fetched else return
    <hgroup><h1>"Correct a sighting"</h1><FetchedAt at={fetched.at}/></hgroup>
    if @opened is some(item) and item.stage is :unsent(sighting) {
      <CorrectUnsent item={item} entry={sighting.typed.entry} kit={fetched.kit}/>
    } else {
      <p class="empty">"That sighting isn't waiting on this phone."</p>
    }
  </main>
}

view CorrectUnsent(item: Item, entry: Entry, kit: Kit) {
  // allow(unchecked-edit): `outbox.correct` checks that the revision is still this one.
  var draft = Draft.of(entry)

  fn save(corrected: Entry) { outbox.correct(item, checked(kit, corrected)) }

  <div class="with-aside">
    // Typing that the page kept would still be on the phone once the sighting had arrived.
    <form
      class="card"
      data-never-store=""
      edits={edit @draft}
      key={item.key}
      on.submit={
        save(form)
        form.reset()
        router.push("/log")
      }
    >
      <EntryFields entry={edit @draft} kit={kit}/>
      <footer>
        <button type="button" on.click={router.push("/log")}>"Cancel"</button>
        <button class="primary">"Save"</button>
      </footer>
    </form>
    <Preview entry={@draft.value()} saved={none} kit={kit}/>
  </div>
}

view CorrectEntryScreen(id: Text) at "/log/{id}/correct" in RangerPage {
  live kit = await Server.field.kit()
  live detail = await Server.log.detail(id)
  live hold = calls.deciding_on(@detail.sighting.held_because)
  var draft = Draft.of(@detail.sighting.entry)

  <title>"Correct a sighting"</title>
  <main class="flow">
    <h1>"Correct a sighting"</h1>
    <HoldReason reason={@detail.sighting.held_because}/>
    <div class="with-aside">
      <form
        class="card"
        edits={edit @draft}
        key={id}
        on.submit={
          await Server.sightings.correct(id, @hold.seen, form)
          router.push("/log/{id}")
        }
      >
        <EntryFields entry={edit @draft} kit={@kit}/>
        <footer>
          <button type="button" on.click={router.push("/log/{id}")}>"Cancel"</button>
          <button class="primary">"Save"</button>
        </footer>
      </form>
      <Preview entry={@draft.value()} saved={@detail.sighting} kit={@kit}/>
    </div>
  </main>
}
