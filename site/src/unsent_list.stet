// The part of the log that's still on this phone.
import locale
import widgets/dialog
import ./outbox
import ./parts { clock_time }
import ./unsent { Change, Item, Unsent }

pub view UnsentList() {
  if Server.session_ended { return }

  for item in outbox.all {
    if item.stage is :too_late(sighting_id, change) {
      <div class="alert warning row too-late" role="alert">
        <p>{too_late_for(change)}</p>
        <a href="/log/{sighting_id}">"Open it in the log"</a>
        <button class="small end" on.click={outbox.erase(item.key)}>"Got it"</button>
      </div>
    }
  }
  if outbox.unsent_count > 0 {
    <section class="card stack unsent">
      <header class="row">
        <h2>
          "Not sent yet " <span class="badge warning">{outbox.unsent_count.with_commas()}</span>
        </h2>
        <button class="end" on.click={await outbox.send_now()}>"Send now"</button>
      </header>
      <ul class="list">
        for item in outbox.all {
          if item.stage is :unsent(sighting) { <UnsentRow item={item} sighting={sighting}/> }
        }
      </ul>
    </section>
  }
}

table too_late_for(change: Change) -> Str {
  :correction => "A sighting that you corrected had already arrived, so your change wasn't made."
  :discard    => "A sighting that you discarded had already arrived, so it wasn't removed."
}

view UnsentRow(item: Item, sighting: Unsent) {
  live typed = sighting.typed
  live title = "{@typed.species} × {@typed.entry.animals.with_commas()}"

  fn discard() {
    question = "Discard {@title} at {@typed.hole}?"
    if await dialog.confirm(question, accept: "Discard it", is_destructive: true) {
      outbox.discard(item)
    }
  }

  <li>
    <div>
      <b>{@title}</b>
      <small>
        "{@typed.hole}, {locale.date(@typed.entry.day)}, {clock_time(@typed.entry.time)}"
      </small>
      if sighting.refusal is some(reason) { <p class="danger">"Refused: {reason}"</p> }
    </div>
    <button class="ghost small" aria-label="Discard {@title}" on.click={await discard()}>
      "Discard"
    </button>
    <a class="button small" aria-label="Correct {@title}" href="/log/unsent/{item.key}/correct">
      "Correct"
    </a>
  </li>
}
