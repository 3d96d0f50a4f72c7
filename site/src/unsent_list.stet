// The part of the log that's still on this phone.
import locale
import ./outbox
import ./parts { clock_time }
import ./unsent { Unsent }

pub view UnsentList() {
  if not outbox.all.is_empty() and not Server.session_ended {
    <section class="card stack unsent">
      <header class="row">
        <h2>"Not sent yet " <span class="badge warning">{outbox.all.size.with_commas()}</span></h2>
        <button class="end" on.click={await outbox.send_now()}>"Send now"</button>
      </header>
      <ul class="list">
        for item in outbox.all { <UnsentRow item={item}/> }
      </ul>
    </section>
  }
}

view UnsentRow(item: Unsent) {
  live typed = item.typed

  <li>
    <div>
      <b>"{@typed.species} × {@typed.entry.animals.with_commas()}"</b>
      <small>
        "{@typed.hole}, {locale.date(@typed.entry.day)}, {clock_time(@typed.entry.time)}"
      </small>
      if item.refusal is some(reason) { <p class="danger">"Refused: {reason}"</p> }
    </div>
  </li>
}
