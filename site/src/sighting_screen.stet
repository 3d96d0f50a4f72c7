// One sighting, beside what has become of it.
import calls
import editing { Draft }
import locale
import router
import widgets/dialog
import ../../share/calendar
import ../../share/park { Park }
import ../../share/wildlife { Species }
import ../../src/account
import ../../src/log { Detail }
import ../../src/places
import ../../src/releases { ShownSighting }
import ../../src/reports { Wording }
import ../../src/sightings
import ../../src/species
import ./field_record { FieldRecord }
import ./layout { RangerPage }
import ./parts { HoldReason, ReportText, StatusBadge, species_in }
import ./release_form { ReleaseForm, WiderOptions }

view SightingScreen(id: Text) at "/log/{id}" in RangerPage {
  live park = await Server.places.map()
  live listed = await Server.species.list()
  live detail = await Server.log.detail(id)
  live me = await Server.account.me()
  live is_warden = @me?.role == :warden
  live sighting = @detail.sighting
  live kind = species_in(@listed, @sighting.entry.species_id)

  <title>"Sighting"</title>
  <main class="flow">
    <header>
      <hgroup>
        <h1>"Sighting"</h1>
        <p class="with-icon"><StatusBadge status={@detail.status}/>{explanation(@detail)}</p>
      </hgroup>
      if @detail.report is none { <UnreleasedButtons sighting={@sighting}/> }
    </header>
    if @detail.status == :held { <HoldReason reason={@sighting.held_because}/> }
    <article class="card case">
      <FieldRecord sighting={@sighting} species={@kind} park={@park}/>
      if @detail.report is some(report) {
        <Released
          detail={@detail}
          report={report}
          species={@kind}
          park={@park}
          may_change={@is_warden}
        />
      } else if @is_warden {
        <ReleaseForm sighting={@sighting} species={@kind} park={@park}/>
      } else {
        <div class="stack">
          <h2>"Your story for visitors"</h2>
          <p>
            if @sighting.entry.story.is_blank() {
              "You didn't write one."
            } else {
              {@sighting.entry.story}
            }
          </p>
        </div>
      }
    </article>
  </main>
}

fn explanation(detail: Detail) -> Text {
  match detail.status {
    :waiting => "A warden has yet to release it."
    :held => "Correcting it puts it back in the wardens' queue."
    :public => "Visitors can see its report."
    :withdrawn => "Visitors can't see its report."
    :delayed => {
      first = calendar.first_public_day(detail.sighting.entry.day, detail.sighting.delay_days)
      "Visitors will see its report from {locale.date(first else return "")}."
    }
  }
}

view UnreleasedButtons(sighting: ShownSighting) {
  live decision = calls.deciding_on(sighting.entry)

  <button
    class="ghost danger"
    on.click={
      if await dialog.confirm("Delete this sighting?", accept: "Delete it", is_destructive: true) {
        await Server.sightings.delete(sighting.id, @decision.seen)
        router.replace("/log")
      }
    }
  >
    "Delete"
  </button>
  <a class="button" href="/log/{sighting.id}/correct">"Correct"</a>
}

view Released(detail: Detail, report: Wording, species: Species, park: Park, may_change: Bool) {
  live id = detail.sighting.id
  live entry = detail.sighting.entry
  live place = park.place(report.place_id) else :park
  live is_withdrawn = detail.status == :withdrawn
  var is_revising = false

  <div class="stack">
    <h2>"Its report"</h2>
    if @is_revising {
      <ReviseForm id={@id} report={report} park={park} on.close={@is_revising = false}/>
    } else {
      <ReportText
        park={park}
        name={species.name}
        animals={@entry.animals}
        place={@place}
        day={@entry.day}
        story={report.story}
      />
      if may_change {
        <div class="row">
          <button on.click={@is_revising = true}>"Widen or reword"</button>
          if @is_withdrawn {
            <button on.click={await Server.reports.set_withdrawn(@id, false)}>"Put back"</button>
          } else {
            <button on.click={await Server.reports.set_withdrawn(@id, true)}>"Withdraw"</button>
          }
        </div>
      }
    }
  </div>
}

view ReviseForm(id: Text, report: Wording, park: Park, on.close) {
  var draft = Draft.of(report)

  <form
    edits={edit @draft}
    key={id}
    on.submit={
      await Server.reports.revise(id, form)
      await on.close()
    }
  >
    <div>
      <label>
        "Publish as"
        <select value={edit @draft.place_id}>
          <WiderOptions park={park} narrowest={park.place(report.place_id) else :park}/>
        </select>
        <small>"Widening can't be undone."</small>
      </label>
    </div>
    <div><label>"Story for visitors" <textarea value={edit @draft.story}></textarea></label></div>
    <footer>
      <button type="button" on.click={on.close()}>"Cancel"</button>
      <button class="primary">"Save"</button>
    </footer>
  </form>
}
