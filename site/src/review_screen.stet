// The wardens' queue of sightings to release.
import ../../src/log
import ../../src/places
import ../../src/releases
import ../../src/species
import ./field_record { FieldRecord }
import ./layout { WardenPage }
import ./parts { species_in }
import ./release_form { ReleaseForm }

view ReviewScreen() at "/review" in WardenPage {
  live park = await Server.places.map()
  live listed = await Server.species.list()
  live queue = await Server.releases.queue()
  live waiting = await Server.log.to_do()

  <title>"Review"</title>
  <main class="flow">
    <header>
      <hgroup>
        <h1>"Review"</h1>
        <p>"Once you release a sighting, its location can be widened but never narrowed."</p>
      </hgroup>
    </header>
    if @listed.is_empty() {
      <p class="empty">
        <span>
          "Before rangers can log anything, "
          <a href="/park">"list the park's water holes"</a>
          " and then "
          <a href="/animals">"its animals"</a> "."
        </span>
      </p>
    } else if @queue.is_empty() {
      <p class="empty">"No sightings are waiting."</p>
    }
    for sighting in @queue {
      species = species_in(@listed, sighting.entry.species_id)
      <article class="card case">
        <FieldRecord sighting={sighting} species={species} park={@park}/>
        <ReleaseForm sighting={sighting} species={species} park={@park}/>
      </article>
    }
    if @waiting > @queue.size {
      <p class="muted">
        "And {@waiting - @queue.size} more, which will appear as you clear these."
      </p>
    }
  </main>
}
