// The park's species, and how each is protected.
import ../../src/account
import ../../src/species { Listed }
import ./layout { Shell }
import ./parts { Protection }
import ./spoor { Emblem }

view AnimalsScreen() at "/animals" in Shell {
  live listed = await Server.species.list()
  live me = await Server.account.me()
  live is_warden = @me?.role == :warden

  <title>"Animals"</title>
  <main class="flow">
    <header>
      <hgroup>
        <h1>"Animals"</h1>
        <p>"The rarer the animal, the later you hear of it, and the less exactly."</p>
      </hgroup>
      if @is_warden {
        <a class="button primary" href="/animals/new">"Add a species"</a>
      }
    </header>
    if @listed.is_empty() { <p class="empty">"No species have been listed yet."</p> }
    <ul class="species-grid">
      for it in @listed { <SpeciesCard listed={it} may_edit={@is_warden}/> }
    </ul>
  </main>
}

view SpeciesCard(listed: Listed, may_edit: Bool) {
  live name = listed.species.name

  <li class="card species">
    <div class="row"><Emblem spoor={listed.species.spoor}/><h2>{@name}</h2></div>
    <p class="muted">{listed.species.about}</p>
    <Protection species={listed.species}/>
    <div class="row">
      <a href="/?animal={listed.id}" aria-label="Reports of {@name}">"See reports"</a>
      if may_edit {
        <a class="button small end" href="/animals/{listed.id}/edit" aria-label="Edit {@name}">
          "Edit"
        </a>
      }
    </div>
  </li>
}
