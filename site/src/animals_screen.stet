// The park's species, and how each is protected.
import ../../share/wildlife { Species }
import ../../src/species
import ./layout { Shell }
import ./parts { Protection }
import ./spoor { Emblem }

view AnimalsScreen() at "/animals" in Shell {
  live listed = await Server.species.list()

  <title>"Animals"</title>
  <main class="flow">
    <header>
      <hgroup>
        <h1>"Animals"</h1>
        <p>"The rarer the animal, the later you hear of it, and the less exactly."</p>
      </hgroup>
    </header>
    if @listed.is_empty() { <p class="empty">"No species have been listed yet."</p> }
    <ul class="species-grid">
      for it in @listed { <SpeciesCard species={it.species}/> }
    </ul>
  </main>
}

view SpeciesCard(species: Species) {
  <li class="card species">
    <div class="row"><Emblem spoor={species.spoor}/><h2>{species.name}</h2></div>
    <p class="muted">{species.about}</p>
    <Protection species={species}/>
  </li>
}
