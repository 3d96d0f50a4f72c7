// Where a warden lists a species, and chooses how it's protected.
import editing { Draft }
import router
import widgets/dialog
import ../../share/blur { blur }
import ../../share/park { Park, Place }
import ../../share/wildlife { Minimum, Species, Spoor }
import ../../src/places
import ../../src/species
import ./layout { Field, WardenPage }
import ./parts { holes, title_of }
import ./spoor { Emblem }

view NewSpeciesScreen() at "/animals/new" in WardenPage {
  live park = await Server.places.map()
  var draft = Draft<Species>.blank()

  <title>"Add a species"</title>
  <main class="flow">
    <h1>"Add a species"</h1>
    <div class="with-aside">
      <form
        class="card"
        edits={edit @draft}
        key={0}
        on.submit={
          _ = await Server.species.add(form)
          router.push("/animals")
        }
      >
        <SpeciesFields species={edit @draft}/>
        <footer>
          <button type="button" on.click={router.push("/animals")}>"Cancel"</button>
          <button class="primary">"Add species"</button>
        </footer>
      </form>
      <BlurPreview park={@park} minimum={@draft.minimum.value()}/>
    </div>
  </main>
}

view EditSpeciesScreen(id: Int) at "/animals/{id}/edit" in WardenPage {
  live park = await Server.places.map()
  live saved = await Server.species.one(id)
  var draft = Draft.of(@saved)

  fn delete() {
    if await dialog.confirm("Delete {@saved.name}?", accept: "Delete it", is_destructive: true) {
      await Server.species.delete(id)
      router.push("/animals")
    }
  }

  <title>{@saved.name}</title>
  <main class="flow">
    <h1>{@saved.name}</h1>
    <div class="with-aside">
      <form
        class="card"
        edits={edit @draft}
        key={id}
        on.submit={
          await Server.species.change(id, form)
          router.push("/animals")
        }
      >
        <SpeciesFields species={edit @draft}/>
        if @draft.delay_days.value() is some(days) and days < @saved.delay_days {
          <p class="alert warning">
            "With a shorter delay, released reports may become public at once."
          </p>
        }
        if @draft.minimum.value() is some(minimum) and minimum > @saved.minimum {
          <p class="alert warning">
            "Released reports will be widened, and can't be narrowed again."
          </p>
        }
        <footer>
          <button type="button" class="ghost danger" on.click={await delete()}>"Delete"</button>
          <button type="button" class="end" on.click={router.push("/animals")}>"Cancel"</button>
          <button class="primary">"Save"</button>
        </footer>
      </form>
      <BlurPreview park={@park} minimum={@draft.minimum.value()}/>
    </div>
  </main>
}

view SpeciesFields(edit species: Draft<Species>) {
  <Field label="Name" value={edit @species.name} required/>
  <div>
    <label>"About it, for visitors" <textarea value={edit @species.about}></textarea></label>
  </div>
  <div class="pair">
    <Field label="Delay in days" type="number" min="0" value={edit @species.delay_days} required/>
    <Field
      label="Water holes to hide among"
      type="number"
      min="1"
      value={edit @species.minimum}
      required
    />
  </div>
  <fieldset class="spoor-choices">
    <legend>"Its track"</legend>
    for spoor in Spoor.all {
      <label>
        <input type="radio" value={spoor.name} checked={edit @species.spoor}/>
        <Emblem spoor={spoor}/>
        {spoor.label}
      </label>
    }
  </fieldset>
}

view BlurPreview(park: Park, minimum: Minimum?) {
  <section class="stack preview">
    <h2>"Where visitors will be told"</h2>
    match minimum {
      none => <p class="muted">"Enter a number of water holes to see."</p>
      some(1) => <p>"The exact water hole. That only suits an animal that nobody would harm."</p>
      some(count) if count > park.cover(:park) => <p>
        "The park has only {holes(park.cover(:park))} open, so this can't be met."
      </p>
      some(count) => <ul class="list">
        for place, areas in areas_by_published_place(park, count) {
          <li>
            <div>
              {title_of(park, place)}
              if place is not :area(_, _) { <small>"For sightings in {areas.join(", ")}"</small> }
            </div>
            <span class="muted">{holes(park.cover(place))}</span>
          </li>
        }
      </ul>
    }
  </section>
}

fn areas_by_published_place(park: Park, minimum: Minimum) -> Map<Place, List<Text>> {
  var areas = Map<Place, List<Text>>()
  for site in park.sites {
    if site.place is not :area(_, _) or park.cover(site.place) == 0 { continue }
    if blur(park, site.place, minimum) is some(place) {
      areas.get_or_insert(place, []).push(site.name)
    }
  }

  areas
}
