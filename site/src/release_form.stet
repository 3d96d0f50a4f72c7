// A warden's decision on one sighting.
import calls
import widgets/dialog
import widgets/toasts
import ../../share/park { Park, Place }
import ../../share/wildlife { Species }
import ../../src/releases { ShownSighting }
import ./offer_reason { OfferReason }
import ./parts { PublicDay, holes, title_of }

pub view ReleaseForm(sighting: ShownSighting, species: Species, park: Park) {
  live decision = calls.deciding_on(sighting)
  live hole = park.place(sighting.entry.hole_id) else :park
  live subject = "{species.name} at {park.name_of(@hole)}"
  var is_holding = false

  <form
    key={sighting.id}
    on.submit={
      await Server.releases.release(@decision.seen, form)
      toasts.show("Released.", kind: :success)
    }
  >
    <div>
      <label>
        "Publish as"
        <select name="place_id" value={sighting.narrowest.id()}>
          <WiderOptions park={park} narrowest={sighting.narrowest}/>
        </select>
        <small>{OfferReason.of(park, @hole, sighting).sentence(park)}</small>
      </label>
    </div>
    <div>
      <label>
        "Story for visitors" <textarea name="story" value={sighting.entry.story}></textarea>
      </label>
    </div>
    <PublicDay seen_on={sighting.entry.day} delay={species.delay_days}/>
    <footer>
      if sighting.held_because is none {
        <button type="button" aria-label="Hold back {@subject}" on.click={@is_holding = true}>
          "Hold back"
        </button>
      }
      <button class="primary" aria-label="Release {@subject}">"Release"</button>
    </footer>
  </form>
  if @is_holding {
    <dialog.Dialog aria-label="Hold back" on.close={@is_holding = false}>
      <h2>"Hold back {@subject}"</h2>
      <form
        on.submit={
          await Server.releases.hold(@decision.seen, form)
          @is_holding = false
        }
      >
        <div>
          <label>
            "Tell {sighting.ranger} why" <textarea name="reason" required autofocus></textarea>
          </label>
        </div>
        <footer>
          <button type="button" on.click={@is_holding = false}>"Cancel"</button>
          <button class="primary">"Hold it back"</button>
        </footer>
      </form>
    </dialog.Dialog>
  }
}

pub view WiderOptions(park: Park, narrowest: Place) {
  for place in narrowest.outward() key place.id() {
    <option value={place.id()}>
      {title_of(park, place)}
      if place is not :hole(_, _, _) { " ({holes(park.cover(place))})" }
    </option>
  }
}
