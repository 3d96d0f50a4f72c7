// A warden's decision on one sighting.
import calls
import widgets/dialog
import widgets/toasts
import ../../share/blur { blur }
import ../../share/park { Park, Place }
import ../../share/wildlife { Species }
import ../../src/releases { ShownSighting }
import ./parts { PublicDay, holes, title_of }

pub view ReleaseForm(sighting: ShownSighting, species: Species, park: Park) {
  live decision = calls.deciding_on(sighting)
  live hole = park.place(sighting.entry.hole_id) else :park
  live subject = "{species.name} at {park.name_of(@hole)}"
  var is_holding = false

  <form
    key={sighting.id}
    on.submit={
      await Server.releases.release(@decision.seen, form)
      toasts.show("Released.", kind: :success)
    }
  >
    <div>
      <label>
        "Publish as"
        <select name="place_id" value={sighting.narrowest.id()}>
          <WiderOptions park={park} narrowest={sighting.narrowest}/>
        </select>
        <small>{why_here(park, @hole, sighting)}</small>
      </label>
    </div>
    <div>
      <label>
        "Story for visitors" <textarea name="story" value={sighting.entry.story}></textarea>
      </label>
    </div>
    <PublicDay seen_on={sighting.entry.day} delay={species.delay_days}/>
    <footer>
      if sighting.held_because is none {
        <button type="button" aria-label="Hold back {@subject}" on.click={@is_holding = true}>
          "Hold back"
        </button>
      }
      <button class="primary" aria-label="Release {@subject}">"Release"</button>
    </footer>
  </form>
  if @is_holding {
    <dialog.Dialog aria-label="Hold back" on.close={@is_holding = false}>
      <h2>"Hold back {@subject}"</h2>
      <form
        on.submit={
          await Server.releases.hold(@decision.seen, form)
          @is_holding = false
        }
      >
        <div>
          <label>
            "Tell {sighting.ranger} why" <textarea name="reason" required autofocus></textarea>
          </label>
        </div>
        <footer>
          <button type="button" on.click={@is_holding = false}>"Cancel"</button>
          <button class="primary">"Hold it back"</button>
        </footer>
      </form>
    </dialog.Dialog>
  }
}

pub view WiderOptions(park: Park, narrowest: Place) {
  for place in narrowest.outward() key place.id() {
    <option value={place.id()}>
      {title_of(park, place)}
      if place is not :hole(_, _, _) { " ({holes(park.cover(place))})" }
    </option>
  }
}

fn why_here(park: Park, hole: Place, sighting: ShownSighting) -> Text {
  ShownSighting { starting_place, narrowest, minimum, .. } = sighting
  if blur(park, hole, minimum) is some(by_todays_map) and by_todays_map != narrowest {
    reason = if blur(park, starting_place, minimum) == narrowest {
      "this location was fixed when it arrived, for the water on that day and the minimum then, and it never narrows. Moving a water hole can widen it."
    } else {
      "it has to hide among the water of its own day, so a water hole that was listed or reopened on that day or later doesn't count."
    }

    return "Today's map alone would allow {title_of(park, by_todays_map)}. But {reason}"
  }

  large_enough = hole.outward().first_where(place => park.cover(place) >= minimum) else :park
  if large_enough != narrowest {
    return "{title_of(park, large_enough)} is large enough, but naming it would single out the smaller places nearby."
  }

  if minimum == 1 {
    "This species needn't be hidden."
  } else {
    "It has to hide among {holes(minimum)}."
  }
}
