// What a warden can do to one place on the map.
import editing { Draft }
import widgets/dialog
import ../../share/moving { Move }
import ../../share/park { Park, Site }
import ../../src/places
import ./layout { Field }

pub view SiteDialog(park: Park, site: Site, on.close) {
  live id = site.place.id()
  live title = "{site.name} {site.place.kind()}"
  var draft = Draft.of(site.name)

  fn close_hole() {
    detail = "It will no longer hide anything. Every report will be blurred again for today's map, and those that widen will stay so if you reopen it."
    if await dialog.confirm("Close {site.name}?", detail: detail, accept: "Close it") {
      await Server.places.set_closed(@id, true)
      await on.close()
    }
  }

  fn delete() {
    if await dialog.confirm("Delete {@title}?", accept: "Delete it", is_destructive: true) {
      await Server.places.delete(@id)
      await on.close()
    }
  }

  <dialog.Dialog aria-label={@title} on.close={on.close()}>
    <h2>{@title}</h2>
    <form
      edits={edit @draft}
      key={@id}
      on.submit={
        await Server.places.rename(@id, form)
        await on.close()
      }
    >
      <Field label="Name" value={edit @draft} required/>
      <footer>
        <button type="button" class="ghost danger" on.click={await delete()}>"Delete"</button>
        if site.is_closed {
          <button
            type="button"
            on.click={
              await Server.places.set_closed(@id, false)
              await on.close()
            }
          >
            "Reopen"
          </button>
        } else if site.is_open_hole() {
          <button type="button" on.click={await close_hole()}>"Close water hole"</button>
        }
        <button type="button" class="end" on.click={on.close()}>"Cancel"</button>
        <button class="primary">"Rename"</button>
      </footer>
    </form>
    if site.is_hole() { <MoveForm park={park} id={@id} on.done={on.close()}/> }
  </dialog.Dialog>
}

view MoveForm(park: Park, id: Int, on.done) {
  // The map as the warden first saw it. If this followed another warden's move, it could undo that
  // unnoticed.
  var shown = park
  live hole = @shown.place(id) else panic("its dialog was opened from this map")

  fn move_to(area_id: Int) {
    to = @shown.place(area_id)?.child(id) else panic("only the areas on this map are offered")
    move = Move { from: @hole, to }
    (left, joined) = (@shown.name_of(move.from.parent()), @shown.name_of(move.to.parent()))
    question = "Move {@shown.name_of(@hole)} from {left} to {joined}?"
    if not await dialog.confirm(question, detail: effect_of(move, @shown), accept: "Move it") {
      return
    }

    await Server.places.move(id, move.from.parent().id(), area_id) catch error {
      if error.kind is :invalid | :not_found { await look_again() }
      fail error
    }

    await on.done()
  }

  fn look_again() {
    latest = await Server.places.map()
    if latest.site(id) is not none { @shown = latest }
  }

  <form class="move-place" key={id} data-never-store="" on.submit={await move_to(form)}>
    <div class="row">
      <label>
        "Move to"
        <select name="area_id" required>
          <option value="">"Choose…"</option>
          for region in @shown.sites_in(:park) {
            areas = @shown.sites_in(region.place).filter(area => area.place != @hole.parent())
            if areas.is_empty() { continue }
            <optgroup label={region.name}>
              for area in areas { <option value={area.place.id()}>{area.name}</option> }
            </optgroup>
          }
        </select>
      </label>
      <button>"Move"</button>
    </div>
  </form>
}

fn effect_of(move: Move, park: Park) -> Text {
  (left, joined) = move.sides()
  wider = if move.common_place() is :park {
    "the whole park"
  } else {
    park.name_of(move.common_place())
  }

  "Its sightings go with it. Unreleased sightings in {park.name_of(left)} and {park.name_of(joined)} that have to be blurred will be widened to {wider}, and will stay so if you move it back."
}
