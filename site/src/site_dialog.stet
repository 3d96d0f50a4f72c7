// What a warden can do to one place on the map.
import editing { Draft }
import widgets/dialog
import ../../share/park { Park, Site }
import ../../src/places
import ./layout { Field }
import ./parts { title_of }

pub view SiteDialog(park: Park, site: Site, on.close) {
  live id = site.place.id()
  live title = title_of(park, site.place)
  var draft = Draft.of(site.name)

  fn close_hole() {
    detail = "It will no longer hide anything. Every report will be blurred again for today's map, and those that widen will stay so if you reopen it."
    if await dialog.confirm("Close {site.name}?", detail: detail, accept: "Close it") {
      await Server.places.set_closed(@id, true)
      await on.close()
    }
  }

  fn delete() {
    if await dialog.confirm("Delete {@title}?", accept: "Delete it", is_destructive: true) {
      await Server.places.delete(@id)
      await on.close()
    }
  }

  <dialog.Dialog aria-label={@title} on.close={on.close()}>
    <h2>{@title}</h2>
    <form
      edits={edit @draft}
      key={@id}
      on.submit={
        await Server.places.rename(@id, form)
        await on.close()
      }
    >
      <Field label="Name" value={edit @draft} required/>
      <footer>
        <button type="button" class="ghost danger" on.click={await delete()}>"Delete"</button>
        if site.is_closed {
          <button
            type="button"
            on.click={
              await Server.places.set_closed(@id, false)
              await on.close()
            }
          >
            "Reopen"
          </button>
        } else if site.is_open_hole() {
          <button type="button" on.click={await close_hole()}>"Close water hole"</button>
        }
        <button type="button" class="end" on.click={on.close()}>"Cancel"</button>
        <button class="primary">"Rename"</button>
      </footer>
    </form>
  </dialog.Dialog>
}
