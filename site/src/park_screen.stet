// Where a warden keeps the map.
import icons { Icon }
import widgets/dialog
import ../../share/park { Park, Place, Site }
import ../../src/places
import ../../src/sample
import ./layout { WardenPage }
import ./parts { holes, title_of }
import ./site_dialog { SiteDialog }

view ParkScreen() at "/park" in WardenPage {
  live park = await Server.places.map()
  var opened: Site? = none

  <title>"Park"</title>
  <main class="flow">
    <header>
      <hgroup>
        <h1>"The park"</h1>
        if not @park.sites.is_empty() {
          <p>
            "Open: {holes(@park.cover(:park))}. Choose a place to rename, move, close or delete it."
          </p>
        }
      </hgroup>
    </header>
    if @park.sites.is_empty() { <FirstSteps/> }
    <div class="map">
      for region in @park.sites_in(:park) {
        <Region park={@park} region={region} on.open={@opened = @park.site(value)}/>
      }
    </div>
    <AddForm parent={:park} label="New region" placeholder="New region"/>
    // A water hole's dialog outlasts it, so that a warden who is moving it is told that it has
    // gone.
    if @opened is some(was) and (was.is_hole() or @park.site(was.place.id()) is not none) {
      <SiteDialog
        park={@park}
        site={@park.site(was.place.id()) else was}
        on.close={@opened = none}
      />
    }
  </main>
}

view FirstSteps() {
  fn load_sample() {
    detail = "Its map and its made-up reports can't be deleted. Don't load it where you'll keep a real park."
    if await dialog.confirm(
      "Load the sample park?",
      detail: detail,
      accept: "Load it",
      is_destructive: true,
    ) {
      await Server.sample.load()
    }
  }

  <div class="empty">
    <h2>"Begin with the map"</h2>
    <p>
      "Add a region below, then its areas, and then their water holes. List the animals after that."
    </p>
    <button on.click={await load_sample()}>"Load a sample park"</button>
    <small>
      "The sample is for trying the app. Its reports can be withdrawn, but not deleted."
    </small>
  </div>
}

view Region(park: Park, region: Site, on.open: Int) {
  <div class="map-region">
    <SiteButton park={park} site={region} on.open={on.open(value)}/>
    for area in park.sites_in(region.place) {
      <div class="map-area">
        <SiteButton park={park} site={area} on.open={on.open(value)}/>
        <div class="map-holes">
          for hole in park.sites_in(area.place) {
            <SiteButton park={park} site={hole} on.open={on.open(value)}/>
          }
        </div>
        <AddForm
          parent={area.place}
          label="New water hole in {area.name}"
          placeholder="New water hole"
        />
      </div>
    }
    <AddForm parent={region.place} label="New area in {region.name}" placeholder="New area"/>
  </div>
}

view SiteButton(park: Park, site: Site, on.open: Int) {
  <button
    class="plain map-place"
    class.has-water={site.is_open_hole()}
    aria-label="Edit {title_of(park, site.place)}"
    on.click={on.open(site.place.id())}
  >
    <span>{site.name}</span>
    if site.is_closed { <i>"closed"</i> }
    if site.place is not :hole(_, _, _) { <small>{holes(park.cover(site.place))}</small> }
  </button>
}

view AddForm(parent: Place, label: Str, placeholder: Str) {
  <form
    class="row add-place"
    key={parent.id()}
    on.submit={
      _ = await Server.places.add(parent.id(), form)
      form.reset()
    }
  >
    <div>
      <input name="name" aria-label={label} placeholder={placeholder} autocomplete="off" required/>
    </div>
    <button class="ghost icon" aria-label="Add: {label}"><Icon name={icons.plus}/></button>
  </form>
}
