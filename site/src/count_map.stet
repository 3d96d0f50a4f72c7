// The park as boxes within boxes, with how many reports are known to be in each. It's a diagram,
// and the app has no coordinates.
import ../../share/park { Park, Place, Site, whole_park_id }
import ../../src/search { Tally }
import ./parts { title_of }

pub view CountMap(park: Park, tallies: Map<Int, Tally>, chosen_id: Int, on.choose: Int) {
  live counts = counts_inside(park, tallies)

  <div class="map">
    for region in park.sites_in(:park) {
      <div class="map-region">
        <PlaceButton
          park={park}
          site={region}
          counts={@counts}
          chosen_id={chosen_id}
          on.choose={on.choose(value)}
        />
        for area in park.sites_in(region.place) {
          <div class="map-area">
            <PlaceButton
              park={park}
              site={area}
              counts={@counts}
              chosen_id={chosen_id}
              on.choose={on.choose(value)}
            />
            <div class="map-holes wide-only">
              for hole in park.sites_in(area.place) if not hole.is_closed {
                <PlaceButton
                  park={park}
                  site={hole}
                  counts={@counts}
                  chosen_id={chosen_id}
                  on.choose={on.choose(value)}
                />
              }
            </div>
          </div>
        }
      </div>
    }
  </div>
  if tallies.get(whole_park_id) is some(anywhere) {
    <p class="muted">"{anywhere.reports} more could be from anywhere in the park."</p>
  }
}

// A report counts toward its own place and those around it, and never toward one inside it.
fn counts_inside(park: Park, tallies: Map<Int, Tally>) -> Map<Place, Int> {
  var counts = Map<Place, Int>()
  for id, tally in tallies {
    place = park.place(id) else continue
    for wider in place.outward() { counts.get_or_insert(wider, 0) += tally.reports }
  }

  counts
}

// Pressing the chosen place again goes back to the whole park.
view PlaceButton(park: Park, site: Site, counts: Map<Place, Int>, chosen_id: Int, on.choose: Int) {
  live count = counts.get(site.place) else 0
  live is_chosen = site.place.id() == chosen_id

  <button
    class="plain map-place"
    class.has-reports={@count > 0}
    aria-pressed={@is_chosen}
    aria-label="{title_of(park, site.place)}: {@count.with_noun("report", "reports")}"
    on.click={on.choose(if @is_chosen { whole_park_id } else { site.place.id() })}
  >
    <span>{site.name}</span>
    if @count > 0 { <b>{@count}</b> }
  </button>
}
