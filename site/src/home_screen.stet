// The visitors' first screen, where they browse, search and count the public reports.
import extra/data_table/pagination { Pagination }
import ../../share/park { Park, whole_park_id }
import ../../src/places
import ../../src/search { Findings, Period, Search, SearchText }
import ../../src/species { Listed }
import ../../src/visitors
import ./charts { SpeciesBars, WeekColumns }
import ./count_map { CountMap }
import ./layout { Shell }
import ./parts { ReportText, species_in, title_of }
import ./spoor { Emblem }

// The search is kept in the address, so it can be shared.
view HomeScreen(
  edit words: SearchText = "",
  edit animal: Int? = none,
  edit place: Int = 0,
  edit period: Period = :any_time,
  edit page: Int = 1,
) at "/" in Shell {
  live park = await Server.places.map()
  live listed = await Server.species.list()
  live findings = await Server.visitors.browse(Search {
    words: @words,
    species_id: @animal,
    place_id: @place,
    period: @period,
    page: @page,
  })

  live is_narrowed =
    @words != "" or @animal is not none or @place != whole_park_id or @period != :any_time

  fn clear() {
    (@words, @animal, @place, @period, @page) = ("", none, whole_park_id, :any_time, 1)
  }

  <title>"Sightings"</title>
  <main class="flow">
    <Banner/>
    <search class="filters" on.input={@page = 1}>
      <input
        type="search"
        aria-label="Search"
        placeholder="Search stories, animals and places"
        maxlength="200"
        value={edit @words}
      />
      <select aria-label="Animal" value={edit @animal}>
        <option value="">"All animals"</option>
        for it in @listed { <option value={it.id}>{it.species.name}</option> }
      </select>
      <select aria-label="Place" value={edit @place}><PlaceOptions park={@park}/></select>
      <select aria-label="When" value={edit @period}>
        for choice in Period.all { <option value={choice.name}>{choice.label}</option> }
      </select>
      if @is_narrowed { <button class="ghost" on.click={clear()}>"Clear"</button> }
    </search>
    <Totals findings={@findings} park={@park} place_id={@place}/>

    if not @park.sites.is_empty() {
      <section>
        <hgroup>
          <h2>"Where"</h2>
          <p>
            "A blurred report is counted in its area or region, and at none of their water holes."
          </p>
        </hgroup>
        <CountMap
          park={@park}
          tallies={@findings.by_place}
          chosen_id={@place}
          on.choose={(@place, @page) = (value, 1)}
        />
      </section>
    }
    <div class="with-aside">
      <section id="reports" class="stack">
        <h2>"Reports"</h2>
        <Feed
          findings={@findings}
          park={@park}
          listed={@listed}
          is_narrowed={@is_narrowed}
          on.page={
            @page = value
            Window.scroll_to("reports")
          }
        />
      </section>
      if not @findings.by_species.is_empty() {
        <section class="stack">
          <h2>"By animal"</h2>
          <SpeciesBars
            listed={@listed}
            tallies={@findings.by_species}
            chosen_id={@animal}
            on.choose={(@animal, @page) = (value, 1)}
          />
          <hgroup>
            <h2>"By week"</h2>
            <p>"Recent weeks fill up as delays pass."</p>
          </hgroup>
          <WeekColumns weeks={@findings.by_week}/>
        </section>
      }
    </div>
  </main>
}

view Banner() {
  <header class="banner">
    <hgroup>
      <h1>"News from the rangers' patrols"</h1>
      <p>
        "Rare animals appear here late, and without their exact water hole, so that they can go on drinking in peace. "
        <a href="/animals">"How each is protected"</a>
      </p>
    </hgroup>
  </header>
}

view PlaceOptions(park: Park) {
  <option value={whole_park_id}>"The whole park"</option>
  for region in park.sites_in(:park) {
    <optgroup label={region.name}>
      <option value={region.place.id()}>{title_of(park, region.place)}</option>
      for area in park.sites_in(region.place) {
        <option value={area.place.id()}>{title_of(park, area.place)}</option>
        for hole in park.sites_in(area.place) {
          <option value={hole.place.id()}>"· {hole.name}"</option>
        }
      }
    </optgroup>
  }
}

view Totals(findings: Findings, park: Park, place_id: Int) {
  <dl class="stats">
    <div><dt>"Reports"</dt><dd>{findings.total.reports.with_commas()}</dd></div>
    <div><dt>"Animals seen"</dt><dd>{findings.total.animals.with_commas()}</dd></div>
    <div><dt>"Species"</dt><dd>{findings.species_count}</dd></div>
  </dl>
  if findings.wider > 0 and park.place(place_id) is some(place) {
    <p class="alert" role="status">
      "Known to be from {title_of(park, place)}: {findings.total.reports - findings.wider}. "
      "Blurred to a wider place, so perhaps from elsewhere: {findings.wider}."
    </p>
  }
}

view Feed(findings: Findings, park: Park, listed: List<Listed>, is_narrowed: Bool, on.page: Int) {
  if findings.reports.is_empty() {
    <p class="empty">
      if is_narrowed {
        "No public reports match."
      } else {
        "No reports are public yet. Do come back."
      }
    </p>
  }
  <ul class="reports">
    for i, report in findings.reports key i {
      species = species_in(listed, report.species_id)
      <li class="report">
        <Emblem spoor={species.spoor}/>
        <ReportText
          park={park}
          name={species.name}
          animals={report.animals}
          place={report.place}
          day={report.day}
          story={report.story}
        />
      </li>
    }
  </ul>
  if findings.page_count > 1 {
    <Pagination page={findings.page} page_count={findings.page_count} on.change={on.page(value)}/>
  }
}
