// The report that a sighting would become, drawn beside its form.
import ../../share/fixing
import ../../share/fixing { FixedFor }
import ../../share/park { Park, Place }
import ../../src/field { Kit }
import ../../src/releases { ShownSighting }
import ../../src/sightings { Entry }
import ./parts { PublicDay, ReportText, species_in }
import ./spoor { Emblem }

// `saved` is the sighting in the log that `entry` corrects, if there is one.
pub view Preview(entry: Entry?, saved: ShownSighting?, kit: Kit) {
  <section class="stack preview">
    <h2>"What visitors will see"</h2>
    if entry is some(it) and starting_place(kit.park, it, saved) is some(start) {
      species = species_in(kit.listed, it.species_id)
      place = fixing.offer(kit.park, kit.openings, start, it.day, species.minimum) else return
      <div class="report">
        <Emblem spoor={species.spoor}/>
        <ReportText
          park={kit.park}
          name={species.name}
          animals={it.animals}
          place={place}
          day={it.day}
          story={it.story}
        />
      </div>
      <PublicDay seen_on={it.day} delay={species.delay_days}/>
    } else {
      <p class="muted">"Fill in the sighting, and its report will appear here."</p>
    }
    <p class="muted">"They never see the time, your name or your field notes."</p>
  </section>
}

// The place that the server will blur it from, or none if its water hole isn't on the map.
fn starting_place(park: Park, entry: Entry, saved: ShownSighting?) -> Place? {
  typed = try fixed_for(park, entry)
  if saved is some(was) and fixed_for(park, was.entry) == typed { return was.starting_place }
  typed.hole
}

fn fixed_for(park: Park, entry: Entry) -> FixedFor? {
  FixedFor { species_id: entry.species_id, hole: try park.place(entry.hole_id), day: entry.day }
}
