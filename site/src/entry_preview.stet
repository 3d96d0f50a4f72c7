// The report that a sighting would become, drawn beside its form.
import ../../share/fixing
import ../../share/park { Place }
import ../../src/field { Kit }
import ../../src/releases { Pending }
import ../../src/sightings { Entry }
import ./parts { PublicDay, ReportText, species_in }
import ./spoor { Emblem }

pub view Preview(entry: Entry?, saved: Pending?, kit: Kit) {
  <section class="stack preview">
    <h2>"What visitors will see"</h2>
    if entry is some(it) and kit.park.place(it.hole_id) is some(hole) {
      species = species_in(kit.listed, it.species_id)
      start = kept_place(saved, it) else hole
      place = fixing.offer(kit.park, kit.reopenings, start, it.day, species.minimum) else return
      <div class="report">
        <Emblem spoor={species.spoor}/>
        <ReportText
          park={kit.park}
          name={species.name}
          animals={it.animals}
          place={place}
          day={it.day}
          story={it.story}
        />
      </div>
      <PublicDay seen_on={it.day} delay={species.delay_days}/>
    } else {
      <p class="muted">"Fill in the sighting, and its report will appear here."</p>
    }
    <p class="muted">"They never see the time, your name or your field notes."</p>
  </section>
}

// Returns none unless this is a correction that leaves the sighting's location as it was fixed.
fn kept_place(saved: Pending?, entry: Entry) -> Place? {
  Pending { entry: was, starting_place, .. } = try saved
  is_kept = (entry.species_id, entry.hole_id, entry.day) == (was.species_id, was.hole_id, was.day)
  if is_kept { starting_place } else { none }
}
