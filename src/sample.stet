// A park to try the app on. The water holes are Etosha's, but how they're grouped and all of the
// sightings are made up.
import calls
import random
import time { Date, TimeOfDay }
import server/backend { Staff, Tx }
import server/private_rows { Private }
import ../share/calendar
import ../share/park { Place, PlaceName, Site }
import ./records { Report, Sighting }
import ./sample_data { Animal, animals, regions }
import ./state { State }

const days_of_patrols = 84

// The last few days' sightings are left for the warden to release. Every animal is seen on the
// last.
const days_unreleased = 2

export mutation load(_: Staff, edit db: State, edit tx: Tx) {
  if not db.park.sites.is_empty() or db.species.size() > 0 or db.sightings.size() > 0 {
    fail calls.invalid("The sample can only be loaded into an empty park.")
  }

  holes = add_map(edit db)
  var dice = random.new(1907)
  for animal in animals {
    invariant only_adds_reports(old db, db) and only_adds_sightings(old db, db)

    species_id = db.new_public_id()
    db.species.insert(species_id, animal.species)
    for days_ago in 1..=days_of_patrols {
      invariant only_adds_reports(old db, db) and only_adds_sightings(old db, db)

      if days_ago > 1 and dice.below(100) >= animal.percent_of_days { continue }
      day = calendar.today(tx.now - 24h * days_ago)
      sighting = invent(edit dice, animal, species_id, holes[dice.below(holes.size)], day)
      add_sighting(edit db, edit tx, sighting, is_released: days_ago > days_unreleased)
    }
  }
}

// The reports that were there are as they were, and each new one keeps the rules.
spec fn only_adds_reports(before: State, after: State) -> Bool {
  every id: Text {
    if before.reports.row(id) is some(report) {
      after.reports.row(id) == report
        and (before.sighting_of(id) is none or after.sighting_of(id) == before.sighting_of(id))
    } else if after.reports.row(id) is some(report) {
      after.is_true(id, report) and after.is_blurred(id, report) and after.has_enough_water(report)
    } else {
      true
    }
  }
}

// So are the sightings, and each new one has its location fixed.
spec fn only_adds_sightings(before: State, after: State) -> Bool {
  every id: Text {
    if before.sighting_of(id) is some(seen) {
      after.sighting_of(id) == seen
    } else {
      if after.sighting_of(id) is some(seen) { after.is_freshly_fixed(seen) }
    }
  }
}

// Returns the water holes.
fn add_map(edit db: State) -> List<Place> {
  require db.park.sites.is_empty()
  claim every site in db.park.sites { not site.is_closed }

  var holes = List<Place>()
  for (region_name, areas) in regions {
    region = add_site(edit db, :park, region_name)
    for (area_name, hole_names) in areas {
      area = add_site(edit db, region, area_name)
      for name in hole_names { holes.push(add_site(edit db, area, name)) }
    }
  }

  holes
}

fn add_site(edit db: State, parent: Place, name: PlaceName) -> Place {
  place = parent.child(db.new_public_id()) else panic("the sample has just three levels")
  db.park.sites.push(Site { place, name })
  place
}

fn invent(
  edit dice: random.Rng,
  animal: Animal,
  species_id: Int,
  hole: Place,
  day: Date,
) -> Sighting {
  at = TimeOfDay.of(5 + dice.below(15), 5 * dice.below(12), 0) else panic("that's within a day")
  (head_count, story) = animal.stories[dice.below(animal.stories.size)]
  Sighting {
    species_id,
    hole,
    day,
    time: at,
    animals: head_count,
    story,
    notes: "Made up for the sample park.",
    logged_at: calendar.moment_of(day, at),
  }
}

fn add_sighting(edit db: State, edit tx: Tx, invented: Sighting, is_released: Bool = true) {
  claim only_adds_reports(old db, db) and only_adds_sightings(old db, db)

  sighting = db.with_fixed_place(invented)
  id = tx.new_id()
  db.sightings.insert(id, Private(tx.user_id, sighting))
  if not is_released { return }

  report = Report.of(sighting, db.offer_for(sighting), sighting.story)
  prove db.is_true(id, report)
  prove db.is_blurred(id, report)
  prove db.has_enough_water(report)
  db.reports.insert(id, report)
}
