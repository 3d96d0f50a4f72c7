// What a warden can still do to a report once it's released.
import calls { Edit }
import server/backend { Staff }
import ./places
import ./records { Report, Story }
import ./state { State }
import ./stories

pub data Wording { place_id: Int, story: Story }

pub fn Wording.of(report: Report) -> Wording {
  Wording { place_id: report.place.id(), story: report.story }
}

export mutation revise(_: Staff, edit db: State, id: Text, change: Edit<Wording>) -> Wording {
  saved = db.reports.get(id) else fail not_released()
  Wording { place_id, story } = change.over(Wording.of(saved))
  place = db.park.place(place_id) else fail places.gone()
  if not place.contains(saved.place) {
    fail calls.invalid("A released location can be widened, but never narrowed.", field: "place_id")
  }

  if story != saved.story { stories.check_can_publish(db, saved.species_id, story) }
  db.reports.put(id, Report { ..saved, place, story })
  Wording { place_id, story }
}

// A withdrawn report is hidden from visitors, and keeps its location in case it's put back.
export mutation set_withdrawn(_: Staff, edit db: State, id: Text, is_withdrawn: Bool) {
  saved = db.reports.get(id) else fail not_released()
  if saved.is_withdrawn and not is_withdrawn {
    stories.check_can_publish(db, saved.species_id, saved.story)
  }

  db.reports.put(id, Report { ..saved, is_withdrawn })
}

fn not_released() -> calls.CallError { calls.not_found("That sighting hasn't been released.") }
