// Reports are widened again when a minimum goes up or a water hole closes. This starts from each
// report's public location, and not from its water hole, so which ones widen gives nothing away.
import calls
import ../share/blur { blur }
import ../share/park { Place }
import ../share/wildlife { Minimum }
import ./records { Report }
import ./state { State }

// Widens the reports of one species, or of all if `only_species` is none.
pub fn widen_reports(edit db: State, only_species: Int?) {
  // A widening can't be undone, so each report goes just as far as `blur` takes it.
  claim if succeeds {
    every key: Text {
      db.reports.row(key) == blurred_again(old db, key, only_species)
    }
  }

  claim if succeeds {
    every key: Text { is_settled(db, db.reports.row(key), only_species) }
  }

  // There are far fewer places than reports, and blurring one looks at the whole map.
  var blurred = Map<(Place, Minimum), Place>()
  ids = db.reports.all().keys()
  for done, id in ids {
    invariant every key, wider in blurred { blur(db.park, key.0, key.1) == wider }
    invariant every key: Text {
      db.reports.row(key)
        == if ids[..done].has(key) {
          blurred_again(old db, key, only_species)
        } else {
          (old db).reports.row(key)
        }
    }

    invariant every i in 0..done { is_settled(db, db.reports.row(ids[i]), only_species) }

    report = db.reports.get(id) else continue
    if not is_chosen(report, only_species) { continue }

    minimum = db.species_with_id(report.species_id).minimum
    place = blurred.get((report.place, minimum))
      else (blur(db.park, report.place, minimum) else fail park_too_small())
    blurred[(report.place, minimum)] = place
    if place != report.place { db.reports.put(id, Report { ..report, place }) }
  }
}

fn is_chosen(report: Report, only_species: Int?) -> Bool {
  only_species is none or only_species == report.species_id
}

// What is to become of the report with this id.
spec fn blurred_again(db: State, id: Text, only_species: Int?) -> Report? {
  report = try db.reports.row(id)
  if only_species is some(chosen) and chosen != report.species_id { return report }
  Report { ..report, place: try db.blurred(report.species_id, report.place) }
}

spec fn is_settled(db: State, row: Report?, only_species: Int?) -> Bool {
  if row is some(report) and is_chosen(report, only_species) {
    db.species.row(report.species_id) is some(species)
      and db.park.cover(report.place) >= species.minimum
  }
}

fn park_too_small() -> calls.CallError {
  calls.invalid("The park has too few open water holes to hide this animal.")
}
