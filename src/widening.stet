// Reports are widened again when a minimum goes up or a water hole closes. This starts from each
// report's public location, and not from its water hole, so which reports move gives nothing away.
import calls
import ../share/blur { blur }
import ../share/park { Place }
import ../share/wildlife { Minimum }
import ./records { Report }
import ./state { State }

// Widens the reports of one species, or of all if `only_species` is none.
pub fn widen_reports(edit db: State, only_species: Int?) {
  // There are far fewer places than reports, and blurring one looks at the whole map.
  var blurred = Map<(Place, Minimum), Place>()
  for id in db.reports.all().keys() {
    report = db.reports.get(id) else continue
    if only_species is some(species_id) and report.species_id != species_id { continue }

    minimum = db.species_with_id(report.species_id).minimum
    place = blurred.get((report.place, minimum))
      else (blur(db.park, report.place, minimum) else fail park_too_small())
    blurred[(report.place, minimum)] = place
    if place != report.place { db.reports.put(id, Report { ..report, place }) }
  }
}

pub fn park_too_small() -> calls.CallError {
  calls.invalid("The park has too few open water holes to hide this animal.")
}
