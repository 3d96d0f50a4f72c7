// Reports are widened again when a minimum goes up or a water hole closes. This starts from each
// report's public location, and not from its water hole, so which reports move gives nothing away.
import calls
import ../share/blur { blur }
import ../share/park { Place }
import ../share/wildlife { Minimum }
import ./records { Report }
import ./state { State }

// Widens the reports of one species, or of all if `only_species` is none.
pub fn widen_reports(edit db: State, only_species: Int?) {
  claim if succeeds {
    every key: Text { is_settled(db, db.reports.row(key), only_species) }
      and only_moves_chosen(old db, db, only_species)
  }

  // There are far fewer places than reports, and blurring one looks at the whole map.
  var blurred = Map<(Place, Minimum), Place>()
  ids = db.reports.all().keys()
  for done, id in ids {
    invariant every key, wider in blurred {
      wider.contains(key.0) and db.park.cover(wider) >= key.1
    }

    invariant only_moves_chosen(old db, db, only_species)
    invariant every i in 0..done { is_settled(db, db.reports.row(ids[i]), only_species) }

    report = db.reports.get(id) else continue
    if not is_chosen(report, only_species) { continue }

    minimum = db.species_with_id(report.species_id).minimum
    place = blurred.get((report.place, minimum))
      else (blur(db.park, report.place, minimum) else fail park_too_small())
    blurred[(report.place, minimum)] = place
    if place != report.place { db.reports.put(id, Report { ..report, place }) }
  }
}

fn is_chosen(report: Report, only_species: Int?) -> Bool {
  only_species is none or only_species == report.species_id
}

spec fn only_moves_chosen(before: State, after: State, only_species: Int?) -> Bool {
  every id: Text {
    if after.reports.row(id) is some(report) {
      before.reports.row(id) is some(previous)
        and (is_chosen(report, only_species) or report == previous)
    }
  }
}

spec fn is_settled(db: State, row: Report?, only_species: Int?) -> Bool {
  if row is some(report) and is_chosen(report, only_species) {
    db.species.row(report.species_id) is some(species)
      and db.park.cover(report.place) >= species.minimum
  }
}

pub fn park_too_small() -> calls.CallError {
  calls.invalid("The park has too few open water holes to hide this animal.")
}
