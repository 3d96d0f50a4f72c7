import ../share/calendar { day }
import ../share/park { hole, park_of, with_closed }
import ../share/wildlife { Species }
import ./species { elephant, rhino }

// Species 1 is the rhino and 2 is the elephant. The reports are in the order of their places here.
fn state_with(places: [(Int, Place)]) -> State {
  var db = State { park: park_of([[3, 6], [3, 3]]) }
  db.species.put(1, rhino)
  db.species.put(2, elephant)
  for i, (species_id, place) in places {
    db.reports.put("{i}", Report {
      species_id,
      place,
      day: day("2027-01-01"),
      animals: 1,
      story: "",
    })
  }

  db
}

fn places_in(db: State) -> List<Place> { db.reports.all().values().map(report => report.place) }

test "raising a minimum widens that species' reports, and lowering it again narrows none" {
  var db = state_with([(1, :area(2, 21)), (1, :park), (2, hole(211)), (1, :area(2, 21))])
  for minimum in [4, 1] {
    db.species.put(1, Species { ..rhino, minimum })
    widen_reports(edit db, 1)
    expect places_in(db) == [:region(2), :park, hole(211), :region(2)]
  }
}

test "an area that's still large enough is widened too if its neighbor needs the company" {
  var db = state_with([(1, :area(1, 11)), (1, :area(1, 12))])
  db.species.put(1, Species { ..rhino, minimum: 5 })
  widen_reports(edit db, 1)
  expect places_in(db) == [:region(1), :region(1)]
}

test "closing a water hole widens the reports that it was hiding, of every species" {
  var db = state_with([(1, :area(1, 11)), (2, hole(111)), (2, :area(1, 11)), (1, :area(2, 21))])
  db.park.sites[2].is_closed = true
  widen_reports(edit db, none)
  expect places_in(db) == [:region(1), :area(1, 11), :area(1, 11), :area(2, 21)]
}

test "a report that's widened out of an area with no open water hole is given company" {
  var db = state_with([(1, :area(2, 21)), (1, :area(2, 22)), (1, :area(1, 11))])
  db.park = with_closed(db.park, [211, 212, 213])
  widen_reports(edit db, none)
  expect places_in(db) == [:region(2), :region(2), :area(1, 11)]
}
