// These tests break each rule in rules.stet on purpose. The mutations never do, so nothing else
// would notice if a rule were weakened or removed.
import ../share/calendar { day }
import ../share/park { Place, hole, park_of }
import ./sightings { at }
import ./species { rhino }

pub const sighting = Sighting {
  species_id: 1,
  hole: hole(111),
  day: day("1970-01-01"),
  time: at(0, 0),
  animals: 2,
  story: "",
  notes: "",
  logged_at: Moment.epoch(),
}

const report = Report { species_id: 1, place: :region(1), day: sighting.day, animals: 2, story: "" }

// Ann and Bo have each logged a rhino. An earlier one of Ann's has been released.
fn sample_state() -> State {
  var db = State { park: park_of([[3, 3], [3]]) }
  db.species.put(1, rhino)
  for owner in ["ann", "bo"] { db.sightings.put("{owner}'s", Private(owner, sighting)) }
  db.sightings.put("released", Private("ann", sighting))
  db.reports.put("released", report)
  db
}

// Returns the rule that's broken if someone whose id is "ann" makes this edit.
fn broken_by(role: Role, make_edit: fn(edit State), before: State = sample_state()) -> Text? {
  var after = copy before, tx = saved_state.fake_tx("ann", Moment.epoch(), role.rank())
  make_edit(edit after)
  saved_state.run_rules(before, after, edit tx)
  tx.broken_rule.map(rule => "{rule.text()}")
}

test "only a warden can set someone else's name" {
  expect broken_by(:ranger, db => db.names.put("ann", "Ann")) is none
  expect broken_by(:warden, db => db.names.put("bo", "Bo")) is none
  expect broken_by(:ranger, db => db.names.put("bo", "Bo"))
    == "only a warden can set someone else's name"
}

test "only a warden changes the map or a species" {
  rule = "only a warden changes the map or a species"
  expect broken_by(:warden, db => db.species.put(2, rhino)) is none
  expect broken_by(:ranger, db => db.species.put(2, rhino)) == rule
  expect broken_by(:warden, db => { db.park = park_of([[4, 3], [3]]) }) is none
  expect broken_by(:ranger, db => { db.park = park_of([[4, 3], [3]]) }) == rule
  expect broken_by(:warden, db => { db.openings[111] = sighting.day }) is none
  expect broken_by(:ranger, db => { db.openings[111] = sighting.day }) == rule
  expect broken_by(:warden, db => { db.closings[111] = sighting.day }) is none
  expect broken_by(:ranger, db => { db.closings[111] = sighting.day }) == rule
}

test "each place is listed once, inside another" {
  twice = Park { sites: sample_state().park.sites + park_of([[1]]).sites }
  expect broken_by(:warden, db => { db.park = twice })
    == "each place is listed once, inside another"
}

test "a sighting stays its ranger's, and only they or a warden change it" {
  rule = "a sighting stays its ranger's, and only they or a warden change it"
  more = Sighting { ..sighting, animals: 3 }
  expect broken_by(:ranger, db => db.sightings.put(each("ann's", "new"), Private("ann", more)))
    is none
  expect broken_by(:ranger, db => db.sightings.remove("ann's")) is none
  expect broken_by(:warden, db => db.sightings.put("bo's", Private("bo", more))) is none

  expect broken_by(:visitor, db => db.sightings.put(each("ann's", "new"), Private("ann", more)))
    == rule
  expect broken_by(:ranger, db => db.sightings.put(each("bo's", "new"), Private("bo", more)))
    == rule
  expect broken_by(:ranger, db => db.sightings.remove("bo's")) == rule
  expect broken_by(:warden, db => db.sightings.put("bo's", Private("ann", more))) == rule
}

test "no ranger has too many unreleased sightings" {
  var before = sample_state()
  for i in 0..998 { before.sightings.put("{i}", Private("ann", sighting)) }
  another = Private("ann", sighting)
  expect broken_by(:ranger, db => db.sightings.put("1,000th", another), before: before) is none

  before.sightings.put("1,000th", another)
  expect broken_by(each(:ranger, :warden), db => db.sightings.put("more", another), before: before)
    == "no ranger has too many unreleased sightings"

  before.sightings.put("from before the limit", another)
  corrected = Private("ann", Sighting { ..sighting, animals: 3 })
  expect broken_by(:ranger, db => db.sightings.put("0", corrected), before: before) is none
  expect broken_by(:ranger, db => db.sightings.remove("0"), before: before) is none
}

test "a receipt is added only by its own ranger, and never changes" {
  rule = "a receipt is added only by its own ranger, and never changes"
  var before = sample_state()
  before.receipts.put(("ann", "old"), :arrived("ann's", 0))
  role = each(Role.ranger, Role.warden)
  expect broken_by(role, db => db.receipts.put(("ann", "new"), :discarded), before: before) is none
  expect broken_by(role, db => db.receipts.put(("bo", "new"), :discarded), before: before) == rule
  expect broken_by(role, db => db.receipts.put(("ann", "old"), :discarded), before: before) == rule
  expect broken_by(role, db => db.receipts.remove(("ann", "old")), before: before) == rule
}

test "only a warden releases a sighting or changes a report" {
  (id, wider) = (each("ann's", "released"), Report { ..report, place: :park })
  expect broken_by(:warden, db => db.reports.put(id, wider)) is none
  expect broken_by(:ranger, db => db.reports.put(id, wider))
    == "only a warden releases a sighting or changes a report"
}

test "a report's location never narrows" {
  rule = "a report's location never narrows"
  place = each(Place.area(1, 11), Place.region(2))
  expect broken_by(:warden, db => db.reports.put("released", Report { ..report, place })) == rule
  expect broken_by(:warden, db => db.reports.remove("released")) == rule
}

test "a released sighting never changes" {
  rule = "a released sighting never changes"
  moved = Private("ann", Sighting { ..sighting, hole: hole(112) })
  expect broken_by(:warden, db => db.sightings.put("released", moved)) == rule
  expect broken_by(:ranger, db => db.sightings.remove("released")) == rule
}

test "a report is true to its sighting" {
  rule = "a report is true to its sighting"
  untrue = each(
    Report { ..report, place: :region(2) },
    Report { ..report, animals: 3 },
    Report { ..report, species_id: 2 },
    Report { ..report, day: day("1969-01-01") },
  )
  expect broken_by(:warden, db => db.reports.put("ann's", untrue)) == rule
  expect broken_by(:warden, db => db.reports.put("nobody's", report)) == rule
}

test "a report that's narrower than its sighting's fixed location isn't true to it" {
  var before = sample_state()
  before.sightings.put("bo's", Private("bo", Sighting { ..sighting, fixed_place: report.place }))
  narrower = Report { ..report, place: :area(1, 11) }
  expect broken_by(:warden, db => db.reports.put("bo's", report), before: before) is none
  expect broken_by(:warden, db => db.reports.put("bo's", narrower), before: before)
    == "a report is true to its sighting"
}

test "no story is published while it names a place or a better-protected species" {
  rule = "no story is published while it names a place or a better-protected species"
  var before = sample_state()
  before.species.put(2, Species { ..rhino, name: "Pangolin", delay_days: 30 })
  telling = Report { ..report, story: each("At water hole 111.", "A pangolin passed.") }
  hidden = Report { ..telling, is_withdrawn: true }
  for id in ["bo's", "released"] {
    expect broken_by(:warden, db => db.reports.put(id, telling), before: before) == rule
    expect broken_by(:warden, db => db.reports.put(id, hidden), before: before) == rule
  }

  before.reports.put("released", telling)
  for fair in [copy hidden, Report { ..telling, place: :park }] {
    expect broken_by(:warden, db => db.reports.put("released", fair), before: before) is none
  }

  before.reports.put("released", hidden)
  expect broken_by(:warden, db => db.reports.put("released", telling), before: before) == rule
}

test "no protected species is given a description that names a place" {
  common = Species { name: "Lion", about: "Drinks at water hole 111.", delay_days: 0, minimum: 1 }
  protected = each(Species { ..common, delay_days: 1 }, Species { ..common, minimum: 2 })
  expect broken_by(:warden, db => db.species.put(2, common)) is none
  expect broken_by(:warden, db => db.species.put(each(1, 2), protected))
    == "no protected species is given a description that names a place"

  var before = sample_state()
  before.species.put(2, common)
  expect broken_by(:warden, db => db.species.put(2, protected), before: before) is none
}

test "a water hole that a report covers stays on the map" {
  expect broken_by(:warden, db => db.park.sites.retain(site => site.place != hole(211))) is none
  expect broken_by(:warden, db => db.park.sites.retain(site => site.place != hole(123)))
    == "a water hole that a report covers stays on the map"
}

test "nor is it moved, even within the report's location" {
  position = sample_state().park.sites.find_where(site => site.place == hole(123)) else never
  to = each(Place.hole(1, 11, 123), Place.hole(2, 21, 123))
  expect broken_by(:warden, db => { db.park.sites[position].place = to })
    == "a water hole that a report covers stays on the map"
}

test "every report covers its species' minimum" {
  rule = "every report covers its species' minimum"
  expect broken_by(:warden, db => db.reports.put("bo's", Report { ..report, place: :area(1, 11) }))
    is none
  expect broken_by(:warden, db => db.reports.put("bo's", Report { ..report, place: hole(111) }))
    == rule

  expect broken_by(:warden, db => db.species.put(1, Species { ..rhino, minimum: 6 })) is none
  expect broken_by(:warden, db => db.species.put(1, Species { ..rhino, minimum: 7 })) == rule
  expect broken_by(:warden, db => db.species.remove(1)) == rule
  expect broken_by(:warden, db => for edit site in db.park.sites { site.is_closed = true }) == rule
}

// With no reports before, the invariants walk the whole table, as they do when a release starts.
test "the first report is held to the same rules" {
  var before = sample_state()
  before.reports.remove("released")
  cases: List<(Report, Text?)> = [
    (report, none),
    (Report { ..report, animals: 3 }, "a report is true to its sighting"),
    (Report { ..report, place: hole(111) }, "every report covers its species' minimum"),
  ]

  for (first, rule) in cases {
    expect broken_by(:warden, db => db.reports.put("bo's", first), before: before) == rule
  }
}
