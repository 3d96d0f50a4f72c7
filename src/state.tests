// These tests break each rule in rules.stet on purpose. The mutations never do, so nothing else
// would notice if a rule were weakened or removed.
import ../share/park { park_of }
import ./species { rhino }

// Returns the rule that's broken if someone whose id is "ann" makes this edit.
fn broken_by(role: Role, make_edit: fn(edit State)) -> Text? {
  before = State {}
  var after = copy before, tx = saved_state.fake_tx("ann", Moment.epoch(), role.rank())
  make_edit(edit after)
  saved_state.run_rules(before, after, edit tx)
  tx.broken_rule.map(rule => "{rule.text()}")
}

test "only a warden can set someone else's name" {
  expect broken_by(:ranger, db => db.names.put("ann", "Ann")) is none
  expect broken_by(:warden, db => db.names.put("bo", "Bo")) is none
  expect broken_by(:ranger, db => db.names.put("bo", "Bo"))
    == "only a warden can set someone else's name"
}

test "only a warden changes the map or a species" {
  rule = "only a warden changes the map or a species"
  expect broken_by(:warden, db => db.species.put(1, rhino)) is none
  expect broken_by(:ranger, db => db.species.put(1, rhino)) == rule
  expect broken_by(:warden, db => { db.park = park_of([[2]]) }) is none
  expect broken_by(:ranger, db => { db.park = park_of([[2]]) }) == rule
}

test "each place is listed once, inside another" {
  twice = Park { sites: park_of([[2]]).sites + park_of([[1]]).sites }
  expect broken_by(:warden, db => { db.park = twice })
    == "each place is listed once, inside another"
}
