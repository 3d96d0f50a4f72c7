// Proofs that a visitor's answer doesn't depend on anything that's hidden. Nothing calls these.
part of visitors

// Whatever is in the rangers' log, a visitor's search gets the same answer.
pub fn ignores_the_log(
  edit db: State,
  take other_log: store.Table<Text, Private<Sighting>, store.InMemory, SightingIndexes>,
  user: User?,
  now: Now,
  asked: Search,
) -> ProofOnly<Bool> fails nothing {
  claim result

  before = browse(user, db, now, asked) catch _ { return proof_only(false) }
  db.sightings = other_log
  after = browse(user, db, now, asked) catch _ { return proof_only(false) }
  proof_only(identical(before, after))
}

// So it does whatever reports are delayed or withdrawn, and however many.
pub fn ignores_hidden_reports(
  edit db: State,
  take other_reports: store.Table<Text, Report>,
  user: User?,
  now: Now,
  asked: Search,
) -> ProofOnly<Bool> fails nothing {
  claim result

  spec earlier = db
  before = browse(user, db, now, asked) catch _ { return proof_only(false) }
  db.reports = other_reports
  after = browse(user, db, now, asked) catch _ { return proof_only(false) }
  proof same_rows_same_list(earlier, db, now)
  proof_only(
    if calendar.is_in_calendar(now) and show_the_same_rows(earlier, db, now) {
      identical(before, after)
    }
  )
}

// Under each id, the two have the same report, or else neither has one that may be shown.
spec fn show_the_same_rows(one: State, other: State, now: Moment) -> Bool {
  every id: Text {
    identical(shown_row(one, id, now), shown_row(other, id, now))
  }
}

spec fn shown_row(db: State, id: Text, now: Moment) -> Report? {
  report = try db.reports.row(id)
  if may_be_shown(db, report, now) { report } else { none }
}

proof fn same_rows_same_list(one: State, other: State, now: Moment) {
  claim if show_the_same_rows(one, other, now) { identical(visible(one, now), visible(other, now)) }

  if show_the_same_rows(one, other, now) {
    spec ones = one.reports.entries().filter(entry => may_be_shown(one, entry.1, now))
    spec others = other.reports.entries().filter(entry => may_be_shown(other, entry.1, now))
    same_members_sorted(ones, others, (a, b) => a.0 < b.0)
  }
}

proof fn filters_to_visible(db: State, reports: [Report], now: Moment) {
  require identical(reports, db.reports.entries().map(entry => entry.1))

  spec shown = reports.filter(report => is_public(db, report, calendar.today(now)))
  claim if calendar.is_in_calendar(now) { identical(shown.map(as_shown), visible(db, now)) }

  if not calendar.is_in_calendar(now) { return }
  prove every report: Report {
    is_public(db, report, calendar.today(now)) == may_be_shown(db, report, now)
  }

  prove identical(shown, reports.filter(report => may_be_shown(db, report, now)))
  prove identical(
    shown,
    db.reports.entries().filter(entry => may_be_shown(db, entry.1, now)).map(entry => entry.1),
  )
}
