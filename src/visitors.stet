// All that a visitor can learn about sightings comes through this file.
import time { Date }
import server/backend { Now, User }
import server/private_rows { Private }
import server/store
import ../share/calendar
import ./records { Report, Sighting }
import ./search { Findings, Guide, PublicReport, Search }
import ./state { SightingIndexes, State }

export query browse(_user: User?, db: State, now: Now, asked: Search) -> Findings by anyone {
  guide = Guide { park: db.park, species: db.species.all().to_map(), today: calendar.today(now) }
  search.find(public_reports(db, guide.today), asked, guide)
}

fn public_reports(db: State, today: Date) -> List<PublicReport> {
  claim every shown in result {
    any _, report in db.reports.contents() {
      may_be_shown(db, report, today) and shown == as_shown(report)
    }
  }

  claim every _, report in db.reports.contents() {
    if may_be_shown(db, report, today) { result.has(as_shown(report)) }
  }

  db.reports.all().values().filter(report => is_public(db, report, today)).map(as_shown)
}

pub fn is_public(db: State, report: Report, today: Date) -> Bool {
  species = db.species.get(report.species_id) else return false
  not report.is_withdrawn and calendar.has_delay_passed(report.day, species.delay_days, today)
}

fn as_shown(report: Report) -> PublicReport {
  claim result.place == report.place

  Report { species_id, place, day, animals, story, is_withdrawn: _ } = report
  PublicReport { species_id, place, day, animals, story }
}

// ## Proofs

spec fn may_be_shown(db: State, report: Report, today: Date) -> Bool {
  not report.is_withdrawn
    and db.species.row(report.species_id) is some(species)
    and calendar.has_delay_passed(report.day, species.delay_days, today)
}

// Whatever is in the rangers' log, a visitor's search gets the same answer. Nothing calls this.
pub fn ignores_the_log(
  edit db: State,
  take other_log: store.Table<Text, Private<Sighting>, store.InMemory, SightingIndexes>,
  user: User?,
  now: Now,
  asked: Search,
) -> ProofOnly<Bool> fails nothing {
  claim result

  before = browse(user, db, now, asked) catch _ { return proof_only(false) }
  db.sightings = other_log
  after = browse(user, db, now, asked) catch _ { return proof_only(false) }
  proof_only(identical(before, after))
}
