// All that a visitor can learn about sightings comes through this file.
import time { Date }
import server/backend { Now, User }
import ../share/calendar
import ./records { Report }
import ./search { Findings, Guide, PublicReport, Search }
import ./state { State }

export query browse(_user: User?, db: State, now: Now, asked: Search) -> Findings by anyone {
  guide = Guide { park: db.park, species: db.species.all().to_map(), today: calendar.today(now) }
  search.find(public_reports(db, guide.today), asked, guide)
}

fn public_reports(db: State, today: Date) -> List<PublicReport> {
  db.reports.all().values().filter(report => is_public(db, report, today)).map(as_shown)
}

pub fn is_public(db: State, report: Report, today: Date) -> Bool {
  species = db.species.get(report.species_id) else return false
  not report.is_withdrawn and calendar.has_delay_passed(report.day, species.delay_days, today)
}

fn as_shown(report: Report) -> PublicReport {
  Report { species_id, place, day, animals, story, is_withdrawn: _ } = report
  PublicReport { species_id, place, day, animals, story }
}
