// All that a visitor can learn about sightings comes through this file.
part visitors_proof

import time { Date }
import server/backend { Now, User }
import server/private_rows { Private }
import server/store
import ../share/calendar
import ./records { Report, Sighting }
import ./search { Findings, Guide, PublicReport, Search }
import ./state { SightingIndexes, State }

export query browse(_user: User?, db: State, now: Now, asked: Search) -> Findings by anyone {
  claim if calendar.is_in_calendar(now) {
    succeeds and search.is_answer(result, visible(db, now), asked, guide_at(db, now))
  }

  search.find(public_reports(db, now), asked, guide_at(db, now))
}

fn guide_at(db: State, now: Moment) -> Guide {
  claim if calendar.is_in_calendar(now) {
    result.today.day_number() == calendar.day_in_namibia(now)
  }

  claim result.park == db.park and every id: Int { result.species.get(id) == db.species.row(id) }

  Guide { park: db.park, species: db.species.all().to_map(), today: calendar.today(now) }
}

fn public_reports(db: State, now: Moment) -> List<PublicReport> {
  claim if calendar.is_in_calendar(now) { identical(result, visible(db, now)) }

  today = calendar.today(now)
  reports = db.reports.all().values()
  proof filters_to_visible(db, reports, now)
  reports.filter(report => is_public(db, report, today)).map(as_shown)
}

pub fn is_public(db: State, report: Report, today: Date) -> Bool {
  species = db.species.get(report.species_id) else return false
  not report.is_withdrawn and calendar.has_delay_passed(report.day, species.delay_days, today)
}

fn as_shown(report: Report) -> PublicReport {
  Report { species_id, place, day, animals, story, is_withdrawn: _ } = report
  PublicReport { species_id, place, day, animals, story }
}

// What visitors may see: each report that may be shown, once, as it was saved.
spec fn visible(db: State, now: Moment) -> List<PublicReport> {
  db.reports.entries().filter(entry => may_be_shown(db, entry.1, now)).map(entry => PublicReport {
    species_id: entry.1.species_id,
    place: entry.1.place,
    day: entry.1.day,
    animals: entry.1.animals,
    story: entry.1.story,
  })
}

spec fn may_be_shown(db: State, report: Report, now: Moment) -> Bool {
  species = db.species.row(report.species_id) else return false
  age = calendar.day_in_namibia(now) - report.day.day_number()
  not report.is_withdrawn
    and if species.delay_days == 0 { age >= 0 } else { age > species.delay_days }
}
