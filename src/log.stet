// Reading the patrol log. A ranger gets their own sightings, and a warden gets everyone's.
import calls
import fields
import text_search
import time { Date, TimeOfDay }
import extra/data_table { Query, ServerPage }
import server/backend { Now, User }
import ../share/calendar
import ../share/wildlife { Spoor }
import ./access
import ./access { Logged }
import ./account
import ./releases { ShownSighting }
import ./reports { Wording }
import ./search { SearchText }
import ./state { State }
import ./visitors

pub type Status = waiting | held | delayed | public | withdrawn

pub data Line {
  id: Text,
  species: Text,
  spoor: Spoor,
  animals: Int,
  hole: Text,
  day: Date,
  time: TimeOfDay,
  ranger: Text,
  status: Status,
  published_as: Text,
}

pub Line is fields.Fields

// `report` is none until the sighting is released.
pub data Detail { sighting: ShownSighting, status: Status, report: Wording? }

export query lines(user: User, db: State, now: Now, query: Query) -> ServerPage<Line> {
  ranger = access.ranger(user)
  check_is_short(query)
  (words, statuses) = (query.search_words(), query.filter_values("status"))
  var found = access.log(db, ranger).map(it => line_for(db, it, calendar.today(now)))
  found.retain(line => statuses.is_empty() or statuses.has(line.status.name))
  found.retain(line => words.all(word => mentions(line, word)))

  order = query.order("-day")
  found.sort_by(line => (line.day, line.time))
  match order.field {
    "species" => found.sort_by(line => line.species[..])
    "animals" => found.sort_by(line => line.animals)
    "hole" => found.sort_by(line => line.hole[..])
    "ranger" => found.sort_by(line => line.ranger[..])
    "status" => found.sort_by(line => Int(line.status))
    else => {}
  }

  if order.is_descending { found.reverse() }
  query.page_of(found)
}

export query detail(user: User, db: State, now: Now, id: Text) -> Detail {
  logged = access.sighting(db, access.ranger(user), id)
  Detail {
    sighting: ShownSighting.of(db, logged),
    status: status_of(db, logged, calendar.today(now)),
    report: db.reports.get(id).map(report => Wording.of(report)),
  }
}

// How many sightings need the caller: those to release for a warden, or to correct for a ranger.
export query to_do(user: User, db: State) -> Int {
  ranger = access.ranger(user)
  unreleased = access.unreleased(db, ranger)
  held = unreleased.count(it => it.sighting.held_because is not none)
  if ranger.is_warden { unreleased.size - held } else { held }
}

// The time that it takes to read one of a query's texts grows with the square of its length.
fn check_is_short(query: Query) {
  for text in [query.search, query.filter, query.sort] {
    if SearchText.of(text) is none { fail calls.invalid("Search for up to 200 characters.") }
  }
}

fn mentions(line: Line, word: Str) -> Bool {
  text_search.contains("{line.species} {line.hole} {line.ranger} {line.published_as}", word)
}

fn line_for(db: State, logged: Logged, today: Date) -> Line {
  sighting = logged.sighting
  species = db.species_with_id(sighting.species_id)
  Line {
    id: logged.id,
    species: species.name,
    spoor: species.spoor,
    animals: sighting.animals,
    hole: db.park.name_of(sighting.hole),
    day: sighting.day,
    time: sighting.time,
    ranger: account.name_of(db, logged.ranger_id),
    status: status_of(db, logged, today),
    published_as: db.reports.get(logged.id).map(report => db.park.name_of(report.place)) else "",
  }
}

fn status_of(db: State, logged: Logged, today: Date) -> Status {
  match db.reports.get(logged.id) {
    none => if logged.sighting.held_because is none { :waiting } else { :held }
    some(report) if report.is_withdrawn => :withdrawn
    some(report) => if visitors.is_public(db, report, today) { :public } else { :delayed }
  }
}
