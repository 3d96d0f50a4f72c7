// Visitors' searches and counts. This file can't read the store, so all that it works out comes
// from the public reports that it's given.
import text_search
import time { Date }
import ../share/park { Park, Place }
import ../share/wildlife { Species }

pub table Period | days: Int? | label: Str {
  any_time       | none       | "Any time"
  week           | 7          | "Last 7 days"
  month          | 30         | "Last 30 days"
  quarter        | 90         | "Last 90 days"
  year           | 365        | "Last 365 days"
}

pub type SearchText = Text where it.char_count() <= 200, "Search for up to 200 characters."

pub data Search {
  words: SearchText = "",
  species_id: Int? = none,
  place_id: Int = 0,
  period: Period = :any_time,
  page: Int = 1,
}

// A report has no id here, since ids are in the order that sightings were logged.
pub data PublicReport { species_id: Int, place: Place, day: Date, animals: Int, story: Text }

pub data Tally { reports: Int = 0, animals: Int = 0 }
pub data Week { key monday: Date, reports: Int }

// `wider` is how many of the reports were blurred to a place around the one that was asked for.
// `by_species` ignores the choice of species and `by_place` that of place, so that each shows what
// another choice would find.
pub data Findings {
  reports: List<PublicReport>,
  page: Size,
  page_count: Size,
  total: Tally,
  species_count: Int,
  wider: Int,
  by_species: Map<Int, Tally>,
  by_place: Map<Int, Tally>,
  by_week: List<Week>,
}

pub data Guide { park: Park, species: Map<Int, Species>, today: Date }

const page_size = 12
const weeks_shown = 12

pub fn find(reports: [PublicReport], search: Search, guide: Guide) -> Findings {
  place = guide.park.place(search.place_id) else :park
  candidates =
    with_words(reports.filter(it => is_in(search.period, it.day, guide.today)), search.words, guide)
  of_species =
    candidates.filter(it => search.species_id is none or search.species_id == it.species_id)
  found = of_species.filter(it => it.place.overlaps(place))

  page_count = max(1, found.size.ceil_div(page_size))
  page = search.page.clamp(1, page_count)
  start = (page - 1) * page_size
  Findings {
    reports: newest_first(found)[start..min(start + page_size, found.size)],
    page,
    page_count,
    total: Tally { reports: found.size, animals: found.sum(it => it.animals) },
    species_count: tally_by(found, it => it.species_id).size,
    wider: found.count(it => not place.contains(it.place)),
    by_species: tally_by(candidates.filter(it => it.place.overlaps(place)), it => it.species_id),
    by_place: tally_by(of_species, it => it.place.id()),
    by_week: recent_weeks(found, guide.today),
  }
}

fn is_in(period: Period, day: Date, today: Date) -> Bool {
  time.days_between(day, today) < (period.days else return true)
}

// Each word has to be in the story, the species' name, or the name of a place that the report is
// in.
fn with_words(take reports: List<PublicReport>, typed: Str, guide: Guide) -> List<PublicReport> {
  words = text_search.fold(typed).words().list().map(word => Text(word))
  if words.is_empty() { return reports }

  place_names = Map.of(guide.park.sites, site => {
    (
      site.place,
      site.place.outward().filter(it => it != :park).map(it => guide.park.name_of(it)).join(" "),
    )
  })

  reports.filter(it => {
    species = guide.species.get(it.species_id)?.name else ""
    text = text_search.fold("{species} {place_names.get(it.place) else ""} {it.story}")
    words.all(word => text.contains(word))
  })
}

// Ties are settled by what's public. The order of logging would trace a patrol's route.
fn newest_first(reports: [PublicReport]) -> List<PublicReport> {
  reports.sorted_by(
    it => (-it.day.day_number(), it.species_id, it.place.id(), it.animals, it.story[..])
  )
}

// The keys are in order, for the same reason.
fn tally_by(reports: [PublicReport], key_of: fn(PublicReport) -> Int) -> Map<Int, Tally> {
  var tallies = Map<Int, Tally>()
  for report in reports {
    edit tally = tallies.get_or_insert(key_of(report), Tally {})
    tally.reports += 1
    tally.animals += report.animals
  }

  Map.of(tallies.keys().sorted(), key => (key, tallies.get(key) else Tally {}))
}

// Oldest first, and ending with this week.
fn recent_weeks(reports: [PublicReport], today: Date) -> List<Week> {
  by_monday = tally_by(reports, it => it.day.monday().day_number())
  List.filled_by(weeks_shown, i => {
    monday = today.monday().plus_days((i + 1 - weeks_shown) * 7) else panic("the clock is wrong")
    Week { monday, reports: by_monday.get(monday.day_number())?.reports else 0 }
  })
}
