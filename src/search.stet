// Visitors' searches and counts. This file can't read the store, so all that it works out comes
// from the public reports that it's given.
part search_proof
part search_spec

import text_search
import time { Date }
import ../share/park { Park, Place }
import ../share/wildlife { Species }

pub table Period | days: Int? | label: Str {
  any_time       | none       | "Any time"
  week           | 7          | "Last 7 days"
  month          | 30         | "Last 30 days"
  quarter        | 90         | "Last 90 days"
  year           | 365        | "Last 365 days"
}

pub type SearchText = Text where it.char_count() <= 200, "Search for up to 200 characters."

pub data Search {
  words: SearchText = "",
  species_id: Int? = none,
  place_id: Int = 0,
  period: Period = :any_time,
  page: Int = 1,
}

// A report has no id here, since ids are in the order that sightings were logged.
pub data PublicReport { species_id: Int, place: Place, day: Date, animals: Int, story: Text }

pub data Tally { reports: Int = 0, animals: Int = 0 }
pub data Week { key monday: Date, reports: Int }

// `wider` is how many of the reports were blurred to a place around the one that was asked for.
// `by_species` ignores the choice of species and `by_place` that of place, so that each shows what
// another choice would find.
pub data Findings {
  reports: List<PublicReport>,
  page: Size,
  page_count: Size,
  total: Tally,
  species_count: Int,
  wider: Int,
  by_species: Map<Int, Tally>,
  by_place: Map<Int, Tally>,
  by_week: List<Week>,
}

pub data Guide { park: Park, species: Map<Int, Species>, today: Date }

const page_size = 12
const weeks_shown = 12

pub fn find(reports: [PublicReport], search: Search, guide: Guide) -> Findings {
  claim is_answer(result, reports, search, guide)

  place = guide.park.place(search.place_id) else :park
  candidates =
    with_words(reports.filter(it => is_in(search.period, it.day, guide.today)), search.words, guide)
  of_species = candidates.filter(it => is_of(search.species_id, it.species_id))
  found = of_species.filter(it => it.place.overlaps(place))
  at_place = candidates.filter(it => it.place.overlaps(place))
  proof narrows_in_stages(reports, candidates, search, guide)
  prove identical(found, matches(reports, search, guide))
  prove identical(at_place, matches(reports, Search { ..search, species_id: none }, guide))
  prove identical(of_species, matches(reports, Search { ..search, place_id: 0 }, guide))

  by_species = tally_by(at_place, it => it.species_id)
  page_count = max(1, found.size.ceil_div(page_size))
  page = search.page.clamp(1, page_count)
  start = (page - 1) * page_size
  findings = Findings {
    reports: newest_first(found)[start..min(start + page_size, found.size)],
    page,
    page_count,
    total: Tally { reports: found.size, animals: found.sum(it => it.animals) },
    species_count: by_species.count((id, _) => is_of(search.species_id, id)),
    wider: found.count(it => not place.contains(it.place)),
    by_species,
    by_place: tally_by(of_species, it => it.place.id()),
    by_week: recent_weeks(found, guide.today),
  }

  // Taking the answer a part at a time makes the proof quicker.
  prove has_right_totals(findings, reports, search, guide)
  prove has_right_tallies(findings, reports, search, guide)
  prove has_right_page(findings, reports, search, guide)
  findings
}

fn is_of(chosen: Int?, species_id: Int) -> Bool { chosen is none or chosen == species_id }

fn is_in(period: Period, day: Date, today: Date) -> Bool {
  time.days_between(day, today) < (period.days else return true)
}

fn with_words(take reports: List<PublicReport>, typed: Str, guide: Guide) -> List<PublicReport> {
  claim identical(result, (old reports).filter(it => has_words(it, typed, guide)))

  words = words_in(typed)
  if words.is_empty() { return reports }

  names = place_names(guide.park)
  reports.filter(it => mentions(it, words, guide.species, names))
}

fn words_in(typed: Str) -> List<Text> {
  text_search.fold(typed).words().list().map(word => Text(word))
}

// Each place's name, followed by those of the places around it.
fn place_names(park: Park) -> Map<Place, Text> {
  Map.of(park.sites, site => {
    (
      site.place,
      site.place.outward().filter(it => it != :park).map(it => park.name_of(it)).join(" "),
    )
  })
}

// Each word has to be in the story, the species' name, or the name of a place that the report is
// in.
fn mentions(
  report: PublicReport,
  words: [Text],
  species: Map<Int, Species>,
  names: Map<Place, Text>,
) -> Bool {
  name = species.get(report.species_id)?.name else ""
  text = text_search.fold("{name} {names.get(report.place) else ""} {report.story}")
  words.all(word => text.contains(word))
}

// Ties are settled by what's public. The order of logging would trace a patrol's route.
fn newest_first(reports: [PublicReport]) -> List<PublicReport> {
  claim is_permutation(result, reports)
  claim every i in 1..result.size { result[i - 1].day.day_number() >= result[i].day.day_number() }

  reports.sorted_by(
    it => (-it.day.day_number(), it.species_id, it.place.id(), it.animals, it.story[..])
  )
}

// The keys are in order, for the same reason.
fn tally_by(reports: [PublicReport], key_of: fn(PublicReport) -> Int) -> Map<Int, Tally> {
  claim every key: Int {
    is_tally_of(result.get(key), reports.filter(it => key_of(it) == key))
  }

  claim result.keys().strictly_sorted((a, b) => a < b)

  var tallies = Map<Int, Tally>()
  for done, report in reports {
    invariant every key: Int {
      is_tally_of(tallies.get(key), reports[..done].filter(it => key_of(it) == key))
    }

    edit tally = tallies.get_or_insert(key_of(report), Tally {})
    tally.reports += 1
    tally.animals += report.animals
  }

  Map.of(tallies.keys().sorted(), key => (key, tallies.get(key) else Tally {}))
}

// Oldest first, and ending with this week.
fn recent_weeks(reports: [PublicReport], today: Date) -> List<Week> {
  claim are_weeks_of(result, reports, today)

  by_monday = tally_by(reports, it => it.day.monday().day_number())
  List.filled_by(weeks_shown, i => {
    monday = today.monday().plus_days((i + 1 - weeks_shown) * 7) else panic("the clock is wrong")
    Week { monday, reports: by_monday.get(monday.day_number())?.reports else 0 }
  })
}
