// What a search has to answer, stated plainly. `find` is proved against this, which never runs.
part of search

pub spec fn is_answer(
  findings: Findings,
  reports: [PublicReport],
  search: Search,
  guide: Guide,
) -> Bool {
  has_right_totals(findings, reports, search, guide)
    and has_right_tallies(findings, reports, search, guide)
    and are_weeks_of(findings.by_week, matches(reports, search, guide), guide.today)
    and has_right_page(findings, reports, search, guide)
}

spec fn has_right_totals(
  findings: Findings,
  reports: [PublicReport],
  search: Search,
  guide: Guide,
) -> Bool {
  found = matches(reports, search, guide)
  findings.total.reports == found.size
    and findings.total.animals == found.sum(it => it.animals)
    and findings.wider == found.count(it => not asked_place(search, guide).contains(it.place))
    and findings.species_count
      == findings.by_species.count((id, _) => (search.species_id else id) == id)
}

// Each is what the search would find with another species chosen, or at just one place.
spec fn has_right_tallies(
  findings: Findings,
  reports: [PublicReport],
  search: Search,
  guide: Guide,
) -> Bool {
  of_any_species = matches(reports, Search { ..search, species_id: none }, guide)
  anywhere = matches(reports, Search { ..search, place_id: 0 }, guide)
  every id: Int {
    is_tally_of(findings.by_species.get(id), of_any_species.filter(it => it.species_id == id))
      and is_tally_of(findings.by_place.get(id), anywhere.filter(it => it.place.id() == id))
  }
}

// Oldest first, and ending with this week.
spec fn are_weeks_of(weeks: [Week], found: [PublicReport], today: Date) -> Bool {
  weeks.size == weeks_shown and every i, week in weeks {
    monday = today.monday().day_number() - 7 * (weeks_shown - 1 - i)
    week.monday.day_number() == monday
      and week.reports == found.count(it => it.day.monday().day_number() == monday)
  }
}

spec fn has_right_page(
  findings: Findings,
  reports: [PublicReport],
  search: Search,
  guide: Guide,
) -> Bool {
  found = matches(reports, search, guide)
  start = (findings.page - 1) * page_size
  findings.page_count == max(1, (found.size + page_size - 1) / page_size)
    and findings.page == max(1, min(search.page, findings.page_count))
    and findings.reports == newest_first(found)[start..min(start + page_size, found.size)]
}

spec fn matches(reports: [PublicReport], search: Search, guide: Guide) -> List<PublicReport> {
  reports.filter(it => is_match(it, search, guide))
}

spec fn is_match(report: PublicReport, search: Search, guide: Guide) -> Bool {
  place = asked_place(search, guide)
  is_recent = if search.period.days is some(days) {
    guide.today.day_number() - report.day.day_number() < days
  }

  is_of_species = if search.species_id is some(id) { report.species_id == id }
  is_recent
    and has_words(report, search.words, guide)
    and is_of_species
    and (place.contains(report.place) or report.place.contains(place))
}

// A place that's no longer on the map stands for the whole park.
spec fn asked_place(search: Search, guide: Guide) -> Place {
  guide.park.place(search.place_id) else :park
}

// This shares the code that looks for words, so that part is only tested.
spec fn has_words(report: PublicReport, typed: Str, guide: Guide) -> Bool {
  opaque
  words_in(typed).is_empty()
    or mentions(report, words_in(typed), guide.species, place_names(guide.park))
}

// With no reports, there's no entry.
spec fn is_tally_of(entry: Tally?, reports: [PublicReport]) -> Bool {
  tally = entry else return reports.is_empty()
  tally.reports == reports.size > 0 and tally.animals == reports.sum(it => it.animals)
}
