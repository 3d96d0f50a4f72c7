// The lemmas that take `find` from its filters to search_spec.stet.
part of search

// Filtering by one thing after another finds the same as filtering by all of them.
proof fn narrows_in_stages(
  reports: [PublicReport],
  candidates: [PublicReport],
  search: Search,
  guide: Guide,
) {
  require identical(
    candidates,
    reports
      .filter(it => is_in(search.period, it.day, guide.today))
      .filter(it => has_words(it, search.words, guide)),
  )

  spec place = asked_place(search, guide)
  spec (any_species, anywhere) =
    (Search { ..search, species_id: none }, Search { ..search, place_id: 0 })
  spec of_species = candidates.filter(it => is_of(search.species_id, it.species_id))
  claim identical(of_species, matches(reports, anywhere, guide))
  claim identical(
    of_species.filter(it => it.place.overlaps(place)),
    matches(reports, search, guide),
  )
  claim identical(
    candidates.filter(it => it.place.overlaps(place)),
    matches(reports, any_species, guide),
  )

  spec broadest = Search { ..anywhere, species_id: none }
  filter_again(
    reports,
    it => is_in(search.period, it.day, guide.today),
    it => has_words(it, search.words, guide),
    it => is_match(it, broadest, guide),
  )
  narrows(reports, broadest, anywhere, guide, it => is_of(search.species_id, it.species_id))
  narrows(reports, anywhere, search, guide, it => it.place.overlaps(place))
  narrows(reports, broadest, any_species, guide, it => it.place.overlaps(place))
}

proof fn narrows(
  reports: [PublicReport],
  broad: Search,
  narrow: Search,
  guide: Guide,
  keeps: fn(PublicReport) -> Bool,
) {
  require every it in reports {
    is_match(it, narrow, guide) == (is_match(it, broad, guide) and keeps(it))
  }

  claim identical(matches(reports, broad, guide).filter(keeps), matches(reports, narrow, guide))

  filter_again(reports, it => is_match(it, broad, guide), keeps, it => is_match(it, narrow, guide))
}

proof fn filter_again<T: Exact>(
  items: [T],
  first: fn(T) -> Bool,
  second: fn(T) -> Bool,
  both: fn(T) -> Bool,
) {
  require every it in items { both(it) == (first(it) and second(it)) }
  claim identical(items.filter(first).filter(second), items.filter(both))
}
