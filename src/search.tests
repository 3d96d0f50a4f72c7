import random
import ../share/calendar { day }
import ../share/park { PlaceName, Site, hole, park_of }
import ./species { elephant, rhino }

// Today is a Wednesday.
fn found(search: Search, reports: [PublicReport] = sample) -> Findings {
  species = Map.of([(1, rhino), (2, elephant)], it => it)
  find(reports, search, Guide { park: park_of([[3, 3], [3]]), species, today: day("2027-03-03") })
}

// The numbers of animals are powers of two, so a total says just which reports were counted.
const sample: List<PublicReport> = [
  PublicReport { species_id: 1, place: :park, day: day("2026-01-01"), animals: 1, story: "" },
  PublicReport {
    species_id: 1,
    place: :area(1, 11),
    day: day("2027-02-24"),
    animals: 2,
    story: "A calf",
  },
  PublicReport {
    species_id: 2,
    place: hole(111),
    day: day("2027-02-25"),
    animals: 4,
    story: "Calf in mud",
  },
  PublicReport { species_id: 2, place: hole(121), day: day("2027-03-01"), animals: 8, story: "" },
  PublicReport { species_id: 1, place: :region(2), day: day("2027-02-28"), animals: 16, story: "" },
]

test "with nothing chosen, every report is listed and counted, newest first" {
  all = found(Search {})
  expect all.reports.map(it => it.animals) == [8, 16, 4, 2, 1]
  expect (all.total, all.species_count, all.wider) == (Tally { reports: 5, animals: 31 }, 2, 0)
  expect all.by_week.map(week => week.reports) == [0, 0, 0, 0, 0, 0, 0, 0, 0, 0, 3, 1]
  expect all.by_week[11].monday == day("2027-03-01")
}

test "a place finds the reports inside it and those around it" {
  expected = [(111, 7, 2), (112, 3, 2), (11, 7, 1), (1, 15, 1), (2, 17, 1), (999, 31, 0)]
  for (place_id, animals, wider) in expected {
    here = found(Search { place_id })
    expect (here.total.animals, here.wider) == (animals, wider)
  }
}

test "words are found in the story, the species and the published place" {
  for (words, animals) in [("CALF", 6), ("calf rhino", 2), ("area 11", 6), ("hole", 12), ("x", 0)] {
    expect found(Search { words }).total.animals == animals
  }
}

test "the last 7 days include today" {
  expect found(Search { period: :week }).total.animals == 28
  expect found(Search { period: :year }).total.animals == 30
}

test "each period reaches back just as many days as its label says" {
  (period, days) =
    each((Period.week, 7), (Period.month, 30), (Period.quarter, 90), (Period.year, 365))
  expect period.label == "Last {days} days"
  for (days_ago, count) in [(0, 1), (days - 1, 1), (days, 0)] {
    report = PublicReport { ..sample[0], day: day("2027-03-03").plus_days(-days_ago) else never }
    expect found(Search { period }, [report]).total.reports == count
    expect found(Search {}, [report]).total.reports == 1
  }
}

test "the counts by species and by place each ignore their own choice" {
  chosen = found(Search { species_id: 1, place_id: 11 })
  expect chosen.total.animals == 3 and chosen.species_count == 1
  expect chosen.by_species.map((id, tally) => (id, tally.animals)) == [(1, 3), (2, 4)]
  expect chosen.by_place.map((id, tally) => (id, tally.animals)) == [(0, 1), (2, 16), (11, 2)]
}

test "pages follow one another, and one that doesn't exist gives the nearest" {
  many = List.filled_by(25, i => PublicReport { ..sample[0], animals: i + 1 })
  for (page, first, size) in [(Int.min_value(), 1, 12), (2, 13, 12), (Int.max_value(), 25, 1)] {
    shown = found(Search { page }, many)
    expect (shown.reports[0].animals, shown.reports.size, shown.page_count) == (first, size, 3)
  }

  expect found(Search { page: 7 }, []).page == 1
}

test "the order of logging makes no difference to what's sent" (seed: Int) {
  var shuffled = sample.map(it => PublicReport { ..it, day: day("2027-03-01") })
  var rng = random.new(seed)
  first = found(Search {}, shuffled)
  rng.shuffle(edit shuffled)
  second = found(Search {}, shuffled)
  expect second == first and second.by_place.keys() == first.by_place.keys()
  expect second.by_species.keys() == first.by_species.keys()
}

test "a report from either end of the calendar is counted like any other" {
  odd = PublicReport { ..sample[0], day: day(each("0000-01-01", "9999-12-31")) }
  expect found(Search {}, [odd]).total.reports == 1
}

type SiteNumber = Int where 0 <= it < 14

// Two places overlap if some water hole is in both, which this works out from the map.
test "the counts for a place agree with a count made water hole by water hole" (
  drawn: List<(SiteNumber, Date, u8)>,
  asked: SiteNumber,
) {
  sites = park_of([[3, 3], [3]]).sites
  reports = drawn.map(((at, seen_on, animals)) => PublicReport {
    species_id: 1,
    place: sites[at].place,
    day: seen_on,
    animals,
    story: "",
  })

  place = sites[asked].place
  expected = reports.filter(report => sites.any(site => {
    around = site.place.outward()
    site.is_open_hole() and around.has(place) and around.has(report.place)
  }))

  expect found(Search { place_id: place.id() }, reports).total
    == Tally { reports: expected.size, animals: expected.sum(report => report.animals) }
}

type Coin = Int where 1 <= it <= 2

// With only two values of each field, most reports tie with another on all but one.
test "the order of logging doesn't settle a tie" (drawn: List<(Coin, Coin, Coin, Coin, Coin)>) {
  reports = drawn.map(((species_id, region, date, animals, story)) => PublicReport {
    species_id,
    place: :region(region),
    day: day("2027-03-0{date}"),
    animals,
    story: "{story}",
  })

  expect found(Search {}, reports.reversed()).reports == found(Search {}, reports).reports
}

// If a word could find a report by a place inside its own, searching for each would find the
// animal.
test "a place's name finds the reports that were published inside it, and no others" {
  sites = park_of([[3, 3], [3]]).sites
  park = Park { sites: sites.map(site => Site { ..site, name: name_for(site.place) }) }
  guide = Guide { park, species: Map.of([(1, rhino)], it => it), today: day("2027-03-03") }
  for place in [Place.park] + sites.map(site => site.place) {
    for site in park.sites {
      findings = find([PublicReport { ..sample[0], place }], Search { words: site.name }, guide)
      expect findings.total.reports == Int(place.outward().has(site.place))
    }
  }
}

// No name is part of another.
fn name_for(place: Place) -> PlaceName { PlaceName.of("x{place.id()}x") else panic("that's short") }
