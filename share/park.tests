// Builds a park from how many water holes each area has, so [[2, 1], [3]] has two regions. Regions,
// areas and water holes are numbered from 1, and named as in "area 12" and "water hole 121".
pub fn park_of(sizes: [List<Int>]) -> Park {
  var sites = List<Site>()
  for r, areas in sizes {
    region = r + 1
    sites.push(site_at(:region(region)))
    for a, hole_count in areas {
      area = region * 10 + a + 1
      sites.push(site_at(:area(region, area)))
      for h in 1..=hole_count { sites.push(site_at(hole(area * 10 + h))) }
    }
  }

  Park { sites }
}

pub fn with_closed(park: Park, ids: [Int]) -> Park {
  Park { sites: park.sites.map(site => Site { ..site, is_closed: ids.has(site.place.id()) }) }
}

pub fn hole(id: Int) -> Place { :hole(id / 100, id / 10, id) }

fn site_at(place: Place) -> Site {
  Site { place, name: PlaceName.of("{place.kind()} {place.id()}") else panic("that's short") }
}

test "a place covers the open water holes inside it" {
  var park = park_of([[2, 1], [3]])
  places: List<Place> = [hole(111), :area(1, 11), :area(1, 12), :region(1), :region(2), :park]
  expect places.map(place => park.cover(place)) == [1, 2, 1, 3, 3, 6]

  park.sites[2].is_closed = true
  expect places.map(place => park.cover(place)) == [0, 1, 1, 2, 3, 5]
}

test "a place is contained by just those that lie outward from it" (outer: Place, inner: Place) {
  expect outer.contains(inner) == inner.outward().has(outer)
  expect inner.outward().all(wider => wider.contains(inner))
}

test "a map with a site that's repeated or has no parent isn't well formed" {
  park = park_of([[2]])
  expect park.is_well_formed()
  for extra in [hole(111), hole(121), :area(2, 21), :park] {
    expect not Park { sites: park.sites + [site_at(extra)] }.is_well_formed()
  }
}
