import ./park { hole, park_of, with_closed }

test "a location is widened just until it covers the minimum" {
  park = park_of([[3, 3], [4, 4]])
  expect blur(park, hole(111), 1) == hole(111)
  expect blur(park, hole(111), each(2, 3)) == some(:area(1, 11))
  expect blur(park, hole(111), each(4, 6)) == some(:region(1))
  expect blur(park, hole(111), each(7, 14)) == some(:park)
  expect blur(park, hole(111), 15) is none
  expect blur(park, hole(211), 4) == some(:area(2, 21))
}

test "a lone water hole borrows the smallest area that can hide it" {
  park = park_of([[5, 1, 3]])
  expect blur(park, hole(121), 3) == some(:region(1))
  expect blur(park, hole(131), 3) == some(:region(1))
  expect blur(park, hole(111), 3) == some(:area(1, 11))
}

test "small areas that can hide one another borrow nothing" {
  park = park_of([[3, 1, 2]])
  expect blur(park, hole(each(121, 131)), 3) == some(:region(1))
  expect blur(park, hole(111), 3) == some(:area(1, 11))
}

test "a small region borrows another, and of two equals it's the first" {
  park = park_of([[3], [3], [2]])
  expect blur(park, hole(each(111, 311)), 3) == some(:park)
  expect blur(park, hole(211), 3) == some(:area(2, 21))
}

test "a closed water hole hides nothing, and isn't named" {
  var park = park_of([[2, 1], [2]])
  park.sites[2].is_closed = true
  expect blur(park, hole(111), 1) == some(:area(1, 11))
  expect blur(park, hole(112), 2) == some(:region(1))
}

test "an area or a region whose water holes are all closed still borrows another" {
  region = with_closed(park_of([[5, 1, 3]]), [121])
  expect blur(region, hole(each(121, 131)), 3) == some(:region(1))
  expect blur(region, hole(111), 3) == some(:area(1, 11))

  park = with_closed(park_of([[4], [3], [1]]), [311])
  expect blur(park, hole(each(211, 311)), 3) == some(:park)
  expect blur(park, hole(111), 3) == some(:area(1, 11))
}

test "nothing is borrowed for an empty area, a closed water hole in a large one, or a common animal" {
  expect blur(park_of([[3, 0]]), hole(111), 3) == some(:area(1, 11))
  expect blur(with_closed(park_of([[4, 3]]), [111]), hole(each(111, 112)), 3) == some(:area(1, 11))
  expect blur(with_closed(park_of([[2, 1]]), [111, 121]), hole(111), 1) == some(:area(1, 11))
}

test "a place that's already wide stays as it is, and an empty park hides nothing" {
  wide = each(Place.park, Place.region(1), Place.area(1, 11))
  expect blur(park_of([[3, 3]]), wide, 1) == wide
  expect blur(Park {}, wide, 1) is none
}

type HoleCount = Int where 0 <= it <= 5
type SmallMinimum = Int where 1 <= it <= 12

// The poacher knows the map and this code. They try every water hole, and keep those that would
// have given the report that they've read.
test "a poacher can't narrow a report down by elimination" (
  west: [HoleCount; 3],
  east: [HoleCount; 3],
  north: HoleCount,
  minimum: SmallMinimum,
) {
  park = park_of([west.map(n => Int(n)), east.map(n => Int(n)), [north]])
  holes = park.sites.filter(site => site.is_open_hole())
  reports = holes.filter_map(site => blur(park, site.place, minimum))
  expect reports.size == if holes.size >= minimum { holes.size } else { 0 }
  for report in reports { expect reports.count(other => other == report) >= minimum }
}

type Layout = [HoleCount; 7]
type Position = Int where 0 <= it < 35

// Three regions, with the water holes at these positions closed.
fn park_from(layout: Layout, closed: [Position]) -> Park {
  sizes = layout.map(n => Int(n))
  park = park_of([sizes[..3], sizes[3..6], sizes[6..]])
  holes = park.sites.filter(site => site.is_open_hole())
  if holes.is_empty() { return park }
  with_closed(park, closed.map(at => holes[at % holes.size].place.id()))
}

// A sighting can be released after its water hole has closed. With a minimum of 1, it's no secret.
test "nor can they if the animal was seen at a water hole that has since closed" (
  layout: Layout,
  closed: List<Position>,
  minimum: SmallMinimum,
) {
  park = park_from(layout, closed)
  if minimum == 1 or park.cover(:park) < minimum { return }

  open = park.sites.filter(site => site.is_open_hole())
  reports = open.map(site => blur(park, site.place, minimum))
  for site in park.sites.filter(site => site.is_closed) {
    expect reports.count(other => other == blur(park, site.place, minimum)) >= minimum
  }
}

type History = List<(List<Position>, SmallMinimum)> where it.size <= 4

// Each step gives the water holes that are closed by then, and the minimum.
test "nor can they once it has been widened, as water holes close and the minimum changes" (
  layout: Layout,
  history: History,
) {
  var reports = park_from(layout, []).sites.filter(site => site.is_hole()).map(site => site.place)
  for (closed, minimum) in history {
    park = park_from(layout, closed)
    if park.cover(:park) < minimum { continue }

    reports =
      reports.map(place => blur(park, place, minimum) else panic("the park is large enough"))
    if minimum == 1 { continue }

    holes = park.sites.filter(site => site.is_hole())
    for report in reports {
      var suspects = 0
      for at, site in holes {
        suspects += Int(not site.is_closed and reports[at] == report)
      }

      expect suspects >= minimum
    }
  }
}
