// This poacher rules out the water holes that are closed today, and reads the real server's reports
// again after each thing that a warden does. For one who knows which were dry on a report's own
// day, see poacher_with_diary.tests.
import server/scenarios { anonymous, kill, start }
import ../share/park { Park, Place, Site }
import ./main { play }
import ./offer_model { Rhino, fixed_on_arrival, follow_moves }
import ./places
import ./releases
import ./search { Search }
import ./sightings { Entry }
import ./visitors
import ./world { World, small_world }

with scenarios

type HoleNumber = Int where 0 <= it < 9
type SmallMinimum = Int where 1 <= it <= 6
type AreaNumber = Int where 0 <= it < 4

type Step =
  | close(HoleNumber)
  | reopen(HoleNumber)
  | move(HoleNumber, AreaNumber)
  | set_minimum(SmallMinimum)
  | restart

type Steps = List<Step> where it.size <= 6
type Drought = List<HoleNumber> where it.size <= 3

test "a poacher is left with enough water holes, whatever the warden does" (
  drought: Drought,
  logged_with: SmallMinimum,
  before_release: Steps,
  after_release: Steps,
) {
  set_time_limit(5m)
  watch(logged_with, before_release, after_release, drought: drought)
}

test "that's so when the lone water hole closes, before the release or after it" {
  watch(3, [:close(8)], [:reopen(8), :set_minimum(4)])
  watch(3, [], [:close(8), :restart])
}

test "and when an area is left with no open water hole, or a common animal becomes rare" {
  watch(2, [], [:close(3), :close(4), :set_minimum(3)])
  watch(1, [:close(8)], [:close(0), :set_minimum(2)])
}

test "and when a water hole dries up and fills again before the release" {
  watch(each(1, 3), [:close(0), :reopen(0), :set_minimum(3)], [:close(5)])
}

test "and when one fills as its neighbor dries up, and a common animal then becomes rare" {
  watch(1, [:close(1), :reopen(0), :set_minimum(2)], [], drought: [0])
}

test "and when the park has no water hole to spare" {
  watch(
    3,
    [:close(0), :close(5)],
    [:set_minimum(6), :close(8), :close(1), :set_minimum(5), :close(1), :set_minimum(6)],
  )
}

test "and when water holes are moved, and those on either side then dry up" {
  watch(3, [:move(5, each(0, 3)), :close(each(0, 6))], [:close(3), :move(1, 2)])
  watch(2, [:move(3, 0), :move(4, 0)], [:close(3)])
  watch(1, [:move(8, 1)], [:set_minimum(3)])
}

test "and when one that was closed before a common animal was logged is moved, or its neighbor" {
  watch(1, [:move(each(0, 1), each(1, 2)), :set_minimum(2)], [], drought: [0])
}

// A rhino is seen at each of the small park's water holes, once those in `drought` have closed.
fn watch(
  logged_with: SmallMinimum,
  before_release: [Step],
  after_release: [Step],
  drought: [HoleNumber] = [],
) {
  play(() => {
    world = small_world()
    var minimum: SmallMinimum = logged_with
    world.set_rhino_minimum(minimum)
    holes = holes_of(world.park())
    world.close(drought.map(at => holes[at].name[..]))

    var rhinos = log_at_every_hole(world, minimum)
    dried_up = keep_waiting(world, before_release, edit rhinos, edit minimum)
    release_as_modelled(world, rhinos, dried_up, minimum)
    read_after_each(world, after_release, edit minimum)
  })
}

fn holes_of(park: Park) -> List<Site> { park.sites.filter(site => site.is_hole()) }

fn closed_ids(park: Park) -> List<Int> {
  park.sites.filter(site => site.is_closed).map(site => site.place.id())
}

// The number of animals in each sighting says where its report is really from.
fn log_at_every_hole(world: World, minimum: SmallMinimum) -> List<Rhino> {
  map = world.park()
  var rhinos = List<Rhino>()
  for at, site in holes_of(map) {
    rhinos.push(Rhino {
      id: world.log(Entry { ..world.old_rhino_at(site.name), animals: at + 1 }),
      hole_id: site.place.id(),
      fixed: fixed_on_arrival(map, closed_ids(map), site.place, minimum),
    })
  }

  rhinos
}

// Returns the ids of the water holes that have been closed at any time.
fn keep_waiting(
  world: World,
  steps: [Step],
  edit rhinos: List<Rhino>,
  edit minimum: SmallMinimum,
) -> List<Int> {
  var dried_up = closed_ids(world.park())
  for step in steps {
    was = world.park()
    take_step(world, step, edit minimum, is_released: false)
    latest = world.park()
    dried_up += closed_ids(latest)
    follow_moves(edit rhinos, was, latest)
  }

  dried_up
}

fn release_as_modelled(world: World, rhinos: [Rhino], dried_up: [Int], minimum: SmallMinimum) {
  map = world.park()
  for rhino in rhinos {
    (seen, offer) = (world.seen(rhino.id), rhino.offer(map, dried_up, minimum))
    expect seen.value.narrowest == offer
    world.warden.send(Server.releases.release(seen, offer.id(), ""))
  }
}

// Each report has to hide its rhino at every reading, and none may narrow between two.
fn read_after_each(world: World, steps: [Step], edit minimum: SmallMinimum) {
  var earlier = checked_places(world.park(), minimum)
  for step in steps {
    take_step(world, step, edit minimum)
    latest = checked_places(world.park(), minimum)
    for at, place in earlier { expect place.outward().has(latest[at]) }
    earlier = latest
  }
}

// A step has to be accepted, unless it would leave the park too small, or moves a water hole to its
// own area or from under a report.
fn take_step(world: World, step: Step, edit minimum: SmallMinimum, is_released: Bool = true) {
  holes = holes_of(world.park())
  open = holes.count(site => not site.is_closed)
  match step {
    :close(at) => {
      reply = world.warden.post_call(Server.places.set_closed(holes[at].place.id(), true))
      expect reply.status() == if holes[at].is_closed or open > minimum { 200 } else { 400 }
    }
    :reopen(at) => world.warden.send(Server.places.set_closed(holes[at].place.id(), false))
    :move(at, area) => {
      from = holes[at].place.parent()
      to = world.park().sites.filter(site => site.place is :area(_, _))[area].place
      reply = world.warden.post_call(Server.places.move(holes[at].place.id(), from.id(), to.id()))
      expect reply.status() == if is_released or from == to { 400 } else { 200 }
    }
    :set_minimum(wanted) if wanted > open => expect world.set_rhino_minimum(wanted) fails _
    :set_minimum(wanted) => {
      world.set_rhino_minimum(wanted)
      minimum = wanted
    }
    :restart => {
      kill()
      start([])
    }
  }
}

// Returns where each water hole's rhino is published.
fn checked_places(park: Park, minimum: Int) -> List<Place> {
  holes = holes_of(park)
  reports = anonymous().send(Server.visitors.browse(Search {})).reports.sorted_by(it => it.animals)
  expect reports.map(it => it.animals) == [1, 2, 3, 4, 5, 6, 7, 8, 9]
  for at, report in reports {
    expect holes[at].place.outward().has(report.place)
    expect holes.count(site => not site.is_closed and site.place.outward().has(report.place))
      >= minimum

    suspects = reports.count(it => it.place == report.place and not holes[it.animals - 1].is_closed)
    expect suspects >= minimum or minimum == 1
  }

  reports.map(report => report.place)
}
