// This poacher rules out the water holes that are closed today, and reads the real server's reports
// again after each thing that a warden does. For one who knows which were dry on a report's own
// day, see poacher_with_diary.tests.
import server/scenarios { anonymous, kill, start }
import ../share/blur { blur }
import ../share/park { Park, Place, with_closed }
import ./main { play }
import ./places
import ./releases
import ./search { Search }
import ./sightings { Entry }
import ./visitors
import ./world { World, fixed_after_move, small_world }

with scenarios

type HoleNumber = Int where 0 <= it < 9
type SmallMinimum = Int where 1 <= it <= 6
type AreaNumber = Int where 0 <= it < 4

type Step =
  | close(HoleNumber)
  | reopen(HoleNumber)
  | move(HoleNumber, AreaNumber)
  | set_minimum(SmallMinimum)
  | restart

type Steps = List<Step> where it.size <= 6
type Drought = List<HoleNumber> where it.size <= 3

test "a poacher is left with enough water holes, whatever the warden does" (
  drought: Drought,
  logged_with: SmallMinimum,
  before_release: Steps,
  after_release: Steps,
) {
  set_time_limit(5m)
  watch(logged_with, before_release, after_release, drought: drought)
}

test "that's so when the lone water hole closes, before the release or after it" {
  watch(3, [:close(8)], [:reopen(8), :set_minimum(4)])
  watch(3, [], [:close(8), :restart])
}

test "and when an area is left with no open water hole, or a common animal becomes rare" {
  watch(2, [], [:close(3), :close(4), :set_minimum(3)])
  watch(1, [:close(8)], [:close(0), :set_minimum(2)])
}

test "and when a water hole dries up and fills again before the release" {
  watch(each(1, 3), [:close(0), :reopen(0), :set_minimum(3)], [:close(5)])
}

test "and when the park has no water hole to spare" {
  watch(
    3,
    [:close(0), :close(5)],
    [:set_minimum(6), :close(8), :close(1), :set_minimum(5), :close(1), :set_minimum(6)],
  )
}

test "and when water holes are moved, and those on either side then dry up" {
  watch(3, [:move(5, each(0, 3)), :close(each(0, 6))], [:close(3), :move(1, 2)])
  watch(2, [:move(3, 0), :move(4, 0)], [:close(3)])
  watch(1, [:move(8, 1)], [:set_minimum(3)])
}

test "and when one that was closed before a common animal was logged is moved, or its neighbor" {
  watch(1, [:move(each(0, 1), each(1, 2)), :set_minimum(2)], [], drought: [0])
}

// The water holes in `drought` are closed before anything is logged.
fn watch(
  logged_with: SmallMinimum,
  before_release: [Step],
  after_release: [Step],
  drought: [HoleNumber] = [],
) {
  play(() => {
    world = small_world()
    world.set_rhino_minimum(logged_with)
    holes = world.park().sites.filter(site => site.is_hole())
    world.close(drought.map(at => holes[at].name[..]))
    first_map = world.park()
    var ids = List<Text>(), minimum: SmallMinimum = logged_with
    for at, site in holes {
      ids.push(world.log(Entry { ..world.old_rhino_at(site.name), animals: at + 1 }))
    }

    var fixed = holes.map(site => {
      if logged_with == 1 { return site.place }
      blur(first_map, site.place, logged_with) else panic("no minimum is too large")
    })

    var dried_up = drought.map(at => holes[at].place.id())
    for step in before_release {
      was = world.park()
      take_step(world, step, edit minimum, is_released: false)
      for i, site in world.park().sites {
        if site.is_closed { dried_up.push(site.place.id()) }
        from = was.sites[i].place
        if from != site.place {
          fixed = fixed.map(it => fixed_after_move(it, from, site.place))
        }
      }
    }

    park = world.park()
    for at, id in ids {
      hole = park.place(holes[at].place.id()) else never
      afresh = if minimum == 1 {
        hole
      } else {
        blur(with_closed(park, dried_up), hole, minimum) else :park
      }

      offers = [fixed[at], afresh].map(it => blur(park, it, minimum) else never)
      narrowest = offers.min_by(it => it.outward().size) else never
      expect world.seen(id).value.narrowest == narrowest
      world.warden.send(Server.releases.release(world.seen(id), narrowest.id(), ""))
    }

    var earlier = checked_places(park, minimum)
    for step in after_release {
      take_step(world, step, edit minimum)
      latest = checked_places(world.park(), minimum)
      for at, place in earlier { expect place.outward().has(latest[at]) }
      earlier = latest
    }
  })
}

// A step has to be accepted, unless it would leave the park too small, or moves a water hole to its
// own area or from under a report.
fn take_step(world: World, step: Step, edit minimum: SmallMinimum, is_released: Bool = true) {
  holes = world.park().sites.filter(site => site.is_hole())
  open = holes.count(site => not site.is_closed)
  match step {
    :close(at) => {
      reply = world.warden.post_call(Server.places.set_closed(holes[at].place.id(), true))
      expect reply.status() == if holes[at].is_closed or open > minimum { 200 } else { 400 }
    }
    :reopen(at) => world.warden.send(Server.places.set_closed(holes[at].place.id(), false))
    :move(at, area) => {
      from = holes[at].place.parent()
      to = world.park().sites.filter(site => site.place is :area(_, _))[area].place
      reply = world.warden.post_call(Server.places.move(holes[at].place.id(), from.id(), to.id()))
      expect reply.status() == if is_released or from == to { 400 } else { 200 }
    }
    :set_minimum(wanted) if wanted > open => expect world.set_rhino_minimum(wanted) fails _
    :set_minimum(wanted) => {
      world.set_rhino_minimum(wanted)
      minimum = wanted
    }
    :restart => {
      kill()
      start([])
    }
  }
}

// Returns where each water hole's rhino is published.
fn checked_places(park: Park, minimum: Int) -> List<Place> {
  holes = park.sites.filter(site => site.is_hole())
  reports = anonymous().send(Server.visitors.browse(Search {})).reports.sorted_by(it => it.animals)
  expect reports.map(it => it.animals) == [1, 2, 3, 4, 5, 6, 7, 8, 9]
  for at, report in reports {
    expect holes[at].place.outward().has(report.place)
    expect holes.count(site => not site.is_closed and site.place.outward().has(report.place))
      >= minimum

    suspects = reports.count(it => it.place == report.place and not holes[it.animals - 1].is_closed)
    expect suspects >= minimum or minimum == 1
  }

  reports.map(report => report.place)
}
