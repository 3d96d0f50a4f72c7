// This poacher keeps a diary of which water holes were dry or unlisted on each day, and rules those
// out for a report's own day. They strike once, at the release. For one who goes on reading the
// reports afterwards, see poacher_with_todays_map.tests.
import calls { Seen }
import time { Date }
import server/scenarios { wait }
import ../share/calendar { day }
import ../share/park { Place, PlaceName }
import ./main { play }
import ./offer_model { Rhino, fixed_on_arrival, follow_moves }
import ./releases
import ./sightings { Entry }
import ./world { World, roomy_world }

with scenarios

type HoleNumber = Int where 0 <= it < 10
type SmallMinimum = Int where 1 <= it <= 5
type DaysAgo = Int where 0 <= it <= 2

type Step =
  | dry_up(HoleNumber)
  | fill(HoleNumber)
  | rains
  | list_beside(HoleNumber)
  | move_beside(HoleNumber, HoleNumber)
  | delete(HoleNumber)
  | set_minimum(SmallMinimum)
  | next_day

type Steps = List<Step> where it.size <= 5
type Drought = List<HoleNumber> where it.size <= 4

// What a poacher has noted: the id of each water hole that was dry or not yet listed, with each day
// on which it was. One that was listed while the log was empty counts as always listed.
data Diary { today: Date, minimum: SmallMinimum, dry: List<(Int, Date)> = [] }

test "a poacher who knows where there was water that day is left with enough of it" (
  drought: Drought,
  before_logging: Steps,
  days_ago: DaysAgo,
  before_release: Steps,
  is_log_empty: Bool,
) {
  set_time_limit(5m)
  steps = drought.map(i => Step.dry_up(i)) + before_logging
  watch(steps, days_ago, before_release, is_log_empty: is_log_empty)
}

test "that's so when a water hole is listed in place of one that has dried up" {
  steps: List<Step> = [:dry_up(4), :next_day, :list_beside(4), :next_day]
  watch(steps, each(0, 1, 2), [], is_log_empty: each(false, true))
}

test "that's so when a water hole fills twice, or the park is left with too few" {
  twice: List<Step> = [:dry_up(4), :rains, :next_day, :dry_up(4), :next_day, :rains, :next_day]
  watch(twice, each(0, 1, 2), [:list_beside(4), :set_minimum(2)])

  six: List<Step> = [:dry_up(0), :dry_up(3), :dry_up(6), :rains, :dry_up(1), :dry_up(4), :dry_up(7)]
  watch(six + [:set_minimum(5)], 0, [:rains])
}

test "that's so when a water hole is moved out of an area that had just enough that day" {
  drought: List<Step> = [:dry_up(7), :next_day, :rains, :next_day]
  moving = Step.move_beside(9, each(0, 3))
  watch(drought, 2, [moving])
  watch(drought + [moving], 2, [])
}

test "that's so when the rains follow a deletion, or come before a higher minimum" {
  watch([:dry_up(6)], 0, [:delete(each(7, 8)), :next_day, :rains])
  watch([:set_minimum(1), :dry_up(1), :dry_up(2)], 0, [:next_day, :rains, :set_minimum(3)])
}

// A rhino is logged at each open water hole, and all are released as narrowly as the app allows.
fn watch(
  before_logging: [Step],
  days_ago: DaysAgo,
  before_release: [Step],
  is_log_empty: Bool = true,
) {
  play(() => {
    world = roomy_world()
    if not is_log_empty { _ = world.log(world.elephant_at("Goas")) }
    var diary = Diary { today: day("2027-03-01"), minimum: 3 }
    for step in before_logging { take_step(world, step, edit diary) }

    seen_on = diary.today.plus_days(-days_ago) else never
    var rhinos = log_at_every_open_hole(world, diary, seen_on)
    (logged, at_first) = (rhinos.size, copy diary)
    keep_waiting(world, before_release, edit rhinos, edit diary)
    reported = rhinos.map(it => release_as_offered(world, it))

    // They're hidden by what the poacher knew when they were logged, and by what they know now.
    expect_hidden_from(at_first, rhinos, reported, seen_on, deleted: logged - rhinos.size)
    expect_hidden_from(diary, rhinos, reported, seen_on)

    (map, dry) = (world.park(), diary.dry_since(seen_on))
    expect reported == rhinos.map(it => it.offer(map, dry, diary.minimum))
  })
}

fn Diary.dry_since(self, first: Date) -> List<Int> {
  @dry.filter(it => it.1 >= first).map(it => it.0)
}

fn log_at_every_open_hole(world: World, diary: Diary, seen_on: Date) -> List<Rhino> {
  map = world.park()
  map.sites.filter(site => site.is_open_hole()).map(site => Rhino {
    id: world.log(Entry { ..world.rhino_at(site.name), day: seen_on }),
    hole_id: site.place.id(),
    fixed: fixed_on_arrival(map, diary.dry_since(seen_on), site.place, diary.minimum),
  })
}

// A rhino whose water hole is deleted goes with it.
fn keep_waiting(world: World, steps: [Step], edit rhinos: List<Rhino>, edit diary: Diary) {
  for step in steps {
    was = world.park()
    take_step(world, step, edit diary)
    latest = world.park()
    rhinos.retain(it => latest.site(it.hole_id) is not none)
    follow_moves(edit rhinos, was, latest)
  }
}

fn release_as_offered(world: World, rhino: Rhino) -> Place {
  seen = world.seen(rhino.id)
  world.warden.send(Server.releases.release(seen, seen.value.narrowest.id(), ""))
  seen.value.narrowest
}

// `reported` has each rhino's location. Any of the `deleted` water holes might have given it too.
fn expect_hidden_from(
  known: Diary,
  rhinos: [Rhino],
  reported: [Place],
  seen_on: Date,
  deleted: Int = 0,
) {
  for place in reported {
    var suspects = deleted
    for i, rhino in rhinos {
      suspects += Int(reported[i] == place and not known.dry.has((rhino.hole_id, seen_on)))
    }

    expect suspects >= known.minimum or known.minimum == 1 or place is :park
  }
}

// A step that would leave the park too small, or is for a water hole that has gone, is passed over.
fn take_step(world: World, step: Step, edit diary: Diary) {
  park = world.park()
  holes = park.sites.filter(site => site.is_hole())
  match step {
    :dry_up(i) | :fill(i) | :list_beside(i) | :delete(i) if i >= holes.size => {}
    :move_beside(i, other) if max(i, other) >= holes.size => {}
    :dry_up(i) => if park.cover(:park) > diary.minimum { world.close([holes[i].name]) }
    :fill(i) => world.reopen([holes[i].name])
    :rains => for site in holes.filter(it => it.is_closed) { world.reopen([site.name]) }
    // Only one where nothing was seen can be deleted, so its sightings go first.
    :delete(i) => if park.cover(:park) > diary.minimum {
      for it in world.queue().filter(it => it.entry.hole_id == holes[i].place.id()) {
        world.warden.send(Server.sightings.delete(it.id, Seen.of(it.entry)))
      }

      world.delete(holes[i].name)
    }
    :list_beside(i) => {
      name = PlaceName.of("Pan {park.sites.map(it => it.place.id()).max() else 0}") else never
      world.list(name, park.name_of(holes[i].place.parent()))
      listed = world.id_of(name)
      if not world.queue().is_empty() {
        for days_ago in 0..=7 {
          diary.dry.push((listed, diary.today.plus_days(-days_ago) else never))
        }
      }
    }
    :move_beside(i, other) => if holes[i].place.parent() != holes[other].place.parent() {
      world.move(holes[i].name, park.name_of(holes[other].place.parent()))
    }
    :set_minimum(minimum) => if minimum <= park.cover(:park) {
      world.set_rhino_minimum(minimum)
      diary.minimum = minimum
    }
    :next_day => {
      wait(24h)
      diary.today = diary.today.plus_days(1) else never
    }
  }

  for site in world.park().sites.filter(it => it.is_closed) {
    diary.dry.push((site.place.id(), diary.today))
  }
}
