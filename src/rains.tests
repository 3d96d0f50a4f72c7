// What a warden is offered when the map or the minimum changes between a sighting and its release.
import calls { Seen }
import tasks
import time { Date }
import server/scenarios { kill, start, wait }
import ../share/blur { blur }
import ../share/calendar { day }
import ../share/park { Park, Place, PlaceName, with_closed }
import ../share/wildlife { Species }
import ./main { play }
import ./places
import ./releases
import ./sightings { Entry, at }
import ./visitors { public_places }
import ./world { World, fixed_after_move, roomy_world }

with scenarios

fn rhino_on(world: World, hole: Str, seen_on: Str) -> Text {
  world.log(Entry { ..world.rhino_at(hole), day: day(seen_on) })
}

test "reopening water holes doesn't narrow a sighting that's waiting" {
  play(() => {
    world = roomy_world()
    world.close(["Koinachas", "Twee Palms"])
    (first, second) = (world.log(world.rhino_at("Chudop")), world.log(world.rhino_at("Goas")))
    world.reopen(["Koinachas", "Twee Palms"])
    kill()
    start([])
    expect world.offered(first) == "East" and world.offered(second) == "East"

    refusal = "To hide this animal, choose East or a place around it."
    expect world.release(first, "Namutoni") fails e and e.message == refusal
    expect world.release(second, "Halali") fails e and e.message == refusal
    world.correct(first, it => Entry { ..it, animals: 3 })
    expect world.offered(first) == "East"
  })
}

test "a sighting that's logged after the rains hides among the water of its own day" {
  play(() => {
    world = roomy_world()
    world.close(["Koinachas", "Twee Palms"])
    wait(24h * 9)
    world.reopen(["Koinachas", "Twee Palms"])
    wait(48h)
    cases = [
      ("Chudop", "2027-03-05", "East"),
      ("Goas", "2027-03-05", "East"),
      ("Klippan", "2027-03-05", "Dolomite"),
      ("Chudop", "2027-03-10", "East"),
      ("Chudop", "2027-03-11", "Namutoni"),
    ]

    for (hole, seen_on, place) in cases {
      expect world.offered(rhino_on(world, hole, seen_on)) == place
    }

    elephant = Entry { ..world.rhino_at("Koinachas"), species_id: world.elephant_id }
    expect world.offered(world.log(Entry { ..elephant, day: day("2027-03-10") })) == "Koinachas"
  })
}

test "listing water holes doesn't narrow a sighting that's waiting" {
  play(() => {
    world = roomy_world()
    world.list("Otjovasandu", "West")
    world.list("Renostervlei", "Otjovasandu")
    id = world.log(world.rhino_at("Renostervlei"))
    world.list("Jakkalswater", "Otjovasandu")
    world.list("Okawao", "Otjovasandu")
    expect world.offered(id) == "West"

    wait(24h)
    expect world.offered(rhino_on(world, "Renostervlei", "2027-03-02")) == "Otjovasandu"
  })
}

test "a water hole is no cover for the day of its listing, or for an earlier one" {
  play(() => {
    world = roomy_world()
    world.list("Otjovasandu", "West")
    world.list("Renostervlei", "Otjovasandu")
    _ = world.log(world.elephant_at("Goas"))
    wait(38h)  // It's now 01:00 on the 3rd in Namibia, and still the 2nd in UTC.
    world.list("Jakkalswater", "Otjovasandu")
    world.list("Okawao", "Otjovasandu")
    wait(48h)
    late = ["2027-03-02", "2027-03-03", "2027-03-04"].map(it => rhino_on(world, "Renostervlei", it))
    expect late.map(id => world.offered(id)) == ["West", "West", "Otjovasandu"]

    // The rest of the map was listed while the log was empty.
    expect world.offered(rhino_on(world, "Chudop", "2027-02-01")) == "Namutoni"
  })
}

test "a waiting sighting follows the minimum, but never below where it was logged" {
  play(() => {
    world = roomy_world()
    id = world.log(world.rhino_at("Chudop"))
    world.set_rhino_minimum(4)
    expect world.offered(id) == "The whole park"
    world.set_rhino_minimum(1)
    expect world.offered(id) == "Namutoni"

    world.set_rhino_minimum(3)
    world.correct(id, it => Entry { ..it, hole_id: world.id_of("Klippan") })
    expect world.offered(id) == "Dolomite"
  })
}

test "a location is fixed afresh by a new species, water hole or day, and by nothing else" {
  play(() => {
    world = roomy_world()
    entry = world.rhino_at("Chudop")
    (corrected, place) = each(
      (Entry { ..entry, species_id: world.elephant_id }, "Chudop"),
      (Entry { ..entry, hole_id: world.id_of("Goas") }, "Halali"),
      (Entry { ..entry, day: day("2027-02-28") }, "Namutoni"),
      (Entry { ..entry, time: at(7, 0), animals: 1, story: "", notes: "" }, "The whole park"),
    )

    world.set_rhino_minimum(4)
    id = world.log(entry)
    world.set_rhino_minimum(3)
    world.warden.send(Server.releases.hold(world.seen(id), "Are you sure?"))
    world.correct(id, _ => corrected)
    expect world.offered(id) == place
  })
}

test "a reopening counts from Namibia's date, outlasts a restart, and is made just once" {
  play(() => {
    world = roomy_world()
    world.close(["Koinachas"])
    wait(14h)  // It's now 01:00 on the 2nd in Namibia, and still the 1st in UTC.
    world.reopen(["Koinachas"])
    kill()
    start([])
    wait(48h)
    world.reopen(["Koinachas"])
    expect world.offered(rhino_on(world, "Chudop", "2027-03-02")) == "East"
    expect world.offered(rhino_on(world, "Chudop", "2027-03-03")) == "Namutoni"
  })
}

test "a sighting from a day with too little water is released as the whole park" {
  play(() => {
    world = roomy_world()
    world.set_rhino_minimum(9)
    for hole in ["Koinachas", "Goas"] {
      world.close([hole])
      world.reopen([hole])
    }

    id = rhino_on(world, "Chudop", "2027-02-28")
    expect world.offered(id) == "The whole park"
    world.warden.send(Server.releases.release(world.seen(id), 0, ""))
    world.change_rhino(it => Species { ..it, delay_days: 0 })
    expect public_places() == ["The whole park"]
  })
}

test "a waiting rhino isn't hidden among a water hole that has been deleted" {
  play(() => {
    world = roomy_world()
    world.close(["Goas"])
    wait(48h)
    ids = ["Salvadora", "Chudop", "Klippan"].map(it => rhino_on(world, it, "2027-03-02"))
    expect ids.map(id => world.offered(id)) == ["Halali", "Namutoni", "Dolomite"]

    world.delete("Nuamses")
    wait(48h)
    world.reopen(["Goas"])
    expect ids.map(id => world.offered(id)) == ["East", "East", "Dolomite"]
    kill()
    start([])
    expect ids.map(id => world.offered(id)) == ["East", "East", "Dolomite"]
    expect world.release(ids[0], "Halali") fails e
      and e.message == "To hide this animal, choose East or a place around it."

    world.delete("Rietfontein")
    world.list("Okawao", "Halali")
    expect ids.map(id => world.offered(id)) == ["East", "East", "Dolomite"]
  })
}

test "a minimum that's raised after the rains counts the water of the sighting's own day" {
  play(() => {
    world = roomy_world()
    world.set_rhino_minimum(1)
    world.close(["Rateldraf", "Duineveld"])
    wait(48h)
    ids = ["Klippan", "Goas"].map(it => rhino_on(world, it, "2027-03-02"))
    wait(48h)
    world.reopen(["Rateldraf", "Duineveld"])
    world.set_rhino_minimum(3)
    expect ids.map(id => world.offered(id)) == ["The whole park", "The whole park"]
    world.set_rhino_minimum(1)
    expect ids.map(id => world.offered(id)) == ["Klippan", "Goas"]
  })
}

test "a waiting rhino is offered no narrower than one that's logged now for its day" {
  play(() => {
    world = roomy_world()
    ids = [world.log(world.rhino_at("Chudop")), world.log(world.elephant_at("Koinachas"))]
    wait(24h)
    world.close(["Koinachas"])
    wait(24h)
    world.reopen(["Koinachas"])
    expect world.offered(world.log(world.rhino_at("Chudop"))) == "East"
    expect ids.map(id => world.offered(id)) == ["East", "Koinachas"]
  })
}

test "a sighting that races the rains is fixed for the drought, whichever comes first" {
  play(() => {
    simulate(only: [], () => {
      world = roomy_world()
      world.close(["Koinachas"])
      logging = Server.sightings.add(world.rhino_at("Chudop"))
      reopening = Server.places.set_closed(world.id_of("Koinachas"), false)
      replies = tasks.map_index(2, i => {
        if i == 0 { world.ranger.post_call(logging) } else { world.warden.post_call(reopening) }
      })

      expect replies.all(reply => reply.status() == 200)
      expect world.offered(world.queue()[0].id) == "East"
    })
  })
}

type HoleNumber = Int where 0 <= it < 10
type SmallMinimum = Int where 1 <= it <= 5
type DaysAgo = Int where 0 <= it <= 2

type Step =
  | dry_up(HoleNumber)
  | fill(HoleNumber)
  | rains
  | list_beside(HoleNumber)
  | move_beside(HoleNumber, HoleNumber)
  | delete(HoleNumber)
  | set_minimum(SmallMinimum)
  | next_day

type Steps = List<Step> where it.size <= 5
type Drought = List<HoleNumber> where it.size <= 4

// What a poacher has noted: the id of each water hole that was dry or not yet listed, with each day
// on which it was. One that was listed while the log was empty counts as always listed.
data Diary { today: Date, minimum: SmallMinimum, dry: List<(Int, Date)> = [] }

test "a poacher who knows where there was water that day is left with enough of it" (
  drought: Drought,
  before_logging: Steps,
  days_ago: DaysAgo,
  before_release: Steps,
  is_log_empty: Bool,
) {
  set_time_limit(5m)
  steps = drought.map(i => Step.dry_up(i)) + before_logging
  watch(steps, days_ago, before_release, is_log_empty: is_log_empty)
}

test "that's so when a water hole is listed in place of one that has dried up" {
  steps: List<Step> = [:dry_up(4), :next_day, :list_beside(4), :next_day]
  watch(steps, each(0, 1, 2), [], is_log_empty: each(false, true))
}

test "that's so when a water hole fills twice, or the park is left with too few" {
  twice: List<Step> = [:dry_up(4), :rains, :next_day, :dry_up(4), :next_day, :rains, :next_day]
  watch(twice, each(0, 1, 2), [:list_beside(4), :set_minimum(2)])

  six: List<Step> = [:dry_up(0), :dry_up(3), :dry_up(6), :rains, :dry_up(1), :dry_up(4), :dry_up(7)]
  watch(six + [:set_minimum(5)], 0, [:rains])
}

test "that's so when a water hole is moved out of an area that had just enough that day" {
  drought: List<Step> = [:dry_up(7), :next_day, :rains, :next_day]
  moving = Step.move_beside(9, each(0, 3))
  watch(drought, 2, [moving])
  watch(drought + [moving], 2, [])
}

test "that's so when the rains follow a deletion, or come before a higher minimum" {
  watch([:dry_up(6)], 0, [:delete(each(7, 8)), :next_day, :rains])
  watch([:set_minimum(1), :dry_up(1), :dry_up(2)], 0, [:next_day, :rains, :set_minimum(3)])
}

// A rhino is logged at each open water hole, and all are released as narrowly as the app allows.
fn watch(
  before_logging: [Step],
  days_ago: DaysAgo,
  before_release: [Step],
  is_log_empty: Bool = true,
) {
  play(() => {
    world = roomy_world()
    if not is_log_empty { _ = world.log(world.elephant_at("Goas")) }
    var diary = Diary { today: day("2027-03-01"), minimum: 3 }
    for step in before_logging { take_step(world, step, edit diary) }

    seen_on = diary.today.plus_days(-days_ago) else never
    map = world.park()
    var rhinos = map.sites.filter(site => site.is_open_hole()).map(site => Rhino {
      id: rhino_on(world, site.name, "{seen_on}"),
      hole_id: site.place.id(),
      fixed: diary.fixed_on_arrival(map, site.place, seen_on),
    })

    (logged, at_first) = (rhinos.size, copy diary)
    for step in before_release {
      was = world.park()
      take_step(world, step, edit diary)
      latest = world.park()
      rhinos.retain(it => latest.site(it.hole_id) is not none)
      for site in was.sites {
        to = latest.place(site.place.id()) else continue
        if to != site.place {
          for edit rhino in rhinos { rhino.fixed = fixed_after_move(rhino.fixed, site.place, to) }
        }
      }
    }

    var reported = List<Place>()
    for rhino in rhinos {
      seen = world.seen(rhino.id)
      world.warden.send(Server.releases.release(seen, seen.value.narrowest.id(), ""))
      reported.push(seen.value.narrowest)
    }

    // That's so by what the poacher knew when they were logged, and by what they know now.
    for (known, deleted) in [(at_first, logged - rhinos.size), (copy diary, 0)] {
      for place in reported {
        var suspects = deleted
        for i, rhino in rhinos {
          suspects += Int(reported[i] == place and not known.dry.has((rhino.hole_id, seen_on)))
        }

        expect suspects >= known.minimum or known.minimum == 1 or place is :park
      }
    }

    // Each is the wider of what its fixed location gives and what a new arrival would, and no more.
    now = world.park()
    for i, rhino in rhinos {
      afresh = diary.fixed_on_arrival(now, now.place(rhino.hole_id) else never, seen_on)
      offers = [rhino.fixed, afresh].map(it => blur(now, it, diary.minimum) else never)
      expect reported[i] == offers.min_by(it => it.outward().size)
    }
  })
}

data Rhino { id: Text, hole_id: Int, fixed: Place }

fn Diary.fixed_on_arrival(self, map: Park, hole: Place, seen_on: Date) -> Place {
  dry_since = @dry.filter(it => it.1 >= seen_on).map(it => it.0)
  if @minimum == 1 { hole } else { blur(with_closed(map, dry_since), hole, @minimum) else :park }
}

// A step that would leave the park too small, or is for a water hole that has gone, is passed over.
fn take_step(world: World, step: Step, edit diary: Diary) {
  park = world.park()
  holes = park.sites.filter(site => site.is_hole())
  match step {
    :dry_up(i) | :fill(i) | :list_beside(i) | :delete(i) if i >= holes.size => {}
    :move_beside(i, other) if max(i, other) >= holes.size => {}
    :dry_up(i) => if park.cover(:park) > diary.minimum { world.close([holes[i].name]) }
    :fill(i) => world.reopen([holes[i].name])
    :rains => for site in holes.filter(it => it.is_closed) { world.reopen([site.name]) }
    // Only one where nothing was seen can be deleted, so its sightings go first.
    :delete(i) => if park.cover(:park) > diary.minimum {
      for it in world.queue().filter(it => it.entry.hole_id == holes[i].place.id()) {
        world.warden.send(Server.sightings.delete(it.id, Seen.of(it.entry)))
      }

      world.delete(holes[i].name)
    }
    :list_beside(i) => {
      name = PlaceName.of("Pan {park.sites.map(it => it.place.id()).max() else 0}") else never
      world.list(name, park.name_of(holes[i].place.parent()))
      listed = world.id_of(name)
      if not world.queue().is_empty() {
        for days_ago in 0..=7 {
          diary.dry.push((listed, diary.today.plus_days(-days_ago) else never))
        }
      }
    }
    :move_beside(i, other) => if holes[i].place.parent() != holes[other].place.parent() {
      world.move(holes[i].name, park.name_of(holes[other].place.parent()))
    }
    :set_minimum(minimum) => if minimum <= park.cover(:park) {
      world.set_rhino_minimum(minimum)
      diary.minimum = minimum
    }
    :next_day => {
      wait(24h)
      diary.today = diary.today.plus_days(1) else never
    }
  }

  for site in world.park().sites.filter(it => it.is_closed) {
    diary.dry.push((site.place.id(), diary.today))
  }
}
