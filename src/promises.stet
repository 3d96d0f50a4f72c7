// What rules.stet proves of the reports. None of this is ever run, and it's stated apart from the
// guards so that one slip can't change both.
part of state

spec fn State.hides_every_report(self) -> Bool {
  every id: Text {
    if @reports.row(id) is some(report) {
      @species.row(report.species_id) is some(species)
        and @park.cover(report.place) >= species.minimum
    }
  }
}

spec fn State.tells_the_truth(self) -> Bool {
  every id: Text {
    if @reports.row(id) is some(report) { @is_true(id, report) }
  }
}

pub spec fn State.is_true(self, id: Text, report: Report) -> Bool {
  @sighting_of(id) is some(seen)
    and report.species_id == seen.species_id
    and report.day == seen.day
    and report.animals == seen.animals
    and report.place.contains(seen.hole)
    and if seen.fixed_place is some(fixed) { report.place.contains(fixed) }
}

// A new report is at least as wide as its water hole is blurred to, and as its fixed location is.
spec fn blurs_each_release(before: State, after: State) -> Bool {
  every id: Text {
    if after.reports.row(id) is some(report) and before.reports.row(id) is none {
      after.is_blurred(id, report)
    }
  }
}

pub spec fn State.is_blurred(self, id: Text, report: Report) -> Bool {
  @sighting_of(id) is some(seen)
    and @blurred(seen.species_id, seen.hole) is some(narrowest)
    and report.place.contains(narrowest)
    and if seen.fixed_place is some(fixed) {
      @blurred(seen.species_id, fixed) is some(again) and report.place.contains(again)
    }
}

// Whatever happened while it waited, a rare animal's new report covers enough water holes that are
// still on the map and had water on its day, or else it's the whole park.
spec fn hides_each_release_in_its_day(before: State, after: State) -> Bool {
  every id: Text {
    if after.reports.row(id) is some(report) and before.reports.row(id) is none {
      after.has_enough_water(report)
    }
  }
}

pub spec fn State.has_enough_water(self, report: Report) -> Bool {
  @species.row(report.species_id) is some(species)
    and fixing.has_enough_water(@park, @openings, report.place, report.day, species.minimum)
}

// A location is fixed when a sighting arrives, and afresh only for a new species, water hole or
// day. What a move does to it is in `moves_faithfully`.
spec fn fixes_each_location(before: State, after: State) -> Bool {
  has_moved(before.park, after.park) or every id: Text {
    if after.sighting_of(id) is some(seen) {
      if before.sighting_of(id) is some(was)
          and (was.species_id, was.hole, was.day) == (seen.species_id, seen.hole, seen.day) {
        seen.fixed_place == was.fixed_place
      } else {
        after.is_freshly_fixed(seen)
      }
    }
  }
}

pub spec fn State.is_freshly_fixed(self, seen: Sighting) -> Bool {
  @species.row(seen.species_id) is some(species)
    and seen.fixed_place
      == fixing.fix_location(@park, @openings, seen.hole, seen.day, species.minimum)
}

spec fn has_moved(before: Park, after: Park) -> Bool {
  before.sites.size == after.sites.size
    and any i in 0..before.sites.size { before.sites[i].place != after.sites[i].place }
}

// A move changes the place of one water hole that no report covers, and takes its sightings along.
spec fn moves_faithfully(before: State, after: State) -> Bool {
  before.park.sites.size != after.park.sites.size or every i, was in before.park.sites {
    if after.park.sites[i].place != was.place {
      was.place is :hole(_, _, id)
        and after.park.sites[i].place is :hole(region, area, same_id)
        and id == same_id
        and after.park.sites[i] == Site { ..was, place: :hole(region, area, id) }
        and (every j, other in before.park.sites { j == i or after.park.sites[j] == other })
        and after.openings == before.openings
        and after.closings == before.closings
        and has_no_report_over(before, was.place)
        and takes_sightings_along(before, after, Move {
          from: was.place,
          to: :hole(region, area, id),
        })
    }
  }
}

spec fn has_no_report_over(db: State, hole: Place) -> Bool {
  every id: Text {
    if db.reports.row(id) is some(report) { not report.place.contains(hole) }
  }
}

// No sighting is added or lost, and only an unreleased one's places change.
pub spec fn takes_sightings_along(before: State, after: State, move: Move) -> Bool {
  every id: Text {
    if before.reports.row(id) is none {
      is_taken_along(before, after, id, move)
    } else {
      identical(after.sightings.row(id), before.sightings.row(id))
    }
  }
}

pub spec fn is_taken_along(before: State, after: State, id: Text, move: Move) -> Bool {
  was = before.sighting_of(id) else return after.sightings.row(id) is none
  after.sightings.row(id)?.owner == before.sightings.row(id)?.owner
    and after.sighting_of(id) is some(seen)
    and seen.hole == (if was.hole == move.from { move.to } else { was.hole })
    and seen.fixed_place == was.fixed_place.map(fixed => move.new_fixed_place(fixed))
    and (seen.species_id, seen.day, seen.time, seen.animals, seen.logged_at)
      == (was.species_id, was.day, was.time, was.animals, was.logged_at)
    and seen.story == was.story
    and seen.notes == was.notes
    and seen.held_because == was.held_because
}

// A water hole that reopens is given today's date.
spec fn dates_each_reopening(before: State, after: State, now: Moment) -> Bool {
  every site in after.park.sites {
    if is_dry(before.park, site.place) and is_wet(after.park, site.place) {
      after.openings.get(site.place.id()) == calendar.today(now)
    }
  }
}

// So is one that's listed, unless the log is empty.
spec fn dates_each_listing(before: State, after: State, now: Moment) -> Bool {
  before.sightings.size() == 0 or every site in after.park.sites {
    if site.is_hole()
        and not before.park.sites.any(it => it.place == site.place)
        and not has_moved(before.park, after.park) {
      after.openings.get(site.place.id()) == calendar.today(now)
    }
  }
}

// It keeps that date until it's reopened again, or taken off the map. Nothing else is dated.
spec fn remembers_openings(before: State, after: State, now: Moment) -> Bool {
  every id: Int {
    if after.openings.get(id) != before.openings.get(id) {
      after.openings.get(id) == calendar.today(now)
          and (before.park.sites.any(site => site.place.id() == id and site.is_closed)
            or before.sightings.size() > 0
              and times_listed(after.park, id) > times_listed(before.park, id))
        or times_listed(after.park, id) < times_listed(before.park, id)
    }
  }
}

// A water hole that closes is given today's date too.
spec fn dates_each_closing(before: State, after: State, now: Moment) -> Bool {
  every site in before.park.sites {
    if is_wet(before.park, site.place) and is_dry(after.park, site.place) {
      after.closings.get(site.place.id()) == calendar.today(now)
    }
  }
}

spec fn is_dry(park: Park, place: Place) -> Bool {
  park.sites.any(site => site.place == place)
    and park.sites.all(site => site.place != place or site.is_closed)
}

spec fn is_wet(park: Park, place: Place) -> Bool {
  park.sites.all(site => site.place != place or not site.is_closed)
}

spec fn times_listed(park: Park, id: Int) -> Int { park.sites.count(site => site.place.id() == id) }

pub spec fn State.sighting_of(self, id: Text) -> Sighting? {
  stored = try @sightings.row(id)
  stored.read(private_rows.read_as(stored.owner))
}

// When a water hole closes, every report is blurred again, and when a minimum rises, that species'
// are. No other change to the map or to a species touches a report.
spec fn follows_the_ground(before: State, after: State) -> Bool {
  has_closed = closed_holes(after.park) > closed_holes(before.park)
    or not has_moved(before.park, after.park) and any site in after.park.sites {
      site.is_closed and not before.park.sites.any(it => it.place == site.place and it.is_closed)
    }

  every id: Text {
    if before.reports.row(id) is some(report) {
      if has_closed or has_higher_minimum(before, after, report.species_id) {
        after.blurred(report.species_id, report.place) is some(place)
          and after.reports.row(id) == Report { ..report, place }
      } else if has_new_ground(before, after) {
        after.reports.row(id) == report
      } else {
        true
      }
    }
  }
}

// With the map and the species as they were, a change is a warden's decision on a single report.
spec fn changes_one_at_a_time(before: State, after: State) -> Bool {
  has_new_ground(before, after) or every id: Text {
    every other: Text {
      id == other
        or after.reports.row(id) == before.reports.row(id)
        or after.reports.row(other) == before.reports.row(other)
    }
  }
}

// Putting a report back is a decision of its own, so it never comes along with another change.
spec fn puts_back_on_purpose(before: State, after: State) -> Bool {
  every id: Text {
    if before.reports.row(id) is some(was) and after.reports.row(id) is some(report) {
      report.is_withdrawn or not was.is_withdrawn or report == Report { ..was, is_withdrawn: false }
    }
  }
}

spec fn has_new_ground(before: State, after: State) -> Bool {
  after.park != before.park or any id: Int { after.species.row(id) != before.species.row(id) }
}

spec fn closed_holes(park: Park) -> Int { park.sites.count(site => site.is_closed) }

spec fn has_higher_minimum(before: State, after: State, species_id: Int) -> Bool {
  before.species.row(species_id) is some(was)
    and after.species.row(species_id) is some(species)
    and species.minimum > was.minimum
}

// The narrowest location that this species may be given, starting from `place`.
pub spec fn State.blurred(self, species_id: Int, place: Place) -> Place? {
  blur(@park, place, (try @species.row(species_id)).minimum)
}

pub proof fn new_state_is_valid() {
  claim State {}.hides_every_report() and State {}.tells_the_truth()
}
