// A warden's decision on each sighting: to release it, or to hold it back.
import calls { Seen }
import time { Date }
import server/backend { Staff }
import server/private_rows { Private }
import ../share/calendar
import ../share/park { Place }
import ../share/wildlife { DelayDays, Minimum }
import ./access
import ./access { Logged }
import ./account
import ./places
import ./records { Reason, Report, Sighting, Story }
import ./sightings { Entry }
import ./state { State }
import ./stories

// A sighting as staff are shown it, released or not. It has all that a warden's decision depends
// on, so that's refused if any of this has changed since.
pub data ShownSighting {
  key id: Text,
  entry: Entry,
  ranger: Text,
  logged_on: Date,
  delay_days: DelayDays,
  minimum: Minimum,
  starting_place: Place,  // Its fixed location, which a move or a correction can change.
  narrowest: Place,  // What a warden is offered today. A released one's report has its own place.
  held_because: Text?,
}

pub fn ShownSighting.of(db: State, logged: Logged) -> ShownSighting {
  species = db.species_with_id(logged.sighting.species_id)
  ShownSighting {
    id: logged.id,
    entry: Entry.of(logged.sighting),
    ranger: account.name_of(db, logged.ranger_id),
    logged_on: calendar.today(logged.sighting.logged_at),
    delay_days: species.delay_days,
    minimum: species.minimum,
    starting_place: logged.sighting.starting_place(),
    narrowest: db.offer_for(logged.sighting),
    held_because: logged.sighting.held_because,
  }
}

const shown_at_once = 20

// The oldest of the sightings that are waiting for a decision. `log.to_do` counts them all.
export query queue(staff: Staff, db: State) -> List<ShownSighting> {
  unreleased = access.unreleased(db, access.warden(staff))
  waiting = unreleased.filter(it => it.sighting.held_because is none)
  waiting[..min(waiting.size, shown_at_once)].map(it => ShownSighting.of(db, it))
}

// `place_id` is the location to publish, which may be wider than the species needs.
export mutation release(
  staff: Staff,
  edit db: State,
  seen: Seen<ShownSighting>,
  place_id: Int,
  story: Story,
) {
  Logged { id, sighting, .. } = undecided(staff, db, seen)
  place = db.park.place(place_id) else fail places.gone()
  narrowest = db.offer_for(sighting)
  if not place.contains(narrowest) {
    message = "To hide this animal, choose {db.park.name_of(narrowest)} or a place around it."
    fail calls.invalid(message, field: "place_id")
  }

  stories.check_can_publish(db, sighting.species_id, story)
  db.reports.insert(id, Report.of(sighting, place, story))
}

// Takes a sighting out of the queue, until it's corrected or a warden releases it after all.
export mutation hold(staff: Staff, edit db: State, seen: Seen<ShownSighting>, reason: Reason) {
  Logged { id, ranger_id, sighting } = undecided(staff, db, seen)
  db.sightings.put(id, Private(ranger_id, Sighting { ..sighting, held_because: reason }))
}

fn undecided(staff: Staff, db: State, seen: Seen<ShownSighting>) -> Logged {
  logged = access.sighting_to_change(db, access.warden(staff), seen.value.id)
  seen.check_unchanged(ShownSighting.of(db, logged))
  logged
}
