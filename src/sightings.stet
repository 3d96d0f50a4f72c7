// How a ranger logs a sighting, and corrects or deletes it.
import calls { Edit, Seen }
import time { Date, TimeOfDay }
import server/backend { Tx, User }
import server/private_rows { Private }
import ../share/accepting
import ./access
import ./access { Ranger }
import ./records { FieldNotes, HeadCount, Sighting, Story }
import ./state { State, max_unreleased }

// What a ranger fills in.
pub data Entry {
  species_id: Int,
  hole_id: Int,
  day: Date,
  time: TimeOfDay,
  animals: HeadCount = 1,
  story: Story = "",
  notes: FieldNotes = "",
}

pub fn Entry.of(sighting: Sighting) -> Entry {
  Sighting { species_id, hole, day, time: at, animals, story, notes, .. } = sighting
  Entry { species_id, hole_id: hole.id(), day, time: at, animals, story, notes }
}

// For a tab that's still on an earlier release. The page now calls `deliveries.deliver`.
export mutation add(user: User, edit db: State, edit tx: Tx, entry: Entry) -> Text {
  save_new(access.ranger(user), edit db, edit tx, entry)
}

// Returns the sighting's id.
pub fn save_new(ranger: Ranger, edit db: State, edit tx: Tx, entry: Entry) -> Text {
  check_has_room(db, ranger.id)
  accepting.check_was_open(db.park, db.closings, entry.hole_id, entry.day)
  id = tx.new_id()
  db.sightings.insert(id, Private(ranger.id, db.with_fixed_place(checked(db, entry, tx.now))))
  id
}

// A sighting that was held back returns to the wardens' queue. That erases the warden's reason, so
// it has to be the one that the caller was shown.
export mutation correct(
  user: User,
  edit db: State,
  edit tx: Tx,
  id: Text,
  held_because: Seen<Text?>,
  change: Edit<Entry>,
) -> Entry {
  saved = access.sighting_to_change(db, access.ranger(user), id)
  held_because.check_unchanged(saved.sighting.held_because)
  was = saved.sighting
  corrected = change.over(Entry.of(was))

  // If an earlier version closed its water hole, there's no closing day to hold a new day to.
  is_redated = corrected.day != was.day and db.closings.has(corrected.hole_id)
  if corrected.hole_id != was.hole.id() or is_redated {
    accepting.check_was_open(db.park, db.closings, corrected.hole_id, corrected.day)
  }

  typed = Sighting { ..checked(db, corrected, tx.now), logged_at: was.logged_at }
  sighting = if typed.fixed_for() == was.fixed_for() {
    Sighting { ..typed, fixed_place: was.fixed_place }
  } else {
    db.with_fixed_place(typed)
  }

  db.sightings.put(id, Private(saved.ranger_id, sighting))
  corrected
}

export mutation delete(user: User, edit db: State, id: Text, seen: Seen<Entry>) {
  saved = access.sighting_to_change(db, access.ranger(user), id)
  seen.check_unchanged(Entry.of(saved.sighting))
  db.sightings.remove(id)
}

fn check_has_room(db: State, ranger_id: Text) {
  if db.unreleased_by(ranger_id) >= max_unreleased {
    fail calls.invalid(
      "You have {max_unreleased.with_commas()} unreleased sightings. Ask a warden to review them."
    )
  }
}

fn checked(db: State, entry: Entry, now: Moment) -> Sighting {
  Entry { species_id, hole_id, day, time: at, animals, story, notes } = entry
  if not db.species.has(species_id) {
    fail calls.invalid("Choose one of the park's species.", field: "species_id")
  }

  hole = db.park.place(hole_id) else :park
  if hole is not :hole(_, _, _) {
    fail calls.invalid("Choose one of the park's water holes.", field: "hole_id")
  }

  accepting.check_has_come(day, at, now)
  Sighting { species_id, hole, day, time: at, animals, story, notes, logged_at: now }
}
