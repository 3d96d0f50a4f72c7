// The rows that are saved for each sighting.
import time { Date, TimeOfDay }
import ../share/fixing { FixedFor }
import ../share/moving { Move }
import ../share/park { Place }

pub type HeadCount = Int where 1 <= it <= 100_000, "Enter how many you saw, from 1 to 100,000."
pub type Story = Text where it.char_count() <= 400, "Keep the story to 400 characters."
pub type FieldNotes = Text where it.char_count() <= 2_000, "Keep the notes to 2,000 characters."

pub type Reason = Text
  where not it.is_blank() and it.char_count() <= 400,
    "Tell the ranger why, in up to 400 characters."

// What a ranger saw, and exactly where. `story` is their suggestion for what visitors will read.
pub data Sighting {
  species_id: Int,
  hole: Place,
  day: Date,
  time: TimeOfDay,
  animals: HeadCount,
  story: Story,
  notes: FieldNotes,
  logged_at: Moment,  // when it reached the server
  held_because: Reason? = none,
  // No report of it is narrower than this. It's none if an earlier version saved the sighting.
  fixed_place: Place? = none,
} where fixed_place is none or fixed_place?.contains(hole) == true

pub fn Sighting.fixed_for(self) -> FixedFor {
  FixedFor { species_id: @species_id, hole: @hole, day: @day }
}

// The place that its release is blurred from.
pub fn Sighting.starting_place(self) -> Place { @fixed_place else @hole }

pub fn Sighting.after(self, move: Move) -> Sighting {
  fixed_place = @fixed_place.map(fixed => move.new_fixed_place(fixed))
  Sighting { ..self, hole: move.new_place(@hole), fixed_place }
}

// What became of a sighting that was logged on a phone. This outlasts the sighting, so it has none
// of its details.
pub type Receipt = arrived(sighting_id: Text, revision: Int) | discarded

// What a warden has released of a sighting. It has no water hole, time of day or ranger, so nothing
// that's worked out from reports can give those away.
pub data Report {
  species_id: Int,
  place: Place,
  day: Date,
  animals: HeadCount,
  story: Story,
  is_withdrawn: Bool = false,
}

pub fn Report.of(sighting: Sighting, place: Place, story: Story) -> Report {
  Sighting { species_id, day, animals, .. } = sighting
  Report { species_id, place, day, animals, story }
}

pub fn Report.is_true_to(self, sighting: Sighting) -> Bool {
  (@species_id, @day, @animals) == (sighting.species_id, sighting.day, sighting.animals)
    and @place.contains(sighting.starting_place())
}
