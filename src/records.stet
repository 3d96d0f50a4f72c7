// The rows that are saved for each sighting.
import time { Date, TimeOfDay }
import ../share/park { Place }

pub type HeadCount = Int where 1 <= it <= 100_000, "Enter how many you saw, from 1 to 100,000."
pub type Story = Text where it.char_count() <= 400, "Keep the story to 400 characters."
pub type FieldNotes = Text where it.char_count() <= 2_000, "Keep the notes to 2,000 characters."

// What a ranger saw, and exactly where. `story` is their suggestion for what visitors will read.
pub data Sighting {
  species_id: Int,
  hole: Place,
  day: Date,
  time: TimeOfDay,
  animals: HeadCount,
  story: Story,
  notes: FieldNotes,
  logged_at: Moment,
}
