// A species, and how its sightings are protected. All of this is public.
import json { Json }

// A form shows the message that follows each `where`.
pub type SpeciesName = Text
  where not it.is_blank() and it.char_count() <= 60, "Enter a name of up to 60 characters."

pub type About = Text where it.char_count() <= 300, "Keep this to 300 characters."
pub type DelayDays = Int where 0 <= it <= 3650, "Choose a delay of 0 to 3,650 days."

// How many water holes a sighting has to hide among.
pub type Minimum = Int where it >= 1, "A sighting is always at one water hole at least."

// The kind of track that an animal leaves, which the page draws as its emblem.
pub table Spoor | label: Str {
  hoof          | "Cloven hoof"
  round_hoof    | "Round hoof"
  paw           | "Paw"
  three_toes    | "Three toes"
  pad           | "Round pad"
  claw          | "Claws"
}

pub data Species {
  name: SpeciesName,
  about: About = "",
  spoor: Spoor = :hoof,
  delay_days: DelayDays,
  minimum: Minimum,
}

pub Species is Json
