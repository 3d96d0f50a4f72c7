// The phone's one copy of a sighting that a ranger has begun and not logged. Like the outbox it's
// in `:unsent`, which is each account's own, and outlasts a crash and the end of a session.
import editing { Draft }
import json { Json }
import ../../src/sightings { Entry }

// What each field showed, whether or not that could be logged.
pub data HalfTyped {
  species_id: Text,
  animals: Text,
  hole_id: Text,
  day: Text,
  time: Text,
  story: Text,
  notes: Text,
  typed_at: Moment,
}

pub HalfTyped is Json { is_saved = true }

pub fn HalfTyped.of(draft: Draft<Entry>, typed_at: Moment) -> HalfTyped {
  HalfTyped {
    species_id: draft.species_id.text(),
    animals: draft.animals.text(),
    hole_id: draft.hole_id.text(),
    day: draft.day.text(),
    time: draft.time.text(),
    story: draft.story.text(),
    notes: draft.notes.text(),
    typed_at,
  }
}

pub fn HalfTyped.fill(self, edit draft: Draft<Entry>) {
  editing.enter(edit draft.species_id, @species_id)
  editing.enter(edit draft.animals, @animals)
  editing.enter(edit draft.hole_id, @hole_id)
  editing.enter(edit draft.day, @day)
  editing.enter(edit draft.time, @time)
  editing.enter(edit draft.story, @story)
  editing.enter(edit draft.notes, @notes)
}

pub const key = "half-typed sighting"

pub fn read() -> HalfTyped? { json.try_decode<HalfTyped>(try Storage.get(:unsent, key)) }

// Returns false if the phone's storage is full or turned off.
pub fn store(typed: HalfTyped) -> Bool { Storage.set(:unsent, key, json.encode(typed)) }

pub fn erase() { _ = Storage.set(:unsent, key, none) }
