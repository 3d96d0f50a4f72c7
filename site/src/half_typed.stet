// Keeps the sighting that a ranger has begun and not logged. Like the outbox it's in `:unsent`,
// which is each account's own, and outlasts a crash and the end of a session.
import editing { Draft }
import json { Json }
import notices
import storage
import ../../src/sightings { Entry }

// What each field showed, whether or not that could be logged.
pub data HalfTyped {
  species_id: Text,
  animals: Text,
  hole_id: Text,
  day: Text,
  time: Text,
  story: Text,
  notes: Text,
  typed_at: Moment,
}

pub HalfTyped is Json { is_saved = true }

fn HalfTyped.of(draft: Draft<Entry>, typed_at: Moment) -> HalfTyped {
  HalfTyped {
    species_id: draft.species_id.text(),
    animals: draft.animals.text(),
    hole_id: draft.hole_id.text(),
    day: draft.day.text(),
    time: draft.time.text(),
    story: draft.story.text(),
    notes: draft.notes.text(),
    typed_at,
  }
}

pub fn HalfTyped.fill(self, edit draft: Draft<Entry>) {
  editing.enter(edit draft.species_id, @species_id)
  editing.enter(edit draft.animals, @animals)
  editing.enter(edit draft.hole_id, @hole_id)
  editing.enter(edit draft.day, @day)
  editing.enter(edit draft.time, @time)
  editing.enter(edit draft.story, @story)
  editing.enter(edit draft.notes, @notes)
}

const key = "half-typed sighting"

fn read() -> HalfTyped? { json.try_decode<HalfTyped>(try Storage.get(:unsent, key)) }

pub fn erase() { _ = Storage.set(:unsent, key, none) }

// What this tab's form holds, from its first entry.
pub var begun = read()

// The phone's copy, while that's this tab's. A tab that's typed in later takes its place.
var own_copy = read()

// Whether the phone's storage refused the latest entry.
pub var has_failed = false

// Counts the times that the phone's copy has replaced `begun`. The form starts over at each.
pub var replacements = 0

pub fn keep(draft: Draft<Entry>) {
  typed = HalfTyped.of(draft, Clock.now())
  @has_failed = not Storage.set(:unsent, key, json.encode(typed))
  if not @has_failed { @own_copy = typed }
  @begun = typed
}

// For one that has been logged or cancelled.
pub fn finish() {
  if read() == @own_copy { erase() }
  go_on_from(none)
}

fn go_on_from(typed: HalfTyped?) {
  @begun = typed
  @own_copy = typed
  @has_failed = false
}

fn replace_with(latest: HalfTyped?) {
  if latest != @begun { @replacements += 1 }
  go_on_from(latest)
}

// Draws nothing. While it's there, the form hears what becomes of the phone's copy.
pub view FollowStorage() {
  var opened_at = Clock.now()
  var earlier_notices = notices.all.map(it => it.id)
  live _other_tabs = storage.watch(key, on.outside_change: hear())

  fn hear() {
    latest = read()
    if latest == @own_copy { return }
    match latest {
      none => if @own_copy is not none { replace_with(none) }  // Another tab has finished it.
      some(typed) if typed.typed_at < @opened_at => replace_with(typed)  // A crash had taken it.
      some(_) => @own_copy = none
    }
  }

  task begin_with_the_latest {
    if not @has_failed { replace_with(read()) }
  }

  // Stet remembers this tab's typing too. If another tab has since changed or logged the sighting,
  // it would say that the text may not have been saved.
  task withdraw_false_alarms {
    run while @replacements > 0
    restart on notices.all

    for notice in notices.all {
      if notice.kind is :text_removed and not @earlier_notices.has(notice.id) {
        notice.choose(:dismiss)
      }
    }
  }
}
