// What "Log a sighting" remembers in this tab, and so what it opens with.
import editing { Draft }
import notices
import storage
import time { Date, TimeOfDay }
import ../../share/calendar
import ../../src/sightings { Entry }
import ./half_typed
import ./half_typed { HalfTyped }

// The form opens with a half-typed sighting if there is one, or else with what "Log and add
// another" has carried over, or else with the present day and time.
pub fn fill(edit draft: Draft<Entry>, now: Moment) {
  if @typing.in_form() is some(typed) {
    typed.fill(edit draft)
  } else if @carried_over is some(same) {
    draft.hole_id.set(same.hole_id)
    draft.day.set(same.day)
    draft.time.set(same.time)
  } else {
    draft.day.set(calendar.today(now))
    draft.time.set(TimeOfDay { ..calendar.time_of_day(now), second: 0, ms: 0 })
  }
}

// ## What's half typed

// What has been entered in this tab, and whether the phone has it too.
type Typing =
  | untouched
  | stored(HalfTyped)
  | displaced(HalfTyped)  // The phone has that of a tab that was typed in later.
  | refused(latest: HalfTyped, last_stored: HalfTyped?)  // The phone's storage wouldn't take it.

fn Typing.of(on_phone: HalfTyped?) -> Typing {
  if on_phone is some(typed) { :stored(typed) } else { :untouched }
}

fn Typing.in_form(self) -> HalfTyped? {
  match self {
    :untouched => none
    :stored(typed) | :displaced(typed) | :refused(typed, _) => typed
  }
}

// The phone's copy, while that's this tab's.
fn Typing.own_copy(self) -> HalfTyped? {
  match self {
    :untouched | :displaced(_) => none
    :stored(typed) => typed
    :refused(_, last_stored) => last_stored
  }
}

fn Typing.once_displaced(self) -> Typing {
  match self {
    :untouched | :displaced(_) => self
    :stored(typed) => :displaced(typed)
    :refused(latest, _) => :refused(latest, none)
  }
}

var typing = Typing.of(half_typed.read())
pub live is_storage_refusing = @typing is :refused(_, _)

// The form starts over each time that the phone's copy replaces what it held, and this counts them.
pub var restarts = 0

pub fn note_entry(draft: Draft<Entry>) {
  typed = HalfTyped.of(draft, Clock.now())
  @typing = if half_typed.store(typed) {
    :stored(typed)
  } else {
    :refused(typed, @typing.own_copy())
  }
}

fn restart_from(on_phone: HalfTyped?) {
  if on_phone != @typing.in_form() { @restarts += 1 }
  @typing = Typing.of(on_phone)
}

// Draws nothing. While it's there, the form hears what becomes of the phone's copy.
pub view FollowPhonesCopy() {
  var opened_at = Clock.now()
  live _other_tabs = storage.watch(half_typed.key, on.outside_change: hear())

  fn hear() {
    latest = half_typed.read()
    if latest == @typing.own_copy() { return }
    match latest {
      none => restart_from(none)  // Another tab has logged or cancelled it.
      some(typed) if typed.typed_at < @opened_at => restart_from(typed)  // A crash had taken it.
      some(_) => @typing = @typing.once_displaced()
    }
  }

  task begin_with_the_latest {
    if not @is_storage_refusing { restart_from(half_typed.read()) }
  }
}

// Draws nothing. Stet remembers this tab's typing too, so if another tab has since changed or
// logged the sighting, it would say that the text may not have been saved.
pub view DismissFalseAlarms() {
  var earlier_notices = notices.all.map(it => it.id)

  task dismiss {
    run while @restarts > 0
    restart on notices.all

    for notice in notices.all {
      if notice.kind is :text_removed and not @earlier_notices.has(notice.id) {
        notice.choose(:dismiss)
      }
    }
  }
}

// ## Once a sighting is logged or cancelled

// This isn't stored, since it says where a logged animal was.
data CarriedOver { hole_id: Int, day: Date, time: TimeOfDay, until: Moment }

var carried_over: CarriedOver? = none

// After this, the next form is a new one. Another tab's half-typed sighting stays on the phone.
pub fn forget() {
  if half_typed.read() == @typing.own_copy() { half_typed.erase() }
  @typing = :untouched
  @carried_over = none
}

// For "Log and add another".
pub fn carry_over(logged: Entry) {
  forget()
  Entry { hole_id, day, time: at, .. } = logged
  @carried_over = CarriedOver { hole_id, day, time: at, until: Clock.now() + 1h }
}

// Draws nothing. A timer stands still while the phone sleeps, so it looks again as `now` changes.
pub view ExpireCarriedOver(now: Moment) {
  task expire {
    restart on @carried_over, now

    until = @carried_over?.until else return
    if Clock.now() < until { await sleep(until - Clock.now()) }
    @carried_over = none
  }
}
